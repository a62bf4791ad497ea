import ./samples { typed }

// What troubles Dennis most about the last of these. He wants the pub open, and has a goat.
fn chief_concern(lines: [Str]) -> Kind { find(:dennis, typed(lines), lines.size - 1)[0].kind() }

test "a voter spots each kind of trouble" {
  expect chief_concern(["Iris sings", "the pool opens", "nobody sings"]) is :contradiction
  expect chief_concern(["if Iris sings, Cora dances", "if Cora dances, Iris sings"]) is :circle
  expect chief_concern(["the pub closes"]) is :threat
  expect chief_concern(["if Iris sings, Cora dances"]) is :big_if
  expect chief_concern(["if Iris sings, Cora dances", "Iris sings"]) is :chain
  expect chief_concern(["every baker gets a hat"]) is :envy
}

test "a voter doesn't doubt a sure thing, or envy what they have or were promised" {
  expect chief_concern(["if the library closes, every baker gets a goat"]) is :what_then
  expect chief_concern(["Dennis gets a hat", "every baker gets a hat"]) is :what_then
}

test "old news isn't a concern" {
  expect find(:dennis, typed(["the pub closes"]), 1).is_empty()
}
