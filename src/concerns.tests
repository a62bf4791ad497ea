import ./samples { typed }

// What troubles Dennis most about the last of these. He wants the pub open, and has a goat.
fn chief_concern(lines: [Str]) -> Kind { find(:dennis, typed(lines), lines.size - 1)[0].kind() }

test "a voter spots each kind of trouble" {
  expect chief_concern(["Iris sings", "the pool opens", "nobody sings"]) is :contradiction
  expect chief_concern(["if Iris sings, Cora dances", "if Cora dances, Iris sings"]) is :circle
  expect chief_concern(["the pub closes"]) is :threat
  expect chief_concern(["if Iris sings, Cora dances"]) is :big_if
  expect chief_concern(["if Iris sings, Cora dances", "Iris sings"]) is :chain
  expect chief_concern(["every baker gets a hat"]) is :envy
}

test "a voter doesn't doubt a sure thing, or envy what they have or were promised" {
  expect chief_concern(["if the library closes, every baker gets a goat"]) is :what_then
  expect chief_concern(["Dennis gets a hat", "every baker gets a hat"]) is :what_then
}

test "old news isn't a concern" {
  expect find(:dennis, typed(["the pub closes"]), 1).is_empty()
}

test "a voter who doesn't qualify says so, after a threat and before a big if" {
  kinds = find(:dennis, typed(["if the pool opens, whoever sings loses their medal"]), 0)
    .map(concern => concern.kind())
  expect kinds == [:threat, :unqualified, :big_if, :what_then]
}

test "not if they have what it takes, heard it promised, or couldn't be covered" {
  expect chief_concern(["anyone who has a goat gets a hat"]) is :what_then
  expect chief_concern(["anyone who gets a goat gets a hat"]) is :big_if
  expect chief_concern(["if Iris sings, Dennis dances", "whoever dances gets a hat"]) is :chain
  expect chief_concern(["any baker who has a medal sings"]) is :big_if
}

test "a voter takes a qualification on trust, as a promise to all whom it could cover" {
  expect chief_concern(["anyone who has a goat gets a hat", "no baker gets a hat"])
    is :contradiction
  expect chief_concern(["whoever sings dances", "whoever dances sings"]) is :circle
}
