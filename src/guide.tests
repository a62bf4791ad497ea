// The wordings that a refusal offers, which it quotes after "try", "as in" or "or".
fn offered_by(advice: Str) -> List<Text> {
  parts = advice.split('"').list()
  var found = List<Text>()
  for at in 1..parts.size by 2 {
    if parts[at - 1].words().last() is "Try" | "try" | "in" | "or" { found.push(parts[at]) }
  }

  found
}

fn wordings(problem: Muddle) -> List<Text> { offered_by(advice_on_grammar(problem)) }

test "the mend for a vague denial works in a condition too" {
  offered = wordings(:vague_denial)
  expect not offered.is_empty()
  for wording in offered {
    expect parse.terms("if {wording}, the pub closes", :agnes) succeeds
  }
}

test "a refusal of the wrong kind of condition shows one that works" {
  offered = wordings(each(Muddle.denied_change, Muddle.lasting_condition, Muddle.ordered_condition))
  expect not offered.is_empty()
  for wording in offered {
    expect not parse.terms(wording, :agnes).all_conditions().is_empty()
  }
}

test "the mend for an unfinished denial gives the second thing" {
  expect wordings(:unfinished_denial).map(wording => parse.terms(wording, :agnes).text())
    == ["nobody will have a goat and everyone will have a hat"]
}

test "every wording that a refusal offers is accepted" (problem: Muddle) {
  for wording in wordings(problem) { expect parse.terms(wording, :agnes) succeeds }
}

test "every wording that the refusal of a word offers is accepted" (problem: Unreadable) {
  // The advice quotes an unknown or a loose word, which may have quotes of its own.
  if problem is :unknown_word(_) | :loose_word(_) { return }
  for wording in offered_by(advice_on_words(problem)) {
    expect parse.terms(wording, :agnes) succeeds
  }
}
