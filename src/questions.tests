import ./samples { typed }

fn next_question(edit voter: Voter) -> Question {
  var rng = random.new(1)
  voter.ask(none, edit rng)
}

test "a contradiction is quoted back once, and the voter asks for their own side" {
  var dennis = Voter { person: :dennis, heard: typed(["the pub closes", "keep the pub open"]) }
  question = next_question(edit dennis)
  expect question.remark.starts_with(
    "You said \"the pub closes\" in a test. Then you said \"keep the pub open\"."
  )

  expect question.offer == "the pub will be open"
  dennis.heard.append(typed([question.offer]))
  expect next_question(edit dennis).kind is not :contradiction
}

test "an offer builds on the pledge that it follows up" {
  var edith = Voter { person: :edith, heard: typed(["hats for bakers"]) }
  expect next_question(edit edith).offer == "if every baker gets a hat, every teacher gets a hat"
}

test "a ducked question is brought up the next time, and then forgiven" {
  var iris = Voter { person: :iris, dodged_at: "at the market" }
  expect next_question(edit iris).remark.starts_with("You ducked my question at the market.")
  expect not next_question(edit iris).remark.contains("ducked")
}

test "a voter asks for all that they lack to qualify, for themselves alone" {
  line = "anyone who has a bicycle and a hat and sings and has no goat gets a cake"
  var cora = Voter { person: :cora, heard: typed(["Cora gets a hat", line]) }
  question = next_question(edit cora)
  expect question.remark.starts_with("You said \"{line}\" in a test.")
  expect question.offer
    == "Cora will have a bicycle, Cora will be singing and Cora will have no goat"
}
