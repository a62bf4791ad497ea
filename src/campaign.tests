import ./concerns { Kind }
import ./samples { Sample }

test "the first question offers the spec's pledge" (seed: Int) {
  expect Campaign(seed).question.offer == "if the library closes, every baker gets a goat"
}

test "a pledge is kept in the player's words, with who heard it" {
  var run = Campaign(1)
  made = run.promise("  \"You  get a GOAT.\" ")
  expect made.words == "You get a GOAT" and made.terms.text() == "Agnes will have a goat"
  expect made.hearings == [Hearing { venue: "at the market", hearers: run.tour.crowd }]
  expect run.pledges == [made]
  expect run.promise("you get a llama") fails :unknown_word("llama")
  expect run.pledges == [made]
}

// A missing answer is a yes.
test "every offer can be accepted, and voters quote only what they heard" (
  seed: u16,
  answers: List<Sample?>,
) {
  var run = Campaign(seed)
  for answer in answers {
    asker = run.tour.asker()
    for made in run.pledges {
      was_heard = run.pledges.any(same => same.words == made.words and same.was_heard_by(asker))
      expect was_heard or not run.question.text().contains(made.quoted())
    }

    expect parse.terms(run.question.offer, asker) succeeds
    _ = run.promise(if answer is some(sample) { sample.terms().text() } else { run.question.offer })
    run.take_next_question()
  }
}

test "a candidate who always says yes meets every follow-up that needs no 'who'" {
  var kinds = Set<Kind>()
  for seed in 0..20 {
    var run = Campaign(seed)
    for _ in 0..40 {
      if run.question.kind is some(kind) { kinds.add(kind) }
      _ = run.promise(run.question.offer)
      run.take_next_question()
    }
  }

  expect kinds == Set.of(Kind.all.filter(kind => kind is not :unqualified))
}

test "a dodge is remembered by the voter who asked, and by nobody else" (seed: u16) {
  var run = Campaign(seed)
  run.dodge()
  run.take_next_question()
  while run.tour.asker() is not :agnes {
    expect not run.question.remark.contains("ducked")
    run.take_next_question()
  }

  expect run.question.remark.starts_with("You ducked my question at the market.")
}
