import ./concerns { Kind }
import ./samples { Sample }

test "the first question offers the spec's pledge" (seed: Int) {
  expect Campaign(seed).question.offer == "if the library closes, every baker gets a goat"
}

test "a pledge is kept in the player's words, with who heard it" {
  var run = Campaign(1)
  made = run.promise("  \"You  get a GOAT.\" ")
  expect made.words == "You get a GOAT" and made.terms.text() == "Agnes will have a goat"
  expect made.hearings == [Hearing { venue: "at the market", hearers: run.tour.crowd }]
  expect run.pledges == [made]
  expect run.promise("you get a llama") fails :unknown_word("llama")
  expect run.pledges == [made]
}

// A missing answer is a yes.
test "every offer can be accepted, and voters quote only what they heard" (
  seed: u16,
  answers: List<Sample?>,
) {
  var run = Campaign(seed)
  for answer in answers {
    asker = run.tour.asker()
    for made in run.pledges {
      was_heard = run.pledges.any(same => same.words == made.words and same.was_heard_by(asker))
      expect was_heard or not run.question.text().contains(made.quoted())
    }

    expect parse.terms(run.question.offer, asker) succeeds
    _ = run.promise(if answer is some(sample) { sample.terms().text() } else { run.question.offer })
    run.take_next_question()
  }
}

test "a candidate who always says yes meets every follow-up that needs no 'who'" {
  var kinds = Set<Kind>()
  for seed in 0..20 {
    var run = Campaign(seed)
    for _ in 0..40 {
      if run.question.kind is some(kind) { kinds.add(kind) }
      _ = run.promise(run.question.offer)
      run.take_next_question()
    }
  }

  expect kinds == Set.of(Kind.all.filter(kind => kind is not :unqualified))
}

test "a dodge is remembered by the voter who asked, and by nobody else" (seed: u16) {
  var run = Campaign(seed)
  run.dodge()
  run.take_next_question()
  while run.tour.asker() is not :agnes {
    expect not run.question.remark.contains("ducked")
    run.take_next_question()
  }

  expect run.question.remark.starts_with("You ducked my question at the market.")
}

// Dennis, Iris and Hamish are in earshot, and only Hamish heard the pledge.
fn in_the_bus_shelter(line: Str) -> Campaign {
  var run = Campaign(1)
  _ = run.promise(line)
  for _ in 0..3 { run.take_next_question() }
  run
}

fn Campaign.memory_of(self, person: Person) -> List<Text> {
  @voters[Int(person)].heard.map(made => "{made.words} {made.hearings[0].venue}")
}

test "a repeat is the latest thing heard by those to whom it's new, and by nobody else" {
  var run = in_the_bus_shelter("the pub closes")
  _ = run.promise("Iris sings")
  _ = run.repeat(1)
  expect run.pledges.map(made => made.words) == ["the pub closes", "Iris sings"]
  expect run.memory_of(each(Person.dennis, Person.iris))
    == ["Iris sings in the bus shelter", "the pub closes in the bus shelter"]
  expect run.memory_of(:hamish) == ["the pub closes at the market", "Iris sings in the bus shelter"]
  expect run.memory_of(:agnes) == ["the pub closes at the market"]
  expect run.memory_of(:cora).is_empty()
}

test "a repeat needs a pledge, and someone who hasn't heard it" {
  var run = in_the_bus_shelter("the pub closes")
  expect run.repeat(each(Int.min_value(), -1, 0, 2, Int.max_value())) fails :no_such_pledge
  made = run.repeat(1)
  expect run.repeat(1) fails :heard_already
  expect run.pledges == [made]
}

test "having heard the same words in another pledge isn't having heard this one" {
  var run = in_the_bus_shelter("the pub closes")
  _ = run.promise("the pub closes")
  _ = run.repeat(1)
  expect run.memory_of(:iris).size == 2 and run.memory_of(:hamish).size == 2
}

test "a new hearer sets a repeat against what they heard before it" {
  var run = in_the_bus_shelter("the pub closes")
  _ = run.promise("the pub stays open")
  _ = run.repeat(1)
  run.take_next_question()
  expect run.tour.asker() is :iris
  expect run.question.remark.starts_with(
    "You said \"the pub stays open\" in the bus shelter. Then you said \"the pub closes\"."
  )
}
