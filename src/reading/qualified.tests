// Puts a pledge to whoever qualifies in many ways, and says what each has to mean.
import server/scenarios
import ../english
import ../playing { after_typing }
import ../pledge { Condition, Terms }
import ../samples { lists_of }
import ../town { Fact, Person, personal_facts }
import ./helpers { qualifications, read, read_back }

// A way to name those who could qualify.
table Group    | said: Str                | people: Str {
  anyone       | "anyone"                 | "everyone"
  everybody    | "everybody"              | "everyone"
  any_baker    | "any baker"              | "every baker"
  every_farmer | "every farmer"           | "every farmer"
  teachers     | "the teachers"           | "every teacher"
  not_iris     | "anyone but Iris"        | "everyone but Iris"
  barnaby      | "any baker except Agnes" | "Barnaby"
}

fn Group.members(self) -> List<Person> {
  read("{@people} sings").effects.filter_map(fact => fact.person())
}

test "the plainest wording promises a hat to each, and asks each for a goat" {
  goats = personal_facts(Person.all, :has(:goat), true)
  expect read("anyone who has a goat gets a hat") == Terms {
    conditions: [],
    effects: personal_facts(Person.all, :has(:hat), true),
    qualification: Condition(goats, :any_one, needs_change: false),
  }
}

test read_back {
  "anyone who has a goat gets a hat"                => "anyone who has a goat will have a hat"
  "whoever gets a goat sings and loses their goat"  => "anyone who gets a goat will be singing and will have no goat"
  "every teacher without a hat dances"              => "any teacher who has no hat will be dancing"
  "nobody who is on strike gets a tuba"             => "anyone who is on strike will have no tuba"
  "no baker without a goat sings"                   => "any baker who has no goat will not be singing"
  "anyone without a goat and a hat sings"           => "anyone who has no goat and has no hat will be singing"
  "give anyone with a goat a hat"                   => "anyone who has a goat will have a hat"
  "hats for whoever sings, if the pub closes"       => "if the pub closes, anyone who starts singing will have a hat"
  "I won't give a hat to anyone who sings"          => "anyone who starts singing will have no hat"
  "if a baker sings, any farmer with a goat dances" => "if any baker starts singing, any farmer who has a goat will be dancing"
}

// Each line has the same terms as the plain pledge, and the plain condition on any one of them.
fn expect_meaning(line: Str, group: Group, qualification: Str, plain: Str) {
  any_of_them = english.any_of(group.members())
  meant = Terms {
    conditions: [],
    effects: read(plain).effects,
    qualification: read("if {any_of_them} {qualification}, the pub closes").conditions[0],
  }

  expect read(line) == meant
  expect read(meant.text()) == meant
}

test "the qualification means what it would in an 'if', and the promise what it would alone" {
  (group, qualification) = (each(Group.all), qualifications[each(0..qualifications.size)])
  for promise in [
    "gets a hat",
    "gets no hat and a medal",
    "won't get a hat",
    "is given a hat",
    "keeps their hat",
    "loses their goat and gets a hat",
    "dances",
    "starts dancing and singing",
    "will be dancing",
    "stops dancing",
    "no longer dances",
    "goes on strike",
    "comes off strike",
  ] {
    line = "{group.said} who {qualification} {promise}"
    expect_meaning(line, group, qualification, "{group.people} {promise}")
  }
}

test "it can follow 'give' and 'take'" {
  (group, qualification) = (each(Group.all), qualifications[each(0..qualifications.size)])
  for frame in [
    "give a hat to WHO",
    "I will give WHO a hat and a medal",
    "take the hats away from WHO",
    "hats and medals for WHO",
  ] {
    line = frame.replace("WHO", "{group.said} who {qualification}")
    expect_meaning(line, group, qualification, frame.replace("WHO", group.people))
  }
}

test "'nobody who' denies the promise, and not the qualification" {
  (group, said) = each((Group.anyone, "nobody"), (Group.any_baker, "no baker"))
  for qualification in qualifications {
    who = "{said} who {qualification}"
    expect_meaning("{who} gets a hat", group, qualification, "{said} has a hat")
    expect_meaning("give a hat to {who}", group, qualification, "{said} has a hat")
    expect_meaning("{who} dances and strikes", group, qualification, "{said} dances and strikes")
    expect read("{who} loses their hat") fails :double_negative
  }
}

test "a listed qualification is all qualification" {
  (start, items) = each(("has", "a goat,a hat,a tuba"), ("", "sings,has a hat,dances"))
  parts = items.split(',').list()
  plain = read("anyone who {start} {parts.join(" and ")} gets a medal")
  for listed in lists_of(parts) {
    expect read("anyone who {start} {listed} gets a medal") == plain
    expect read("give a medal to anyone who {start} {listed}") == plain
  }
}

test "a qualification has the refusals of a condition" {
  frame = each("anyone who WHAT gets a hat", "give a hat to every baker who WHAT")
  expect read(frame.replace("WHAT", "doesn't sing")) fails :denied_change
  expect read(frame.replace("WHAT", "sings and gets no goat")) fails :denied_change
  expect read(frame.replace("WHAT", "never has a goat")) fails :lasting_condition
  expect read(frame.replace("WHAT", "keeps their goat")) fails :lasting_condition
  expect read(frame.replace("WHAT", "sings again")) fails :ordered_condition
  expect read(frame.replace("WHAT", "sings and then dances")) fails :ordered_condition
}

test "a pledge to whoever qualifies can't be about a place or other people too" {
  line = each(
    "anyone who sings gets a hat and the pub closes",
    "the pub closes and anyone who sings gets a hat",
    "anyone who sings gets a hat, and Iris dances",
    "anyone who sings gets a hat but Iris",
    "ban tubas and give a hat to anyone who sings",
    "Iris and anyone who sings get hats",
    "give a hat to Iris and anyone who sings",
    "give a hat to anyone who sings and Iris",
    "give a hat to anyone who has a goat and a cake to Iris",
    "every baker and farmer who sings gets a hat",
    "Iris with a goat gets a hat",
  )

  expect read(line) fails :shared_qualification
}

test "a second qualification, or one in an 'if', is refused" {
  expect read("whoever sings gets a hat and whoever dances gets a goat") fails :two_qualifications
  expect read("anyone with a goat who sings gets a hat") fails :two_qualifications
  expect read("if everyone who has a goat sings, the pub closes") fails :qualified_condition
  expect read("the pub closes if I give a hat to anyone with a goat") fails :qualified_condition
}

test "a qualification with no clear end is refused" {
  line = each(
    "anyone who has a goat",
    "anyone who sings and gets a hat",
    "anyone who has a goat, sings and dances",
    "anyone who sings dances gets a hat",
    "anyone who has a goat and Iris sings gets a hat",
    "anyone who has a goat if the pub closes sings",
    "anyone with a goat on strike",
    "give anyone who has a goat and a hat",
    "give a hat to anyone who has a goat, and a tuba",
    "give a hat to anyone who has a goat, a tuba",
    "give a hat to anyone who has a goat and a tuba, a cake and a medal",
    "hats for everyone but Iris who has a hat",
    "anyone but the farmers who have goats gets a hat",
  )

  expect read(line) fails :unclear_qualification
}

test "a promise to just one or some of those who qualify isn't made to them all" {
  whom = each("someone", "somebody", "a baker", "some bakers")
  expect read("give a hat to {whom} with a goat") fails :vague_recipient
  expect read("I won't give a hat to everyone with a goat") fails :vague_denial
}

test "'they' is whoever met the condition on 'any'" {
  group = each(Group.anyone, Group.any_baker, Group.not_iris, Group.barnaby)
  qualification = qualifications[each(0..qualifications.size)]
  for (promise, plain) in [
    ("they get a hat", "WHO gets a hat"),
    ("then they'll get a hat and they will dance", "WHO gets a hat and dances"),
    ("they won't get a hat", "WHO has no hat"),
    ("give them a hat", "WHO gets a hat"),
    ("I won't give them a hat", "WHO has no hat"),
    ("give a hat to them and take the goat away from them", "WHO gets a hat and has no goat"),
  ] {
    line = "if {group.said} {qualification}, {promise}"
    expect_meaning(line, group, qualification, plain.replace("WHO", group.people))
  }
}

test "the other conditions stay ordinary, wherever the 'any' stands" {
  line = each(
    "if the pub closes and a baker gets a goat, they get a hat",
    "if a baker gets a goat and the pub closes they get a hat",
    "if I give a goat to any baker, they get a hat if the pub closes",
    "if the pub closes, give them a hat if any baker gets a goat",
  )

  expect read(line) == read("if the pub closes, any baker who gets a goat gets a hat")
}

test "in a condition, 'they' goes on with the same one person" {
  promise = each("they get a hat", "the pub closes")
  expect read("if anyone sings and they have a goat, {promise}")
    == read("if anyone sings and has a goat, {promise}")
}

test "'they' is refused unless there's just one 'any' that it can mean" {
  line = each(
    "they sing",
    "if the pub closes, they sing",
    "if every baker sings, give them a hat",
    "if any baker sings and any farmer dances, they get a hat",
    "if any baker and farmer sing, they get a hat",
    "if any baker sings and any baker dances, they get a hat",
    "if any baker sings, they get a hat if anyone dances",
    "if any baker sings and any farmer dances and they have hats, the pub closes",
    "if anyone sings, the bakers get hats if they dance",
    "anyone who sings gets a hat if they have a goat",
  )

  expect read(line) fails :unclear_they
}

test "a promise to 'them' can't be about a place, other people or another qualification" {
  promise = each(
    "they get a hat and the pub closes",
    "Iris dances and they get a hat",
    "they and Iris get hats",
    "give hats to them but Iris",
    "everyone but them gets a hat",
    "they get a hat and I ban tubas",
  )

  expect read("if anyone sings, {promise}") fails :shared_qualification
  expect read("if anyone sings, they get a hat and whoever dances sings") fails :two_qualifications
  expect read("if anyone sings, give a hat to them who dance") fails :two_qualifications
}

test "opposite promises are refused, in the name of someone whom they could cover" {
  line = each(
    "any farmer who sings gets a hat and loses their hat",
    "if any farmer sings, they get a hat and they lose their hat",
  )

  expect read(line) fails :self_contradiction(Fact { matter: :personal(:cora, _), .. })
}

test "a muddled pledge to whoever qualifies promises nothing" with scenarios {
  line = each(
    "anyone who doesn't sing gets a hat",
    "anyone who sings gets a hat and the pub closes",
    "anyone who sings gets a hat and loses their hat",
    "if everyone who has a goat sings, the pub closes",
    "if the pub closes, they sing",
    "if any baker sings and any farmer dances, they get a hat",
  )

  after_typing(line, text => {
    expect text.contains("(Nothing was promised.)") and text.contains("took office with 0 pledges")
  })
}
