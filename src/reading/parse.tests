import ../samples { Sample }
import ../town { personal_facts, place_fact }
import ./helpers { read, read_back }

test "the spec's example" {
  expect read("if the library closes, every baker gets a goat,") == Terms {
    conditions: [Condition([place_fact(:library, false)], :all, needs_change: true)],
    effects: personal_facts([:agnes, :barnaby], :has(:goat), true),
  }
}

test read_back {
  "the pool opens"                             => "the pool will be open"
  "the pub will not close"                     => "the pub will be open"
  "you get a hat and a tuba"                   => "Edith will have a hat and Edith will have a tuba"
  "no baker gets a goat"                       => "no baker will have a goat"
  "farmers lose their goats and dance"         => "no farmer will have a goat and every farmer will be dancing"
  "the plumbers come off strike"               => "no plumber will be on strike"
  "Iris is given a medal if anyone sings"      => "if anyone starts singing, Iris will have a medal"
  "if a baker has no hat the pub shuts"        => "if any baker has no hat, the pub will be closed"
  "if the pub is closed, nobody sings"         => "if the pub is closed, nobody will be singing"
  "if Iris and Cora sing, the pub opens"       => "if Iris starts singing and Cora starts singing, the pub will be open"
  "if Iris sings, Cora sings, Gwen sings"      => "if Iris starts singing, Cora and Gwen will be singing"
  "if Iris sings, Cora sings, then Gwen sings" => "if Iris starts singing and Cora starts singing, Gwen will be singing"
}

test "the candidate may speak like a candidate" {
  expect read_back("I promise to open the pool and the museum")
    == "the pool and the museum will be open"
  expect read_back("if I close the pub, the pool opens")
    == "if the pub closes, the pool will be open"
  expect read_back("I will shut the pub and the pool will open")
    == "the pub will be closed and the pool will be open"
  expect read_back("we'll keep the pub and the pool closed")
    == "the pub and the pool will be closed"
  expect read_back("I won't close the pub") == "the pub will be open"
  expect read_back("give the bakers a hat") == "every baker will have a hat"
  expect read_back("give a hat to Iris and Cora and Gwen sings")
    == "Cora and Iris will have a hat, and Gwen will be singing"
  expect read_back("if Iris gets a hat, goats for all!")
    == "if Iris gets a hat, everyone will have a goat"
  expect read_back("no goats for bakers") == "no baker will have a goat"
  expect read_back("take the goats away from the farmers") == "no farmer will have a goat"
  expect read_back("Yes, if the pub closes it reopens") == "if the pub closes, the pub will be open"
  expect read_back("ban dancing") == "nobody will be dancing"
}

test "what the candidate does isn't pinned on a voter" {
  expect read_back("Agnes gets a goat and I sing") fails :no_subject
}

test "a muddle is refused, with its reason" {
  expect read_back("if the pub closes") fails :nothing_promised
  expect read_back("the pub") fails :no_place_verb
  expect read_back("Agnes gets") fails :no_personal_verb
  expect read_back("Agnes is a goat") fails :no_personal_verb
  expect read_back("a goat gets Agnes") fails :no_subject
  expect read_back("a baker gets a goat") fails :vague_recipient
  expect read_back("nobody loses a goat") fails :double_negative
  expect read_back("the pub opens and the pub closes") fails :self_contradiction(_)
  expect read_back("the pub opens if Iris sings, the pool opens") fails :leftover_words
}

test "what the town says it understood means the same when it's typed back" (sample: Sample) {
  said = sample.terms()
  typed_back = read(said.text())
  expect Set.of(typed_back.effects) == Set.of(said.effects)
  expect typed_back.text() == said.text()
  expect typed_back.qualification == said.qualification
}

const spare_words =
  "if then and , not no every any nobody you Agnes baker farmers pub pool goat hat "
    + "sing is opens closes gets has keep loses stop give ban to but take from it who with they"

test "a garbled pledge is refused, or promises something possible" (sample: Sample, position: u8) {
  for word in spare_words.words() {
    var words = sample.terms().text().words().map(each_word => "{each_word}")
    words[position % words.size] = word
    taken = read(words.join(" ")) catch _ { continue }
    expect not taken.effects.is_empty()
    expect taken.effects.all(fact => not taken.effects.has(fact.opposite()))

    // A qualification covers just the people who are promised something, and no place.
    if taken.qualification is some(needed) {
      expect Set.of(taken.effects.map(fact => fact.person()))
        == Set.of(needed.people().map(person => some(person)))
    }
  }
}
