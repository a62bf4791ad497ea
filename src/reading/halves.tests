// What the halves of a line share, and what a half with no verb means.
import server/scenarios
import ../playing { disputes, events, expect_read_back }
import ../town { Attribute, Fact, personal_facts }
import ./helpers { expect_same_or_refused, joins, promised, read_back }
import ./lexicon

// What can be said of one person and of several, and how it's read back in a condition.
table Half   | of_one: Str            | of_several: Str      | attribute: Attribute | is_so: Bool | read_back: Str {
  sings      | "sings"                | "sing"               | :does(:sing)         | true        | "starts singing"
  dances     | "dances"               | "dance"              | :does(:dance)        | true        | "starts dancing"
  strikes    | "strikes"              | "strike"             | :does(:strike)       | true        | "goes on strike"
  will_dance | "will dance"           | "will dance"         | :does(:dance)        | true        | "starts dancing"
  must_sing  | "must sing"            | "shall sing"         | :does(:sing)         | true        | "starts singing"
  starts     | "starts dancing"       | "start dancing"      | :does(:dance)        | true        | "starts dancing"
  begins     | "begins singing"       | "begin singing"      | :does(:sing)         | true        | "starts singing"
  goes_on    | "goes on strike"       | "go on strike"       | :does(:strike)       | true        | "goes on strike"
  is_singing | "is singing"           | "are singing"        | :does(:sing)         | true        | "is singing"
  is_on      | "is on strike"         | "are on strike"      | :does(:strike)       | true        | "is on strike"
  stops      | "stops singing"        | "stop singing"       | :does(:sing)         | false       | "stops singing"
  will_stop  | "will stop striking"   | "will stop striking" | :does(:strike)       | false       | "comes off strike"
  comes_off  | "comes off strike"     | "come off strike"    | :does(:strike)       | false       | "comes off strike"
  is_not     | "isn't dancing"        | "aren't dancing"     | :does(:dance)        | false       | "is not dancing"
  wont_sing  | "won't sing"           | "will not sing"      | :does(:sing)         | false       | "is not singing"
  gets       | "gets a hat"           | "get hats"           | :has(:hat)           | true        | "gets a hat"
  has_one    | "has a cake"           | "have cakes"         | :has(:cake)          | true        | "has a cake"
  gets_no    | "gets no goat"         | "get no goats"       | :has(:goat)          | false       | "has no goat"
  lacks      | "doesn't have a medal" | "don't have medals"  | :has(:medal)         | false       | "has no medal"
  loses      | "loses her tuba"       | "lose their tubas"   | :has(:tuba)          | false       | "loses her tuba"
}

fn Half.facts(self, people: [Person]) -> List<Fact> { personal_facts(people, @attribute, @is_so) }

fn Half.partners(self) -> List<Half> { Half.all.filter(other => other.attribute != @attribute) }

// A condition can't deny a change, so there these two deny the state.
fn Half.as_condition(self) -> Str {
  match self {
    :wont_sing => "won't be singing"
    :gets_no => "has no goat"
    else => @of_one
  }
}

test "each half about one person keeps its own meaning" {
  first = each(Half.all)
  for second in first.partners() {
    line = "Agnes {first.of_one} and {second.of_one}"
    expect promised(line) == Set.of(first.facts([:agnes]) + second.facts([:agnes]))
    condition = "Agnes {first.as_condition()} and {second.as_condition()}"
    expect read_back("if {condition}, the pub closes")
      == "if Agnes {first.read_back} and Agnes {second.read_back}, the pub will be closed"
  }
}

test "each half about a trade keeps its own meaning" {
  first = each(Half.all)
  bakers: List<Person> = [:agnes, :barnaby]
  for second in first.partners() {
    // "Will not sing and dance" promises neither, so there it takes "but" to begin a second half.
    join = if first is :wont_sing { "but" } else { "and" }
    expect promised("the bakers {first.of_several} {join} {second.of_several}")
      == Set.of(first.facts(bakers) + second.facts(bakers))
  }
}

// Whether the half leans on an earlier verb, and whether it describes people.
fn kinds(half: Str, is_in_condition: Bool) -> (Bool, Bool) {
  var line = Cursor(lexicon.words(half))
  line.is_in_condition = is_in_condition
  (leans_on_verb(line), describes_people(line.words))
}

test kinds {
  "Cora dancing", false     => (true, true)
  "the pub open", false     => (true, false)
  "Cora off strike", false  => (false, true)
  "Cora given a hat", false => (false, true)
  "Cora not dancing", false => (false, true)
  "Cora not dancing", true  => (true, true)
  "Cora dances", false      => (false, false)
}

test "'off', 'stop' and 'ban' don't spread to what they weren't said of" {
  expect read_back("Gwen will be off strike and singing")
    == "Gwen will not be on strike and Gwen will be singing"
  expect read_back("Agnes stops singing but not dancing") fails :no_subject
  expect read_back("I will ban singing and start dancing") fails :no_subject
  expect read_back("ban singing and strikes")
    == "nobody will be singing and nobody will be on strike"
}

test "a slogan's 'off' doesn't stop the deed after the strike" {
  for join in joins {
    for deed in ["singing", "dancing"] {
      expect_same_or_refused(
        "the plumbers off strike{join} {deed}",
        "the plumbers are off strike and are {deed}",
      )
    }
  }
}

test "a plain list still shares its verb" with scenarios {
  (line, meaning) = each(
    ("everyone gets a hat and a goat", "Everyone will have a hat and everyone will have a goat"),
    ("ban singing and dancing", "Nobody will be singing and nobody will be dancing"),
    ("I will open the pool and the museum", "The pool and the museum will be open"),
    ("take the goats away from the bakers", "No baker will have a goat"),
  )

  expect_read_back(line, meaning)
}

test "plumbers who stop striking and start dancing go on dancing" {
  lines = [
    "every plumber dances",
    "if the library closes, the plumbers stop striking and start dancing",
  ]

  expect events(lines) == ["1: every plumber started dancing", "2: every plumber came off strike"]
  expect disputes(lines).is_empty()
}

test "pledges that stop one deed and start another collide over both" {
  lines = ["the plumbers come off strike and sing", "Hamish stops singing and goes on strike"]
  expect events(lines) == [
    "1: every plumber came off strike and every plumber started singing",
    "2: Hamish stopped singing and Hamish went on strike",
  ]

  expect disputes(lines) == ["[1] v [2]: Hamish is singing", "[2] v [1]: Hamish is on strike"]
}
