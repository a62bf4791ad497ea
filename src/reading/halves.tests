// Joins the halves of a line with "and" in many ways, and says from the tables here what each line
// has to mean.
import ../day
import ../english
import ../samples { typed }
import ../town { Attribute, Fact, Trade, personal_facts, place_fact }
import ./helpers { promised, read, read_back }
import ./lexicon

// What can be said of one person and of several, and how it's read back in a condition.
table Half   | of_one: Str            | of_several: Str      | attribute: Attribute | is_so: Bool | read_back: Str {
  sings      | "sings"                | "sing"               | :does(:sing)         | true        | "starts singing"
  dances     | "dances"               | "dance"              | :does(:dance)        | true        | "starts dancing"
  strikes    | "strikes"              | "strike"             | :does(:strike)       | true        | "goes on strike"
  will_dance | "will dance"           | "will dance"         | :does(:dance)        | true        | "starts dancing"
  must_sing  | "must sing"            | "shall sing"         | :does(:sing)         | true        | "starts singing"
  starts     | "starts dancing"       | "start dancing"      | :does(:dance)        | true        | "starts dancing"
  begins     | "begins singing"       | "begin singing"      | :does(:sing)         | true        | "starts singing"
  goes_on    | "goes on strike"       | "go on strike"       | :does(:strike)       | true        | "goes on strike"
  is_singing | "is singing"           | "are singing"        | :does(:sing)         | true        | "is singing"
  is_on      | "is on strike"         | "are on strike"      | :does(:strike)       | true        | "is on strike"
  stops      | "stops singing"        | "stop singing"       | :does(:sing)         | false       | "stops singing"
  will_stop  | "will stop striking"   | "will stop striking" | :does(:strike)       | false       | "comes off strike"
  comes_off  | "comes off strike"     | "come off strike"    | :does(:strike)       | false       | "comes off strike"
  is_not     | "isn't dancing"        | "aren't dancing"     | :does(:dance)        | false       | "is not dancing"
  wont_sing  | "won't sing"           | "will not sing"      | :does(:sing)         | false       | "is not singing"
  gets       | "gets a hat"           | "get hats"           | :has(:hat)           | true        | "gets a hat"
  has_one    | "has a cake"           | "have cakes"         | :has(:cake)          | true        | "has a cake"
  gets_no    | "gets no goat"         | "get no goats"       | :has(:goat)          | false       | "has no goat"
  lacks      | "doesn't have a medal" | "don't have medals"  | :has(:medal)         | false       | "has no medal"
  loses      | "loses her tuba"       | "lose their tubas"   | :has(:tuba)          | false       | "loses her tuba"
}

fn Half.facts(self, people: [Person]) -> List<Fact> { personal_facts(people, @attribute, @is_so) }

fn Half.partners(self) -> List<Half> { Half.all.filter(other => other.attribute != @attribute) }

// A condition can't deny a change, so there these two deny the state.
fn Half.as_condition(self) -> Str {
  match self {
    :wont_sing => "won't be singing"
    :gets_no => "has no goat"
    else => @of_one
  }
}

test "each half about one person keeps its own meaning" {
  first = each(Half.all)
  for second in first.partners() {
    line = "Agnes {first.of_one} and {second.of_one}"
    expect promised(line) == Set.of(first.facts([:agnes]) + second.facts([:agnes]))
    condition = "Agnes {first.as_condition()} and {second.as_condition()}"
    expect read_back("if {condition}, the pub closes")
      == "if Agnes {first.read_back} and Agnes {second.read_back}, the pub will be closed"
  }
}

test "each half about a trade keeps its own meaning" {
  first = each(Half.all)
  bakers: List<Person> = [:agnes, :barnaby]
  for second in first.partners() {
    // "Will not sing and dance" promises neither, so there it takes "but" to begin a second half.
    join = if first is :wont_sing { "but" } else { "and" }
    expect promised("the bakers {first.of_several} {join} {second.of_several}")
      == Set.of(first.facts(bakers) + second.facts(bakers))
  }
}

table Wanted   | words: Str         | attribute: Attribute | is_so: Bool | needs_change: Bool {
  gets_goat    | "gets a goat"      | :has(:goat)          | true        | true
  has_goat     | "has a goat"       | :has(:goat)          | true        | false
  gets_hat     | "gets a hat"       | :has(:hat)           | true        | true
  has_no_hat   | "has no hat"       | :has(:hat)           | false       | false
  loses_tuba   | "loses their tuba" | :has(:tuba)          | false       | true
  sings        | "sings"            | :does(:sing)         | true        | true
  dances       | "dances"           | :does(:dance)        | true        | true
  is_on_strike | "is on strike"     | :does(:strike)       | true        | false
}

fn Wanted.fact(self, person: Person) -> Fact {
  Fact { matter: :personal(person, @attribute), is_so: @is_so }
}

fn Wanted.is_met_by(self, person: Person, granted: [Fact]) -> Bool {
  was_so = town.holds(town.dawn(), @fact(person))
  is_so = granted.has(@fact(person)) or (was_so and not granted.has(@fact(person).opposite()))
  is_so and not (@needs_change and was_so)
}

// A part of a condition, and whether it's promised to each of a trade's two members.
data Part { wanted: Wanted, is_granted: [Bool; 2] }
type Parts = List<Part> where 2 <= it.size <= 3

test "a typed condition is met by one person, unless its subject is named again" (
  trade: Trade,
  parts: Parts,
) {
  subject = each("any {trade.name}", "a {trade.name}", "anyone")
  group: List<Person> = if subject == "anyone" { Person.all } else { trade.members() }
  var granted: List<Fact> = [place_fact(:pool, true)]
  for part in parts {
    for at, person in trade.members() {
      fact = part.wanted.fact(person)
      if part.is_granted[at] and not granted.has(fact.opposite()) { _ = granted.push_unique(fact) }
    }
  }

  // The pool opens along with the rest, so the conditions are judged at just that moment.
  said = parts.map(part => "{part.wanted.words}")
  pledges = typed([
    english.describe(granted, :promised),
    "if the pool opens and {subject} {said.join(" and ")}, the pub closes",
    "if the pool opens and {subject} {said.join(" and {subject} ")}, the pub closes",
  ])

  lived = day.live_through(town.dawn(), pledges)
  qualified = group.filter(person => parts.all(part => part.wanted.is_met_by(person, granted)))
  expect lived.carried_out(1) == (qualified.size > 0)
  expect lived.carried_out(2)
    == parts.all(part => group.any(person => part.wanted.is_met_by(person, granted)))
  if qualified.size > 0 {
    reasons = qualified.flat_map(person => parts.map(part => part.wanted.fact(person)))
    expect Set.of(lived.steps[1].grounds.map(ground => ground.fact))
      == Set.of(reasons + [granted[0]])
  }

  expect pledges[1].terms.text() != pledges[2].terms.text()
  for made in pledges[1..] { expect read(made.terms.text()) == made.terms }
}

// Whether the half leans on an earlier verb, and whether it describes people.
fn kinds(half: Str, is_in_condition: Bool) -> (Bool, Bool) {
  var line = Cursor(lexicon.words(half))
  line.is_in_condition = is_in_condition
  (leans_on_verb(line), describes_people(line.words))
}

test kinds {
  "Cora dancing", false     => (true, true)
  "the pub open", false     => (true, false)
  "Cora off strike", false  => (false, true)
  "Cora given a hat", false => (false, true)
  "Cora not dancing", false => (false, true)
  "Cora not dancing", true  => (true, true)
  "Cora dances", false      => (false, false)
}
