// Joins the halves of a line with "and" in many ways, and says from the tables here what each line
// has to mean.
import ../town { Attribute, Fact, personal_facts }
import ./helpers { promised, read_back }
import ./lexicon

// What can be said of one person and of several, and how it's read back in a condition.
table Half   | of_one: Str            | of_several: Str      | attribute: Attribute | is_so: Bool | read_back: Str {
  sings      | "sings"                | "sing"               | :does(:sing)         | true        | "starts singing"
  dances     | "dances"               | "dance"              | :does(:dance)        | true        | "starts dancing"
  strikes    | "strikes"              | "strike"             | :does(:strike)       | true        | "goes on strike"
  will_dance | "will dance"           | "will dance"         | :does(:dance)        | true        | "starts dancing"
  must_sing  | "must sing"            | "shall sing"         | :does(:sing)         | true        | "starts singing"
  starts     | "starts dancing"       | "start dancing"      | :does(:dance)        | true        | "starts dancing"
  begins     | "begins singing"       | "begin singing"      | :does(:sing)         | true        | "starts singing"
  goes_on    | "goes on strike"       | "go on strike"       | :does(:strike)       | true        | "goes on strike"
  is_singing | "is singing"           | "are singing"        | :does(:sing)         | true        | "is singing"
  is_on      | "is on strike"         | "are on strike"      | :does(:strike)       | true        | "is on strike"
  stops      | "stops singing"        | "stop singing"       | :does(:sing)         | false       | "stops singing"
  will_stop  | "will stop striking"   | "will stop striking" | :does(:strike)       | false       | "comes off strike"
  comes_off  | "comes off strike"     | "come off strike"    | :does(:strike)       | false       | "comes off strike"
  is_not     | "isn't dancing"        | "aren't dancing"     | :does(:dance)        | false       | "is not dancing"
  wont_sing  | "won't sing"           | "will not sing"      | :does(:sing)         | false       | "is not singing"
  gets       | "gets a hat"           | "get hats"           | :has(:hat)           | true        | "gets a hat"
  has_one    | "has a cake"           | "have cakes"         | :has(:cake)          | true        | "has a cake"
  gets_no    | "gets no goat"         | "get no goats"       | :has(:goat)          | false       | "has no goat"
  lacks      | "doesn't have a medal" | "don't have medals"  | :has(:medal)         | false       | "has no medal"
  loses      | "loses her tuba"       | "lose their tubas"   | :has(:tuba)          | false       | "loses her tuba"
}

fn Half.facts(self, people: [Person]) -> List<Fact> { personal_facts(people, @attribute, @is_so) }

fn Half.partners(self) -> List<Half> { Half.all.filter(other => other.attribute != @attribute) }

// A condition can't deny a change, so there these two deny the state.
fn Half.as_condition(self) -> Str {
  match self {
    :wont_sing => "won't be singing"
    :gets_no => "has no goat"
    else => @of_one
  }
}

test "each half about one person keeps its own meaning" {
  first = each(Half.all)
  for second in first.partners() {
    line = "Agnes {first.of_one} and {second.of_one}"
    expect promised(line) == Set.of(first.facts([:agnes]) + second.facts([:agnes]))
    condition = "Agnes {first.as_condition()} and {second.as_condition()}"
    expect read_back("if {condition}, the pub closes")
      == "if Agnes {first.read_back} and Agnes {second.read_back}, the pub will be closed"
  }
}

test "each half about a trade keeps its own meaning" {
  first = each(Half.all)
  bakers: List<Person> = [:agnes, :barnaby]
  for second in first.partners() {
    // "Will not sing and dance" promises neither, so there it takes "but" to begin a second half.
    join = if first is :wont_sing { "but" } else { "and" }
    expect promised("the bakers {first.of_several} {join} {second.of_several}")
      == Set.of(first.facts(bakers) + second.facts(bakers))
  }
}

// Whether the half leans on an earlier verb, and whether it describes people.
fn kinds(half: Str, is_in_condition: Bool) -> (Bool, Bool) {
  var line = Cursor(lexicon.words(half))
  line.is_in_condition = is_in_condition
  (leans_on_verb(line), describes_people(line.words))
}

test kinds {
  "Cora dancing", false     => (true, true)
  "the pub open", false     => (true, false)
  "Cora off strike", false  => (false, true)
  "Cora given a hat", false => (false, true)
  "Cora not dancing", false => (false, true)
  "Cora not dancing", true  => (true, true)
  "Cora dances", false      => (false, false)
}
