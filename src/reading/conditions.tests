// Where a condition ends, what it waits for, and what then happens in the day.
import server/scenarios
import ../day
import ../english
import ../playing { after_typing, expect_read_back, expect_refused }
import ../samples { lists_of, typed }
import ../town { Attribute, Fact, Person, Trade, place_fact }
import ./helpers {
  condition_frames, expect_same, expect_same_or_refused, read, read_back, times_met,
}

test "a condition that came true is met wherever it stands" {
  expect times_met("the school closes", ["the school closes"]) == condition_frames.size
}

// The text with "again" put before, between and after its words, in each place in turn.
fn with_again(text: Str) -> List<Text> {
  words = text.words().list()
  List.filled_by(words.size + 1, at => "{words[..at].join(" ")} again {words[at..].join(" ")}")
}

// Each thing happens once, and Cora goes first.
const one_of_each: List<Text> = ["Cora dances", "Agnes sings", "hats for all", "the pool opens"]

test "a condition with 'again' anywhere in it isn't met by the first time" {
  condition = each(
    "the library closes",
    "the pub is open",
    "I open the pool",
    "any baker gets a hat and sings",
    "Agnes sings , and Cora starts dancing",
    "I give everyone but Iris hats",
  )

  expect times_met(condition, one_of_each) == condition_frames.size
  for worded in with_again(condition) { expect times_met(worded, one_of_each) == 0 }
}

test "a condition with 'and then' isn't met in the other order" {
  (first, second) = each(
    ("Agnes sings", "Cora dances"),
    ("Agnes gets a hat", "sings"),
    ("I open the pool", "give Iris a hat"),
    ("Agnes", "Cora have hats"),
    ("the pool opens", "the library is closed"),
  )

  expect times_met("{first} and {second}", one_of_each) == condition_frames.size
  for join in [" and then", ", and then", " and, then", " & then", " but then", " and then also"] {
    expect times_met("{first}{join} {second}", one_of_each) == 0
  }
}

test "in a promise, 'again' and 'and then' change nothing" {
  plain = "I will open the pub and close the pool , and Iris sings"
  frame = each(
    "WHAT",
    "if the library closes, WHAT",
    "if the library closes then WHAT",
    "WHAT if the library closes",
    "WHAT, if the library closes",
    "if the library closes, WHAT if Agnes sings",
  )

  for worded in with_again(plain) + [plain.replace("and", "and then")] {
    expect read(frame.replace("WHAT", worded)) == read(frame.replace("WHAT", plain))
  }
}

test "a deed that goes on is refused as a condition, and is still a promise" {
  (verb, ongoing) = each(("sings", "singing"), ("dances", "dancing"), ("strikes", "striking"))
  said = each(
    "goes on {ongoing}",
    "will go on {ongoing}",
    "keeps on {ongoing}",
    "{verb} on",
    "gets a hat and goes on {ongoing}",
    "{verb} on and gets a hat",
  )

  for frame in condition_frames {
    // With no comma, "sings on Edith" is refused for its "on".
    is_unmarked = frame.starts_with("when") or frame.starts_with("if WHAT the school")
    if is_unmarked and said.ends_with(" on") { continue }
    expect read(frame.replace("WHAT", "Agnes {said}")) fails :lasting_condition
  }

  expect read("give a medal to whoever {said}") fails :lasting_condition
  deed = read("Agnes {verb}").effects[0]
  expect read("if Iris sings, Agnes {said}").effects.has(deed)
}

test "'again' is in the condition as far as the promise's first word, or the comma before that" {
  expect read_back("if the library closes again Iris sings") fails :ordered_condition
  expect read_back("if the library reopens, again Iris sings")
    == "if the library opens, Iris will be singing"
}

test "a condition that asks for a second time, or for an order, is refused" with scenarios {
  lines = [
    "Cora dances",
    "Agnes sings",
    "if the library closes again, Iris sings",
    "if the pub is open again, Iris sings",
    "if Agnes sings and then Cora dances, the pub closes",
    "vote",
  ]

  after_typing(lines.join("\n"), text => {
    expect not text.contains("Iris started singing") and not text.contains("The pub closed")
    expect text.count("(Nothing was promised.)") == 3
  })
}

test "a promise may still say 'again' and 'and then'" with scenarios {
  line = "if the library closes, I will open the library again and then close the pub"
  after_typing(line, text => {
    expect text.contains("The library opened and the pub closed.")
  })
}

test "going on singing isn't starting to sing" with scenarios {
  expect_refused(
    ["if Agnes goes on singing, the pub closes", "if Agnes keeps singing, the pub closes"],
    "\"if Cora loses her goat, Iris sings\".",
  )
}

test "going on strike is still a change" with scenarios {
  after_typing("if the plumbers go on strike, the pub closes", text => {
    expect text.contains("9:00 The pub closed.")
  })
}

test "a condition can ask for a state, and wait for a change" {
  expect read_back("if Agnes is singing and starts dancing, the pub closes")
    == "if Agnes is singing and Agnes starts dancing, the pub will be closed"
}

test "a condition on a state doesn't wait for a change, and one on a change does" {
  expect read_back("if the pool is closed and the pub open, Iris sings")
    == "if the pool is closed and the pub is open, Iris will be singing"
  expect read_back("if the bakers are off strike, Iris sings")
    == "if no baker is on strike, Iris will be singing"
  expect read_back("if the pub is reopened, Iris sings") == "if the pub opens, Iris will be singing"
}

// A way to put a condition, and the read-back's words for it.
table Putting  | said: Str                             | plain: Str {
  is_shut      | "the pool is shut"                    | "the pool is closed"
  will_be      | "the pub will be open"                | "the pub is open"
  must_be      | "the museum must be closed"           | "the museum is closed"
  is_singing   | "Iris is singing"                     | "Iris is singing"
  is_off       | "Agnes is off strike"                 | "Agnes is not on strike"
  are_off      | "the bakers are off strike"           | "no baker is on strike"
  comes_off    | "Gwen comes off strike"               | "Gwen stops striking"
  is_opened    | "the market is opened"                | "the market opens"
  are_reopened | "the pub and the market are reopened" | "the pub opens and the market opens"
  gets_shut    | "the pool gets shut"                  | "the pool closes"
  is_given     | "Cora is given a goat"                | "Cora gets a goat"
  will_open    | "the pub will open"                   | "the pub opens"
  both_open    | "the pub and the market open"         | "the pub opens and the market opens"
}

test "each condition waits for a change just when its own words ask for one" {
  first = each(Putting.all)
  expect_same("if {first.said}, Edith dances", "if {first.plain}, Edith dances")
  for second in Putting.all {
    expect_same(
      "if {first.said} and {second.said}, Edith dances",
      "if {first.plain} and {second.plain}, Edith dances",
    )
  }
}

test "a place with no verb of its own shares the 'is' before it" {
  first = each(Putting.is_shut, Putting.will_be, Putting.must_be, Putting.is_singing)
  (school, bridge) = (each("open", "shut", "closed"), each("open", "shut", "closed"))
  plain = "if {first.plain} and the school is {school} and the bridge is {bridge}, Edith dances"
  for listed in lists_of([first.said, "the school {school}", "the bridge {bridge}"]) {
    expect_same("if {listed}, then Edith dances", plain)
  }
}

test "'off strike' and a list of places don't share the 'is' before them" with scenarios {
  expect_read_back(
    "if Agnes is singing and off strike, the pub closes",
    "If Agnes is singing and Agnes comes off strike, the pub will be closed",
  )

  expect_read_back(
    "if the pool is closed and the pub and the school open, Iris sings",
    "If the pool is closed and the pub opens and the school opens, Iris will be singing",
  )
}

test "each 'any' keeps together all that's said of it, however it's put" {
  expect read_back("the pub closes if I give a baker a goat and a hat")
    == "if any baker gets a goat and gets a hat, the pub will be closed"
  expect read_back("the pub closes if I take goats and hats from anyone but Iris")
    == "if anyone but Iris loses their goat and loses their hat, the pub will be closed"
  expect read_back("the pub closes if a baker and a farmer sing and have hats")
    == "if any baker starts singing and has a hat and any farmer starts singing and has a hat, the "
      + "pub will be closed"
}

table Wanted   | words: Str         | attribute: Attribute | is_so: Bool | needs_change: Bool {
  gets_goat    | "gets a goat"      | :has(:goat)          | true        | true
  has_goat     | "has a goat"       | :has(:goat)          | true        | false
  gets_hat     | "gets a hat"       | :has(:hat)           | true        | true
  has_no_hat   | "has no hat"       | :has(:hat)           | false       | false
  loses_tuba   | "loses their tuba" | :has(:tuba)          | false       | true
  sings        | "sings"            | :does(:sing)         | true        | true
  dances       | "dances"           | :does(:dance)        | true        | true
  is_on_strike | "is on strike"     | :does(:strike)       | true        | false
}

fn Wanted.fact(self, person: Person) -> Fact {
  Fact { matter: :personal(person, @attribute), is_so: @is_so }
}

fn Wanted.is_met_by(self, person: Person, granted: [Fact]) -> Bool {
  was_so = town.holds(town.dawn(), @fact(person))
  is_so = granted.has(@fact(person)) or (was_so and not granted.has(@fact(person).opposite()))
  is_so and not (@needs_change and was_so)
}

// A part of a condition, and whether it's promised to each of a trade's two members.
data Part { wanted: Wanted, is_granted: [Bool; 2] }
type Parts = List<Part> where 2 <= it.size <= 3

test "a typed condition is met by one person, unless its subject is named again" (
  trade: Trade,
  parts: Parts,
) {
  subject = each("any {trade.name}", "a {trade.name}", "anyone")
  group: List<Person> = if subject == "anyone" { Person.all } else { trade.members() }
  var granted: List<Fact> = [place_fact(:pool, true)]
  for part in parts {
    for at, person in trade.members() {
      fact = part.wanted.fact(person)
      if part.is_granted[at] and not granted.has(fact.opposite()) { _ = granted.push_unique(fact) }
    }
  }

  // The pool opens along with the rest, so the conditions are judged at just that moment.
  said = parts.map(part => "{part.wanted.words}")
  pledges = typed([
    english.describe(granted, :promised),
    "if the pool opens and {subject} {said.join(" and ")}, the pub closes",
    "if the pool opens and {subject} {said.join(" and {subject} ")}, the pub closes",
  ])

  lived = day.live_through(town.dawn(), pledges)
  qualified = group.filter(person => parts.all(part => part.wanted.is_met_by(person, granted)))
  expect lived.carried_out(1) == (qualified.size > 0)
  expect lived.carried_out(2)
    == parts.all(part => group.any(person => part.wanted.is_met_by(person, granted)))
  if qualified.size > 0 {
    reasons = qualified.flat_map(person => parts.map(part => part.wanted.fact(person)))
    expect Set.of(lived.steps[1].grounds.map(ground => ground.fact))
      == Set.of(reasons + [granted[0]])
  }

  expect pledges[1].terms.text() != pledges[2].terms.text()
  for made in pledges[1..] { expect read(made.terms.text()) == made.terms }
}

test "the rest of a listed condition isn't promised" {
  line = each(
    "if Agnes sings, Cora dances and Iris strikes, the pub closes",
    "if I close the pub, the school and the market, the library will open",
    "if I give a hat to Agnes, Cora and Iris, Gwen sings",
  )

  expect read_back(line) fails :unclear_condition
}

// A condition that has a list in it.
table Listing  | start: Str                    | items: Str                                 | end: Str {
  clauses      | ""                            | "Agnes sings,the pool opens,Iris gets a hat,I ban tubas" | ""
  undertakings | "I"                           | "close the pub,open the pool,ban singing,give Iris a hat" | ""
  gifts        | "I give"                      | "a hat to Agnes,a goat to Iris,cakes to the farmers,a tuba to you" | ""
  places       | "I close"                     | "the pub,the school,the market,the bridge" | ""
  recipients   | "I give a hat to"             | "Agnes,the farmers,Iris,every teacher"     | ""
  exceptions   | "I give hats to everyone but" | "Agnes,the farmers,Iris,Felix"             | ""
  things       | "Agnes gets"                  | "a goat,a hat,a tuba,a medal"              | ""
  deeds        | "Agnes"                       | "sings,dances,strikes,gets a hat"          | ""
  subjects     | ""                            | "Agnes,the farmers,Iris,every teacher"     | "sing"
}

test "all of a listed condition is a condition, whatever the promise begins with" {
  listing = each(Listing.all)
  items = listing.items.split(',').list().first_items(each(2..5))
  promise = each(
    "the library will open",
    "the library and the museum open",
    "Gwen dances",
    "Gwen and Hamish dance and the library opens",
    "bicycles for all",
    "I will open the library",
  )

  plain = "if {listing.start} {items.join(" and ")} {listing.end} then {promise}"
  for listed in lists_of(items) {
    condition = "if {listing.start} {listed} {listing.end}"
    expect_same("{condition}, then {promise}", plain)
    expect_same_or_refused("{condition}, {promise}", plain)
    expect_same_or_refused("{promise} {condition}", plain)
  }
}

test "all of a listed promise is promised, after a condition and a comma" {
  listing = each(Listing.all)
  items = listing.items.split(',').list().first_items(each(2..5))
  condition = each("the library opens", "I open the library", "I give bicycles to Gwen")
  for listed in lists_of(items) {
    promise = "{listing.start} {listed} {listing.end}"
    expect_same("if {condition}, {promise}", "if {condition} then {promise}")
  }
}

test "all that comes before a condition's comma is waited for, and isn't promised" {
  condition = each(
    "the plumbers strike",
    "I close the school",
    "the library closes",
    "I give hats to you",
    "I take the goats from the farmers",
    "Cora gets a goat",
    "Agnes is singing",
  )

  for tail in [
    "library",
    "the bridge",
    "on the bridge",
    "the bridge and the market",
    "the bridge and the market shut",
    "the bridge shut",
    "bakers",
    "Iris",
    "every baker but Agnes",
    "the bakers own",
    "bakers on strike",
    "bakers and the teachers sing",
    "cake",
    "no cakes",
    "cakes and tubas",
  ] {
    for promise in [
      "the pub closes",
      "the pub and the bakery close",
      "Gwen dances",
      "the plumbers and Iris dance",
      "medals for all",
      "medals and bicycles for Iris",
      "I will open the pool",
    ] {
      // A goat can't go on into "the bridge", so there it begins one whole list of places.
      is_list = tail == "the bridge"
        and promise.starts_with("the pub and")
        and condition.words().last() is not "strike" | "closes"
      meant = if is_list { "{tail}, {promise}" } else { promise }
      expect_same_or_refused("if {condition} {tail}, {promise}", "if {condition}, {meant}")
    }
  }
}

test "a promise that plainly begins with no comma before it may have commas of its own" {
  condition = each("the plumbers strike", "I close the school", "Cora gets a goat")
  for promise in [
    "the pub and the bakery close",
    "the pub closes, and the pool opens",
    "the pub and the bakery close, and the pool opens",
    "the pub closes, the pool opens and Iris sings",
    "Iris gets a hat, a goat and a tuba",
    "I will close the pub, the bakery and the bridge",
    "hats for Iris, Gwen and Felix",
    "everyone but Iris sings, dances and gets a hat",
  ] {
    expect_same("if {condition} {promise}", "if {condition}, {promise}")
  }

  for (start, promise) in [
    (condition, "Iris, Gwen and the bakers sing"),
    (condition, "the bakers, Iris, and Gwen get hats"),
    ("Agnes sings", "the pub, the bakery and the bridge close"),
    ("I close the school", "the pub, the bakery and the bridge close"),
  ] {
    expect_same("if {start} {promise}", "if {start}, {promise}")
  }
}

test "the end of a condition isn't promised" with scenarios {
  expect_refused([
    "if the plumbers strike on the bridge, the pub closes",
    "if I close the school library, the pub closes",
    "if I give hats to you bakers, the farmers sing",
  ])
}

test "a condition still ends at its comma, or with none, where its words do" with scenarios {
  (line, entry) = each(
    ("if the plumbers strike, the bridge and the pub close", "The bridge and the pub closed."),
    ("if the plumbers strike the pub closes", "The pub closed."),
  )

  after_typing(line, text => { expect text.contains("9:00 {entry}") })
}

test "all that follows a trailing 'if' is a condition, even after ', and'" with scenarios {
  expect_read_back(
    "the pub closes if the pool opens, and the museum opens",
    "If the pool opens and the museum opens, the pub will be closed",
  )
}
