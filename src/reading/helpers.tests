// What the tests of reading a line share. Every line is said to Edith.
import ../day
import ../pledge { Terms }
import ../samples { typed }
import ../town { Fact }
import ./parse

pub fn read(line: Str) -> Terms { parse.terms(line, :edith) }

pub fn read_back(line: Str) -> Text { read(line).text() }

// This fails if the line is refused.
pub fn promised(line: Str) -> Set<Fact> { Set.of(read(line).effects) }

pub fn is_refused(line: Str) -> Bool {
  read(line).effects.is_empty() catch _ { true }
}

// Whether the line is accepted, and promises the fact.
pub fn is_accepted_with(line: Str, fact: Fact) -> Bool {
  read(line).effects.has(fact) catch _ { false }
}

// Only the order of the promises may differ.
pub fn expect_same(line: Str, plain: Str) {
  (taken, meant) = (read(line), read(plain))
  expect taken.conditions == meant.conditions
  expect taken.qualification == meant.qualification
  expect Set.of(taken.effects) == Set.of(meant.effects)
}

// A line may be refused, but it may never be taken to mean something else.
pub fn expect_same_or_refused(line: Str, plain: Str) {
  expect read(plain) succeeds
  _ = read(line) catch _ { return }
  expect_same(line, plain)
}

// What can follow "who".
pub const qualifications = [
  "has a goat",
  "gets a goat",
  "is given a goat",
  "has no goat",
  "doesn't have a goat",
  "loses their goat",
  "sings",
  "is singing",
  "isn't singing",
  "stops singing",
  "goes on strike",
  "is off strike",
  "has a goat and a tuba",
  "is on strike and has a bicycle",
  "sings and dances but has no cake",
]

pub const joins = [" and", ",", ", and", " and then", " and also"]

// The places in a line where its only condition can stand.
pub const lone_frames: List<Text> = [
  "if WHAT, Edith gets a medal",
  "if WHAT then Edith gets a medal",
  "if WHAT then I ban tubas",
  "when WHAT Edith gets a medal",
  "if WHAT the school closes",
  "Edith gets a medal if WHAT",
]

// Those, and the places beside another condition, which is always met.
pub const condition_frames: List<Text> = lone_frames + [
  "if Hamish has a tuba and WHAT, Edith gets a medal",
  "if WHAT, and Hamish has a tuba, Edith gets a medal",
  "if Hamish has a tuba, WHAT, then Edith gets a medal",
  "if Hamish has a tuba, Edith gets a medal if WHAT",
]

// Whether the line takes effect after the earlier pledges. One that's refused doesn't.
fn takes_effect(line: Str, earlier: [Str]) -> Bool {
  _ = read(line) catch _ { return false }
  day.live_through(town.dawn(), typed(earlier + [line])).carried_out(earlier.size)
}

// In how many of those places the condition sets its pledge off.
pub fn times_met(condition: Str, earlier: [Str]) -> Int {
  condition_frames.count(frame => takes_effect(frame.replace("WHAT", condition), earlier))
}
