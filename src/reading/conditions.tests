// Holds a typed condition to what then happens in the day.
import ../day
import ../samples { typed }
import ../town
import ./parse

// The places in a line where a condition can stand. The other condition is always met.
const frames = [
  "if WHAT, Edith gets a medal",
  "if WHAT then Edith gets a medal",
  "when WHAT Edith gets a medal",
  "Edith gets a medal if WHAT",
  "if Hamish has a tuba and WHAT, Edith gets a medal",
  "if WHAT, and Hamish has a tuba, Edith gets a medal",
  "if Hamish has a tuba, WHAT, then Edith gets a medal",
  "if Hamish has a tuba, Edith gets a medal if WHAT",
]

// Whether the line takes effect after the earlier pledges. One that's refused doesn't.
fn takes_effect(line: Str, earlier: [Str]) -> Bool {
  _ = parse.terms(line, :edith) catch _ { return false }
  day.live_through(town.dawn(), typed(earlier + [line])).carried_out(earlier.size)
}

// In how many of those places the condition sets its pledge off.
fn times_met(condition: Str, earlier: [Str]) -> Int {
  frames.count(frame => takes_effect(frame.replace("WHAT", condition), earlier))
}

test "a condition that came true is met wherever it stands" {
  expect times_met("the school closes", ["the school closes"]) == frames.size
}

// A pledge, and ways to say that what it brings about doesn't happen.
table Event | pledge: Str         | denials: Str {
  closing   | "the school closes" | "the school NOT close;the school NOT get shut;I NOT close the pub and the school"
  opening   | "the pool opens"    | "the pool NOT open;the pool NOT reopen;the pool isn't opened;I NOT open the pool"
  overnight | "the library opens" | "the library NOT close;the library remains open"
  gift      | "hats for all"      | "Agnes NOT get a hat;Agnes gets no hat;Agnes isn't given a hat;no baker gets a hat"
  giving    | "hats for all"      | "I NOT give Agnes a hat;I give nobody a hat;no hats for Agnes;hats go to no baker"
  second    | "hats for all"      | "Cora has a goat and gets no hat;any farmer has a goat and NOT get a hat"
  deed      | "everyone sings"    | "Agnes NOT sing;nobody sings;no one starts singing;everyone but Iris NOT sing"
  staying   | "the school closes" | "the school stays open;the pub and the school remain open;I keep the school open"
  keeping   | "ban goats"         | "Cora keeps her goat;the farmers keep their goats;any farmer will keep a goat"
  lasting   | "ban the strike"    | "Gwen stays on strike;Gwen keeps striking;Gwen has no hat and remains on strike"
  never     | "the school closes" | "the school is never closed;the school will never be shut"
  never_has | "hats for all"      | "Agnes never has a hat;any baker will never have a hat"
}

test "a pledge on what doesn't happen is never set off on a day when it does" {
  event = each(Event.all)
  denial = each(event.denials.split(';').list())
  for negative in ["doesn't", "don't", "does not", "won't", "will not", "never", "no longer"] {
    expect times_met(denial.replace("NOT", negative), [event.pledge]) == 0
  }
}

test "a negative condition on how things are is read, and waits for no change" {
  (said, plain) = each(
    ("the school isn't closed", "the school is open"),
    ("the pool won't be shut", "the pool is open"),
    ("the pub is no longer open", "the pub is closed"),
    ("the pool is closed and the pub not open", "the pool is closed and the pub is closed"),
    ("Iris is singing and the pub no longer shut", "Iris is singing and the pub is open"),
    ("Agnes doesn't have a hat", "Agnes has no hat"),
    ("no baker has a goat", "every baker has no goat"),
    ("nobody is singing", "everyone is not singing"),
    ("any baker isn't on strike", "any baker is off strike"),
  )

  for frame in frames {
    read = parse.terms(frame.replace("WHAT", said), :edith)
    expect read == parse.terms(frame.replace("WHAT", plain), :edith)
    expect read.conditions.all(one => one.requirements.all(required => not required.needs_change))
  }
}

test "all of those words still make a promise, beside a condition or alone" {
  event = each(Event.closing, Event.opening, Event.gift, Event.deed, Event.staying, Event.never)
  promise = each(event.denials.split(';').list()).replace("NOT", "won't")
  alone = parse.terms(promise, :edith)
  for line in [
    "if Iris dances, {promise}",
    "if Iris dances then {promise}",
    "if the pub closes {promise}",
    "{promise} if Iris dances",
  ] {
    expect parse.terms(line, :edith).effects == alone.effects
  }
}

// The text with "again" put before, between and after its words, in each place in turn.
fn with_again(text: Str) -> List<Text> {
  words = text.words().list()
  List.filled_by(words.size + 1, at => "{words[..at].join(" ")} again {words[at..].join(" ")}")
}

// Each thing happens once, and Cora goes first.
const one_of_each: List<Text> = ["Cora dances", "Agnes sings", "hats for all", "the pool opens"]

test "a condition with 'again' anywhere in it isn't met by the first time" {
  condition = each(
    "the library closes",
    "the pub is open",
    "I open the pool",
    "any baker gets a hat and sings",
    "Agnes sings , and Cora starts dancing",
    "I give everyone but Iris hats",
  )

  expect times_met(condition, one_of_each) == frames.size
  for worded in with_again(condition) { expect times_met(worded, one_of_each) == 0 }
}

test "a condition with 'and then' isn't met in the other order" {
  (first, second) = each(
    ("Agnes sings", "Cora dances"),
    ("Agnes gets a hat", "sings"),
    ("I open the pool", "give Iris a hat"),
    ("Agnes", "Cora have hats"),
    ("the pool opens", "the library is closed"),
  )

  expect times_met("{first} and {second}", one_of_each) == frames.size
  for join in [" and then", ", and then", " and, then", " & then", " but then", " and then also"] {
    expect times_met("{first}{join} {second}", one_of_each) == 0
  }
}

test "in a promise, 'again' and 'and then' change nothing" {
  plain = "I will open the pub and close the pool , and Iris sings"
  frame = each(
    "WHAT",
    "if the library closes, WHAT",
    "if the library closes then WHAT",
    "WHAT if the library closes",
    "WHAT, if the library closes",
    "if the library closes, WHAT if Agnes sings",
  )

  for worded in with_again(plain) + [plain.replace("and", "and then")] {
    expect parse.terms(frame.replace("WHAT", worded), :edith)
      == parse.terms(frame.replace("WHAT", plain), :edith)
  }
}

test "a deed that goes on is refused as a condition, and is still a promise" {
  (verb, ongoing) = each(("sings", "singing"), ("dances", "dancing"), ("strikes", "striking"))
  said = each(
    "goes on {ongoing}",
    "will go on {ongoing}",
    "keeps on {ongoing}",
    "{verb} on",
    "gets a hat and goes on {ongoing}",
    "{verb} on and gets a hat",
  )

  for frame in frames {
    // With no comma, "sings on Edith" is refused for its "on".
    if frame.starts_with("when") and said.ends_with(" on") { continue }
    expect parse.terms(frame.replace("WHAT", "Agnes {said}"), :edith) fails :lasting_condition
  }

  expect parse.terms("give a medal to whoever {said}", :edith) fails :lasting_condition
  promised = parse.terms("Agnes {verb}", :edith).effects[0]
  expect parse.terms("if Iris sings, Agnes {said}", :edith).effects.has(promised)
}
