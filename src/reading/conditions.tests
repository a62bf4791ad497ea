// Holds a typed condition to what then happens in the day.
import ./helpers { condition_frames, read, times_met }

test "a condition that came true is met wherever it stands" {
  expect times_met("the school closes", ["the school closes"]) == condition_frames.size
}

// A pledge, and ways to say that what it brings about doesn't happen.
table Event | pledge: Str         | denials: Str {
  closing   | "the school closes" | "the school NOT close;the school NOT get shut;I NOT close the pub and the school"
  opening   | "the pool opens"    | "the pool NOT open;the pool NOT reopen;the pool isn't opened;I NOT open the pool"
  overnight | "the library opens" | "the library NOT close;the library remains open"
  gift      | "hats for all"      | "Agnes NOT get a hat;Agnes gets no hat;Agnes isn't given a hat;no baker gets a hat"
  giving    | "hats for all"      | "I NOT give Agnes a hat;I give nobody a hat;no hats for Agnes;hats go to no baker"
  second    | "hats for all"      | "Cora has a goat and gets no hat;any farmer has a goat and NOT get a hat"
  deed      | "everyone sings"    | "Agnes NOT sing;nobody sings;no one starts singing;everyone but Iris NOT sing"
  staying   | "the school closes" | "the school stays open;the pub and the school remain open;I keep the school open"
  keeping   | "ban goats"         | "Cora keeps her goat;the farmers keep their goats;any farmer will keep a goat"
  lasting   | "ban the strike"    | "Gwen stays on strike;Gwen keeps striking;Gwen has no hat and remains on strike"
  never     | "the school closes" | "the school is never closed;the school will never be shut"
  never_has | "hats for all"      | "Agnes never has a hat;any baker will never have a hat"
}

test "a pledge on what doesn't happen is never set off on a day when it does" {
  event = each(Event.all)
  denial = each(event.denials.split(';').list())
  for negative in ["doesn't", "don't", "does not", "won't", "will not", "never", "no longer"] {
    expect times_met(denial.replace("NOT", negative), [event.pledge]) == 0
  }
}

test "a negative condition on how things are is read, and waits for no change" {
  (said, plain) = each(
    ("the school isn't closed", "the school is open"),
    ("the pool won't be shut", "the pool is open"),
    ("the pub is no longer open", "the pub is closed"),
    ("the pool is closed and the pub not open", "the pool is closed and the pub is closed"),
    ("Iris is singing and the pub no longer shut", "Iris is singing and the pub is open"),
    ("Agnes doesn't have a hat", "Agnes has no hat"),
    ("no baker has a goat", "every baker has no goat"),
    ("nobody is singing", "everyone is not singing"),
    ("any baker isn't on strike", "any baker is off strike"),
  )

  for frame in condition_frames {
    taken = read(frame.replace("WHAT", said))
    expect taken == read(frame.replace("WHAT", plain))
    expect taken.conditions.all(one => one.requirements.all(required => not required.needs_change))
  }
}

test "all of those words still make a promise, beside a condition or alone" {
  event = each(Event.closing, Event.opening, Event.gift, Event.deed, Event.staying, Event.never)
  promise = each(event.denials.split(';').list()).replace("NOT", "won't")
  alone = read(promise)
  for line in [
    "if Iris dances, {promise}",
    "if Iris dances then {promise}",
    "if the pub closes {promise}",
    "{promise} if Iris dances",
  ] {
    expect read(line).effects == alone.effects
  }
}

// The text with "again" put before, between and after its words, in each place in turn.
fn with_again(text: Str) -> List<Text> {
  words = text.words().list()
  List.filled_by(words.size + 1, at => "{words[..at].join(" ")} again {words[at..].join(" ")}")
}

// Each thing happens once, and Cora goes first.
const one_of_each: List<Text> = ["Cora dances", "Agnes sings", "hats for all", "the pool opens"]

test "a condition with 'again' anywhere in it isn't met by the first time" {
  condition = each(
    "the library closes",
    "the pub is open",
    "I open the pool",
    "any baker gets a hat and sings",
    "Agnes sings , and Cora starts dancing",
    "I give everyone but Iris hats",
  )

  expect times_met(condition, one_of_each) == condition_frames.size
  for worded in with_again(condition) { expect times_met(worded, one_of_each) == 0 }
}

test "a condition with 'and then' isn't met in the other order" {
  (first, second) = each(
    ("Agnes sings", "Cora dances"),
    ("Agnes gets a hat", "sings"),
    ("I open the pool", "give Iris a hat"),
    ("Agnes", "Cora have hats"),
    ("the pool opens", "the library is closed"),
  )

  expect times_met("{first} and {second}", one_of_each) == condition_frames.size
  for join in [" and then", ", and then", " and, then", " & then", " but then", " and then also"] {
    expect times_met("{first}{join} {second}", one_of_each) == 0
  }
}

test "in a promise, 'again' and 'and then' change nothing" {
  plain = "I will open the pub and close the pool , and Iris sings"
  frame = each(
    "WHAT",
    "if the library closes, WHAT",
    "if the library closes then WHAT",
    "WHAT if the library closes",
    "WHAT, if the library closes",
    "if the library closes, WHAT if Agnes sings",
  )

  for worded in with_again(plain) + [plain.replace("and", "and then")] {
    expect read(frame.replace("WHAT", worded)) == read(frame.replace("WHAT", plain))
  }
}

test "a deed that goes on is refused as a condition, and is still a promise" {
  (verb, ongoing) = each(("sings", "singing"), ("dances", "dancing"), ("strikes", "striking"))
  said = each(
    "goes on {ongoing}",
    "will go on {ongoing}",
    "keeps on {ongoing}",
    "{verb} on",
    "gets a hat and goes on {ongoing}",
    "{verb} on and gets a hat",
  )

  for frame in condition_frames {
    // With no comma, "sings on Edith" is refused for its "on".
    is_unmarked = frame.starts_with("when") or frame.starts_with("if WHAT the school")
    if is_unmarked and said.ends_with(" on") { continue }
    expect read(frame.replace("WHAT", "Agnes {said}")) fails :lasting_condition
  }

  expect read("give a medal to whoever {said}") fails :lasting_condition
  deed = read("Agnes {verb}").effects[0]
  expect read("if Iris sings, Agnes {said}").effects.has(deed)
}
