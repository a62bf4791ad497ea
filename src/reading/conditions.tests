// Holds a typed condition to what then happens in the day.
import ./helpers { condition_frames, read, times_met }

test "a condition that came true is met wherever it stands" {
  expect times_met("the school closes", ["the school closes"]) == condition_frames.size
}

// The text with "again" put before, between and after its words, in each place in turn.
fn with_again(text: Str) -> List<Text> {
  words = text.words().list()
  List.filled_by(words.size + 1, at => "{words[..at].join(" ")} again {words[at..].join(" ")}")
}

// Each thing happens once, and Cora goes first.
const one_of_each: List<Text> = ["Cora dances", "Agnes sings", "hats for all", "the pool opens"]

test "a condition with 'again' anywhere in it isn't met by the first time" {
  condition = each(
    "the library closes",
    "the pub is open",
    "I open the pool",
    "any baker gets a hat and sings",
    "Agnes sings , and Cora starts dancing",
    "I give everyone but Iris hats",
  )

  expect times_met(condition, one_of_each) == condition_frames.size
  for worded in with_again(condition) { expect times_met(worded, one_of_each) == 0 }
}

test "a condition with 'and then' isn't met in the other order" {
  (first, second) = each(
    ("Agnes sings", "Cora dances"),
    ("Agnes gets a hat", "sings"),
    ("I open the pool", "give Iris a hat"),
    ("Agnes", "Cora have hats"),
    ("the pool opens", "the library is closed"),
  )

  expect times_met("{first} and {second}", one_of_each) == condition_frames.size
  for join in [" and then", ", and then", " and, then", " & then", " but then", " and then also"] {
    expect times_met("{first}{join} {second}", one_of_each) == 0
  }
}

test "in a promise, 'again' and 'and then' change nothing" {
  plain = "I will open the pub and close the pool , and Iris sings"
  frame = each(
    "WHAT",
    "if the library closes, WHAT",
    "if the library closes then WHAT",
    "WHAT if the library closes",
    "WHAT, if the library closes",
    "if the library closes, WHAT if Agnes sings",
  )

  for worded in with_again(plain) + [plain.replace("and", "and then")] {
    expect read(frame.replace("WHAT", worded)) == read(frame.replace("WHAT", plain))
  }
}

test "a deed that goes on is refused as a condition, and is still a promise" {
  (verb, ongoing) = each(("sings", "singing"), ("dances", "dancing"), ("strikes", "striking"))
  said = each(
    "goes on {ongoing}",
    "will go on {ongoing}",
    "keeps on {ongoing}",
    "{verb} on",
    "gets a hat and goes on {ongoing}",
    "{verb} on and gets a hat",
  )

  for frame in condition_frames {
    // With no comma, "sings on Edith" is refused for its "on".
    is_unmarked = frame.starts_with("when") or frame.starts_with("if WHAT the school")
    if is_unmarked and said.ends_with(" on") { continue }
    expect read(frame.replace("WHAT", "Agnes {said}")) fails :lasting_condition
  }

  expect read("give a medal to whoever {said}") fails :lasting_condition
  deed = read("Agnes {verb}").effects[0]
  expect read("if Iris sings, Agnes {said}").effects.has(deed)
}
