// "That" is the hardest small word. It's dropped along with "I promise", refused where it can't be
// told what it points to, and refused with other advice where it stands for "who". Anywhere else it
// changes nothing, as in "give Iris that hat".
import ./lexicon { Unreadable }
import ./lists
import ./vocabulary { Token, Word, is_mayors_verb, is_personal_verb, is_start_of_subject, is_verb }

const preambles: List<(Text, Text)> = [
  (" i promise to ", " i "),
  (" i promise that ", " "),
  (" i promise ", " "),
  (" i pledge to ", " i "),
  (" i pledge that ", " "),
  (" i pledge ", " "),
]

// Drops "I promise" and "I pledge", with their "that" or "to".
pub fn without_preambles(take text: Text) -> Text {
  for (phrase, rest) in preambles { text = text.replace(phrase, rest) }
  text
}

// Whether it describes a place, as in "the pub that is closed", or means someone who was named
// before, as in "that baker". No pledge can ask for either.
pub fn is_loose(previous: Token?, next: Token?) -> Bool {
  next is :trade(_) or (previous is :place(_) and (is_verb(next) or next is :not_word))
}

// Whether a "that" before this word begins to say which people are meant, as in "the bakers that
// sing". It doesn't in "give Iris that hat" or "if the pub closes, that opens the pool".
fn is_for_who(previous: Token, rest: [Word]) -> Bool {
  at = if rest[0].token is :not_word and rest.size > 1 { 1 } else { 0 }
  verb = rest[at]
  is_personal = match verb.token {
    :deed(_) => verb.form is not :ongoing
    :keep => rest.get(at + 1)?.token is not :place(_)
    :thing(_) => verb.has(:own) and not verb.has(:owner)
    other => is_personal_verb(other)
  }

  if is_start_of_subject(previous) or previous is :thing(_) {
    return is_personal or is_mayors_verb(verb.token)
  }

  is_personal and (lists.is_mark(previous) or previous is :deed(_) | :but)
}

// This has to see past the next word, so it waits until the whole line has been split.
pub fn check_for_who(words: [Word]) {
  for at, word in words {
    if at > 0 and word.has(:that) and is_for_who(words[at - 1].token, words[at..]) {
      fail Unreadable.that_for_who
    }
  }
}
