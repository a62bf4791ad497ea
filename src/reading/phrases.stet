// Deals with whole phrases before a line is split into words: a reply that opens it, asides, and
// phrases that mean the same as other words.
import ../town { Person }
import ./lexicon { Unreadable }
import ./that
import ./vocabulary

// Phrases that mean the same as other words.
const rewrites: List<(Text, Text)> = [
  (" no one ", " nobody "),
  (" no longer ", " not "),
  (" whoever ", " anyone who "),
  (" with ", " who has "),
  (" without ", " who don't have "),
  (" you'll ", " you will "),
  (" they'll ", " they will "),
  (" i'll ", " i will "),
  (" we'll ", " we will "),
  (" isn't ", " is not "),
  (" aren't ", " are not "),
  (" swimming pool ", " pool "),
  (" closes down ", " closes "),
  (" shuts down ", " shuts "),
  (" close down ", " close "),
  (" shut down ", " shut "),
  (" , but ", " but "),
  (" , then ", " then "),
]

const election_clauses = [" if elected ", " if i am elected ", " if i'm elected ", " if i win "]

// The word after each use of the phrase, unless that ends the line.
fn followers(text: Str, phrase: Str) -> List<Text> {
  text.split_text(phrase).list()[1..].filter_map(rest => rest.words().first()).map(word => "{word}")
}

// Drops "if elected" and "after all" where they can't be the start of a condition.
fn without_asides(line: Str) -> Text {
  var text = "{line}"
  for phrase in election_clauses {
    if followers(text, phrase).any(next => vocabulary.keyword(next)?.token is :and_word | :but) {
      fail Unreadable.joined_election
    }

    text = text.replace(phrase, " ")
  }

  // It isn't an aside in "after all the bakers sing".
  is_aside = followers(text, " after all ")
    .all(next => vocabulary.keyword(next)?.token is :comma | :and_word | :if_word)
  if is_aside { text.replace(" after all ", " ") } else { text }
}

// Whether a "no" before this word can only be a reply, unlike those of "no baker" and "no new
// goats".
fn follows_reply(word: Str) -> Bool {
  if vocabulary.cue(word) is some(found) { return found is not :new | :free | :own }
  token = vocabulary.sense(word)?.token
  if token is none { return word == "whoever" or word.ends_with("'ll") }
  token is not :trade(_) | :trades(_) | :thing(_) | :deed(_) | :place(_) | :comma
}

// Takes a tidied line.
pub fn plain_words(line: Str) -> Text {
  var text = " {line.lower_ascii().replace(",", " , ").words().list().join(" ")} "
  text = "{text.trim_prefix(" yes ,").trim_prefix(" no ,")}"

  // This comes before any words are dropped, or "no I promise goats" would be "no goats".
  if followers(text, " no ").any(next => follows_reply(next)) { fail Unreadable.unmarked_no }

  if text.strip_suffix(" for all ") is some(start) { text = "{start} for everyone " }
  text = that.without_preambles(without_asides(text))
  for (phrase, meaning) in rewrites { text = text.replace(phrase, meaning) }
  for person in Person.all {
    text = text.replace(" {person.full_name().lower_ascii()} ", " {person.name} ")
  }

  text
}
