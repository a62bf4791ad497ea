// Turns a typed line into the words that the game knows.
import ./phrases
import ./small_words
import ./that
import ./vocabulary { Cue, Sense, SmallWord, Word }

pub type Unreadable =
  | unknown_word(Text)
  | loose_word(Text)
  | alternatives
  | several_sentences
  | joined_election
  | unmarked_no
  | unmarked_yes
  | that_for_who

// The line as it would be quoted: on one line, without the quotes or the full stop around it.
pub fn tidy(line: Str) -> Text {
  plain = line.replace("’", "'").replace("“", "\"").replace("”", "\"")
  plain.words().list().join(" ").trim_chars(ascii_set(" \"'.,!"))
}

// A line's main words, and the small words in the gap before each and after the last.
data Split { spellings: List<Str>, gaps: List<List<SmallWord>> }

fn split(text: Str) -> Split {
  var spellings = List<Str>(), gaps: List<List<SmallWord>> = [[]]
  most = text.count(" ")
  spellings.reserve(most)
  gaps.reserve(most)
  for spelling in text.words() {
    is_and_then =
      spelling == "then" and gaps[spellings.size].is_empty() and spellings.last() == "and"
    small: Cue? = if is_and_then { :sequel } else { vocabulary.cue(spelling) }
    if small is some(found) {
      gaps[spellings.size].push(SmallWord { cue: found, spelling })
    } else {
      spellings.push(spelling)
      gaps.push([])
    }
  }

  Split { spellings, gaps }
}

// Why a word that has no sense is refused.
fn refusal(spelling: Str) -> Unreadable {
  if spelling is "or" | "either" | "unless" { return :alternatives }
  if spelling.trim_chars(ascii_set("!?:")) == "yes" { return :unmarked_yes }
  if spelling.ends_with(".") or spelling.contains(";") { return :several_sentences }
  :unknown_word(spelling)
}

// "It" is the last place named.
fn sense_after(said: [Word], spelling: Str) -> Sense? {
  if spelling != "it" { return vocabulary.sense(spelling) }
  place = try said.last_where(word => word.token is :place(_))
  Sense(place.token, :pronoun)
}

// A comma says nothing before a condition, and makes one mark with an "and".
fn add(edit said: List<Word>, take word: Word) {
  if word.token is :if_word | :and_word and said.last()?.token is :comma {
    comma = said.remove(said.size - 1)
    if word.token is :and_word {
      word.token = :comma_and
      word.has_sequel = word.has_sequel or comma.has_sequel
    }
  }

  said.push(word)
}

// The words are checked one at a time, so that a refusal is about the first that's wrong.
pub fn words(line: Str) -> List<Word> {
  text = phrases.plain_words(tidy(line))
  Split { spellings, gaps } = split(text)
  var said = List<Word>()
  said.reserve(spellings.size)
  for at, spelling in spellings {
    known = sense_after(said, spelling) else fail refusal(spelling)
    word = Word(known, spelling, lead: gaps[at], trail: gaps[at + 1])

    // A comma says nothing at the start, as in "go on, hats for all".
    if word.token is :comma and said.is_empty() { continue }
    small_words.check(said, gaps[at], word)
    add(edit said, word)
  }

  small_words.check(said, gaps[spellings.size], none)
  that.check_for_who(said)
  said
}
