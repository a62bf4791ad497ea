// Turns a typed line into the words that the game knows.
import ../town { Deed, Person, Place, Thing, Trade }

pub type Token =
  | if_word
  | then
  | and_word
  | but
  | comma
  | comma_and
  | not_word
  | no
  | every_word
  | any_word
  | everyone
  | anyone
  | nobody
  | who
  | they
  | you
  | me
  | person(Person)
  | trade(Trade)
  | trades(Trade)
  | place(Place)
  | thing(Thing)
  | deed(Deed)
  | be
  | open
  | close
  | get
  | have
  | keep
  | lose
  | stop
  | give
  | seize
  | from
  | ban
  | to

// What sets a word apart from the others that have its token, where that matters to a reader.
pub type Nuance =
  | usual
  | excepting        // "except", which never begins a half as "but" can
  | bare_not         // "not" by itself, which needs no verb after it
  | governing        // "won't" and "doesn't", which reach the plain verbs after them
  | lasting          // "stay", "remain" and "never", which are about the whole day
  | vague            // "some" and "someone", which may be fewer than "any"
  | plural           // "are", which agrees with a plain verb
  | describing       // "off" and "given", which can be said of people with no verb
  | state            // "closed", which only says how a place is
  | state_or_verb    // "open" and "shut"
  | state_or_change  // "opened", which is a state after "keep" and a change after "is"
  | change           // "reopened", which is a change even after "is"
  | keeping          // "save", which can be done to a thing as well as a place
  | toward           // "to", which may go with an earlier verb, where "for" can make a slogan
  | pronoun          // "it", for the last place named

data Sense { token: Token, nuance: Nuance }

fn Sense.new(token: Token, nuance: Nuance = :usual) -> Sense { Sense { token, nuance } }

pub fn is_personal_verb(token: Token?) -> Bool {
  token is :be | :get | :have | :lose | :stop | :deed(_)
}

pub fn is_mayors_verb(token: Token?) -> Bool {
  token is :open | :close | :keep | :give | :seize | :ban
}

fn is_verb(token: Token?) -> Bool { is_personal_verb(token) or is_mayors_verb(token) }

pub type Unreadable =
  | unknown_word(Text)
  | loose_word(Text)
  | alternatives
  | several_sentences
  | joined_election
  | unmarked_no
  | unmarked_yes

// The kind of a small word, which has no token and is kept with the next word that has one. Cues
// do three jobs. They show that something new is being said, as in "no goat and a hat". They give a
// verb its form, as in "will sing". And each has its places, so that a line is refused where
// skipping one could change the meaning.
pub type Cue =
  | article
  | owner
  | auxiliary
  | do_word  // an auxiliary, except in "do a dance"
  | start
  | go
  | on
  | away
  | own
  | free
  | new
  | of
  | that
  | sequel  // "again", or the "then" of "and then"
  | filler

table cue(word: Str) -> Cue? {
  "a" or "an" or "the"                       => :article
  "their" or "his" or "her" or "its" or "your" or "our" or "my" => :owner
  "will" or "shall" or "must" or "does"      => :auxiliary
  "do"                                       => :do_word
  "start" or "starts" or "begin" or "begins" => :start
  "go" or "goes" or "come" or "comes"        => :go
  "on"                                       => :on
  "away"                                     => :away
  "own"                                      => :own
  "free"                                     => :free
  "new"                                      => :new
  "of"                                       => :of
  "that"                                     => :that
  "again"                                    => :sequel
  "also" or "immediately"                    => :filler
  else                                       => none
}

// The spelling is only kept until the word after it has been read.
data SmallWord { cue: Cue, spelling: Str }

pub type Form =
  | plain      // "sing" or "go on strike"
  | inflected  // "sings" or "goes on strike"
  | helped     // "will sing"
  | ongoing    // "singing", "on strike" or "the strike", which lean on an earlier verb

fn is_participle(spelling: Str) -> Bool { spelling.ends_with("ing") and spelling != "sing" }

fn form_of(spelling: Str, lead: [SmallWord]) -> Form {
  if lead.any(small => small.cue is :auxiliary | :do_word) { return :helped }
  starter =
    lead.first_where(small => small.cue is :start) else lead.first_where(small => small.cue is :go)
  is_ongoing = is_participle(spelling) or lead.any(small => small.cue is :on | :article | :owner)
  if starter is none and is_ongoing { return :ongoing }
  verb = starter?.spelling else spelling
  if verb.ends_with("s") or verb == "are" { :inflected } else { :plain }
}

// All that the grammar knows of a word. It has no spelling, so whatever tells two words apart has
// to be in the tables here.
pub data Word {
  token: Token,
  nuance: Nuance,
  form: Form,
  cues: List<Cue>,     // of the small words that led up to it
  has_sequel: Bool,    // whether one comes after it
  is_continued: Bool,  // as in "goes on singing" and "sings on". To "go on strike" is to start one.
}

// The lead and the trail are the small words on either side of it.
fn Word.new(known: Sense, spelling: Str, lead: [SmallWord], trail: [SmallWord]) -> Word {
  cues = lead.map(small => small.cue)
  goes_on = cues.has(:go) and cues.has(:on) and is_participle(spelling)
  Word {
    token: known.token,
    nuance: known.nuance,
    form: form_of(spelling, lead),
    cues,
    has_sequel: trail.any(small => small.cue is :sequel),
    is_continued: known.token is :deed(_) and (goes_on or trail.first()?.cue is :on),
  }
}

pub fn Word.has(self, wanted: Cue) -> Bool { @cues.has(wanted) }

pub fn Word.has_article(self) -> Bool { @has(:article) or @has(:owner) }

pub fn Word.is_off(self) -> Bool { @token is :stop and @nuance is :describing }

// Whether a "won't" before it could govern it. The "do" of "do a dance" is no auxiliary.
pub fn Word.can_be_governed(self) -> Bool {
  @form is :plain | :ongoing
    or (@cues.first_where(found => found is :auxiliary | :do_word) is :do_word and @has(:article))
}

// Whether this is a "not" whose auxiliary goes on to govern plain verbs, as in "won't sing and go
// on strike". After "don't" or "never", a plain verb can stand by itself.
pub fn Word.is_governing_not(self) -> Bool {
  @token is :not_word and (@nuance is :governing or (@has(:auxiliary) and not @has(:do_word)))
}

table keyword(word: Str) -> Sense? {
  "if" or "when" or "whenever" or "once"     => Sense(:if_word)
  "then"                                     => Sense(:then)
  "and" or "&"                               => Sense(:and_word)
  "but"                                      => Sense(:but)
  "except"                                   => Sense(:but, :excepting)
  ","                                        => Sense(:comma)
  "not"                                      => Sense(:not_word, :bare_not)
  "never"                                    => Sense(:not_word, :lasting)
  "won't" or "doesn't"                       => Sense(:not_word, :governing)
  "don't"                                    => Sense(:not_word)
  "no"                                       => Sense(:no)
  "every" or "each" or "all" or "both"       => Sense(:every_word)
  "any"                                      => Sense(:any_word)
  "some"                                     => Sense(:any_word, :vague)
  "everyone" or "everybody"                  => Sense(:everyone)
  "anyone" or "anybody"                      => Sense(:anyone)
  "someone" or "somebody"                    => Sense(:anyone, :vague)
  "nobody" or "no-one"                       => Sense(:nobody)
  "who"                                      => Sense(:who)
  "they" or "them"                           => Sense(:they)
  "you"                                      => Sense(:you)
  "i" or "we"                                => Sense(:me)
  "is" or "be"                               => Sense(:be)
  "are"                                      => Sense(:be, :plural)
  "stay" or "stays" or "remain" or "remains" => Sense(:be, :lasting)
  "open"                                     => Sense(:open, :state_or_verb)
  "opens" or "reopen" or "reopens"           => Sense(:open)
  "opened"                                   => Sense(:open, :state_or_change)
  "reopened"                                 => Sense(:open, :change)
  "save"                                     => Sense(:open, :keeping)
  "close" or "closes" or "shuts"             => Sense(:close)
  "closed"                                   => Sense(:close, :state)
  "shut"                                     => Sense(:close, :state_or_verb)
  "get" or "gets" or "receive" or "receives" => Sense(:get)
  "given"                                    => Sense(:get, :describing)
  "have" or "has" or "owns"                  => Sense(:have)
  "keep" or "keeps"                          => Sense(:keep)
  "lose" or "loses"                          => Sense(:lose)
  "stop" or "stops"                          => Sense(:stop)
  "off"                                      => Sense(:stop, :describing)
  "give"                                     => Sense(:give)
  "take"                                     => Sense(:seize)
  "from"                                     => Sense(:from)
  "ban" or "abolish" or "confiscate"         => Sense(:ban)
  "to"                                       => Sense(:to, :toward)
  "for"                                      => Sense(:to)
  "pub"                                      => Sense(:place(:pub_house))
  "bike" or "bikes"                          => Sense(:thing(:bicycle))
  "striking"                                 => Sense(:deed(:strike))
  else                                       => none
}

fn is_form_of(word: Str, stem: Str) -> Bool { word == stem or word.strip_suffix("s") == stem }

fn noun(word: Str) -> Token? {
  for person in Person.all {
    if word == person.name { return :person(person) }
  }

  for trade in Trade.all {
    if word == trade.name { return :trade(trade) }
    if is_form_of(word, trade.name) { return :trades(trade) }
  }

  for place in Place.all {
    if is_form_of(word, place.word()) { return :place(place) }
  }

  for thing in Thing.all {
    if is_form_of(word, thing.name) { return :thing(thing) }
  }

  for deed in Deed.all {
    if is_form_of(word, deed.name) or word == deed.ongoing { return :deed(deed) }
  }

  none
}

fn sense(word: Str) -> Sense? { keyword(word) else noun(word).map(token => Sense(token)) }

// Phrases that mean the same as other words, or as nothing.
const rewrites: List<(Text, Text)> = [
  (" i promise to ", " i "),
  (" i promise that ", " "),
  (" i promise ", " "),
  (" i pledge to ", " i "),
  (" i pledge that ", " "),
  (" i pledge ", " "),
  (" no one ", " nobody "),
  (" no longer ", " not "),
  (" whoever ", " anyone who "),
  (" with ", " who has "),
  (" without ", " who don't have "),
  (" you'll ", " you will "),
  (" they'll ", " they will "),
  (" i'll ", " i will "),
  (" we'll ", " we will "),
  (" isn't ", " is not "),
  (" aren't ", " are not "),
  (" swimming pool ", " pool "),
  (" closes down ", " closes "),
  (" shuts down ", " shuts "),
  (" close down ", " close "),
  (" shut down ", " shut "),
  (" , but ", " but "),
  (" , then ", " then "),
]

const election_clauses = [" if elected ", " if i am elected ", " if i'm elected ", " if i win "]

// The word after each use of the phrase, unless that ends the line.
fn followers(text: Str, phrase: Str) -> List<Text> {
  text.split_text(phrase).list()[1..].filter_map(rest => rest.words().first()).map(word => "{word}")
}

// Drops "if elected" and "after all" where they can't be the start of a condition.
fn without_asides(line: Str) -> Text {
  var text = "{line}"
  for phrase in election_clauses {
    if followers(text, phrase).any(next => keyword(next)?.token is :and_word | :but) {
      fail Unreadable.joined_election
    }

    text = text.replace(phrase, " ")
  }

  // It isn't an aside in "after all the bakers sing".
  is_aside = followers(text, " after all ")
    .all(next => keyword(next)?.token is :comma | :and_word | :if_word)
  if is_aside { text.replace(" after all ", " ") } else { text }
}

// Whether a "no" before this word can only be a reply, unlike those of "no baker" and "no new
// goats".
fn follows_reply(word: Str) -> Bool {
  if cue(word) is some(found) { return found is not :new | :free | :own }
  token = sense(word)?.token
  if token is none { return word == "whoever" or word.ends_with("'ll") }
  token is not :trade(_) | :trades(_) | :thing(_) | :deed(_) | :place(_) | :comma
}

// The line as it would be quoted: on one line, without the quotes or the full stop around it.
pub fn tidy(line: Str) -> Text {
  plain = line.replace("’", "'").replace("“", "\"").replace("”", "\"")
  plain.words().list().join(" ").trim_chars(ascii_set(" \"'.,!"))
}

fn plain_words(line: Str) -> Text {
  var text = " {tidy(line).lower_ascii().replace(",", " , ").words().list().join(" ")} "
  text = "{text.trim_prefix(" yes ,").trim_prefix(" no ,")}"

  // This comes before any words are dropped, or "no I promise goats" would be "no goats".
  if followers(text, " no ").any(next => follows_reply(next)) { fail Unreadable.unmarked_no }
  if text.strip_suffix(" for all ") is some(start) { text = "{start} for everyone " }
  text = without_asides(text)
  for (phrase, meaning) in rewrites { text = text.replace(phrase, meaning) }
  for person in Person.all {
    text = text.replace(" {person.full_name().lower_ascii()} ", " {person.name} ")
  }

  text
}

fn is_end_of_half(token: Token?) -> Bool {
  token is none | :comma | :and_word | :but | :if_word | :then
}

// Whether "on" can come between these words, as in "on strike", "a ban on goats" or "has a hat on".
fn takes_on(said: [Word], next: Token?) -> Bool {
  if next is :deed(_) { return true }
  verb = said.last_where(word => word.token is not :thing(_) | :no | :and_word | :comma)?.token
  if said.last()?.token is not :thing(_) {
    return next is :thing(_) and verb is :ban | :have | :keep
  }

  verb is :have | :keep and (is_end_of_half(next) or is_verb(next))
}

// Whether the line means the same without this one of the small words between what's been said and
// the next word. Each has its places. Anywhere else it may be a verb, as in "the goats must go", or
// undo one, as in "keep the goats away".
fn can_skip(small_word: Cue, said: [Word], cues: [Cue], next_word: Word?) -> Bool {
  (previous, next) = (said.last()?.token, next_word?.token)
  is_to_someone = previous is :thing(_) and next_word?.nuance is :toward

  // As in "Agnes sings on" and "Agnes sings away".
  ends_deed = previous is :deed(_)
    and said.last()?.form is not :ongoing
    and cues.size == 1
    and is_end_of_half(next)

  match small_word {
    :article | :owner => cues.has(:own) or not is_end_of_half(next)
    :auxiliary | :do_word => {
      is_verb(next) or next is :not_word | :no or (is_to_someone and cues.has(:go))
    }
    :start => next is :deed(_)
    :go => {
      is_after_noun = previous is :place(_) | :thing(_) | :deed(_)
      next is :deed(_) | :stop or is_to_someone or (is_verb(next) and not is_after_noun)
    }
    :on => takes_on(said, next) or ends_deed
    :away => {
      (previous is :give | :seize and next is :thing(_))
        or next is :from
        or is_to_someone
        or ends_deed
    }
    :own => {
      // The parser refuses "that own goats", with better advice.
      is_a_verb = is_end_of_half(next) or (is_end_of_half(previous) and not cues.has(:that))
      cues.has(:owner) or not is_a_verb
    }
    :free => {
      is_a_verb = next is :thing(_)
        and cues.last_where(found => found is :free | :article | :owner) is not :free
      (previous is :thing(_) or next is :thing(_)) and not cues.has(:of) and not is_a_verb
    }
    :of => previous is :every_word | :any_word | :ban | :stop or cues.has(:own)
    :that => {
      // "That baker" is one who was named before, which no condition can ask for.
      is_of_place = previous is :place(_) and (is_verb(next) or next is :not_word)
      not is_of_place and next is not :trade(_)
    }
    :new | :sequel | :filler => true
  }
}

fn check_small_words(said: [Word], lead: [SmallWord], next: Word?) {
  cues = lead.map(small => small.cue)
  for at, small in lead {
    is_first_of_kind = cues.find(small.cue) == at
    if is_first_of_kind and not can_skip(small.cue, said, cues, next) {
      fail Unreadable.loose_word(small.spelling)
    }
  }

  // Someone who is "off singing" hasn't stopped.
  if said.last() is some(word) and word.is_off() and next?.token is :deed(:sing | :dance) {
    fail Unreadable.loose_word("off")
  }
}

// A line's main words, and the small words in the gap before each and after the last.
data Split { spellings: List<Str>, gaps: List<List<SmallWord>> }

fn split(text: Str) -> Split {
  var spellings = List<Str>(), gaps: List<List<SmallWord>> = [[]]
  for spelling in text.words() {
    is_and_then =
      spelling == "then" and gaps[spellings.size].is_empty() and spellings.last() == "and"
    small: Cue? = if is_and_then { :sequel } else { cue(spelling) }
    if small is some(found) {
      gaps[spellings.size].push(SmallWord { cue: found, spelling })
    } else {
      spellings.push(spelling)
      gaps.push([])
    }
  }

  Split { spellings, gaps }
}

// Why a word that has no sense is refused.
fn refusal(spelling: Str) -> Unreadable {
  if spelling is "or" | "either" | "unless" { return :alternatives }
  if spelling.trim_chars(ascii_set("!?:")) == "yes" { return :unmarked_yes }
  if spelling.ends_with(".") or spelling.contains(";") { return :several_sentences }
  :unknown_word(spelling)
}

// "It" is the last place named.
fn sense_after(said: [Word], spelling: Str) -> Sense? {
  if spelling != "it" { return sense(spelling) }
  place = try said.last_where(word => word.token is :place(_))
  Sense(place.token, :pronoun)
}

// A comma says nothing before a condition, and makes one mark with an "and".
fn add(edit said: List<Word>, take word: Word) {
  if word.token is :if_word | :and_word and said.last()?.token is :comma {
    comma = said.remove(said.size - 1)
    if word.token is :and_word {
      word.token = :comma_and
      word.has_sequel = word.has_sequel or comma.has_sequel
    }
  }

  said.push(word)
}

// The words are checked one at a time, so that a refusal is about the first that's wrong.
pub fn words(line: Str) -> List<Word> {
  text = plain_words(line)
  Split { spellings, gaps } = split(text)
  var said = List<Word>()
  for at, spelling in spellings {
    known = sense_after(said, spelling) else fail refusal(spelling)
    word = Word(known, spelling, lead: gaps[at], trail: gaps[at + 1])

    // A comma says nothing at the start, as in "go on, hats for all".
    if word.token is :comma and said.is_empty() { continue }
    check_small_words(said, gaps[at], word)
    add(edit said, word)
  }

  check_small_words(said, gaps[spellings.size], none)
  said
}
