// Turns a typed line into the words that the game knows.
import ../town { Deed, Person, Place, Thing, Trade }

pub type Token =
  | if_word
  | then
  | and_word
  | but
  | comma
  | comma_and
  | not_word
  | no
  | every_word
  | any_word
  | everyone
  | anyone
  | nobody
  | who
  | they
  | you
  | me
  | person(Person)
  | trade(Trade)
  | trades(Trade)
  | place(Place)
  | thing(Thing)
  | deed(Deed)
  | be
  | open
  | close
  | get
  | have
  | keep
  | lose
  | stop
  | give
  | seize
  | from
  | ban
  | to

// What sets a word apart from the others that have its token, where that matters to a reader.
pub type Nuance =
  | usual
  | excepting        // "except", which never begins a half as "but" can
  | bare_not         // "not" by itself, which needs no verb after it
  | governing        // "won't" and "doesn't", which reach the plain verbs after them
  | lasting          // "stay", "remain" and "never", which are about the whole day
  | vague            // "some" and "someone", which may be fewer than "any"
  | plural           // "are", which agrees with a plain verb
  | describing       // "off" and "given", which can be said of people with no verb
  | state            // "closed", which only says how a place is
  | state_or_verb    // "open" and "shut"
  | state_or_change  // "opened", which is a state after "keep" and a change after "is"
  | change           // "reopened", which is a change even after "is"
  | keeping          // "save", which can be done to a thing as well as a place
  | toward           // "to", which may go with an earlier verb, where "for" can make a slogan
  | pronoun          // "it", for the last place named

data Sense { token: Token, nuance: Nuance }

fn Sense.new(token: Token, nuance: Nuance = :usual) -> Sense { Sense { token, nuance } }

pub fn is_personal_verb(token: Token?) -> Bool {
  token is :be | :get | :have | :lose | :stop | :deed(_)
}

pub fn is_mayors_verb(token: Token?) -> Bool {
  token is :open | :close | :keep | :give | :seize | :ban
}

fn is_verb(token: Token?) -> Bool { is_personal_verb(token) or is_mayors_verb(token) }

pub type Unreadable =
  | unknown_word(Text)
  | loose_word(Text)
  | alternatives
  | several_sentences
  | joined_election
  | unmarked_no
  | unmarked_yes

// A small word isn't a token, but after "and" it can show that something new is being said.
pub type Cue =
  | article
  | owner
  | auxiliary
  | start
  | go
  | on
  | away
  | own
  | free
  | of
  | that
  | filler

table cue(word: Str) -> Cue? {
  "a" or "an" or "the"                       => :article
  "their" or "his" or "her" or "its" or "your" or "our" or "my" => :owner
  "will" or "shall" or "must" or "do" or "does" => :auxiliary
  "start" or "starts" or "begin" or "begins" => :start
  "go" or "goes" or "come" or "comes"        => :go
  "on"                                       => :on
  "away"                                     => :away
  "own"                                      => :own
  "free"                                     => :free
  "of"                                       => :of
  "that"                                     => :that
  "new" or "also" or "immediately"           => :filler
  else                                       => none
}

// A token, with what its spelling and the small words that led up to it add.
pub type Word {
  pub readonly token: Token,
  pub readonly nuance: Nuance,
  text: Text,
  lead: List<Text>,
  pub readonly has_sequel: Bool,  // whether "again", or the "then" of "and then", comes after it
  has_on_after: Bool = false,
}

fn Word.led_by(self, wanted: Cue) -> read Text? { @lead.first_where(word => cue(word) == wanted) }

pub fn Word.has(self, wanted: Cue) -> Bool { @led_by(wanted) is not none }

pub fn Word.has_article(self) -> Bool { @has(:article) or @has(:owner) }

pub fn Word.is_off(self) -> Bool { @token is :stop and @nuance is :describing }

pub type Form =
  | plain      // "sing" or "go on strike"
  | inflected  // "sings" or "goes on strike"
  | helped     // "will sing"
  | ongoing    // "singing", "on strike" or "the strike", which lean on an earlier verb

fn Word.is_participle(self) -> Bool { @text.ends_with("ing") and @text != "sing" }

// As in "goes on singing" and "sings on". To "go on strike" is to start one.
pub fn Word.is_continued(self) -> Bool {
  @token is :deed(_) and (@has_on_after or (@has(:go) and @has(:on) and @is_participle()))
}

pub fn Word.form(self) -> Form {
  if @has(:auxiliary) { return :helped }
  starter = @led_by(:start) else @led_by(:go)
  if starter is none and (@is_participle() or @has(:on) or @has_article()) { return :ongoing }
  verb = starter else @text
  if verb.ends_with("s") or verb == "are" { :inflected } else { :plain }
}

// Whether a "won't" before it could govern it. The "do" of "do a dance" is no auxiliary.
pub fn Word.can_be_governed(self) -> Bool {
  @form() is :plain | :ongoing or (@led_by(:auxiliary) == "do" and @has(:article))
}

// Whether this is a "not" whose auxiliary goes on to govern plain verbs, as in "won't sing and go
// on strike". After "don't" or "never", a plain verb can stand by itself.
pub fn Word.is_governing_not(self) -> Bool {
  @token is :not_word and (@nuance is :governing or (@has(:auxiliary) and not @lead.has("do")))
}

table keyword(word: Str) -> Sense? {
  "if" or "when" or "whenever" or "once"     => Sense(:if_word)
  "then"                                     => Sense(:then)
  "and" or "&"                               => Sense(:and_word)
  "but"                                      => Sense(:but)
  "except"                                   => Sense(:but, :excepting)
  ","                                        => Sense(:comma)
  "not"                                      => Sense(:not_word, :bare_not)
  "never"                                    => Sense(:not_word, :lasting)
  "won't" or "doesn't"                       => Sense(:not_word, :governing)
  "don't"                                    => Sense(:not_word)
  "no"                                       => Sense(:no)
  "every" or "each" or "all" or "both"       => Sense(:every_word)
  "any"                                      => Sense(:any_word)
  "some"                                     => Sense(:any_word, :vague)
  "everyone" or "everybody"                  => Sense(:everyone)
  "anyone" or "anybody"                      => Sense(:anyone)
  "someone" or "somebody"                    => Sense(:anyone, :vague)
  "nobody" or "no-one"                       => Sense(:nobody)
  "who"                                      => Sense(:who)
  "they" or "them"                           => Sense(:they)
  "you"                                      => Sense(:you)
  "i" or "we"                                => Sense(:me)
  "is" or "be"                               => Sense(:be)
  "are"                                      => Sense(:be, :plural)
  "stay" or "stays" or "remain" or "remains" => Sense(:be, :lasting)
  "open"                                     => Sense(:open, :state_or_verb)
  "opens" or "reopen" or "reopens"           => Sense(:open)
  "opened"                                   => Sense(:open, :state_or_change)
  "reopened"                                 => Sense(:open, :change)
  "save"                                     => Sense(:open, :keeping)
  "close" or "closes" or "shuts"             => Sense(:close)
  "closed"                                   => Sense(:close, :state)
  "shut"                                     => Sense(:close, :state_or_verb)
  "get" or "gets" or "receive" or "receives" => Sense(:get)
  "given"                                    => Sense(:get, :describing)
  "have" or "has" or "owns"                  => Sense(:have)
  "keep" or "keeps"                          => Sense(:keep)
  "lose" or "loses"                          => Sense(:lose)
  "stop" or "stops"                          => Sense(:stop)
  "off"                                      => Sense(:stop, :describing)
  "give"                                     => Sense(:give)
  "take"                                     => Sense(:seize)
  "from"                                     => Sense(:from)
  "ban" or "abolish" or "confiscate"         => Sense(:ban)
  "to"                                       => Sense(:to, :toward)
  "for"                                      => Sense(:to)
  "pub"                                      => Sense(:place(:pub_house))
  "bike" or "bikes"                          => Sense(:thing(:bicycle))
  "striking"                                 => Sense(:deed(:strike))
  else                                       => none
}

fn is_form_of(word: Str, stem: Str) -> Bool { word == stem or word.strip_suffix("s") == stem }

fn noun(word: Str) -> Token? {
  for person in Person.all {
    if word == person.name { return :person(person) }
  }

  for trade in Trade.all {
    if word == trade.name { return :trade(trade) }
    if is_form_of(word, trade.name) { return :trades(trade) }
  }

  for place in Place.all {
    if is_form_of(word, place.word()) { return :place(place) }
  }

  for thing in Thing.all {
    if is_form_of(word, thing.name) { return :thing(thing) }
  }

  for deed in Deed.all {
    if is_form_of(word, deed.name) or word == deed.ongoing { return :deed(deed) }
  }

  none
}

fn sense(word: Str) -> Sense? { keyword(word) else noun(word).map(token => Sense(token)) }

// Phrases that mean the same as other words, or as nothing.
const rewrites: List<(Text, Text)> = [
  (" i promise to ", " i "),
  (" i promise that ", " "),
  (" i promise ", " "),
  (" i pledge to ", " i "),
  (" i pledge that ", " "),
  (" i pledge ", " "),
  (" no one ", " nobody "),
  (" no longer ", " not "),
  (" whoever ", " anyone who "),
  (" with ", " who has "),
  (" without ", " who don't have "),
  (" you'll ", " you will "),
  (" they'll ", " they will "),
  (" i'll ", " i will "),
  (" we'll ", " we will "),
  (" isn't ", " is not "),
  (" aren't ", " are not "),
  (" swimming pool ", " pool "),
  (" closes down ", " closes "),
  (" shuts down ", " shuts "),
  (" close down ", " close "),
  (" shut down ", " shut "),
  (" , but ", " but "),
  (" , then ", " then "),
]

const election_clauses = [" if elected ", " if i am elected ", " if i'm elected ", " if i win "]

// The word after each use of the phrase, unless that ends the line.
fn followers(text: Str, phrase: Str) -> List<Text> {
  text.split_text(phrase).list()[1..].filter_map(rest => rest.words().first()).map(word => "{word}")
}

// Drops "if elected" and "after all" where they can't be the start of a condition.
fn without_asides(line: Str) -> Text {
  var text = "{line}"
  for phrase in election_clauses {
    if followers(text, phrase).any(next => keyword(next)?.token is :and_word | :but) {
      fail Unreadable.joined_election
    }

    text = text.replace(phrase, " ")
  }

  // It isn't an aside in "after all the bakers sing".
  is_aside = followers(text, " after all ")
    .all(next => keyword(next)?.token is :comma | :and_word | :if_word)
  if is_aside { text.replace(" after all ", " ") } else { text }
}

// Whether a "no" before this word can only be a reply, unlike those of "no baker" and "no new
// goats".
fn follows_reply(word: Str) -> Bool {
  if cue(word) is not none { return word is not "new" | "free" | "own" }
  token = sense(word)?.token
  if token is none { return word is "again" | "whoever" or word.ends_with("'ll") }
  token is not :trade(_) | :trades(_) | :thing(_) | :deed(_) | :place(_) | :comma
}

// The line as it would be quoted: on one line, without the quotes or the full stop around it.
pub fn tidy(line: Str) -> Text {
  plain = line.replace("’", "'").replace("“", "\"").replace("”", "\"")
  plain.words().list().join(" ").trim_chars(ascii_set(" \"'.,!"))
}

fn plain_words(line: Str) -> Text {
  var text = " {tidy(line).lower_ascii().replace(",", " , ").words().list().join(" ")} "
  text = "{text.trim_prefix(" yes ,").trim_prefix(" no ,")}"

  // This comes before any words are dropped, or "no I promise goats" would be "no goats".
  if followers(text, " no ").any(next => follows_reply(next)) { fail Unreadable.unmarked_no }
  if text.strip_suffix(" for all ") is some(start) { text = "{start} for everyone " }
  text = without_asides(text)
  for (phrase, meaning) in rewrites { text = text.replace(phrase, meaning) }
  for person in Person.all {
    text = text.replace(" {person.full_name().lower_ascii()} ", " {person.name} ")
  }

  text
}

fn last_place(found: [Word]) -> Sense? {
  place = try found.last_where(word => word.token is :place(_))
  Sense(place.token, :pronoun)
}

fn is_end_of_half(token: Token?) -> Bool {
  token is none | :comma | :and_word | :but | :if_word | :then
}

// Whether "on" can come between these words, as in "on strike", "a ban on goats" or "has a hat on".
fn takes_on(said: [Word], next: Token?) -> Bool {
  if next is :deed(_) { return true }
  verb = said.last_where(word => word.token is not :thing(_) | :no | :and_word | :comma)?.token
  if said.last()?.token is not :thing(_) {
    return next is :thing(_) and verb is :ban | :have | :keep
  }

  verb is :have | :keep and (is_end_of_half(next) or is_verb(next))
}

// Whether the line means the same without this one of the small words between what's been said and
// the next word. Each has its places. Anywhere else it may be a verb, as in "the goats must go", or
// undo one, as in "keep the goats away".
fn can_skip(small_word: Str, said: [Word], lead: [Text], next_word: Word?) -> Bool {
  (previous, next) = (said.last()?.token, next_word?.token)
  cues = lead.filter_map(cue)
  is_to_someone = previous is :thing(_) and next_word?.nuance is :toward

  // As in "Agnes sings on" and "Agnes sings away".
  ends_deed = previous is :deed(_)
    and said.last()?.form() is not :ongoing
    and lead.size == 1
    and is_end_of_half(next)

  match cue(small_word) {
    :article | :owner => cues.has(:own) or not is_end_of_half(next)
    :auxiliary => is_verb(next) or next is :not_word | :no or (is_to_someone and cues.has(:go))
    :start => next is :deed(_)
    :go => {
      is_after_noun = previous is :place(_) | :thing(_) | :deed(_)
      next is :deed(_) | :stop or is_to_someone or (is_verb(next) and not is_after_noun)
    }
    :on => takes_on(said, next) or ends_deed
    :away => {
      (previous is :give | :seize and next is :thing(_))
        or next is :from
        or is_to_someone
        or ends_deed
    }
    :own => {
      // The parser refuses "that own goats", with better advice.
      is_a_verb = is_end_of_half(next) or (is_end_of_half(previous) and not cues.has(:that))
      cues.has(:owner) or not is_a_verb
    }
    :free => {
      is_a_verb = next is :thing(_)
        and cues.last_where(found => found is :free | :article | :owner) is not :free
      (previous is :thing(_) or next is :thing(_)) and not cues.has(:of) and not is_a_verb
    }
    :of => previous is :every_word | :any_word | :ban | :stop or cues.has(:own)
    :that => {
      // "That baker" is one who was named before, which no condition can ask for.
      is_of_place = previous is :place(_) and (is_verb(next) or next is :not_word)
      not is_of_place and next is not :trade(_)
    }
    :filler | none => true
  }
}

fn check_small_words(said: [Word], lead: [Text], next: Word?) {
  for word in Set.of(lead) {
    if not can_skip(word, said, lead, next) { fail Unreadable.loose_word(word) }
  }

  // Someone who is "off singing" hasn't stopped.
  if said.last() is some(word) and word.is_off() and next?.token is :deed(:sing | :dance) {
    fail Unreadable.loose_word("off")
  }
}

pub fn words(line: Str) -> List<Word> {
  var found = List<Word>(), lead = List<Text>()
  for word in plain_words(line).words() {
    is_sequel =
      word == "again" or (word == "then" and lead.is_empty() and found.last()?.text == "and")
    if is_sequel and edit found.last() is some(previous) { previous.has_sequel = true }
    if word == "on" and lead.is_empty() and edit found.last() is some(previous) {
      previous.has_on_after = true
    }

    if is_sequel or cue(word) is not none {
      lead.push(word)
      continue
    }

    if word is "or" | "either" | "unless" { fail Unreadable.alternatives }
    if word.trim_chars(ascii_set("!?:")) == "yes" { fail Unreadable.unmarked_yes }
    if word.ends_with(".") or word.contains(";") { fail Unreadable.several_sentences }
    known = if word == "it" { last_place(found) } else { sense(word) }
    Sense { token, nuance } = known else fail Unreadable.unknown_word(word)
    var next = Word { token, nuance, text: word, lead: replace(edit lead, []), has_sequel: false }

    // A comma says nothing at the start, as in "go on, hats for all", or before a condition.
    if token is :comma and found.is_empty() { continue }
    check_small_words(found, next.lead, next)
    if token is :if_word and found.last()?.token is :comma { _ = found.pop() }

    if token is :and_word and found.last()?.token is :comma {
      next.has_sequel = found.pop()?.has_sequel == true
      next.token = :comma_and
    }

    found.push(next)
  }

  check_small_words(found, lead, none)
  found
}
