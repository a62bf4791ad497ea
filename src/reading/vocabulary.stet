// The words that the game knows, and what the grammar is told of each.
import ../town { Deed, Person, Place, Thing, Trade }

pub type Token =
  | if_word
  | then
  | and_word
  | but
  | comma
  | comma_and
  | not_word
  | no
  | every_word
  | any_word
  | everyone
  | anyone
  | nobody
  | who
  | they
  | you
  | me
  | person(Person)
  | trade(Trade)
  | trades(Trade)
  | place(Place)
  | thing(Thing)
  | deed(Deed)
  | be
  | open
  | close
  | get
  | have
  | keep
  | lose
  | stop
  | give
  | seize
  | from
  | ban
  | to

// What sets a word apart from the others that have its token, where that matters to a reader.
pub type Nuance =
  | usual
  | excepting        // "except", which never begins a half as "but" can
  | bare_not         // "not" by itself, which needs no verb after it
  | governing        // "won't" and "doesn't", which reach the plain verbs after them
  | lasting          // "stay", "remain" and "never", which are about the whole day
  | vague            // "some" and "someone", which may be fewer than "any"
  | plural           // "are", which agrees with a plain verb
  | describing       // "off" and "given", which can be said of people with no verb
  | state            // "closed", which only says how a place is
  | state_or_verb    // "open" and "shut"
  | state_or_change  // "opened", which is a state after "keep" and a change after "is"
  | change           // "reopened", which is a change even after "is"
  | keeping          // "save", which can be done to a thing as well as a place
  | toward           // "to", which may go with an earlier verb, where "for" can make a slogan
  | pronoun          // "it", for the last place named

pub data Sense { token: Token, nuance: Nuance }

pub fn Sense.new(token: Token, nuance: Nuance = :usual) -> Sense { Sense { token, nuance } }

pub fn is_personal_verb(token: Token?) -> Bool {
  token is :be | :get | :have | :lose | :stop | :deed(_)
}

pub fn is_mayors_verb(token: Token?) -> Bool {
  token is :open | :close | :keep | :give | :seize | :ban
}

pub fn is_verb(token: Token?) -> Bool { is_personal_verb(token) or is_mayors_verb(token) }

pub fn is_start_of_subject(token: Token?) -> Bool {
  token is :every_word
    | :any_word
    | :no
    | :everyone
    | :anyone
    | :nobody
    | :you
    | :they
    | :person(_)
    | :trade(_)
    | :trades(_)
}

// The kind of a small word, which has no token and is kept with the next word that has one. Cues
// do three jobs. They show that something new is being said, as in "no goat and a hat". They give a
// verb its form, as in "will sing". And each has its places, so that a line is refused where
// skipping one could change the meaning.
pub type Cue =
  | article
  | owner
  | auxiliary
  | do_word  // an auxiliary, except in "do a dance"
  | start
  | go
  | on
  | away
  | own
  | free
  | new
  | of
  | that
  | sequel  // "again", or the "then" of "and then"
  | filler

pub table cue(word: Str) -> Cue? {
  "a" or "an" or "the"                       => :article
  "their" or "his" or "her" or "its" or "your" or "our" or "my" => :owner
  "will" or "shall" or "must" or "does"      => :auxiliary
  "do"                                       => :do_word
  "start" or "starts" or "begin" or "begins" => :start
  "go" or "goes" or "come" or "comes"        => :go
  "on"                                       => :on
  "away"                                     => :away
  "own"                                      => :own
  "free"                                     => :free
  "new"                                      => :new
  "of"                                       => :of
  "that"                                     => :that
  "again"                                    => :sequel
  "also" or "immediately"                    => :filler
  else                                       => none
}

// The spelling is only kept until the word after it has been read.
pub data SmallWord { cue: Cue, spelling: Str }

pub type Form =
  | plain      // "sing" or "go on strike"
  | inflected  // "sings" or "goes on strike"
  | helped     // "will sing"
  | ongoing    // "singing", "on strike" or "the strike", which lean on an earlier verb

fn is_participle(spelling: Str) -> Bool { spelling.ends_with("ing") and spelling != "sing" }

fn form_of(spelling: Str, lead: [SmallWord]) -> Form {
  if lead.any(small => small.cue is :auxiliary | :do_word) { return :helped }
  starter =
    lead.first_where(small => small.cue is :start) else lead.first_where(small => small.cue is :go)
  is_ongoing = is_participle(spelling) or lead.any(small => small.cue is :on | :article | :owner)
  if starter is none and is_ongoing { return :ongoing }
  verb = starter?.spelling else spelling
  if verb.ends_with("s") or verb == "are" { :inflected } else { :plain }
}

// All that the grammar knows of a word. It has no spelling, so whatever tells two words apart has
// to be in the tables here.
pub data Word {
  token: Token,
  nuance: Nuance,
  form: Form,
  cues: List<Cue>,     // of the small words that led up to it
  has_sequel: Bool,    // whether one comes after it
  is_continued: Bool,  // as in "goes on singing" and "sings on". To "go on strike" is to start one.
}

// The lead and the trail are the small words on either side of it.
pub fn Word.new(known: Sense, spelling: Str, lead: [SmallWord], trail: [SmallWord]) -> Word {
  cues = lead.map(small => small.cue)
  goes_on = cues.has(:go) and cues.has(:on) and is_participle(spelling)
  Word {
    token: known.token,
    nuance: known.nuance,
    form: form_of(spelling, lead),
    cues,
    has_sequel: trail.any(small => small.cue is :sequel),
    is_continued: known.token is :deed(_) and (goes_on or trail.first()?.cue is :on),
  }
}

pub fn Word.has(self, wanted: Cue) -> Bool { @cues.has(wanted) }

pub fn Word.has_article(self) -> Bool { @has(:article) or @has(:owner) }

pub fn Word.is_off(self) -> Bool { @token is :stop and @nuance is :describing }

// Whether a "won't" before it could govern it. The "do" of "do a dance" is no auxiliary.
pub fn Word.can_be_governed(self) -> Bool {
  @form is :plain | :ongoing
    or (@cues.first_where(found => found is :auxiliary | :do_word) is :do_word and @has(:article))
}

// Whether this is a "not" whose auxiliary goes on to govern plain verbs, as in "won't sing and go
// on strike". After "don't" or "never", a plain verb can stand by itself.
pub fn Word.is_governing_not(self) -> Bool {
  @token is :not_word and (@nuance is :governing or (@has(:auxiliary) and not @has(:do_word)))
}

pub table keyword(word: Str) -> Sense? {
  "if" or "when" or "whenever" or "once"     => Sense(:if_word)
  "then"                                     => Sense(:then)
  "and" or "&"                               => Sense(:and_word)
  "but"                                      => Sense(:but)
  "except"                                   => Sense(:but, :excepting)
  ","                                        => Sense(:comma)
  "not"                                      => Sense(:not_word, :bare_not)
  "never"                                    => Sense(:not_word, :lasting)
  "won't" or "doesn't"                       => Sense(:not_word, :governing)
  "don't"                                    => Sense(:not_word)
  "no"                                       => Sense(:no)
  "every" or "each" or "all" or "both"       => Sense(:every_word)
  "any"                                      => Sense(:any_word)
  "some"                                     => Sense(:any_word, :vague)
  "everyone" or "everybody"                  => Sense(:everyone)
  "anyone" or "anybody"                      => Sense(:anyone)
  "someone" or "somebody"                    => Sense(:anyone, :vague)
  "nobody" or "no-one"                       => Sense(:nobody)
  "who"                                      => Sense(:who)
  "they" or "them"                           => Sense(:they)
  "you"                                      => Sense(:you)
  "i" or "we"                                => Sense(:me)
  "is" or "be"                               => Sense(:be)
  "are"                                      => Sense(:be, :plural)
  "stay" or "stays" or "remain" or "remains" => Sense(:be, :lasting)
  "open"                                     => Sense(:open, :state_or_verb)
  "opens" or "reopen" or "reopens"           => Sense(:open)
  "opened"                                   => Sense(:open, :state_or_change)
  "reopened"                                 => Sense(:open, :change)
  "save"                                     => Sense(:open, :keeping)
  "close" or "closes" or "shuts"             => Sense(:close)
  "closed"                                   => Sense(:close, :state)
  "shut"                                     => Sense(:close, :state_or_verb)
  "get" or "gets" or "receive" or "receives" => Sense(:get)
  "given"                                    => Sense(:get, :describing)
  "have" or "has" or "owns"                  => Sense(:have)
  "keep" or "keeps"                          => Sense(:keep)
  "lose" or "loses"                          => Sense(:lose)
  "stop" or "stops"                          => Sense(:stop)
  "off"                                      => Sense(:stop, :describing)
  "give"                                     => Sense(:give)
  "take"                                     => Sense(:seize)
  "from"                                     => Sense(:from)
  "ban" or "abolish" or "confiscate"         => Sense(:ban)
  "to"                                       => Sense(:to, :toward)
  "for"                                      => Sense(:to)
  "pub"                                      => Sense(:place(:pub_house))
  "bike" or "bikes"                          => Sense(:thing(:bicycle))
  "striking"                                 => Sense(:deed(:strike))
  else                                       => none
}

fn is_form_of(word: Str, stem: Str) -> Bool { word == stem or word.strip_suffix("s") == stem }

fn noun(word: Str) -> Token? {
  for person in Person.all {
    if word == person.name { return :person(person) }
  }

  for trade in Trade.all {
    if word == trade.name { return :trade(trade) }
    if is_form_of(word, trade.name) { return :trades(trade) }
  }

  for place in Place.all {
    if is_form_of(word, place.word()) { return :place(place) }
  }

  for thing in Thing.all {
    if is_form_of(word, thing.name) { return :thing(thing) }
  }

  for deed in Deed.all {
    if is_form_of(word, deed.name) or word == deed.ongoing { return :deed(deed) }
  }

  none
}

pub fn sense(word: Str) -> Sense? { keyword(word) else noun(word).map(token => Sense(token)) }
