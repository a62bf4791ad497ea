// Turns a typed line into the words that the game knows.
import ./town { Deed, Person, Place, Thing, Trade }

pub type Token =
  | if_word
  | then
  | and_word
  | but
  | comma
  | not_word
  | no
  | every_word
  | any_word
  | everyone
  | anyone
  | nobody
  | you
  | me
  | person(Person)
  | trade(Trade)
  | trades(Trade)
  | place(Place)
  | thing(Thing)
  | deed(Deed)
  | be
  | open
  | close
  | get
  | have
  | keep
  | lose
  | stop
  | give
  | seize
  | from
  | ban
  | to

pub type Unreadable = unknown_word(Text) | alternatives | several_sentences

// Words that can be left out without changing what a pledge means.
const fillers = "a an the their his her its your our my own free new also of that will shall must "
  + "do does go goes on start starts begin begins come comes again away immediately"

table keyword(word: Str) -> Token? {
  "if" or "when" or "whenever" or "once" => :if_word
  "then"                                 => :then
  "and" or "&"                           => :and_word
  "but" or "except"                      => :but
  ","                                    => :comma
  "not" or "never" or "won't" or "don't" or "doesn't" => :not_word
  "no"                                   => :no
  "every" or "each" or "all" or "both"   => :every_word
  "any" or "some"                        => :any_word
  "everyone" or "everybody"              => :everyone
  "anyone" or "anybody" or "someone" or "somebody" => :anyone
  "nobody" or "no-one"                   => :nobody
  "you" or "you'll"                      => :you
  "i" or "i'll" or "we" or "we'll"       => :me
  "is" or "are" or "be" or "stay" or "stays" or "remain" or "remains" => :be
  "open" or "opens" or "opened" or "reopen" or "reopens" or "reopened" or "save" => :open
  "close" or "closes" or "closed" or "shut" or "shuts" => :close
  "get" or "gets" or "receive" or "receives" or "given" => :get
  "have" or "has" or "owns"              => :have
  "keep" or "keeps"                      => :keep
  "lose" or "loses"                      => :lose
  "stop" or "stops" or "off"             => :stop
  "give"                                 => :give
  "take"                                 => :seize
  "from"                                 => :from
  "ban" or "abolish" or "confiscate"     => :ban
  "to" or "for"                          => :to
  "pub"                                  => :place(:pub_house)
  "bike" or "bikes"                      => :thing(:bicycle)
  "striking"                             => :deed(:strike)
  else                                   => none
}

fn is_form_of(word: Str, stem: Str) -> Bool { word == stem or word.strip_suffix("s") == stem }

fn noun(word: Str) -> Token? {
  for person in Person.all {
    if word == person.name { return :person(person) }
  }

  for trade in Trade.all {
    if word == trade.name { return :trade(trade) }
    if is_form_of(word, trade.name) { return :trades(trade) }
  }

  for place in Place.all {
    if is_form_of(word, place.word()) { return :place(place) }
  }

  for thing in Thing.all {
    if is_form_of(word, thing.name) { return :thing(thing) }
  }

  for deed in Deed.all {
    if is_form_of(word, deed.name) or word == deed.ongoing { return :deed(deed) }
  }

  none
}

// Phrases that mean the same as other words, or as nothing.
const rewrites: List<(Text, Text)> = [
  (" if elected ", " "),
  (" if i am elected ", " "),
  (" if i'm elected ", " "),
  (" if i win ", " "),
  (" i promise to ", " i "),
  (" i promise ", " "),
  (" i pledge to ", " i "),
  (" i pledge ", " "),
  (" after all ", " "),
  (" no one ", " nobody "),
  (" no longer ", " not "),
  (" isn't ", " is not "),
  (" aren't ", " are not "),
  (" swimming pool ", " pool "),
  (" closes down ", " closes "),
  (" shuts down ", " shuts "),
  (" close down ", " close "),
  (" shut down ", " shut "),
  (" , and ", " and "),
  (" , but ", " but "),
  (" , then ", " then "),
  (" and then ", " and "),
]

// The line as it would be quoted: on one line, without the quotes or the full stop around it.
pub fn tidy(line: Str) -> Text {
  plain = line.replace("’", "'").replace("“", "\"").replace("”", "\"")
  plain.words().list().join(" ").trim_chars(ascii_set(" \"'.,!"))
}

fn plain_words(line: Str) -> Text {
  var text = " {tidy(line).lower_ascii().replace(",", " , ").words().list().join(" ")} "
  text = "{text.trim_prefix(" yes ,").trim_prefix(" no ,")}"
  if text.strip_suffix(" for all ") is some(start) { text = "{start} for everyone " }
  for (phrase, meaning) in rewrites { text = text.replace(phrase, meaning) }
  for person in Person.all {
    text = text.replace(" {person.full_name().lower_ascii()} ", " {person.name} ")
  }

  text
}

fn last_place(found: [Token]) -> Token? { found.last_where(token => token is :place(_)) }

pub fn tokens(line: Str) -> List<Token> {
  var found = List<Token>()
  for word in plain_words(line).words() {
    if fillers.words().has(word) { continue }
    if word is "or" | "either" | "unless" { fail Unreadable.alternatives }
    if word.ends_with(".") or word.contains(";") { fail Unreadable.several_sentences }
    known = if word == "it" { last_place(found) } else { keyword(word) else noun(word) }
    token = known else fail Unreadable.unknown_word(word)

    // A comma says nothing at the start, or before a condition.
    if token is :comma and found.is_empty() { continue }
    if token is :if_word and found.last() is :comma { _ = found.pop() }
    found.push(token)
  }

  found
}

test "case, punctuation and small words don't matter" {
  expected: List<Token> = [
    :if_word,
    :place(:library),
    :close,
    :comma,
    :every_word,
    :trade(:baker),
    :get,
    :thing(:goat),
  ]
  expect tokens("if the library closes, every baker gets a goat") == expected
  expect tokens(" “If the LIBRARY shuts down ,each baker will receive a free goat!” ") == expected
}

test "a surname belongs to its own first name" {
  expect tokens("Agnes Crumb") == [:person(:agnes)]
  expect tokens("Agnes Rye") fails :unknown_word("rye")
}

test "what can't be read is refused, and never skipped" {
  expect tokens("every baker gets a llama") fails :unknown_word("llama")
  expect tokens("the pub opens unless the pool does") fails :alternatives
  expect tokens("The pub opens. The pool opens.") fails :several_sentences
}

test "being elected goes without saying" {
  expect tokens("If elected, I will open the pool") == [:me, :open, :place(:pool)]
}
