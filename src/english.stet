// Puts facts into words.
import ./town { Attribute, Fact, Person, Place, Trade }

// For an open pool: "opens", "opened", "is open", "was open" and "will be open".
pub type Tense = happens | happened | stands | stood | promised

// Whether a trade's facts are about every member of it, or any one.
pub type Extent = all | any_one

table Verb | singular: Str | plural: Str | past: Str {
  be       | "is"          | "are"       | "was"
  have     | "has"         | "have"      | "had"
  open     | "opens"       | "open"      | "opened"
  close    | "closes"      | "close"     | "closed"
  get      | "gets"        | "get"       | "got"
  lose     | "loses"       | "lose"      | "lost"
  start    | "starts"      | "start"     | "started"
  stop     | "stops"       | "stop"      | "stopped"
  go       | "goes"        | "go"        | "went"
  come     | "comes"       | "come"      | "came"
}

fn Verb.form(self, tense: Tense, is_plural: Bool) -> Text {
  match tense {
    :happens | :stands => if is_plural { @plural } else { @singular }
    :happened | :stood => if self is :be and is_plural { "were" } else { @past }
    :promised => "will {@name}"
  }
}

fn Tense.is_change(self) -> Bool { self is :happens | :happened }

// Joins items as in "a, b and c".
pub fn list(items: [Text], last_word: Str = "and") -> Text {
  last = items.last() else return ""
  if items.size == 1 { return last }
  "{items[..items.size - 1].join(", ")} {last_word} {last}"
}

pub fn capitalized(text: Str) -> Text {
  first = text.first_bytes(1)
  first.upper_ascii() + text.trim_prefix(first)
}

pub fn first_names(people: [Person]) -> Text { list(people.map(person => "{person.first_name}")) }

pub fn full_names(people: [Person]) -> Text { list(people.map(person => person.full_name())) }

// People who can be named in one part of a subject.
type Party = town(left_out: List<Person>) | trade(Trade) | person(Person)

// Divides the people into as few parties as it can, by using their trade if all of it is there.
fn parties(people: [Person]) -> List<Party> {
  left_out = Person.all.filter(person => not people.has(person))
  if left_out.size <= 3 { return [:town(left_out)] }

  var found = List<Party>()
  for trade in Trade.all {
    members = trade.members().filter(person => people.has(person))
    if members == trade.members() {
      found.push(:trade(trade))
    } else {
      for person in members { found.push(:person(person)) }
    }
  }

  found
}

fn Party.text(self, extent: Extent) -> Text {
  quantifier = if extent is :all { "every" } else { "any" }
  match self {
    :town([]) => "{quantifier}one"
    :town(left_out) => "{quantifier}one but {first_names(left_out)}"
    :trade(trade) => "{quantifier} {trade.name}"
    :person(person) => person.first_name
  }
}

// Only the whole town and a whole trade have a name for none of them.
fn Party.none_of(self) -> Text? {
  match self {
    :town([]) => "nobody"
    :trade(trade) => "no {trade.name}"
    :town(_) | :person(_) => none
  }
}

// Names any one of the people in a single part, as in "any baker", so that a "who" can follow it.
pub fn any_of(people: [Person]) -> Text {
  trade = Trade.all.first_where(trade => people.all(person => person.trade == trade))
  (name, group): (Text, List<Person>) = match trade {
    some(shared) => ("any {shared.name}", shared.members())
    none => ("anyone", Person.all)
  }

  left_out = group.filter(person => not people.has(person))
  if left_out.is_empty() { name } else { "{name} but {first_names(left_out)}" }
}

fn place_clause(places: [Place], is_open: Bool, tense: Tense) -> Text {
  subject = list(places.map(place => "the {place.word()}"))
  is_plural = places.size > 1
  if tense.is_change() {
    verb: Verb = if is_open { :open } else { :close }
    return "{subject} {verb.form(tense, is_plural)}"
  }

  "{subject} {Verb.be.form(tense, is_plural)} {if is_open { "open" } else { "closed" }}"
}

fn predicate(
  attribute: Attribute,
  is_so: Bool,
  tense: Tense,
  is_plural: Bool,
  possessive: Str = "their",
) -> Text {
  form = Verb.be.form(tense, is_plural)
  (verb, rest): (Verb, Text) = match (attribute, tense.is_change(), is_so) {
    (:has(thing), true, true) => (:get, "a {thing.name}")
    (:has(thing), true, false) => (:lose, "{possessive} {thing.name}")
    (:has(thing), false, true) => (:have, "a {thing.name}")
    (:has(thing), false, false) => (:have, "no {thing.name}")
    (:does(:strike), true, true) => (:go, "on strike")
    (:does(:strike), true, false) => (:come, "off strike")
    (:does(deed), true, true) => (:start, deed.ongoing)
    (:does(deed), true, false) => (:stop, deed.ongoing)
    (:does(deed), false, true) => (:be, deed.ongoing)
    (:does(deed), false, false) => {
      return "{if tense is :promised { "will not be" } else { "{form} not" }} {deed.ongoing}"
    }
  }

  "{verb.form(tense, is_plural)} {rest}"
}

fn personal_clause(
  people: [Person],
  attribute: Attribute,
  is_so: Bool,
  tense: Tense,
  extent: Extent,
) -> Text {
  parts = parties(people)

  // "Nobody has a hat" reads better than "everyone has no hat".
  if not is_so
      and not tense.is_change()
      and extent is :all
      and parts is [only]
      and only.none_of() is some(subject) {
    return "{subject} {predicate(attribute, true, tense, false)}"
  }

  is_plural = extent is :all and parts.size > 1
  subject = list(parts.map(party => party.text(extent)), if extent is :all { "and" } else { "or" })
  possessive = if people is [person] { person.possessive } else { "their" }
  "{subject} {predicate(attribute, is_so, tense, is_plural, possessive)}"
}

// Says more of one of the people just named, as in "gets a hat". The facts differ only in the
// person.
pub fn without_subject(facts: [Fact], tense: Tense) -> Text {
  :personal(person, attribute) = facts[0].matter else panic("only people have more said of them")
  possessive = if facts.size == 1 { person.possessive } else { "their" }
  predicate(attribute, facts[0].is_so, tense, false, possessive)
}

// Returns a clause for each group of facts that differ only in the place or the person.
pub fn clauses(facts: [Fact], tense: Tense, extent: Extent = :all) -> List<Text> {
  var places = Map<Bool, List<Place>>(), people = Map<(Attribute, Bool), List<Person>>()
  for fact in facts {
    match fact.matter {
      :open(place) => _ = places.get_or_insert(fact.is_so, []).push_unique(place)
      :personal(person, attribute) => people.get_or_insert((attribute, fact.is_so), []).push(person)
    }
  }

  places.map((is_open, group) => place_clause(group, is_open, tense))
    + people.map((key, group) => personal_clause(group, key.0, key.1, tense, extent))
}

// Joins clauses, which may have an "and" of their own.
pub fn join_clauses(parts: [Text]) -> Text {
  if parts.size < 2 or parts.all(part => not part.contains(" and ")) { return list(parts) }
  "{parts[..parts.size - 1].join(", ")}, and {parts[parts.size - 1]}"
}

pub fn describe(facts: [Fact], tense: Tense, extent: Extent = :all) -> Text {
  join_clauses(clauses(facts, tense, extent))
}
