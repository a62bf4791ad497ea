// Reads a pledge, such as "if the library closes, every baker gets a goat".
import ./english { Extent }
import ./lexicon { Token }
import ./pledge { Condition, Terms }
import ./town { Attribute, Fact, Person, Place, personal_facts, place_fact }

pub type Muddle =
  | no_subject
  | no_place_verb
  | no_personal_verb
  | leftover_words
  | nothing_promised
  | vague_recipient
  | double_negative
  | self_contradiction(Fact)

// Who a clause is about. It's negative in "nobody" and "no baker".
data Subject { people: List<Person>, extent: Extent = :all, is_negative: Bool = false }

// What a clause says of its subjects. It's negative in "gets no goat", and a loss in "loses a
// goat".
data Predicate { attributes: List<Attribute>, is_negative: Bool, is_loss: Bool, is_change: Bool }

// Where a comma may separate the conditions from the promise, it can't also join two conditions.
type Parser { tokens: List<Token>, at: Size = 0, listener: Person, commas_join: Bool = true }

fn Parser.peek(self, ahead: Size = 0) -> Token? { @tokens.get(@at + ahead) }

fn Parser.accept(edit self, token: Token) -> Bool {
  if @peek() != token { return false }
  @at += 1
  true
}

fn Parser.is_at_list_mark(self) -> Bool { @peek() is :and_word | :comma }

fn Parser.is_at_join(self) -> Bool {
  @peek() is :and_word | :but or (@commas_join and @peek() is :comma)
}

fn Parser.subject(edit self) -> Subject {
  quantifier = if @peek() is :every_word | :any_word | :no { @peek() } else { none }
  if quantifier is not none { @at += 1 }
  head = @peek() else fail Muddle.no_subject
  @at += 1
  match (quantifier, head) {
    (:every_word, :trade(trade) | :trades(trade)) | (none, :trades(trade)) => {
      Subject { people: trade.members() }
    }
    (:any_word, :trade(trade) | :trades(trade)) | (none, :trade(trade)) => {
      Subject { people: trade.members(), extent: :any_one }
    }
    (:no, :trade(trade) | :trades(trade)) => Subject { people: trade.members(), is_negative: true }
    (none, :everyone) => Subject { people: Person.all }
    (none, :anyone) => Subject { people: Person.all, extent: :any_one }
    (none, :nobody) => Subject { people: Person.all, is_negative: true }
    (none, :person(person)) => Subject { people: [person] }
    (none, :you) => Subject { people: [@listener] }
    else => fail Muddle.no_subject
  }
}

// Whether the next item of a list is followed by a verb, and so begins a clause of its own.
fn Parser.is_before_clause(self) -> Bool {
  length = if @peek(1) is :every_word | :any_word | :no { 2 } else { 1 }
  @peek(1 + length) is :not_word
    | :be
    | :open
    | :close
    | :get
    | :have
    | :keep
    | :lose
    | :stop
    | :deed(_)
}

fn is_start_of_subject(token: Token?) -> Bool {
  token is :every_word
    | :any_word
    | :no
    | :everyone
    | :anyone
    | :nobody
    | :you
    | :person(_)
    | :trade(_)
    | :trades(_)
}

// Reads the people at the end of a clause, as in "a goat for Iris and Cora".
fn Parser.recipients(edit self) -> List<Subject> {
  var found: List<Subject> = [@subject()]
  while @is_at_join()
      and @peek() is not :but
      and is_start_of_subject(@peek(1))
      and not @is_before_clause() {
    @at += 1
    found.push(@subject())
  }

  @without_exceptions(found)
}

fn Parser.subject_list(edit self) -> List<Subject> {
  var found: List<Subject> = [@subject()]
  while @is_at_list_mark() {
    @at += 1
    found.push(@subject())
  }

  found
}

// Reads the "but Iris" of "everyone but Iris", if it's there.
fn Parser.without_exceptions(edit self, subjects: [Subject]) -> List<Subject> {
  if @peek() is not :but or not is_start_of_subject(@peek(1)) { return subjects }
  @at += 1
  exceptions = @subject_list()
  if subjects.any(one => one.is_negative) or exceptions.any(one => one.is_negative) {
    fail Muddle.double_negative
  }

  if exceptions.any(one => one.extent is :any_one) { fail Muddle.vague_recipient }
  excepted = exceptions.flat_map(one => one.people)
  rest = subjects.map(one => Subject {
    ..one,
    people: one.people.filter(person => not excepted.has(person)),
  })

  if rest.any(one => one.people.is_empty()) { fail Muddle.no_subject }
  rest
}

fn Parser.subjects(edit self) -> List<Subject> {
  listed = @subject_list()
  @without_exceptions(listed)
}

fn attribute_of(token: Token?) -> Attribute? {
  match token {
    :thing(thing) => :has(thing)
    :deed(deed) => :does(deed)
    else => none
  }
}

// Reads a list of things, as in "a goat and a hat", or of deeds, as in "sing and dance". Unless
// the list is a gift, which is followed by who it's for, "a hat for Iris" isn't part of it.
fn Parser.attributes(edit self, is_gift: Bool = false) -> List<Attribute> {
  first = attribute_of(@peek()) else fail Muddle.no_personal_verb
  var found: List<Attribute> = [first]
  @at += 1
  while @is_at_list_mark() and attribute_of(@peek(1)) is some(next) {
    starts_slogan = @peek(2) is :to and not is_gift
    if starts_slogan or (next is :has(_)) != (first is :has(_)) { break }
    found.push(next)
    @at += 2
  }

  found
}

fn Parser.predicate(edit self) -> Predicate {
  has_leading_not = @accept(:not_word)
  has_be = @accept(:be)
  has_not = has_leading_not or @accept(:not_word)
  verb = if @peek() is :get | :have | :keep | :lose | :stop { @peek() } else { none }
  if verb is not none { @at += 1 }
  has_no = @accept(:no)
  if has_not and has_no { fail Muddle.double_negative }

  is_thing = @peek() is :thing(_)
  fits = if is_thing { verb is :get | :have | :keep | :lose } else { verb is none | :keep | :stop }
  if not fits { fail Muddle.no_personal_verb }
  Predicate {
    attributes: @attributes(),
    is_negative: has_not or has_no,
    is_loss: verb is :lose | :stop,
    is_change: if verb is none { not has_be } else { verb is :get | :lose | :stop },
  }
}

fn statements(subjects: [Subject], said: Predicate) -> List<Condition> {
  var found = List<Condition>()
  for subject in subjects {
    // "Nobody loses a goat" mustn't turn into a goat for everyone.
    negatives = [subject.is_negative, said.is_negative, said.is_loss].count(is_so => is_so)
    if negatives > 1 { fail Muddle.double_negative }
    for attribute in said.attributes {
      found.push(Condition {
        facts: personal_facts(subject.people, attribute, negatives == 0),
        extent: subject.extent,
        needs_change: said.is_change and not subject.is_negative and not said.is_negative,
      })
    }
  }

  found
}

// Reads "every baker gets a goat", and any more that follows, such as "and sings".
fn Parser.personal_clause(edit self) -> List<Condition> {
  subjects = @subjects()
  var found = statements(subjects, @predicate())
  while @is_at_join() and @peek(1) is :be | :get | :have | :lose | :stop | :deed(_) {
    @at += 1
    found.append(statements(subjects, @predicate()))
  }

  found
}

fn Parser.place(edit self) -> Place {
  :place(place) = @peek() else fail Muddle.no_subject
  @at += 1
  place
}

fn place_statements(places: [Place], is_open: Bool, needs_change: Bool) -> List<Condition> {
  places.map(place => Condition { facts: [place_fact(place, is_open)], extent: :all, needs_change })
}

// Reads "the pool and the pub close", or "the pub will not stay open".
fn Parser.place_clause(edit self) -> List<Condition> {
  var places: List<Place> = [@place()]
  while @is_at_list_mark() {
    @at += 1
    places.push(@place())
  }

  has_leading_not = @accept(:not_word)
  has_be = @accept(:be)
  has_not = has_leading_not or @accept(:not_word)
  _ = @accept(:get)
  says_open = @accept(:open)
  if not says_open and not @accept(:close) { fail Muddle.no_place_verb }
  place_statements(places, says_open != has_not, not has_be and not has_not)
}

// Reads the places at the end of a clause, as in "close the pool and the pub".
fn Parser.place_objects(edit self, is_kept: Bool) -> List<Place> {
  var places: List<Place> = [@place()]
  while @is_at_join()
      and @peek() is not :but
      and @peek(1) is :place(_)
      and (is_kept or not @is_before_clause()) {
    @at += 1
    places.push(@place())
  }

  places
}

// Reads "goats for everyone", or what follows "give".
fn Parser.gift(edit self, is_negative: Bool) -> List<Condition> {
  early_subjects = if @peek() is :thing(_) { none } else { some(@subjects()) }
  if @peek() is not :thing(_) { fail Muddle.no_personal_verb }
  attributes = @attributes(is_gift: early_subjects is none)
  if early_subjects is none and not @accept(:to) { fail Muddle.no_subject }
  subjects = early_subjects else @recipients()
  statements(subjects, Predicate { attributes, is_negative, is_loss: false, is_change: true })
}

// Reads something that the mayor will do, such as "open the pool" or "not give Iris a goat".
fn Parser.undertaking(edit self) -> List<Condition> {
  _ = @accept(:me)
  has_not = @accept(:not_word)
  verb = @peek() else fail Muddle.no_subject
  @at += 1
  match verb {
    :open | :close =>
      place_statements(@place_objects(false), (verb is :open) != has_not, not has_not)
    :keep => {
      places = @place_objects(true)
      says_open = @accept(:open) or not @accept(:close)
      place_statements(places, says_open != has_not, false)
    }
    :give => @gift(has_not)
    :seize => {
      attributes = @attributes()
      if not @accept(:from) { fail Muddle.no_subject }
      statements(@recipients(), Predicate {
        attributes,
        is_negative: has_not,
        is_loss: true,
        is_change: true,
      })
    }
    :ban => {
      ban = Predicate {
        attributes: @attributes(),
        is_negative: has_not,
        is_loss: true,
        is_change: true,
      }

      statements([Subject { people: Person.all }], ban)
    }
    else => fail Muddle.no_subject
  }
}

fn Parser.clause(edit self) -> List<Condition> {
  if @peek() is :no and @peek(1) is :thing(_) {
    @at += 1
    return @gift(is_negative: true)
  }

  match @peek() {
    :place(_) => @place_clause()
    :thing(_) => @gift(is_negative: false)
    :me | :not_word | :open | :close | :keep | :give | :seize | :ban => @undertaking()
    else => @personal_clause()
  }
}

fn Parser.clauses(edit self, commas_join: Bool) -> List<Condition> {
  @commas_join = commas_join
  var found = @clause()
  while @is_at_join() {
    @at += 1
    found.append(@clause())
  }

  found
}

fn effects_of(promised: [Condition]) -> List<Fact> {
  var effects = List<Fact>()
  for statement in promised {
    if statement.extent is :any_one { fail Muddle.vague_recipient }
    for fact in statement.facts {
      if effects.has(fact.opposite()) { fail Muddle.self_contradiction(fact) }
      _ = effects.push_unique(fact)
    }
  }

  effects
}

// The listener is the person that "you" means.
pub fn terms(line: Str, listener: Person) -> Terms {
  var parser = Parser { tokens: lexicon.tokens(line), listener }, conditions = List<Condition>()
  if parser.accept(:if_word) {
    conditions = parser.clauses(commas_join: parser.tokens.has(:then))
    _ = parser.accept(:then) or parser.accept(:comma)
  }

  if parser.peek() is none { fail Muddle.nothing_promised }
  promised = parser.clauses(commas_join: true)
  if parser.accept(:if_word) { conditions.append(parser.clauses(commas_join: false)) }
  if parser.peek() is not none { fail Muddle.leftover_words }
  Terms { conditions, effects: effects_of(promised) }
}
