// Reads a pledge, such as "if the library closes, every baker gets a goat".
import ../english { Extent }
import ../pledge { Condition, Requirement, Terms }
import ../town { Attribute, Fact, Person, Place, personal_facts, place_fact }
import ./lexicon
import ./lists
import ./vocabulary { Form, Token, Word, is_mayors_verb, is_personal_verb, is_start_of_subject }

pub type Muddle =
  | no_subject
  | no_place_verb
  | no_personal_verb
  | leftover_words
  | nothing_promised
  | vague_recipient
  | vague_denial
  | stray_exception
  | late_exception
  | personal_ban
  | double_negative
  | unclear_negative
  | unfinished_denial
  | unclear_condition
  | denied_change
  | lasting_condition
  | ordered_condition
  | missing_verb
  | shared_qualification
  | two_qualifications
  | qualified_condition
  | unclear_qualification
  | unclear_they
  | unclear_it
  | bare_description
  | self_contradiction(Fact)

// Who a clause is about. It's negative in "nobody" and "no baker".
data Subject {
  people: List<Person>,
  extent: Extent = :all,
  is_negative: Bool = false,
  quantifier: Token? = none,   // the "every", "any" or "no" before a trade
  is_qualified: Bool = false,  // whether it's only those of them who qualify
}

// A thing or a deed in a list. It has a "no" in "gets no goat".
data Mention { attribute: Attribute, has_no: Bool }

// What a clause says of its subjects. It's negative in "won't get a goat", and a loss in "loses a
// goat".
data Predicate { mentions: List<Mention>, is_negative: Bool, is_loss: Bool, is_change: Bool }

type Parser {
  words: List<Word>,
  at: Size = 0,
  listener: Person,
  is_in_condition: Bool = false,
  commas_join: Bool = true,     // false in conditions that a comma may separate from the promise
  is_past_comma: Bool = false,  // whether a comma has been taken to separate them
  qualification: Condition? = none,
  for_qualified: List<Fact> = [],  // what's promised to whoever qualifies, and to nobody else
}

fn Parser.peek(self, ahead: Size = 0) -> Token? { @words.get(@at + ahead)?.token }

fn Parser.accept(edit self, token: Token) -> Bool {
  if @peek() != token { return false }
  @at += 1
  true
}

fn Parser.is_at_list_mark(self) -> Bool { lists.is_mark(@peek()) }

fn Parser.is_at_join(self) -> Bool {
  @peek() is :and_word | :comma_and | :but or (@commas_join and @peek() is :comma)
}

// Whether a ", and" ends a half here, after a list item of one word.
fn Parser.is_at_break(self) -> Bool {
  @peek() is :comma_and and @words.get(@at - 2)?.token is not :comma
}

// Steps over the mark before a list's next item, and adds it to that list's marks.
fn Parser.pass_mark(edit self, edit marks: List<Token>) {
  marks.push(@words[@at].token)
  @at += 1

  // In "if A, B and C, D", the condition may run as far as the second comma.
  if @is_past_comma and lists.has_run_on(marks) { fail Muddle.unclear_condition }
}

// What's in a list at the end of a clause. Kept places are those of "keep the pub open".
type Listed = people | exceptions | places | kept_places | things

// How many words the item that's so far ahead has, if there is one.
fn Parser.item_size(self, listed: Listed, ahead: Size) -> Size? {
  match (listed, @peek(ahead)) {
    (:places | :kept_places, :place(_)) | (:things, :thing(_)) => 1
    (:people | :exceptions, :every_word | :any_word | :no) => {
      if @peek(ahead + 1) is :trade(_) | :trades(_) { 2 } else { none }
    }
    (:people | :exceptions, first) if is_start_of_subject(first) => 1
    else => none
  }
}

// Whether the word after a list shows that its last items begin a clause of their own.
fn begins_clause(listed: Listed, next: Word) -> Bool {
  if listed is :things { return next.token is :to }
  next.token is :not_word | :open | :close | :keep or is_personal_verb(next.token)
}

// Whether the word says how places are kept, as in "keep the pub and the pool shut". "Open" and
// "shut" are verbs too, and are taken so after a list that a ", and" has set apart.
fn is_kept_state(word: Word, is_set_apart: Bool) -> Bool {
  word.form is not :helped
    and (word.nuance is :state | :state_or_change
      or (word.nuance is :state_or_verb and not is_set_apart))
}

// Where this clause's list ends, given that its first item has just been read.
fn Parser.end_of_list(self, listed: Listed) -> Size {
  has_commas = @commas_join or listed is :things | :exceptions
  var positions = List<Size>(), ahead: Size = 0
  while lists.is_mark(@peek(ahead))
      and (has_commas or @peek(ahead) is not :comma)
      and @item_size(listed, ahead + 1) is some(size) {
    positions.push(@at + ahead)
    ahead += 1 + size
  }

  end = @at + ahead
  is_shared = @words.get(end) is some(next) and begins_clause(listed, next)
  if positions.is_empty() or not is_shared { return end }
  marks = positions.map(at => @words[at].token)
  division = lists.division(marks)
  is_break = lists.is_break(marks, division)
  is_set_apart = is_break and division < marks.size - 1
  if listed is :kept_places and is_kept_state(@words[end], is_set_apart) { return end }

  // In "hats for everyone but Iris and Cora sing", the "but" may be joining two halves. Taking all
  // the names leaves a verb with no subject, so that the line is refused.
  if listed is :exceptions and not is_break { return end }
  positions[division]
}

// A bare trade shares the quantifier of the one before it in a list, as in "every baker and
// farmer".
fn Parser.subject(edit self, earlier: [Subject] = []) -> Subject {
  own = if @peek() is :every_word | :any_word | :no { @peek() } else { none }
  if own is not none { @at += 1 }
  head = @peek() else fail Muddle.no_subject
  is_bare = head is :trade(_) | :trades(_) and not @words[@at].has_article()
  quantifier = if own is none and is_bare { earlier.last()?.quantifier } else { own }
  @at += 1
  match (quantifier, head) {
    (:every_word, :trade(trade) | :trades(trade)) | (none, :trades(trade)) => {
      Subject { people: trade.members(), quantifier }
    }
    (:any_word, :trade(trade) | :trades(trade)) | (none, :trade(trade)) => {
      Subject { people: trade.members(), extent: :any_one, quantifier }
    }
    (:no, :trade(trade) | :trades(trade)) => {
      Subject { people: trade.members(), is_negative: true, quantifier }
    }
    (none, :everyone) => Subject { people: Person.all }
    (none, :anyone) => Subject { people: Person.all, extent: :any_one }
    (none, :nobody) => Subject { people: Person.all, is_negative: true }
    (none, :person(person)) => Subject { people: [person] }
    (none, :you) => Subject { people: [@listener] }

    // Who "they" could be is settled once all the conditions have been read.
    (none, :they) if not @is_in_condition => Subject { people: Person.all, is_qualified: true }
    (none, :they) => fail Muddle.unclear_they
    else => fail Muddle.no_subject
  }
}

fn is_in_subject(token: Token) -> Bool {
  is_start_of_subject(token) or lists.is_mark(token) or token is :place(_) | :but
}

fn is_in_things(token: Token) -> Bool { token is :thing(_) or lists.is_mark(token) }

fn Parser.closing_people(edit self, listed: Listed) -> List<Subject> {
  var found: List<Subject> = [@subject()]
  end = @end_of_list(listed)
  while @at < end {
    @at += 1
    found.push(@subject(found))
  }

  found
}

// Reads the people at the end of a clause, as in "a goat for Iris and Cora".
fn Parser.recipients(edit self) -> List<Subject> {
  start = @at
  var found = @closing_people(:people)
  if @accept_exception() { found = without(found, @closing_people(:exceptions)) }
  if @peek() is :who { [@qualified(found, start)] } else { found }
}

fn Parser.subject_list(edit self) -> List<Subject> {
  var found: List<Subject> = [@subject()], marks = List<Token>()
  while @is_at_list_mark() {
    @pass_mark(edit marks)
    found.push(@subject(found))
  }

  found
}

// Reads the "but" of "everyone but Iris", if it's there.
fn Parser.accept_exception(edit self) -> Bool { is_start_of_subject(@peek(1)) and @accept(:but) }

fn without(subjects: [Subject], exceptions: [Subject]) -> List<Subject> {
  if subjects.any(one => one.is_negative) or exceptions.any(one => one.is_negative) {
    fail Muddle.double_negative
  }

  if exceptions.any(one => one.extent is :any_one) { fail Muddle.vague_recipient }
  if (subjects + exceptions).any(one => one.is_qualified) { fail Muddle.shared_qualification }

  // The farmers of "every baker but Agnes and the farmers" may be meant to join in.
  included = subjects.flat_map(one => one.people)
  if exceptions[1..].any(one => not one.people.any(person => included.has(person))) {
    fail Muddle.stray_exception
  }

  excepted = exceptions.flat_map(one => one.people)
  rest = subjects.map(one => Subject {
    ..one,
    people: one.people.filter(person => not excepted.has(person)),
  })

  if rest.any(one => one.people.is_empty()) { fail Muddle.no_subject }
  rest
}

fn Parser.subjects(edit self) -> List<Subject> {
  start = @at
  var found = @subject_list()
  if @accept_exception() { found = without(found, @subject_list()) }
  if @peek() is not :who { return found }
  group = @qualified(found, start)

  // The promise begins with the first verb or gift that isn't joined to the qualification.
  next = @words.get(@at) else fail Muddle.unclear_qualification
  if not begins_promise(next) { fail Muddle.unclear_qualification }
  [group]
}

// "Anyone with a goat on strike" may be all qualification, so a deed needs a verb of its own.
fn begins_promise(word: Word) -> Bool {
  if word.token is :deed(_) { return word.form is not :ongoing }
  is_personal_verb(word.token) or word.token is :not_word | :keep | :thing(_)
}

// Fails unless a "who" after these words plainly picks out all who qualify from one group.
fn check_group(subjects: [Subject], named: [Word]) {
  [group] = subjects else fail Muddle.shared_qualification
  if group.is_qualified { fail Muddle.two_qualifications }
  first = named[0]
  is_name = first.token is :person(_) | :you
  is_vague = first.token is :trade(_) or first.nuance is :vague
  if is_name { fail Muddle.shared_qualification }
  if is_vague { fail Muddle.vague_recipient }

  // In "everyone but Iris who sings" and "anyone but farmers who sing", the singers may be left
  // out.
  if named.any(word => word.token is :but)
      and (group.extent is :all or named.last()?.token is not :person(_) | :you) {
    fail Muddle.unclear_qualification
  }
}

// Reads the "who has a goat" after the subjects, which were named from the given position.
fn Parser.qualified(edit self, subjects: [Subject], start: Size) -> Subject {
  if @is_in_condition { fail Muddle.qualified_condition }
  if @words.count(word => word.token is :who) > 1 { fail Muddle.two_qualifications }
  check_group(subjects, @words[start..@at])
  who_at = @at
  @at += 1
  @is_in_condition = true
  one = Subject { people: subjects[0].people, extent: :any_one }
  predicates = @predicates()
  @qualification = @statements([one], predicates)[0]
  @end_condition(who_at)

  // In "give a hat to anyone who has a goat, and a tuba", the tuba may be a gift.
  marks = @words[who_at..@at].map(word => word.token).filter(token => lists.is_mark(token))
  if not lists.is_one_list(marks) { fail Muddle.unclear_qualification }
  Subject { ..subjects[0], extent: :all, is_qualified: true }
}

// Reads a list such as "a goat and a hat". Unless it's a gift, which is followed by who it's for,
// "a hat for Iris" isn't part of it.
fn Parser.things(edit self, has_no: Bool, is_gift: Bool = false) -> List<Mention> {
  :thing(first) = @peek() else fail Muddle.no_personal_verb
  var found: List<Mention> = [Mention { attribute: :has(first), has_no }], is_denied = has_no
  var is_unfinished = false  // whether the last thing that's denied follows a bare comma
  @at += 1
  end = if is_gift { @words.size } else { @end_of_list(:things) }
  while @at < end and @is_at_list_mark() and @peek(1) is :thing(next) {
    // "No goat and hat" denies both, and "no goat and a hat" only the goat.
    if @words[@at + 1].has_article() or @is_at_break() { is_denied = false }
    if is_denied { is_unfinished = @peek() is :comma }
    found.push(Mention { attribute: :has(next), has_no: is_denied })
    @at += 2
  }

  // "No goats, hats for all" may promise hats. A list that ends with "and" is plainly one list.
  if is_unfinished and @words[@at - 2].token is :comma { fail Muddle.unfinished_denial }
  found
}

// Whether a deed after "and" shares the verb of the phrase, which ends with the first deed. It does
// in "stop singing and dancing", and not in "stop singing and dance".
fn shares_verb(phrase: [Word], next: Word) -> Bool {
  tokens = phrase.map(word => word.token)

  // "Is off strike and singing" shares the "is", and not the "off".
  if next.form is :ongoing { return not (tokens.has(:be) and tokens.has(:stop)) }
  if next.form is :helped or next.has(:start) { return false }
  if phrase.any(word => word.is_governing_not()) { return next.form is :plain }
  if next.has(:go) or tokens.any(token => token is :be | :keep | :stop) { return false }

  // What's banned is a noun, as in "ban singing and strikes".
  is_noun = tokens.has(:ban) and next.form is :inflected
  is_noun or phrase.last()?.form == next.form
}

// Reads a list such as "sing and dance", whose verb began at the given position.
fn Parser.deeds(edit self, verb_at: Size, has_no: Bool) -> List<Mention> {
  :deed(first) = @peek() else fail Muddle.no_personal_verb
  var found: List<Mention> = [Mention { attribute: :does(first), has_no }]
  @at += 1
  phrase = copy @words[verb_at..@at]
  while @is_at_list_mark() and @peek(1) is :deed(next) and shares_verb(phrase, @words[@at + 1]) {
    // "The plumbers won't strike, and sing" may or may not have them sing.
    if @is_at_break() and phrase.any(word => word.token is :not_word) {
      fail Muddle.unclear_negative
    }

    // "The plumbers off strike and dancing" are likelier to be dancing than to have stopped.
    if phrase[0].is_off() and is_description(phrase) { fail Muddle.missing_verb }
    found.push(Mention { attribute: :does(next), has_no })
    @at += 2
  }

  found
}

fn Parser.mentions(edit self, verb_at: Size, has_no: Bool = false) -> List<Mention> {
  if @peek() is :thing(_) { @things(has_no) } else { @deeds(verb_at, has_no) }
}

// Whether a "won't" since the given position may or may not cover the verb after the next "and", as
// in "won't sing and get a hat".
fn Parser.is_negative_unclear(self, verb_at: Size) -> Bool {
  @is_at_join()
    and @is_at_list_mark()
    and not @is_at_break()
    and @words[verb_at..@at].any(word => word.is_governing_not())
    and @words.get(@at + 1)?.can_be_governed() == true
}

// Whether the things listed from here may be lost as well as given, as in "loses her hat and her
// goat to Agnes". After the comma of a condition, only someone's own may be.
fn Parser.may_lose_gift(self) -> Bool {
  if not @is_at_list_mark() or @is_at_break() or @peek(1) is not :thing(_) { return false }
  next = @words[@at..].first_where(word => not is_in_things(word.token)) else return false
  next.nuance is :toward and not next.has(:go) and (@is_at_join() or @words[@at + 1].has(:owner))
}

fn Parser.predicate(edit self) -> Predicate {
  verb_at = @at
  has_leading_not = @accept(:not_word)
  has_be = @accept(:be)
  has_not = has_leading_not or @accept(:not_word)
  verb = if @peek() is :get | :have | :keep | :lose | :stop { @peek() } else { none }
  if verb is not none { @at += 1 }
  has_no = @accept(:no)
  if has_not and has_no { fail Muddle.double_negative }

  is_thing = @peek() is :thing(_)
  fits = if is_thing { verb is :get | :have | :keep | :lose } else { verb is none | :keep | :stop }
  if not fits { fail Muddle.no_personal_verb }
  mentions = @mentions(verb_at, has_no)
  if is_personal_verb(@peek(1)) and @is_negative_unclear(verb_at) { fail Muddle.unclear_negative }

  if verb is :lose and @may_lose_gift() { fail Muddle.missing_verb }
  Predicate {
    mentions,
    is_negative: has_not,
    is_loss: verb is :lose | :stop,
    is_change: if verb is none | :stop { not has_be } else { verb is :get | :lose },
  }
}

// A condition is judged at one moment, and no moment shows that a change doesn't happen.
fn Parser.needs_change(self, is_change: Bool, is_denied: Bool) -> Bool {
  if @is_in_condition and is_change and is_denied { fail Muddle.denied_change }
  is_change and not is_denied
}

fn Parser.requirements(self, said: Predicate, subject: Subject) -> List<Requirement> {
  var found = List<Requirement>()
  for mention in said.mentions {
    denials = [subject.is_negative, said.is_negative, mention.has_no].count(is_so => is_so)

    // "Nobody loses a goat" mustn't turn into a goat for everyone.
    if denials > 1 or (denials == 1 and said.is_loss) { fail Muddle.double_negative }
    found.push(Requirement {
      facts: personal_facts(subject.people, mention.attribute, denials == 0 and not said.is_loss),
      needs_change: @needs_change(said.is_change, is_denied: denials == 1),
    })
  }

  found
}

// All that's said of an "any baker" makes one condition, so that it's about one baker.
fn Parser.statements(edit self, subjects: [Subject], predicates: [Predicate]) -> List<Condition> {
  var found = List<Condition>()
  for at, said in predicates {
    for subject in subjects {
      if subject.extent is :all {
        for required in @requirements(said, subject) {
          if subject.is_qualified {
            @for_qualified.extend(required.facts)
          } else {
            found.push(Condition { requirements: [required], extent: :all })
          }
        }
      } else if at == 0 {
        requirements = predicates.flat_map(predicate => @requirements(predicate, subject))
        found.push(Condition { requirements, extent: :any_one })
      }
    }
  }

  found
}

// Whether more is said of the same people. "Stops singing but not dancing" doesn't count, since its
// "not" is about the stopping.
fn Parser.is_before_predicate(self) -> Bool {
  if @peek(1) is not :not_word { return is_personal_verb(@peek(1)) }
  is_personal_verb(@peek(2)) and @words[@at + 2].form is not :ongoing
}

// Whether the words begin with something that's said of people with no verb, as in "on strike",
// "not singing" or "given a goat". That may be a slogan, or may pick some of them out.
fn is_description(words: [Word]) -> Bool {
  first = words.first() else return false
  has_not = first.token is :not_word and first.nuance is :bare_not | :lasting
  said = if has_not and words.size > 1 { words[1] } else { first }
  if first.form is :helped or first.has(:go) { return false }
  if said.token is :deed(_) { said.form is :ongoing } else { said.nuance is :describing }
}

// Reads "gets a goat", and any more that follows, such as "and sings".
fn Parser.predicates(edit self) -> List<Predicate> {
  is_described = is_description(@words[@at..])
  var found: List<Predicate> = [@predicate()]
  while @is_at_join() and @is_before_predicate() {
    @at += 1

    // "The plumbers on strike, get a medal" may be only for those on strike.
    if is_described and not is_description(@words[@at..]) { fail Muddle.bare_description }
    found.push(@predicate())
  }

  found
}

fn Parser.personal_clause(edit self) -> List<Condition> {
  subjects = @subjects()
  var predicates = @predicates()

  // "If anyone sings and they have a goat" is about one person.
  is_any_one = @is_in_condition and subjects is [only] and only.extent is :any_one
  while is_any_one and @is_at_join() and @peek(1) is :they {
    @at += 2
    predicates.append(@predicates())
  }

  @statements(subjects, predicates)
}

fn Parser.place(edit self) -> Place {
  :place(place) = @peek() else fail Muddle.no_subject
  @at += 1
  place
}

fn place_statements(places: [Place], is_open: Bool, needs_change: Bool) -> List<Condition> {
  places.map(place => Condition([place_fact(place, is_open)], :all, needs_change))
}

// Reads "the pool and the pub close", or "the pub will not stay open". The "pub open" of "the pool
// is closed and the pub open" shares its "is".
fn Parser.place_clause(edit self, shares_be: Bool) -> List<Condition> {
  var places: List<Place> = [@place()], marks = List<Token>()
  while @is_at_list_mark() {
    @pass_mark(edit marks)
    places.push(@place())
  }

  has_leading_not = @accept(:not_word)
  has_be = @accept(:be)
  has_not = has_leading_not or @accept(:not_word)
  _ = @accept(:get)
  says_open = @accept(:open)
  if not says_open and not @accept(:close) { fail Muddle.no_place_verb }
  is_state = (has_be or shares_be) and @words[@at - 1].nuance is not :change | :state_or_change
  place_statements(places, says_open != has_not, @needs_change(not is_state, has_not))
}

// Reads the places at the end of a clause, as in "close the pool and the pub".
fn Parser.place_objects(edit self, listed: Listed) -> List<Place> {
  var places: List<Place> = [@place()]
  end = @end_of_list(listed)
  while @at < end {
    @at += 1
    places.push(@place())
  }

  places
}

// Reads "goats for everyone", or what follows "give".
fn Parser.gift(edit self, has_not: Bool = false, has_no: Bool = false) -> List<Condition> {
  start = @at
  early_subjects = if @peek() is :thing(_) { none } else { some(@subjects()) }
  mentions = @things(has_no, is_gift: early_subjects is none)
  if early_subjects is none and not @accept(:to) { fail Muddle.no_subject }
  subjects = early_subjects else @recipients()

  // "Not to any baker" is about all of them, but "not to some bakers" may not be.
  if (has_not or has_no) and subjects.any(one => one.extent is :any_one) {
    fail Muddle.vague_denial
  }

  // "I won't give everyone a goat" may only mean that some go without.
  if has_not and @words[start..@at].any(word => word.token is :everyone | :every_word) {
    fail Muddle.vague_denial
  }

  @statements(subjects, [
    Predicate { mentions, is_negative: has_not, is_loss: false, is_change: true },
  ])
}

// If more things are listed from here, the word after them, as in "and hats to the farmers".
fn Parser.word_after_things(self) -> read Word? {
  if not @is_at_join() or @peek(1) is not :thing(_) { return none }
  @words[@at..].first_where(word => not is_in_things(word.token))
}

// Whether the ban that began at the given position may be meant for only some people, as in "ban
// their goats" or "ban goats and hats for the bakers".
fn Parser.is_ban_personal(self, verb_at: Size) -> Bool {
  @words[verb_at..@at].any(word => word.has(:owner))
    or (@word_after_things()?.token is :to and not @is_at_break())
}

// Whether an "it" since the given position may be a thing or a deed, as in "gets a goat and keeps
// it". Only a place can be opened, closed or kept open.
fn Parser.is_it_unclear(self, verb_at: Size) -> Bool {
  said = @words[verb_at..@at]
  said.any(word => word.nuance is :pronoun)
    and said.any(word => word.token is :keep or word.nuance is :keeping)
    and said.last()?.token is :place(_)
    and @words[..verb_at].last_where(
      word => word.token is :place(_) | :thing(_) | :deed(_)
    )?.token is :thing(_) | :deed(_)
}

// Reads something that the mayor will do, such as "open the pool" or "not give Iris a goat".
fn Parser.undertaking(edit self) -> List<Condition> {
  _ = @accept(:me)
  verb_at = @at
  has_not = @accept(:not_word)
  verb = @peek() else fail Muddle.no_subject
  @at += 1
  found = match verb {
    :open | :close => {
      places = @place_objects(:places)
      needs_change = @needs_change(is_change: true, is_denied: has_not)
      place_statements(places, (verb is :open) != has_not, needs_change)
    }
    :keep => {
      places = @place_objects(:kept_places)
      says_open = @accept(:open) or not @accept(:close)
      place_statements(places, says_open != has_not, false)
    }
    :give => @gift(has_not)
    :seize | :ban => {
      mentions = @mentions(verb_at)
      if verb is :ban and @is_ban_personal(verb_at) { fail Muddle.personal_ban }
      if verb is :seize and not @accept(:from) { fail Muddle.no_subject }
      losers: List<Subject> = if verb is :ban {
        [Subject { people: Person.all }]
      } else {
        @recipients()
      }

      @statements(losers, [
        Predicate { mentions, is_negative: has_not, is_loss: true, is_change: true },
      ])
    }
    else => fail Muddle.no_subject
  }

  if @is_it_unclear(verb_at) { fail Muddle.unclear_it }
  if is_mayors_verb(@peek(1)) and @is_negative_unclear(verb_at) { fail Muddle.unclear_negative }

  // "And hats to the farmers" leans on the "give", and so perhaps on its "not".
  if verb is :give and has_not and @word_after_things() is some(word) and word.nuance is :toward {
    fail Muddle.unclear_negative
  }

  found
}

// Whether the next half has a subject but no verb, as in "the pub open" or "Cora dancing", or a
// condition's "the pub not open". After several places, "open" and "shut" are taken as verbs.
fn Parser.is_before_verbless_half(self) -> Bool {
  rest = @words[@at..]
  size = rest.find_where(word => not is_in_subject(word.token)) else return false
  has_not = @is_in_condition and rest[size].nuance is :bare_not and rest[size].form is not :helped
  said = rest.get(if has_not { size + 1 } else { size }) else return false
  match said.token {
    :deed(_) => said.form is :ongoing
    :open | :close => size > 0 and is_kept_state(said, is_set_apart: size > 1)
    else => false
  }
}

// Whether the word would reverse a later half that shared it, as in "ban tubas and Hamish singing".
fn is_reversing(word: Word) -> Bool {
  word.is_governing_not() or word.token is :ban or (word.token is :stop and not word.is_off())
}

// A half with no verb is given the words that it leans on.
fn Parser.clause(edit self, leaned_on: [Word] = []) -> List<Condition> {
  if leaned_on.any(is_reversing) { fail Muddle.missing_verb }
  if @peek() is :no and @peek(1) is :thing(_) {
    @at += 1
    return @gift(has_no: true)
  }

  match @peek() {
    :place(_) => @place_clause(shares_be: leaned_on.any(word => word.token is :be))
    :thing(_) => @gift()
    first if first is :me | :not_word or is_mayors_verb(first) => @undertaking()
    else => @personal_clause()
  }
}

// Whether the person named after a "but" may be left out of what was said, and not begin a new
// half, as in "everyone sings but Hamish, and Cora dances".
fn Parser.is_at_late_exception(self, said: [Condition]) -> Bool {
  if @peek() is not :but { return false }
  size = @item_size(:exceptions, 1) else return false
  if not lists.is_mark(@peek(1 + size)) and @words[@at].nuance is not :excepting { return false }
  var name = Parser { words: copy @words[@at + 1..=@at + size], listener: @listener }
  people = name.subject().people
  said.any(condition => people.any(person => condition.is_about(person)))
}

// How many words name the people or places that the half begins with, if it does.
fn subject_size(half: [Word]) -> Size? {
  size = try half.find_where(word => not is_in_subject(word.token))
  if size == 0 or half[size].token is :thing(_) { none } else { size }
}

// Whether the half begins with people and a description, as in "the farmers on strike".
fn is_described_group(half: [Word]) -> Bool {
  subject_size(half) is some(size) and is_description(half[size..])
}

// Whether the second half may be more of those whom the first is for, or those left out, as in
// "medals for the teachers and the farmers on strike". Nobody can be added to "everyone".
fn may_add_people(first: [Word], mark: Token, second: [Word]) -> Bool {
  last = first.last()?.token
  is_described_group(second)
    and second[0].token is not :nobody | :no
    and (mark is :but or last is :thing(_) or (is_start_of_subject(last) and last is not :everyone))
}

// Whether the first half may be only part of the second's subject, as in "the farmers on strike and
// the teachers get medals".
fn may_share_subject(first: [Word], second: [Word]) -> Bool {
  is_described_group(first)
    and is_start_of_subject(second[0].token)
    and subject_size(second) is not none
    and not is_described_group(second)
}

// Whether a negative in a half about people or places may also cover the verb after its mark, as in
// "the teachers won't strike and close the school". The verb would otherwise be the mayor's.
fn may_deny(half: [Word], mark: Token, next: Word) -> Bool {
  if not is_mayors_verb(next.token) { return false }
  size = subject_size(half) else return false
  verb = half[size]

  // The "close" of "nobody sings and close the pub" doesn't agree with its subject.
  if half[..size].any(word => word.token is :nobody | :no) {
    return next.form is not :plain or verb.form is :plain | :helped or verb.nuance is :plural
  }

  not_at = half.find_last_where(word => word.token is :not_word) else return false
  is_over = mark is :but
    or (mark is not :and_word and half[0].token is :place(_))
    or half[not_at - 1].token is :be
    or half[not_at + 2..].any(word => word.token is :but or word.form is :helped)
  denied_form: Form = if half[not_at + 1].form is :inflected { :inflected } else { :plain }

  not is_over and next.form == denied_form
}

// Fails if either half may be meant as part of the other. The last of the marks comes between them.
// A first half that has or shares an "is" describes nobody.
fn check_seam(first: [Word], marks: [Token], second: [Word], has_be: Bool) {
  last = marks.size - 1
  if may_deny(first, marks[last], second[0]) { fail Muddle.unclear_negative }
  if may_add_people(first, marks[last], second)
      or (may_share_subject(first, second) and not has_be and not lists.is_break(marks, last)) {
    fail Muddle.bare_description
  }
}

fn Parser.clauses(edit self, commas_join: Bool) -> List<Condition> {
  @commas_join = commas_join
  var half_at = @at, verb_half_at = @at, found = @clause(), marks = List<Token>()
  while @is_at_join() {
    if @qualification is not none and not @is_in_condition { fail Muddle.shared_qualification }
    if @is_at_late_exception(found) { fail Muddle.late_exception }
    first = copy @words[half_at..@at]
    has_be = @words[verb_half_at..@at].any(word => word.token is :be)
    @pass_mark(edit marks)
    half_at = @at
    if not @is_before_verbless_half() { verb_half_at = @at }
    found.append(@clause(leaned_on: copy @words[verb_half_at..@at]))
    check_seam(first, marks, @words[half_at..@at], has_be)
  }

  found
}

// Whether the word is about the whole day, which no one moment can show.
fn is_lasting(word: Word) -> Bool {
  word.token is :keep or word.is_continued or word.nuance is :lasting
}

// Ends the condition that began at the given position, and fails if no one moment could meet it.
fn Parser.end_condition(edit self, start: Size) {
  @is_in_condition = false
  said = @words[start..@at]
  if said.any(is_lasting) { fail Muddle.lasting_condition }
  if said.any(word => word.has_sequel) { fail Muddle.ordered_condition }
}

// Reads the conditions after the "if" that has just been read.
fn Parser.conditions(edit self, commas_join: Bool) -> List<Condition> {
  if_at = @at - 1
  @is_in_condition = true
  found = @clauses(commas_join)
  @end_condition(if_at)
  found
}

// Whether the name could go on from the word before it, as in "the school library", "you bakers" or
// "strike the bridge".
fn may_follow(previous: Token, name: Word) -> Bool {
  match name.token {
    :place(_) => previous is :open | :close | :deed(:strike) or not name.has_article()
    :trade(_) | :trades(_) if not name.has_article() => true
    :thing(_) | :no => true
    else => is_start_of_subject(previous)
  }
}

// Whether the words from here to a comma may be the end of the condition that has just been read,
// as in "if I close the school library, the pub closes". They aren't if the first name has its verb
// to itself, or plainly begins a whole list.
fn Parser.may_continue_condition(self) -> Bool {
  rest = @words[@at..]
  size = rest.find_where(word => not is_in_subject(word.token) and not is_in_things(word.token))
    else return false
  marks =
    rest[..size].map(word => word.token).filter(token => lists.is_mark(token) or token is :but)
  has_later_comma = rest[size..].any(word => word.token is :comma)
  has_no_verb = @is_before_verbless_half() or is_described_group(rest)
  if has_later_comma and (has_no_verb or marks.any(mark => mark is not :but)) { return true }
  if not marks.any(mark => mark is :comma | :comma_and) { return false }
  marks.has(:but) or not lists.is_one_list(marks) or may_follow(@words[@at - 1].token, rest[0])
}

// Steps over the "then" or the comma that ends a leading condition, if there is one.
fn Parser.begin_promise(edit self) {
  if @accept(:then) { return }
  @is_past_comma = @accept(:comma)
  if not @is_past_comma and @may_continue_condition() { fail Muddle.unclear_condition }
}

fn effects_of(promised: [Condition]) -> List<Fact> {
  claim if succeeds {
    every fact in result { not result.has(fact.opposite()) }
  }

  var effects = List<Fact>()
  for statement in promised {
    if statement.extent is :any_one { fail Muddle.vague_recipient }
    for fact in statement.requirements.flat_map(part => part.facts) {
      if effects.has(fact.opposite()) { fail Muddle.self_contradiction(fact) }
      _ = effects.push_unique(fact)
    }
  }

  effects
}

// The position of the one condition that "they" can refer to.
fn antecedent(conditions: [Condition]) -> Size {
  if conditions.count(one => one.extent is :any_one) > 1 { fail Muddle.unclear_they }
  conditions.find_where(one => one.extent is :any_one) else fail Muddle.unclear_they
}

// The listener is the person that "you" means.
pub fn terms(line: Str, listener: Person) -> Terms {
  claim if succeeds { result.can_be_kept() }

  var parser = Parser { words: lexicon.words(line), listener }, conditions = List<Condition>()
  if parser.accept(:if_word) {
    conditions = parser.conditions(commas_join: parser.words.any(word => word.token is :then))
    parser.begin_promise()
  }

  if parser.peek() is none { fail Muddle.nothing_promised }
  promised = parser.clauses(commas_join: true)
  if parser.accept(:if_word) { conditions.append(parser.conditions(commas_join: false)) }
  if parser.peek() is not none {
    fail if parser.qualification is none {
      Muddle.leftover_words
    } else {
      Muddle.unclear_qualification
    }
  }

  if parser.words.any(word => word.token is :they) {
    at = antecedent(conditions)
    if parser.qualification is not none { fail Muddle.two_qualifications }
    if not parser.for_qualified.is_empty() { parser.qualification = conditions.remove(at) }
  }

  needed = parser.qualification else return Terms { conditions, effects: effects_of(promised) }
  if not promised.is_empty() { fail Muddle.shared_qualification }
  people = needed.people()
  facts = parser.for_qualified.filter(fact => fact.is_about_one_of(people))
  effects = effects_of([Condition(facts, :all, needs_change: false)])
  Terms { conditions, effects, qualification: needed }
}
