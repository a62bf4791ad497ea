// The grammar of a pledge, such as "if the library closes, every baker gets a goat". A quoted word
// stands for all that have its token, [] is optional, {} repeats, and a plural is a list.
//
//   pledge        = ["if" joined_halves ["then" | ","]] joined_halves ["if" joined_halves]
//   joined_halves = half {join half}
//   half          = place_half | personal_half | undertaking | ["no"] things "to" people
//   place_half    = places negation ["get"] ("open" | "close")
//   personal_half = people predicates
//   undertaking   = ["I"] ["not"] ( ("open" | "close") places
//                                 | "keep" places ["open" | "close"]
//                                 | "give" (people things | things "to" people)
//                                 | "take" (things | deeds) "from" people
//                                 | "ban" (things | deeds) )
//   people        = subjects ["but" subjects] ["who" predicates]
//   subject       = ["every" | "any" | "no"] trade | name
//                 | "everyone" | "anyone" | "nobody" | "you" | "they"
//   predicates    = predicate {join predicate}
//   predicate     = negation ("get" | "have" | "keep" | "lose") ["no"] things
//                 | negation ["keep" | "stop"] ["no"] deeds
//   negation      = ["not"] ["be"] | "be" "not"
//   join          = "and" | ", and" | "but" | ","
//
// A line fails here if it doesn't have that shape. Each `check_` call refuses a line that does, but
// could be meant in another way. They move nothing, so they can be skipped when reading the
// grammar. The first to fail chooses the advice, so their order matters.
import ../pledge { Condition, Terms }
import ../town { Person, Place }
import ./cursor { Cursor }
import ./doubts
import ./halves
import ./lexicon
import ./lists { Listed }
import ./meaning { Draft, Mention, Predicate, Subject }
import ./muddle { Muddle }
import ./negatives
import ./vocabulary { Token, is_mayors_verb, is_personal_verb, is_start_of_subject }

type Parser { line: Cursor, listener: Person, draft: Draft = Draft {} }

// The listener is the person that "you" means.
pub fn terms(line: Str, listener: Person) -> Terms {
  claim if succeeds { result.can_be_kept() }

  var parser = Parser { line: Cursor(lexicon.words(line)), listener }
  parser.pledge()
  if parser.line.has(:they) { parser.draft.settle_they() }
  parser.draft.into_terms()
}

fn Parser.pledge(edit self) {
  if @line.accept(:if_word) {
    @draft.conditions = @conditions(commas_join: @line.has(:then))
    @begin_promise()
  }

  if @line.peek() is none { fail Muddle.nothing_promised }
  @draft.promised = @joined_halves(commas_join: true)
  if @line.accept(:if_word) {
    trailing = @conditions(commas_join: false)
    @draft.conditions.append(trailing)
  }

  if @line.peek() is none { return }
  fail if @draft.qualification is none {
    Muddle.leftover_words
  } else {
    Muddle.unclear_qualification
  }
}

// Reads the conditions after the "if" that has just been read.
fn Parser.conditions(edit self, commas_join: Bool) -> List<Condition> {
  if_at = @line.at - 1
  @line.is_in_condition = true
  found = @joined_halves(commas_join)
  @line.is_in_condition = false
  doubts.check_condition(@line.since(if_at))
  found
}

// Steps over the "then" or the comma that ends a leading condition, if there is one.
fn Parser.begin_promise(edit self) {
  if @line.accept(:then) { return }
  @line.is_past_comma = @line.accept(:comma)
  if not @line.is_past_comma { doubts.check_unmarked_promise(@line) }
}

// A half with no verb leans on all the words since the start of the last half that had one.
fn Parser.joined_halves(edit self, commas_join: Bool) -> List<Condition> {
  @line.commas_join = commas_join
  var half_at = @line.at, verb_half_at = @line.at, found = @half(), marks = List<Token>()
  while @line.is_at_join() {
    doubts.check_next_half(@line, @draft)
    halves.check_late_exception(@line, found, @listener)
    first = copy @line.since(half_at)
    has_be = @line.since(verb_half_at).any(word => word.token is :be)
    @pass_mark(edit marks)

    half_at = @line.at
    if not halves.leans_on_verb(@line) { verb_half_at = @line.at }
    leaned_on = @line.since(verb_half_at)
    negatives.check_leaned_on(leaned_on)
    shares_be = leaned_on.any(word => word.token is :be)
    found.append(@half(shares_be))
    halves.check_seam(first, marks, @line.since(half_at), has_be)
  }

  found
}

// A half that has no verb may share an earlier "is".
fn Parser.half(edit self, shares_be: Bool = false) -> List<Condition> {
  if @line.peek() is :no and @line.peek(1) is :thing(_) {
    @line.skip()
    return @gift(has_no: true)
  }

  match @line.peek() {
    :place(_) => @place_half(shares_be)
    :thing(_) => @gift()
    first if first is :me | :not_word or is_mayors_verb(first) => @undertaking()
    else => @personal_half()
  }
}

// Reads "the pool and the pub close", or "the pub will not stay open". The "pub open" of "the pool
// is closed and the pub open" shares its "is".
fn Parser.place_half(edit self, shares_be: Bool) -> List<Condition> {
  var places: List<Place> = [@place()], marks = List<Token>()
  while @line.is_at_list_mark() {
    @pass_mark(edit marks)
    places.push(@place())
  }

  has_leading_not = @line.accept(:not_word)
  has_be = @line.accept(:be)
  has_not = has_leading_not or @line.accept(:not_word)
  _ = @line.accept(:get)
  says_open = @line.accept(:open)
  if not says_open and not @line.accept(:close) { fail Muddle.no_place_verb }
  is_state = (has_be or shares_be) and @line.previous().nuance is not :change | :state_or_change
  needs_change = meaning.needs_change(not is_state, has_not, @line.is_in_condition)
  meaning.place_statements(places, says_open != has_not, needs_change)
}

fn Parser.personal_half(edit self) -> List<Condition> {
  subjects = @subjects()
  var predicates = @predicates()

  // "If anyone sings and they have a goat" is about one person.
  is_any_one = @line.is_in_condition and subjects is [only] and only.extent is :any_one
  while is_any_one and @line.is_at_join() and @line.peek(1) is :they {
    @line.skip(2)
    predicates.append(@predicates())
  }

  @statements(subjects, predicates)
}

// Reads something that the mayor will do, such as "open the pool" or "not give Iris a goat".
fn Parser.undertaking(edit self) -> List<Condition> {
  _ = @line.accept(:me)
  verb_at = @line.at
  has_not = @line.accept(:not_word)
  verb = @line.peek() else fail Muddle.no_subject
  @line.skip()
  found = match verb {
    :open | :close => {
      places = @place_objects(:places)
      needs_change = meaning.needs_change(true, has_not, @line.is_in_condition)
      meaning.place_statements(places, (verb is :open) != has_not, needs_change)
    }
    :keep => {
      places = @place_objects(:kept_places)
      says_open = @line.accept(:open) or not @line.accept(:close)
      meaning.place_statements(places, says_open != has_not, false)
    }
    :give => @gift(has_not)
    :seize => {
      mentions = @mentions(verb_at)
      if not @line.accept(:from) { fail Muddle.no_subject }
      losers = @recipients()
      @losses(losers, mentions, has_not)
    }
    :ban => {
      mentions = @mentions(verb_at)
      doubts.check_ban(@line, verb_at)
      @losses([Subject { people: Person.all }], mentions, has_not)
    }
    else => fail Muddle.no_subject
  }

  doubts.check_it(@line, verb_at)
  negatives.check_reach(@line.since(verb_at), @line, :undertaking)
  found
}

// Reads "goats for everyone", or what follows "give".
fn Parser.gift(edit self, has_not: Bool = false, has_no: Bool = false) -> List<Condition> {
  start = @line.at
  early_subjects = if @line.peek() is :thing(_) { none } else { some(@subjects()) }
  mentions = @things(has_no, is_gift: early_subjects is none)
  if early_subjects is none and not @line.accept(:to) { fail Muddle.no_subject }
  subjects = early_subjects else @recipients()
  if has_not or has_no {
    negatives.check_denied_gift(@line.since(start), subjects, has_not)
  }

  @statements(subjects, [
    Predicate { mentions, is_negative: has_not, is_loss: false, is_change: true },
  ])
}

// Reads the places at the end of a half, as in "close the pool and the pub".
fn Parser.place_objects(edit self, listed: Listed) -> List<Place> {
  var places: List<Place> = [@place()]
  end = lists.end(@line, listed)
  while @line.at < end {
    @line.skip()
    places.push(@place())
  }

  places
}

fn Parser.place(edit self) -> Place {
  :place(place) = @line.peek() else fail Muddle.no_subject
  @line.skip()
  place
}

fn Parser.subjects(edit self) -> List<Subject> {
  start = @line.at
  var found = @subject_list()
  if @accept_exception() { found = meaning.without(found, @subject_list()) }
  if @line.peek() is not :who { return found }
  group = @qualified(found, start)
  doubts.check_promise_follows(@line)
  [group]
}

// Reads the people at the end of a half, as in "a goat for Iris and Cora".
fn Parser.recipients(edit self) -> List<Subject> {
  start = @line.at
  var found = @closing_people(:people)
  if @accept_exception() { found = meaning.without(found, @closing_people(:exceptions)) }
  if @line.peek() is :who { [@qualified(found, start)] } else { found }
}

fn Parser.subject_list(edit self) -> List<Subject> {
  var found: List<Subject> = [@subject()], marks = List<Token>()
  while @line.is_at_list_mark() {
    @pass_mark(edit marks)
    found.push(@subject(found))
  }

  found
}

fn Parser.closing_people(edit self, listed: Listed) -> List<Subject> {
  var found: List<Subject> = [@subject()]
  end = lists.end(@line, listed)
  while @line.at < end {
    @line.skip()
    found.push(@subject(found))
  }

  found
}

// A bare trade shares the quantifier of the one before it in a list, as in "every baker and
// farmer".
fn Parser.subject(edit self, earlier: [Subject] = []) -> Subject {
  own = if @line.peek() is :every_word | :any_word | :no { @line.peek() } else { none }
  if own is not none { @line.skip() }
  head = @line.peek() else fail Muddle.no_subject
  is_bare = head is :trade(_) | :trades(_) and not @line.word().has_article()
  quantifier = if own is none and is_bare { earlier.last()?.quantifier } else { own }
  @line.skip()
  if quantifier is none and head is :they and @line.is_in_condition { fail Muddle.unclear_they }
  meaning.subject(quantifier, head, @listener)
}

// Reads the "but" of "everyone but Iris", if it's there.
fn Parser.accept_exception(edit self) -> Bool {
  is_start_of_subject(@line.peek(1)) and @line.accept(:but)
}

// Reads the "who has a goat" after the subjects, which were named from the given position.
fn Parser.qualified(edit self, subjects: [Subject], start: Size) -> Subject {
  doubts.check_who(@line, subjects, start)
  who_at = @line.at
  @line.skip()
  @line.is_in_condition = true
  one = Subject { people: subjects[0].people, extent: :any_one }
  predicates = @predicates()
  @draft.qualification = @statements([one], predicates)[0]
  @line.is_in_condition = false
  doubts.check_qualification(@line.since(who_at))
  Subject { ..subjects[0], extent: :all, is_qualified: true }
}

// Reads "gets a goat", and any more that follows, such as "and sings".
fn Parser.predicates(edit self) -> List<Predicate> {
  start = @line.at
  var found: List<Predicate> = [@predicate()]
  while @line.is_at_join() and @is_before_predicate() {
    @line.skip()
    halves.check_more_said(@line, start)
    found.push(@predicate())
  }

  found
}

// Whether more is said of the same people. "Stops singing but not dancing" doesn't count, since its
// "not" is about the stopping.
fn Parser.is_before_predicate(self) -> Bool {
  if @line.peek(1) is not :not_word { return is_personal_verb(@line.peek(1)) }
  is_personal_verb(@line.peek(2)) and @line.word(2).form is not :ongoing
}

fn Parser.predicate(edit self) -> Predicate {
  verb_at = @line.at
  has_leading_not = @line.accept(:not_word)
  has_be = @line.accept(:be)
  has_not = has_leading_not or @line.accept(:not_word)
  verb = if @line.peek() is :get | :have | :keep | :lose | :stop { @line.peek() } else { none }
  if verb is not none { @line.skip() }
  has_no = @line.accept(:no)
  if has_not and has_no { fail Muddle.double_negative }

  is_thing = @line.peek() is :thing(_)
  fits = if is_thing { verb is :get | :have | :keep | :lose } else { verb is none | :keep | :stop }
  if not fits { fail Muddle.no_personal_verb }
  mentions = @mentions(verb_at, has_no)
  negatives.check_reach(@line.since(verb_at), @line, :predicate)
  if verb is :lose { doubts.check_loss(@line) }
  Predicate {
    mentions,
    is_negative: has_not,
    is_loss: verb is :lose | :stop,
    is_change: if verb is none | :stop { not has_be } else { verb is :get | :lose },
  }
}

fn Parser.mentions(edit self, verb_at: Size, has_no: Bool = false) -> List<Mention> {
  if @line.peek() is :thing(_) { @things(has_no) } else { @deeds(verb_at, has_no) }
}

// Reads a list such as "a goat and a hat". Unless it's a gift, which is followed by who it's for,
// "a hat for Iris" isn't part of it.
fn Parser.things(edit self, has_no: Bool, is_gift: Bool = false) -> List<Mention> {
  start = @line.at
  :thing(first) = @line.peek() else fail Muddle.no_personal_verb
  var found: List<Mention> = [Mention { attribute: :has(first), has_no }], is_denied = has_no
  @line.skip()
  end = if is_gift { @line.words.size } else { lists.end(@line, :things) }
  while @line.at < end and @line.is_at_list_mark() and @line.peek(1) is :thing(next) {
    if negatives.is_at_end_of_no(@line) { is_denied = false }
    found.push(Mention { attribute: :has(next), has_no: is_denied })
    @line.skip(2)
  }

  negatives.check_denied_things(@line.since(start), found)
  found
}

// Reads a list such as "sing and dance", whose verb began at the given position.
fn Parser.deeds(edit self, verb_at: Size, has_no: Bool) -> List<Mention> {
  :deed(first) = @line.peek() else fail Muddle.no_personal_verb
  var found: List<Mention> = [Mention { attribute: :does(first), has_no }]
  @line.skip()
  phrase = copy @line.since(verb_at)
  while @line.is_at_list_mark()
      and @line.peek(1) is :deed(next)
      and halves.shares_verb(phrase, @line.word(1)) {
    negatives.check_reach(phrase, @line, :deed)
    halves.check_shared_off(phrase)
    found.push(Mention { attribute: :does(next), has_no })
    @line.skip(2)
  }

  found
}

// Steps over the mark before a list's next item, and adds it to that list's marks.
fn Parser.pass_mark(edit self, edit marks: List<Token>) {
  marks.push(@line.word().token)
  @line.skip()
  doubts.check_run_on(@line, marks)
}

fn Parser.statements(edit self, subjects: [Subject], predicates: [Predicate]) -> List<Condition> {
  @draft.statements(subjects, predicates, @line.is_in_condition)
}

fn Parser.losses(
  edit self,
  losers: [Subject],
  mentions: [Mention],
  has_not: Bool,
) -> List<Condition> {
  @statements(losers, [
    Predicate { mentions, is_negative: has_not, is_loss: true, is_change: true },
  ])
}
