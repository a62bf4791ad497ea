// Where one half of a line ends and the next begins, and what they share.
//
// A half may have no verb, and two different things are asked of such a half. `leans_on_verb` is
// for reading it: does it take the verb of the half before? `describes_people` is for refusing it:
// could it be saying which people are meant, and not promising anything?
//
//                                   leans   describes
//   "Cora dancing"                  yes     yes
//   "the pub open"                  yes     no          It's about a place.
//   "Cora off strike"               no      yes         "Off" and "given" are read as its verb.
//   "Cora not dancing", a promise   no      yes         The "not" is its own.
//   "Cora not dancing", in an "if"  yes     yes
import ../pledge { Condition }
import ../town { Person }
import ./cursor { Cursor }
import ./lists
import ./meaning
import ./muddle { Muddle }
import ./negatives
import ./vocabulary { Token, Word, is_start_of_subject }

// Whether the half at the cursor takes the verb before it. After several places, "open" and "shut"
// are taken as verbs of its own.
pub fn leans_on_verb(line: Cursor) -> Bool {
  rest = line.rest()
  size = rest.find_where(word => not lists.is_in_subject(word.token)) else return false
  has_not =
    line.is_in_condition and rest[size].nuance is :bare_not and rest[size].form is not :helped
  said = rest.get(if has_not { size + 1 } else { size }) else return false
  match said.token {
    :deed(_) => said.form is :ongoing
    :open | :close => size > 0 and lists.is_kept_state(said, is_set_apart: size > 1)
    else => false
  }
}

// Whether the half begins with people and a description, as in "the farmers on strike".
fn describes_people(half: [Word]) -> Bool {
  lists.subject_size(half) is some(size) and is_description(half[size..])
}

// Whether the half at the cursor is of either kind.
pub fn has_no_verb(line: Cursor) -> Bool { leans_on_verb(line) or describes_people(line.rest()) }

// Whether the words begin with something that's said of people with no verb, as in "on strike",
// "not singing" or "given a goat". That may be a slogan, or may pick some of them out.
fn is_description(words: [Word]) -> Bool {
  first = words.first() else return false
  has_not = first.token is :not_word and first.nuance is :bare_not | :lasting
  said = if has_not and words.size > 1 { words[1] } else { first }
  if first.form is :helped or first.has(:go) { return false }
  if said.token is :deed(_) { said.form is :ongoing } else { said.nuance is :describing }
}

// Whether a deed after "and" shares the verb of the phrase, which ends with the first deed. It does
// in "stop singing and dancing", and not in "stop singing and dance".
pub fn shares_verb(phrase: [Word], next: Word) -> Bool {
  tokens = phrase.map(word => word.token)

  // "Is off strike and singing" shares the "is", and not the "off".
  if next.form is :ongoing { return not (tokens.has(:be) and tokens.has(:stop)) }
  if next.form is :helped or next.has(:start) { return false }
  if phrase.any(word => word.is_governing_not()) { return next.form is :plain }
  if next.has(:go) or tokens.any(token => token is :be | :keep | :stop) { return false }

  // What's banned is a noun, as in "ban singing and strikes".
  is_noun = tokens.has(:ban) and next.form is :inflected
  is_noun or phrase.last()?.form == next.form
}

// Fails if a later deed would share the "off" of a description. "The plumbers off strike and
// dancing" are likelier to be dancing than to have stopped.
pub fn check_shared_off(phrase: [Word]) {
  if phrase[0].is_off() and is_description(phrase) { fail Muddle.missing_verb }
}

// Fails if what was first said of some people, at the given position, is a description, and what's
// said next isn't. "The plumbers on strike, get a medal" may be only for those on strike.
pub fn check_more_said(line: Cursor, first_at: Size) {
  if is_description(line.words[first_at..]) and not is_description(line.rest()) {
    fail Muddle.bare_description
  }
}

// Whether the second half may be more of those whom the first is for, or those left out, as in
// "medals for the teachers and the farmers on strike". Nobody can be added to "everyone".
fn may_add_people(first: [Word], mark: Token, second: [Word]) -> Bool {
  last = first.last()?.token
  describes_people(second)
    and second[0].token is not :nobody | :no
    and (mark is :but or last is :thing(_) or (is_start_of_subject(last) and last is not :everyone))
}

// Whether the first half may be only part of the second's subject, as in "the farmers on strike and
// the teachers get medals".
fn may_share_subject(first: [Word], second: [Word]) -> Bool {
  describes_people(first)
    and is_start_of_subject(second[0].token)
    and lists.subject_size(second) is not none
    and not describes_people(second)
}

// Fails if either half may be meant as part of the other. The last of the marks comes between them.
// A first half that has or shares an "is" describes nobody.
pub fn check_seam(first: [Word], marks: [Token], second: [Word], has_be: Bool) {
  last = marks.size - 1
  negatives.check_reach_across(first, marks[last], second[0])
  if may_add_people(first, marks[last], second)
      or (may_share_subject(first, second) and not has_be and not lists.is_break(marks, last)) {
    fail Muddle.bare_description
  }
}

// Fails if the person named after a "but" may be left out of what was said, and not begin a new
// half, as in "everyone sings but Hamish, and Cora dances".
pub fn check_late_exception(line: Cursor, said: [Condition], listener: Person) {
  if line.peek() is not :but { return }
  size = lists.item_size(line, :exceptions, 1) else return
  if not lists.is_mark(line.peek(1 + size)) and line.word().nuance is not :excepting { return }
  quantifier = if size == 2 { line.peek(1) } else { none }
  people = meaning.subject(quantifier, line.word(size).token, listener).people
  if said.any(condition => people.any(person => condition.is_about(person))) {
    fail Muddle.late_exception
  }
}
