// Refuses wordings that the grammar could read, but perhaps not as they were meant. These are about
// conditions, then qualifications, and then particular verbs.
import ./cursor { Cursor }
import ./halves
import ./lists
import ./meaning { Draft, Subject }
import ./muddle { Muddle }
import ./vocabulary { Token, Word, is_personal_verb, is_start_of_subject }

// Fails if no one moment could meet the condition.
pub fn check_condition(said: [Word]) {
  if said.any(is_lasting) { fail Muddle.lasting_condition }
  if said.any(word => word.has_sequel) { fail Muddle.ordered_condition }
}

// Whether the word is about the whole day, which no one moment can show.
fn is_lasting(word: Word) -> Bool {
  word.token is :keep or word.is_continued or word.nuance is :lasting
}

// Fails if a list that was taken for the promise may be more of the condition. In "if A, B and C,
// D", that may run as far as the second comma.
pub fn check_run_on(line: Cursor, marks: [Token]) {
  if line.is_past_comma and lists.has_run_on(marks) { fail Muddle.unclear_condition }
}

// Fails unless the promise plainly begins here, though no comma or "then" says so.
pub fn check_unmarked_promise(line: Cursor) {
  if may_continue_condition(line) { fail Muddle.unclear_condition }
}

// Whether the words from here to a comma may be the end of the condition that has just been read,
// as in "if I close the school library, the pub closes". They aren't if the first name has its verb
// to itself, or plainly begins a whole list.
fn may_continue_condition(line: Cursor) -> Bool {
  rest = line.rest()
  size = rest.find_where(
    word => not lists.is_in_subject(word.token) and not lists.is_in_things(word.token)
  ) else return false
  marks =
    rest[..size].map(word => word.token).filter(token => lists.is_mark(token) or token is :but)
  has_later_comma = rest[size..].any(word => word.token is :comma)
  if has_later_comma and (halves.has_no_verb(line) or marks.any(mark => mark is not :but)) {
    return true
  }

  if not marks.any(mark => mark is :comma | :comma_and) { return false }
  marks.has(:but) or not lists.is_one_list(marks) or may_follow(line.previous().token, rest[0])
}

// Whether the name could go on from the word before it, as in "the school library", "you bakers" or
// "strike the bridge".
fn may_follow(previous: Token, name: Word) -> Bool {
  match name.token {
    :place(_) => previous is :open | :close | :deed(:strike) or not name.has_article()
    :trade(_) | :trades(_) if not name.has_article() => true
    :thing(_) | :no => true
    else => is_start_of_subject(previous)
  }
}

// Fails unless a "who" can come here, after subjects that were named from the given position.
pub fn check_who(line: Cursor, subjects: [Subject], start: Size) {
  if line.is_in_condition { fail Muddle.qualified_condition }
  if line.words.count(word => word.token is :who) > 1 { fail Muddle.two_qualifications }
  check_group(subjects, line.since(start))
}

// Fails unless a "who" after these words plainly picks out all who qualify from one group.
fn check_group(subjects: [Subject], named: [Word]) {
  [group] = subjects else fail Muddle.shared_qualification
  if group.is_qualified { fail Muddle.two_qualifications }
  first = named[0]
  is_name = first.token is :person(_) | :you
  is_vague = first.token is :trade(_) or first.nuance is :vague
  if is_name { fail Muddle.shared_qualification }
  if is_vague { fail Muddle.vague_recipient }

  // In "everyone but Iris who sings" and "anyone but farmers who sing", the singers may be left
  // out.
  if named.any(word => word.token is :but)
      and (group.extent is :all or named.last()?.token is not :person(_) | :you) {
    fail Muddle.unclear_qualification
  }
}

// A qualification is a condition, and has to be one list. In "give a hat to anyone who has a goat,
// and a tuba", the tuba may be a gift.
pub fn check_qualification(said: [Word]) {
  check_condition(said)
  if not lists.is_one_list(lists.marks_in(said)) { fail Muddle.unclear_qualification }
}

// Fails unless a verb or a gift follows straight on from a subject's qualification.
pub fn check_promise_follows(line: Cursor) {
  is_promise = match line.peek() {
    // "Anyone with a goat on strike" may be all qualification, so a deed needs a verb of its own.
    :deed(_) => line.word().form is not :ongoing
    next => is_personal_verb(next) or next is :not_word | :keep | :thing(_)
  }

  if not is_promise { fail Muddle.unclear_qualification }
}

// Fails if another half is about to join a promise that has a qualification.
pub fn check_next_half(line: Cursor, draft: Draft) {
  if draft.qualification is not none and not line.is_in_condition {
    fail Muddle.shared_qualification
  }
}

// Fails if the things listed after a loss may be lost as well as given, as in "loses her hat and
// her goat to Agnes". After the comma of a condition, only someone's own may be.
pub fn check_loss(line: Cursor) {
  next = line.word_after_things() else return
  if next.nuance is not :toward or next.has(:go) or line.is_at_break() { return }
  if line.is_at_join() or line.word(1).has(:owner) { fail Muddle.missing_verb }
}

// Fails if the ban that began at the given position may be meant for only some people, as in "ban
// their goats" or "ban goats and hats for the bakers".
pub fn check_ban(line: Cursor, verb_at: Size) {
  has_owner = line.since(verb_at).any(word => word.has(:owner))
  is_for_some =
    line.is_at_join() and not line.is_at_break() and line.word_after_things()?.token is :to
  if has_owner or is_for_some { fail Muddle.personal_ban }
}

// Fails if an "it" since the given position may be a thing or a deed, as in "gets a goat and keeps
// it". Only a place can be opened, closed or kept open.
pub fn check_it(line: Cursor, verb_at: Size) {
  said = line.since(verb_at)
  keeps_it = said.any(word => word.nuance is :pronoun)
    and said.any(word => word.token is :keep or word.nuance is :keeping)
    and said.last()?.token is :place(_)
  if not keeps_it { return }
  named = line.words[..verb_at].last_where(word => word.token is :place(_) | :thing(_) | :deed(_))
  if named?.token is :thing(_) | :deed(_) { fail Muddle.unclear_it }
}
