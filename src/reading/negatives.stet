// How far a negative reaches. A "not" covers the list that it begins, as in "won't sing and dance",
// and stops at a half with its own subject or "will". A line is refused here if it could be taken
// either way.
import ./cursor { Cursor }
import ./lists
import ./meaning { Mention, Subject }
import ./muddle { Muddle }
import ./vocabulary { Form, Token, Word, is_mayors_verb, is_personal_verb }

// What a "not" has been said of.
pub type Denied =
  | deed         // the start of a list of deeds, which goes on
  | predicate    // all of something that's said of people
  | undertaking  // all of something that the mayor will do

// Fails if a "not" in what's been said may or may not cover what follows the next mark.
pub fn check_reach(said: [Word], line: Cursor, denied: Denied) {
  is_unclear = match denied {
    // "The plumbers won't strike, and sing"
    :deed => line.is_at_break() and said.any(word => word.token is :not_word)

    // "Agnes won't sing and get a hat"
    :predicate => is_personal_verb(line.peek(1)) and may_govern_next(said, line)

    // "I won't close the pub and ban singing"
    :undertaking => {
      (is_mayors_verb(line.peek(1)) and may_govern_next(said, line))
        or may_deny_next_gift(said, line)
    }
  }

  if is_unclear { fail Muddle.unclear_negative }
}

fn may_govern_next(said: [Word], line: Cursor) -> Bool {
  line.is_at_join()
    and line.is_at_list_mark()
    and not line.is_at_break()
    and said.any(word => word.is_governing_not())
    and line.word(1).can_be_governed()
}

// "And hats to the farmers" leans on the "give", and so perhaps on its "not".
fn may_deny_next_gift(said: [Word], line: Cursor) -> Bool {
  said is [first, second, ..]
    and first.token is :not_word
    and second.token is :give
    and line.is_at_join()
    and line.word_after_things()?.nuance is :toward
}

// The same doubt, where a half about people or places is followed by one that was read as the
// mayor's. It's judged once both have been read, so a muddle in the second is reported first.
pub fn check_reach_across(half: [Word], mark: Token, next: Word) {
  if may_deny(half, mark, next) { fail Muddle.unclear_negative }
}

// Whether a negative in a half about people or places may also cover the verb after its mark, as in
// "the teachers won't strike and close the school". The verb would otherwise be the mayor's.
fn may_deny(half: [Word], mark: Token, next: Word) -> Bool {
  if not is_mayors_verb(next.token) { return false }
  size = lists.subject_size(half) else return false
  verb = half[size]

  // The "close" of "nobody sings and close the pub" doesn't agree with its subject.
  if half[..size].any(word => word.token is :nobody | :no) {
    return next.form is not :plain or verb.form is :plain | :helped or verb.nuance is :plural
  }

  not_at = half.find_last_where(word => word.token is :not_word) else return false
  is_over = mark is :but
    or (mark is not :and_word and half[0].token is :place(_))
    or half[not_at - 1].token is :be
    or half[not_at + 2..].any(word => word.token is :but or word.form is :helped)
  denied_form: Form = if half[not_at + 1].form is :inflected { :inflected } else { :plain }

  not is_over and next.form == denied_form
}

// Fails if a half with no verb would be reversed by sharing these words, as in "ban tubas and
// Hamish singing".
pub fn check_leaned_on(words: [Word]) {
  if words.any(is_reversing) { fail Muddle.missing_verb }
}

fn is_reversing(word: Word) -> Bool {
  word.is_governing_not() or word.token is :ban or (word.token is :stop and not word.is_off())
}

// Whether a "no" stops at the mark before the next thing. "No goat and hat" denies both, and "no
// goat and a hat" only the goat.
pub fn is_at_end_of_no(line: Cursor) -> Bool { line.word(1).has_article() or line.is_at_break() }

// "No goats, hats for all" may promise hats. A list that ends with "and" is plainly one list.
pub fn check_denied_things(said: [Word], things: [Mention]) {
  last_denied = things.find_last_where(thing => thing.has_no) else return
  marks = lists.marks_in(said)
  if marks[..last_denied].last() is :comma and marks.last() is :comma {
    fail Muddle.unfinished_denial
  }
}

// Fails if a gift after "not" or "no" may be denied to only some of those named.
pub fn check_denied_gift(said: [Word], recipients: [Subject], has_not: Bool) {
  // "Not to any baker" is about all of them, but "not to some bakers" may not be.
  if recipients.any(one => one.extent is :any_one) { fail Muddle.vague_denial }

  // "I won't give everyone a goat" may only mean that some go without.
  if has_not and said.any(word => word.token is :everyone | :every_word) {
    fail Muddle.vague_denial
  }
}
