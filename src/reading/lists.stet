// Divides a list that runs from the end of one half of a line into the start of the next, as in "I
// will open the pool, and the pub and the school will close".
import ./cursor { Cursor }
import ./vocabulary { Token, Word, is_personal_verb, is_start_of_subject }

pub fn is_mark(token: Token?) -> Bool { token is :and_word | :comma | :comma_and }

pub fn is_in_subject(token: Token) -> Bool {
  is_start_of_subject(token) or is_mark(token) or token is :place(_) | :but
}

pub fn is_in_things(token: Token) -> Bool { token is :thing(_) or is_mark(token) }

// How many words name the people or places that the half begins with, if it does.
pub fn subject_size(half: [Word]) -> Size? {
  size = try half.find_where(word => not is_in_subject(word.token))
  if size == 0 or half[size].token is :thing(_) { none } else { size }
}

pub fn marks_in(words: [Word]) -> List<Token> {
  words.map(word => word.token).filter(token => is_mark(token))
}

// Whether the names before this mark make a whole list. "A", "A and B" and "A, B and C" do, and "A,
// B" doesn't.
fn follows_whole_list(marks: [Token], at: Size) -> Bool { at == 0 or marks[at - 1] is not :comma }

// Whether this mark is a ", and" that does more than finish a list such as "A, B, and C".
pub fn is_break(marks: [Token], at: Size) -> Bool {
  marks[at] is :comma_and and follows_whole_list(marks, at)
}

// Whether the marks make one finished list, with no comma that could end it early.
pub fn is_one_list(marks: [Token]) -> Bool {
  for at in 0..marks.size {
    if is_break(marks, at) or has_run_on(marks[..=at]) { return false }
  }

  follows_whole_list(marks, marks.size)
}

// Whether the last mark is a comma after a list that "and" had finished, as in "A and B, C".
pub fn has_run_on(marks: [Token]) -> Bool {
  marks.size > 1 and marks.last() is :comma and follows_whole_list(marks, marks.size - 1)
}

// Which of the marks between the names ends the first half.
fn division(marks: [Token]) -> Size {
  require not marks.is_empty()

  last = marks.size - 1
  if marks[last] is :comma { return last }
  for at in reverse 0..marks.size {
    if is_break(marks, at) { return at }
  }

  if marks[last] is :comma_and { return last }
  var at = last
  while not follows_whole_list(marks, at) { at -= 1 }
  at
}

// What's in a list at the end of a clause. Kept places are those of "keep the pub open".
pub type Listed = people | exceptions | places | kept_places | things

// How many words the item that's so far ahead has, if there is one.
pub fn item_size(line: Cursor, listed: Listed, ahead: Size) -> Size? {
  match (listed, line.peek(ahead)) {
    (:places | :kept_places, :place(_)) | (:things, :thing(_)) => 1
    (:people | :exceptions, :every_word | :any_word | :no) => {
      if line.peek(ahead + 1) is :trade(_) | :trades(_) { 2 } else { none }
    }
    (:people | :exceptions, first) if is_start_of_subject(first) => 1
    else => none
  }
}

// Whether the word after a list shows that its last items begin a clause of their own.
fn begins_clause(listed: Listed, next: Word) -> Bool {
  if listed is :things { return next.token is :to }
  next.token is :not_word | :open | :close | :keep or is_personal_verb(next.token)
}

// Whether the word says how places are kept, as in "keep the pub and the pool shut". "Open" and
// "shut" are verbs too, and are taken so after a list that a ", and" has set apart.
pub fn is_kept_state(word: Word, is_set_apart: Bool) -> Bool {
  word.form is not :helped
    and (word.nuance is :state | :state_or_change
      or (word.nuance is :state_or_verb and not is_set_apart))
}

// Where this clause's list ends, given that its first item has just been read.
pub fn end(line: Cursor, listed: Listed) -> Size {
  has_commas = line.commas_join or listed is :things | :exceptions
  var positions = List<Size>(), ahead: Size = 0
  while is_mark(line.peek(ahead))
      and (has_commas or line.peek(ahead) is not :comma)
      and item_size(line, listed, ahead + 1) is some(size) {
    positions.push(line.at + ahead)
    ahead += 1 + size
  }

  after = line.at + ahead
  is_shared = line.words.get(after) is some(next) and begins_clause(listed, next)
  if positions.is_empty() or not is_shared { return after }
  marks = positions.map(at => line.words[at].token)
  divider = division(marks)
  has_break = is_break(marks, divider)
  is_set_apart = has_break and divider < marks.size - 1
  if listed is :kept_places and is_kept_state(line.words[after], is_set_apart) { return after }

  // In "hats for everyone but Iris and Cora sing", the "but" may be joining two halves. Taking all
  // the names leaves a verb with no subject, so that the line is refused.
  if listed is :exceptions and not has_break { return after }
  positions[divider]
}
