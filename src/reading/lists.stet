// Divides a list that runs from the end of one half of a line into the start of the next, as in "I
// will open the pool, and the pub and the school will close".
import ./vocabulary { Token }

pub fn is_mark(token: Token?) -> Bool { token is :and_word | :comma | :comma_and }

// Whether the names before this mark make a whole list. "A", "A and B" and "A, B and C" do, and "A,
// B" doesn't.
fn follows_whole_list(marks: [Token], at: Size) -> Bool { at == 0 or marks[at - 1] is not :comma }

// Whether this mark is a ", and" that does more than finish a list such as "A, B, and C".
pub fn is_break(marks: [Token], at: Size) -> Bool {
  marks[at] is :comma_and and follows_whole_list(marks, at)
}

// Whether the marks make one finished list, with no comma that could end it early.
pub fn is_one_list(marks: [Token]) -> Bool {
  for at in 0..marks.size {
    if is_break(marks, at) or has_run_on(marks[..=at]) { return false }
  }

  follows_whole_list(marks, marks.size)
}

// Whether the last mark is a comma after a list that "and" had finished, as in "A and B, C".
pub fn has_run_on(marks: [Token]) -> Bool {
  marks.size > 1 and marks.last() is :comma and follows_whole_list(marks, marks.size - 1)
}

// Which of the marks between the names ends the first half.
pub fn division(marks: [Token]) -> Size {
  require not marks.is_empty()

  last = marks.size - 1
  if marks[last] is :comma { return last }
  for at in reverse 0..marks.size {
    if is_break(marks, at) { return at }
  }

  if marks[last] is :comma_and { return last }
  var at = last
  while not follows_whole_list(marks, at) { at -= 1 }
  at
}
