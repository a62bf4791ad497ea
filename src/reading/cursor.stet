// A position in a line's words. The grammar moves it, and the refusals only look from it.
import ./lists
import ./vocabulary { Token, Word }

pub type Cursor {
  pub readonly words: List<Word>,
  pub readonly at: Size = 0,
  pub is_in_condition: Bool = false,
  pub commas_join: Bool = true,  // false in conditions that a comma may separate from the promise
  pub is_past_comma: Bool = false,  // whether a comma has been taken to separate them
}

pub fn Cursor.new(take words: List<Word>) -> Cursor { Cursor { words } }

pub fn Cursor.peek(self, ahead: Size = 0) -> Token? { @words.get(@at + ahead)?.token }

// There has to be a word that far ahead.
pub fn Cursor.word(self, ahead: Size = 0) -> read Word { @words[@at + ahead] }

pub fn Cursor.previous(self) -> read Word { @words[@at - 1] }

pub fn Cursor.since(self, start: Size) -> [Word] { @words[start..@at] }

pub fn Cursor.rest(self) -> [Word] { @words[@at..] }

// Whether the token is anywhere in the line.
pub fn Cursor.has(self, token: Token) -> Bool { @words.any(word => word.token == token) }

pub fn Cursor.skip(edit self, count: Size = 1) { @at += count }

pub fn Cursor.accept(edit self, token: Token) -> Bool {
  if @peek() != token { return false }
  @skip()
  true
}

pub fn Cursor.is_at_list_mark(self) -> Bool { lists.is_mark(@peek()) }

pub fn Cursor.is_at_join(self) -> Bool {
  @peek() is :and_word | :comma_and | :but or (@commas_join and @peek() is :comma)
}

// Whether a ", and" ends a half here, after a list item of one word.
pub fn Cursor.is_at_break(self) -> Bool {
  @peek() is :comma_and and @words.get(@at - 2)?.token is not :comma
}

// If more things are listed from here, the word after them, as in "and hats to the farmers".
pub fn Cursor.word_after_things(self) -> read Word? {
  if not @is_at_list_mark() or @peek(1) is not :thing(_) { return none }
  @rest().first_where(word => not lists.is_in_things(word.token))
}
