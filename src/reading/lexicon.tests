import ./vocabulary { Token }

fn tokens(line: Str) -> List<Token> { words(line).map(word => word.token) }

test "case, punctuation and small words don't matter" {
  expected: List<Token> = [
    :if_word,
    :place(:library),
    :close,
    :comma,
    :every_word,
    :trade(:baker),
    :get,
    :thing(:goat),
  ]
  expect tokens("if the library closes, every baker gets a goat") == expected
  expect tokens(" “If the LIBRARY shuts down ,each baker will receive a free goat!” ") == expected
}

test "a surname belongs to its own first name" {
  expect tokens("Agnes Crumb") == [:person(:agnes)]
  expect tokens("Agnes Rye") fails :unknown_word("rye")
}

test "what can't be read is refused, and never skipped" {
  expect tokens("every baker gets a llama") fails :unknown_word("llama")
  expect tokens("the pub opens unless the pool does") fails :alternatives
  expect tokens("The pub opens. The pool opens.") fails :several_sentences
}

test "being elected goes without saying" {
  expect tokens("If elected, I will open the pool") == [:me, :open, :place(:pool)]
}

test tidy {
  "if Iris sings, the pub won't close" => "if Iris sings, the pub won't close"
  "\t“The  PUB won’t\tclose!” \r"      => "The PUB won't close"
  "'No, no goats.'"                    => "No, no goats"
  " ... "                              => ""
}

// The claims on making a pledge say that its words are the tidied line, so they rest on this.
test "tidying loses only blanks and punctuation, and a second time loses nothing" (line: Text) {
  quoted = tidy(line)
  expect quoted.bytes.filter(is_spelling) == line.bytes.filter(is_spelling)
  expect tidy(quoted) == quoted
}

fn is_spelling(byte: u8) -> Bool { byte.is_letter() or byte.is_digit() }
