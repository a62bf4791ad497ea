// Who a half is about: its exceptions, and how far "every" and "no" go in a list of trades.
import ../samples { lists_of }
import ./helpers { expect_same, expect_same_or_refused, read_back }

test "'but' makes an exception after people, and otherwise joins clauses" {
  expect read_back("everyone but Hamish gets a tuba") == "everyone but Hamish will have a tuba"
  expect read_back("hats for everyone except farmers")
    == "everyone but Cora and Dennis will have a hat"
  expect read_back("every baker but Agnes sings") == "Barnaby will be singing"
  expect read_back("everyone but Iris loses their hat") == "everyone but Iris will have no hat"
  expect read_back("Iris sings, but the pub closes")
    == "the pub will be closed and Iris will be singing"
  expect read_back("nobody but Iris sings") fails :double_negative
  expect read_back("Iris but Iris sings") fails :no_subject
}

test "exceptions that have no clear end are refused" {
  expect read_back("every baker but Agnes, and the farmers dance") fails :stray_exception
  expect read_back(
    "hats for everyone, but the teachers and the farmers dance"
  ) fails :leftover_words
}

test "someone who is left out at the end of a half doesn't join the next" {
  expect read_back("everyone gets a goat except Hamish, and the bakers sing") fails :late_exception
}

// A half about several people, and the same half with its exceptions straight after them.
table Excepting | late: Str                          | early: Str {
  gift          | "everyone gets a goat"             | "everyone but WHO gets a goat"
  deeds         | "everyone sings and strikes"       | "everyone but WHO sings and strikes"
  trades        | "the bakers and the plumbers sing" | "everyone but farmers, teachers, librarians and WHO sings"
  given         | "I will give everyone a goat"      | "I will give everyone but WHO a goat"
  denial        | "nobody has a tuba"                | "everyone but WHO has no tuba"
  ban           | "I will ban tubas"                 | "everyone but WHO loses their tuba"
}

test "an exception at the end of a half is kept or refused, whatever follows it" {
  half = each(Excepting.all)
  (word, who) = (each("but", "except", ", except"), each("Hamish", "the bakers", "Gwen and Agnes"))
  (late, early) = ("{half.late} {word} {who}", half.early.replace("WHO", who))
  expect_same_or_refused(late, early)
  for join in [" and", ",", ", and"] {
    for next in ["Cora dances", "the farmers and Iris will get hats", "the pub closes"] {
      expect_same_or_refused("{late}{join} {next}", "{early}, and {next}")
    }
  }
}

test "'but' still begins a half about other people, or about one of the same" {
  expect_same("the bakers sing but Cora and Iris dance", "the bakers sing and Cora and Iris dance")
  expect_same("everyone sings but Hamish dances", "everyone sings and Hamish dances")
}

test "'every' and 'no' reach the second trade of a list" {
  expect read_back("no bakers and teachers get goats")
    == "every baker and every teacher will have no goat"
  expect read_back("if every baker and farmer gets a hat, the pub closes")
    == "if every baker gets a hat and every farmer gets a hat, the pub will be closed"
}

test "a word such as 'every' covers a list of bare trades, as if it came before each" {
  quantifier = each("every", "each", "all", "any", "no")
  trades = each("baker,farmer", "bakers,farmers", "baker,farmer,teacher", "bakers,farmers,teachers")
  names = trades.split(',').list()

  // A condition can't deny a change, so each line has a second wording for "no".
  (usual, for_no) = each(
    ("if WHO get hats, the pub closes", "if WHO have hats, the pub closes"),
    ("if I give WHO hats, the pub closes", "if the pub closes, I give WHO hats"),
    ("the pub closes if I give hats to WHO and Iris sings", "I give hats to WHO and Iris sings"),
    (
      "if Iris and WHO and the plumbers sing, the pub closes",
      "if Iris and WHO and the plumbers are singing, the pub closes",
    ),
  )

  line = if quantifier == "no" { for_no } else { usual }
  plain = line.replace("WHO", names.map(name => "{quantifier} {name}").join(" and "))
  for listed in lists_of(names) {
    said = line.replace("WHO", "{quantifier} {listed}")
    if names.size == 2 { expect_same(said, plain) } else { expect_same_or_refused(said, plain) }
  }
}

test "it doesn't cover a trade with an article, or one in the next half" {
  expect_same("no bakers and the farmers sing", "no bakers sing and the farmers sing")
  expect_same("hats for no bakers and farmers sing", "no bakers get hats and the farmers sing")
}
