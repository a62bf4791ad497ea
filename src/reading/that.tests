// Where "that" is skipped or refused, and other ways to describe people without "who".
import server/scenarios
import ../playing { expect_read_back, expect_refused }
import ./helpers { expect_same, is_refused, qualifications, read }

// The places in a line where a group can be followed by what picks its people out.
const described_frames = [
  "WHO gets a cake",
  "WHO, gets a cake",
  "WHO, will get a cake and dance",
  "WHO and the librarians get cakes",
  "WHO, the librarians, and Cora get cakes",
  "the pub closes and WHO and the librarians get cakes",
  "give a cake to WHO",
  "give a cake to the librarians and WHO",
  "give a cake to the librarians, and WHO",
  "cakes for Iris, Cora, and WHO if the pub closes",
  "take the tubas from the librarians and WHO, and the pub closes",
  "cakes for everyone but Iris, and WHO",
  "give the librarians a cake, and WHO",
  "everyone gets a cake but WHO",
  "if I give cakes to the librarians and WHO, the pub closes",
  "if I give cakes to you WHO, the librarians dance",
]

test "'that' for 'who' is refused with that advice, wherever it stands" {
  group = each("everyone", "anyone but Iris", "every baker", "the plumbers", "plumbers", "all")
  for qualification in qualifications[..] + ["don't strike", "will keep a goat", "own goats"] {
    for link in [" that", ", that", " that also"] {
      for frame in described_frames {
        expect read(frame.replace("WHO", "{group}{link} {qualification}")) fails :that_for_who
      }
    }
  }
}

test "a description with no 'who' is refused, wherever it stands" {
  group = each("everyone", "every baker", "the plumbers", "plumbers", "the bakers and plumbers")
  for description in [
    "on strike",
    "striking",
    "singing and dancing",
    "off strike",
    "not on strike",
    "no longer singing",
    "given a goat",
    "not given a goat",
  ] {
    for frame in described_frames {
      expect read(frame.replace("WHO", "{group} {description}")) fails _
    }
  }
}

test "what 'that' says of a place or a thing isn't promised either" {
  line = each(
    "I will open the pool and the pub that is closed",
    "I will close the pub and the school that opens",
    "anyone who has a goat that sings",
    "everyone gets a hat, that doesn't sing",
    "if I close the pub that closes the school, Iris sings",
    "if I give hats to the bakers that close the pub, Iris sings",
  )

  expect read(line) fails _
}

test "'that' and a half with no verb are still read where they describe nobody" {
  (line, plain) = each(
    ("if I give Iris a hat I promise that Cora sings", "if Iris gets a hat, Cora sings"),
    ("if I give hats to Iris I pledge that Cora sings", "if Iris gets a hat, Cora sings"),
    ("I promise that Iris sings and that Cora sings", "Iris sings and Cora sings"),
    ("if the pub closes, that opens the pool", "if the pub closes, the pool opens"),
    ("if the pub closes, that will keep the pool open", "if the pub closes, the pool opens"),
    ("if Iris sings, that won't close the pool", "if Iris sings, the pool opens"),
    ("give Iris that hat", "Iris gets a hat"),
    ("ban dancing and that singing", "ban dancing and singing"),
    ("the plumbers stop that strike", "the plumbers stop striking"),
    ("hats for everyone and everyone dancing", "everyone gets a hat and dances"),
    ("hats for Iris, and nobody singing", "Iris gets a hat and nobody sings"),
    ("hats for Iris and the farmers go on strike", "Iris gets a hat and the farmers strike"),
    ("hats for Iris and the farmers are on strike", "Iris gets a hat and the farmers strike"),
    ("everyone dancing and the pub closes", "everyone dances and the pub closes"),
    ("everyone dancing and no hats for Iris", "everyone dances and Iris has no hat"),
    ("everyone dancing, and Iris gets a hat", "everyone dances and Iris gets a hat"),
    ("Iris is singing, Cora dancing and Gwen sings", "Iris sings, Cora dances and Gwen sings"),
  )

  expect_same(line, plain)
}

test "a description of who qualifies isn't promised" with scenarios {
  expect_refused(["give a medal to the teachers and farmers on strike"])
  with_that = [
    "give a medal to the teachers and the plumbers that don't strike",
    "everyone that has a goat, gets a hat",
    "everyone that sings gets a hat",
  ]

  expect_refused(with_that, "Say \"who\", as in \"anyone who sings gets a hat\".")
}

test "'who' still picks people out, and 'that' still follows 'I promise'" with scenarios {
  (line, meaning) = each(
    ("give a hat to the bakers who sing", "Any baker who starts singing will have a hat"),
    ("I promise that the pool will open", "The pool will be open"),
  )

  expect_read_back(line, meaning)
}

test "'that baker' is never met by a different baker" {
  line = each(
    "if a baker sings and that baker dances, the pub closes",
    "if any baker sings, the pub closes if that baker dances",
    "if any farmer sings and I give that farmer a hat, the pub closes",
  )

  expect is_refused(line)
}
