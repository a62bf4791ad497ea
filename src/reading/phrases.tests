// Replies to the voter, asides, and other ways to say the same thing.
import server/scenarios
import ../playing { after_typing, expect_read_back, expect_refused }
import ./helpers { expect_same, expect_same_or_refused, read, read_back }

test "dropping an aside doesn't turn a condition into a promise" {
  expect read_back("after all the bakers sing, the pub closes") fails :unknown_word("after")
  expect read_back("I will open the pool if I win and the bakers sing") fails :joined_election
}

test "what any word brings in as a condition is waited for, and isn't promised" {
  opener = each(
    "if",
    "when",
    "once",
    "after",
    "if elected and",
    "if I win and then",
    "if I am elected &",
    "if I'm elected but",
  )

  condition = each(
    "all the bakers sing",
    "all of the farmers get hats",
    "all plumbers dance",
    "all but Hamish sing",
    "all the goats go to Iris",
    "all pubs close",
    "Agnes sings",
    "I promise to ban tubas",
  )

  for line in ["{opener} {condition}, the pool opens", "the pool opens {opener} {condition}"] {
    taken = read(line) catch _ { continue }
    expect not taken.conditions.is_empty()
    expect taken.effects == read("the pool opens").effects
  }
}

test "an aside that brings in nothing changes nothing" {
  aside = each("after all", "if elected", "if I win", "if I am elected", "if I'm elected")
  line = each(
    "{aside}, the pool opens and Iris sings if the pub closes",
    "the pool opens {aside}, and Iris sings if the pub closes",
    "the pool opens {aside}, but Iris sings if the pub closes",
    "the pool opens and Iris sings {aside} if the pub closes",
    "if the pub closes, the pool opens and Iris sings {aside}",
  )

  expect_same(line, "if the pub closes, the pool opens and Iris sings")
}

test "a 'no' that replies to the voter never denies the pledge after it" {
  opening = each("", "also", "I promise", "I pledge that", "if elected", "if I win", "that")
  pledge = each(
    "the farmers keep their goats",
    "the new teachers will go on strike",
    "a goat for every baker",
    "a free goat for every baker",
    "your goats go to Iris",
    "our bakers sing",
    "farmers keep their goats",
    "goats for the bakers",
    "free goats for the bakers",
    "every baker gets a goat",
    "Agnes dances",
    "I'll open the pool",
    "the pub closes",
    "nobody sings",
    "whoever sings gets a hat",
  )

  // With nothing between them, these are the denials "no farmers" and "no goats".
  if opening == "" and pledge.words().first() is "farmers" | "goats" | "free" { return }
  for frame in ["WHAT", "WHAT if the pub closes", "if the pub closes, WHAT"] {
    line = frame.replace("WHAT", "{opening} {pledge}")
    expect_same("no, {line}", line)
    expect_same_or_refused("no {line}", line)
    expect_same_or_refused(frame.replace("WHAT", "no {opening} {pledge}"), line)
  }
}

test "a reply of 'no' without its comma isn't reversed" with scenarios {
  lines = [
    "no the farmers keep their goats",
    "no the teachers will go on strike",
    "no a goat for every baker",
  ]

  expect_refused(lines, "put a comma after \"no\", as in \"no, the farmers keep their goats\".")
}

test "'no' with a comma is a reply, and before a trade or a thing it's a denial" with scenarios {
  after_typing("no the farmers keep their goats\nno, the farmers keep their goats", text => {
    expect text.contains("Pledge 1: Every farmer will have a goat.")
    expect not text.contains("lost their goat")
  })

  line = each("no baker gets a goat", "no goats for the bakers")
  expect_read_back(line, "No baker will have a goat")
}

const advice_on_yes =
  "Type \"yes\" alone, or with a comma before a pledge, as in \"yes, the pub closes\"."

test "'yes please' is told how to say yes, and the offer stays open" with scenarios {
  after_typing("yes please\nyes", text => {
    expect text.contains(
      "{advice_on_yes} (Nothing was promised.) Pledge 1: If the library closes, every baker will "
        + "have a goat."
    )
  })
}

test "nobody is told that 'yes' is an unknown word" with scenarios {
  lines = ["yes the pub closes", "Yes I will", "yes! goats for all", "yes?", "the pub closes, yes"]
  expect_refused(lines, advice_on_yes)
}

test "full names and other words for the same things are read back plainly" with scenarios {
  expect_read_back(
    "whenever Iris Dewey receives a bike, the swimming pool reopens & the pub shuts down",
    "If Iris gets a bicycle, the pool will be open and the pub will be closed",
  )
}
