import ./day
import ./samples { prose, typed }

fn letters_after(lines: [Str]) -> Text {
  var page = Page()
  pledges = typed(lines)
  report_letters(edit page, pledges, day.live_through(town.dawn(), pledges).dusk)
  prose(page)
}

test "only a voter who heard their wish promised votes for it" {
  pledges = typed(["the pub closes", "the pool opens"])
  expect Person.all.filter(person => votes_for_you(person, pledges)) == [:agnes]
}

test "one pledge delights one voter and robs another" {
  text = letters_after(["the pub closes"])
  expect text.contains("not to look into it. Yours, Agnes Crumb.")
  expect text.contains(
    "Tonight the pub is closed. I was perfectly happy until we had democracy. Yours, Dennis"
  )
  expect text.contains("1 happier than at dawn, and 1 less happy")
}

test "a promise that came to nothing is thrown back by someone who heard it" {
  expect letters_after(["if Iris sings, the pub closes"]).contains(
    "I heard \"if Iris sings, the pub closes\" with my own ears. Tonight the pub is open."
  )

  expect not letters_after(["if Iris sings, the pool opens"]).contains("Dear Editor")
}

test "votes and letters take a qualification on trust" {
  line = "any baker who sings gets a goat"
  expect votes_for_you(:agnes, typed([line]))
  expect letters_after([line]).contains("I heard \"{line}\" with my own ears.")
}
