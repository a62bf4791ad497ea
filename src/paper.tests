import ./samples { Sample, pledges_of, prose, typed }
import ./town

fn edition(pledges: [Pledge]) -> Page {
  var page = Page()
  print(edit page, day.live_through(town.dawn(), pledges), pledges)
  page
}

test "the front page tells the longest chain, and its circle stops" {
  text = prose(edition(typed([
    "if every baker gets a goat, the pub closes",
    "if the library closes, every baker gets a goat",
    "if the pub closes, the library closes",
  ])))

  expect text.contains(
    "THE PUB CLOSES AS ONE THING LEADS TO ANOTHER It began because the library closed overnight. "
      + "And so every baker got a goat. That meant that the pub closed."
  )

  expect text.contains(
    "Pledge 2 set off pledge 1, which set off pledge 3, which promised that the library will be "
      + "closed: the very thing that set off pledge 2."
  )
}

test "there's a paper even if nothing was promised" {
  expect prose(edition([])).contains("NEW MAYOR CHANGES NOTHING")
}

test "every line fits a terminal" (samples: List<Sample>) {
  expect edition(pledges_of(samples)).lines.all(line => line.size < 80)
}
