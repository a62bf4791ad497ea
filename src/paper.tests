import ./playing { events }
import ./samples { Sample, pledges_of, prose, typed }
import ./town

fn edition(pledges: [Pledge]) -> Page {
  var page = Page()
  print(edit page, day.live_through(town.dawn(), pledges), pledges)
  page
}

test "the front page tells the longest chain, and its circle stops" {
  text = prose(edition(typed([
    "if every baker gets a goat, the pub closes",
    "if the library closes, every baker gets a goat",
    "if the pub closes, the library closes",
  ])))

  expect text.contains(
    "THE PUB CLOSES AS ONE THING LEADS TO ANOTHER It began because the library closed overnight. "
      + "And so every baker got a goat. That meant that the pub closed."
  )

  expect text.contains(
    "Pledge 2 set off pledge 1, which set off pledge 3, which promised that the library will be "
      + "closed: the very thing that set off pledge 2."
  )
}

test "there's a paper even if nothing was promised" {
  expect prose(edition([])).contains("NEW MAYOR CHANGES NOTHING")
}

test "every line fits a terminal" (samples: List<Sample>) {
  expect edition(pledges_of(samples)).lines.all(line => line.size < 80)
}

test "one baker's goat and another's hat don't make a baker with both" {
  lines = [
    "Agnes gets a goat",
    "Barnaby gets a hat",
    "if any baker gets a goat and a hat, the pub closes",
    "if any baker gets a goat and any baker gets a hat, the school closes",
  ]

  expect events(lines) == ["1: Agnes got a goat", "2: Barnaby got a hat", "4: the school closed"]
  expect prose(edition(typed(lines))).contains("finest work. Pledge 3: ")
}

test "the reason given is the deeds of the person who met the whole condition" {
  lines = [
    "Agnes sings",
    "Barnaby dances",
    "if anyone sings and dances, the pub closes",
    "if Barnaby dances, Agnes dances",
  ]

  expect events(lines) == [
    "1: Agnes started singing",
    "2: Barnaby started dancing",
    "4: Agnes started dancing",
    "3: the pub closed",
  ]

  expect prose(edition(typed(lines))).contains(
    "It fell due because Agnes started singing at 9:00 (pledge 1) and Agnes started dancing at "
      + "13:00 (pledge 4)."
  )
}

test "a pledge that comes round again is counted once in a pile-up" {
  text = prose(edition(typed([
    "whoever has a goat sings",
    "if Cora sings, the pub closes",
    "if the pub closes, the pool opens",
    "if the pool opens, Agnes gets a goat",
  ])))

  expect text.contains("AGNES STARTS SINGING IN 4-PLEDGE PILE-UP")
  expect text.contains("4 pledges, of which 4 took effect")
}
