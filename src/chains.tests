import ./samples { Sample, pledges_of, typed }

fn circles_in(lines: [Str]) -> List<List<Size>> {
  circles(day.live_through(town.dawn(), typed(lines))).map(circle => circle.steps)
}

test "circles of one, two and three pledges are found, and a straight chain isn't one" {
  expect circles_in(["if the library closes, the library closes"]) == [[0]]
  expect circles_in([
    "if the library closes, the library opens",
    "if the library opens, the library closes",
  ]) == [[0, 1]]
  chain = ["if the library closes, Iris sings", "if Iris sings, Cora dances"]
  expect circles_in(chain).is_empty()
  expect circles_in([chain[0], chain[1], "if Cora dances, the library closes"]) == [[0, 1, 2]]
}

test "a circle closes on what was owed to those served, and not to all who could qualify" {
  expect circles_in(["anyone who has a goat gets a hat", "whoever gets a hat gets a goat"])
    == [[0, 1]]
  expect circles_in(["if Cora has a goat, anyone who has a tuba gets a goat"]).is_empty()
}

test "the longest chain leaves out side branches, and steps that changed nothing" {
  pledges = typed([
    "the pub closes",
    "if the library closes, Iris sings",
    "if Iris sings, Cora dances",
    "if Cora dances, Iris sings",
  ])

  expect longest(day.live_through(town.dawn(), pledges)) == [1, 2]
  expect longest(day.live_through(town.dawn(), typed(["the pub opens"]))).is_empty()
}

test "in a chain or a circle, each step set off the next" (samples: List<Sample>) {
  pledges = pledges_of(samples)
  lived = day.live_through(town.dawn(), pledges)
  for run in circles(lived).map(circle => circle.steps) + [longest(lived)] {
    for at in 1..run.size {
      expect lived.steps[run[at]].grounds.any(ground => ground.source == :step(run[at - 1]))
    }
  }
}
