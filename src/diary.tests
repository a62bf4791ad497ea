import ./samples { Sample, pledges_of, prose, typed }

fn diary_of(pledges: [Pledge]) -> Text {
  var page = Page()
  lived = day.live_through(town.dawn(), pledges)
  report(edit page, lived, pledges)
  report_unmet(edit page, lived, pledges)
  prose(page)
}

test "each entry gives the consequence, the pledge and what set it off" {
  text = diary_of(typed([
    "if Agnes has a goat and Hamish has a tuba, the market closes",
    "if the library closes, every baker gets a goat",
  ]))

  expect text.contains(
    "9:00 Every baker got a goat. The goats were not consulted. Pledge 2 was \"if the library "
      + "closes, every baker gets a goat\". It fell due because the library closed overnight."
  )

  expect text.contains("13:00 The market closed.")
  expect text.ends_with(
    "because Hamish had a tuba to begin with and Agnes got a goat at 9:00 (pledge 2)."
  )
}

test "only what changed is reported as a consequence" {
  text = diary_of(typed(["Cora and Iris get a goat", "the pub opens"]))
  expect text.contains("9:00 Iris got a goat.")
  expect text.contains("13:00 No change was needed, since the pub was open.")
}

test "each pledge appears once, as carried out or as waiting" (samples: List<Sample>) {
  pledges = pledges_of(samples)
  text = diary_of(pledges)
  lived = day.live_through(town.dawn(), pledges)
  for at, made in pledges {
    was_carried_out = lived.steps.any(step => step.pledge == at)
    expect text.count(made.quoted()) == 1
    expect text.contains("Pledge {at + 1} was {made.quoted()}") == was_carried_out
  }
}
