import ./samples { Sample, pledges_of, prose, typed }

fn diary_of(pledges: [Pledge]) -> Text {
  var page = Page()
  lived = day.live_through(town.dawn(), pledges)
  report(edit page, lived, pledges)
  report_unmet(edit page, lived, pledges)
  prose(page)
}

test "each entry gives the consequence, the pledge and what set it off" {
  text = diary_of(typed([
    "if Agnes has a goat and Hamish has a tuba, the market closes",
    "if the library closes, every baker gets a goat",
  ]))

  expect text.contains(
    "9:00 Every baker got a goat. The goats were not consulted. Pledge 2 was \"if the library "
      + "closes, every baker gets a goat\". It fell due because the library closed overnight."
  )

  expect text.contains("13:00 The market closed.")
  expect text.ends_with(
    "because Hamish had a tuba to begin with and Agnes got a goat at 9:00 (pledge 2)."
  )
}

test "only what changed is reported as a consequence" {
  text = diary_of(typed(["Cora and Iris get a goat", "the pub opens"]))
  expect text.contains("9:00 Iris got a goat.")
  expect text.contains("13:00 No change was needed, since the pub was open.")
}

test "each pledge appears once for each of its steps, or else once as waiting" (
  samples: List<Sample>,
) {
  pledges = pledges_of(samples)
  text = diary_of(pledges)
  lived = day.live_through(town.dawn(), pledges)
  for at, made in pledges {
    was_carried_out = lived.steps.any(step => step.pledge == at)
    turns = lived.steps.count(step => step.pledge == at)
    expect text.count(made.quoted())
      == if was_carried_out and made.terms.qualification is not none { turns } else { 1 }
    expect text.contains("Pledge {at + 1} was {made.quoted()}") == was_carried_out
  }
}

// When the ground became true, as the diary should put it. The times are the entries' own.
fn dated(lived: Day, times: [Text], facts: [Fact], source: Source) -> Text {
  match source {
    :yesterday => "{describe(facts, :stood)} to begin with"
    :overnight => "{describe(facts, :happened)} overnight"
    :step(at) => "{describe(facts, :happened)} at {times[at]} (pledge {lived.steps[at].pledge + 1})"
  }
}

test "each entry has all of its step's changes, and all of its grounds" (samples: List<Sample>) {
  pledges = pledges_of(samples)
  lived = day.live_through(town.dawn(), pledges)
  var page = Page()
  report(edit page, lived, pledges)

  // A blank line comes before the heading, and before each entry.
  entries = page.lines.join("\n").split_text("\n\n").map(entry => entry.words().list().join(" "))
  expect entries.size == 1 + lived.steps.size
  times = entries[1..].map(entry => "{entry.cut(' ').0}")
  for at, step in lived.steps {
    (news, reason) =
      entries[at + 1].cut_text(" Pledge {step.pledge + 1} was \"sample-{step.pledge}\". ")
    outcome = if step.changes.is_empty() {
      "No change was needed,"
    } else {
      "{capitalized(describe(step.changes, :happened))}."
    }

    expect news.starts_with("{times[at]} {outcome}")
    accounts = Set.of(step.grounds.map(ground => ground.source)).map(source => {
      found = step.grounds.filter(ground => ground.source == source)
      dated(lived, times, found.map(ground => ground.fact), source)
    })

    names = english.list(step.served.map(person => "{person.first_name}"))
    expect reason
      == if pledges[step.pledge].terms.qualification is not none {
        "It fell due for {names} because {english.join_clauses(accounts)}."
      } else if pledges[step.pledge].terms.conditions.is_empty() {
        "It had no strings attached."
      } else {
        "It fell due because {english.join_clauses(accounts)}."
      }
  }
}

test "an entry names all whom it served, and only what was owed to them" {
  text = diary_of(typed([
    "Cora gets a hat",
    "if Cora has a hat, whoever has a goat gets a hat",
    "whoever has a tuba has no cake",
  ]))
  expect text.contains("No change was needed, since Hamish had no cake.")
  expect text.contains("14:20 Dennis got a hat.")
  expect text.ends_with(
    "It fell due for Cora and Dennis because every farmer had a goat to begin with and Cora got a "
      + "hat at 9:00 (pledge 1)."
  )
}

test "a pledge is still waiting though another's two steps make up the number" {
  text =
    diary_of(typed(["whoever has a goat sings", "Agnes gets a goat", "whoever dances gets a hat"]))
  expect text.ends_with("finest work. Pledge 3: \"whoever dances gets a hat\"")
}
