import ./samples { Sample, pledges_of, prose, typed }

fn report_of(pledges: [Pledge]) -> Text {
  var page = Page()
  report(edit page, day.live_through(town.dawn(), pledges), pledges)
  prose(page)
}

test "both pledges are quoted, with who heard each and how it ended" {
  text = report_of(typed(["if the library closes, every baker gets a goat", "No goats for bakers"]))
  expect text.ends_with(
    "The mayor's word is that every baker will have a goat: "
      + "Pledge 1: \"if the library closes, every baker gets a goat\", heard in a test by Agnes Crumb. "
      + "The mayor's other word is that no baker will have a goat: "
      + "Pledge 2: \"No goats for bakers\", heard in a test by Barnaby Rye. "
      + "Each side had its turn. At dusk, no baker had a goat."
  )
}

test "a pledge to one person collides with a pledge to their trade, over that person alone" {
  text = report_of(typed(["Agnes loses her hat", "every baker gets a hat"]))
  expect text.contains("word is that Agnes will have a hat:") and text.count("Each side") == 1
}

test "a pledge doesn't collide with a starting fact, or with one that never fell due" {
  expect report_of(typed(["the pool opens", "if Iris sings, the pool closes"])).contains("None.")
}

test "exactly the pairs that collided are reported, each with its hearers" (samples: List<Sample>) {
  pledges = pledges_of(samples)
  lived = day.live_through(town.dawn(), pledges)
  stories = report_of(pledges).split_text("The mayor's word is").map(story => "{story}")
  kept = lived.steps.map(step => pledges[step.pledge])
  for one in pledges {
    for other in pledges {
      are_opposed = one.terms.effects.any(fact => {
        fact.is_so and other.terms.effects.has(Fact { ..fact, is_so: false })
      })

      is_reported = stories.any(story => {
        (ayes, noes) = story.cut_text("The mayor's other word is")
        ayes.contains(testimony(one)) and noes is some(text) and text.contains(testimony(other))
      })

      expect is_reported == (are_opposed and kept.has(one) and kept.has(other))
    }
  }
}

fn testimony(made: Pledge) -> Text {
  hearer = made.hearers[0]
  "\"{made.words}\", heard in a test by {hearer.first_name} {hearer.surname}."
}
