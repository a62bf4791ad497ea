import ./day { Step }
import ./samples { Sample, pledges_of, prose, spelled_out, typed }

fn report_of(pledges: [Pledge]) -> Text {
  var page = Page()
  report(edit page, day.live_through(town.dawn(), pledges), pledges)
  prose(page)
}

test "both pledges are quoted, with who heard each and how it ended" {
  text = report_of(typed(["if the library closes, every baker gets a goat", "No goats for bakers"]))
  expect text.ends_with(
    "The mayor's word is that every baker will have a goat: "
      + "Pledge 1: \"if the library closes, every baker gets a goat\", heard in a test by Agnes Crumb. "
      + "The mayor's other word is that no baker will have a goat: "
      + "Pledge 2: \"No goats for bakers\", heard in a test by Barnaby Rye. "
      + "Each side had its turn. At dusk, no baker had a goat."
  )
}

test "a pledge to one person collides with a pledge to their trade, over that person alone" {
  text = report_of(typed(["Agnes loses her hat", "every baker gets a hat"]))
  expect text.contains("word is that Agnes will have a hat:") and text.count("Each side") == 1
}

test "a pledge doesn't collide with a starting fact, or with one that never fell due" {
  expect report_of(typed(["the pool opens", "if Iris sings, the pool closes"])).contains("None.")
}

// Whether the step's pledge promised the fact, and to someone who qualified if they had to.
fn gave(step: Step, pledges: [Pledge], fact: Fact) -> Bool {
  terms = pledges[step.pledge].terms
  is_served = fact.matter is :personal(person, _) and step.served.has(person)
  terms.effects.has(fact) and (is_served or terms.qualification is none)
}

test "exactly the pairs that collided are reported, each with its hearers" (samples: List<Sample>) {
  pledges = pledges_of(samples)
  lived = day.live_through(town.dawn(), pledges)
  stories = report_of(pledges).split_text("The mayor's word is").map(story => "{story}")
  kept = List.filled_by(pledges.size, at => pledges[at].terms.effects.filter(fact => {
    lived.steps.any(step => step.pledge == at and gave(step, pledges, fact))
  }))

  for i, one in pledges {
    for j, other in pledges {
      are_opposed = kept[i].any(fact => fact.is_so and kept[j].has(Fact { ..fact, is_so: false }))
      is_reported = stories.any(story => {
        (ayes, noes) = story.cut_text("The mayor's other word is")
        ayes.contains(testimony(one)) and noes is some(text) and text.contains(testimony(other))
      })

      expect is_reported == are_opposed
    }
  }
}

fn testimony(made: Pledge) -> Text {
  [only] = made.hearings[..] else panic("a sample is said once")
  "\"{made.words}\", heard {only.venue} by {spelled_out(only.hearers)}."
}

// The sides are in the order that they reached the first matter.
data Dispute { ayes: List<Size>, noes: List<Size>, facts: List<Fact> = [] }

// What the report should say, worked out from the order in which the pledges took effect.
fn expected_stories(pledges: [Pledge], steps: [Step]) -> List<Text> {
  var disputes = Map<(List<Size>, List<Size>), Dispute>()
  for matter in town.all_matters() {
    aye = Fact { matter, is_so: true }
    no = Fact { matter, is_so: false }
    ayes = steps.filter(step => gave(step, pledges, aye)).map(step => step.pledge)
    noes = steps.filter(step => gave(step, pledges, no)).map(step => step.pledge)
    if ayes.is_empty() or noes.is_empty() { continue }
    expect Set.of(ayes + noes).size == ayes.size + noes.size
    disputes.get_or_insert((ayes.sorted(), noes.sorted()), Dispute { ayes, noes }).facts.push(aye)
  }

  disputes.map((_, dispute) => {
    facts = dispute.facts
    denials = facts.map(fact => Fact { ..fact, is_so: false })
    standing = (facts + denials).filter(fact => {
      last =
        steps.last_where(step => gave(step, pledges, fact) or gave(step, pledges, fact.opposite()))
      last is some(step) and gave(step, pledges, fact)
    })

    "The mayor's word is that {describe(facts, :promised)}: {expected_side(pledges, dispute.ayes)} "
      + "The mayor's other word is that {describe(denials, :promised)}: "
      + "{expected_side(pledges, dispute.noes)} "
      + "Each side had its turn. At dusk, {describe(standing, :stood)}."
  })
}

fn expected_side(pledges: [Pledge], side: [Size]) -> Text {
  side.map(at => "Pledge {at + 1}: {testimony(pledges[at])}").join(" ")
}

test "the report says that and no more, and the later side stands" (samples: List<Sample>) {
  pledges = pledges_of(samples)
  stories = expected_stories(pledges, day.live_through(town.dawn(), pledges).steps)
  expect report_of(pledges).trim_prefix("--- PROMISES THAT COLLIDED").trim_chars(ascii_set("- "))
    == if stories.is_empty() {
      "None. Veteran observers are asking what the mayor is hiding."
    } else {
      stories.join(" ")
    }
}

test "a promise that was typed again for another crowd is quoted with each of them" {
  var pledges = typed(["the pub closes", "the pub opens", "the pub closes"])
  pledges[0].hearings[0].hearers = [:agnes, :jasper, :cora]
  pledges[1].hearings[0].hearers = [:gwen, :dennis, :agnes]
  pledges[2].hearings[0].hearers = [:iris, :felix, :gwen]
  expect report_of(pledges).ends_with(
    "The mayor's word is that the pub will be open: "
      + "Pledge 2: \"the pub opens\", heard in a test by Gwen Stopcock, Dennis Mudd and Agnes Crumb. "
      + "The mayor's other word is that the pub will be closed: "
      + "Pledge 1: \"the pub closes\", heard in a test by Agnes Crumb, Jasper Hush and Cora Furrow. "
      + "Pledge 3: \"the pub closes\", heard in a test by Iris Dewey, Felix Primer and Gwen Stopcock. "
      + "Each side had its turn. At dusk, the pub was closed."
  )
}

test "a pledge to whoever qualifies collides only over those whom it served" {
  (hats, no_hats) = ("anyone who has a goat gets a hat", "no baker gets a hat")
  expect report_of(typed([hats, no_hats])).contains("None.")

  pledges = typed([hats, no_hats, "Agnes gets a goat"])
  expect day.live_through(town.dawn(), pledges).steps.map(step => step.pledge) == [0, 1, 2, 0]
  expect report_of(pledges).ends_with(
    "- The mayor's word is that Agnes will have a hat: "
      + "Pledge 1: \"{hats}\", heard in a test by Agnes Crumb. "
      + "The mayor's other word is that Agnes will have no hat: "
      + "Pledge 2: \"{no_hats}\", heard in a test by Barnaby Rye. "
      + "Each side had its turn. At dusk, Agnes had a hat."
  )
}

test "it collides over someone whom it served, even if that changed nothing" {
  text = report_of(typed(["nobody who is on strike gets a tuba", "Gwen and Iris get tubas"]))
  expect text.contains("word is that Gwen will have a tuba:") and text.count("Each side") == 1
}

test "the same pledges make one story, in whatever order they reached each person" {
  text = report_of(typed([
    "whoever has a goat gets a hat",
    "the farmers and Agnes get hats",
    "nobody gets a hat",
    "Agnes gets a goat",
  ]))

  expect text.count("Each side") == 1 and text.count("Pledge 1: ") == 1
  expect text.ends_with("At dusk, Agnes had a hat and no farmer had a hat.")
}
