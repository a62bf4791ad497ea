import ./samples { Crowd, spelled_out }
import ./town { Source, personal_facts }

fn goats() -> List<Fact> { personal_facts([:agnes, :barnaby], :has(:goat), true) }

// Each baker has had a goat since the given time, or has none.
fn is_met_by(extent: Extent, needs_change: Bool, agnes: Source?, barnaby: Source?) -> Bool {
  var findings = List<Finding>()
  for at, since in [agnes, barnaby] {
    fact = if since is none { goats()[at].opposite() } else { goats()[at] }
    findings.push(Finding { fact, source: since else :overnight })
  }

  Condition(goats(), extent, needs_change).is_met(findings)
}

test is_met_by {
  :all, false, Source.yesterday, Source.yesterday => true
  :all, false, Source.overnight, none             => false
  :all, true, Source.yesterday, Source.yesterday  => false
  :all, true, Source.yesterday, Source.step(0)    => true
  :all, true, none, Source.step(0)                => false
  :any_one, false, none, Source.yesterday         => true
  :any_one, false, none, none                     => false
  :any_one, true, none, Source.yesterday          => false
  :any_one, true, Source.overnight, none          => true
}

test "terms read as a sentence" {
  condition = Condition(goats(), :any_one, needs_change: true)
  terms = Terms { conditions: [condition], effects: [town.place_fact(:pub_house, false)] }
  expect terms.text() == "if any baker gets a goat, the pub will be closed"
}

test "testimony names all three hearers, for every crowd that there could be" {
  crowd = Crowd { first: u8(each(0..10)), second: u8(each(0..9)), third: u8(each(0..8)) }
  terms = Terms { conditions: [], effects: goats() }
  hearing = Hearing { venue: "in a lift", hearers: crowd.people() }
  made = Pledge { words: "Goats for bakers", terms, hearings: [hearing] }
  expect made.testimony()
    == "\"Goats for bakers\", heard in a lift by {spelled_out(crowd.people())}."
}

test "testimony gives each stop with those who first heard it there" {
  hearings: List<Hearing> = [
    Hearing { venue: "in a lift", hearers: [:agnes, :cora, :gwen] },
    Hearing { venue: "on a bus", hearers: [:iris] },
    Hearing { venue: "up a tree", hearers: [:felix, :dennis] },
  ]

  made = Pledge { words: "Goats", terms: Terms { conditions: [], effects: goats() }, hearings }
  expect made.testimony()
    == "\"Goats\", heard in a lift by Agnes Crumb, Cora Furrow and Gwen Stopcock, on a bus by Iris "
      + "Dewey, and up a tree by Felix Primer and Dennis Mudd."
  expect Person.all.filter(person => not made.was_heard_by(person))
    == [:barnaby, :edith, :hamish, :jasper]
}
