import ./pledge { Condition, Terms }
import ./samples { Sample, pledges_of }
import ./town { Matter, personal_facts, place_fact }

const library_closes = place_fact(:library, false)
const library_opens = place_fact(:library, true)
const pool_opens = place_fact(:pool, true)
const pub_closes = place_fact(:pub_house, false)

fn when(cause: Fact, effect: Fact) -> Pledge {
  condition = Condition([cause], :all, needs_change: true)
  Pledge { words: "", terms: Terms { conditions: [condition], effects: [effect] }, hearings: [] }
}

fn order(pledges: [Pledge]) -> List<Size> {
  live_through(town.dawn(), pledges).steps.map(step => step.pledge)
}

test "a chain runs whatever order it was promised in, and cites its grounds" {
  day = live_through(town.dawn(), [when(pool_opens, pub_closes), when(library_closes, pool_opens)])
  expect day.steps == [
    Step {
      pledge: 1,
      served: Person.all,
      grounds: [Finding { fact: library_closes, source: :overnight }],
      owed: [pool_opens],
      changes: [pool_opens],
    },
    Step {
      pledge: 0,
      served: Person.all,
      grounds: [Finding { fact: pool_opens, source: :step(0) }],
      owed: [pub_closes],
      changes: [pub_closes],
    },
  ]
}

test "a circle takes effect once and stops" {
  circle = [when(library_closes, library_opens), when(library_opens, library_closes)]
  expect order(circle) == [0, 1]
  expect holds(live_through(town.dawn(), circle).dusk, library_closes)
}

test "a circle can't start itself" {
  expect order([when(pool_opens, pub_closes), when(pub_closes, pool_opens)]).is_empty()
}

test "a pledge that has fallen due stays due" {
  expect order([when(library_closes, library_opens), when(library_closes, pool_opens)]) == [0, 1]
}

test "a place that's open already doesn't open" {
  pub_opens = pub_closes.opposite()
  expect order([when(library_closes, pub_opens), when(pub_opens, pool_opens)]) == [0]
}

fn goats(people: [Person]) -> List<Fact> { personal_facts(people, :has(:goat), true) }

fn hats(people: [Person]) -> List<Fact> { personal_facts(people, :has(:hat), true) }

fn hats_for_goat_owners(conditions: [Condition]) -> Pledge {
  qualification = Condition(goats(Person.all), :any_one, needs_change: false)
  terms = Terms { conditions, effects: hats(Person.all), qualification }
  Pledge { words: "", terms, hearings: [] }
}

test "those who qualify together share a step, and anyone later gets one on their own grounds" {
  pledges = [hats_for_goat_owners([]), when(library_closes, goats([:agnes])[0])]
  [first, _, third] = live_through(town.dawn(), pledges).steps[..] else panic("three steps")
  expect first == Step {
    pledge: 0,
    served: [:cora, :dennis],
    grounds: goats([:cora, :dennis]).map(fact => Finding { fact, source: :yesterday }),
    owed: hats([:cora, :dennis]),
    changes: hats([:cora, :dennis]),
  }

  expect third == Step {
    pledge: 0,
    served: [:agnes],
    grounds: [Finding { fact: goats([:agnes])[0], source: :step(1) }],
    owed: hats([:agnes]),
    changes: hats([:agnes]),
  }
}

test "a person qualifies when the other conditions are met, and is owed from then on" {
  pledges = [
    hats_for_goat_owners([Condition([pub_closes], :all, needs_change: true)]),
    when(library_closes, goats([:cora])[0].opposite()),
    when(library_closes, pub_closes),
    when(library_closes, goats([:dennis])[0].opposite()),
  ]

  expect order(pledges) == [1, 2, 3, 0]
  expect live_through(town.dawn(), pledges).steps[3].changes == hats([:dennis])
}

test "nobody is served again for qualifying again" {
  goat = goats([:cora])[0]
  pledges = [
    hats_for_goat_owners([]),
    when(library_closes, goat.opposite()),
    when(goat.opposite(), goat),
  ]

  expect order(pledges) == [0, 1, 2]
}

// A plain model of the day, which shares none of its code.
data Model { is_so: Map<Matter, Bool>, changed: Set<Matter> }

fn Model.has_all(self, facts: [Fact], needs_change: Bool) -> Bool {
  has_changed = facts.any(fact => @changed.has(fact.matter))
  facts.all(fact => @is_so.get(fact.matter) == fact.is_so) and (has_changed or not needs_change)
}

fn Model.meets(self, condition: Condition) -> Bool {
  parts = condition.requirements
  if condition.extent is :all {
    return parts.all(part => @has_all(part.facts, part.needs_change))
  }

  // Each part lists the same people in the same order, and one of them has to meet them all.
  for at in 0..parts[0].facts.size {
    if parts.all(part => @has_all([part.facts[at]], part.needs_change)) { return true }
  }

  false
}

// The pledge as a separate promise to one person, with only their own facts. There's none if it
// couldn't cover them.
fn promise_to(person: Person, terms: Terms) -> Terms? {
  needed = terms.qualification else return terms
  var conditions = copy terms.conditions
  for part in needed.requirements {
    own = try part.facts.first_where(fact => fact.matter is :personal(who, _) and who == person)
    conditions.push(Condition([own], :all, part.needs_change))
  }

  effects = terms.effects.filter(fact => fact.matter is :personal(who, _) and who == person)
  Terms { conditions, effects }
}

// A pledge's turn, with the people whom it's for and what they're owed.
data Turn { pledge: Size, people: List<Person> = [], owed: Set<Fact> = Set() }

test "the day agrees with a plain model" (samples: List<Sample>) {
  pledges = pledges_of(samples)
  day = live_through(town.dawn(), pledges)
  var model = Model { is_so: Map(), changed: Set() }, queue = List<Turn>(), done = 0
  var promised = Set<(Size, Person)>()
  for finding in town.dawn() {
    model.is_so[finding.fact.matter] = finding.fact.is_so
    if finding.source is :overnight { model.changed.add(finding.fact.matter) }
  }

  loop {
    for at, made in pledges {
      var turn = Turn { pledge: at }
      for person in Person.all {
        if promised.has((at, person)) { continue }
        own = promise_to(person, made.terms) else continue
        if not own.conditions.all(condition => model.meets(condition)) { continue }
        promised.add((at, person))
        turn.people.push(person)
        turn.owed.extend(own.effects)
      }

      if not turn.people.is_empty() { queue.push(turn) }
    }

    if done == queue.size { break }
    var changes = List<Fact>()
    for fact in pledges[queue[done].pledge].terms.effects {
      if not queue[done].owed.has(fact) or model.is_so.get(fact.matter) == fact.is_so { continue }
      model.is_so[fact.matter] = fact.is_so
      model.changed.add(fact.matter)
      changes.push(fact)
    }

    expect day.steps[done].changes == changes
    done += 1
  }

  expect queue == day.steps.map(step => Turn {
    pledge: step.pledge,
    people: step.served,
    owed: Set.of(step.owed),
  })

  expect day.dusk.size == model.is_so.size
  expect Map.of(day.dusk, finding => (finding.fact.matter, finding.fact.is_so)) == model.is_so
}
