// What a pledge is, and when its conditions are met.
part pledge_wording

import ./english { Extent, Tense }
import ./town { Fact, Finding, Person, holds }

// One thing that a condition says of its subject, with a fact for each person in that subject.
// "Gets a goat" needs a change, and "has a goat" counts however long it has been true.
pub data Requirement { facts: List<Fact>, needs_change: Bool }

// "Every baker gets a goat" needs all of its facts. "Any baker gets a goat and a hat" has two
// requirements, and needs one person to meet both.
pub data Condition { requirements: List<Requirement>, extent: Extent }

pub fn Condition.new(facts: [Fact], extent: Extent, needs_change: Bool) -> Condition {
  Condition { requirements: [Requirement { facts, needs_change }], extent }
}

// A pledge with no conditions is due at once. One with a qualification, as in "any baker who
// sings", is a separate promise to each baker, and its effects are those for all of them.
pub data Terms {
  conditions: List<Condition>,
  effects: List<Fact>,
  qualification: Condition? = none,
}

// A stop at which a pledge was said, and those who heard it there for the first time.
pub data Hearing { venue: Text, hearers: List<Person> }

pub data Pledge { words: Text, terms: Terms, hearings: List<Hearing> }

// It never promises both a thing and its opposite.
pub spec fn Terms.can_be_kept(self) -> Bool {
  every fact in @effects { not @effects.has(fact.opposite()) }
}

// The fact is true, and has become so since yesterday if it has to be a change.
spec fn counts(fact: Fact, needs_change: Bool, findings: [Finding]) -> Bool {
  any finding in findings {
    finding.fact == fact and (if needs_change { finding.source is :overnight | :step(_) })
  }
}

// All that the condition says is true of this one person. A place's facts are about nobody.
spec fn Condition.is_true_of(self, person: Person?, findings: [Finding]) -> Bool {
  @requirements.size > 0 and every required in @requirements {
    any fact in required.facts {
      fact.person() == person and counts(fact, required.needs_change, findings)
    }
  }
}

// What a condition means. Claims go by this, so it mustn't call the code below that it judges.
spec fn Condition.is_true(self, findings: [Finding]) -> Bool {
  match @extent {
    // "Every baker gets a goat" is true once they all have one, if that's new for any of them.
    :all => every required in @requirements {
      (every fact in required.facts { counts(fact, false, findings) })
        and (any fact in required.facts { counts(fact, required.needs_change, findings) })
    }
    :any_one => any person: Person? { @is_true_of(person, findings) }
  }
}

pub spec fn Terms.has_come_true(self, findings: [Finding]) -> Bool {
  opaque
  every condition in @conditions { condition.is_true(findings) }
}

// With no qualification, a pledge falls due for the whole town at once.
pub spec fn Terms.has_come_true_for(self, person: Person, findings: [Finding]) -> Bool {
  opaque
  @has_come_true(findings)
    and (if @qualification is some(needed) { needed.is_true_of(person, findings) })
}

// Whether the fact is part of what's promised to these people.
pub spec fn Terms.promises(self, fact: Fact, people: [Person]) -> Bool {
  @effects.has(fact)
    and (@qualification is none or (fact.person() is some(person) and people.has(person)))
}

fn Requirement.is_shown_by(self, finding: Finding) -> Bool {
  not (@needs_change and finding.source is :yesterday) and @facts.has(finding.fact)
}

fn Requirement.is_met_by_all(self, findings: [Finding]) -> Bool {
  findings.any(finding => @is_shown_by(finding)) and @facts.all(fact => holds(findings, fact))
}

// Whether the finding shows a requirement, for a person who meets all the others too.
fn Condition.is_witness(self, finding: Finding, findings: [Finding]) -> Bool {
  @requirements.any(required => required.is_shown_by(finding))
    and @requirements.all(required => findings.any(other => {
      other.fact.person() == finding.fact.person() and required.is_shown_by(other)
    }))
}

pub fn Condition.is_met(self, findings: [Finding]) -> Bool {
  claim result == @is_true(findings)

  // Two people are never counted as one. This follows from the claim above as `is_true` stands, but
  // it doesn't use `is_true`, so it still catches a slip that's made both there and here.
  claim if result and @extent is :any_one {
    any one in findings {
      every required in @requirements {
        any fact in required.facts { fact.person() == one.fact.person() and holds(findings, fact) }
      }
    }
  }

  // The witness names that one person. Saying so makes the proof quicker and steadier.
  prove every one in findings {
    if @is_witness(one, findings) {
      every required in @requirements {
        any fact in required.facts { fact.person() == one.fact.person() and holds(findings, fact) }
      }
    }
  }

  match @extent {
    :all => @requirements.all(required => required.is_met_by_all(findings))
    :any_one => {
      // The first test is only for speed. It turns away most pledges that are still waiting.
      @requirements.all(required => findings.any(finding => required.is_shown_by(finding)))
        and findings.any(finding => @is_witness(finding, findings))
    }
  }
}

pub fn Terms.is_due(self, findings: [Finding]) -> Bool {
  claim result == @has_come_true(findings)

  @conditions.all(condition => condition.is_met(findings))
}

fn Condition.is_met_by(self, person: Person, findings: [Finding]) -> Bool {
  claim result == @is_true_of(person, findings)

  @requirements.size > 0 and @requirements.all(required => required.facts.any(fact => {
    fact.person() == person
      and findings.any(finding => finding.fact == fact and required.is_shown_by(finding))
  }))
}

// Those of the people for whom the pledge is due.
pub fn Terms.due_for(self, people: [Person], findings: [Finding]) -> List<Person> {
  claim every person: Person {
    result.has(person) == (people.has(person) and @has_come_true_for(person, findings))
  }

  if not @is_due(findings) { return [] }
  needed = @qualification else return people
  people.filter(person => needed.is_met_by(person, findings))
}

pub fn Terms.effects_for(self, people: [Person]) -> List<Fact> {
  claim every fact: Fact { result.has(fact) == @promises(fact, people) }

  @effects.filter(fact => @qualification is none or fact.is_about_one_of(people))
}

// A pledge that waits for a change is never set off by a town in which nothing has changed.
pub proof fn old_news_sets_nothing_off(terms: Terms, findings: [Finding]) {
  require every finding in findings { finding.source is :yesterday }
  require any condition in terms.conditions {
    any required in condition.requirements { required.needs_change }
  }

  claim not terms.is_due(findings)
}

// Whether the finding helps to meet the condition.
fn Condition.rests_on(self, finding: Finding, findings: [Finding]) -> Bool {
  match @extent {
    :all => @requirements.any(required => required.facts.has(finding.fact))
    :any_one => @is_witness(finding, findings)
  }
}

pub fn Condition.is_about(self, person: Person) -> Bool {
  @requirements.any(required => required.facts.any(fact => fact.person() == person))
}

pub fn Condition.people(self) -> List<Person> { Person.all.filter(person => @is_about(person)) }

// The conditions, and then any qualification.
pub fn Terms.all_conditions(self) -> List<Condition> {
  if @qualification is some(needed) { @conditions + [needed] } else { @conditions }
}

// Whether any of `all_conditions` passes the test. This doesn't copy them, which would slow a long
// campaign, where a voter asks it of every pair of pledges.
pub fn Terms.any_condition(self, passes: fn(Condition) -> Bool) -> Bool {
  @conditions.any(passes) or (@qualification is some(needed) and passes(needed))
}

// Whether it waits for a change to something that has been so all along.
pub fn Requirement.is_old_news(self, findings: [Finding]) -> Bool {
  @facts.all(fact => holds(findings, fact)) and not @is_met_by_all(findings)
}

// A condition is still met by just the findings that it rests on.
proof fn stays_met(condition: Condition, findings: [Finding], kept: [Finding]) {
  require condition.is_met(findings)
  require every finding in findings {
    if condition.rests_on(finding, findings) { kept.has(finding) }
  }

  claim condition.is_met(kept)

  if condition.extent is :any_one
      and findings.first_where(finding => condition.is_witness(finding, findings)) is some(one) {
    // All that's shown of the same person is kept too.
    prove every required in condition.requirements {
      every other in findings {
        if required.is_shown_by(other) and other.fact.person() == one.fact.person() {
          condition.is_witness(other, findings) and kept.has(other)
        }
      }
    }

    prove kept.has(one) and condition.is_witness(one, kept)
  }
}

// The condition asks for the fact, and under "any", it's about a person who meets all of it.
spec fn Condition.is_reason(self, finding: Finding, findings: [Finding]) -> Bool {
  (any required in @requirements { required.facts.has(finding.fact) })
    and (if @extent is :any_one { @is_true_of(finding.fact.person(), findings) })
}

// Each of the grounds is a reason for one of the conditions, or for why one of these people
// qualifies.
pub spec fn Terms.is_explained_by(
  self,
  grounds: [Finding],
  people: [Person],
  findings: [Finding],
) -> Bool {
  opaque
  every ground in grounds {
    (any condition in @conditions { condition.is_reason(ground, findings) })
      or (@qualification is some(needed)
        and needed.is_reason(ground, findings)
        and ground.fact.person() is some(person)
        and people.has(person))
  }
}

// Whether the finding helps one of these people to qualify.
fn Terms.qualifies_on(self, finding: Finding, people: [Person], findings: [Finding]) -> Bool {
  @qualification is some(needed)
    and finding.fact.is_about_one_of(people)
    and needed.is_witness(finding, findings)
}

// The findings that make the pledge due for these people.
pub fn Terms.grounds(self, people: [Person], findings: [Finding]) -> List<Finding> {
  claim every ground in result { findings.has(ground) }
  claim every person in people {
    if @has_come_true_for(person, findings) { @has_come_true_for(person, result) }
  }

  claim @is_explained_by(result, people, findings)

  kept = findings.filter(finding => {
    @conditions.any(condition => condition.rests_on(finding, findings))
      or @qualifies_on(finding, people, findings)
  })

  prove every condition in @conditions {
    if condition.is_met(findings) { condition.is_met(kept) }
  } by {
    if condition.is_met(findings) { stays_met(condition, findings, kept) }
  }

  kept
}

pub fn Pledge.was_heard_by(self, person: Person) -> Bool {
  @hearings.any(hearing => hearing.hearers.has(person))
}

// The pledge as this person knows it, with just the hearing that they were at.
pub spec fn Pledge.as_heard_by(self, person: Person) -> Pledge? {
  hearing = try @hearings.first_where(hearing => hearing.hearers.has(person))
  Pledge { ..self, hearings: [hearing] }
}
