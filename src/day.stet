// The first day in office, on which the pledges set each other off.
import ./pledge { Pledge, Terms }
import ./town { Fact, Finding, Person, holds, is_consistent }

// One pledge taking effect, for the people who qualified at one moment.
pub data Step {
  pledge: Size,
  served: List<Person>,    // everyone, if it has no qualification
  grounds: List<Finding>,  // what met its conditions and qualified them, at that moment
  owed: List<Fact>,        // what it promised them
  changes: List<Fact>,     // what was owed that wasn't so already
}

pub data Day {
  steps: List<Step>,
  dusk: List<Finding>,
  moments: ProofOnly<List<List<Finding>>>,  // the town at dawn, and after each step
  due_at: ProofOnly<List<Size>>,  // for each step, the moment at which its pledge fell due
}

// A pledge that has fallen due. It's owed from then on, even if its grounds are undone before its
// turn.
data Debt { pledge: Size, people: List<Person>, grounds: List<Finding> }

spec fn is_apart(some_people: [Person], others: [Person]) -> Bool {
  every person in some_people { not others.has(person) }
}

// The debts in the order that they arose, and for each pledge, who is in none of its debts.
type Ledger { debts: List<Debt>, waiting: List<List<Person>> }
  claim every debt in @debts {
    debt.pledge < @waiting.size and is_apart(debt.people, @waiting[debt.pledge])
  }
  claim every at, people in @waiting {
    every person: Person {
      people.has(person) or any debt in @debts { debt.pledge == at and debt.people.has(person) }
    }
  }
  claim every j in 0..@debts.size {
    every i in 0..j {
      if @debts[i].pledge == @debts[j].pledge { is_apart(@debts[i].people, @debts[j].people) }
    }
  }

  // Each debt ends somebody's wait, so there can only be so many.
  claim @debts.size + @waiting.sum(people => people.size) <= @waiting.size * Person.all.size

// The finding is a starting fact, or one of the first `count` steps brought it about.
spec fn is_founded(finding: Finding, dawn: [Finding], steps: [Step], count: Int) -> Bool {
  dawn.has(finding)
    or (finding.source is :step(at)
      and at < count
      and at < steps.size
      and steps[at].changes.has(finding.fact))
}

// The step's changes replace their opposites, and all else stays as it was.
spec fn leads_to(earlier: [Finding], changes: [Fact], step: Int, later: [Finding]) -> Bool {
  (every fact in changes {
    any finding in later { finding.fact == fact }
  })
    and (every finding in earlier {
      if not changes.has(finding.fact.opposite()) { later.has(finding) }
    })
    and (every finding in later {
      (earlier.has(finding) and not changes.has(finding.fact.opposite()))
        or (finding.source is :step(at) and at == step and changes.has(finding.fact))
    })
}

// All that was owed is true afterward, and nothing that was so already is called a change.
spec fn is_kept(owed: [Fact], earlier: [Finding], changes: [Fact], later: [Finding]) -> Bool {
  (every fact in owed {
    any finding in later { finding.fact == fact }
  }) and (every finding in earlier { not changes.has(finding.fact) })
}

// There is somebody, and the findings make the pledge due for each of them.
spec fn is_due_for_each(terms: Terms, people: [Person], findings: [Finding]) -> Bool {
  people.size > 0 and every person in people { terms.has_come_true_for(person, findings) }
}

// This is the first moment at which the pledge came true for each of these people, and for nobody
// else. All the grounds were true then, and none is beside the point.
spec fn fell_due_at(
  moment: Int,
  terms: Terms,
  people: [Person],
  grounds: [Finding],
  moments: [List<Finding>],
) -> Bool {
  0 <= moment < moments.size
    and (every person: Person {
      people.has(person)
        == (terms.has_come_true_for(person, moments[moment])
          and every earlier in 0..moment { not terms.has_come_true_for(person, moments[earlier]) })
    })
    and (every ground in grounds { moments[moment].has(ground) })
    and terms.is_explained_by(grounds, people, moments[moment])
}

// A pledge with no qualification falls due for the whole town at once, so it can't do so again.
proof fn leaves_nobody_out(moment: Int, terms: Terms, step: Step, moments: [List<Finding>]) {
  require step.served.size > 0 and fell_due_at(moment, terms, step.served, step.grounds, moments)

  claim if terms.qualification is none {
    every person: Person { step.served.has(person) }
  }
}

// Adds a debt for each pledge that has just fallen due for anyone, in the order that they were
// made.
fn Ledger.call_in(edit self, pledges: [Pledge], now: [Finding]) {
  proved require @waiting.size == pledges.size
  claim @waiting.size == pledges.size
  claim @debts.size >= old @debts.size
  claim every i in 0..old @debts.size { @debts[i] == (old @debts)[i] }
  claim every i in (old @debts.size)..@debts.size {
    is_due_for_each(pledges[@debts[i].pledge].terms, @debts[i].people, @debts[i].grounds)
      and pledges[@debts[i].pledge].terms.is_explained_by(@debts[i].grounds, @debts[i].people, now)
      and every ground in @debts[i].grounds { now.has(ground) }
  }

  claim every i in (old @debts.size)..@debts.size {
    every person: Person {
      @debts[i].people.has(person)
        == ((old @waiting)[@debts[i].pledge].has(person)
          and pledges[@debts[i].pledge].terms.has_come_true_for(person, now))
    }
  }

  claim every i in (old @debts.size + 1)..@debts.size { @debts[i - 1].pledge < @debts[i].pledge }

  claim every at, made in pledges {
    every person: Person {
      @waiting[at].has(person)
        == ((old @waiting)[at].has(person) and not made.terms.has_come_true_for(person, now))
    }
  }

  for at, made in pledges {
    invariant @debts.size + @waiting.sum(people => people.size) <= @waiting.size * Person.all.size

    if @waiting[at].is_empty() { continue }
    people = made.terms.due_for(@waiting[at], now)
    if people.is_empty() { continue }
    spec earlier = @waiting
    prove @waiting[at].has(people[0])
    @waiting[at].retain(person => not people.has(person))
    prove @waiting[at].size < earlier[at].size
    prove @waiting.sum(left => left.size) < earlier.sum(left => left.size)
    @debts.push(Debt { pledge: at, people, grounds: made.terms.grounds(people, now) })
  }
}

fn carry_out(edit now: List<Finding>, changes: [Fact], step: Size) {
  claim leads_to(old now, changes, step, now)
  claim if changes.is_empty() { now == old now }

  now.retain(finding => not changes.has(finding.fact.opposite()))
  for fact in changes { now.push(Finding { fact, source: :step(step) }) }
}

// Carries out the pledges one at a time, in the order that they fall due, until nothing more
// follows.
pub fn live_through(dawn: [Finding], pledges: [Pledge]) -> Day {
  proved require is_consistent(dawn)
  proved require every made in pledges { made.terms.can_be_kept() }

  // The moments run from dawn to dusk, and only the recorded changes come between them.
  claim result.moments.size == result.steps.size + 1
  claim result.moments[0] == dawn and result.moments[result.steps.size] == result.dusk
  claim every at, step in result.steps {
    leads_to(result.moments[at], step.changes, at, result.moments[at + 1])
  }

  // A step owes just what a pledge that was made promised to the people whom it served.
  claim every step in result.steps {
    step.pledge < pledges.size and every fact: Fact {
      step.owed.has(fact) == pledges[step.pledge].terms.promises(fact, step.served)
    }
  }

  // Each consequence was owed.
  claim every step in result.steps {
    every fact in step.changes { step.owed.has(fact) }
  }

  // Each step pays the whole of what it owes.
  claim every at, step in result.steps {
    is_kept(step.owed, result.moments[at], step.changes, result.moments[at + 1])
  }

  // However the pledges collide, the pub is never both open and closed.
  claim every moment in result.moments { is_consistent(moment) }

  // That pledge's conditions were met, and those people qualified, by starting facts and by
  // consequences that came before it.
  claim every step in result.steps {
    is_due_for_each(pledges[step.pledge].terms, step.served, step.grounds)
  }

  claim every at, step in result.steps {
    every ground in step.grounds { is_founded(ground, dawn, result.steps, at) }
  }

  // Those grounds were all true at one moment, before the step.
  claim result.due_at.size == result.steps.size
  claim every at, step in result.steps {
    result.due_at[at] <= at
      and fell_due_at(
        result.due_at[at],
        pledges[step.pledge].terms,
        step.served,
        step.grounds,
        result.moments,
      )
  }

  // Pledges go in the order that they fell due, and ties in the order that they were made.
  claim every at in 1..result.steps.size {
    result.due_at[at - 1] < result.due_at[at]
      or (result.due_at[at - 1] == result.due_at[at]
        and result.steps[at - 1].pledge < result.steps[at].pledge)
  }

  // Nothing is true at dusk for any other reason.
  claim every finding in result.dusk { is_founded(finding, dawn, result.steps, result.steps.size) }

  // A pledge only takes effect again if it has a qualification, and then for other people. The day
  // ends.
  claim every j in 0..result.steps.size {
    every i in 0..j {
      if result.steps[i].pledge == result.steps[j].pledge {
        pledges[result.steps[j].pledge].terms.qualification is not none
          and is_apart(result.steps[i].served, result.steps[j].served)
      }
    }
  }

  claim terminates

  // It doesn't end early: a pledge serves everyone for whom it came true, however briefly.
  claim every moment in result.moments {
    every at, made in pledges {
      every person: Person {
        if made.terms.has_come_true_for(person, moment) {
          any step in result.steps { step.pledge == at and step.served.has(person) }
        }
      }
    }
  }

  var now = copy dawn, steps = List<Step>()
  var moments: ProofOnly<List<List<Finding>>> = proof_only([now])
  var ledger = Ledger { debts: [], waiting: List.filled(pledges.size, copy Person.all[..]) }
  ledger.call_in(pledges, now)
  var due_at: ProofOnly<List<Size>> = proof_only(ledger.debts.map(_ => steps.size))
  while steps.size < ledger.debts.size {
    invariant every at, step in steps {
      step.pledge == ledger.debts[at].pledge
        and step.served == ledger.debts[at].people
        and step.grounds == ledger.debts[at].grounds
    }

    invariant every at, debt in ledger.debts {
      every ground in debt.grounds { is_founded(ground, dawn, steps, at) }
    }

    invariant every debt in ledger.debts {
      is_due_for_each(pledges[debt.pledge].terms, debt.people, debt.grounds)
    }

    invariant every finding in now { is_founded(finding, dawn, steps, steps.size) }
    invariant moments.size == steps.size + 1 and moments[0] == dawn and moments[steps.size] == now
    invariant every at, made in pledges {
      every person: Person {
        ledger.waiting[at].has(person)
          == every moment in moments { not made.terms.has_come_true_for(person, moment) }
      }
    }

    invariant every at, step in steps {
      is_kept(step.owed, moments[at], step.changes, moments[at + 1])
    }

    invariant due_at.size == ledger.debts.size
    invariant every at, debt in ledger.debts {
      due_at[at] <= at
        and fell_due_at(due_at[at], pledges[debt.pledge].terms, debt.people, debt.grounds, moments)
    }

    invariant every at in 1..due_at.size {
      due_at[at - 1] < due_at[at]
        or (due_at[at - 1] == due_at[at] and ledger.debts[at - 1].pledge < ledger.debts[at].pledge)
    }

    decreases pledges.size * Person.all.size - steps.size

    debt = ledger.debts[steps.size]
    owed = pledges[debt.pledge].terms.effects_for(debt.people)
    changes = owed.filter(fact => not holds(now, fact))
    spec earlier = now
    carry_out(edit now, changes, steps.size)
    prove is_kept(owed, earlier, changes, now)
    steps.push(Step {
      pledge: debt.pledge,
      served: debt.people,
      grounds: debt.grounds,
      owed,
      changes,
    })

    moments = proof_only(moments + [now])
    if not changes.is_empty() { ledger.call_in(pledges, now) }
    due_at = proof_only(due_at + ledger.debts[due_at.size..].map(_ => steps.size))
  }

  // A pledge with no qualification can't have two steps, since both would serve the whole town, and
  // its steps never share a person. The prover needs one such person named, and anyone would do.
  prove every at, step in steps {
    if pledges[step.pledge].terms.qualification is none { step.served.has(:agnes) }
  } by {
    leaves_nobody_out(due_at[at], pledges[step.pledge].terms, step, moments)
  }

  Day { steps, dusk: now, moments, due_at }
}

pub fn Day.carried_out(self, position: Size) -> Bool { @steps.any(step => step.pledge == position) }

// How many different pledges the steps are of.
pub fn count_pledges(steps: [Step]) -> Size { Set.of(steps.map(step => step.pledge)).size }
