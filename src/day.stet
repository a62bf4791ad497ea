// The first day in office, on which the pledges set each other off.
import ./pledge { Pledge, Terms }
import ./town { Fact, Finding, holds, is_consistent }

// One pledge taking effect.
pub data Step {
  pledge: Size,
  grounds: List<Finding>,  // what met its conditions, at the moment that it fell due
  changes: List<Fact>,     // what it promised that wasn't so already
}

pub data Day {
  steps: List<Step>,
  dusk: List<Finding>,
  moments: ProofOnly<List<List<Finding>>>,  // the town at dawn, and after each step
  due_at: ProofOnly<List<Size>>,  // for each step, the moment at which its pledge fell due
}

// A pledge that has fallen due. It's owed from then on, even if its grounds are undone before its
// turn.
data Debt { pledge: Size, grounds: List<Finding> }

// The debts in the order that they arose, and for each pledge, whether it's among them.
type Ledger { debts: List<Debt>, is_listed: List<Bool> }
  claim every debt in @debts { debt.pledge < @is_listed.size and @is_listed[debt.pledge] }
  claim every at, is_listed in @is_listed {
    if is_listed {
      any debt in @debts { debt.pledge == at }
    }
  }
  claim every j in 0..@debts.size {
    every i in 0..j { @debts[i].pledge != @debts[j].pledge }
  }
  claim @debts.size == @is_listed.count(is_listed => is_listed)

// The finding is a starting fact, or one of the first `count` steps brought it about.
spec fn is_founded(finding: Finding, dawn: [Finding], steps: [Step], count: Int) -> Bool {
  dawn.has(finding)
    or (finding.source is :step(at)
      and at < count
      and at < steps.size
      and steps[at].changes.has(finding.fact))
}

// The step's changes replace their opposites, and all else stays as it was.
spec fn leads_to(earlier: [Finding], changes: [Fact], step: Int, later: [Finding]) -> Bool {
  (every fact in changes {
    any finding in later { finding.fact == fact }
  })
    and (every finding in earlier {
      if not changes.has(finding.fact.opposite()) { later.has(finding) }
    })
    and (every finding in later {
      (earlier.has(finding) and not changes.has(finding.fact.opposite()))
        or (finding.source is :step(at) and at == step and changes.has(finding.fact))
    })
}

// All that was promised is true afterward, and nothing that was so already is called a change.
spec fn is_kept(terms: Terms, earlier: [Finding], changes: [Fact], later: [Finding]) -> Bool {
  (every fact in terms.effects {
    any finding in later { finding.fact == fact }
  }) and (every finding in earlier { not changes.has(finding.fact) })
}

// This is the first moment at which the conditions were true. All the grounds were true then, and
// none is beside the point.
spec fn fell_due_at(
  moment: Int,
  terms: Terms,
  grounds: [Finding],
  moments: [List<Finding>],
) -> Bool {
  0 <= moment < moments.size
    and terms.has_come_true(moments[moment])
    and (every earlier in 0..moment { not terms.has_come_true(moments[earlier]) })
    and (every ground in grounds { moments[moment].has(ground) })
    and terms.is_explained_by(grounds, moments[moment])
}

// Adds a debt for each pledge that has just fallen due, in the order that they were made.
fn Ledger.call_in(edit self, pledges: [Pledge], now: [Finding]) {
  proved require @is_listed.size == pledges.size
  claim @is_listed.size == pledges.size
  claim @debts.size >= old @debts.size
  claim every i in 0..old @debts.size { @debts[i] == (old @debts)[i] }
  claim every i in (old @debts.size)..@debts.size {
    pledges[@debts[i].pledge].terms.has_come_true(@debts[i].grounds)
      and pledges[@debts[i].pledge].terms.is_explained_by(@debts[i].grounds, now)
      and every ground in @debts[i].grounds { now.has(ground) }
  }

  claim every i in (old @debts.size)..@debts.size {
    pledges[@debts[i].pledge].terms.has_come_true(now) and not (old @is_listed)[@debts[i].pledge]
  }

  claim every i in (old @debts.size + 1)..@debts.size { @debts[i - 1].pledge < @debts[i].pledge }

  claim every at, made in pledges {
    if made.terms.has_come_true(now) or (old @is_listed)[at] { @is_listed[at] }
  }

  for at, made in pledges {
    if @is_listed[at] or not made.terms.is_due(now) { continue }
    @debts.push(Debt { pledge: at, grounds: made.terms.grounds(now) })
    @is_listed[at] = true
  }
}

fn carry_out(edit now: List<Finding>, changes: [Fact], step: Size) {
  claim leads_to(old now, changes, step, now)
  claim if changes.is_empty() { now == old now }

  now.retain(finding => not changes.has(finding.fact.opposite()))
  for fact in changes { now.push(Finding { fact, source: :step(step) }) }
}

// Carries out the pledges one at a time, in the order that they fall due, until nothing more
// follows.
pub fn live_through(dawn: [Finding], pledges: [Pledge]) -> Day {
  proved require is_consistent(dawn)
  proved require every made in pledges { made.terms.can_be_kept() }

  // The moments run from dawn to dusk, and only the recorded changes come between them.
  claim result.moments.size == result.steps.size + 1
  claim result.moments[0] == dawn and result.moments[result.steps.size] == result.dusk
  claim every at, step in result.steps {
    leads_to(result.moments[at], step.changes, at, result.moments[at + 1])
  }

  // Each consequence was promised by a pledge that was made.
  claim every step in result.steps {
    step.pledge < pledges.size
      and every fact in step.changes { pledges[step.pledge].terms.effects.has(fact) }
  }

  // Each step keeps the whole of its pledge.
  claim every at, step in result.steps {
    is_kept(pledges[step.pledge].terms, result.moments[at], step.changes, result.moments[at + 1])
  }

  // However the pledges collide, the pub is never both open and closed.
  claim every moment in result.moments { is_consistent(moment) }

  // That pledge's conditions were met by starting facts, and by consequences that came before it.
  claim every step in result.steps { pledges[step.pledge].terms.has_come_true(step.grounds) }
  claim every at, step in result.steps {
    every ground in step.grounds { is_founded(ground, dawn, result.steps, at) }
  }

  // Those grounds were all true at one moment, before the step.
  claim result.due_at.size == result.steps.size
  claim every at, step in result.steps {
    result.due_at[at] <= at
      and fell_due_at(result.due_at[at], pledges[step.pledge].terms, step.grounds, result.moments)
  }

  // Pledges go in the order that they fell due, and ties in the order that they were made.
  claim every at in 1..result.steps.size {
    result.due_at[at - 1] < result.due_at[at]
      or (result.due_at[at - 1] == result.due_at[at]
        and result.steps[at - 1].pledge < result.steps[at].pledge)
  }

  // Nothing is true at dusk for any other reason.
  claim every finding in result.dusk { is_founded(finding, dawn, result.steps, result.steps.size) }

  // No pledge takes effect twice, and the day ends.
  claim every j in 0..result.steps.size {
    every i in 0..j { result.steps[i].pledge != result.steps[j].pledge }
  }

  claim terminates

  // It doesn't end early: a pledge takes effect if its conditions came true, however briefly.
  claim every moment in result.moments {
    every at, made in pledges {
      if made.terms.has_come_true(moment) {
        any step in result.steps { step.pledge == at }
      }
    }
  }

  var now = copy dawn, steps = List<Step>()
  var moments: ProofOnly<List<List<Finding>>> = proof_only([now])
  var ledger = Ledger { debts: [], is_listed: List.filled(pledges.size, false) }
  ledger.call_in(pledges, now)
  var due_at: ProofOnly<List<Size>> = proof_only(ledger.debts.map(_ => steps.size))
  while steps.size < ledger.debts.size {
    invariant every at, step in steps {
      step.pledge == ledger.debts[at].pledge and step.grounds == ledger.debts[at].grounds
    }

    invariant every at, owed in ledger.debts {
      every ground in owed.grounds { is_founded(ground, dawn, steps, at) }
    }

    invariant every owed in ledger.debts { pledges[owed.pledge].terms.has_come_true(owed.grounds) }
    invariant every finding in now { is_founded(finding, dawn, steps, steps.size) }
    invariant moments.size == steps.size + 1 and moments[0] == dawn and moments[steps.size] == now
    invariant every moment in moments {
      every at, made in pledges {
        if made.terms.has_come_true(moment) { ledger.is_listed[at] }
      }
    }

    invariant every at, step in steps {
      is_kept(pledges[step.pledge].terms, moments[at], step.changes, moments[at + 1])
    }

    invariant due_at.size == ledger.debts.size
    invariant every at, owed in ledger.debts {
      due_at[at] <= at
        and fell_due_at(due_at[at], pledges[owed.pledge].terms, owed.grounds, moments)
    }

    invariant every at in 1..due_at.size {
      due_at[at - 1] < due_at[at]
        or (due_at[at - 1] == due_at[at] and ledger.debts[at - 1].pledge < ledger.debts[at].pledge)
    }

    decreases pledges.size - steps.size

    debt = ledger.debts[steps.size]
    changes = pledges[debt.pledge].terms.effects.filter(fact => not holds(now, fact))
    carry_out(edit now, changes, steps.size)
    steps.push(Step { pledge: debt.pledge, grounds: debt.grounds, changes })
    moments = proof_only(moments + [now])
    if not changes.is_empty() { ledger.call_in(pledges, now) }
    due_at = proof_only(due_at + ledger.debts[due_at.size..].map(_ => steps.size))
  }

  Day { steps, dusk: now, moments, due_at }
}

pub fn Day.carried_out(self, position: Size) -> Bool { @steps.any(step => step.pledge == position) }
