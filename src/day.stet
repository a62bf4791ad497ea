// The first day in office, on which the pledges set each other off.
import ./pledge { Pledge }
import ./town { Fact, Finding, holds }

// One pledge taking effect.
pub data Step {
  pledge: Size,
  grounds: List<Finding>,  // what met its conditions, at the moment that it fell due
  changes: List<Fact>,     // what it promised that wasn't so already
}

pub data Day { steps: List<Step>, dusk: List<Finding> }

// A pledge that has fallen due. It's owed from then on, even if its grounds are undone before its
// turn.
data Debt { pledge: Size, grounds: List<Finding> }

// The debts in the order that they arose, and for each pledge, whether it's among them.
type Ledger { debts: List<Debt>, is_listed: List<Bool> }

// Adds a debt for each pledge that has just fallen due, in the order that they were made.
fn Ledger.call_in(edit self, pledges: [Pledge], now: [Finding]) {
  for at, made in pledges {
    if @is_listed[at] or not made.terms.is_due(now) { continue }
    @debts.push(Debt { pledge: at, grounds: now.filter(finding => made.terms.rests_on(finding)) })
    @is_listed[at] = true
  }
}

fn carry_out(edit now: List<Finding>, changes: [Fact], step: Size) {
  now.retain(finding => not changes.has(finding.fact.opposite()))
  for fact in changes { now.push(Finding { fact, source: :step(step) }) }
}

// Carries out the pledges one at a time, in the order that they fall due, until nothing more
// follows.
pub fn live_through(dawn: [Finding], pledges: [Pledge]) -> Day {
  var now = copy dawn, steps = List<Step>()
  var ledger = Ledger { debts: [], is_listed: List.filled(pledges.size, false) }
  ledger.call_in(pledges, now)
  while steps.size < ledger.debts.size {
    debt = ledger.debts[steps.size]
    changes = pledges[debt.pledge].terms.effects.filter(fact => not holds(now, fact))
    carry_out(edit now, changes, steps.size)
    steps.push(Step { pledge: debt.pledge, grounds: debt.grounds, changes })
    if not changes.is_empty() { ledger.call_in(pledges, now) }
  }

  Day { steps, dusk: now }
}

pub fn Day.carried_out(self, position: Size) -> Bool { @steps.any(step => step.pledge == position) }
