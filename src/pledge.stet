// What a pledge is, and when its conditions are met.
import ./english { Extent }
import ./town { Fact, Finding, Person, holds }

// "Every baker gets a goat" needs all of two facts, and a change. "Any baker has a goat" needs one,
// however long it has been true.
pub data Condition { facts: List<Fact>, extent: Extent, needs_change: Bool }

// A pledge with no conditions is due at once.
pub data Terms { conditions: List<Condition>, effects: List<Fact> }

pub data Pledge { words: Text, terms: Terms, venue: Text, hearers: List<Person> }

pub fn Condition.is_met(self, findings: [Finding]) -> Bool {
  has_witness = findings.any(finding => {
    @facts.has(finding.fact) and not (@needs_change and finding.source is :yesterday)
  })

  has_witness and (@extent is :any_one or @facts.all(fact => holds(findings, fact)))
}

pub fn Terms.is_due(self, findings: [Finding]) -> Bool {
  @conditions.all(condition => condition.is_met(findings))
}

// Whether the finding helps to meet a condition.
fn Terms.rests_on(self, finding: Finding) -> Bool {
  @conditions.any(condition => {
    is_stale = condition.needs_change and finding.source is :yesterday
    condition.facts.has(finding.fact) and not (is_stale and condition.extent is :any_one)
  })
}

// Whether the condition waits for a change to something that has been so all along.
pub fn Condition.is_old_news(self, findings: [Finding]) -> Bool {
  @facts.all(fact => holds(findings, fact)) and not @is_met(findings)
}

// The findings that make the pledge due.
pub fn Terms.grounds(self, findings: [Finding]) -> List<Finding> {
  claim every ground in result { findings.has(ground) }
  claim if @is_due(findings) { @is_due(result) }

  findings.filter(finding => @rests_on(finding))
}

pub fn Condition.text(self) -> Text {
  english.describe(@facts, if @needs_change { :happens } else { :stands }, @extent)
}

// The pledge as the town understands it.
pub fn Terms.text(self) -> Text {
  effects = english.describe(@effects, :promised)
  if @conditions.is_empty() { return effects }
  "if {@conditions.map(condition => condition.text()).join(" and ")}, {effects}"
}

// The player counts pledges from 1.
pub fn number(position: Size) -> Int { position + 1 }

pub fn Pledge.quoted(self) -> Text { "\"{@words}\"" }

pub fn Pledge.testimony(self) -> Text {
  "{@quoted()}, heard {@venue} by {english.full_names(@hearers)}."
}
