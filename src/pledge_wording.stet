// Puts a pledge into words, for the read-back and the paper.
part of pledge

fn Requirement.tense(self) -> Tense {
  if @needs_change { :happens } else { :stands }
}

// The subject is named once, since naming it again would let it be someone else.
pub fn Condition.text(self) -> Text {
  var parts = List<Text>()
  for at, required in @requirements {
    parts.push(
      if at == 0 {
        english.describe(required.facts, required.tense(), @extent)
      } else {
        english.without_subject(required.facts, required.tense())
      }
    )
  }

  parts.join(" and ")
}

// The promise, as in "anyone who has a goat will have a hat".
fn Terms.promise_text(self) -> Text {
  needed = @qualification else return english.describe(@effects, :promised)
  people = needed.people()
  asked = needed.requirements.map(part => english.without_subject(part.facts, part.tense()))

  // Each of them is promised the same.
  promised = @effects_for(people[..1]).map(fact => english.without_subject([fact], :promised))
  "{english.any_of(people)} who {asked.join(" and ")} {promised.join(" and ")}"
}

// The pledge as the town understands it.
pub fn Terms.text(self) -> Text {
  effects = @promise_text()
  if @conditions.is_empty() { return effects }
  "if {@conditions.map(condition => condition.text()).join(" and ")}, {effects}"
}

// The player counts pledges from 1.
pub fn number(position: Size) -> Int { position + 1 }

pub fn Pledge.quoted(self) -> Text { "\"{@words}\"" }

pub fn Pledge.testimony(self) -> Text {
  stops = @hearings.map(hearing => "{hearing.venue} by {english.full_names(hearing.hearers)}")
  "{@quoted()}, heard {english.join_clauses(stops)}."
}
