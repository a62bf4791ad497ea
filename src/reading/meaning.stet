// Turns what the grammar has read into conditions and effects. A line is refused here if its words
// are in order but make no sense together.
import ../english { Extent }
import ../pledge { Condition, Requirement, Terms }
import ../town { Attribute, Fact, Person, Place, personal_facts, place_fact }
import ./muddle { Muddle }
import ./vocabulary { Token }

// Who a clause is about. It's negative in "nobody" and "no baker".
pub data Subject {
  people: List<Person>,
  extent: Extent = :all,
  is_negative: Bool = false,
  quantifier: Token? = none,   // the "every", "any" or "no" before a trade
  is_qualified: Bool = false,  // whether it's only those of them who qualify
}

// A thing or a deed in a list. It has a "no" in "gets no goat".
pub data Mention { attribute: Attribute, has_no: Bool }

// What a clause says of its subjects. It's negative in "won't get a goat", and a loss in "loses a
// goat".
pub data Predicate { mentions: List<Mention>, is_negative: Bool, is_loss: Bool, is_change: Bool }

// What has been read of a line. Promises have the shape of conditions, since the same grammar reads
// both.
pub data Draft {
  conditions: List<Condition> = [],
  promised: List<Condition> = [],
  qualification: Condition? = none,
  for_qualified: List<Fact> = [],  // what's promised to whoever qualifies, and to nobody else
}

// The listener is the person that "you" means.
pub fn subject(quantifier: Token?, head: Token, listener: Person) -> Subject {
  match (quantifier, head) {
    (:every_word, :trade(trade) | :trades(trade)) | (none, :trades(trade)) => {
      Subject { people: trade.members(), quantifier }
    }
    (:any_word, :trade(trade) | :trades(trade)) | (none, :trade(trade)) => {
      Subject { people: trade.members(), extent: :any_one, quantifier }
    }
    (:no, :trade(trade) | :trades(trade)) => {
      Subject { people: trade.members(), is_negative: true, quantifier }
    }
    (none, :everyone) => Subject { people: Person.all }
    (none, :anyone) => Subject { people: Person.all, extent: :any_one }
    (none, :nobody) => Subject { people: Person.all, is_negative: true }
    (none, :person(person)) => Subject { people: [person] }
    (none, :you) => Subject { people: [listener] }

    // Who "they" could be is settled once all the conditions have been read.
    (none, :they) => Subject { people: Person.all, is_qualified: true }
    else => fail Muddle.no_subject
  }
}

pub fn without(subjects: [Subject], exceptions: [Subject]) -> List<Subject> {
  if subjects.any(one => one.is_negative) or exceptions.any(one => one.is_negative) {
    fail Muddle.double_negative
  }

  if exceptions.any(one => one.extent is :any_one) { fail Muddle.vague_recipient }
  if (subjects + exceptions).any(one => one.is_qualified) { fail Muddle.shared_qualification }

  // The farmers of "every baker but Agnes and the farmers" may be meant to join in.
  included = subjects.flat_map(one => one.people)
  if exceptions[1..].any(one => not one.people.any(person => included.has(person))) {
    fail Muddle.stray_exception
  }

  excepted = exceptions.flat_map(one => one.people)
  rest = subjects.map(one => Subject {
    ..one,
    people: one.people.filter(person => not excepted.has(person)),
  })

  if rest.any(one => one.people.is_empty()) { fail Muddle.no_subject }
  rest
}

// A condition is judged at one moment, and no moment shows that a change doesn't happen.
pub fn needs_change(is_change: Bool, is_denied: Bool, is_in_condition: Bool) -> Bool {
  if is_in_condition and is_change and is_denied { fail Muddle.denied_change }
  is_change and not is_denied
}

fn requirements(said: Predicate, about: Subject, is_in_condition: Bool) -> List<Requirement> {
  var found = List<Requirement>()
  for mention in said.mentions {
    denials = [about.is_negative, said.is_negative, mention.has_no].count(is_so => is_so)

    // "Nobody loses a goat" mustn't turn into a goat for everyone.
    if denials > 1 or (denials == 1 and said.is_loss) { fail Muddle.double_negative }
    found.push(Requirement {
      facts: personal_facts(about.people, mention.attribute, denials == 0 and not said.is_loss),
      needs_change: needs_change(
        said.is_change,
        is_denied: denials == 1,
        is_in_condition: is_in_condition,
      ),
    })
  }

  found
}

// All that's said of an "any baker" makes one condition, so that it's about one baker. What's
// promised to whoever qualifies is set aside in the draft, and isn't returned.
pub fn Draft.statements(
  edit self,
  subjects: [Subject],
  predicates: [Predicate],
  is_in_condition: Bool,
) -> List<Condition> {
  var found = List<Condition>()
  for at, said in predicates {
    for one in subjects {
      if one.extent is :all {
        for required in requirements(said, one, is_in_condition) {
          if one.is_qualified {
            @for_qualified.extend(required.facts)
          } else {
            found.push(Condition { requirements: [required], extent: :all })
          }
        }
      } else if at == 0 {
        parts = predicates.flat_map(predicate => requirements(predicate, one, is_in_condition))
        found.push(Condition { requirements: parts, extent: :any_one })
      }
    }
  }

  found
}

pub fn place_statements(places: [Place], is_open: Bool, is_change: Bool) -> List<Condition> {
  places.map(place => Condition([place_fact(place, is_open)], :all, is_change))
}

// "They" is whoever meets the one condition on "any". If something is promised to them, that
// condition becomes the qualification.
pub fn Draft.settle_they(edit self) {
  if @conditions.count(one => one.extent is :any_one) > 1 { fail Muddle.unclear_they }
  at = @conditions.find_where(one => one.extent is :any_one) else fail Muddle.unclear_they
  if @qualification is not none { fail Muddle.two_qualifications }
  if not @for_qualified.is_empty() { @qualification = @conditions.remove(at) }
}

fn effects_of(promised: [Condition]) -> List<Fact> {
  claim if succeeds {
    every fact in result { not result.has(fact.opposite()) }
  }

  var effects = List<Fact>()
  for statement in promised {
    if statement.extent is :any_one { fail Muddle.vague_recipient }
    for fact in statement.requirements.flat_map(part => part.facts) {
      if effects.has(fact.opposite()) { fail Muddle.self_contradiction(fact) }
      _ = effects.push_unique(fact)
    }
  }

  effects
}

pub fn Draft.into_terms(take self) -> Terms {
  claim if succeeds { result.can_be_kept() }

  Draft { conditions, promised, qualification, for_qualified } = take self
  needed = qualification else return Terms { conditions, effects: effects_of(promised) }
  if not promised.is_empty() { fail Muddle.shared_qualification }
  people = needed.people()
  facts = for_qualified.filter(fact => fact.is_about_one_of(people))
  effects = effects_of([Condition(facts, :all, needs_change: false)])
  Terms { conditions, effects, qualification: needed }
}
