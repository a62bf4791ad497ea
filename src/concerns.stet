// What a voter makes of the pledges that they've heard.
import ./pledge { Condition, Pledge, Requirement }
import ./town { Fact, Person, Thing, holds }
import ./wishes { Wish }

pub type Concern =
  | contradiction(earlier: Pledge, later: Pledge, disputed: List<Fact>)
  | circle(earlier: Pledge, later: Pledge)
  | threat(Pledge, Wish)
  | chain(cause: Pledge, follower: Pledge)
  | unqualified(Pledge, lacking: List<Fact>)
  | big_if(Pledge, Requirement)
  | envy(Pledge, Thing)
  | what_then(Pledge)

fn helps_to_meet(made: Pledge, required: Requirement) -> Bool {
  required.facts.any(fact => made.terms.effects.has(fact))
}

fn helps_with(made: Pledge, condition: Condition) -> Bool {
  condition.requirements.any(required => helps_to_meet(made, required))
}

fn feeds(cause: Pledge, follower: Pledge) -> Bool {
  follower.terms.any_condition(condition => helps_with(cause, condition))
}

fn between(earlier: Pledge, later: Pledge) -> Concern? {
  disputed = earlier.terms.effects.filter(fact => later.terms.effects.has(fact.opposite()))
  if not disputed.is_empty() { return :contradiction(earlier, later, disputed) }
  match (feeds(earlier, later), feeds(later, earlier)) {
    (true, true) => :circle(earlier, later)
    (true, false) => :chain(earlier, later)
    (false, true) => :chain(later, earlier)
    (false, false) => none
  }
}

// A requirement that isn't met at dawn, and that no pledge they've heard would help to meet.
fn far_fetched_requirement(made: Pledge, heard: [Pledge]) -> Requirement? {
  dawn = town.dawn()
  for condition in made.terms.all_conditions() {
    for required in condition.requirements {
      is_met = Condition { requirements: [required], extent: condition.extent }.is_met(dawn)
      is_possible = required.facts.any(fact => not holds(dawn, fact))
      is_promised = heard.any(other => helps_to_meet(other, required))
      if not is_met and is_possible and not is_promised { return required }
    }
  }

  none
}

// What the voter would need to qualify, and neither has at dawn nor has heard promised.
fn lacking_facts(person: Person, made: Pledge, heard: [Pledge]) -> List<Fact> {
  needed = made.terms.qualification else return []
  dawn = town.dawn()
  needed.requirements.flat_map(required => required.facts).filter(fact => {
    fact.person() == person
      and not holds(dawn, fact)
      and not heard.any(other => other.terms.effects.has(fact))
  })
}

// Something that the pledge gives to someone else, and that the voter neither has nor was promised.
fn coveted_thing(person: Person, made: Pledge, heard: [Pledge]) -> Thing? {
  for fact in made.terms.effects {
    Fact { matter: :personal(_, :has(thing)), is_so: true } = fact else continue
    own = Fact { matter: :personal(person, :has(thing)), is_so: true }
    if not holds(town.dawn(), own) and not heard.any(other => other.terms.effects.has(own)) {
      return thing
    }
  }

  none
}

// Every pledge that the concern is about is one of these.
spec fn Concern.is_among(self, heard: [Pledge]) -> Bool {
  match self {
    :contradiction(one, other, _) | :circle(one, other) | :chain(one, other) => {
      heard.has(one) and heard.has(other)
    }
    :threat(made, _)
      | :unqualified(made, _)
      | :big_if(made, _)
      | :envy(made, _)
      | :what_then(made) => heard.has(made)
  }
}

// Lists what's troubling about the pledges from `first_new` on, alone or beside an earlier one.
pub fn find(person: Person, heard: [Pledge], first_new: Size) -> List<Concern> {
  claim every concern in result { concern.is_among(heard) }

  // Nobody is accused of a contradiction that they didn't utter.
  claim every concern in result {
    if concern is :contradiction(earlier, later, disputed) {
      disputed.size > 0 and every fact in disputed {
        earlier.terms.effects.has(fact) and later.terms.effects.has(fact.opposite())
      }
    }
  }

  var found = List<Concern>()
  for at in reverse first_new..heard.size {
    invariant every concern in found { concern.is_among(heard) }

    made = heard[at]
    for earlier in heard[..at] {
      if between(earlier, made) is some(concern) { found.push(concern) }
    }

    for wish in wishes.of(person) {
      if wish.facts.any(fact => made.terms.effects.has(fact.opposite())) {
        found.push(:threat(made, wish))
      }
    }

    lacking = lacking_facts(person, made, heard)
    if not lacking.is_empty() { found.push(:unqualified(made, lacking)) }
    if far_fetched_requirement(made, heard) is some(required) {
      found.push(:big_if(made, required))
    }

    if coveted_thing(person, made, heard) is some(thing) { found.push(:envy(made, thing)) }
    found.push(:what_then(made))
  }

  found.sorted_by(concern => Int(concern.kind()))
}

// The most pointed come first.
pub type Kind = contradiction | circle | threat | unqualified | big_if | chain | envy | what_then

pub fn Concern.kind(self) -> Kind {
  match self {
    :contradiction(..) => :contradiction
    :circle(..) => :circle
    :threat(..) => :threat
    :chain(..) => :chain
    :unqualified(..) => :unqualified
    :big_if(..) => :big_if
    :envy(..) => :envy
    :what_then(..) => :what_then
  }
}
