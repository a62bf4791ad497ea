// Generated pledges about so few matters that they often set each other off and collide.
import ./english { Extent }
import ./page { Page }
import ./pledge { Condition, Hearing, Pledge, Requirement, Terms }
import ./reading/parse
import ./town { Fact, Person, personal_facts, place_fact }

pub type Subject = library | pool | agnes_goat | bakers_goats | all_goats | barnaby_hat

pub data Trigger {
  subject: Subject,
  is_so: Bool,
  extent: Extent,
  needs_change: Bool,
  also_hat: Bool?,
}

// Three different people in any order. Each is a position among those who are left.
pub data Crowd { first: u8, second: u8, third: u8 }

pub fn Crowd.people(self) -> List<Person> {
  var left = copy Person.all[..], chosen = List<Person>()
  for at in [@first, @second, @third] { chosen.push(left.remove(Int(at) % left.size)) }
  chosen
}

// The names as the paper should spell them, written without the code that it uses.
pub fn spelled_out(crowd: [Person]) -> Text {
  names = crowd.map(person => "{person.first_name} {person.surname}")
  match names[..] {
    [only] => only
    [first, second] => "{first} and {second}"
    [first, second, third] => "{first}, {second} and {third}"
    else => panic("one to three voters first hear a pledge at a stop")
  }
}

pub type Group = bakers | farmers | whole_town

// Having a goat or a hat, or not.
pub data Possession { is_hat: Bool, is_so: Bool }

// Makes the sample a pledge to whoever qualifies, and takes the place of its effects.
pub data Qualifier {
  group: Group,
  needed: Possession,
  needs_change: Bool,
  also_needed: Possession?,
  promised: Possession,
  also_other_thing: Bool?,
}

pub data Sample {
  first_trigger: Trigger?,
  second_trigger: Trigger?,
  subject: Subject,
  is_so: Bool,
  also_pub: Bool?,
  crowd: Crowd,
  qualifier: Qualifier?,
}

fn facts(subject: Subject, is_so: Bool) -> List<Fact> {
  match subject {
    :library => [place_fact(:library, is_so)]
    :pool => [place_fact(:pool, is_so)]
    :agnes_goat => personal_facts([:agnes], :has(:goat), is_so)
    :bakers_goats => personal_facts([:agnes, :barnaby], :has(:goat), is_so)
    :barnaby_hat => personal_facts([:barnaby], :has(:hat), is_so)
    :all_goats => personal_facts(Person.all, :has(:goat), is_so)
  }
}

fn Trigger.condition(self) -> Condition {
  first = facts(@subject, @is_so)
  people = first.filter_map(fact => fact.person())
  var condition = Condition(first, @extent, @needs_change)
  if @extent is :any_one and people.size > 1 and @also_hat is some(has_hat) {
    hats = personal_facts(people, :has(:hat), has_hat)
    condition.requirements.push(Requirement { facts: hats, needs_change: false })
  }

  condition
}

fn Qualifier.facts(self, possession: Possession) -> List<Fact> {
  people: List<Person> = match @group {
    :bakers => [:agnes, :barnaby]
    :farmers => [:cora, :dennis]
    :whole_town => Person.all
  }

  personal_facts(people, :has(if possession.is_hat { :hat } else { :goat }), possession.is_so)
}

fn Qualifier.terms(self, conditions: [Condition]) -> Terms {
  var qualification = Condition(@facts(@needed), :any_one, @needs_change)
  if @also_needed is some(second) {
    qualification.requirements.push(Requirement { facts: @facts(second), needs_change: false })
  }

  var effects = @facts(@promised)
  if @also_other_thing is some(is_so) {
    effects.append(@facts(Possession { is_hat: not @promised.is_hat, is_so }))
  }

  Terms { conditions, effects, qualification }
}

pub fn Sample.terms(self) -> Terms {
  var conditions = List<Condition>(), effects = facts(@subject, @is_so)
  for maybe in [@first_trigger, @second_trigger] {
    trigger = maybe else continue
    conditions.push(trigger.condition())
  }

  if @qualifier is some(qualifier) { return qualifier.terms(conditions) }
  if @also_pub is some(is_open) { effects.push(place_fact(:pub_house, is_open)) }
  Terms { conditions, effects }
}

// Each pledge has a venue and words of its own, which are short enough to stay on one line.
pub fn pledges_of(samples: [Sample]) -> List<Pledge> {
  List.filled_by(samples.size, at => Pledge {
    words: "sample-{at}",
    terms: samples[at].terms(),
    hearings: [Hearing { venue: "at stop {at}", hearers: samples[at].crowd.people() }],
  })
}

// Pledges as a player would type them, each heard by the next person in the town.
pub fn typed(lines: [Str]) -> List<Pledge> {
  List.filled_by(lines.size, at => {
    hearer = Person.all[at % Person.all.size]
    terms = parse.terms(lines[at], hearer) catch _ { panic("a test's pledge can be parsed") }
    Pledge {
      words: lines[at],
      terms,
      hearings: [Hearing { venue: "in a test", hearers: [hearer] }],
    }
  })
}

// Each way to write the items as a list.
pub fn lists_of(items: [Str]) -> List<Text> {
  (most, last) = (items[..items.size - 1].join(", "), items[items.size - 1])
  if items.size < 3 { return [items.join(" and ")] }
  [items.join(" and "), "{most} and {last}", "{most}, and {last}"]
}

// The page as running text, so that a test needn't know where lines break.
pub fn prose(page: Page) -> Text { page.lines.join(" ").words().list().join(" ") }
