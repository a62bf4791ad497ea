// Generated pledges about so few matters that they often set each other off and collide.
import ./english { Extent }
import ./page { Page }
import ./parse
import ./pledge { Condition, Pledge, Requirement, Terms }
import ./town { Fact, Person, personal_facts, place_fact }

pub type Subject = library | pool | agnes_goat | bakers_goats | all_goats | barnaby_hat

pub data Trigger {
  subject: Subject,
  is_so: Bool,
  extent: Extent,
  needs_change: Bool,
  also_hat: Bool?,
}

pub data Sample {
  first_trigger: Trigger?,
  second_trigger: Trigger?,
  subject: Subject,
  is_so: Bool,
  also_pub: Bool?,
  hearer: Person,
}

fn facts(subject: Subject, is_so: Bool) -> List<Fact> {
  match subject {
    :library => [place_fact(:library, is_so)]
    :pool => [place_fact(:pool, is_so)]
    :agnes_goat => personal_facts([:agnes], :has(:goat), is_so)
    :bakers_goats => personal_facts([:agnes, :barnaby], :has(:goat), is_so)
    :barnaby_hat => personal_facts([:barnaby], :has(:hat), is_so)
    :all_goats => personal_facts(Person.all, :has(:goat), is_so)
  }
}

fn Trigger.condition(self) -> Condition {
  first = facts(@subject, @is_so)
  people = first.filter_map(fact => fact.person())
  var condition = Condition(first, @extent, @needs_change)
  if @extent is :any_one and people.size > 1 and @also_hat is some(has_hat) {
    hats = personal_facts(people, :has(:hat), has_hat)
    condition.requirements.push(Requirement { facts: hats, needs_change: false })
  }

  condition
}

pub fn Sample.terms(self) -> Terms {
  var conditions = List<Condition>(), effects = facts(@subject, @is_so)
  for maybe in [@first_trigger, @second_trigger] {
    trigger = maybe else continue
    conditions.push(trigger.condition())
  }

  if @also_pub is some(is_open) { effects.push(place_fact(:pub_house, is_open)) }
  Terms { conditions, effects }
}

// Each pledge has words of its own, which are short enough to stay on one line.
pub fn pledges_of(samples: [Sample]) -> List<Pledge> {
  List.filled_by(samples.size, at => Pledge {
    words: "sample-{at}",
    terms: samples[at].terms(),
    venue: "in a test",
    hearers: [samples[at].hearer],
  })
}

// Pledges as a player would type them, each heard by the next person in the town.
pub fn typed(lines: [Str]) -> List<Pledge> {
  List.filled_by(lines.size, at => {
    hearer = Person.all[at % Person.all.size]
    terms = parse.terms(lines[at], hearer) catch _ { panic("a test's pledge can be parsed") }
    Pledge { words: lines[at], terms, venue: "in a test", hearers: [hearer] }
  })
}

// The page as running text, so that a test needn't know where lines break.
pub fn prose(page: Page) -> Text { page.lines.join(" ").words().list().join(" ") }
