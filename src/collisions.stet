// Finds the pledges that collided, and reports them.
import ./day { Day }
import ./english { describe }
import ./page { Page }
import ./pledge { Pledge, number }
import ./town { Fact, Matter, holds }

// Each backer promised that these matters would be so, and each opponent that they wouldn't.
// Listing the sides, and not every pair, keeps the report short when many pledges say the same.
pub data Collision { matters: List<Matter>, backers: List<Size>, opponents: List<Size> }

// The pledge took effect, and that step owed this to somebody whom it served, or of a place.
spec fn was_owed(day: Day, at: Int, fact: Fact) -> Bool {
  opaque
  any step in day.steps { step.pledge == at and step.owed.has(fact) }
}

// The pledges that owed the fact.
fn promisers(day: Day, fact: Fact) -> List<Size> {
  claim every at in result { was_owed(day, at, fact) }
  claim every step in day.steps {
    if step.owed.has(fact) { result.has(step.pledge) }
  }

  day.steps.filter_map(step => if step.owed.has(fact) { some(step.pledge) } else { none })
}

fn collision_over(day: Day, matter: Matter) -> Collision? {
  backers = promisers(day, Fact { matter, is_so: true })
  opponents = promisers(day, Fact { matter, is_so: false })
  if backers.is_empty() or opponents.is_empty() { return none }
  Collision { matters: [matter], backers, opponents }
}

// The same pledges may reach different people in different orders.
fn is_same_side(one: [Size], other: [Size]) -> Bool {
  claim if result {
    every at: Size { one.has(at) == other.has(at) }
  }

  one.sorted() == other.sorted()
}

// Matters that divide the same pledges, such as each baker's goat, make one collision.
pub fn find(day: Day) -> List<Collision> {
  // Any two pledges that took effect and owed opposites are on the two sides of a collision.
  claim every matter in town.all_matters() {
    every one in day.steps {
      every other in day.steps {
        if one.owed.has(Fact { matter, is_so: true })
            and other.owed.has(Fact { matter, is_so: false }) {
          any collision in result {
            collision.matters.has(matter)
              and collision.backers.has(one.pledge)
              and collision.opponents.has(other.pledge)
          }
        }
      }
    }
  }

  // No collision is made up.
  claim every collision in result {
    collision.matters.size > 0
      and collision.backers.size > 0
      and collision.opponents.size > 0
      and every matter in collision.matters {
        (every at in collision.backers { was_owed(day, at, Fact { matter, is_so: true }) })
          and (every at in collision.opponents { was_owed(day, at, Fact { matter, is_so: false }) })
      }
  }

  var found = List<Collision>()
  for matter in town.all_matters() {
    next = collision_over(day, matter) else continue
    same = found.find_where(other => {
      is_same_side(other.backers, next.backers) and is_same_side(other.opponents, next.opponents)
    })

    if same is some(at) { found[at].matters.push(matter) } else { found.push(next) }
  }

  found
}

fn Collision.facts(self, is_so: Bool) -> List<Fact> {
  @matters.map(matter => Fact { matter, is_so })
}

fn report_side(edit page: Page, side: [Size], pledges: [Pledge]) {
  claim every at in side {
    at < pledges.size and Page.say(text: pledges[at].testimony()) called
  }

  for at in side { page.say(pledges[at].testimony(), "  Pledge {number(at)}: ") }
}

pub fn report(edit page: Page, day: Day, pledges: [Pledge]) {
  // Both sides of each collision are quoted.
  claim every collision in find(day) {
    every at in collision.backers + collision.opponents {
      at < pledges.size and Page.say(text: pledges[at].testimony()) called
    }
  }

  page.heading("PROMISES THAT COLLIDED")
  found = find(day)
  if found.is_empty() {
    page.say("None. Veteran observers are asking what the mayor is hiding.")
  }

  for at, collision in found {
    (ayes, noes) = (collision.facts(true), collision.facts(false))
    if at > 0 { page.gap() }
    page.say("The mayor's word is that {describe(ayes, :promised)}:")
    report_side(edit page, collision.backers, pledges)
    page.say("The mayor's other word is that {describe(noes, :promised)}:")
    report_side(edit page, collision.opponents, pledges)
    standing = (ayes + noes).filter(fact => holds(day.dusk, fact))
    page.say("Each side had its turn. At dusk, {describe(standing, :stood)}.")
  }
}
