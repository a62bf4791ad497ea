// Follows the day's steps back through their causes, to find its longest chain and its circles.
import ./day { Day, Step }
import ./town { Fact }

// Each step set off the next, and the last one owed a fact that set off the first.
pub data Circle { steps: List<Size>, link: Fact }

fn causes(step: Step) -> List<Size> {
  step.grounds.filter_map(ground => if ground.source is :step(at) { some(at) } else { none })
}

// The longest run of steps that each changed something and set off the next. Ties go to the first.
pub fn longest(day: Day) -> List<Size> {
  var lengths = List<Int>(), previous = List<Size?>()
  for step in day.steps {
    cause = causes(step).max_by(at => lengths[at])
    length_before = if cause is some(at) { lengths[at] } else { 0 }
    lengths.push(if step.changes.is_empty() { 0 } else { length_before + 1 })
    previous.push(cause)
  }

  most = lengths.max() else 0
  var chain = List<Size>(), next = if most == 0 { none } else { lengths.find(most) }
  while next is some(at) {
    chain.push(at)
    next = previous[at]
  }

  chain.reversed()
}

// Searches back from the step, nearest causes first, so that the circle is a shortest one.
fn circle_closed_by(day: Day, last: Size) -> Circle? {
  var paths = Deque<List<Size>>(), seen = Set<Size>()
  paths.push_back([last])
  while paths.pop_front() is some(path) {
    first = day.steps[path[0]]
    if first.grounds.first_where(ground => day.steps[last].owed.has(ground.fact)) is some(ground) {
      return Circle { steps: path, link: ground.fact }
    }

    for cause in causes(first) {
      if seen.has(cause) { continue }
      seen.add(cause)
      paths.push_back([cause] + path)
    }
  }

  none
}

pub fn circles(day: Day) -> List<Circle> {
  var found = List<Circle>()
  for at in 0..day.steps.size {
    if circle_closed_by(day, at) is some(circle) { found.push(circle) }
  }

  found
}
