// The paper's account of the day: each pledge that took effect, what it changed and what set it
// off.
import ./day { Day, Step, count_pledges }
import ./english { capitalized, describe }
import ./page { Page }
import ./pledge { Pledge, number }
import ./town { Fact, Finding, Source }

const opening_minute = 9 * 60
const office_minutes = 8 * 60

// The day's steps are spread over office hours.
fn time_of(day: Day, step: Size) -> Text {
  minute = opening_minute + step * office_minutes / day.steps.size
  "{minute / 60}:{(minute % 60).zero_pad(2)}"
}

// Says what was true, and since when, as in "the pool opened at 9:00 (pledge 2)".
pub fn account_of(day: Day, findings: [Finding]) -> Text {
  var by_source = Map<Source, List<Fact>>()
  for finding in findings {
    by_source.get_or_insert(finding.source, []).push(finding.fact)
  }

  english.join_clauses(by_source.map((source, facts) => match source {
    :yesterday => "{describe(facts, :stood)} to begin with"
    :overnight => "{describe(facts, :happened)} overnight"
    :step(at) => {
      "{describe(facts, :happened)} at {time_of(day, at)} (pledge {number(day.steps[at].pledge)})"
    }
  }))
}

// Comment is free, but it mustn't report anything that no pledge brought about.
fn editorial(fact: Fact) -> Str? {
  match (fact.matter, fact.is_so) {
    (:open(:library), true) => "This paper would like to say that it had returned that book."
    (:open(:library), false) => "The librarians' statement, in full: \"Shh.\""
    (:open(:pool), true) => "Readers are reminded that nobody promised any water."
    (:open(:pub_house), false) => "Our editor is too upset to comment."
    (:open(:pub_house), true) => "Our reporter is looking into it, at length."
    (:open(:school), false) => "The mayor's ratings among the under-tens have never been higher."
    (:open(:market), false) => "Analysts blame market forces."
    (:open(:bridge), false) => "The mayor promises to cross it when we come to it."
    (:open(:museum), true) => "We recommend the spoon."
    (:open(:bakery), false) => "The opposition calls the policy half-baked."
    (:personal(_, :has(:goat)), true) => "The goats were not consulted."
    (:personal(_, :has(:goat)), false) => "The mayor denies looking for a scapegoat."
    (:personal(_, :has(:hat)), true) => "The town hall calls this a cap on spending."
    (:personal(_, :has(:bicycle)), true) => "The mayor denies any plan to backpedal."
    (:personal(_, :has(:tuba)), true) => "Lessons are not included."
    (:personal(_, :has(:tuba)), false) => "Our music critic awards five stars."
    (:personal(_, :has(:medal)), true) => "The citation reads \"For Voting\"."
    (:personal(_, :has(:cake)), true) => "Eating it too would need a separate pledge."
    (:personal(_, :does(:sing)), true) => "No key has been agreed."
    (:personal(_, :does(:dance)), true) => "The mayor calls it a step forward, and two to the side."
    (:personal(_, :does(:strike)), true) => "It is thought to be the first strike by appointment."
    (:personal(_, :does(:strike)), false) => "They can fit you in on Thursday week."
    else => none
  }
}

fn outcome(step: Step) -> Text {
  if not step.changes.is_empty() { return "{capitalized(describe(step.changes, :happened))}." }
  "No change was needed, since {describe(step.owed, :stood)}. The mayor took the credit."
}

pub fn report(edit page: Page, day: Day, pledges: [Pledge]) {
  page.heading("THE DAY AS IT HAPPENED")
  page.say("{capitalized(describe(town.overnight_news(), :happened))}.", "Night  ")

  var remarks_made = Set<Text>()
  for at, step in day.steps {
    made = pledges[step.pledge]
    var news = outcome(step)
    if step.changes.first() is some(fact)
        and editorial(fact) is some(remark)
        and not remarks_made.has(remark) {
      remarks_made.add(remark)
      news.add(" {remark}")
    }

    reason = if made.terms.qualification is not none {
      "It fell due for {english.first_names(step.served)} because {account_of(day, step.grounds)}."
    } else if step.grounds.is_empty() {
      "It had no strings attached."
    } else {
      "It fell due because {account_of(day, step.grounds)}."
    }

    page.gap()
    page.say(news, "{time_of(day, at).pad_start(5)}  ")
    page.say("Pledge {number(step.pledge)} was {made.quoted()}. {reason}", "       ")
  }
}

pub fn report_unmet(edit page: Page, day: Day, pledges: [Pledge]) {
  if count_pledges(day.steps) == pledges.size { return }
  page.heading("STILL WAITING")
  page.say("These never fell due, and are regarded at the town hall as the mayor's finest work.")
  for at, made in pledges {
    if not day.carried_out(at) { page.say(made.quoted(), "  Pledge {number(at)}: ") }
  }
}
