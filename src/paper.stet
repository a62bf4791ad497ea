// The evening edition of the local paper.
import ./chains
import ./collisions
import ./day { Day, count_pledges }
import ./diary
import ./english { capitalized, describe }
import ./opinion
import ./page { Page }
import ./pledge { Pledge, number }

fn headline(day: Day, chain: [Size]) -> Text {
  last = chain.last() else return "New mayor changes nothing; town relieved"
  news = describe(day.steps[last].changes, :happens)
  if chain.size == 1 { return "{news}; mayor \"meant it\"" }
  count = count_pledges(chain.map(at => day.steps[at]))
  if count < 4 {
    "{news} as one thing leads to another"
  } else {
    "{news} in {count}-pledge pile-up"
  }
}

const links = ["And so", "That meant that", "Naturally,", "Whereupon", "Inevitably,"]

fn lead_story(day: Day, chain: [Size]) -> Text {
  first = day.steps[chain[0]]
  var story = if first.grounds.is_empty() {
    "It began when the new mayor, against all advice, kept a promise."
  } else {
    "It began because {diary.account_of(day, first.grounds)}."
  }

  for position, at in chain {
    story.add(" {links[position % links.size]} {describe(day.steps[at].changes, :happened)}.")
  }

  story + " \"This was always the plan,\" said the mayor, from under the desk."
}

fn front_page(edit page: Page, day: Day, pledges: [Pledge]) {
  chain = chains.longest(day)
  page.banner("THE DITHERING ECHO", "\"We Heard You the First Time\"")
  page.say(headline(day, chain).upper_ascii())
  page.gap()
  if not chain.is_empty() {
    page.say(lead_story(day, chain))
    page.gap()
  }

  page.say(
    "The mayor took office with {pledges.size.with_noun("pledge", "pledges")}, of which "
      + "{count_pledges(day.steps).with_commas()} took effect."
  )
}

fn report_circles(edit page: Page, day: Day) {
  circles = chains.circles(day)
  if circles.is_empty() { return }
  page.heading("ROUND IN CIRCLES")
  for circle in circles {
    names = circle.steps.map(at => "pledge {number(day.steps[at].pledge)}")
    route = names[1..].map(name => " set off {name}, which").join("")
    page.say(
      "{capitalized(names[0])}{route} promised that {describe([circle.link], :promised)}: the very "
        + "thing that set off {names[0]}.",
      "* ",
    )
  }

  page.say("The town clerk, who had a bus to catch, ruled that once round was enough.")
}

pub fn print(edit page: Page, day: Day, pledges: [Pledge]) {
  front_page(edit page, day, pledges)
  diary.report(edit page, day, pledges)
  report_circles(edit page, day)
  collisions.report(edit page, day, pledges)
  diary.report_unmet(edit page, day, pledges)
  opinion.report_letters(edit page, pledges, day.dusk)
}
