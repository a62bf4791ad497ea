// What the voters think: at the ballot box, and in the paper's letters at the end of the day.
import ./english { describe }
import ./page { Page }
import ./pledge { Pledge }
import ./town { Finding, Person, holds }
import ./wishes { Wish }

// A voter goes by what they heard, and takes every "if" on trust.
fn votes_for_you(person: Person, pledges: [Pledge]) -> Bool {
  heard = pledges.filter(made => made.was_heard_by(person))
  wanted = wishes.of(person).flat_map(wish => wish.facts)
  pleasing = heard.count(made => wanted.any(fact => made.terms.effects.has(fact)))
  alarming = heard.count(made => wanted.any(fact => made.terms.effects.has(fact.opposite())))
  pleasing > alarming
}

pub fn report_election(edit page: Page, pledges: [Pledge]) {
  votes = Person.all.count(person => votes_for_you(person, pledges))
  result = if votes * 2 > Person.all.size {
    "You are carried shoulder-high to the town hall, where someone has typed it all up."
  } else {
    "Your opponent is shown the town's accounts, and concedes at once."
  }

  page.heading("ELECTION NIGHT")
  page.say("You get {votes} of the {Person.all.size} votes. {result} You are the mayor.")
}

fn is_granted(wish: Wish, findings: [Finding]) -> Bool {
  wish.facts.all(fact => holds(findings, fact))
}

// How many more of the person's wishes are true at dusk than at dawn.
fn gain(person: Person, dusk: [Finding]) -> Int {
  own = wishes.of(person)
  own.count(wish => is_granted(wish, dusk)) - own.count(wish => is_granted(wish, town.dawn()))
}

type Mood = delighted | let_down | robbed

fn letter(mood: Mood, person: Person, wish: Wish, pledges: [Pledge], dusk: [Finding]) -> Text? {
  was_granted = is_granted(wish, town.dawn())
  lacking = wish.facts.filter(fact => not holds(dusk, fact)).map(fact => fact.opposite())
  match mood {
    :delighted if not was_granted and lacking.is_empty() => {
      "Tonight {describe(wish.facts, :stands)}. I don't know how, and I beg you not to look into it."
    }
    :let_down if not lacking.is_empty() => {
      made = try pledges.first_where(made => {
        made.was_heard_by(person) and wish.facts.all(fact => made.terms.effects.has(fact))
      })

      "I heard {made.quoted()} with my own ears. Tonight {describe(lacking, :stands)}. I would like my baby unkissed."
    }
    :robbed if was_granted and not lacking.is_empty() => {
      "Tonight {describe(lacking, :stands)}. I was perfectly happy until we had democracy."
    }
    else => none
  }
}

// Prints a letter in each mood that someone is in. Nobody is printed twice.
pub fn report_letters(edit page: Page, pledges: [Pledge], dusk: [Finding]) {
  page.heading("LETTERS")
  var writers = List<Person>()
  for mood in Mood.all {
    for person in Person.all {
      if writers.has(person) { continue }
      letters = wishes.of(person).filter_map(wish => letter(mood, person, wish, pledges, dusk))
      text = letters.first() else continue
      page.say("Dear Editor, {text} Yours, {person.full_name()}.")
      page.gap()
      writers.push(person)
      break
    }
  }

  better = Person.all.count(person => gain(person, dusk) > 0)
  worse = Person.all.count(person => gain(person, dusk) < 0)
  page.say(
    "Our poll of all {Person.all.size} voters finds {better} happier than at dawn, and {worse} less "
      + "happy. The mayor has 1,460 days to go."
  )
}
