// What the player is told about the town and the game.
import ./english
import ./page { Page }
import ./town { Deed, Finding, Place, Thing, Trade }

pub fn introduce(edit page: Page) {
  page.heading("PROMISES TO EVERYONE")
  page.say(
    "You are running for mayor of Much Dithering, and you have run out of babies. The last one "
      + "was kissed twice and has complained. You will have to start answering questions."
  )
}

pub fn describe_town(edit page: Page) {
  page.heading("THE TOWN")
  trades = Trade.all.map(trade => {
    "{trade.name}s ({trade.members().map(person => person.first_name).join(", ")})"
  })

  page.say(trades.join(", "), "People  ")
  page.say("open or close: {Place.all.map(place => place.word()).join(", ")}", "Places  ")
  page.say("get or lose: {Thing.all.map(thing => thing.name).join(", ")}", "Things  ")
  page.say("{Deed.all.map(deed => deed.name).join(", ")}, or stop doing so", "Doings  ")

  standing = town.dawn().filter(is_worth_mentioning).map(finding => finding.fact)
  page.gap()
  page.say("As things stand, {english.describe(standing, :stands)}. Everywhere else is open.")
  page.gap()
  page.say(
    "The outgoing mayor has arranged a leaving present. On the night before your first day, "
      + "{english.describe(town.overnight_news(), :happens)}."
  )
}

// Open doors and empty hands go without saying.
fn is_worth_mentioning(finding: Finding) -> Bool {
  is_place = finding.fact.matter is :open(_)
  finding.source is :yesterday and finding.fact.is_so != is_place
}
