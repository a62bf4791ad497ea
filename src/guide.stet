// What the player is told about the town and the game.
import ./page { Page }
import ./town { Deed, Place, Thing, Trade }

pub fn introduce(edit page: Page) {
  page.heading("PROMISES TO EVERYONE")
  page.say(
    "You are running for mayor of Much Dithering, and you have run out of babies. The last one "
      + "was kissed twice and has complained. You will have to start answering questions."
  )
}

pub fn describe_town(edit page: Page) {
  page.heading("THE TOWN")
  trades = Trade.all.map(trade => {
    "{trade.name}s ({trade.members().map(person => person.first_name).join(", ")})"
  })

  page.say(trades.join(", "), "People  ")
  page.say("open or close: {Place.all.map(place => place.word()).join(", ")}", "Places  ")
  page.say("get or lose: {Thing.all.map(thing => thing.name).join(", ")}", "Things  ")
  page.say("start or stop: {Deed.all.map(deed => deed.ongoing).join(", ")}", "Doings  ")
}
