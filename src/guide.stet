// What the player is told about the town and the game.
import printf
import unicode
import ./campaign { BadRepeat }
import ./english
import ./page { Page }
import ./reading/lexicon { Unreadable }
import ./reading/muddle { Muddle }
import ./reading/parse
import ./town { Deed, Finding, Place, Thing, Trade }

pub fn introduce(edit page: Page) {
  page.heading("PROMISES TO EVERYONE")
  page.say(
    "You are running for mayor of Much Dithering, and you have run out of babies. The last one "
      + "was kissed twice and has complained. You will have to start answering questions."
  )
}

pub fn describe_town(edit page: Page) {
  page.heading("THE TOWN")
  trades = Trade.all.map(trade => {
    "{trade.name}s ({trade.members().map(person => person.first_name).join(", ")})"
  })

  page.say(trades.join(", "), "People  ")
  page.say("open or close: {Place.all.map(place => place.word()).join(", ")}", "Places  ")
  page.say("get or lose: {Thing.all.map(thing => thing.name).join(", ")}", "Things  ")
  page.say("{Deed.all.map(deed => deed.name).join(", ")}, or stop doing so", "Doings  ")

  standing = town.dawn().filter(is_worth_mentioning).map(finding => finding.fact)
  page.gap()
  page.say("As things stand, {english.describe(standing, :stands)}. Everywhere else is open.")
  page.gap()
  page.say(
    "The outgoing mayor has arranged a leaving present. On the night before your first day, "
      + "{english.describe(town.overnight_news(), :happens)}."
  )
}

// Open doors and empty hands go without saying.
fn is_worth_mentioning(finding: Finding) -> Bool {
  is_place = finding.fact.matter is :open(_)
  finding.source is :yesterday and finding.fact.is_so != is_place
}

pub fn explain(edit page: Page) {
  page.heading("HOW TO CAMPAIGN")
  page.say(
    "Answer each question with any pledge you like, such as \"if the library closes, every baker "
      + "gets a goat\". Everyone in earshot will remember it. Or type:"
  )

  page.say("promise what was asked, or duck the question", "  yes, no        ")
  page.say("say your pledge number N again, to a new crowd", "  repeat N       ")
  page.say("hold the election, and face the consequences", "  vote           ")
  page.say("look over the town, or what you've said", "  town, pledges  ")
  page.say("see more ways to put a pledge, or give up", "  help, quit     ")
}

const examples = [
  "I will open the pool and the museum",
  "if any baker gets a goat, the farmers go on strike",
  "if the pub is closed and nobody is singing, Hamish loses his tuba",
  "you get a medal if everyone dances",
  "if the pool opens, no teacher gets a bicycle",
  "hats for all!",
  "anyone who has a goat gets a hat",
  "if any baker sings, they get a medal",
]

pub fn give_examples(edit page: Page) {
  page.gap()
  for example in examples { page.say(example, "  ") }
  page.gap()
  page.say(
    "\"If the pool closes\" waits for it to happen. \"If the pool is closed\" only needs it to be so."
  )
}

pub fn advice_on_words(problem: Unreadable) -> Text {
  match problem {
    :unknown_word(word) => {
      shown = printf.replace_control_chars(unicode.truncate(word, 30))
      "Nobody here knows what \"{shown}\" means. Type town for what they do know, or help."
    }
    :loose_word(word) => "The crowd can't tell what \"{word}\" means there. Put it more plainly."
    :alternatives => "\"Or\" and \"unless\" sound like wriggling. Use \"if\", one pledge at a time."
    :several_sentences => "One pledge at a time. The reporter has only one pencil."
    :joined_election => "Being elected goes without saying. Try it again without that \"if\"."
    :unmarked_yes => {
      "Type \"yes\" alone, or with a comma before a pledge, as in \"yes, the pub closes\"."
    }
    :unmarked_no => {
      "If that's your reply, put a comma after \"no\", as in \"no, the farmers keep their goats\"."
    }
    :that_for_who => {
      "The crowd can't follow that \"that\". Say \"who\", as in \"anyone who sings gets a hat\"."
    }
  }
}

pub fn advice_on_grammar(problem: Muddle) -> Text {
  match problem {
    :no_subject =>
      "\"Who, or where?\" someone calls. Try \"the pub closes\" or \"Iris gets a hat\"."
    :no_place_verb => "The crowd waits to hear whether it opens or closes."
    :no_personal_verb => "People here can get, have or lose a thing, or sing, dance or strike."
    :leftover_words => {
      "You lost them near the end. Try \"if Iris sings and Cora dances, the pub closes and the "
        + "pool opens\"."
    }
    :nothing_promised => "\"Then what?\" someone calls. Say it again, with the promise on the end."
    :vague_recipient => "Several hands go up. Give a name, or say \"every\"."
    :vague_denial => "None of them, or only some? Try \"no baker has a hat\", or give a name."
    :stray_exception => "Nobody can tell who's left out. Name all who are in, and then say \"but\"."
    :late_exception => {
      "To leave someone out, say so early, as in \"everyone but Iris sings\". To go on to something "
        + "else, say \"and\"."
    }
    :personal_ban => "A ban is for the whole town. Otherwise, try \"the bakers lose their goats\"."
    :double_negative => "Nobody doesn't dislike a double negative. Say what will happen."
    :unclear_negative => {
      "The crowd can't tell how far that \"not\" goes. Give each half its own will or won't. Try "
        + "\"nobody will strike, and I will close the school\"."
    }
    :unfinished_denial => {
      "The crowd can't tell how far that \"no\" goes. Put \", and\" where it stops, as in "
        + "\"no goats, and hats for all\"."
    }
    :unclear_condition => "Nobody can tell where the \"if\" ends. Put \"then\" before the promise."
    :denied_change => {
      "An \"if\" can't wait for something not to happen. Say how things are, as in \"if the school "
        + "isn't closed, Iris sings\" or \"if no baker has a goat, Iris sings\". Nor can a "
        + "\"who\". Try \"anyone who isn't singing gets a hat\"."
    }
    :lasting_condition => {
      "An \"if\" can't wait to see what stays, is kept or is never so. Say how things are, as in "
        + "\"if the school is open, Iris sings\", or what changes, as in \"if Cora loses her goat, "
        + "Iris sings\"."
    }
    :ordered_condition => {
      "\"Again\" and \"and then\" can't go in an \"if\", since nobody keeps track of what came "
        + "before. Try \"if Agnes sings and Cora dances, the pub closes\", in either order."
    }
    :missing_verb => "For it, or against it? Give each half its own verb, as in \"Iris sings\"."
    :shared_qualification => {
      "A pledge to whoever qualifies is about one group, and no place or name besides. Try \"any "
        + "baker who sings gets a hat and dances\", and save the rest for another pledge."
    }
    :two_qualifications => {
      "One \"who\" to a pledge. Try \"anyone who has a goat and sings gets a hat\"."
    }
    :qualified_condition => {
      "\"Who\", \"with\" and \"without\" can't go in an \"if\". Try \"if anyone has a goat and "
        + "sings, the pub closes\" or \"if the pub closes, anyone who has a goat sings\"."
    }
    :unclear_qualification => {
      "Nobody can tell where the \"who\" ends, or who it's about. Join its parts with \"and\", "
        + "and go straight on to the promise, as in \"anyone who has a goat and sings gets a hat\"."
    }
    :unclear_they => {
      "\"Who's they?\" someone calls. There has to be just one \"any\" for it to mean, as in \"if "
        + "any baker sings and has a goat, they get a hat\"."
    }
    :unclear_it => {
      "\"What's it?\" someone calls. Name it, as in \"the bakers keep their goats\" or \"I will "
        + "keep the library open\"."
    }
    :bare_description => {
      "Is that a promise, or who it's for? Give it a verb, as in \"the farmers go on strike\", or "
        + "say \"who\", as in \"give a medal to any farmer who is on strike\"."
    }
    :self_contradiction(fact) => {
      "You said that {english.describe([fact], :promised)}, and the opposite, in one breath. It's "
        + "customary to use two pledges."
    }
  }
}

// None of these offers a number to try, since there may be none that would be accepted.
pub fn advice_on_repeating(problem: BadRepeat) -> Str {
  match problem {
    :no_number => "Repeat which pledge? Give just its number, in digits. Type pledges for the list."
    :no_such_pledge => "You've made no pledge with that number. Type pledges for the list."
    :heard_already => "Everyone in earshot has heard that pledge already. Save it for a new crowd."
  }
}

test "every example is a pledge" {
  expect parse.terms(examples[each(0..examples.size)], :agnes) succeeds
}
