// What a voter asks the candidate.
import random { Rng }
import ./pledge { Pledge }
import ./town { Person, Thing }
import ./wishes { Wish }

// The offer is the pledge that the candidate makes by answering yes.
pub data Question { remark: Text, offer: Text }

// All that a voter knows. Nothing else reaches this module, so they can't quote what they didn't
// hear.
pub data Voter { person: Person, heard: List<Pledge> = [], questions_asked: Size = 0 }

pub fn Question.text(self) -> Text { "{@remark} Will you promise that {@offer}?" }

fn Voter.was_promised(self, wish: Wish) -> Bool {
  @heard.any(made => wish.facts.all(fact => made.terms.effects.has(fact)))
}

const greedy_pitches = [
  "You seem to be in a giving mood.",
  "I don't need one. I just want to see if you'll say it.",
  "The other candidate was very understanding about this.",
]

// Voters take their wishes in turn, and think of something else once those have been promised.
fn Voter.next_wish(self, edit rng: Rng) -> Wish {
  open = wishes.of(@person).filter(wish => not @was_promised(wish))
  if not open.is_empty() { return open[@questions_asked % open.size] }
  thing = Thing.all[rng.below(Thing.all.size)]
  words = "every {@person.trade.name} gets a {thing.name}"
  wishes.wish(@person, words, greedy_pitches[rng.below(greedy_pitches.size)])
}

// The overnight news makes a condition that's sure to be met.
fn sure_thing(person: Person) -> Str {
  if person.trade is :baker | :teacher | :librarian {
    "the library closes"
  } else {
    "the plumbers go on strike"
  }
}

pub fn Voter.ask(edit self, edit rng: Rng) -> Question {
  wish = @next_wish(edit rng)
  @questions_asked += 1
  Question { remark: wish.pitch, offer: "if {sure_thing(@person)}, {wish.words}" }
}
