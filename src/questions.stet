// What a voter asks the candidate.
import random { Rng }
import ./concerns { Concern, Kind }
import ./english { describe }
import ./pledge { Pledge }
import ./town { Fact, Person, Thing, holds }
import ./wishes { Wish }

// The offer is the pledge that the candidate makes by answering yes. The kind is a follow-up's.
pub data Question { remark: Text, offer: Text, kind: Kind? = none }

// All that a voter knows. Nothing else reaches this module, so they can't quote what they didn't
// hear.
pub data Voter {
  person: Person,
  heard: List<Pledge> = [],  // each with just the hearing that they were at
  considered: Size = 0,      // how many of those they'd heard when they last asked
  questions_asked: Size = 0,
  settled: List<Fact> = [],  // contradictions that they've already had out with the candidate
  dodged_at: Text? = none,   // where their last question was ducked, if it was
}

pub fn Question.text(self) -> Text { "{@remark} Will you promise that {@offer}?" }

fn Voter.was_promised(self, wish: Wish) -> Bool {
  @heard.any(made => wish.facts.all(fact => made.terms.effects.has(fact)))
}

fn one_of(edit rng: Rng, phrases: [Str]) -> Text { phrases[rng.below(phrases.size)] }

// Voters take their wishes in turn, and think of something else once those have been promised.
fn Voter.next_wish(self, edit rng: Rng) -> Wish {
  open = wishes.of(@person).filter(wish => not @was_promised(wish))
  if not open.is_empty() { return open[@questions_asked % open.size] }
  thing = Thing.all[rng.below(Thing.all.size)]
  pitch = one_of(edit rng, [
    "You seem to be in a giving mood.",
    "I only want to see whether you'll say it.",
    "The other candidate was very understanding about this.",
  ])

  wishes.wish(@person, "every {@person.trade.name} gets a {thing.name}", pitch)
}

// The overnight news makes a condition that's sure to be met.
fn sure_thing(person: Person) -> Str {
  if person.trade is :farmer | :plumber {
    "the plumbers go on strike"
  } else {
    "the library closes"
  }
}

const speculations: List<Text> = [
  "any baker gets a goat",
  "the library opens",
  "the pool opens",
  "the museum opens",
  "the pub closes",
  "anyone gets a tuba",
  "anyone starts singing",
]

// A voter with nothing to follow up often speculates about what other people are after. That links
// the pledges of crowds who never met. Agnes, who opens the game, sticks to the sure thing.
fn Voter.opening_condition(self, wish: Wish, edit rng: Rng) -> Text {
  guess = speculations[rng.below(speculations.size)]
  is_sure = @person is :agnes or guess == wish.words or rng.below(3) == 0
  if is_sure { sure_thing(@person) } else { guess }
}

// Words a condition that the pledge would meet, so that accepting an offer lengthens a chain.
fn once_kept(made: Pledge) -> Text {
  dawn = town.dawn()
  changes = made.terms.effects.filter(fact => not holds(dawn, fact))
  if changes.is_empty() { return english.clauses(made.terms.effects, :stands)[0] }
  english.clauses(changes, :happens)[0]
}

// The voter wants the later pledge's side of a dispute if it's their wish, and otherwise the first.
fn Voter.side_in(self, disputed: [Fact]) -> List<Fact> {
  opposites = disputed.map(fact => fact.opposite())
  prefers_later = wishes.of(@person).any(wish => wish.facts.any(fact => opposites.has(fact)))
  if prefers_later { opposites } else { disputed }
}

fn recall(made: Pledge) -> Text { "{made.quoted()} {made.hearings[0].venue}" }

// Returns the remark and the offer.
fn Voter.follow_up(self, concern: Concern, edit rng: Rng) -> (Text, Text) {
  wish = @next_wish(edit rng)
  match concern {
    :contradiction(earlier, later, disputed) => {
      jab = one_of(edit rng, ["Which is it?", "I was there both times.", "Were they both you?"])
      remark = "You said {recall(earlier)}. Then you said {later.quoted()}. {jab} Let's settle it."
      (remark, describe(@side_in(disputed), :promised))
    }
    :circle(earlier, later) => (
      "You said {earlier.quoted()}, and also {later.quoted()}. That's not a policy, it's a "
        + "roundabout. Let me add an exit. {wish.pitch}",
      "if {once_kept(later)}, {wish.words}",
    )
    :threat(made, threatened) => {
      jab = one_of(edit rng, ["I was standing right there.", "How dare you.", "I had to sit down."])
      (
        "You said {recall(made)}. {jab} {threatened.pitch}",
        "if {once_kept(made)}, {threatened.words} after all",
      )
    }
    :unqualified(made, lacking) => (
      "You said {recall(made)}. As things stand, I don't qualify. Never mind the others.",
      describe(lacking, :promised),
    )
    :big_if(made, required) => (
      "You said {recall(made)}. That's a big if, and I've heard nothing about making it happen.",
      "if {sure_thing(@person)}, {describe(required.facts, :promised)}",
    )
    :chain(cause, follower) => {
      jab = one_of(edit rng, [
        "I can see where that's going.",
        "I've drawn a diagram.",
        "Did you think we wouldn't add up?",
      ])
      remark =
        "You said {cause.quoted()}, and also {follower.quoted()}. {jab} So cut me in. {wish.pitch}"
      (remark, "if {once_kept(follower)}, {wish.words}")
    }
    :envy(made, thing) => (
      "You said {recall(made)}. And where's my {thing.name}? What have you got against {@person.trade.name}s?",
      "if {once_kept(made)}, every {@person.trade.name} gets a {thing.name}",
    )
    :what_then(made) => {
      jab = one_of(edit rng, ["And then what?", "I have it in writing.", "That's all very well."])
      ("You said {recall(made)}. {jab} {wish.pitch}", "if {once_kept(made)}, {wish.words}")
    }
  }
}

fn Voter.has_settled(self, concern: Concern) -> Bool {
  concern is :contradiction(_, _, disputed) and disputed.all(fact => @settled.has(fact))
}

// Asks about the most pointed concern, but not of the same kind as the question just before.
pub fn Voter.ask(edit self, previous_kind: Kind?, edit rng: Rng) -> Question {
  claim before concerns.find(_, pledges, _) { pledges == old @heard }

  troubles = concerns.find(@person, @heard, @considered)
  chosen =
    troubles.first_where(concern => concern.kind() != previous_kind and not @has_settled(concern))
  (remark, offer) = if chosen is some(concern) {
    @follow_up(concern, edit rng)
  } else {
    wish = @next_wish(edit rng)
    (wish.pitch, "if {@opening_condition(wish, edit rng)}, {wish.words}")
  }

  if chosen is :contradiction(_, _, disputed) {
    for fact in disputed { @settled.extend([fact, fact.opposite()]) }
  }

  grudge = if @dodged_at is some(venue) { "You ducked my question {venue}. " } else { "" }
  @dodged_at = none
  @considered = @heard.size
  @questions_asked += 1
  Question { remark: "{grudge}{remark}", offer, kind: chosen?.kind() }
}
