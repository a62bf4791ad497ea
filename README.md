# Promises to Everyone

A terminal game. You're running for mayor of Much Dithering and have run out of babies to kiss, so
you answer questions with pledges. The voters in earshot remember them, and ask pointed follow-ups.
After the vote, your pledges set each other off, and the local paper reports what happened, why,
and which promises collided.

    stet build
    tmp/main             # --seed N plays the same game, given the same answers

Answer each question with a pledge of your own, or `yes` to promise what was asked, or `no`. About
ten answers make a good paper. Then type `vote`. There are also `repeat N`, `town`, `pledges`,
`help` and `quit`.

    if the library closes, every baker gets a goat
    if any baker gets a goat, the pub closes and everyone but Hamish sings
    if the pub closes, take the goats away from the bakers
    if everyone but Hamish sings, I will close the library
    vote

Those lines make a chain, a circle and a collision. For a game, see how many of the ten voters you
can leave happier at dusk. The paper's last line has the poll.

## Repeating a pledge

`repeat N` says your pledge number N to the crowd in earshot, and counts as your answer. `pledges`
lists the numbers.

    Pledge 1, again: The pub will be open.

It's still one pledge, with the same number, place and meaning, so its "you" is the voter who asked
the first time, and the day is no different. Anyone who hadn't heard it can now follow it up, set it
against other pledges, vote on it and write to the paper about it. Anyone who had counts it once.
The paper names each hearer at the stop where they first heard it.

The command is refused, and the question stays open, unless it has just one number, in digits, of a
pledge that someone in earshot hasn't heard. Typing a pledge out again makes a new one.

## Pledges to whoever qualifies

One pledge can find its people as the day unfolds.

    anyone who has a goat gets a hat
    every teacher without a hat dances
    nobody who is on strike gets a tuba
    if the pub closes, take the goats away from whoever sings
    if any baker sings, they get a medal

The qualification is a condition on one person, with the same rules as an "if": "has" is how things
are, "gets" needs a change, and parts joined by "and" have to be true together. "With" and "without"
mean "who has" and "who has no". "They" or "them" is whoever met the condition on "anyone", "any
baker" or "a baker".

It's a separate promise to each person, and is kept once at most for each. A person qualifies at the
first moment when the qualification is true of them and any other conditions are met, and is owed
from then on. Those who qualify together share a step in the diary, and anyone later gets a later
one. The pledge collides only over people whom it served. Voters take it on trust, as a promise to
everyone that it could cover, and one who doesn't qualify may ask you for what they lack.

Such a pledge can't also promise something about a place or other people. It has one qualification,
which can't be inside an "if", and "they" needs exactly one "any" to refer to.

**Where the qualification ends.** It takes in every part that's joined to it by "and", "but" or the
commas of a list such as "A, B and C". The promise has to follow straight on, with no comma or "and"
before it, so "anyone who sings and gets a hat" and "anyone who sings, gets a hat" are refused.
After "to" or "from", it runs to the end of the line or to an "if", so "give a hat to anyone who has
a goat and a tuba" asks for both. Any other comma in it is refused, as in "who has a goat, and a
tuba". So is "everyone but Iris who sings", where the singer may be Iris. Say "anyone but Iris who
sings".

## Where one half of a pledge ends

Names can run from one half of a line into the next. Put ", and" between the halves, as in "I will
open the pool, and the pub and the school will close". Without it, the first half keeps the longest
whole list that it can, so "I will open the pool and the pub and the school will close" opens the
pub. "A, B, and C" counts as one list, so another half after it needs another ", and". If a comma
comes before the very last name, the second half gets only that name. Check the read-back, which
says how your line was taken.

If a condition has commas of its own, put "then" before the promise, as in "if Agnes sings, Cora
dances and Iris strikes, then the pub closes".

## Wordings that are refused

A refused line promises nothing, and the question stays open.

- A condition on what doesn't happen, such as "if the school doesn't close" or "if no baker gets a
  goat", or one with "stay", "remain", "keep" or "never". Say how things are, as in "if the school
  isn't closed" or "if no baker has a goat". A promise can use all of those words.
- "Again" or "and then" in a condition.
- "I won't give everyone a goat", or the same with "every" or "all". Say "nobody gets a goat", or
  name those who go without.
- "No goats, hats for all". Say "no goats, and hats for all".

## Four limits

- "Won't" covers a list, so "won't sing and dance" promises neither. With a different verb, as in
  "won't sing and get a hat", the line is refused.
- Two pledges collide only if both take effect.
- A name or a clause that could be on either side is placed by a fixed rule. Names are divided as
  above. "If A, B, C" promises B, and "if A, B, then C" waits for it.
- "Give your goat to Agnes" promises only the gift, and doesn't take yours.

## What's proved

Most of these are about the record of the campaign and the day, from which the text is written.

**The campaign**

- A line that can be read goes on the record with its own words and the terms that were read from
  it, for the stop and the crowd where it was said. `yes` does the same with the voter's offer.
  Other commands and refused lines add no pledge. Reading the line, tidying its blanks and
  punctuation, and telling a command from a pledge are only tested.
- A repeat is accepted just when a pledge has that number and someone in earshot hasn't heard it.
  It adds just those people to that pledge's hearers, at this stop. It adds no pledge, and changes
  no pledge's place, words or terms. A refused one leaves the record as it was. Reading the number
  is only tested.
- No pledge promises both a thing and its opposite.
- Three different voters hear each pledge when it's made, and nobody is on the record twice as its
  hearer. Each voter remembers all the pledges said in their hearing, once each and with the stop
  where they first heard it, and no others. A pledge that's new to them becomes their latest.
- The concern behind a follow-up is only ever about pledges that the asker heard, and a
  contradiction that they raise is a real one. That they notice anything at all, and what they then
  say, are only tested.

**Conditions**

- "Every baker has a goat" is met just when they all have one, and "every baker gets a goat" just
  when at least one of them also came by it overnight or during the day. The same goes for a place,
  or for one person.
- A condition on "any baker" or "anyone" is met just when all that it says is true of one person.
- A pledge is due for a person just when all its conditions are met at once, and all of any
  qualification is true of that person. Which conditions and qualification your line is read as is
  only tested.

**The day**

- A pledge takes effect if it's due for anyone at dawn or after any step, however briefly, and
  otherwise it doesn't. Each step serves exactly those for whom it first fell due at one moment.
- Steps go in the order that they fell due, and ties in the order that their pledges were made. A
  pledge with no qualification never takes effect twice, one with a qualification never serves a
  person twice, and the day ends.
- A step owes all that its pledge promised, or with a qualification, just what it promised to the
  people served. Straight after the step, all of that is true. Its consequences are just the facts
  owed that weren't so already, and nothing else in the town changes.
- A step's grounds are starting facts and earlier consequences, which were all true at the moment
  that its pledge fell due. They're enough to meet its conditions and to qualify each person served.
  Each is a fact that a condition asks about, or that the qualification asks of someone served. For
  "any baker", they're only about people who met all of that condition.
- Nothing is ever both so and not so, and nothing is true at dusk without a starting fact or a step
  behind it.

**Collisions**

- Any two pledges whose steps owed opposites are found as a collision, and every pledge in a
  collision owed its side of each matter in it.
- The report writes out the testimony of every pledge on both sides of each. That testimony spells
  the right words and names, that each comes once in a story, and that the report says nothing more,
  are only tested.

The proofs don't rule out a panic. The checks on indexes and arithmetic are made at run time.

## What's only tested

- Reading what you type, including many pairs of halves joined by "and". Many other ways to put a
  pledge are checked to mean the same as a plain wording of it, or else to be refused.
- The refusals above, and that the wordings which voters, the help and refusals offer are accepted.
- Who the paper says heard a pledge. The wording is tried on all 720 possible crowds, and the whole
  collision report is compared with a plain version, on generated pledges with three hearers each.
  Generated games, with repeats, check it against who the screen said was in earshot.
- That voters' questions and letters quote only what they heard, and from where they first heard it,
  in the same generated games.
- That the paper tells of the same day with and without repeats, and that a repeat moves on to the
  next question.
- That the paper is written from this campaign's day, that its diary gives each step's people,
  consequences and grounds, and all the rest of the wording.
- The starting facts, follow-ups, the lead story, the list of circles, the vote and the letters.

The day is also compared with a plain model, on generated pledges with and without qualifications.
