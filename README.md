# Promises to Everyone

A terminal game. You're running for mayor of Much Dithering and have run out of babies to kiss, so
you answer questions with pledges. The voters in earshot remember them, and ask pointed follow-ups.
After the vote, your pledges set each other off, and the local paper reports what happened, why,
and which promises collided.

    stet build
    tmp/main             # --seed N plays the same game, given the same answers

Answer each question with a pledge of your own, or `yes` to promise what was asked, or `no`. About
ten answers make a good paper. Then type `vote`. There are also `repeat N`, `town`, `pledges`,
`help` and `quit`.

    if the library closes, every baker gets a goat
    if any baker gets a goat, the pub closes and everyone but Hamish sings
    if the pub closes, take the goats away from the bakers
    if everyone but Hamish sings, I will close the library
    vote

Those lines make a chain, a circle and a collision. For a game, see how many of the ten voters you
can leave happier at dusk. The paper's last line has the poll.

## Repeating a pledge

`repeat N` says your pledge number N to the crowd in earshot, and counts as your answer. `pledges`
lists the numbers.

    Pledge 1, again: The pub will be open.

It's still one pledge, with the same number, place and meaning, so its "you" is the voter who asked
the first time, and the day is no different. Anyone who hadn't heard it can now follow it up, set it
against other pledges, vote on it and write to the paper about it. Anyone who had counts it once.
The paper names each hearer at the stop where they first heard it.

The command is refused, and the question stays open, unless it has just one number, in digits, of a
pledge that someone in earshot hasn't heard. Typing a pledge out again makes a new one.

## Pledges to whoever qualifies

One pledge can find its people as the day unfolds.

    anyone who has a goat gets a hat
    every teacher without a hat dances
    nobody who is on strike gets a tuba
    if the pub closes, take the goats away from whoever sings
    if any baker sings, they get a medal

The qualification is a condition on one person, with the same rules as an "if": "has" is how things
are, "gets" needs a change, and parts joined by "and" have to be true together. "With" and "without"
mean "who has" and "who has no". "They" or "them" is whoever met the condition on "anyone", "any
baker" or "a baker".

It's a separate promise to each person, and is kept once at most for each. A person qualifies at the
first moment when the qualification is true of them and any other conditions are met, and is owed
from then on. Those who qualify together share a step in the diary, and anyone later gets a later
one. The pledge collides only over people whom it served. Voters take it on trust, as a promise to
everyone that it could cover, and one who doesn't qualify may ask you for what they lack.

Such a pledge can't also promise something about a place or other people. It has one qualification,
which can't be inside an "if", and "they" needs exactly one "any" to refer to.

**Where the qualification ends.** It takes in every part that's joined to it by "and", "but" or the
commas of a list such as "A, B and C". The promise has to follow straight on, with no comma or "and"
before it, so "anyone who sings and gets a hat" and "anyone who sings, gets a hat" are refused.
After "to" or "from", it runs to the end of the line or to an "if", so "give a hat to anyone who has
a goat and a tuba" asks for both. Any other comma in it is refused, as in "who has a goat, and a
tuba". So is "everyone but Iris who sings", where the singer may be Iris. Say "anyone but Iris who
sings".

## Where one half of a pledge ends

Names can run from one half of a line into the next. Put ", and" between the halves, as in "I will
open the pool, and the pub and the school will close". Without it, the first half keeps the longest
whole list that it can, so "I will open the pool and the pub and the school will close" opens the
pub. "A, B, and C" counts as one list, so another half after it needs another ", and". If a comma
comes before the very last name, the second half gets only that name. Check the read-back, which
says how your line was taken.

If a condition has commas of its own, put "then" before the promise, as in "if Agnes sings, Cora
dances and Iris strikes, then the pub closes". With neither a comma nor "then" after the condition,
the line is refused if the condition could run on to a later comma, as in "if I close the school
library, the pub closes". The promise has plainly begun once its first name has a verb to itself, as
in "if Agnes sings the pub closes, the pool opens". So it has with a whole list that can't be part
of the condition, as in "if Agnes sings Cora, Iris and Gwen dance".

## Wordings that are refused

A refused line promises nothing, and the question stays open.

- A condition on what doesn't happen, such as "if the school doesn't close" or "if no baker gets a
  goat", or one with "stay", "remain", "keep", "never" or "goes on singing". Say how things are, as
  in "if the school isn't closed" or "if no baker has a goat". A promise can use all of those words.
- "Again" or "and then" in a condition.
- "I won't give everyone a goat", or the same with "every" or "all". Say "nobody gets a goat", or
  name those who go without.
- "No goats, hats for all". Say "no goats, and hats for all".
- A half that rests on "go", "begin" or "away", such as "the goats must go" or "the bakers keep the
  goats away". Say "ban goats" or "the bakers lose their goats".
- "Yes please", or "no the farmers keep their goats". A reply stands alone, or has a comma before
  its pledge, as in "no, the farmers keep their goats".
- "That" for "who", as in "everyone that sings gets a hat". Nor can you say "that baker". Say "if a
  baker sings and dances".
- "Cora loses her hat and her goat to Agnes", and "the plumbers off strike and dancing". Give each
  half its own verb.
- People with no verb, where that may be who the other half is for, as in "medals for the teachers
  and the farmers on strike" or "the farmers on strike and the teachers get medals". Say "go on
  strike", or use "who" in a pledge of its own.

## Limits

- "Won't" covers a list, so "won't sing and dance" promises neither. With a different verb, as in
  "won't sing and get a hat" or "won't strike and close the school", the line is refused. So is
  "nobody will strike and close the school". Say "and I will close the school".
- Two pledges collide only if both take effect.
- A name or a clause that could be on either side is placed by a fixed rule. Names are divided as
  above. "If A, B, C" promises B, and "if A, B, then C" waits for it.
- "Give your goat to Agnes" promises only the gift, and doesn't take yours.
- "No" straight before a trade or a thing always denies it, so "no farmers keep their goats" takes
  them away.
- "It" is the last place named. "Keep it" and "save it" are refused if a thing or a deed has been
  named since, as in "if the library closes, every baker gets a goat and keeps it".
- A name in a list is always part of the pledge, even if it's the voter whom you're talking to. So
  "Felix, the plumbers will lose their bicycles" takes his too.

## What's proved

The proofs are about the game's own record of the campaign and the day. They start from how your
line was read, and stop short of the words that are printed. **That a line is read as you meant it
is only tested,** so check the read-back. REVIEWS.md lists wordings that are known to be misread.

**The campaign**

- An accepted pledge is recorded with your words, what they were read to mean, and the stop and the
  crowd where you said them. `yes` does the same with the voter's offer. Other commands and refused
  lines add no pledge.
- A repeat is accepted just when a pledge has that number and someone in earshot hasn't heard it.
  It adds just those people to that pledge's hearers, at this stop. It adds no pledge, and changes
  no pledge's number, words or meaning. A refused one leaves the record as it was.
- No pledge promises both a thing and its opposite.
- Three different voters hear each pledge when it's made, and nobody is recorded twice as its
  hearer. Each voter remembers all the pledges said in their hearing, once each and with the stop
  where they first heard it, and no others. A pledge that's new to them becomes their latest.
- A voter only picks pledges that they heard to follow up. If they pick two as a contradiction,
  those do promise opposites, though their "if" or "who" may keep them from ever colliding.

**Conditions**

- "Every baker has a goat" is met just when they all have one. "Every baker gets a goat" also needs
  at least one of them to have come by it overnight or during the day. The same goes for a place, or
  for one person.
- "Any baker sings and dances" is met just when one baker does both, and so is any other condition
  on "any". If you name the subject twice, it may be two different people.
- A pledge is due for a person just when all its conditions are met at once, and that person meets
  all of its qualification, if it has one.

**The day**

A step is one entry in the paper's diary, in which one pledge takes effect.

- A pledge takes effect if it's due for anyone at dawn or after any step, however briefly, and
  otherwise it doesn't. Each step serves exactly those for whom it first fell due at one moment.
- Steps go in the order that they fell due, and ties in the order that their pledges were made. A
  pledge with no qualification never takes effect twice, one with a qualification never serves a
  person twice, and the day ends.
- A step owes all that its pledge promised, or with a qualification, just what it promised to the
  people served. Straight after the step, all of that is true. Its consequences are just the parts
  that weren't true already, and nothing else in the town changes.
- The reasons recorded for a step are starting facts and earlier consequences, all true at the
  moment that it fell due. They're enough to meet its conditions and to qualify each person served.
  Each is something that a condition asks about, or that the qualification asks of someone served.
  For "any baker", they're only about people who met all of that condition.
- Nothing is ever both so and not so, and nothing is true at dusk without a starting fact or a step
  behind it.

**Collisions**

- Whenever two steps owed opposites, their pledges are found to have collided. No collision is made
  up: every pledge in one did owe what its side stands for.
- Every pledge in a collision gets an entry in the collision report. That the entry has the right
  words and hearers, that it comes once in the right story, and that the report says nothing more,
  are only tested.

The proofs don't rule out a crash. Indexes and arithmetic are checked as the game runs.

## What's only tested

- Reading what you type: tidying its blanks and punctuation, telling a command from a pledge, the
  number after `repeat`, and a pledge's conditions, qualification and promises. Many pairs of halves
  joined by "and" are tried. Many other ways to put a pledge are checked to mean the same as a plain
  wording of it, or else to be refused.
- The refusals above, and that the wordings which voters, the help and refusals offer are accepted.
- Who the paper says heard a pledge. The wording is tried on all 720 possible crowds, and the whole
  collision report is compared with a plain version, on generated pledges with three hearers each.
  Generated games, with repeats, check it against who the screen said was in earshot.
- That voters' questions and letters quote only what they heard, and from where they first heard it,
  in the same generated games.
- That the paper tells of the same day with and without repeats, and that a repeat moves on to the
  next question.
- That the paper is written from this campaign's day, that its diary gives each step's people,
  consequences and reasons, and all the rest of the wording.
- That voters notice anything to follow up, and what they then say.
- The starting facts, the lead story, the list of circles, the vote and the letters.

The day is also compared with a plain model, on generated pledges with and without qualifications.
