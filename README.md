# Promises to Everyone

This is a terminal game about saying yes to everybody. You're running for mayor of Much Dithering
and have run out of babies to kiss, so you answer questions with pledges. The voters in earshot
remember them, and ask pointed follow-ups. You always take office, and then your pledges set each
other off. The local paper reports what happened, why, and which promises collided.

You can play for the mess, or see how many of the ten voters you can leave happier at dusk. The
paper ends with that poll.

## Building and playing

You need the Stet toolchain. Run these in the project's folder to build the game and start it.

```sh
stet build
tmp/main --seed 1
```

The same seed and the same answers always play the same game. Leave `--seed` out to meet the voters
in a new order.

The game describes the town, and then a voter asks a question. Answer with a pledge of your own, or
with one of these commands. You can go on for as long as you like, but about ten answers make a good
paper.

| Command | What it does |
|-|-|
| `yes` | You promise what was asked. |
| `no` | You duck the question. |
| `repeat N` | You say your pledge number N again, to the crowd in earshot, as your answer. |
| `pledges` | The game lists your pledges, with their numbers and who heard them. |
| `town` | The game lists the people, places, things and doings that you can name. |
| `help` | The game shows more ways to put a pledge. |
| `vote` | The election is held and the paper is printed. The end of the input does the same. |
| `quit` | You leave with no election. |

### An example

With `--seed 1`, type these five lines, one for each question.

```text
if the library closes, every baker gets a goat
if any baker gets a goat, the pub closes and everyone but Hamish sings
if the pub closes, take the goats away from the bakers
if everyone but Hamish sings, I will close the library
vote
```

The outgoing mayor closes the library overnight, and that starts a chain, a circle and a collision.
Here is some of the paper.

```text
EVERY BAKER LOSES THEIR GOAT AS ONE THING LEADS TO ANOTHER

It began because the library closed overnight. And so every baker got a goat.
That meant that the pub closed and everyone but Hamish started singing.
Naturally, every baker lost their goat. "This was always the plan," said the
mayor, from under the desk.

--- ROUND IN CIRCLES ---------------------------------------------------------
* Pledge 1 set off pledge 2, which set off pledge 4, which promised that the
  library will be closed: the very thing that set off pledge 1.
The town clerk, who had a bus to catch, ruled that once round was enough.

--- PROMISES THAT COLLIDED ---------------------------------------------------
The mayor's word is that every baker will have a goat:
  Pledge 1: "if the library closes, every baker gets a goat", heard at the
            market by Agnes Crumb, Hamish Leek and Felix Primer.
The mayor's other word is that no baker will have a goat:
  Pledge 3: "if the pub closes, take the goats away from the bakers", heard at
            the market by Agnes Crumb, Hamish Leek and Felix Primer.
Each side had its turn. At dusk, no baker had a goat.
```

### What you can promise

A pledge opens or closes places, gives or takes things, or has people start or stop singing, dancing
or striking. It can be as short as "hats for all", or it can have a condition. "If the pool closes"
waits for that to happen, while "if the pool is closed" only needs it to be so. "You" is the voter
who asked.

A pledge can also go to whoever qualifies, and find its people as the day unfolds. In "anyone who
has a goat gets a hat", the qualification is "has a goat". "Every teacher without a hat dances" and
"if any baker sings, they get a medal" work in the same way.

The game reads each pledge back, to show how it took your words. If it can't be sure what you meant,
it refuses the line and says why. A refused line promises nothing, and the question stays open.

## What's proved

The proofs are about the game's own record of the campaign and the day. They start from how your
line was read, and stop short of the words that are printed. **That a line is read as you meant it
is only tested,** so check the read-back. `stet prove` checks the proofs.

**The campaign**

- An accepted pledge is recorded with your words, what they were read to mean, and the stop and the
  crowd where you said them. `yes` does the same with the voter's offer. Other commands and refused
  lines add no pledge.
- A repeat is accepted just when a pledge has that number and someone in earshot hasn't heard it.
  It adds just those people to that pledge's hearers, at this stop. It adds no pledge, and changes
  no pledge's number, words or meaning. A refused one leaves the record as it was.
- No pledge promises both a thing and its opposite.
- Three different voters hear each pledge when it's made, and nobody is recorded twice as its
  hearer. Each voter remembers all the pledges said in their hearing, once each and with the stop
  where they first heard it, and no others. A pledge that's new to them becomes their latest.
- A voter only picks pledges that they heard to follow up. If they pick two as a contradiction,
  those do promise opposites, though their "if" or "who" may keep them from ever colliding.

**Conditions**

- "Every baker has a goat" is met just when they all have one. "Every baker gets a goat" also needs
  at least one of them to have come by it overnight or during the day. The same goes for a place, or
  for one person.
- "Any baker sings and dances" is met just when one baker does both, and so is any other condition
  on "any". If you name the subject twice, it may be two different people.
- A pledge is due for a person just when all its conditions are met at once, and that person meets
  all of its qualification, if it has one.

**The day**

A step is one entry in the paper's diary, in which one pledge takes effect.

- A pledge takes effect if it's due for anyone at dawn or after any step, however briefly, and
  otherwise it doesn't. Each step serves exactly those for whom it first fell due at one moment.
- Steps go in the order that they fell due, and ties in the order that their pledges were made. A
  pledge with no qualification never takes effect twice, one with a qualification never serves a
  person twice, and the day ends.
- A step owes all that its pledge promised, or with a qualification, just what it promised to the
  people served. Straight after the step, all of that is true. Its consequences are just the parts
  that weren't true already, and nothing else in the town changes.
- The reasons recorded for a step are starting facts and earlier consequences, all true at the
  moment that it fell due. They're enough to meet its conditions and to qualify each person served.
  Each is something that a condition asks about, or that the qualification asks of someone served.
  For "any baker", they're only about people who met all of that condition.
- Nothing is ever both so and not so, and nothing is true at dusk without a starting fact or a step
  behind it.

**Collisions**

- Whenever two steps owed opposites, their pledges are found to have collided. No collision is made
  up: every pledge in one did owe what its side stands for.
- Every pledge in a collision gets an entry in the collision report. That the entry has the right
  words and hearers, that it comes once in the right story, and that the report says nothing more,
  are only tested.

The proofs don't rule out a crash. Indexes and arithmetic are checked as the game runs.

## What's only tested

`stet test --scripts` runs the tests.

- Reading what you type is only tested. That covers tidying its blanks and punctuation, telling a
  command from a pledge, the number after `repeat`, and a pledge's conditions, qualification and
  promises. Many pairs of halves joined by "and" are tried. Many other ways to put a pledge are
  checked to mean the same as a plain wording of it, or else to be refused.
- Tests check the refusals below, and that the wordings which voters, the help and refusals offer
  are accepted.
- Who the paper says heard a pledge is tested on all 720 possible crowds. The whole collision report
  is compared with a plain version, on generated pledges with three hearers each. Generated games,
  with repeats, check it against who the screen said was in earshot.
- The same games check that voters' questions and letters quote only what they heard, and from where
  they first heard it.
- Tests check that the paper tells of the same day with and without repeats, and that a repeat moves
  on to the next question.
- Tests check that the paper is written from this campaign's day, and that its diary gives each
  step's people, consequences and reasons. All the rest of the wording is only tested too.
- It's only tested that voters notice anything to follow up, and what they then say.
- So are the starting facts, the lead story, the list of circles, the vote and the letters.

The day is also compared with a plain model, on generated pledges with and without qualifications.

## Fine points

You can play without these. They explain a refusal or a read-back that surprises you.

### Repeating a pledge

A repeated pledge is still one pledge, with the same number, place and meaning, so its "you" is the
voter who asked the first time, and the day is no different. Anyone who hadn't heard it can now
follow it up, set it against other pledges, vote on it and write to the paper about it. Anyone who
had counts it once. The paper names each hearer at the stop where they first heard it.

The command is refused unless it has just one number, in digits, of a pledge that someone in earshot
hasn't heard. Typing a pledge out again makes a new one.

### Pledges to whoever qualifies

The qualification is a condition on one person, with the same rules as an "if": "has" is how things
are, "gets" needs a change, and parts joined by "and" have to be true together. "With" and "without"
mean "who has" and "who has no". "They" or "them" is whoever met the condition on "anyone", "any
baker" or "a baker". You can also deny or take, as in "nobody who is on strike gets a tuba" and "if
the pub closes, take the goats away from whoever sings".

Such a pledge is a separate promise to each person, and is kept once at most for each. A person
qualifies at the first moment when the qualification is true of them and any other conditions are
met, and is owed from then on. Those who qualify together share a step in the diary, and anyone
later gets a later one. The pledge collides only over people whom it served. Voters take it on
trust, as a promise to everyone that it could cover, and one who doesn't qualify may ask you for
what they lack.

It can't also promise something about a place or other people. It has one qualification, which can't
be inside an "if", and "they" needs exactly one "any" to refer to.

The qualification takes in every part that's joined to it by "and", "but" or the commas of a list
such as "A, B and C". The promise has to follow straight on, with no comma or "and" before it, so
"anyone who sings and gets a hat" and "anyone who sings, gets a hat" are refused. After "to" or
"from", it runs to the end of the line or to an "if", so "give a hat to anyone who has a goat and a
tuba" asks for both. Any other comma in it is refused, as in "who has a goat, and a tuba". So is
"everyone but Iris who sings", where the singer may be Iris. Say "anyone but Iris who sings".

### Where one half of a pledge ends

Names can run from one half of a line into the next. Put ", and" between the halves, as in "I will
open the pool, and the pub and the school will close". Without it, the first half keeps the longest
whole list that it can, so "I will open the pool and the pub and the school will close" opens the
pub. "A, B, and C" counts as one list, so another half after it needs another ", and". If a comma
comes before the very last name, the second half gets only that name.

If a condition has commas of its own, put "then" before the promise, as in "if Agnes sings, Cora
dances and Iris strikes, then the pub closes". With neither a comma nor "then" after the condition,
the line is refused if the condition could run on to a later comma, as in "if I close the school
library, the pub closes". The promise has plainly begun once its first name has a verb to itself, as
in "if Agnes sings the pub closes, the pool opens". So it has with a whole list that can't be part
of the condition, as in "if Agnes sings Cora, Iris and Gwen dance".

### Wordings that are refused

- A condition can't be about what doesn't happen, as in "if the school doesn't close" or "if no
  baker gets a goat". Nor can it use "stay", "remain", "keep", "never" or "goes on singing". Say how
  things are, as in "if the school isn't closed" or "if no baker has a goat". A promise can use all
  of those words.
- A condition can't use "again" or "and then".
- You can't say "I won't give everyone a goat", or the same with "every" or "all". Say "nobody gets
  a goat", or name those who go without.
- You can't say "no goats, hats for all". Say "no goats, and hats for all".
- A half can't rest on "go", "begin" or "away", as in "the goats must go" or "the bakers keep the
  goats away". Say "ban goats" or "the bakers lose their goats".
- You can't say "yes please" or "no the farmers keep their goats". A reply stands alone, or has a
  comma before its pledge, as in "no, the farmers keep their goats".
- "That" can't stand for "who", as in "everyone that sings gets a hat". Nor can you say "that
  baker". Say "if a baker sings and dances".
- You can't say "Cora loses her hat and her goat to Agnes" or "the plumbers off strike and dancing".
  Give each half its own verb.
- People need a verb wherever they may be who the other half is for, as in "medals for the teachers
  and the farmers on strike" or "the farmers on strike and the teachers get medals". Say "go on
  strike", or use "who" in a pledge of its own.

### Limits

- "Won't" covers a list, so "won't sing and dance" promises neither. With a different verb, as in
  "won't sing and get a hat" or "won't strike and close the school", the line is refused. So is
  "nobody will strike and close the school". Say "and I will close the school".
- "Everyone won't" and "if everyone isn't" mean nobody, so "everyone won't get a goat" takes the
  farmers' goats.
- "No" straight before a trade or a thing always denies it, so "no farmers keep their goats" takes
  them away.
- Two pledges collide only if both take effect.
- A name or a clause that could be on either side is placed by a fixed rule. Names are divided as
  above. "If A, B, C" promises B, and "if A, B, then C" waits for it.
- All that follows a trailing "if" is a condition, even after ", and". So "the pub closes if the
  pool opens, and the museum opens" waits for the museum too.
- "If Agnes is singing and off strike" waits for her to come off strike. Say "and is off strike".
- "If the pool is closed and the pub and the school open" waits for both to open, though with one
  place, "if the pool is closed and the pub open" waits for no change.
- "Give your goat to Agnes" promises only the gift, and doesn't take yours.
- "It" is the last place named. "Keep it" and "save it" are refused if a thing or a deed has been
  named since, as in "if the library closes, every baker gets a goat and keeps it".
- A name in a list is always part of the pledge, even if it's the voter whom you're talking to. So
  "Felix, the plumbers will lose their bicycles" takes his too.
- "Done" means `vote`, so it ends the campaign at once, and so does "election". Other short replies
  mean `yes` or `no`. "Y", "sure", "of course", "absolutely", "ok", "I promise" and "I will" mean
  `yes`, and "n", "pass", "dodge", "no comment" and "never" mean `no`. "?" is `help`, and "exit" is
  `quit`.
