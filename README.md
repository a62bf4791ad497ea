# Promises to Everyone

A terminal game. You're running for mayor of Much Dithering and have run out of babies to kiss, so
you answer questions with pledges. The voters in earshot remember them, and ask pointed follow-ups.
After the vote, your pledges set each other off, and the local paper reports what happened, why,
and which promises collided.

    stet build
    tmp/main             # --seed N meets the same voters in the same order

Answer each question with a pledge of your own, or `yes` to promise what was asked, or `no`. About
ten answers make a good paper. Then type `vote`. There are also `town`, `pledges`, `help` and `quit`.

    if the library closes, every baker gets a goat
    if any baker gets a goat, the pub closes and everyone but Hamish sings
    if the pub closes, take the goats away from the bakers
    if everyone but Hamish sings, I will close the library
    vote

Those lines make a chain, a circle and a collision. For a game, see how many of the ten voters you
can leave happier at dusk. The paper's last line has the poll.

## Where one half of a pledge ends

Names can run from one half of a line into the next. Put ", and" between the halves, as in "I will
open the pool, and the pub and the school will close". Without it, the first half keeps the longest
whole list that it can, so "I will open the pool and the pub and the school will close" opens the
pub. "A, B, and C" counts as one list, so another half after it needs another ", and". If a comma
comes before the very last name, the second half gets only that name. Check the read-back, which
says how your line was taken.

## What's proved

These are about the record of the day and the campaign, from which the text is written.

- Each consequence was promised by a pledge that was made, and that pledge's conditions were met by
  starting facts and earlier consequences. Nothing is true at dusk for any other reason.
- A condition that says several things of "any baker" or "anyone" is met only if they're all true
  of one person. That your line is read as such a condition is only tested.
- No pledge takes effect twice, and the day ends.
- Every pledge whose conditions are met at dawn or at dusk takes effect.
- Any two pledges that took effect and promised opposites are found as a collision, and no
  collision is made up.
- Each voter remembers all the pledges made in their hearing, and no others. A line that's refused
  adds no pledge.

## What's only tested

- The rest of what meets a condition, whose facts are given as its reason, the order of the day,
  that a pledge's grounds were all true at one moment, and that a pledge which is due only in
  mid-afternoon still takes effect. The day is compared with a plain model, on generated pledges.
- Reading what you type, including many pairs of halves joined by "and".
- All the wording, including that the paper quotes both sides of each collision and names who heard
  them, and that voters quote only what they remember.
- Follow-ups, the lead story, the list of circles, the vote and the letters.
