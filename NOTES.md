# Notes

## Open questions about the spec

None.

## Rules that must always hold

1. Nothing in the paper comes from nowhere. Each consequence was really owed, to that person or of
   that place, by a pledge that I made, and that pledge was set off by starting facts or by earlier
   consequences.
2. A pledge takes effect if its condition, as I worded it, came true, and otherwise it doesn't. It
   does so once, or if it's to whoever qualifies, once for each person who qualified and for nobody
   else. So the day doesn't end early, and it does end, even if my promises go in a circle.
3. Whenever two pledges collide, the paper quotes both and names exactly who heard each. It reports
   a collision only over what was really owed.
4. A voter only throws back at me what was said in their hearing.
5. An accepted line promises what I said, and never its opposite or something besides. A line that
   can't be read that way is refused, and promises nothing.
6. Every wording that a voter, the help or a refusal offers me is accepted.
7. However often I repeat my pledges, they make the same day, and a voter counts each of them once.

## Other rules

- The town is the same in every game. The library closes and the plumbers go on strike overnight,
  and those starting facts count as changes.
- Pledges are carried out one at a time, in the order that they fall due, and ties go in the order
  that they were made. One that has fallen due is carried out even if its grounds are undone first.
- "If the pool closes" and "if the pub is reopened" need a real change. "If the pool is closed",
  "if Agnes is off strike" and both halves of "if the pool is closed and the pub open" don't.
- A negative in a condition is refused wherever the same words without it would wait for a change,
  as in "no longer sings" or "isn't given a hat". One on how things are can be met at dawn. "Never"
  is refused even there, as in "never has a goat", since it's about the whole day.
- "If everyone gets a goat" is met once they all have one, if that's new for at least one of them.
  People or trades that are named separately each need a change of their own.
- Conditions joined by "and" have to be true at the same moment. All that follows a trailing
  "if" is a condition. "Or" and "unless" are refused.
- "Again" and "and then" are ignored in a promise. An "again" straight after a condition belongs to
  it, unless a comma or "then" comes first. "Reopens" means "opens".
- A condition runs as far as "then". Without one, it ends at the first bare comma after a clause.
  "If A, B and C, D" is refused, since B and C may belong to the condition.
- "If elected" and "if I win" go without saying, but are refused straight before "and" or "but".
  "After all" is ignored where it ends a clause, and "after" is otherwise an unknown word.
- After "and", a half with its own verb stands alone, as in "stop singing and dance", and one without
  shares the verb before it, as in "stop singing and dancing". "No" covers a list of things as far
  as the next article or ", and", so "no goat and a hat" gives a hat. "Nobody sings and dances"
  denies each. "Won't strike, and sing" is refused.
- After a negative about people, a verb of the mayor's with no "I" is refused if those people could
  be doing it, even after ", and". So "the teachers don't strike and close the school" is refused,
  and "nobody sings and close the pub" and "don't close the pub and open the pool" are not.
- A list that ends without "and" is refused if the last thing that "no" would cover follows a bare
  comma, as in "Agnes gets no goat, hat". "No goats, a hat for everyone" gives the hat.
- After "ban", "stop" or "won't", a half with a new subject and no verb is refused, as in "ban tubas
  and Hamish singing".
- A half such as "the farmers on strike" is refused after "but", or after a half that ends with a
  thing or with people other than "everyone", though "nobody on strike" isn't. Before a half that
  gives people a verb, it needs ", and" or an earlier "is". Anywhere else it's promised.
- A line is refused if it's unclear where the exceptions after "but" end, as in "every baker but
  Agnes and the farmers dance". So is one whose exception may come after the verb, as in "everyone
  sings but Hamish, and Cora dances".
- A pledge promises a state. "No baker gets a goat" takes away any that they have, "the pool won't
  close" opens it, and nobody has two goats. Each pledge is read back as it was understood.
- "Ban", "abolish" and "confiscate" are for the whole town, so "confiscate their goats" and "ban
  goats and hats for the bakers" are refused.
- "The bakers" means all of them. "A baker" means any one, and is allowed only in a condition.
  It's refused after a negative, as in "if I don't give a baker a hat". "Every", "any" and "no"
  cover a list of bare trades, as in "every baker and farmer".
- A negative before "give" is refused if anyone that the gift is for is named by "everyone",
  "every", "each", "all" or "both". "No goats for everyone" and "I won't give the farmers a goat"
  deny one to each of them.
- "You" is the voter who asked when the pledge was first made.
- One person has to meet all that a condition says of one "any baker", "a baker" or "anyone", and
  the paper gives only such people as the reason. If the subject is named twice, they may differ.
  The read-back names it as often as the pledge did.
- A small word is skipped only where it changes nothing, and is refused elsewhere. "Will" and "go"
  lead to a verb or to "go to Iris", and "start" to a deed. "Away" goes with "give" or "take". "On"
  goes with a deed, a ban or a thing that someone has. "Free" goes beside a thing, but not as in
  "free the goats". "Off" goes only with "strike", since someone who's "off singing" hasn't stopped.
- A line with an unknown word, a double negative or opposite promises is refused, and the question
  stays open.
- Answering `yes` puts the voter's wording on the record as the candidate's.
- Three voters are in earshot at each stop, and they don't gossip. One of them follows to the next.
- When two pledges collide, the one carried out later stands. Voters challenge any opposites that
  they hear, whether or not those go on to collide.
- The candidate always takes office.
- A pledge that changes nothing still counts as taking effect, and can collide.
- The campaign has no fixed length. The end of the input holds the election, and `quit` doesn't.

## Other rules for pledges to whoever qualifies

- A person qualifies at the first moment when the qualification is true of them and the other
  conditions are met, and is owed from then on. Those who qualify together share one step.
- "Who" follows one group, which may be "the bakers". It's refused after a name, a list, "a baker",
  "some" or "someone". It's refused after an exception too, unless that's "any" with names left out,
  as in "anyone but Iris who sings".
- "Without a goat and a hat" means with neither, as "doesn't have" does. A second "who", "with" or
  "without" is a second qualification.
- "I won't give a hat to anyone who sings" denies one to each singer. With "everyone", it's refused.
- "They" is the one "any" among the conditions, even if those name other people too, or come last.
  It can't refer to an "anyone who". Inside a condition, it can only go straight on from its "any",
  as in "if anyone sings and they have a goat".
- The read-back begins the qualification with "anyone" or "any baker", however it was put.
- The diary gives the first names of all whom a step served, even if nothing changed for them. The
  count of pledges that took effect, and a headline's count of a pile-up, count a pledge once.
- Circles and collisions go by what a step owed to the people whom it served. Everyone over whom the
  same pledges collided is in one story, whichever side stood for each of them.
- Voters take it as a promise to everyone that it could cover, and treat the qualification as one
  more "if": they see chains and circles through it, and may call it a big one.
- A hearer whom it could cover asks, with no condition, for all that they lack at dawn and haven't
  heard promised. That ranks just ahead of "that's a big if". Someone who has a goat already doesn't
  ask for one, even if the pledge says "who gets a goat".

## Other rules for repeating a pledge

- The paper and `pledges` name each hearer once, at the stop where they first heard the pledge. That
  is also the stop that a voter quotes it from.
- A voter goes by the order in which they heard pledges, so "then you said" may quote an older one.
  Hearing one again doesn't make it their latest, or give them more to ask about.
- The read-back of a repeat brings the agent's whisper again, if the pledge had one.
- A line is taken for the command if its first word is "repeat". The number may have leading zeros,
  but no sign or comma. One that's too large is refused as no pledge's number.
