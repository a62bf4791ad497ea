# Notes

## Open questions about the spec

None.

## Rules that must always hold

1. Nothing in the paper comes from nowhere. Each consequence was really owed, to that person or of
   that place, by a pledge that I made, and that pledge was set off by starting facts or by earlier
   consequences.
2. A pledge takes effect if its condition, as I worded it, came true, and otherwise it doesn't. It
   does so once, or if it's to whoever qualifies, once for each person who qualified and for nobody
   else. So the day doesn't end early, and it does end, even if my promises go in a circle.
3. Whenever two pledges collide, the paper quotes both and names exactly who heard each. It reports
   a collision only over what was really owed.
4. A voter only throws back at me what was said in their hearing.
5. An accepted line promises what I said, and never its opposite or something besides. A line that
   can't be read that way is refused, and promises nothing.
6. Every wording that a voter, the help or a refusal offers me is accepted.
7. However often I repeat my pledges, they make the same day, and a voter counts each of them once.

## Other rules

These are the rules that neither SPEC.md nor README.md gives.

### The campaign

- One voter from each crowd follows to the next stop. After eight stops, the tour goes round again.
- The agent begs for a vote at every ninth answer. A refused line isn't an answer.
- Voters challenge any opposites that they hear, whether or not those go on to collide.
- A voter goes by the order in which they heard pledges, so "then you said" may quote an older one.
  Hearing one again doesn't make it their latest, or give them more to ask about.
- `pledges` names each hearer once, at the stop where they first heard the pledge.
- A line is taken for `repeat` if that's its first word. The number may have leading zeros, but no
  sign or comma. One that's too large is refused as no pledge's number.
- The read-back of a repeat brings the agent's whisper again, if the pledge had one.
- The candidate is carried shoulder-high only with more than half of the votes.

### The day

- The town is the same in every game. The library closes and the plumbers go on strike overnight,
  and those starting facts count as changes.
- A pledge promises a state. "No baker gets a goat" takes away any that they have, "the pool won't
  close" opens it, and nobody has two goats.
- When two pledges collide, the one carried out later stands.
- A pledge that changes nothing still counts as taking effect, and can collide.
- The diary makes each of its remarks only once.

### Conditions

- "If the pub is reopened" needs a real change, in spite of its "is". "Reopens" means "opens".
- People or trades that are named separately each need a change of their own.
- A negative in a condition is refused wherever the same words without it would wait for a change,
  as in "no longer sings" or "isn't given a hat". One on how things are can be met at dawn.
- Without "then", a condition ends at the first bare comma after a clause. "If A, B and C, D" is
  refused, since B and C may belong to the condition.
- "Again" and "and then" are ignored in a promise. An "again" straight after a condition belongs to
  it, unless a comma or "then" comes first.
- "If elected" and "if I win" go without saying, but are refused straight before "and" or "but".
  "After all" is ignored where it ends a clause, and "after" is otherwise an unknown word.
- The read-back names the subject of an "any" as often as the pledge did.

### Halves and negatives

- After "and", a half with its own verb stands alone, as in "stop singing and dance", and one
  without shares the verb before it, as in "stop singing and dancing".
- "Nobody sings and dances" denies each. "Won't strike, and sing" is refused.
- After a negative about people, a verb of the mayor's with no "I" is refused if those people could
  be doing it, even after ", and". So "the teachers don't strike and close the school" is refused,
  and "nobody sings and close the pub" and "don't close the pub and open the pool" are not.
- After "ban", "stop" or "won't", a half with a new subject and no verb is refused, as in "ban tubas
  and Hamish singing".
- "No" covers a list of things as far as the next article or ", and", so "no goat and a hat" and "no
  goats, a hat for everyone" give the hat. A list that ends without "and" is refused if the last
  thing that "no" would cover follows a bare comma, as in "Agnes gets no goat, hat".
- A negative before "give" is refused if any of those that the gift is for is named by "everyone",
  "every", "each", "all" or "both". "No goats for everyone" and "I won't give the farmers a goat"
  deny one to each of them.
- A half such as "the farmers on strike" is refused after "but", or after a half that ends with a
  thing or with people other than "everyone", though "nobody on strike" isn't. Before a half that
  gives people a verb, it needs ", and" or an earlier "is". Anywhere else it's promised.

### People and words

- "The bakers" means all of them. "A baker" means any one, and is allowed only in a condition.
  It's refused after a negative, as in "if I don't give a baker a hat". "Every", "any" and "no"
  cover a list of bare trades, as in "every baker and farmer".
- A line is refused if it's unclear where the exceptions after "but" end, as in "every baker but
  Agnes and the farmers dance". So is one whose exception may come after the verb, as in "everyone
  sings but Hamish, and Cora dances".
- "Ban", "abolish" and "confiscate" are for the whole town, so "confiscate their goats" and "ban
  goats and hats for the bakers" are refused.
- A small word is skipped only where it changes nothing, and is refused elsewhere. "Will" and "go"
  lead to a verb or to "go to Iris", and "start" to a deed. "Away" goes with "give" or "take". "On"
  goes with a deed, a ban or a thing that someone has. "Free" goes beside a thing, but not as in
  "free the goats". "Off" goes only with "strike", since someone who's "off singing" hasn't stopped.
- A line with an unknown word, "or", "unless", a double negative or opposite promises is refused.

### Pledges to whoever qualifies

- "Who" follows one group, which may be "the bakers". It's refused after a name, a list, "a baker",
  "some" or "someone". It's refused after any exception other than "any" with names left out.
- "Without a goat and a hat" means with neither, as "doesn't have" does. A second "who", "with" or
  "without" is a second qualification.
- "I won't give a hat to anyone who sings" denies one to each singer. With "everyone", it's refused.
- "They" finds its "any" even if the conditions name other people too, or come last. It can't refer
  to an "anyone who". Inside a condition, it can only go straight on from its "any", as in "if
  anyone sings and they have a goat".
- The read-back begins the qualification with "anyone" or "any baker", however it was put.
- The diary gives the first names of all whom a step served, even if nothing changed for them. The
  count of pledges that took effect, and a headline's count of a pile-up, count a pledge once.
- Circles go by what a step owed to the people whom it served. Everyone over whom the same pledges
  collided is in one story, whichever side stood for each of them.
- Voters treat the qualification as one more "if": they see chains and circles through it, and may
  call it a big one.
- A hearer whom it could cover asks, with no condition, for all that they lack at dawn and haven't
  heard promised. That ranks just ahead of "that's a big if". Someone who has a goat already doesn't
  ask for one, even if the pledge says "who gets a goat".
