# Reviews

Bugs that have been fixed are taken out, and the rest keep their numbers.

## 2027-01-07, at f1800a6

**Tried.** About 330 hand-written wordings, checked by their read-backs. 1,500 generated games with
repeats and qualifications, against a separate model of the steps, the people served, the collisions
and their hearers. 2,292 different offers from voters, all accepted. 200,000 garbled lines, bad
bytes, odd numbers after "repeat", empty input and the game piped into itself, with no panic. 3,000
pledges, and a line of 5,000 clauses, each in about a second or less.

The day, the collisions and "repeat" held up. Bug 4 is in how a line is read. Each input is a new
game with `--seed 1`, and "rule" means one in NOTES.md.

### Bugs, worst first

**4. "Is singing and off strike" waits for a strike to end.** Input: "Agnes sings", "anyone who is
singing and off strike gets a medal", "if Agnes is singing and off strike, the pub closes", "vote".
Agnes is singing and isn't on strike, so she should get a medal and the pub should close (rules 3
and 9). NOTES.md says that "is off strike" needs no change, and that a half with no verb shares the
one before it. Both pledges are read as "comes off strike", and are listed as still waiting. "Is off
strike and singing" and "is singing and is off strike" both work. It goes wrong with a new subject
too, as in "if Agnes is singing and Cora off strike, the pub closes".

### For the owner to decide

These follow NOTES.md or README.md, but could catch a player out.

- A voter may raise a contradiction between two pledges that fit together. After "anyone who has a
  goat gets a hat" and "nobody without a goat gets a hat", Felix wants it settled, though they never
  collide that day.
- "The pub closes if the pool opens, and the museum opens" makes the museum a condition, so the pub
  stays open when the pool opens. README.md says that ", and" parts two halves, and only NOTES.md
  says that all after a trailing "if" is a condition.
- "If the pool is closed and the pub open" is met at dawn, but "if the pool is closed and the pub
  and the school open" waits for both to be reopened. The agent does whisper a warning.

README.md's first four limits behave as it says. The owner has settled those already.

## 2027-01-07, at 7f8e317

The code was as it was for the review above. The numbers here go on from it.

**Tried.** 2,000 generated games, with about 13,500 answers of `yes`, against a separate reader of
the game's English. That checked that an offer means what it says, and the vote, the diary's
consequences, the lead story's links, the circles that are printed, the facts in letters and the
poll. Those games had repeats, but no qualifications, which I tried in the paper by hand. Also
extreme seeds, CRLF, control characters, unreadable input and a line of 40 MB. None showed a bug.

Then about 80 wordings of kinds that the first review didn't list: replies to a voter, "it", small
words inside a condition, and one half leaning on another. All the bugs are there. Each input is a
new game with `--seed 1`, followed by "vote", and "rule" means one in NOTES.md.

### Bugs, worst first

**10. The voter whom you address is put into the pledge.** Input: "no", "no", and then, to Felix's
question, "Felix, the plumbers will lose their bicycles". It should be about the plumbers alone, or
be refused (rule 6), as "Agnes, the pub will close" is. It's read back as "Felix and every plumber
will have no bicycle", and the headline is FELIX LOSES HIS BICYCLE. "Medals for the farmers, Agnes",
said to Agnes, promises her one too.

### For the owner to decide

- "Done!", as an answer to "Will you promise...?", holds the election at once, and the campaign is
  over. "Sure", "ok" and "absolutely" all mean yes. Neither the help nor README.md says that "done"
  means `vote`.
- "If everyone isn't singing" waits until nobody is, and "everyone won't get a goat" takes the
  farmers' goats. "I won't give everyone a goat" is refused for the same doubt over "not all".
