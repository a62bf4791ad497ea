# Reviews

## 2027-01-07, at f1800a6

**Tried.** About 330 hand-written wordings, checked by their read-backs. 1,500 generated games with
repeats and qualifications, against a separate model of the steps, the people served, the collisions
and their hearers. 2,292 different offers from voters, all accepted. 200,000 garbled lines, bad
bytes, odd numbers after "repeat", empty input and the game piped into itself, with no panic. 3,000
pledges, and a line of 5,000 clauses, each in about a second or less.

The day, the collisions and "repeat" held up. Bugs 1 to 4 are in how a line is read. Each input is a
new game with `--seed 1`, and "rule" means one in NOTES.md.

### Bugs, worst first

**1. A second half that ends in "must go" or "begins" promises its opposite.**

| Input | Read back as |
|-|-|
| everyone gets a hat, and the goats must go | Everyone will have a hat and everyone will have a goat. |
| Hamish gets a medal and his tuba goes away | Hamish will have a medal and Hamish will have a tuba. |
| I will open the pool, and the pub must go | The pool and the pub will be open. |
| the plumbers come off strike, and the dancing begins | No plumber will be on strike and no plumber will be dancing. |
| ban singing, and the dancing will begin | Nobody will be singing and nobody will be dancing. |

Each should promise what it says, or be refused (rule 6), as "the goats must go" and "the pub must
go" are by themselves. After the first, the paper reports that eight people got a goat. After
"everyone dances", the fourth stops the plumbers dancing, and is reported as colliding with it.
Conditions go wrong too: "if Cora gets a hat and her goat goes away, the pub closes" waits for her
to get a goat.

**2. A qualification with "that" for "who" is promised, and its people aren't picked out.**

| Input | Read back as |
|-|-|
| give a medal to the teachers and the plumbers that don't strike | Every teacher will have a medal and no plumber will be on strike. |
| take the tubas from the teachers and plumbers that go on strike | No teacher will have a tuba and every plumber will be on strike. |
| hats for the bakers and farmers that sing | Every baker will have a hat and every farmer will be singing. |
| everyone that has a goat, gets a hat | Everyone will have a goat and everyone will have a hat. |

Each should be read as a qualification, or be refused (rules 1 and 6), as the first and last are
with "who". The first ends the strike, which nobody promised. The second leaves Hamish his tuba, and
the last hands out eight goats.

**3. "That baker" is met by a different baker.** Input: "Agnes sings", "Barnaby dances", "if a baker
sings and that baker dances, the pub closes", "vote". No baker does both, so the pub should stay
open, or the line be refused (rule 7). It closes, "because Agnes started singing ... and Barnaby
started dancing". NOTES.md lets a subject that's named twice differ, but "that baker" says that it's
the same one.

**4. "Is singing and off strike" waits for a strike to end.** Input: "Agnes sings", "anyone who is
singing and off strike gets a medal", "if Agnes is singing and off strike, the pub closes", "vote".
Agnes is singing and isn't on strike, so she should get a medal and the pub should close (rules 3
and 9). NOTES.md says that "is off strike" needs no change, and that a half with no verb shares the
one before it. Both pledges are read as "comes off strike", and are listed as still waiting. "Is off
strike and singing" and "is singing and is off strike" both work.

**5. `--help` is wrong about `--seed`.** It says that you "meet the same voters in the same order as
any other game with this seed". With seed 1, six answers of "no" bring Barnaby, Edith and Dennis to
the third stop, and six of "yes" bring Barnaby, Edith and Iris. Either the crowds should match, or
the help should say "given the same answers", as README.md does.

### For the owner to decide

These follow NOTES.md or README.md, but could catch a player out.

- A voter may raise a contradiction between two pledges that fit together. After "anyone who has a
  goat gets a hat" and "nobody without a goat gets a hat", Felix wants it settled, though they never
  collide that day.
- "The pub closes if the pool opens, and the museum opens" makes the museum a condition, so the pub
  stays open when the pool opens. README.md says that ", and" parts two halves, and only NOTES.md
  says that all after a trailing "if" is a condition.
- "If the pool is closed and the pub open" is met at dawn, but "if the pool is closed and the pub
  and the school open" waits for both to be reopened. The agent does whisper a warning.

README.md's four limits behave as it says. The owner has settled those already.
