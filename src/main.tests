// These tests run the real main on a simulated machine.
import server/scenarios { run_command }
import ./playing { after_typing, transcript }

// The number of the pledge in each of the diary's entries.
fn diary_order(text: Str) -> List<Int> {
  text.split_text(" was \"").list().filter_map(part => part.words().last()?.to_int())
}

test "the game opens by introducing the town" with scenarios {
  after_typing("", text => { expect text.contains("bakers (Agnes, Barnaby)") })
}

test "pledges are taken until the vote, and then set each other off" with scenarios {
  after_typing("yes\nif a baker gets a goat, the pub closes\nvote\nthe pool opens\n", text => {
    expect text.contains("Pledge 1: If the library closes, every baker will have a goat.")
    expect text.contains("The pub closed.") and text.contains("2 pledges, of which 2 took effect")
  })
}

const readme: [u8] = embed "../README.md"

test "the README's example prints the paper that it shows" with scenarios {
  blocks = readme.utf8_lossy().split_text("```text\n").map(rest => "{rest.cut_text("```").0}")
  [_, answers, paper] = blocks[..] else panic("the README shows the answers, and then the paper")
  after_typing(answers, text => {
    for part in paper.split_text("\n\n") { expect text.contains(part.words().list().join(" ")) }
  })
}

test "the end of the input holds the election, and quitting doesn't" with scenarios {
  is_quitting = each(false, true)
  after_typing(if is_quitting { "yes\nquit\n" } else { "yes" }, text => {
    expect text.contains("Every baker got a goat.") != is_quitting
  })
}

test "dodges, commands and muddles promise nothing" with scenarios {
  after_typing("no\n\nhelp\ntown\npledges\nfree \u{1b}[2Jllamas\nif the pub closes\n", text => {
    expect text.count("(Nothing was promised.)") == 2 and not text.contains("\u{1b}")
    expect text.contains("took office with 0 pledges")
  })
}

test "a short reply prints just what its command does" with scenarios {
  (command, replies) = each(
    ("yes", "y,sure,of course,absolutely,ok,I promise,I will"),
    ("no", "n,pass,dodge,no comment,never"),
    ("vote", "election,done"),
    ("help", "?"),
    ("quit", "exit"),
  )

  // The second line shows whether the game went on, and with whose question.
  scenarios.run(main, autostart: false, () => {
    expected = transcript("{command}\nyou sing")
    for reply in replies.split(',') { expect transcript("{reply}\nyou sing") == expected }
  })
}

const nudge = "(Your agent, who has been taking notes, begs you to stop talking and type vote.)"

test "the agent begs for a vote at every ninth answer, and counts only answers" with scenarios {
  eight_answers = "the pub closes\nno\nno\nrepeat 1\n{"no\n".repeat(4)}help\nllamas\n"
  after_typing(eight_answers, text => { expect text.count(nudge) == 0 })
  after_typing("{eight_answers}no", text => { expect text.count(nudge) == 1 })
  after_typing("no\n".repeat(18), text => { expect text.count(nudge) == 2 })
}

test "the tour comes back to the market after eight stops" with scenarios {
  (answers, stop) = each((23, "BY THE DUCK POND"), (24, "AT THE MARKET"))
  after_typing("no\n".repeat(answers), text => {
    headings = text.split_text("--- In earshot: ").list()
    expect headings[headings.size - 2].contains("--- {stop} ---")
  })
}

test "it takes more than half of the votes to be carried shoulder-high" with scenarios {
  line = "the library and the museum open, the school closes, the bakers get goats, the farmers "
    + "get medals and the plumbers dance"
  (repeats, result) = each(
    (1, "You get 5 of the 10 votes. Your opponent is shown the town's accounts"),
    (2, "You get 6 of the 10 votes. You are carried shoulder-high"),
  )

  after_typing("{line}\n{"no\nno\nrepeat 1\n".repeat(repeats)}vote", text => {
    expect text.contains(result)
  })
}

test "the record starts empty, and one kept promise makes the front page" with scenarios {
  after_typing("pledges\nthe pub closes\nvote", text => {
    expect text.contains("Nothing yet. Enjoy it.")
    expect text.contains(
      "THE PUB CLOSES; MAYOR \"MEANT IT\" It began when the new mayor, against all advice, kept a "
        + "promise."
    )
  })
}

test "the paper makes a remark only the first time" with scenarios {
  after_typing("the pub closes\nthe pub opens\nthe pub closes\nvote", text => {
    expect text.contains("9:00 The pub closed. Our editor is too upset to comment.")
    expect text.contains("14:20 The pub closed. Pledge 3 was")
    expect text.count("Our editor is too upset") == 1
  })
}

test "the agent warns of a condition that waits for what's so already" with scenarios {
  after_typing("if the pub opens, Iris sings\nif the pub is open, Cora sings\nyes\n", text => {
    expect text.count("Your agent whispers") == 1 and text.contains("the pub is open already")
    expect text.contains("Cora started singing.") and not text.contains("Iris started singing")
  })
}

test "no line ends the game by accident" (line: Text) {
  var session = Game(1), reply = Page()
  session.respond(edit reply, "if {line}")
  expect not session.is_over and not reply.lines.is_empty()
}

test "a condition on how things are, or on what stops, takes effect in its turn" with scenarios {
  lines = [
    "if no baker has a goat and the school isn't closed, the pub closes",
    "if the plumbers stop striking, Iris sings",
    "the plumbers stop striking",
    "vote",
  ]

  after_typing(lines.join("\n"), text => { expect diary_order(text) == [1, 3, 2] })
}

test "a pledge finds its people as the day unfolds" with scenarios {
  line = each(
    "anyone who has a goat gets a hat",
    "everyone with a goat gets a hat",
    "whoever has a goat gets a hat",
    "give a hat to anyone who has a goat",
    "if anyone has a goat, they get a hat",
    "if anyone has a goat, give them a hat",
  )

  after_typing("{line}\nif the library closes, every baker gets a goat\nvote", text => {
    expect text.contains("Pledge 1: Anyone who has a goat will have a hat.")
    expect diary_order(text) == [1, 2, 1] and text.contains("2 pledges, of which 2 took effect")
    expect text.contains(
      "9:00 Every farmer got a hat. The town hall calls this a cap on spending. Pledge 1 was "
        + "\"{line}\". It fell due for Cora and Dennis because every farmer had a goat to begin "
        + "with. 11:40 Every baker got a goat."
    )

    expect text.contains(
      "14:20 Every baker got a hat. Pledge 1 was \"{line}\". It fell due for Agnes and Barnaby "
        + "because every baker got a goat at 11:40 (pledge 2). ---"
    )

    expect not text.contains("STILL WAITING")
  })
}

test "'who gets' needs a change" with scenarios {
  goats = "if the library closes, every baker gets a goat"
  after_typing("anyone who gets a goat gets a hat\n{goats}", text => {
    expect diary_order(text) == [2, 1] and text.contains("13:00 Every baker got a hat.")
  })
}

test "a pledge for which nobody qualifies is still waiting" with scenarios {
  line = "every farmer who gets a goat gets a hat"
  after_typing("{line}\nif the library closes, every baker gets a goat", text => {
    expect text.contains("Your agent whispers that every farmer has a goat already")
    expect diary_order(text) == [2] and text.contains("finest work. Pledge 1: \"{line}\"")
  })
}

test "pledges to whoever qualifies go round once for each person" with scenarios {
  lines = [
    "anyone who has a goat loses their goat and gets a hat",
    "anyone who gets a hat gets a goat",
    "if anyone gets a hat, Agnes gets a goat",
    "vote",
  ]

  after_typing(lines.join("\n"), text => {
    expect diary_order(text) == [1, 2, 3, 1, 2]
    for entry in [
      "9:00 Every farmer lost their goat and every farmer got a hat.",
      "10:36 Every farmer got a goat.",
      "12:12 Agnes got a goat.",
      "13:48 Agnes lost her goat and Agnes got a hat.",
      "15:24 Agnes got a goat.",
    ] {
      expect text.contains(entry)
    }

    expect text.count("* Pledge") == 2
      and text.count("* Pledge 1 set off pledge 2, which promised") == 2
  })
}

test "someone who has qualified is served even if they no longer would" with scenarios {
  lines = [
    "if the pub closes, anyone who has a goat sings",
    "Cora loses her goat",
    "the pub closes",
    "Dennis loses his goat",
    "vote",
  ]

  after_typing(lines.join("\n"), text => {
    expect diary_order(text) == [2, 3, 4, 1] and text.contains("15:00 Dennis started singing.")
    expect not text.contains("Cora started singing")
  })
}

test "a qualification can deny, ask for a lack, or have two parts" with scenarios {
  lines = [
    "nobody who is on strike gets a tuba",
    "every teacher without a hat dances",
    "anyone who is on strike and has a bicycle gets a medal",
    "vote",
  ]

  after_typing(lines.join("\n"), text => {
    expect diary_order(text) == [1, 2] and text.contains("finest work. Pledge 3: ")
    expect text.contains("9:00 Hamish lost his tuba.")
      and text.contains("for Gwen and Hamish because")
    expect text.contains("13:00 Every teacher started dancing.")
  })
}

test "a hearer who doesn't qualify asks for what they lack, and is then served" with scenarios {
  after_typing("anyone who has a medal gets a cake\nyes\nvote", text => {
    expect text.contains("Hamish: You said \"anyone who has a medal gets a cake\" at the market.")
    expect text.contains("Will you promise that Hamish will have a medal?")
    expect diary_order(text) == [2, 1]
    expect text.contains("9:00 Hamish got a medal.") and text.contains("13:00 Hamish got a cake.")
  })
}

test "the help shows both ways to promise to whoever qualifies" with scenarios {
  after_typing("help", text => {
    expect text.contains("anyone who has a goat gets a hat if any baker sings, they get a medal")
  })
}

test "a repeat answers the question, wins over a new hearer and is still one pledge"
    with scenarios {
  line = each("repeat 1", "Repeat  1.", " REPEAT\t01 ")
  after_typing("the pub stays open\nno\nno\n{line}\nvote", text => {
    expect text.contains("Pledge 1, again: The pub will be open. Iris: ")
    expect text.contains("You get 1 of the 10 votes")
    expect text.contains("took office with 1 pledge,") and diary_order(text) == [1]
  })
}

test "without a repeat, the next crowd neither votes on a pledge nor writes in" with scenarios {
  line = each("the pub stays open", "if the pool closes, the museum opens")
  after_typing("{line}\nno\nno\nvote", text => {
    expect text.contains("You get 0 of the 10 votes") and not text.contains("Dear Editor")
  })
}

test "a repeated pledge keeps its number and its place" with scenarios {
  after_typing("the pool opens\nthe museum opens\nno\nrepeat 1\nthe school closes\nvote", text => {
    expect text.contains("Pledge 3: The school will be closed.")
    expect diary_order(text) == [1, 2, 3] and text.contains("3 pledges, of which 3 took effect")
  })
}

test "a repeated pledge waits once, and a new hearer writes in about it" with scenarios {
  line = "if the pool closes, the museum opens"
  after_typing("{line}\nno\nno\nrepeat 1\nvote", text => {
    expect text.contains("finest work. Pledge 1: \"{line}\" ---")
    expect text.contains(
      "I heard \"{line}\" with my own ears. Tonight the museum is closed. I would like my baby "
        + "unkissed. Yours, Iris Dewey."
    )
  })
}

test "someone who hears a pledge twice counts it once" with scenarios {
  lines = [
    "every plumber dances",
    "if the pool closes, no plumber dances",
    "no",
    "repeat 1",
    "vote",
  ]
  after_typing(lines.join("\n"), text => {
    expect text.contains("Pledge 1, again: ") and text.contains("You get 0 of the 10 votes")
  })
}

test "a repeat's 'you' is still the voter who asked the first time" with scenarios {
  after_typing("you get a medal\nno\nno\nrepeat 1\nvote", text => {
    expect text.contains("Pledge 1, again: Agnes will have a medal.")
    expect text.contains("9:00 Agnes got a medal.") and not text.contains("Dennis got")
  })
}

test "a repeat is refused at the stop where the pledge was made" with scenarios {
  after_typing("the pub closes\nrepeat 1\nyou sing", text => {
    expect text.contains(
      "Everyone in earshot has heard that pledge already. Save it for a new crowd. (Nothing was "
        + "promised.) Pledge 2: Hamish will be singing."
    )
  })
}

test "a second repeat to the same crowd is refused" with scenarios {
  after_typing("the pub stays open\nno\nno\nrepeat 1\nrepeat 1\nyou sing", text => {
    expect text.count("Pledge 1, again: ") == 1 and text.contains("has heard that pledge already")
    expect text.contains("(Nothing was promised.) Pledge 2: Iris will be singing.")
  })
}

// The line is refused for this reason, and Dennis's question is still open.
fn expect_bad_repeat(line: Str, reason: Str) {
  after_typing("the pub closes\nno\nno\n{line}\nyou sing", text => {
    expect text.contains(reason)
    expect text.contains("(Nothing was promised.) Pledge 2: Dennis will be singing.")
  })
}

test "a repeat needs just one number, in digits" with scenarios {
  line = each("repeat", "repeat -1", "repeat +1", "repeat one", "repeat 1 1", "repeat, 1")
  expect_bad_repeat(line, "Give just its number, in digits.")
}

test "a repeat needs the number of a pledge" with scenarios {
  line = each("repeat 0", "repeat 2", "repeat 99999999999999999999", "repeat 18446744073709551617")
  expect_bad_repeat(line, "You've made no pledge with that number.")
}

test "a longer word isn't the command" with scenarios {
  word = each("repeats", "repeat1")
  expect_bad_repeat("{word} 1", "Nobody here knows what \"{word}\" means.")
}

test "a repeat is quoted from where the voter heard it, and collides before all its hearers"
    with scenarios {
  after_typing("the pub closes\nthe pub opens\nno\nrepeat 1\nvote", text => {
    expect text.contains("Iris: You said \"the pub closes\" in the bus shelter.")
    expect text.contains(
      "will be closed: Pledge 1: \"the pub closes\", heard at the market by Agnes Crumb, Hamish Leek "
        + "and Felix Primer, and in the bus shelter by Dennis Mudd and Iris Dewey. Each side"
    )
  })
}

test "the agent's warning comes with a repeat too" with scenarios {
  after_typing("if the pub opens, Iris sings\nno\nno\nrepeat 1", text => {
    expect text.count("Your agent whispers") == 2
  })
}

test "the list of commands has repeat" with scenarios {
  after_typing("help", text => {
    expect text.count("repeat N say your pledge number N again") == 2
  })
}

test "--help says that the same seed needs the same answers" with scenarios {
  scenarios.run(main, autostart: false, () => {
    help = run_command("--help").stdout.words().list().join(" ")
    expect help.contains("as any other game with this seed, given the same answers")
  })
}
