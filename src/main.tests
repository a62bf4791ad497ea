// These tests run the real main on a simulated machine.
import server/scenarios { run_command }

// Plays the lines, and checks what's printed as running text.
fn after_typing(input: Str, check_output: fn(Str)) {
  scenarios.run(main, autostart: false, () => {
    played = run_command("--seed 1", input: input)
    expect played.exit_code == 0 and played.stderr == ""
    check_output(played.stdout.words().list().join(" "))
  })
}

test "the game opens by introducing the town" with scenarios {
  after_typing("", text => { expect text.contains("bakers (Agnes, Barnaby)") })
}

test "pledges are taken until the vote, and then set each other off" with scenarios {
  after_typing("yes\nif a baker gets a goat, the pub closes\nvote\nthe pool opens\n", text => {
    expect text.contains("Pledge 1: If the library closes, every baker will have a goat.")
    expect text.contains("The pub closed.") and text.contains("2 pledges, of which 2 took effect")
  })
}

test "the end of the input holds the election, and quitting doesn't" with scenarios {
  is_quitting = each(false, true)
  after_typing(if is_quitting { "yes\nquit\n" } else { "yes" }, text => {
    expect text.contains("Every baker got a goat.") != is_quitting
  })
}

test "dodges, commands and muddles promise nothing" with scenarios {
  after_typing("no\n\nhelp\ntown\npledges\nfree \u{1b}[2Jllamas\nif the pub closes\n", text => {
    expect text.count("(Nothing was promised.)") == 2 and not text.contains("\u{1b}")
    expect text.contains("took office with 0 pledges")
  })
}

test "the agent warns of a condition that waits for what's so already" with scenarios {
  after_typing("if the pub opens, Iris sings\nif the pub is open, Cora sings\nyes\n", text => {
    expect text.count("Your agent whispers") == 1 and text.contains("the pub is open already")
    expect text.contains("Cora started singing.") and not text.contains("Iris started singing")
  })
}

test "no line ends the game by accident" (line: Text) {
  var session = Game(1), reply = Page()
  session.respond(edit reply, "if {line}")
  expect not session.is_over and not reply.lines.is_empty()
}

test "a pledge on what doesn't happen isn't set off when it does happen" with scenarios {
  lines = [
    "the school closes",
    "if the school doesn't close, Iris sings",
    "Iris sings if the school stays open",
    "vote",
  ]

  after_typing(lines.join("\n"), text => {
    expect not text.contains("Iris started singing")
    expect text.count("(Nothing was promised.)") == 2 and text.contains("took office with 1 pledge")
  })
}

test "a condition that something doesn't happen, or lasts, is refused" with scenarios {
  line = each(
    "if no baker gets a goat, the pub closes",
    "if the pub closes and nobody sings, Iris dances",
    "if Cora keeps her goat, Iris sings",
    "Iris sings if I don't close the school",
    "if the pool never opens, Iris sings",
    "if the library doesn't close, Iris sings",
  )

  after_typing(line, text => {
    expect text.contains("(Nothing was promised.)") and text.contains("took office with 0 pledges")
  })
}

test "a condition on how things are, or on what stops, takes effect in its turn" with scenarios {
  lines = [
    "if no baker has a goat and the school isn't closed, the pub closes",
    "if the plumbers stop striking, Iris sings",
    "the plumbers stop striking",
    "vote",
  ]

  after_typing(lines.join("\n"), text => {
    order = text.split_text(" was \"").list().filter_map(part => part.words().last()?.to_int())
    expect order == [1, 3, 2]
  })
}

test "a promise may still say what stays, or what doesn't happen" with scenarios {
  after_typing("if the library closes, the school stays open and no baker gets a goat", text => {
    expect text.contains(
      "Pledge 1: If the library closes, the school will be open and no baker will have a goat."
    )
  })
}

test "a condition that asks for a second time, or for an order, is refused" with scenarios {
  lines = [
    "Cora dances",
    "Agnes sings",
    "if the library closes again, Iris sings",
    "if the pub is open again, Iris sings",
    "if Agnes sings and then Cora dances, the pub closes",
    "vote",
  ]

  after_typing(lines.join("\n"), text => {
    expect not text.contains("Iris started singing") and not text.contains("The pub closed")
    expect text.count("(Nothing was promised.)") == 3
  })
}

test "a promise may still say 'again' and 'and then'" with scenarios {
  line = "if the library closes, I will open the library again and then close the pub"
  after_typing(line, text => {
    expect text.contains("The library opened and the pub closed.")
  })
}

test "not giving everyone a goat doesn't take the farmers' goats" with scenarios {
  lines = [
    "I won't give everyone a goat",
    "I won't give every farmer a goat",
    "I won't give goats to all the farmers",
    "vote",
  ]

  after_typing(lines.join("\n"), text => {
    expect not text.contains("lost their goat")
    expect text.count("(Nothing was promised.)") == 3
  })
}

test "a slogan's second half isn't denied along with its first" with scenarios {
  after_typing("no goats, hats for all\nno tubas, medals for everyone", text => {
    expect not text.contains("nobody will have a hat")
    expect text.count("(Nothing was promised.)") == 2 and text.count("\", and\"") == 2
  })
}

test "'and' shows whether a 'no' covers the last thing" with scenarios {
  after_typing("no goats, and hats for all\nno goats, hats and tubas for the bakers", text => {
    expect text.contains("Pledge 1: Nobody will have a goat and everyone will have a hat.")
    expect text.contains(
      "Pledge 2: No baker will have a goat, no baker will have a hat and no baker will have a tuba."
    )
  })
}
