// The doubts about particular verbs: "ban", "keep it" and "lose ... to".
import server/scenarios
import ../playing { after_typing, expect_read_back, expect_refused }
import ../samples { lists_of }
import ./helpers { expect_same, expect_same_or_refused, is_refused, read_back }

test "a ban on some people isn't read as a ban on everyone, or as a gift" {
  line = each(
    "if the bakers get goats, I will confiscate their goats",
    "I will confiscate your goat",
    "I will ban goats and tubas for the bakers",
  )

  expect read_back(line) fails :personal_ban
}

test "a ban that says who it's for takes from just them, or is refused" {
  verb = each("ban", "abolish", "confiscate")
  items = each("goats", "goats,tubas", "goats,tubas,hats").split(',').list()
  plain = "take {items.join(" and ")} from Edith"
  for listed in lists_of(items) {
    expect_same_or_refused("I will {verb} {listed} for Edith", plain)
    expect_same_or_refused(
      "the pub closes if I {verb} {listed} for you",
      "the pub closes if {plain}",
    )
    expect_same_or_refused("{verb} singing and {listed} for you", "you stop singing and {plain}")
    for owner in ["your", "her", "his", "their"] {
      expect_same_or_refused("if Edith sings, {verb} {owner} {listed}", "if Edith sings, {plain}")
      expect_same_or_refused("{verb} cakes and {owner} {listed}", "{verb} cakes and {plain}")
      expect_same_or_refused("{verb} {owner} singing", "Edith stops singing")
    }
  }
}

test "a gift that's set apart from a ban is still given" {
  line = each(
    "ban the tubas, and hats for all",
    "ban tubas but hats for all",
    "ban tubas and give everyone hats",
  )
  expect_same(line, "nobody has a tuba and everyone gets a hat")
}

test "'it' is taken for a place only if nothing named since would suit its verb" {
  between = each(
    "every baker gets a goat",
    "I take the tuba from Hamish",
    "a medal for Iris",
    "the teachers go on strike",
    "I ban singing",
  )

  for start in ["if the library closes, {between}", "the pub opens, and {between}"] {
    place = if start.starts_with("if") { "the library" } else { "the pub" }
    for verb in [
      "keeps IT",
      "I will keep IT",
      "I won't keep IT",
      "we save IT",
      "keep the pool and IT",
    ] {
      expect is_refused("{start}, and {verb.replace("IT", "it")}")
    }

    for verb in ["I will reopen IT", "IT opens", "I will keep IT open", "IT stays open"] {
      line = "{start}, and {verb}"
      expect_same(line.replace("IT", "it"), line.replace("IT", place))
    }
  }

  for verb in ["keep", "save"] {
    line = "if {between}, the pool opens and I will {verb}"
    expect_same("{line} it", "{line} the pool")
  }
}

test "keeping a goat doesn't open a place" with scenarios {
  expect_refused([
    "if the library closes, every baker gets a goat and I will keep it",
    "if the library closes, every baker gets a goat and keeps it",
  ])
}

test "'it' is still the place that's reopened or kept open" with scenarios {
  after_typing("if the library closes, I will give every baker a goat and reopen it", text => {
    expect text.contains("9:00 The library opened and every baker got a goat.")
  })

  expect_read_back(
    "if the pub closes, I will keep it open",
    "If the pub closes, the pub will be open",
  )
}

test "what may be lost along with the rest isn't only given" {
  things = each("her hat,her goat", "her hat,her tuba,her goat").split(',').list()
  for listed in lists_of(things) {
    for frame in ["WHAT", "if WHAT, the pub closes", "Iris sings and WHAT"] {
      expect is_refused(frame.replace("WHAT", "Cora loses {listed} to Agnes"))
    }
  }

  for gift in [" and a goat for Agnes", " and the goats go to Agnes", ", and a goat to Agnes"] {
    expect_same("Cora loses her hat{gift}", "Cora loses her hat and Agnes gets a goat")
  }
}
