// Puts a pledge in many ways, and holds each to a plain wording of the same pledge.
import ../samples { lists_of }
import ./helpers { expect_same, expect_same_or_refused, is_refused }

test "a ban that says who it's for takes from just them, or is refused" {
  verb = each("ban", "abolish", "confiscate")
  items = each("goats", "goats,tubas", "goats,tubas,hats").split(',').list()
  plain = "take {items.join(" and ")} from Edith"
  for listed in lists_of(items) {
    expect_same_or_refused("I will {verb} {listed} for Edith", plain)
    expect_same_or_refused(
      "the pub closes if I {verb} {listed} for you",
      "the pub closes if {plain}",
    )
    expect_same_or_refused("{verb} singing and {listed} for you", "you stop singing and {plain}")
    for owner in ["your", "her", "his", "their"] {
      expect_same_or_refused("if Edith sings, {verb} {owner} {listed}", "if Edith sings, {plain}")
      expect_same_or_refused("{verb} cakes and {owner} {listed}", "{verb} cakes and {plain}")
      expect_same_or_refused("{verb} {owner} singing", "Edith stops singing")
    }
  }
}

test "a gift that's set apart from a ban is still given" {
  line = each(
    "ban the tubas, and hats for all",
    "ban tubas but hats for all",
    "ban tubas and give everyone hats",
  )
  expect_same(line, "nobody has a tuba and everyone gets a hat")
}

test "'it' is taken for a place only if nothing named since would suit its verb" {
  between = each(
    "every baker gets a goat",
    "I take the tuba from Hamish",
    "a medal for Iris",
    "the teachers go on strike",
    "I ban singing",
  )

  for start in ["if the library closes, {between}", "the pub opens, and {between}"] {
    place = if start.starts_with("if") { "the library" } else { "the pub" }
    for verb in [
      "keeps IT",
      "I will keep IT",
      "I won't keep IT",
      "we save IT",
      "keep the pool and IT",
    ] {
      expect is_refused("{start}, and {verb.replace("IT", "it")}")
    }

    for verb in ["I will reopen IT", "IT opens", "I will keep IT open", "IT stays open"] {
      line = "{start}, and {verb}"
      expect_same(line.replace("IT", "it"), line.replace("IT", place))
    }
  }

  for verb in ["keep", "save"] {
    line = "if {between}, the pool opens and I will {verb}"
    expect_same("{line} it", "{line} the pool")
  }
}

test "what may be lost along with the rest isn't only given" {
  things = each("her hat,her goat", "her hat,her tuba,her goat").split(',').list()
  for listed in lists_of(things) {
    for frame in ["WHAT", "if WHAT, the pub closes", "Iris sings and WHAT"] {
      expect is_refused(frame.replace("WHAT", "Cora loses {listed} to Agnes"))
    }
  }

  for gift in [" and a goat for Agnes", " and the goats go to Agnes", ", and a goat to Agnes"] {
    expect_same("Cora loses her hat{gift}", "Cora loses her hat and Agnes gets a goat")
  }
}

test "'that baker' is never met by a different baker" {
  line = each(
    "if a baker sings and that baker dances, the pub closes",
    "if any baker sings, the pub closes if that baker dances",
    "if any farmer sings and I give that farmer a hat, the pub closes",
  )

  expect is_refused(line)
}
