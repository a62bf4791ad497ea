// Puts a pledge in many ways, and holds each to a plain wording of the same pledge.
import ../samples { lists_of }
import ./helpers { expect_same, expect_same_or_refused, is_refused, lone_frames, read }

test "what any word brings in as a condition is waited for, and isn't promised" {
  opener = each(
    "if",
    "when",
    "once",
    "after",
    "if elected and",
    "if I win and then",
    "if I am elected &",
    "if I'm elected but",
  )

  condition = each(
    "all the bakers sing",
    "all of the farmers get hats",
    "all plumbers dance",
    "all but Hamish sing",
    "all the goats go to Iris",
    "all pubs close",
    "Agnes sings",
    "I promise to ban tubas",
  )

  for line in ["{opener} {condition}, the pool opens", "the pool opens {opener} {condition}"] {
    taken = read(line) catch _ { continue }
    expect not taken.conditions.is_empty()
    expect taken.effects == read("the pool opens").effects
  }
}

test "an aside that brings in nothing changes nothing" {
  aside = each("after all", "if elected", "if I win", "if I am elected", "if I'm elected")
  line = each(
    "{aside}, the pool opens and Iris sings if the pub closes",
    "the pool opens {aside}, and Iris sings if the pub closes",
    "the pool opens {aside}, but Iris sings if the pub closes",
    "the pool opens and Iris sings {aside} if the pub closes",
    "if the pub closes, the pool opens and Iris sings {aside}",
  )

  expect_same(line, "if the pub closes, the pool opens and Iris sings")
}

test "a ban that says who it's for takes from just them, or is refused" {
  verb = each("ban", "abolish", "confiscate")
  items = each("goats", "goats,tubas", "goats,tubas,hats").split(',').list()
  plain = "take {items.join(" and ")} from Edith"
  for listed in lists_of(items) {
    expect_same_or_refused("I will {verb} {listed} for Edith", plain)
    expect_same_or_refused(
      "the pub closes if I {verb} {listed} for you",
      "the pub closes if {plain}",
    )
    expect_same_or_refused("{verb} singing and {listed} for you", "you stop singing and {plain}")
    for owner in ["your", "her", "his", "their"] {
      expect_same_or_refused("if Edith sings, {verb} {owner} {listed}", "if Edith sings, {plain}")
      expect_same_or_refused("{verb} cakes and {owner} {listed}", "{verb} cakes and {plain}")
      expect_same_or_refused("{verb} {owner} singing", "Edith stops singing")
    }
  }
}

test "a gift that's set apart from a ban is still given" {
  line = each(
    "ban the tubas, and hats for all",
    "ban tubas but hats for all",
    "ban tubas and give everyone hats",
  )
  expect_same(line, "nobody has a tuba and everyone gets a hat")
}

test "small words that undo a deed or a thing are never just skipped" {
  (half, meant) = each(
    ("the plumbers stay DEED free", "the plumbers aren't DEED"),
    ("the plumbers are free of DEED", "the plumbers aren't DEED"),
    ("the plumbers DEED must go", "the plumbers stop DEED"),
    ("the plumbers DEED goes away", "the plumbers stop DEED"),
    ("the farmers get free of their goats", "the farmers lose their goats"),
  )

  deed = each("singing", "dancing", "strike")
  for frame in [
    "HALF",
    "HALF and the pub closes",
    "if HALF, Iris sings",
    "if HALF the pub closes",
  ] {
    (said, plain) = (frame.replace("HALF", half), frame.replace("HALF", meant))
    expect_same_or_refused(said.replace("DEED", deed), plain.replace("DEED", deed))
  }
}

test "a thing may still be free, and may go to someone" {
  line = each("free new goats for all", "goats go free to everyone", "everyone gets a goat free")
  expect_same("if Iris sings {line}", "if Iris sings, everyone gets a goat")
}

// A line in which HALF could pass for one more item of a list, and what such a half is about.
table Neighbor | line: Str                         | noun: Str {
  got          | "everyone gets a hat JOIN HALF"   | "the goats"
  lost         | "Cora loses her hat JOIN HALF"    | "her goat"
  gift         | "HALF JOIN hats for everyone"     | "the goats"
  opened       | "I will open the pool JOIN HALF"  | "the pub"
  opens        | "HALF JOIN the museum opens"      | "the library"
  banned       | "ban singing JOIN HALF"           | "the dancing"
  stopped      | "Gwen comes off strike JOIN HALF" | "the dancing"
  recipient    | "hats for the bakers JOIN HALF"   | "the farmers"
  sings        | "HALF JOIN Iris sings"            | "Hamish"
}

test "a half that's refused by itself is refused beside any other" {
  neighbor = each(Neighbor.all)
  helper = each("", "must", "will", "does")
  for verb in ["", "go", "goes", "come", "begin", "starts"] {
    for last in ["", "away", "on", "again", "away immediately"] {
      // "And the goats again" says nothing of its own.
      if helper == "" and verb == "" and last is "" | "again" { continue }
      half = "{neighbor.noun} {helper} {verb} {last}"
      expect is_refused(half)
      for join in ["and", ",", ", and"] {
        line = neighbor.line.replace("HALF", half).replace("JOIN", join)
        expect is_refused(line)
        for frame in lone_frames { expect is_refused(frame.replace("WHAT", line)) }
      }
    }
  }
}

test "a small word that changes what's said is never just skipped" {
  line = each(
    "the bakers keep the goats away",
    "the bakers keep away the goats",
    "the plumbers keep the strike away",
    "give the bakers a hat, and the goats away",
    "the goats must go for everyone",
    "everyone gets on a bicycle",
    "everyone loses their goats, and hats on",
    "ban tubas and free the goats",
    "close the pub and start a library",
    "the bakers lose their hats and own goats",
    "the bakers lose their hats and will own goats",
    "the bakers start off singing",
    "the bakers go off singing",
    "give hats to Iris, her and Cora",
  )

  for frame in ["WHAT", "WHAT, and the bridge closes", "if Gwen sings, WHAT"] {
    expect is_refused(frame.replace("WHAT", line))
  }
}

test "a small word is still skipped where it changes nothing" {
  (line, plain) = each(
    ("take away the goats from the bakers", "the bakers lose their goats"),
    ("give away goats to the bakers", "goats for the bakers"),
    ("give the goats away to the bakers", "goats for the bakers"),
    ("the goats must go to the bakers", "goats for the bakers"),
    ("both of the bakers get a goat of their own", "goats for the bakers"),
    ("a free new goat of their own for each of the bakers", "goats for the bakers"),
    ("the bakers will also go get their own goats immediately", "goats for the bakers"),
    ("Agnes has a hat and a medal on", "Agnes has a hat and a medal"),
    ("anyone who has a hat on gets a goat", "anyone who has a hat gets a goat"),
    ("a ban on goats and on hats", "ban goats and hats"),
    ("Agnes will do a dance", "Agnes dances"),
    ("Agnes will do no singing", "Agnes isn't singing"),
    ("Agnes sings away", "Agnes sings"),
    ("the plumbers will start a strike", "the plumbers strike"),
    ("the plumbers must go off strike", "the plumbers stop striking"),
  )

  for frame in [
    "WHAT",
    "go on, WHAT",
    "if the pub closes WHAT",
    "WHAT if the pub closes",
    "if the pub closes, I promise that WHAT",
  ] {
    expect_same(frame.replace("WHAT", line), frame.replace("WHAT", plain))
  }
}

test "a 'no' that replies to the voter never denies the pledge after it" {
  opening = each("", "also", "I promise", "I pledge that", "if elected", "if I win", "that")
  pledge = each(
    "the farmers keep their goats",
    "the new teachers will go on strike",
    "a goat for every baker",
    "a free goat for every baker",
    "your goats go to Iris",
    "our bakers sing",
    "farmers keep their goats",
    "goats for the bakers",
    "free goats for the bakers",
    "every baker gets a goat",
    "Agnes dances",
    "I'll open the pool",
    "the pub closes",
    "nobody sings",
    "whoever sings gets a hat",
  )

  // With nothing between them, these are the denials "no farmers" and "no goats".
  if opening == "" and pledge.words().first() is "farmers" | "goats" | "free" { return }
  for frame in ["WHAT", "WHAT if the pub closes", "if the pub closes, WHAT"] {
    line = frame.replace("WHAT", "{opening} {pledge}")
    expect_same("no, {line}", line)
    expect_same_or_refused("no {line}", line)
    expect_same_or_refused(frame.replace("WHAT", "no {opening} {pledge}"), line)
  }
}

test "'it' is taken for a place only if nothing named since would suit its verb" {
  between = each(
    "every baker gets a goat",
    "I take the tuba from Hamish",
    "a medal for Iris",
    "the teachers go on strike",
    "I ban singing",
  )

  for start in ["if the library closes, {between}", "the pub opens, and {between}"] {
    place = if start.starts_with("if") { "the library" } else { "the pub" }
    for verb in [
      "keeps IT",
      "I will keep IT",
      "I won't keep IT",
      "we save IT",
      "keep the pool and IT",
    ] {
      expect is_refused("{start}, and {verb.replace("IT", "it")}")
    }

    for verb in ["I will reopen IT", "IT opens", "I will keep IT open", "IT stays open"] {
      line = "{start}, and {verb}"
      expect_same(line.replace("IT", "it"), line.replace("IT", place))
    }
  }

  for verb in ["keep", "save"] {
    line = "if {between}, the pool opens and I will {verb}"
    expect_same("{line} it", "{line} the pool")
  }
}

test "what may be lost along with the rest isn't only given" {
  things = each("her hat,her goat", "her hat,her tuba,her goat").split(',').list()
  for listed in lists_of(things) {
    for frame in ["WHAT", "if WHAT, the pub closes", "Iris sings and WHAT"] {
      expect is_refused(frame.replace("WHAT", "Cora loses {listed} to Agnes"))
    }
  }

  for gift in [" and a goat for Agnes", " and the goats go to Agnes", ", and a goat to Agnes"] {
    expect_same("Cora loses her hat{gift}", "Cora loses her hat and Agnes gets a goat")
  }
}

test "'that baker' is never met by a different baker" {
  line = each(
    "if a baker sings and that baker dances, the pub closes",
    "if any baker sings, the pub closes if that baker dances",
    "if any farmer sings and I give that farmer a hat, the pub closes",
  )

  expect is_refused(line)
}
