// Where a small word is skipped, and where it gets a line refused.
import server/scenarios
import ../playing { expect_refused }
import ./helpers { expect_same, expect_same_or_refused, is_refused, lone_frames, read_back }

test "an end to the strike isn't read as a strike" {
  line = each(
    "the plumbers will be strike free",
    "the plumbers will be free of strikes",
    "the plumbers strike must go",
  )

  expect read_back(line) fails :loose_word(_)
}

test "small words that undo a deed or a thing are never just skipped" {
  (half, meant) = each(
    ("the plumbers stay DEED free", "the plumbers aren't DEED"),
    ("the plumbers are free of DEED", "the plumbers aren't DEED"),
    ("the plumbers DEED must go", "the plumbers stop DEED"),
    ("the plumbers DEED goes away", "the plumbers stop DEED"),
    ("the farmers get free of their goats", "the farmers lose their goats"),
  )

  deed = each("singing", "dancing", "strike")
  for frame in [
    "HALF",
    "HALF and the pub closes",
    "if HALF, Iris sings",
    "if HALF the pub closes",
  ] {
    (said, plain) = (frame.replace("HALF", half), frame.replace("HALF", meant))
    expect_same_or_refused(said.replace("DEED", deed), plain.replace("DEED", deed))
  }
}

test "a thing may still be free, and may go to someone" {
  line = each("free new goats for all", "goats go free to everyone", "everyone gets a goat free")
  expect_same("if Iris sings {line}", "if Iris sings, everyone gets a goat")
}

// A line in which HALF could pass for one more item of a list, and what such a half is about.
table Neighbor | line: Str                         | noun: Str {
  got          | "everyone gets a hat JOIN HALF"   | "the goats"
  lost         | "Cora loses her hat JOIN HALF"    | "her goat"
  gift         | "HALF JOIN hats for everyone"     | "the goats"
  opened       | "I will open the pool JOIN HALF"  | "the pub"
  opens        | "HALF JOIN the museum opens"      | "the library"
  banned       | "ban singing JOIN HALF"           | "the dancing"
  stopped      | "Gwen comes off strike JOIN HALF" | "the dancing"
  recipient    | "hats for the bakers JOIN HALF"   | "the farmers"
  sings        | "HALF JOIN Iris sings"            | "Hamish"
}

test "a half that's refused by itself is refused beside any other" {
  neighbor = each(Neighbor.all)
  helper = each("", "must", "will", "does")
  for verb in ["", "go", "goes", "come", "begin", "starts"] {
    for last in ["", "away", "on", "again", "away immediately"] {
      // "And the goats again" says nothing of its own.
      if helper == "" and verb == "" and last is "" | "again" { continue }
      half = "{neighbor.noun} {helper} {verb} {last}"
      expect is_refused(half)
      for join in ["and", ",", ", and"] {
        line = neighbor.line.replace("HALF", half).replace("JOIN", join)
        expect is_refused(line)
        for frame in lone_frames { expect is_refused(frame.replace("WHAT", line)) }
      }
    }
  }
}

test "a small word that changes what's said is never just skipped" {
  line = each(
    "the bakers keep the goats away",
    "the bakers keep away the goats",
    "the plumbers keep the strike away",
    "give the bakers a hat, and the goats away",
    "the goats must go for everyone",
    "everyone gets on a bicycle",
    "everyone loses their goats, and hats on",
    "ban tubas and free the goats",
    "close the pub and start a library",
    "the bakers lose their hats and own goats",
    "the bakers lose their hats and will own goats",
    "the bakers start off singing",
    "the bakers go off singing",
    "give hats to Iris, her and Cora",
  )

  for frame in ["WHAT", "WHAT, and the bridge closes", "if Gwen sings, WHAT"] {
    expect is_refused(frame.replace("WHAT", line))
  }
}

test "a small word is still skipped where it changes nothing" {
  (line, plain) = each(
    ("take away the goats from the bakers", "the bakers lose their goats"),
    ("give away goats to the bakers", "goats for the bakers"),
    ("give the goats away to the bakers", "goats for the bakers"),
    ("the goats must go to the bakers", "goats for the bakers"),
    ("both of the bakers get a goat of their own", "goats for the bakers"),
    ("a free new goat of their own for each of the bakers", "goats for the bakers"),
    ("the bakers will also go get their own goats immediately", "goats for the bakers"),
    ("Agnes has a hat and a medal on", "Agnes has a hat and a medal"),
    ("anyone who has a hat on gets a goat", "anyone who has a hat gets a goat"),
    ("a ban on goats and on hats", "ban goats and hats"),
    ("Agnes will do a dance", "Agnes dances"),
    ("Agnes will do no singing", "Agnes isn't singing"),
    ("Agnes sings away", "Agnes sings"),
    ("the plumbers will start a strike", "the plumbers strike"),
    ("the plumbers must go off strike", "the plumbers stop striking"),
  )

  for frame in [
    "WHAT",
    "go on, WHAT",
    "if the pub closes WHAT",
    "WHAT if the pub closes",
    "if the pub closes, I promise that WHAT",
  ] {
    expect_same(frame.replace("WHAT", line), frame.replace("WHAT", plain))
  }
}

test "a half doesn't take on the other half's meaning" with scenarios {
  expect_refused([
    "everyone gets a hat, and the goats must go",
    "the library must go, and the museum opens",
    "ban singing, and the dancing will begin",
    "the bakers keep the goats away",
    "if Cora gets a hat and her goat goes away, the pub closes",
  ])
}
