// How far "not", "won't" and "no" reach, in a promise, a gift and a condition.
import server/scenarios
import ../playing { disputes, events, expect_read_back, expect_refused }
import ../town { Deed, personal_facts }
import ./helpers { expect_same, expect_same_or_refused, is_refused, joins, promised, read_back }

test "what has no verb of its own shares the one before it" {
  line = each(
    "Agnes stops singing and striking",
    "Agnes comes off strike and singing",
    "Agnes stops singing and her strike",
    "Agnes isn't singing and on strike",
    "Agnes won't sing and strike",
    "Agnes won't sing and go on strike",
    "Agnes will not go on strike and sing",
    "Agnes won't be on strike and sing",
    "Agnes never sings and strikes",
  )

  neither = [Deed.sing, Deed.strike].flat_map(deed => personal_facts([:agnes], :does(deed), false))
  expect promised(line) == Set.of(neither)
}

test "a 'not' that may or may not cover the second half is refused" {
  line = each(
    "Agnes won't sing and get a hat",
    "Agnes will not get a goat and sing",
    "the plumbers won't strike and start dancing",
    "if Agnes doesn't have a goat and sing, the pub closes",
    "I won't close the pub and ban singing",
    "I'll never close the pub and close the school",
    "I won't give goats to the bakers and hats to the farmers",
  )

  expect read_back(line) fails :unclear_negative
}

test "a half that plainly stands alone is free of the 'not' before it" {
  expect read_back("I won't close the pub and will open the pool")
    == "the pub and the pool will be open"
  expect read_back("I won't give goats to bakers and hats for all")
    == "no baker will have a goat and everyone will have a hat"
  expect read_back("Hamish no longer sings and goes on strike")
    == "Hamish will not be singing and Hamish will be on strike"
  expect read_back("the plumbers don't strike and start dancing")
    == "no plumber will be on strike and every plumber will be dancing"
}

test "a negative doesn't cross the ', and' that ends its half" {
  hats_alone = "no baker will have a goat and every baker will have a hat"
  expect read_back("the bakers get no goats, and hats") == hats_alone
  expect read_back("the bakers won't get goats, and get hats") == hats_alone
  expect read_back("the plumbers won't strike, and sing") fails :unclear_negative
}

// What the mayor can do, in the forms that follow "will" and "Edith".
table Undertaking | plain: Str                        | inflected: Str {
  close           | "close the school"                | "closes the school"
  open            | "reopen the pool"                 | "reopens the pool"
  keep            | "keep the pub shut"               | "keeps the pub shut"
  give            | "give Iris a medal"               | ""
  seize           | "take the goats from the farmers" | ""
  ban             | "ban tubas"                       | ""
}

test "a verb that the negative before it may cover is never promised" {
  second = each(Undertaking.all)
  for said in [
    "strike", "sing and dance", "get a hat", "be on strike", "go on strike", "do a dance",
  ] {
    for start in [
      "the teachers won't",
      "Edith will not",
      "everyone but Iris must never",
      "the teachers will get cakes but won't",
      "the pub closes and the teachers will no longer",
      "Edith doesn't",
      "the teachers don't",
      "the teachers never",
      "nobody will",
      "no teacher shall",
      "no teachers",
    ] {
      for join in joins {
        expect is_refused("{start} {said}{join} {second.plain}")
        expect is_refused("if the library closes, {start} {said}{join} {second.plain}")
      }
    }
  }

  for join in joins {
    expect is_refused("nobody will strike{join} will {second.plain}")
    expect is_refused("no teachers are on strike{join} {second.plain}")
    if second.inflected == "" { continue }
    for first in ["nobody strikes", "no teacher is on strike", "Edith never strikes"] {
      expect is_refused("{first}{join} {second.inflected}")
    }
  }

  expect is_refused("the bridge won't close and {second.plain}")
  expect is_refused("if the teachers won't be singing and {second.plain}, Iris dances")
}

test "a deed that leans on a \"won't\" isn't promised" {
  second = each("singing", "on strike", "a dance", "do a dance")
  expect is_refused("Agnes won't have a hat and {second}")
}

test "an undertaking that no negative can reach is still promised" {
  second = each(Undertaking.all).plain
  for (first, join) in [
    ("the teachers won't strike", " and I will"),
    ("nobody will strike", " and I will"),
    ("the teachers won't strike", " and will"),
    ("the teachers won't strike", " but"),
    ("the teachers won't strike and will dance", " and"),
    ("the teachers won't strike and Iris dances", " and"),
    ("the teachers aren't on strike", " and"),
    ("the teachers stop striking", " and"),
    ("the teachers get no hats", " and"),
    ("no hats for the teachers", " and"),
    ("nobody strikes", " and"),
    ("no teacher has a hat", ", and"),
    ("the bridge won't close", ", and"),
    ("the bridge won't close", ","),
    ("don't close the bridge", " and"),
  ] {
    expect_same("{first}{join} {second}", "I will {second}, and {first}")
  }
}

test "a \"won't\" isn't lost on the second verb" with scenarios {
  expect_refused([
    "the teachers won't strike and close the school",
    "nobody will strike and close the school",
    "the bakers won't dance and take the goats from the farmers",
  ])
}

test "a second half with its own 'will' stands alone, and a list of deeds doesn't" with scenarios {
  both = "The school will be closed and no teacher will be on strike"
  neither = "No teacher will be singing and no teacher will be dancing"
  (line, meaning) = each(
    ("the teachers won't strike, and I will close the school", both),
    ("the teachers won't strike and will close the school", both),
    ("the teachers won't sing and dance", neither),
  )

  expect_read_back(line, meaning)
}

test "\"everyone won't\" and \"if everyone isn't\" mean nobody" with scenarios {
  expect_read_back("everyone won't get a goat", "Nobody will have a goat")
  expect_read_back(
    "if everyone isn't singing, the pub closes",
    "If nobody is singing, the pub will be closed",
  )
}

test "a negative first half leaves the second to happen" {
  lines = [
    "Agnes won't sing and will dance",
    "Agnes gets no goat and a hat",
    "everyone stops singing and dancing",
  ]

  expect events(lines)
    == ["1: Agnes started dancing", "2: Agnes got a hat", "3: Agnes stopped dancing"]
  expect disputes(lines) == ["[1] v [3]: Agnes is dancing"]
}

test "what may be banned or stopped isn't promised" {
  line = each(
    "I will ban tubas and Hamish singing",
    "Agnes stops singing and Cora dancing",
    "I won't keep the pub open and the school closed",
  )

  expect read_back(line) fails :missing_verb
}

test "a half with no verb takes on the negative before it, or is refused" {
  (first, second, meant) = each(
    ("I will ban tubas", "Hamish singing", "Hamish stops singing"),
    ("abolish singing", "the bakers and Iris dancing", "the bakers and Iris stop dancing"),
    ("Agnes stops singing", "everyone but Iris dancing", "everyone but Iris stops dancing"),
    ("Agnes won't be singing", "the plumbers on strike", "the plumbers won't be on strike"),
    ("I won't keep the pub open", "the school closed", "the school won't be closed"),
    ("the pub will not stay open", "the school shut", "the school won't be shut"),
  )

  // A condition can't say "keep" or "stay".
  condition = first.replace("I won't keep the pub", "the pub won't be").replace("stay", "be")
  for join in [" and", ",", ", and"] {
    expect_same_or_refused("{first}{join} {second}", "{first}, and {meant}")
    expect_same_or_refused(
      "if {condition}{join} {second}, then Cora gets a hat",
      "if {condition}, and {meant}, then Cora gets a hat",
    )
  }
}

test "a half with no verb is still read where no negative reaches it" {
  line = each(
    "the plumbers off strike and everyone dancing",
    "the plumbers stop striking, Iris is dancing and everyone but Iris dancing",
    "ban the strike and everyone starts dancing",
  )

  expect read_back(line).ends_with("and everyone will be dancing")
}
