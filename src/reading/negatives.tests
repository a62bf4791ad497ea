// How far "not", "won't" and "no" reach, in a promise, a gift and a condition.
import server/scenarios
import ../playing { after_typing, disputes, events, expect_read_back, expect_refused }
import ../samples { lists_of }
import ../town { Attribute, Deed, Fact, personal_facts }
import ./helpers {
  condition_frames, expect_same, expect_same_or_refused, is_accepted_with, is_refused, joins,
  promised, read, read_back, times_met,
}

test "what has no verb of its own shares the one before it" {
  line = each(
    "Agnes stops singing and striking",
    "Agnes comes off strike and singing",
    "Agnes stops singing and her strike",
    "Agnes isn't singing and on strike",
    "Agnes won't sing and strike",
    "Agnes won't sing and go on strike",
    "Agnes will not go on strike and sing",
    "Agnes won't be on strike and sing",
    "Agnes never sings and strikes",
  )

  neither = [Deed.sing, Deed.strike].flat_map(deed => personal_facts([:agnes], :does(deed), false))
  expect promised(line) == Set.of(neither)
}

test "a 'not' that may or may not cover the second half is refused" {
  line = each(
    "Agnes won't sing and get a hat",
    "Agnes will not get a goat and sing",
    "the plumbers won't strike and start dancing",
    "if Agnes doesn't have a goat and sing, the pub closes",
    "I won't close the pub and ban singing",
    "I'll never close the pub and close the school",
    "I won't give goats to the bakers and hats to the farmers",
  )

  expect read_back(line) fails :unclear_negative
}

test "a half that plainly stands alone is free of the 'not' before it" {
  expect read_back("I won't close the pub and will open the pool")
    == "the pub and the pool will be open"
  expect read_back("I won't give goats to bakers and hats for all")
    == "no baker will have a goat and everyone will have a hat"
  expect read_back("Hamish no longer sings and goes on strike")
    == "Hamish will not be singing and Hamish will be on strike"
  expect read_back("the plumbers don't strike and start dancing")
    == "no plumber will be on strike and every plumber will be dancing"
}

test "a negative doesn't cross the ', and' that ends its half" {
  hats_alone = "no baker will have a goat and every baker will have a hat"
  expect read_back("the bakers get no goats, and hats") == hats_alone
  expect read_back("the bakers won't get goats, and get hats") == hats_alone
  expect read_back("the plumbers won't strike, and sing") fails :unclear_negative
}

// What the mayor can do, in the forms that follow "will" and "Edith".
table Undertaking | plain: Str                        | inflected: Str {
  close           | "close the school"                | "closes the school"
  open            | "reopen the pool"                 | "reopens the pool"
  keep            | "keep the pub shut"               | "keeps the pub shut"
  give            | "give Iris a medal"               | ""
  seize           | "take the goats from the farmers" | ""
  ban             | "ban tubas"                       | ""
}

test "a verb that the negative before it may cover is never promised" {
  second = each(Undertaking.all)
  for said in [
    "strike", "sing and dance", "get a hat", "be on strike", "go on strike", "do a dance",
  ] {
    for start in [
      "the teachers won't",
      "Edith will not",
      "everyone but Iris must never",
      "the teachers will get cakes but won't",
      "the pub closes and the teachers will no longer",
      "Edith doesn't",
      "the teachers don't",
      "the teachers never",
      "nobody will",
      "no teacher shall",
      "no teachers",
    ] {
      for join in joins {
        expect is_refused("{start} {said}{join} {second.plain}")
        expect is_refused("if the library closes, {start} {said}{join} {second.plain}")
      }
    }
  }

  for join in joins {
    expect is_refused("nobody will strike{join} will {second.plain}")
    expect is_refused("no teachers are on strike{join} {second.plain}")
    if second.inflected == "" { continue }
    for first in ["nobody strikes", "no teacher is on strike", "Edith never strikes"] {
      expect is_refused("{first}{join} {second.inflected}")
    }
  }

  expect is_refused("the bridge won't close and {second.plain}")
  expect is_refused("if the teachers won't be singing and {second.plain}, Iris dances")
}

test "a deed that leans on a \"won't\" isn't promised" {
  second = each("singing", "on strike", "a dance", "do a dance")
  expect is_refused("Agnes won't have a hat and {second}")
}

test "an undertaking that no negative can reach is still promised" {
  second = each(Undertaking.all).plain
  for (first, join) in [
    ("the teachers won't strike", " and I will"),
    ("nobody will strike", " and I will"),
    ("the teachers won't strike", " and will"),
    ("the teachers won't strike", " but"),
    ("the teachers won't strike and will dance", " and"),
    ("the teachers won't strike and Iris dances", " and"),
    ("the teachers aren't on strike", " and"),
    ("the teachers stop striking", " and"),
    ("the teachers get no hats", " and"),
    ("no hats for the teachers", " and"),
    ("nobody strikes", " and"),
    ("no teacher has a hat", ", and"),
    ("the bridge won't close", ", and"),
    ("the bridge won't close", ","),
    ("don't close the bridge", " and"),
  ] {
    expect_same("{first}{join} {second}", "I will {second}, and {first}")
  }
}

test "a \"won't\" isn't lost on the second verb" with scenarios {
  expect_refused([
    "the teachers won't strike and close the school",
    "nobody will strike and close the school",
    "the bakers won't dance and take the goats from the farmers",
  ])
}

test "a second half with its own 'will' stands alone, and a list of deeds doesn't" with scenarios {
  both = "The school will be closed and no teacher will be on strike"
  neither = "No teacher will be singing and no teacher will be dancing"
  (line, meaning) = each(
    ("the teachers won't strike, and I will close the school", both),
    ("the teachers won't strike and will close the school", both),
    ("the teachers won't sing and dance", neither),
  )

  expect_read_back(line, meaning)
}

test "\"everyone won't\" and \"if everyone isn't\" mean nobody" with scenarios {
  expect_read_back("everyone won't get a goat", "Nobody will have a goat")
  expect_read_back(
    "if everyone isn't singing, the pub closes",
    "If nobody is singing, the pub will be closed",
  )
}

test "a negative first half leaves the second to happen" {
  lines = [
    "Agnes won't sing and will dance",
    "Agnes gets no goat and a hat",
    "everyone stops singing and dancing",
  ]

  expect events(lines)
    == ["1: Agnes started dancing", "2: Agnes got a hat", "3: Agnes stopped dancing"]
  expect disputes(lines) == ["[1] v [3]: Agnes is dancing"]
}

test "what may be banned or stopped isn't promised" {
  line = each(
    "I will ban tubas and Hamish singing",
    "Agnes stops singing and Cora dancing",
    "I won't keep the pub open and the school closed",
  )

  expect read_back(line) fails :missing_verb
}

test "a half with no verb takes on the negative before it, or is refused" {
  (first, second, meant) = each(
    ("I will ban tubas", "Hamish singing", "Hamish stops singing"),
    ("abolish singing", "the bakers and Iris dancing", "the bakers and Iris stop dancing"),
    ("Agnes stops singing", "everyone but Iris dancing", "everyone but Iris stops dancing"),
    ("Agnes won't be singing", "the plumbers on strike", "the plumbers won't be on strike"),
    ("I won't keep the pub open", "the school closed", "the school won't be closed"),
    ("the pub will not stay open", "the school shut", "the school won't be shut"),
  )

  // A condition can't say "keep" or "stay".
  condition = first.replace("I won't keep the pub", "the pub won't be").replace("stay", "be")
  for join in [" and", ",", ", and"] {
    expect_same_or_refused("{first}{join} {second}", "{first}, and {meant}")
    expect_same_or_refused(
      "if {condition}{join} {second}, then Cora gets a hat",
      "if {condition}, and {meant}, then Cora gets a hat",
    )
  }
}

test "a half with no verb is still read where no negative reaches it" {
  line = each(
    "the plumbers off strike and everyone dancing",
    "the plumbers stop striking, Iris is dancing and everyone but Iris dancing",
    "ban the strike and everyone starts dancing",
  )

  expect read_back(line).ends_with("and everyone will be dancing")
}

test "'no' covers a list of things as far as the next article" {
  (goat, hat, tuba) = (Attribute.has(:goat), Attribute.has(:hat), Attribute.has(:tuba))
  article = each("", "a", "a new", "the", "her own")
  things = "no goat, tuba and {article} hat"
  expected = [(goat, false), (tuba, false), (hat, article != "")].flat_map(
    ((thing, is_so)) => personal_facts([:agnes], thing, is_so)
  )
  for line in ["Agnes gets {things}", "Agnes will have {things}", "{things} for Agnes"] {
    expect promised(line) == Set.of(expected)
  }
}

// A line with a list of things after "no", which Agnes is the one to get or go without.
table Denial | line: Str {
  slogan     | "no THINGS for Agnes"
  for_all    | "no THINGS for all"
  gets       | "Agnes gets no THINGS"
  will_have  | "the bakers will have no THINGS and the pub closes"
  second     | "Iris sings and no THINGS go to the bakers"
  after_if   | "if the pub closes, no THINGS for Agnes"
  before_if  | "no THINGS for Agnes if the pub closes"
}

const agnes_has_hat = Fact { matter: :personal(:agnes, :has(:hat)), is_so: true }

fn denies_hat(line: Str) -> Bool { is_accepted_with(line, agnes_has_hat.opposite()) }

test "a thing that may be promised after a bare comma is never denied" {
  line = each(Denial.all).line
  for earlier in ["goats", "goats, tubas", "goats and tubas", "goats, tubas, and cakes"] {
    for last in ["hats", "a hat", "free hats", "hats, medals", "hats, a medal"] {
      expect not denies_hat(line.replace("THINGS", "{earlier}, {last}"))
    }
  }
}

test "'no' covers a list that ends with 'and', and stops at an article or a ', and'" {
  line = each(Denial.all).line
  for things in lists_of(["goats", "tubas", "hats"]) + ["goats, hats and a medal"] {
    expect denies_hat(line.replace("THINGS", things))
  }

  for things in [
    "goats, and hats",
    "goats, a hat",
    "goats and tubas, a hat",
    "goats, and cakes, hats",
  ] {
    expect promised(line.replace("THINGS", things)).has(agnes_has_hat)
  }
}

test "a bare comma after 'no' still ends a half that has its own subject" {
  for line in ["Agnes gets no goat, hats for all", "if Agnes has no goat, hats for all"] {
    expect promised(line).has_all(promised("hats for all"))
  }
}

test "a slogan's second half isn't denied along with its first" with scenarios {
  after_typing("no goats, hats for all\nno tubas, medals for everyone", text => {
    expect not text.contains("nobody will have a hat")
    expect text.count("(Nothing was promised.)") == 2 and text.count("\", and\"") == 2
  })
}

test "'and' shows whether a 'no' covers the last thing" with scenarios {
  after_typing("no goats, and hats for all\nno goats, hats and tubas for the bakers", text => {
    expect text.contains("Pledge 1: Nobody will have a goat and everyone will have a hat.")
    expect text.contains(
      "Pledge 2: No baker will have a goat, no baker will have a hat and no baker will have a tuba."
    )
  })
}

test "'not to anyone' isn't met by one person going without" {
  expect read_back("if I don't give any baker a hat, the pub closes") fails :vague_denial
}

test "a gift that won't go to everyone is refused as a denial to none or to some" {
  expect read_back("I won't give everyone a goat") fails :vague_denial
}

test "a negative before 'any' is about all of them, or is refused" {
  (anyone, everyone) = each(
    ("any baker", "every baker"),
    ("a baker", "every baker"),
    ("anybody", "everybody"),
    ("anyone but Iris", "everyone but Iris"),
    ("Iris and any farmer", "Iris and every farmer"),
  )

  half = each(
    "I don't give WHO a hat",
    "I never give a hat to WHO",
    "I won't give hats for WHO",
    "no hats go to WHO",
    "no hats for WHO",
  )

  (said, plain) = (half.replace("WHO", anyone), "{everyone} has no hat")
  expect_same_or_refused(said, plain)
  expect_same_or_refused("if {said}, the pub closes", "if {plain}, the pub closes")
  expect_same_or_refused("the pub closes if {said}", "if {plain}, the pub closes")
}

test "a gift that won't go to all of them isn't denied to any one of them" {
  negative = each("I won't", "I will not", "we'll never", "I don't", "never", "I no longer")
  whom = each(
    "everyone",
    "everybody but Iris",
    "every farmer",
    "each farmer",
    "all the farmers",
    "all of the farmers",
    "both farmers",
    "every baker and farmer",
    "Agnes and every farmer",
  )

  for gift in ["{whom} a goat", "{whom} hats and goats", "goats to {whom}", "a goat for {whom}"] {
    for frame in ["WHAT", "if the pub closes, WHAT", "Iris sings, and WHAT if the pub closes"] {
      line = frame.replace("WHAT", "{negative} give {gift}")
      expect not is_accepted_with(line, Fact {
        matter: :personal(:cora, :has(:goat)),
        is_so: false,
      })
    }
  }
}

test "a denial that's plainly for all of them is still read" {
  (line, plain) = each(
    ("nobody gets a goat", "everyone has no goat"),
    ("no goats for everyone", "everyone has no goat"),
    ("I won't give the farmers a goat", "no farmer has a goat"),
    ("I won't give goats to farmers and everyone sings", "no farmer has a goat and everyone sings"),
    ("everyone sings and I won't give Cora a goat", "everyone sings and Cora has no goat"),
    ("I won't close the pub, and give everyone a hat", "the pub is open and everyone has a hat"),
  )

  expect_same(line, plain)
}

test "not giving everyone a goat doesn't take the farmers' goats" with scenarios {
  lines = [
    "I won't give everyone a goat",
    "I won't give every farmer a goat",
    "I won't give goats to all the farmers",
    "vote",
  ]

  after_typing(lines.join("\n"), text => {
    expect not text.contains("lost their goat")
    expect text.count("(Nothing was promised.)") == 3
  })
}

test "a condition on what doesn't happen, or on what lasts, is refused with its reason" {
  expect read_back("if the school doesn't close, Iris sings") fails :denied_change
  expect read_back("if the pool closes and the pub not open, Iris sings") fails :denied_change
  expect read_back(
    "if the pool is closed and the pub will not open, Iris sings"
  ) fails :denied_change
  expect read_back("Iris sings if the school stays open") fails :lasting_condition
  expect read_back("if the school is never closed, Iris sings") fails :lasting_condition
}

// A pledge, and ways to say that what it brings about doesn't happen.
table Event | pledge: Str         | denials: Str {
  closing   | "the school closes" | "the school NOT close;the school NOT get shut;I NOT close the pub and the school"
  opening   | "the pool opens"    | "the pool NOT open;the pool NOT reopen;the pool isn't opened;I NOT open the pool"
  overnight | "the library opens" | "the library NOT close;the library remains open"
  gift      | "hats for all"      | "Agnes NOT get a hat;Agnes gets no hat;Agnes isn't given a hat;no baker gets a hat"
  giving    | "hats for all"      | "I NOT give Agnes a hat;I give nobody a hat;no hats for Agnes;hats go to no baker"
  second    | "hats for all"      | "Cora has a goat and gets no hat;any farmer has a goat and NOT get a hat"
  deed      | "everyone sings"    | "Agnes NOT sing;nobody sings;no one starts singing;everyone but Iris NOT sing"
  staying   | "the school closes" | "the school stays open;the pub and the school remain open;I keep the school open"
  keeping   | "ban goats"         | "Cora keeps her goat;the farmers keep their goats;any farmer will keep a goat"
  lasting   | "ban the strike"    | "Gwen stays on strike;Gwen keeps striking;Gwen has no hat and remains on strike"
  never     | "the school closes" | "the school is never closed;the school will never be shut"
  never_has | "hats for all"      | "Agnes never has a hat;any baker will never have a hat"
}

test "a pledge on what doesn't happen is never set off on a day when it does" {
  event = each(Event.all)
  denial = each(event.denials.split(';').list())
  for negative in ["doesn't", "don't", "does not", "won't", "will not", "never", "no longer"] {
    expect times_met(denial.replace("NOT", negative), [event.pledge]) == 0
  }
}

test "a negative condition on how things are is read, and waits for no change" {
  (said, plain) = each(
    ("the school isn't closed", "the school is open"),
    ("the pool won't be shut", "the pool is open"),
    ("the pub is no longer open", "the pub is closed"),
    ("the pool is closed and the pub not open", "the pool is closed and the pub is closed"),
    ("Iris is singing and the pub no longer shut", "Iris is singing and the pub is open"),
    ("Agnes doesn't have a hat", "Agnes has no hat"),
    ("no baker has a goat", "every baker has no goat"),
    ("nobody is singing", "everyone is not singing"),
    ("any baker isn't on strike", "any baker is off strike"),
  )

  for frame in condition_frames {
    taken = read(frame.replace("WHAT", said))
    expect taken == read(frame.replace("WHAT", plain))
    expect taken.conditions.all(one => one.requirements.all(required => not required.needs_change))
  }
}

test "all of those words still make a promise, beside a condition or alone" {
  event = each(Event.closing, Event.opening, Event.gift, Event.deed, Event.staying, Event.never)
  promise = each(event.denials.split(';').list()).replace("NOT", "won't")
  alone = read(promise)
  for line in [
    "if Iris dances, {promise}",
    "if Iris dances then {promise}",
    "if the pub closes {promise}",
    "{promise} if Iris dances",
  ] {
    expect read(line).effects == alone.effects
  }
}

test "a pledge on what doesn't happen isn't set off when it does happen" with scenarios {
  lines = [
    "the school closes",
    "if the school doesn't close, Iris sings",
    "Iris sings if the school stays open",
    "vote",
  ]

  after_typing(lines.join("\n"), text => {
    expect not text.contains("Iris started singing")
    expect text.count("(Nothing was promised.)") == 2 and text.contains("took office with 1 pledge")
  })
}

test "a condition that something doesn't happen, or lasts, is refused" with scenarios {
  line = each(
    "if no baker gets a goat, the pub closes",
    "if the pub closes and nobody sings, Iris dances",
    "if Cora keeps her goat, Iris sings",
    "Iris sings if I don't close the school",
    "if the pool never opens, Iris sings",
    "if the library doesn't close, Iris sings",
  )

  after_typing(line, text => {
    expect text.contains("(Nothing was promised.)") and text.contains("took office with 0 pledges")
  })
}

test "a promise may still say what stays, or what doesn't happen" with scenarios {
  after_typing("if the library closes, the school stays open and no baker gets a goat", text => {
    expect text.contains(
      "Pledge 1: If the library closes, the school will be open and no baker will have a goat."
    )
  })
}
