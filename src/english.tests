import ./reading/parse
import ./town { personal_facts, place_fact }

fn in_each_tense(facts: [Fact]) -> List<Text> { Tense.all.map(tense => describe(facts, tense)) }

test "places, in each tense" {
  expect in_each_tense([place_fact(:pool, true)]) == [
    "the pool opens",
    "the pool opened",
    "the pool is open",
    "the pool was open",
    "the pool will be open",
  ]

  both = [place_fact(:pool, false), place_fact(:pub_house, false)]
  expect describe(both, :stood) == "the pool and the pub were closed"
}

test "a whole trade is named as one, and its lack as 'no'" {
  expect in_each_tense(personal_facts([:agnes, :barnaby], :has(:goat), false)) == [
    "every baker loses their goat",
    "every baker lost their goat",
    "no baker has a goat",
    "no baker had a goat",
    "no baker will have a goat",
  ]
}

test "part of a trade is named person by person" {
  facts = personal_facts([:iris, :agnes, :barnaby], :does(:strike), false)
  expect describe(facts, :happens) == "every baker and Iris come off strike"
  expect describe(facts, :promised) == "every baker and Iris will not be on strike"
}

test "one person loses his or her own" {
  expect describe(personal_facts([:hamish], :has(:tuba), false), :happened)
    == "Hamish lost his tuba"
}

test "the whole town" {
  expect describe(personal_facts(Person.all, :does(:sing), false), :stands) == "nobody is singing"
  hats = personal_facts(Person.all, :has(:hat), true)
  expect describe(hats, :happened) == "everyone got a hat"
  expect describe(hats, :happens, :any_one) == "anyone gets a hat"
}

test "a lack is put as 'no' or 'nobody' only if it's said of a whole trade or the whole town" {
  bakers = personal_facts([:agnes, :barnaby], :has(:hat), false)
  expect describe(bakers, :stands) == "no baker has a hat"
  expect describe(bakers, :stands, :any_one) == "any baker has no hat"
  expect describe(bakers[..1], :stands) == "Agnes has no hat"
  expect describe(personal_facts(Person.all[1..], :has(:hat), false), :stands)
    == "everyone but Agnes has no hat"
}

test capitalized {
  "the pub" => "The pub"
  ""        => ""
  "école"   => "école"
}

// The tests of the paper use `describe` too, so this checks it against the parser.
test "any group of people is named exactly, with nobody added or left out" {
  attribute: Attribute = each(:has(:goat), :does(:strike))
  is_so = each(false, true)
  for group in 1..(1 << Person.all.size) {
    people = Person.all.filter(person => ((group >> Int(person)) & 1) == 1)
    facts = personal_facts(people, attribute, is_so)
    expect Set.of(parse.terms(describe(facts, :promised), :agnes).effects) == Set.of(facts)
  }
}
