// The town of Much Dithering: who lives there, what can be true of it, and how its day starts.

pub type Place = library | pool | pub_house | school | market | bridge | museum | bakery
pub type Trade = baker | farmer | teacher | plumber | librarian
pub type Thing = goat | hat | bicycle | tuba | medal | cake

pub table Deed | ongoing: Str {
  sing         | "singing"
  dance        | "dancing"
  strike       | "on strike"
}

pub table Person | first_name: Str | surname: Str | trade: Trade | possessive: Str {
  agnes          | "Agnes"         | "Crumb"      | :baker       | "her"
  barnaby        | "Barnaby"       | "Rye"        | :baker       | "his"
  cora           | "Cora"          | "Furrow"     | :farmer      | "her"
  dennis         | "Dennis"        | "Mudd"       | :farmer      | "his"
  edith          | "Edith"         | "Chalk"      | :teacher     | "her"
  felix          | "Felix"         | "Primer"     | :teacher     | "his"
  gwen           | "Gwen"          | "Stopcock"   | :plumber     | "her"
  hamish         | "Hamish"        | "Leek"       | :plumber     | "his"
  iris           | "Iris"          | "Dewey"      | :librarian   | "her"
  jasper         | "Jasper"        | "Hush"       | :librarian   | "his"
}

pub fn Place.word(self) -> Str {
  if self is :pub_house { "pub" } else { @name }
}

pub fn Person.full_name(self) -> Text { "{@first_name} {@surname}" }

pub fn Trade.members(self) -> List<Person> { Person.all.filter(person => person.trade == self) }

pub type Attribute = has(Thing) | does(Deed)

// A question about the town that's answered yes or no at any moment.
pub type Matter = open(Place) | personal(Person, Attribute)

pub data Fact { matter: Matter, is_so: Bool }

pub fn Fact.opposite(self) -> Fact {
  claim result.matter == @matter and result.is_so != @is_so

  Fact { matter: @matter, is_so: not @is_so }
}

pub fn Fact.person(self) -> Person? {
  claim every person: Person {
    (result == person) == (any attribute: Attribute { @matter == :personal(person, attribute) })
  }

  if @matter is :personal(person, _) { person } else { none }
}

pub fn Fact.is_about_one_of(self, people: [Person]) -> Bool {
  @person() is some(person) and people.has(person)
}

pub fn place_fact(place: Place, is_open: Bool) -> Fact {
  Fact { matter: :open(place), is_so: is_open }
}

pub fn personal_facts(people: [Person], attribute: Attribute, is_so: Bool) -> List<Fact> {
  people.map(person => Fact { matter: :personal(person, attribute), is_so })
}

pub fn all_matters() -> List<Matter> {
  claim every matter: Matter { result.has(matter) }

  var matters = Place.all.map(place => Matter.open(place))
  attributes =
    Thing.all.map(thing => Attribute.has(thing)) + Deed.all.map(deed => Attribute.does(deed))
  for attribute in attributes {
    for person in Person.all { matters.push(:personal(person, attribute)) }
  }

  matters
}

fn was_so_yesterday(matter: Matter) -> Bool {
  match matter {
    :open(place) => place is not :pool | :museum
    :personal(person, :has(:goat)) => person.trade is :farmer
    :personal(person, :has(:bicycle)) => person.trade is :teacher
    :personal(person, :has(:tuba)) => person is :hamish
    :personal(_, _) => false
  }
}

// What changes in the night before the mayor's first day, whatever was promised.
pub fn overnight_news() -> List<Fact> {
  [place_fact(:library, false)] + personal_facts(Trade.plumber.members(), :does(:strike), true)
}

// Since when a fact has been true. A step is a position in the day's list of steps.
pub type Source = yesterday | overnight | step(Size)

pub data Finding { fact: Fact, source: Source }

// Nothing is both so and not so.
pub spec fn is_consistent(findings: [Finding]) -> Bool {
  every one in findings {
    every other in findings { one.fact != other.fact.opposite() }
  }
}

// The starting facts, with one finding for each matter.
pub fn dawn() -> List<Finding> {
  claim is_consistent(result)
  claim every finding in result { finding.source is :yesterday | :overnight }

  news = overnight_news()
  all_matters().map(matter => {
    fact = Fact { matter, is_so: was_so_yesterday(matter) }
    if news.has(fact.opposite()) {
      Finding { fact: fact.opposite(), source: :overnight }
    } else {
      Finding { fact, source: :yesterday }
    }
  })
}

pub fn holds(findings: [Finding], fact: Fact) -> Bool {
  findings.any(finding => finding.fact == fact)
}

test "dawn settles each matter one way" {
  for matter in all_matters() {
    expect dawn().count(finding => finding.fact.matter == matter) == 1
  }
}

test "all the overnight news is a change from yesterday" {
  changed = dawn().filter(finding => finding.source is :overnight)
  expect changed.map(finding => finding.fact) == overnight_news()
}
