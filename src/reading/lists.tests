// Where a list ends, when its names run from one half of a line into the next.
import ../playing { events }
import ../samples { lists_of }
import ./helpers { promised, read_back }

test "a comma before the last item of a list doesn't end the half" {
  expect read_back("I will open the pool, the museum, and the library")
    == "the pool, the museum and the library will be open"
}

test "with no ', and' between the halves, the first keeps the longest whole list" {
  expect read_back("I will open the pool and the pub and the school will close")
    == "the pool and the pub will be open, and the school will be closed"
  expect read_back("I will open the pool, the pub and the school will close")
    == "the pool will be open, and the pub and the school will be closed"
  expect read_back("I will open the pool, the museum, and the pub and the school will close")
    == "the pool, the museum and the pub will be open, and the school will be closed"
  expect read_back("I will keep the library and the pub will close")
    == "the library will be open and the pub will be closed"
  expect read_back("if Iris gets a goat, hats and cakes for all")
    == "if Iris gets a goat, everyone will have a hat and everyone will have a cake"
}

test "a comma before the last name leaves the second half just that name" {
  line = each(
    "I will open the pool, the museum, and the pub will close",
    "I will open the pool, and the museum, and the pub will close",
    "I will open the pool, and the museum, the pub will close",
  )

  expect read_back(line) == "the pool and the museum will be open, and the pub will be closed"
}

test "a comma before 'and' changes nothing where no name is in doubt" {
  line = each(
    "I will keep the pub, and the pool closed",
    "Agnes, and Cora get a hat, and a tuba",
    "no goats for bakers, and farmers",
    "everyone stops singing, and dancing",
    "if Iris sings, and Cora sings, the pub closes, and then the pool opens",
    "Agnes won't sing, dance, and strike",
    "the bakers get no goats, hats, and tubas",
  )

  expect read_back(line) == read_back(line.replace(", and", " and"))
}

test "'shut' is a verb after a list that a comma sets apart from what's kept" {
  expect read_back("I will keep the library, and the pub and the school shut")
    == "the library will be open, and the pub and the school will be closed"
}

const six_places = "the pool,the museum,the library,the pub,the school,the market"
const six_people = "the bakers,Cora,every plumber,the teachers,Dennis,every librarian"
const six_things = "goats,hats,a tuba,medals,a cake,bicycles"

// A first half that ends in a list, and a second that begins with a list of the same kind.
table Seam     | start: Str              | end: Str          | names: Str {
  opened       | "I will open"           | "will close"      | six_places
  spared       | "I won't close"         | "will be closed"  | six_places
  kept         | "I will keep"           | "will shut"       | six_places
  kept_plainly | "I will keep"           | "close"           | six_places
  slogan       | "hats for"              | "will dance"      | six_people
  given        | "give a hat to"         | "won't get a hat" | six_people
  taken        | "take the goats from"   | "will get a goat" | six_people
  excepted     | "hats for everyone but" | "will sing"       | six_people
  gets         | "Agnes gets"            | "for Iris"        | six_things
  loses        | "Agnes loses"           | "for Iris"        | six_things
  withheld     | "I won't give Agnes"    | "for Iris"        | six_things
}

test "halves joined by ', and' promise just what each does alone" {
  seam = each(Seam.all)
  names = seam.names.split(',').list()
  (first_size, second_size) = (each(1..4), each(1..4))
  for first_list in lists_of(names[..first_size]) {
    for second_list in lists_of(names[3..3 + second_size]) {
      (first, second) = ("{seam.start} {first_list}", "{second_list} {seam.end}")
      expect promised("{first}, and {second}") == promised(first).union(promised(second))
    }
  }
}

test "a comma shows which half a name is in" {
  expect events([
    "I will open the pool, and the pub and the school will close",
    "hats for the bakers, and the teachers and the farmers dance",
  ])
    == [
      "1: the pool opened, and the pub and the school closed",
      "2: every baker got a hat, and every farmer and every teacher started dancing",
    ]
}
