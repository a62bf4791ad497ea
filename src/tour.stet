// Where the candidate is, who's in earshot, and whose turn it is to ask.
import random { Rng }
import ./town { Person }

const venues = [
  "at the market",
  "in the bus shelter",
  "at the dog show",
  "in the chip shop queue",
  "on the allotments",
  "at the jumble sale",
  "in a stuck lift",
  "by the duck pond",
]

const crowd_size = 3

// Everyone in the crowd asks one question, in order. The deck holds those who are yet to turn up.
pub type Tour { pub readonly crowd: List<Person>, stop: Size, turn: Size, deck: List<Person> }
  // Three different voters hear each pledge, and the one who asked is among them.
  claim is_crowd(@crowd) and @turn < @crowd.size

pub spec fn is_crowd(people: [Person]) -> Bool {
  people is [first, second, third] and first != second and first != third and second != third
}

// Agnes is always first, so that the first question shows what a pledge looks like.
pub fn Tour.new(edit rng: Rng) -> Tour {
  var deck = Person.all.filter(person => person is not :agnes)
  rng.shuffle(edit deck)
  crowd = gather(:agnes, edit deck, edit rng)
  Tour { crowd, stop: 0, turn: 0, deck }
}

fn gather(first: Person, edit deck: List<Person>, edit rng: Rng) -> List<Person> {
  claim is_crowd(result)

  var crowd: List<Person> = [first]
  while crowd.size < crowd_size {
    invariant every j in 0..crowd.size {
      every i in 0..j { crowd[i] != crowd[j] }
    }

    if deck.is_empty() {
      deck = copy Person.all[..]
      rng.shuffle(edit deck)
    }

    if deck.pop() is some(person) { _ = crowd.push_unique(person) }
  }

  crowd
}

pub fn Tour.venue(self) -> Str { venues[@stop % venues.size] }

pub fn Tour.asker(self) -> Person { @crowd[@turn] }

pub fn Tour.answers_given(self) -> Int { @stop * crowd_size + @turn }

pub fn Tour.has_just_arrived(self) -> Bool { @turn == 0 }

// One voter follows the candidate to the next stop, and asks last, having heard both crowds'
// answers.
pub fn Tour.advance(edit self, edit rng: Rng) {
  @turn += 1
  if @turn < crowd_size { return }
  follower = @crowd[rng.below(crowd_size - 1)]
  @crowd = gather(follower, edit @deck, edit rng)
  @crowd.reverse()
  @stop += 1
  @turn = 0
}

test "crowds are three different people, and everyone has asked within five stops" (seed: u16) {
  var rng = random.new(seed), asked = Set<Person>()
  var tour = Tour.new(edit rng)
  for _ in 0..15 {
    expect Set.of(tour.crowd).size == 3 and tour.crowd.has(tour.asker())
    asked.add(tour.asker())
    tour.advance(edit rng)
  }

  expect asked.size == Person.all.size
}
