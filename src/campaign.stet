// The campaign so far: what has been promised, who heard it, and the question that awaits an
// answer.
import random { Rng }
import ./pledge { Hearing, Pledge }
import ./questions { Question, Voter }
import ./reading/lexicon
import ./reading/parse
import ./tour { Tour }
import ./town { Person }

pub type Campaign {
  pub readonly pledges: List<Pledge>,
  pub readonly tour: Tour,
  pub readonly question: Question,
  voters: List<Voter>,
  rng: Rng,
}
  // No pledge contradicts itself, which the day relies on.
  claim every made in @pledges { made.terms.can_be_kept() }

  // Each was first heard by three different voters.
  claim every made in @pledges {
    made.hearings.first() is some(first) and tour.is_crowd(first.hearers)
  }

  // Nobody is on the record as having heard one twice.
  claim every made in @pledges {
    every person: Person {
      made.hearings.count(hearing => hearing.hearers.has(person)) <= 1
    }
  }

  // Looking a person up finds their own memory, and nobody else's.
  claim @voters.size == Person.all.size
  claim every person: Person { @voters[Int(person)].person == person }

  // Each voter remembers all that was promised in their hearing, once, and nothing else.
  claim every voter in @voters {
    is_permutation(voter.heard, known_to(voter.person, @pledges))
  }

spec fn known_to(person: Person, pledges: [Pledge]) -> [Pledge] {
  pledges.filter_map(made => made.as_heard_by(person))
}

pub type BadRepeat = no_number | no_such_pledge | heard_already

pub fn Campaign.new(seed: Int) -> Campaign {
  var rng = random.new(seed), voters = Person.all.map(person => Voter { person })
  route = Tour.new(edit rng)
  question = voters[Int(route.asker())].ask(none, edit rng)
  Campaign { pledges: [], tour: route, question, voters, rng }
}

// Those at the pledge's last hearing have it as the last thing that they heard. No other memory has
// changed.
spec fn is_latest_news(made: Pledge, earlier: Campaign, later: Campaign) -> Bool {
  made.hearings.last() is some(hearing) and every at, voter in later.voters {
    if hearing.hearers.has(voter.person) {
      made.as_heard_by(voter.person) is some(known)
        and voter.heard == earlier.voters[at].heard + [known]
    } else {
      voter.heard == earlier.voters[at].heard
    }
  }
}

// Makes the pledge to everyone in earshot, or fails with the reason that it can't be understood.
pub fn Campaign.promise(edit self, line: Str) -> Pledge {
  claim if fails { identical(self, old self) }
  claim if succeeds { @pledges == old @pledges + [result] }

  // The pledge has the line's words and terms, and "you" is the voter who asked.
  claim if succeeds {
    result.words == lexicon.tidy(line) and result.terms == parse.terms(line, @tour.asker())
  }

  // Only a line that can't be read is refused.
  claim fails == (parse.terms(line, @tour.asker()) fails)

  // It's made at this stop, to this crowd.
  claim identical(@tour, old @tour)
  claim if succeeds {
    result.hearings is [only] and only.hearers == @tour.crowd and only.venue == @tour.venue()
  }

  claim if succeeds { is_latest_news(result, old self, self) }

  terms = parse.terms(line, @tour.asker())
  hearing = Hearing { venue: @tour.venue(), hearers: @tour.crowd }
  made = Pledge { words: lexicon.tidy(line), terms, hearings: [hearing] }
  tell(edit @voters, made)
  @pledges.push(made)
  made
}

// There's a pledge with this number, and someone in earshot hasn't heard it.
pub spec fn Campaign.can_repeat(self, number: Int) -> Bool {
  1 <= number <= @pledges.size
    and any person in @tour.crowd { not @pledges[number - 1].was_heard_by(person) }
}

// The pledge with this number has gained a hearing at this stop, by all in earshot to whom it was
// new. The record is otherwise the same.
pub spec fn is_repeated(number: Int, earlier: Campaign, later: [Pledge]) -> Bool {
  later.size == earlier.pledges.size and every at, made in earlier.pledges {
    if at == number - 1 {
      later[at].words == made.words
        and later[at].terms == made.terms
        and later[at].hearings.last() is some(hearing)
        and later[at].hearings == made.hearings + [hearing]
        and hearing.venue == earlier.tour.venue()
        and hearing.hearers == earlier.tour.crowd.filter(person => not made.was_heard_by(person))
    } else {
      later[at] == made
    }
  }
}

// Says the pledge with this number again, for those in earshot who haven't heard it.
pub fn Campaign.repeat(edit self, number: Int) -> Pledge {
  claim succeeds == (old self).can_repeat(number)
  claim if fails { identical(self, old self) }
  claim if succeeds {
    is_repeated(number, old self, @pledges) and result == @pledges[number - 1]
  }

  claim if succeeds { is_latest_news(result, old self, self) }

  // The day goes by the terms alone, and those are as they were.
  claim @pledges.map(made => made.terms) == (old @pledges).map(made => made.terms)

  // Nobody in earshot misses it, nobody forgets it, and it reaches nobody who's elsewhere.
  claim if succeeds {
    every person: Person {
      result.was_heard_by(person)
        == (@tour.crowd.has(person) or (old @pledges)[number - 1].was_heard_by(person))
    }
  }

  if not (1 <= number <= @pledges.size) { fail BadRepeat.no_such_pledge }
  spec earlier = @pledges
  edit made = @pledges[number - 1]
  hearers = @tour.crowd.filter(person => not made.was_heard_by(person))
  if hearers.is_empty() { fail BadRepeat.heard_already }

  hearing = Hearing { venue: @tour.venue(), hearers }
  said = Pledge { ..made, hearings: [hearing] }
  made.hearings.push(hearing)
  tell(edit @voters, said)
  prove every at, voter in @voters {
    is_permutation(voter.heard, known_to(voter.person, @pledges))
  } by {
    stays_in_step(voter.person, (old @voters)[at].heard, voter.heard, earlier, @pledges, number - 1)
  }

  @pledges[number - 1]
}

// A memory still matches the record if it gains just what one changed pledge has newly told it.
proof fn stays_in_step(
  person: Person,
  heard: [Pledge],
  heard_later: [Pledge],
  earlier: [Pledge],
  later: [Pledge],
  at: Size,
) {
  require is_permutation(heard, known_to(person, earlier))
  require at < earlier.size and later.size == earlier.size
  require later[..at] == earlier[..at] and later[at + 1..] == earlier[at + 1..]
  require if earlier[at].as_heard_by(person) is none
      and later[at].as_heard_by(person) is some(news) {
    heard_later == heard + [news]
  } else {
    heard_later == heard and later[at].as_heard_by(person) == earlier[at].as_heard_by(person)
  }

  claim is_permutation(heard_later, known_to(person, later))

  prove earlier == earlier[..at] + [earlier[at]] + earlier[at + 1..]
  prove later == earlier[..at] + [later[at]] + earlier[at + 1..]
  prove known_to(person, earlier)
    == known_to(person, earlier[..at])
      + known_to(person, [earlier[at]])
      + known_to(person, earlier[at + 1..])
  prove known_to(person, later)
    == known_to(person, earlier[..at])
      + known_to(person, [later[at]])
      + known_to(person, earlier[at + 1..])
}

// Makes this the latest thing that its hearers have heard.
fn tell(edit voters: [Voter], said: Pledge) {
  claim every at, voter in old voters {
    voters[at].person == voter.person
      and voters[at].heard
        == if said.was_heard_by(voter.person) { voter.heard + [said] } else { voter.heard }
  }

  for edit voter in voters {
    if said.was_heard_by(voter.person) { voter.heard.push(said) }
  }
}

pub fn Campaign.dodge(edit self) { @voters[Int(@tour.asker())].dodged_at = @tour.venue() }

pub fn Campaign.take_next_question(edit self) {
  // The question comes from the voter whose turn it is.
  claim every Voter.ask(voter, _, _) returned _ { voter.person == @tour.asker() }

  @tour.advance(edit @rng)
  @question = @voters[Int(@tour.asker())].ask(@question.kind, edit @rng)
}
