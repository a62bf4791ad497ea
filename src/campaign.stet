// The campaign so far: what has been promised, who heard it, and the question that awaits an
// answer.
import random { Rng }
import ./lexicon
import ./parse
import ./pledge { Hearing, Pledge }
import ./questions { Question, Voter }
import ./tour { Tour }
import ./town { Person }

pub type Campaign {
  pub readonly pledges: List<Pledge>,
  pub readonly tour: Tour,
  pub readonly question: Question,
  voters: List<Voter>,
  rng: Rng,
}
  // No pledge contradicts itself, which the day relies on.
  claim every made in @pledges { made.terms.can_be_kept() }

  // Each was first heard by three different voters.
  claim every made in @pledges {
    made.hearings.first() is some(first) and tour.is_crowd(first.hearers)
  }

  // Looking a person up finds their own memory, and nobody else's.
  claim @voters.size == Person.all.size
  claim every person: Person { @voters[Int(person)].person == person }

  // Each voter remembers all that was promised in their hearing, once, and nothing else.
  claim every voter in @voters {
    is_permutation(voter.heard, @pledges.filter_map(made => made.as_heard_by(voter.person)))
  }

pub type BadRepeat = no_number | no_such_pledge | heard_already

pub fn Campaign.new(seed: Int) -> Campaign {
  var rng = random.new(seed), voters = Person.all.map(person => Voter { person })
  route = Tour.new(edit rng)
  question = voters[Int(route.asker())].ask(none, edit rng)
  Campaign { pledges: [], tour: route, question, voters, rng }
}

// Makes the pledge to everyone in earshot, or fails with the reason that it can't be understood.
pub fn Campaign.promise(edit self, line: Str) -> Pledge {
  claim if fails { identical(self, old self) }
  claim if succeeds { @pledges == old @pledges + [result] }

  // The pledge has the line's words and terms, and "you" is the voter who asked.
  claim if succeeds {
    result.words == lexicon.tidy(line) and result.terms == parse.terms(line, @tour.asker())
  }

  // Only a line that can't be read is refused.
  claim fails == (parse.terms(line, @tour.asker()) fails)

  // It's made at this stop, to this crowd.
  claim identical(@tour, old @tour)
  claim if succeeds {
    result.hearings is [only] and only.hearers == @tour.crowd and only.venue == @tour.venue()
  }

  terms = parse.terms(line, @tour.asker())
  hearing = Hearing { venue: @tour.venue(), hearers: @tour.crowd }
  made = Pledge { words: lexicon.tidy(line), terms, hearings: [hearing] }
  tell(edit @voters, made)
  @pledges.push(made)
  made
}

// Says the pledge with this number again, for those in earshot who haven't heard it.
pub fn Campaign.repeat(edit self, number: Int) -> Pledge {
  if not (1 <= number <= @pledges.size) { fail BadRepeat.no_such_pledge }
  edit made = @pledges[number - 1]
  hearers = @tour.crowd.filter(person => not made.was_heard_by(person))
  if hearers.is_empty() { fail BadRepeat.heard_already }

  hearing = Hearing { venue: @tour.venue(), hearers }
  tell(edit @voters, Pledge { ..made, hearings: [hearing] })
  made.hearings.push(hearing)
  made
}

// Makes this the latest thing that its hearers have heard.
fn tell(edit voters: [Voter], said: Pledge) {
  for edit voter in voters {
    if said.was_heard_by(voter.person) { voter.heard.push(said) }
  }
}

pub fn Campaign.dodge(edit self) { @voters[Int(@tour.asker())].dodged_at = @tour.venue() }

pub fn Campaign.take_next_question(edit self) {
  // The question comes from the voter whose turn it is.
  claim every Voter.ask(voter, _, _) returned _ { voter.person == @tour.asker() }

  @tour.advance(edit @rng)
  @question = @voters[Int(@tour.asker())].ask(@question.kind, edit @rng)
}
