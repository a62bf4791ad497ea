// The campaign so far: what has been promised, who heard it, and the question that awaits an
// answer.
import random { Rng }
import ./lexicon
import ./parse
import ./pledge { Hearing, Pledge }
import ./questions { Question, Voter }
import ./tour { Tour }
import ./town { Person }

pub type Campaign {
  pub readonly pledges: List<Pledge>,
  pub readonly tour: Tour,
  pub readonly question: Question,
  voters: List<Voter>,
  rng: Rng,
}
  // No pledge contradicts itself, which the day relies on.
  claim every made in @pledges { made.terms.can_be_kept() }

  // Each was heard by three different voters.
  claim every made in @pledges {
    made.hearings.first() is some(first) and tour.is_crowd(first.hearers)
  }

  // Looking a person up finds their own memory, and nobody else's.
  claim @voters.size == Person.all.size
  claim every person: Person { @voters[Int(person)].person == person }

  // Each voter remembers all that was promised in their hearing, and nothing else.
  claim every voter in @voters {
    voter.heard == @pledges.filter(made => made.was_heard_by(voter.person))
  }

pub fn Campaign.new(seed: Int) -> Campaign {
  var rng = random.new(seed), voters = Person.all.map(person => Voter { person })
  route = Tour.new(edit rng)
  question = voters[Int(route.asker())].ask(none, edit rng)
  Campaign { pledges: [], tour: route, question, voters, rng }
}

// Makes the pledge to everyone in earshot, or fails with the reason that it can't be understood.
pub fn Campaign.promise(edit self, line: Str) -> Pledge {
  claim if fails { identical(self, old self) }
  claim if succeeds { @pledges == old @pledges + [result] }

  // The pledge has the line's words and terms, and "you" is the voter who asked.
  claim if succeeds {
    result.words == lexicon.tidy(line) and result.terms == parse.terms(line, @tour.asker())
  }

  // Only a line that can't be read is refused.
  claim fails == (parse.terms(line, @tour.asker()) fails)

  // It's made at this stop, to this crowd.
  claim identical(@tour, old @tour)
  claim if succeeds {
    result.hearings is [only] and only.hearers == @tour.crowd and only.venue == @tour.venue()
  }

  terms = parse.terms(line, @tour.asker())
  hearing = Hearing { venue: @tour.venue(), hearers: @tour.crowd }
  made = Pledge { words: lexicon.tidy(line), terms, hearings: [hearing] }
  for edit voter in @voters {
    if made.was_heard_by(voter.person) { voter.heard.push(made) }
  }

  @pledges.push(made)
  made
}

pub fn Campaign.dodge(edit self) { @voters[Int(@tour.asker())].dodged_at = @tour.venue() }

pub fn Campaign.take_next_question(edit self) {
  // The question comes from the voter whose turn it is.
  claim every Voter.ask(voter, _, _) returned _ { voter.person == @tour.asker() }

  @tour.advance(edit @rng)
  @question = @voters[Int(@tour.asker())].ask(@question.kind, edit @rng)
}
