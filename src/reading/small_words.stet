// Where each small word may be skipped.
import ./lexicon { Unreadable }
import ./that
import ./vocabulary { Cue, SmallWord, Token, Word, is_verb }

fn is_end_of_half(token: Token?) -> Bool {
  token is none | :comma | :and_word | :but | :if_word | :then
}

// Whether "on" can come between these words, as in "on strike", "a ban on goats" or "has a hat on".
fn takes_on(said: [Word], next: Token?) -> Bool {
  if next is :deed(_) { return true }
  verb = said.last_where(word => word.token is not :thing(_) | :no | :and_word | :comma)?.token
  if said.last()?.token is not :thing(_) {
    return next is :thing(_) and verb is :ban | :have | :keep
  }

  verb is :have | :keep and (is_end_of_half(next) or is_verb(next))
}

// Whether the line means the same without this one of the small words between what's been said and
// the next word. Each has its places. Anywhere else it may be a verb, as in "the goats must go", or
// undo one, as in "keep the goats away".
fn can_skip(small_word: Cue, said: [Word], cues: [Cue], next_word: Word?) -> Bool {
  (previous, next) = (said.last()?.token, next_word?.token)
  is_to_someone = previous is :thing(_) and next_word?.nuance is :toward

  // As in "Agnes sings on" and "Agnes sings away".
  ends_deed = previous is :deed(_)
    and said.last()?.form is not :ongoing
    and cues.size == 1
    and is_end_of_half(next)

  match small_word {
    :article | :owner => cues.has(:own) or not is_end_of_half(next)
    :auxiliary | :do_word => {
      is_verb(next) or next is :not_word | :no or (is_to_someone and cues.has(:go))
    }
    :start => next is :deed(_)
    :go => {
      is_after_noun = previous is :place(_) | :thing(_) | :deed(_)
      next is :deed(_) | :stop or is_to_someone or (is_verb(next) and not is_after_noun)
    }
    :on => takes_on(said, next) or ends_deed
    :away => {
      (previous is :give | :seize and next is :thing(_))
        or next is :from
        or is_to_someone
        or ends_deed
    }
    :own => {
      // "That own goats" is refused later, with the advice to say "who".
      is_a_verb = is_end_of_half(next) or (is_end_of_half(previous) and not cues.has(:that))
      cues.has(:owner) or not is_a_verb
    }
    :free => {
      is_a_verb = next is :thing(_)
        and cues.last_where(found => found is :free | :article | :owner) is not :free
      (previous is :thing(_) or next is :thing(_)) and not cues.has(:of) and not is_a_verb
    }
    :of => previous is :every_word | :any_word | :ban | :stop or cues.has(:own)
    :that => not that.is_loose(previous, next)
    :new | :sequel | :filler => true
  }
}

// Fails unless all the small words between what's been said and the next word can be skipped.
pub fn check(said: [Word], lead: [SmallWord], next: Word?) {
  cues = lead.map(small => small.cue)
  for kind in Set.of(cues) {
    if not can_skip(kind, said, cues, next) and cues.find(kind) is some(at) {
      fail Unreadable.loose_word(lead[at].spelling)
    }
  }

  // Someone who is "off singing" hasn't stopped.
  if said.last() is some(word) and word.is_off() and next?.token is :deed(:sing | :dance) {
    fail Unreadable.loose_word("off")
  }
}
