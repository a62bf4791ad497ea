// Why a line whose words are all known is refused. The guide has the advice for each.
import ../town { Fact }

pub type Muddle =
  | no_subject
  | no_place_verb
  | no_personal_verb
  | leftover_words
  | nothing_promised
  | vague_recipient
  | vague_denial
  | stray_exception
  | late_exception
  | personal_ban
  | double_negative
  | unclear_negative
  | unfinished_denial
  | unclear_condition
  | denied_change
  | lasting_condition
  | ordered_condition
  | missing_verb
  | shared_qualification
  | two_qualifications
  | qualified_condition
  | unclear_qualification
  | unclear_they
  | unclear_it
  | bare_description
  | self_contradiction(Fact)
