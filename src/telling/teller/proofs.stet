part of teller

proof fn a_simple_question_has_room(mythology: Mythology, question: Question) {
  require every tale in mythology.tales { not question.is_answered_by(tale) }
  claim if question.is_simple() { not question.is_ruled_out(mythology) }

  if question.is_simple() {
    // A loss can always come last, and a gain straight after the part.
    if question.is_missing {
      a_part_can_be_lost(mythology, question.feature(), question.least_event())
    } else {
      a_simple_feature_can_be_gained(mythology, question.feature(), question.least_event())
    }
  }
}
