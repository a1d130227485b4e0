// Why the claims on a whole line follow from those on one answer.
part of conversation

// Asking a line again changes nothing, and brings the same reply, word for word.
pub fn a_line_gets_the_same_reply_again(take mythology: Mythology, line: [Question]) -> Bool {
  claim result

  reply = tell(edit mythology, line)
  told = copy mythology
  tell(edit mythology, line) == reply and mythology == told
}

// It adds nothing later on either, whatever has been asked in between, unless a way of life was
// refused for being out of turn, or the line names a contest. A home that's since been left no
// longer has to come last, and a part that couldn't be won may since have been got, and can have
// its look.
pub proof fn a_line_stays_settled(line: [Question], earlier: Mythology, later: Mythology) {
  require later.grew_from(earlier), all_settled(line, earlier)
  require every question in line { is_in_turn(question, earlier) }
  claim all_settled(line, later)

  prove every question in line { is_settled(question, later) } by {
    stays_settled(question, earlier, later)
  }
}

proof fn stays_settled(question: Question, earlier: Mythology, later: Mythology) {
  require later.grew_from(earlier), is_settled(question, earlier), is_in_turn(question, earlier)
  claim is_settled(question, later)
}

spec fn is_in_turn(question: Question, mythology: Mythology) -> Bool {
  every step in question.steps() {
    not step.is_crowded_out(mythology) and not step.has_no_contest(mythology)
  }
}

// Only the last step has a look, and that was checked against the earlier tales.
proof fn steps_add_no_opposites(
  question: Question,
  steps: [Question],
  earlier: Mythology,
  later: Mythology,
) {
  require every step in steps {
    step == question or (step.phrase.look == "" and step.phrase.form != :knack)
  }

  require not question.is_contradicted(earlier), adds_only_steps(steps, earlier, later)
  claim adds_no_opposites(earlier, later)
}

proof fn one_more_question(
  questions: [Question],
  done: Size,
  start: Mythology,
  before: Mythology,
  after: Mythology,
) {
  require done < questions.size, before.grew_from(start), after.grew_from(before)
  require adds_no_opposites(start, before), adds_no_opposites(before, after)
  require adds_only_for(questions, start, before)
  require every tale in after.tales { before.tales.has(tale) or is_told_for(questions[done], tale) }
  claim after.grew_from(start)
  claim adds_no_opposites(start, after), adds_only_for(questions, start, after)

  growth_adds_up(start, before, after)
}
