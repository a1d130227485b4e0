// What the child asks of the teller, and what a tale has to do to answer it.
part of teller

// Asks how an animal got a feature, or how it came to be missing one. The child may say which
// `loser` a part was won from, and then any look is the winner's alone.
pub data Question {
  animal: Text,
  phrase: Phrase,
  is_missing: Bool = false,
  loser: Text? = none,
  // The animal's own parts that the line says a knack is done with.
  done_with: List<Phrase> = [],
  // What the phrase takes, where the book has other names for it. Only `needs_of` reads this.
  renamed_needs: List<Feature> = [],
} where not is_missing or phrase.look == ""

pub fn Question.feature(self) -> Feature { @phrase.of(@animal) }

pub fn Question.with_stem(self, stem: Str) -> Question {
  Question { ..self, phrase: Phrase { ..@phrase, stem } }
}

// All that the question's feature takes, under every name that the book and the line have for it.
pub fn Question.needs(self) -> List<Feature> { @needs_of(@animal) }

// The same, if it were this animal's, as it may be either's in a contest.
fn Question.needs_of(self, animal: Str) -> List<Feature> {
  needs.of(@phrase, animal) + @renamed_needs
}

// The least that a contest for the feature does.
fn Question.contest(self, winner: Str, loser: Str) -> Event {
  used = needs.of(@phrase, loser) + @needs_of(winner)
  Event { gained: @phrase.of(winner), lost: @phrase.of(loser), used }
}

// If the question is of a contest between two named animals, returns what the loser loses.
pub fn Question.prize(self) -> Feature? {
  claim if @loser is some(loser) and loser != @animal and not @is_missing and @phrase.look == "" {
    @phrase.form == :knack or result == Feature { animal: loser, stem: @phrase.stem }
  }

  claim if result is some(lost) { @loser == lost.animal }

  loser = try @loser
  is_plain_part = @phrase.look == "" and @phrase.form != :knack
  if is_plain_part and not @is_missing and loser != @animal { @phrase.of(loser) } else { none }
}

pub fn Question.is_answered_by(self, tale: Tale) -> Bool {
  @feature() == (if @is_missing { tale.event.lost } else { tale.event.gained })
    and (@prize() is not some(prize) or tale.event.lost == prize)
}

// What any tale that answers the question has to do, and no more.
pub fn Question.least_event(self) -> Event {
  if @prize() is some(prize) { return @contest(winner: @animal, loser: prize.animal) }
  used = @needs()
  if @is_missing { Event { lost: @feature(), used } } else { Event { gained: @feature(), used } }
}

// A long tail takes two tales, since the animal has to get a tail first. A long neck takes one,
// unless the neck was won.
pub fn Question.steps(self) -> List<Question> {
  claim result.last() == self
  claim every step in result {
    step == self or (step.phrase.look == "" and step.phrase.form != :knack)
  }

  claim every step in result {
    (step.animal, step.loser, step.phrase.stem) == (@animal, @loser, @phrase.stem)
  }

  is_taken_for_granted = @phrase.is_inborn() and @loser is none
  if @phrase.look == "" or @phrase.form == :knack or is_taken_for_granted { return [self] }
  [Question { ..self, phrase: @phrase.bare() }, self]
}
