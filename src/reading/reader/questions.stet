// Turns each feature that was read into a question, for each animal of the subject.
part of reader

fn Reader.note_part(edit self, take part: Phrase) {
  if @adjectives.is_empty() { @note(part) }
  @describe(part)
  @statement.last_part = part
}

fn Reader.part_last_named(self) -> Phrase? {
  asked = @found.questions.last_where(said => said.phrase.form is not :whole | :knack)
    else return @subject.parts
  asked.phrase.bare()
}

// The plain part is won, and its looks are then the winner's.
fn Reader.note_prize(edit self, take part: Phrase, rival: Rival) {
  if rival.verb == :lost { @subject.parts = none }
  is_alone = @subject.animals.all(animal => animal_names.are_one_animal(animal, rival.animal))
  if @clause.only_asks or @statement.is_negated or is_alone {
    return @note_uncontested(part, rival.verb)
  }

  @rival = rival
  if not @adjectives.is_empty() { @note(part) }
  @note_part(part)
  @rival = none
}

// Reads the words as if they named no other animal.
fn Reader.note_uncontested(edit self, take part: Phrase, verb: ContestVerb) {
  if verb == :got or @clause.only_asks { return @note_part(part) }
  if verb == :lost and not @statement.is_negated and @adjectives.is_empty() {
    @ask(part.bare(), is_missing: true)
  }

  @adjectives.clear()
}

// Gives the waiting adjectives to the part.
fn Reader.describe(edit self, take part: Phrase) {
  words = replace(edit @adjectives, [])
  for run in words.chunks_by(word => vocabulary.count_in(word) is not none) {
    if run.any(word => vocabulary.count_in(word) is not none) {
      together = run.join(" ")
      is_one_number = vocabulary.count_in(together) is not none  // "Two or three" isn't.
      if part.form != :whole {
        @note(if is_one_number { part.described_as(together) } else { part })
      }

      continue
    }

    for at, word in run {
      is_shade = vocabulary.is_shade(word) and at + 1 < run.size
      if part.form == :whole and phrases.lack_meant_by(word) is some(lacked) {
        @ask(lacked, is_missing: not @statement.is_negated)
      } else if word is "missing" | "gone" | "lost" {
        if part.form != :whole { @ask(part.bare(), is_missing: not @statement.is_negated) }
      } else if not is_shade {
        @note(part.described_as(word))
      }
    }
  }
}

// "Not pink" isn't a feature, and needs no tale. Nor does what only one part lacks.
fn Reader.note(edit self, phrase: Phrase) {
  @clause.has_feature = true
  is_of_part =
    @statement.verb == :has and (@statement.is_within_part or @statement.topic != phrases.body)
  if @statement.is_negated and (is_of_part or (phrase.look != "" and not @clause.only_asks)) {
    return
  }

  @ask(phrase, is_missing: @statement.is_negated and phrase.look == "")
}

fn Reader.ask(edit self, phrase: Phrase, is_missing: Bool) {
  require not is_missing or phrase.look == ""

  @clause.has_feature = true
  if @statement.deed is some(deed)
      and deed.has_with
      and not is_missing
      and phrase.form is not :whole | :knack {
    for at in deed.start..deed.end {
      edit knack = @found.questions.get(at) else panic("no question is dropped within a sentence")
      knack.done_with.push(phrase)
    }
  }

  for animal in @subject.animals {
    rival = @rival else {
      @found.questions.push(Question { animal, phrase, is_missing })
      continue
    }

    if is_missing or animal_names.are_one_animal(animal, rival.animal) { continue }
    @found.questions.push(
      if rival.verb == :lost {
        Question { animal: rival.animal, phrase, loser: animal }
      } else {
        Question { animal, phrase, loser: rival.animal }
      }
    )
  }
}
