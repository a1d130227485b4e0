// Works out what each line asks for, and answers its questions.
import ./book
import ./features/phrases { Phrase }
import ./mythology { Feature, Mythology, Tale, growth_adds_up }
import ./names/animal_names
import ./names/feature_names
import ./names/matching
import ./reading/reading { Reading }
import ./standing
import ./telling/teller { Question, are_opposed, replaces_nobody }
import ./words/english { the }

part proofs/conversation

pub const help = """
  Ask about any animal, real or invented, or describe one:
    Why does the giraffe have a long neck?
    How did the cow get round?
    Why does the frog have no tail?
    Why can the bat fly?
    Why do dogs chase cats?
    A snorgle has blue spots, three eyes and a curly tail.
    The snorgle won the pig's wings.
  Or ask what the tales say so far:
    Can the bat fly?
    Where does the mole live?
  Or say:
    book             to read every tale, in the order that they happened
    contents         to list their titles
    about the cow    to list the tales that one animal is in
    help             to see this again
    quit             to stop
  """

pub const puzzled = """
  I didn't catch an animal and a feature there. Try "Why does the cow have a
  round belly?", or say "help".
  """

pub type Request = ask(Reading) | book | contents(animal: Text?) | help | quit | unclear

// `animals` were last talked about. "They" stands for all of them, and "it" for the last.
// After one animal's `parts`, such as its ears, "they" may stand for those.
pub type Conversation { animals: List<Text> = [], parts: Phrase? = none }

pub fn Conversation.new() -> Conversation { Conversation {} }

// `in_the_book` are the book's animals, if the line needs them.
pub fn Conversation.understand(edit self, line: Str, in_the_book: [Text] = []) -> Request {
  words = reading.sentences_of(line).flat_map(sentence => sentence)
  match words.join(" ") {
    "quit" | "exit" | "bye" | "goodbye" | "goodnight" | "good night" => return :quit
    "help" | "" => return :help
    "book" | "collection" => return :book
    "contents" | "list" => return :contents(none)
    else => {}
  }

  heard = reading.reading_of(line, @animals, @parts, in_the_book)
  asks = not (heard.questions.is_empty()
    and heard.yes_or_no.is_empty()
    and heard.as_once_read.is_empty()
    and heard.doubts.is_empty()
    and heard.whereabouts.is_empty())
  if not asks and heard.introduced is none {
    @animals.clear()
    return :unclear
  }

  @animals = heard.animals
  @parts = heard.parts
  if asks { :ask(heard) } else { :contents(heard.introduced) }
}

// Tells the line's tales, and then answers its yes-or-no and "where" questions from the book as it
// then is.
pub fn respond(edit mythology: Mythology, heard: Reading) -> Text {
  // Only the line's other questions can add a tale.
  claim adds_only_for(matching.as_told(old mythology, heard.questions), old mythology, mythology)
  claim if heard.questions.is_empty() { mythology == old mythology }

  var parts = List<Text>()
  if not heard.questions.is_empty() {
    parts.push(tell(edit mythology, matching.as_told(mythology, heard.questions)))
  }

  // "Has it no legs?" gets the answer that "has it legs?" does.
  asked_after = heard.yes_or_no.map(question => Question { ..question, is_missing: false })
  for question in matching.as_told(mythology, asked_after) {
    parts.push_unique(standing.answer(mythology, question))
  }

  for animal in heard.whereabouts {
    parts.push_unique(standing.whereabouts(mythology, animal_names.as_told(mythology, animal)))
  }

  for doubt in matching.as_told(mythology, heard.doubts) {
    choice = "{the(doubt.animal)}, or its {doubt.phrase.noun}"
    parts.push_unique(book.wrapped("Do you mean {choice}? Ask again, and name the one you mean."))
  }

  if parts.is_empty() { puzzled } else { parts.join("\n\n") }
}

// Tells each tale that the questions call for, once, and in mythical order.
pub fn tell(edit mythology: Mythology, questions: [Question]) -> Text {
  // The old tales are left alone, and the new ones were asked for and aren't the opposite of any.
  claim mythology.grew_from(old mythology)
  claim adds_only_for(questions, old mythology, mythology)
  claim adds_no_opposites(old mythology, mythology)

  // No other animal is put in the place of a winner or a loser that the line names.
  claim keeps_to_the_cast(questions, old mythology, mythology)

  // No question is passed over, and none is answered twice.
  claim all_settled(questions, mythology)
  claim if all_settled(questions, old mythology) { mythology == old mythology }
  claim result == reply_to(mythology, questions)

  // A home that can't come last may have a time once its loss is told, later in the line.
  loop {
    invariant grows_for(questions, old mythology, mythology)
    invariant keeps_to_the_cast(questions, old mythology, mythology)

    spec start = mythology
    told = mythology.tales.size
    for done, question in questions {
      invariant mythology.tales.size > told
        or (mythology == start and all_settled(questions[..done], start))

      spec before = mythology
      settle(edit mythology, question, alongside: questions)
      proof one_more_question(questions, done, old mythology, before, mythology)
    }

    if mythology.tales.size == told { return reply_to(mythology, questions) }
  }
}

// Makes up the tales that the question still needs, unless its opposite has been told.
fn settle(edit mythology: Mythology, question: Question, alongside: [Question]) {
  claim mythology.grew_from(old mythology)
  claim adds_only_steps(question.steps(), old mythology, mythology)
  claim every tale in mythology.tales {
    (old mythology).tales.has(tale)
      or is_named_by(question, tale)
      or replaces_nobody(tale, alongside)
  }

  claim adds_no_opposites(old mythology, mythology)
  claim mythology.tales.size > (old mythology).tales.size
    or (mythology == old mythology and is_settled(question, mythology))
  claim if is_settled(question, old mythology) { mythology == old mythology }

  steps = question.steps()
  if teller.opposite_of(mythology, question) is not none { return }
  for step in steps {
    spec before = mythology
    _ = teller.answer(edit mythology, step, alongside)
    proof growth_adds_up(old mythology, before, mythology)
  }

  proof steps_add_no_opposites(question, steps, old mythology, mythology)
}

// This only reads, once every new tale is in, so the same line gets the same reply again.
fn reply_to(mythology: Mythology, questions: [Question]) -> Text {
  var parts = List<Text>(), answered = List<Question>()
  for question in questions {
    // An older file may have both a liking and a hate, and then each stays its own origin.
    has_origin =
      question.phrase.form == :knack and mythology.origin_of(question.feature()) is not none
    if not has_origin and teller.opposite_of(mythology, question) is some(at) {
      told = mythology.tales[at].story
      parts.push_unique(
        book.wrapped(
          "But {the(told.hero)} {told.phrase.as_predicate()}! What has been told stays true."
        )
      )
      answered.push(Question { animal: told.hero, phrase: told.phrase })
      continue
    }

    for step in question.steps() {
      is_told = mythology.tales.any(tale => step.is_answered_by(tale))
      if not is_told and step.prize() is some(prize) {
        for (reason, instead) in reasons_against(mythology, step, loser: prize.animal) {
          parts.push_unique(book.wrapped(reason))
          answered.push(instead)
        }
      } else if not is_told and not step.is_thwarted(mythology) {
        claimed = "{the(step.animal)} {step.phrase.as_predicate(is_past: true)}"
        parts.push_unique(
          book.wrapped("By the tales told so far, there was never a time when {claimed}.")
        )
      }

      answered.push(step)
    }
  }

  for at, tale in mythology.tales {
    if not answered.any(question => question.is_answered_by(tale)) { continue }
    parts.push(book.page(tale.story, tale.story.title))
    remarks = [book.placement(mythology, at), book.later_loss(mythology, tale)][..].filter_map(
      remark => remark
    )
    if not remarks.is_empty() { parts.push(book.wrapped("({remarks.join(" ")})")) }
  }

  parts.join("\n\n")
}

// Says why a contest has no tale. Each reason comes with the question of the tale that shows it.
fn reasons_against(mythology: Mythology, contest: Question, loser: Str) -> List<(Text, Question)> {
  (winner, phrase) = (contest.animal, contest.phrase)
  var reasons = List<(Text, Question)>()
  for (deed, asked) in [
    (phrase.as_gain(), Question { animal: winner, phrase }),
    (phrase.as_loss(), Question { animal: loser, phrase: phrase.bare(), is_missing: true }),
  ] {
    others = feature_names.other_names(mythology, [asked.feature()])
      .map(name => asked.with_stem(name.stem))
    if ([asked] + others).first_where(one => mythology.tales.any(tale => one.is_answered_by(tale)))
        is some(instead) {
      reason = "But {the(instead.animal)} {deed} another way! What has been told stays true."
      reasons.push((reason, instead))
    }
  }

  if not reasons.is_empty() { return reasons }
  claimed = "{the(winner)} could win {the(loser)}'s {phrase.noun}"
  [("By the tales told so far, there was never a time when {claimed}.", contest)]
}

// Whether the question is refused for its opposite, or each step has its tale or is ruled out.
spec fn is_settled(question: Question, mythology: Mythology) -> Bool {
  opaque
  question.is_contradicted(mythology)
    or every step in question.steps() { step.is_closed(mythology) }
}

spec fn all_settled(questions: [Question], mythology: Mythology) -> Bool {
  every question in questions { is_settled(question, mythology) }
}

spec fn grows_for(questions: [Question], earlier: Mythology, later: Mythology) -> Bool {
  later.grew_from(earlier)
    and adds_only_for(questions, earlier, later)
    and adds_no_opposites(earlier, later)
}

spec fn adds_only_steps(steps: [Question], earlier: Mythology, later: Mythology) -> Bool {
  every tale in later.tales {
    earlier.tales.has(tale) or any step in steps { step.is_truly_told_by(tale) }
  }
}

// Whether each new tale is one that a question called for.
spec fn adds_only_for(questions: [Question], earlier: Mythology, later: Mythology) -> Bool {
  opaque
  every tale in later.tales {
    earlier.tales.has(tale) or any question in questions { is_told_for(question, tale) }
  }
}

spec fn is_told_for(question: Question, tale: Tale) -> Bool {
  any step in question.steps() { step.is_truly_told_by(tale) }
}

// Whether the tale is the very contest that the question names.
spec fn is_named_by(question: Question, tale: Tale) -> Bool {
  question.loser is some(loser)
    and tale.event.gained == Feature { animal: question.animal, stem: question.phrase.stem }
    and tale.event.lost == Feature { animal: loser, stem: question.phrase.stem }
}

spec fn keeps_to_the_cast(questions: [Question], earlier: Mythology, later: Mythology) -> Bool {
  opaque
  every tale in later.tales {
    earlier.tales.has(tale)
      or replaces_nobody(tale, questions)
      or any question in questions { is_named_by(question, tale) }
  }
}

// Whether any two tales that give an animal opposites were both there already.
spec fn adds_no_opposites(earlier: Mythology, later: Mythology) -> Bool {
  opaque
  every a in later.tales {
    every b in later.tales {
      if give_opposite_looks(a, b) or give_a_liking_and_a_hate(a, b) {
        earlier.tales.has(a) and earlier.tales.has(b)
      }
    }
  }
}

spec fn give_opposite_looks(a: Tale, b: Tale) -> Bool {
  a.event.gained is some(one)
    and b.event.gained is some(other)
    and one != other
    and one.look != ""
    and other.look != ""
    and are_opposed(one, other)
}

spec fn give_a_liking_and_a_hate(a: Tale, b: Tale) -> Bool {
  a.event.gained is some(one)
    and b.event.gained is some(other)
    and one.animal == other.animal
    and a.story.phrase != b.story.phrase
    and a.story.phrase.opposes(b.story.phrase) returns _
    and b.story.phrase.opposes(a.story.phrase) returns _
    and a.story.phrase.opposes(b.story.phrase)
}
