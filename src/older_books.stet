// What only an older book needs, which is one that an earlier version saved. Its tales can never
// change, so today's questions are fitted to them. A book that this version began needs none of it,
// unless a muddled line such as "wugs like to love to dig" saves a knack of the old kind.
//
// Three small allowances are made in place, each with a comment: Phrase.way reads "likes cheese",
// animal_names.without_hyphens reads "praying-manti", and lives.stet allows for a loss that's saved
// in other words, or that a move can't record again.
import ./features/phrases { Phrase }
import ./features/ways { Way }
import ./mythology { Mythology }
import ./names/feature_names
import ./names/matching
import ./reading/reading { Line, Reading }
import ./reading/steps/wishes
import ./telling/lives
import ./telling/teller { Question }
import ./words/english

// Several names for one animal or feature.

// In a book with both a Bunny and a Rabbit, a feature that either has a tale of stays that one's,
// and so do its looks. `line` is what has been asked so far.
pub fn name_with_a_tale(
  names: [Text],
  question: Question,
  mythology: Mythology,
  line: [Question],
) -> Text? {
  steps = question.steps()
  for step in reverse steps {
    for name in names {
      feature = step.phrase.of(name)
      if mythology.tales.any(tale => tale.event.gained == feature or tale.event.lost == feature)
          or (step.phrase.way() is some(way)
            and mythology.tales.any(tale => lives.is_of(tale, name, way)))
          or line.any(earlier => earlier.steps().any(asked => asked.feature() == feature)) {
        return name
      }
    }
  }

  none
}

// An origin may be in one wording, and its loss in another. A look or a contest goes by the name of
// the part's origin, if it has no tale of its own.
pub fn stem_with_a_tale(
  stems: [Text],
  question: Question,
  mythology: Mythology,
  line: [Question],
) -> Text? {
  Question { animal, is_missing, .. } = question
  for asked in [copy question, Question { animal, phrase: question.phrase.bare(), is_missing }] {
    for stem in stems {
      reworded = asked.with_stem(stem)
      if mythology.tales.any(tale => reworded.is_answered_by(tale)) { return stem }
    }
  }

  line.first_where(earlier => {
    stems.has(earlier.phrase.stem)
      and ((earlier.animal, earlier.is_missing) == (animal, is_missing)
        or (is_missing and earlier.loser == animal))
  })?.phrase.stem
}

// "Love to dig" was once a knack of its own, and is now just "dig".

// Returns the "dig" of such a knack.
fn liked_deed(phrase: Phrase) -> Phrase? {
  if phrase.form != :knack { return none }
  words = english.words_of(try after_liking(phrase.noun))
  if words.is_empty() { none } else { phrases.knack(words) }
}

// Returns "to dig", for that stem or for "to love to dig".
pub fn without_liking(stem: Str) -> Text {
  if stem.strip_prefix("to ") is some(rest) and after_liking(rest) is some(deed) {
    "to {deed}"
  } else {
    stem
  }
}

fn after_liking(words: Str) -> Str? {
  (verb, rest) = words.cut(' ')
  if verb is "love" | "like" | "likes" { (try rest).strip_prefix("to ") } else { none }
}

// Returns the stems of the book's knacks such as "love to dig", by what they now mean. A home
// is left out, since such a tale has no place among the animal's moves.
pub fn likings_in(mythology: Mythology) -> Map<Text, Text> {
  var stems = Map<Text, Text>()
  for tale in mythology.tales {
    (some(deed), some(gained)) = (liked_deed(tale.story.phrase), tale.event.gained) else continue
    if deed.is_home() { continue }
    stems[feature_names.meaning_of(deed.of(gained.animal), deed)] = gained.stem
    if deed.noun.strip_prefix("be ") is some(state) {
      liking = phrases.knack(["like", "being"] + english.words_of(state))
      stems[feature_names.meaning_of(liking.of(gained.animal), liking)] = gained.stem
    }
  }

  stems
}

// Digging mustn't get a second origin beside "Learned to Love to Dig".
pub fn as_liked(likings: Map<Text, Text>, question: Question, mythology: Mythology) -> Question? {
  if likings.is_empty() { return none }
  feature = question.feature()
  stem = try likings.get(feature_names.meaning_of(feature, question.phrase))
  if mythology.origin_of(feature) is not none or mythology.loss_of(feature) is not none {
    return none
  }

  question.with_stem(stem)
}

// Returns the questions that an earlier version took the line for, if it found such a knack there.
pub fn as_once_read(line: Line) -> List<Question> {
  if not line.sentences.any(words => wishes.has_any(words)) { return [] }
  questions = line.read(skips_wishes: true).found.questions
  has_one = questions.any(asked => not asked.is_missing and liked_deed(asked.phrase) is not none)
  if has_one { questions } else { [] }
}

// A line that an earlier version read otherwise still brings the tales that it got then. That one
// didn't know these verbs, so it has no tales of them.
pub fn as_first_answered(mythology: Mythology, heard: Reading) -> Reading {
  has_tales = not heard.as_once_read.is_empty()
    and matching.as_told(mythology, heard.as_once_read).all(question => {
      mythology.tales.any(tale => question.is_answered_by(tale))
        or (question.phrase.form == :knack
          and question.phrase.noun.cut(' ').0 is "drink" | "fight" | "play")
    })

  if has_tales { Reading { ..heard, questions: heard.as_once_read } } else { heard }
}

// Homes were once plain knacks, so nothing on record says that one was left for the next.

// Returns the position of the tale in which the next home begins, if that's before `end`.
pub fn unrecorded_move(mythology: Mythology, animal: Str, home: Way, end: Size) -> Size? {
  require end <= mythology.tales.size
  claim if result is some(at) { at < end }

  origin = try mythology.tales.find_last_where(
    tale => tale.event.gained is not none and lives.is_of(tale, animal, home)
  )
  for at in origin + 1..end {
    if lives.begins_a_home(mythology.tales[at], animal) { return at }
  }

  none
}

// To ask why a home was left is then to ask for the next one's origin.
pub fn as_told_of_a_move(mythology: Mythology, question: Question) -> Question? {
  if not question.is_missing { return none }
  end = mythology.tales[try lives.end_of(mythology, question.animal, question.phrase)]
  is_unrecorded =
    lives.begins_a_home(end, question.animal) and mythology.loss_of(question.feature()) is none
  if is_unrecorded {
    Question { animal: question.animal, phrase: end.story.phrase }
  } else {
    none
  }
}

// Other homes may have begun before a home's `loss`. Returns the position of the first of those, or
// else of the loss, since the home's origin can't come any later.
pub fn before_other_homes(mythology: Mythology, animal: Str, loss: Size) -> Size {
  require loss <= mythology.tales.size
  claim result <= loss

  var last = loss
  while lives.home_before(mythology, animal, last) is some(origin)
      and mythology.tales[origin].story.is_told_as_a_knack() {
    last = origin
  }

  last
}

// Records that leave out what a knack takes.

// Earlier versions saw no wings in "love to fly", and no gills in "live with gills".
pub fn may_have_unrecorded_needs(knack: Phrase) -> Bool {
  liked_deed(knack) is not none or knack.plaything() is not none
}
