// How a line is read. Each step rewords it a little, until it's in one of the few forms that the
// reader knows. Every step is called from here, and they run in the order of their numbers. A step
// only knows the words that the earlier ones leave, so that order matters. The made-up words among
// them are listed in words/signals.stet.
import /src/features/phrases { Phrase }
import /src/names/animal_names { AnimalNames }
import /src/names/capitals { Typed }
import /src/older_books
import /src/telling/teller { Question }
import ./clauses { Clause }
import ./reader { Reader }
import ./sentences
import ./steps/becomings
import ./steps/contests
import ./steps/favourite_animals
import ./steps/favourite_things
import ./steps/hedges
import ./steps/inversions
import ./steps/lacks
import ./steps/modifiers
import ./steps/namings
import ./steps/thing_lists
import ./steps/verbs
import ./steps/wishes
import ./steps/with_phrases
import ./steps/wordings

pub data Reading {
  // The features that call for tales, and those that were only asked after.
  questions: List<Question>,
  yes_or_no: List<Question>,
  // What an earlier version took the line for, which only matters to an older book.
  as_once_read: List<Question>,
  // An animal and its parts, for each "they" that could mean either.
  doubts: List<Question>,
  // The animals whose homes were asked for.
  whereabouts: List<Text>,
  // The latest animal that was introduced, or was asked about as a whole.
  introduced: Text?,
  // Who is being talked about at the end of the line.
  animals: List<Text>,
  parts: Phrase?,
}

// `last_animals` and `last_parts` are what "it" and "they" mean, until the line names others.
// `in_the_book` are the book's animals, which only matter to a line that `needs_the_book`.
pub fn reading_of(
  typed: Str,
  last_animals: [Text] = [],
  take last_parts: Phrase? = none,
  in_the_book: [Text] = [],
) -> Reading {
  var line = Line {
    sentences: sentences_of(typed),
    spelling: Typed(typed),
    start: Reader(last_animals, last_parts),
  }

  line.count_as_animals(in_the_book)
  reader = line.read()

  Reading {
    questions: with_capitals(with_contests_first(reader.found.questions), line.spelling),
    yes_or_no: with_capitals(reader.found.yes_or_no, line.spelling),
    as_once_read: older_books.as_once_read(line),
    doubts: reader.found.doubts,
    whereabouts: reader.found.whereabouts,
    introduced: reader.found.introduced,
    animals: reader.subject.animals,
    parts: reader.subject.parts,
  }
}

// The steps.

// Steps 1 to 4 only go by the line's own words.
pub fn sentences_of(line: Str) -> List<List<Text>> {
  sentences.split(line).filter_map(typed => {
    // 1. "Can't" becomes "can not".
    var words = typed.flat_map(word => wordings.spelled_out(word))

    // 2. Of several wordings, one is kept. From here on "will" and "would" are "did", "able to" is
    // "can", "so it flies" is "and it flies", and any losing or lacking is "lose" or "loses".
    words = wordings.in_plain_words(words)

    // 3. "Never loses its tail" becomes "can _denied". This has to come before step 4, after which
    // a loss can't be told from a "has no".
    words = hedges.without_denied_deeds(words)

    // 4. "Loses its arms and legs" becomes "has no its arms and no legs", with a "no" for each.
    words = lacks.as_has_no(words)
    if words.is_empty() { none } else { words }
  })
}

// A line may be read more than once, and the reader is as it was at the `start` each time.
pub data Line {
  sentences: List<List<Text>>,
  // The line's capitals, since its words are read in lower case.
  spelling: Typed,
  start: Reader,
  // The names that count as animals after "got ... from" or "lost ... to".
  animals: AnimalNames = AnimalNames(),
}

// Steps 5 to 10 take a sentence at a time, since each may change who "it" is. Only an older book
// has any use for a reading that `skips_wishes`.
pub fn Line.read(self, skips_wishes: Bool = false) -> Reader {
  var reader = copy @start
  for sentence in @sentences {
    // 5. "Won the pig's wings" becomes "got its wings from [won:pig]". It finds a loss by the "has
    // no" of step 4, and leaves a contest that's wished for to step 7.
    var words = contests.with_rivals(sentence, @animals, it: reader.subject.animals.last())
    if not skips_wishes {
      // 6. "Its favourite food is pizza" becomes "it loves pizza". That may be "it loves to dig",
      // so this comes before step 7.
      words = favourite_things.as_likings(words)

      // 7. "Likes to fly" becomes "flies", and "wants to fly" becomes "_wish".
      words = wishes.as_deeds_or_wishes(words)

      // 8. In "plays with balls", "with balls" becomes one word, so that the balls aren't taken for
      // a part. It needs the verb that step 7 leaves, as in "likes to paint with mud".
      words = with_phrases.joined_or_left_out(words)
    }

    // 9. "Rolls in the mud" becomes "_rolls in the mud", and "afraid of mice" "_fear mice".
    marked = verbs.with_marks(words)

    // 10. The sentence is cut at each question and introduction. A mark from step 9 shows that the
    // words before a "why" say something.
    asked_before = reader.asked()
    for clause in clauses.clauses_of(marked) { read_clause(edit reader, clause, @spelling) }

    // What asks for nothing else may be "tell me about the cow", and only needs step 14.
    if reader.asked() == asked_before and words.find("about") is some(at) {
      reader.read_about(modifiers.with_very_and_on(words[at + 1..]))
    }
  }

  reader
}

// Steps 11 to 18 are only for a clause that may have features.
fn read_clause(edit reader: Reader, clause: Clause, spelling: Typed) {
  match clause.kind {
    :lead_up => return reader.skip_lead_up(clause.words)
    :whereabouts => return reader.read_where(clause.words)
    :name => return reader.read_introduction(clause)
    :statement | :question | :yes_or_no | :introduction => {}
  }

  // 11. "Is it true that" and the "not" of "doesn't it" are left off a yes-or-no question.
  var words = copy clause.words
  if clause.kind == :yes_or_no { words = inversions.as_plain_question(words) }

  // 12. A "can" goes between a subject and a marked verb, to show where the subject ends.
  words = verbs.with_subjects_apart(words)

  // 13. "_eats grass and leaves" becomes "_eats grass and _eat leaves". It goes by step 9's marks.
  words = thing_lists.with_a_verb_each(words, spelling)

  // 14. "Super" becomes "very", and "sticking out of" becomes "on". A knack keeps its words, and
  // the "can" of step 12 and the verbs of step 13 show what's a knack.
  words = modifiers.with_very_and_on(words)

  // 15. "Get very fast" becomes "become very fast". The "very" of step 14 shows that it's a look.
  words = becomings.with_become(words)

  // "Why are they so fast?" can only be told from "they are so fast" until the next step.
  if reader.doubts_who_they_are(clause, words) { return }

  // 16. "Is the cow round" becomes "the cow is round". The last two steps only know that order.
  words = sentences.as_statement(words)

  // 17. "The wug's name is Bob" becomes "the wug's is named".
  words = namings.without_names(words)

  // 18. "The zebra is my favourite" becomes "the zebra is named".
  words = favourite_animals.without_mine(words)
  reader.read_statement(clause, words)
}

// What's done before and after the steps.

pub fn needs_the_book(line: Str) -> Bool {
  sentences_of(line).any(words => contests.may_need_the_book(words))
}

// The book will have the line's own animals too, so a trial reading finds them, wherever on the
// line they are.
fn Line.count_as_animals(edit self, in_the_book: [Text]) {
  if not @sentences.any(words => contests.may_need_the_book(words)) { return }
  @animals = AnimalNames(in_the_book)
  asked = @read().found.questions
  losers = asked.filter_map(question => question.loser)
  @animals = AnimalNames(in_the_book + asked.map(question => question.animal) + losers)
}

// Any other tale of a part could leave no room for its contest.
fn with_contests_first(questions: [Question]) -> List<Question> {
  questions.filter(asked => asked.prize() is not none)
    + questions.filter(asked => asked.prize() is none)
}

fn with_capitals(questions: [Question], spelling: Typed) -> List<Question> {
  questions.map(asked => Question { ..asked, phrase: spelling.given_to(asked.phrase) })
}
