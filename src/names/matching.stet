// Finds the name that the mythology already has for an animal or a feature that has several. Saved
// names never change, so each goes on meaning what it did.
import /src/features/needs
import /src/features/ownership { Owned }
import /src/features/phrases { Phrase }
import /src/features/ways { Way }
import /src/mythology { Mythology }
import /src/older_books
import /src/telling/teller { Question }
import /src/words/english
import ./animal_names { AnimalNames }
import ./capitals
import ./feature_names
import ./names { Names }

// Returns the questions in the names that the book uses. Every question goes through this before
// the book is searched for it.
pub fn as_told(mythology: Mythology, questions: [Question]) -> List<Question> {
  if questions.is_empty() { return [] }
  var animals = AnimalNames(mythology.animals())
  var stems = feature_names.stems_in(mythology)
  var told = List<Question>()
  has_bodies = mythology.tales.any(tale => tale.story.phrase.noun == "bodies")
  spellings = capitals.spellings_in(mythology, questions)
  likings = older_books.likings_in(mythology)
  for question in questions {
    animal = name_as_told(question, edit animals, mythology, told)
    var loser: Text? = none
    if question.loser is some(name) {
      lack = Question { animal: name, phrase: question.phrase.bare(), is_missing: true }
      loser = name_as_told(lack, edit animals, mythology, told)
    }

    spelled = spellings.given_to(question.phrase)
    phrase = with_owner_as_told(spelled, animal, edit animals)
      else with_lender_as_told(spelled, edit animals)
      else spelled
    renamed = Question { ..copy question, animal, phrase, loser }
    named = with_stem_as_told(renamed, edit stems, mythology, told)
    of_bodies = if has_bodies { as_told_of_bodies(mythology, named) } else { none }
    told.push(
      of_bodies
        else older_books.as_told_of_a_move(mythology, named)
        else older_books.as_liked(likings, named, mythology)
        else named
    )
  }

  // By now the names are those of the whole line, as well as the book's.
  for edit question in told { needs.add_other_names(edit question, edit animals, stems) }
  told
}

// `line` is what has been asked so far.
fn name_as_told(
  question: Question,
  edit animals: AnimalNames,
  mythology: Mythology,
  line: [Question],
) -> Text {
  name = animals.settle(question.animal)
  names = animals.of(question.animal)
  if names.size == 1 { return name }
  older_books.name_with_a_tale([name] + names, question, mythology, line) else name
}

// To the Cat itself, "the kitty's tail" is "its tail".
fn with_owner_as_told(phrase: Phrase, hero: Str, edit animals: AnimalNames) -> Phrase? {
  claim if result is some(renamed) { renamed.look == "" }

  way = try phrase.way()
  Owned { owner: some(name), noun, .. } = try way.part else return none
  told = animals.settle(name)
  part = Owned { owner: if told == hero { none } else { told }, noun }
  way.capitals.given_to(phrases.knack(Way { ..way, part }.as_knack()))
}

// To play with the kitty's tail is to play with the Cat's. Whoever an animal lives with keeps the
// name that earlier versions saved.
fn with_lender_as_told(phrase: Phrase, edit animals: AnimalNames) -> Phrase? {
  claim if result is some(renamed) { renamed.look == "" }

  (lead, part) = try ownership.plaything_of(phrase)
  if phrase.noun.starts_with("live ") { return none }
  owner = animals.settle(try part.owner)
  if phrase.noun.ends_with(" {owner}'s {part.noun}") { return none }  // "my sister's dolls"
  deed = english.words_of(phrase.noun.cut_text(" with ").0)
  phrases.knack(deed + ["with"] + lead + Owned { ..part, owner }.words())
}

// `line` is what has been asked so far.
fn with_stem_as_told(
  question: Question,
  edit stems: Names,
  mythology: Mythology,
  line: [Question],
) -> Question {
  (phrase, typed) = (question.phrase, question.phrase.stem)
  meaning = feature_names.meaning_of(question.feature(), phrase)

  // A contest's record has one name for its part, so once anybody has "back paws", all do.
  usual = if phrase.is_compound() {
    stems.settle(feature_names.part_meant_by(typed), typed, usual: typed)
  } else {
    copy typed
  }

  var stem = stems.settle(meaning, typed, usual)
  all = stems.of(meaning)
  if all.size > 1 and (phrase.form != :knack or phrase.way() is not none) {
    stem = older_books.stem_with_a_tale([stem] + all, question, mythology, line) else stem
  }

  if question.loser is some(loser) {
    stems.add(feature_names.stem_meant_by(phrase.of(loser)), stem)
  }

  question.with_stem(stem)
}

// "Its Round Bodies" and "Its Spotty Bodies" are saved as looks of the body, but they mean a round
// belly and spots, which mustn't get a second origin. An older book has them from "pigs have round
// bodies", and a new one may too, from "the pig has its round bodies".
fn as_told_of_bodies(mythology: Mythology, question: Question) -> Question? {
  feature = question.feature()
  tale = try mythology.tales.first_where(tale => {
    tale.story.phrase.noun == "bodies"
      and tale.story.phrase.look != ""
      and phrases.body.described_as(tale.story.phrase.adjective).of(tale.story.hero) == feature
  })

  has_tale = mythology.origin_of(feature) is not none or mythology.loss_of(feature) is not none
  if question.is_missing or has_tale {
    none
  } else {
    Question { animal: question.animal, phrase: tale.story.phrase }
  }
}
