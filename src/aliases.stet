// Finds the name that the mythology already has for an animal or a feature that has several. Saved
// names never change, so each goes on meaning what it did.
import ./mythology { Feature, Mythology }
import ./phrases { Phrase }
import ./teller { Question }

// The names that are in use, by what they mean.
type Names { by_meaning: Map<Text, List<Text>> = Map() }

fn Names.add(edit self, meaning: Str, name: Str) {
  @by_meaning.get_or_insert(meaning, []).push_unique(name)
}

// A name is only new if no other has its meaning. An older file may have several for one meaning,
// and then each keeps its own tales.
fn Names.settle(edit self, meaning: Str, name: Str) -> Text {
  names = @by_meaning.get_or_insert(meaning, [name])
  if names.has(name) { name } else { names.min() else panic("a meaning has a name") }
}

pub fn as_told(mythology: Mythology, questions: [Question]) -> List<Question> {
  if questions.is_empty() { return [] }
  var animals = animals_in(mythology), stems = stems_in(mythology), told = List<Question>()
  for question in questions {
    animal = animals.settle(animal_meant_by(question.animal), question.animal)
    stem = stems.settle(stem_meant_by(question.phrase.of(animal)), question.phrase.stem)
    named = Question { ..question, animal, phrase: Phrase { ..question.phrase, stem } }
    told.push(as_told_of_bodies(mythology, named) else named)
  }

  told
}

// An older file may have "Its Round Bodies" or "Its Spotty Bodies", as a look of the body. Those
// words now mean a round belly and spots, which mustn't get a second origin.
fn as_told_of_bodies(mythology: Mythology, question: Question) -> Question? {
  feature = question.feature()
  tale = try mythology.tales.first_where(tale => {
    tale.story.phrase.noun == "bodies"
      and tale.story.phrase.look != ""
      and phrases.body.described_as(tale.story.phrase.adjective).of(tale.story.hero) == feature
  })

  has_tale = mythology.origin_of(feature) is not none or mythology.loss_of(feature) is not none
  if question.is_missing or has_tale {
    none
  } else {
    Question { animal: question.animal, phrase: tale.story.phrase }
  }
}

pub fn animal_as_told(mythology: Mythology, name: Str) -> Text {
  var animals = animals_in(mythology)
  animals.settle(animal_meant_by(name), name)
}

fn animals_in(mythology: Mythology) -> Names {
  var names = Names {}
  for tale in mythology.tales { names.add(animal_meant_by(tale.story.hero), tale.story.hero) }
  for tale in mythology.tales {
    names.add(animal_meant_by(tale.story.culprit), tale.story.culprit)
  }

  names
}

fn stems_in(mythology: Mythology) -> Names {
  var names = Names {}
  for tale in mythology.tales {
    for changed in [tale.event.gained, tale.event.lost] {
      if changed is some(feature) { names.add(stem_meant_by(feature), feature.stem) }
    }
  }

  names
}

// No animal that the teller brings in unasked may be here, since it always has its own name.
table full_name(word: Str) -> Str? {
  "hippo"           => "hippopotamus"
  "rhino"           => "rhinoceros"
  "chimp"           => "chimpanzee"
  "t-rex" or "trex" => "t rex"
  else              => none
}

// A plural doesn't show which of these endings its singular has. "Flibbies" may be a flibbie's or
// a flibby's, and "zonkus" may be one animal or several.
const same_endings: List<(Text, Text)> = [
  ("ie", "y"),
  ("oe", "o"),
  ("use", "u"),
  ("us", "u"),
  ("che", "ch"),
  ("she", "sh"),
  ("xe", "x"),
  ("sse", "ss"),
  ("zze", "zz"),
]

fn animal_meant_by(name: Str) -> Text {
  full = name.words().map(word => "{full_name(word) else word}").join(" ")
  for (ending, same) in same_endings {
    if full.strip_suffix(ending) is some(start) { return "{start}{same}" }
  }

  full
}

// "Back paws" are back feet, and to eat a fish is to eat fish.
fn stem_meant_by(feature: Feature) -> Text {
  words = feature.stem.words().list()
  plain = if words.first() == "to" {
    words.filter(word => word is not "a" | "an" | "the").join(" ")
  } else {
    words.map(word => phrases.stem_of(word)).join(" ")
  }

  "{feature.animal}: {plain}"
}
