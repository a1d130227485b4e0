// Works out what a feature takes, as flying takes wings. A tale that leaves any of that out of its
// record may be put after the wings are gone, so pick by what the answer is for.
//
//   To record or place a question's tale         Question.needs, or its needs_of in a contest
//   To bring an old feature into a new tale      needs.to_recall
//   To look for a part among what others take    needs.of, with feature_names.has_same
//   To tell the child that an animal has a part  needs.surely_of
//
// Only the first two have the book's other names, such as "back paws" for "back feet".
import /src/mythology { Feature, Mythology }
import /src/names/animal_names { AnimalNames }
import /src/names/feature_names
import /src/names/names { Names }
import /src/older_books
import /src/telling/teller { Question }
import /src/words/grammar { content_of, is_a_preposition }
import /src/words/vocabulary { Knack, Part, is_known_part, is_look }
import ./deeds
import ./ownership { Owned }
import ./phrases { Phrase }
import ./ways { Way }

// All that there may have to be for the animal to have the feature, in the phrase's own words. Only
// a way of life or a knack that names another animal's part can take something of that animal's.
pub fn of(phrase: Phrase, animal: Str) -> List<Feature> {
  claim every need in result { need.animal == animal or phrase.names_an_owner() }

  surely_of(phrase, animal) + of_its_plaything(phrase, animal)
}

// Leaves out what may only be a plaything, so this is too little for a tale's record.
pub fn surely_of(phrase: Phrase, animal: Str) -> List<Feature> {
  claim every need in result { need.animal == animal or phrase.names_an_owner() }

  if phrase.way() is some(way) { return of_a_way(way, animal) }
  borrowed = ownership.borrowed_by(phrase)
  if borrowed.is_empty() { return of_its_own(phrase, animal) }
  of_its_own(phrase, animal) + Set.of(borrowed.flat_map(part => of_a_part(part, animal))).keys()
}

// Returns the feature itself and all that it takes, under every name in the book's records.
pub fn to_recall(mythology: Mythology, phrase: Phrase, animal: Str) -> List<Feature> {
  var features = [phrase.of(animal)] + of(phrase, animal)
  if phrase.names_an_owner() {
    var animals = AnimalNames(mythology.animals())
    features.append(other_owners(edit animals, features, animal))
  }

  features + feature_names.other_names(mythology, features)
}

// From now on, Question.needs also has each other name that these have for what the question takes.
pub fn add_other_names(edit question: Question, edit animals: AnimalNames, stems: Names) {
  needed = of(question.phrase, question.animal)
  borrowed = other_owners(edit animals, needed, question.animal)
  question.renamed_needs = borrowed + feature_names.other_stems(stems, needed + borrowed)
}

// A knack keeps the child's words, so to bite "the kitty's tail" takes the Cat's tail as well.
fn other_owners(edit animals: AnimalNames, needed: [Feature], doer: Str) -> List<Feature> {
  var found = List<Feature>()
  for need in needed {
    if need.animal == doer { continue }
    owner = animals.settle(need.animal)
    if owner != need.animal { found.push(Feature { ..need, animal: owner }) }
  }

  found
}

// A long tail takes a tail, and so do tail feathers, and wagging it. Running fast takes legs, and
// being able to run.
fn of_its_own(phrase: Phrase, animal: Str) -> List<Feature> {
  claim every need in result { need.animal == animal }

  var stems = List<Text>()
  if phrase.look != "" { stems.push(phrase.stem) }
  plain = older_books.without_liking(phrase.stem)
  own = older_books.without_liking(ownership.without_borrowed(phrase).stem)
  words = own.words().list()
  thing = words.find_where(word => word is "with" | "without") else words.size
  for at, typed in words {
    word: Text = if phrase.form != :knack and words.size > 1 {
      phrases.stem_of(typed)
    } else {
      typed
    }

    is_own = words.get(at - 1) == "its"
    is_part = if at < thing {
      Part.from_name(word) is not none or is_own
    } else {
      is_own and is_a_preposition(words.get(at - 2) else "")  // "with fleas in its fur"
    }

    if is_part and word != phrase.stem { stems.push(word) }
  }

  if phrase.form == :knack and words.get(1) is some(verb) {
    if Knack.from_name(verb)?.part is some(needed) { stems.push(needed.name) }
    if plain.words().count() > 2 { stems.push("to {verb}") }
    for stem in deeds.stems_used_in(verb) {
      if stem != plain { stems.push_unique(stem) }
    }
  }

  stems.map(stem => Feature { animal, stem })
}

// Eating cheese takes all that eating does, and chasing a tail takes that tail, whoever's it is.
fn of_a_way(way: Way, animal: Str) -> List<Feature> {
  claim every need in result { need.animal == animal or way.part?.owner is not none }

  ability = phrases.knack([way.kind.name])
  var needed = of_its_own(ability, animal) + [ability.of(animal)]
  if way.kind == :like { needed.push(phrases.knack(["love"]).of(animal)) }
  if way.part is some(part) { needed.append(of_a_part(part, animal)) }
  needed
}

// The part, with its looks and all that it takes.
fn of_a_part(owned: Owned, doer: Str) -> List<Feature> {
  claim every need in result { need.animal == doer or owned.owner is not none }

  (part, whose) = (phrases.part(owned.noun), owned.owner else doer)
  looks = owned.looks.map(look => part.described_as(look).of(whose))
  of_its_own(part, whose) + [part.of(whose)] + looks
}

// Nobody can tell whether the gills of "breathe with gills" are a part, so each word of the thing
// is taken for one of the animal's own, with the looks that come before it.
fn of_its_plaything(phrase: Phrase, animal: Str) -> List<Feature> {
  claim every part in result { part.animal == animal }

  own = ownership.without_borrowed(phrase).plaything() else return []
  if own.any(word => word.ends_with("'s") or word is "my" | "your" | "our") { return [] }
  end = own.find_where(is_a_preposition) else own.size
  words = content_of(own[..end]) + own[end..].filter(word => is_known_part(word))
  var parts = List<Phrase>(), looks = List<Text>()
  for at, word in words {
    if is_look(word) and at + 1 < words.size {
      looks.push(word)
      continue
    }

    part = phrases.part(word)
    parts.append([part] + looks.map(look => part.described_as(look)))
    looks.clear()
  }

  parts.map(part => part.of(animal))
}
