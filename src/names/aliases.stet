// Finds the name that the mythology already has for an animal or a feature that has several. Saved
// names never change, so each goes on meaning what it did.
import /src/features/phrases { Phrase }
import /src/features/playthings { Borrowed }
import /src/features/ways { Owned, Way }
import /src/mythology { Feature, Mythology, Tale }
import /src/reading/reading { Reading }
import /src/telling/lives
import /src/telling/teller { Question }
import /src/words/english
import ./animal_names { AnimalNames }
import ./capitals { Capitals }
import ./names { Names }

pub fn as_told(mythology: Mythology, questions: [Question]) -> List<Question> {
  if questions.is_empty() { return [] }
  var animals = AnimalNames(mythology.animals())
  var stems = stems_in(mythology)
  var told = List<Question>()
  has_bodies = mythology.tales.any(tale => tale.story.phrase.noun == "bodies")
  (likings, spellings) = (likings_in(mythology), spellings_in(mythology, questions))
  for question in questions {
    animal = name_as_told(question, edit animals, mythology, told)
    var loser: Text? = none
    if question.loser is some(name) {
      lack = Question { animal: name, phrase: question.phrase.bare(), is_missing: true }
      loser = name_as_told(lack, edit animals, mythology, told)
    }

    spelled = spellings.given_to(question.phrase)
    phrase = with_owner_as_told(spelled, animal, edit animals)
      else with_lender_as_told(spelled, edit animals)
      else spelled
    renamed = Question { ..copy question, animal, phrase, loser }
    named = with_stem_as_told(renamed, edit stems, mythology, told)
    older = if has_bodies { as_told_of_bodies(mythology, named) } else { none }
    told.push(
      older
        else as_told_of_a_move(mythology, named)
        else as_liked(likings, named, mythology)
        else named
    )
  }

  // By now the names are those of the whole line, as well as the book's.
  for edit question in told {
    needs = question.phrase.needs(question.animal)
    borrowed = other_owners(edit animals, needs, question.animal)
    question.renamed_needs = borrowed + other_stems(stems, needs + borrowed)
  }

  told
}

// Returns the animal's feature and all that it takes, under every name that the book has for them.
pub fn by_every_name(mythology: Mythology, phrase: Phrase, animal: Str) -> List<Feature> {
  var features = [phrase.of(animal)] + phrase.needs(animal)
  if phrase.names_an_owner() {
    var animals = AnimalNames(mythology.animals())
    features.append(other_owners(edit animals, features, animal))
  }

  features + other_names(mythology, features)
}

// A knack keeps the child's words, so to bite "the kitty's tail" takes the Cat's tail as well.
fn other_owners(edit animals: AnimalNames, needs: [Feature], doer: Str) -> List<Feature> {
  var found = List<Feature>()
  for need in needs {
    if need.animal == doer { continue }
    owner = animals.settle(need.animal)
    if owner != need.animal { found.push(Feature { ..need, animal: owner }) }
  }

  found
}

fn other_stems(stems: Names, features: [Feature]) -> List<Feature> {
  var found = List<Feature>()
  for feature in features {
    if is_an_ability(feature) { continue }
    for stem in stems.of(stem_meant_by(feature)) {
      if stem != feature.stem { found.push(Feature { ..feature, stem }) }
    }
  }

  found
}

// `line` is what has been asked so far.
fn name_as_told(
  question: Question,
  edit animals: AnimalNames,
  mythology: Mythology,
  line: [Question],
) -> Text {
  name = animals.settle(question.animal)
  names = animals.of(question.animal)
  if names.size == 1 { return name }
  first_with_a_tale([name] + names, question, mythology, line) else name
}

// To the Cat itself, "the kitty's tail" is "its tail".
fn with_owner_as_told(phrase: Phrase, hero: Str, edit animals: AnimalNames) -> Phrase? {
  claim if result is some(renamed) { renamed.look == "" }

  way = try phrase.way()
  Owned { owner: some(name), noun } = try way.part else return none
  told = animals.settle(name)
  part = Owned { owner: if told == hero { none } else { told }, noun }
  way.capitals.given_to(phrases.knack(Way { ..way, part }.as_knack()))
}

// To play with the kitty's tail is to play with the Cat's. Whoever an animal lives with keeps the
// name that earlier versions saved.
fn with_lender_as_told(phrase: Phrase, edit animals: AnimalNames) -> Phrase? {
  claim if result is some(renamed) { renamed.look == "" }

  part = try playthings.borrowed_by(phrase)
  if phrase.noun.starts_with("live ") { return none }
  owner = animals.settle(part.owner)
  if phrase.noun.ends_with(" {owner}'s {part.noun}") { return none }  // "my sister's dolls"
  playthings.with_owner(phrase, Borrowed { ..part, owner })
}

// The capitals that each home has been typed with, for any animal, by what it means.
type Spellings { by_meaning: Map<Text, Capitals> = Map() }

fn spellings_in(mythology: Mythology, line: [Question]) -> Spellings {
  var spellings = Spellings {}
  for tale in mythology.tales { spellings.add(tale.story.phrase) }
  for question in line { spellings.add(question.phrase) }
  spellings
}

fn Spellings.add(edit self, phrase: Phrase) {
  if capitals.has_any(phrase.noun) and phrase.way() is some(way) {
    @by_meaning.get_or_insert(thing_meant_by(way), Capitals()).add(phrase.noun)
  }
}

fn Spellings.given_to(self, phrase: Phrase) -> Phrase {
  claim result == Phrase { ..phrase, noun: result.noun }

  if @by_meaning.is_empty() { return phrase }
  way = phrase.way() else return phrase
  (@by_meaning.get(thing_meant_by(way)) else return phrase).given_to(phrase)
}

// Returns a saved home with the capitals that a tale or the line has for it, and anything else as
// it is.
pub fn with_capitals(phrase: Phrase, mythology: Mythology, line: [Question] = []) -> Phrase {
  if phrase.is_home() { spellings_in(mythology, line).given_to(phrase) } else { phrase }
}

// `line` is what has been asked so far.
fn with_stem_as_told(
  question: Question,
  edit stems: Names,
  mythology: Mythology,
  line: [Question],
) -> Question {
  (phrase, typed) = (question.phrase, question.phrase.stem)
  meaning = meaning_of(question.feature(), phrase)

  // A contest's record has one name for its part, so once anybody has "back paws", all do.
  usual = if phrase.is_compound() {
    stems.settle(part_meant_by(typed), typed, usual: typed)
  } else {
    copy typed
  }

  var stem = stems.settle(meaning, typed, usual)

  // An older file may have an origin in one wording, and its loss in another.
  all = stems.of(meaning)
  if all.size > 1 and (phrase.form != :knack or phrase.way() is not none) {
    stem = stem_with_a_tale([stem] + all, question, mythology, line) else stem
  }

  if question.loser is some(loser) { stems.add(stem_meant_by(phrase.of(loser)), stem) }
  question.with_stem(stem)
}

// A look or a contest goes by the name of the part's origin, if it has no tale of its own.
fn stem_with_a_tale(
  stems: [Text],
  question: Question,
  mythology: Mythology,
  line: [Question],
) -> Text? {
  Question { animal, is_missing, .. } = question
  for asked in [copy question, Question { animal, phrase: question.phrase.bare(), is_missing }] {
    for stem in stems {
      reworded = asked.with_stem(stem)
      if mythology.tales.any(tale => reworded.is_answered_by(tale)) { return stem }
    }
  }

  line.first_where(earlier => {
    stems.has(earlier.phrase.stem)
      and ((earlier.animal, earlier.is_missing) == (animal, is_missing)
        or (is_missing and earlier.loser == animal))
  })?.phrase.stem
}

// Returns the parts under each other name that the book's records have for them, as they may have
// the Bear's "back feet" as its "back paws".
pub fn other_names(mythology: Mythology, features: [Feature]) -> List<Feature> {
  parts = features.filter(feature => not is_an_ability(feature))
  if parts.is_empty() { return [] }
  owners = Set.of(parts.map(part => part.animal))
  var recorded = Set<Feature>()
  for tale in mythology.tales {
    if tale.event.gained is some(gained) and is_a_part_of(owners, gained) { recorded.add(gained) }
    if tale.event.lost is some(lost) and is_a_part_of(owners, lost) { recorded.add(lost) }
    for used in tale.event.used {
      if is_a_part_of(owners, used) { recorded.add(used) }
    }
  }

  var names = Names()
  for part in recorded { names.add(stem_meant_by(part), part.stem) }
  other_stems(names, parts)
}

fn is_a_part_of(owners: Set<Text>, feature: Feature) -> Bool {
  not is_an_ability(feature) and owners.has(feature.animal)
}

pub fn is_an_ability(feature: Feature) -> Bool { feature.stem.starts_with("to ") }

// Returns the position of the first tale in which the feature is lost, by any of its names.
pub fn loss_of(mythology: Mythology, feature: Feature) -> Size? {
  claim if result is some(at) { at < mythology.tales.size }

  names = [feature] + other_names(mythology, [feature])
  mythology.tales.find_where(
    tale => tale.event.lost is some(lost) and names.any(name => lost.underlies(name))
  )
}

// In a file with both a Bunny and a Rabbit, a feature that either has a tale of stays that one's,
// and so do its looks. `line` is what has been asked so far.
fn first_with_a_tale(
  names: [Text],
  question: Question,
  mythology: Mythology,
  line: [Question],
) -> Text? {
  steps = question.steps()
  for step in reverse steps {
    for name in names {
      feature = step.phrase.of(name)
      if mythology.tales.any(tale => tale.event.gained == feature or tale.event.lost == feature)
          or (step.phrase.way() is some(way)
            and mythology.tales.any(tale => is_of(tale, name, way)))
          or line.any(earlier => earlier.steps().any(asked => asked.feature() == feature)) {
        return name
      }
    }
  }

  none
}

// Whether the tale is of this way of life, in any wording.
pub fn is_of(tale: Tale, animal: Str, way: Way) -> Bool {
  lives.way_in(tale, animal) is some(told) and are_one_way(told, way)
}

// An older file may have "Its Round Bodies" or "Its Spotty Bodies", as a look of the body. Those
// words now mean a round belly and spots, which mustn't get a second origin.
fn as_told_of_bodies(mythology: Mythology, question: Question) -> Question? {
  feature = question.feature()
  tale = try mythology.tales.first_where(tale => {
    tale.story.phrase.noun == "bodies"
      and tale.story.phrase.look != ""
      and phrases.body.described_as(tale.story.phrase.adjective).of(tale.story.hero) == feature
  })

  has_tale = mythology.origin_of(feature) is not none or mythology.loss_of(feature) is not none
  if question.is_missing or has_tale {
    none
  } else {
    Question { animal: question.animal, phrase: tale.story.phrase }
  }
}

// Returns the stems of an older file's knacks such as "love to dig", by what they now mean. A home
// is left out, since such a tale has no place among the animal's moves.
fn likings_in(mythology: Mythology) -> Map<Text, Text> {
  var stems = Map<Text, Text>()
  for tale in mythology.tales {
    (some(deed), some(gained)) = (tale.story.phrase.liked(), tale.event.gained) else continue
    if deed.is_home() { continue }
    stems[meaning_of(deed.of(gained.animal), deed)] = gained.stem
    if deed.noun.strip_prefix("be ") is some(state) {
      liking = phrases.knack(english.words_of("like being {state}"))
      stems[meaning_of(liking.of(gained.animal), liking)] = gained.stem
    }
  }

  stems
}

// Digging mustn't get a second origin beside "Learned to Love to Dig".
fn as_liked(likings: Map<Text, Text>, question: Question, mythology: Mythology) -> Question? {
  if likings.is_empty() { return none }
  feature = question.feature()
  stem = try likings.get(meaning_of(feature, question.phrase))
  if mythology.origin_of(feature) is not none or mythology.loss_of(feature) is not none {
    return none
  }

  question.with_stem(stem)
}

// A line that an earlier version read otherwise still brings the tales that it got then. That one
// didn't know these verbs, so it has no tales of them.
pub fn as_first_answered(mythology: Mythology, heard: Reading) -> Reading {
  has_tales = not heard.as_once_read.is_empty()
    and as_told(mythology, heard.as_once_read).all(question => {
      mythology.tales.any(tale => question.is_answered_by(tale))
        or (question.phrase.form == :knack
          and question.phrase.noun.cut(' ').0 is "drink" | "fight" | "play")
    })

  if has_tales { Reading { ..heard, questions: heard.as_once_read } } else { heard }
}

// In an older file, the tale in which a home is left may only be recorded as the next one's origin.
fn as_told_of_a_move(mythology: Mythology, question: Question) -> Question? {
  if not question.is_missing { return none }
  end = mythology.tales[try lives.end_of(mythology, question.animal, question.phrase)]
  is_unrecorded =
    lives.begins_a_home(end, question.animal) and mythology.loss_of(question.feature()) is none
  if is_unrecorded {
    Question { animal: question.animal, phrase: end.story.phrase }
  } else {
    none
  }
}

pub fn are_one_part(a: Str, b: Str) -> Bool { part_meant_by(a) == part_meant_by(b) }

// Whether two features are one, whichever names they go by.
pub fn mean_the_same(a: Feature, b: Feature) -> Bool {
  animal_names.are_one_animal(a.animal, b.animal)
    and stem_meant_by(a) == stem_meant_by(Feature { ..b, animal: a.animal })
    and a.look == b.look
}

pub fn has_same(features: [Feature], feature: Feature) -> Bool {
  claim if features.has(feature) { result }

  features.has(feature) or features.any(other => mean_the_same(other, feature))
}

fn stems_in(mythology: Mythology) -> Names {
  var names = Names()
  for tale in mythology.tales {
    for changed in [tale.event.gained, tale.event.lost] {
      // A move's phrase is only of the new home. The old one is named by its own origin.
      if changed is some(feature) and feature.stem == tale.story.phrase.stem {
        names.add(meaning_of(feature, tale.story.phrase), feature.stem)
        if tale.story.phrase.is_compound() { names.add(part_meant_by(feature.stem), feature.stem) }
      }
    }
  }

  names
}

fn meaning_of(feature: Feature, phrase: Phrase) -> Text {
  way = phrase.way() else return stem_meant_by(feature)
  "{feature.animal}: to {way.kind.name} {thing_meant_by(way)}"
}

pub fn are_one_way(a: Way, b: Way) -> Bool {
  a.kind == b.kind and thing_meant_by(a) == thing_meant_by(b)
}

pub fn hates_what_is_liked(hate: Phrase, liking: Phrase) -> Bool {
  claim if result { hate.way() is not none and liking.way() is not none }

  hate.noun.starts_with("hate")  // A quick test, since each question looks through every tale.
    and liking.way() is some(liked)
    and liked.kind == :like
    and hate.way() is some(hated)
    and thing_meant_by(hated) == thing_meant_by(liked)
}

// Plurals that english.singular gets wrong, and must go on doing, since it made the saved stems.
table singular_thing(word: Str) -> Str? {
  "leaves"   => "leaf"
  "loaves"   => "loaf"
  "knives"   => "knife"
  "shelves"  => "shelf"
  "scarves"  => "scarf"
  "thieves"  => "thief"
  "people"   => "person"
  "children" => "child"
  "men"      => "man"
  "women"    => "woman"
  "postmen"  => "postman"
  "cacti"    => "cactus"
  "fungi"    => "fungus"
  "larvae"   => "larva"
  else       => none
}

fn thing_meant_by(way: Way) -> Text {
  words = way.as_knack()[1..]
    .join(" ")
    .replace("-", " ")
    .words()
    .filter(word => word is not "a" | "an" | "the")
    .map(
      word => animal_names.animal_meant_by(
        phrases.stem_of(singular_thing(word) else word.trim_suffix("'s"))
      )
    )

  // A "bunny rabbit" has become a "rabbit rabbit".
  words.chunks_by(word => word).map(same => same[0]).join(" ")
}

// "Back paws" are back feet, to build a nest is to build nests, and to breathe with its gills
// is to breathe with gills.
fn stem_meant_by(feature: Feature) -> Text {
  words = feature.stem.words().list()
  plain = if words.first() == "to" {
    knack = words.filter(word => word is not "a" | "an" | "the").join(" ")
    if words.get(1) == "live" { knack } else { knack.replace(" with its ", " with ") }
  } else {
    part_meant_by(feature.stem)
  }

  "{feature.animal}: {plain}"
}

fn part_meant_by(stem: Str) -> Text { stem.words().map(word => phrases.stem_of(word)).join(" ") }
