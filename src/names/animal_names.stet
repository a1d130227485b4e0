// Knows which names mean one animal, as "bunny" and "rabbit" do, and which of them a book uses.
import /src/features/ways { Way }
import /src/mythology { Mythology }
import /src/telling/lore/losses
import /src/telling/teller { Question }
import /src/words/english
import /src/words/grammar { content_of }
import /src/words/nouns { animal_named }
import /src/words/vocabulary { Knack, Part }
import ./names { Names }

pub type AnimalNames { names: Names }

pub fn AnimalNames.new(animals: [Text] = []) -> AnimalNames {
  var found = AnimalNames { names: Names() }
  for animal in animals { found.add(animal) }
  found
}

pub fn AnimalNames.add(edit self, name: Str) { @names.add(animal_meant_by(name), name) }

// Returns what the tales call the animal. A new one keeps that name from then on.
pub fn AnimalNames.settle(edit self, name: Str) -> Text {
  @names.settle(animal_meant_by(name), name, usual_name(name))
}

// Returns each name that's in use for the animal.
pub fn AnimalNames.of(self, name: Str) -> [Text] { @names.of(animal_meant_by(name)) }

pub fn as_told(mythology: Mythology, name: Str) -> Text {
  var animals = AnimalNames(mythology.animals())
  animals.settle(name)
}

// If a way of life's thing is an animal that the teller knows, or that the book or the line has,
// returns what the tales call it.
pub fn animal_in(way: Way, mythology: Mythology, line: [Question]) -> Text? {
  var animals = AnimalNames(mythology.animals())
  for question in line { animals.add(question.animal) }
  name = try animals.known_in(way.first_noun())
  animals.settle(name)
}

// Returns the name in the words, if it's one of these animals or one that the teller knows. "Big
// dogs" are the Dog, unless there's a Big Dog.
pub fn AnimalNames.known_in(self, noun: [Text]) -> Text? {
  var words = noun
  while animal_named(words) is some(name) {
    meaning = animal_meant_by(name)
    if not @names.of(meaning).is_empty() or known_animals.has(meaning) { return name }
    if not (vocabulary.is_look(words[0]) or content_of(words[..1]).is_empty()) { break }
    words = words[1..]
  }

  none
}

const known_animals: Set<Text> = Set.of(
  (english.words_of(vocabulary.common_animals) + teller.tricksters + rivals()).map(
    name => animal_meant_by(name)
  )
)

fn rivals() -> List<Text> {
  stems =
    Part.all.map(part => "{part.name}") + Knack.all.map(knack => "to {knack.name}") + ["to swim"]
  stems.flat_map(stem => losses.rivals_for(stem).without + losses.rivals_for(stem).owners)
}

pub fn are_one_animal(a: Str, b: Str) -> Bool { animal_meant_by(a) == animal_meant_by(b) }

// Leaves out each animal that the book or the line has by another name, as it may have the Ladybird
// as the Ladybug. To bring one in unasked would make two animals of it.
pub fn without_renamed(animals: [Text], mythology: Mythology, line: [Question]) -> List<Text> {
  if animals.is_empty() { return [] }
  var names = Set<Text>()
  for tale in mythology.tales {
    if may_be_an_alias(tale.story.hero) { names.add(tale.story.hero) }
    if may_be_an_alias(tale.story.culprit) { names.add(tale.story.culprit) }
  }

  for question in line {
    if may_be_an_alias(question.animal) { names.add(question.animal) }
  }

  renamed = Set.of(names.filter(name => not animals.has(name)).map(name => animal_meant_by(name)))
  animals.filter(animal => not renamed.has(animal_meant_by(animal)))
}

// A quick test, since each contest looks through every name.
fn may_be_an_alias(name: Str) -> Bool {
  name.has('-')
    or name.has(' ')
    or name.ends_with("ie")
    or full_name(name) is not none
    or pet_names.any(((pet, _)) => pet == name)
}

table full_name(word: Str) -> Str? {
  "hippo"   => "hippopotamus"
  "rhino"   => "rhinoceros"
  "chimp"   => "chimpanzee"
  "ladybug" => "ladybird"
  "trex"    => "t rex"
  else      => none
}

const pet_names: List<(Text, Text)> = [
  ("bunny rabbit", "rabbit"),
  ("bunny", "rabbit"),
  ("doggy", "dog"),
  ("kitty cat", "cat"),
  ("kitty", "cat"),
  ("pussy cat", "cat"),
  ("pussycat", "cat"),
  ("piggy", "pig"),
]

// What a new animal is called. A "bird-of-paradise" keeps its hyphens, as it would lose its "of".
fn usual_name(name: Str) -> Text {
  meaning = animal_meant_by(name)
  if pet_names.any(((_, usual)) => usual == meaning) { return meaning }
  words = english.words_of(name.replace("-", " "))
  if content_of(words) == words { words.join(" ") } else { name }
}

// A plural doesn't show which of these endings its singular has. "Flibbies" may be a flibbie's or
// a flibby's, and "zonkus" may be one animal or several.
const same_endings: List<(Text, Text)> = [
  ("ie", "y"),
  ("oe", "o"),
  ("use", "u"),
  ("us", "u"),
  ("che", "ch"),
  ("she", "sh"),
  ("xe", "x"),
  ("sse", "ss"),
  ("zze", "zz"),
]

// Returns the same text for all of an animal's names. It isn't one to show.
pub fn animal_meant_by(name: Str) -> Text {
  spaced = if name.has('-') { without_hyphens(name) } else { "{name}" }
  full = with_same_ending(spaced.words().map(word => "{full_name(word) else word}").join(" "))
  for (pet, usual) in pet_names {
    if full.strip_suffix(pet) is some(start) and (start == "" or start.ends_with(" ")) {
      return "{start}{usual}"
    }
  }

  full
}

fn with_same_ending(name: Str) -> Text {
  for (ending, same) in same_endings {
    if name.strip_suffix(ending) is some(start) { return "{start}{same}" }
  }

  name
}

// Returns the name as it would have been read with spaces.
fn without_hyphens(name: Str) -> Text {
  var words = content_of(english.words_of(name.replace("-", " ")))
  last = words.pop() else return name

  // An earlier version saved "snow-geese" as it was, and took the s off "praying-mantis".
  whole = if last.size > 3 and not last.ends_with("s") { english.singular("{last}s") } else { last }
  (words + [english.singular(whole)]).join(" ")
}
