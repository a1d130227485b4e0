// Knows which wordings mean one feature, as "back feet" and "back paws" do, and which of them a
// book's records use.
import /src/features/phrases { Phrase }
import /src/features/ways { Way }
import /src/mythology { Feature, Mythology }
import ./animal_names
import ./names { Names }

// The stems of all that the book's tales gain or lose.
pub fn stems_in(mythology: Mythology) -> Names {
  var names = Names()
  for tale in mythology.tales {
    for changed in [tale.event.gained, tale.event.lost] {
      // A move's phrase is only of the new home. The old one is named by its own origin.
      if changed is some(feature) and feature.stem == tale.story.phrase.stem {
        names.add(meaning_of(feature, tale.story.phrase), feature.stem)
        if tale.story.phrase.is_compound() { names.add(part_meant_by(feature.stem), feature.stem) }
      }
    }
  }

  names
}

// Returns the parts under each other name that `stems` has for them.
pub fn other_stems(stems: Names, features: [Feature]) -> List<Feature> {
  var found = List<Feature>()
  for feature in features {
    if is_an_ability(feature) { continue }
    for stem in stems.of(stem_meant_by(feature)) {
      if stem != feature.stem { found.push(Feature { ..feature, stem }) }
    }
  }

  found
}

// Returns the parts under each other name that the book's records have for them, as they may have
// the Bear's "back feet" as its "back paws".
pub fn other_names(mythology: Mythology, features: [Feature]) -> List<Feature> {
  parts = features.filter(feature => not is_an_ability(feature))
  if parts.is_empty() { return [] }
  owners = Set.of(parts.map(part => part.animal))
  var recorded = Set<Feature>()
  for tale in mythology.tales {
    if tale.event.gained is some(gained) and is_a_part_of(owners, gained) { recorded.add(gained) }
    if tale.event.lost is some(lost) and is_a_part_of(owners, lost) { recorded.add(lost) }
    for used in tale.event.used {
      if is_a_part_of(owners, used) { recorded.add(used) }
    }
  }

  var names = Names()
  for part in recorded { names.add(stem_meant_by(part), part.stem) }
  other_stems(names, parts)
}

fn is_a_part_of(owners: Set<Text>, feature: Feature) -> Bool {
  not is_an_ability(feature) and owners.has(feature.animal)
}

pub fn is_an_ability(feature: Feature) -> Bool { feature.stem.starts_with("to ") }

// Returns the position of the first tale in which the feature is lost, by any of its names.
pub fn loss_of(mythology: Mythology, feature: Feature) -> Size? {
  claim if result is some(at) { at < mythology.tales.size }

  names = [feature] + other_names(mythology, [feature])
  mythology.tales.find_where(
    tale => tale.event.lost is some(lost) and names.any(name => lost.underlies(name))
  )
}

pub fn are_one_part(a: Str, b: Str) -> Bool { part_meant_by(a) == part_meant_by(b) }

// Whether two features are one, whichever names they go by.
pub fn mean_the_same(a: Feature, b: Feature) -> Bool {
  animal_names.are_one_animal(a.animal, b.animal)
    and stem_meant_by(a) == stem_meant_by(Feature { ..b, animal: a.animal })
    and a.look == b.look
}

pub fn has_same(features: [Feature], feature: Feature) -> Bool {
  claim if features.has(feature) { result }

  features.has(feature) or features.any(other => mean_the_same(other, feature))
}

pub fn are_one_way(a: Way, b: Way) -> Bool {
  a.kind == b.kind and thing_meant_by(a) == thing_meant_by(b)
}

// What each wording means. These return the same text for all the wordings of one feature.

pub fn meaning_of(feature: Feature, phrase: Phrase) -> Text {
  way = phrase.way() else return stem_meant_by(feature)
  "{feature.animal}: to {way.kind.name} {thing_meant_by(way)}"
}

// "Back paws" are back feet, to build a nest is to build nests, and to breathe with its gills
// is to breathe with gills.
pub fn stem_meant_by(feature: Feature) -> Text {
  words = feature.stem.words().list()
  plain = if words.first() == "to" {
    knack = words.filter(word => word is not "a" | "an" | "the").join(" ")
    if words.get(1) == "live" { knack } else { knack.replace(" with its ", " with ") }
  } else {
    part_meant_by(feature.stem)
  }

  "{feature.animal}: {plain}"
}

pub fn part_meant_by(stem: Str) -> Text {
  stem.words().map(word => phrases.stem_of(word)).join(" ")
}

pub fn thing_meant_by(way: Way) -> Text {
  words = way.as_knack()[1..]
    .join(" ")
    .replace("-", " ")
    .words()
    .filter(word => word is not "a" | "an" | "the")
    .map(
      word => animal_names.animal_meant_by(
        phrases.stem_of(singular_thing(word) else word.trim_suffix("'s"))
      )
    )

  // A "bunny rabbit" has become a "rabbit rabbit".
  words.chunks_by(word => word).map(same => same[0]).join(" ")
}

// Plurals that english.singular gets wrong, and must go on doing, since it made the saved stems.
table singular_thing(word: Str) -> Str? {
  "leaves"   => "leaf"
  "loaves"   => "loaf"
  "knives"   => "knife"
  "shelves"  => "shelf"
  "scarves"  => "scarf"
  "thieves"  => "thief"
  "people"   => "person"
  "children" => "child"
  "men"      => "man"
  "women"    => "woman"
  "postmen"  => "postman"
  "cacti"    => "cactus"
  "fungi"    => "fungus"
  "larvae"   => "larva"
  else       => none
}
