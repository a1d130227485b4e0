test "different words for one feature name the same feature" {
  round_belly = part("belly").described_as("round").of("cow")
  expect part("tummy").described_as("fat").of("cow") == round_belly
  expect body.described_as("round").of("cow") == round_belly
  expect body.described_as("spotty").of("cow") == part("spots").of("cow")
  expect part("coat").described_as("striped").of("cow") == part("stripes").of("cow")
  expect part("horn").of("cow") == part("horns").of("cow")
  expect part("legs").described_as("4").of("cow") == part("legs").described_as("four").of("cow")
}

test "a feature leads back to a mishap that could cause it" {
  expect part("neck").described_as("long").cause() == :stretching
  expect body.described_as("round").cause() == :swallowing_wind
  expect part("spots").cause() == :spattering
  expect part("spots").described_as("black").cause() == :scorching
  expect part("legs").described_as("eight").cause() == :miscounting
  expect part("zorble").cause() == :sticking
  expect part("zorble").described_as("wibbly").cause() == :enchantment
}

expect part("beak").described_as("orange").as_predicate() == "has an orange beak"
expect part("horn").described_as("one").as_predicate() == "has one horn"
expect part("legs").described_as("hundred").as_predicate() == "has a hundred legs"
expect part("fur").as_predicate(is_past: true) == "had fur"
expect body.described_as("pink").as_predicate() == "is pink"

fn needed(phrase: Phrase) -> List<Text> { phrase.needs("cow").map(feature => feature.stem) }

expect needed(part("tail")).is_empty()
expect needed(part("tail feathers").described_as("blue")) == ["tail feather", "tail", "feather"]
expect needed(knack(["run", "fast"])) == ["leg", "to run"]
expect needed(knack(["wag", "its", "zorbles"])) == ["zorble", "to wag"]

// The teller is proved to have a tale for any feature like these, whatever else has been told.
test "a known part takes nothing, and a look takes only its part" {
  for known in Part.all {
    bare = part(known.usual_noun())
    expect needed(bare).is_empty()
    for look in Look.all {
      phrase = bare.described_as(look.name)
      expect needed(phrase) == if phrase.look == "" { [] } else { [known.name] }
    }
  }
}

test "a knack takes the parts that it is done with" {
  (verb, parts) = each(
    ("fly", "wing"),
    ("run", "leg"),
    ("walk", "leg"),
    ("hop", "leg"),
    ("leap", "leg"),
    ("see", "eye"),
    ("hear", "ear"),
    ("sniff", "nose"),
    ("speak", "mouth"),
    ("sing", "mouth"),
    ("eat", "mouth"),
    ("bite", "tooth"),
    ("chew", "mouth tooth"),
    ("swim", ""),
  )
  expect needed(knack([verb])).join(" ") == parts
}
