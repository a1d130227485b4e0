test "different words for one feature name the same feature" {
  round_belly = part("belly").described_as("round").of("cow")
  expect part("tummy").described_as("fat").of("cow") == round_belly
  expect body.described_as("round").of("cow") == round_belly
  expect body.described_as("spotty").of("cow") == part("spots").of("cow")
  expect part("coat").described_as("striped").of("cow") == part("stripes").of("cow")
  expect part("horn").of("cow") == part("horns").of("cow")
  expect part("legs").described_as("4").of("cow") == part("legs").described_as("four").of("cow")
}

test "a feature leads back to a mishap that could cause it" {
  expect part("neck").described_as("long").cause() == :stretching
  expect body.described_as("round").cause() == :swallowing_wind
  expect part("spots").cause() == :spattering
  expect part("spots").described_as("black").cause() == :scorching
  expect part("legs").described_as("eight").cause() == :miscounting
  expect part("zorble").cause() == :sticking
  expect part("zorble").described_as("wibbly").cause() == :enchantment
}

expect part("beak").described_as("orange").as_predicate() == "has an orange beak"
expect part("horn").described_as("one").as_predicate() == "has one horn"
expect part("legs").described_as("hundred").as_predicate() == "has a hundred legs"
expect part("fur").as_predicate(is_past: true) == "had fur"
expect body.described_as("pink").as_predicate() == "is pink"
