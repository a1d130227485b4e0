test "a noun and its plural have the same singular" {
  (one, many) = each(
    ("cow", "cows"),
    ("fox", "foxes"),
    ("horse", "horses"),
    ("butterfly", "butterflies"),
    ("magpie", "magpies"),
    ("walrus", "walruses"),
    ("rhinoceros", "rhinoceroses"),
    ("hippo", "hippos"),
    ("ostrich", "ostriches"),
    ("mouse", "mice"),
    ("emu", "emus"),
    ("tooth", "teeth"),
    ("eye", "eyes"),
    ("nose", "noses"),
    ("lioness", "lionesses"),
  )
  expect singular(one) == one
  expect singular(many) == one
}

expect the("polar bear") == "the Polar Bear"
expect the("éléphant") == "the Éléphant"
expect with_article("orange beak") == "an orange beak"
expect with_article("tail") == "a tail"
