import /src/names/feature_names
import ./phrases

fn way_in(words: Str) -> Way? { read_from(words.words().map(word => "{word}")) }

fn kept_as(words: Str) -> Text { way_in(words).map(way => way.as_knack().join(" ")) else "" }

test kept_as {
  "love cheese so much"           => "like cheese"
  "eat a lot of apples"           => "eat apples"
  "eat only bamboo"               => "eat bamboo"
  "eat jelly"                     => "eat jelly"
  "eat mice at night"             => "eat mice at night"
  "chase after cars"              => "chase cars"
  "fear the dark"                 => "fear the dark"
  "live in a well"                => "live in a well"
  "live high up in trees"         => "live in trees"
  "live deep under the ground"    => "live underground"
  "chase their own tails"         => "chase its tail"
  "chase her long tail"           => "chase its tail"
  "fear cats's sharp claws"       => "fear the cat's claws"
  "fear the claws of a cat"       => "fear the cat's claws"
  "live on polar bears's backs"   => "live on the polar bear's back"
  "eat the fleas on a dog's back" => "eat the fleas on the dog's back"
  "chase my friend's cat"         => "chase the cat"
}

test "without a thing, there's no way of life" {
  words = each(
    "eat",
    "eat so much",
    "eat a lot",
    "eat super fast",
    "eat slowly",
    "eat well",
    "eat at night",
    "eat all day",
    "eat all the time",
    "eat like a pig",
    "love me",
    "love her",
    "love to swim",
    "chase each other",
    "live long",
    "live in",
    "live in it",
    "live at the pole",
    "make honey",
  )
  expect way_in(words) is none
}

test "articles, plurals and an animal's other names make no difference" {
  (one, other) = each(
    ("live in a tree", "live in the trees"),
    ("live in a house", "live in houses"),
    ("eat a leaf", "eat leaves"),
    ("eat a potato", "eat potatoes"),
    ("love a cookie", "like cookies"),
    ("fear mice", "fear a mouse"),
    ("chase bunny rabbits", "chase the rabbit"),
    ("fear the kitty's talons", "fear cats's claws"),
  )
  (some(a), some(b)) = (way_in(one), way_in(other)) else panic("both have a thing")
  expect feature_names.are_one_way(a, b)
}

test "a way of life is read back from its knack as it was" (picks: List<u8>, kind: Kind) {
  words = """
    in on under underground a the its their own cat cat's cats's zorb's of tail tails claws long
    cheese lots much at night me
    """.words()
    .list()
  said = picks.first_items(6).map(pick => "{words[Int(pick) % words.size]}")
  if read_from([kind.name] + said) is some(way) {
    expect phrases.knack(way.as_knack()).way() == way
  }
}
