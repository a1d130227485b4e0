// Introduces an animal as a pet or a favourite.
import /src/talks { after, features_in, request }

test "the stripes are the Zebra's, and not the Favourite Animal's" {
  told = after([
    "My favourite animal is the zebra. Why does it have stripes?",
    "My pet is a dog. It has floppy ears.",
    "My new animal is a wug. It has wings.",
    "Tigers are my favorite animal. Why do they have claws?",
  ])
  expect told.origins()
    == ["dog has floppy ears", "tiger has claws", "wug has wings", "zebra has stripes"]
  expect told.mythology.tales.size == 4
}

expect request("The zebra is my favourite animal") == request("My animal is a zebra")

// What a child may call the animal that she means.
const my_animals: List<Text> = [
  "my animal",
  "my pet",
  "my pets",
  "my favourite",
  "my favorites",
  "my favourite animal",
  "my very favorite animals",
  "my new pet",
  "my big, wibbly pet",
  "my made-up animal",
  "my sister's best pet",
  "my favourite animal of all",
  "my favourite animal in the world",
  "my favourite bird",
  "one of my favourite animals",
]

test "whatever a child calls her animal, on either side of the verb, it is only introduced" {
  mine = each(my_animals)
  for (named, be, name) in [
    ("a wug", "is", "wug"),
    ("the polar bear", "is", "polar bear"),
    ("zebras", "are", "zebra"),
    ("sheep", "are", "sheep"),
    ("flies", "are", "fly"),
  ] {
    for line in ["{mine} {be} {named}", "{named} {be} {mine}"] {
      expect (line, request(line)) == (line, request("My animal is a {name}"))
      for rest in [
        "\nIt has a zorble",
        ". Why do they have a zorble?",
        " and it has a zorble",
        ", why does it have a zorble?",
        " with a zorble",
      ] {
        typed = "Why does the cow have horns?\nMummy, {line}{rest}"
        expect (typed, features_in(typed.lines()))
          == (typed, ["cow has horns", "{name} has a zorble"])
      }
    }
  }
}

test features_in {
  ["My favourite animals are zebras and wugs. They are big"] => ["zebra is big", "wug is big"]
  ["My pets are a cat, a wug and a dog, and they are big"]   => ["cat is big", "wug is big", "dog is big"]
  ["Zebras and wugs are my favourites. They are big"]        => ["zebra is big", "wug is big"]
  ["My pet is a dog and the cat is big"]                     => ["cat is big"]
  ["My pet is a dog called Rex. It is big"]                  => ["dog is big"]
  ["My pet is called a wug. It is big"]                      => ["wug is big"]
  ["My pet is a big dog"]                                    => ["dog is big"]
  ["My pet's a dog. It is big"]                              => ["dog is big"]
  ["My favourite animal is probably okapi. It is big"]       => ["okapi is big"]
  ["The zebra's my favourite. It is big"]                    => ["zebra is big"]
  ["The blue whale is my favourite. It is big"]              => ["blue whale is big"]
  ["The wug has wings and is my new pet"]                    => ["wug has wings"]
  ["My pet is brave"]                                        => ["pet is brave"]
  ["My pet has wings"]                                       => ["pet has wings"]
  ["My puppet is a big wug"]                                 => ["puppet is big"]
  ["The wug is a big pet"]                                   => ["wug is big"]
}
