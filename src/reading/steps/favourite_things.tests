import /src/hearings { heard }
import /src/mythology { Feature }
import /src/talks { Talk }

// Each has the favourite for "_" and its thing for "@", and then what the line means.
const forms: List<(Text, Text)> = [
  ("_ is @", "#"),
  ("@ is _", "#"),
  ("Why is @ _?", "#"),
  ("Why is _ @?", "#"),
  ("How come _ is @?", "#"),
  ("How did @ become _?", "#"),
  ("Mummy, do you know why @ is _?", "#"),
  ("@ is really _, why?", "#"),
  ("Is @ _?", "#?"),
  ("Isn't _ @?", "#?"),
  ("The yak has wings and _ is @", "yak wings; #"),
  ("The yak is pink, and @ is _", "yak pink body; #"),
  ("_ is @ and the zorb has wings", "#; zorb wings"),
  ("@ is _ and zorbs are big", "#; zorb big body"),
  ("_ is @, not hay", "#"),
  ("_ is @, Mummy", "#"),
  ("_ is @ because it is nice", "#"),
  ("@ is _ because it is nice", "#"),
  ("@ is _, not hay", "#"),
  ("Why is _ @ and not hay?", "#"),
  ("_ isn't @", ""),
  ("@ is not _", ""),
  ("Why isn't @ _?", ""),
  ("What is _?", ""),
]

const kinds: List<(Text, Text)> = [
  ("favourite food", "pizza"),
  ("favorite food of all", "ice cream"),
  ("very favourite toy", "a red ball"),
  ("favourite colour", "blue"),
  ("favourite colour", "dark green"),
  ("favourite thing to eat", "green beans"),
  ("favourite sport", "swimming"),
]

test "an animal's favourite is one liking, in any form of line" {
  (form, meaning) = each(forms)
  for (owner, animal) in [
    ("its", "yak"),
    ("her", "yak"),
    ("the wug's", "wug"),
    ("a polar bear's", "polar bear"),
    ("my dog's", "dog"),
    ("my sister's cat's", "cat"),
    ("pandas'", "panda"),
    ("the pandas", "panda"),
  ] {
    for (kind, thing) in kinds + [("favourite animal", "the cat")] {
      line = form.replace("_", "{owner} {kind}").replace("@", thing)
      expect (line, heard(line)) == (line, meaning.replace("#", "{animal} like {thing}"))
    }
  }
}

test "a person's favourite gives no tale, in any form of line" {
  (form, meaning) = each(forms)
  others = meaning.split(';').filter(piece => not piece.has('#')).map(piece => "{piece.trim()}")
  for owner in ["my", "your", "our", "Mummy's", "my sister's", "my cousin's", "my friend Sam's"] {
    for (kind, thing) in kinds {
      line = form.replace("_", "{owner} {kind}").replace("@", thing)
      expect (line, heard(line)) == (line, others.join("; "))
    }
  }
}

test "a person's favourite animal is introduced" {
  owner = each("my", "our", "Mummy's", "my sister's", "my cousin's", "my coach's", "Sam's")
  for line in ["{owner} favourite animal is the zebra", "The zebra is {owner} favourite animal"] {
    expect (line, heard("{line}. It has stripes")) == (line, "zebra stripes")
  }
}

test heard {
  "Its favourite foods are pizza and chips"                      => "yak like pizza; yak like chips"
  "Pizza and chips are its favourite foods"                      => "yak like pizza; yak like chips"
  "Why are pizza and chips its favourite foods?"                 => "yak like pizza; yak like chips"
  "It is big and its favourite colours are red and blue"         => "yak big body; yak like red; yak like blue"
  "Its favourite food is jam and favourite colour is red"        => "yak like jam; yak like red"
  "Its favourite food and drink is milk"                         => "yak like milk"
  "Why are seals polar bears' favourite food?"                   => "polar bear like seals"
  "Bamboo is the favourite food of pandas"                       => "panda like bamboo"
  "One of its favourite foods is jam"                            => "yak like jam"
  "It's favourite food is jam"                                   => "yak like jam"
  "I made up a wug whose favourite food is jam"                  => "wug like jam"
  "Its favourite fruit is orange"                                => "yak like orange"
  "Its favourite thing to do is swim"                            => "yak swim"
  "Its favourite thing is to eat jam"                            => "yak eat jam"
  "Its favourite colours are red, green, and dark blue"          => "yak like red; yak like green; yak like dark blue"
  "Its favourite season is summer"                               => "yak like the summer"
  "Its favourite place is in the sea"                            => "yak like the sea"
  "Its favourite game is hide and seek"                          => "yak like hide-and-seek"
  "My baby wug's favourite food is hay"                          => "baby wug like hay"
  "It is pink, my favourite colour"                              => "yak pink body"
  "My favourite bird's beak is long"                             => "favourite bird long beak"
  "My favourite food is chicken with chips"                      => ""
  "The wug's biggest fear is spiders"                            => "wug fear spiders"
  "It has wings and its fears are cats and dogs"                 => "yak wings; yak fear cats; yak fear dogs"
  "My biggest fear is a big spider"                              => ""
  "Why is the polar bear's favourite jam?"                       => ""
  "Its least favourite food is jam"                              => ""
  "Its favourite toy is big"                                     => ""
  "Its favourite toy is called Bob"                              => ""
  "Its favourite toy has wheels"                                 => ""
  "It has a favourite toy and wings"                             => "yak wings"
  "My favourite toy is a wug. It has wings"                      => "wug wings"
  "Mum's favourite pet is a cat and her favourite colour is red" => ""
}

test "an animal's favourite is a liking, and a person's is no tale" {
  var talk = Talk {}
  pizza = talk.say("I made up a wug. Its favourite food is pizza.")
  expect talk.titles() == ["How the Wug Came to Like Pizza"]
  expect talk.say("Pizza is the wug's favourite food") == pizza
  expect talk.say("Why does the wug love pizza?") == pizza
  bamboo = talk.say("Why is bamboo the panda's favourite food?")
  expect bamboo.starts_with("How the Panda Came to Like Bamboo -")
  _ = talk.say("My favourite colour is blue")
  _ = talk.say("My sister's favourite animal is the zebra")
  expect talk.titles().size == 2
  _ = talk.say("It has stripes")
  expect talk.mythology.origin_of(Feature { animal: "zebra", stem: "stripe" }) is not none
  expect talk.titles().size == 3
}
