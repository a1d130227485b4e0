import /src/hearings { heard }
import /src/mythology { Feature }
import /src/talks { Talk, after }

// Each has a plain verb for "_", or one that ends in "s" for "@".
const forms: List<Text> = [
  "Why do wugs _?",
  "Why does the polar bear _?",
  "Mummy, why does a wug always _?",
  "How come the wug @?",
  "Why do wugs and zorbs _?",
  "Does the wug _?",
  "Doesn't the wug _?",
  "Do you know why wugs _?",
  "It has wings, and don't zorbs _?",
  "It @",
  "They really _",
  "The wug has wings and @",
  "The wug has no wings and @",
  "The wug can't moo and @",
  "The wug isn't pink but it @",
  "Wugs have wings, _ and are pink",
  "The wug eats jam and @",
  "Cows have horns and pigs _",
  "I made up a wug that @",
  "The wug that @ has wings",
  "The wug @, why?",
  "The wug @ and has wings. It is pink",
  "The wug @ and the zorb is pink",
  "The wug @ but can it moo?",
]

const deeds: List<(Text, Text)> = [
  ("fly", "flies"),
  ("swim and dig", "swims and digs"),
  ("eat carrots and peas", "eats carrots and peas"),
  ("live in trees", "lives in trees"),
  ("chase its tail", "chases its tail"),
  ("bury bones", "buries bones"),
  ("roll in the mud", "rolls in the mud"),
  ("go moo", "goes moo"),
  ("have horns", "has horns"),
]

test "whatever an animal likes to do, a line brings just what it does without the liking" {
  (form, verb) = (each(forms), each("like", "love"))
  for (deed, does_it) in deeds {
    line = form.replace("_", "{verb} to {deed}").replace("@", "{verb}s to {deed}")
    expect (line, heard(line)) == (line, heard(form.replace("_", deed).replace("@", does_it)))
  }
}

test "liking to do what the teller doesn't know is read wherever liking to give milk is" {
  (form, verb) = (each(forms + ["The wug has wings, @ and is pink"]), each("like", "love"))
  milk = heard(form.replace("_", "{verb} to give milk").replace("@", "{verb}s to give milk"))
  expect milk.contains("give milk")
  for deed in [
    "paint", "fetch sticks", "study", "focus", "go fishing", "say rhymes", "roll", "tell jokes",
    "flap its wings", "watch birds", "do tricks",
  ] {
    line = form.replace("_", "{verb} to {deed}").replace("@", "{verb}s to {deed}")
    expect (line, heard(line)) == (line, milk.replace("give milk", deed))
    expect heard("The wug can {deed}") == "wug {deed}"
  }
}

test "whatever an animal likes to be, a line brings just what it does with \"being\"" {
  (form, verb) = (each(forms), each("like", "love"))
  for state in ["stroked", "alone", "pink", "fast", "in the sun", "a pet", "with people"] {
    line = form.replace("_", "{verb} to be {state}").replace("@", "{verb}s to be {state}")
    expect (line, heard(line)) == (line, heard(line.replace("to be", "being")))
    expect heard(line).contains("like being")
  }
}

test "whatever an animal hates, wants or doesn't like to do, only the rest of the line counts" {
  (form, meaning) = each(
    ("Why do wugs _?", ""),
    ("Wugs and zorbs _", ""),
    ("The wug @. It has wings", "wug wings"),
    ("The wug has wings and @", "wug wings"),
    ("The wug can moo, @ and is pink", "wug moo; wug pink body"),
    ("The wug is pink but it @", "wug pink body"),
    ("The wug eats jam and @", "wug eat jam"),
    ("The wug @ and eats jam", "wug eat jam"),
    ("The wug @ but likes to hop", "wug hop"),
    ("Wugs _ and love to hop", "wug hop"),
    ("Wugs _ and have wings", "wug wings"),
    ("The wug @ and the zorb likes jam", "zorb like jam"),
    ("The wug that @ has wings", "wug wings"),
    ("I made up a wug that @. It has wings", "wug wings"),
    ("The wug @, and can it hop?", "wug hop?"),
  )
  for (wish, wishes) in [
    ("hate", "hates"),
    ("want", "wants"),
    ("not like", "doesn't like"),
    ("never love", "never loves"),
    ("not want", "doesn't want"),
    ("would like", "would really love"),
  ] {
    for deed in deeds.map(pair => pair.0) + ["swim or fly", "be pink", "lose its tail", "yodel"] {
      line = form.replace("_", "{wish} to {deed}").replace("@", "{wishes} to {deed}")
      expect (line, heard(line)) == (line, meaning)
    }
  }
}

test heard {
  "Why don't cats and dogs like to swim?"                    => ""
  "Why don't flies and bees like to swim?"                   => ""
  "Cats hate to swim but ducks don't"                        => ""
  "The wug doesn't like baths but likes to fly"              => "wug hate baths; wug fly"
  "The wug eats jam and likes to yodel"                      => "wug eat jam; wug yodel"
  "Neither cats nor dogs love to swim"                       => ""
  "The wug doesn't like to swim or love to dig"              => ""
  "The wug likes to not swim"                                => ""
  "The wug wants to fly and have wings"                      => ""
  "The wug hates to eat fish that have spots"                => ""
  "Does the wug want to fly?"                                => ""
  "The wug likes to paint and draw"                          => "wug paint; wug draw"
  "The wug has wings and likes to swim and to paint"         => "wug wings; wug swim; wug paint"
  "Why do dogs love to fetch sticks and balls?"              => "dog fetch sticks"
  "The wug likes to watch people eat cake"                   => "wug watch people eat cake"
  "The wug likes to turn somersaults"                        => "wug turn somersaults"
  "The wug likes to walk to school and to the park"          => "wug walk to school"
  "The wug has a tail that likes to wiggle"                  => "wug tail"
  "The wug has wings it likes to flap"                       => "wug wings; wug flap"
  "The wug has wings because it likes to travel"             => "wug wings"
  "I made up a wug who loves to paint and draw"              => "wug paint; wug draw"
  "The wug likes to say hello"                               => "wug say hello"
  "The wug likes to tell stories"                            => "wug tell stories"
  "Why do wugs like to swing with monkeys?"                  => "wug swing with monkeys"
  "The wug likes to bring sticks with its friends"           => "wug bring sticks with its friends"
  "The wug likes to say boo"                                 => "wug boo"
  "Sam likes to ask why it is pink"                          => "yak pink body"
  "My sister loves to paint"                                 => ""
  "Why do wugs like to yodel?"                               => "wug yodel"
  "The wug has wings and likes to yodel"                     => "wug wings; wug yodel"
  "The wug likes to swim and to give milk"                   => "wug swim; wug give milk"
  "Why does the wug like to be pink?"                        => "wug like being pink"
  "The wug has wings and liked to be stroked"                => "wug wings; wug like being stroked"
  "The wug likes to swim and be stroked"                     => "wug swim; wug like being stroked"
  "The wug likes to be stroked but not to be washed"         => "wug like being stroked"
  "A wug with a tail likes to be stroked"                    => "wug tail; wug like being stroked"
  "Wugs like to be fed and to be held"                       => "wug like being fed; wug like being held"
  "Wugs like being fed and being held"                       => "wug like being fed; wug like being held"
  "The wug likes to be able to fly"                          => "wug fly"
  "My sister likes to swim. It has wings"                    => ""
  "I want to fly. It has wings"                              => ""
  "Sam wants to find out why it is pink"                     => "yak pink body"
  "Sam wants to hear of zebras, why is it pink?"             => ""
  "I want to tell you that the wug has wings"                => "wug wings"
  "I want to say this is a wug. It has wings"                => "wug wings"
  "My sister loves to dig"                                   => ""
  "The wug has wings and my sister wants to fly. It is pink" => "wug wings"
  "The wug has wings because it wants to fly"                => "wug wings"
  "The wug has wings, wants to fly, and a tail"              => "wug wings; wug tail"
  "Wugs have wings, hate to swim and eat jam"                => "wug wings; wug eat jam"
  "The wug likes to swim but not to fly"                     => "wug swim"
  "The wug likes to swim and has wings but not legs"         => "wug swim; wug wings; wug not legs"
  "The wug has a tail it likes to wag"                       => "wug tail"
  "A wug with a tail likes to swim"                          => "wug tail; wug swim"
  "The wug has wings that it wants to flap and a tail"       => "wug wings; wug tail"
  "The wug swims and wants to tell stories"                  => "wug swim"
  "The wug lives in a cave because it wants to hide"         => "wug live in a cave"
  "The wug is too small to want to fly"                      => "wug small body"
  "I would like to know, does it fly?"                       => "yak fly?"
}

test "to like to do a thing is to do it, and to hate or want to is no tale" {
  var talk = after(["The wug has wings and likes to fly"])
  expect talk.mythology.tales.map(tale => tale.event.gained?.stem else "") == ["wing", "to fly"]
  expect talk.say("Does the wug like to fly?").starts_with("The Wug can fly,")
  carrots = talk.say("Why do rabbits like to eat carrots?")
  expect carrots.starts_with("How the Rabbit Came to Eat Carrots -")
  expect talk.say("Why do rabbits love to eat carrots?") == carrots
  for (animal, wish) in [("Zorb", "hates to swim"), ("Blip", "wants to fly")] {
    reply = talk.say("The {animal} has a long neck and {wish}")
    expect reply.starts_with("How the {animal} Got Its Long Neck -")
  }

  _ = talk.say("Why don't cats like to swim?")
  expect talk.titles().size == 5
}

expect after(["Why do dogs love to dig?"]).mythology == after(["Why do dogs dig?"]).mythology

test "what an animal likes to do is a knack, whether or not the verb is known" {
  var talk = Talk {}
  paint = "How the Wug Learned to Paint -"
  expect talk.say("The wug likes to paint and has wings").contains(paint)
  expect talk.mythology.origin_of(Feature { animal: "wug", stem: "wing" }) is not none
  expect talk.say("The wug loves to paint").starts_with(paint)
  expect talk.say("The wug can paint").starts_with(paint)
  expect talk.say("Why do dogs love to fetch sticks?")
    .starts_with("How the Dog Learned to Fetch Sticks -")
  expect talk.say("Why do rabbits like to eat carrots?")
    .starts_with("How the Rabbit Came to Eat Carrots -")
  _ = talk.say("The zorb wants to paint")
  expect talk.titles().size == 4
}

test "to like to be stroked is to like being stroked" {
  var talk = Talk {}
  (stroked, title) =
    (talk.say("Why do dogs love to be stroked?"), "How the Dog Came to Like Being Stroked")
  expect talk.titles() == [title]
  expect talk.say("Why do dogs like being stroked?") == stroked
  expect talk.say("Does the dog like to be stroked?")
    == "The Dog likes being stroked, as you can read in \"{title}\"."
  _ = talk.say("Why don't dogs like to be washed?")
  expect talk.titles().size == 1
}
