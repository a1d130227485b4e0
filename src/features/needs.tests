// Checks what features take. For knacks with things, it has random conversations, and follows each
// thing through the book's titles and words.
import random
import /src/mythology { Mythology }
import /src/talks { Talk, after, reopened }

fn stems_needed_by(phrase: Phrase) -> List<Text> { of(phrase, "cow").map(feature => feature.stem) }

expect stems_needed_by(phrases.part("tail")).is_empty()

expect stems_needed_by(phrases.part("tail feathers").described_as("blue"))
  == ["tail feather", "tail", "feather"]

expect stems_needed_by(phrases.knack(["run", "fast"])) == ["leg", "to run"]
expect stems_needed_by(phrases.knack(["wag", "its", "zorbles"])) == ["zorble", "to wag"]

// The teller is proved to have a tale for any feature like these, whatever else has been told.
test "a known part takes nothing, and a look takes only its part" {
  for known in Part.all {
    bare = phrases.part(known.usual_noun())
    expect stems_needed_by(bare).is_empty()
    for look in vocabulary.Look.all {
      phrase = bare.described_as(look.name)
      expect stems_needed_by(phrase) == if phrase.look == "" { [] } else { [known.name] }
    }
  }
}

test "a knack takes the parts that it is done with" {
  (verb, parts) = each(
    ("fly", "wing"),
    ("run", "leg"),
    ("walk", "leg"),
    ("hop", "leg"),
    ("leap", "leg"),
    ("see", "eye"),
    ("hear", "ear"),
    ("sniff", "nose"),
    ("speak", "mouth"),
    ("sing", "mouth"),
    ("eat", "mouth"),
    ("bite", "tooth"),
    ("chew", "mouth tooth"),
    ("swim", ""),
  )
  expect stems_needed_by(phrases.knack([verb])).join(" ") == parts
}

// `told` is how tales put the knack, and the `owner` has the part that it's done with.
data Doing { said: Text, told: Text, part: Text, owner: Text = "wug" }

const knacks: List<Doing> = [
  Doing { said: "breathe with gills", told: "breathe with gills", part: "gills" },
  Doing { said: "swim with its big gills", told: "swim with its big gills", part: "big gills" },
  Doing { said: "play with wool", told: "play with wool", part: "wool" },
  Doing { said: "build with a zorble", told: "build with a zorble", part: "zorble" },
  Doing {
    said: "fight with lots of barbs all day",
    told: "fight with lots of barbs all day",
    part: "barbs",
  },
  Doing { said: "live with fleas", told: "live with fleas", part: "fleas" },
  Doing {
    said: "play with kitties' tails",
    told: "play with the cat's tail",
    part: "tail",
    owner: "cat",
  },
]

fn Doing.noun(self) -> Text { @part.trim_prefix("big ") }

fn Doing.expect_only_while_had(self, mythology: Mythology) {
  titles = mythology.tales.map(tale => tale.story.title.lower_ascii())
  origin = titles.find_where(title => {
    title == "how the {@owner} got its {@part}"
      or (title.starts_with("how the {@owner} won") and title.ends_with("'s {@part}"))
  })

  loss = titles.find_where(title => {
    title == "how the {@owner} lost its {@noun()}"
      or title.ends_with("won the {@owner}'s {@noun()}")
  })

  for at, tale in mythology.tales {
    text = tale.story.paragraphs.join(" ").lower_ascii()
    if titles[at].ends_with(@told) or text.contains("the wug could {@told}") {
      expect (origin else -1) < at < (loss else titles.size)
    }
  }
}

test "nothing is done with a part before it's gained or after it's gone" (seed: u16) {
  set_time_limit(120s)
  var talk = Talk {}, rng = random.new(seed), asked = List<Doing>()
  for turn in 0..25 {
    knack = knacks[rng.below(knacks.size)]
    line = match rng.below(8) {
      0 | 1 => "The {knack.owner} has its {knack.part}"
      2 => "The {knack.owner} has no {knack.noun()}"
      3 => "Why can't the wug {knack.said}?"
      4 => "The zorb has a wibble{turn}"
      else => "Why does the wug {knack.said}?"
    }

    said = talk.say_lower(line)
    if line.starts_with("Why does") {
      expect said.contains("how the wug learned to {knack.told} -")
      asked.push(knack)
    }
  }

  for knack in knacks { knack.expect_only_while_had(talk.mythology) }
  for knack in asked {
    is_gone = talk.say_lower("Does the {knack.owner} have its {knack.noun()}?").contains(" has no ")
    if is_gone {
      expect talk.say_lower("Does the wug {knack.said}?").contains("any more")
    }
  }
}

test "a knack doesn't show that its thing is the animal's part" {
  knack = each(knacks)
  var talk = Talk {}
  _ = talk.say_lower("Why does the wug {knack.said}?")
  expect talk.say_lower("Does the wug have its {knack.part}?").starts_with("no tale tells yet")
  if knack.owner != "wug" {
    expect talk.say_lower("Does the cat have a tail?").starts_with("the cat has a tail,")
  }
}

test "a part that isn't the animal's own makes no difference to its knack" {
  knack = each("play with my hair", "play with its mummy's hair", "play without hair")
  var talk = Talk {}
  _ = talk.say_lower("The wug can {knack}. The wug has no hair")
  expect talk.say_lower("Can the wug {knack}?").starts_with("the wug can {knack},")
}

// An earlier version saved this, with nothing of the gills in its record.
const live_with_gills: [u8] = embed "../golden/live-with-gills.json"

test "a saved knack falls while its thing is had, too" (seed: u8) {
  var talk = reopened(live_with_gills)
  for n in 0..Int(seed) % 8 { _ = talk.say_lower("The zorb has a wibble{n}") }
  _ = talk.say_lower("The fish has no gills. The fish has gills")
  Doing { said: "", told: "live with gills", part: "gills", owner: "fish" }.expect_only_while_had(
    talk.mythology
  )
}

test "the fish breathes with gills while it has them" (seed: u8) {
  var talk = after(List.filled_by(Int(seed) % 8, n => "The wug has a zorble{n}"))
  breathing = "How the Fish Learned to Breathe With Gills"
  expect talk.say("Why do fish breathe with gills?").starts_with("{breathing} -")
  expect talk.say("Do fish have gills?").starts_with("No tale tells yet")
  _ = talk.say("Why do fish have gills?")
  _ = talk.say("Why do fish have no gills?")
  expect talk.titles().filter(title => title.ends_with("Gills"))
    == ["How the Fish Got Its Gills", breathing, "How the Fish Lost Its Gills"]
  expect talk.say("Why do fish breathe with their gills?").starts_with("{breathing} -")
}
