import ./features/phrases
import ./mythology { Event }
import ./reading/reading
import ./talks { after }
import ./telling/narration { Story }

fn book_after(line: Text) -> Mythology { after([line]).mythology }

// The answer, up to the name of its tale.
fn verdict(mythology: Mythology, line: Str) -> Text {
  [question] = reading.reading_of(line).yes_or_no[..] else panic("it asks about one feature")
  answer(mythology, question).replace("\n", " ").cut_text(", as you can read").0
}

test "each kind of feature is said to be had, not had or gone" {
  (told, asked, said) = each(
    ("The wug has six legs", "Do wugs have 6 legs?", "The Wug has 6 legs"),
    ("The wug has six legs", "Do wugs have two legs?", "The Wug doesn't have two legs"),
    ("The wug has a fat tummy", "Is the wug thin?", "The Wug isn't thin"),
    ("The wug is round and has no belly", "Is the wug fat?", "The Wug isn't fat any more"),
    ("The wug has no tail", "Is the wug's tail curly?", "The Wug doesn't have a curly tail"),
    ("The wug has no wings", "Can the wug fly?", "The Wug can't fly"),
    ("The wug can't run", "Can the wug run fast?", "The Wug can't run fast"),
    ("The wug can fly high", "Can the wug fly?", "The Wug can fly"),
    ("The wug can fly", "Does the wug have wings?", "The Wug has wings"),
    ("The wug has tail feathers", "Has the wug got a tail?", "The Wug has a tail"),
  )
  expect verdict(book_after(told), asked) == said
}

expect verdict(book_after("The wug has a blue tail"), "Is the wug's tail red?")
  .starts_with("No tale tells yet")

test "a deed shows what its doer has, and nothing of the other animal" {
  (words, doer) = each(
    ("One day the Bear trampled the Bear Cub's sandcastle, and said so.", "bear"),
    ("While the Bear dozed, the Bear Cub crept up. \"Boo,\" said the Bear Cub.", "bear cub"),
    ("The Bear Cub took the Bear to the hill, and stood there, and shouted.", "bear cub"),
    ("The mountains shuffled up to the Bear. \"Boo!\" said the Echo.", "nobody"),
  )
  story = book_after("The bear is pink").tales[0].story
  cast: List<Text> = ["bear", "bear cub"]
  used = cast.flat_map(
    animal => [Feature { animal, stem: "leg" }, Feature { animal, stem: "to talk" }][..].map(
      feature => feature
    )
  )
  var mythology = Mythology()
  tale = Tale {
    event: Event { used },
    story: Story { ..story, culprit: "bear cub", paragraphs: [words] },
  }

  expect mythology.insert(0, tale)
  for animal in cast {
    for line in ["Does the {animal} have legs?", "Can the {animal} talk?"] {
      expect verdict(mythology, line).starts_with("No tale") == (animal != doer)
    }
  }
}

test "of two opposites in an older file, the later one stands" {
  var mythology = book_after("The wug is fast")
  slow = phrases.body.described_as("slow")
  story = Story { ..mythology.tales[0].story, phrase: slow }
  expect mythology.insert(1, Tale { event: Event { gained: slow.of("wug") }, story })
  expect verdict(mythology, "Is the wug slow?") == "The Wug is slow"
  expect verdict(mythology, "Is the wug fast?") == "The Wug isn't fast"
}

test "the ostrich that can't fly like other birds isn't said to fly" {
  var talk = after(["Why can't ostriches fly like other birds?"])
  loss = "How the Ostrich Lost Its Power to Fly Like Other Birds"
  expect talk.titles() == [loss]
  expect talk.say("Can ostriches fly?").starts_with("No tale tells yet")
  expect talk.say("Can ostriches fly like other birds?")
    == "The Ostrich can't fly like other birds any more, as you can read in \"{loss}\"."
  origin = talk.say("Why can ostriches fly?").cut_text(" ---").0
  expect talk.say("Can ostriches fly?") == "The Ostrich can fly, as you can read in \"{origin}\"."
}

test "the pig that can't fly isn't said to have wings, but the frog that swims under water swims" {
  var talk = after(["Why can't pigs fly?"])
  expect talk.say("Do pigs have wings?").starts_with("No tale tells yet")
  expect talk.say("Can pigs fly?").starts_with("The Pig can't fly any more,")
  _ = talk.say("Why do pigs have wings?")
  expect talk.say("Do pigs have wings?").starts_with("The Pig has wings,")

  talk = after(["Why can frogs swim under water?"])
  expect talk.say("Can frogs swim?").starts_with("The Frog can swim,")
}

// A knack, and the questions that having it would answer with a yes.
const signs: List<(Text, List<Text>)> = [
  ("fly", ["have wings"]),
  ("fly like other birds", ["fly", "have wings"]),
  ("walk", ["have legs"]),
  ("walk on land", ["walk", "have legs"]),
  ("talk like people", ["talk", "have a mouth"]),
  ("see in the dark", ["see", "have eyes"]),
  ("dig holes", ["dig"]),
  ("wag its tail", ["have a tail"]),
  ("bite the cat's tail", ["bite", "have teeth"]),
  ("eat meat", ["eat", "have a mouth"]),
  ("chase its tail", ["chase", "have a tail"]),
]

// The other tales have the Wug's loss in their past, and may well mention it.
test "a knack that's only known from its loss shows nothing else, and its origin does" (n: u8) {
  set_time_limit(120s)
  wug = "wug{n}"
  for (knack, questions) in signs {
    var talk = after(["Why can't the {wug} {knack}?"])
    for question in questions {
      expect (knack, talk.say("Does the {wug} {question}?").first_bytes(7)) == (knack, "No tale")
    }

    var longer = copy talk
    for more in 0..4 { _ = longer.say("The {wug} has a zorble{more}") }
    for question in questions {
      title =
        longer.say("Does the {wug} {question}?").cut_text("as you can read in \"").1 else continue
      tale = longer.mythology.tales.first_where(told => title == "{told.story.title}\".")
        else panic("it was named")
      words = tale.story.paragraphs.join(" ")
        .split('.')
        .filter(said => not said.contains("By then"))
        .join(".")
      expect tale.story.title.contains("Zorble")
        and not deeds.stems_used_by(wug, tale.story.culprit, words).is_empty()
    }

    _ = talk.say("Why can the {wug} {knack}?")
    for question in questions {
      expect talk.say("Does the {wug} {question}?").contains(", as you can read in ")
    }
  }
}

test "being reminded that it could not walk doesn't show its legs" {
  var talk = after(["Why can't the snake walk on land?"])
  story = Story {
    ..book_after("The snake is pink").tales[0].story,
    culprit: "bear",
    paragraphs: ["By then the Snake could not walk on land. The Bear stood there."],
  }

  event = Event { used: [Feature { animal: "snake", stem: "leg" }] }
  expect talk.mythology.insert(1, Tale { event, story })
  expect talk.say("Does the snake have legs?").starts_with("No tale tells yet")
}

test "eating grass shows the cow's mouth, and having stopped eating meat doesn't" {
  var talk = after(["Why don't cows eat meat?"])
  expect talk.say("Do cows have a mouth?").starts_with("No tale tells yet")
  _ = talk.say("Why do cows eat grass?")
  expect talk.say("Do cows have a mouth?")
    == `The Cow has a mouth, as you can read in "How the Cow Came to Eat Grass".`
}
