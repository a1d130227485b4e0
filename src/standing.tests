import random
import server/scenarios { read_file }
import ./features/phrases
import ./mythology { Event }
import ./reading/reading
import ./runs { gains, last_reply, losses, saved_titles, titles_after, with_tool }
import ./talks { after }
import ./telling/narration { Story }

fn book_after(line: Text) -> Mythology { after([line]).mythology }

// The answer, up to the name of its tale.
fn verdict(mythology: Mythology, line: Str) -> Text {
  [question] = reading.reading_of(line).yes_or_no[..] else panic("it asks about one feature")
  answer(mythology, question).replace("\n", " ").cut_text(", as you can read").0
}

test "each kind of feature is said to be had, not had or gone" {
  (told, asked, said) = each(
    ("The wug has six legs", "Do wugs have 6 legs?", "The Wug has 6 legs"),
    ("The wug has six legs", "Do wugs have two legs?", "The Wug doesn't have two legs"),
    ("The wug has a fat tummy", "Is the wug thin?", "The Wug isn't thin"),
    ("The wug is round and has no belly", "Is the wug fat?", "The Wug isn't fat any more"),
    ("The wug has no tail", "Is the wug's tail curly?", "The Wug doesn't have a curly tail"),
    ("The wug has no wings", "Can the wug fly?", "The Wug can't fly"),
    ("The wug can't run", "Can the wug run fast?", "The Wug can't run fast"),
    ("The wug can fly high", "Can the wug fly?", "The Wug can fly"),
    ("The wug can fly", "Does the wug have wings?", "The Wug has wings"),
    ("The wug has tail feathers", "Has the wug got a tail?", "The Wug has a tail"),
  )
  expect verdict(book_after(told), asked) == said
}

expect verdict(book_after("The wug has a blue tail"), "Is the wug's tail red?")
  .starts_with("No tale tells yet")

test "a deed shows what its doer has, and nothing of the other animal" {
  (words, doer) = each(
    ("One day the Bear trampled the Bear Cub's sandcastle, and said so.", "bear"),
    ("While the Bear dozed, the Bear Cub crept up. \"Boo,\" said the Bear Cub.", "bear cub"),
    ("The Bear Cub took the Bear to the hill, and stood there, and shouted.", "bear cub"),
    ("The mountains shuffled up to the Bear. \"Boo!\" said the Echo.", "nobody"),
  )
  story = book_after("The bear is pink").tales[0].story
  cast: List<Text> = ["bear", "bear cub"]
  used = cast.flat_map(
    animal => [Feature { animal, stem: "leg" }, Feature { animal, stem: "to talk" }][..].map(
      feature => feature
    )
  )
  var mythology = Mythology()
  tale = Tale {
    event: Event { used },
    story: Story { ..story, culprit: "bear cub", paragraphs: [words] },
  }

  expect mythology.insert(0, tale)
  for animal in cast {
    for line in ["Does the {animal} have legs?", "Can the {animal} talk?"] {
      expect verdict(mythology, line).starts_with("No tale") == (animal != doer)
    }
  }
}

test "of two opposites in an older file, the later one stands" {
  var mythology = book_after("The wug is fast")
  slow = phrases.body.described_as("slow")
  story = Story { ..mythology.tales[0].story, phrase: slow }
  expect mythology.insert(1, Tale { event: Event { gained: slow.of("wug") }, story })
  expect verdict(mythology, "Is the wug slow?") == "The Wug is slow"
  expect verdict(mythology, "Is the wug fast?") == "The Wug isn't fast"
}

test "the ostrich that can't fly like other birds isn't said to fly" {
  var talk = after(["Why can't ostriches fly like other birds?"])
  loss = "How the Ostrich Lost Its Power to Fly Like Other Birds"
  expect talk.titles() == [loss]
  expect talk.say("Can ostriches fly?").starts_with("No tale tells yet")
  expect talk.say("Can ostriches fly like other birds?")
    == "The Ostrich can't fly like other birds any more, as you can read in \"{loss}\"."
  origin = talk.say("Why can ostriches fly?").cut_text(" ---").0
  expect talk.say("Can ostriches fly?") == "The Ostrich can fly, as you can read in \"{origin}\"."
}

test "the pig that can't fly isn't said to have wings, but the frog that swims under water swims" {
  var talk = after(["Why can't pigs fly?"])
  expect talk.say("Do pigs have wings?").starts_with("No tale tells yet")
  expect talk.say("Can pigs fly?").starts_with("The Pig can't fly any more,")
  _ = talk.say("Why do pigs have wings?")
  expect talk.say("Do pigs have wings?").starts_with("The Pig has wings,")

  talk = after(["Why can frogs swim under water?"])
  expect talk.say("Can frogs swim?").starts_with("The Frog can swim,")
}

// A knack, and the questions that having it would answer with a yes.
const signs: List<(Text, List<Text>)> = [
  ("fly", ["have wings"]),
  ("fly like other birds", ["fly", "have wings"]),
  ("walk", ["have legs"]),
  ("walk on land", ["walk", "have legs"]),
  ("talk like people", ["talk", "have a mouth"]),
  ("see in the dark", ["see", "have eyes"]),
  ("dig holes", ["dig"]),
  ("wag its tail", ["have a tail"]),
  ("bite the cat's tail", ["bite", "have teeth"]),
  ("eat meat", ["eat", "have a mouth"]),
  ("chase its tail", ["chase", "have a tail"]),
]

// The other tales have the Wug's loss in their past, and may well mention it.
test "a knack that's only known from its loss shows nothing else, and its origin does" (n: u8) {
  set_time_limit(120s)
  wug = "wug{n}"
  for (knack, questions) in signs {
    var talk = after(["Why can't the {wug} {knack}?"])
    for question in questions {
      expect (knack, talk.say("Does the {wug} {question}?").first_bytes(7)) == (knack, "No tale")
    }

    var longer = copy talk
    for more in 0..4 { _ = longer.say("The {wug} has a zorble{more}") }
    for question in questions {
      title =
        longer.say("Does the {wug} {question}?").cut_text("as you can read in \"").1 else continue
      tale = longer.mythology.tales.first_where(told => title == "{told.story.title}\".")
        else panic("it was named")
      words = tale.story.paragraphs.join(" ")
        .split('.')
        .filter(said => not said.contains("By then"))
        .join(".")
      expect tale.story.title.contains("Zorble")
        and not deeds.stems_used_by(wug, tale.story.culprit, words).is_empty()
    }

    _ = talk.say("Why can the {wug} {knack}?")
    for question in questions {
      expect talk.say("Does the {wug} {question}?").contains(", as you can read in ")
    }
  }
}

test "being reminded that it could not walk doesn't show its legs" {
  var talk = after(["Why can't the snake walk on land?"])
  story = Story {
    ..book_after("The snake is pink").tales[0].story,
    culprit: "bear",
    paragraphs: ["By then the Snake could not walk on land. The Bear stood there."],
  }

  event = Event { used: [Feature { animal: "snake", stem: "leg" }] }
  expect talk.mythology.insert(1, Tale { event, story })
  expect talk.say("Does the snake have legs?").starts_with("No tale tells yet")
}

test "eating grass shows the cow's mouth, and having stopped eating meat doesn't" {
  var talk = after(["Why don't cows eat meat?"])
  expect talk.say("Do cows have a mouth?").starts_with("No tale tells yet")
  _ = talk.say("Why do cows eat grass?")
  expect talk.say("Do cows have a mouth?")
    == `The Cow has a mouth, as you can read in "How the Cow Came to Eat Grass".`
}

test "asking whether snakes have legs doesn't give them any" with scenarios {
  with_tool(() => {
    expect last_reply(["Do snakes have legs?"])
      == "No tale tells yet whether the Snake has legs. Try asking: "
        + `"Why does the Snake have legs?" "Why does the Snake have no legs?"`
    expect read_file("mythology.json") is none
    _ = last_reply(["Do snakes have legs?", "Why does it have no legs?"])
    [loss] = saved_titles()[..] else panic("there is one tale")
    expect loss.ends_with("the Snake's Legs")
    for line in ["Don't snakes have legs?", "Did the snake ever have legs?"] {
      expect last_reply([line]) == "The Snake has no legs any more, as you can read in \"{loss}\"."
    }

    expect saved_titles() == [loss]
  })
}

test "the wug can fly until it loses its wings" with scenarios {
  with_tool(() => {
    reply = last_reply(["The wug can fly.", "Can the wug fly?"])
    [origin] = saved_titles()[..] else panic("there is one tale")
    expect reply == "The Wug can fly, as you can read in \"{origin}\"."
    later = last_reply(["The wug has no wings.", "Can the wug fly?"])
    [loss] = saved_titles().filter(title => title != origin)[..] else panic("there is one more")
    expect loss.ends_with("Wings")
    expect later == "The Wug can't fly any more, as you can read in \"{loss}\"."
  })
}

test "a yes-or-no question is answered for each animal, and a lead-up isn't one" with scenarios {
  (fast, neck) = ("How the Cheetah Got Fast", "How the Giraffe Got Its Long Neck")
  with_tool(() => {
    _ = last_reply(["Why is the cheetah fast?", "Why does the giraffe have a long neck?"])
    expect last_reply(["Is the cheetah slow?"])
      == "The Cheetah isn't slow, as you can read in \"{fast}\"."
    expect last_reply(["Do giraffes and zebras have necks?"])
      == "The Giraffe has a neck, as you can read in \"{neck}\". No tale tells yet whether the "
        + "Zebra has a neck. Try asking: "
        + `"Why does the Zebra have a neck?" "Why does the Zebra have no neck?"`
    expect last_reply(["Do you know why pigs are pink?"]).starts_with("How the Pig Got Pink")
    expect saved_titles() == [fast, neck, "How the Pig Got Pink"]
  })
}

// `_` is where a "n't" may go.
const yes_or_no: List<(Text, Text)> = [
  ("do_ polar bears have long tails", "has a long tail"),
  ("does_ the polar bear fly", "can fly"),
  ("did_ the polar bear ever have wings", "has wings"),
  ("is_ the polar bear pink", "is pink"),
  ("are_ polar bears' ears big", "has big ears"),
  ("was_ the polar bear really so slow", "is slow"),
  ("were_ polar bears covered in spots", "has spots"),
  ("has_ the polar bear got a beak", "has a beak"),
  ("have_ polar bears got horns", "has horns"),
  ("ca_ polar bears swim", "can swim"),
  ("could_ the polar bear sing", "can sing"),
  ("would_ polar bears bite", "can bite"),
  ("is_ it true that polar bears have fins", "has fins"),
  ("do_ you think that polar bears are blue", "is blue"),
  ("does_ the polar bear have no legs", "has legs"),
  ("is_ the polar bear not green", "is green"),
  ("is_ the polar bear blind", "can see"),
]

test "no yes-or-no question saves anything, however it's led up to or denied" with scenarios {
  lead_up = each("", "So ", "Mummy, ", "Mummy ", "Well, ", "Can you tell me, ", "Please tell me ")
  with_tool(() => {
    for (form, meaning) in yes_or_no {
      for question in [form.replace("ca_", "can").replace("_", ""), form.replace("_", "n't")] {
        reply = last_reply(["{lead_up}{question}?"])
        expect (question, reply.cut('.').0)
          == (question, "No tale tells yet whether the Polar Bear {meaning}")
      }
    }

    expect read_file("mythology.json") is none
  })
}

test "a line makes the same book with a yes-or-no question as without" with scenarios {
  question = each(
    "can it fly",
    "doesn't it have a beak",
    "do frogs and gorillas and guinea pigs have tails",
    "is the hippopotamus pink",
    "has the pig got wings",
  )
  told = "why does the hippo have a tail"
  with_tool(() => {
    _ = titles_after([told])
    book = read_file("mythology.json")
    for joint in ["? ", ", ", " and ", ", but Mummy, "] {
      for line in ["{told}{joint}{question}", "{question}{joint}{told}"] {
        _ = titles_after([line])
        expect (line, read_file("mythology.json") == book) == (line, true)
      }
    }
  })
}

test "a yes or a no is what a reader of the titles would answer" (seed: u8) with scenarios {
  set_time_limit(120s)
  animals = ["the Wug", "the Frog", "the Pig", "the Bat"]
  remarks = ["has a long tail", "has a short tail", "has no tail", "has wings", "has no wings"][..]
    + ["can fly", "can't fly"]
  var rng = random.new(seed)
  with_tool(() => {
    titles = titles_after(List.filled_by(8, _ => {
      "{animals[rng.below(animals.size)]} {remarks[rng.below(remarks.size)]}"
    }))
      .map(title => title.cut(' ').1 else "")
      .map(title => "{title}")
    saved = read_file("mythology.json")
    who = animals[rng.below(animals.size)]
    flying = gains(titles, who, "Power to Fly")
    for (question, yes, shown_by, ruled_out_by) in [
      ("Has _ got a tail", "has a tail", gains(titles, who, "Tail"), losses(titles, who, "Tail")),
      (
        "Is _'s tail long",
        "has a long tail",
        gains(titles, who, "Long Tail"),
        losses(titles, who, "Tail") + gains(titles, who, "Short Tail"),
      ),
      (
        "Does _ have wings",
        "has wings",
        gains(titles, who, "Wings") + flying,
        losses(titles, who, "Wings"),
      ),
      (
        "Can _ fly",
        "can fly",
        gains(titles, who, "Power to Fly"),
        losses(titles, who, "Power to Fly") + losses(titles, who, "Wings"),
      ),
    ] {
      reply = last_reply([question.replace("_", who)])
      (verdict, named) = reply.cut_text(", as you can read in ")
      says_yes = verdict == english.capitalized("{who} {yes}")
      if not ruled_out_by.is_empty() {
        expect not says_yes and ruled_out_by.any(title => named == "\"{title}\".")
      } else if shown_by.first() is some(title) {
        expect says_yes and named == "\"{title}\"."
      } else {
        expect reply.starts_with("No tale tells yet whether {who} {yes}.")
      }
    }

    expect read_file("mythology.json") == saved
  })
}
