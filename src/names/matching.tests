// Asks about one part by several wordings.
import random { Rng }
import server/scenarios
import /src/book
import /src/runs { last_reply, losses, saved_titles, titles_after, with_tool }
import /src/talks { Talk, after, reopened }
import /src/words/english
import /src/words/vocabulary

test "the flea lives on the bear's back feet until its back paws are won" {
  var talk = after(["The wug won the bear's back paws", "The flea lives on the bear's back feet"])
  expect talk.titles()
    == ["How the Flea Came to Live on the Bear's Back Feet", "How the Wug Won the Bear's Back Paws"]
  expect talk.say("Where does the flea live?") == "No tale tells yet where the Flea lives."
}

test "the bear doesn't lose its back feet twice" {
  var talk = after(["The spider won the bear's back feet", "The zorb has no back paws"])
  won = "How the Spider Won the Bear's Back Feet"
  expect talk.say("The zorb won the bear's big back feet").starts_with(
    "But the Bear lost its back feet another way! What has been told stays true. {won} -"
  )
  expect talk.titles().sorted() == [won, "How the Zorb Lost Its Back Paws"]
}

const wordings: List<Text> = ["back feet", "back paws", "back foot", "back paw"]
const animals: List<Text> = ["bear", "wug", "zorb", "pig", "yak"]

// A reader knows that they're all one part.
fn plainly(text: Str) -> Text {
  var plain = text.lower_ascii()
  for name in wordings { plain = plain.replace(name, "hindfeet") }
  plain
}

fn random_sentence(edit rng: Rng) -> Text {
  var cast = copy animals
  rng.shuffle(edit cast)
  (one, other, name) = (cast[0], cast[1], wordings[rng.below(wordings.size)])
  match rng.below(12) {
    0 => "The {one} has its {name}"
    1 => "The {one} has its big {name}"
    2 | 3 => "The {one} has no {name}"
    4 | 5 => "The {one} won the {other}'s {name}"
    6 => "The {one} won the {other}'s big {name}"
    7 => "The flea lives on the {one}'s {name}"
    8 => "The tick fears the {one}'s {name}"
    9 => "The crab can bite the {one}'s {name}"
    10 => "The {one} chases its {name}"
    else => "The {["flea", "tick", "crab", one][rng.below(4)]} has a wibble{rng.below(99)}"
  }
}

// The positions of the tales in which one animal gets the part, loses it and has it.
data History { origins: List<Int> = [], losses: List<Int> = [], uses: List<Int> = [] }

fn history_of(animal: Str, talk: Talk) -> History {
  var history = History {}
  for at, tale in talk.mythology.tales {
    (title, text) = (plainly(tale.story.title), plainly(tale.story.paragraphs.join(" ")))
    is_its_tale = title.starts_with("how the {animal} ") and title.ends_with(" hindfeet")
    if is_its_tale and (title.contains(" won ") or title.ends_with(" got its hindfeet")) {
      history.origins.push(at)
    } else if title.ends_with("won the {animal}'s hindfeet")
        or title == "how the {animal} lost its hindfeet" {
      history.losses.push(at)
    } else if is_its_tale or text.split('.').any(sentence => shows(sentence, animal)) {
      history.uses.push(at)
    }
  }

  history
}

fn shows(sentence: Str, animal: Str) -> Bool {
  not sentence.contains("this was before")
    and [
      "the {animal}'s hindfeet",
      "the {animal} had hindfeet",
      "the {animal} had a hindfeet",
      "the {animal} chased its hindfeet",
      "the {animal} waggled its hindfeet",
      "the {animal} waggled its big hindfeet",
    ].any(words => sentence.contains(words))
}

// An earlier version saved the one, and printed the other as its book. The Flea comes to the Bear's
// back feet too late, and the Pig, the Zorb and the Yak have the part under different wordings.
const back_feet: [u8] = embed "../golden/back-feet.json"
const back_feet_book: [u8] = embed "../golden/back-feet.txt"

expect "\n{book.collection(reopened(back_feet).mythology)}\n\n" == back_feet_book.utf8()

test "by any of its names, a part is got once, lost once and only used between" (
  seed: u16,
  is_older: Bool,
) {
  set_time_limit(120s)
  var rng = random.new(seed), talk = if is_older { reopened(back_feet) } else { Talk {} }
  saved = talk.titles()
  for _ in 0..12 {
    line = List.filled_by(Size(rng.between(1, 3)), _ => random_sentence(edit rng)).join(". ")
    expect (line, talk.say(line) != "") == (line, true)
  }

  titles = talk.titles()
  for animal in animals {
    History { origins, losses, uses } = history_of(animal, talk)
    (origin, loss) = (origins.first() else -1, losses.first() else titles.size)
    is_in_order = origins.size <= 1
      and losses.size <= 1
      and origin < loss
      and uses.all(at => saved.has(titles[at]) or origin < at < loss)
    expect (animal, titles, is_in_order) == (animal, titles, true)

    for name in wordings {
      answer = talk.say("Does the {animal} have its {name}?")
      if titles.get(loss) is some(title) {
        expect answer.ends_with(" any more, as you can read in \"{title}\".")
        expect not plainly(talk.say("Where does the flea live?")).contains("the {animal}'s hind")
        expect talk.say("Can the crab bite the {animal}'s {name}?").starts_with("The Crab can't")
      } else {
        expect answer.starts_with("No tale tells yet") == (origins + uses).is_empty()
      }
    }
  }
}

test "a part is won between two animals that have it under different names" {
  var talk = reopened(back_feet)
  name = each(wordings)
  won = "How the Zorb Won the Pig's {english.title_case(name)}"
  reply = talk.say("The zorb won the pig's {name}")
  expect reply.starts_with("{won} -") and reply.ends_with(`"How the Zorb Lost Its Back Feet".)`)
  told = talk.titles()
  for other in wordings {
    for line in ["The zorb won the pig's _", "The zorb has its _", "The pig has no _"] {
      expect talk.say(line.replace("_", other)) == reply
    }
  }

  expect talk.titles() == told
}

test "an animal digs with its back paws while it has its back feet" (n: u8) {
  talk = after([
    "The wug{n} has back feet. It has no back feet",
    "The wug{n} digs with its back paws",
    "The zorb{n} digs with its back paws",
    "The zorb{n} has no back feet",
  ])
  for animal in ["Wug{n}", "Zorb{n}"] {
    own = talk.titles().filter(title => title.starts_with("How the {animal} "))
    expect own.size == 3 and own[1].ends_with("Learned to Dig")
  }
}

test "no later tale draws on a part that was got by one name and lost by another" (n: u8) {
  var talk = reopened(back_feet)
  for more in 0..Int(n) % 5 { _ = talk.say("The yak has a wibble{more}") }
  _ = talk.say("The zorb won the pig's back feet")
  for more in 0..12 { _ = talk.say("The pig is wibbly{more}") }
  History { losses, uses, .. } = history_of("pig", talk)
  expect losses.size == 1 and uses.all(at => at < losses[0])
  expect not plainly(talk.mythology.tales[losses[0]].story.paragraphs[2]).contains("waggled")
}

test "a name that's new on the line counts as one that the book has" (n: u8) {
  line = "The wug{n} has no back paws. The flea lives on the wug{n}'s back foot"
  expect after([line]).endings() == ["Foot", "Paws"]
}

test "asking in other words brings no second origin" with scenarios {
  (first, second) = each(
    ("Why do dormice have big eyes?", "Why does the dormouse have big eyes?"),
    ("Why do hippos have big mouths?", "Why does the hippopotamus have a big mouth?"),
    ("The flibbie is pink", "Why are flibbies pink?"),
    ("The wug has back paws", "The wug has back feet"),
  )
  with_tool(() => { expect titles_after([first, second]).size == 1 })
}

test "a feature of several words is the same one in any words for its parts" with scenarios {
  with_tool(() => {
    for part in vocabulary.Part.all {
      for other in part.synonyms.words() {
        lines = ["The wug has a tail {part.name}", "The wug has a tail {other}"]
        expect titles_after(lines).size == 1 and titles_after(lines[..].reversed()).size == 1
        expect needs.of(phrases.part("tail {other}"), "wug")
          == needs.of(phrases.part("tail {part.name}"), "wug")
      }
    }

    expect titles_after(["The wug can eat a fish", "The wug eats fish", "Wugs eat the fish"]).size
      == 1
  })
}

test "a snake has one body, and a bear one coat" with scenarios {
  (long, coat, big) =
    ("How the Snake Got Long", "How the Bear Got Its Thick Coat", "How the Elephant Got Big")
  with_tool(() => {
    for (line, title) in [
      ("Why do snakes have long bodies?", long),
      ("Why is the snake long?", long),
      ("Why do bears have thick coats?", coat),
      ("The bear has a coat of thick fur", coat),
      ("Why is the elephant such a big animal?", big),
    ] {
      reply = last_reply([line])
      expect reply.starts_with("{title} ---") and reply.count("And that is how") == 1
    }

    expect saved_titles() == [coat, big, long]
  })
}
