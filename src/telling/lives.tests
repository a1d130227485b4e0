// Asks about ways of life, and reads the replies and the book.
import random
import /src/mythology { Feature }
import /src/talks { Talk, after }

// What wugs do, its thing, and the ends of the titles of its origin and its loss.
const examples: List<(Text, Text, Text, Text)> = [
  ("live in trees", "trees", "Live in Trees", "Living in Trees"),
  ("live underwater", "underwater", "Live Underwater", "Living Underwater"),
  ("eat cheese", "cheese", "Eat Cheese", "Eating Cheese"),
  ("love mud", "mud", "Like Mud", "Liking Mud"),
  ("hate baths", "baths", "Hate Baths", "Hating Baths"),
  ("fear the dark", "the dark", "Fear the Dark", "Fearing the Dark"),
  ("chase cars", "cars", "Chase Cars", "Chasing Cars"),
]

test "each way of life has two mishaps of its own, in which its thing plays a part" {
  var verbs = Map<Text, Text>()
  for (said, thing, title, _) in examples {
    stories = after(["Wugs {said}", "Zorbs {said}"]).mythology.tales.map(tale => tale.story)
    expect stories.map(story => story.title).sorted()
      == ["How the Wug Came to {title}", "How the Zorb Came to {title}"]
    expect stories[0].mishap != stories[1].mishap
    for story in stories {
      expect story.paragraphs[2].contains(thing)
      expect verbs.get_or_insert(story.mishap, said.cut(' ').0) == said.cut(' ').0
    }
  }
}

test "a way of life is given up after it's gained, and nobody wins it" (seed: u8) {
  (said, _, origin, loss) = each(examples)
  talk = after(["Why don't wug{seed}s {said}?", "Why do wug{seed}s {said}?"])
  expect talk.titles() == ["How the Wug{seed} Came to {origin}", "How the Wug{seed} Stopped {loss}"]
  expect talk.mythology.tales.all(tale => tale.event.gained is none or tale.event.lost is none)
}

test "the cow stops eating meat and comes to eat grass, and has a mouth for both" {
  var talk = Talk {}
  expect talk.say("Why don't cows eat meat?").starts_with("How the Cow Stopped Eating Meat -")
  expect talk.say("Why do cows eat grass?").starts_with("How the Cow Came to Eat Grass -")
  expect talk.say("Do cows eat meat?").starts_with("The Cow doesn't eat meat any more,")
  expect talk.say("Do cows eat grass?").starts_with("The Cow eats grass,")
  _ = talk.say("Why does the cow have a mouth?")
  expect talk.titles().size == 3 and talk.titles()[0] == "How the Cow Got Its Mouth"
}

test "the wug likes cheese in any words, and can't also hate it" {
  var talk = after(["The wug has wings and likes cheese, and lives in a cave."])
  expect talk.titles().sorted()[..2]
    == ["How the Wug Came to Like Cheese", "How the Wug Came to Live in a Cave"]
  expect talk.titles().count(title => title.ends_with("Wings")) == 1
  cheese = talk.say("Why do wugs love cheese?")
  expect cheese.starts_with("How the Wug Came to Like Cheese -")
  expect talk.say("Why doesn't the wug like cheese?")
    == "But the Wug likes cheese! What has been told stays true. {cheese}"
  expect talk.say("It hates baths.").starts_with("How the Wug Came to Hate Baths -")
  expect talk.say("Does the wug like baths?")
    == `The Wug doesn't like baths, as you can read in "How the Wug Came to Hate Baths".`
  expect talk.say("The wug loves a bath").starts_with("But the Wug hates baths!")
  expect talk.titles().size == 4
}

test "only a liking and a hate of one thing, by one animal, are opposites" {
  line =
    "The wug likes jam, likes hay, hates mud, fears jam, eats mud and eats jam. The zorb hates jam."
  expect after([line]).titles().size == 7
}

test "the cat is why dogs chase cats, and the mouse is why elephants fear mice" {
  var talk = Talk {}
  expect talk.say("Why do dogs chase cats?").starts_with("How the Dog Came to Chase Cats -")
  fear = talk.say("Why are elephants afraid of mice?")
  expect fear.starts_with("How the Elephant Came to Fear Mice -")
  expect talk.say("Why is the elephant scared of a mouse?") == fear
  expect talk.titles().size == 2
  expect talk.say("about the cat").cut(' ').1 == "How the Dog Came to Chase Cats"
  expect talk.say("about the mouse").cut(' ').1 == "How the Elephant Came to Fear Mice"
}

test "an animal that's known, or in the book or the line, is the culprit under its one name" {
  (thing, culprit) = each(
    ("moths", "moth"),
    ("polar bears", "polar bear"),
    ("big dogs at night", "dog"),
    ("bunnies", "rabbit"),
    ("a zorb", "zorb"),
    ("hippos", "hippopotamus"),
  )
  for said in ["live on", "eat", "like", "hate", "fear", "chase", "don't chase"] {
    talk = after(["Zorbs are pink", "Wugs {said} {thing}. The hippopotamus is big."])
    expect talk.mythology.tales.first_where(tale => tale.story.hero == "wug")?.story.culprit
      == culprit
  }
}

test "neither the hero nor a mere thing is ever the culprit" {
  thing = each("fish", "cheese")
  expect after(["Fish eat {thing}"]).mythology.tales[0].story.culprit != thing
}

test "the mouse fears the cat's claws only while the cat has them" {
  var talk = after(["Why is the mouse afraid of the cat's claws?"])
  expect talk.mythology.tales.map(tale => tale.story.culprit) == ["cat"]
  expect talk.mythology.tales[0].story.mishap is "falling saucepans" | "bedtime story"
  expect talk.say("Does the cat have claws?").starts_with("The Cat has claws,")
  _ = talk.say("Why does the cat have no claws?")
  _ = talk.say("Why does the cat have claws?")
  [origin, fear, loss] = copy talk.mythology.tales[..] else panic("there are three tales")
  claws = Feature { animal: "cat", stem: "claw" }
  expect origin.event.gained == claws and loss.event.lost == claws
  expect fear.story.title == "How the Mouse Came to Fear the Cat's Claws"
  named = "as you can read in \"{loss.story.title}\"."
  expect talk.say("Is the mouse afraid of the cat's claws?")
    == "The Mouse doesn't fear the Cat's claws any more, {named}"
  expect talk.say("Why do mice fear kitties' talons?").ends_with("But it didn't last, {named})")
  expect talk.titles().size == 3
}

test "a way of life falls between its part's origin and loss, in any order of asking" (seed: u8) {
  (thing, owner) =
    each(("its tail", "wug"), ("the zorb's tail", "zorb"), ("the tail of a bunny", "rabbit"))
  var lines: List<Text> = [
    "The wug chases {thing}",
    "The {owner} has a tail",
    "The {owner} has no tail",
  ]
  var rng = random.new(seed)
  rng.shuffle(edit lines)
  tales = after(lines).mythology.tales
  expect tales.map(tale => tale.story.phrase.stem == "tail") == [true, false, true]
  expect owner == "wug" or tales[1].story.culprit == owner
}

test "a part that another animal fears isn't won away unasked" {
  wugs = List.filled_by(20, n => "The wug{n} has a tail.").join(" ")
  fear = "The zorb fears the frog's tail."
  lines: List<Text> = if each(true, false) { [fear, wugs] } else { ["{wugs} {fear}"] }
  expect not after(lines).mythology.tales.any(tale => tale.event.lost?.animal == "frog")
}

test "the mole leaves the trees to live underground" {
  var talk = Talk {}
  expect talk.say("Where does the mole live?") == "No tale tells yet where the Mole lives."
  _ = talk.say("Why do moles live in trees?")
  move = talk.say("Why do moles live underground?")
  expect move.contains("the Mole left its home in the trees")
  expect talk.say("Why don't moles live in trees?") == move
  named = `as you can read in "How the Mole Came to Live Underground".`
  first = talk.say("Why does the mole live in a tree?")
  expect first.starts_with("How the Mole Came to Live in Trees -")
  expect first.ends_with("But it didn't last, {named})")
  expect talk.say("Does the mole live in trees?")
    == "The Mole doesn't live in trees any more, {named}"
  expect talk.say("Where does the mole live?") == "The Mole lives underground, {named}"
  expect talk.say("Does the mole live in the sea?") == "The Mole lives underground, {named}"
  expect talk.titles()
    == ["How the Mole Came to Live in Trees", "How the Mole Came to Live Underground"]
}

test "the whale left the land before it came to the sea" {
  var talk = after([
    "Why do whales live in the sea?",
    "Why don't whales live on land?",
    "Why does the whale live on land?",
  ])
  expect talk.say("Where does the whale live?").starts_with("The Whale lives in the sea,")
  expect talk.titles() == [
    "How the Whale Came to Live on Land",
    "How the Whale Stopped Living on Land",
    "How the Whale Came to Live in the Sea",
  ]
}

test "a home that went with its part isn't moved from" {
  var talk = after(["The wug lives in its zorble", "It has no zorble"])
  expect not talk.say("It lives in a cave").contains("left its home")
  expect talk.titles()[1..] == ["How the Wug Lost Its Zorble", "How the Wug Came to Live in a Cave"]

  // No time is left for this home, unless it was an earlier one.
  expect talk.say("It lives under its zorble").starts_with("By the tales told so far")
  line = "It lives under its zorble. It doesn't live under its zorble."
  expect talk.say(line).starts_with("How the Wug Came to Live Under Its Zorble -")
}

test "an animal moves early if both of its homes go with one part" {
  talk = after(["The wug lives in its zorble", "It has no zorble", "It lives on its zorble"])
  expect talk.titles()[1] == "How the Wug Came to Live on Its Zorble"
  expect talk.mythology.tales[1].story.paragraphs[3].contains("left its home in its zorble")
}

test "where an animal lives can be asked in many ways, and saves nothing" {
  line = each(
    "Where do bunnies live?",
    "Where does it live now?",
    "Where do they live?",
    "Mummy, where does a rabbit live?",
    "Can you tell me where the rabbit lives, please?",
    "Where do wugs and rabbits live?",
    "Does the rabbit have wings, and where does it live?",
    "Where do rabbits live, and do they like jam?",
  )
  var talk = after(["The rabbit lives in a hole and has long ears"])
  expect (line, talk.say(line).contains("The Rabbit lives in a hole,")) == (line, true)
  expect talk.titles().size == 2
}

test "later tales sometimes draw on a way of life, and only while it lasts" {
  (said, thing, _, _) = each(examples)
  parts = List.filled_by(60, n => "The wug has a zorble{n}.")
  tales = after(["Wugs {said}"] + parts[..30] + ["Wugs don't {said}"] + parts[30..]).mythology.tales
  origin = tales.find_where(tale => tale.story.title.contains("Came to")) else panic("it's told")
  loss = tales.find_where(tale => tale.story.title.contains("Stopped")) else panic("it's told")
  lived = "the Wug {tales[origin].story.phrase.as_predicate(is_past: true)}"
  openings = tales.map(tale => tale.story.paragraphs[0])
  expect openings[origin + 1..loss].any(words => words.contains("At that time {lived}."))
  expect openings[origin + 1..loss].any(words => not words.contains(thing))
  expect not (openings[..origin] + openings[loss + 1..]).any(words => words.contains(thing))
}

test "after a move, the new home isn't taken for the old" {
  var talk = after(["Why do fish live in the sea?", "Why do fish live in water?"])
  (came, stopped) = ("How the Fish Came to Live in Water", "How the Fish Stopped Living in Water")
  expect talk.say("Why do fish live in the water?").starts_with("{came} -")
  expect talk.say("Do fish live in the water?")
    == "The Fish lives in the water, as you can read in \"{came}\"."
  expect talk.say("Why don't fish live in water?").starts_with("{stopped} -")
  expect talk.say("Do fish live in the water?")
    == "The Fish doesn't live in the water any more, as you can read in \"{stopped}\"."
  expect talk.titles() == ["How the Fish Came to Live in the Sea", came, stopped]
}

test "the teller doesn't say that the sea isn't water" {
  var talk = after(["Why do whales live in the sea?"])
  expect talk.say("Does the whale live in water?") == talk.say("Where does the whale live?")
  _ = talk.say("Why don't whales live on land?")
  expect talk.say("Does the whale live on land?")
    == `The Whale doesn't live on land any more, as you can read in "How the Whale Stopped Living on Land".`
  expect talk.titles().size == 2
}

test "a home that no tale mentions is answered with the one that's had, even if its part is gone" {
  var talk = after(["The wug has no zorble"])
  expect talk.say("Does the wug live in its zorble?").starts_with("The Wug doesn't live in its")
  _ = talk.say("The wug lives in a cave")
  expect talk.say("Does the wug live in its zorble?").starts_with("The Wug lives in a cave,")
}
