// Asks about ways of life, and reads the replies and the book.
import random
import /src/mythology { Feature }
import /src/talks { Talk, after }

// What wugs do, its thing, and the ends of the titles of its origin and its loss.
const examples: List<(Text, Text, Text, Text)> = [
  ("live in trees", "trees", "Live in Trees", "Living in Trees"),
  ("live underwater", "underwater", "Live Underwater", "Living Underwater"),
  ("eat cheese", "cheese", "Eat Cheese", "Eating Cheese"),
  ("love mud", "mud", "Like Mud", "Liking Mud"),
  ("hate baths", "baths", "Hate Baths", "Hating Baths"),
  ("fear the dark", "the dark", "Fear the Dark", "Fearing the Dark"),
  ("chase cars", "cars", "Chase Cars", "Chasing Cars"),
]

test "each way of life has two mishaps of its own, in which its thing plays a part" {
  var verbs = Map<Text, Text>()
  for (said, thing, title, _) in examples {
    stories = after(["Wugs {said}", "Zorbs {said}"]).mythology.tales.map(tale => tale.story)
    expect stories.map(story => story.title).sorted()
      == ["How the Wug Came to {title}", "How the Zorb Came to {title}"]
    expect stories[0].mishap != stories[1].mishap
    for story in stories {
      expect story.paragraphs[2].contains(thing)
      expect verbs.get_or_insert(story.mishap, said.cut(' ').0) == said.cut(' ').0
    }
  }
}

test "a way of life is given up after it's gained, and nobody wins it" (seed: u8) {
  (said, _, origin, loss) = each(examples)
  talk = after(["Why don't wug{seed}s {said}?", "Why do wug{seed}s {said}?"])
  expect talk.titles() == ["How the Wug{seed} Came to {origin}", "How the Wug{seed} Stopped {loss}"]
  expect talk.mythology.tales.all(tale => tale.event.gained is none or tale.event.lost is none)
}

test "the cow stops eating meat and comes to eat grass, and has a mouth for both" {
  var talk = Talk {}
  expect talk.say("Why don't cows eat meat?").starts_with("How the Cow Stopped Eating Meat -")
  expect talk.say("Why do cows eat grass?").starts_with("How the Cow Came to Eat Grass -")
  expect talk.say("Do cows eat meat?").starts_with("The Cow doesn't eat meat any more,")
  expect talk.say("Do cows eat grass?").starts_with("The Cow eats grass,")
  _ = talk.say("Why does the cow have a mouth?")
  expect talk.titles().size == 3 and talk.titles()[0] == "How the Cow Got Its Mouth"
}

test "giving milk and the like are knacks, and so is eating with no thing" {
  (line, title) = each(
    ("Why do cows give milk?", "How the Cow Learned to Give Milk"),
    ("Why do pigs roll in the mud?", "How the Pig Learned to Roll in the Mud"),
    ("Why do squirrels bury nuts?", "How the Squirrel Learned to Bury Nuts"),
    ("Why do owls come out at night?", "How the Owl Learned to Come Out at Night"),
    ("The wug can eat", "How the Wug Learned to Eat"),
    ("The wug is scared", "How the Wug Got Scared"),
  )
  expect after([line]).titles() == [title]
}

test "the wug likes cheese in any words, and can't also hate it" {
  var talk = after(["The wug has wings and likes cheese, and lives in a cave."])
  expect talk.titles().sorted()[..2]
    == ["How the Wug Came to Like Cheese", "How the Wug Came to Live in a Cave"]
  expect talk.titles().count(title => title.ends_with("Wings")) == 1
  cheese = talk.say("Why do wugs love cheese?")
  expect cheese.starts_with("How the Wug Came to Like Cheese -")
  expect talk.say("Why doesn't the wug like cheese?")
    == "But the Wug likes cheese! What has been told stays true. {cheese}"
  expect talk.say("It hates baths.").starts_with("How the Wug Came to Hate Baths -")
  expect talk.say("Does the wug like baths?")
    == `The Wug doesn't like baths, as you can read in "How the Wug Came to Hate Baths".`
  expect talk.say("The wug loves a bath").starts_with("But the Wug hates baths!")
  expect talk.titles().size == 4
}

test "only a liking and a hate of one thing, by one animal, are opposites" {
  line =
    "The wug likes jam, likes hay, hates mud, fears jam, eats mud and eats jam. The zorb hates jam."
  expect after([line]).titles().size == 7
}

test "the cat is why dogs chase cats, and the mouse is why elephants fear mice" {
  var talk = Talk {}
  expect talk.say("Why do dogs chase cats?").starts_with("How the Dog Came to Chase Cats -")
  fear = talk.say("Why are elephants afraid of mice?")
  expect fear.starts_with("How the Elephant Came to Fear Mice -")
  expect talk.say("Why is the elephant scared of a mouse?") == fear
  expect talk.titles().size == 2
  expect talk.say("about the cat").cut(' ').1 == "How the Dog Came to Chase Cats"
  expect talk.say("about the mouse").cut(' ').1 == "How the Elephant Came to Fear Mice"
}

test "an animal that's known, or in the book or the line, is the culprit under its one name" {
  (thing, culprit) = each(
    ("moths", "moth"),
    ("polar bears", "polar bear"),
    ("big dogs at night", "dog"),
    ("bunnies", "rabbit"),
    ("a zorb", "zorb"),
    ("hippos", "hippopotamus"),
  )
  for said in ["live on", "eat", "like", "hate", "fear", "chase", "don't chase"] {
    talk = after(["Zorbs are pink", "Wugs {said} {thing}. The hippopotamus is big."])
    expect talk.mythology.tales.first_where(tale => tale.story.hero == "wug")?.story.culprit
      == culprit
  }
}

test "neither the hero nor a mere thing is ever the culprit" {
  thing = each("fish", "cheese")
  expect after(["Fish eat {thing}"]).mythology.tales[0].story.culprit != thing
}

test "the mouse fears the cat's claws only while the cat has them" {
  var talk = after(["Why is the mouse afraid of the cat's claws?"])
  expect talk.mythology.tales.map(tale => tale.story.culprit) == ["cat"]
  expect talk.mythology.tales[0].story.mishap is "falling saucepans" | "bedtime story"
  expect talk.say("Does the cat have claws?").starts_with("The Cat has claws,")
  _ = talk.say("Why does the cat have no claws?")
  _ = talk.say("Why does the cat have claws?")
  [origin, fear, loss] = copy talk.mythology.tales[..] else panic("there are three tales")
  claws = Feature { animal: "cat", stem: "claw" }
  expect origin.event.gained == claws and loss.event.lost == claws
  expect fear.story.title == "How the Mouse Came to Fear the Cat's Claws"
  named = "as you can read in \"{loss.story.title}\"."
  expect talk.say("Is the mouse afraid of the cat's claws?")
    == "The Mouse doesn't fear the Cat's claws any more, {named}"
  expect talk.say("Why do mice fear kitties' talons?").ends_with("But it didn't last, {named})")
  expect talk.titles().size == 3
}

test "a way of life falls between its part's origin and loss, in any order of asking" (seed: u8) {
  (thing, owner) =
    each(("its tail", "wug"), ("the zorb's tail", "zorb"), ("the tail of a bunny", "rabbit"))
  var lines: List<Text> = [
    "The wug chases {thing}",
    "The {owner} has a tail",
    "The {owner} has no tail",
  ]
  var rng = random.new(seed)
  rng.shuffle(edit lines)
  tales = after(lines).mythology.tales
  expect tales.map(tale => tale.story.phrase.stem == "tail") == [true, false, true]
  expect owner == "wug" or tales[1].story.culprit == owner
}

test "a part that another animal fears isn't won away unasked" {
  wugs = List.filled_by(20, n => "The wug{n} has a tail.").join(" ")
  fear = "The zorb fears the frog's tail."
  lines: List<Text> = if each(true, false) { [fear, wugs] } else { ["{wugs} {fear}"] }
  expect not after(lines).mythology.tales.any(tale => tale.event.lost?.animal == "frog")
}

test "the mole leaves the trees to live underground" {
  var talk = Talk {}
  expect talk.say("Where does the mole live?") == "No tale tells yet where the Mole lives."
  _ = talk.say("Why do moles live in trees?")
  move = talk.say("Why do moles live underground?")
  expect move.contains("the Mole left its home in the trees")
  expect talk.say("Why don't moles live in trees?") == move
  named = `as you can read in "How the Mole Came to Live Underground".`
  first = talk.say("Why does the mole live in a tree?")
  expect first.starts_with("How the Mole Came to Live in Trees -")
  expect first.ends_with("But it didn't last, {named})")
  expect talk.say("Does the mole live in trees?")
    == "The Mole doesn't live in trees any more, {named}"
  expect talk.say("Where does the mole live?") == "The Mole lives underground, {named}"
  expect talk.say("Does the mole live in the sea?") == "The Mole lives underground, {named}"
  expect talk.titles()
    == ["How the Mole Came to Live in Trees", "How the Mole Came to Live Underground"]
}

test "the whale left the land before it came to the sea" {
  var talk = after([
    "Why do whales live in the sea?",
    "Why don't whales live on land?",
    "Why does the whale live on land?",
  ])
  expect talk.say("Where does the whale live?").starts_with("The Whale lives in the sea,")
  expect talk.titles() == [
    "How the Whale Came to Live on Land",
    "How the Whale Stopped Living on Land",
    "How the Whale Came to Live in the Sea",
  ]
}

test "a home that went with its part isn't moved from" {
  var talk = after(["The wug lives in its zorble", "It has no zorble"])
  expect not talk.say("It lives in a cave").contains("left its home")
  expect talk.titles()[1..] == ["How the Wug Lost Its Zorble", "How the Wug Came to Live in a Cave"]

  // No time is left for this home, unless it was an earlier one.
  expect talk.say("It lives under its zorble").starts_with("By the tales told so far")
  line = "It lives under its zorble. It doesn't live under its zorble."
  expect talk.say(line).starts_with("How the Wug Came to Live Under Its Zorble -")
}

test "an animal moves early if both of its homes go with one part" {
  talk = after(["The wug lives in its zorble", "It has no zorble", "It lives on its zorble"])
  expect talk.titles()[1] == "How the Wug Came to Live on Its Zorble"
  expect talk.mythology.tales[1].story.paragraphs[3].contains("left its home in its zorble")
}

test "where an animal lives can be asked in many ways, and saves nothing" {
  line = each(
    "Where do bunnies live?",
    "Where does it live now?",
    "Where do they live?",
    "Mummy, where does a rabbit live?",
    "Can you tell me where the rabbit lives, please?",
    "Where do wugs and rabbits live?",
    "Does the rabbit have wings, and where does it live?",
    "Where do rabbits live, and do they like jam?",
  )
  var talk = after(["The rabbit lives in a hole and has long ears"])
  expect (line, talk.say(line).contains("The Rabbit lives in a hole,")) == (line, true)
  expect talk.titles().size == 2
}

test "later tales sometimes draw on a way of life, and only while it lasts" {
  (said, thing, _, _) = each(examples)
  parts = List.filled_by(60, n => "The wug has a zorble{n}.")
  tales = after(["Wugs {said}"] + parts[..30] + ["Wugs don't {said}"] + parts[30..]).mythology.tales
  origin = tales.find_where(tale => tale.story.title.contains("Came to")) else panic("it's told")
  loss = tales.find_where(tale => tale.story.title.contains("Stopped")) else panic("it's told")
  lived = "the Wug {tales[origin].story.phrase.as_predicate(is_past: true)}"
  openings = tales.map(tale => tale.story.paragraphs[0])
  expect openings[origin + 1..loss].any(words => words.contains("At that time {lived}."))
  expect openings[origin + 1..loss].any(words => not words.contains(thing))
  expect not (openings[..origin] + openings[loss + 1..]).any(words => words.contains(thing))
}

test "after a move, the new home isn't taken for the old" {
  var talk = after(["Why do fish live in the sea?", "Why do fish live in water?"])
  (came, stopped) = ("How the Fish Came to Live in Water", "How the Fish Stopped Living in Water")
  expect talk.say("Why do fish live in the water?").starts_with("{came} -")
  expect talk.say("Do fish live in the water?")
    == "The Fish lives in the water, as you can read in \"{came}\"."
  expect talk.say("Why don't fish live in water?").starts_with("{stopped} -")
  expect talk.say("Do fish live in the water?")
    == "The Fish doesn't live in the water any more, as you can read in \"{stopped}\"."
  expect talk.titles() == ["How the Fish Came to Live in the Sea", came, stopped]
}

test "the teller doesn't say that the sea isn't water" {
  var talk = after(["Why do whales live in the sea?"])
  expect talk.say("Does the whale live in water?") == talk.say("Where does the whale live?")
  _ = talk.say("Why don't whales live on land?")
  expect talk.say("Does the whale live on land?")
    == `The Whale doesn't live on land any more, as you can read in "How the Whale Stopped Living on Land".`
  expect talk.titles().size == 2
}

test "a home that no tale mentions is answered with the one that's had, even if its part is gone" {
  var talk = after(["The wug has no zorble"])
  expect talk.say("Does the wug live in its zorble?").starts_with("The Wug doesn't live in its")
  _ = talk.say("The wug lives in a cave")
  expect talk.say("Does the wug live in its zorble?").starts_with("The Wug lives in a cave,")
}

test "to like to do a thing is to do it, and to hate or want to is no tale" {
  var talk = after(["The wug has wings and likes to fly"])
  expect talk.mythology.tales.map(tale => tale.event.gained?.stem else "") == ["wing", "to fly"]
  expect talk.say("Does the wug like to fly?").starts_with("The Wug can fly,")
  carrots = talk.say("Why do rabbits like to eat carrots?")
  expect carrots.starts_with("How the Rabbit Came to Eat Carrots -")
  expect talk.say("Why do rabbits love to eat carrots?") == carrots
  for (animal, wish) in [("Zorb", "hates to swim"), ("Blip", "wants to fly")] {
    reply = talk.say("The {animal} has a long neck and {wish}")
    expect reply.starts_with("How the {animal} Got Its Long Neck -")
  }

  _ = talk.say("Why don't cats like to swim?")
  expect talk.titles().size == 5
}

expect after(["Why do dogs love to dig?"]).mythology == after(["Why do dogs dig?"]).mythology

test "an animal's favourite is a liking, and a person's is no tale" {
  var talk = Talk {}
  pizza = talk.say("I made up a wug. Its favourite food is pizza.")
  expect talk.titles() == ["How the Wug Came to Like Pizza"]
  expect talk.say("Pizza is the wug's favourite food") == pizza
  expect talk.say("Why does the wug love pizza?") == pizza
  bamboo = talk.say("Why is bamboo the panda's favourite food?")
  expect bamboo.starts_with("How the Panda Came to Like Bamboo -")
  _ = talk.say("My favourite colour is blue")
  _ = talk.say("My sister's favourite animal is the zebra")
  expect talk.titles().size == 2
  _ = talk.say("It has stripes")
  expect talk.mythology.origin_of(Feature { animal: "zebra", stem: "stripe" }) is not none
  expect talk.titles().size == 3
}

test "a fear is no part, and nor is whoever an animal lives with" {
  var talk = Talk {}
  fear = talk.say("Why do elephants have a fear of mice?")
  expect talk.titles() == ["How the Elephant Came to Fear Mice"]
  expect talk.say("Why are elephants terrified of mice?") == fear
  cave = talk.say("The wug lives in a cave with its mummy")
  expect cave.starts_with("How the Wug Came to Live in a Cave -")
  people = talk.say("Why do dogs live with people?")
  expect people.starts_with("How the Dog Learned to Live With People -")
  expect talk.say("Where do dogs live?") == "No tale tells yet where the Dog lives."
  expect talk.titles().size == 3
}

test "Africa keeps its capital, and a line in capitals has none" {
  var talk = Talk {}
  africa = talk.say("Why do lions live in Africa?")
  expect not africa.contains("africa") and africa.contains("came to live in Africa.")
  expect talk.say("why do lions live in africa") == africa
  expect talk.say("Where does the lion live?").starts_with("The Lion lives in Africa,")
  expect talk.say("Why do lions live in the zoo?").contains("left its home in Africa,")
  expect talk.say("WHY DO MOLES LIVE IN HOLES?").contains("came to live in holes.")
  expect talk.titles().size == 3
}

test "playing and drinking are understood on their own" {
  var talk = Talk {}
  milk = talk.say("Why do cats drink milk?")
  expect milk.starts_with("How the Cat Learned to Drink Milk -")
  expect talk.say("Why do cats love to drink milk?") == milk
  expect talk.say("Does the cat drink milk?").ends_with(`"How the Cat Learned to Drink Milk".`)
  expect talk.say("Why do pigs play in mud?").starts_with("How the Pig Learned to Play in Mud -")
  expect talk.say("The wug has wings and plays").contains("How the Wug Learned to Play -")
  expect talk.titles().size == 4
}

test "what an animal likes to do is a knack, whether or not the verb is known" {
  var talk = Talk {}
  paint = "How the Wug Learned to Paint -"
  expect talk.say("The wug likes to paint and has wings").contains(paint)
  expect talk.mythology.origin_of(Feature { animal: "wug", stem: "wing" }) is not none
  expect talk.say("The wug loves to paint").starts_with(paint)
  expect talk.say("The wug can paint").starts_with(paint)
  expect talk.say("Why do dogs love to fetch sticks?")
    .starts_with("How the Dog Learned to Fetch Sticks -")
  expect talk.say("Why do rabbits like to eat carrots?")
    .starts_with("How the Rabbit Came to Eat Carrots -")
  _ = talk.say("The zorb wants to paint")
  expect talk.titles().size == 4
}

test "to do something with a thing is one knack" {
  var talk = Talk {}
  balls = talk.say("Why do dogs like to play with balls?")
  expect talk.titles() == ["How the Dog Learned to Play With Balls"]
  expect talk.say("Why do dogs play with balls?") == balls
  expect talk.say("Do dogs play with balls?")
    == `The Dog can play with balls, as you can read in "How the Dog Learned to Play With Balls".`
  for line in [
    "Why do cats play with wool?",
    "Why do cats fight with dogs?",
    "Why does my dog play with me?",
    "Why do birds build nests with twigs?",
  ] {
    _ = talk.say(line)
  }

  expect talk.titles().sorted() == [
    "How the Bird Learned to Build Nests With Twigs",
    "How the Cat Learned to Fight With Dogs",
    "How the Cat Learned to Play With Wool",
    "How the Dog Learned to Play With Balls",
    "How the Dog Learned to Play With Me",
  ]
  expect talk.say("Does the cat have wool?").starts_with("No tale tells yet")
}

test "a part that the teller knows still gets its own tale" {
  talk = after([
    "Why do dogs dig with their paws?",
    "Why do cats play with their tails?",
    "The wug is a monster with horns",
  ])
  gains = talk.mythology.tales.filter_map(tale => tale.event.gained)
  expect talk.titles().size == 5
  expect gains.map(gain => "{gain.animal} {gain.stem}").sorted()
    == ["cat tail", "cat to play", "dog foot", "dog to dig", "wug horn"]
}

test "the wug plays with toys, and is no Wug Play" {
  var talk = after(["Why do cats drink milk?", "Why do pigs play in mud?"])
  toys = talk.say("The wug plays with toys")
  expect toys.starts_with("How the Wug Learned to Play With Toys -")
  expect talk.say("I made up a wug. It likes to play with toys.") == toys
  expect talk.titles().size == 3
}

test "the fish breathes with gills while it has them" (seed: u8) {
  var talk = after(List.filled_by(Int(seed) % 8, n => "The wug has a zorble{n}"))
  breathing = "How the Fish Learned to Breathe With Gills"
  expect talk.say("Why do fish breathe with gills?").starts_with("{breathing} -")
  expect talk.say("Do fish have gills?").starts_with("No tale tells yet")
  _ = talk.say("Why do fish have gills?")
  _ = talk.say("Why do fish have no gills?")
  expect talk.titles().filter(title => title.ends_with("Gills"))
    == ["How the Fish Got Its Gills", breathing, "How the Fish Lost Its Gills"]
  expect talk.say("Why do fish breathe with their gills?").starts_with("{breathing} -")
}

test "to like to be stroked is to like being stroked" {
  var talk = Talk {}
  (stroked, title) =
    (talk.say("Why do dogs love to be stroked?"), "How the Dog Came to Like Being Stroked")
  expect talk.titles() == [title]
  expect talk.say("Why do dogs like being stroked?") == stroked
  expect talk.say("Does the dog like to be stroked?")
    == "The Dog likes being stroked, as you can read in \"{title}\"."
  _ = talk.say("Why don't dogs like to be washed?")
  expect talk.titles().size == 1
}

test "a second place is a second home" {
  var talk = after(["Why do elephants live in Africa and Asia?"])
  expect talk.titles()
    == ["How the Elephant Came to Live in Africa", "How the Elephant Came to Live in Asia"]
  _ = talk.say("Why do tigers live in India, China and Russia?")
  expect talk.titles().filter(title => title.contains("Tiger"))
    == ["India", "China", "Russia"][..].map(place => "How the Tiger Came to Live in {place}")
  camel = talk.say("Why do camels live in Africa and spit?")
  expect camel.contains("How the Camel Came to Live in Africa -")
    and camel.contains("How the Camel Learned to Spit -")
  expect talk.titles().size == 7
}
