import /src/conversation
import /src/hearings { heard_in_full }
import /src/mythology { Mythology }
import /src/words/vocabulary { is_among }

test "the ways to ask about one feature" {
  expect heard_in_full(
    each(
      "Why does the giraffe have a long neck?",
      "why do giraffes have such long neck",
      "Why has the giraffe got a very long neck?",
      "How did the giraffe get its long neck?",
      "Why is the giraffe's neck so long?",
      "How did the giraffe's neck get so long?",
      "How come the giraffe has a long neck?",
      "Tell me how the giraffe got her long neck",
      "The giraffe's neck is long.",
      "giraffe: long neck",
      "I have a giraffe with a long neck",
      "The giraffe is long-necked",
    )
  ) == "giraffe has a long neck"
}

expect heard_in_full("How did the cow get round?") == "cow is round"
expect heard_in_full("Why are polar bears white?") == "polar bear is white"
expect heard_in_full("Why is the leopard covered in spots?") == "leopard has spots"
expect heard_in_full("why is the zebra stripy") == "zebra has stripes"

expect heard_in_full("A zebra has black and white stripes")
  == "zebra has black stripes; zebra has white stripes"

expect heard_in_full(
  "A wug is a small bird with twenty one legs, dark blue tail feathers and a zorble"
) == "wug is small; wug has twenty one legs; wug has blue tail feathers; wug has a zorble"

expect heard_in_full("The wug has a wibbly, long nose")
  == "wug has a wibbly nose; wug has a long nose"

expect heard_in_full("The wug has a horn on its nose and is pink") == "wug has a horn; wug is pink"
expect heard_in_full("The wug has a tail that is curly") == "wug has a tail; wug has a curly tail"

expect heard_in_full("The wug has wings. Its ears are big and floppy.")
  == "wug has wings; wug has big ears; wug has floppy ears"

expect heard_in_full("The cow has spots and the pig has a snout")
  == "cow has spots; pig has a snout"

expect heard_in_full("Why does it have horns?", "goat") == "goat has horns"

test "the ways to ask about a missing feature" {
  expect heard_in_full(
    each(
      "Why does the frog have no tail?",
      "Why doesn't the frog have a tail?",
      "why hasn't the frog got a tail",
      "Frogs do not have any tail",
      "How did the frog lose its tail?",
      "a frog without a tail",
    )
  ) == "frog had no tail"
}

expect heard_in_full("The snake has no arms or legs, and a forked tongue")
  == "snake had no arms; snake had no legs; snake has a forked tongue"

expect heard_in_full("The wug is not pink but has spots") == "wug has spots"

test "the ways to ask about a knack" {
  expect heard_in_full(
    each(
      "Why can the fruit bat fly?",
      "Why do fruit bats fly?",
      "How did the fruit bat learn to fly?",
      "The fruit bat can fly",
      "The fruit bat flies",
      "a fruit bat that flies",
    )
  ) == "fruit bat can fly"
}

expect heard_in_full("Why can't the penguin fly?") == "penguin could not fly"
expect heard_in_full("why does the wug yodel") == "wug can yodel"
expect heard_in_full("Why do dogs wag their tails?") == "dog can wag its tail"

expect heard_in_full("The dragon is green, has wings and breathes fire")
  == "dragon is green; dragon has wings; dragon can breathe fire"

expect heard_in_full("The kiwi can't fly or swim but has a beak")
  == "kiwi could not fly; kiwi could not swim; kiwi has a beak"

expect heard_in_full("The fly has big eyes") == "fly has big eyes"
expect heard_in_full("Why does the house fly have wings?") == "house fly has wings"

expect heard_in_full("Why is the giraffe's neck long and its tongue blue?")
  == "giraffe has a long neck; giraffe has a blue tongue"

expect heard_in_full("My monster is called Bob and he has a horn made of gold")
  == "monster has a horn"

expect heard_in_full("The wug has feet as big as boats") == "wug has big feet"

expect heard_in_full("Why is the worm blind and toothless?")
  == "worm could not see; worm had no teeth"

expect heard_in_full("What about the tiger's stripes?") == "tiger has stripes"
expect heard_in_full("A tiny spotted dragon") == "dragon is tiny; dragon has spots"

test "a line that names no animal or no feature asks nothing" {
  expect heard_in_full(
    each("hello", "why does it have horns", "what is your name", "the cow has", "is", "")
  ) == ""
}

test "any line can be read" (line: Text) { _ = reading_of(line).questions }

// Random text seldom has the words that the reader looks for, so this jumbles those.
test "any jumble of its own words is answered, and no name holds a word of the question" (
  picks: List<u8>,
) {
  words = """
    why is does can can't has no not or and , : . the a its their it cow cow's with that long two
    tail legs body fly wag as so covered in to blind spotted long-necked about lost fur -
    how say moo called than cows you me this my animal i invented they mummy please wugs' go
    """.words()
    .list()
  line = picks.map(pick => words[Int(pick) % words.size]).join(" ")
  var mythology = Mythology()
  questions = reading_of(line, ["wug"]).questions
  _ = conversation.tell(edit mythology, questions)
  for word in questions.flat_map(asked => asked.animal.words().list()) {
    expect word is not "why" | "how" | "about" | "say" | "called" | "than"
  }
}

test "a long line of one word takes no more than its share of time" {
  expect heard_in_full("The {"cow's ".repeat(5000)}tail is long") == "cow has a long tail"
  expect heard_in_full("The cow has {"two ".repeat(5000)}legs") == "cow has legs"
  expect heard_in_full("My {"pet ".repeat(5000)}is a big dog") == "dog is big"
  expect heard_in_full("The cow has horns {"getting ".repeat(5000)}").starts_with("cow has")
}

// The parts that an animal has just one of, and the other words for them.
const one_each = """
  head face neck throat back belly tummy stomach bottom bum rump skin nose snout mouth tongue tail
  trunk beak bill mane beard shell hump pouch pocket coat
  """

fn plural_of(noun: Str) -> Text {
  match noun {
    "tooth" => "teeth"
    "foot" => "feet"
    "hoof" => "hooves"
    "belly" | "tummy" | "body" => "{noun.trim_suffix("y")}ies"
    "pouch" | "patch" => "{noun}es"
    else => "{noun}s"
  }
}

fn every_word_for_a_part() -> List<Text> {
  vocabulary.Part.all.flat_map(part => "{part.name} {part.synonyms}".words().map(word => "{word}"))
}

fn nouns_in(line: Str) -> List<Text> {
  Set.of(reading_of(line, ["wug"]).questions.map(asked => asked.phrase.noun)).keys()
}

test "of several animals, each has one of some parts, and the rest stay as typed" {
  (form, start) = each(
    ("Why do foxes have long _?", ""),
    ("Why don't mice have _?", ""),
    ("Why are foxes' _ so long?", ""),
    ("How did foxes get their _?", ""),
    ("Why do sheep have _?", ""),
    ("They have long, blue _.", ""),
    ("Foxes have _ that are long.", ""),
    ("foxes without _", ""),
    ("Why do foxes wag their _?", "wag its "),
  )
  for noun in every_word_for_a_part() {
    told: Text = if is_among(noun, one_each) { noun } else { plural_of(noun) }
    expect nouns_in(form.replace("_", plural_of(noun))) == ["{start}{told}"]
  }
}

test "parts stay as typed if they are counted, or if there is one animal" {
  form = each(
    "Foxes have nine _.",
    "Foxes have two long, blue _.",
    "Foxes have lots of _.",
    "Why are foxes' three _ so long?",
    "Why does the hydra have long _?",
    "Why does the sheep have _?",
    "Foxes are wibbly. It has _.",
  )
  for noun in every_word_for_a_part() {
    expect nouns_in(form.replace("_", plural_of(noun))).last() == plural_of(noun)
  }
}

const plain_questions: List<(Text, Text)> = [
  ("why does the polar bear have a tail", "polar bear has a tail"),
  ("why is the pig pink", "pig is pink"),
  ("how the zebra got its stripes", "zebra has stripes"),
  ("how come frogs don't have tails", "frog had no tail"),
  ("why do guinea pigs say squeak", "guinea pig can squeak"),
  ("why does the dog say woof woof", "dog can woof"),
  ("why can't the cat say moo", "cat could not moo"),
  ("how did the cow learn to say moo", "cow can moo"),
  ("why do ducks go quack", "duck can quack"),
  ("how did the bat learn how to fly", "bat can fly"),
  ("why is a foxs tail so bushy", "fox has a bushy tail"),
  ("why are polar bears noses black", "polar bear has a black nose"),
  ("how did the rabbits long ears get pink", "rabbit has long ears; rabbit has pink ears"),
]

const lead_ups: List<Text> = [
  "",
  "Mummy",
  "Grandpa Joe,",
  "Can you tell me",
  "Mummy can you tell me",
  "I wonder",
  "Do you know",
  "I'd love to know",
  "Tell me a story about",
  "This is a story about",
  "I have a little question:",
  "My big sister is wondering",
  "Please, Dad, could you explain",
  "Tell me a funny story about",
  "Why, oh",
]

test "whatever leads up to why or how is skipped" {
  (question, meaning) = each(plain_questions)
  for lead_up in lead_ups {
    expect heard_in_full("{lead_up} {question}?", "wug") == meaning
  }
}

test "a lead-up leaves the animal that was last talked about" {
  expect heard_in_full("{each(lead_ups[..lead_ups.size - 1])} why is it pink?", "wug")
    == "wug is pink"
}

test "questions that are run together mean what they would apart" {
  joint = each(" and ", ", ", " ", ", but Mummy, ", " and can you tell me ", " do you know ")
  for (first, first_meaning) in plain_questions {
    for (second, second_meaning) in plain_questions {
      expect heard_in_full("{first}{joint}{second}") == "{first_meaning}; {second_meaning}"
    }
  }
}

expect heard_in_full("The cow has spots and I wonder why it has horns")
  == "cow has spots; cow has horns"

expect heard_in_full("The cow has spots, why?") == "cow has spots"
expect heard_in_full("The wug has gills, and why is it pink?") == "wug has gills; wug is pink"
expect heard_in_full("Why do cows always say moo?") == "cow can moo"

test "good manners after a question are skipped too" {
  (question, meaning) = each(plain_questions)
  for ending in [" please", ", Mummy", ", please, Dad", ", do you know", ", I wonder"] {
    expect heard_in_full("{question}{ending}?") == meaning
  }
}

expect heard_in_full("The parrot can say hello") == "parrot can say hello"

test "a sentence whose name would hold a word of the question asks nothing" {
  line = each(
    "Why is the elephant bigger than the mouse?",
    "Why is the elephant's nose longer than the mouse's?",
    "The cow has horns and a dog called Rex has spots",
    "Why do people say cows have spots?",
    "Mummy says cows have spots",
    "Why do parrots say hello?",
    "Tell me a story about a dragon with wings",
    "The cow has spots because it is ill",
    "How big is the elephant?",
    "How many legs has a spider got?",
  )
  expect heard_in_full(line, "wug") == ""
  expect heard_in_full("The pig is pink. {line}") == "pig is pink"
}

expect heard_in_full("Why doesn't an animal called a flibber have wings?") == "flibber had no wings"
expect heard_in_full("An animal called a flibber flies") == "flibber can fly"

expect heard_in_full("This is a big, hairy flibber. It is pink")
  == "flibber is big; flibber has fur; flibber is pink"

expect heard_in_full("The wug is a bird. It has wings") == "wug has wings"
expect heard_in_full("It is not pink. Yes, it has wings", "wug") == "wug has wings"

// `_` is the list, and `@` is the list as an owner.
const about_several: List<(Text, Text)> = [
  ("Why do _ have long tails?", "has a long tail"),
  ("Why don't _ have wings?", "had no wings"),
  ("Why are _ so slow?", "is slow"),
  ("Why are _ pink?", "is pink"),
  ("Why are _ covered in spots?", "has spots"),
  ("Why are @ necks so long?", "has a long neck"),
  ("Why can _ fly?", "can fly"),
  ("Why do _ say moo?", "can moo"),
  ("How did _ get their horns?", "has horns"),
  ("Mummy, _ both have manes", "has a mane"),
  ("_ swim", "can swim"),
  ("_ fly", "can fly"),
]

test "each animal in a list gets the feature, and it then means the last" {
  (form, meaning) = each(about_several)
  for (list, owners, names) in [
    ("zebras and tigers", "zebras' and tigers'", "zebra,tiger"),
    ("wugs, monkeys, and mice", "wugs', monkeys', and mice's", "wug,monkey,mouse"),
    ("polar bears & sheep", "polar bears' & sheep's", "polar bear,sheep"),
    ("mummy bears and cubs", "mummy bears' and cubs'", "mummy bear,cub"),
    ("the monkey and the wug", "the monkey's and the wug's", "monkey,wug"),
    (
      "the guinea pig, the zorb and the fox",
      "the guinea pig's, the zorb's and the fox's",
      "guinea pig,zorb,fox",
    ),
  ] {
    animals = names.split(',').list()
    meant = animals.map(animal => "{animal} {meaning}").join("; ")
    line = form.replace("_", list).replace("@", owners)
    expect heard_in_full(line) == meant
    expect heard_in_full("{line}. It has a beak")
      == "{meant}; {animals[animals.size - 1]} has a beak"
  }
}

test heard_in_full {
  "Zebras and tigers have stripes. They are big", none   => "zebra has stripes; tiger has stripes; zebra is big; tiger is big"
  "Zebras and tigers have stripes and it is big", none   => "zebra has stripes; tiger has stripes; tiger is big"
  "Cows have spots and zebras and wugs have tails", none => "cow has spots; zebra has a tail; wug has a tail"
  "Fish have fins and gills and birds have wings", none  => "fish has fins; fish has gills; bird has wings"
  "Why is the cow round and the pig pink?", none         => "cow is round; pig is pink"
  "Why are zebras black and white?", none                => "zebra is black; zebra is white"
  "Why are sloths slow and sleepy?", none                => "sloth is slow; sloth is sleepy"
  "Why do dogs bark and bite?", none                     => "dog can bark; dog can bite"
  "Neither snakes nor worms have legs", none             => "snake had no legs; worm had no legs"
  "Well, zebras and tigers have stripes", none           => "zebra has stripes; tiger has stripes"
  "The other day, the cow had spots", none               => "cow has spots"
  "The cow yodels and the pig has a tail", none          => "pig has a tail"
  "I like cows and pigs have tails", none                => "pig has a tail"
  "A scary and hairy monster has wings", none            => "hairy monster has wings"
  "A cat and a dog with spots", none                     => "dog has spots"
  "Its ears and tail are long", "wug"                    => ""
}

expect heard_in_full("Why is the cow round and the flibber pink?")
  == "cow is round; flibber is pink"

expect heard_in_full("The wug has fins and the gills. It is pink")
  == "wug has fins; wug has gills; wug is pink"

test "an animal that is only mentioned gets no feature" {
  line = each(
    "The wug chases cats and dogs. It is pink",
    "The wug eats worms and ants with its tongue",
    "The wug has stripes but horses don't. It is pink",
  )
  expect Set.of(reading_of(line).questions.map(asked => asked.animal)).keys() == ["wug"]
}

test "what an animal is said to lack isn't given to it" {
  (line, meaning) = each(
    ("it doesnt have wings", "wug had no wings"),
    ("Why dont frogs have tails", "frog had no tail"),
    ("Why is the frog's tail missing?", "frog had no tail"),
    ("Why won't the penguin fly?", "penguin could not fly"),
    (
      "The worm has no legs, arms or wings",
      "worm had no legs; worm had no arms; worm had no wings",
    ),
  )
  expect heard_in_full(line, "wug") == meaning
}

// Keyboards give any of these, and children often leave it out.
const apostrophes: List<Text> = ["'", "’", "‘", "ʼ", "`", "´", ""]

test "each way to deny a part, with any apostrophe or none, says that it's missing" {
  line = each(
    "Why doesn't the tree frog have a tail?",
    "Why don't tree frogs have tails any more?",
    "Why hasn't the tree frog got a tail anymore?",
    "Tree frogs haven't got tails",
    "The tree frog didn't get a tail",
    "The tree frog ain't got a tail",
    "The tree frog shouldn't have a tail",
    "Why does the tree frog no longer have a tail?",
    "Why does the tree frog lack a tail?",
    "The tree frog loses its tail",
    "Why is the tree frog missing a tail?",
    "Tree frogs are missing their tails",
    "Why is the tree frog's tail gone?",
    "The tree frog's tail is missing",
    "The tree frog has a missing tail",
  )
  for mark in apostrophes {
    expect heard_in_full(line.replace("'", mark)) == "tree frog had no tail"
  }
}

test "each way to deny a knack, with any apostrophe or none, says that it's missing" {
  line = each(
    "The king penguin can't fly",
    "The king penguin couldn't fly",
    "Why wouldn't the king penguin fly?",
    "King penguins won't fly",
    "Why isn't the king penguin able to fly?",
    "King penguins aren't able to fly any longer",
    "Why is the king penguin unable to fly?",
    "The king penguin can no longer fly",
  )
  for mark in apostrophes {
    expect heard_in_full(line.replace("'", mark)) == "king penguin could not fly"
  }
}

test "a denial reaches to the end of its list, and no further" {
  (opening, items, last_joint, lack) = each(
    ("has no", "legs arms wings fins", each(" or ", ", or ", " nor "), "had no"),
    ("doesn't have", "legs arms wings fins", each(" or ", " and "), "had no"),
    ("can't", "fly swim run dig", each(" or ", ", or ", " and "), "could not"),
  )
  (ending, more) = each(
    ("", ""),
    (" but has spots", "; wug has spots"),
    (", and it is pink", "; wug is pink"),
    (" and has spots, horns and claws", "; wug has spots; wug has horns; wug has claws"),
    (" and sings", "; wug can sing"),
  )
  all = items.words().list()
  for last in 1..all.size {
    expect heard_in_full(
      "The wug {opening} {all[..last].join(", ")}{last_joint}{all[last]}{ending}"
    ) == all[..=last].map(item => "wug {lack} {item}").join("; ") + more
  }
}

test heard_in_full {
  "The wug has no legs, big eyes and wings", none        => "wug had no legs; wug has big eyes; wug has wings"
  "The wug doesn't have legs, only fins", none           => "wug had no legs; wug has fins"
  "The wug doesn't have legs, only fins and wings", none => "wug had no legs; wug has fins; wug has wings"
  "The wug has wings but not legs, and a beak", none     => "wug has wings; wug had no legs; wug has a beak"
  "The wug is not pink but blue", none                   => "wug is blue"
  "The lost dog has spots", none                         => "lost dog has spots"
}

test "a part, or a word of grammar, doesn't become an animal" {
  (line, meaning) = each(
    ("The wug has wings so it can fly", "wug has wings; wug can fly"),
    ("The cow with spots has horns", "cow has spots; cow has horns"),
    ("The wug has a tail. The tail is long", "wug has a tail; wug has a long tail"),
    ("it's neck is so long", "wug has a long neck"),
    ("They've got wings", "wug has wings"),
    ("Why do most birds have wings?", "bird has wings"),
    ("Why is the neck of the giraffe so long?", "giraffe has a long neck"),
    ("Why does the T. rex have tiny arms?", "t rex has tiny arms"),
  )
  expect heard_in_full(line, "wug") == meaning
}

test "a part that comes before a verb is still the animal's part" {
  (form, meaning) = each(
    ("The wug has _ so it can swim", "wug has _; wug can swim"),
    ("The wug has _ it can swim", "wug has _; wug can swim"),
    ("The wug has _ while the pig is pink", "wug has _; pig is pink"),
    ("The wug with _ can swim", "wug has _; wug can swim"),
    ("Why does the wug with _ have a zorble?", "wug has _; wug has a zorble"),
    ("A wug that has no _ is pink", "wug had no _; wug is pink"),
    ("The wug has _ and the _ are long", "wug has _; wug has long _"),
    ("Why are the _ so long?", "yak has long _"),
    ("The long _", "yak has long _"),
    ("The wug with a zorble and _ is pink", "wug has a zorble; wug has _; wug is pink"),
    ("The wug has a zorble and _ so it flies", "wug has a zorble; wug has _; wug can fly"),
    ("It's _ are long", "yak has long _"),
    ("Why are it's _ long?", "yak has long _"),
    ("Why are the _ of the polar bear so long?", "polar bear has long _"),
    ("Why are a walrus _ so long?", "walrus has long _"),
    ("My friend's dog has _", "dog has _"),
    ("The witch's cat's _ are long", "cat has long _"),
    ("The wug has _ the pig has spots", ""),
    ("The wug has _ if it is happy", ""),
  )
  for noun in every_word_for_a_part() {
    many = plural_of(noun)
    expect heard_in_full(form.replace("_", many), "yak") == meaning.replace("_", many)
  }
}

// English has few such words, and this list is kept apart from the reader's.
const words_of_grammar = """
  actually after again almost already also although always any around at before both by each
  either even ever every exactly for from if in into just maybe might most mostly must nearly
  now often oh ok okay on only over perhaps probably really shall should since sometimes still
  though to today under unless until usually well when whenever where whether while will would yes
  yesterday yet
  """

test "no word of grammar is ever part of a name" {
  form = each(
    "_ the wug has wings",
    "_ wugs have wings",
    "The wug _ has wings",
    "Why _ does the wug have wings?",
    "Why does the wug _ have wings?",
    "Why is the wug _ pink?",
    "The wug has wings _ it is pink",
    "This is a wug _",
  )
  for word in words_of_grammar.words() {
    line = form.replace("_", word)
    expect (line, reading_of(line).animals.filter(name => name != "wug")) == (line, [])
    expect (line, reading_of(line).questions.filter(asked => asked.animal != "wug")) == (line, [])
  }
}

test "a short form means what its long form does" {
  (short, long) = each(
    ("He's got wings", "He has wings"),
    ("She's pink", "She is pink"),
    ("They're big", "They are big"),
    ("They've got wings", "They have wings"),
    ("Why's the cow round?", "Why is the cow round?"),
    ("How'd the cow get round?", "How did the cow get round?"),
    ("How did the frog lose it's tail?", "How did the frog lose its tail?"),
  )
  for mark in apostrophes {
    expect heard_in_full(short.replace("'", mark), "wug") == heard_in_full(long, "wug")
  }

  expect heard_in_full(long, "wug") != ""
}

test heard_in_full {
  "Why on earth does the cow still have spots?", none    => "cow has spots"
  "Why does the cow have to have spots?", none           => "cow has spots"
  "Why does the giraffe need to have a long neck?", none => "giraffe has a long neck"
  "The wug used to have a tail", none                    => "wug has a tail"
  "Why does every zebra have stripes?", none             => "zebra has stripes"
  "At night, the owl has big eyes", none                 => "owl has big eyes"
  "Wug: its neck is long", none                          => "wug has a long neck"
  "Why is the giraffe the tallest animal?", none         => ""
  "The cow in the field has spots", none                 => ""
  "Why does the giraffe need a long neck?", none         => ""
  "Why do the giraffes need long necks?", none           => ""
  "Why are bears front legs short?", none                => "bear has front legs; bear has short legs"
  "The tail is long", none                               => ""
  "Spike has wings", none                                => "spike has wings"
  "The big foot has fur", none                           => "big foot has fur"
  "The bird of paradise has a tail", none                => "bird paradise has a tail"
}

test "what is said of a second animal, or of one part, isn't said of the first animal" {
  (line, meaning) = each(
    (
      "Why is the giraffe's neck so long and the pig's tail so curly?",
      "giraffe has a long neck; pig has a curly tail",
    ),
    ("Why do zebras have stripes and leopards spots?", "zebra has stripes; leopard has spots"),
    ("Why does the cow have horns but not the horse?", "cow has horns"),
    ("Why do zebras as well as tigers have stripes?", "zebra has stripes; tiger has stripes"),
    ("Why does the rat have a tail with no fur?", "rat has a tail"),
  )
  expect heard_in_full(line) == meaning
}

// In each of these, `_` is a second animal, of which something else is said.
const second_animals: List<(Text, Text, Text)> = [
  ("Why is the wug's neck long and the _'s tail so curly?", "has a long neck", "has a curly tail"),
  ("Why is the wug pink but the _'s ears big and blue?", "is pink", "has big ears,has blue ears"),
  ("Why are wugs' necks long and _s' tails curly?", "has a long neck", "has a curly tail"),
  (
    "How did the wug's neck get long and the _'s tail curly?",
    "has a long neck",
    "has a curly tail",
  ),
  ("Why do wugs as well as _s have spots?", "has spots", "has spots"),
]

test "each of two animals keeps its own features" {
  (form, first, second) = each(second_animals)
  other = each("pig", "zorb", "polar bear")
  expect heard_in_full(form.replace("_", other))
    == "wug {first}; " + second.split(',').map(meaning => "{other} {meaning}").join("; ")
}

test "an animal that is only compared with another changes nothing about it" {
  (opening, meaning) = each(
    ("The wug has horns", "wug has horns"),
    ("The wug has no horns", "wug had no horns"),
    ("The wug is pink", "wug is pink"),
    ("The wug can swim", "wug can swim"),
  )
  ending = each(
    " but not the _",
    " but the _ doesn't",
    " and the _ does too",
    ", but _s don't",
    " and so does the _",
    " and so do _s",
    " and so is the _",
    " and so has the _",
    " and so can the _",
    " and neither does the _",
    ", nor does the _",
  )
  for other in ["horse", "zorb", "polar bear"] {
    expect heard_in_full("{opening}{ending.replace("_", other)}. It has a beak") == meaning
  }
}

test "what one part lacks, the animal doesn't" {
  (form, meaning) = each(
    ("The wug has a tail with no _", "wug has a tail"),
    ("The wug has a tail without any _", "wug has a tail"),
    ("The wug has a tail that has no _", "wug has a tail"),
    ("Why does the wug's tail have no _?", ""),
    ("The wug has a tail with no _ or zorbles, and no wings", "wug has a tail; wug had no wings"),
    ("The wug has a tail and no _", "wug has a tail; wug had no _"),
    ("The wug has a tail and is without _", "wug has a tail; wug had no _"),
    ("The wug is a bird with no _", "wug had no _"),
    ("A wug with a tail and without _", "wug has a tail; wug had no _"),
  )
  for noun in ["fur", "spots", "feathers", "zibs"] {
    expect heard_in_full(form.replace("_", noun)) == meaning.replace("_", noun)
  }
}

test heard_in_full {
  "The wug has wings and so can fly", none     => "wug has wings; wug can fly"
  "The wug has wings and so is big", none      => "wug has wings; wug is big"
  "The wug has wings but not a zorble", none   => "wug has wings; wug had no zorble"
  "The wug has wings but not the legs", none   => "wug has wings; wug had no legs"
  "The wug has wings but doesn't fly", none    => "wug has wings; wug could not fly"
  "The wug has wings and a fish's tail", none  => "wug has wings; wug has a fish's tail"
  "The wug has wings and the lions mane", none => "wug has wings; wug has a lions mane"
  "The wug can swim as well", none             => "wug can swim"
}

test "a number means what the child meant by it" {
  (line, meaning) = each(
    ("Why does the millipede have 1,000 legs?", "millipede has 1000 legs"),
    ("The wug has 3 million spots", "wug has 3 million spots"),
    ("The wug has two pairs of wings", "wug has wings"),
    ("The wug is 6 feet tall", ""),
  )
  expect heard_in_full(line) == meaning
}

// Writes a number out as a child is taught to, without the reader's help.
fn in_words(n: Int) -> Text {
  small = """
    zero one two three four five six seven eight nine ten eleven twelve thirteen fourteen fifteen
    sixteen seventeen eighteen nineteen
    """.words()
    .list()
  tens = "twenty thirty forty fifty sixty seventy eighty ninety".words().list()
  for (size, name) in [(1_000_000, "million"), (1_000, "thousand"), (100, "hundred")] {
    if n < size { continue }
    start = "{in_words(n / size)} {name}"
    rest = n % size
    return if rest == 0 {
      start
    } else {
      "{start} {if rest < 100 { "and " } else { "" }}{in_words(rest)}"
    }
  }

  if n < 20 { return small[n] }
  if n % 10 == 0 { tens[n / 10 - 2] } else { "{tens[n / 10 - 2]}-{small[n % 10]}" }
}

fn looks_in(line: Str) -> List<Text> { reading_of(line).questions.map(asked => asked.phrase.look) }

type Group = Int where 0 <= it <= 999

test "a count is the same in digits, in words, and in both" (
  millions: Group,
  thousands: Group,
  units: Group,
) {
  n = millions * 1_000_000 + thousands * 1_000 + units
  if n == 0 { return }
  mixed = [(millions, " million"), (thousands, " thousand"), (units, "")][..]
    .filter_map(((count, name)) => if count > 0 { "{count}{name}" } else { none })
    .join(" ")
  for count in ["{n}", n.with_commas(), in_words(n), mixed] {
    expect (count, looks_in("The wug has {count} legs")) == (count, ["{n}"])
  }
}

test "a number that isn't a count of the part gives it none" {
  amount = each(
    "two or three",
    "3 or 4",
    "two pairs of",
    "three rows of",
    "2 sets of",
    "hundreds of",
    "millions of",
    "a couple of",
  )
  expect looks_in("The wug has {amount} legs") == [""]
}

test "a measure isn't a feature" {
  measure = "{each("6", "twenty two")} {each("feet", "foot", "metres", "inches", "cm")}"
  expect heard_in_full("The wug is {measure} {each("tall", "long", "wide")} and has wings")
    == "wug has wings"
  expect heard_in_full("The wug has a {measure} long neck") == "wug has a neck"
}

test heard_in_full {
  "The wug is three years old and pink", none => "wug is pink"
  "The wug has 6 feet", none                  => "wug has 6 feet"
  "The wug has 2 horns,100 legs", none        => "wug has 2 horns; wug has 100 legs"
  "The wug has two dozen eyes", none          => "wug has two dozen eyes"
}

test "a noun doesn't become a look or a knack" {
  (line, meaning) = each(
    ("The wug eats grass and leaves", "wug eats grass; wug eats leaves"),
    ("Wugs are small birds", "wug is small"),
    ("The wug is like a cat", ""),
    ("The wug has the head of a lion", "wug has a head"),
    ("Why is the cow eating grass?", ""),
    ("The cow's round", "cow is round"),
  )
  expect heard_in_full(line) == meaning
}

test "what an animal is, is like, or eats, is no part, look or knack of its own" {
  (form, meaning) = each(
    ("Wugs are _s", ""),
    ("Wugs are small _s", "wug is small"),
    ("The wug is my _", ""),
    ("The wug is the pink _", "wug is pink"),
    ("The wug is like a _", ""),
    ("The wug is from _ land", ""),
    ("The wug is the size of a _", ""),
    ("The wug is half _ and half _", ""),
    ("The wug is a mix of a _ and a _", ""),
    ("The wug is a small kind of _", "wug is small"),
    ("The wug is eating a _", ""),
    ("Why is the wug chasing _s?", ""),
    ("The wug has the long neck of a _", "wug has a long neck"),
    ("The wug eats grass and _s", "wug eats grass; wug eats _s"),
    ("The wug can eat grass, _ and hay", "wug eats grass; wug eats _; wug eats hay"),
    ("The wug builds nests and _s", "wug can build nests"),
  )
  for noun in ["cat", "zorb", "apple"] {
    expect heard_in_full(form.replace("_", noun)) == meaning.replace("_", noun)
  }
}

test heard_in_full {
  "The wug eats grass and swims", none              => "wug eats grass; wug can swim"
  "The wug builds nests and dams and can fly", none => "wug can build nests; wug can fly"
  "The wug can swim and yodel", none                => "wug can swim; wug can yodel"
  "The wug can run fast and yodel", none            => "wug can run fast; wug can yodel"
  "The wug can eat grass and can yodel", none       => "wug eats grass; wug can yodel"
  "Why is the giant flying fish blue?", none        => "giant flying fish is blue"
  "Why is the african hunting dog spotty?", none    => "african hunting dog has spots"
  "Why is the owl's hearing so good?", none         => "owl has a good hearing"
  "The wug is glowing", none                        => "wug is glowing"
  "The wug is enormous and famous", none            => "wug is enormous; wug is famous"
  "The wug is as big as a house", none              => "wug is big"
  "The wug is a nocturnal bird", none               => "wug is nocturnal"
  "The wug is covered in spots", none               => "wug has spots"
  "The wug's pink and round", none                  => "wug is pink; wug is round"
}

test "a stray word doesn't become a feature" {
  (line, meaning) = each(
    ("The wug has wings it flaps", "wug has wings"),
    ("The wug has wings that flap", "wug has wings"),
    ("The wug has a horn it uses to dig", "wug has a horn"),
    ("The wug has a coat of thick fur", "wug has thick fur"),
    ("Why is the elephant such a big animal?", "elephant is big"),
  )
  expect heard_in_full(line) == meaning
}

test "what a part does, or is used for, adds nothing to it" {
  aside = each(
    "it flaps",
    "it wags",
    "he waggles about",
    "that flap",
    "that glow",
    "which wiggle and jiggle",
    "that don't work",
    "that look like carrots",
    "that it uses to dig",
    "it uses to dig and climb",
    "it uses to get food",
    "that are used to dig",
    "which are used for digging",
    "and it flaps them",
    "and they flap",
    "so it zooms",
    "I love",
  )
  for (rest, more) in [
    ("", ""),
    (" and a curly tail", "; wug has a curly tail"),
    (", big zibs and no legs", "; wug has big zibs; wug had no legs"),
    (" and can swim", "; wug can swim"),
    (" and is pink", "; wug is pink"),
    (" and it is pink", "; wug is pink"),
  ] {
    for noun in ["wings", "horns", "ears", "zorbles"] {
      line = "The wug has {noun} {aside}{rest}"
      expect (line, heard_in_full(line)) == (line, "wug has {noun}{more}")
    }
  }
}

test "what a part comes in, or is made of, is no part of its name" {
  (said, meaning) = each(
    ("a coat of _", "has _"),
    ("a coat of blue _", "has blue _"),
    ("a thick coat of _", "has thick _"),
    ("a layer of _", "has _"),
    ("a row of _", "has _"),
    ("a mane of golden _", "has a mane"),
    ("a long tail of _", "has a long tail"),
    ("a tail made of _", "has a tail"),
  )
  for noun in ["fur", "hair", "wool", "feathers", "scales"] {
    expect heard_in_full("The wug has {said.replace("_", noun)}")
      == "wug {meaning.replace("_", noun)}"
  }
}

test "what an animal is stays out of its looks, whatever comes before the article" {
  form = each(
    "Why is the wug such a big _?",
    "Why is the wug quite such a big _?",
    "The wug is really a big _",
    "The wug is also a very big _",
    "The wug is still the big _",
    "Why are wugs such big _s?",
  )
  for noun in ["animal", "creature", "zorb", "cat"] {
    expect heard_in_full(form.replace("_", noun)) == "wug is big"
  }
}

test heard_in_full {
  "The wug has wings that flap and are blue", none      => "wug has wings; wug has blue wings"
  "The wug has a tail that's wibbly", none              => "wug has a tail; wug has a wibbly tail"
  "The wug has wings it flies", none                    => "wug has wings; wug can fly"
  "The wug has wings and it chases cats", none          => "wug has wings; wug chases cats"
  "The wug is pink and it yodels", none                 => "wug is pink"
  "The wug is a bird that sings", none                  => "wug can sing"
  "The wug is a bird that yodels", none                 => ""
  "Wugs can swim and they yodel", none                  => "wug can swim; wug can yodel"
  "The wug has a horn it can use for digging", none     => "wug has a horn"
  "The wug has wings that flap and breathes fire", none => "wug has wings; wug can breathe fire"
  "The wug has wings so that it flies", none            => "wug has wings; wug can fly"
  "How did the wug become such a big animal?", none     => "wug is big"
  "The wug has a stuffed animal", none                  => "wug has a stuffed animal"
  "The wug can use tools", none                         => "wug can use tools"
}

test "what several animals have one each of is read just as it is of one animal" {
  (of_several, of_one) = each(
    ("Why do snakes have @ _?", "Why does the snake have a @ _?"),
    ("Why are snakes' _ so @?", "Why is the snake's _ so @?"),
    ("How did they get their @ _?", "How did it get its @ _?"),
    ("Do snakes have @ _?", "Does the snake have a @ _?"),
    ("Snakes have wings and @ _", "The snake has wings and a @ _"),
    ("Snakes can shake their @ _", "The snake can shake its @ _"),
  )
  for one in (one_each + " body").words() {
    for look in ["long", "round", "thick", "spotty"] {
      many = reading_of(of_several.replace("_", plural_of(one)).replace("@", look), ["snake"])
      single = reading_of(of_one.replace("_", one).replace("@", look), ["snake"])
      expect (many.questions, many.yes_or_no) == (single.questions, single.yes_or_no)
      expect not (single.questions + single.yes_or_no).is_empty()
    }
  }
}

expect heard_in_full("Wugs have two bodies") == "wug has two bodies"

test "a sentence is read the same way with an animal's other name in it" {
  form = each(
    "Why is the cow round and the _ pink?",
    "Why is the _ ears so long?",
    "Why are the wug, the _ and the zorb so big?",
    "The wug has wings and the _ has spots",
    "The wug has horns but not the _",
    "The wug is a big _",
    "My friend's _ has spots",
  )
  for name in [
    "bunny", "doggy", "kitty", "piggy", "pussycat", "ladybug", "polar-bear", "bunny rabbit",
  ] {
    expect heard_in_full(form.replace("_", name))
      == heard_in_full(form.replace("_", "rabbit")).replace("rabbit", name)
  }
}

test "a name that ends in a verb is still all of the name" {
  name = each("fruit fly", "house fly", "wug fly")
  for form in ["Can the _ swim?", "Why can't the _ sing?", "Why does the _ eat jam?"] {
    heard_of = reading_of(form.replace("_", name))
    expect (heard_of.questions + heard_of.yes_or_no).map(asked => asked.animal) == [name]
  }
}

expect heard_in_full("Why can the wug fly high?") == "wug can fly high"
