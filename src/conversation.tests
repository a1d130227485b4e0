import ./mythology { Event, Tale }
import ./talks { after, features_in, request, titles_in }

fn last_reply(lines: [Text]) -> Text { after(lines).replies[lines.size - 1] }

test "a description brings a tale for each feature" {
  expect titles_in(last_reply(["A wug is pink and has big ears and spots"])).sorted()
    == ["How the Wug Got Its Big Ears", "How the Wug Got Its Spots", "How the Wug Got Pink"]
}

test "a tail is got before it is curled, and is told just once" {
  expect titles_in(last_reply([
    each("the pig has a curly tail", "the pig has a tail that is curly"),
  ])) == ["How the Pig Got Its Tail", "How the Pig Got Its Curly Tail"]
}

test "the book is in mythical order, and not in the order of asking" {
  asked: List<Text> = ["why is the giraffe's neck long", "why does it have a neck"]
  expect titles_in(last_reply([asked[0], asked[1], "book"]))
    == ["1. How the Giraffe Got Its Neck", "2. How the Giraffe Got Its Long Neck"]
  expect last_reply([asked[0], asked[1], "contents"])
    == "1. How the Giraffe Got Its Neck\n2. How the Giraffe Got Its Long Neck"
  expect last_reply(asked)
    .ends_with("(This happened before \"How the Giraffe Got Its Long Neck\".)")
}

test "the opposite of what has been told is refused" {
  reply = last_reply(["the giraffe has a long neck", "why is its neck so short"])
  expect reply.starts_with("But the Giraffe has a long neck!")
  expect titles_in(reply) == ["How the Giraffe Got Its Long Neck"]
}

expect last_reply(["the cow has a round belly", "why is it so thin"]).starts_with("But the Cow has")

test "asking about an animal makes it the subject" {
  expect last_reply(["tell me about wugs"]).starts_with("I have no tales of the Wug yet.")
  expect last_reply(["tell me about wugs", "it is pink", "about the wug"])
    == "1. How the Wug Got Pink"
}

expect request("hello") == :unclear
expect request("Help!") == :help
expect last_reply(["book"]).starts_with("No tales")
expect request("Good night.") == :quit

test "a feature that has been lost still has its origin, and the child is told where it went" {
  reply = last_reply(["the wug has no zorble", "why does it have a zorble"])
  expect titles_in(reply) == ["How the Wug Got Its Zorble"]
  expect reply.replace("\n", " ")
    .ends_with("But it didn't last, as you can read in \"How the Wug Lost Its Zorble\".)")
}

test "a snake that has lost its legs doesn't trample, trip, walk or run" {
  told = after([
    "Why does the snake have no legs?",
    "The snake has green skin, a flat head, a long tail, yellow eyes, scales, a forked tongue and a small nose.",
  ])
  loss = told.mythology.tales.find_where(tale => tale.story.title.ends_with("Snake's Legs"))
    else panic("no tale")
  for tale in told.mythology.tales[loss + 1..] {
    for word in tale.story.paragraphs.join(" ").words() {
      expect word is not "trampled" | "tripped" | "walked" | "ran"
    }
  }

  expect told.origins().filter(origin => origin.starts_with("snake")) == [
    "snake has a flat head",
    "snake has a forked tongue",
    "snake has a long tail",
    "snake has a small nose",
    "snake has a tail",
    "snake has green skin",
    "snake has scales",
    "snake has yellow eyes",
  ]
}

test "one giraffe has one neck" {
  reply = last_reply(["Why do giraffes have long necks?"])
  expect titles_in(reply) == ["How the Giraffe Got Its Long Neck"] and not reply.contains("necks")
}

test "ears stay plural, and so do tails that are counted" {
  expect titles_in(last_reply(["Why do rabbits have long ears?"]))
    == ["How the Rabbit Got Its Long Ears"]
  told = after(["Foxes have nine tails."])
  expect told.origins() == ["fox has nine tails", "fox has tails"]
  expect titles_in(told.replies[0]).last() == "How the Fox Got Its Nine Tails"
}

test "three ways to ask about the giraffe's neck bring one tale" {
  told = after([
    "Why do giraffes have long necks?",
    "Why is a giraffes neck so long",
    "Can you tell me why the giraffe has a long neck?",
  ])
  expect told.origins() == ["giraffe has a long neck"]
  expect told.replies.all(reply => titles_in(reply) == ["How the Giraffe Got Its Long Neck"])
}

test "the words of a question don't become an animal" {
  told = after([
    "Why does the pig have a curly tail and why is it pink?",
    "Why do cows say moo?",
    "Why is the elephant bigger than the mouse?",
  ])
  expect told.origins() == ["cow can moo", "pig has a curly tail", "pig has a tail", "pig is pink"]
  expect titles_in(told.replies[0]).has("How the Pig Got Its Curly Tail")
  expect titles_in(told.replies[0]).has("How the Pig Got Pink")
  expect titles_in(told.replies[1]) == ["How the Cow Learned to Moo"]
  expect told.replies[2] == puzzled and told.mythology.tales.size == 4
}

test "a question is answered as its plain form is" {
  (typed, plain) = each(
    ("Tell me a story about how the zebra got its stripes", "How did the zebra get its stripes?"),
    ("Mummy why does the cow have spots", "Why does the cow have spots?"),
    ("Why do cows say moo?", "Why does the cow moo?"),
    ("Why is a giraffes neck so long", "Why is a giraffe's neck so long?"),
  )
  expect after([typed]) == after([plain])
}

const cow_horns = "Why does the cow have horns?"

test "the wings are the Flibber's" {
  expect after([cow_horns, "This is a flibber. It has wings."]).origins()
    == ["cow has horns", "flibber has wings"]
}

test "an animal is introduced and described on one line" {
  told = after([cow_horns, "I made up an animal called a flibber. It has a long blue tongue."])
  expect titles_in(told.replies[1]).sorted()
    == ["How the Flibber Got Its Blue Tongue", "How the Flibber Got Its Long Tongue"]
  expect told.origins().has("cow has horns") and told.mythology.tales.size == 3
}

test "an animal is introduced, and described on the next line" {
  told = after([cow_horns, "My animal is a snorgle.", "It has wings."])
  expect told.replies[1].starts_with("I have no tales of the Snorgle yet.")
  expect titles_in(told.replies[2]).size == 1 and told.mythology.tales.size == 2
  expect told.origins() == ["cow has horns", "snorgle has wings"]
}

test "after a sentence that isn't understood, it means nobody" {
  told = after([cow_horns, "Wibble wobble.", "It has wings."])
  expect told.replies[1..] == [puzzled, puzzled] and told.mythology.tales.size == 1
}

const introductions: List<Text> = [
  "This is a _",
  "My animal is a _",
  "I made up a _",
  "I invented a _",
  "an animal called a _",
  "I made up an animal called a _",
  "I drew a funny animal called a _",
  "My animal is called a _",
  "Mummy, this is my _",
  "I've invented a _",
  "This is a _ that I made up",
]

const not_understood: List<Text> = [
  "Wibble wobble",
  "Why is the elephant bigger than the mouse",
  "Look at the zebra",
  "I have a yak",
  "It is called a flibber",
  "This is silly",
  "Why does the yak have",
]

type Animal = cow | flibber | snorgle

type Sentence =
  | ask_about(Animal)
  | introduce(Animal, wording: u8)
  | look_up(Animal)
  | mumble(wording: u8)
  | describe_it

data Turn { sentence: Sentence, ends_line: Bool }

// Each sentence has a feature of its own, so it's plain who ended up with which.
test "a feature goes to the animal that was said to have it, or to none" (turns: List<Turn>) {
  var chat = Conversation(), line = "", meant: Text? = none
  var said = List<(Text, Text)>(), heard = List<(Text, Text)>()
  for at, turn in turns {
    line.add(match turn.sentence {
      :ask_about(animal) => "Why does the {animal.name} have a zorb{at}? "
      :introduce(animal, wording) =>
        "{introductions[Int(wording) % introductions.size].replace("_", animal.name)}. "
      :look_up(animal) => "Tell me about the {animal.name}. "
      :mumble(wording) => "{not_understood[Int(wording) % not_understood.size]}. "
      :describe_it => "It has a zorb{at}. "
    })

    match turn.sentence {
      :ask_about(animal) | :introduce(animal, _) | :look_up(animal) => meant = animal.name
      :mumble(_) => meant = none
      :describe_it => {}
    }

    if turn.sentence is :ask_about(_) | :describe_it and meant is some(animal) {
      said.push((animal, "zorb{at}"))
    }

    if turn.ends_line or at == turns.size - 1 {
      if chat.understand(line) is :ask(understood) {
        heard.append(understood.questions.map(asked => (asked.animal, asked.phrase.noun)))
      }

      line.clear()
    }
  }

  expect heard == said
}

test "an introduction with no feature is answered as asking about the animal is" {
  name = each("flibber", "polar bear", "fruit fly")
  expect request(each(introductions).replace("_", name)) == request("about the {name}")
}

test "an introduction can run on into a description" {
  introduction = each(introductions).replace(" that I made up", "").replace("_", "flibber")
  rest = each(
    " and it has wings",
    ", it has wings",
    " with wings",
    ", which has wings",
    " and has wings",
    " why does it have wings",
  )
  expect after([cow_horns, "{introduction}{rest}"]).origins()
    == ["cow has horns", "flibber has wings"]
}

test "it doesn't reach back past an animal that was skipped" {
  line = each("Look at the zebra, it has wings", "I saw a zebra and I wonder why it has wings")
  expect after([cow_horns, line]).replies[1] == puzzled
}

test "zebras and tigers each get their stripes" {
  told = after([
    "Why do zebras and tigers have stripes?",
    "Tell me a story about how the zebra got its stripes",
  ])
  expect told.origins() == ["tiger has stripes", "zebra has stripes"]
  expect titles_in(told.replies[0]).size == 2 and told.mythology.tales.size == 2
  expect titles_in(told.replies[1])
    == titles_in(told.replies[0]).filter(title => title.starts_with("How the Zebra"))
}

test "an animal isn't robbed of what the same line says that it has" (seed: u8) {
  told = after(["Why do wug{seed}s and frogs and gorillas and guinea pigs have tails?"])
  expect told.origins().size == 4 and told.mythology.tales.all(tale => tale.event.lost is none)
}

test "a line that is partly refused gets the same reply when it's asked again" {
  wug = "the wug{each(1..=9)}"
  told = after(["{wug} is tall", "{wug} is small and big", "{wug} is small and big"])
  expect told.replies[1].starts_with("But the Wug") and told.replies[2] == told.replies[1]
}

test "the second of two opposites on one line is refused" {
  told =
    after([each("the wug has two tails and three tails", "the wug has two tails. It has 3 tails")])
  expect told.origins() == ["wug has tails", "wug has two tails"]
  expect told.replies[0].starts_with("But the Wug has two tails!")
}

test "there's no tale of a knack whose parts were never had together, and the child is told so" {
  var mythology = Mythology()
  story = after(["the pig is pink"]).mythology.tales[0].story
  (mouth, teeth) =
    (Feature { animal: "goat", stem: "mouth" }, Feature { animal: "goat", stem: "tooth" })
  for at, event in [Event { lost: mouth }, Event { gained: teeth }] {
    expect mythology.insert(at, Tale { event, story })
  }

  line = each("the goat can chew", "the goat can't chew")
  expect tell(edit mythology, reading.reading_of(line).questions)
    == "By the tales told so far, there was never a time when the Goat could chew."
  expect mythology.tales.size == 2
}

// Later tales put these words into their templates, where an unknown <slot> is a panic.
test "a child's own words are never taken for a slot" {
  told = after(["the <wug> has <big> <zorbles> and no <tail>", "the <wug> is <pink> and can <fly>"])
  expect told.replies
    == after(["the wug has big zorbles and no tail", "the wug is pink and can fly"]).replies
}

test "an animal isn't robbed of what its other features take" {
  (line, loser, wanted) = each(
    ("the frog can wag its tail", "frog", "has a tail"),
    ("the pig can fly", "pig", "has wings"),
    ("the penguin can fly high", "penguin", "can fly"),
    ("the bat has tail feathers", "bat", "has feathers"),
  )
  wugs = List.filled_by(30, n => "The wug{n} {wanted}.").join(" ")
  for told in [after([line, wugs]), after(["{wugs} {line}"])] {
    expect told.mythology.tales.all(tale => tale.event.lost?.animal != loser)
  }
}

expect last_reply(["Why is the cheetah so fast?", "Why is it so slow?"])
  .starts_with("But the Cheetah is fast!")

// These come from what a child is taught, and not from the teller's list.
const opposites = """
  big small, big little, long short, tall short, fat thin, wide narrow, hard soft, curly straight,
  fast slow, quick slow, wet dry, strong weak, hot cold, warm cold, clean dirty, loud quiet,
  noisy quiet, sharp blunt, pointy blunt, rough smooth, bumpy smooth, shiny dull, tame wild,
  brave cowardly, beautiful ugly, pretty ugly
  """

test "no part gets both of two everyday opposites, whichever comes first" {
  for pair in opposites.split(',') {
    looks = pair.words().list()
    for (first, second) in [(looks[0], looks[1]), (looks[1], looks[0])] {
      told = after(["The wug has a {first} nose", "The wug has a {second} nose"])
      expect told.origins() == ["wug has {english.with_article("{first} nose")}"]
      expect told.replies[1].starts_with("But the Wug has")
    }
  }
}

expect after(["The wug has big ears. They are floppy."]).origins()
  == ["wug has big ears", "wug has floppy ears"]

test "after one animal's parts they are the parts, and after several animals they are the animals" {
  joint = each(". ", " and ", ", ", "\n")
  (opening, meaning) = each(
    ("The wug has _", "wug has blue _"),
    ("Why are the wug's _ so long", "wug has blue _"),
    ("The wug is big. It has a tail and long _", "wug has blue _"),
    ("Wugs have _", "wug is blue"),
    ("The zorb and the wug have _", "wug is blue"),
    ("The zorb has _. Wugs are big", "wug is blue"),
    ("The zorb has _. Tell me about wugs. It is big", "wug is blue"),
  )
  for noun in ["ears", "spots", "teeth", "tail feathers", "zorbles"] {
    typed = "{opening.replace("_", noun)}{joint}they are blue"
    expect features_in(typed.lines()).last() == meaning.replace("_", noun)
  }
}

test "after the giraffe's spots, it's giraffes that have long necks" {
  told = after(["Why does the giraffe have spots?", "Why do they have long necks?"])
  expect told.origins() == ["giraffe has a long neck", "giraffe has spots"]
  expect titles_in(told.replies[1]) == ["How the Giraffe Got Its Long Neck"]
}

const cheetah_spots = "Why does the cheetah have spots?"

test "after the cheetah's spots, the child is asked who is so fast" {
  told = after([cheetah_spots, "Why are they so fast?"])
  expect told.origins() == ["cheetah has spots"]
  expect told.replies[1]
    == "Do you mean the Cheetah, or its spots? Ask again, and name the one you mean."
  expect titles_in(last_reply(["The wug has ears. They are floppy."]))
    .has("How the Wug Got Its Floppy Ears")
}

// Each leaves the Wug's parts as the last thing talked about.
const about_parts: List<Text> = [
  "Why does the wug have _",
  "The wug has _",
  "Why are the wug's _ so long",
  "Does the wug have _",
]

test "a question of what they have or do means the same after one animal's parts as without" {
  question = each(
    "why do they have long necks",
    "why don't they have tails",
    "how did they get their curly tails and big ears",
    "why do they have long noses and are so fast",
    "why can't they fly",
    "why do they wag their tails",
  )
  plain = features_in([question.replace("they", "wugs")])
  for opening in about_parts {
    for joint in ["\n", ". ", " and "] {
      typed = "{opening.replace("_", "spots")}{joint}{question}"
      expect (typed, features_in(typed.lines()).last_items(plain.size)) == (typed, plain[..])
    }
  }
}

test "a question of what they are like saves nothing, and can be put again with a name" {
  question = each(
    "Why are they so fast?",
    "Why aren't they blue?",
    "Mummy, why were they big and blue?",
    "How come they're blue?",
    "Tell me why they are blue",
    "How did they get so big?",
    "Are they blue?",
  )
  for opening in about_parts {
    for noun in ["spots", "teeth", "zorbles"] {
      first = opening.replace("_", noun)
      told = after([first, question, question])
      expect told.mythology == after([first]).mythology
      expect told.replies[1..].all(
        reply => reply.starts_with("Do you mean the Wug, or its {noun}?")
      )
      expect after(["{first}. {question}"]).replies == ["{told.replies[0]}\n\n{told.replies[1]}"]
      expect features_in([first, question, "Why is it pink?"]).last() == "wug is pink"
    }
  }
}

test features_in {
  ["The wug has spots", "They have long necks"]                   => ["wug has spots", "wug has a long neck"]
  ["The wug has ears", "They have no fur"]                        => ["wug has ears"]
  ["The wug has ears. They have spots. They are blue"]            => ["wug has ears", "wug has spots", "wug has blue spots"]
  ["Wugs have spots", "Why are they fast?"]                       => ["wug has spots", "wug is fast"]
  ["The wug has a tail", "Why are they fast?"]                    => ["wug has a tail", "wug is fast"]
  ["The wug has spots", "Why are their legs long? They are fast"] => ["wug has spots", "wug has long legs", "wug is fast"]
}

fn won(winner: Str, loser: Str, phrase: Phrase = phrases.part("wings")) -> List<Question> {
  [Question { animal: winner, phrase, loser }]
}

test "a contest that another tale rules out is refused, and that tale is told again" {
  var mythology = Mythology()
  _ = tell(edit mythology, won("wug", "pig"))
  (line, reason) = each(
    (won("wug", "bat"), "But the Wug got its wings another way!"),
    (won("zorb", "pig"), "But the Pig lost its wings another way!"),
    (won("zorb", "pig", phrases.part("wings").described_as("blue")), "But the Pig lost its wings"),
  )
  reply = tell(edit mythology, line)
  expect reply.starts_with(reason) and not reply.contains("never a time")
  expect titles_in(reply) == ["How the Wug Won the Pig's Wings"] and mythology.tales.size == 1
}

test "a part isn't won back" {
  var mythology = Mythology()
  _ = tell(edit mythology, won("wug", "pig"))
  expect tell(edit mythology, won("pig", "wug")).replace("\n", " ")
    == "By the tales told so far, there was never a time when the Pig could win the Wug's wings."
}

test "a look comes after its part is won, however that was" {
  var mythology = Mythology()
  long_neck = phrases.part("neck").described_as("long")
  expect titles_in(tell(edit mythology, won("wug", "swan", long_neck)))
    == ["How the Wug Won the Swan's Neck", "How the Wug Got Its Long Neck"]
  reply = tell(edit mythology, won("wug", "goose", long_neck.described_as("blue")))
  expect reply.starts_with("But the Wug got its neck another way!")
  expect titles_in(reply) == ["How the Wug Won the Swan's Neck", "How the Wug Got Its Blue Neck"]
}

test "a contest goes by the names that the book has" {
  told = after([
    "The hippo has back paws",
    "The bunny won the hippopotamus's back feet",
    "Does the hippo have back paws?",
  ])
  expect told.titles()
    == ["How the Hippo Got Its Back Paws", "How the Rabbit Won the Hippo's Back Feet"]
  expect told.replies[2].starts_with("The Hippo has no back paws any more")
}

test "a contest comes before the line's other tales of its part" (n: u8) {
  other = each("The wug{n} has wings", "The pig has no wings", "The wug{n} has blue wings")
  told = after(["{other}. The wug{n} won the pig's wings"]).mythology.tales
  expect told.filter(tale => tale.story.phrase.look == "").map(tale => tale.story.title)
    == ["How the Wug{n} Won the Pig's Wings"]
}

test "one contest on a line leaves room for the next, though a race takes legs" (n: u8) {
  line = each(
    "The wug{n} got its wings, legs, feet and mouth from the pig",
    "The pig lost its tail, mouth and legs to the fox. The wug{n} won the pig's feet",
  )
  reply = last_reply(["The yak{n} has a zorble and is pink", line])
  expect titles_in(reply).count(title => title.contains(" Won the Pig's ")) == 4
}

test "nobody takes the place of a winner or a loser whose contest was refused" (n: u8) {
  (earlier, line) = each(
    ("The yak won the cow's wings", "The wug{n} won the cow's wings. The wug{n} has wings"),
    ("The wug{n} won the cow's wings", "The wug{n} won the pig's wings. The pig has no wings"),
    ("The wug{n} won the cow's trunk", "The wug{n} won the pig's trunk. The zorb{n} has a trunk"),
    ("The yak won the cow's hump", "The camel won the cow's hump. The zorb{n} has no hump"),
  )
  told = after([earlier, line]).mythology.tales
  expect told.size == 2 and told.count(tale => tale.story.title.contains(" Won ")) == 1
}

test "a part that two animals have lost in different words isn't lost again" {
  told =
    after(["The pig has no back paws. The wug has no back feet", "The wug won the pig's back feet"])
  expect told.mythology.tales.size == 2
}

test "a dozen legs are twelve, and can't be six" {
  told = after(["The wug has a dozen legs", "The wug has 12 legs", "The wug has six legs"])
  expect told.titles() == ["How the Wug Got Its Dozen Legs"]
  expect told.replies[1] == told.replies[0]
  expect told.replies[2]
    == "But the Wug has a dozen legs! What has been told stays true.\n\n{told.replies[0]}"
}
