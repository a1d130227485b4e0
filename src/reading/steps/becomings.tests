import /src/hearings
import /src/reading/reading
import /src/talks { after, titles_in }
import /src/telling/teller { Question }

// What the line calls for, asks after and leaves in doubt, once the Yak's spots have been told of.
fn meaning(line: Str) -> (List<Question>, List<Question>, List<Question>) {
  heard = reading.reading_of("The yak has spots. {line}")
  (heard.questions[1..], heard.yes_or_no, heard.doubts)
}

fn called_for(line: Str) -> Text {
  meaning(line).0.map(asked => hearings.in_full(asked)).join("; ")
}

// These come from how children talk, and not from the teller's lists.
const looks = """
  fast slow strong weak wise brave wet dry hot cold clever shy fierce gentle lazy sleepy loud quiet
  old cute cross rich tall round pink spotty blind famous fearless quicker zorp
  """

const subjects: List<(Text, Text)> = [
  ("the cheetah", "is"),
  ("the polar bear", "is"),
  ("it", "is"),
  ("they", "are"),
  ("wugs and zorbs", "are"),
  ("the dog's nose", "is"),
  ("its zorble", "is"),
  ("foxes' tails", "are"),
]

test "however a child asks how something came to look so, it means what \"why is\" does" {
  (subject, be) = each(subjects)
  form = each(
    "How did @ get so _?",
    "How did @ get _?",
    "How did @ ever get very _?",
    "How did @ become _?",
    "How did @ get to be _?",
    "How did @ come to be so _?",
    "Why did @ grow so _?",
    "How come @ got so _?",
    "Why has @ got so _?",
    "Tell me how @ became _",
  )
  for look in looks.words() {
    for said in ["{look}", "{look} and tough", "big, {look} and bold"] {
      line = form.replace("@", subject).replace("_", said)
      expect (line, meaning(line)) == (line, meaning("Why {be} {subject} so {said}?"))
      expect meaning(line) != ([], [], [])
    }
  }
}

test "\"how did it get so\" and \"why is it so\" mean the same, whatever follows" (
  picks: List<u8>,
) {
  words = """
    fast wet zorp big blue dark spotty blind very and but , not no a the its it tail wings zorbles
    cow with that has is can fly as than in on like two eating of super bit down everywhere my pet
    afraid likes
    """.words()
    .list()
  rest = picks.first_items(8).map(pick => words[Int(pick) % words.size]).join(" ")
  expect (rest, meaning("How did it get so {rest}?")) == (rest, meaning("Why is it so {rest}?"))
}

expect meaning("How did it get so eating fast with fast?")
  == meaning("Why is it so eating fast with fast?")

test "\"become\" brings nothing that \"why is\" doesn't" {
  said = each("bigger than the mouse", "a butterfly", "the tallest animal", "dark blue", "a zorb")
  for verb in ["become", "get to be"] {
    expect meaning("How did the wug {verb} {said}?") == meaning("Why is the wug {said}?")
  }

  expect called_for("Why is the wug {said}?")
    == if said == "dark blue" { "wug is blue" } else { "" }
}

test "asking whether something became so is asking whether it is" {
  for opening in ["", "The cow has horns and "] {
    for verb in ["get", "get so", "become", "get to be", "turn"] {
      expect meaning("{opening}did the pig {verb} brave?") == meaning("{opening}is the pig brave?")
    }
  }
}

test "what is plainly a part is still got" {
  (said, parts) = each(
    ("zorbles", "wug has zorbles"),
    ("wool", "wug has wool"),
    ("blubber", "wug has blubber"),
    ("a zorble", "wug has a zorble"),
    ("its plumage", "wug has a plumage"),
    ("thick plumage", "wug has a thick plumage"),
    ("bright plumage", "wug has a plumage"),
    ("lots of plumage", "wug has a plumage"),
    ("plumage on its head", "wug has a plumage"),
    ("no plumage", "wug had no plumage"),
    ("so many zorbles", "wug has zorbles"),
    ("such big zorbles", "wug has big zorbles"),
    ("black and white zorbles", "wug has black zorbles; wug has white zorbles"),
    ("plumage and wings", "wug has a plumage; wug has wings"),
    ("a wet nose", "wug has a wet nose"),
  )
  expect called_for("How did the wug get {said}?") == parts
}

test "to have got something is to have it, whatever the word" {
  line = each(
    "The wug has got fluff",
    "The wug's got fluff",
    "Wugs have also got fluff",
    "Why has the wug got fluff?",
    "Why's the wug got fluff?",
    "How did the wug grow fluff?",
  )
  expect called_for(line) == "wug has a fluff"
}

test called_for {
  "How did the wug get fluff?"                     => "wug is fluff"
  "How did the wug get all wet?"                   => "wug is wet"
  "How did the lion grow strong?"                  => "lion is strong"
  "How did the lion get brave and learn to roar?"  => "lion is brave; lion can roar"
  "How did the lion get brave and the mouse tiny?" => "lion is brave; mouse is tiny"
  "How did the dog's nose get wet in the rain?"    => "dog has a wet nose"
  "How did the dog's nose get icy cold?"           => "dog has an icy nose; dog has a cold nose"
  "How did the dog get its nose wet?"              => "dog has a wet nose"
  "The lion is getting brave"                      => "lion is brave"
  "The cheetah's fast"                             => "cheetah is fast"
  "Why do they have big, floppy ears?"             => "yak has big ears; yak has floppy ears"
}

test "the two mean the same where words run on after them" {
  rest = each(
    "it fast",
    "fast fast can",
    "big get blue",
    "few",
    "fly down",
    "big, down wings",
    "they its very down",
  )
  expect meaning("How did it get so {rest}?") == meaning("Why is it so {rest}?")
}

expect called_for("Why is the deep sea fish so fast?")
  == called_for("How did the deep sea fish get so fast?")

test "they mean the same with a \"like\" or a fear in them" {
  rest = each(
    "and like tail",
    "afraid of wet has",
    "and likes two and tail",
    "fast and like lightning",
    "afraid of dogs and small",
    "scared of dogs and teeth",
  )
  expect (rest, meaning("How did it get so {rest}?")) == (rest, meaning("Why is it so {rest}?"))
}

test "each way to ask how the cheetah got fast brings the one tale" {
  told = after([
    "Why is the cheetah fast?",
    "How did the cheetah get so fast?",
    "How did it get fast?",
    "How did the cheetah become so fast?",
    "How did the cheetah get to be so fast?",
  ])
  for reply in told.replies { expect titles_in(reply) == ["How the Cheetah Got Fast"] }
  expect told.mythology.tales.size == 1
}

test "a nose gets wet, a giraffe tall and a lion brave" {
  told = after([
    "How did the dog's nose get wet?",
    "Why is the dog's nose wet?",
    "How did the giraffe get to be so tall?",
    "How did the lion get brave?",
  ])
  expect told.replies.map(reply => titles_in(reply).join(", ")) == [
    "How the Dog Got Its Wet Nose",
    "How the Dog Got Its Wet Nose",
    "How the Giraffe Got Tall",
    "How the Lion Got Brave",
  ]
  expect told.mythology.tales.size == 3
}

test "zorbles, wool and a shell are still parts to get" {
  told = after([
    "How did the wug get zorbles?",
    "How did the sheep get wool?",
    "How did the turtle get a shell?",
  ])
  expect told.origins() == ["sheep has wool", "turtle has a shell", "wug has zorbles"]
  expect told.mythology.tales.size == 3
}
