// Says what somebody's name is, and checks that it gives no tale.
import /src/talks { after, features_in }

const cow_horns = "Why does the cow have horns?"

test "a name doesn't become a body part" {
  expect after(["I made up a flibber. Its name is Bob. It has wings."]).origins()
    == ["flibber has wings"]
  expect after([each("The wug's name is Bob", "My name is Sam")]).mythology.tales.is_empty()
}

// Some of these are also parts, looks or knacks.
const pet_names: List<Text> = [
  "Bob", "Spike", "Fluffy", "Fly", "Big Ears", "Bob the Great", "Tiger",
]

// Each is said after a sentence about the Cow, and tells the name of the animal that's beside it.
const namings: List<(Text, Text)> = [
  ("Its name is _", "cow"),
  ("It's name is _", "cow"),
  ("Her name's _", "cow"),
  ("Its real name was _", "cow"),
  ("It is called _", "cow"),
  ("It has the name _", "cow"),
  ("_ is its name", "cow"),
  ("The wug's name is _", "wug"),
  ("The polar bears name is _", "polar bear"),
  ("The wug's names _", "wug"),
  ("The wug's nickname is _", "wug"),
  ("The name of the wug is _", "wug"),
  ("_ is the wug's name", "wug"),
  ("The wug is named _", "wug"),
  ("My friend's dog's name is _", "dog"),
  ("The wugs' names are _ and Sue", "wug"),
  ("I made up a wug, its name is _", "wug"),
  ("I made up a wug whose name is _", "wug"),
  ("I made up a wug named _", "wug"),
]

test "an animal's name gives no tale, and it is then that animal" {
  (form, animal) = each(namings)
  for name in pet_names {
    naming = form.replace("_", name)
    for rest in [
      "\nIt has a zorble",
      ". It has a zorble",
      " and it has a zorble",
      ", why does it have a zorble",
    ] {
      typed = "{cow_horns}\n{naming}{rest}"
      expect (typed, features_in(typed.lines()))
        == (typed, ["cow has horns", "{animal} has a zorble"])
    }
  }
}

test "a person's name gives no tale, and the rest of the line is still read" {
  form = each(
    "My name is _",
    "Hello, my name's _",
    "_ is my name",
    "My sister's name is _",
    "Your name is _",
  )
  for name in pet_names {
    naming = form.replace("_", name)
    expect features_in([cow_horns, naming, "She has a zorble"]) == ["cow has horns"]
    for joint in [". ", " and ", ", "] {
      expect features_in(["{naming}{joint}the wug has wings"]) == ["wug has wings"]
      expect features_in(["The wug has wings{joint}{naming}"]) == ["wug has wings"]
    }
  }
}

test "what is said beside a name still counts" {
  line = each(
    "The wug has a horn that is called Bob and a tail",
    "The wug has a horn and a tail and the name Bob",
    "The wug whose name is Bob has a horn and a tail",
    "The wug has a horn, Mummy, and its name is Bob it has a tail",
    "The wug has a horn and a tail and its name is Bob and mine is Sam",
  )
  expect features_in([line]) == ["wug has a horn", "wug has a tail"]
}

test "asking about a name gives it no look" {
  for name in pet_names {
    expect features_in(["Why is the wug's name {name}?"]).is_empty()
  }

  expect features_in(["How did the wug get its name?"]) == ["wug has a name"]
}

test "names and stray words leave just the wings and the horn" {
  told = after([
    "My name is Sam.",
    "I made up a flibber. Its name is Bob. It has wings that flap.",
    "The wug's name is Ted.",
    "It has a horn it uses to dig.",
  ])
  expect told.origins() == ["flibber has wings", "wug has a horn"]
  expect told.mythology.tales.size == 2
}
