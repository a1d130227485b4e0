import /src/hearings { heard_in_full }
import /src/talks { after, features_in, titles_in }

// These lists come from how children talk, and not from the teller's.
fn heard_of_the_yak(line: Str) -> Text { heard_in_full(line, "yak") }

const degrees: List<Text> = [
  "super", "extra", "slightly", "mega", "super duper", "really super", "extra extra", "fairly",
  "incredibly", "totally", "a bit", "a little bit", "a tiny bit", "a bit too", "much too", "kinda",
]

const places: List<Text> = [
  "everywhere",
  "underneath",
  "here and there",
  "down its back",
  "along its back",
  "up its legs",
  "across the middle",
  "round its eyes",
  "all round",
  "behind its ears",
  "between its toes",
  "down both sides",
  "next to its nose",
  "up on top",
  "all the way down its back",
  "up and down its back",
  "down its back and along its tail",
  "on its back and on its tail",
  "running down its back",
  "running all along its back",
  "sticking out",
  "sticking straight up",
  "coming out of its head",
  "growing from its head",
  "poking through its fur",
]

test "a word for how much changes nothing about a look" {
  form = each(
    "The wug is _@",
    "The wug's _@ and pink",
    "Polar bears are big and _@",
    "Why is the polar bear _@?",
    "Why is it big and _@?",
    "Is the wug _@?",
    "Why is the wug's nose _@?",
    "How did the wug get _@?",
    "How did the wug's nose become _@?",
    "The wug has a tail that is _@",
    "My pet is _@",
  )
  for look in ["blue", "slow", "fast", "sleepy", "zorp"] {
    if form.starts_with("The wug's") and look is "sleepy" | "zorp" { continue }  // It may own one.
    plain = heard_of_the_yak(form.replace("_", "").replace("@", look))
    expect plain.contains(look)
    for degree in degrees + ["pretty"] {
      line = form.replace("_", "{degree} ").replace("@", look)
      expect (line, heard_of_the_yak(line)) == (line, plain)
    }
  }
}

test "a word for how much changes nothing about a part's look" {
  form = each(
    "The wug has _@ legs",
    "The wug has wings and _@ zorbles",
    "Why does the wug have _@ legs?",
    "How did the wug get its _@ legs?",
    "Its _@ legs are pink",
    "The wug has wings that flap and _@ legs",
  )
  for look in ["long", "wibbly"] {
    for degree in degrees {
      line = form.replace("_", "{degree} ").replace("@", look)
      expect (line, heard_of_the_yak(line))
        == (line, heard_of_the_yak(form.replace("_", "").replace("@", look)))
    }
  }
}

test "saying where a part is changes nothing about it" {
  form = each(
    "The wug has @_",
    "The wug has @_ and is pink",
    "Why do wugs have @_?",
    "Does the wug have @_?",
    "How did the wug get its @_?",
    "A wug with @_",
    "The wug is covered in @_",
  )
  for part in ["spikes", "big teeth", "black patches", "fur", "zorbles", "blue fluff"] {
    plain = heard_of_the_yak(form.replace("_", "").replace("@", part))
    expect plain != ""
    for place in places {
      line = form.replace("_", " {place}").replace("@", part)
      expect (line, heard_of_the_yak(line)) == (line, plain)
    }
  }
}

test "saying where a look is changes nothing about it" {
  place = each("everywhere", "underneath", "down its back", "round its eyes", "all over", "on top")
  for form in [
    "The wug is blue _",
    "Why is the wug blue _?",
    "Is it blue _?",
    "How did it become blue _?",
  ] {
    expect heard_of_the_yak(form.replace("_", place)) == heard_of_the_yak(form.replace("_", ""))
  }
}

test "a part that is picked out by where it is stays the animal's" {
  place = each("on its back", "down its back", "round its eyes", "coming out of its head")
  for form in [
    "The spikes _ are blue",
    "The yak's spikes _ are blue",
    "Why are its spikes _ so blue?",
  ] {
    expect heard_of_the_yak(form.replace("_", place)) == "yak has blue spikes"
  }
}

test heard_of_the_yak {
  "The wug is a little slow"                => "wug is slow"
  "Why is the wug a little blue?"           => "wug is blue"
  "The wug has a little bit of fur"         => "wug has fur"
  "The wug has so much fur"                 => "wug has fur"
  "The wug has super strong legs"           => "wug has strong legs"
  "The wug is a super fast animal"          => "wug is fast"
  "The wug has a white ring round its neck" => "wug has a white ring"
  "How did the wug get up the tree?"        => ""
  "The wug is up a tree"                    => ""
  "Why are its teeth sticking out?"         => ""
  "The spikes down the wug's back are blue" => "wug has blue spikes"
}

test "the same words are still looks, parts, names and knacks where they say no more than that" {
  (line, meaning) = each(
    ("The wug is little and round", "wug is little; wug is round"),
    ("The cow is all round", "cow is round"),
    ("The cow is covered in spots and all round", "cow has spots; cow is round"),
    ("The cow is round all over", "cow is round"),
    ("The wug has big round eyes", "wug has big eyes; wug has round eyes"),
    (
      "The wug has big, round and wet eyes",
      "wug has big eyes; wug has round eyes; wug has wet eyes",
    ),
    ("The wug has wings and down", "wug has wings; wug has a down"),
    ("The wug is a little blue bird", "wug is little; wug is blue"),
    ("The wug is a little blue and green bird", "wug is little; wug is blue; wug is green"),
    ("The wug is a little monkey", "wug is little"),
    ("The wug has a little tail", "wug has a little tail"),
    ("The wug is super", "wug is super"),
    ("The wug is pretty and pink", "wug is pretty; wug is pink"),
    ("The wug has pretty pink wings", "wug has pretty wings; wug has pink wings"),
    ("The wug has extra legs", "wug has extra legs"),
    ("The wug has super strength", "wug has a super strength"),
    ("The wug has a red bit on its nose", "wug has a red bit"),
    ("The wug has soft down on its belly", "wug has a soft down"),
    ("How did the wug get soft down?", "wug has a soft down"),
    ("The wug has a big behind", "wug has a big behind"),
    ("The wug has strong running legs", "wug has strong legs; wug has running legs"),
    ("The super fast wug has wings", "super fast wug has wings"),
    ("Why is the super cow fast?", "super cow is fast"),
    ("Why is super wug fast?", "super wug is fast"),
    ("How did the wug get super strength?", "wug has a super strength"),
    ("Why is the upside down fish blue?", "upside down fish is blue"),
    ("The wug climbs up trees", "wug can climb up trees"),
    ("How did the wug get to climb up trees?", "wug can climb up trees"),
    ("The cow has horns and the cat climbs up trees", "cow has horns; cat can climb up trees"),
    ("The wug can swim and zoom along the ground", "wug can swim; wug can zoom along the ground"),
    ("The wug has legs and runs super fast", "wug has legs; wug can run super fast"),
  )
  expect heard_of_the_yak(line) == meaning
}

test "words for how much and where leave just the look or the part" {
  told = after([
    "The wug is super fast.",
    "It is a little bit blue.",
    "It has big teeth sticking out.",
    "It has spikes running down its back.",
    "It has spots everywhere.",
    "The flibber is little and has round ears.",
  ])
  expect told.origins() == [
    "flibber has round ears",
    "flibber is little",
    "wug has big teeth",
    "wug has spikes",
    "wug has spots",
    "wug is blue",
    "wug is fast",
  ]
  expect titles_in(told.replies[5]).sorted()
    == ["How the Flibber Got Its Round Ears", "How the Flibber Got Little"]
  expect told.mythology.tales.size == 7
}

test "the panda's patches are the same round its eyes as anywhere" {
  told = after([
    "Why does the panda have black patches round its eyes?",
    "Why does the panda have black patches?",
  ])
  expect told.origins() == ["panda has black patches", "panda has patches"]
  expect titles_in(told.replies[0]).size == 2 and told.replies[1] == told.replies[0]
  expect told.mythology.tales.size == 2
}

test features_in {
  ["The wug is a bit slow"]                    => ["wug is slow"]
  ["The dragon has spikes down its back"]      => ["dragon has spikes"]
  ["The wug has horns coming out of its head"] => ["wug has horns"]
}
