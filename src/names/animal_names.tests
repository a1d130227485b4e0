// Checks that an animal is the same one by any of its names, in what the program prints and saves.
import server/scenarios { read_file, run_command, write_file }
import /src/runs { last_reply, saved_titles, titles_after, with_tool }
import /src/talks { Talk }

// Nobody can list invented animals, so this tries a name with each kind of ending.
test "an animal is the same one under any of its names, whichever comes first" with scenarios {
  (one, many) = each(
    ("flibbie", "flibbies"),
    ("flibby", "flibbies"),
    ("zonku", "zonkus"),
    ("zonko", "zonkoes"),
    ("zonkoe", "zonkoes"),
    ("zonkus", "zonkuses"),
    ("zonche", "zonches"),
    ("zonch", "zonches"),
    ("zonkuse", "zonkuses"),
    ("sea zonku", "sea zonkus"),
    ("fieldmouse", "fieldmice"),
    ("woodlouse", "woodlice"),
    ("caribou", "caribous"),
    ("platypus", "platypi"),
    ("pygmy hippopotamus", "pygmy hippos"),
    ("rhino", "rhinoceroses"),
    ("t. rex", "t-rexes"),
  )
  (first, second) = ("The {one} is pink.", "Why are {many} pink?")
  with_tool(() => {
    for lines in [[first, second], [second, first], ["{first} {second}", second]] {
      titles = titles_after(lines)
      expect titles.size == 1
      for name in [one, many] {
        expect run_command("", input: "about the {name}").stdout.trim() == titles[0]
      }
    }
  })
}

test "animals whose names are only alike stay apart" with scenarios {
  names = ["bear", "polar bear", "hen", "bas", "bass", "cap", "cape", "hippogriff", "hippo"]
  with_tool(() => {
    expect titles_after(names[..].map(name => "The {name} is pink")).size == names.size
  })
}

test "a bunny is a rabbit, a ladybug a ladybird, and a polar-bear a polar bear" with scenarios {
  (ears, red, white) =
    ("How the Rabbit Got Its Long Ears", "How the Ladybug Got Red", "How the Polar Bear Got White")
  with_tool(() => {
    for (line, title) in [
      ("Why do bunnies have long ears?", ears),
      ("Why does the rabbit have long ears?", ears),
      ("Why is the ladybug red?", red),
      ("Why are ladybirds red?", red),
      ("Why is the polar bear white?", white),
      ("Why is the polar-bear white?", white),
    ] {
      expect last_reply([line]).starts_with("{title} ---")
    }

    expect last_reply(["about the bunny"]).contains(ears)
    expect saved_titles() == [red, white, ears]
  })
}

// Each pair of names means one animal. A new book calls it by the third, or else by the first
// that's asked about.
const same_animals: List<(Text, Text, Text)> = [
  ("bunny", "rabbits", "Rabbit"),
  ("bunny rabbit", "bunnies", "Rabbit"),
  ("bunny-rabbit", "bunny rabbits", "Rabbit"),
  ("doggy", "dogs", "Dog"),
  ("doggie", "doggies", "Dog"),
  ("kitty", "pussycats", "Cat"),
  ("pussy-cat", "kitties", "Cat"),
  ("cat", "kitty cats", "Cat"),
  ("pig", "piggies", "Pig"),
  ("guinea piggy", "guinea-pigs", ""),
  ("ladybug", "ladybirds", ""),
  ("ladybird", "ladybugs", ""),
  ("polar-bear", "polar bears", "Polar Bear"),
  ("sea wolf", "sea-wolves", "Sea Wolf"),
  ("snow goose", "snow-geese", "Snow Goose"),
  ("praying-mantis", "praying mantises", "Praying Mantis"),
  ("pygmy-hippo", "pygmy hippopotamuses", ""),
  ("bird-of-paradise", "bird of paradises", ""),
]

test "a feature has one origin by any of an animal's names, whichever comes first" with scenarios {
  (one, many, title) = each(same_animals)
  (first, second) = ("The {one} has a long neck.", "Why do {many} have long necks?")
  with_tool(() => {
    for lines in [[first, second], [second, first], ["{first} {second}", second]] {
      [told] = titles_after(lines)[..] else panic("{one} and {many} got two tales")
      expect told.ends_with("{title} Got Its Long Neck")
      expect title == "" or told.starts_with("1. How the {title} Got")
      for name in [one, many] {
        expect last_reply(["about the {name}"]) == told
        expect last_reply(["Does the {name} have a neck?"]).contains(told.trim_prefix("1. "))
      }
    }
  })
}

test "the teller never brings an animal in under a second name" with scenarios {
  (name, unasked, remark) = each(
    ("ladybug", "Ladybird", "has no spots"),
    ("bunny", "Rabbit", "has horns"),
    ("kitty", "Cat", "has no claws"),
    ("polar-bear", "Polar Bear", "has spots"),
  )
  wugs = List.filled_by(12, n => "The wug{n} {remark}.").join(" ")
  with_tool(() => {
    _ = titles_after(["The zorb is pink"])
    fresh = read_file("mythology.json") else panic("it was just saved")
    write_file(
      "mythology.json",
      fresh.replace("zorb", name).replace("Zorb", english.title_case(name)),
    )
    _ = last_reply([wugs])
    expect not saved_titles().any(title => title.contains(unasked))
    if name == "ladybug" {
      expect not titles_after(["{wugs} The ladybug is red."]).any(title => title.contains(unasked))
    }
  })
}

test "the T. rex, the trex and the t-rex have one tale of their tiny arms" {
  var talk = Talk {}
  title = "How the T Rex Got Its Tiny Arms"
  told = talk.say("Why does the T. rex have tiny arms?")
  expect told.starts_with("{title} -")
  expect talk.say("Why does the trex have small arms?") == told
  expect talk.say("Why does the t-rex have little arms?") == told
  expect talk.titles() == [title]
}
