// Checks the commands and saving, by running the real main on a simulated machine.
import random
import server/scenarios {
  CommandResult, becomes_true, check_all_or_nothing, check_concurrent, read_file, run_command,
  start_command, write_file,
}
import ./features/needs
import ./features/phrases
import ./mythology { Mythology }
import ./reading/reading
import ./runs { gains, last_reply, losses, saved_titles, titles_after, titles_for, with_tool }
import ./words/english
import ./words/vocabulary

test "each line gets its reply, until the child says goodbye" with scenarios {
  with_tool(() => {
    run = run_command("", input: "How did the cow get round?\n\ncontents\nquit\nthe pig is pink\n")
    expect run.exit_code == 0 and run.stderr == ""
    expect run.stdout.starts_with("\nHow the Cow Got Round\n---")
    expect run.stdout.ends_with("\n\n\n1. How the Cow Got Round\n\n")
  })
}

test "each command has other words, and nothing is read after a goodbye" with scenarios {
  (asked, goodbye) = ("Why is the cow round?", each("Good night!", "exit", "bye"))
  with_tool(() => {
    run = run_command("", input: "{asked}\nlist\ncollection\n{goodbye}\nThe pig is pink")
    expect run.exit_code == 0 and run == run_command("other", input: "{asked}\ncontents\nbook")
    expect saved_titles() == ["How the Cow Got Round"]
  })
}

test "no input gives no output" with scenarios {
  with_tool(() => { expect run_command("") == CommandResult {} })
}

test "help and a muddled line get a reply, and save nothing" with scenarios {
  with_tool(() => {
    expect run_command("", input: "help\nhello\n")
      == CommandResult { stdout: "\n{conversation.help}\n\n\n{conversation.puzzled}\n\n" }
    expect read_file("mythology.json") is none
  })
}

test "a later run tells the same tale, and another file is another mythology" with scenarios {
  with_tool(() => {
    first = run_command("", input: "why is the cow round")
    expect run_command("", input: "why does the cow have a fat tummy") == first
    expect run_command("mythology.json", input: "contents").stdout
      == "\n1. How the Cow Got Round\n\n"
    expect run_command("other", input: "contents").stdout.starts_with("\nNo tales")
  })
}

test "a file that is damaged, or that contradicts itself, is refused and left alone"
    with scenarios {
  with_tool(() => {
    _ = run_command("", input: "the cow has a zorble and a wibble")
    saved = read_file("mythology.json") else panic("it was just saved")
    for bad in [saved.first_bytes(100), "", "\{}", saved.replace("wibble", "zorble")[..]] {
      write_file("mythology.json", bad)
      run = run_command("", input: "the pig is pink")
      expect run.exit_code == 1
        and run.stdout == ""
        and run.stderr.contains("doesn't hold a mythology")
      expect read_file("mythology.json") == bad
    }
  })
}

test "a tale that can't be saved isn't shown, and no folder is made for it" with scenarios {
  with_tool(() => {
    run = run_command("nowhere/x.json", input: "Why is the cow round?")
    expect run.exit_code == 1 and run.stdout == "" and run.stderr.contains("nowhere/x.json")
    listed = run_command("nowhere/x.json", input: "contents")
    expect listed.exit_code == 0 and listed.stdout.starts_with("\nNo tales have been told yet.")

    // A folder of that name would be in the way of this book.
    expect run_command("nowhere", input: "Why is the cow round?").exit_code == 0
  })
}

test "two children who ask at once share one mythology" with scenarios {
  with_tool(() => {
    check_concurrent(
      "",
      "",
      first_input: "the pig has a curly tail",
      second_input: each("the pig has a tail", "the pig has no tail", "book"),
    )
  })
}

test "whatever fails, a line's tales are all saved or none is" with scenarios {
  with_tool(() => {
    _ = run_command("", input: "why is the cow round")
    check_all_or_nothing("", input: "the pig has a curly tail")
  })
}

test "at a terminal there's a greeting, and each line is answered as it's typed" with scenarios {
  with_tool(() => {
    process = start_command("", has_terminal: true)
    expect becomes_true(1s, () => process.stdout().contains("Ask about any animal"))
    process.type_text("why is the cow round\r")
    expect becomes_true(1s, () => process.stdout().contains("And that is how the Cow got round."))
    process.type_text("quit\r")
    expect process.wait_for_exit(1s) == 0
  })
}

test "saving between lines changes no reply, and the book has all that was told" with scenarios {
  lines = [
    "Wugs and frogs have long legs and no wings, and can fly",
    "The frog has short legs, no tail and a mouth",
    "Foxes and wugs have curly tails and can't talk",
  ]

  with_tool(() => {
    var told = Mythology()
    for line in lines {
      reply = conversation.tell(edit told, reading.reading_of(line).questions)
      expect run_command("", input: line) == CommandResult { stdout: "\n{reply}\n\n" }
    }

    expect run_command("", input: "book\ncontents\nabout the frog").stdout
      == "\n{book.collection(told)}\n\n\n{book.contents(told)}\n\n\n{book.contents(told, "frog")}\n\n"
  })
}

test "asking in other words brings no second origin" with scenarios {
  (first, second) = each(
    ("Why do dormice have big eyes?", "Why does the dormouse have big eyes?"),
    ("Why do hippos have big mouths?", "Why does the hippopotamus have a big mouth?"),
    ("The flibbie is pink", "Why are flibbies pink?"),
    ("The wug has back paws", "The wug has back feet"),
  )
  with_tool(() => { expect titles_after([first, second]).size == 1 })
}

// Nobody can list invented animals, so this tries a name with each kind of ending.
test "an animal is the same one under any of its names, whichever comes first" with scenarios {
  (one, many) = each(
    ("flibbie", "flibbies"),
    ("flibby", "flibbies"),
    ("zonku", "zonkus"),
    ("zonko", "zonkoes"),
    ("zonkoe", "zonkoes"),
    ("zonkus", "zonkuses"),
    ("zonche", "zonches"),
    ("zonch", "zonches"),
    ("zonkuse", "zonkuses"),
    ("sea zonku", "sea zonkus"),
    ("fieldmouse", "fieldmice"),
    ("woodlouse", "woodlice"),
    ("caribou", "caribous"),
    ("platypus", "platypi"),
    ("pygmy hippopotamus", "pygmy hippos"),
    ("rhino", "rhinoceroses"),
    ("t. rex", "t-rexes"),
  )
  (first, second) = ("The {one} is pink.", "Why are {many} pink?")
  with_tool(() => {
    for lines in [[first, second], [second, first], ["{first} {second}", second]] {
      titles = titles_after(lines)
      expect titles.size == 1
      for name in [one, many] {
        expect run_command("", input: "about the {name}").stdout.trim() == titles[0]
      }
    }
  })
}

test "animals whose names are only alike stay apart" with scenarios {
  names = ["bear", "polar bear", "hen", "bas", "bass", "cap", "cape", "hippogriff", "hippo"]
  with_tool(() => {
    expect titles_after(names[..].map(name => "The {name} is pink")).size == names.size
  })
}

test "a feature of several words is the same one in any words for its parts" with scenarios {
  with_tool(() => {
    for part in vocabulary.Part.all {
      for other in part.synonyms.words() {
        lines = ["The wug has a tail {part.name}", "The wug has a tail {other}"]
        expect titles_after(lines).size == 1 and titles_after(lines[..].reversed()).size == 1
        expect needs.of(phrases.part("tail {other}"), "wug")
          == needs.of(phrases.part("tail {part.name}"), "wug")
      }
    }

    expect titles_after(["The wug can eat a fish", "The wug eats fish", "Wugs eat the fish"]).size
      == 1
  })
}

test "asking whether snakes have legs doesn't give them any" with scenarios {
  with_tool(() => {
    expect last_reply(["Do snakes have legs?"])
      == "No tale tells yet whether the Snake has legs. Try asking: "
        + `"Why does the Snake have legs?" "Why does the Snake have no legs?"`
    expect read_file("mythology.json") is none
    _ = last_reply(["Do snakes have legs?", "Why does it have no legs?"])
    [loss] = saved_titles()[..] else panic("there is one tale")
    expect loss.ends_with("the Snake's Legs")
    for line in ["Don't snakes have legs?", "Did the snake ever have legs?"] {
      expect last_reply([line]) == "The Snake has no legs any more, as you can read in \"{loss}\"."
    }

    expect saved_titles() == [loss]
  })
}

test "the wug can fly until it loses its wings" with scenarios {
  with_tool(() => {
    reply = last_reply(["The wug can fly.", "Can the wug fly?"])
    [origin] = saved_titles()[..] else panic("there is one tale")
    expect reply == "The Wug can fly, as you can read in \"{origin}\"."
    later = last_reply(["The wug has no wings.", "Can the wug fly?"])
    [loss] = saved_titles().filter(title => title != origin)[..] else panic("there is one more")
    expect loss.ends_with("Wings")
    expect later == "The Wug can't fly any more, as you can read in \"{loss}\"."
  })
}

test "a yes-or-no question is answered for each animal, and a lead-up isn't one" with scenarios {
  (fast, neck) = ("How the Cheetah Got Fast", "How the Giraffe Got Its Long Neck")
  with_tool(() => {
    _ = last_reply(["Why is the cheetah fast?", "Why does the giraffe have a long neck?"])
    expect last_reply(["Is the cheetah slow?"])
      == "The Cheetah isn't slow, as you can read in \"{fast}\"."
    expect last_reply(["Do giraffes and zebras have necks?"])
      == "The Giraffe has a neck, as you can read in \"{neck}\". No tale tells yet whether the "
        + "Zebra has a neck. Try asking: "
        + `"Why does the Zebra have a neck?" "Why does the Zebra have no neck?"`
    expect last_reply(["Do you know why pigs are pink?"]).starts_with("How the Pig Got Pink")
    expect saved_titles() == [fast, neck, "How the Pig Got Pink"]
  })
}

// `_` is where a "n't" may go.
const yes_or_no: List<(Text, Text)> = [
  ("do_ polar bears have long tails", "has a long tail"),
  ("does_ the polar bear fly", "can fly"),
  ("did_ the polar bear ever have wings", "has wings"),
  ("is_ the polar bear pink", "is pink"),
  ("are_ polar bears' ears big", "has big ears"),
  ("was_ the polar bear really so slow", "is slow"),
  ("were_ polar bears covered in spots", "has spots"),
  ("has_ the polar bear got a beak", "has a beak"),
  ("have_ polar bears got horns", "has horns"),
  ("ca_ polar bears swim", "can swim"),
  ("could_ the polar bear sing", "can sing"),
  ("would_ polar bears bite", "can bite"),
  ("is_ it true that polar bears have fins", "has fins"),
  ("do_ you think that polar bears are blue", "is blue"),
  ("does_ the polar bear have no legs", "has legs"),
  ("is_ the polar bear not green", "is green"),
  ("is_ the polar bear blind", "can see"),
]

test "no yes-or-no question saves anything, however it's led up to or denied" with scenarios {
  lead_up = each("", "So ", "Mummy, ", "Mummy ", "Well, ", "Can you tell me, ", "Please tell me ")
  with_tool(() => {
    for (form, meaning) in yes_or_no {
      for question in [form.replace("ca_", "can").replace("_", ""), form.replace("_", "n't")] {
        reply = last_reply(["{lead_up}{question}?"])
        expect (question, reply.cut('.').0)
          == (question, "No tale tells yet whether the Polar Bear {meaning}")
      }
    }

    expect read_file("mythology.json") is none
  })
}

test "a line makes the same book with a yes-or-no question as without" with scenarios {
  question = each(
    "can it fly",
    "doesn't it have a beak",
    "do frogs and gorillas and guinea pigs have tails",
    "is the hippopotamus pink",
    "has the pig got wings",
  )
  told = "why does the hippo have a tail"
  with_tool(() => {
    _ = titles_after([told])
    book = read_file("mythology.json")
    for joint in ["? ", ", ", " and ", ", but Mummy, "] {
      for line in ["{told}{joint}{question}", "{question}{joint}{told}"] {
        _ = titles_after([line])
        expect (line, read_file("mythology.json") == book) == (line, true)
      }
    }
  })
}

test "a yes or a no is what a reader of the titles would answer" (seed: u8) with scenarios {
  set_time_limit(120s)
  animals = ["the Wug", "the Frog", "the Pig", "the Bat"]
  remarks = ["has a long tail", "has a short tail", "has no tail", "has wings", "has no wings"][..]
    + ["can fly", "can't fly"]
  var rng = random.new(seed)
  with_tool(() => {
    titles = titles_after(List.filled_by(8, _ => {
      "{animals[rng.below(animals.size)]} {remarks[rng.below(remarks.size)]}"
    }))
      .map(title => title.cut(' ').1 else "")
      .map(title => "{title}")
    saved = read_file("mythology.json")
    who = animals[rng.below(animals.size)]
    flying = gains(titles, who, "Power to Fly")
    for (question, yes, shown_by, ruled_out_by) in [
      ("Has _ got a tail", "has a tail", gains(titles, who, "Tail"), losses(titles, who, "Tail")),
      (
        "Is _'s tail long",
        "has a long tail",
        gains(titles, who, "Long Tail"),
        losses(titles, who, "Tail") + gains(titles, who, "Short Tail"),
      ),
      (
        "Does _ have wings",
        "has wings",
        gains(titles, who, "Wings") + flying,
        losses(titles, who, "Wings"),
      ),
      (
        "Can _ fly",
        "can fly",
        gains(titles, who, "Power to Fly"),
        losses(titles, who, "Power to Fly") + losses(titles, who, "Wings"),
      ),
    ] {
      reply = last_reply([question.replace("_", who)])
      (verdict, named) = reply.cut_text(", as you can read in ")
      says_yes = verdict == english.capitalized("{who} {yes}")
      if not ruled_out_by.is_empty() {
        expect not says_yes and ruled_out_by.any(title => named == "\"{title}\".")
      } else if shown_by.first() is some(title) {
        expect says_yes and named == "\"{title}\"."
      } else {
        expect reply.starts_with("No tale tells yet whether {who} {yes}.")
      }
    }

    expect read_file("mythology.json") == saved
  })
}

test "a snake has one body, and a bear one coat" with scenarios {
  (long, coat, big) =
    ("How the Snake Got Long", "How the Bear Got Its Thick Coat", "How the Elephant Got Big")
  with_tool(() => {
    for (line, title) in [
      ("Why do snakes have long bodies?", long),
      ("Why is the snake long?", long),
      ("Why do bears have thick coats?", coat),
      ("The bear has a coat of thick fur", coat),
      ("Why is the elephant such a big animal?", big),
    ] {
      reply = last_reply([line])
      expect reply.starts_with("{title} ---") and reply.count("And that is how") == 1
    }

    expect saved_titles() == [coat, big, long]
  })
}

test "a bunny is a rabbit, a ladybug a ladybird, and a polar-bear a polar bear" with scenarios {
  (ears, red, white) =
    ("How the Rabbit Got Its Long Ears", "How the Ladybug Got Red", "How the Polar Bear Got White")
  with_tool(() => {
    for (line, title) in [
      ("Why do bunnies have long ears?", ears),
      ("Why does the rabbit have long ears?", ears),
      ("Why is the ladybug red?", red),
      ("Why are ladybirds red?", red),
      ("Why is the polar bear white?", white),
      ("Why is the polar-bear white?", white),
    ] {
      expect last_reply([line]).starts_with("{title} ---")
    }

    expect last_reply(["about the bunny"]).contains(ears)
    expect saved_titles() == [red, white, ears]
  })
}

// Each pair of names means one animal. A new book calls it by the third, or else by the first
// that's asked about.
const same_animals: List<(Text, Text, Text)> = [
  ("bunny", "rabbits", "Rabbit"),
  ("bunny rabbit", "bunnies", "Rabbit"),
  ("bunny-rabbit", "bunny rabbits", "Rabbit"),
  ("doggy", "dogs", "Dog"),
  ("doggie", "doggies", "Dog"),
  ("kitty", "pussycats", "Cat"),
  ("pussy-cat", "kitties", "Cat"),
  ("cat", "kitty cats", "Cat"),
  ("pig", "piggies", "Pig"),
  ("guinea piggy", "guinea-pigs", ""),
  ("ladybug", "ladybirds", ""),
  ("ladybird", "ladybugs", ""),
  ("polar-bear", "polar bears", "Polar Bear"),
  ("sea wolf", "sea-wolves", "Sea Wolf"),
  ("snow goose", "snow-geese", "Snow Goose"),
  ("praying-mantis", "praying mantises", "Praying Mantis"),
  ("pygmy-hippo", "pygmy hippopotamuses", ""),
  ("bird-of-paradise", "bird of paradises", ""),
]

test "a feature has one origin by any of an animal's names, whichever comes first" with scenarios {
  (one, many, title) = each(same_animals)
  (first, second) = ("The {one} has a long neck.", "Why do {many} have long necks?")
  with_tool(() => {
    for lines in [[first, second], [second, first], ["{first} {second}", second]] {
      [told] = titles_after(lines)[..] else panic("{one} and {many} got two tales")
      expect told.ends_with("{title} Got Its Long Neck")
      expect title == "" or told.starts_with("1. How the {title} Got")
      for name in [one, many] {
        expect last_reply(["about the {name}"]) == told
        expect last_reply(["Does the {name} have a neck?"]).contains(told.trim_prefix("1. "))
      }
    }
  })
}

test "the teller never brings an animal in under a second name" with scenarios {
  (name, unasked, remark) = each(
    ("ladybug", "Ladybird", "has no spots"),
    ("bunny", "Rabbit", "has horns"),
    ("kitty", "Cat", "has no claws"),
    ("polar-bear", "Polar Bear", "has spots"),
  )
  wugs = List.filled_by(12, n => "The wug{n} {remark}.").join(" ")
  with_tool(() => {
    _ = titles_after(["The zorb is pink"])
    fresh = read_file("mythology.json") else panic("it was just saved")
    write_file(
      "mythology.json",
      fresh.replace("zorb", name).replace("Zorb", english.title_case(name)),
    )
    _ = last_reply([wugs])
    expect not saved_titles().any(title => title.contains(unasked))
    if name == "ladybug" {
      expect not titles_after(["{wugs} The ladybug is red."]).any(title => title.contains(unasked))
    }
  })
}

// The questions that a reply quotes, as they would be copied from the screen.
fn suggestions_after(line: Str) -> List<Text> {
  reply = run_command("", input: line).stdout
  expect reply.starts_with("\nNo tale tells yet")
  reply.split('"').filter(piece => piece.ends_with("?")).map(piece => "{piece}")
}

test "the questions that the teller suggests bring the origin and the loss" with scenarios {
  (line, what) = each(("Do cows have horns?", "Horns"), ("Can the cow fly?", "Power to Fly"))
  with_tool(() => {
    suggested = suggestions_after(line)
    expect suggested.size == 2
    _ = titles_after(suggested[..1])
    expect saved_titles().size == 1 and gains(saved_titles(), "the Cow", what).size == 1
    _ = titles_after(suggested[1..])
    expect saved_titles().size == 1 and losses(saved_titles(), "the Cow", what).size == 1
  })
}

test "of a look, the teller only suggests asking why it's so" with scenarios {
  with_tool(() => {
    suggested = suggestions_after("Is the cow round?")
    expect suggested.size == 1 and titles_after(suggested) == ["1. How the Cow Got Round"]
  })
}

test "each wording of a contest brings its one tale" with scenarios {
  with_tool(() => {
    for line in [
      "The wug won the pig's wings",
      "The wug won its wings from the pig",
      "The wug got its wings from the pig",
      "The pig lost its wings to the wug",
      "How did the wug get its wings from the pig?",
      "Why did the pig lose its wings to the wug?",
    ] {
      expect (line, titles_for(line)) == (line, ["How the Wug Won the Pig's Wings"])
    }

    expect saved_titles().size == 1 and not last_reply(["book"]).contains("Worm")
    expect last_reply(["help"]).contains("won the pig's wings")
  })
}

test "a named contest gives the winner the part, and takes it from the loser" with scenarios {
  with_tool(() => {
    title = "How the Cow Won the Rabbit's Horns"
    expect titles_for("How did the bunny lose its horns to the cow?") == [title]
    expect last_reply(["Does the cow have horns?"])
      == "The Cow has horns, as you can read in \"{title}\"."
    expect last_reply(["Does the rabbit have horns?"])
      == "The Rabbit has no horns any more, as you can read in \"{title}\"."
    expect last_reply(["about the cow"]) == "1. {title}"
  })
}

test "each part on a line is a contest of its own" with scenarios {
  with_tool(() => {
    line = "I made up a flibber. It got its tail from the fox and its ears from the rabbit."
    expect titles_for(line).sorted()
      == ["How the Flibber Won the Fox's Tail", "How the Flibber Won the Rabbit's Ears"]
    expect titles_for("Zebras won their stripes from horses")
      == ["How the Zebra Won the Horse's Stripes"]
    expect saved_titles().size == 3
  })
}

test "a look is the winner's, and comes after the contest" with scenarios {
  with_tool(() => {
    titles = titles_for("The wug got its blue wings and horns from the pig")
    expect titles.filter(title => title.ends_with("Wings"))
      == ["How the Wug Won the Pig's Wings", "How the Wug Got Its Blue Wings"]
    expect titles.has("How the Wug Won the Pig's Horns") and saved_titles().size == 3
    expect not last_reply(["book"]).contains("Pig's wings were as blue")
  })
}

test "an invented animal can be got from once the book has it" with scenarios {
  with_tool(() => {
    expect titles_for("The wug won the zorb's horns") == ["How the Wug Won the Zorb's Horns"]
    expect titles_for("The flibber got its tail from the zorb")
      == ["How the Flibber Won the Zorb's Tail"]
    expect saved_titles().size == 2
  })
}

test "the mud is no loser, and a race is no part" with scenarios {
  with_tool(() => {
    expect titles_for("The leopard got its spots from the mud") == ["How the Leopard Got Its Spots"]
    expect titles_for("The wug won the race") == [] and saved_titles().size == 1
  })
}

test "wings from its mummy are just wings" with scenarios {
  with_tool(() => {
    expect run_command("", input: "The wug got its wings from its mummy")
      == run_command("other", input: "The wug has wings")
  })
}

test "of two children who ask at once, only one has the Pig's wings won" with scenarios {
  with_tool(() => {
    check_concurrent(
      "",
      "",
      first_input: "the wug won the pig's wings",
      second_input: each("the zorb got its wings from the pig", "the wug has wings"),
    )
  })
}
