// These tests run the real main on a simulated machine.
import random
import server/scenarios {
  CommandResult, becomes_true, check_all_or_nothing, check_concurrent, read_file, run_command,
  start_command, write_file,
}
import ./features/needs
import ./features/phrases
import ./mythology { Mythology }
import ./reading/reading
import ./talks
import ./words/english
import ./words/vocabulary

fn with_tool(scene: fn()) { scenarios.run(main, autostart: false, scene) }

test "each line gets its reply, until the child says goodbye" with scenarios {
  with_tool(() => {
    run = run_command("", input: "How did the cow get round?\n\ncontents\nquit\nthe pig is pink\n")
    expect run.exit_code == 0 and run.stderr == ""
    expect run.stdout.starts_with("\nHow the Cow Got Round\n---")
    expect run.stdout.ends_with("\n\n\n1. How the Cow Got Round\n\n")
  })
}

test "each command has other words, and nothing is read after a goodbye" with scenarios {
  (asked, goodbye) = ("Why is the cow round?", each("Good night!", "exit", "bye"))
  with_tool(() => {
    run = run_command("", input: "{asked}\nlist\ncollection\n{goodbye}\nThe pig is pink")
    expect run.exit_code == 0 and run == run_command("other", input: "{asked}\ncontents\nbook")
    expect saved_titles() == ["How the Cow Got Round"]
  })
}

test "no input gives no output" with scenarios {
  with_tool(() => { expect run_command("") == CommandResult {} })
}

test "help and a muddled line get a reply, and save nothing" with scenarios {
  with_tool(() => {
    expect run_command("", input: "help\nhello\n")
      == CommandResult { stdout: "\n{conversation.help}\n\n\n{conversation.puzzled}\n\n" }
    expect read_file("mythology.json") is none
  })
}

test "a later run tells the same tale, and another file is another mythology" with scenarios {
  with_tool(() => {
    first = run_command("", input: "why is the cow round")
    expect run_command("", input: "why does the cow have a fat tummy") == first
    expect run_command("mythology.json", input: "contents").stdout
      == "\n1. How the Cow Got Round\n\n"
    expect run_command("other", input: "contents").stdout.starts_with("\nNo tales")
  })
}

test "a file that is damaged, or that contradicts itself, is refused and left alone"
    with scenarios {
  with_tool(() => {
    _ = run_command("", input: "the cow has a zorble and a wibble")
    saved = read_file("mythology.json") else panic("it was just saved")
    for bad in [saved.first_bytes(100), "", "\{}", saved.replace("wibble", "zorble")[..]] {
      write_file("mythology.json", bad)
      run = run_command("", input: "the pig is pink")
      expect run.exit_code == 1
        and run.stdout == ""
        and run.stderr.contains("doesn't hold a mythology")
      expect read_file("mythology.json") == bad
    }
  })
}

test "a tale that can't be saved isn't shown, and no folder is made for it" with scenarios {
  with_tool(() => {
    run = run_command("nowhere/x.json", input: "Why is the cow round?")
    expect run.exit_code == 1 and run.stdout == "" and run.stderr.contains("nowhere/x.json")
    listed = run_command("nowhere/x.json", input: "contents")
    expect listed.exit_code == 0 and listed.stdout.starts_with("\nNo tales have been told yet.")

    // A folder of that name would be in the way of this book.
    expect run_command("nowhere", input: "Why is the cow round?").exit_code == 0
  })
}

test "two children who ask at once share one mythology" with scenarios {
  with_tool(() => {
    check_concurrent(
      "",
      "",
      first_input: "the pig has a curly tail",
      second_input: each("the pig has a tail", "the pig has no tail", "book"),
    )
  })
}

test "whatever fails, a line's tales are all saved or none is" with scenarios {
  with_tool(() => {
    _ = run_command("", input: "why is the cow round")
    check_all_or_nothing("", input: "the pig has a curly tail")
  })
}

test "at a terminal there's a greeting, and each line is answered as it's typed" with scenarios {
  with_tool(() => {
    process = start_command("", has_terminal: true)
    expect becomes_true(1s, () => process.stdout().contains("Ask about any animal"))
    process.type_text("why is the cow round\r")
    expect becomes_true(1s, () => process.stdout().contains("And that is how the Cow got round."))
    process.type_text("quit\r")
    expect process.wait_for_exit(1s) == 0
  })
}

// An earlier version saved this. Don't make it again, since children's own files can't be.
const earlier_file: [u8] = embed "golden/mythology.json"

// A change to how words become a feature could give each saved feature a second origin.
test "a file from an earlier version still answers its questions, in any wording" with scenarios {
  (line, title) = each(
    ("the cow has a fat tummy", "How the Cow Got Its Fat Tummy"),
    ("why is the cow round", "How the Cow Got Its Fat Tummy"),
    ("cows have 4 legs", "How the Cow Got Its Four Legs"),
    ("the wug has teeth", "How the Wug Got Its Fangs"),
    ("the wug is spotty", "How the Wug Got Its Spots"),
    ("the wug can jump", "How the Wug Won the Elephant's Power to Leap"),
    ("the elephant can't leap", "How the Wug Won the Elephant's Power to Leap"),
    ("why do wugs wag their tails", "How the Wug Learned to Wag Its Tail"),
    ("frogs have no tails", "How the Squirrel Won the Frog's Tail"),
    ("the squirrel has a tail", "How the Squirrel Won the Frog's Tail"),
    ("polar bears have no zorbles", "How the Polar Bear Lost Its Zorbles"),
  )
  with_tool(() => {
    write_file("mythology.json", earlier_file)
    expect run_command("", input: line).stdout.starts_with("\n{title}\n---")
    expect read_file("mythology.json") == earlier_file.utf8()
  })
}

test "a file that uses a feature before its gain, or after its loss, is refused" with scenarios {
  // The Wug gets its fangs in the second tale, and the Frog loses its tail in the fourth.
  (animal, stem, at) = each(("wug", "tooth", 0), ("frog", "tail", 4))
  pieces = (earlier_file.utf8() else panic("it's JSON")).split_text(`"used":[`)
  use = `"used":[{"animal":"` + animal + `","stem":"` + stem + `","look":""},`
  bad = pieces[..=at].join(`"used":[`) + use + pieces[at + 1..].join(`"used":[`)
  with_tool(() => {
    write_file("mythology.json", bad.replace(use, use.replace(animal, "yak")))
    expect run_command("", input: "contents").exit_code == 0
    write_file("mythology.json", bad)
    expect run_command("", input: "contents").exit_code == 1
  })
}

test "saving between lines changes no reply, and the book has all that was told" with scenarios {
  lines = [
    "Wugs and frogs have long legs and no wings, and can fly",
    "The frog has short legs, no tail and a mouth",
    "Foxes and wugs have curly tails and can't talk",
  ]

  with_tool(() => {
    var told = Mythology()
    for line in lines {
      reply = conversation.tell(edit told, reading.reading_of(line).questions)
      expect run_command("", input: line) == CommandResult { stdout: "\n{reply}\n\n" }
    }

    expect run_command("", input: "book\ncontents\nabout the frog").stdout
      == "\n{book.collection(told)}\n\n\n{book.contents(told)}\n\n\n{book.contents(told, "frog")}\n\n"
  })
}

// Returns the titles in the book after these lines, each of which is typed in a run of its own.
fn titles_after(lines: [Text]) -> List<Text> {
  write_file("mythology.json", `{"tales":[]}`)
  for line in lines { expect run_command("", input: line).exit_code == 0 }
  run_command("", input: "contents").stdout.trim().lines().map(title => "{title}")
}

test "asking in other words brings no second origin" with scenarios {
  (first, second) = each(
    ("Why do dormice have big eyes?", "Why does the dormouse have big eyes?"),
    ("Why do hippos have big mouths?", "Why does the hippopotamus have a big mouth?"),
    ("The flibbie is pink", "Why are flibbies pink?"),
    ("The wug has back paws", "The wug has back feet"),
  )
  with_tool(() => { expect titles_after([first, second]).size == 1 })
}

// Nobody can list invented animals, so this tries a name with each kind of ending.
test "an animal is the same one under any of its names, whichever comes first" with scenarios {
  (one, many) = each(
    ("flibbie", "flibbies"),
    ("flibby", "flibbies"),
    ("zonku", "zonkus"),
    ("zonko", "zonkoes"),
    ("zonkoe", "zonkoes"),
    ("zonkus", "zonkuses"),
    ("zonche", "zonches"),
    ("zonch", "zonches"),
    ("zonkuse", "zonkuses"),
    ("sea zonku", "sea zonkus"),
    ("fieldmouse", "fieldmice"),
    ("woodlouse", "woodlice"),
    ("caribou", "caribous"),
    ("platypus", "platypi"),
    ("pygmy hippopotamus", "pygmy hippos"),
    ("rhino", "rhinoceroses"),
    ("t. rex", "t-rexes"),
  )
  (first, second) = ("The {one} is pink.", "Why are {many} pink?")
  with_tool(() => {
    for lines in [[first, second], [second, first], ["{first} {second}", second]] {
      titles = titles_after(lines)
      expect titles.size == 1
      for name in [one, many] {
        expect run_command("", input: "about the {name}").stdout.trim() == titles[0]
      }
    }
  })
}

test "animals whose names are only alike stay apart" with scenarios {
  names = ["bear", "polar bear", "hen", "bas", "bass", "cap", "cape", "hippogriff", "hippo"]
  with_tool(() => {
    expect titles_after(names[..].map(name => "The {name} is pink")).size == names.size
  })
}

test "a feature of several words is the same one in any words for its parts" with scenarios {
  with_tool(() => {
    for part in vocabulary.Part.all {
      for other in part.synonyms.words() {
        lines = ["The wug has a tail {part.name}", "The wug has a tail {other}"]
        expect titles_after(lines).size == 1 and titles_after(lines[..].reversed()).size == 1
        expect needs.of(phrases.part("tail {other}"), "wug")
          == needs.of(phrases.part("tail {part.name}"), "wug")
      }
    }

    expect titles_after(["The wug can eat a fish", "The wug eats fish", "Wugs eat the fish"]).size
      == 1
  })
}

// Types the lines in one run, and returns the last reply with its line breaks taken out.
fn last_reply(lines: [Text]) -> Text {
  run = run_command("", input: lines.join("\n"))
  expect run.exit_code == 0 and run.stderr == ""
  (run.stdout.split_text("\n\n\n").last() else "").words().list().join(" ")
}

// In the order of the alphabet, and without their numbers.
fn saved_titles() -> List<Text> {
  run_command("", input: "contents").stdout
    .lines()
    .filter_map(line => "How {try line.cut_text(". How ").1}")
    .sorted()
}

test "asking whether snakes have legs doesn't give them any" with scenarios {
  with_tool(() => {
    expect last_reply(["Do snakes have legs?"])
      == "No tale tells yet whether the Snake has legs. Try asking: "
        + `"Why does the Snake have legs?" "Why does the Snake have no legs?"`
    expect read_file("mythology.json") is none
    _ = last_reply(["Do snakes have legs?", "Why does it have no legs?"])
    [loss] = saved_titles()[..] else panic("there is one tale")
    expect loss.ends_with("the Snake's Legs")
    for line in ["Don't snakes have legs?", "Did the snake ever have legs?"] {
      expect last_reply([line]) == "The Snake has no legs any more, as you can read in \"{loss}\"."
    }

    expect saved_titles() == [loss]
  })
}

test "the wug can fly until it loses its wings" with scenarios {
  with_tool(() => {
    reply = last_reply(["The wug can fly.", "Can the wug fly?"])
    [origin] = saved_titles()[..] else panic("there is one tale")
    expect reply == "The Wug can fly, as you can read in \"{origin}\"."
    later = last_reply(["The wug has no wings.", "Can the wug fly?"])
    [loss] = saved_titles().filter(title => title != origin)[..] else panic("there is one more")
    expect loss.ends_with("Wings")
    expect later == "The Wug can't fly any more, as you can read in \"{loss}\"."
  })
}

test "a yes-or-no question is answered for each animal, and a lead-up isn't one" with scenarios {
  (fast, neck) = ("How the Cheetah Got Fast", "How the Giraffe Got Its Long Neck")
  with_tool(() => {
    _ = last_reply(["Why is the cheetah fast?", "Why does the giraffe have a long neck?"])
    expect last_reply(["Is the cheetah slow?"])
      == "The Cheetah isn't slow, as you can read in \"{fast}\"."
    expect last_reply(["Do giraffes and zebras have necks?"])
      == "The Giraffe has a neck, as you can read in \"{neck}\". No tale tells yet whether the "
        + "Zebra has a neck. Try asking: "
        + `"Why does the Zebra have a neck?" "Why does the Zebra have no neck?"`
    expect last_reply(["Do you know why pigs are pink?"]).starts_with("How the Pig Got Pink")
    expect saved_titles() == [fast, neck, "How the Pig Got Pink"]
  })
}

// `_` is where a "n't" may go.
const yes_or_no: List<(Text, Text)> = [
  ("do_ polar bears have long tails", "has a long tail"),
  ("does_ the polar bear fly", "can fly"),
  ("did_ the polar bear ever have wings", "has wings"),
  ("is_ the polar bear pink", "is pink"),
  ("are_ polar bears' ears big", "has big ears"),
  ("was_ the polar bear really so slow", "is slow"),
  ("were_ polar bears covered in spots", "has spots"),
  ("has_ the polar bear got a beak", "has a beak"),
  ("have_ polar bears got horns", "has horns"),
  ("ca_ polar bears swim", "can swim"),
  ("could_ the polar bear sing", "can sing"),
  ("would_ polar bears bite", "can bite"),
  ("is_ it true that polar bears have fins", "has fins"),
  ("do_ you think that polar bears are blue", "is blue"),
  ("does_ the polar bear have no legs", "has legs"),
  ("is_ the polar bear not green", "is green"),
  ("is_ the polar bear blind", "can see"),
]

test "no yes-or-no question saves anything, however it's led up to or denied" with scenarios {
  lead_up = each("", "So ", "Mummy, ", "Mummy ", "Well, ", "Can you tell me, ", "Please tell me ")
  with_tool(() => {
    for (form, meaning) in yes_or_no {
      for question in [form.replace("ca_", "can").replace("_", ""), form.replace("_", "n't")] {
        reply = last_reply(["{lead_up}{question}?"])
        expect (question, reply.cut('.').0)
          == (question, "No tale tells yet whether the Polar Bear {meaning}")
      }
    }

    expect read_file("mythology.json") is none
  })
}

test "a line makes the same book with a yes-or-no question as without" with scenarios {
  question = each(
    "can it fly",
    "doesn't it have a beak",
    "do frogs and gorillas and guinea pigs have tails",
    "is the hippopotamus pink",
    "has the pig got wings",
  )
  told = "why does the hippo have a tail"
  with_tool(() => {
    _ = titles_after([told])
    book = read_file("mythology.json")
    for joint in ["? ", ", ", " and ", ", but Mummy, "] {
      for line in ["{told}{joint}{question}", "{question}{joint}{told}"] {
        _ = titles_after([line])
        expect (line, read_file("mythology.json") == book) == (line, true)
      }
    }
  })
}

// The titles in which an animal gains what a title calls "Long Tail" or "Power to Fly".
fn gains(titles: [Text], who: Str, what: Str) -> List<Text> {
  titles.filter(title => {
    title == "How {who} Got Its {what}"
      or title == "How {who} {what.replace("Power", "Learned")}"
      or (title.starts_with("How {who} Won") and title.ends_with("'s {what}"))
  })
}

fn losses(titles: [Text], who: Str, what: Str) -> List<Text> {
  titles.filter(title => title == "How {who} Lost Its {what}" or title.ends_with("{who}'s {what}"))
}

test "a yes or a no is what a reader of the titles would answer" (seed: u8) with scenarios {
  set_time_limit(120s)
  animals = ["the Wug", "the Frog", "the Pig", "the Bat"]
  remarks = ["has a long tail", "has a short tail", "has no tail", "has wings", "has no wings"][..]
    + ["can fly", "can't fly"]
  var rng = random.new(seed)
  with_tool(() => {
    titles = titles_after(List.filled_by(8, _ => {
      "{animals[rng.below(animals.size)]} {remarks[rng.below(remarks.size)]}"
    }))
      .map(title => title.cut(' ').1 else "")
      .map(title => "{title}")
    saved = read_file("mythology.json")
    who = animals[rng.below(animals.size)]
    flying = gains(titles, who, "Power to Fly")
    for (question, yes, shown_by, ruled_out_by) in [
      ("Has _ got a tail", "has a tail", gains(titles, who, "Tail"), losses(titles, who, "Tail")),
      (
        "Is _'s tail long",
        "has a long tail",
        gains(titles, who, "Long Tail"),
        losses(titles, who, "Tail") + gains(titles, who, "Short Tail"),
      ),
      (
        "Does _ have wings",
        "has wings",
        gains(titles, who, "Wings") + flying,
        losses(titles, who, "Wings"),
      ),
      (
        "Can _ fly",
        "can fly",
        gains(titles, who, "Power to Fly"),
        losses(titles, who, "Power to Fly") + losses(titles, who, "Wings"),
      ),
    ] {
      reply = last_reply([question.replace("_", who)])
      (verdict, named) = reply.cut_text(", as you can read in ")
      says_yes = verdict == english.capitalized("{who} {yes}")
      if not ruled_out_by.is_empty() {
        expect not says_yes and ruled_out_by.any(title => named == "\"{title}\".")
      } else if shown_by.first() is some(title) {
        expect says_yes and named == "\"{title}\"."
      } else {
        expect reply.starts_with("No tale tells yet whether {who} {yes}.")
      }
    }

    expect read_file("mythology.json") == saved
  })
}

test "a snake has one body, and a bear one coat" with scenarios {
  (long, coat, big) =
    ("How the Snake Got Long", "How the Bear Got Its Thick Coat", "How the Elephant Got Big")
  with_tool(() => {
    for (line, title) in [
      ("Why do snakes have long bodies?", long),
      ("Why is the snake long?", long),
      ("Why do bears have thick coats?", coat),
      ("The bear has a coat of thick fur", coat),
      ("Why is the elephant such a big animal?", big),
    ] {
      reply = last_reply([line])
      expect reply.starts_with("{title} ---") and reply.count("And that is how") == 1
    }

    expect saved_titles() == [coat, big, long]
  })
}

// An earlier version saved this too.
const earlier_bodies: [u8] = embed "golden/bodies.json"

test "bodies and coats in an earlier file get no second origin" with scenarios {
  (line, title) = each(
    ("Why do pigs have round bodies?", "How the Pig Got Its Round Bodies"),
    ("Why do wugs have spotty bodies?", "How the Wug Got Its Spotty Bodies"),
    ("Why do bears have thick coats?", "How the Bear Got Its Thick Coats"),
  )
  with_tool(() => {
    write_file("mythology.json", earlier_bodies)
    expect last_reply([line]).contains("{title} ---")
    expect read_file("mythology.json") == earlier_bodies.utf8()
  })
}

test "a bunny is a rabbit, a ladybug a ladybird, and a polar-bear a polar bear" with scenarios {
  (ears, red, white) =
    ("How the Rabbit Got Its Long Ears", "How the Ladybug Got Red", "How the Polar Bear Got White")
  with_tool(() => {
    for (line, title) in [
      ("Why do bunnies have long ears?", ears),
      ("Why does the rabbit have long ears?", ears),
      ("Why is the ladybug red?", red),
      ("Why are ladybirds red?", red),
      ("Why is the polar bear white?", white),
      ("Why is the polar-bear white?", white),
    ] {
      expect last_reply([line]).starts_with("{title} ---")
    }

    expect last_reply(["about the bunny"]).contains(ears)
    expect saved_titles() == [red, white, ears]
  })
}

// An earlier version saved the one, and printed the other as its book.
const bunny_and_rabbit: [u8] = embed "golden/bunny-and-rabbit.json"
const bunny_and_rabbit_book: [u8] = embed "golden/bunny-and-rabbit.txt"

test "in an earlier file, the Bunny and the Rabbit each keep their own tale" with scenarios {
  with_tool(() => {
    write_file("mythology.json", bunny_and_rabbit)
    expect run_command("", input: "book").stdout == bunny_and_rabbit_book.utf8()
    for name in ["Bunny", "Rabbit"] {
      expect last_reply(["Why does the {name} have long ears?"])
        .starts_with("How the {name} Got Its Long Ears ---")
    }

    expect read_file("mythology.json") == bunny_and_rabbit.utf8()
  })
}

// Each pair of names means one animal. A new book calls it by the third, or else by the first
// that's asked about.
const same_animals: List<(Text, Text, Text)> = [
  ("bunny", "rabbits", "Rabbit"),
  ("bunny rabbit", "bunnies", "Rabbit"),
  ("bunny-rabbit", "bunny rabbits", "Rabbit"),
  ("doggy", "dogs", "Dog"),
  ("doggie", "doggies", "Dog"),
  ("kitty", "pussycats", "Cat"),
  ("pussy-cat", "kitties", "Cat"),
  ("cat", "kitty cats", "Cat"),
  ("pig", "piggies", "Pig"),
  ("guinea piggy", "guinea-pigs", ""),
  ("ladybug", "ladybirds", ""),
  ("ladybird", "ladybugs", ""),
  ("polar-bear", "polar bears", "Polar Bear"),
  ("sea wolf", "sea-wolves", "Sea Wolf"),
  ("snow goose", "snow-geese", "Snow Goose"),
  ("praying-mantis", "praying mantises", "Praying Mantis"),
  ("pygmy-hippo", "pygmy hippopotamuses", ""),
  ("bird-of-paradise", "bird of paradises", ""),
]

test "a feature has one origin by any of an animal's names, whichever comes first" with scenarios {
  (one, many, title) = each(same_animals)
  (first, second) = ("The {one} has a long neck.", "Why do {many} have long necks?")
  with_tool(() => {
    for lines in [[first, second], [second, first], ["{first} {second}", second]] {
      [told] = titles_after(lines)[..] else panic("{one} and {many} got two tales")
      expect told.ends_with("{title} Got Its Long Neck")
      expect title == "" or told.starts_with("1. How the {title} Got")
      for name in [one, many] {
        expect last_reply(["about the {name}"]) == told
        expect last_reply(["Does the {name} have a neck?"]).contains(told.trim_prefix("1. "))
      }
    }
  })
}

test "an animal that an earlier file has by another name keeps it, under every name"
    with scenarios {
  (saved_as, names) = each(
    ("bunny", "bunny,rabbit,bunny rabbit"),
    ("doggy", "doggy,dog"),
    ("pussycat", "pussycat,kitty,cat"),
    ("piggy", "piggy,pig"),
    ("polar-bear", "polar-bear,polar bear"),
    ("praying-manti", "praying-mantis,praying mantis"),
    ("snow-geese", "snow-geese,snow goose"),
  )
  with_tool(() => {
    _ = titles_after(["The wug is pink"])
    fresh = read_file("mythology.json") else panic("it was just saved")
    saved = fresh.replace("wug", saved_as).replace("Wug", english.title_case(saved_as))
    for name in names.split(',') {
      write_file("mythology.json", saved)
      _ = last_reply(["The {name} is pink and big"])
      expect saved_titles()
        == ["Big", "Pink"][..].map(look => "How {english.the(saved_as)} Got {look}")
    }
  })
}

test "if an earlier file has two names for an animal, they share each new origin" with scenarios {
  lines: List<Text> = each(
    ["The bunny has a blue zorble", "The rabbit has a blue zorble", "The rabbit has a zorble"],
    [
      "The rabbit has a zorble",
      "The bunny rabbit has a blue zorble",
      "The bunny has a blue zorble",
    ],
    ["Bunnies and rabbits have a blue zorble"],
  )
  with_tool(() => {
    write_file("mythology.json", bunny_and_rabbit)
    _ = last_reply(lines)
    expect saved_titles().count(title => title.ends_with("Zorble")) == 2
  })
}

test "the teller never brings an animal in under a second name" with scenarios {
  (name, unasked, remark) = each(
    ("ladybug", "Ladybird", "has no spots"),
    ("bunny", "Rabbit", "has horns"),
    ("kitty", "Cat", "has no claws"),
    ("polar-bear", "Polar Bear", "has spots"),
  )
  wugs = List.filled_by(12, n => "The wug{n} {remark}.").join(" ")
  with_tool(() => {
    _ = titles_after(["The zorb is pink"])
    fresh = read_file("mythology.json") else panic("it was just saved")
    write_file(
      "mythology.json",
      fresh.replace("zorb", name).replace("Zorb", english.title_case(name)),
    )
    _ = last_reply([wugs])
    expect not saved_titles().any(title => title.contains(unasked))
    if name == "ladybug" {
      expect not titles_after(["{wugs} The ladybug is red."]).any(title => title.contains(unasked))
    }
  })
}

// An earlier version saved the one, and printed the other as its book.
const its_fast: [u8] = embed "golden/its-fast.json"
const its_fast_book: [u8] = embed "golden/its-fast.txt"

test "an earlier file's \"Its Fast\" stays, but isn't the origin of being fast" with scenarios {
  with_tool(() => {
    write_file("mythology.json", its_fast)
    book = run_command("", input: "book").stdout
    expect book == its_fast_book.utf8()
    reply = last_reply(["How did the cheetah get so fast?"])
    expect reply.starts_with("How the Cheetah Got Fast ---") and reply.count("And that is how") == 1
    expect saved_titles() == ["How the Cheetah Got Fast", "How the Cheetah Got Its Fast"]
    words = book.cut_text("---\n").1 else panic("the title has a rule")
    expect run_command("", input: "book").stdout.contains(words)
  })
}

// The questions that a reply quotes, as they would be copied from the screen.
fn suggestions_after(line: Str) -> List<Text> {
  reply = run_command("", input: line).stdout
  expect reply.starts_with("\nNo tale tells yet")
  reply.split('"').filter(piece => piece.ends_with("?")).map(piece => "{piece}")
}

test "the questions that the teller suggests bring the origin and the loss" with scenarios {
  (line, what) = each(("Do cows have horns?", "Horns"), ("Can the cow fly?", "Power to Fly"))
  with_tool(() => {
    suggested = suggestions_after(line)
    expect suggested.size == 2
    _ = titles_after(suggested[..1])
    expect saved_titles().size == 1 and gains(saved_titles(), "the Cow", what).size == 1
    _ = titles_after(suggested[1..])
    expect saved_titles().size == 1 and losses(saved_titles(), "the Cow", what).size == 1
  })
}

test "of a look, the teller only suggests asking why it's so" with scenarios {
  with_tool(() => {
    suggested = suggestions_after("Is the cow round?")
    expect suggested.size == 1 and titles_after(suggested) == ["1. How the Cow Got Round"]
  })
}

// The version before ways of life saved the one, and printed the other as its book.
const two_homes: [u8] = embed "golden/two-homes.json"
const two_homes_book: [u8] = embed "golden/two-homes.txt"

test "an earlier file's knacks are the origins and losses of its ways of life" with scenarios {
  with_tool(() => {
    write_file("mythology.json", two_homes)
    expect run_command("", input: "book").stdout == two_homes_book.utf8()
    for (line, reply) in [
      ("Why do fish live in water?", "How the Fish Learned to Live in Water -"),
      ("Why do fish live in trees?", "How the Fish Learned to Live in Trees -"),
      ("Why don't fish live in water?", "How the Fish Learned to Live in Trees -"),
      ("Where does the fish live?", "The Fish lives in trees,"),
      ("Do fish not live in water?", "The Fish doesn't live in water any more,"),
      ("Why do rabbits love carrots?", "How the Rabbit Learned to Love Carrots -"),
      ("Why does the bunny love a carrot so much?", "How the Rabbit Learned to Love Carrots -"),
      ("Why do rabbits like carrots?", "How the Rabbit Learned to Love Carrots -"),
      ("Why do rabbits hate carrots?", "But the Rabbit likes carrots!"),
      ("Why don't cows eat meat?", "How the Cow Lost Its Power to Eat Meat -"),
      ("Why do cows eat no meat?", "How the Cow Lost Its Power to Eat Meat -"),
    ] {
      expect last_reply([line]).starts_with(reply)
    }

    expect read_file("mythology.json") == two_homes.utf8()
  })
}

// In this the Wug has three homes and loses a fourth, both loves and hates mud, chases the Cat's
// tail, and learns to eat "lots of apples" before it loses its power to eat "apples".
const many_ways: [u8] = embed "golden/many-ways.json"

test "an earlier file's homes end as the next begin, and its tales all stand" with scenarios {
  with_tool(() => {
    write_file("mythology.json", many_ways)
    for (line, reply) in [
      ("Why don't wugs live in trees?", "How the Wug Learned to Live Under Water -"),
      ("Why don't wugs live underwater?", "How the Wug Learned to Live in Caves -"),
      ("Why don't wugs live on the land?", "How the Wug Lost Its Power to Live on Land -"),
      ("Where do wugs live?", "The Wug lives in caves,"),
      ("Why do wugs like mud?", "How the Wug Learned to Love the Mud -"),
      ("Why don't wugs like mud?", "How the Wug Learned to Hate Mud -"),
      ("Why do wugs eat apples?", "How the Wug Learned to Eat Lots Of Apples -"),
      ("Why don't wugs eat apples?", "How the Wug Lost Its Power to Eat Apples -"),
      ("Do wugs eat apples?", "The Wug doesn't eat apples any more,"),
      ("Why do wugs chase cats' tails?", "How the Wug Learned to Chase the Cat's Tail -"),
    ] {
      expect (line, last_reply([line]).starts_with(reply)) == (line, true)
    }

    expect last_reply(["Do wugs live in trees?"])
      .ends_with(`any more, as you can read in "How the Wug Learned to Live Under Water".`)
    expect read_file("mythology.json") == many_ways.utf8()
  })
}

test "new tales fit an earlier file's homes, and the parts that its knacks name" with scenarios {
  with_tool(() => {
    write_file("mythology.json", many_ways)
    _ = last_reply(["The cat has no tail", "The cat has a tail", "Wugs live on land"])
    expect last_reply(["Wugs live in the sea"]).contains("left its home in the caves")
    titles =
      run_command("", input: "contents").stdout.lines().map(line => "{line.cut(' ').1 else ""}")
    homes = titles.filter(title => title.contains(" Live "))
    expect homes.first() == "How the Wug Came to Live on Land"
    expect homes.last() == "How the Wug Came to Live in the Sea"
    tails = titles.filter(title => title.ends_with(" Tail"))
    expect tails.size == 3 and tails[1] == "How the Wug Learned to Chase the Cat's Tail"
  })
}

// In this the Wug2 learns to live in trees, and then loses two other homes that have no origins.
const lost_homes: [u8] = embed "golden/lost-homes.json"

test "homes that an earlier file only loses are had one at a time, with a move between"
    with scenarios {
  with_tool(() => {
    write_file("mythology.json", lost_homes)
    expect not last_reply(["The wug2 lives on land"]).contains("left its home")
    expect last_reply(["The wug2 lives in mud"]).contains("left its home on land")
    expect last_reply(["The wug2 doesn't live on land"]).starts_with("How the Wug2 Lost Its Power")
    expect last_reply(["Where does the wug2 live?"]).starts_with("The Wug2 lives in trees,")
  })
}

// In this the Monkey lives in the jungle, then in trees and then in caves.
const three_homes: [u8] = embed "golden/three-homes.json"
const three_homes_book: [u8] = embed "golden/three-homes.txt"

test "each of an earlier file's homes has its own tale, in other words too" with scenarios {
  with_tool(() => {
    write_file("mythology.json", three_homes)
    expect run_command("", input: "book").stdout == three_homes_book.utf8()
    (trees, caves) =
      ("How the Monkey Came to Live in Trees", "How the Monkey Came to Live in Caves")
    expect last_reply(["Why does the monkey live in a tree?"]).starts_with("{trees} -")
    expect last_reply(["Why doesn't the monkey live in a tree?"]).starts_with("{caves} -")
    expect last_reply(["Does the monkey live in a tree?"])
      == "The Monkey doesn't live in a tree any more, as you can read in \"{caves}\"."
    expect read_file("mythology.json") == three_homes.utf8()
  })
}

const love_to_dig: [u8] = embed "golden/love-to-dig.json"

test "an earlier file's \"Love to Dig\" is the one origin of digging" with scenarios {
  with_tool(() => {
    write_file("mythology.json", love_to_dig)
    title = "How the Dog Learned to Love to Dig"
    for line in ["Why do dogs love to dig?", "Why do dogs dig?", "The doggy likes to dig"] {
      expect last_reply([line]).starts_with("{title} -")
    }

    expect last_reply(["Does the dog love to dig?"])
      == "The Dog can dig, as you can read in \"{title}\"."
    expect read_file("mythology.json") == love_to_dig.utf8()
    _ = last_reply(["Why can't dogs dig?"])
    expect saved_titles().size == 2 and last_reply(["contents"]).starts_with("1. {title}")
    expect last_reply(["Can the dog dig?"]).starts_with("The Dog can't dig any more,")
    expect last_reply(["Why do dogs dig?"]).starts_with("{title} -")
  })
}

// An earlier version saved this for the lines below, apart from the second and the last.
const many_loves: [u8] = embed "golden/many-loves.json"

test "each line that got a tale of loving to do something still brings it" with scenarios {
  with_tool(() => {
    write_file("mythology.json", many_loves)
    for (line, title) in [
      ("Why do cats love to drink milk?", "Cat Learned to Love to Drink Milk"),
      ("Why do cats drink milk?", "Cat Learned to Love to Drink Milk"),
      ("Why do rabbits love to eat carrots?", "Rabbit Learned to Love to Eat Carrots"),
      ("Why do birds love to fly?", "Bird Learned to Love to Fly"),
      ("Why do pigs love to swim?", "Pig Learned to Love to Swim"),
      ("Why do pigs swim?", "Pig Learned to Swim"),
      ("The wug can moo and likes to hop", "Wug Learned to Likes to Hop"),
      ("Why do fish love to live in water?", "Fish Learned to Love to Live in Water"),
      ("Why does the bunny eat a carrot?", "Rabbit Learned to Love to Eat Carrots"),
    ] {
      expect (line, last_reply([line]).contains("How the {title} -")) == (line, true)
    }

    expect read_file("mythology.json") == many_loves.utf8()
    expect last_reply(["Why do wugs love to drink milk?"])
      .starts_with("How the Wug Learned to Drink Milk -")
  })
}

test "an earlier file's \"Love to Fly\" falls while the Bird has wings" (seed: u8) with scenarios {
  with_tool(() => {
    write_file("mythology.json", many_loves)
    filler = List.filled_by(Int(seed) % 8, n => "The wug has a zorble{n}.").join(" ")
    _ = last_reply(["{filler} The bird has no wings. The bird has wings."])
    titles = last_reply(["about the bird"]).words().filter(word => word is "Wings" | "Fly")
    expect titles == ["Wings", "Fly", "Wings"]
    expect last_reply(["Can birds fly?"]).starts_with("The Bird can't fly any more,")
  })
}

// An earlier version saved the one for "Why do dogs play with balls?", and printed the other.
const its_balls: [u8] = embed "golden/its-balls.json"
const its_balls_book: [u8] = embed "golden/its-balls.txt"

test "an earlier file's \"Its Balls\" stays, and playing with them comes after it" (seed: u8)
    with scenarios {
  with_tool(() => {
    write_file("mythology.json", its_balls)
    expect run_command("", input: "book").stdout == its_balls_book.utf8()
    filler = List.filled_by(Int(seed) % 8, n => "The wug has a zorble{n}")
    reply = last_reply(filler + ["Why do dogs play with balls?"])
    expect reply.starts_with("How the Dog Learned to Play With Balls -")
      and reply.count("--- ") == 1
    titles = last_reply(["contents"]).words().filter(word => word is "Play" | "With" | "Balls")
    expect titles == ["Play", "Balls", "Play", "With", "Balls"]
  })
}

// An earlier version saved this for the first four lines below.
const love_to_be: [u8] = embed "golden/love-to-be.json"

test "so do the lines of loving to be, to fetch, and to do something with a thing" with scenarios {
  with_tool(() => {
    write_file("mythology.json", love_to_be)
    for (line, title) in [
      ("Why do dogs love to be stroked?", "Dog Learned to Love to Be Stroked"),
      ("Why do dogs love to fetch sticks?", "Dog Learned to Love to Fetch Sticks"),
      ("Why do cats love to play with wool?", "Cat Learned to Love to Play"),
      ("Why do pigs love to swim with people and play?", "Pig Learned to Love to Swim"),
      ("The dog likes to be stroked", "Dog Learned to Love to Be Stroked"),
      ("The dog likes to fetch sticks", "Dog Learned to Love to Fetch Sticks"),
    ] {
      expect (line, last_reply([line]).contains("How the {title} -")) == (line, true)
    }

    // The Pig's playing was once saved as a look.
    expect saved_titles().size == 8 and saved_titles().has("How the Pig Learned to Play")
  })
}

// The titles of the tales that one run prints.
fn titles_for(line: Str) -> List<Text> { talks.titles_in(run_command("", input: line).stdout) }

test "each wording of a contest brings its one tale" with scenarios {
  with_tool(() => {
    for line in [
      "The wug won the pig's wings",
      "The wug won its wings from the pig",
      "The wug got its wings from the pig",
      "The pig lost its wings to the wug",
      "How did the wug get its wings from the pig?",
      "Why did the pig lose its wings to the wug?",
    ] {
      expect (line, titles_for(line)) == (line, ["How the Wug Won the Pig's Wings"])
    }

    expect saved_titles().size == 1 and not last_reply(["book"]).contains("Worm")
    expect last_reply(["help"]).contains("won the pig's wings")
  })
}

test "a named contest gives the winner the part, and takes it from the loser" with scenarios {
  with_tool(() => {
    title = "How the Cow Won the Rabbit's Horns"
    expect titles_for("How did the bunny lose its horns to the cow?") == [title]
    expect last_reply(["Does the cow have horns?"])
      == "The Cow has horns, as you can read in \"{title}\"."
    expect last_reply(["Does the rabbit have horns?"])
      == "The Rabbit has no horns any more, as you can read in \"{title}\"."
    expect last_reply(["about the cow"]) == "1. {title}"
  })
}

test "each part on a line is a contest of its own" with scenarios {
  with_tool(() => {
    line = "I made up a flibber. It got its tail from the fox and its ears from the rabbit."
    expect titles_for(line).sorted()
      == ["How the Flibber Won the Fox's Tail", "How the Flibber Won the Rabbit's Ears"]
    expect titles_for("Zebras won their stripes from horses")
      == ["How the Zebra Won the Horse's Stripes"]
    expect saved_titles().size == 3
  })
}

test "a look is the winner's, and comes after the contest" with scenarios {
  with_tool(() => {
    titles = titles_for("The wug got its blue wings and horns from the pig")
    expect titles.filter(title => title.ends_with("Wings"))
      == ["How the Wug Won the Pig's Wings", "How the Wug Got Its Blue Wings"]
    expect titles.has("How the Wug Won the Pig's Horns") and saved_titles().size == 3
    expect not last_reply(["book"]).contains("Pig's wings were as blue")
  })
}

test "an invented animal can be got from once the book has it" with scenarios {
  with_tool(() => {
    expect titles_for("The wug won the zorb's horns") == ["How the Wug Won the Zorb's Horns"]
    expect titles_for("The flibber got its tail from the zorb")
      == ["How the Flibber Won the Zorb's Tail"]
    expect saved_titles().size == 2
  })
}

test "the mud is no loser, and a race is no part" with scenarios {
  with_tool(() => {
    expect titles_for("The leopard got its spots from the mud") == ["How the Leopard Got Its Spots"]
    expect titles_for("The wug won the race") == [] and saved_titles().size == 1
  })
}

test "wings from its mummy are just wings" with scenarios {
  with_tool(() => {
    expect run_command("", input: "The wug got its wings from its mummy")
      == run_command("other", input: "The wug has wings")
  })
}

test "of two children who ask at once, only one has the Pig's wings won" with scenarios {
  with_tool(() => {
    check_concurrent(
      "",
      "",
      first_input: "the wug won the pig's wings",
      second_input: each("the zorb got its wings from the pig", "the wug has wings"),
    )
  })
}
