// Opens books that earlier versions saved. Don't make those in golden/ again, since children's own
// files can't be.
import server/scenarios { read_file, run_command, write_file }
import ./runs { last_reply, saved_titles, titles_after, with_tool }
import ./words/english

const earlier_file: [u8] = embed "golden/mythology.json"

// A change to how words become a feature could give each saved feature a second origin.
test "a file from an earlier version still answers its questions, in any wording" with scenarios {
  (line, title) = each(
    ("the cow has a fat tummy", "How the Cow Got Its Fat Tummy"),
    ("why is the cow round", "How the Cow Got Its Fat Tummy"),
    ("cows have 4 legs", "How the Cow Got Its Four Legs"),
    ("the wug has teeth", "How the Wug Got Its Fangs"),
    ("the wug is spotty", "How the Wug Got Its Spots"),
    ("the wug can jump", "How the Wug Won the Elephant's Power to Leap"),
    ("the elephant can't leap", "How the Wug Won the Elephant's Power to Leap"),
    ("why do wugs wag their tails", "How the Wug Learned to Wag Its Tail"),
    ("frogs have no tails", "How the Squirrel Won the Frog's Tail"),
    ("the squirrel has a tail", "How the Squirrel Won the Frog's Tail"),
    ("polar bears have no zorbles", "How the Polar Bear Lost Its Zorbles"),
  )
  with_tool(() => {
    write_file("mythology.json", earlier_file)
    expect run_command("", input: line).stdout.starts_with("\n{title}\n---")
    expect read_file("mythology.json") == earlier_file.utf8()
  })
}

test "a file that uses a feature before its gain, or after its loss, is refused" with scenarios {
  // The Wug gets its fangs in the second tale, and the Frog loses its tail in the fourth.
  (animal, stem, at) = each(("wug", "tooth", 0), ("frog", "tail", 4))
  pieces = (earlier_file.utf8() else panic("it's JSON")).split_text(`"used":[`)
  use = `"used":[{"animal":"` + animal + `","stem":"` + stem + `","look":""},`
  bad = pieces[..=at].join(`"used":[`) + use + pieces[at + 1..].join(`"used":[`)
  with_tool(() => {
    write_file("mythology.json", bad.replace(use, use.replace(animal, "yak")))
    expect run_command("", input: "contents").exit_code == 0
    write_file("mythology.json", bad)
    expect run_command("", input: "contents").exit_code == 1
  })
}

const earlier_bodies: [u8] = embed "golden/bodies.json"

test "bodies and coats in an earlier file get no second origin" with scenarios {
  (line, title) = each(
    ("Why do pigs have round bodies?", "How the Pig Got Its Round Bodies"),
    ("Why do wugs have spotty bodies?", "How the Wug Got Its Spotty Bodies"),
    ("Why do bears have thick coats?", "How the Bear Got Its Thick Coats"),
  )
  with_tool(() => {
    write_file("mythology.json", earlier_bodies)
    expect last_reply([line]).contains("{title} ---")
    expect read_file("mythology.json") == earlier_bodies.utf8()
  })
}

// An earlier version saved the one, and printed the other as its book.
const bunny_and_rabbit: [u8] = embed "golden/bunny-and-rabbit.json"
const bunny_and_rabbit_book: [u8] = embed "golden/bunny-and-rabbit.txt"

test "in an earlier file, the Bunny and the Rabbit each keep their own tale" with scenarios {
  with_tool(() => {
    write_file("mythology.json", bunny_and_rabbit)
    expect run_command("", input: "book").stdout == bunny_and_rabbit_book.utf8()
    for name in ["Bunny", "Rabbit"] {
      expect last_reply(["Why does the {name} have long ears?"])
        .starts_with("How the {name} Got Its Long Ears ---")
    }

    expect read_file("mythology.json") == bunny_and_rabbit.utf8()
  })
}

test "an animal that an earlier file has by another name keeps it, under every name"
    with scenarios {
  (saved_as, names) = each(
    ("bunny", "bunny,rabbit,bunny rabbit"),
    ("doggy", "doggy,dog"),
    ("pussycat", "pussycat,kitty,cat"),
    ("piggy", "piggy,pig"),
    ("polar-bear", "polar-bear,polar bear"),
    ("praying-manti", "praying-mantis,praying mantis"),
    ("snow-geese", "snow-geese,snow goose"),
  )
  with_tool(() => {
    _ = titles_after(["The wug is pink"])
    fresh = read_file("mythology.json") else panic("it was just saved")
    saved = fresh.replace("wug", saved_as).replace("Wug", english.title_case(saved_as))
    for name in names.split(',') {
      write_file("mythology.json", saved)
      _ = last_reply(["The {name} is pink and big"])
      expect saved_titles()
        == ["Big", "Pink"][..].map(look => "How {english.the(saved_as)} Got {look}")
    }
  })
}

test "if an earlier file has two names for an animal, they share each new origin" with scenarios {
  lines: List<Text> = each(
    ["The bunny has a blue zorble", "The rabbit has a blue zorble", "The rabbit has a zorble"],
    [
      "The rabbit has a zorble",
      "The bunny rabbit has a blue zorble",
      "The bunny has a blue zorble",
    ],
    ["Bunnies and rabbits have a blue zorble"],
  )
  with_tool(() => {
    write_file("mythology.json", bunny_and_rabbit)
    _ = last_reply(lines)
    expect saved_titles().count(title => title.ends_with("Zorble")) == 2
  })
}

// An earlier version saved the one, and printed the other as its book.
const its_fast: [u8] = embed "golden/its-fast.json"
const its_fast_book: [u8] = embed "golden/its-fast.txt"

test "an earlier file's \"Its Fast\" stays, but isn't the origin of being fast" with scenarios {
  with_tool(() => {
    write_file("mythology.json", its_fast)
    book = run_command("", input: "book").stdout
    expect book == its_fast_book.utf8()
    reply = last_reply(["How did the cheetah get so fast?"])
    expect reply.starts_with("How the Cheetah Got Fast ---") and reply.count("And that is how") == 1
    expect saved_titles() == ["How the Cheetah Got Fast", "How the Cheetah Got Its Fast"]
    words = book.cut_text("---\n").1 else panic("the title has a rule")
    expect run_command("", input: "book").stdout.contains(words)
  })
}

// The version before ways of life saved the one, and printed the other as its book.
const two_homes: [u8] = embed "golden/two-homes.json"
const two_homes_book: [u8] = embed "golden/two-homes.txt"

test "an earlier file's knacks are the origins and losses of its ways of life" with scenarios {
  with_tool(() => {
    write_file("mythology.json", two_homes)
    expect run_command("", input: "book").stdout == two_homes_book.utf8()
    for (line, reply) in [
      ("Why do fish live in water?", "How the Fish Learned to Live in Water -"),
      ("Why do fish live in trees?", "How the Fish Learned to Live in Trees -"),
      ("Why don't fish live in water?", "How the Fish Learned to Live in Trees -"),
      ("Where does the fish live?", "The Fish lives in trees,"),
      ("Do fish not live in water?", "The Fish doesn't live in water any more,"),
      ("Why do rabbits love carrots?", "How the Rabbit Learned to Love Carrots -"),
      ("Why does the bunny love a carrot so much?", "How the Rabbit Learned to Love Carrots -"),
      ("Why do rabbits like carrots?", "How the Rabbit Learned to Love Carrots -"),
      ("Why do rabbits hate carrots?", "But the Rabbit likes carrots!"),
      ("Why don't cows eat meat?", "How the Cow Lost Its Power to Eat Meat -"),
      ("Why do cows eat no meat?", "How the Cow Lost Its Power to Eat Meat -"),
    ] {
      expect last_reply([line]).starts_with(reply)
    }

    expect read_file("mythology.json") == two_homes.utf8()
  })
}

// In this the Wug has three homes and loses a fourth, both loves and hates mud, chases the Cat's
// tail, and learns to eat "lots of apples" before it loses its power to eat "apples".
const many_ways: [u8] = embed "golden/many-ways.json"

test "an earlier file's homes end as the next begin, and its tales all stand" with scenarios {
  with_tool(() => {
    write_file("mythology.json", many_ways)
    for (line, reply) in [
      ("Why don't wugs live in trees?", "How the Wug Learned to Live Under Water -"),
      ("Why don't wugs live underwater?", "How the Wug Learned to Live in Caves -"),
      ("Why don't wugs live on the land?", "How the Wug Lost Its Power to Live on Land -"),
      ("Where do wugs live?", "The Wug lives in caves,"),
      ("Why do wugs like mud?", "How the Wug Learned to Love the Mud -"),
      ("Why don't wugs like mud?", "How the Wug Learned to Hate Mud -"),
      ("Why do wugs eat apples?", "How the Wug Learned to Eat Lots Of Apples -"),
      ("Why don't wugs eat apples?", "How the Wug Lost Its Power to Eat Apples -"),
      ("Do wugs eat apples?", "The Wug doesn't eat apples any more,"),
      ("Why do wugs chase cats' tails?", "How the Wug Learned to Chase the Cat's Tail -"),
    ] {
      expect (line, last_reply([line]).starts_with(reply)) == (line, true)
    }

    expect last_reply(["Do wugs live in trees?"])
      .ends_with(`any more, as you can read in "How the Wug Learned to Live Under Water".`)
    expect read_file("mythology.json") == many_ways.utf8()
  })
}

test "new tales fit an earlier file's homes, and the parts that its knacks name" with scenarios {
  with_tool(() => {
    write_file("mythology.json", many_ways)
    _ = last_reply(["The cat has no tail", "The cat has a tail", "Wugs live on land"])
    expect last_reply(["Wugs live in the sea"]).contains("left its home in the caves")
    titles =
      run_command("", input: "contents").stdout.lines().map(line => "{line.cut(' ').1 else ""}")
    homes = titles.filter(title => title.contains(" Live "))
    expect homes.first() == "How the Wug Came to Live on Land"
    expect homes.last() == "How the Wug Came to Live in the Sea"
    tails = titles.filter(title => title.ends_with(" Tail"))
    expect tails.size == 3 and tails[1] == "How the Wug Learned to Chase the Cat's Tail"
  })
}

// In this the Wug2 learns to live in trees, and then loses two other homes that have no origins.
const lost_homes: [u8] = embed "golden/lost-homes.json"

test "homes that an earlier file only loses are had one at a time, with a move between"
    with scenarios {
  with_tool(() => {
    write_file("mythology.json", lost_homes)
    expect not last_reply(["The wug2 lives on land"]).contains("left its home")
    expect last_reply(["The wug2 lives in mud"]).contains("left its home on land")
    expect last_reply(["The wug2 doesn't live on land"]).starts_with("How the Wug2 Lost Its Power")
    expect last_reply(["Where does the wug2 live?"]).starts_with("The Wug2 lives in trees,")
  })
}

// In this the Monkey lives in the jungle, then in trees and then in caves.
const three_homes: [u8] = embed "golden/three-homes.json"
const three_homes_book: [u8] = embed "golden/three-homes.txt"

test "each of an earlier file's homes has its own tale, in other words too" with scenarios {
  with_tool(() => {
    write_file("mythology.json", three_homes)
    expect run_command("", input: "book").stdout == three_homes_book.utf8()
    (trees, caves) =
      ("How the Monkey Came to Live in Trees", "How the Monkey Came to Live in Caves")
    expect last_reply(["Why does the monkey live in a tree?"]).starts_with("{trees} -")
    expect last_reply(["Why doesn't the monkey live in a tree?"]).starts_with("{caves} -")
    expect last_reply(["Does the monkey live in a tree?"])
      == "The Monkey doesn't live in a tree any more, as you can read in \"{caves}\"."
    expect read_file("mythology.json") == three_homes.utf8()
  })
}

const love_to_dig: [u8] = embed "golden/love-to-dig.json"

test "an earlier file's \"Love to Dig\" is the one origin of digging" with scenarios {
  with_tool(() => {
    write_file("mythology.json", love_to_dig)
    title = "How the Dog Learned to Love to Dig"
    for line in ["Why do dogs love to dig?", "Why do dogs dig?", "The doggy likes to dig"] {
      expect last_reply([line]).starts_with("{title} -")
    }

    expect last_reply(["Does the dog love to dig?"])
      == "The Dog can dig, as you can read in \"{title}\"."
    expect read_file("mythology.json") == love_to_dig.utf8()
    _ = last_reply(["Why can't dogs dig?"])
    expect saved_titles().size == 2 and last_reply(["contents"]).starts_with("1. {title}")
    expect last_reply(["Can the dog dig?"]).starts_with("The Dog can't dig any more,")
    expect last_reply(["Why do dogs dig?"]).starts_with("{title} -")
  })
}

// An earlier version saved this for the lines below, apart from the second and the last.
const many_loves: [u8] = embed "golden/many-loves.json"

test "each line that got a tale of loving to do something still brings it" with scenarios {
  with_tool(() => {
    write_file("mythology.json", many_loves)
    for (line, title) in [
      ("Why do cats love to drink milk?", "Cat Learned to Love to Drink Milk"),
      ("Why do cats drink milk?", "Cat Learned to Love to Drink Milk"),
      ("Why do rabbits love to eat carrots?", "Rabbit Learned to Love to Eat Carrots"),
      ("Why do birds love to fly?", "Bird Learned to Love to Fly"),
      ("Why do pigs love to swim?", "Pig Learned to Love to Swim"),
      ("Why do pigs swim?", "Pig Learned to Swim"),
      ("The wug can moo and likes to hop", "Wug Learned to Likes to Hop"),
      ("Why do fish love to live in water?", "Fish Learned to Love to Live in Water"),
      ("Why does the bunny eat a carrot?", "Rabbit Learned to Love to Eat Carrots"),
    ] {
      expect (line, last_reply([line]).contains("How the {title} -")) == (line, true)
    }

    expect read_file("mythology.json") == many_loves.utf8()
    expect last_reply(["Why do wugs love to drink milk?"])
      .starts_with("How the Wug Learned to Drink Milk -")
  })
}

test "an earlier file's \"Love to Fly\" falls while the Bird has wings" (seed: u8) with scenarios {
  with_tool(() => {
    write_file("mythology.json", many_loves)
    filler = List.filled_by(Int(seed) % 8, n => "The wug has a zorble{n}.").join(" ")
    _ = last_reply(["{filler} The bird has no wings. The bird has wings."])
    titles = last_reply(["about the bird"]).words().filter(word => word is "Wings" | "Fly")
    expect titles == ["Wings", "Fly", "Wings"]
    expect last_reply(["Can birds fly?"]).starts_with("The Bird can't fly any more,")
  })
}

// An earlier version saved this for the first four lines below.
const love_to_be: [u8] = embed "golden/love-to-be.json"

test "each line of loving to be, to fetch, or to do something with a thing still brings its tale"
    with scenarios {
  with_tool(() => {
    write_file("mythology.json", love_to_be)
    for (line, title) in [
      ("Why do dogs love to be stroked?", "Dog Learned to Love to Be Stroked"),
      ("Why do dogs love to fetch sticks?", "Dog Learned to Love to Fetch Sticks"),
      ("Why do cats love to play with wool?", "Cat Learned to Love to Play"),
      ("Why do pigs love to swim with people and play?", "Pig Learned to Love to Swim"),
      ("The dog likes to be stroked", "Dog Learned to Love to Be Stroked"),
      ("The dog likes to fetch sticks", "Dog Learned to Love to Fetch Sticks"),
    ] {
      expect (line, last_reply([line]).contains("How the {title} -")) == (line, true)
    }

    // The Pig's playing was once saved as a look.
    expect saved_titles().size == 8 and saved_titles().has("How the Pig Learned to Play")
  })
}

// An earlier version saved the one for "Why do dogs play with balls?", and printed the other.
const its_balls: [u8] = embed "golden/its-balls.json"
const its_balls_book: [u8] = embed "golden/its-balls.txt"

test "an earlier file's \"Its Balls\" stays, and playing with them comes after it" (seed: u8)
    with scenarios {
  with_tool(() => {
    write_file("mythology.json", its_balls)
    expect run_command("", input: "book").stdout == its_balls_book.utf8()
    filler = List.filled_by(Int(seed) % 8, n => "The wug has a zorble{n}")
    reply = last_reply(filler + ["Why do dogs play with balls?"])
    expect reply.starts_with("How the Dog Learned to Play With Balls -")
      and reply.count("--- ") == 1
    titles = last_reply(["contents"]).words().filter(word => word is "Play" | "With" | "Balls")
    expect titles == ["Play", "Balls", "Play", "With", "Balls"]
  })
}
