import /src/hearings { heard }
import /src/reading/reading
import /src/talks { Talk, after }

test "giving, rolling, burying and coming out are read wherever making honey is" {
  form = each(
    "Why do wugs _?",
    "Why doesn't the polar bear _?",
    "How come the wug @?",
    "Wugs and zorbs _",
    "It @",
    "The wug has wings and @",
    "The wug can moo, @ and is pink",
    "I made up a wug that @",
    "It has wings, and does it _?",
  )
  for (knack, does_it) in [
    ("give milk", "gives milk"),
    ("roll in the mud", "rolls in the mud"),
    ("bury nuts", "buries nuts"),
    ("come out at night", "comes out at night"),
  ] {
    honey = heard(form.replace("_", "make honey").replace("@", "makes honey"))
    expect honey != ""
    expect heard(form.replace("_", knack).replace("@", does_it))
      == honey.replace("make honey", knack)
  }
}

test "playing and drinking are read wherever digging is" {
  form = each(
    "Why do wugs _?",
    "Why don't polar bears _?",
    "Why does the fruit fly _?",
    "Why do wugs and zorbs _?",
    "Why is the wug _ing?",
    "How come the wug @?",
    "Wugs _ and fly",
    "Wugs and zorbs _",
    "It @",
    "The wug is _ing",
    "The wug has wings and @",
    "The wug has no wings and it @",
    "The wug is pink and @",
    "The wug eats jam and @",
    "Wugs eat jam and _",
    "Wugs live in caves and _",
    "The wug builds nests and @",
    "The wug can't moo or _",
    "The wug has a tail that @",
    "The wug that @ has wings",
    "I made up a wug that @",
    "I made up a wug and it @",
    "Why do wugs hop and the zorb _?",
  )
  for verb in ["play", "drink"] {
    for rest in ["", " in the mud", " all day"] {
      line = form.replace("_ing", "#ing{rest}").replace("_", "#{rest}").replace("@", "#s{rest}")
      digging = heard(line.replace("#ing", "digging").replace("#", "dig"))
      expect (line, heard(line.replace("#", verb))) == (line, digging.replace("dig", verb))
    }
  }
}

test heard {
  "Why do cats drink milk and water?"           => "cat drink milk"
  "Wugs play football and tennis"               => "wug play football"
  "The wug can drink milk and yodel"            => "wug drink milk; wug yodel"
  "The wug drinks milk and swims"               => "wug drink milk; wug swim"
  "Its favourite drink is milk"                 => "yak like milk"
  "The wug likes hot drinks"                    => "wug like hot drinks"
  "Why do cows give us milk?"                   => "cow give milk"
  "The dog buries bones and sticks"             => "dog bury bones"
  "The wug has rolls on its back"               => "wug rolls"
  "The wug has horns that come out of its head" => "wug horns"
  "The wug has wings and they give it lift"     => "wug wings"
  "Why do its spots come out at night?"         => ""
  "Give me a story"                             => ""
}

test "each way of life is read wherever making honey is" {
  form = each(
    "Why do wugs _?",
    "Why does the polar bear _?",
    "Mummy, why does a wug always _?",
    "How come wugs _?",
    "Wugs and zorbs _",
    "They _",
    "The wug has wings and @",
    "Wugs have wings, _ and are pink",
    "The wug can moo, @ and is pink",
    "The wug has no wings and it @",
    "Cows have horns and pigs _",
    "I made up a wug that @",
    "It has wings, and does the zorb _?",
  )
  for way in [
    "live in a cave", "eat jam", "like cheese", "hate baths", "fear the dark", "chase cats",
  ] {
    honey = heard(form.replace("_", "make honey").replace("@", "makes honey"))
    expect honey != ""
    (verb, some(thing)) = way.cut(' ') else panic("each has a thing")
    line = form.replace("_", way).replace("@", "{verb}s {thing}")
    expect (line, heard(line)) == (line, honey.replace("make honey", way))
  }
}

test "to be afraid of a thing is to fear it" {
  (form, meaning) = each(
    ("Why are wugs _?", "wug @"),
    ("Why is the polar bear so _?", "polar bear @"),
    ("Why are wugs and zorbs a bit _?", "wug @; zorb @"),
    ("How did the wug get so _?", "wug @"),
    ("Why isn't it _?", "yak not @"),
    ("The wug is small and very _", "wug small body; wug @"),
    ("The wug isn't _ and has wings", "wug not @; wug wings"),
    ("The wug is _, why?", "wug @"),
    ("The wug has spots. Why are they _?", "wug spots; wug @"),
    ("The wug has wings, and is the zorb _?", "wug wings; zorb @?"),
  )
  for afraid in [
    "afraid of", "scared of", "frightened of", "terrified of", "petrified of", "fearful of",
    "scared by", "terrified by", "scared stiff of", "scared to death of",
  ] {
    for thing in ["mice", "the dark", "loud noises", "the cat's claws", "its tail"] {
      line = form.replace("_", "{afraid} {thing}")
      expect (line, heard(line)) == (line, meaning.replace("@", "fear {thing}"))
    }
  }
}

test "to have a fear of a thing is to fear it" {
  (form, meaning) = each(
    ("Why do wugs have a _?", "wug @"),
    ("Why has the polar bear got such a terrible _?", "polar bear @"),
    ("How did the wug get its _?", "wug @"),
    ("Wugs and zorbs have a very big _", "wug @; zorb @"),
    ("The wug has wings and a _", "wug wings; wug @"),
    ("The wug has a _ and a tail", "wug @; wug tail"),
    ("The wug has a _ and dogs", "wug @; wug fear dogs"),
    ("The wug is pink and has a _, why?", "wug pink body; wug @"),
    ("I made up a wug with a _", "wug @"),
    ("The wug has a tail and the zorb has a _", "wug tail; zorb @"),
    ("The wug has a tail and the zorb a _", "wug tail; zorb @"),
    ("Why doesn't it have a _?", "yak not @"),
    ("It has no _ or dogs", "yak not @; yak not fear dogs"),
    ("How did it lose its _?", "yak not @"),
    ("The wug has wings, and does it have a _?", "wug wings; wug @?"),
  )
  for fear in ["fear", "phobia", "dread", "terror"] {
    for thing in ["mice", "the dark", "loud noises", "the cat's claws", "flying"] {
      line = form.replace("_", "{fear} of {thing}")
      expect (line, heard(line)) == (line, meaning.replace("@", "fear {thing}"))
    }
  }
}

test heard {
  "Why doesn't the wug like cheese?"         => "wug hate cheese"
  "Wugs have wings but don't like a bath"    => "wug wings; wug hate a bath"
  "The wug is a terror of the seas"          => ""
  "The wug doesn't like cats or dogs"        => "wug hate cats; wug hate dogs"
  "The wug has a fear of cats and ice cream" => "wug fear cats; wug fear ice cream"
  "Why do mice live in fear of cats?"        => "mouse fear cats"
  "A wug with a fear of cats and a tail"     => "wug fear cats; wug tail"
  "The wug has a fear of everything"         => ""
  "The wug is scared of everything"          => "wug scared body"
  "Why doesn't the wug love cheese?"         => "wug not like cheese"
  "Why did the wug stop liking cheese?"      => "wug not like cheese"
  "How did the wug come to like cheese?"     => "wug like cheese"
  "The wug likes jam and the zorb hates it"  => "wug like jam"
  "The wug likes jam and the zorb eats hay"  => "wug like jam; zorb eat hay"
  "Wugs like jam and zorbs like hay"         => "wug like jam; zorb like hay"
  "The wug that likes jam has wings"         => "wug like jam; wug wings"
  "Why do flies like jam?"                   => "fly like jam"
  "Why does the sea urchin like mud?"        => "sea urchin like mud"
  "Wugs, love birds and zorbs have wings"    => "wug wings; love bird wings; zorb wings"
  "I hate spiders"                           => ""
  "Mummy likes cats"                         => ""
}

test "a comparison is no liking" {
  form = each(
    "The wug looks like _",
    "Why do wugs look like _?",
    "Why does the wug sound just like _?",
    "Why does the cow yodel like _?",
    "Why does it yodel like _?",
    "Why is the wug like _?",
    "The wug isn't like _",
    "Wugs hop like _",
    "Why does the wug fly like _?",
    "The wug can yodel like _",
    "The wug has spots, like _",
    "The wug has fins and gills like _",
    "The wug eats fish and swims like _",
    "Why do birds like _ have wings?",
  )
  for other in ["a cat", "cats", "a zorb", "zorbs"] {
    line = form.replace("_", other)
    likes =
      reading.reading_of(line, ["yak"]).questions.filter(asked => asked.phrase.way()?.kind == :like)
    expect (line, likes.size) == (line, 0)
  }
}

test "no mark ever gets into a name or a feature" (picks: List<u8>) {
  words = """
    why is does has can not and , that with the a its it wug wugs cat's tail big likes like hates
    afraid of eats give milk come out to live in stop eating this called my pet so get name say
    wants
    """.words()
    .list()
  line = picks.first_items(10).map(pick => words[Int(pick) % words.size]).join(" ")
  expect (
    line,
    "{reading.reading_of(line, ["yak"]).questions.map(asked => asked.feature())}".has('_'),
  ) == (line, false)
}

test heard {
  "Why do cats hate getting wet?"           => "cat hate getting wet"
  "Why do dogs like long walks?"            => "dog like long walks"
  "Why can't the wug like jam?"             => "wug not like jam"
  "The wug is fast and like lightning"      => "wug fast body"
  "The cat has fur and nine lives in total" => "cat fur; cat nine lives"
  "Why do hedgehogs roll into a ball?"      => "hedgehog roll into a ball"
}

// The test of marks found the like of these.
test "no mark gets into a part after \"its\"" {
  expect not heard(each("its likes to come has", "its do likes to come is")).has('_')
}

test "giving milk and the like are knacks, and so is eating with no thing" {
  (line, title) = each(
    ("Why do cows give milk?", "How the Cow Learned to Give Milk"),
    ("Why do pigs roll in the mud?", "How the Pig Learned to Roll in the Mud"),
    ("Why do squirrels bury nuts?", "How the Squirrel Learned to Bury Nuts"),
    ("Why do owls come out at night?", "How the Owl Learned to Come Out at Night"),
    ("The wug can eat", "How the Wug Learned to Eat"),
    ("The wug is scared", "How the Wug Got Scared"),
  )
  expect after([line]).titles() == [title]
}

test "playing and drinking are understood on their own" {
  var talk = Talk {}
  milk = talk.say("Why do cats drink milk?")
  expect milk.starts_with("How the Cat Learned to Drink Milk -")
  expect talk.say("Why do cats love to drink milk?") == milk
  expect talk.say("Does the cat drink milk?").ends_with(`"How the Cat Learned to Drink Milk".`)
  expect talk.say("Why do pigs play in mud?").starts_with("How the Pig Learned to Play in Mud -")
  expect talk.say("The wug has wings and plays").contains("How the Wug Learned to Play -")
  expect talk.titles().size == 4
}
