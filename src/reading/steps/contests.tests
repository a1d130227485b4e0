import server/scenarios { run_command }
import /src/hearings { heard }
import /src/reading/reading
import /src/runs { last_reply, saved_titles, titles_for, with_tool }

fn heard_with_a_book(line: Str) -> Text { heard(line, in_the_book: ["yak", "wug", "mummy"]) }

test "the ways to say that a part was won" {
  expect heard_with_a_book(
    each(
      "The wug won the pig's wings.",
      "The wug won its wings from the pig.",
      "How did the wug win the pig's wings?",
      "Why did the wug win its wings from the pig?",
      "Mummy, can you tell me how the wug won the pig's wings, please?",
      "The wug won the pig's wings, why?",
      "Wugs won their wings from pigs",
      "Why do wugs win pigs' wings?",
      "wug wins pigs wings",
      "The wug won both of the pig's own wings",
      "The wug has won a pair of wings from a pig",
      "The wug won it's wings back from the pig",
      "The wug won my friend's pig's wings",
      "The wug won its wings from the farmer's pig",
      "I made up a wug. It won the pig's wings",
      "I made up a wug that won the pig's wings",
      "I made up a wug and it won its wings from the pig",
      "The wug won its wings from the pig and the zorb",
      "The wug got its wings from the pig.",
      "How did the wug get its wings from the pig?",
      "Why did the wug get its wings from the pig?",
      "Wugs get their wings from pigs",
      "The wug has got wings from a big pig",
      "The pig lost its wings to the wug.",
      "How did the pig lose its wings to the wug?",
      "Why did the pig lose its wings to the wug?",
      "Why do pigs lose their wings to wugs?",
      "The pig has lost its wings to the wug",
      "pig lost its wings to wug",
      "The pig lost wings to the wug",
      "I made up a pig. The wug got its wings from it",
      "I made up a wug. The pig lost its wings to it",
    )
  ) == "wug < pig wings"
}

test "where, when and why make no difference, and nor does what's said of the loser" {
  contest = each("won the pig's wings", "won its wings from the pig", "got its wings from the pig")
  tail = each(
    "in a race",
    "in a fight at the fair",
    "last week",
    "long ago",
    "one day",
    "yesterday",
    "too",
    "fair and square",
    "with a trick",
    "because the pig was slow",
    "when it was asleep",
    "by cheating",
    "that had spots",
    ", who was sad",
  )
  expect heard_with_a_book("The wug {contest} {tail}") == "wug < pig wings"
  expect heard_with_a_book("The wug {contest} {tail} and is pink")
    == "wug < pig wings; wug pink body"
}

test heard_with_a_book {
  "The wug won the pig's wings and horns"                   => "wug < pig wings; wug < pig horns"
  "The wug won its wings, zorbles and horns from the pig"   => "wug < pig wings; wug < pig zorbles; wug < pig horns"
  "The wug won the pig's wings and zorble in a race"        => "wug < pig wings; wug < pig zorble"
  "The wug won its wings and zorble from the pig"           => "wug < pig wings; wug < pig zorble"
  "It won the fox's tail and the polar bear's ears"         => "yak < fox tail; yak < polar bear ears"
  "It won the fox's tail, and its ears from the zorb"       => "yak < fox tail; yak < zorb ears"
  "It won its tail from the fox and the zorb's ears"        => "yak < fox tail; yak < zorb ears"
  "It won its tail from the monkey and ears from a zorb"    => "yak < monkey tail; yak < zorb ears"
  "It won the pig's blue wings and horns"                   => "yak < pig wings; yak < pig horns; yak < pig blue wings"
  "It won the spider's eight legs"                          => "yak < spider legs; yak < spider eight legs"
  "It won its super long neck from the swan"                => "yak < swan neck; yak < swan long neck"
  "It won the zorb's black and white stripes"               => "yak < zorb stripes; yak < zorb black stripes; yak < zorb white stripes"
  "Giraffes won their necks from swans"                     => "giraffe < swan neck"
  "It won the foxes' tails"                                 => "yak < fox tail"
  "It won the fruit fly's wings"                            => "yak < fruit fly wings"
  "It won its wings from the fruit fly"                     => "yak < fruit fly wings"
  "Wugs and zorbs won the pig's wings"                      => "wug < pig wings; zorb < pig wings"
  "It won the pig's wings and the zorb won the cow's horns" => "yak < pig wings; zorb < cow horns"
  "It won the pig's wings and zorbs won the cow's horns"    => "yak < pig wings; zorb < cow horns"
  "It won the pig's wings and its tail is long"             => "yak < pig wings; yak long tail"
  "It won the pig's wings and zorbs have horns"             => "yak < pig wings; zorb horns"
  "It won the pig's wings and a tail"                       => "yak < pig wings; yak tail"
  "It won the pig's wings so it can fly"                    => "yak < pig wings; yak fly"
  "It won the pig's wings. They are blue"                   => "yak < pig wings; yak blue wings"
  "It has no tail and won the pig's wings"                  => "yak < pig wings; yak not tail"
  "It can fly and won the pig's wings"                      => "yak < pig wings; yak fly"
  "It eats jam and won the pig's wings"                     => "yak < pig wings; yak eat jam"
  "The wug that won the pig's wings is pink"                => "wug < pig wings; wug pink body"
  "The wug that won its wings from the pig eats jam"        => "wug < pig wings; wug eat jam"
  "Did the wug win the pig's wings?"                        => "wug wings?"
  "It can win the pig's wings"                              => "yak win the pig's wings"
}

test "nothing is won that's no part, or has no loser, or hasn't happened" {
  expect heard_with_a_book(
    each(
      "The wug won the race",
      "The wug won its wings",
      "The wug won a prize from the pig",
      "The wug won its wings from me",
      "The wug won the bat's power to fly",
      "The wug won its power to fly from the bat",
      "The wug won the lion's roar",
      "The wug won the pig's love of mud",
      "The wug never won the pig's wings and horns",
      "Why didn't the wug and the zorb win the pig's wings?",
      "The wug nearly won the pig's wings",
      "The wug didn't get its wings from the pig",
      "The wug tried to win the pig's wings",
      "The wug wants to fly and win the pig's wings",
      "Who won the pig's wings?",
      "Which animal won the pig's wings?",
      "I won the pig's wings",
      "The bunny won the rabbit's long ears",
    )
  ) == ""
}

expect not heard_with_a_book("The wug won its fear of claws from the pig").contains("<")

test heard_with_a_book {
  "It got its tail from the fox and its ears from the rabbit" => "yak < fox tail; yak < rabbit ears"
  "It got the spots on its back from the leopard"             => "yak < leopard spots"
  "It lost its wings and horns to the cow"                    => "cow < yak wings; cow < yak horns"
  "It lost its tail to the fox and its ears to the rabbit"    => "fox < yak tail; rabbit < yak ears"
  "It lost its two blue wings to the wug"                     => "wug < yak wings; wug < yak two wings; wug < yak blue wings"
  "It lost its tail to the fox. It is pink"                   => "fox < yak tail; yak pink body"
  "It lost its tail to the fox and has big ears"              => "fox < yak tail; yak big ears"
  "Foxes lost their tails to wugs"                            => "wug < fox tail"
  "It got its spots from the mud and its tail from the fox"   => "yak < fox tail; yak spots"
  "It got its tail from the fox and its spots from the mud"   => "yak < fox tail; yak spots"
  "It lost its tail to the fox and its ears to the wind"      => "fox < yak tail; yak not ears"
  "It lost its ears to the wind and its tail to the fox"      => "fox < yak tail; yak not ears"
  "The zorb is pink. The wug got its tail from the zorb"      => "wug < zorb tail; zorb pink body"
  "The wug got its tail from the zorb. The zorb is pink"      => "wug < zorb tail; zorb pink body"
  "It won the zorb's horns. Wugs got tails from zorbs"        => "yak < zorb horns; wug < zorb tail"
  "Did the wug get its blue wings from the pig?"              => "wug blue wings?"
  "Did the pig lose its wings to the wug?"                    => "pig wings?"
}

// These are what the teller took each line for before it knew of contests.
test heard_with_a_book {
  "The leopard got its spots from the mud"         => "leopard spots"
  "The wug got its long neck from the zorb"        => "wug long neck"
  "The wug got its wings from its mummy"           => "wug wings"
  "The wug got its wings from the pig's mummy"     => "wug wings"
  "The rabbit got its long ears from the bunny"    => "rabbit long ears"
  "It got its wings from it"                       => "yak wings"
  "The wug rolls in mud and got its spots from it" => "wug roll in mud; wug spots"
  "The wug got its shell to hide from foxes"       => "wug shell"
  "The wug got a present from the pig"             => "wug present"
  "The wug got its power to fly from the bat"      => "wug power"
  "The wug got its sting from the bee"             => "wug sting from the bee"
  "The wug learned to fly from the bat"            => "wug fly from the bat"
  "The pig lost its wings to the zorb"             => "pig not wings"
  "The pig lost its blue wings to the wind"        => ""
  "The pig lost its wings to the pig"              => "pig not wings"
  "The pig lost its power to swallow"              => "pig not power"
  "The pig has no hands to fish"                   => "pig not hands"
  "The pig lost the race to the wug"               => "pig not race"
}

test heard_with_a_book {
  "The wug has wings. It got them from the pig"                   => "wug < pig wings; wug wings"
  "The wug has a curly tail and can fly. It won it from the zorb" => "wug < zorb tail; wug curly tail; wug fly"
  "The wug has wings that it won from the pig"                    => "wug < pig wings; wug wings"
  "The wug has wings, which it got from the pig, and horns"       => "wug < pig wings; wug wings; wug horns"
  "The pig has no wings. It lost them to the wug"                 => "wug < pig wings; pig not wings"
  "The pig had wings but lost them to the wug"                    => "wug < pig wings; pig wings"
  "The wug won them from the pig"                                 => ""
}

expect not heard_with_a_book("The pig has wings and lost to the wug").contains("<")

expect heard_with_a_book("It won its tail from the monkey last week") == "yak < monkey tail"

expect heard_with_a_book("It won two of the spider's legs")
  == "yak < spider legs; yak < spider two legs"

test "in any jumble, the word for the other animal is never told, and only parts are won" (
  picks: List<u8>,
) {
  pieces = """
    the wug won,it got,the pig lost,how did wugs win,its wings,its blue zorble,the fox's tail,them,
    from the pig,to the cat,from it,from the mud,and,and,but,that,with,on its back,not,can,is,has,
    likes,to,eats,plays,lives,fear of,favourite,name,why,does,so,two,.,fly,because,like,called
    """.split(',')
    .list()
  line = picks.first_items(12).map(pick => pieces[Int(pick) % pieces.size].trim()).join(" ")
  for said in [line, "the wug won its wings from the pig {line}", "{line} got horns from cows"] {
    found = reading.reading_of(said, ["yak"])
    for asked in found.questions + found.yes_or_no {
      words = "{asked.animal} {asked.loser else ""} {asked.phrase.words()}"
      is_part = asked.phrase.form is not :whole | :knack and not asked.is_missing
      expect (said, words.has('['), asked.loser is none or is_part) == (said, false, true)
    }
  }
}

test "each wording of a contest brings its one tale" with scenarios {
  with_tool(() => {
    for line in [
      "The wug won the pig's wings",
      "The wug won its wings from the pig",
      "The wug got its wings from the pig",
      "The pig lost its wings to the wug",
      "How did the wug get its wings from the pig?",
      "Why did the pig lose its wings to the wug?",
    ] {
      expect (line, titles_for(line)) == (line, ["How the Wug Won the Pig's Wings"])
    }

    expect saved_titles().size == 1 and not last_reply(["book"]).contains("Worm")
    expect last_reply(["help"]).contains("won the pig's wings")
  })
}

test "a named contest gives the winner the part, and takes it from the loser" with scenarios {
  with_tool(() => {
    title = "How the Cow Won the Rabbit's Horns"
    expect titles_for("How did the bunny lose its horns to the cow?") == [title]
    expect last_reply(["Does the cow have horns?"])
      == "The Cow has horns, as you can read in \"{title}\"."
    expect last_reply(["Does the rabbit have horns?"])
      == "The Rabbit has no horns any more, as you can read in \"{title}\"."
    expect last_reply(["about the cow"]) == "1. {title}"
  })
}

test "each part on a line is a contest of its own" with scenarios {
  with_tool(() => {
    line = "I made up a flibber. It got its tail from the fox and its ears from the rabbit."
    expect titles_for(line).sorted()
      == ["How the Flibber Won the Fox's Tail", "How the Flibber Won the Rabbit's Ears"]
    expect titles_for("Zebras won their stripes from horses")
      == ["How the Zebra Won the Horse's Stripes"]
    expect saved_titles().size == 3
  })
}

test "a look is the winner's, and comes after the contest" with scenarios {
  with_tool(() => {
    titles = titles_for("The wug got its blue wings and horns from the pig")
    expect titles.filter(title => title.ends_with("Wings"))
      == ["How the Wug Won the Pig's Wings", "How the Wug Got Its Blue Wings"]
    expect titles.has("How the Wug Won the Pig's Horns") and saved_titles().size == 3
    expect not last_reply(["book"]).contains("Pig's wings were as blue")
  })
}

test "an invented animal can be got from once the book has it" with scenarios {
  with_tool(() => {
    expect titles_for("The wug won the zorb's horns") == ["How the Wug Won the Zorb's Horns"]
    expect titles_for("The flibber got its tail from the zorb")
      == ["How the Flibber Won the Zorb's Tail"]
    expect saved_titles().size == 2
  })
}

test "the mud is no loser, and a race is no part" with scenarios {
  with_tool(() => {
    expect titles_for("The leopard got its spots from the mud") == ["How the Leopard Got Its Spots"]
    expect titles_for("The wug won the race") == [] and saved_titles().size == 1
  })
}

test "wings from its mummy are just wings" with scenarios {
  with_tool(() => {
    expect run_command("", input: "The wug got its wings from its mummy")
      == run_command("other", input: "The wug has wings")
  })
}
