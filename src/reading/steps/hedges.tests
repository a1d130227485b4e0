import /src/conversation
import /src/hearings { heard }
import /src/talks { after }

const puzzled = conversation.puzzled.words().list().join(" ")

test "the pig that did not lose its tail still has it" {
  var talk = after(["The pig has a tail"])
  expect talk.say("The pig did not lose its tail") == puzzled
  expect talk.titles() == ["How the Pig Got Its Tail"]
  expect talk.say("Does the pig have a tail?").starts_with("The Pig has a tail,")
}

test "what's denied or only possible brings no tale" {
  line = each(
    "Why don't cats lose their whiskers?",
    "The pig never lost its wings to the cow",
    "The pig almost lost its wings to the cow",
    "The wug might win the pig's wings",
  )
  expect after([line]).titles() == []
}

test "the line's other sentences still get their tales" {
  [title] =
    after(["The cow didn't lose its tail. The cow has spots."]).titles()[..] else panic("it's one")
  expect title.starts_with("How the Cow ") and title.ends_with(" Spots")
}

// Each has a plain verb for "_", or its past for "@".
const denials: List<Text> = [
  "The pig did not _",
  "The pig didn't ever _",
  "Pigs don't _",
  "It won't _",
  "The pig can't _",
  "The pig shan't _",
  "The pig might _",
  "The pig mightn't _",
  "The pig might one day _",
  "The pig might have @",
  "The pig might've @",
  "The pig never @",
  "The pig never once @",
  "The pig hasn't @",
  "The pig has never @",
  "The pig almost @",
  "The pig very nearly @",
  "The pig had nearly @",
  "The pig isn't going to _",
  "The pig didn't manage to _",
  "The pig did not, in the end, _",
  "The pig with wings never @",
  "The pig that can't fly might _",
  "No pig ever @",
  "I don't think that the pig @",
  "Why didn't the pig _",
  "Why don't pigs and zorbs _",
  "Why don't pigs with wings _",
  "Why hasn't the pig or the zorb @",
  "Why might the pig _",
  "How did the pig nearly _",
  "Mummy, why does the pig never _",
]

// A plain verb, its past, and what's lost or won.
const deeds: List<(Text, Text, Text)> = [
  ("lose", "lost", "its tail"),
  ("lose", "lost", "its tail, horns and long ears"),
  ("lose", "lost", "its tail or its roar"),
  ("lose", "lost", "its tail and horns to the cow"),
  ("lose", "lost", "its tail in a fight with the cat"),
  ("lose", "lost", "its fear of mice and dogs"),
  ("lack", "lacked", "a tail"),
  ("win", "won", "the cow's tail and horns"),
  ("win", "won", "its tail from the cow"),
  ("win", "won", "its tail"),
  ("get", "got", "its tail and horns from the cow"),
  ("get", "got", "its tail from the zorb"),
]

test "however losing or winning is denied, and whatever follows, it gives no tale" {
  denial = each(denials)

  // What describes the subject is still said of it.
  said = if denial.contains("with wings") {
    "pig wings"
  } else if denial.contains("can't fly") {
    "pig not fly"
  } else {
    ""
  }

  for (verb, past, thing) in deeds {
    line = denial.replace("_", "{verb} {thing}").replace("@", "{past} {thing}")
    expect (line, heard(line)) == (line, said)
    for more in [
      ". The cow has spots",
      ", but the cow has spots",
      " and why does the cow have spots",
    ] {
      expect (line + more, heard(line + more))
        == (line + more, "{said}; cow spots".trim_prefix("; "))
    }

    // As after any sentence that isn't understood, "it" is nobody.
    if said == "" { expect (line, heard("{line}. It has spots")) == (line, "") }
  }
}

test "so it is if the denial comes after the verb, or the part is the subject" {
  expect heard(
    each(
      "The pig lost no teeth",
      "The pig lost neither its tail nor its wings",
      "The pig lost none of its teeth",
      "The pig isn't missing its tail",
      "The pig's tail was never lost",
      "The pig's tail was nearly lost",
      "The pig's tail might be lost",
      "The pig's wings were not won by the wug",
      "The pig didn't lose its tail or win the cow's horns",
      "The pig might lose its tail and win the cow's horns",
    )
  ) == ""
}

test heard {
  "The pig lost its tail but not its wings or horns"      => "pig not tail"
  "The pig lost its tail, and nearly its ears"            => "pig not tail"
  "The pig lost its tail to the fox, not to the cow"      => "fox < pig tail"
  "The wug won the pig's wings but not its tail"          => "wug < pig wings"
  "The pig lost its tail but didn't lose its wings"       => "pig not tail"
  "The pig didn't lose its tail but lost its wings"       => "pig not wings"
  "The pig didn't lose its tail but won the cow's horns"  => "pig < cow horns"
  "The pig has spots and never lost its tail. It is pink" => "pig spots; pig pink body"
  "The pig never lost its tail and has spots"             => "pig spots"
  "The pig that never lost its tail has spots"            => "pig spots"
  "The pig can't fly or lose its tail"                    => "pig not fly"
}

// In these the denial is of something else, or nothing is told anyway.
test heard {
  "The pig can't fly and lost its tail"               => "pig not fly; pig not tail"
  "The pig that can't fly has lost its tail"          => "pig not fly; pig not tail"
  "The pig with no wings lost its tail"               => "pig not wings; pig not tail"
  "Pigs are not pink and lose their teeth"            => "pig not teeth"
  "Pigs don't fly and cows lose their teeth"          => "pig not fly; cow not teeth"
  "Nearly all pigs lose their teeth"                  => "pig not teeth"
  "No, the pig lost its tail"                         => "pig not tail"
  "I don't know why the pig lost its tail"            => "pig not tail"
  "The pig lost its tail and never sings"             => "pig not tail; pig not sing"
  "The pig lost its tail and has wings but not horns" => "pig not tail; pig wings; pig not horns"
  "The pig didn't get a tail"                         => "pig not tail"
  "The pig might have wings"                          => "pig wings"
  "Didn't the pig lose its tail?"                     => "pig not tail?"
  "Might the wug win the pig's wings?"                => "wug wings?"
}

expect heard("Why doesn't the pig that lost its tail sing?").starts_with("pig not tail")

test "in any jumble, the word for what's denied is never told" (picks: List<u8>) {
  words = """
    the pig it why did not never might almost lose lost won got its tail wings and but , that with
    from to cow's can is has plays likes favourite lives name
    """.words()
    .list()
  line = picks.first_items(12).map(pick => words[Int(pick) % words.size]).join(" ")
  for said in [line, "the pig never lost {line}", "{line} might win its tail"] {
    expect (said, heard(said).has('_'), heard(said).contains("denied")) == (said, false, false)
  }
}
