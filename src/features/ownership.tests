// Has random conversations about what one animal does to another's parts, and follows each part
// through the book as a reader would.
import random { Rng }
import /src/book
import /src/talks { Talk, after, reopened }

data Part { owner: Text, noun: Text, look: Text = "" }

// What the Crab does, and the parts that a reader would say it takes.
data Deed { said: Text, parts: List<Part> }

const tail = Part { owner: "cat", noun: "tail" }
const long_tail = Part { ..tail, look: "long" }
const horns = Part { owner: "wug", noun: "horns" }
const zorble = Part { owner: "hippo", noun: "zorble" }

const deeds: List<Deed> = [
  Deed { said: "bite the cat's tail", parts: [tail] },
  Deed { said: "bite the kitty's long tail", parts: [tail, long_tail] },
  Deed { said: "chew cat tails", parts: [tail] },
  Deed { said: "carry the cat by the tail", parts: [tail] },
  Deed { said: "bite off my friend's cat's tail at night", parts: [tail] },
  Deed { said: "build the yak the cat's tail", parts: [tail] },
  Deed { said: "stand on the tip of the wug's horns", parts: [horns] },
  Deed { said: "lick the back of the wug's horns", parts: [horns] },
  Deed { said: "kick the horns of the wug", parts: [horns] },
  Deed { said: "carry the hippopotamus's zorble", parts: [zorble] },
  Deed { said: "hang the cat's tail on the wug's horns", parts: [tail, horns] },
  Deed { said: "spray the wug's horns with the cat's tail", parts: [tail, horns] },
]

fn Part.is_gained_in(self, title: Str) -> Bool {
  words = "{@look} {@noun}".trim()
  title.starts_with("how the {@owner}")
    and (title.ends_with("got its {words}")
      or (title.contains(" won ") and title.ends_with("'s {words}")))
}

fn Part.is_lost_in(self, title: Str) -> Bool {
  if title.contains(" power to ") { return false }
  (loser, noun) = (title.cut_text(" won ").1 else title).trim_prefix("how ").cut_last(' ')
  loser.starts_with("the {@owner}") and not title.contains(" got ") and noun == @noun
}

fn Part.random_line(self, edit rng: Rng) -> Text {
  match rng.below(5) {
    0 | 1 => "The {@owner} has its {@look} {@noun}"
    2 => "The {@owner} has no {@noun}"
    3 => "The dog won the {@owner}'s {@noun}"
    else => "The crab has a wibble{rng.below(99)}"
  }
}

fn Deed.expect_only_while_had(self, edit talk: Talk) {
  titles = talk.titles().map(title => title.lower_ascii())
  var is_over = false
  for part in @parts {
    origin = titles.find_where(title => part.is_gained_in(title))
    loss = titles.find_where(title => part.is_lost_in(title))
    is_over = is_over or loss is not none
    for at, tale in talk.mythology.tales {
      text = tale.story.paragraphs.join(" ").lower_ascii()
      if titles[at].ends_with(@said) or text.contains("the crab could {@said},") {
        expect (@said, (origin else -1) < at < (loss else titles.size)) == (@said, true)
      }
    }
  }

  is_given_up = titles.any(title => title.ends_with("power to {@said}"))
  verdict = if is_over or is_given_up { "The Crab can't " } else { "The Crab can " }
  expect talk.say("Can the crab {@said}?").starts_with(verdict)
}

// An earlier version saved the one for "bite the kitty's long tail", with a tail of the Crab's in
// its record, and printed the other as its book.
const bite_a_tail: [u8] = embed "../golden/bite-a-tail.json"
const bite_a_tail_book: [u8] = embed "../golden/bite-a-tail.txt"

expect "\n{book.collection(reopened(bite_a_tail).mythology)}\n\n" == bite_a_tail_book.utf8()

test "a knack comes while each part that it names is had, and ends with it" (
  seed: u16,
  is_older: Bool,
) {
  set_time_limit(120s)
  var rng = random.new(seed), talk = if is_older { reopened(bite_a_tail) } else { Talk {} }
  var asked: List<Deed> = if is_older { [deeds[1]] } else { [] }
  for _ in 0..16 {
    deed = deeds[rng.below(deeds.size)]
    if rng.below(3) > 0 {
      _ = talk.say(deed.parts[rng.below(deed.parts.size)].random_line(edit rng))
      continue
    }

    reply = talk.say("The crab {if rng.below(5) == 0 { "can't" } else { "can" }} {deed.said}")
    if not reply.starts_with("By the tales") {
      expect reply.starts_with("How the Crab ")
      asked.push(deed)
    } else {
      expect deed.parts.size > 1  // Only two parts can fail to meet.
    }
  }

  for deed in asked { deed.expect_only_while_had(edit talk) }
  expect talk.say("Does the crab have a tail?").starts_with("No tale tells yet")
}

test "a part that a knack names is its owner's, and says nothing of the doer's" {
  deed = each(deeds)
  for part in deed.parts {
    var talk = after(["The crab can {deed.said}"])
    expect talk.say("Does the crab have its {part.noun}?").starts_with("No tale tells yet")
    expect talk.say("Does the {part.owner} have its {part.noun}?").contains(" as you can read in ")
    _ = talk.say("The crab has no {part.noun}")
    expect talk.say("Can the crab {deed.said}?").starts_with("The Crab can ")
  }
}

test "such a part isn't won away unasked" {
  wugs = List.filled_by(20, n => "The wug{n} has horns.").join(" ")
  deed = "The crab can bite the {each("rabbit", "bunny")}'s horns."
  lines: List<Text> = if each(true, false) { [deed, wugs] } else { ["{wugs} {deed}"] }
  expect not after(lines).titles().any(title => title.ends_with("Won the Rabbit's Horns"))
}

test "the crab bites the cat's tail while the cat has it, and has none of its own" {
  lines: List<Text> = ["The crab can bite the cat's tail", "The cat has a tail"]
  (bite, won) = ("How the Crab Learned to Bite the Cat's Tail", "How the Dog Won the Cat's Tail")
  expect after(lines).titles()[1..] == [bite]

  var talk = after(["The dog won the cat's tail"] + lines)
  expect talk.titles()[1..] == [bite, won] and talk.titles()[0].starts_with("How the Cat ")
  expect talk.say("Can the crab bite the cat's tail?")
    == "The Crab can't bite the cat's tail any more, as you can read in \"{won}\"."
  expect talk.say("Does the crab have a tail?").starts_with("No tale tells yet")
}
