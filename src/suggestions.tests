// Types the questions that the teller suggests.
import server/scenarios { run_command }
import ./mythology { Mythology }
import ./names/matching
import ./runs { gains, losses, saved_titles, titles_after, with_tool }
import ./standing
import ./talks { after, request }

// The questions that a reply quotes, as they would be copied from the screen.
fn suggestions_after(line: Str) -> List<Text> {
  reply = run_command("", input: line).stdout
  expect reply.starts_with("\nNo tale tells yet")
  reply.split('"').filter(piece => piece.ends_with("?")).map(piece => "{piece}")
}

test "the questions that the teller suggests bring the origin and the loss" with scenarios {
  (line, what) = each(("Do cows have horns?", "Horns"), ("Can the cow fly?", "Power to Fly"))
  with_tool(() => {
    suggested = suggestions_after(line)
    expect suggested.size == 2
    _ = titles_after(suggested[..1])
    expect saved_titles().size == 1 and gains(saved_titles(), "the Cow", what).size == 1
    _ = titles_after(suggested[1..])
    expect saved_titles().size == 1 and losses(saved_titles(), "the Cow", what).size == 1
  })
}

test "of a look, the teller only suggests asking why it's so" with scenarios {
  with_tool(() => {
    suggested = suggestions_after("Is the cow round?")
    expect suggested.size == 1 and titles_after(suggested) == ["1. How the Cow Got Round"]
  })
}

// Each is a yes-or-no question, and whether it's of what can be lost.
const asked_after: List<(Text, Bool)> = [
  ("Does it have horns?", true),
  ("Doesn't it have a tail?", true),
  ("Has it got no zorble?", true),
  ("Does it have wool?", true),
  ("Does it have tail feathers?", true),
  ("Is it spotty?", true),
  ("Is its sting gone?", true),
  ("Can it fly?", true),
  ("Is it blind?", true),
  ("Can it yodel?", true),
  ("Can it wag its tail?", true),
  ("Did it learn to spike spike?", true),
  ("Can it climb up trees?", true),
  ("Is it able to say hello?", true),
  ("Does it live in a cave?", true),
  ("Does it eat jam?", true),
  ("Does it like a bath?", true),
  ("Does it hate mud?", true),
  ("Is it afraid of the cat's claws?", true),
  ("Does it chase its tail?", true),
  ("Is it round?", false),
  ("Is it super brave?", false),
  ("Is it not pink?", false),
  ("Does it have a long neck?", false),
  ("Does it have a hundred legs?", false),
  ("Is its nose wet?", false),
  ("Is its zorby blue?", false),
]

test "a question that is suggested works as typed, and is of what was asked after" {
  // Some of these names have a verb, a part or a look in them, or another name.
  name = each("cow", "polar bear", "sheep", "fruit fly", "bunny", "t. rex", "big foot", "ßig émü")
  for (line, can_be_missing) in asked_after {
    opening = "about the {name}"
    :ask(heard) = request("{opening}. {line}") else panic("it's a question")
    [asked] = matching.as_told(Mythology(), heard.yes_or_no)[..] else panic("it's of one feature")
    suggested = after([opening, line]).replies[1].split('"').filter(piece => piece.ends_with("?"))
    expect (line, suggested.size) == (line, if can_be_missing { 2 } else { 1 })
    for at, question in suggested {
      tales = after([question]).mythology.tales
      event = (tales.last() else panic("{question} brings no tale")).event
      expect (question, if at == 0 { event.gained } else { event.lost })
        == (question, some(asked.feature()))
      expect question.contains(english.title_case(asked.animal)) or question.contains(asked.animal)
    }
  }
}

test "whatever a jumble asks after, what is suggested asks for just that" (picks: List<u8>) {
  words = """
    is does can has got no not and the a its it cow wug's polar bear fly sting spike long two tail
    zorby zorbles yodel super down round so with wet body my pet say moo
    """.words()
    .list()
  line = "Does " + picks.first_items(8).map(pick => words[Int(pick) % words.size]).join(" ")
  for opening in ["Does", "Is", "Can"] {
    for asked in reading.reading_of(line.replace("Does", opening), ["yak"]).yes_or_no {
      reply = standing.answer(Mythology(), asked)
      for at, question in reply.split('"').filter(piece => piece.ends_with("?")) {
        understood = reading.reading_of(question, ["zorb"]).questions
        expect understood.map(one => (one.feature(), one.is_missing))
          == [(asked.feature(), at == 1)]
      }
    }
  }
}
