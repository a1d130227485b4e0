// Checks where a knack falls among the tales of the animal's own parts that it's done with.
import random { Rng }
import /src/talks { after }

const spraying = "Why do elephants spray water with their trunks?"

test "the elephant gets its trunk before it sprays water with it" {
  earlier: List<Text> = each([], ["Why do elephants spray water?"])
  expect after(earlier + [spraying]).endings() == ["Trunk", "Water"]
}

test "it loses its trunk after that, even if the line has the knack twice" (n: u8) {
  line = "Wug{n}s spray water. They spray water with their trunks"
  expect after([line, "The wug{n} has no trunk"]).endings() == ["Trunk", "Water", "Trunk"]
}

test "the goat fights with its horns while it has them" {
  talk = after(["The goat has no horns", "Why do goats fight with their horns?"])
  expect talk.titles()[1..]
    == ["How the Goat Learned to Fight", "How the Bull Won the Goat's Horns"]
  expect talk.titles()[0].starts_with("How the Goat ") and talk.endings()[0] == "Horns"
}

// What the Wug does with its own parts, and how the titles of the deed and the parts end.
data Use { said: Text, deed: Text, parts: List<Text> }

const uses: List<Use> = [
  Use { said: "spray water with its trunk", deed: "Spray Water", parts: ["Trunk"] },
  Use { said: "swim with its fins and tail", deed: "Swim", parts: ["Fins", "Tail"] },
  Use { said: "dig with long, sharp claws", deed: "Dig", parts: ["Claws"] },
  Use { said: "eat hay with its tusks", deed: "Eat Hay", parts: ["Tusks"] },
  Use { said: "build nests with twigs with its beak", deed: "With Twigs", parts: ["Beak"] },
  Use { said: "fight with its tail feathers", deed: "Fight", parts: ["Tail Feathers"] },
]

fn Use.random_remark(self, edit rng: Rng) -> Text {
  part = @parts[rng.below(@parts.size)]
  match rng.below(8) {
    0 | 1 => "The wug has its {part}"
    2 | 3 => "The wug has no {part}"
    4 => "The wug won the yak's {part}"
    5 => "The zorb has no {part}"
    else => "The wug has a wibble{rng.below(99)}"
  }
}

fn Use.expect_in_order(self, titles: [Text]) {
  deed = titles.find_where(title => title.ends_with(@deed)) else panic("it was asked for")
  for at, title in titles {
    if not @parts.any(part => title.ends_with(part)) { continue }
    if title.starts_with("How the Wug Got") or title.starts_with("How the Wug Won") {
      expect (titles, at < deed) == (titles, true)
    } else if title.starts_with("How the Wug Lost") or title.contains("the Wug's") {
      expect (titles, at > deed) == (titles, true)
    }
  }
}

test "what's done with an animal's own part comes between its origin and its loss" (seed: u16) {
  set_time_limit(120s)
  var rng = random.new(seed)
  for use in uses {
    remarks = List.filled_by(6, _ => use.random_remark(edit rng))
    line = "Why does the wug {use.said}?"

    // If the knack is old, it's only the one line's tales that are placed around it.
    plain = ["Why does the wug {use.said.cut_text(" with its").0.cut_text(" with long").0}?"]
    use.expect_in_order(
      after(plain[..] + [(remarks[..2] + [line] + remarks[2..]).join(". ")]).titles()
    )

    // Two parts that were told of beforehand may never have been had together.
    start = if use.parts.size == 1 { rng.below(remarks.size) } else { 0 }
    use.expect_in_order(after(remarks[..start] + [line] + remarks[start..]).titles())
  }
}

test "tales already told may rule that out, and the knack still gets its own" (n: u8) {
  var talk = after(["The wug{n} has no teeth", "The wug{n} has horns"])
  are_had_together = talk.endings() == ["Horns", "Teeth"]
  _ = talk.say("The wug{n} can bite with its horns")
  expect talk.endings()
    == if are_had_together { ["Horns", "Bite", "Teeth"] } else { ["Bite", "Teeth", "Horns"] }
}
