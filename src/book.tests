import ./conversation
import ./features/phrases
import ./mythology { Event }
import ./reading/reading

fn tale_of(hero: Str, culprit: Str, paragraphs: List<Text>) -> Tale {
  title = "{hero} and {culprit}"
  Tale {
    event: Event {},
    story: Story {
      hero,
      culprit,
      phrase: phrases.body,
      mishap: "",
      is_trick: true,
      title,
      paragraphs,
    },
  }
}

// Each tale is put in ahead of those before it.
fn three_tales() -> Mythology {
  var mythology = Mythology()
  for tale in [
    tale_of("fox", "hen", ["Last."]),
    tale_of("cow", "hen", ["Next."]),
    tale_of("cow", "fox", ["First.", "And so on."]),
  ] {
    expect mythology.insert(0, tale)
  }

  mythology
}

expect collection(three_tales()) == """
  1. cow and fox
  --------------
  First.

  And so on.


  2. cow and hen
  --------------
  Next.


  3. fox and hen
  --------------
  Last.
  """

expect contents(three_tales()) == "1. cow and fox\n2. cow and hen\n3. fox and hen"
expect contents(three_tales(), "fox") == "1. cow and fox\n3. fox and hen"
expect contents(three_tales(), "wug").starts_with("I have no tales of the Wug yet.")
expect contents(Mythology()) == no_tales and collection(Mythology()) == no_tales

test "a tale is placed by its neighbours" {
  mythology = three_tales()
  expect placement(mythology, 0) == `This happened before "cow and hen".`
  expect placement(mythology, 1) == `This happened after "cow and fox" and before "fox and hen".`
  expect placement(mythology, 2) == `This happened after "cow and hen".`
}

// The claim on the collection takes `page` on trust.
test "laying out the book loses no word, and moves none" (seed: u8) {
  var mythology = Mythology(), words = ""
  name = each("wug", "żółw", "w".repeat(100))
  line = "the {name}{seed} has a curly tail, no legs and spots, and can fly"
  _ = conversation.tell(edit mythology, reading.reading_of(line).questions)
  expect mythology.tales.size == 5
  for at, tale in mythology.tales {
    words.add("{at + 1}. {tale.story.title} {tale.story.paragraphs.join(" ")} ")
  }

  printed = collection(mythology).words().filter(word => not word.starts_with("---"))
  expect printed == words.words().list()
}
