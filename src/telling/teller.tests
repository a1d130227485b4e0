import /src/features/phrases { part }
import ./narration { Story }

fn ask(edit mythology: Mythology, animal: Str, phrase: Phrase) -> Tale {
  at = answer(edit mythology, Question { animal, phrase }) else panic("no tale")
  mythology.tales[at]
}

test "a round belly comes of swallowing the wind, and asking again brings the same tale" {
  var mythology = Mythology()
  tale = ask(edit mythology, "cow", phrases.body.described_as("round"))
  expect tale.story.title == "How the Cow Got Round"
  expect tale.story.mishap is "bag of wind" | "great yawn"
  _ = ask(edit mythology, "pig", part("tail"))
  expect ask(edit mythology, "cow", part("tummy").described_as("fat")) == tale
  expect mythology.tales.size == 2
}

test "an origin that's asked for late is put before the tales that needed it" {
  var mythology = Mythology()
  _ = ask(edit mythology, "cow", phrases.body.described_as("round"))
  expect answer(edit mythology, Question { animal: "cow", phrase: part(each("mouth", "belly")) })
    == 0
}

test "a mishap isn't repeated while another would do" {
  var mythology = Mythology()
  first = ask(edit mythology, "giraffe", part("neck").described_as("long"))
  second = ask(edit mythology, "rabbit", part("ears").described_as("long"))
  expect first.story.mishap != second.story.mishap
}

test "a missing tail was won by another animal, and that is the origin of the winner's" {
  var mythology = Mythology()
  at = answer(edit mythology, Question { animal: "bear", phrase: part("tail"), is_missing: true })
    else panic("no tale")
  contest = mythology.tales[at]
  expect contest.event.lost == Feature { animal: "bear", stem: "tail" }
  expect ask(edit mythology, contest.story.culprit, part("tail")) == contest
  expect mythology.tales.size == 1
}

test "a part that nobody would win is simply lost" {
  var mythology = Mythology()
  at = answer(edit mythology, Question { animal: "wug", phrase: part("zorble"), is_missing: true })
    else panic("no tale")
  expect mythology.tales[at].story.title == "How the Wug Lost Its Zorble"
}

test "tails are won from real animals that have none, but not from one that was said to have one" {
  var mythology = Mythology()
  _ = ask(edit mythology, "frog", part("tail").described_as("long"))
  for n in 0..40 { _ = ask(edit mythology, "wug {n}", part("tail")) }
  losers = mythology.tales.filter_map(tale => tale.event.lost?.animal)
  expect losers.sorted() == ["gorilla", "guinea pig"]
}

test "an animal gets its wings before it learns to fly, and loses them after" {
  var mythology = Mythology()
  _ = answer(edit mythology, Question { animal: "wug", phrase: part("wings"), is_missing: true })
  _ = ask(edit mythology, "wug", phrases.knack(["fly"]))
  _ = ask(edit mythology, "wug", part("wings"))
  expect mythology.tales.map(tale => tale.story.phrase.stem) == ["wing", "to fly", "wing"]
  expect mythology.loss_of(part("wings").of("wug")) == 2
}

test "there's no tale if the parts that a knack needs were never had together" {
  var mythology = Mythology()
  story = ask(edit mythology, "pig", part("tail")).story
  for event in [Event { gained: part("tail").of("wug") }, Event { lost: part("eyes").of("wug") }] {
    expect mythology.insert(0, Tale { event, story })
  }

  phrase = phrases.knack(["see", "its", "tail"])
  expect answer(edit mythology, Question { animal: "wug", phrase }) is none
}

test "tales that are told one after another begin differently" {
  var mythology = Mythology(), beginnings = Set<Text>()
  for n in 0..8 {
    opening = ask(edit mythology, "wug {n}", part("zorble")).story.paragraphs[0]
    beginnings.add(opening.first_bytes(25))
  }

  expect beginnings.size == 8
}

test "an animal that can do nothing yet still gets its tale" {
  var mythology = Mythology()
  _ = ask(edit mythology, "wug", phrases.knack(["talk"]))
  for mishap in mishaps.caused_by(:sticking) + [mishaps.last_resort_for_part] {
    for verb in Set.of(deeds.words_in(mishap.script())) {
      story = Story { ..mythology.tales[0].story, phrase: phrases.knack([verb]) }
      event = Event { gained: story.phrase.of("wug") }
      _ = mythology.insert(mythology.tales.size, Tale { event, story })
    }
  }

  expect ask(edit mythology, "wug", part("mouth")).story.mishap == "pine sap"
}

fn contest(winner: Str, loser: Str, noun: Str) -> Question {
  Question { animal: winner, phrase: part(noun), loser }
}

test "any part can be won from any animal, and is then the one origin and the one loss" (n: u8) {
  var mythology = Mythology()
  (winner, noun) = ("wug{n}", each("tail", "legs", "mouth", "tail feathers", "zorble"))
  expect answer(edit mythology, contest(winner, "fox", noun)) == 0
  title = mythology.tales[0].story.title
  expect title.lower_ascii() == "how the {winner} won the fox's {noun}"
  expect ask(edit mythology, winner, part(noun)).story.title == title
  lack = Question { animal: "fox", phrase: part(noun), is_missing: true }
  expect answer(edit mythology, lack) == 0 and mythology.tales.size == 1
}

test "a part is won after the loser's tales of it, and before the winner's" (n: u8) {
  var mythology = Mythology()
  _ = ask(edit mythology, "zorb{n}", phrases.knack(["fly"]))
  _ = ask(edit mythology, "zorb{n}", part("wings"))
  expect answer(edit mythology, contest("wug", "zorb{n}", "wings")) == mythology.tales.size - 1
  expect answer(edit mythology, contest("yak", "wug", "wings")) == mythology.tales.size - 1
  expect answer(edit mythology, contest("zorb{n}", "yak", "wings")) is none
}

// The tale is as the teller used to save it, with nothing of its deeds in its record.
test "legs aren't won from an animal that the winner has raced" {
  var told = Mythology(), mythology = Mythology()
  _ = answer(edit told, contest("wug", "pig", "wings"))
  story = Story { ..told.tales[0].story, paragraphs: ["The Wug raced the Pig."] }
  expect mythology.insert(0, Tale { event: Event { ..told.tales[0].event, used: [] }, story })
  expect answer(edit mythology, contest("wug", "pig", "legs")) is none
  expect answer(edit mythology, contest("wug", "spider", "legs")) == 0
}
