import ./phrases { part }

fn ask(edit mythology: Mythology, animal: Str, phrase: Phrase) -> Tale {
  at = answer(edit mythology, Question { animal, phrase })
  mythology.tales[at]
}

test "a round belly comes of swallowing the wind, and asking again brings the same tale" {
  var mythology = Mythology()
  tale = ask(edit mythology, "cow", phrases.body.described_as("round"))
  expect tale.story.title == "How the Cow Got Round"
  expect tale.story.mishap is "bag of wind" | "great yawn"
  _ = ask(edit mythology, "pig", part("tail"))
  expect ask(edit mythology, "cow", part("tummy").described_as("fat")) == tale
  expect mythology.tales.size == 2
}

test "an origin that's asked for late is put before the tales that needed it" {
  var mythology = Mythology()
  _ = ask(edit mythology, "cow", phrases.body.described_as("round"))
  expect answer(edit mythology, Question { animal: "cow", phrase: part(each("mouth", "belly")) })
    == 0
}

test "a mishap isn't repeated while another would do" {
  var mythology = Mythology()
  first = ask(edit mythology, "giraffe", part("neck").described_as("long"))
  second = ask(edit mythology, "rabbit", part("ears").described_as("long"))
  expect first.story.mishap != second.story.mishap
}
