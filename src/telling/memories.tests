import /src/features/phrases { part }
import ./mishaps
import ./teller { Question }

// The elephant gets a trunk, and then loses it.
fn trunk_tales() -> Mythology {
  var mythology = Mythology()
  for is_missing in [false, true] {
    _ = teller.answer(edit mythology, Question {
      animal: "elephant",
      phrase: part("trunk"),
      is_missing,
    })
  }

  mythology
}

// Returns the words of a tale in which the elephant stretches the giraffe's neck, and what it uses.
fn stretching_at(at: Size, seed: u8) -> (Text, Event) {
  mythology = trunk_tales()
  plot = Plot {
    hero: "giraffe",
    culprit: "elephant",
    phrase: part("neck").described_as("long"),
    mishap: mishaps.caused_by(:stretching)[0],
    motive: Motive { is_trick: true, words: "" },
  }

  var scene = Scene { mythology, at, plot, event: Event {} }, rng = random.new(seed)
  scene.draw_on_the_past(edit rng)
  (scene.plot.narrate(turn: 0).paragraphs.join(" "), scene.event)
}

test "a trunk is foretold before it is gained" (seed: u8) {
  (text, event) = stretching_at(0, seed)
  expect text.contains("This was before the Elephant got its trunk.") and text.count("trunk") == 1
  expect event.used.is_empty()
}

test "a trunk is used while it is had" (seed: u8) {
  (text, event) = stretching_at(1, seed)
  expect text.contains("The Elephant took hold with its trunk")
  expect event.used == [part("trunk").of("elephant")]
}

test "a trunk is missed after it is lost" (seed: u8) {
  (text, event) = stretching_at(2, seed)
  expect text.contains("By then the Elephant had no trunk.") and text.count("trunk") == 1
  expect event.used.is_empty()
}
