// Works out when a way of life lasts.
import ./aliases
import ./mythology { Mythology, Tale }
import ./phrases { Phrase }
import ./ways { Way }

// Returns the animal's way of life that the tale is about, if it's about one.
pub fn way_in(tale: Tale, animal: Str) -> Way? {
  if tale.story.hero == animal { tale.story.phrase.way() } else { none }
}

// Returns the position of the first tale in which the way of life is given up, or in which anything
// that it takes is lost.
pub fn end_of(mythology: Mythology, animal: Str, phrase: Phrase) -> Size? {
  claim if result is some(at) { at < mythology.tales.size }

  way = try phrase.way()
  needed = [phrase.of(animal)] + way.needs(animal)
  mythology.tales.find_where(tale => {
    // An older file may have the loss in other words.
    tale.event.lost is some(lost)
      and (needed.has(lost) or (tale.event.gained is none and aliases.is_of(tale, animal, way)))
  })
}
