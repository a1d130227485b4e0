// Reads back what a knack is done with, such as the gills of "breathe with gills". Nobody can tell
// whether that's a part, so the knack takes it as if it were, and no answer says that it is.
import /src/mythology { Feature }
import /src/words/grammar { content_of, is_a_preposition }
import /src/words/vocabulary { is_known_part, is_look }
import ./ownership
import ./phrases { Phrase }

// Each word of the thing might be a part of the animal's own, with the looks that come before it.
pub fn possible_parts(phrase: Phrase, animal: Str) -> List<Feature> {
  claim every part in result { part.animal == animal }

  own = ownership.without_borrowed(phrase).plaything() else return []
  if own.any(word => word.ends_with("'s") or word is "my" | "your" | "our") { return [] }
  end = own.find_where(is_a_preposition) else own.size
  words = content_of(own[..end]) + own[end..].filter(word => is_known_part(word))
  var parts = List<Phrase>(), looks = List<Text>()
  for at, word in words {
    if is_look(word) and at + 1 < words.size {
      looks.push(word)
      continue
    }

    part = phrases.part(word)
    parts.append([part] + looks.map(look => part.described_as(look)))
    looks.clear()
  }

  parts.map(part => part.of(animal))
}
