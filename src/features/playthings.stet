// Reads back what a knack is done with, such as the gills of "breathe with gills". Nobody can tell
// whether that's a part, so the knack takes it as if it were, and no answer says that it is.
import /src/mythology { Feature }
import /src/words/english
import /src/words/grammar { content_of, is_a_preposition }
import /src/words/vocabulary { is_known_part, is_look }
import ./ownership
import ./phrases { Phrase }
import ./ways { Owned }

// Returns the words after a knack's "with".
pub fn thing_of(phrase: Phrase) -> List<Text>? {
  if phrase.form != :knack { return none }
  thing = try phrase.noun.cut_text(" with ").1
  english.words_of(thing)
}

// Another animal's part, and the words that lead up to it, as "the fleas on" do to "the cat's
// tail".
pub data Borrowed { lead: List<Text>, owner: Text, noun: Text }

pub fn borrowed_by(phrase: Phrase) -> Borrowed? {
  thing = try thing_of(phrase)
  if not thing.any(word => word.ends_with("'s") or vocabulary.is_common_animal(word)) {
    return none
  }

  (start, Owned { owner: some(owner), noun }) = try ways.part_in(thing) else return none
  Borrowed { lead: thing[..start], owner, noun }
}

pub fn Borrowed.words(self) -> List<Text> { @lead + english.words_of("the {@owner}'s {@noun}") }

// Returns the knack with another name for its thing's owner.
pub fn with_owner(phrase: Phrase, part: Borrowed) -> Phrase {
  claim result.look == ""

  deed = english.words_of(phrase.noun.cut_text(" with ").0)
  phrases.knack(deed + ["with"] + part.words())
}

// Each word of the thing might be a part of the animal's own, with the looks that come before it.
pub fn possible_parts(phrase: Phrase, animal: Str) -> List<Feature> {
  claim every part in result { part.animal == animal }

  own = thing_of(ownership.without_borrowed(phrase)) else return []
  if own.any(word => word.ends_with("'s") or word is "my" | "your" | "our") { return [] }
  end = own.find_where(is_a_preposition) else own.size
  words = content_of(own[..end]) + own[end..].filter(word => is_known_part(word))
  var parts = List<Phrase>(), looks = List<Text>()
  for at, word in words {
    if is_look(word) and at + 1 < words.size {
      looks.push(word)
      continue
    }

    part = phrases.part(word)
    parts.append([part] + looks.map(look => part.described_as(look)))
    looks.clear()
  }

  parts.map(part => part.of(animal))
}
