// Finds the other animals' parts that a knack names, as "bite the cat's tail" does.
import /src/mythology { Feature }
import /src/words/english { is_plural }
import /src/words/grammar { is_a_preposition, is_article, is_verb_form }
import /src/words/nouns { find_owner, without_keepers }
import /src/words/vocabulary { is_common_animal, is_known_part, is_look }
import ./phrases { Phrase }
import ./ways { Owned }

// Returns each such part, with its looks and all that it takes.
pub fn borrowed_needs(phrase: Phrase) -> List<Feature> {
  Set.of(pieces_of(phrase).flat_map(piece => needs_of(piece))).keys()
}

// Leaves those parts out, so that any that are still named are the animal's own.
pub fn without_borrowed(phrase: Phrase) -> Phrase {
  pieces = pieces_of(phrase)
  own = pieces.filter(piece => needs_of(piece).is_empty())
  words = own.flat_map(piece => piece)
  if own.size == pieces.size or words.is_empty() { phrase } else { phrases.knack(words) }
}

// Cuts "tie the cat's tail to the tip of its nose" into "tie", "the cat's tail", "to" and "the tip
// of its nose". Returns nothing if no part can be named.
fn pieces_of(phrase: Phrase) -> List<List<Text>> {
  if phrase.form != :knack { return [] }
  typed = english.words_of(phrase.noun)
  if not typed.any(word => word.ends_with("'s") or is_known_part(word)) { return [] }
  words = with_plain_owners(typed)
  var pieces = List<List<Text>>(), piece = List<Text>()
  for at, word in words {
    is_verb = at == 0 or (words[at - 1] == "to" and is_verb_form(word))
    stands_alone = is_verb or is_a_preposition(word) or word is "with" | "without"
    begins_a_noun = (is_article(word) or word == "its") and words.get(at - 1) != "of"
    if stands_alone or begins_a_noun { pieces.push(replace(edit piece, [])) }
    if stands_alone { pieces.push([word]) } else { piece.push(word) }
  }

  pieces + [piece]
}

// To bite the cat on the tail is to bite the cat's tail.
fn with_plain_owners(words: [Text]) -> List<Text> {
  var plain = List<Text>()
  for word in words {
    if plain[..] is [.., animal, "on" | "by", "the"]
        and is_known_part(word)
        and is_common_animal(animal) {
      owner = "{animal}'s"
      plain.truncate(plain.size - 3)
      plain.push(owner)
    }

    plain.push(word)
  }

  plain
}

fn needs_of(piece: [Text]) -> List<Feature> {
  if piece.size < 2 { return [] }
  some(Owned { owner: some(owner), noun }) = owned_in(piece) else return []
  part = phrases.part(noun)
  before_noun = piece[..piece.find_last_where(is_known_part) else piece.size]
  start = before_noun.find_last_where(word => word.ends_with("'s")) else before_noun.size
  looks = before_noun[start..].filter(word => is_look(word)).map(look => part.described_as(look))
  part.own_needs(owner) + ([part] + looks).map(named => named.of(owner))
}

// Reads "the cat's tail", "the back of my friend's cat's head" or "the tail of the cat". "A coat of
// fur" has no owner.
fn owned_in(piece: [Text]) -> Owned? {
  start = (piece.find_last_where(word => word == "of") else -1) + 1
  last = without_keepers(piece[start..])
  if find_owner(last) is not none { return ways.part_in(last)?.1 }
  is_owner = is_known_part(piece.get(start - 2) else "")
    and not last.any(is_known_part)
    and last.any(word => is_article(word) or is_plural(word) or is_common_animal(word))
  if is_owner { return ways.part_in(piece[..start] + last)?.1 }

  // Whatever is owned counts, as in "the farmer's cat".
  if piece[start..].any(word => word.ends_with("'s")) { return ways.part_in(piece[start..])?.1 }

  none
}
