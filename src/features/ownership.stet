// Finds the parts that a knack or a way of life names, and whose they are, as in "bite the cat's
// tail".
import /src/words/english { is_plural }
import /src/words/grammar { determiners, is_a_preposition, is_article, is_its, is_verb_form }
import /src/words/nouns { animal_named, find_owner, without_keepers }
import /src/words/vocabulary { is_adjective, is_among, is_common_animal, is_known_part, is_look }
import ./phrases { Phrase }
import ./ways

// A part that has no `owner` is the animal's own. A way of life leaves out its `looks`.
pub data Owned { owner: Text?, noun: Text, looks: List<Text> = [] }

// "the cat's tail", or "its tail"
pub fn Owned.words(self) -> List<Text> {
  whose = if @owner is some(animal) { "the {animal}'s" } else { "its" }
  english.words_of("{whose} {@noun}")
}

// The one part in a thing.

// Finds "its tail", "the cat's claws" or "the claws of the cat", and where it begins.
pub fn part_in(thing: [Text]) -> (Size, Owned)? {
  if thing.find_where(is_its) is some(at) {
    return (at, Owned { owner: none, noun: try noun_in(thing[at + 1..], thing[at] == "their") })
  }

  if thing.find("of") is some(at) and thing[..at].last() is some(noun) and is_known_part(noun) {
    return (start_of_noun(thing[..at]), try owned_by(thing[at + 1..], [noun]))
  }

  at = try find_owner(thing)
  start = start_of_noun(thing[..at])
  (start, try owned_by(thing[start..at] + [thing[at].trim_suffix("'s")], thing[at + 1..]))
}

// Returns where the last noun's words begin, as "the old" does in "the fleas on the old".
fn start_of_noun(words: [Text]) -> Size {
  claim result <= words.size

  (words.find_last_where(word => word == "of" or is_a_preposition(word)) else -1) + 1
}

fn owned_by(name: [Text], rest: [Text]) -> Owned? {
  owner = try animal_named(name)
  Owned { owner, noun: try noun_in(rest, name.last_items(1).any(word => english.is_plural(word))) }
}

// Looks are left out, since "its long tail" would use one that may have no origin yet.
fn noun_in(owned: [Text], has_several_owners: Bool) -> Text? {
  words = owned[..owned.find_where(is_a_preposition) else owned.size].filter(word => {
    word != "own" and not is_among(word, determiners) and not ways.is_an_amount(word)
  })

  if words.is_empty() or words.any(word => word.ends_with("'s")) { return none }
  first = words.find_where(is_known_part)
  last = words.find_last_where(is_known_part) else words.size - 1
  start = first else words.find_where(word => not is_adjective(word)) else last
  noun = words[start..=last].join(" ")
  is_one_each = vocabulary.is_one_each(english.singular(words[last]))
  if has_several_owners and is_one_each { english.singular(noun) } else { noun }
}

// If what a knack is done with is another animal's part, returns that, after the words that lead up
// to it, as "the fleas on" do to "the cat's tail".
pub fn plaything_of(knack: Phrase) -> (List<Text>, Owned)? {
  thing = try knack.plaything()
  if not thing.any(word => word.ends_with("'s") or is_common_animal(word)) { return none }
  (start, part) = try part_in(thing)
  if part.owner is none { none } else { (thing[..start], part) }
}

// All the parts in a knack.

// Returns each part of another animal's that the knack names, wherever in its words that is.
pub fn borrowed_by(knack: Phrase) -> List<Owned> {
  pieces_of(knack).filter_map(piece => borrowed_in(piece))
}

// Leaves those parts out, so that any that are still named are the animal's own.
pub fn without_borrowed(phrase: Phrase) -> Phrase {
  pieces = pieces_of(phrase)
  own = pieces.filter(piece => borrowed_in(piece) is none)
  words = own.flat_map(piece => piece)
  if own.size == pieces.size or words.is_empty() { phrase } else { phrases.knack(words) }
}

// Cuts "tie the cat's tail to the tip of its nose" into "tie", "the cat's tail", "to" and "the tip
// of its nose". Returns nothing if no part can be named.
fn pieces_of(phrase: Phrase) -> List<List<Text>> {
  if phrase.form != :knack { return [] }
  typed = english.words_of(phrase.noun)
  if not typed.any(word => word.ends_with("'s") or is_known_part(word)) { return [] }
  words = with_plain_owners(typed)
  var pieces = List<List<Text>>(), piece = List<Text>()
  for at, word in words {
    is_verb = at == 0 or (words[at - 1] == "to" and is_verb_form(word))
    stands_alone = is_verb or is_a_preposition(word) or word is "with" | "without"
    begins_a_noun = (is_article(word) or word == "its") and words.get(at - 1) != "of"
    if stands_alone or begins_a_noun { pieces.push(replace(edit piece, [])) }
    if stands_alone { pieces.push([word]) } else { piece.push(word) }
  }

  pieces + [piece]
}

// To bite the cat on the tail is to bite the cat's tail.
fn with_plain_owners(words: [Text]) -> List<Text> {
  var plain = List<Text>()
  for word in words {
    if plain[..] is [.., animal, "on" | "by", "the"]
        and is_known_part(word)
        and is_common_animal(animal) {
      owner = "{animal}'s"
      plain.truncate(plain.size - 3)
      plain.push(owner)
    }

    plain.push(word)
  }

  plain
}

fn borrowed_in(piece: [Text]) -> Owned? {
  if piece.size < 2 { return none }
  some(Owned { owner: some(owner), noun, .. }) = owned_in(piece) else return none
  before_noun = piece[..piece.find_last_where(is_known_part) else piece.size]
  start = before_noun.find_last_where(word => word.ends_with("'s")) else before_noun.size
  Owned { owner, noun, looks: before_noun[start..].filter(word => is_look(word)) }
}

// Reads "the cat's tail", "the back of my friend's cat's head" or "the tail of the cat". "A coat of
// fur" has no owner.
fn owned_in(piece: [Text]) -> Owned? {
  start = (piece.find_last_where(word => word == "of") else -1) + 1
  last = without_keepers(piece[start..])
  if find_owner(last) is not none { return part_in(last)?.1 }
  is_owner = is_known_part(piece.get(start - 2) else "")
    and not last.any(is_known_part)
    and last.any(word => is_article(word) or is_plural(word) or is_common_animal(word))
  if is_owner { return part_in(piece[..start] + last)?.1 }

  // Whatever is owned counts, as in "the farmer's cat".
  if piece[start..].any(word => word.ends_with("'s")) { return part_in(piece[start..])?.1 }

  none
}
