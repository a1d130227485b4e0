// Reads "my pet is a dog" and "the zebra is my favourite", which only say which animal is meant.
import /src/words/english { is_plural, singular }
import /src/words/grammar {
  content_of, fillers, first_link, is_article, is_doing, is_little_word, link_of, prepositions,
}
import /src/words/vocabulary { is_among, is_common_animal, is_known_part }
import ./modifiers

pub fn is_favourite(word: Text) -> Bool { singular(word) is "favourite" | "favorite" }

// If the words begin with "my new pet", "my favourite animal of all" or the like, returns its size.
fn size_of_mine(words: [Text]) -> Size? {
  start = match words {
    ["my", ..] => 1
    ["one", "of", "my", ..] => 3
    else => return none
  }

  for at in start..words.size {
    word = words[at]
    if is_article(word) or link_of(word) is some(link) and link != :also { return none }
    more = words[at + 1..]
    if is_favourite(word) {
      // "My favourite bird", but not "my favourite bird's beak".
      size = first_link(more)
      return if more[..size].any(is_known_part) { none } else { at + 1 + size }
    }

    if singular(word) is "animal" | "pet" and not goes_on(more) { return at + 1 + first_link(more) }
  }

  none
}

// Whether there's more of the name, as there is after the "pet" of "my pet dog".
fn goes_on(words: [Text]) -> Bool {
  next = words.first_where(word => word == "of" or not is_little_word(word)) else return false
  link_of(next) is none and next != "of" and not is_among(next, prepositions)
}

// If the words begin with "my pet is", and an animal comes next, returns where its name begins.
pub fn start_of_name(words: [Text]) -> Size? {
  verb = try size_of_mine(words)
  if words.get(verb) is not some("is" | "are" | "was" | "were") { return none }
  start = verb
    + 1
    + try words[verb + 1..].find_where(word => not is_among(word, fillers) and word != "really")
  rest = words[start..]
  if rest is ["called", next, ..] {
    return if is_article(next) { start + 1 } else { none }
  }

  if modifiers.size_of_amount(rest, is_of_looks: true) is not none { return none }  // "a bit slow"
  is_name = is_article(rest[0])
    or is_bare_name(rest[..first_link(rest)], may_guess: words[..verb].any(is_favourite))
  if is_name { start } else { none }
}

// As "polar bears" is, and "brave" and "eating seeds" aren't. With `may_guess`, so is "okapi".
fn is_bare_name(words: [Text], may_guess: Bool) -> Bool {
  noun = words.last() else return false
  says_more = content_of(words).size < words.size
    or is_known_part(noun)
    or is_doing(words[0])
    or words.any(word => is_among(word, prepositions) or word == "named")
  is_noun =
    is_plural(noun) or is_common_animal(noun) or (may_guess and not vocabulary.is_look(noun))
  is_noun and not says_more
}

// Turns "the zebra is my favourite" into "the zebra is named", which only introduces the Zebra.
pub fn without_mine(statement: [Text]) -> List<Text> {
  var plain = List<Text>(), next = 0, follows_is = false
  for at, word in statement {
    if at < next { continue }
    if follows_is and size_of_mine(statement[at..]) is some(size) {
      while plain.last() is some(last) and link_of(last) != :being { _ = plain.pop() }  // "also"
      plain.push("named")
      next = at + size
    } else {
      plain.push(word)
    }

    follows_is = link_of(word) == :being or (follows_is and is_little_word(word))
  }

  plain
}
