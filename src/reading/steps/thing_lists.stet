// Gives each thing of a way of life its own verb, so that "eats grass and leaves" becomes "eats
// grass and eat leaves", and leaves out what's only said of a thing.
import /src/features/ownership { Owned }
import /src/features/ways { Way }
import /src/names/capitals { Typed }
import /src/reading/lists
import /src/words/english { is_plural, singular }
import /src/words/grammar {
  Link, content_of, determiners, first_link, is_a_preposition, is_about_asking, is_becoming, is_its,
  is_verb_form, is_verb_link, link_of,
}
import /src/words/signals
import /src/words/vocabulary { is_among, is_common_animal, is_known_look, is_look }
import ./becomings

// The first of a list. Its `verb` is marked, and as it was typed. It `follows` any earlier
// "has" or "is". Straight after a "that", it's within a subject whose own verb may be still to
// come.
data Head { verb: Text, way: Way, is_denied: Bool, follows: Link?, is_in_subject: Bool }

pub fn with_a_verb_each(spoken: [Text], typed: Typed) -> List<Text> {
  words = with_looks_joined(spoken)
  var plain = List<Text>(), rest = words[..], head: Head? = none
  var is_denied = false, follows: Link? = none
  loop {
    piece = rest[..first_link(rest)]
    is_denied = is_denied or piece.any(word => word is "not" | "never")
    if way_in(piece) is some((verb, way)) {
      is_in_subject = follows is none and link_of(plain.last() else "") == :which
      head = Head { verb, way, is_denied, follows, is_in_subject }
      plain.extend(piece)
    } else if head is some(first)
        and as_item(first, plain.last() else "", rest, typed) is some(item) {
      plain.append(item)
    } else {
      // As in "Africa, deserts and Asia".
      later = rest[piece.size..]
      goes_on =
        head is some(first) and later is [_, _, ..] and is_a_place_name(later[1..], first, typed)
      if not (piece.is_empty() or goes_on) { head = none }
      plain.extend(piece)
    }

    rest = rest[piece.size..]
    if head is not none and not piece.is_empty() { rest = without_description(rest) }
    link = rest.first() else return plain
    plain.push(link)
    rest = rest[1..]
    if link_of(link) == :also { is_denied = false } else { head = none }
    if link_of(link) is some(:has | :being) {
      // To get afraid, or so fast, is to be so.
      is_being =
        is_becoming(link) and (rest.first() == "can" or becomings.are_looks(rest, may_guess: false))
      follows = if is_being { :being } else { link_of(link) }
    } else if link == "with" and signals.is_marked(rest.first() else "") {
      follows = :has  // "with a fear of cats and a tail"
    }
  }
}

fn way_in(piece: [Text]) -> (Text, Way)? {
  at = try piece.find_where(word => signals.is_marked(word))
  (piece[at], try ways.read_from([singular(signals.unmarked(piece[at]))] + piece[at + 1..]))
}

// Keeps "a big, dark cave" and "black and white cats" in one piece.
fn with_looks_joined(words: [Text]) -> List<Text> {
  var plain = List<Text>(), is_in_thing = false, next = 0
  for at, word in words {
    if at < next { continue }
    if not (is_in_thing and word is "," | "and" and joins_looks(plain, words[at + 1..])) {
      is_in_thing = signals.is_marked(word) or (is_in_thing and link_of(word) is none)
      plain.push(word)
    } else if word == "and" and words.get(at + 1) is some(right) and plain.pop() is some(left) {
      plain.push("{left}-and-{right}")
      next = at + 2
    }
  }

  plain
}

// "The dark and loud noises" are two things.
fn joins_looks(before: [Text], after: [Text]) -> Bool {
  [.., lead, left] = before else return false
  [right, next, ..] = after else return false
  is_noun = left == "orange" or (lead == "the" and left is "dark" | "cold" | "wet")
  is_known_look(left)
    and not is_noun
    and is_look(right)
    and not is_verb_form(right)
    and (next == "," or link_of(next) is none)
}

// Skips the "with claws" or "that have claws" of a thing, which aren't the animal's own.
fn without_description(words: [Text]) -> [Text] {
  [link, next, ..] = words else return words
  is_with = link == "with" and not is_its(next)
  if not is_with and link_of(link) != :which { return words }
  for at, word in words {
    if link_of(word) != :also { continue }
    rest = words[at + 1..]
    first = rest.first() else break
    piece = rest[..first_link(rest)]
    is_verb = is_verb_form(first) or is_verb_link(first)
    goes_back = piece.any(later => signals.is_marked(later) or later is "it" | "he" | "she")
      or if is_verb {
        is_with or is_plural(first) or first is "has" | "is"
      } else {
        is_subject(rest)
      }

    if goes_back { return words[at..] }
  }

  words[..0]
}

fn is_subject(words: [Text]) -> Bool {
  end = first_link(words)
  not content_of(words[..end]).is_empty() and is_verb_link(words.get(end) else "")
}

// Each is likelier to be a verb or its subject than to be a thing.
const not_items = """
  bury catch come did do doe drink give go goe grow he i it keep look need play right roll say she
  sit so take they too use we you
  """

// If the words after this `joint` begin with another thing, returns that with its verb.
fn as_item(head: Head, joint: Text, words: [Text], typed: Typed) -> List<Text>? {
  piece = words[..first_link(words)]
  start = try piece.find_where(word => not is_among(word, "not only just also sometimes"))
  is_named = is_a_place_name(words, head, typed)
  (lead, thing) = (piece[..start], with_owner(without_too(piece[start..], is_named), head.way))
  is_last = link_of(words.get(piece.size) else "") != :also

  // As in "the wug that lives in Peru and Chad has wings".
  ends_a_subject = is_named and head.is_in_subject and not is_plural(thing.last() else "")
  if (joint == "," and is_last and lead.is_empty() and not is_named)
      or thing.any(word => is_among(singular(word), not_items) or is_about_asking(word))
      or lists.is_comparison(piece, joint)
      or (begins_a_subject(words) and not ends_a_subject) {
    return none
  }

  has_place = thing.first() is some("in" | "on" | "under" | "underground" | "underwater")
  place: List<Text> = if has_place or head.way.place == "" { [] } else { [head.way.place] }
  way = try ways.read_from([head.way.kind.name] + place + thing)
  if not (has_place or is_named or is_plainly_a_thing(way, head)) { return none }
  denial: List<Text> = if head.is_denied and joint != "but" and lead.is_empty() {
    ["not"]
  } else {
    []
  }

  denial + lead + [singular(head.verb)] + place + thing
}

// Whether the words begin with a name, in a list of homes. "Spit" and "Tigers" are something else,
// however they're typed.
fn is_a_place_name(words: [Text], head: Head, typed: Typed) -> Bool {
  piece = words[..first_link(words)]
  name = content_of(piece[..piece.find_where(is_a_preposition) else piece.size])
  head.way.place is "in" | "on" | "under"
    and typed.has_name(piece)
    and name.last() is some(last)
    and not (is_common_animal(last) or name.any(is_verb_form))
}

// "And hay too" is a thing, but "and the pig too" may be another eater.
fn without_too(thing: [Text], is_named: Bool) -> [Text] {
  if thing is [first, .., "too"]
      and (is_named or first != "the")
      and not thing.any(is_common_animal) {
    thing[..thing.size - 1]
  } else {
    thing
  }
}

// In "the cat's claws and sharp teeth", the teeth are the cat's too.
fn with_owner(thing: [Text], first: Way) -> List<Text> {
  (some(part), some(noun)) = (first.part, thing.last()) else return thing
  if not (vocabulary.is_known_part(noun) and thing[..thing.size - 1].all(is_look)) { return thing }
  Way { kind: first.kind, part: Owned { ..part, noun } }.as_knack()[1..]
}

// As "cows and pigs have tails" does. Only so many names are tried, to keep to linear time.
fn begins_a_subject(words: [Text]) -> Bool {
  var rest = words
  for _ in 0..6 {
    if is_subject(rest) { return true }
    end = first_link(rest)
    if end == 0 or end == rest.size or not lists.begins_list(rest[..end]) { return false }
    rest = rest[end + 1..]
  }

  false
}

// "Big nuts" is, but "yodel songs" may be a knack, "small" a look and "a long tail" a part.
fn is_plainly_a_thing(way: Way, head: Head) -> Bool {
  if way.part is not none { return way.words.is_empty() }
  words = way.first_noun()
  (some(first), some(noun)) = (words.first(), words.last()) else return false
  if (vocabulary.is_known_part(noun) and head.follows == :has)
      or words[1..].any(word => is_verb_form(word) and singular(word) != "fly") {
    return false
  }

  if first == "being" { return way.kind != :live }
  if is_among(first, determiners) { return not words[..words.size - 1].any(is_common_animal) }
  if head.follows == :being and is_look(noun) { return false }

  // Another verb would agree with the first, as "flies" does with "eats".
  may_be_a_verb = is_plural(first) == is_plural(head.verb)
  if is_verb_form(first) {
    return first == "flies" and not may_be_a_verb and head.follows != :being
  }

  if way.kind == :live and not (is_plural(noun) and head.way.words.any(word => is_plural(word))) {
    return false
  }

  words[..words.size - 1].all(is_look)
    or (not is_plural(first) and (head.follows == :being or not may_be_a_verb))
}
