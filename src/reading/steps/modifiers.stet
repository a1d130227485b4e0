// Turns the many words for how much, and for where, into the "very" and "on" that the reader skips.
// A knack keeps its words, as in "climb up trees", and so does a name.
import /src/reading/lists
import /src/words/english { is_plural }
import /src/words/grammar {
  content_of, determiners, directions, first_link, intensifiers, is_little_word, is_verb_form,
  is_verb_link, link_of, prepositions, pronouns,
}
import /src/words/vocabulary { is_among, is_common_animal, is_known_part, is_look }
import ./becomings

// What the words between two links tell of. In "is the wug blue", a subject runs on into its looks.
type Role = subject | subject_and_looks | looks | parts | knack

pub fn with_very_and_on(words: [Text]) -> List<Text> {
  var plain = List<Text>(), start: Size = 0, verb: Size = 0
  while start < words.size {
    rest = words[start..]
    piece = rest[..first_link(rest)]
    role = role_of(words, start, verb)
    if role == :parts and is_another_place(piece, plain) {
      plain.push("on")
    } else {
      plain.append(if role == :knack { piece } else { with_on(with_very(rest, role), role) })
    }

    end = start + piece.size
    link = words.get(end) else break
    plain.push(link)
    if link_of(link) != :also { verb = end }
    start = end + 1
  }

  plain
}

// The piece begins at `start`, and `verb` is where the latest verb before it is, or else 0.
fn role_of(words: [Text], start: Size, verb: Size) -> Role {
  require start <= words.size and verb < words.size

  rest = words[start..]
  piece = rest[..first_link(rest)]
  link = link_of(words[verb])

  // In "is the wug so big", only the "so" shows where the name ends.
  is_inverted = start == 1 and link == :being
  end_of_name = if is_inverted {
    piece.find("so") else piece.size
  } else {
    lists.end_of_new_animal(piece) else 0
  }

  first = content_of(piece[end_of_name..]).first_where(word => word != "to")
  if link == :can or (first is some(word) and is_verb_form(word)) { return :knack }
  if is_inverted { return :subject_and_looks }
  if verb == 0 and link != :being {
    return if piece.any(is_verb_form) { :knack } else { :subject }
  }

  is_before_verb = rest.get(piece.size) is some(next) and is_verb_link(next)
  if is_before_verb and verb != start - 1 { return :subject }
  if link is some(:being | :which) { return :looks }

  // What is got may be a look, as in "get super fast".
  is_got = words[verb + 1..] is ["so" | "and", next, ..] and next is not "many" | "few"
    or not piece.any(word => is_plural(word) or is_known_part(word) or word == "its")
  if is_got and becomings.is_a_getting(words, verb) { :looks } else { :parts }
}

// How much.

// Each may be a look too, as in "super powers".
const degree_words = "super duper extra mega ultra more"
const super_powers = "strength speed sight vision hearing power"

// Whether the word may be one of those that say how much.
pub fn is_degree(word: Text) -> Bool {
  is_among(word, degree_words) or is_among(word, intensifiers) or word is "too" | "much"
}

// Returns the first piece of the words.
fn with_very(words: [Text], role: Role) -> List<Text> {
  piece = words[..first_link(words)]
  var plain = List<Text>(), next = 0
  for at, word in piece {
    if at < next { continue }
    if size_of_a_bit(piece[at..]) is some(size) and piece.get(at + size) == "of" {
      plain.push("some")
      next = at + size + 1
    } else if size_of_degree(plain, words[at..], role) is some(size) {
      plain.push("very")
      next = at + size
    } else {
      plain.push(word)
    }
  }

  plain
}

// If the words begin by saying how much of a look there is, returns how many of them that takes.
fn size_of_degree(before: [Text], words: [Text], role: Role) -> Size? {
  is_of_looks = role is :looks | :subject_and_looks
  if size_of_amount(words, is_of_looks) is some(size) { return size }
  [word, next, ..] = words else return none
  if not (is_among(word, degree_words) or word is "pretty" | "way") or not may_be_a_look(next) {
    return none
  }

  last = before.last_where(earlier => not is_degree(earlier))
  begins_a_noun = last is some(earlier)
    and (is_among(earlier, determiners) or vocabulary.is_known_adjective(earlier))
  if role is :subject | :subject_and_looks and (last is none or begins_a_noun) {
    // "The super fast wug" is a name.
    noun = words.first_where(later => not (is_degree(later) or is_look(later)))
    is_owned = before.any(earlier => earlier.ends_with("'s") or is_among(earlier, pronouns))
    if not (is_owned or noun is some(part) and is_known_part(part)) { return none }
  }

  if is_of_looks and not begins_a_noun and (last is not some(owner) or not owner.ends_with("'s")) {
    return 1
  }

  has_noun = words.get(2) is some(noun) and is_plain_word(noun)
  if is_among(word, degree_words) and (is_look(next) or is_degree(next) or has_noun) {
    1
  } else {
    none
  }
}

// If the words begin with "a bit" or "a little", and a look comes next, returns its size.
pub fn size_of_amount(words: [Text], is_of_looks: Bool) -> Size? {
  if size_of_a_bit(words) is some(size) {
    return if words.get(size) is some(next) and may_be_a_look(next) { size } else { none }
  }

  // "A little blue", but not "a little blue and green bird".
  ["a", "little", look, ..] = words else return none
  is_last = words.get(3) is not some(next) or not is_plain_word(next)
  is_amount = is_of_looks
    and is_last
    and may_be_a_look(look)
    and becomings.are_looks(words[2..], may_guess: false)
  if is_amount { 2 } else { none }
}

fn size_of_a_bit(words: [Text]) -> Size? {
  if words.first() != "a" { return none }
  at = 1 + try words[1..].find_where(word => not is_among(word, "little tiny teeny wee"))
  if words[at] is "bit" | "tad" { at + 1 } else { none }
}

fn may_be_a_look(word: Text) -> Bool {
  is_degree(word)
    or (is_plain_word(word)
      and not (is_known_part(word) or is_common_animal(word) or is_plural(word))
      and not is_among(word, super_powers))
}

// Whether it could be a look or a noun.
fn is_plain_word(word: Text) -> Bool {
  link_of(word) is none
    and not is_little_word(word)
    and not is_among(word, prepositions)
    and (word == "round" or not is_among(word, directions))
}

// Where.

const locations = "on in at over under around from to"

// As in "sticking out" and "running all the way down".
const placings = """
  coming curling dangling going growing hanging jutting pointing poking running scattered spreading
  sprouting sticking stretching
  """
const before_a_place = "all way right halfway next close"
const after_a_direction = "a an the its his her their it them both each one top high low"

// As in "and on its tail", or the end of "up and down". `said` is all that came before the piece.
fn is_another_place(piece: [Text], said: [Text]) -> Bool {
  [.., last, joint] = said else return false
  at = piece.find_where(word => is_among(word, directions) or is_among(word, locations))
    else return false
  link_of(joint) == :also
    and start_of_place(piece[..at]) == 0
    and if piece.get(at + 1) is some(next) {
      is_among(next, after_a_direction)
    } else {
      last == "on"
    }
}

fn with_on(piece: [Text], role: Role) -> List<Text> {
  for at, word in piece {
    is_direction = is_among(word, directions)
    if not is_direction and not is_among(word, prepositions) { continue }
    (start, rest) = (start_of_place(piece[..at]), piece[at + 1..])
    is_picked_out = rest.first() is some(next) and is_among(next, after_a_direction)
    if not is_direction {
      if start < at and is_among(word, locations) { return piece[..start] + ["on"] + rest }
      if at > 0 { break }
    } else if is_picked_out or says_where(piece[..start], word, rest, role, has_lead: start < at) {
      if start == 0 { return ["on"] }
      return piece[..start] + ["on"] + if rest.first() == "of" { rest[1..] } else { rest }
    }
  }

  piece
}

// Returns where the words begin to lead up to a place, as "running all the way" does.
fn start_of_place(words: [Text]) -> Size {
  var rest = words
  while rest.last() is some(last)
      and (is_among(last, before_a_place) or (last == "the" and words.get(rest.size) == "way")) {
    rest = rest[..rest.size - 1]
  }

  before = if rest.last() == "straight" { rest[..rest.size - 1] } else { rest }
  verb = before.last() else return rest.size
  is_placing = is_among(verb, placings)
    or (before is [.., part, _]
      and is_plural(part)
      and verb.ends_with("ing")
      and not (is_known_part(verb) or is_look(verb)))
  if is_placing { before.size - 1 } else { rest.size }
}

// Whether a direction with no "its" or "the" after it says where, going by the words around it.
fn says_where(before: [Text], word: Text, after: [Text], role: Role, has_lead: Bool) -> Bool {
  is_of_looks = role is :looks | :subject_and_looks
  if word == "round" and (is_of_looks or not has_lead or before.is_empty()) { return false }
  last = before.last() else return is_of_looks or has_lead
  if last == "upside" or last.ends_with("'s") or is_among(last, determiners) { return false }
  if is_known_part(last) or is_plural(last) { return true }
  if word == "down" and is_look(last) and after.first() != "below" { return false }  // "soft down"
  is_before_noun = after.first() is some(next) and is_plain_word(next)
  not is_before_noun
    and (is_of_looks or word == "everywhere" or (is_plain_word(last) and not is_look(last)))
}
