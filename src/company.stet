// Keeps whoever an animal lives with from being read as its part, as the words after a "with" are.
// After a home they're left out. Otherwise they're made one word, which only a knack opens again.
import ./english { singular }
import ./phrases { Phrase }
import ./reading { determiners, prepositions }
import ./sentences { first_link, is_verb_form, link_of }
import ./tangents { Tangent }
import ./verbs
import ./vocabulary { is_among }
import ./ways

pub fn plainly(sentence: [Text]) -> List<Text> {
  var plain = List<Text>(), rest = sentence, asks_where = false

  // Where the "live" is, while it's the latest verb.
  var verb: Size? = none
  while rest.first() is some(word) {
    if word == "with" and verb is some(at) and is_company(rest[1..]) {
      size = size_of_company(rest[1..], plain[at], before: plain.get(at - 1) else "")
      while plain.size > at + 1 and plain.last() is some("," | "and" | "together" | "along") {
        _ = plain.pop()
      }

      if not asks_where and is_only_living(plain[at..]) {
        if plain.get(at - 1) != "to" { plain[at] = verbs.marked(plain[at]) }
        plain.push(as_one_word(rest[1..=size]))
      }

      rest = rest[size + 1..]
      if runs_on(rest) { plain.push(",") }
      verb = none
      continue
    }

    if word is "why" | "how" | "where" { asks_where = word == "where" }
    if is_living(plain.last() else "", word) {
      verb = plain.size
    } else if word is "why" | "how" or link_of(word) == :which or verbs.begins_with_a_verb(rest) {
      verb = none
    }

    plain.push(word)
    rest = rest[1..]
  }

  plain
}

// Returns the knack, if the words have been through `plainly` and are of living with somebody.
pub fn knack_in(words: [Text]) -> Phrase? {
  opened = words.flat_map(word => word.words().map(part => "{part}"))
  if opened.size > words.size { phrases.knack(opened) } else { none }
}

// "Nine lives" and "eats live worms" aren't.
fn is_living(before: Text, word: Text) -> Bool {
  if word is "lived" | "living" { return true }
  word is "live" | "lives"
    and not is_among(before, determiners)
    and vocabulary.count_in(before) is none
    and (not is_verb_form(before) or singular(before) == "fly")
}

// A part isn't, as in "lives in a cave with its long tail".
fn is_company(words: [Text]) -> Bool {
  piece = words[..first_link(words)]
  noun = piece[..piece.find_where(word => is_among(word, prepositions)) else piece.size].last()
  noun is some(last) and not vocabulary.is_known_part(last) and not verbs.is_marked(piece[0])
}

// `before` is the word ahead of the `verb`, which is the "live".
fn size_of_company(words: [Text], verb: Text, before: Text) -> Size {
  tangent = Tangent { lists_deeds: false, is_of_one: verb == "lives", follows_parts: true }
  size = tangent.size_in(words)
  for at in 1..min(size, first_link(words)) {
    word = words[at]
    if tangents.opens_a_clause(word) { break }

    // As in "the wug that lives with bats eats jam".
    is_main_verb = link_of(before) == :which
      and singular(word) != "fly"
      and verbs.begins_with_a_verb(words[at..])
    begins_a_clause = is_pronoun(word) and verbs.begins_with_a_verb(words[at + 1..])
    if is_main_verb or begins_a_clause or verbs.is_marked(word) { return at }
  }

  size
}

// As "eats jam", "it has wings" and "can it fly" do, with no "and" before them.
fn runs_on(words: [Text]) -> Bool {
  first = words.first() else return false
  link_of(first) is none or (link_of(first) != :also and words.first_items(2).any(is_pronoun))
}

fn is_pronoun(word: Text) -> Bool { word is "it" | "he" | "she" | "they" }

// Whether the words are "live" or "lives happily", with no home or other place.
fn is_only_living(words: [Text]) -> Bool {
  words.first() is some("live" | "lives")
    and first_link(words) == words.size
    and not words.any(word => ways.is_a_preposition(word) or word is "underground" | "underwater")
}

// Only the first of a list is told of, as it is for any other knack.
fn as_one_word(company: [Text]) -> Text {
  end = company.find_where(word => link_of(word) is not none or tangents.opens_a_clause(word))
  var words = company[..end else company.size].filter(word => not is_among(word, "too also please"))
  if words.first() == "their" and words.pop() is some(last) { words.push(singular(last)) }
  said =
    words.map(word => if word is "his" | "her" | "their" and words.size > 1 { "its" } else { word })
  if said.first() == "no" { "without {said[1..].join(" ")}" } else { "with {said.join(" ")}" }
}
