// Finds where a yes-or-no question begins, by a verb that comes before its subject, and where one
// about a home does.
import /src/words/english { is_plural }
import /src/words/grammar {
  content_of, fillers, first_link, is_about_asking, is_article, is_pronoun, is_verb_form,
  is_verb_link, link_of, longest_subject, may_open_a_question, prepositions, pronouns,
}
import /src/words/vocabulary { is_among, is_common_animal }

// `before` is what the clause has had so far, and `is_why` says that a word such as "why" opened
// it.
pub fn opens_yes_or_no(before: [Text], words: [Text], is_why: Bool) -> Bool {
  verb = words.first() else return false
  if not may_open_a_question(verb) { return false }
  rest = words[1..].first_items(longest_subject)
    .filter(word => word == "of" or (word != "not" and not is_among(word, fillers)))

  // "Can you tell me" and "did you know" only lead up to something else.
  if rest[..] is ["you" | "i" | "we", next, ..] and is_about_asking(next) { return false }

  // In "why, Mummy, is it pink?" the verb is the one that the "why" was waiting for.
  if is_why and before.find_last_where(is_any_verb) is none { return false }
  last = before.last() else return true

  // This searches backward, so that a long line is read in linear time.
  is_first = before.find_last_where(word => not is_preamble(word)) is none
  if is_first and not is_about_asking(last) { return true }
  if last is "," | ":" | "and" | "but" | "or" or is_about_asking(last) {
    return begins_with_a_subject(rest, verb)
  }

  // As in "it has wings can it fly".
  (vocabulary.is_known_part(last) or vocabulary.is_known_adjective(last))
    and is_pronoun(rest.first() else "")
    and begins_with_a_subject(rest, verb)
}

// "Where do moles live" opens a question, and the end of "it is dark where moles live" doesn't.
pub fn opens_where(before: [Text], words: [Text]) -> Bool {
  words.first() == "where"
    and (before.last() is not some(last) or last == ":" or is_preamble(last))
    and dweller_in(words[1..]) is not none
}

// Returns "the mole", for "does the mole live" or "the mole lives now".
pub fn dweller_in(words: [Text]) -> [Text]? {
  verb = try words.first_items(longest_subject).find_where(word => word is "live" | "lives")
  rest = words[verb + 1..]
  if content_of(rest[..first_link(rest)]).is_empty() { words[..verb] } else { none }
}

fn is_any_verb(word: Text) -> Bool {
  may_open_a_question(word) or is_verb_link(word) or is_verb_form(word)
}

fn is_preamble(word: Text) -> Bool {
  link_of(word) == :also
    or word is "so" | "then"
    or is_about_asking(word)
    or (is_among(word, fillers) and not is_any_verb(word))
}

// "The pig pink" does, after "and is". "The size of a cat" is said of an earlier subject.
fn begins_with_a_subject(words: [Text], verb: Text) -> Bool {
  piece = words[..first_link(words)]
  first = piece.first() else return false
  has_verb = words.get(piece.size) is some(link) and completes(link, verb)
  if is_pronoun(first) or first == "you" { return has_verb or piece.size > 1 }
  may_be_a_name = is_article(first) or piece.any(is_plural)

  // In a list, it's the last name that has something said of it.
  is_listed = words[piece.size..] is ["and" | ",", next, ..]
    and not is_among(next, pronouns)
    and may_be_a_name
    and piece.size <= 3
    and not piece.any(vocabulary.is_known_part)
  if is_listed and begins_with_a_subject(words[piece.size + 1..], verb) { return true }

  if verb is "has" | "have" { return has_verb and may_be_a_name }
  is_being = link_of(verb) == :being
  if vocabulary.is_verb(first) { return false }
  if is_being and piece.any(word => word == "of" or is_among(word, prepositions)) {
    // "The neck of the giraffe long" is a subject and more.
    return piece is ["the", part, .., look]
      and vocabulary.is_known_part(part)
      and vocabulary.is_known_adjective(look)
  }

  named = piece.first_items(3).find_where(word => is_plural(word) or is_common_animal(word))
  if named is some(at) {
    // "And can count sheep backwards" has no subject.
    is_sure = is_being or at == 0 or is_article(first)
    return has_verb or piece.get(at + 1) is some(next) and (is_sure or vocabulary.is_verb(next))
  }

  // "And is the tallest animal" and "and is a dark blue" have none either.
  is_picked_out = is_among(first, "the its his her their") or (is_article(first) and not is_being)
  is_picked_out
    and piece.get(1) is some(noun)
    and not (vocabulary.is_known_adjective(noun) or noun.ends_with("est"))
    and (has_verb or piece.size > 2)
}

// As "got" does in "has the pig got wings".
fn completes(link: Text, verb: Text) -> Bool {
  if verb is "has" | "have" { return link is "got" | "had" }
  if link_of(verb) == :being { return link is "covered" | "can" }
  link_of(link) == :has or link is "become" | "turn"
}

// Leaves out what makes no difference to the answer: a "n't", "is it true that" or "do you think".
pub fn as_plain_question(question: [Text]) -> List<Text> {
  words = if question.get(1) == "not" { question[..1] + question[2..] } else { copy question }
  if words[..] is ["is", "it", "true", ..] | ["do", "you", "think", ..] {
    return words[if words.get(3) == "that" { 4 } else { 3 }..]
  }

  words
}
