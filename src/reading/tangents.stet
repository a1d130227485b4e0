// Finds where a sentence comes back from words that give no tale, such as what an animal wants.
import /src/words/english { is_plural }
import /src/words/grammar {
  conjunctions, determiners, first_link, is_its, is_little_word, is_sure_helping_verb, is_verb_link,
  is_why_or_how, link_of, longest_subject, pronouns,
}
import /src/words/nouns { is_only_a_part }
import /src/words/vocabulary { is_among }
import ./steps/verbs

pub data Tangent {
  // A plain verb after an "and" may be more of it, as in "wants to fly and swim".
  lists_deeds: Bool,
  // The animal's next verb would end in "s".
  is_of_one: Bool,
  // It breaks into a list of parts, as in "has wings, wants to fly, and a long neck".
  follows_parts: Bool,
}

// A list of things, which any verb after an "and" ends.
pub const of_things = Tangent { lists_deeds: false, is_of_one: true, follows_parts: false }

// Returns how many of the words belong to the tangent, as those before `start` do.
pub fn Tangent.size_in(self, words: [Text], start: Size = 1, in_a_clause: Bool = false) -> Size {
  claim result <= words.size

  // After "that" or "because", the verbs are the tangent's own.
  var has_a_clause = in_a_clause
  for at in start..words.size {
    (before, word, rest) = (words.get(at - 1) else "", words[at], words[at + 1..])
    if is_why_or_how(word) and rest.first() != "to" { return at }
    if link_of(word) == :also {
      if @ends_before(rest, joint: word, has_a_clause) { return at }
    } else if opens_a_clause(word) {
      has_a_clause = true
    } else if not has_a_clause and before is not "to" | "be" and link_of(before) != :also {
      // As in "the wug that wants to fly has wings".
      if is_sure_helping_verb(word) or (word == "have" and not @is_of_one) { return at }
    }
  }

  words.size
}

pub fn opens_a_clause(word: Text) -> Bool {
  link_of(word) == :which or word is "because" | "where" or is_among(word, conjunctions)
}

// Whether the words after this `joint` are no part of it.
pub fn Tangent.ends_before(self, words: [Text], joint: Text, has_a_clause: Bool = false) -> Bool {
  start = words.find_where(word => not is_aside(word)) else return false
  (first, rest) = (words[start], words[start..])
  if is_among(first, "it he she they i we you") { return true }
  if not (is_sure_helping_verb(first) or verbs.begins_with_a_verb(rest)) {
    return has_subject_and_verb(rest)
      or (@follows_parts and is_only_a_part(rest[..first_link(rest)]))
  }

  if joint is "or" | "nor" or (first == "flies" and not @is_of_one) { return false }
  if not (@lists_deeds or has_a_clause) { return true }
  joint == "but"
    or is_sure_helping_verb(first)
    or is_plural(first)
    or (not @is_of_one and is_among(first, "have like love hate want"))
}

fn is_aside(word: Text) -> Bool {
  word == "then"
    or (is_little_word(word)
      and not is_sure_helping_verb(word)
      and not [pronouns, determiners].any(list => is_among(word, list)))
}

// As "the zorb is pink" and "zorbs eat jam" have, and "some flies" hasn't.
pub fn has_subject_and_verb(words: [Text]) -> Bool {
  end = first_link(words)
  if end == 0 { return false }
  if words.get(end) is some(verb) and is_verb_link(verb) {
    // The peas aren't the subject in "the wug that wants to eat jam and peas has wings".
    return not (verb is "has" | "is" and is_plural(words[end - 1]))
  }

  for at in 1..min(end, longest_subject) {
    if is_sure_helping_verb(words[at]) { return true }                 // "but wolves do not"
    is_a_noun = words[at] is "fly" | "flies" or is_its(words[at - 1])  // "its roar"
    if not is_a_noun and verbs.begins_with_a_verb(words[at..end]) { return true }
  }

  false
}
