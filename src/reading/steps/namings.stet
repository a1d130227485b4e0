// Takes a pet's or a person's own name out of a statement, before it can be read as a feature.
import /src/words/english
import /src/words/grammar {
  first_link, is_about_asking, is_article, is_pronoun, is_verb_form, link_of, pronouns,
}
import /src/words/vocabulary { is_among }

// Turns each "the wug's name is Bob" into "the wug's is named". A person becomes "I", who is no
// animal.
pub fn without_names(statement: [Text]) -> List<Text> {
  var plain = List<Text>(), follows_a_name = false
  for words in statement.chunks_by(word => link_of(word) == :also) {
    if words.all(word => link_of(word) == :also) {
      plain.extend(words)
    } else if naming_in(words, follows_a_name) is some(Naming { owner, rest }) {
      plain.append(as_subject(owner) + ["is", "named"] + after_name(rest))
      follows_a_name = true
    } else if not follows_a_name or words.any(says_more) {
      plain.extend(words)
      follows_a_name = words.last() == "name"
    }
  }

  plain
}

// `rest` begins with the name.
data Naming { owner: [Text], rest: [Text] }

fn naming_in(words: [Text], follows_a_name: Bool) -> Naming? {
  if words.find_where(is_name) is some(at) and at + 1 < words.size {
    (before, rest) = (words[..at], words[at + 1..])
    if before is [.., "has" | "with", "the"] { return Naming { owner: before[..at - 2], rest } }
    if before is ["the"] and first_link(rest) == rest.size { return Naming { owner: [], rest } }
  }

  verb = try words.find_where(word => link_of(word) == :being)
  (subject, rest) = (words[..verb], words[verb + 1..])
  if subject.find_where(is_name) is some(at) {
    owner = if subject.get(at + 1) == "of" { subject[at + 2..] } else { subject[..at] }
    return Naming { owner, rest }
  }

  // "Bob is its name"
  if rest.find_where(is_name) is some(at)
      and rest[..at].any(is_possessive)
      and first_link(rest) > at {
    return Naming { owner: rest[..at], rest: rest[at + 1..] }
  }

  // "It is called Bob", or "and mine is Sam"
  is_naming =
    begins_a_name(rest) or (follows_a_name and subject.last() is some(last) and is_possessive(last))
  if is_naming { Naming { owner: subject, rest } } else { none }
}

pub fn is_name(word: Text) -> Bool { english.singular(word) is "name" | "nickname" }

// "Called Bob" does, and "called a flibber" says what kind of animal it is.
pub fn begins_a_name(words: [Text]) -> Bool {
  words is ["called" | "named", next, ..] and not is_article(next)
}

const peoples_possessives = "my mine our ours your yours"

pub fn is_possessive(word: Text) -> Bool {
  word.ends_with("'s")
    or is_among(word, peoples_possessives)
    or is_among(word, "its his her hers their whose")
}

fn as_subject(owner: [Text]) -> List<Text> {
  words = owner.filter(word => not is_among(word, "real first last full middle new other"))
  last = words.last() else return []
  if last == "whose" { return words[..words.size - 1] + ["which"] }
  if is_among(last, peoples_possessives) or is_about_asking(last.trim_suffix("'s")) { return ["i"] }

  // As in "its funny name".
  at = words.find_last_where(word => word.ends_with("'s") or is_among(word, pronouns))
  if at is some(end) and not vocabulary.is_common_animal(last) { words[..=end] } else { words }
}

// What runs on after the name, as in "Bob has wings" or "Bob it has wings".
fn after_name(words: [Text]) -> List<Text> {
  end = first_link(words)
  if end < words.size and is_pronoun(words.get(end - 1) else "") {
    return ["and"] + words[end - 1..]
  }

  words[end..]
}

// Whether a word shows that what follows "Bob and" isn't just another name.
fn says_more(word: Text) -> Bool {
  link_of(word) is not none or english.is_plural(word) or is_verb_form(word) or word is "a" | "an"
}
