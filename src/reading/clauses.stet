// Cuts a sentence at each question and introduction, and sets aside the words that only lead up to
// them.
import /src/words/english
import /src/words/grammar { is_about_asking, is_article, is_verb_form, is_why_or_how, link_of }
import /src/words/signals
import /src/words/vocabulary { is_among }
import ./lists
import ./sentences
import ./steps/favourite_animals
import ./steps/inversions
import ./steps/namings

// An introduction goes on to say something, as in "a flibber with wings", and a name doesn't.
pub type Kind = statement | question | yes_or_no | whereabouts | introduction | name | lead_up

// The words leave out the "why" or the "this is" that opened the clause.
// A clause that `only_asks` is a yes-or-no question, or is within one.
pub data Clause { kind: Kind, words: List<Text>, only_asks: Bool = false }

// "How fast is it?" asks for a measure, and not for a tale.
const measures = "many much fast old far high heavy strong often deep"

const introductions: List<Text> = [
  "this is",
  "i made up",
  "i've made up",
  "i have made up",
  "i invented",
  "i've invented",
  "i have invented",
]

pub fn clauses_of(spoken: [Text]) -> List<Clause> {
  sentence = without_animal_called(without_manners(spoken))
  var clauses = List<Clause>(), kind: Kind = :statement, start = 0, only_asks = false
  for at in 0..sentence.size {
    if at < start { continue }
    (next_kind, size) = opener(sentence[start..at], sentence[at..], kind) else continue
    words = sentences.without_lead_in(sentence[start..at])
    end = start_of_lead_up(words, kind, next_kind)
    clauses.append([
      Clause { kind, words: words[..end], only_asks },
      Clause { kind: :lead_up, words: words[end..] },
    ])
    kind = next_kind
    start = at + size
    only_asks = kind == :yes_or_no or (only_asks and kind == :introduction)
  }

  clauses.push(Clause { kind, words: sentences.without_lead_in(sentence[start..]), only_asks })
  clauses.flat_map(with_name_apart).filter(clause => not clause.words.is_empty())
}

// Leaves off an ending such as "please" or ", Mummy".
fn without_manners(words: [Text]) -> [Text] {
  var end = words.size
  for at, word in reverse words {
    if word == "," or (word == "please" and at + 1 == end) {
      end = at
    } else if not is_small_talk(word) {
      break
    }
  }

  words[..end]
}

// Turns "an animal called a flibber" into "this is a flibber", or in "why is an animal called a
// flibber pink", into just "a flibber".
fn without_animal_called(words: [Text]) -> List<Text> {
  at = words.find("called") else return words
  if words.get(at - 1) != "animal" { return words }
  start =
    (words[..at].find_last_where(word => is_article(word) or link_of(word) is not none) else at - 1)
  before = words[..if is_article(words[start]) { start } else { at - 1 }]
  rest = words[at + 1..]
  name = if rest.first() is some(first) and is_article(first) { rest[1..] } else { rest }
  opening = before[(before.find_last_where(is_why_or_how) else -1) + 1..]
  is_subject = not opening.is_empty()
    and opening.all(word => is_among(word, "is was has does did can could not"))
  before + if is_subject { ["a"] + name } else { ["this", "is", "a"] + name }
}

// Parts "a flibber and it has wings" into a name and a statement.
fn with_name_apart(clause: Clause) -> List<Clause> {
  if clause.kind != :introduction { return [clause] }
  words = clause.words
  end = sentences.end_of_name(words)
  named = words[..end].find_where(word => word is "called" | "named")
  name = words[
    ..if named is some(at) and namings.begins_a_name(words[at..]) { at } else { end }
  ].filter(word => link_of(word) is none)

  // "A wug flies" has a verb, and "fruit flies" hasn't.
  has_verb =
    name.any(is_article) and name.any(word => is_verb_form(word) and english.is_plural(word))
  if has_verb or (end < words.size and link_of(words[end]) != :also) { return [clause] }
  end_of_list = lists.end_of_names(words, first: end)
  var rest = copy words[end_of_list..]
  while rest.first() is some(first) and link_of(first) == :also { _ = rest.remove(0) }
  if rest.first() is some(first) and (link_of(first) is not none or is_verb_form(first)) {
    rest.insert(0, "it")
  }

  [
    Clause { ..clause, kind: :name, words: name + words[end..end_of_list] },
    Clause { ..clause, kind: :statement, words: rest },
  ]
}

// If the words begin a new clause, returns its kind, and how many words it takes to open it.
// `before` is the clause so far, which is of this `kind`.
fn opener(before: [Text], words: [Text], kind: Kind) -> (Kind, Size)? {
  if inversions.opens_yes_or_no(before, words, is_why: kind is :question | :whereabouts) {
    return (:yes_or_no, 0)
  }

  if inversions.opens_where(before, words) { return (:whereabouts, 1) }
  for size in 2..=min(4, words.size) {
    is_complete = size == words.size or is_article(words[size])
    if is_complete and introductions.has(words[..size].join(" ")) { return (:introduction, size) }
  }

  // In "the wug that is my pet is a bird", the pet isn't the subject.
  is_subject = before.last() is not some(last) or (last != "of" and link_of(last) != :being)
  if is_subject and favourite_animals.start_of_name(words) is some(at) {
    return (:introduction, at)
  }

  match words {
    ["how", "come", ..] => (:question, 2)
    ["how", "to", ..] => none
    ["how", word, ..] if is_among(word, measures) => none
    ["how", word, verb, ..]
      if vocabulary.look_named(word) is not none and link_of(verb) is not none => none
    ["why" | "how", ..] => (:question, 1)
    else => none
  }
}

// Returns where the words stop saying something, and only lead up to the next clause.
fn start_of_lead_up(words: [Text], kind: Kind, next_kind: Kind) -> Size {
  var rest = words
  while rest.find_last_where(word => link_of(word) == :also) is some(at)
      and (at + 1 == rest.size or rest[at + 1..].any(is_about_asking)) {
    rest = rest[..at]
  }

  // With no "and" or comma to go by, as in "it has a tail do you know why".
  end = (rest.find_last_where(word => not is_small_talk(word)) else -1) + 1
  if rest.size == words.size and rest[end..].any(is_about_asking) { rest = rest[..end] }
  says_something = match kind {
    :question | :whereabouts => true
    :introduction => not rest.any(is_about_asking)
    // "Does anybody remember" only leads up to its "why".
    :yes_or_no =>
      rest.any(is_known_feature) or (rest.size < words.size and not rest.any(is_about_asking))
    // Whatever is said of an animal before a yes-or-no question counts, as it would by itself.
    :statement if next_kind == :yes_or_no and (rest.first() == "it" or may_name_an_animal(rest)) =>
      true
    else => states_a_feature(rest, is_set_apart: rest.size < words.size)
  }

  if says_something { rest.size } else { 0 }
}

// "The cow has spots" does, and "my sister is wondering" doesn't. A feature that isn't known
// counts only after "has", and with a comma or an "and" to end it.
fn states_a_feature(words: [Text], is_set_apart: Bool) -> Bool {
  if words.any(word => signals.is_marked(word)) and not words.any(is_about_asking) { return true }
  link = words.find_where(word => link_of(word) is some(:has | :being | :can | :having))
    else return false
  if favourite_animals.without_mine(words) != words { return true }
  if words.any(is_about_asking) { return false }
  if words.any(word => namings.is_name(word) or word is "called" | "named") { return true }
  if is_set_apart and link_of(words[link]) == :has and words[0] is "the" | "a" | "an" | "it" {
    return true
  }

  words[link + 1..].any(is_known_feature)
}

fn is_known_feature(word: Text) -> Bool {
  vocabulary.is_known_part(word) or vocabulary.is_known_adjective(word) or vocabulary.is_verb(word)
}

fn is_small_talk(word: Text) -> Bool {
  is_about_asking(word) or is_among(word, "can could do would a about to")
}

// Whether skipped words, such as "look at the zebra", may have changed who "it" is.
pub fn may_name_an_animal(words: [Text]) -> Bool {
  nouns = words.filter(word => not vocabulary.is_known_adjective(word))
  for at, noun in nouns {
    is_picked_out = at > 0
      and is_article(nouns[at - 1])
      and nouns.get(at + 1) is not some("story" | "tale" | "question")
    if vocabulary.is_common_animal(noun) { return true }
    if (is_picked_out or (english.is_plural(noun) and noun != "this"))
        and not is_about_asking(noun) {
      return true
    }
  }

  false
}
