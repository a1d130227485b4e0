// Tells a list of animals, such as "zebras and tigers", from the other things that "and" can join.
import /src/words/english { is_plural }
import /src/words/grammar {
  first_link, is_about_asking, is_article, is_do, is_verb_form, is_verb_link, link_of,
  may_echo_a_verb, pronouns,
}
import /src/words/nouns { find_owner }
import /src/words/signals
import /src/words/vocabulary { is_adjective, is_among, is_common_animal, is_known_part }
import ./sentences

// The words of a name, with its article and its owner's "'s" but nothing else around it.
fn name_in(words: [Text]) -> List<Text> {
  words.filter(word => not is_among(word, "not neither both all do does did"))
}

// Returns where the last animal begins in "zebras and tigers stripy", which has no link yet to show
// where its subject ends. `verb` is the one that opened the question.
pub fn start_of_last_name(words: [Text], verb: Text?) -> Size {
  var start: Size = 0
  for at, word in words {
    link = link_of(word) else continue
    if link != :also or not is_only_a_name(words[start..at], words[at + 1..], verb) { break }
    start = at + 1
  }

  start
}

// "Polar bears" is only a name, and "bears brown" and "the bear growls" say something too.
fn is_only_a_name(words: [Text], next: [Text], verb: Text?) -> Bool {
  name = name_in(words).filter(word => not is_article(word))
  if name.size <= 1 { return true }
  last = name[name.size - 1]
  if find_owner(name) is some(at) {
    return at == name.size - 1
      or (is_known_part(last) and find_owner(next[..first_link(next)]) is not none)
  }

  has_verb =
    name[1..].any(word => if verb is none { is_verb_form(word) } else { vocabulary.is_verb(word) })

  if has_verb or name[..name.size - 1].any(word => is_plural(word) or is_among(word, pronouns)) {
    return false
  }

  if verb is some("is" | "was" | "does")
      or next.first() is some(word) and vocabulary.is_verb(word) {
    return false
  }

  is_plural(last)
    or is_common_animal(last)
    or (next.first() is some(word) and is_article(word) and not is_adjective(last))
}

// Returns the animals that a subject lists, leaving out such things as "well" and "the other day".
// The last item is returned apart, and is whatever stands before the verb.
pub fn items_in(subject: [Text]) -> (List<List<Text>>, List<Text>) {
  pieces = subject.split_where(word => link_of(word) == :also).map(piece => name_in(piece))
  last = pieces.last() else return ([], [])
  has_and = subject.any(word => word is "and" | "or" | "nor")
  var items = List<List<Text>>()
  for at in 0..pieces.size - 1 {
    if not sentences.joins_adjectives(pieces[at], pieces[at + 1])
        and is_listed(pieces[at], last, has_and) {
      items.push(pieces[at])
    }
  }

  (items, last)
}

// Whether the words name an animal, going by how like the last animal's they are.
fn is_listed(item: [Text], last: [Text], has_and: Bool) -> Bool {
  (some(noun), some(last_noun)) = (item.last(), last.last()) else return false
  if is_among(last[0], pronouns) or is_among(item[0], pronouns) { return false }
  is_parent = item.size > 1 and item[item.size - 2] is "mummy" | "mommy" | "daddy"  // "mummy bears"
  if (item.any(is_about_asking) and not is_parent) or item[1..].any(is_article) { return false }

  if find_owner(item) is not none { return true }
  if item[..item.size - 1].any(is_plural) { return false }
  if is_common_animal(noun) { return true }
  size = item.count(word => not is_article(word))
  if is_article(item[0]) or is_plural(noun) {
    has_and and (size == 1 or is_plural(noun) == is_plural(last_noun))
  } else {
    has_and and size == 1 and not is_article(last[0]) and not is_plural(last_noun)
  }
}

// Returns where the list ends in "a cat and a dog, and they bark". Its first name ends at `first`.
pub fn end_of_names(words: [Text], first: Size) -> Size {
  require first <= words.size

  has_articles = words.first() is some(word) and is_article(word)
  var at = first, end = first, has_and = false
  while words.get(at) is some(joint) and link_of(joint) == :also {
    item = words[at + 1..][..first_link(words[at + 1..])]
    has_and = has_and or joint == "and"
    at += 1 + item.size
    if item.is_empty() { continue }
    has_verb = words.get(at) is some(link) and link_of(link) != :also
    if has_verb or not is_another_name(item, has_articles) { break }
    if has_and { end = at }
  }

  end
}

// "A wug" and "polar bears" are, and "likes cats" isn't.
fn is_another_name(item: [Text], has_article: Bool) -> Bool {
  if item.first() is some(first) and is_article(first) != has_article { return false }
  match item.filter(word => not is_article(word))[..] {
    [noun] => is_common_animal(noun) or (is_only_a_noun(noun) and (has_article or is_plural(noun)))
    [word, noun] => is_common_animal(noun) and not is_verb_form(word)
    else => false
  }
}

// Returns the words after the "and" or comma that these begin with, unless they start a new clause.
pub fn next_item(words: [Text]) -> [Text]? {
  rest = words[try words.find_where(word => link_of(word) != :also)..]
  end = first_link(rest)
  item = rest[..end]
  has_verb = rest.get(end) is some(link) and is_verb_link(link)
  if item.is_empty() or has_verb or begins_list(item) or end_of_new_animal(item) is not none {
    return none
  }

  item
}

// Returns where a sentence turns to comparing another animal, as with "but not the horse", "and so
// do zebras" or "but the pig doesn't".
pub fn start_of_comparison(words: [Text]) -> Size? {
  verb = try words.find_where(is_verb_link)
  for at in verb + 1..words.size {
    if link_of(words[at]) != :also { continue }
    rest = words[at + 1..]
    piece = rest[..rest.find_where(word => link_of(word) == :also) else rest.size]
    if is_comparison(piece, joint: words[at]) { return at }
  }

  none
}

pub fn is_comparison(piece: [Text], joint: Text) -> Bool {
  name = piece.filter(
    word => not may_echo_a_verb(word) and not is_among(word, "so neither not too either")
  )
  noun = name.last() else return false
  is_animal = is_only_a_noun(noun)
    and not is_verb_form(noun)
    and not signals.is_marked(name[0])
    and (name[0] == "the" or (is_plural(noun) and (name.size == 1 or is_common_animal(noun))))
  is_animal and match piece {
    ["so" | "neither", verb, ..] => may_echo_a_verb(verb)
    ["not", next, ..] => next == "the" or is_common_animal(noun)
    [first, ..] if may_echo_a_verb(first) => joint == "nor"
    else => is_do(piece.get(name.size) else "")
  }
}

// If the words after an "and" turn to another animal's part, as "the pig's tail so curly" does,
// returns where the part ends.
pub fn end_of_new_part(words: [Text]) -> Size? {
  owner = try find_owner(words)
  part = words.find_last_where(is_known_part) else owner + 1
  if owner < part < words.size - 1 { part + 1 } else { none }
}

// Whether the words between two "and"s are the first animal of a new list.
pub fn begins_list(words: [Text]) -> Bool {
  (words is ["the", noun] and is_only_a_noun(noun)) or end_of_new_animal(words) == words.size
}

fn is_only_a_noun(word: Text) -> Bool { not is_known_part(word) and not is_adjective(word) }

// If the words after an "and" turn to another animal, as "the pig pink" does, returns where its
// name ends.
pub fn end_of_new_animal(words: [Text]) -> Size? {
  // "Leopards spots" is short for "leopards have spots", but "a fish's tail" is one feature.
  if find_owner(words) is some(owner)
      and (is_article(words[0])
        or not is_plural(words[owner])
        or not is_common_animal(words[owner])) {
    return none
  }

  if words is ["the", noun, .., last]
      and is_adjective(last)
      and is_only_a_noun(noun)
      and not words.any(is_common_animal) {
    return 2
  }

  first = try words.find_where(is_common_animal)
  before = if first > 0 and words[0] == "the" { words[1..first] } else { words[..first] }

  // As in "bunny rabbit".
  is_double =
    not is_plural(words[first]) and words.get(first + 1) is some(next) and is_common_animal(next)
  at = if is_double { first + 1 } else { first }
  is_name = before.size <= 1
    and not before.any(
      word => is_plural(word)
        or is_article(word)
        or is_known_part(word)
        or vocabulary.is_verb(word)
        or word is "like" | "of"
    )
  if is_name and (words[0] == "the" or is_plural(words[at])) { at + 1 } else { none }
}
