// Finds where a child says who won a part from whom. Each part that's won becomes "got its wings
// from", and then one word that names the other animal, which only the reader opens again.
import /src/names/animal_names { AnimalNames }
import /src/reading/lists
import /src/reading/tangents { Tangent }
import /src/words/english { is_plural, singular }
import /src/words/grammar {
  after_last_break, content_of, determiners, is_a_preposition, is_about_asking, is_article,
  is_break, is_doing, is_its, is_little_word, is_pronoun, is_verb_form, is_verb_link, is_why_or_how,
  link_of, longest_subject, negatives,
}
import /src/words/nouns { animal_named, find_owner, is_only_a_part, without_keepers }
import /src/words/signals { ContestVerb, Rival }
import /src/words/vocabulary { is_among, is_known_part, is_look }
import ./favourite_animals
import ./verbs

// `plain` is the verb as the reader knows it, in the same tense. `size` counts the words typed. The
// verb `follows_its_part` in "wings that it won".
data Wording { verb: ContestVerb, plain: Text, size: Size = 1, follows_its_part: Bool = false }

fn wording_at(words: [Text]) -> Wording? {
  match try words.first() {
    "win" => Wording { verb: :won, plain: "get" }
    "wins" => Wording { verb: :won, plain: "gets" }
    "won" => Wording { verb: :won, plain: "got" }
    "get" | "gets" => Wording { verb: :got, plain: words[0] }
    "got" | "gotten" => Wording { verb: :got, plain: "got" }
    "has" if words.get(1) == "no" => Wording { verb: :lost, plain: "has", size: 2 }
    else => none
  }
}

// Whether it can make a difference which animals the book has.
pub fn may_need_the_book(sentence: [Text]) -> Bool {
  sentence.has("from") or (sentence.has("no") and sentence.has("to"))
}

// `told` are the animals that the book has, and `it` is the one last talked about.
pub fn with_rivals(sentence: [Text], told: AnimalNames, it: Text?) -> List<Text> {
  if sentence.first() == "which" { return sentence }  // "Which animal" is no name.
  var plain = List<Text>(), rest = sentence, is_able = false, last = copy it
  while rest.first() is some(word) {
    if wording_at(rest) is some(wording)
        and has_happened(plain)
        and not (is_able and word == "win")
        and wording.after(plain).reworded(rest[wording.size..], told, last)
          is some((words, after)) {
      plain.append(words)
      (rest, last) = (after, none)
      continue
    }

    if is_why_or_how(word) or is_verb_link(word) { is_able = link_of(word) == :can }

    // Past the sentence's first subject, "it" may be that.
    if link_of(word) is some(:also | :which) { last = none }
    plain.push(word)
    rest = rest[1..]
  }

  plain
}

// Whether the verb after these words tells of a deed, as it doesn't after "never" or "tried to".
fn has_happened(before: [Text]) -> Bool {
  near = before.last_items(longest_subject)
  last = near.last_where(word => not is_little_word(word)) else ""
  last != "to"
    and link_of(last) != :can
    and not near[after_last_break(near)..].any(
      word => is_among(word, negatives) or word is "almost" | "nearly"
    )
}

fn Wording.after(self, before: [Text]) -> Wording {
  follows_its_part =
    before is [.., link, subject] and link_of(link) == :which and is_pronoun(subject)
  Wording { ..self, follows_its_part }
}

// A part with its looks, in a list. It `awaits` its animal if that may be named further on.
data Item { part: List<Text>, animal: Text? = none, awaits: Bool = false }

// Rewords the list that follows the verb, if it has a contest, and returns what comes after it.
fn Wording.reworded(self, words: [Text], told: AnimalNames, it: Text?) -> (List<Text>, [Text])? {
  from words

  var items = List<Item>(), rest = words, next = words, owner: Text? = none
  while @item_at(next, edit owner, told, it, is_first: items.is_empty()) is some((item, after)) {
    items.push(item)
    rest = after
    start = after.find_where(word => link_of(word) != :also) else break
    if start == 0 { break }
    next = after[start..]
    if @verb == :lost and next is ["no", ..] { next = next[1..] }
  }

  var later: Text? = none
  for at in reverse 0..items.size {
    if items[at].awaits { items[at].animal = later } else { later = items[at].animal }
  }

  if items.all(item => item.animal is none) { return none }
  said = items.map(item => @as_read(item)).join(["and"])
  runs_on = rest.first() is some(word) and not is_break(word)
  (if runs_on { said + [","] } else { said }, rest)
}

fn Wording.as_read(self, item: Item) -> List<Text> {
  denial: List<Text> = if @verb == :lost { ["no"] } else { [] }
  animal = item.animal else return [@plain] + denial + item.part
  [@plain] + item.part + ["from", Rival { verb: @verb, animal }.as_word()]
}

// Returns the item that the words begin with, and what follows it. In "the pig's wings and horns",
// the `owner` carries on from one item to the next.
fn Wording.item_at(
  self,
  words: [Text],
  edit owner: Text?,
  told: AnimalNames,
  it: Text?,
  is_first: Bool,
) -> (Item, [Text])? {
  from words

  piece = words[..end_of_piece(words)]
  said = piece[..end_of_noun(piece)]
  after = words[said.size..]
  if not is_first and begins_a_clause(said, words[piece.size..]) { return none }
  if @verb == :won and owned_in(said, after) is some((animal, part)) {
    owner = animal
    return if can_be_won(part, after) { (Item { part, animal }, without_tail(after)) } else { none }
  }

  is_same = said is ["it" | "them"] or (said.is_empty() and is_first and @follows_its_part)
  part: List<Text> = if is_same { [signals.same_part] } else { as_one_piece(said) }
  is_listed = not is_first and part.first_items(max(part.size - 1, 0)).all(is_look)  // "and zorble"
  beyond = if after.first() == @verb.joint { after[..0] } else { after }
  if not (is_same or can_be_won(part, beyond, is_listed)) { return none }

  if @animal_after(part, without_place(piece[said.size..]), told, it) is some((animal, left)) {
    owner = none
    return (Item { part, animal }, without_tail(words[piece.size - left..]))
  }

  if is_same { return none }
  if owner is some(animal)
      and not after.first_items(1).has(@verb.joint)
      and not part.first_items(1).any(is_article) {
    return (Item { part, animal }, without_tail(after))
  }

  owner = none
  (Item { part: piece, awaits: said.size == piece.size }, words[piece.size..])
}

// Returns the position of the next verb, question or link, other than one in "black and white".
pub fn end_of_piece(words: [Text]) -> Size {
  for at, word in words {
    joins_looks = link_of(word) == :also
      and is_look(words.get(at - 1) else "")
      and not content_of(words[at + 1..].first_items(1)).is_empty()
      and not words[..at].last_items(longest_subject).any(is_a_preposition)
    if is_why_or_how(word) or wording_at(words[at..]) is not none { return at }
    if link_of(word) is not none and not joins_looks { return at }
  }

  words.size
}

// Each may begin to say when, as in "last week" and "one day", or how, as "fair and square" does.
const times = "last once one this fair yesterday today"

// Returns where a part or a name ends, and the words turn to where, when or what happened next.
fn end_of_noun(words: [Text]) -> Size {
  for at, word in words {
    if is_a_preposition(word) or tangents.opens_a_clause(word) { return at }
    before = words.get(at - 1) else continue
    awaits_a_noun = vocabulary.is_known_look(before)
      or vocabulary.count_in(before) is not none
      or before.ends_with("'s")
      or is_little_word(before)
    if awaits_a_noun { continue }
    if word == "back" or is_pronoun(word) or words[at..] is ["long", "ago", ..] { return at }
    if is_among(word, times) and not words[at..].first_items(3).any(is_known_part) { return at }
    if singular(word) != "fly" and verbs.begins_with_a_verb(words[at..]) { return at }
  }

  words.size
}

// Whether the words are the subject of what comes `next`, as in "and its tail is long".
fn begins_a_clause(words: [Text], next: [Text]) -> Bool {
  has_verb = is_verb_link(next.first() else "") or wording_at(next) is not none
  has_verb and not (words.first() is some(first) and is_known_part(first))
}

// Parts "the pig's wings" into the pig and "its wings".
fn owned_in(said: [Text], after: [Text]) -> (Text, List<Text>)? {
  // "A fish tail from the shark" has no owner.
  may_be_a_look = after.first() == "from" or said.any(is_its)
  if may_be_a_look and not said.any(word => word.ends_with("'s")) { return none }

  // As in "two of the spider's legs".
  start = said.find_last_where(is_article) else 0
  share = if said.get(start - 1) == "of" { said[..start] } else { said[..0] }
  words = without_keepers(said[share.size..])
  at = try find_owner(words)
  name = words[at].trim_suffix("'s")
  var part = as_one_piece(content_of(share) + words[at + 1..])
  is_counted = part.any(word => vocabulary.count_in(word) is not none)
  noun = try part.pop()
  has_one_each = is_plural(name) and not is_counted and vocabulary.is_one_each(singular(noun))
  part.push(if has_one_each { singular(noun) } else { noun })
  (try any_animal(words[..at] + [name]), ["its"] + part)
}

// "Black white stripes" is read as "black and white stripes" is.
fn as_one_piece(words: [Text]) -> List<Text> {
  words.filter(word => link_of(word) is none and word != "own")
}

// "Wings", "gills" and "its zorble" are, but not "the race", "its roar", "its fear of claws" or
// the "power" before "to fly".
fn can_be_won(words: [Text], after: [Text], is_listed: Bool = false) -> Bool {
  content = content_of(words)
  noun = content.last() else return false
  for at, word in words {
    if verbs.begins_with_a_verb(words[at..])
        or is_among(word, negatives)
        or is_pronoun(word)
        or favourite_animals.is_favourite(word)
        or word.ends_with("'s") {
      return false
    }
  }

  if content.any(is_known_part) { return is_known_part(noun) }
  is_something_else = is_look(noun)
    or singular(noun) == "body"
    or is_doing(noun)
    or vocabulary.is_common_animal(noun)
    or is_about_asking(noun)
    or words.find("of") is some(at) and content.has(words.get(at - 1) else "")
    or after.first() is some("to" | "for")
  not is_something_else
    and (is_listed or words.any(is_its) or (is_plural(noun) and words[0] != "the"))
}

// Leaves off the "back" of "won its tail back from", or the place in "the spots on its back from".
fn without_place(words: [Text]) -> [Text] {
  match words {
    ["back", ..] => words[1..]
    ["on", owner, _, ..] if is_its(owner) => words[3..]
    else => words
  }
}

// Reads the "from the pig" after a part, and returns how many words are left over.
fn Wording.animal_after(
  self,
  part: [Text],
  words: [Text],
  told: AnimalNames,
  it: Text?,
) -> (Text, Size)? {
  claim if result is some((_, left)) { left <= words.size }

  if words.first() != @verb.joint { return none }
  rest = words[1..]
  name = rest[..end_of_noun(rest)]
  is_it = name is ["it" | "him" | "her" | "them"]
  named: List<Text> = if is_it { english.words_of(try it) } else { without_keepers(name) }

  left = rest.size - name.size
  if @verb == :won { return (try any_animal(named), left) }

  // Neither "its mummy" nor the verb of "lost its power to swallow" is an animal.
  noun = try name.last()
  may_be_a_verb = @verb == :lost
    and not (is_it or is_plural(noun) or name.any(word => is_among(word, determiners)))
    and not (part.any(is_its) and part.any(is_known_part))
  if may_be_a_verb or is_about_asking(singular(noun)) { return none }

  // Only so many words are tried, so that a long line is read in linear time.
  (try told.known_in(named.last_items(longest_subject)), left)
}

const nobody = "me us itself themselves nobody somebody someone everybody everyone"

fn any_animal(name: [Text]) -> Text? {
  is_no_name = name.any(word => is_among(word, nobody) or word.ends_with("'s"))
  if is_no_name or is_only_a_part(name) { none } else { animal_named(name) }
}

// Skips where, when and why a part was won, and whatever is said of the other animal.
fn without_tail(words: [Text]) -> [Text] {
  var rest = words
  while rest.first() is some(word) {
    next = rest.get(1) else ""
    is_set_apart = word == "," and tangents.opens_a_clause(next) and next != "which"
    if is_set_apart or tangents.opens_a_clause(word) or word is "when" | "with" {
      tangent = Tangent { lists_deeds: false, is_of_one: false, follows_parts: true }
      return rest[tangent.size_in(rest, in_a_clause: word != "with")..]
    }

    if rest is ["fair", "and", "square", ..] {
      rest = rest[3..]
      continue
    }

    // As in "from the pig and the zorb".
    if rest is ["and", "the", _] and lists.begins_list(rest[1..]) { return rest[3..] }
    is_noun =
      words.get(words.size - rest.size - 1) is some(before) and is_among(before, determiners)
    if end_of_piece(rest.first_items(2)) == 0
        or (not is_noun and is_verb_form(word))
        or (is_pronoun(word) and verbs.begins_with_a_verb(rest[1..]))
        or (rest.size == words.size and verbs.begins_with_a_verb(rest)) {
      break
    }

    rest = rest[1..]
  }

  rest
}
