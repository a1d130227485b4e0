// Reads "its favourite food is pizza" as "it loves pizza". A person's favourite gives no tale, and
// if it's an animal, is left for favourite_animals.stet to introduce. "Its biggest fear is mice" is
// read in the same way.
import /src/features/ways
import /src/reading/sentences
import /src/reading/tangents { Tangent }
import /src/words/english { is_plural, singular }
import /src/words/grammar {
  after_last_break, content_of, determiners, fillers, first_link, is_about_asking, is_article,
  is_break, is_its, is_verb_form, is_why_or_how, link_of, negatives, pronouns,
}
import /src/words/signals
import /src/words/vocabulary { is_among, is_common_animal, is_known_look }
import ./favourite_animals { is_favourite }
import ./namings { is_possessive }
import ./wishes { is_adverb }
import ./with_verbs

// Only this much around a "favourite" is searched, so that a long line is read in linear time.
const reach = 32

// The words around a "favourite". In "why is bamboo the panda's very favourite food", they are "why
// is bamboo", "the panda's", "very" and "food". `after` is the rest of the sentence.
data Mention { before: [Text], owner: List<Text>, degree: [Text], kind: [Text], after: [Text] }

// What the favourite is said to be, with the words that lead up to that and those that follow.
data Choice {
  lead: [Text],
  owner: List<Text>,
  kind: [Text],
  thing: List<Text>,
  rest: [Text],
  order: Order,
}

// "Its favourite is jam", "jam is its favourite", "is its favourite jam" and "is jam its
// favourite".
type Order = owner_first | thing_first | asked_owner_first | asked_thing_first

pub fn as_likings(sentence: [Text]) -> List<Text> {
  var plain = List<Text>(), rest = sentence, last_owner = List<Text>()
  while find_mention(rest) is some(at) {
    plain.extend(rest[..at])
    before = plain.split_off(max(plain.size - reach, 0))
    later = if is_favourite(rest[at]) { rest[at + 1..] } else { rest[at..] }
    mention = mention_in(before, later, last_owner)
    choice = mention.choice()
    reworded = if choice is some(chosen) { mention.as_liking(chosen) } else { mention.left_out() }
    (words, left) = reworded else (before + [rest[at]], rest.size - at - 1)
    last_owner = copy (choice?.owner else mention.owner)
    plain.append(words)
    rest = rest.last_items(left)
  }

  plain + rest
}

// Finds the next "favourite", or the "fear" of "its biggest fear is", which is its own kind.
fn find_mention(words: [Text]) -> Size? {
  claim if result is some(at) { at < words.size }

  for at, word in words {
    is_a_fear = singular(word) == "fear"
      and link_of(words.get(at + 1) else "") == :being
      and words[..at].last_items(2).any(is_possessive)
    if is_a_fear or is_favourite(word) { return at }
  }

  none
}

// Returns where the words get past any "I think" or "did".
fn end_of_lead_up(words: [Text]) -> Size {
  claim result <= words.size

  end = (words.find_last_where(word => is_among(word, "think know come did does me said says"))
      else -1)
    + 1
  words.size - min(sentences.without_lead_in(words[end..]).size, words.size)
}

// `last_owner` is that of the sentence's previous favourite.
fn mention_in(before: [Text], later: [Text], last_owner: [Text]) -> Mention {
  near = later.first_items(reach)
  var size = near.find_where(word => is_break(word) or tangents.opens_a_clause(word)) else near.size
  if later is ["food", "and" | "or", "drink", verb, ..] and link_of(verb) == :being { size = 3 }
  (kind, after) = (later[..size], later[size..])
  start = after_last_break(before)
  piece = before[start..]
  end = piece.find_last_where(is_possessive) else end_of_plural_owner(piece) else {
    // As in "the favourite food of pandas", or the second of "its favourite toy and favourite
    // game".
    if kind.find("of") is some(at) and piece.last() == "the" and is_a_name(kind[at + 1..]) {
      return Mention {
        before: before[..before.size - 1],
        owner: kind[at + 1..],
        degree: [],
        kind: kind[..at],
        after,
      }
    }

    return Mention {
      before,
      owner: if piece.is_empty() { last_owner } else { [] },
      degree: [],
      kind,
      after,
    }
  }

  first = piece[..=end].find_last_where(
    word => is_among(word, determiners) or word is "your" | "whose"
  ) else end_of_lead_up(piece[..end])
  owner = piece[first..=end]
  Mention {
    before: before[..start + first],
    owner: if owner is ["his" | "her"] and is_a_person(last_owner, []) { ["my"] } else { owner },
    degree: piece[end + 1..],
    kind,
    after,
  }
}

// Finds the last word of "the pandas", which has lost its apostrophe.
fn end_of_plural_owner(piece: [Text]) -> Size? {
  at = try piece.find_last_where(word => not is_adverb(word) and word != "least")
  if is_plural(piece[at]) and not is_a_verb(piece[at]) { at } else { none }
}

fn is_a_name(words: [Text]) -> Bool {
  name = content_of(words)
  name.size <= 2
    and name.last() is some(last)
    and not name[..name.size - 1].any(word => is_plural(word))
    and (is_plural(last) or is_common_animal(last) or name.size == 1)
}

// Returns none if the words don't say what the favourite is.
fn Mention.choice(self) -> Choice? {
  if @after.first() is some(verb) and link_of(verb) == :being {
    said = @after[1..]
    size = tangents.of_things.size_in(said)
    lead = without_one_of(@before)
    return Choice {
      lead,
      owner: @owner,
      kind: @kind,
      thing: said[..size],
      rest: said[size..],
      order: :owner_first,
    }
  }

  verb = try @before.find_last_where(word => is_break(word) and link_of(word) != :also)
  if link_of(@before[verb]) != :being { return none }
  between = without_one_of(@before[verb + 1..])
  start = start_of_thing(@before[..verb], may_list: @before[verb] is "are" | "were")
  more = @after[..tangents.of_things.size_in(@after, start: 0)]
  var choice = Choice {
    lead: @before[..start],
    owner: @owner,
    kind: @kind,
    thing: @before[start..verb] + between,
    rest: @after[more.size..],
    order: :thing_first,
  }

  if start < verb {
    return if between.all(is_adverb) { choice } else { none }
  }

  choice.order = :asked_thing_first
  if between.last_where(word => not is_adverb(word)) is some(last) and link_of(last) != :also {
    return choice
  }

  size = size_of_kind(@kind)
  if size < @kind.size and between.all(is_adverb) {
    return Choice {
      ..choice,
      kind: @kind[..size],
      thing: between + @kind[size..] + more,
      order: :asked_owner_first,
    }
  }

  // Nothing shows where the owner begins in "why are seals polar bears' favourite".
  [first, .., last] = @owner[..] else return none
  if is_article(first) and is_among(last.trim_suffix("'s"), vocabulary.common_animals) {
    return none
  }

  end = (@owner[..@owner.size - 1].find_where(word => is_plural(word)) else @owner.size - 2) + 1
  if @owner[..end].all(word => is_among(word, determiners)) { return none }
  Choice { ..choice, thing: between + @owner[..end], owner: @owner[end..] }
}

fn without_one_of(words: [Text]) -> [Text] {
  if words is [.., "one", "of"] { words[..words.size - 2] } else { words }
}

// Returns where "pizza" or "pizza and chips" begins, at the end of these words.
fn start_of_thing(words: [Text], may_list: Bool) -> Size {
  claim result <= words.size

  start = after_last_break(words)
  piece = words[start..]
  lead = max(end_of_lead_up(piece), (piece.find_last_where(is_about_asking) else -1) + 1)
  if lead > 0 or not may_list or piece.is_empty() { return start + lead }
  if start == 0 or link_of(words[start - 1]) != :also { return start }
  earlier = start_of_thing(words[..start - 1], may_list)
  item = words[earlier..start - 1]
  is_listed = not item.is_empty()
    and link_of(words.get(earlier - 1) else "") is none | some(:also)
    and not item.any(word => vocabulary.is_known_part(word) or is_among(word, pronouns))
    and not tangents.has_subject_and_verb(item)
  if is_listed { earlier } else { start }
}

// Returns how much of "food of all pizza" or "cuddly toy a bear" says what kind of favourite it is.
fn size_of_kind(words: [Text]) -> Size {
  claim result <= words.size

  var size = (words.find_where(word => not vocabulary.is_known_adjective(word) and word != "cuddly")
      else words.size)
    + 1
  while words.get(size) is some("to" | "of") { size += 2 }
  if words.get(size) == "in" { size += 3 }  // "in the world"
  min(size, words.size)
}

// This and `left_out` return what's to take the place of the words so far, and how many of the
// sentence's words are then left. None leaves it as it was typed.
fn Mention.as_liking(self, choice: Choice) -> (List<Text>, Size)? {
  is_a_persons = is_a_person(choice.owner, choice.kind)
  if is_a_persons and choice.is_of_an_animal() {
    return (@before + ["my", "favourite"] + @kind, @after.size)
  }

  left = choice.rest.size
  if is_a_persons or choice.owner.is_empty() { return (choice.lead + ["i", signals.wish], left) }
  subject = as_subject(choice.owner)
  is_several = subject.last() is some(last) and (last == "they" or is_plural(last))
  var words = copy choice.lead
  if choice.is_asked() {
    words.push(if is_several { "do" } else { "does" })
  }

  words.append(subject)
  plain: Text = if choice.is_a_fear() { "fear" } else { "love" }
  verb = if choice.is_asked() or is_several { plain } else { english.with_s(plain) }
  is_liked = not (choice.is_denied() or @degree.has("least"))
  if is_liked and choice.as_predicate(verb) is some(said) {
    (words + said, left)
  } else {
    (words + [signals.wish], left)
  }
}

// Nothing is told of "its favourite toy has wheels", or of "it has a favourite toy".
fn Mention.left_out(self) -> (List<Text>, Size)? {
  start = after_last_break(@before)
  piece = without_one_of(@before[start..])
  is_subject = link_of(@after.first() else "") is some(:has | :can)
  is_object = if @before[..start] is [.., verb, "with"]
      and (verb is "live" | "lives" or with_verbs.takes_things(verb)) {
    true
  } else if @owner.is_empty() {
    piece.any(is_a_verb)
  } else {
    not content_of(piece).is_empty()
  }

  // "My favourite bird" may name an animal, but not in "the wug is pink, my favourite colour".
  is_a_name = if is_a_person(@owner, @kind) {
    is_subject or @before.last() != ","
  } else {
    is_subject and @owner.is_empty()
  }

  if is_object or is_a_name { return none }
  if is_subject { return (@before + ["i"], @after.size) }
  size = Tangent { ..tangents.of_things, follows_parts: true }.size_in(@after, start: 0)
  (@before[..start] + [signals.wish], @after.size - size)
}

fn is_a_verb(word: Text) -> Bool {
  is_verb_form(word) or ways.kind_of(singular(word)) is not none
}

fn Choice.is_a_fear(self) -> Bool { @kind is ["fear" | "fears"] }

fn Choice.is_asked(self) -> Bool { @order is :asked_owner_first | :asked_thing_first }

// "Isn't jam its favourite?" is answered as "is it?" is.
fn Choice.is_denied(self) -> Bool {
  is_yes_or_no = @is_asked() and not @lead.any(is_why_or_how)
  said = if @order is :owner_first | :asked_owner_first {
    @thing[..first_link(@thing)]
  } else {
    @thing[..]
  }

  not is_yes_or_no and (said + @owner).any(word => is_among(word, negatives))
}

// The thing, without any "probably", ", not hay" or "because it is nice".
fn Choice.named(self) -> [Text] {
  var words = @thing[..]
  while words.first() is some(first) and is_filler(first) { words = words[1..] }
  words = words[
    ..words.find_where(word => is_among(word, negatives) or tangents.opens_a_clause(word))
      else words.size
  ]
  while words.last() is some(last) and is_filler(last) { words = words[..words.size - 1] }
  words
}

fn is_filler(word: Text) -> Bool { word is "really" | "not" or is_among(word, fillers) }

// Returns "loves pizza", unless the words only say what the favourite is like or is called.
fn Choice.as_predicate(self, verb: Text) -> List<Text>? {
  thing = as_thing(@named())
  first = try thing.first()
  if first == "to" and not @is_a_fear() { return [verb] + thing }
  if @kind.has("do") and not first.ends_with("ing") { return [verb, "to"] + thing }
  if first is "called" | "named" { return none }
  items = thing.split_where(word => link_of(word) == :also).filter(item => not item.is_empty())
  _ = try ways.read_from(["love"] + try items.first())

  if not items.all(item => content_of(item).all(is_known_look)) or thing == ["orange"] {
    return [verb] + thing
  }

  // Each colour gets its own verb, or "red, green" would be one.
  is_of_looks = @kind.all(word => word == "one")
    or @kind.any(word => singular(word) is "colour" | "color" | "shade" | "shape")
  if is_of_looks { items.flat_map(item => ["and", verb] + item)[1..] } else { none }
}

// Rewords what wouldn't be taken for one thing after "loves".
fn as_thing(words: [Text]) -> List<Text> {
  match words {
    ["in" | "on" | "at", ..] => words[1..]
    ["day" | "night" | "summer" | "winter", ..] => ["the"] + words
    ["hide", "and", "seek", ..] => ["hide-and-seek"] + words[3..]
    else => words
  }
}

fn as_subject(owner: [Text]) -> List<Text> {
  match owner {
    ["its"] => ["it"]
    ["his"] => ["he"]
    ["her"] => ["she"]
    ["their"] => ["they"]
    ["whose"] => ["that"]
    [.., last] =>
      owner[..owner.size - 1].filter(word => not is_filler(word)) + ["{last.trim_suffix("'s")}"]
    [] => []
  }
}

// Besides those that a question may be put to.
const people = """
  aunt auntie aunty baby boy child children cousin everybody everyone family father girl gran
  granddad grandfather grandmother kid mama man mother my nan nana nanny neighbor neighbour our papa
  parent people person uncle woman your
  """

const sorts_of_animal = "animal beast bug creature insect mammal monster pet reptile"

pub fn is_an_animal(word: Text) -> Bool {
  is_common_animal(word) or is_among(singular(word), sorts_of_animal)
}

fn is_a_person(owner: [Text], kind: [Text]) -> Bool {
  name = owner.map(word => "{word.trim_suffix("'s")}")
  last = name.last() else return false
  if is_an_animal(last) or is_its(last) or last == "whose" { return false }

  // "My friend Sam" is, and "my baby wug" isn't.
  titles =
    name[..name.size - 1].filter(word => not is_among(word, "my our your baby mummy mommy daddy"))
  if (titles + [last]).any(
    word => is_about_asking(singular(word)) or is_among(singular(word), people)
  ) {
    return true
  }

  // A favourite animal is likelier to be Sam's, or "my coach's", than another animal's.
  kind.any(word => singular(word) is "animal" | "pet")
    and name[0] is not "the" | "a" | "an"
    and not is_plural(last)
}

// Whether a person's favourite is an animal, as a favourite toy is if it's "a wug".
fn Choice.is_of_an_animal(self) -> Bool {
  if @order == :asked_thing_first or @is_a_fear() { return false }
  if @order == :thing_first { return @lead.last() != "did" }  // "how did it become my favourite"
  if @kind.any(word => is_an_animal(word) or word.ends_with("'s")) { return true }
  name = @thing[..first_link(@thing)]
  if @order != :owner_first or name.all(word => vocabulary.is_look(word) or is_filler(word)) {
    return false
  }

  @kind.is_empty()
    or (not name.any(is_known_look)
      and name.first() is some(first)
      and (is_article(first) or (is_plural(first) and is_common_animal(first))))
}
