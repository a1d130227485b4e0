// Marks the words that are only verbs in some places, as "rolls" is in "the pig rolls in the mud"
// and isn't in "the pig has rolls of fat". A marked word is then read as any known verb is.
import /src/features/ways { Kind }
import /src/reading/sentences
import /src/words/english { is_plural, singular }
import /src/words/grammar {
  content_of, determiners, first_link, is_about_asking, is_article, is_becoming, is_break, is_do,
  is_little_word, is_pronoun, is_verb_form, is_verb_link, link_of, longest_subject, prepositions,
  pronouns,
}
import /src/words/signals
import /src/words/vocabulary { is_among, is_common_animal, is_known_part }
import ./modifiers
import ./wishes

// What lies around a piece, which is the words between two links and has one verb at most.
data Context {
  opener: Text? = none,
  closer: Text? = none,
  // Whether the clause has had a verb, and whether the latest was a marked one.
  has_verb: Bool = false,
  follows_a_mark: Bool = false,
  // The latest verb was "is" or "has", so that another would end in "s".
  is_singular: Bool = false,
}

pub fn with_marks(sentence: [Text]) -> List<Text> {
  var words = List<Text>(), rest = sentence, context = Context {}
  loop {
    end = rest.find_where(is_break) else rest.size
    context.closer = rest.get(end)
    piece = with_mark(rest[..end], context) else copy rest[..end]
    words.extend(piece)
    closer = rest.get(end) else return words
    words.push(closer)
    rest = rest[end + 1..]
    context = Context {
      opener: closer,
      is_singular: is_said_of_one(piece, closer)
        or (link_of(closer) == :also and context.is_singular),
      has_verb: link_of(closer) is some(link)
        and (link != :also or context.has_verb or piece.any(is_verb_form)),
      follows_a_mark: link_of(closer) == :also
        and (context.follows_a_mark or piece.any(word => signals.is_marked(word))),
    }
  }
}

// "Did it get" is, just as "is it" is.
fn is_said_of_one(subject: [Text], verb: Text) -> Bool {
  verb is "is" | "was" | "has"
    or (is_becoming(verb)
      and not subject.any(word => word == "they" or (is_plural(word) and word != "does")))
}

fn with_mark(piece: [Text], context: Context) -> List<Text>? {
  for at in 0..min(piece.size, longest_subject) {
    if with_fear(piece[..at], piece[at..], context) is some(words) { return words }
    if is_able_to_do(piece[..at], piece[at..], context) {
      return piece[..at] + [signals.marked("do")] + piece[at + 1..]
    }

    (verb, rest) = verb_at(piece[at..]) else continue
    before = piece[..at]
    subject = subject_in(before, context, verb, is_a_state: false) else continue
    if piece[at] == "like" and may_compare(subject, rest, context) { continue }
    denial: List<Text> = if means_stop(piece[at]) { ["not"] } else { [] }
    is_ability = verb == "like" and link_of(context.opener else "") == :can  // "Can't" is no hate.
    return before + denial + [signals.marked(if is_ability { "love" } else { verb })] + rest
  }

  none
}

// As in "can do tricks", where "do" is no helping verb.
fn is_able_to_do(lead: [Text], words: [Text], context: Context) -> Bool {
  words.first() == "do"
    and link_of(context.opener else "") == :can
    and lead.all(wishes.is_adverb)
    and not content_of(words).is_empty()
}

// Marks "so afraid of mice" or "a great fear of mice", if the `words` begin with its main word.
fn with_fear(lead: [Text], words: [Text], context: Context) -> List<Text>? {
  thing = try after_fear(words)
  is_noun = is_a_fear(words[0])
  before = if is_noun { without_description(lead) } else { copy without_degree(lead) }

  // As in "hides its fear of mice", or "is a terror of the seas".
  if is_noun and (before.any(is_verb_form) or link_of(context.opener else "") == :being) {
    return none
  }

  _ = try subject_in(before, context, "fear", is_a_state: true)
  if ways.read_from(["fear"] + thing) is not none {
    return before
      + [signals.marked(if is_noun and context.is_singular { "fears" } else { "fear" })]
      + thing
  }

  // "Everything" is no thing to fear, and no look or part either.
  if is_noun { before + [signals.wish] } else { lead + words[..1] }
}

pub fn is_a_fear(word: Text) -> Bool { singular(word) is "fear" | "phobia" | "dread" | "terror" }

// If the words begin with "afraid of" or the like, returns what follows.
fn after_fear(words: [Text]) -> [Text]? {
  claim if result is not none { not words.is_empty() }

  first = try words.first()
  is_afraid = is_among(first, "afraid scared frightened terrified petrified fearful")
  match words[1..] {
    ["of", _, ..] if is_afraid or is_a_fear(first) => words[2..]
    ["by", _, ..] if is_afraid => words[2..]
    ["stiff", "of", _, ..] if is_afraid => words[3..]
    ["to", "death", "of", _, ..] if is_afraid => words[4..]
    else => none
  }
}

// Leaves off the "such a terrible" before "fear", and turns a "no" into "not".
fn without_description(words: [Text]) -> List<Text> {
  opening = words.find_last_where(word => is_among(word, "a an any no its his her their"))
  start = opening
    else if words.all(word => word == "the" or vocabulary.is_look(word)) { 0 } else { words.size }
  without_degree(words[..start]).map(word => if word == "no" { "not" } else { word })
    + if words.get(start) == "no" { ["not"] } else { [] }
}

fn means_stop(word: Text) -> Bool { word is "stop" | "stops" | "stopped" }

// Leaves off the "so" or "a little bit" before "afraid".
fn without_degree(words: [Text]) -> [Text] {
  words[
    ..(words.find_last_where(
      word => not (modifiers.is_degree(word) or is_among(word, "a little bit pretty"))
    ) else -1) + 1
  ]
}

// Whether the first word is any verb that the teller knows, if a verb is what's expected.
pub fn begins_with_a_verb(words: [Text]) -> Bool {
  first = words.first() else return false
  opening = words.first_items(longest_subject)
  is_verb_form(first)
    or is_verb_link(first)
    or verb_at(opening[..first_link(opening)]) is not none
    or after_fear(opening) is not none
    or wishes.start_of_deed(opening) is not none
}

// If the words begin with one of these verbs and what it takes, returns the two apart.
fn verb_at(words: [Text]) -> (Text, [Text])? {
  (verb, rest): (Text, [Text]) = match words {
    ["live" | "lives", "in", "fear", "of", ..] => ("fear", words[4..])
    ["come" | "comes" | "came", "to", verb, ..] => (verb, words[3..])
    [word, doing, ..] if means_stop(word) => {
      // "Not like" would be a hate.
      kind = try Kind.all.first_where(kind => kind.doing == doing)
      (if kind == :like { "love" } else { kind.name }, words[2..])
    }
    ["give" | "gives", "us", ..] => (words[0], words[2..])
    [verb, ..] => (verb, words[1..])
    [] => return none
  }

  next = try rest.first()
  is_whole = match singular(verb) {
    "come" => next == "out" and rest.get(1) is not some("of" | "from")
    "roll" => is_among(next, "in into on around about over up down")
    "give" | "bury" => not is_among(next, "it them him me of")
    plain => ways.kind_of(plain) is not none and ways.read_from([plain] + rest) is not none
  }

  if is_whole { (verb, rest) } else { none }
}

// Returns none if no verb can come after these words. The subject is empty if it's an earlier one,
// as in "has wings and gives milk". A fear `is_a_state`, which comes after "has" or "is".
fn subject_in(before: [Text], context: Context, verb: Text, is_a_state: Bool) -> [Text]? {
  opener = link_of(context.opener else "")
  if opener is some(:has | :being) and not is_a_state { return none }
  if opener == :having and context.opener != ":" and not is_a_state { return none }

  // As in "animals like zebras have stripes".
  if is_verb_link(context.closer else "") and opener is not some(:which | :being | :has) {
    return none
  }

  start =
    (before.find_last_where(word => is_about_asking(word) or word is "think" | "come") else -1) + 1
  subject = sentences.without_lead_in(before[start..])
  if subject.any(word => is_among(word, prepositions) or signals.is_marked(word)) { return none }
  if subject.last() is some(last) and is_among(last, determiners) { return none }
  name = content_of(subject)
  noun = name.last() else {
    // "Wugs and love birds" is only a list.
    goes_on = start == 0 and opener is not none and (context.has_verb or verb != "love")
    return if goes_on or subject.any(is_pronoun) { subject } else { none }
  }

  has_verb = name[1..].any(word => is_verb_form(word) and (word != "fly" or verb == "like"))
  is_no_name = vocabulary.is_known_adjective(noun)
    or (is_known_part(noun) and (context.has_verb or ways.kind_of(singular(verb)) is none))
    or vocabulary.count_in(noun) is not none
    or noun.ends_with("'s")
    or is_among(singular(noun), comparing_verbs)
  if has_verb or is_no_name { none } else { subject }
}

const comparing_verbs = "act appear behave feel go goe look looked move seem sound taste"

// Whether "like" may be as it is in "the wug yodels like a goat", and not in "wugs like cheese".
fn may_compare(subject: [Text], thing: [Text], context: Context) -> Bool {
  // "birds like owls eat mice"
  if thing is [first, word, ..] and is_plural(first) and is_verb_form(word) { return true }
  has_do = subject.any(is_do)
  is_of_one = thing.first() is some("a" | "an")
  name = content_of(subject)
  noun = name.last() else {
    if has_do or subject.any(is_pronoun) or link_of(context.opener else "") != :also {
      return false
    }

    // "Wugs have wings, like cheese and hate baths", but not "wugs have spots, like leopards".
    is_listed = link_of(context.closer else "") == :also and not thing.any(is_common_animal)
    return is_of_one
      or context.is_singular
      or subject.has("just")
      or subject.has("not")
      or (context.opener == "," and not is_listed)
  }

  if subject.any(is_pronoun) or noun is "animals" | "creatures" | "things" { return true }
  if is_known_part(noun) and not has_do { return true }
  if is_common_animal(noun) { return false }
  is_picked_out =
    subject.any(word => word is "the" | "my" or (is_article(word) and not context.has_verb))

  // "And gills like a fish" has no subject, and "and zorbs like jam" has.
  if context.has_verb and not is_picked_out and not (has_do and is_plural(noun)) {
    return not context.follows_a_mark or not is_plural(noun) or is_verb_form(noun) or is_of_one
  }

  first_words = name[..name.size - 1]
  is_several = is_plural(noun) or english.is_own_plural(noun)
  not (has_do or is_several or link_of(context.opener else "") == :can)
    or first_words.any(word => is_plural(word) or is_common_animal(word))
    or (is_of_one and not first_words.all(vocabulary.is_known_look))
}

// Puts a "can" between each marked verb and its own subject, to show where that ends. "Did it get
// afraid" has one too, so that it goes on as "is it afraid" does.
pub fn with_subjects_apart(clause: [Text]) -> List<Text> {
  var plain = List<Text>(), start: Size = 0
  for at, word in clause {
    if link_of(word) is not none { start = at + 1 }
    if signals.is_marked(word) and start <= at {
      subject = clause[start..at]
      if is_becoming(clause.get(at - 1) else "")
          or subject.any(earlier => is_among(earlier, pronouns) or not is_little_word(earlier)) {
        plain.push("can")
      }
    }

    plain.push(word)
  }

  plain
}
