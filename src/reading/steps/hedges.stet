// Leaves out any losing or winning that's denied or only possible, as in "never lost its tail" or
// "might win the pig's wings". It becomes one word, which the reader doesn't understand.
import /src/reading/lists
import /src/reading/tangents
import /src/words/grammar {
  first_link, is_article, is_do, is_its, is_little_word, is_pronoun, is_verb_form, is_verb_link,
  is_why_or_how, link_of, may_open_a_question, negatives, start_of_piece,
}
import /src/words/signals
import /src/words/vocabulary { is_among }
import ./inversions
import ./lacks
import ./verbs
import ./wishes

// Only this much around a verb is searched, so that a long line is read in linear time.
const reach = 24

pub fn without_denied_deeds(sentence: [Text]) -> List<Text> {
  words = without_might(sentence)
  if not words.any(word => lacks.is_losing(word) or is_winning(word) or word is "lost" | "from") {
    return words
  }

  // A tangent has to end before the next of these verbs, and only knows the plain ones.
  shape: List<Text> =
    words.map(word => if lacks.is_losing(word) or is_winning(word) { "has" } else { word })
  var plain = List<Text>(), clause: Size = 0, next = 0
  var is_why = false, only_asks = false, follows_a_deed = false
  for at, word in words {
    if at < next { continue }
    said = plain.last_items(max(plain.size - clause, 0))
    (near, rest) = (said.last_items(reach), shape[at..])
    if is_why_or_how(word) {
      (clause, is_why, only_asks, follows_a_deed) = (plain.size + 1, true, false, false)
    } else if inversions.opens_yes_or_no(said, words[at..], is_why) {
      (clause, is_why, only_asks, follows_a_deed) = (plain.size, false, true, false)
    } else if not only_asks and begins_a_deed(near, words[at..]) {
      if without_hedge(near, words[at..]) is some(kept) {
        plain.truncate(max(plain.size - near.size, 0))
        plain.append(kept + ["can", signals.denied])  // The link shows where the subject ends.
        (next, follows_a_deed) = (at + tangents.of_things.size_in(rest), false)
        continue
      }

      follows_a_deed = true
    } else if follows_a_deed and begins_an_exception(rest) {
      next = at + tangents.of_things.size_in(rest, start: 2)
      continue
    } else if verbs.begins_with_a_verb(rest) and not near.last_items(1).any(is_its) {
      follows_a_deed = false
    }

    plain.push(sentence[at])
  }

  without_might(plain)
}

// Anywhere else, it's read as "will" and "would" are.
fn without_might(words: [Text]) -> List<Text> {
  claim result.size == words.size

  words.map(word => if word == "might" { "did" } else { word })
}

fn is_winning(word: Text) -> Bool { word is "win" | "wins" | "won" }

// "Lost" is still there at the end of "its tail was lost", and to get a part from somebody is to
// win it. What an animal doesn't want to do is left to be read as a wish.
fn begins_a_deed(before: [Text], words: [Text]) -> Bool {
  if wishes.start_of_deed(before.last_items(2) + words.first_items(1)) == 2 { return false }
  match words {
    ["lost", ..] => not before.last_items(1).any(is_article)
    ["get" | "gets" | "got" | "gotten", ..] => {
      near = words.first_items(reach)
      near[..tangents.of_things.size_in(near)].has("from")
    }
    [word, ..] => lacks.is_losing(word) or is_winning(word)
    [] => false
  }
}

// If the deed that the words begin with is hedged, returns what's left of those before it. A hedge
// stays if it's another verb's too.
fn without_hedge(before: [Text], words: [Text]) -> List<Text>? {
  is_plain = words.first() is some("lose" | "win" | "get")
  if is_hedged_ahead(before, is_plain) {
    name = before[..before.find_where(word => link_of(word) is some(:which | :having)) else 0]
    is_its_own =
      name is [_, "not", ..] and not name[2..].any(word => is_verb_form(word) or is_verb_link(word))
    return if is_its_own { before[..1] + before[2..] } else { before }
  }

  if find_hedge(before) is some(at) { return before[..at] }
  object = words.get(1) else ""
  is_of_nothing = is_among(object, negatives) or object is "none" | "nothing"
  if is_of_nothing or shares_a_hedge(before, is_plain) { before } else { none }
}

// "Nearly all pigs" and "an almost white pig" have none.
fn begins_with_a_hedge(words: [Text]) -> Bool {
  match words {
    ["almost" | "nearly", next, ..] =>
      next is not "all" | "every" and not vocabulary.is_known_look(next)
    ["not" | "never" | "almost" | "nearly" | "might" | "might've", ..] => true
    [word, ..] => word.ends_with("n't")
    [] => false
  }
}

// As in "why don't cats and dogs lose" or "no pig has lost". A verb that `is_plain` is the one that
// the "don't" was waiting for, whatever comes between.
fn is_hedged_ahead(before: [Text], is_plain: Bool) -> Bool {
  subject = match before {
    ["might", ..] => before[1..]
    [verb, "not", ..] if may_open_a_question(verb) => before[2..]
    ["no" | "neither", next, ..] if names_something(next) and link_of(next) is none => before[1..]
    else => return false
  }

  end = (subject.find_last_where(word => not is_verb_link(word)) else -1) + 1
  if is_plain and before[0] is not "no" | "neither" {
    return not subject.has("but") and link_of(subject.get(end - 1) else "") != :which
  }

  not subject[..end].any(word => is_verb_form(word) or link_of(word) is not none | some(:also))
}

// Finds the hedge of the verb that follows these words.
fn find_hedge(words: [Text]) -> Size? {
  claim if result is some(at) { at < words.size }

  var before = words
  loop {
    invariant before.size <= words.size

    start = start_of_piece(before)
    piece = before[start..]

    // In "the pig that can't fly lost", the hedge is spent on the flying.
    is_spent = is_described(before) and piece.last() != "to"
    own = if is_spent { (piece.find_where(names_something) else -1) + 1 } else { 0 }
    for at in start + own..before.size {
      if begins_with_a_hedge(before[at..]) { return at }
    }

    // As in "might have lost", or "I don't think that the pig lost".
    link = try before.get(start - 1)
    goes_back = if link_of(link) == :which {
      before.get(start - 2) is some("think" | "believe" | "true")
    } else {
      is_verb_link(link) and not mentions_anybody(piece)
    }

    if not goes_back { return none }
    before = before[..start - 1]
  }
}

// As in "never won or lost", or "might fall and lose".
fn shares_a_hedge(before: [Text], is_plain: Bool) -> Bool {
  start = start_of_piece(before)
  (piece, joint) = (before[start..], before.get(start - 1) else return false)
  goes_on =
    joint is "or" | "nor" or (is_plain and joint is "and" | "," and not is_described(before))
  if not goes_on or mentions_anybody(piece) or piece.any(is_do) { return false }

  for at in reverse 0..start {
    if before[at] == signals.denied { return true }
    if begins_with_a_hedge(before[at..]) { return link_of(before.get(at - 1) else "") != :being }
    if before[at] == "but" { break }
  }

  false
}

// As "but not its wings" does, after "lost its tail".
fn begins_an_exception(words: [Text]) -> Bool {
  [joint, hedge, next, ..] = words else return false
  piece = words[1..][..first_link(words[1..])]
  link_of(joint) == :also
    and (begins_with_a_hedge(words[1..]) or hedge == "no")
    and not verbs.begins_with_a_verb(words[2..])
    and not is_pronoun(next)
    and not is_verb_link(words.get(piece.size + 1) else "")
    and not lists.is_comparison(piece, joint)
}

fn is_described(words: [Text]) -> Bool {
  words.any(word => link_of(word) is some(:which | :having))
}

// Any word that may be a subject counts, whether or not a verb follows it.
fn mentions_anybody(piece: [Text]) -> Bool {
  piece.any(word => is_pronoun(word) or names_something(word))
}

// These only say when or how, as in "might one day" or "never once".
const words_of_time = "be been day later might once one soon then"

fn names_something(word: Text) -> Bool {
  is_adverb = word.ends_with("ly") and not word.ends_with("fly")
  not (is_little_word(word) or is_adverb or is_among(word, words_of_time))
}
