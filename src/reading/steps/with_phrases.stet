// Keeps whoever an animal lives with, and whatever it does something with, from being read as its
// part, as the words after a "with" are. After a home they're left out. Otherwise they're made one
// word, which only a knack opens again.
import /src/features/ways
import /src/reading/sentences
import /src/reading/tangents { Tangent }
import /src/words/english { is_plural, singular }
import /src/words/grammar {
  determiners, first_link, is_a_preposition, is_about_asking, is_break, is_its, is_little_word,
  is_pronoun, is_verb_form, is_why_or_how, link_of, prepositions,
}
import /src/words/signals
import /src/words/vocabulary { is_among, is_known_part }
import ./verbs
import ./with_verbs { Context, Doing }

pub fn joined_or_left_out(sentence: [Text]) -> List<Text> {
  with_doings(with_living(with_games_joined(sentence)))
}

// To play hide and seek is one thing.
fn with_games_joined(words: [Text]) -> List<Text> {
  var plain = List<Text>()
  for word in words {
    if word == "seek" and plain[..] is [.., verb, "hide", "and"] and with_verbs.is_playing(verb) {
      plain.truncate(plain.size - 2)
      plain.push("hide-and-seek")
    } else {
      plain.push(word)
    }
  }

  plain
}

// Living with somebody.

fn with_living(sentence: [Text]) -> List<Text> {
  var plain = List<Text>(), rest = sentence, asks_where = false

  // Where the "live" is, while it's the latest verb.
  var verb: Size? = none
  while rest.first() is some(word) {
    if word == "with" and verb is some(at) and is_company(rest[1..]) {
      tangent = Tangent { lists_deeds: false, is_of_one: plain[at] == "lives", follows_parts: true }
      size =
        size_of_company(rest[1..], tangent.size_in(rest[1..]), before: plain.get(at - 1) else "")
      while plain.size > at + 1 and plain.last() is some("," | "and" | "together" | "along") {
        _ = plain.pop()
      }

      if not asks_where and is_only_living(plain[at..]) {
        if plain.get(at - 1) != "to" { plain[at] = signals.marked(plain[at]) }
        plain.push(as_one_word(first_of(rest[1..=size])))
      }

      rest = rest[size + 1..]
      if runs_on(rest) { plain.push(",") }
      verb = none
      continue
    }

    if is_why_or_how(word) or word == "where" { asks_where = word == "where" }
    if is_living(plain.last() else "", word) {
      verb = plain.size
    } else if is_why_or_how(word) or link_of(word) == :which or verbs.begins_with_a_verb(rest) {
      verb = none
    }

    plain.push(word)
    rest = rest[1..]
  }

  plain
}

// "Nine lives" and "eats live worms" aren't.
fn is_living(before: Text, word: Text) -> Bool {
  if word is "lived" | "living" { return true }
  word is "live" | "lives"
    and not is_among(before, determiners)
    and vocabulary.count_in(before) is none
    and (not is_verb_form(before) or singular(before) == "fly")
}

// A part isn't, as in "lives in a cave with its long tail".
fn is_company(words: [Text]) -> Bool {
  piece = words[..first_link(words)]
  noun = piece[..piece.find_where(word => is_among(word, prepositions)) else piece.size].last()
  noun is some(last) and not is_known_part(last) and not signals.is_marked(piece[0])
}

// Returns how many of the first `size` words come before another clause's. `before` is the word
// ahead of the latest verb.
fn size_of_company(words: [Text], size: Size, before: Text) -> Size {
  require size <= words.size
  claim result <= size

  for at in 1..min(size, first_link(words)) {
    word = words[at]
    if tangents.opens_a_clause(word) { break }

    // As in "the wug that lives with bats eats jam".
    is_main_verb = link_of(before) == :which
      and singular(word) != "fly"
      and verbs.begins_with_a_verb(words[at..])
    begins_a_clause = is_pronoun(word) and verbs.begins_with_a_verb(words[at + 1..])
    if is_main_verb or begins_a_clause or signals.is_marked(word) { return at }
  }

  size
}

// As "eats jam", "it has wings" and "can it fly" do, with no "and" before them.
fn runs_on(words: [Text]) -> Bool {
  first = words.first() else return false
  link_of(first) is none or (link_of(first) != :also and words.first_items(2).any(is_pronoun))
}

// Whether the words are "live" or "lives happily", with no home or other place.
fn is_only_living(words: [Text]) -> Bool {
  words.first() is some("live" | "lives")
    and first_link(words) == words.size
    and not words.any(word => is_a_preposition(word) or word is "underground" | "underwater")
}

// Only the first of a list is told of, as it is for any other knack.
fn first_of(company: [Text]) -> List<Text> {
  end = company.find_where(word => link_of(word) is not none or tangents.opens_a_clause(word))
  var words = company[..end else company.size].filter(word => not is_among(word, "too also please"))
  if words.first() == "their" and words.pop() is some(last) { words.push(singular(last)) }
  words
}

fn as_one_word(words: [Text]) -> Text {
  said: List<Text> =
    words.map(word => if word is "his" | "her" | "their" and words.size > 1 { "its" } else { word })
  if said.first() == "no" {
    signals.joined("without", said[1..])
  } else {
    signals.joined("with", said)
  }
}

// Doing something with a thing.

fn with_doings(sentence: [Text]) -> List<Text> {
  var plain = List<Text>(), rest = sentence, context = Context()
  loop {
    end = rest.find_where(is_break) else rest.size
    (piece, opener) = (rest[..end], plain.last() else "")
    closer = rest.get(end) else return plain + rest
    rest = rest[end + 1..]
    if closer == "with" and begins_a_thing(rest) and context.doing_in(piece, rest) is some(doing) {
      (things, size) = things_in(rest, doing, opener)
      while piece.is_empty() and link_of(plain.last() else "") == :also { _ = plain.pop() }
      for at, word in piece {
        plain.push(if at == doing.unmarked_at { marked_verb(word) } else { word })
      }

      plain.append(things)
      rest = rest[size..]
      context = doing.context()
    } else {
      context = context.after(piece, closer)
      plain.append(piece + [closer])
    }
  }
}

// english.singular gets these two wrong.
fn marked_verb(word: Text) -> Text {
  signals.marked(if word is "goes" { "go" } else if word is "uses" { "use" } else { word })
}

// Nothing follows in "has a ball to play with".
fn begins_a_thing(words: [Text]) -> Bool {
  first = words.first() else return false
  link_of(first) is none | some(:which)
    and not signals.is_marked(first)
    and not is_why_or_how(first)
}

// Rewords a "with" and the list after it, and returns how many of these words the list has. The
// first thing becomes one word, the animal's own parts stay, and the rest are left out. `opener` is
// the link before the verb.
fn things_in(words: [Text], doing: Doing, opener: Text) -> (List<Text>, Size) {
  claim result.1 <= words.size

  tangent = Tangent {
    lists_deeds: false,
    is_of_one: is_plural(signals.unmarked(doing.verb)),
    follows_parts: false,
  }

  var kept = List<Text>(), rest = words, joint: Text = "with"
  loop {
    whole = rest[..sentences.end_of_name(rest)]
    size = size_of_company(rest, tangent.size_in(whole, start: 0), before: opener)
    clause = rest[..size].find_where(word => word == "when" or tangents.opens_a_clause(word))
    item = rest[..clause else size]
    is_denied = kept[..] is [first] and first.starts_with("without ")
    is_part = is_own_part(item, doing) and not is_denied
    if is_part {
      kept.append([if kept.size > 1 { joint } else { "with" }] + item)
    } else if rest.size == words.size and as_told(item) is some(thing) {
      kept.push(as_one_word(thing))
    }

    rest = rest[item.size..]
    link = rest.first() else break
    if goes_on(rest, tangent, opener) or (link == "with" and item.is_empty()) {
      (joint, rest) = (link, rest[1..])
      continue
    }

    // What's said of a part is read as ever, and what's said of anything else is skipped.
    if is_part and link_of(link) is not none { break }
    if clause is not none or link_of(link) is some(:which | :having) {
      rest = rest[tangent.size_in(rest, start: 0, in_a_clause: clause is not none)..]
    }

    if runs_on(rest) { kept.push(",") }
    break
  }

  (kept, words.size - rest.size)
}

// Whether the words begin with a link, and then another item of the list.
fn goes_on(words: [Text], tangent: Tangent, opener: Text) -> Bool {
  [link, next, ..] = words else return false
  if link_of(link) != :also { return link == "with" and is_its(next) }

  // As in "the wug that plays with sticks and string has wings".
  if link_of(opener) == :which and words.get(2) is some("has" | "is") {
    return not is_pronoun(next)
  }

  has_verb = words[1..].first_items(first_link(words[1..]) + 1) is [_, .., "flies", "with"]
  not (has_verb or tangent.ends_before(words[1..], link))
}

// "Its paws" and "sharp claws" are, but not "its hair brush", "my hair" or "the cat's tail". A
// plaything, such as wool, is only one after "its".
fn is_own_part(item: [Text], doing: Doing) -> Bool {
  said = item[..item.find_where(word => is_among(word, prepositions)) else item.size]
  at = said.find_last_where(is_known_part) else return false
  lead = said[..at]
  is_anothers = lead.any(
    word => word.ends_with("'s")
      or word is "my" | "your" | "our"
      or vocabulary.is_common_animal(word)
  )
  is_owned = lead[(lead.find_last_where(word => word == "of") else -1) + 1..].any(is_its)
  not is_anothers
    and (is_owned or not with_verbs.is_playing(doing.verb))
    and (said.get(at + 1) is not some(next) or ends_a_noun(next))
}

fn ends_a_noun(word: Text) -> Bool {
  is_little_word(word)
    or is_a_preposition(word)
    or vocabulary.is_known_look(word)
    or ["ed", "ing", "ly", "made"].any(ending => word.ends_with(ending))
}

// Leaves out how much. Each of several animals has one mummy.
fn as_told(item: [Text]) -> List<Text>? {
  words = ways.without_last_amounts(item)
    .filter(word => not is_among(word, ", so very really too also please"))
  last = try words.last()
  if words[0] == "their" and is_about_asking(singular(last)) {
    words[..words.size - 1] + [singular(last)]
  } else {
    words
  }
}
