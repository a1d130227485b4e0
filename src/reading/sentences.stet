// Cuts a line into sentences of lower-case words, and turns questions into statements.
import unicode
import /src/words/english
import /src/words/grammar {
  determiners, first_link, intensifiers, is_article, is_doing, is_verb_form, is_verb_link, link_of,
  prepositions,
}
import /src/words/signals
import /src/words/vocabulary { is_among }
import ./lists

const lead_ins: List<Text> = [
  "please", "so", "and", "but", "then", "tell me", "tell us", "about", "what about", "imagine",
  "i have", "there is", "this is",
]

// Each sentence is a list of words, in which a comma and a colon count as words.
pub fn split(line: Str) -> List<List<Text>> {
  spaced = spaced_out(unicode.lower(line))
  spaced.split('.').map(sentence => words_in(sentence))
}

// The same sentences, with their words as they were typed.
pub fn as_typed(line: Str) -> List<List<Text>> {
  spaced = spaced_out(line)
  spaced.split('.').map(sentence => {
    sentence.words().map(word => "{word.trim_chars(dashes_and_quotes)}").filter(word => word != "")
  })
}

// Leaves only words and spaces, with a full stop after each sentence.
fn spaced_out(line: Str) -> Text {
  var spaced = ""
  chars = unicode.nfc(line).char_list()
  for at, c in chars {
    match c {
      '.' if ends_in_an_initial(spaced) => spaced.add(" ")
      '.' | '?' | '!' | ';' => spaced.add(".")
      ',' if is_within_a_number(chars, at) => {}
      ',' => spaced.add(" , ")
      '&' => spaced.add(" and ")
      ':' => spaced.add(" : ")
      '\'' | '’' | '‘' | 'ʼ' | '`' | '´' => spaced.add("'")
      else => spaced.push_char(if c == '-' or is_in_word(c) { c } else { ' ' })
    }
  }

  spaced
}

// As "the T" does, in "the T. rex".
fn ends_in_an_initial(text: Str) -> Bool {
  text.bytes.last_items(2).lower_ascii()[..] is [' ', 'b'..='h' | 'j'..='z']
    | ['b'..='h' | 'j'..='z']
}

// As the comma is, in "1,000".
fn is_within_a_number(chars: [Char], at: Size) -> Bool {
  [-1, 1, 2, 3].all(step => chars.get(at + step) is some(c) and c.is_digit())
}

fn is_in_word(c: Char) -> Bool {
  unicode.is_letter(c) or c.is_digit() or unicode.category(c).label.starts_with("M")
}

const dashes = ascii_set("-")
const dashes_and_quotes = ascii_set("-'")

fn words_in(sentence: Str) -> List<Text> {
  var words = List<Text>()
  for spoken in sentence.words() {
    word = spoken.trim_chars(dashes_and_quotes)
    if spoken.trim_chars(dashes) == "{word}'" and word.ends_with("s") {
      words.push("{word}'s")  // as in "the zebras' legs"
    } else if word != "" {
      words.push(word)
    }
  }

  words
}

pub fn without_lead_in(words: [Text]) -> [Text] {
  var rest = words
  while lead_in_size(rest) is some(size) { rest = rest[size..] }
  rest
}

fn lead_in_size(words: [Text]) -> Int? {
  for size in reverse 1..=min(2, words.size) {
    if lead_ins.has(words[..size].join(" ")) { return size }
  }

  none
}

// Puts the subject first, with a link after it. So "does the cow have spots" becomes "the cow have
// spots", "is the cow so round" becomes "the cow is so round", and "does the cow moo" becomes "the
// cow can moo".
pub fn as_statement(spoken: [Text]) -> List<Text> {
  words = with_plain_verbs(spoken)
  first = words.first() else return []
  rest = words[1..]
  if first is "has" | "have" { return rest }
  if link_of(first) == :being {
    last = lists.start_of_last_name(rest, verb: first)
    return rest[..last] + with_being(rest[last..], first)
  }

  if is_among(first, "do does did can could") {
    last = lists.start_of_last_name(rest, verb: first)
    return rest[..last] + with_can(rest[last..], has_verb: true)
  }

  // "The fruit fly" is a name, since one fruit flies.
  if words[..first_link(words)] is [_, name, "fly"]
      and is_article(first)
      and not english.is_plural(name) {
    return words
  }

  last = lists.start_of_last_name(words, verb: none)
  words[..last] + with_can(words[last..], has_verb: false)
}

// What a parrot may say, which isn't the name of a noise.
const not_noises =
  "hello hi goodbye goodnight yes no so sorry please it that anything something nothing"

// Turns "say moo" and "go moo" into "can moo", and "learn how to fly" into "learn to fly".
fn with_plain_verbs(words: [Text]) -> List<Text> {
  var plain = List<Text>()
  for at, word in words {
    if word == "how" and plain.last() is some(last) and link_of(last) == :can { continue }
    if plain.ends_with(["can", word]) { continue }  // "woof woof"
    if is_a_saying(words[at..]) {
      if plain.last() == "to" { _ = plain.pop() }
      plain.push("can")
    } else {
      plain.push(word)
    }
  }

  plain
}

// Whether the words begin with "say" or "go", and a noise.
pub fn is_a_saying(words: [Text]) -> Bool {
  [verb, noise, ..] = words else return false
  says = verb is "say" | "says"
  (says or verb is "go" | "goes")
    and (vocabulary.is_verb(noise) or (says and is_lone_noise(words[1..])))
}

// A word that isn't known is taken for a noise if it's all that is said.
fn is_lone_noise(words: [Text]) -> Bool {
  said = words[..words.find_where(word => link_of(word) == :also) else words.size]
  noise = said.first() else return false
  said.all(word => word == noise)
    and not is_among(noise, not_noises)
    and not english.is_plural(noise)
}

// Returns the position of the first link, other than one between adjectives, as in "a big, hairy
// flibber".
pub fn end_of_name(words: [Text]) -> Size {
  for at, word in words {
    link = link_of(word) else continue
    if link != :also or not joins_adjectives(words[..at], words[at + 1..]) { return at }
  }

  words.size
}

// "Monkey" only ends like an adjective, so such a guess counts only if a noun is still to come.
pub fn joins_adjectives(before: [Text], after: [Text]) -> Bool {
  (some(left), some(right)) = (before.last(), after.first()) else return false
  vocabulary.is_adjective(left)
    and vocabulary.is_adjective(right)
    and (vocabulary.is_known_adjective(left) or first_link(after) > 1)
}

fn with_being(words: [Text], verb: Text) -> List<Text> {
  end = first_link(words)
  if end == 0 { return words }
  if words.get(end) is some(word)
      and (word is "covered" | "become" or link_of(word) is some(:has | :can))
      and not words[..end].has("so") {
    return words
  }

  for at, word in words[..end] {
    if at == 0 or is_article(words[at - 1]) { continue }  // "the deep sea fish"

    // As in "the wug blue on its back", and not in "the spots on the leopard black".
    if is_among(word, prepositions) and not vocabulary.is_look(words[end - 1]) {
      is_look = vocabulary.is_known_look(words[at - 1]) and at > 1 and not is_article(words[at - 2])
      if is_look { return words[..at - 1] + [verb] + words[at - 1..] }
      if is_among(words[end - 2], determiners) { return words[..at] + [verb] + words[at..] }
    }

    is_shade = vocabulary.is_shade(word) and at + 2 == end
    if is_among(word, intensifiers) or is_shade or begins_a_doing(words[..end], at) {
      return words[..at] + [verb] + words[at..]
    }
  }

  words[..end - 1] + [verb] + words[end - 1..]
}

// As in "the cow eating grass", and not in "the owl's hearing" or "the wild hunting dog spotty".
fn begins_a_doing(words: [Text], at: Size) -> Bool {
  (some(before), some(word)) = (words.get(at - 1), words.get(at)) else return false
  is_in_name = is_article(before)
    or vocabulary.is_known_adjective(before)
    or before.ends_with("'s")
    or (at + 2 < words.size and vocabulary.is_common_animal(words[at + 1]))
  is_doing(word) and not is_in_name
}

// Finds where the subject ends in "the polar bear swims". A verb that isn't known can only be
// found after a name of one word, and only if the sentence is sure to have one.
fn with_can(words: [Text], has_verb: Bool) -> List<Text> {
  end = first_link(words)
  if words.get(end) is some(word) and is_verb_link(word) { return words }
  name = words[..end].find_where(word => not is_among(word, "a an the my not")) else return words
  after = words[name + 1..end]
  verb = if has_verb and after.count(word => not signals.is_joined(word)) == 1 {
    0
  } else if after is ["fly", next, ..] and vocabulary.is_verb(next) {
    1  // "the fruit fly swim"
  } else {
    after.find_where(is_verb_form) else return words
  }

  words[..name + 1 + verb] + ["can"] + words[name + 1 + verb..]
}
