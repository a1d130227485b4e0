// Gives a home's words back their capitals. A line is read in lower case, and features are told
// apart in it, so capitals only change how a home is shown, and which words in a list are homes.
import unicode
import /src/features/phrases { Phrase }
import /src/mythology { Mythology }
import /src/reading/sentences
import /src/telling/teller { Question }
import /src/words/english
import /src/words/grammar { determiners, is_a_preposition, link_of }
import /src/words/vocabulary { is_among, spaces_and_hyphens }
import ./feature_names

// Words that have capitals, such as "Africa", by their singulars in lower case.
pub type Capitals { by_word: Map<Text, Text> = Map() }

pub fn Capitals.new() -> Capitals { Capitals {} }

pub fn Capitals.of(text: Str) -> Capitals {
  var found = Capitals()
  found.add(text)
  found
}

pub fn Capitals.is_empty(self) -> Bool { @by_word.is_empty() }

// The first spelling of each word is kept.
pub fn Capitals.add(edit self, text: Str) {
  if not has_any(text) { return }
  for word in text.split_in(spaces_and_hyphens) {
    lower = unicode.lower(word)
    if lower != word and not stays_small(lower) {
      _ = @by_word.get_or_insert(english.singular(lower), word)
    }
  }
}

fn stays_small(word: Text) -> Bool {
  is_among(word, determiners) or is_a_preposition(word) or is_among(word, "and of own upon")
}

pub fn has_any(text: Str) -> Bool { text.bytes.any(byte => byte is 'A'..='Z' or byte > 127) }

// Returns the text with a capital for each of these words that lacks one.
pub fn Capitals.put_in(self, text: Str) -> Text {
  if @is_empty() { return text }
  text.words().map(word => word.split('-').map(part => @spelling_of(part)).join("-")).join(" ")
}

fn Capitals.spelling_of(self, word: Str) -> Text {
  typed = @by_word.get(english.singular(word)) else return word
  if unicode.lower(typed) == word { typed } else { english.capitalized(word) }
}

// The "live in" of a home stays as it is.
pub fn Capitals.given_to(self, home: Phrase) -> Phrase {
  claim result == Phrase { ..home, noun: result.noun }

  words = home.noun.words().list()
  if @is_empty() or words.size <= 2 { return home }
  Phrase { ..home, noun: "{words[0]} {words[1]} {@put_in(words[2..].join(" "))}" }
}

// The capitals that a line has after each "live". They're kept by the words around them, so that
// "the sea" doesn't take one from "the Red Sea". `names` begin an item of a list with one, as
// "Asia" does in "Africa and Asia".
pub type Typed {
  by_place: Map<Text, Capitals> = Map(),
  all: Capitals = Capitals(),
  names: Set<Text> = Set(),
}

const before_a_name = """
  not only just also sometimes the north south east west northern southern eastern western central
  """

fn main_word_of(item: [Text]) -> Text? {
  try item.first_where(word => {
    not (is_among(word.lower_ascii(), before_a_name)
      or vocabulary.is_known_look(word.lower_ascii()))
  })
}

pub fn Typed.new(line: Str) -> Typed {
  var typed = Typed {}
  if not (has_any(line) and line.char_list().any(c => unicode.is_lower(c))) { return typed }
  for sentence in sentences.as_typed(line) {
    verb =
      sentence.find_where(word => is_among(word.lower_ascii(), "live lives living")) else continue
    for piece in sentence[verb + 1..].split_where(word => link_of(word.lower_ascii()) is not none) {
      start = (piece.find_where(word => is_among(word.lower_ascii(), "in on under")) else -1) + 1
      place = piece[start..].join(" ")
      typed.by_place.get_or_insert(unicode.lower(place), Capitals()).add(place)
      typed.all.add(place)
      if main_word_of(piece) is some(word) and unicode.lower(word) != word {
        typed.names.add(unicode.lower(word))
      }
    }
  }

  typed
}

// Whether this item of a list of homes was typed with a capital.
pub fn Typed.has_name(self, item: [Text]) -> Bool {
  main_word_of(item) is some(word) and @names.has(word)
}

// Anything but a home is returned as it is.
pub fn Typed.given_to(self, phrase: Phrase) -> Phrase {
  claim result == Phrase { ..phrase, noun: result.noun }

  if @all.is_empty() { return phrase }
  home = phrase.way() else return phrase
  if home.kind != :live { return phrase }
  (@by_place.get(unicode.lower(home.thing())) else @all).given_to(phrase)
}

// The capitals that each home has been typed with, for any animal, by what it means.
pub type Spellings { by_meaning: Map<Text, Capitals> = Map() }

pub fn spellings_in(mythology: Mythology, line: [Question]) -> Spellings {
  var spellings = Spellings {}
  for tale in mythology.tales { spellings.add(tale.story.phrase) }
  for question in line { spellings.add(question.phrase) }
  spellings
}

fn Spellings.add(edit self, phrase: Phrase) {
  if has_any(phrase.noun) and phrase.way() is some(way) {
    @by_meaning.get_or_insert(feature_names.thing_meant_by(way), Capitals()).add(phrase.noun)
  }
}

pub fn Spellings.given_to(self, phrase: Phrase) -> Phrase {
  claim result == Phrase { ..phrase, noun: result.noun }

  if @by_meaning.is_empty() { return phrase }
  way = phrase.way() else return phrase
  (@by_meaning.get(feature_names.thing_meant_by(way)) else return phrase).given_to(phrase)
}

// Returns a saved home with the capitals that a tale or the line has for it, and anything else as
// it is.
pub fn as_spelled(phrase: Phrase, mythology: Mythology, line: [Question] = []) -> Phrase {
  if phrase.is_home() { spellings_in(mythology, line).given_to(phrase) } else { phrase }
}
