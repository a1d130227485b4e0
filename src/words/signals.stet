// The made-up words with which a step of reading tells a later one, or the reader, what it found.
// Nobody can type them, since a line keeps no underscore or bracket, and is cut at its spaces.
//
//   Signal        What it stands for                        Made by
//   "_rolls"      a word that's sure to be a verb here      verbs, wishes, with_phrases
//   "_wish"       all of "wants to fly"                     wishes, favourite_things, verbs
//   "_denied"     all of "never lost its tail"              hedges
//   "[won:pig]"   the other animal in a contest             contests
//   "with balls"  what a deed is done with, as one word     with_phrases
//
// The steps also put in ordinary words, which are read just as they would be if they were typed.
//
//   "can"         shows where a subject ends                hedges, wishes, verbs, sentences
//   "i"           is a subject that's no animal             favourite_things, namings
//   "animals"     makes "it" nobody, after a wish           wishes
//   "is named"    only introduces its subject               namings, favourite_animals
//   "them"        is the last part that was named           contests
import ./english

const mark = "_"

// A marked word is read as any known verb is.
pub fn marked(verb: Str) -> Text { "{mark}{verb}" }

pub fn is_marked(word: Str) -> Bool { word.starts_with(mark) }

pub fn unmarked(word: Str) -> Str { word.trim_prefix(mark) }

// A verb that's understood, and gives no tale.
pub const wish = "{mark}wish"

// A verb that isn't understood.
pub const denied = "{mark}denied"

// The other animal comes after the verb's `joint`.
pub table ContestVerb | joint: Str {
  won                 | "from"
  got                 | "from"
  lost                | "to"
}

// The animal that isn't the subject.
pub data Rival { verb: ContestVerb, animal: Text }

pub fn Rival.as_word(self) -> Text { "[{@verb.name}:{@animal.replace(" ", "+")}]" }

// A rival's word ends its piece.
pub fn rival_in(piece: [Text]) -> Rival? {
  word = try (try piece.last()).strip_prefix("[")
  (verb, animal) = word.trim_suffix("]").cut(':')
  Rival { verb: try ContestVerb.from_name(verb), animal: (try animal).replace("+", " ") }
}

// What's won in "it got them from the pig".
pub const same_part = "them"

// Nothing in a joined phrase is taken for a link or a part. Only a knack opens it again.
pub fn joined(link: Str, words: [Text]) -> Text { "{link} {words.join(" ")}" }

pub fn is_joined(word: Text) -> Bool { word.has(' ') }

pub fn opened(words: [Text]) -> List<Text> { words.flat_map(word => english.words_of(word)) }
