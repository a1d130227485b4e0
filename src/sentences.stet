// Cuts a line into sentences of plain lower-case words, and turns questions into statements.
import unicode
import ./vocabulary { is_among }

// The words that join one piece of a sentence to the next.
pub type Link = has | being | having | which | also

pub table link_of(word: Str) -> Link? {
  "has" or "have" or "had" or "get" or "gets" or "got" or "grow" or "grew" or "become" => :has
  "is" or "are" or "was" or "were" or "turn" or "turned" => :being
  "with" or "covered" or ":"             => :having
  "that" or "which" or "who"             => :which
  "and" or "but" or "or" or "nor" or "," => :also
  else                                   => none
}

const lead_ins: List<Text> = [
  "please", "so", "and", "but", "then", "tell me", "tell us", "about", "what about", "imagine",
  "i have", "there is", "this is", "how come", "why", "how",
]

// Words that only add emphasis to an adjective.
pub const intensifiers = "so very really such extremely quite rather all bright light deep"

// Each sentence is a list of words, in which a comma and a colon count as words.
pub fn split(line: Str) -> List<List<Text>> {
  var spaced = ""
  for c in unicode.nfc(unicode.lower(line)).chars {
    match c {
      '.' | '?' | '!' | ';' => spaced.add(".")
      ',' | '&' => spaced.add(" , ")
      ':' => spaced.add(" : ")
      '\'' | '’' => spaced.add("'")
      else => spaced.push_char(if c == '-' or is_in_word(c) { c } else { ' ' })
    }
  }

  spaced.split('.').map(sentence => words_of(sentence)).filter(words => not words.is_empty())
}

fn is_in_word(c: Char) -> Bool {
  unicode.is_letter(c) or c.is_digit() or unicode.category(c).label.starts_with("M")
}

const dashes = ascii_set("-")
const dashes_and_quotes = ascii_set("-'")

fn words_of(sentence: Str) -> List<Text> {
  var words = List<Text>()
  for spoken in sentence.words() {
    word = spoken.trim_chars(dashes_and_quotes)
    if word == "it's" {
      words.append(["it", "is"])
    } else if word.strip_suffix("n't") is some(verb) {
      words.append([verb, "not"])
    } else if word is "lose" | "lost" | "lacks" {
      words.append(["has", "no"])
    } else if word == "without" {
      words.append(["with", "no"])
    } else if spoken.trim_chars(dashes) == "{word}'" and word.ends_with("s") {
      words.push("{word}'s")  // as in "the zebras' legs"
    } else if word != "" {
      words.push(word)
    }
  }

  words
}

pub fn without_lead_in(words: [Text]) -> [Text] {
  var rest = words
  while lead_in_size(rest) is some(size) { rest = rest[size..] }
  rest
}

fn lead_in_size(words: [Text]) -> Int? {
  for size in reverse 1..=min(2, words.size) {
    if lead_ins.has(words[..size].join(" ")) { return size }
  }

  none
}

// Turns "does the cow have spots" into "the cow have spots", and "is the cow so round" into "the
// cow is so round".
pub fn as_statement(words: [Text]) -> List<Text> {
  verb = words.first() else return []
  var rest: List<Text> = copy words[1..]
  if is_among(verb, "do does did has have") { return rest }
  if link_of(verb) != :being { return words }

  end = rest.find_where(word => link_of(word) is not none) else rest.size
  if rest.get(end) == "covered" or end == 0 { return rest }
  rest.insert(rest[..end].find_where(word => is_among(word, intensifiers)) else end - 1, verb)
  rest
}
