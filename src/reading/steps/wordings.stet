// Turns the many ways of saying one thing into the few that the reader knows.
import /src/words/english
import /src/words/grammar { is_article, link_of }
import /src/words/vocabulary { is_among, is_known_adjective, is_known_look, is_known_part }
import ./favourite_animals
import ./modifiers
import ./namings
import ./wishes

const negatable = "do does did is are was were has have had could would should must might"

// Spells out a contraction, whether or not it has its apostrophe.
pub fn spelled_out(word: Str) -> List<Text> {
  match word.replace("'", "") {
    "cant" | "cannot" => ["can", "not"]
    "wont" => ["will", "not"]
    "aint" => ["is", "not"]
    "hes" => ["he", "is"]
    "shes" => ["she", "is"]
    "theyre" => ["they", "are"]
    "theyve" => ["they", "have"]
    "names" if word != "names" => ["name", "is"]
    "thats" => ["that", "is"]
    "whys" => ["why", "is"]
    "howd" => ["how", "did"]
    bare if bare.strip_suffix("nt") is some(verb) and is_among(verb, negatable) => [verb, "not"]
    else => [word]
  }
}

// As in "6 feet tall".
const units = """
  foot feet inch inches mile miles cm centimetres centimeters metre metres meter meters year years
  """
const extents = "tall long wide high thick old"

const longest_wording = 3
const longest_number = 20  // Any number below a billion takes fewer words.

table plainer(words: Str) -> Str? {
  "lack"                                     => "lose"
  "lost" or "lacks" or "lacked" or "missing" => "loses"
  "without"                                  => "with no"
  "no longer"                                => "not"
  "able to"                                  => "can"
  "unable to"                                => "can not"
  "anymore" or "any more" or "any longer"    => ""
  "will" or "would" or "shall" or "should" or "must" => "did"
  "used to" or "have to" or "has to" or "need to" or "needs to" => "did"
  "became" or "becomes" or "becoming"        => "become"
  "get to be" or "gets to be" or "got to be" or "gotten to be" => "become"
  "come to be" or "came to be" or "grow to be" or "grew to be" => "become"
  "is used to"                               => "is used for"
  "are used to"                              => "are used for"
  "why on earth" or "why ever" or "why exactly" => "why"
  "how on earth" or "how ever" or "how exactly" => "how"
  "as well as" or "so that"                  => "and"
  "as well"                                  => "too"
  "while the"                                => "and the"
  else                                       => none
}

pub fn in_plain_words(words: [Text]) -> List<Text> {
  var plain = List<Text>(), next = 0
  for at, word in words {
    if at < next { continue }
    if begins_a_clause(words, at) {
      if plain.last() == "so" { _ = plain.pop() }
      plain.push(if is_about_the_part(words, at) { "that" } else { "and" })
    }

    if word == "it's" {
      plain.append(if begins_with_a_part(words[at + 1..]) { ["its"] } else { ["it", "is"] })
    } else if word.strip_suffix("'s") is some(name)
        and (words.get(at + 1) is some(after) and is_article(after)
          or are_only_looks(words[at + 1..])) {
      plain.append([name, "is"])
    } else if is_short_for_name_is(words, at) {
      plain.append(["name", "is"])
    } else if not is_only_an_adjective(words, at)
        and wording_at(words[at..]) is some((size, meaning)) {
      for meant in meaning.words() { plain.push(meant) }
      next = at + size
    } else {
      plain.push(word)
    }
  }

  plain
}

// Returns how many of the words make up the wording that they begin with, and what it means.
fn wording_at(words: [Text]) -> (Size, Text)? {
  for size in reverse 1..=min(longest_wording, words.size) {
    if plainer(words[..size].join(" ")) is some(meaning) { return (size, meaning) }
  }

  size = words.first_items(longest_number).find_where(word => vocabulary.count_in(word) is none)
    else return none
  if size == 0 { return none }
  match words[size..] {
    [group, "of", ..] if is_among(group, "pair pairs row rows set sets") => (size + 2, "lots of")
    // A measure says nothing, but like "so", it shows where the subject ends.
    [unit, extent, ..] if is_among(unit, units) and is_among(extent, extents) => (size + 2, "so")
    else => none
  }
}

// As "it" does in "the wug has wings so it can fly", with or without the "so".
fn begins_a_clause(words: [Text], at: Int) -> Bool {
  words.get(at) is some("it" | "it's" | "he" | "she" | "they")
    and words.get(at + 1) is not none
    and words.get(at - 1) is some(before)
    and (before == "so" or is_known_part(before) or is_known_adjective(before))
}

// As "it wags" is in "a tail it wags", since that verb needs an object and has no other.
fn is_about_the_part(words: [Text], at: Size) -> Bool {
  require at < words.size

  deed = at + 1 + (wishes.start_of_deed(words[at + 1..]) else 0)  // "a tail it likes to wag"
  (some(part), some(verb)) = (words.get(at - 1), words.get(deed)) else return false
  is_known_part(part)
    and is_among(english.singular(verb), "carry change chase lick love shed wag")
    and (words.get(deed + 1) is not some(next) or link_of(next) is not none)
}

// As in "my names Sam", which has lost its apostrophe.
fn is_short_for_name_is(words: [Text], at: Int) -> Bool {
  words.get(at) == "names"
    and words.get(at - 1) is some(owner)
    and namings.is_possessive(owner)
    and words.get(at + 1) is some(next)
    and link_of(next) is none
}

// As "long neck" does, after an "it's" that should have been "its".
fn begins_with_a_part(words: [Text]) -> Bool {
  words.first_where(word => not vocabulary.is_adjective(word)) is some(noun)
    and (is_known_part(noun) or namings.is_name(noun) or favourite_animals.is_favourite(noun))
}

// As after the name in "the cow's round and pink", and not in "the cow's round and pink belly".
fn are_only_looks(words: [Text]) -> Bool {
  end = words.find_where(word => {
    not (is_known_look(word) or link_of(word) == :also or modifiers.is_degree(word))
  }) else words.size

  words[..end].any(is_known_look) and (end == words.size or link_of(words[end]) is not none)
}

// As in "the lost dog", "a missing tail" or "its tail is missing".
fn is_only_an_adjective(words: [Text], at: Int) -> Bool {
  words.get(at) is some("lost" | "missing")
    and (words.get(at - 1) is some(before) and is_article(before)
      or words.get(at + 1) is none
      or words.get(at + 1) is some(after) and link_of(after) is not none)
}
