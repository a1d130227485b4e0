// Turns the many ways of saying one thing into the few that the reader knows.
import ./sentences { is_article, link_of }
import ./vocabulary { is_among }

const negatable = "do does did is are was were has have had could would should must"

// Spells out a contraction, whether or not it has its apostrophe.
pub fn spelled_out(word: Str) -> List<Text> {
  match word.replace("'", "") {
    "cant" | "cannot" => ["can", "not"]
    "wont" => ["will", "not"]
    "aint" => ["is", "not"]
    bare if bare.strip_suffix("nt") is some(verb) and is_among(verb, negatable) => [verb, "not"]
    else => if word == "it's" { ["it", "is"] } else { [word] }
  }
}

const longest_wording = 2

table plainer(words: Str) -> Str? {
  "lose" or "loses" or "lost" or "lack" or "lacks" or "lacked" or "missing" => "has no"
  "without"                               => "with no"
  "no longer"                             => "not"
  "able to"                               => "can"
  "unable to"                             => "can not"
  "anymore" or "any more" or "any longer" => ""
  "will" or "would" or "should" or "must" => "did"
  else                                    => none
}

pub fn in_plain_words(words: [Text]) -> List<Text> {
  var plain = List<Text>(), next = 0
  for at, word in words {
    if at < next { continue }
    if not is_only_an_adjective(words, at) and wording_at(words[at..]) is some((size, meaning)) {
      for meant in meaning.words() { plain.push(meant) }
      next = at + size
    } else {
      plain.push(word)
    }
  }

  plain
}

// Returns how many of the words make up the wording that they begin with, and what it means.
fn wording_at(words: [Text]) -> (Size, Text)? {
  for size in reverse 1..=min(longest_wording, words.size) {
    if plainer(words[..size].join(" ")) is some(meaning) { return (size, meaning) }
  }

  none
}

// As in "the lost dog", "a missing tail" or "its tail is missing".
fn is_only_an_adjective(words: [Text], at: Int) -> Bool {
  words.get(at) is some("lost" | "missing")
    and (words.get(at - 1) is some(before) and is_article(before)
      or words.get(at + 1) is none
      or words.get(at + 1) is some(after) and link_of(after) is not none)
}
