// Tells getting a look, as in "get so fast", from getting a part, as in "get wings".
import /src/features/phrases
import /src/reading/lists
import /src/words/english { is_plural }
import /src/words/grammar {
  content_of, determiners, fillers, first_link, intensifiers, is_article, is_becoming, is_do,
  is_verb_form, is_verb_link, link_of, prepositions,
}
import /src/words/signals
import /src/words/vocabulary { is_among, is_look }

const getting = "get gets got gotten getting"
const growing = "grow grows grew"

// Puts "become", which is read as "is", for each "get" or "grow" that looks come after.
pub fn with_become(words: [Text]) -> List<Text> {
  var plain = List<Text>(), has_verb = false
  for at, word in words {
    // Only the first since a link is tried, so that a long line is read in linear time.
    if link_of(word) is not none { has_verb = false }
    is_verb = not has_verb and (is_among(word, getting) or is_among(word, growing))
    has_verb = has_verb or signals.is_marked(word) or (is_verb and link_of(word) is none)
    is_becoming = is_verb and are_looks(words[at + 1..], may_guess: is_a_getting(words, at))
    plain.push(if is_becoming { "become" } else { word })
  }

  as_asked_with_is(plain) else plain
}

// "Has got fluff" only means "has", and to grow fluff is to grow a part.
pub fn is_a_getting(words: [Text], at: Size) -> Bool {
  require at < words.size

  if words[at] != "got" { return is_among(words[at], getting) }
  before =
    words[..at].last_where(word => not is_among(word, fillers) and word != "not") else return true
  helper = words[..at].find_last_where(is_verb_link) else 0
  not (before.ends_with("'s")
    or (is_among(words[helper], "has have had is do does")
      and (helper == 0 or words[helper] == before)))
}

// Whether the list that the words begin with has only looks, as "black and white stripes" hasn't.
// With `may_guess`, a lone word that isn't known is taken for one.
pub fn are_looks(words: [Text], may_guess: Bool) -> Bool {
  match words {
    ["so", "many" | "few", _, ..] => return false
    ["so", "much", noun, ..] => return not looks_like_a_part(noun)
    ["so" | "and", ..] => return true  // "get so it flies"
    else => {}
  }

  var rest = words
  loop {
    end = first_link(rest)
    if not is_a_look(rest[..end], may_guess) { return false }
    if rest.get(end) is not some(link) or link_of(link) != :also { return true }
    rest = rest[end..]
    next = lists.next_item(rest) else return true
    if is_verb_form(next[0]) { return true }
    rest = rest[rest.find_where(word => link_of(word) != :also) else panic("it has an item")..]
  }
}

fn is_a_look(item: [Text], may_guess: Bool) -> Bool {
  said = item[..item.find_where(word => is_among(word, prepositions)) else item.size]
  content = content_of(said)
  last = content.last() else return false
  lead = said[..said.find(content[0]) else panic("it came from there")]
  if content.any(looks_like_a_part) or lead.any(word => is_among(word, determiners)) {
    return false
  }

  if is_look(last) and not vocabulary.is_common_animal(last) { return true }

  // "Very" shows that the word is a look, and "bright" or "lots of" that it's a part.
  content.size == 1
    and lead.all(is_only_before_looks)
    and (not lead.is_empty() or (may_guess and said.size == item.size))
}

fn is_only_before_looks(word: Text) -> Bool {
  is_among(word, "too much even ever")
    or (is_among(word, intensifiers) and not is_among(word, "such all bright light deep"))
}

fn looks_like_a_part(word: Text) -> Bool {
  is_plural(word) or vocabulary.is_known_part(word) or phrases.part(word).form != :one
}

// "Did it become a bird" and "did it become bigger than a cat" tell no more than they do with "is".
fn as_asked_with_is(words: [Text]) -> List<Text>? {
  if not is_do(words.first() else "") { return none }
  at = try words.find_where(is_verb_link)
  rest = words[at + 1..]
  said = rest[..first_link(rest)]
  first = try rest.first()
  is_no_look = is_article(first) or first == "and" or said.has("than")
  if words[at] == "become" and is_no_look { ["is"] + words[1..at] + rest } else { none }
}
