// Marks the words that are only verbs in some places, as "rolls" is in "the pig rolls in the mud"
// and isn't in "the pig has rolls of fat". A marked word is then read as any known verb is.
import ./clauses { is_about_asking }
import ./english { singular }
import ./reading { content_of, determiners, prepositions }
import ./sentences { first_link, link_of }
import ./vocabulary { is_among, is_known_part }

// No typed word has this in it.
const mark = "_"

pub fn is_marked(word: Str) -> Bool { word.starts_with(mark) }

pub fn unmarked(word: Str) -> Str { word.trim_prefix(mark) }

pub fn with_marks(sentence: [Text]) -> List<Text> {
  var marked = List<Text>(), start: Size = 0
  while start < sentence.size {
    rest = sentence[start..]
    end = rest.find_where(ends_a_piece) else rest.size
    piece = rest[..end]
    marked.append(with_mark(piece, sentence[..start]) else piece)
    marked.push(rest.get(end) else break)
    start += end + 1
  }

  marked
}

fn ends_a_piece(word: Text) -> Bool { link_of(word) is not none or word is "why" | "how" }

// A piece lies between two links, and has one verb at most. `earlier` is all that came before it.
fn with_mark(piece: [Text], earlier: [Text]) -> List<Text>? {
  at = try piece.find_last_where(word => singular(word) is "give" | "roll" | "bury" | "come")
  (subject, verb, rest) = (piece[..at], piece[at], piece[at + 1..])
  if not (may_have_a_verb(subject, earlier) and is_a_knack(singular(verb), rest)) { return none }
  subject + ["{mark}{verb}"] + rest.filter(word => word != "us")
}

// The subject has no words if it's an earlier one, as in "has wings and gives milk".
fn may_have_a_verb(subject: [Text], earlier: [Text]) -> Bool {
  if earlier.last() is some(link)
      and link_of(link) is some(:has | :having | :being)
      and link != ":" {
    return false
  }

  last = subject.last() else return not earlier.is_empty()
  is_noun_next = is_among(last, determiners) or vocabulary.is_known_adjective(last)
  not is_noun_next
    and not last.ends_with("'s")
    and not content_of(subject).last_items(1).any(is_known_part)
    and not subject.any(word => is_about_asking(word) or is_among(word, prepositions))
}

fn is_a_knack(verb: Text, rest: [Text]) -> Bool {
  next = rest.first() else return false
  match verb {
    "come" => next == "out" and rest.get(1) is not some("of" | "from")
    "roll" => is_among(next, "in on around about over up down")
    else => not is_among(next, "it them him me of")
  }
}
