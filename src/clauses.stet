// Cuts a sentence at each "why" and "how", and sets aside the words that only lead up to them.
import ./english
import ./sentences { link_of }
import ./vocabulary { is_among }

pub type Kind = statement | question | lead_up

// The words leave out the "why" that opened the clause.
pub data Clause { kind: Kind, words: List<Text> }

// Words that are about the asking, or the people in the room, and not about any animal.
const asking_words = """
  i i'd i'm me you we us tell know knows wonder wonders wondered wondering ask asks asked explain
  want wants says said idea reason question questions story stories tale bedtime please hello hi hey
  yes thanks mum mummy mom mommy dad daddy grandma granny grandpa grandad sister brother teacher
  friend
  """

const little_words = "can could do would a about to"

// "How fast is it?" asks for a measure, and not for a tale.
const measures = "many much fast old far high heavy strong often deep"

pub fn clauses_of(sentence: [Text]) -> List<Clause> {
  var clauses = List<Clause>(), kind: Kind = :statement, start = 0
  for at in 0..sentence.size {
    if at < start { continue }
    (next_kind, size) = opener(sentence[at..]) else continue
    words = sentences.without_lead_in(sentence[start..at])
    end = start_of_lead_up(words, kind)
    clauses.append([
      Clause { kind, words: words[..end] },
      Clause { kind: :lead_up, words: words[end..] },
    ])
    kind = next_kind
    start = at + size
  }

  clauses.push(Clause { kind, words: sentences.without_lead_in(sentence[start..]) })
  clauses.filter(clause => not clause.words.is_empty())
}

// If the words begin a new clause, returns its kind, and how many words it takes to open it.
fn opener(words: [Text]) -> (Kind, Size)? {
  match words {
    ["how", "come", ..] => (:question, 2)
    ["how", "to", ..] => none
    ["how", word, ..] if is_among(word, measures) => none
    ["how", word, verb, ..]
      if vocabulary.look_named(word) is not none and link_of(verb) is not none => none
    ["why" | "how", ..] => (:question, 1)
    else => none
  }
}

// Returns where the words stop saying something, and only lead up to the next clause.
fn start_of_lead_up(words: [Text], kind: Kind) -> Size {
  var rest = words
  while rest.find_last_where(word => link_of(word) == :also) is some(at)
      and (at + 1 == rest.size or rest[at + 1..].any(is_about_asking)) {
    rest = rest[..at]
  }

  // With no "and" or comma to go by, as in "it has a tail do you know why".
  end = (rest.find_last_where(
    word => not is_about_asking(word) and not is_among(word, little_words)
  ) else -1) + 1
  if rest.size == words.size and rest[end..].any(is_about_asking) { rest = rest[..end] }
  if kind == :question or states_a_feature(rest) { rest.size } else { 0 }
}

// "The cow has spots" does, and "my sister is wondering" doesn't.
fn states_a_feature(words: [Text]) -> Bool {
  link = words.find_where(word => link_of(word) is some(:has | :being | :can | :having))
    else return false
  not words.any(is_about_asking) and words[link + 1..].any(word => {
    vocabulary.is_known_part(word)
      or vocabulary.is_known_adjective(word)
      or vocabulary.is_verb(word)
  })
}

fn is_about_asking(word: Text) -> Bool { is_among(word, asking_words) }

// Whether skipped words, such as "look at the zebra", may have changed who "it" is.
pub fn may_name_an_animal(words: [Text]) -> Bool {
  nouns = words.filter(word => not vocabulary.is_known_adjective(word))
  for at, noun in nouns {
    is_picked_out = nouns.get(at - 1) is some("a" | "an" | "the" | "my" | "our")
    if (is_picked_out or (english.is_plural(noun) and noun != "this"))
        and not is_about_asking(noun) {
      return true
    }
  }

  false
}
