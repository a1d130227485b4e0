// The small words of English, which every step of reading goes by.
import ./english
import ./signals
import ./vocabulary { is_among, set_of }

// Links. A piece is the words between two of them.

// The words that join one piece of a sentence to the next.
pub type Link = has | being | can | having | which | also

pub table link_of(word: Str) -> Link? {
  "has" or "have" or "had" or "get" or "gets" or "got" or "grow" or "grew" => :has
  "is" or "are" or "was" or "were" or "turn" or "turned" or "become" => :being
  "can" or "could" or "learn" or "learned" or "learnt" => :can
  "with" or "covered" or ":"             => :having
  "that" or "which" or "who"             => :which
  "and" or "but" or "or" or "nor" or "," => :also
  else                                   => none
}

// Whether the word is a link such as "has", "is" or "can", which comes after a subject.
pub fn is_verb_link(word: Text) -> Bool { link_of(word) is some(:has | :being | :can) }

pub fn first_link(words: [Text]) -> Size {
  words.find_where(word => link_of(word) is not none) else words.size
}

// Returns where the last piece begins.
pub fn start_of_piece(words: [Text]) -> Size {
  claim result <= words.size

  (words.find_last_where(word => link_of(word) is not none) else -1) + 1
}

pub fn is_why_or_how(word: Text) -> Bool { word is "why" | "how" }

// Until a sentence is cut into clauses, a "why" or a "how" may end a piece too.
pub fn is_break(word: Text) -> Bool { link_of(word) is not none or is_why_or_how(word) }

pub fn after_last_break(words: [Text]) -> Size {
  claim result <= words.size

  (words.find_last_where(is_break) else -1) + 1
}

// Only this much is searched for a verb, so that a long line is read in linear time.
pub const longest_subject = 12

// Words that stand for a name, or come before one.

pub const pronouns = "it he she they its his her their"

// Leaves out those that own something, which `is_its` has.
pub fn is_pronoun(word: Text) -> Bool { word is "it" | "he" | "she" | "they" }

pub fn is_its(word: Text) -> Bool { word is "its" | "his" | "her" | "their" }

pub const determiners = "a an the my our its his her their some"

pub fn is_article(word: Text) -> Bool { word is "a" | "an" | "the" | "my" | "our" }

// Verbs.

pub fn is_verb_form(word: Text) -> Bool { vocabulary.is_verb(english.singular(word)) }

// As "eating", "chasing" and "swimming" are. "Glowing" is a look.
pub fn is_doing(word: Text) -> Bool {
  root = word.strip_suffix("ing") else return false
  roots: List<Text> = [root, "{root}e", root.first_bytes(max(root.size - 1, 0))]
  roots.any(verb => vocabulary.is_verb(verb)) and not vocabulary.is_known_adjective(word)
}

pub fn is_becoming(word: Text) -> Bool { word is "get" | "gets" | "got" | "become" }

pub fn is_do(word: Text) -> Bool { word is "do" | "does" | "did" }

// "Will", "would" and the like aren't here, since the first steps turn them into "did".
fn is_helping_verb(word: Text) -> Bool {
  is_do(word) or is_among(word, "is are was were has have had can could")
}

// "Had the pig wings" isn't taken for a yes-or-no question.
pub fn may_open_a_question(word: Text) -> Bool { is_helping_verb(word) and word != "had" }

// "Have" may only be more of a list, as in "wants to fly and have wings".
pub fn is_sure_helping_verb(word: Text) -> Bool { is_helping_verb(word) and word != "have" }

// As "does" does in "and so does the horse". "So could" and "so had" aren't read that way.
pub fn may_echo_a_verb(word: Text) -> Bool { is_helping_verb(word) and word is not "had" | "could" }

// Words for where and when.

pub const prepositions = "on in at like for over under around from to as than because when"

pub const conjunctions =
  "after although before by if into since though unless until whenever whether while"

// Each may be a look or a part too, as in "round ears" and "soft down".
pub const directions = """
  above across along anywhere behind below beneath beside between by down everywhere here inside
  into near off out outside round there through underneath up
  """

const place_words: Set<Text> = set_of("{prepositions} {directions}")

pub fn is_a_preposition(word: Text) -> Bool { word != "round" and place_words.has(word) }

// Words that name no animal and no feature.

pub const fillers = """
  actually again almost already also always any both couple definitely did do does dozens each
  either even ever every exactly hundreds just kind loads lot lots lovely many maybe millions most
  mostly much nearly now of often oh ok okay only pair perhaps probably sometimes sort still
  thousands today too usually well yes yesterday yet
  """

pub const negatives = "no not never neither zero 0"

// Words that only add emphasis to an adjective.
pub const intensifiers = """
  so very really such extremely quite rather all bright light deep absolutely amazingly awfully
  completely fairly incredibly kinda partly slightly somewhat sorta terribly totally
  """

const little_words: Set<Text> =
  set_of("{determiners} {pronouns} {fillers} {negatives} {intensifiers}")

// Whether the word says nothing about which animal or feature is meant.
pub fn is_little_word(word: Text) -> Bool { little_words.has(word) }

pub fn content_of(words: [Text]) -> List<Text> { words.filter(word => not is_little_word(word)) }

// Words that are about the asking, or the people in the room, and not about any animal.
const asking_words = """
  i i'd i'm me you we us tell know knows wonder wonders wondered wondering ask asks asked explain
  want wants says said idea reason question questions story stories tale bedtime please hello hi hey
  yes thanks mum mummy mom mommy dad daddy grandma granny grandpa grandad sister brother teacher
  friend
  """

pub fn is_about_asking(word: Text) -> Bool { is_among(word, asking_words) or word == signals.wish }
