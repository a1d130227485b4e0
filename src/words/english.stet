// The little grammar that the teller needs. Words come in here in lower case.
import unicode

const irregular_plurals: Map<Text, Text> = Map.of_pairs([
  ("antennae", "antenna"),
  ("buffaloes", "buffalo"),
  ("calves", "calf"),
  ("caribous", "caribou"),
  ("dingoes", "dingo"),
  ("dodoes", "dodo"),
  ("elves", "elf"),
  ("emus", "emu"),
  ("feet", "foot"),
  ("flamingoes", "flamingo"),
  ("geckoes", "gecko"),
  ("geese", "goose"),
  ("gnus", "gnu"),
  ("hippopotami", "hippopotamus"),
  ("hooves", "hoof"),
  ("lice", "louse"),
  ("mosquitoes", "mosquito"),
  ("octopi", "octopus"),
  ("oxen", "ox"),
  ("platypi", "platypus"),
  ("teeth", "tooth"),
  ("werewolves", "werewolf"),
  ("wolves", "wolf"),
  ("woodlice", "woodlouse"),
  ("zebus", "zebu"),
])

// Singular nouns whose endings look plural.
const ending_in_s: List<Text> = [
  "chamois", "ibis", "iris", "lens", "loris", "mantis", "proboscis", "rhinoceros", "triceratops",
]

// Nouns that just add an s, though their plurals look as if more had changed.
const ending_in_e: List<Text> = [
  "budgie", "collie", "grouse", "louse", "magpie", "moustache", "mouse", "mustache", "pixie",
  "zombie",
]

// Cuts a text at its spaces.
pub fn words_of(text: Str) -> List<Text> { text.words().map(word => "{word}") }

// The last word of "polar-bear".
pub fn last_word(noun: Str) -> Str { noun.cut_last('-').1 else noun }

pub fn singular(noun: Str) -> Text {
  last = last_word(noun)
  if last.size <= 3 { return singular_of_word(noun) }  // "Yo-yos" are plural, and "gas" isn't.
  "{noun.trim_suffix(last)}{singular_of_word(last)}"
}

fn singular_of_word(noun: Str) -> Text {
  if irregular_plurals.get(noun) is some(one) { return one }
  if noun.strip_suffix("mice") is some(start) { return "{start}mouse" }
  if noun.size <= 3 or ending_in_s.has(noun) { return noun }
  if noun.ends_with("ss") or noun.ends_with("us") { return noun }
  without_s = noun.strip_suffix("s") else return noun
  if ending_in_e.has(without_s) { return without_s }
  if noun.strip_suffix("ies") is some(start) and start.size > 1 { return "{start}y" }
  without_es = noun.strip_suffix("es") else return without_s
  hisses = ["ss", "us", "sh", "ch", "x", "zz"].any(ending => without_es.ends_with(ending))
  if hisses or ending_in_s.has(without_es) { without_es } else { without_s }
}

pub fn is_plural(noun: Str) -> Bool { singular(noun) != noun }

// "Flies", for "fly".
pub fn with_s(verb: Str) -> Text {
  if verb == "have" { return "has" }
  if verb.strip_suffix("y") is some(start)
      and start.bytes.last() is not some('a' | 'e' | 'o' | 'u') {
    return "{start}ies"
  }

  needs_e = verb is "go" | "do" or ["ss", "sh", "ch", "x", "zz"].any(end => verb.ends_with(end))
  if needs_e { "{verb}es" } else { "{verb}s" }
}

// Whether the name of one animal may also mean several.
pub fn is_own_plural(noun: Str) -> Bool {
  last_word(noun) is "sheep" | "moose" | "bison" | "buffalo" | "elk" | "salmon" | "trout" | "squid"
      | "shrimp"
    or noun.ends_with("fish")
    or noun.ends_with("deer")
}

pub fn capitalized(text: Str) -> Text {
  first = text.chars.first() else return ""
  "{unicode.title_char(first)}{text[first.utf8_size()..]}"
}

pub fn title_case(text: Str) -> Text {
  text.words()
    .map(word => if word is "to" | "in" | "on" | "at" | "a" | "the" {
      word
    } else {
      capitalized(word)
    })
    .join(" ")
}

// In a tale, an animal stands for all of its kind, as in "the Polar Bear".
pub fn the(animal: Str) -> Text { "the {title_case(animal)}" }

pub fn with_article(words: Str) -> Text {
  if words.get(0) is some('a' | 'e' | 'i' | 'o' | 'u') { "an {words}" } else { "a {words}" }
}
