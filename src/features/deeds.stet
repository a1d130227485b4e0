// Works out from a tale's words what its animals must have, to do what it says that they do.
import /src/older_books
import /src/words/english { the }
import ./phrases

// Any verb takes the ability to do just that. What these ones take goes in a tale's record.
data Deed { verbs: Text, stems: List<Text> }

const deeds: List<Deed> = [
  Deed {
    verbs: "say tell call shout boast invite dare challenge offer agree thank vow",
    stems: ["mouth", "to talk"],
  },
  Deed { verbs: "swallow drink picnic", stems: ["mouth", "to eat"] },
  Deed {
    verbs: """
      yawn laugh spit whistle baa bark bleat cluck croak growl hiss hoot howl meow moo neigh oink
      quack roar squeak woof
      """,
    stems: ["mouth"],
  },
  Deed { verbs: "chew", stems: ["mouth", "tooth"] },
  Deed { verbs: "lick", stems: ["tongue"] },
  Deed { verbs: "peck", stems: ["beak"] },
  Deed { verbs: "frown", stems: ["face"] },
  Deed { verbs: "see look watch showed", stems: ["eye", "to see"] },
  Deed { verbs: "hear listen drums", stems: ["ear", "to hear"] },
  Deed { verbs: "smell sneeze", stems: ["nose", "to smell"] },
  Deed { verbs: "sleep doze", stems: ["to sleep"] },
  Deed { verbs: "hide", stems: ["to hide"] },
  Deed { verbs: "dig", stems: ["to dig"] },
  Deed { verbs: "spin", stems: ["to spin"] },
  Deed { verbs: "trample trip stamp stomp waddle", stems: ["leg", "foot", "to walk"] },
  Deed { verbs: "race gallop", stems: ["leg", "foot", "to run"] },
  Deed { verbs: "walk run hop jump kick stand shuffle creep", stems: ["leg"] },
  Deed { verbs: "grab pat point cling clap", stems: ["arm", "hand"] },
]

// Each verb that the tales use and that doesn't just add -ed, with its other forms.
const irregular_verbs = """
  beat beaten, begin began, break broke, bring brought, build built, buy bought, catch caught,
  choose chose, cling clung, come came, creep crept, dig dug, drink drank, eat ate, feel felt,
  find found, forget forgot, forgive forgiven, give gave, go went, hang hung, hear heard, hide hid,
  hold held, keep kept, know knew, lead led, leave left, lend lent, lie lay, light lit, make made,
  mislay mislaid, ring rang, run ran, say said, see saw, sell sold, send sent, shake shook, sit sat,
  sleep slept, slide slid, spin spun, stand stood, steal stole, take took, tell told, think thought,
  throw threw, undo undid, wear wore, win won, write wrote
  """

const past_forms: Map<Text, Text> = Map.of(irregular_verbs.split(',').list(), pair => {
  [verb, past] = words_in(pair)[..] else panic("each verb has one past form")
  (verb, past)
})

// Tries every way to spell each ending, since the wrong ones aren't words and so match nothing.
fn forms_of(verb: Str) -> List<Text> {
  var roots: List<Text> = [verb, "{verb}{verb.last_bytes(1)}", verb.trim_suffix("e")]
  if verb.strip_suffix("y") is some(start) { roots.push("{start}i") }
  var forms: List<Text> = [verb, "{verb}s"]
  forms.append(roots.map(root => "{root}ing"))
  if past_forms.get(verb) is some(past) {
    forms + [past]
  } else {
    forms + roots.map(root => "{root}ed")
  }
}

const stems_by_word: Map<Text, List<Text>> = Map.of_pairs(deeds.flat_map(deed => {
  words_in(deed.verbs).flat_map(verb => forms_of(verb)).map(word => (word, deed.stems))
}))

const not_letters = ascii_set_where(c => not c.is_letter())

pub fn words_in(text: Str) -> List<Text> {
  text.split_in(not_letters).filter(word => word != "").map(word => word.lower_ascii())
}

// What the listed deeds in this text take.
pub fn stems_used_in(text: Str) -> List<Text> {
  var stems = List<Text>()
  for word in words_in(text) {
    for stem in stems_by_word.get(word) else continue { stems.push_unique(stem) }
  }

  stems
}

const sentence_ends = ascii_set(".!?")

// What the listed deeds of one animal take, in a text about it and one other. A deed is done by the
// animal that's named next to it, as in "said the Crow", or else by the first one in its sentence.
pub fn stems_used_by(animal: Str, other: Str, text: Str) -> List<Text> {
  // The longer name goes first, since the Bear Cub's holds the Bear's.
  var marked = text.replace("The ", "the "), stems = List<Text>()
  for name in if animal.size > other.size { [animal, other] } else { [other, animal] } {
    marked = marked.replace(the(name), if name == animal { "thisone" } else { "thatone" })
  }

  for sentence in marked.split_in(sentence_ends) {
    words = words_in(sentence).filter(word => word != "was")
    if words[..] is ["by", "then", ..] { continue }  // "By then the Snake could not walk."
    for at, word in words {
      needed = stems_by_word.get(word) else continue
      nearest = words.get(if word == "said" { at + 1 } else { at - 1 })
      doer = if nearest is some("thisone" | "thatone") {
        nearest
      } else {
        words[..at].first_where(earlier => earlier is "thisone" | "thatone")
      }

      if doer == "thisone" { stems.extend(needed) }
    }
  }

  stems
}

// Whether anything that's done in the text takes this part or ability, as "flapped its long wings"
// takes "to flap its wing".
pub fn takes(text: Str, saved_stem: Str) -> Bool {
  stem = older_books.without_liking(saved_stem)
  if deeds.any(deed => deed.stems.has(stem)) and stems_used_in(text).has(stem) { return true }
  knack = stem.words().list()
  ["to", verb, ..] = knack[..] else return false
  words = words_in(text)
  forms_of(verb).any(form => words.has(form))
    and knack[2..].all(
      noun => noun is "a" | "the" or words.any(word => phrases.stem_of(word) == noun)
    )
}
