// The accidents that tales are made of. Most are in lore/, and narration.stet fills in the <slots>.
//
// Their words must never name a part of the body, since the animal may not have it yet. Any
// verb that takes a part or a knack, as swallowing takes a mouth, has to be listed in `deeds`.
import ./lore/knacks
import ./lore/losses
import ./lore/parts
import ./lore/shapes
import ./lore/surfaces
import ./vocabulary { Cause, is_among }

// The culprit brings the accident about by a trick, or by a favour that goes wrong. Later tales
// recall it by its name, as in "that business with the hollow log".
pub data Mishap { name: Text, cause: Cause, trick: Text, favour: Text, accident: Text, coda: Text }

const all: List<Mishap> = shapes.all + surfaces.all + parts.all + knacks.all + losses.all

data Deed { verbs: Text, stems: List<Text> }

const deeds: List<Deed> = [
  Deed { verbs: "said told called shouted", stems: ["mouth", "to talk"] },
  Deed { verbs: "swallowed drank", stems: ["mouth", "to eat"] },
  Deed { verbs: "yawned", stems: ["mouth"] },
  Deed { verbs: "see saw look looked watched", stems: ["eye", "to see"] },
  Deed { verbs: "hear heard listened", stems: ["ear", "to hear"] },
  Deed { verbs: "smell sneezed", stems: ["nose", "to smell"] },
  Deed { verbs: "slept dozed", stems: ["to sleep"] },
  Deed { verbs: "hid hide", stems: ["to hide"] },
  Deed { verbs: "dug", stems: ["to dig"] },
  Deed { verbs: "spun", stems: ["to spin"] },
]

// What the animals in this text must have, to do what it says that they do.
pub fn stems_used_in(text: Str) -> List<Text> {
  var stems = List<Text>()
  for word in words_in(text) {
    for deed in deeds {
      if not is_among(word, deed.verbs) { continue }
      for stem in deed.stems { stems.push_unique(stem) }
    }
  }

  stems
}

const not_letters = ascii_set_where(c => not c.is_letter())

pub fn words_in(text: Str) -> List<Text> {
  text.split_in(not_letters).filter(word => word != "").map(word => word.lower_ascii())
}

pub fn Mishap.script(self) -> Text { "{@trick} {@favour} {@accident} {@coda}" }

// Returns the mishaps that could have this result. There may be no time at which any of them could
// happen to an animal, so there's a `last_resort` too.
pub fn caused_by(cause: Cause) -> List<Mishap> { all.filter(mishap => mishap.cause == cause) }

// These take no part of anybody's body, so they can happen whenever the feature could be gained.
pub const last_resort_for_look = Mishap {
  name: "wishing stone",
  cause: :enchantment,
  trick: """
    So <culprit> scratched the word "<adjective>" on the wishing stone, rolled it into the long
    grass, and waited.
    """,
  favour: """
    So <culprit> scratched a wish for something lovely on the wishing stone. But <culprit> was a
    dreadful speller, and it came out as "<adjective>".
    """,
  accident: """
    Along came <hero>, and tripped right over it. The stone hummed. The stone fizzed. The stone went
    POP! And when the smoke cleared, <target> <was> as <adjective> as <adjective> could be.
    """,
  coda: "The stone had no more wishes in it, and is now just a stone.",
}

pub const last_resort_for_part = Mishap {
  name: "pine sap",
  cause: :sticking,
  trick: """
    So <culprit> smeared <makings> with the stickiest sap in the forest, and balanced the whole mess
    on a branch above the path.
    """,
  favour: """
    So <culprit> set about making a present out of <makings> and a great deal of pine sap, and left
    it on a branch to dry.
    """,
  accident: """
    Along came <hero>, and down it all came. SPLAT! <Hero> shook, and rolled, and soaked in the
    river for three days, but the sap held. On the fourth day the mess gave a twitch, all by itself.
    It had turned into <feature>.
    """,
  coda: "The pine tree still drips, in case anybody else would like a turn.",
}

pub const last_resort_for_loss = Mishap {
  name: "safe place",
  cause: :losing,
  trick: """
    So one night, when <hero> had left <own> by the side of the bed, <culprit> buried <them> in the
    wood for a joke.
    """,
  favour: """
    So <culprit> offered to mind <target> for the afternoon, and put <them> in a very safe place.
    """,
  accident: """
    It was such a good place that <culprit> could never find it again. They tried here, and they
    tried there, and they turned up eleven spoons and a boot, but no sign of <target>.
    """,
  coda: "If you ever come across <them>, finders keepers.",
}

pub const last_resort_for_knack = Mishap {
  name: "dropped dream",
  cause: :surprise,
  trick: """
    So <culprit> took somebody else's dream out of the Night's basket, and tucked it under <hero>'s
    pillow.
    """,
  favour: """
    So <culprit> picked the nicest dream out of the Night's basket, for <hero>, and never checked
    whose name was on it.
    """,
  accident: """
    It was a dream of being able to <verb>, and it was such a tight fit that in the morning it would
    not come off. <Hero> had a try, just a small one, and found that it really could.
    """,
  coda: "The Night keeps a lid on that basket now.",
}
