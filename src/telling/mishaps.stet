// The accidents that tales are made of. Most are in lore/, and narration.stet fills in the <slots>.
//
// Their words must never name a part of the body, since the animal may not have it yet. Any
// verb that takes a part, as swallowing takes a mouth, has to be listed in deeds.stet, and so does
// any irregular verb.
import /src/words/vocabulary { Cause }
import ./lore/knacks
import ./lore/losses
import ./lore/neighbours
import ./lore/parts
import ./lore/shapes
import ./lore/surfaces
import ./lore/ways

// The culprit brings the accident about by a trick, or by a favour that goes wrong. Later tales
// recall it by its name, as in "that business with the hollow log".
pub data Mishap {
  name: Text,
  cause: Cause,
  trick: Text,
  favour: Text,
  accident: Text,
  coda: Text,
  // It all just happens, and neither animal does anything at all.
  is_passive: Bool = false,
  // The culprit is the very thing that the hero comes to chase, or fear, or live on.
  is_about_culprit: Bool = false,
}

const all: List<Mishap> =
  shapes.all + surfaces.all + parts.all + knacks.all + losses.all + ways.all + neighbours.all

pub fn Mishap.script(self) -> Text { "{@trick} {@favour} {@accident} {@coda}" }

// Returns the mishaps that could have this result. There may be no time at which any of them could
// happen to an animal, so there's a `last_resort` too.
pub fn caused_by(cause: Cause) -> List<Mishap> { all.filter(mishap => mishap.cause == cause) }

// These take no part or ability of anybody, so they can happen whenever the feature could be
// gained.
pub const last_resort_for_look = Mishap {
  name: "wishing stone",
  cause: :enchantment,
  trick: """
    Now <culprit> had a wishing stone, with the word "<adjective>" on it. And so, not at all by
    accident, that stone ended up under <hero>'s doormat.
    """,
  favour: """
    Now <culprit> had a wishing stone, and so a wish for something lovely went onto it, for <hero>.
    But the spelling was dreadful, and it came out as "<adjective>".
    """,
  accident: """
    No sooner was <hero> near it than the stone hummed. The stone fizzed. The stone went POP! And
    when the smoke cleared, <target> <was> as <adjective> as <adjective> could be.
    """,
  coda: "The stone had no more wishes in it, and is now just a stone.",
  is_passive: true,
}

pub const last_resort_for_part = Mishap {
  name: "pine sap",
  cause: :sticking,
  trick: """
    So before long there was a trap of <culprit>'s on a branch above the path: <makings>, and the
    stickiest sap in the forest.
    """,
  favour: """
    So before long there was a present from <culprit> drying on a branch above the path: <makings>,
    and a great deal of pine sap.
    """,
  accident: """
    Just when <hero> was underneath, down it all fell. SPLAT! It rained for three days, but the sap
    would not budge. On the fourth day the mess gave a twitch, all by itself. It had turned into
    <feature>.
    """,
  coda: "The pine tree still drips, in case anybody else would like a turn.",
  is_passive: true,
}

pub const last_resort_for_loss = Mishap {
  name: "safe place",
  cause: :losing,
  trick: """
    So one night <target> vanished from the side of the bed, and ended up in a secret place in the
    wood. It was <culprit>'s idea of a joke.
    """,
  favour: """
    So for one afternoon <culprit> was in charge of <target>, and <it> went into a very safe place.
    """,
  accident: """
    It was such a good place that it has never been found again. It was not here, and it was not
    there. Eleven spoons and a boot turned up, but no sign of <target>.
    """,
  coda: "If you ever come across <them>, finders keepers.",
  is_passive: true,
}

pub const last_resort_for_contest = Mishap {
  name: "raffle",
  cause: :winning,
  trick: """
    Now there was a raffle that year, with one ticket each, and <target> for the prize. It was all
    <culprit>'s idea, and there was a dab of honey on <culprit>'s ticket.
    """,
  favour: """
    Now there was a raffle that year, with one ticket each, and <target> for the prize. It was all
    <hero>'s idea, for <hero> had never been unlucky yet.
    """,
  accident: """
    Round went the barrel. RATTLE, RATTLE! Out came one ticket, and the name on it was <culprit>'s.
    Rules are rules. By teatime <target> had a new owner, and <it> fitted beautifully.
    """,
  coda: "There has not been a raffle in those parts since.",
  is_passive: true,
}

pub const last_resort_for_knack = Mishap {
  name: "dropped dream",
  cause: :surprise,
  trick: """
    So somebody else's dream went out of the Night's basket and under <hero>'s pillow, and it was
    all <culprit>'s doing.
    """,
  favour: """
    So the nicest dream in the Night's basket went under <hero>'s pillow, with love from <culprit>.
    But it had somebody else's name on it.
    """,
  accident: """
    It was a dream of being able to <verb>, and it was such a tight fit that in the morning it would
    not come off. From then on, <hero> really could.
    """,
  coda: "The Night keeps a lid on that basket now.",
  is_passive: true,
}

pub const last_resort_for_way = Mishap {
  name: "Great List",
  cause: :surprise,
  trick: """
    Now there is a Great List of who does what. And one night there was a new line on it under
    <hero>'s name, in <culprit>'s ink.
    """,
  favour: """
    Now there is a Great List of who does what. <Hero>'s page was rather bare, and so onto it went a
    new line, with best wishes from <culprit>.
    """,
  accident: """
    The line was all about <thing>, and whatever is on the List is so. By the time that the ink was
    dry, there was no room in <hero>'s dreams for anything but <thing>.
    """,
  coda: "There is no rubber big enough for the Great List.",
  is_passive: true,
}

pub const last_resort_for_giving_up = Mishap {
  name: "ink blot",
  cause: :giving_up,
  trick: """
    Now there is a Great List of who does what. And one night <culprit>'s ink bottle was right on
    top of it, with the cork out, on purpose.
    """,
  favour: """
    Now there is a Great List of who does what. <Hero>'s page was getting faint, and so along came a
    big bottle of ink, with best wishes from <culprit>.
    """,
  accident: """
    Over it went. GLUG! The blot spread across <hero>'s page until there was nothing left of the
    line about <doing>. And whatever is not on the List is not so.
    """,
  coda: "Ink is not allowed near the List any more.",
  is_passive: true,
}
