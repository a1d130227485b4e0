// Puts a plot into words.
import /src/features/phrases { Phrase }
import /src/features/ways { Way }
import /src/words/english { the }
import /src/words/vocabulary { Part }
import ./mishaps { Mishap }

// A tale as it's told, and what later tales need to know about it.
pub data Story {
  hero: Text,
  culprit: Text,
  phrase: Phrase,
  mishap: Text,
  is_trick: Bool,
  title: Text,
  paragraphs: List<Text>,
}

// Why the culprit did it.
pub data Motive { is_trick: Bool, words: Text }

pub data Plot {
  hero: Text,
  culprit: Text,
  phrase: Phrase,
  mishap: Mishap,
  motive: Motive,
  // The home that the hero moves from.
  left: Way? = none,
  // These are empty unless other tales give something to say.
  setting: Text = "",
  grip: Text = "",
  reaction: Text = "",
}

// None of these says how early it is, since another tale may always be put in ahead.
const openings: List<Text> = [
  "Long ago, when the rivers were still deciding where to go,",
  "Long ago, when the hills were still warm from the oven,",
  "Once, when the stars hung so low that they needed dusting,",
  "In the days when the world still had its wrapping on,",
  "Before your grandmother's grandmother was thought of,",
  "Once, when Thursday had only just been invented,",
  "A very long time ago, and a bit before that,",
  "In the days when the sea was still being filled,",
  "Once, when the oldest oak was an acorn,",
  "Long ago, when the echoes had not yet found their caves,",
  "In the days when night came only when it was sent for,",
]

// `turn` counts the tales told so far. The openings take turns, so that none comes twice running.
pub fn Plot.narrate(self, turn: Size) -> Story {
  setup = if @motive.is_trick { @mishap.trick } else { @mishap.favour }
  paragraphs = [
    "{openings[turn % openings.size]} {@how_things_were()}. {@setting} {@motive.words}",
    setup,
    "{@mishap.accident} {@reaction}",
    "And that is how {@outcome()}. {@mishap.coda}",
  ]

  Story {
    hero: @hero,
    culprit: @culprit,
    phrase: @phrase,
    mishap: @mishap.name,
    is_trick: @motive.is_trick,
    title: @title(),
    paragraphs: paragraphs[..].map(paragraph => @fill(paragraph)),
  }
}

fn Plot.title(self) -> Text {
  lost = english.title_case(@phrase.as_possession())
  match @mishap.cause {
    :winning => "How {the(@culprit)} Won {the(@hero)}'s {lost}"
    :losing | :giving_up => "How {the(@hero)} {english.title_case(@phrase.as_loss())}"
    else => "How {the(@hero)} {english.title_case(@phrase.as_gain())}"
  }
}

// A way of life is kept as a knack's phrase, and earlier versions told it as a knack, with a
// knack's record. Nothing but the title tells such a "Learned to Live in Trees" from today's "Came
// to Live in Trees". So this holds for every knack, and for a way of life only in an older book.
pub fn Story.is_told_as_a_knack(self) -> Bool {
  @title.contains(" Learned to ") or @title.contains(" Power to ")
}

fn Plot.how_things_were(self) -> Text {
  had = @phrase.as_predicate(is_past: true)
  if @mishap.cause == :winning {
    return "<hero> {had}, and <culprit> {@phrase.as_lack()} at all"
  }

  if @mishap.cause is :losing | :giving_up { return "<hero> still {had}" }
  if @left is some(home) { return "<hero> still lived {home.object()}" }
  if @phrase.way() is not none { return "<hero> did not yet <verb>" }
  if @phrase.look == "" { return "<hero> {@phrase.as_lack()} at all" }
  if @phrase.is_count() { return "<hero> did not yet have <feature>" }
  "<target> <was> not a bit <adjective>"
}

fn Plot.outcome(self) -> Text {
  if @left is some(home) {
    return "<hero> left {home.as_home()}, and {@phrase.as_gain()}"
  }

  match @mishap.cause {
    :winning => "<culprit> {@phrase.as_gain()}, and why <hero> {@phrase.as_lack()} ever after"
    :losing | :giving_up => "<hero> {@phrase.as_loss()}, for good and all"
    else => "<hero> {@phrase.as_gain()}"
  }
}

// Fills in the <slots>, and makes the text one line. A slot with a capital gets a capital.
fn Plot.fill(self, template: Str) -> Text {
  var text = ""
  for piece in template.words().list().join(" ").split('<') {
    (name, some(rest)) = piece.cut('>') else {
      text.add(piece)
      continue
    }

    lower = name.lower_ascii()
    filling = @slot(lower)
    text.add(if name == lower { filling } else { english.capitalized(filling) })
    text.add(rest)
  }

  text
}

// The target is what the mishap happens to: the part that changes or goes, or else the whole hero.
fn Plot.slot(self, name: Str) -> Text {
  targets_part =
    @mishap.cause is :winning | :losing or (@phrase.look != "" and @phrase.form != :whole)
  is_plural = targets_part and @phrase.form == :many
  match name {
    "hero" => the(@hero)
    "culprit" => the(@culprit)
    "target" => if targets_part { "{the(@hero)}'s {@phrase.as_possession()}" } else { the(@hero) }
    "target again" => if targets_part { "its {@phrase.as_possession()}" } else { "it" }
    "own" => if targets_part { "its {@phrase.as_possession()}" } else { "itself" }
    "it" => if is_plural { "they" } else { "it" }
    "them" => if is_plural { "them" } else { "it" }
    "was" => if is_plural { "were" } else { "was" }
    "adjective" => @phrase.adjective
    "verb" => if @phrase.way() is some(way) { way.as_verb() } else { @phrase.noun }
    "doing" => @way().as_doing()
    "thing" => @way().thing(own: "{the(@hero)}'s own")
    "thing again" => @way().thing(own: "its own")
    "there" => @way().object()
    "feature" => @phrase.indefinite()
    "makings" => Part.from_name(@phrase.stem)?.makings else "a lump of river clay"
    "grip" => @grip
    else => panic("a template has a slot that doesn't exist")
  }
}

fn Plot.way(self) -> Way {
  @phrase.way() else panic("only a way of life's mishaps have this slot")
}
