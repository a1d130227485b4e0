// A feature in words, apart from the animal that has it.
import unicode
import /src/mythology { Feature }
import /src/names/capitals { Capitals }
import /src/names/feature_names
import /src/words/english
import /src/words/vocabulary { Cause, Look, Part, is_among }
import ./ownership
import ./ways { Way }

// How a phrase behaves in a sentence: "is pink", "has a tail", "has horns", "has fur" or "can fly".
pub type Form = whole | one | many | mass | knack

// The stem and the look say which feature it is, so they're the same for "fat tummy" and "round
// belly". The noun and the adjective keep the child's own words, and a home's noun its capitals.
pub data Phrase { form: Form, stem: Text, noun: Text, look: Text = "", adjective: Text = "" }

pub const body = Phrase { form: :whole, stem: "body", noun: "body" }

// A part with nothing said about it, such as "tail".
pub fn part(noun: Str) -> Phrase {
  if noun == "body" { return body }
  form: Form = if english.is_plural(noun) {
    :many
  } else if is_among(noun, "fur hair wool skin armour armor slime blubber") {
    :mass
  } else {
    :one
  }

  Phrase { form, stem: stem_of(noun), noun }
}

// Something that an animal can do, such as "fly" or "breathe fire". Its noun is those words.
pub fn knack(words: [Text]) -> Phrase {
  require not words.is_empty()

  verb = vocabulary.knack_named(words[0])?.name else words[0]
  stem = (["to", verb] + words[1..].map(word => stem_of(word))).join(" ")
  Phrase { form: :knack, stem, noun: words.join(" ") }
}

pub fn stem_of(noun: Str) -> Text {
  one = english.singular(noun)
  vocabulary.part_named(one)?.name else one
}

pub fn Phrase.described_as(self, adjective: Str) -> Phrase {
  is_all_over = @form == :whole or @stem is "skin" | "fur"  // A spotted coat just means spots.
  if is_all_over and vocabulary.part_meant_by(adjective) is some(noun) { return part(noun) }
  if @form == :whole and part_in_compound(adjective) is some(phrase) { return phrase }
  look: Text = if vocabulary.count_in(adjective) is some(count) {
    "{count}"
  } else {
    vocabulary.look_named(adjective)?.name else adjective
  }

  // A round cow and a cow with a round belly are the same thing, and have the same origin.
  stem = if @form == :whole and look is "round" | "thin" { "belly" } else { @stem }
  Phrase { ..self, stem, look, adjective }
}

// What an animal is missing, if it's "blind" or "legless".
pub fn lack_meant_by(adjective: Str) -> Phrase? {
  match adjective {
    "blind" => knack(["see"])
    "deaf" => knack(["hear"])
    "flightless" => knack(["fly"])
    "bald" => part("fur")
    else => part((try vocabulary.part_named(try adjective.strip_suffix("less"))).usual_noun())
  }
}

// Reads "long-necked" as "long neck".
fn part_in_compound(adjective: Str) -> Phrase? {
  (look, rest) = adjective.cut_last('-')
  ending = try rest
  known = try Part.all.first_where(known => ending.starts_with(known.name))
  if not ending.ends_with("ed") { return none }
  part(known.usual_noun()).described_as(look)
}

pub fn Phrase.way(self) -> Way? {
  claim if result is not none { @form == :knack }

  if @form != :knack { return none }

  // An earlier version read "can fly and likes cheese" as being able to "likes cheese".
  (verb, rest) = @noun.cut(' ')
  kind = try ways.kind_of(verb.trim_suffix("s"))
  typed = try rest
  thing: Text = if capitals.has_any(typed) { unicode.lower(typed) } else { typed }
  way = try ways.read_from([kind.name] + english.words_of(thing))
  Way { ..way, capitals: Capitals.of(typed) }
}

pub fn Phrase.is_home(self) -> Bool {
  claim if result { @form == :knack and @way() is not none }

  @way()?.kind == :live
}

pub spec fn Phrase.is_known_home(self) -> Bool { @is_home() returns _ and @is_home() }

pub spec fn Phrase.is_no_way(self) -> Bool {
  @form != :knack or (@way() returns _ and @way() is none)
}

// Returns the words after a knack's "with", such as the "gills" of "breathe with gills".
pub fn Phrase.plaything(self) -> List<Text>? {
  if @form != :knack { return none }
  english.words_of(try @noun.cut_text(" with ").1)
}

// Liking a thing and hating it are opposites.
pub fn Phrase.opposes(self, other: Phrase) -> Bool {
  hates_what_is_liked(self, other) or hates_what_is_liked(other, self)
}

fn hates_what_is_liked(hate: Phrase, liking: Phrase) -> Bool {
  claim if result { hate.way() is not none and liking.way() is not none }

  hate.noun.starts_with("hate")  // A quick test, since each question looks through every tale.
    and liking.way() is some(liked)
    and liked.kind == :like
    and hate.way() is some(hated)
    and feature_names.thing_meant_by(hated) == feature_names.thing_meant_by(liked)
}

// The part without its look.
pub fn Phrase.bare(self) -> Phrase { Phrase { ..self, look: "", adjective: "" } }

pub fn Phrase.of(self, animal: Str) -> Feature { Feature { animal, stem: @stem, look: @look } }

pub fn Phrase.names_an_owner(self) -> Bool {
  @way()?.part?.owner is not none or not ownership.borrowed_by(self).is_empty()
}

// As "tail feathers" are.
pub fn Phrase.is_compound(self) -> Bool { @form != :knack and @stem.has(' ') }

pub fn Phrase.is_count(self) -> Bool { vocabulary.count_in(@look) is not none }

pub fn Phrase.is_inborn(self) -> Bool {
  @form == :whole or Part.from_name(@stem) is some(known) and known.is_inborn
}

// Works backward from a feature to the kind of mishap that could cause it.
pub fn Phrase.cause(self) -> Cause {
  if @way() is some(way) { return way.kind.cause }
  if @form == :knack { return :surprise }
  if @is_count() { return :miscounting }
  if @look != "" { return Look.from_name(@look)?.cause else :enchantment }
  match Part.from_name(@stem) {
    some(:spot) => :spattering
    some(:stripe) => :striping
    else => :sticking
  }
}

// "long neck", or "horns"
pub fn Phrase.words(self) -> Text {
  if @look == "" { @noun } else { "{@adjective} {@noun}" }
}

// What can be owned, and so lost: "tail", or "power to fly".
pub fn Phrase.as_possession(self) -> Text {
  if @form == :knack { "power to {@noun}" } else { @noun }
}

// "got its long neck", "got pink", "learned to fly" or "came to eat grass"
pub fn Phrase.as_gain(self) -> Text {
  if @way() is some(way) { return "came to {way.as_verb()}" }
  if @form == :knack { return "learned to {@noun}" }
  if @form == :whole and @look != "" { "got {@adjective}" } else { "got its {@words()}" }
}

// "lost its tail", or "stopped eating meat"
pub fn Phrase.as_loss(self) -> Text {
  if @way() is some(way) { "stopped {way.as_doing()}" } else { "lost its {@as_possession()}" }
}

// "had no tail", or "could not fly"
pub fn Phrase.as_lack(self) -> Text {
  if @way() is some(way) { return "did not {way.as_verb()}" }
  if @form == :knack { "could not {@noun}" } else { "had no {@noun}" }
}

// "has no tail", "isn't pink" or "can't fly"
pub fn Phrase.as_denial(self) -> Text {
  if @way() is some(way) { return "doesn't {way.as_verb()}" }
  if @form == :knack { return "can't {@noun}" }
  if @look == "" { return "has no {@noun}" }
  if @form == :whole { "isn't {@adjective}" } else { "doesn't have {@indefinite()}" }
}

// "a long neck", or "horns"
pub fn Phrase.indefinite(self) -> Text {
  needs_article = if @is_count() {
    is_among(@adjective, "dozen hundred thousand million")
  } else {
    @form is :one | :whole
  }

  if needs_article { english.with_article(@words()) } else { @words() }
}

// "has a long neck", "is pink" or "can fly", or the same in the past.
pub fn Phrase.as_predicate(self, is_past: Bool = false) -> Text {
  if @way() is some(way) {
    return if is_past {
      "{way.kind.past} {way.object()}"
    } else {
      "{way.kind.name}s {way.object()}"
    }
  }

  (has, be, can) = if is_past { ("had", "was", "could") } else { ("has", "is", "can") }
  if @form == :knack { return "{can} {@noun}" }
  if @form == :whole and @look != "" { "{be} {@adjective}" } else { "{has} {@indefinite()}" }
}
