// Weaves the tales already told into a new one, as old grudges and as features put to use.
import random { Rng }
import /src/features/deeds
import /src/features/needs
import /src/features/phrases { Phrase }
import /src/mythology { Event, Feature, Mythology }
import /src/names/capitals
import /src/names/feature_names
import /src/words/english { the }
import /src/words/vocabulary { is_among }
import ./lives
import ./motives
import ./narration { Motive, Plot }
import ./teller { Question }

// A new tale at its place in the mythology. Tales never change places, so what's before it now
// will always be. `line` is all that was asked along with it, and `reserved` is what it mustn't
// use.
pub data Scene {
  mythology: read Mythology,
  at: Size,
  plot: Plot,
  event: Event,
  line: [Question] = [],
  reserved: [Feature] = [],
} where at <= mythology.tales.size

const gripping_parts = "tail trunk tooth beak claw arm hand foot tentacle tongue"

const hero_moods: List<Text> = [
  "supposed that it would get used to it",
  "went home to think it over",
  "decided that it might have been worse",
]

table gesture(stem: Str) -> Str {
  "tail"                       => "swished"
  "ear" or "wing" or "fin"     => "flapped"
  "neck"                       => "craned"
  "leg" or "foot" or "hoof"    => "shuffled"
  "eye"                        => "rolled"
  "belly" or "pouch" or "hump" => "patted"
  "tooth" or "beak" or "claw"  => "clicked"
  "nose" or "whisker"          => "twitched"
  "spot" or "stripe"           => "counted"
  "shell" or "scale" or "horn" or "antler" or "tusk" => "polished"
  "fur" or "feather" or "mane" or "wool" or "beard" or "skin" => "smoothed"
  else                         => "waggled"
}

// Returns what the cast must have, to do what the words say. They don't say who does each deed, so
// both have to be able to. Returns none if a deed takes the very thing that's being gained or lost.
pub fn features_used(
  mythology: Mythology,
  cast: [Text],
  about: Phrase,
  words: Str,
) -> List<Feature>? {
  if about.look == "" and deeds.takes(words, about.stem) { return none }
  var used =
    deeds.stems_used_in(words).flat_map(stem => cast.map(animal => Feature { animal, stem }))

  // Any word might be an ability, so only those that have a tale are recorded. One that gets its
  // tale later is placed by the words themselves.
  for tale in mythology.tales {
    if tale.story.phrase.form != :knack { continue }
    for changed in [tale.event.gained, tale.event.lost] {
      if changed is some(knack)
          and cast.has(knack.animal)
          and deeds.takes(words, knack.stem)
          and tale.story.phrase.way() is none {
        used.append([knack] + needs.of(tale.story.phrase, knack.animal))
      }
    }
  }

  used
}

pub fn takes_any(used: [Feature], parts: [Feature]) -> Bool {
  parts.any(part => used.any(feature => part.underlies(feature)))
}

// Whether the scene still has the same animals gain and lose the same things, uses all that it did,
// and still fits its place.
pub spec fn Scene.elaborates(self, before: Scene) -> Bool {
  @mythology == before.mythology
    and @at == before.at
    and (@plot.hero, @plot.culprit, @plot.phrase)
      == (before.plot.hero, before.plot.culprit, before.plot.phrase)
    and (@event.gained, @event.lost) == (before.event.gained, before.event.lost)
    and (every feature in before.event.used { @event.used.has(feature) })
    and (@mythology.has_room(@event, @at) or not @mythology.has_room(before.event, @at))
}

// Records that the tale uses these features, or returns false if they aren't all had at this time.
fn Scene.use(edit self, features: [Feature]) -> Bool {
  claim @elaborates(old self)

  if takes_any(features, @reserved) { return false }
  var event = copy @event
  for feature in features { event.used.push_unique(feature) }
  if event != @event and not @mythology.allows(event, @at) { return false }
  @event = event
  true
}

fn Scene.use_if_had(edit self, features: [Feature]) {
  claim @elaborates(old self)

  for feature in features { _ = @use([feature]) }
}

// Records what the deeds in these words take, or returns false if they can't be done at this time.
fn Scene.admit(edit self, words: Str) -> Bool {
  claim @elaborates(old self)

  @use(
    features_used(@mythology, [@plot.hero, @plot.culprit], @plot.phrase, words) else return false
  )
}

// `everyday` are the motives to fall back on, if the past doesn't give one. The parts that a knack
// is `done_with` go on record, so that they aren't lost before it later on.
pub fn Scene.draw_on_the_past(
  edit self,
  edit rng: Rng,
  everyday: [Motive] = [],
  done_with: [Feature] = [],
) {
  claim @elaborates(old self)

  @use_if_had(done_with)
  has_past = @plot.mishap.cause != :winning and rng.below(5) > 0
  old_score = if has_past { @old_score(edit rng) } else { none }
  if (old_score else @first_admitted(everyday)) is some(motive) { @plot.motive = motive }
  prove @elaborates(old self)

  @plot.setting = rng.choice(@landmarks()) else ""
  if @way_of_life(edit rng) is some(words) { @plot.setting.add(" {words}") }
  if @plot.mishap.accident.contains("<grip>") {
    grip = @use_feature(
      @plot.culprit,
      phrase => is_part(phrase) and is_among(phrase.stem, gripping_parts),
      edit rng,
    )
    if grip is some(part) { @plot.grip = " with its {part.words()}" }
  }

  prove @elaborates(old self)
  if @plot.grip == "" and @reaction(edit rng) is some(words) and @admit(words) {
    @plot.reaction = words
  }
}

fn Scene.first_admitted(edit self, choices: [Motive]) -> Motive? {
  claim @elaborates(old self)

  for motive in choices {
    if @admit(motive.words) { return motive }
  }

  none
}

fn is_part(phrase: Phrase) -> Bool { phrase.form is not :whole | :knack }

// Picks a feature that the animal has gained and not yet lost, and records that this tale uses it.
fn Scene.use_feature(
  edit self,
  take animal: Text,
  suits: fn(Phrase) -> Bool,
  edit rng: Rng,
) -> Phrase? {
  claim @elaborates(old self)

  gains = @mythology.tales[..@at].filter_map(tale => {
    if tale.event.gained?.animal == animal and suits(tale.story.phrase) {
      tale.story.phrase
    } else {
      none
    }
  })

  phrase = try rng.choice(gains)
  if lives.end_of(@mythology, animal, phrase) is some(end) and end < @at { return none }
  features = needs.to_recall(@mythology, phrase, animal)

  // The part that this tale is about may be gone by the time that it's mentioned.
  if features.any(used => feature_names.are_one_part(used.stem, @plot.phrase.stem)) { return none }
  if phrase.is_home() and animal == @plot.hero and @plot.phrase.is_home() { return none }
  if @use(features) { capitals.as_spelled(phrase, @mythology, @line) } else { none }
}

// Finds a motive in what has happened to the two of them before.
fn Scene.old_score(edit self, edit rng: Rng) -> Motive? {
  claim @elaborates(old self)

  var between_them = List<Motive>(), others = List<Motive>()
  for tale in @mythology.tales[..@at] {
    story = tale.story
    if story.hero == @plot.culprit and story.culprit == @plot.hero {
      between_them.push(motives.in_return_for(tale))
    } else if story.hero == @plot.hero and story.culprit == @plot.culprit {
      between_them.push(motives.to_make_up_for(story))
    } else if story.hero == @plot.culprit {
      others.push(motives.to_pass_on(story))
    }
  }

  if between_them.last() is some(latest) { return @first_admitted([latest]) }
  if rng.below(2) == 0 and @use_feature(@plot.hero, _ => true, edit rng) is some(envied) {
    return motives.envy_of(envied)  // Only the hero has to have it, and neither does anything.
  }

  if rng.below(2) == 0 { @first_admitted([try rng.choice(others)]) } else { none }
}

// Sentences that date the tale by what the two of them had lost, or else had yet to gain. A way of
// life is only spoken of while it lasts.
fn Scene.landmarks(self) -> List<Text> {
  losses = @mythology.tales[..@at].filter_map(tale => {
    animal = try tale.event.lost?.animal
    if @is_in_cast(animal) and tale.story.phrase.way() is none {
      "By then {the(animal)} {tale.story.phrase.as_lack()}."
    } else {
      none
    }
  })

  if not losses.is_empty() { return losses }

  @mythology.tales[@at..].filter_map(tale => {
    animal = try tale.event.gained?.animal
    phrase = tale.story.phrase
    is_news = @is_in_cast(animal) and phrase.stem != @plot.phrase.stem and phrase.way() is none
    if is_news { "This was before {the(animal)} {phrase.as_gain()}." } else { none }
  })
}

// Sometimes sets the scene by how one of the two lived at the time.
fn Scene.way_of_life(edit self, edit rng: Rng) -> Text? {
  claim @elaborates(old self)

  for animal in [copy @plot.hero, copy @plot.culprit] {
    has_any = @mythology.tales[..@at].any(tale => lives.way_in(tale, animal) is not none)
    if has_any
        and rng.below(2) == 0
        and @use_feature(animal, told => told.way() is not none, edit rng) is some(phrase) {
      lived = phrase.as_predicate(is_past: true)
      if not @plot.motive.words.contains(lived) { return "At that time {the(animal)} {lived}." }
    }
  }

  none
}

fn Scene.is_in_cast(self, animal: Str) -> Bool { animal == @plot.hero or animal == @plot.culprit }

fn Scene.reaction(edit self, edit rng: Rng) -> Text? {
  claim @elaborates(old self)

  if @use_feature(@plot.culprit, is_part, edit rng) is some(part) {
    mood = if @plot.motive.is_trick {
      "did its best to seem innocent"
    } else {
      "felt that on the whole it had gone rather well"
    }

    return "<Culprit> {gesture(part.stem)} its {part.words()}, and {mood}."
  }

  part = try @use_feature(@plot.hero, is_part, edit rng)
  mood = hero_moods[rng.below(hero_moods.size)]
  "<Hero> {gesture(part.stem)} its {part.words()}, and {mood}."
}
