// Makes up tales, and finds each one a place among those already told.
import fnv
import random { Rng }
import unicode
import /src/features/deeds
import /src/features/needs
import /src/features/phrases { Phrase }
import /src/features/ways { Way }
import /src/mythology {
  Event, Feature, Mythology, Tale, Window, a_lesser_event_has_room, a_part_can_be_lost,
  a_simple_feature_can_be_gained,
}
import /src/names/animal_names
import /src/names/capitals
import /src/names/feature_names
import /src/older_books
import /src/words/vocabulary { Cause }
import ./instruments
import ./lives { Turn }
import ./lore/losses
import ./memories { Scene }
import ./mishaps { Mishap }
import ./motives
import ./narration { Plot }

part proofs/teller

// Asks how an animal got a feature, or how it came to be missing one. The child may say which
// `loser` a part was won from, and then any look is the winner's alone.
pub data Question {
  animal: Text,
  phrase: Phrase,
  is_missing: Bool = false,
  loser: Text? = none,
  // The animal's own parts that the line says a knack is done with.
  done_with: List<Phrase> = [],
  // What the phrase takes, where the book has other names for it. Only `needs_of` reads this.
  renamed_needs: List<Feature> = [],
} where not is_missing or phrase.look == ""

// The mishap happens to the hero. In a contest, the hero is the one who loses.
data Cast { hero: Text, culprit: Text }

data Draft { at: Int, tale: Tale }

pub const tricksters: List<Text> = [
  "monkey", "crow", "hare", "fox", "spider", "goat", "otter", "magpie",
]

// How many culprits are tried for a mishap before the teller thinks of another.
const tries_per_mishap = 4

// Returns the position of the tale that answers the question, which is made up if there isn't one.
// Returns none if the animal never has all that the feature needs at one time. `alongside` is
// all that was asked on the same line.
pub fn answer(edit mythology: Mythology, question: Question, alongside: [Question] = []) -> Size? {
  claim if result is some(at) {
    at < mythology.tales.size and question.is_answered_by(mythology.tales[at])
  }

  // Asking again brings the old tale, and changes nothing.
  claim if (old mythology).tales.any(tale => question.is_answered_by(tale)) {
    result is not none and mythology.tales == (old mythology).tales
  }

  // Asking anew adds that one tale at most, and disturbs no other.
  claim mythology.tales == (old mythology).tales
    or (result is some(at)
      and mythology.tales[..at] + mythology.tales[at + 1..] == (old mythology).tales)
  claim mythology.grew_from(old mythology)
  claim mythology == old mythology or mythology.tales.size > (old mythology).tales.size

  // There's always a tale, unless those already told leave no time for one.
  claim if result is none {
    question.has_no_time(old mythology) and mythology == old mythology
  }

  claim question.is_closed(mythology)
  claim if question.is_closed(old mythology) { mythology == old mythology }

  claim if result is some(at) and mythology != old mythology {
    lives.keeps_homes_in_order(question, old mythology, at)
  }

  // No tales at all can stand in the way of a feature that takes nothing but its own part.
  claim if question.is_simple() { result is not none }

  claim every tale in mythology.tales {
    (old mythology).tales.has(tale)
      or (question.is_truly_told_by(tale)
        and question.robs_nobody(tale.event, old mythology, alongside)
        and (question.prize() is not none or replaces_nobody(tale, alongside)))
  }

  if mythology.tales.find_where(tale => question.is_answered_by(tale)) is some(at) { return at }
  proof a_simple_question_has_room(mythology, question)
  Draft { at, tale } = try draft(mythology, question, alongside)
  proof a_lesser_event_has_room(mythology, question.least_event(), tale.event, at)
  if not question.is_answered_by(tale) or not mythology.insert(at, tale) {
    prove false  // This can't be reached.
    panic("a draft is made to fit its question and its place")
  }

  at
}

pub fn Question.feature(self) -> Feature { @phrase.of(@animal) }

pub fn Question.with_stem(self, stem: Str) -> Question {
  Question { ..self, phrase: Phrase { ..@phrase, stem } }
}

// All that the question's feature takes, under every name that the book and the line have for it.
pub fn Question.needs(self) -> List<Feature> { @needs_of(@animal) }

// The same, if it were this animal's, as it may be either's in a contest.
fn Question.needs_of(self, animal: Str) -> List<Feature> {
  needs.of(@phrase, animal) + @renamed_needs
}

// The least that a contest for the feature does.
fn Question.contest(self, winner: Str, loser: Str) -> Event {
  used = needs.of(@phrase, loser) + @needs_of(winner)
  Event { gained: @phrase.of(winner), lost: @phrase.of(loser), used }
}

// If the question is of a contest between two named animals, returns what the loser loses.
pub fn Question.prize(self) -> Feature? {
  claim if @loser is some(loser) and loser != @animal and not @is_missing and @phrase.look == "" {
    @phrase.form == :knack or result == Feature { animal: loser, stem: @phrase.stem }
  }

  claim if result is some(lost) { @loser == lost.animal }

  loser = try @loser
  is_plain_part = @phrase.look == "" and @phrase.form != :knack
  if is_plain_part and not @is_missing and loser != @animal { @phrase.of(loser) } else { none }
}

pub fn Question.is_answered_by(self, tale: Tale) -> Bool {
  @feature() == (if @is_missing { tale.event.lost } else { tale.event.gained })
    and (@prize() is not some(prize) or tale.event.lost == prize)
}

// What any tale that answers the question has to do, and no more.
pub fn Question.least_event(self) -> Event {
  if @prize() is some(prize) { return @contest(winner: @animal, loser: prize.animal) }
  used = @needs()
  if @is_missing { Event { lost: @feature(), used } } else { Event { gained: @feature(), used } }
}

// A long tail takes two tales, since the animal has to get a tail first. A long neck takes one,
// unless the neck was won.
pub fn Question.steps(self) -> List<Question> {
  claim result.last() == self
  claim every step in result {
    step == self or (step.phrase.look == "" and step.phrase.form != :knack)
  }

  claim every step in result {
    (step.animal, step.loser, step.phrase.stem) == (@animal, @loser, @phrase.stem)
  }

  is_taken_for_granted = @phrase.is_inborn() and @loser is none
  if @phrase.look == "" or @phrase.form == :knack or is_taken_for_granted { return [self] }
  [Question { ..self, phrase: @phrase.bare() }, self]
}

// Returns the position of a tale that says the opposite, as a long neck's does of a short one.
pub fn opposite_of(mythology: Mythology, question: Question) -> Size? {
  claim (result is not none) == question.is_contradicted(mythology)

  if question.is_missing { return none }
  part = question.phrase.bare().of(question.animal)
  mythology.tales.find_where(tale => {
    tale.event.gained is some(gained)
      and gained.animal == question.animal
      and ((part.underlies(gained) and vocabulary.are_opposites(gained.look, question.phrase.look))
        or tale.story.phrase.opposes(question.phrase))
  })
}

// Whether a contest that the child has named fits nowhere among the tales' records and words, or
// this is a look for a part that its winner hasn't got.
pub fn Question.is_thwarted(self, mythology: Mythology) -> Bool {
  if @loser is none { return false }
  if @prize() is some(prize) {
    return feature_names.loss_of(mythology, prize) is not none
      or feature_names.other_names(mythology, [@feature()])
        .any(name => mythology.origin_of(name) is not none)
      or window_for(mythology, self, @least_event(), none) is none
  }

  @phrase.look != "" and mythology.origin_of(@phrase.bare().of(@animal)) is none
}

// Makes up a tale for the question, and picks its place. Returns none if there's no time for one.
fn draft(mythology: Mythology, question: Question, alongside: [Question]) -> Draft? {
  claim if result is none { question.has_no_time(mythology) }
  claim if result is not none {
    not question.is_crowded_out(mythology) and not question.is_thwarted(mythology)
  }

  claim if result is some(Draft { at, tale }) {
    mythology.has_room(tale.event, at)
      and lives.keeps_homes_in_order(question, mythology, at)
      and question.is_truly_told_by(tale)
      and question.robs_nobody(tale.event, mythology, alongside)
      and (question.prize() is not none or replaces_nobody(tale, alongside))
  }

  if question.is_thwarted(mythology) { return none }
  var rng = rng_for(mythology, question)
  brief = Brief(mythology, question, alongside)
  Plan { mishap, cast, event, window } =
    try (brief.usual_plan(edit rng) else brief.plan_of_last_resort(edit rng))

  // The later of two draws, since a late tale has more of a past to draw on.
  at = max(rng.between(window.first, window.last), rng.between(window.first, window.last))
  if brief.turn is not none {
    proof a_lesser_event_has_room(mythology, brief.least, event, at)
  }

  Draft { at, tale: brief.put_in_words(mishap, cast, event, at, edit rng) }
}

// What any tale for a question has to fit. `line` is all that was asked along with it.
type Brief {
  mythology: read Mythology,
  question: read Question,
  line: [Question],
  // When the tale may fall, if it's of a way of life that has rivals.
  turn: Turn?,
  // What its record must have, whichever mishap is told.
  least: Event,
  // The animal that a way of life is about, which has to be the culprit.
  named: Text?,
  // The parts that no deed in it may take.
  reserved: List<Feature>,
}
  claim lives.turn_for(@mythology, @question) returns _
    and @turn == lives.turn_for(@mythology, @question)
  claim if @turn is some(turn) {
    @least == turn.event
  } else {
    @question.least_event() returns _ and @least == @question.least_event()
  }

fn Brief.new(mythology: Mythology, question: Question, line: [Question]) -> Brief {
  turn = lives.turn_for(mythology, question)
  Brief {
    mythology,
    question,
    line,
    least: turn?.event else question.least_event(),
    turn,
    named: named_culprit(mythology, question, line),
    reserved: question.at_stake(line),
  }
}

// A tale that has no words yet, and may go anywhere in its window.
data Plan { mishap: Mishap, cast: Cast, event: Event, window: Window }

// What came of trying a mishap with one cast.
type Attempt = fits(Plan) | try_another_cast | try_another_mishap

// Returns the first of the usual mishaps that fits, with some cast.
fn Brief.usual_plan(self, edit rng: Rng) -> Plan? {
  claim if result is some(plan) { @is_met_by(plan) }

  for mishap in candidates(@mythology, @question, @named, edit rng) {
    for _ in 0..tries_per_mishap {
      match @attempt(mishap, edit rng) {
        :fits(plan) => return plan
        :try_another_cast => continue
        :try_another_mishap => break
      }
    }
  }

  none
}

fn Brief.attempt(self, mishap: Mishap, edit rng: Rng) -> Attempt {
  claim if result is :fits(plan) and @question.is_suited_by(mishap) { @is_met_by(plan) }

  // A contest may have nobody to play the other side.
  cast = find_cast(@mythology, @question, @line, @named, mishap, edit rng)
    else return :try_another_mishap

  // A deed in the mishap may take the very thing that's being gained or lost.
  event = event_of(@mythology, @question, @least, cast, mishap) else return :try_another_cast

  // A contest that nobody asked for mustn't take the place of one that the line names.
  if mishap.cause == :winning and @question.prize() is none and stands_in(event, @line) {
    return :try_another_cast
  }

  // Only a named contest reserves any parts, and it has no other cast.
  if memories.takes_any(event.used, @reserved) { return :try_another_mishap }

  // There may be no time at which both animals have all that the mishap takes.
  room = window_for(@mythology, @question, event, @turn) else return :try_another_cast

  // Or none that keeps the line's knacks in order with the parts that they're done with.
  (window, is_in_order) = instruments.narrowed(room, event, @mythology, @line)
  if is_in_order { :fits(Plan { mishap, cast, event, window }) } else { :try_another_cast }
}

// The last resort takes nothing of its cast, so one try is enough. It has to be told if there's any
// time for it, even at the cost of the line's other contests, or of its knacks' order.
fn Brief.plan_of_last_resort(self, edit rng: Rng) -> Plan? {
  claim if result is some(plan) { @is_met_by(plan) }
  claim if result is none and @question.is_thwarted(@mythology) returns _ {
    @question.has_no_time(@mythology)
  }

  mishap = last_resort_for(@question)
  cast = try find_cast(@mythology, @question, @line, @named, mishap, edit rng)
  event = try event_of(@mythology, @question, @least, cast, mishap)
  room = try window_for(@mythology, @question, event, @turn)
  (window, _) = instruments.narrowed(room, event, @mythology, @line)
  Plan { mishap, cast, event, window }
}

// The tale's record also gets whatever its words draw on from the tales before it.
fn Brief.put_in_words(
  self,
  mishap: Mishap,
  cast: Cast,
  event: Event,
  at: Size,
  edit rng: Rng,
) -> Tale {
  require at <= @mythology.tales.size
  claim (result.story.hero, result.story.culprit) == (cast.hero, cast.culprit)
  claim result.story.phrase == @question.phrase
  claim (result.event.gained, result.event.lost) == (event.gained, event.lost)
  claim every feature in event.used { result.event.used.has(feature) }
  claim if @mythology.has_room(event, at) { @mythology.has_room(result.event, at) }

  told = @mythology.tales.size
  is_trick = rng.below(5) < 3
  plot = Plot {
    hero: cast.hero,
    culprit: cast.culprit,
    phrase: @question.phrase,
    mishap,
    motive: motives.last_resort(is_trick),
    left: @turn?.left.map(home => capitals.as_spelled(home, @mythology, @line))?.way(),
  }

  var scene = Scene { mythology: @mythology, at, plot, event, line: @line, reserved: @reserved }
  everyday = motives.everyday(is_trick, mishap.cause == :winning, told)
  scene.draw_on_the_past(edit rng, everyday, done_with: instruments.of(@question, @line))
  Tale { event: scene.event, story: scene.plot.narrate(told) }
}

// Whether the event gives a part that the line says was won, or takes one that it says was lost.
fn stands_in(event: Event, line: [Question]) -> Bool {
  line.any(said => {
    said.prize() is some(prize) and (event.gained == said.feature() or event.lost == prize)
  })
}

// Returns the parts of the line's other contests, which this one leaves alone. If the Wug raced the
// Pig for its wings, there would be no time at which it could win the Pig's legs.
fn Question.at_stake(self, line: [Question]) -> List<Feature> {
  if @prize() is none { return [] }
  line
    .filter(said => said.phrase.stem != @phrase.stem)
    .flat_map(said => if said.prize() is some(prize) { [said.feature(), prize] } else { [] })
}

// The same questions in the same order always make the same mythology.
fn rng_for(mythology: Mythology, question: Question) -> Rng {
  seed = fnv.hash_64("{question.animal} {unicode.lower(question.phrase.words())}")
  random.stream(seed, mythology.tales.size)
}

// Returns the other animal that a way of life is about, if there is one.
fn named_culprit(mythology: Mythology, question: Question, alongside: [Question]) -> Text? {
  way = try question.phrase.way()
  animal = try (way.part?.owner else animal_names.animal_in(way, mythology, alongside))
  if animal == question.animal { none } else { animal }
}

// The usual mishaps that could answer the question, in the order to try them.
fn candidates(
  mythology: Mythology,
  question: Question,
  named: Text?,
  edit rng: Rng,
) -> List<Mishap> {
  claim every mishap in result { question.is_suited_by(mishap) }

  if question.prize() is not none { return freshest(mythology, :winning, edit rng) }
  if question.phrase.way() is some(way) {
    if question.is_missing { return freshest(mythology, :giving_up, edit rng) }
    return freshest(mythology, way.kind.cause, edit rng, named is not none and way.part is none)
  }

  if question.is_missing {
    return freshest(mythology, :winning, edit rng) + freshest(mythology, :losing, edit rng)
  }

  fitting = freshest(mythology, question.phrase.cause(), edit rng)
  may_be_won = question.phrase.look == "" and rng.below(5) < 2
  if may_be_won { freshest(mythology, :winning, edit rng) + fitting } else { fitting }
}

fn last_resort_for(question: Question) -> Mishap {
  // It asks for nothing but the feature's own needs.
  claim result.is_passive
    and (result.cause == :winning) == (question.prize() is not none)
    and (result.cause is :losing | :giving_up) == question.is_missing
  claim question.is_suited_by(result)

  phrase = question.phrase
  if question.prize() is not none { return mishaps.last_resort_for_contest }
  if phrase.way() is not none {
    return if question.is_missing {
      mishaps.last_resort_for_giving_up
    } else {
      mishaps.last_resort_for_way
    }
  }

  if question.is_missing { return mishaps.last_resort_for_loss }
  if phrase.look != "" { return mishaps.last_resort_for_look }
  if phrase.form == :knack { mishaps.last_resort_for_knack } else { mishaps.last_resort_for_part }
}

// The mishaps of one kind, with those that have been told least often first.
fn freshest(
  mythology: Mythology,
  cause: Cause,
  edit rng: Rng,
  is_about_culprit: Bool = false,
) -> List<Mishap> {
  claim every mishap in result { mishap.cause == cause }

  var fitting =
    mishaps.caused_by(cause).filter(mishap => mishap.is_about_culprit == is_about_culprit)
  rng.shuffle(edit fitting)
  fitting.sort_by(mishap => mythology.tales.count(tale => tale.story.mishap == mishap.name))
  fitting
}

// Returns none if a contest has nobody to play the other side.
fn find_cast(
  mythology: Mythology,
  question: Question,
  alongside: [Question],
  named: Text?,
  mishap: Mishap,
  edit rng: Rng,
) -> Cast? {
  claim if mishap.cause != :winning { result is some(cast) and cast.hero == question.animal }
  claim if mishap.cause == :winning and result is some(cast) {
    cast.hero != cast.culprit
      and question.animal == if question.is_missing { cast.hero } else { cast.culprit }
  }

  claim if mishap.cause == :winning and question.prize() is some(prize) {
    result == Cast { hero: prize.animal, culprit: question.animal }
  }

  claim if mishap.cause == :winning and result is some(cast) {
    question.robs_nobody(Event { lost: question.phrase.of(cast.hero) }, mythology, alongside)
  }

  asked = question.animal
  if mishap.cause != :winning {
    return Cast { hero: asked, culprit: named else find_culprit(mythology, asked, edit rng) }
  }

  if question.prize() is some(prize) { return Cast { hero: prize.animal, culprit: asked } }
  rivals = losses.rivals_for(question.phrase.stem)
  if question.is_missing {
    // The winner can't be an animal that the child has just said lacks it too.
    winners = animal_names.without_renamed(rivals.owners, mythology, alongside).filter(other => {
      other != asked
        and not alongside.any(
          said => said.is_missing and said.feature() == question.phrase.of(other)
        )
    })

    return Cast { hero: asked, culprit: try rng.choice(winners) }
  }

  losers = animal_names.without_renamed(rivals.without, mythology, alongside).filter(other => {
    other != asked and not is_spoken_for(question.phrase.of(other), mythology, alongside)
  })

  Cast { hero: try rng.choice(losers), culprit: asked }
}

// Whether a tale or the line gives the animal this part or a look for it, or gives anybody
// something that takes it.
fn is_spoken_for(part: Feature, mythology: Mythology, line: [Question]) -> Bool {
  mythology.tales.any(tale => {
    tale.event.gained is some(gained)
      and (gained.animal == part.animal or tale.story.phrase.names_an_owner())
      and (part.underlies(gained)
        or feature_names.has_same(needs.of(tale.story.phrase, gained.animal), part))
  })
    or line.any(said => {
      (said.animal == part.animal or said.phrase.names_an_owner())
        and not said.is_missing
        and (part.underlies(said.feature()) or said.needs().has(part))
    })
}

// Mostly picks an animal that the child has already met, so that the tales hang together.
fn find_culprit(mythology: Mythology, hero: Str, edit rng: Rng) -> Text {
  wronged = mythology.tales.filter_map(tale => if tale.story.culprit == hero {
    tale.story.hero
  } else {
    none
  })

  if rng.below(2) == 0 and rng.choice(wronged) is some(animal) { return animal }
  others = mythology.tales.map(tale => tale.story.hero).filter(animal => animal != hero)
  if rng.below(3) > 0 and rng.choice(others) is some(animal) { return animal }
  rng.choice(tricksters.filter(animal => animal != hero)) else panic("there are several tricksters")
}

fn event_of(
  mythology: Mythology,
  question: Question,
  least: Event,
  cast: Cast,
  mishap: Mishap,
) -> Event? {
  spec phrase = question.phrase
  claim if mishap.is_passive and mishap.cause != :winning { result == least }
  claim if mishap.is_passive and mishap.cause == :winning {
    result is some(made)
      and made.used == needs.of(phrase, cast.hero) + question.needs_of(cast.culprit)
  }

  claim if result is some(made) {
    if mishap.cause == :winning {
      made.gained == phrase.of(cast.culprit)
        and made.lost == phrase.of(cast.hero)
        and (every need in question.needs_of(cast.hero) { made.used.has(need) })
        and (every need in question.needs_of(cast.culprit) { made.used.has(need) })
    } else {
      made.gained == least.gained
        and made.lost == least.lost
        and every need in least.used { made.used.has(need) }
    }
  }

  var event = if mishap.cause == :winning {
    question.contest(winner: cast.culprit, loser: cast.hero)
  } else {
    copy least
  }

  if not mishap.is_passive {
    done = try memories.features_used(
      mythology,
      [cast.hero, cast.culprit],
      question.phrase,
      mishap.script(),
    )
    for feature in done { event.used.push_unique(feature) }
  }

  event
}

// Returns the positions at which the event fits the other tales' words, as well as their records.
// The words can show more: any verb at all, and in an older book, listed deeds too.
fn window_for(mythology: Mythology, question: Question, event: Event, turn: Turn?) -> Window? {
  // The words always leave room for an event that needs nothing else, unless it's a contest.
  claim if turn is some(among) {
    if result is some(window) {
      among.first <= window.first and window.last <= among.last
    } else {
      every at in among.first..=among.last { not mythology.has_room(event, at) }
    }
  }

  claim if turn is none and question.prize() is none and event == question.least_event() {
    (result is none) == mythology.rules_out(event)
  }

  claim if result is some(window) {
    window.first <= window.last
      and every at in window.first..=window.last { mythology.has_room(event, at) }
  }

  var window = try mythology.window(event)
  if turn is some(Turn { first, last, .. }) { return window.overlap(Window { first, last }) }

  // No deed takes a way of life.
  if question.phrase.way() is not none { return window }
  if event.gained is some(gained) {
    window = try window.overlap(try room_to_change(mythology, question, gained, is_loss: false))
  }

  if event.lost is some(lost) {
    window = try window.overlap(try room_to_change(mythology, question, lost, is_loss: true))
  }

  window
}

// Returns where the feature could be gained before any tale relies on it, or else lost after they
// all have. Only the tales in which it could have been had are read.
fn room_to_change(
  mythology: Mythology,
  question: Question,
  feature: Feature,
  is_loss: Bool,
) -> Window? {
  used = question.needs_of(feature.animal)
  change = if is_loss { Event { lost: feature, used } } else { Event { gained: feature, used } }
  span = try mythology.window(change)
  (tales, signs) = (mythology.tales[span.first..span.last], signs_of(mythology, feature))
  if is_loss {
    last_use = tales.find_last_where(tale => may_rely_on(tale, feature, signs)) else return span
    Window { ..span, first: span.first + last_use + 1 }
  } else {
    first_use = tales.find_where(tale => may_rely_on(tale, feature, signs)) else return span
    Window { ..span, last: span.first + first_use }
  }
}

// What else in a record means that the animal has the feature at that time.
fn signs_of(mythology: Mythology, feature: Feature) -> List<Feature> {
  feature_names.other_names(mythology, [feature]) + knacks_taking(mythology, feature)
}

// Returns the knacks that take this feature, though their records don't say so. A knack keeps the
// child's words, so its record may have another name for the part or its owner. An older book's may
// also take the tail in "chase the cat's tail" for the chaser's own.
fn knacks_taking(mythology: Mythology, part: Feature) -> List<Feature> {
  is_a_part = not feature_names.is_an_ability(part)  // No knack takes another animal's ability.
  mythology.tales.filter_map(tale => {
    (hero, phrase) = (tale.story.hero, tale.story.phrase)
    names_it = phrase.form == :knack
      and tale.story.is_told_as_a_knack()
      and not tale.event.used.has(part)
      and (is_a_part or animal_names.are_one_animal(hero, part.animal))
      and (older_books.may_have_unrecorded_needs(phrase) or phrase.names_an_owner())
      and needs.of(phrase, hero).any(need => feature_names.mean_the_same(need, part))

    if names_it { phrase.of(hero) } else { none }
  })
}

// Whether the tale's words may have the animal do what takes the feature, or its record has one of
// the feature's `signs`. No deed takes a look. A tale must never be left out here, so any doubt
// counts, as it doesn't in standing.is_evidence_of.
fn may_rely_on(tale: Tale, feature: Feature, signs: [Feature]) -> Bool {
  if not signs.is_empty() and lives.mentions(tale, signs) { return true }
  feature.look == ""
    and (tale.story.hero == feature.animal or tale.story.culprit == feature.animal)
    and tale.story.paragraphs.any(paragraph => deeds.takes(paragraph, feature.stem))
}

// The terms that the claims use.

// Whether the tales leave no time at which the animal has all that the feature takes, and could
// gain or lose it.
pub spec fn Question.is_ruled_out(self, mythology: Mythology) -> Bool {
  @least_event() returns _ and mythology.rules_out(@least_event())
}

// Whether the only such times are out of turn, as when a new home would have to come before an old.
pub spec fn Question.is_crowded_out(self, mythology: Mythology) -> Bool {
  @phrase.form == :knack
    and lives.turn_for(mythology, self) returns _
    and lives.turn_for(mythology, self) is some(turn)
    and every at in turn.first..=turn.last { not mythology.has_room(turn.event, at) }
}

pub spec fn Question.has_no_contest(self, mythology: Mythology) -> Bool {
  @loser is not none and @is_thwarted(mythology) returns _ and @is_thwarted(mythology)
}

pub spec fn Question.has_no_time(self, mythology: Mythology) -> Bool {
  @is_ruled_out(mythology) or @is_crowded_out(mythology) or @has_no_contest(mythology)
}

// Whether the plan's tale would answer the question, and fit anywhere in its window.
spec fn Brief.is_met_by(self, plan: Plan) -> Bool {
  Plan { mishap, cast, event, window } = plan
  (question, phrase) = (@question, @question.phrase)
  window.first <= window.last
    and (every at in window.first..=window.last { @mythology.has_room(event, at) })
    and (@turn is not some(turn) or (turn.first <= window.first and window.last <= turn.last))
    and (every need in @least.used { event.used.has(need) })
    and question.is_suited_by(mishap)
    and if mishap.cause == :winning {
      (event.gained, event.lost) == (some(phrase.of(cast.culprit)), some(phrase.of(cast.hero)))
        and cast.hero != cast.culprit
        and question.animal == (if question.is_missing { cast.hero } else { cast.culprit })
        and question.robs_nobody(event, @mythology, @line)
        and if question.prize() is some(prize) {
          event.lost == prize
        } else {
          not stands_in(event, @line)
        }
    } else {
      (event.gained, event.lost) == (@least.gained, @least.lost) and cast.hero == question.animal
    }
}

// Whether the mishap is of the right kind. Only a plain part or a knack is won.
spec fn Question.is_suited_by(self, mishap: Mishap) -> Bool {
  if mishap.cause == :winning {
    @phrase.look == "" and @phrase.way() is none
  } else {
    (mishap.cause is :losing | :giving_up) == @is_missing and @prize() is none
  }
}

// As a long neck and a short one are, on the same animal.
pub spec fn are_opposed(one: Feature, other: Feature) -> Bool {
  one.animal == other.animal
    and one.stem == other.stem
    and vocabulary.are_opposites(one.look, other.look)
}

pub spec fn Question.is_contradicted(self, mythology: Mythology) -> Bool {
  opaque
  not @is_missing and any tale in mythology.tales { @is_opposed_by(tale) }
}

// Whether the tale gives the animal the opposite look, or a hate for this liking, or the reverse.
pub spec fn Question.is_opposed_by(self, tale: Tale) -> Bool {
  tale.event.gained is some(told)
    and (are_opposed(told, @feature())
      or (told.animal == @animal and tale.story.phrase.opposes(@phrase)))
}

// Whether the question has its tale, or there's no time for one.
pub spec fn Question.is_closed(self, mythology: Mythology) -> Bool {
  opaque
  (any tale in mythology.tales { @is_answered_by(tale) }) or @has_no_time(mythology)
}

// Whether the tale's record is of the animals and the feature that its story names, with all that
// the feature takes. The hero is the one who loses, if anybody does, and then any gain is the
// culprit's, except in a move. A way of life is never won.
pub spec fn Question.is_truly_told_by(self, tale: Tale) -> Bool {
  opaque
  Tale { event, story } = tale
  (heros, culprits) = (@phrase.of(story.hero), @phrase.of(story.culprit))
  @is_answered_by(tale)
    and story.phrase == @phrase
    and (event.is_fair() or tale.is_move())
    and (event.gained is none or event.lost is none or tale.is_move() or @phrase.is_no_way())
    and (every need in @least_event().used { event.used.has(need) })
    and if event.lost is none or tale.is_move() {
      event.gained == heros
    } else {
      event.lost == heros and (event.gained is none or event.gained == culprits)
    }
}

// Whether no animal loses, unasked, a feature that an earlier tale or the same line gives it, or
// anything that such a feature takes, apart from the home that it moves from.
spec fn Question.robs_nobody(
  self,
  event: Event,
  mythology: Mythology,
  alongside: [Question],
) -> Bool {
  if not @is_missing
      and event.lost is some(lost)
      and @prize() != lost
      and not lives.is_moving_from(lost, self, mythology) {
    (every tale in mythology.tales {
      if tale.event.gained is some(gained) {
        not lost.underlies(gained) and not needs.of(tale.story.phrase, gained.animal).has(lost)
      }
    })
      and (every other in alongside {
        other.is_missing
          or (not lost.underlies(other.feature())
            and not needs.of(other.phrase, other.animal).has(lost))
      })
  } else {
    true
  }
}

// Whether the tale is no contest, or is for no part that the line says was won or lost.
pub spec fn replaces_nobody(tale: Tale, line: [Question]) -> Bool {
  if tale.event.gained is some(won) and tale.event.lost is some(lost) and not tale.is_move() {
    every said in line {
      said.prize() is none or (won != said.feature() and said.prize() != lost)
    }
  } else {
    true
  }
}

// Whether the feature takes nothing, or is a look that takes only its part. A way of life always
// takes something, and a contest takes the loser's part.
spec fn Question.is_simple(self) -> Bool {
  @loser is none
    and @phrase.is_no_way()
    and every need in @least_event().used { @feature().is_look_of(need) }
}
