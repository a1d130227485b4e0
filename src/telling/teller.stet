// Makes up tales, and finds each one a place among those already told.
import fnv
import random { Rng }
import unicode
import /src/features/deeds
import /src/features/needs
import /src/features/phrases { Phrase }
import /src/mythology {
  Event, Feature, Mythology, Tale, Window, a_lesser_event_has_room, a_part_can_be_lost,
  a_simple_feature_can_be_gained,
}
import /src/names/animal_names
import /src/names/capitals
import /src/names/feature_names
import /src/older_books
import /src/words/vocabulary { Cause }
import ./instruments
import ./lives { Turn }
import ./lore/losses
import ./memories { Scene }
import ./mishaps { Mishap }
import ./motives
import ./narration { Plot }

part teller/questions, teller/planning, teller/casting, teller/placing, teller/proofs

data Draft { at: Int, tale: Tale }

// Returns the position of the tale that answers the question, which is made up if there isn't one.
// Returns none if the animal never has all that the feature needs at one time. `alongside` is
// all that was asked on the same line.
pub fn answer(edit mythology: Mythology, question: Question, alongside: [Question] = []) -> Size? {
  claim if result is some(at) {
    at < mythology.tales.size and question.is_answered_by(mythology.tales[at])
  }

  // Asking again brings the old tale, and changes nothing.
  claim if (old mythology).tales.any(tale => question.is_answered_by(tale)) {
    result is not none and mythology.tales == (old mythology).tales
  }

  // Asking anew adds that one tale at most, and disturbs no other.
  claim mythology.tales == (old mythology).tales
    or (result is some(at)
      and mythology.tales[..at] + mythology.tales[at + 1..] == (old mythology).tales)
  claim mythology.grew_from(old mythology)
  claim mythology == old mythology or mythology.tales.size > (old mythology).tales.size

  // There's always a tale, unless those already told leave no time for one.
  claim if result is none {
    question.has_no_time(old mythology) and mythology == old mythology
  }

  claim question.is_closed(mythology)
  claim if question.is_closed(old mythology) { mythology == old mythology }

  claim if result is some(at) and mythology != old mythology {
    lives.keeps_homes_in_order(question, old mythology, at)
  }

  // No tales at all can stand in the way of a feature that takes nothing but its own part.
  claim if question.is_simple() { result is not none }

  claim every tale in mythology.tales {
    (old mythology).tales.has(tale)
      or (question.is_truly_told_by(tale)
        and question.robs_nobody(tale.event, old mythology, alongside)
        and (question.prize() is not none or replaces_nobody(tale, alongside)))
  }

  if mythology.tales.find_where(tale => question.is_answered_by(tale)) is some(at) { return at }
  proof a_simple_question_has_room(mythology, question)
  Draft { at, tale } = try draft(mythology, question, alongside)
  proof a_lesser_event_has_room(mythology, question.least_event(), tale.event, at)
  if not question.is_answered_by(tale) or not mythology.insert(at, tale) {
    prove false  // This can't be reached.
    panic("a draft is made to fit its question and its place")
  }

  at
}

// Returns the position of a tale that says the opposite, as a long neck's does of a short one.
pub fn opposite_of(mythology: Mythology, question: Question) -> Size? {
  claim (result is not none) == question.is_contradicted(mythology)

  if question.is_missing { return none }
  part = question.phrase.bare().of(question.animal)
  mythology.tales.find_where(tale => {
    tale.event.gained is some(gained)
      and gained.animal == question.animal
      and ((part.underlies(gained) and vocabulary.are_opposites(gained.look, question.phrase.look))
        or tale.story.phrase.opposes(question.phrase))
  })
}

// Whether a contest that the child has named fits nowhere among the tales' records and words, or
// this is a look for a part that its winner hasn't got.
pub fn Question.is_thwarted(self, mythology: Mythology) -> Bool {
  if @loser is none { return false }
  if @prize() is some(prize) {
    return feature_names.loss_of(mythology, prize) is not none
      or feature_names.other_names(mythology, [@feature()])
        .any(name => mythology.origin_of(name) is not none)
      or window_for(mythology, self, @least_event(), none) is none
  }

  @phrase.look != "" and mythology.origin_of(@phrase.bare().of(@animal)) is none
}

// Makes up a tale for the question, and picks its place. Returns none if there's no time for one.
fn draft(mythology: Mythology, question: Question, alongside: [Question]) -> Draft? {
  claim if result is none { question.has_no_time(mythology) }
  claim if result is not none {
    not question.is_crowded_out(mythology) and not question.is_thwarted(mythology)
  }

  claim if result is some(Draft { at, tale }) {
    mythology.has_room(tale.event, at)
      and lives.keeps_homes_in_order(question, mythology, at)
      and question.is_truly_told_by(tale)
      and question.robs_nobody(tale.event, mythology, alongside)
      and (question.prize() is not none or replaces_nobody(tale, alongside))
  }

  if question.is_thwarted(mythology) { return none }
  var rng = rng_for(mythology, question)
  brief = Brief(mythology, question, alongside)
  Plan { mishap, cast, event, window } =
    try (brief.usual_plan(edit rng) else brief.plan_of_last_resort(edit rng))

  // The later of two draws, since a late tale has more of a past to draw on.
  at = max(rng.between(window.first, window.last), rng.between(window.first, window.last))
  if brief.turn is not none {
    proof a_lesser_event_has_room(mythology, brief.least, event, at)
  }

  Draft { at, tale: brief.put_in_words(mishap, cast, event, at, edit rng) }
}

// The tale's record also gets whatever its words draw on from the tales before it.
fn Brief.put_in_words(
  self,
  mishap: Mishap,
  cast: Cast,
  event: Event,
  at: Size,
  edit rng: Rng,
) -> Tale {
  require at <= @mythology.tales.size
  claim (result.story.hero, result.story.culprit) == (cast.hero, cast.culprit)
  claim result.story.phrase == @question.phrase
  claim (result.event.gained, result.event.lost) == (event.gained, event.lost)
  claim every feature in event.used { result.event.used.has(feature) }
  claim if @mythology.has_room(event, at) { @mythology.has_room(result.event, at) }

  told = @mythology.tales.size
  is_trick = rng.below(5) < 3
  plot = Plot {
    hero: cast.hero,
    culprit: cast.culprit,
    phrase: @question.phrase,
    mishap,
    motive: motives.last_resort(is_trick),
    left: @turn?.left.map(home => capitals.as_spelled(home, @mythology, @line))?.way(),
  }

  var scene = Scene { mythology: @mythology, at, plot, event, line: @line, reserved: @reserved }
  everyday = motives.everyday(is_trick, mishap.cause == :winning, told)
  scene.draw_on_the_past(edit rng, everyday, done_with: instruments.of(@question, @line))
  Tale { event: scene.event, story: scene.plot.narrate(told) }
}

// The same questions in the same order always make the same mythology.
fn rng_for(mythology: Mythology, question: Question) -> Rng {
  seed = fnv.hash_64("{question.animal} {unicode.lower(question.phrase.words())}")
  random.stream(seed, mythology.tales.size)
}

// The terms that the claims use.

// Whether the tales leave no time at which the animal has all that the feature takes, and could
// gain or lose it.
pub spec fn Question.is_ruled_out(self, mythology: Mythology) -> Bool {
  @least_event() returns _ and mythology.rules_out(@least_event())
}

// Whether the only such times are out of turn, as when a new home would have to come before an old.
pub spec fn Question.is_crowded_out(self, mythology: Mythology) -> Bool {
  @phrase.form == :knack
    and lives.turn_for(mythology, self) returns _
    and lives.turn_for(mythology, self) is some(turn)
    and every at in turn.first..=turn.last { not mythology.has_room(turn.event, at) }
}

pub spec fn Question.has_no_contest(self, mythology: Mythology) -> Bool {
  @loser is not none and @is_thwarted(mythology) returns _ and @is_thwarted(mythology)
}

pub spec fn Question.has_no_time(self, mythology: Mythology) -> Bool {
  @is_ruled_out(mythology) or @is_crowded_out(mythology) or @has_no_contest(mythology)
}

// As a long neck and a short one are, on the same animal.
pub spec fn are_opposed(one: Feature, other: Feature) -> Bool {
  one.animal == other.animal
    and one.stem == other.stem
    and vocabulary.are_opposites(one.look, other.look)
}

pub spec fn Question.is_contradicted(self, mythology: Mythology) -> Bool {
  opaque
  not @is_missing and any tale in mythology.tales { @is_opposed_by(tale) }
}

// Whether the tale gives the animal the opposite look, or a hate for this liking, or the reverse.
pub spec fn Question.is_opposed_by(self, tale: Tale) -> Bool {
  tale.event.gained is some(told)
    and (are_opposed(told, @feature())
      or (told.animal == @animal and tale.story.phrase.opposes(@phrase)))
}

// Whether the question has its tale, or there's no time for one.
pub spec fn Question.is_closed(self, mythology: Mythology) -> Bool {
  opaque
  (any tale in mythology.tales { @is_answered_by(tale) }) or @has_no_time(mythology)
}

// Whether the tale's record is of the animals and the feature that its story names, with all that
// the feature takes. The hero is the one who loses, if anybody does, and then any gain is the
// culprit's, except in a move. A way of life is never won.
pub spec fn Question.is_truly_told_by(self, tale: Tale) -> Bool {
  opaque
  Tale { event, story } = tale
  (heros, culprits) = (@phrase.of(story.hero), @phrase.of(story.culprit))
  @is_answered_by(tale)
    and story.phrase == @phrase
    and (event.is_fair() or tale.is_move())
    and (event.gained is none or event.lost is none or tale.is_move() or @phrase.is_no_way())
    and (every need in @least_event().used { event.used.has(need) })
    and if event.lost is none or tale.is_move() {
      event.gained == heros
    } else {
      event.lost == heros and (event.gained is none or event.gained == culprits)
    }
}

// Whether no animal loses, unasked, a feature that an earlier tale or the same line gives it, or
// anything that such a feature takes, apart from the home that it moves from.
spec fn Question.robs_nobody(
  self,
  event: Event,
  mythology: Mythology,
  alongside: [Question],
) -> Bool {
  if not @is_missing
      and event.lost is some(lost)
      and @prize() != lost
      and not lives.is_moving_from(lost, self, mythology) {
    (every tale in mythology.tales {
      if tale.event.gained is some(gained) {
        not lost.underlies(gained) and not needs.of(tale.story.phrase, gained.animal).has(lost)
      }
    })
      and (every other in alongside {
        other.is_missing
          or (not lost.underlies(other.feature())
            and not needs.of(other.phrase, other.animal).has(lost))
      })
  } else {
    true
  }
}

// Whether the tale is no contest, or is for no part that the line says was won or lost.
pub spec fn replaces_nobody(tale: Tale, line: [Question]) -> Bool {
  if tale.event.gained is some(won) and tale.event.lost is some(lost) and not tale.is_move() {
    every said in line {
      said.prize() is none or (won != said.feature() and said.prize() != lost)
    }
  } else {
    true
  }
}

// Whether the feature takes nothing, or is a look that takes only its part. A way of life always
// takes something, and a contest takes the loser's part.
spec fn Question.is_simple(self) -> Bool {
  @loser is none
    and @phrase.is_no_way()
    and every need in @least_event().used { @feature().is_look_of(need) }
}
