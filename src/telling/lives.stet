// Works out when a way of life lasts. An animal has its homes one at a time, and never likes a
// thing while it hates it, so those ways are each other's rivals, and have to take turns.
import /src/features/needs
import /src/features/phrases { Phrase }
import /src/features/ways { Way }
import /src/mythology { Event, Feature, Mythology, Tale }
import /src/names/feature_names
import /src/older_books
import ./teller { Question }

// Returns the animal's way of life that the tale is about, if it's about one.
pub fn way_in(tale: Tale, animal: Str) -> Way? {
  if tale.story.hero == animal { tale.story.phrase.way() } else { none }
}

// Whether the tale is of this way of life, in any wording.
pub fn is_of(tale: Tale, animal: Str, way: Way) -> Bool {
  way_in(tale, animal) is some(told) and feature_names.are_one_way(told, way)
}

// Returns the position of the first tale in which the way of life is given up, anything that it
// takes is lost, or the next home begins.
pub fn end_of(mythology: Mythology, animal: Str, phrase: Phrase) -> Size? {
  claim if result is some(at) { at < mythology.tales.size and phrase.way() is not none }

  way = try phrase.way()
  taken = needs.surely_of(phrase, animal)
  needed = [phrase.of(animal)] + taken + feature_names.other_names(mythology, taken)
  loss = mythology.tales.find_where(tale => {
    // An older book may have the loss in other words.
    tale.event.lost is some(lost)
      and (needed.has(lost) or (tale.event.gained is none and is_of(tale, animal, way)))
  })

  if way.kind != :live { return loss }
  older_books.unrecorded_move(mythology, animal, way, end: loss else mythology.tales.size) else loss
}

pub fn begins_a_home(tale: Tale, animal: Str) -> Bool {
  tale.event.gained is not none and tale.story.hero == animal and tale.story.phrase.is_home()
}

// Returns the position of the origin of the home that the animal has just before this position.
pub fn home_before(mythology: Mythology, animal: Str, at: Size) -> Size? {
  require at <= mythology.tales.size
  claim if result is some(origin) { origin < at }

  origin = try mythology.tales[..at].find_last_where(tale => begins_a_home(tale, animal))
  end = end_of(mythology, animal, mythology.tales[origin].story.phrase)
  if end is some(left) and left < at { none } else { origin }
}

// The least that a tale has to do, and the first and last positions that its rivals leave for it.
// If it's a move, `left` is the old home.
pub data Turn { event: Event, first: Int, last: Int, left: Phrase? = none }

// Returns none if no rival has any bearing on the question's tale.
pub fn turn_for(mythology: Mythology, question: Question) -> Turn? {
  claim if result is some(turn) {
    question.phrase.form == :knack
      and question.phrase.way() is not none
      and is_enough(turn.event, question, mythology)
  }

  claim every at in 0..=mythology.tales.size {
    if result is not some(turn) or turn.first <= at <= turn.last {
      keeps_homes_in_order(question, mythology, at)
    }
  }

  if question.phrase.way() is none { return none }
  is_home = question.phrase.is_home()
  rivals = rivals_of(mythology, question)
  (tales, animal, event) = (mythology.tales, question.animal, question.least_event())
  first_rival = try tales.find_where(tale => mentions(tale, rivals))

  // What no tale has mentioned was given up before any rival began.
  if question.is_missing {
    is_told = mythology.origin_of(question.feature()) is not none
    return if is_told { none } else { Turn { event, first: 0, last: first_rival } }
  }

  loss = mythology.loss_of(question.feature())
  last = if is_home and loss is some(at) {
    older_books.before_other_homes(mythology, animal, at)
  } else {
    loss else tales.size
  }

  first = (tales[..last].find_last_where(tale => mentions(tale, rivals)) else -1) + 1
  prove if loss is none {
    every i in first..tales.size {
      every rival in rivals { not records(tales[i], rival) }
    }
  }

  prove if loss is some(at) and question.phrase.look == "" {
    records(tales[at], question.feature())
  }

  prove every at in first..=tales.size { keeps_homes_in_order(question, mythology, at) }
  turn = Turn { event, first, last }
  if not is_home { return turn }
  latest = tales[..last].last_where(tale => begins_a_home(tale, animal)) else return turn
  after_home(turn, mythology, animal, latest.story.phrase)
}

// Waits for the earlier home to end, if it does in time, and otherwise moves out of it.
fn after_home(turn: Turn, mythology: Mythology, animal: Str, home: Phrase) -> Turn {
  claim result.first >= turn.first and result.last == turn.last
  claim result.event.gained == turn.event.gained
  claim result.event.lost == turn.event.lost or result.event.lost == home.of(animal)
  claim every need in turn.event.used { result.event.used.has(need) }

  if end_of(mythology, animal, home) is some(end)
      and mythology.window(turn.event) is some(window)
      and end < min(window.last, turn.last) {
    return Turn { ..turn, first: max(turn.first, end + 1) }
  }

  // A loss that an older book has saved stays the only one on record.
  var event = copy turn.event
  left = home.of(animal)
  if mythology.loss_of(left) is none { event.lost = left } else { event.used.push(left) }
  for need in needs.of(home, animal) { event.used.push_unique(need) }
  Turn { ..turn, event, left: home }
}

fn rivals_of(mythology: Mythology, question: Question) -> List<Feature> {
  claim every tale in mythology.tales {
    if is_of_another_home(tale, question) { result.has(tale.story.phrase.of(question.animal)) }
  }

  is_home = question.phrase.is_home()
  mythology.tales.filter_map(tale => {
    told = tale.story.phrase
    is_rival = tale.story.hero == question.animal
      and told.stem != question.phrase.stem
      and if is_home { told.is_home() } else { told.opposes(question.phrase) }
    if is_rival { told.of(question.animal) } else { none }
  })
}

pub fn mentions(tale: Tale, features: [Feature]) -> Bool {
  claim result == any feature in features { records(tale, feature) }

  (tale.event.gained is some(gained) and features.has(gained))
    or (tale.event.lost is some(lost) and features.has(lost))
    or tale.event.used.any(used => features.has(used))
}

// The terms that the claims use.

// Whether the event does all that the question asks, and loses nothing more, unless it's a move.
pub spec fn is_enough(event: Event, question: Question, mythology: Mythology) -> Bool {
  (every need in question.least_event().used { event.used.has(need) })
    and if question.is_missing {
      event.gained is none and event.lost == question.feature()
    } else {
      event.gained == question.feature()
        and (event.lost is not some(left) or is_moving_from(left, question, mythology))
    }
}

// Whether the question is of a home, and an earlier tale gives the same animal this one.
pub spec fn is_moving_from(left: Feature, question: Question, mythology: Mythology) -> Bool {
  question.phrase.is_known_home() and any tale in mythology.tales {
    tale.story.hero == question.animal
      and tale.story.phrase.is_known_home()
      and left == tale.story.phrase.of(question.animal)
  }
}

spec fn is_of_another_home(tale: Tale, question: Question) -> Bool {
  question.phrase.is_known_home()
    and tale.story.hero == question.animal
    and tale.story.phrase.is_known_home()
    and tale.story.phrase.stem != question.phrase.stem
}

pub spec fn records(tale: Tale, feature: Feature) -> Bool {
  tale.event.gained == feature or tale.event.lost == feature or tale.event.used.has(feature)
}

// A home that no tale has mentioned is come to after every tale that has any of the animal's other
// homes in it, or else is left before them all.
pub spec fn keeps_homes_in_order(question: Question, mythology: Mythology, at: Int) -> Bool {
  opaque
  question.phrase.look != ""
    or (any tale in mythology.tales { records(tale, question.feature()) })
    or every other in mythology.tales {
      every i in 0..mythology.tales.size {
        if is_of_another_home(other, question)
            and records(mythology.tales[i], other.story.phrase.of(question.animal)) {
          if question.is_missing { at <= i } else { i < at }
        }
      }
    }
}
