// Works out when a way of life lasts. An animal has its homes one at a time, and never likes a
// thing while it hates it, so those ways are each other's rivals, and have to take turns.
import /src/features/phrases { Phrase }
import /src/features/playthings
import /src/features/ways { Way }
import /src/mythology { Event, Feature, Mythology, Tale }
import /src/names/animal_names
import /src/names/feature_names
import ./teller { Question }

// Returns the animal's way of life that the tale is about, if it's about one.
pub fn way_in(tale: Tale, animal: Str) -> Way? {
  if tale.story.hero == animal { tale.story.phrase.way() } else { none }
}

// Whether the tale is of this way of life, in any wording.
pub fn is_of(tale: Tale, animal: Str, way: Way) -> Bool {
  way_in(tale, animal) is some(told) and feature_names.are_one_way(told, way)
}

// Returns the position of the first tale in which the way of life is given up, anything that it
// takes is lost, or the next home begins. An older file's records don't say that a home is left.
pub fn end_of(mythology: Mythology, animal: Str, phrase: Phrase) -> Size? {
  claim if result is some(at) { at < mythology.tales.size and phrase.way() is not none }

  way = try phrase.way()
  needs = way.needs(animal)
  needed = [phrase.of(animal)] + needs + feature_names.other_names(mythology, needs)
  loss = mythology.tales.find_where(tale => {
    // An older file may have the loss in other words.
    tale.event.lost is some(lost)
      and (needed.has(lost) or (tale.event.gained is none and is_of(tale, animal, way)))
  })

  if way.kind != :live { return loss }
  origin = mythology.tales.find_last_where(
    tale => tale.event.gained is not none and is_of(tale, animal, way)
  ) else return loss
  for at in origin + 1..(loss else mythology.tales.size) {
    if begins_a_home(mythology.tales[at], animal) { return at }
  }

  loss
}

pub fn begins_a_home(tale: Tale, animal: Str) -> Bool {
  tale.event.gained is not none and tale.story.hero == animal and tale.story.phrase.is_home()
}

// Returns the position of the origin of the home that the animal has just before this position.
pub fn home_before(mythology: Mythology, animal: Str, at: Size) -> Size? {
  require at <= mythology.tales.size
  claim if result is some(origin) { origin < at }

  origin = try mythology.tales[..at].find_last_where(tale => begins_a_home(tale, animal))
  end = end_of(mythology, animal, mythology.tales[origin].story.phrase)
  if end is some(left) and left < at { none } else { origin }
}

// The least that a tale has to do, and the first and last positions that its rivals leave for it.
// If it's a move, `left` is the old home.
pub data Turn { event: Event, first: Int, last: Int, left: Phrase? = none }

// Returns none if no rival has any bearing on the question's tale.
pub fn turn_for(mythology: Mythology, question: Question) -> Turn? {
  claim if result is some(turn) {
    question.phrase.form == :knack
      and question.phrase.way() is not none
      and is_enough(turn.event, question, mythology)
  }

  claim every at in 0..=mythology.tales.size {
    if result is not some(turn) or turn.first <= at <= turn.last {
      keeps_homes_in_order(question, mythology, at)
    }
  }

  if question.phrase.way() is none { return none }
  is_home = question.phrase.is_home()
  rivals = rivals_of(mythology, question)
  (tales, animal, event) = (mythology.tales, question.animal, question.least_event())
  first_rival = try tales.find_where(tale => mentions(tale, rivals))

  // What no tale has mentioned was given up before any rival began.
  if question.is_missing {
    is_told = mythology.origin_of(question.feature()) is not none
    return if is_told { none } else { Turn { event, first: 0, last: first_rival } }
  }

  // In an older file, other homes may have begun before this one's loss.
  loss = mythology.loss_of(question.feature())
  var last = loss else tales.size
  while is_home
      and loss is not none
      and home_before(mythology, animal, last) is some(origin)
      and is_told_as_a_knack(tales[origin]) {
    invariant if loss is none { last == tales.size }

    last = origin
  }

  first = (tales[..last].find_last_where(tale => mentions(tale, rivals)) else -1) + 1
  prove if loss is none {
    every i in first..tales.size {
      every rival in rivals { not records(tales[i], rival) }
    }
  }

  prove if loss is some(at) and question.phrase.look == "" {
    records(tales[at], question.feature())
  }

  prove every at in first..=tales.size { keeps_homes_in_order(question, mythology, at) }
  turn = Turn { event, first, last }
  if not is_home { return turn }
  latest = tales[..last].last_where(tale => begins_a_home(tale, animal)) else return turn
  after_home(turn, mythology, animal, latest.story.phrase)
}

// Waits for the earlier home to end, if it does in time, and otherwise moves out of it.
fn after_home(turn: Turn, mythology: Mythology, animal: Str, home: Phrase) -> Turn {
  claim result.first >= turn.first and result.last == turn.last
  claim result.event.gained == turn.event.gained
  claim result.event.lost == turn.event.lost or result.event.lost == home.of(animal)
  claim every need in turn.event.used { result.event.used.has(need) }

  if end_of(mythology, animal, home) is some(end)
      and mythology.window(turn.event) is some(window)
      and end < min(window.last, turn.last) {
    return Turn { ..turn, first: max(turn.first, end + 1) }
  }

  // A loss that an older file has saved stays the only one on record.
  var event = copy turn.event
  left = home.of(animal)
  if mythology.loss_of(left) is none { event.lost = left } else { event.used.push(left) }
  for need in home.needs(animal) { event.used.push_unique(need) }
  Turn { ..turn, event, left: home }
}

fn rivals_of(mythology: Mythology, question: Question) -> List<Feature> {
  claim every tale in mythology.tales {
    if is_of_another_home(tale, question) { result.has(tale.story.phrase.of(question.animal)) }
  }

  is_home = question.phrase.is_home()
  mythology.tales.filter_map(tale => {
    told = tale.story.phrase
    is_rival = tale.story.hero == question.animal
      and told.stem != question.phrase.stem
      and if is_home { told.is_home() } else { told.opposes(question.phrase) }
    if is_rival { told.of(question.animal) } else { none }
  })
}

// Returns the knacks that take this feature, though their records don't say so. An earlier version
// took the tail in "chase the cat's tail" for the chaser's own, and saw no wings in "love to fly"
// and no gills in "live with gills". A knack may also have another name for the part's owner.
pub fn older_knacks_taking(mythology: Mythology, part: Feature) -> List<Feature> {
  is_a_part = not feature_names.is_an_ability(part)  // No knack takes another animal's ability.
  mythology.tales.filter_map(tale => {
    (hero, phrase) = (tale.story.hero, tale.story.phrase)
    names_it = phrase.form == :knack
      and is_told_as_a_knack(tale)
      and not tale.event.used.has(part)
      and (is_a_part or animal_names.are_one_animal(hero, part.animal))
      and (phrase.liked() is not none
        or phrase.names_an_owner()
        or playthings.thing_of(phrase) is not none)
      and phrase.needs(hero).any(need => { feature_names.mean_the_same(need, part) })

    if names_it { phrase.of(hero) } else { none }
  })
}

fn is_told_as_a_knack(tale: Tale) -> Bool {
  tale.story.title.contains(" Learned to ") or tale.story.title.contains(" Power to ")
}

pub fn mentions(tale: Tale, features: [Feature]) -> Bool {
  claim result == any feature in features { records(tale, feature) }

  (tale.event.gained is some(gained) and features.has(gained))
    or (tale.event.lost is some(lost) and features.has(lost))
    or tale.event.used.any(used => features.has(used))
}

// The terms that the claims use.

// Whether the event does all that the question asks, and loses nothing more, unless it's a move.
pub spec fn is_enough(event: Event, question: Question, mythology: Mythology) -> Bool {
  (every need in question.least_event().used { event.used.has(need) })
    and if question.is_missing {
      event.gained is none and event.lost == question.feature()
    } else {
      event.gained == question.feature()
        and (event.lost is not some(left) or is_moving_from(left, question, mythology))
    }
}

// Whether the question is of a home, and an earlier tale gives the same animal this one.
pub spec fn is_moving_from(left: Feature, question: Question, mythology: Mythology) -> Bool {
  question.phrase.is_known_home() and any tale in mythology.tales {
    tale.story.hero == question.animal
      and tale.story.phrase.is_known_home()
      and left == tale.story.phrase.of(question.animal)
  }
}

spec fn is_of_another_home(tale: Tale, question: Question) -> Bool {
  question.phrase.is_known_home()
    and tale.story.hero == question.animal
    and tale.story.phrase.is_known_home()
    and tale.story.phrase.stem != question.phrase.stem
}

pub spec fn records(tale: Tale, feature: Feature) -> Bool {
  tale.event.gained == feature or tale.event.lost == feature or tale.event.used.has(feature)
}

// A home that no tale has mentioned is come to after every tale that has any of the animal's other
// homes in it, or else is left before them all.
pub spec fn keeps_homes_in_order(question: Question, mythology: Mythology, at: Int) -> Bool {
  opaque
  question.phrase.look != ""
    or (any tale in mythology.tales { records(tale, question.feature()) })
    or every other in mythology.tales {
      every i in 0..mythology.tales.size {
        if is_of_another_home(other, question)
            and records(mythology.tales[i], other.story.phrase.of(question.animal)) {
          if question.is_missing { at <= i } else { i < at }
        }
      }
    }
}
