// Finds where among the tales already told a new one may go.
part of teller

// Returns the positions at which the event fits the other tales' words, as well as their records.
// The words can show more: any verb at all, and in an older book, listed deeds too.
fn window_for(mythology: Mythology, question: Question, event: Event, turn: Turn?) -> Window? {
  // The words always leave room for an event that needs nothing else, unless it's a contest.
  claim if turn is some(among) {
    if result is some(window) {
      among.first <= window.first and window.last <= among.last
    } else {
      every at in among.first..=among.last { not mythology.has_room(event, at) }
    }
  }

  claim if turn is none and question.prize() is none and event == question.least_event() {
    (result is none) == mythology.rules_out(event)
  }

  claim if result is some(window) {
    window.first <= window.last
      and every at in window.first..=window.last { mythology.has_room(event, at) }
  }

  var window = try mythology.window(event)
  if turn is some(Turn { first, last, .. }) { return window.overlap(Window { first, last }) }

  // No deed takes a way of life.
  if question.phrase.way() is not none { return window }
  if event.gained is some(gained) {
    window = try window.overlap(try room_to_change(mythology, question, gained, is_loss: false))
  }

  if event.lost is some(lost) {
    window = try window.overlap(try room_to_change(mythology, question, lost, is_loss: true))
  }

  window
}

// Returns where the feature could be gained before any tale relies on it, or else lost after they
// all have. Only the tales in which it could have been had are read.
fn room_to_change(
  mythology: Mythology,
  question: Question,
  feature: Feature,
  is_loss: Bool,
) -> Window? {
  used = question.needs_of(feature.animal)
  change = if is_loss { Event { lost: feature, used } } else { Event { gained: feature, used } }
  span = try mythology.window(change)
  (tales, signs) = (mythology.tales[span.first..span.last], signs_of(mythology, feature))
  if is_loss {
    last_use = tales.find_last_where(tale => may_rely_on(tale, feature, signs)) else return span
    Window { ..span, first: span.first + last_use + 1 }
  } else {
    first_use = tales.find_where(tale => may_rely_on(tale, feature, signs)) else return span
    Window { ..span, last: span.first + first_use }
  }
}

// What else in a record means that the animal has the feature at that time.
fn signs_of(mythology: Mythology, feature: Feature) -> List<Feature> {
  feature_names.other_names(mythology, [feature]) + knacks_taking(mythology, feature)
}

// Returns the knacks that take this feature, though their records don't say so. A knack keeps the
// child's words, so its record may have another name for the part or its owner. An older book's may
// also take the tail in "chase the cat's tail" for the chaser's own.
fn knacks_taking(mythology: Mythology, part: Feature) -> List<Feature> {
  is_a_part = not feature_names.is_an_ability(part)  // No knack takes another animal's ability.
  mythology.tales.filter_map(tale => {
    (hero, phrase) = (tale.story.hero, tale.story.phrase)
    names_it = phrase.form == :knack
      and tale.story.is_told_as_a_knack()
      and not tale.event.used.has(part)
      and (is_a_part or animal_names.are_one_animal(hero, part.animal))
      and (older_books.may_have_unrecorded_needs(phrase) or phrase.names_an_owner())
      and needs.of(phrase, hero).any(need => feature_names.mean_the_same(need, part))

    if names_it { phrase.of(hero) } else { none }
  })
}

// Whether the tale's words may have the animal do what takes the feature, or its record has one of
// the feature's `signs`. No deed takes a look. A tale must never be left out here, so any doubt
// counts, as it doesn't in standing.is_evidence_of.
fn may_rely_on(tale: Tale, feature: Feature, signs: [Feature]) -> Bool {
  if not signs.is_empty() and lives.mentions(tale, signs) { return true }
  feature.look == ""
    and (tale.story.hero == feature.animal or tale.story.culprit == feature.animal)
    and tale.story.paragraphs.any(paragraph => deeds.takes(paragraph, feature.stem))
}
