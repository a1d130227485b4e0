// Answers a yes-or-no or "where" question, by how things stand after the book's last tale.
import ./book
import ./features/deeds
import ./features/needs
import ./mythology { Feature, Mythology, Tale }
import ./names/capitals
import ./names/feature_names
import ./suggestions
import ./telling/lives
import ./telling/teller { Question }
import ./words/english { the }
import ./words/vocabulary

// Each number is the position of the tale that shows it.
type Standing = has(Size) | lost(Size) | has_opposite(Size) | ended(Size) | lives_elsewhere | untold

// The answer has no "yes" or "no", so it's as true of "has it no legs?" as of "has it legs?"
pub fn answer(mythology: Mythology, question: Question) -> Text {
  (who, phrase) = (the(question.animal), question.phrase)
  (verdict, at) = match standing_of(mythology, question) {
    :has(at) => (phrase.as_predicate(), at)
    :has_opposite(at) => (phrase.as_denial(), at)
    // The teller can't know that the sea isn't water, so it only says where the animal does live.
    :lives_elsewhere => return whereabouts(mythology, question.animal)
    :ended(at) => ("{phrase.as_denial()} any more", at)
    :lost(at) => {
      once_had = mythology.tales.any(tale => is_evidence_of(tale, question.feature()))
      (if once_had { "{phrase.as_denial()} any more" } else { phrase.as_denial() }, at)
    }
    :untold => {
      untold = "No tale tells yet whether {who} {phrase.as_predicate()}."

      // These aren't wrapped, since half of a question would be misread.
      lines = suggestions.questions_about(question.animal, phrase).map(line => "\n  \"{line}\"")
      if lines.is_empty() { return book.wrapped(untold) }
      return book.wrapped("{untold} Try asking:") + lines.join("")
    }
  }

  as_shown_in(mythology.tales[at], question.animal, verdict)
}

pub fn whereabouts(mythology: Mythology, animal: Str) -> Text {
  at = lives.home_before(mythology, animal, mythology.tales.size)
    else return book.wrapped("No tale tells yet where {the(animal)} lives.")
  origin = mythology.tales[at]
  as_shown_in(origin, animal, capitals.as_spelled(origin.story.phrase, mythology).as_predicate())
}

fn as_shown_in(tale: Tale, animal: Str, verdict: Str) -> Text {
  who = english.capitalized(the(animal))
  book.wrapped("{who} {verdict}, as you can read in \"{tale.story.title}\".")
}

fn standing_of(mythology: Mythology, question: Question) -> Standing {
  spec tales = mythology.tales
  spec feature = question.feature()

  // Only a home that no tale's record has is answered with another.
  claim if result is :lives_elsewhere {
    question.phrase.is_known_home() and every tale in tales { not lives.records(tale, feature) }
  }

  // Anything else is said to be gone just when a tale takes it away, and then that tale is named.
  claim if result is not :lives_elsewhere {
    (result is :lost(_)) == any tale in tales { takes_away(tale, question, mythology) }
  }

  claim if result is :lost(at) {
    at < tales.size and takes_away(tales[at], question, mythology)
  }

  claim if result is :ended(_) { question.phrase.way() is not none }
  claim if result is :has_opposite(at) { at < tales.size and gives_opposite(tales[at], question) }

  // An animal is only said to have what a tale's record shows, and its origin is named before any
  // other tale. An older file may have both of two opposites, and then the later one stands.
  claim if result is :has(at) {
    at < tales.size
      and is_on_record(tales[at], feature)
      and (every other in 0..tales.size {
        if tales[other].event.gained == feature { other == at }
      })
      and (every other in at + 1..tales.size { not gives_opposite(tales[other], question) })
  }

  claim if result is :untold {
    every tale in tales {
      not gives_opposite(tale, question)
        and not (tale.event.gained is some(gained) and feature.underlies(gained))
    }
  }

  asked = question.feature()
  if question.phrase.is_home()
      and not mythology.tales.any(tale => lives.mentions(tale, [asked]))
      and lives.home_before(mythology, question.animal, mythology.tales.size) is not none {
    return :lives_elsewhere
  }

  needed = question.needs() + feature_names.other_names(mythology, [asked])
  loss = mythology.tales.find_where(tale => {
    tale.event.lost is some(lost) and (lost.underlies(asked) or needed.has(lost))
  })

  if loss is some(at) { return :lost(at) }
  if lives.end_of(mythology, question.animal, question.phrase) is some(at) { return :ended(at) }
  latest = mythology.tales.find_last_where(tale => {
    tale.event.gained is some(gained)
      and gained.animal == asked.animal
      and (gained == asked
        or (gained.stem == asked.stem and vocabulary.are_opposites(gained.look, asked.look))
        or tale.story.phrase.opposes(question.phrase))
  })

  if latest is some(at) {
    return if mythology.tales[at].event.gained == asked { :has(at) } else { :has_opposite(at) }
  }

  :has(mythology.tales.find_where(tale => is_evidence_of(tale, asked)) else return :untold)
}

// Whether a reader of the tale can see that the animal had the feature. A record gives what a deed
// takes to both of the cast, so it doesn't show who has legs when only one of them tramples. Any
// doubt counts against it, so this is too little for placing a tale, which has teller.may_rely_on.
fn is_evidence_of(tale: Tale, feature: Feature) -> Bool {
  Tale { event, story } = tale
  if event.gained is some(gained) and feature.underlies(gained) { return true }
  if event.lost is some(lost) and feature.underlies(lost) { return true }
  if is_taken_by_a_lost_knack(tale, feature) { return false }
  is_named = story.phrase.way() is not none or story.phrase.names_an_owner()
  if is_named
      and feature_names.has_same(event.used, feature)
      and feature_names.has_same(needs.surely_of(story.phrase, story.hero), feature) {
    return true
  }

  if not event.used.has(feature) { return false }
  is_about_it = event.gained?.animal == feature.animal or event.lost?.animal == feature.animal
  if is_about_it and needs.surely_of(story.phrase, feature.animal).has(feature) { return true }
  other = if feature.animal == story.hero { story.culprit } else { story.hero }
  story.paragraphs.any(text => deeds.stems_used_by(feature.animal, other, text).has(feature.stem))
}

// Nobody can tell what an animal has left, from "can't fly like other birds". If the knack has an
// origin, that tale shows what it takes.
fn is_taken_by_a_lost_knack(tale: Tale, feature: Feature) -> Bool {
  (hero, phrase) = (tale.story.hero, tale.story.phrase)
  feature.animal == hero
    and phrase.form == :knack
    and tale.event.lost == phrase.of(hero)
    and (feature_names.has_same(needs.of(phrase, hero), feature)
      or deeds.stems_used_in(phrase.noun).has(feature.stem))
}

// The terms that the claims use.

// Whether the animal loses the feature in this tale, by any name, or its part, or anything that it
// takes.
spec fn takes_away(tale: Tale, question: Question, mythology: Mythology) -> Bool {
  tale.event.lost is some(lost)
    and (lost == question.feature()
      or lost == Feature { ..question.feature(), look: "" }
      or feature_names.other_names(mythology, [question.feature()]).has(lost)
      or question.needs().has(lost))
}

spec fn gives_opposite(tale: Tale, question: Question) -> Bool {
  tale.event.gained != question.feature() and question.is_opposed_by(tale)
}

spec fn is_on_record(tale: Tale, feature: Feature) -> Bool {
  feature_names.has_same(tale.event.used, feature)
    or (tale.event.gained is some(gained) and (gained == feature or gained.is_look_of(feature)))
    or (tale.event.lost is some(lost) and (lost == feature or lost.is_look_of(feature)))
}
