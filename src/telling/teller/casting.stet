// Picks the mishaps to try, and the animals to be in them.
part of teller

// The usual mishaps that could answer the question, in the order to try them.
fn candidates(
  mythology: Mythology,
  question: Question,
  named: Text?,
  edit rng: Rng,
) -> List<Mishap> {
  claim every mishap in result { question.is_suited_by(mishap) }

  if question.prize() is not none { return freshest(mythology, :winning, edit rng) }
  if question.phrase.way() is some(way) {
    if question.is_missing { return freshest(mythology, :giving_up, edit rng) }
    return freshest(mythology, way.kind.cause, edit rng, named is not none and way.part is none)
  }

  if question.is_missing {
    return freshest(mythology, :winning, edit rng) + freshest(mythology, :losing, edit rng)
  }

  fitting = freshest(mythology, question.phrase.cause(), edit rng)
  may_be_won = question.phrase.look == "" and rng.below(5) < 2
  if may_be_won { freshest(mythology, :winning, edit rng) + fitting } else { fitting }
}

fn last_resort_for(question: Question) -> Mishap {
  // It asks for nothing but the feature's own needs.
  claim result.is_passive
    and (result.cause == :winning) == (question.prize() is not none)
    and (result.cause is :losing | :giving_up) == question.is_missing
  claim question.is_suited_by(result)

  phrase = question.phrase
  if question.prize() is not none { return mishaps.last_resort_for_contest }
  if phrase.way() is not none {
    return if question.is_missing {
      mishaps.last_resort_for_giving_up
    } else {
      mishaps.last_resort_for_way
    }
  }

  if question.is_missing { return mishaps.last_resort_for_loss }
  if phrase.look != "" { return mishaps.last_resort_for_look }
  if phrase.form == :knack { mishaps.last_resort_for_knack } else { mishaps.last_resort_for_part }
}

// The mishaps of one kind, with those that have been told least often first.
fn freshest(
  mythology: Mythology,
  cause: Cause,
  edit rng: Rng,
  is_about_culprit: Bool = false,
) -> List<Mishap> {
  claim every mishap in result { mishap.cause == cause }

  var fitting =
    mishaps.caused_by(cause).filter(mishap => mishap.is_about_culprit == is_about_culprit)
  rng.shuffle(edit fitting)
  fitting.sort_by(mishap => mythology.tales.count(tale => tale.story.mishap == mishap.name))
  fitting
}

// The mishap happens to the hero. In a contest, the hero is the one who loses.
data Cast { hero: Text, culprit: Text }

pub const tricksters: List<Text> = [
  "monkey", "crow", "hare", "fox", "spider", "goat", "otter", "magpie",
]

// Returns none if a contest has nobody to play the other side.
fn find_cast(
  mythology: Mythology,
  question: Question,
  alongside: [Question],
  named: Text?,
  mishap: Mishap,
  edit rng: Rng,
) -> Cast? {
  claim if mishap.cause != :winning { result is some(cast) and cast.hero == question.animal }
  claim if mishap.cause == :winning and result is some(cast) {
    cast.hero != cast.culprit
      and question.animal == if question.is_missing { cast.hero } else { cast.culprit }
  }

  claim if mishap.cause == :winning and question.prize() is some(prize) {
    result == Cast { hero: prize.animal, culprit: question.animal }
  }

  claim if mishap.cause == :winning and result is some(cast) {
    question.robs_nobody(Event { lost: question.phrase.of(cast.hero) }, mythology, alongside)
  }

  asked = question.animal
  if mishap.cause != :winning {
    return Cast { hero: asked, culprit: named else find_culprit(mythology, asked, edit rng) }
  }

  if question.prize() is some(prize) { return Cast { hero: prize.animal, culprit: asked } }
  rivals = losses.rivals_for(question.phrase.stem)
  if question.is_missing {
    // The winner can't be an animal that the child has just said lacks it too.
    winners = animal_names.without_renamed(rivals.owners, mythology, alongside).filter(other => {
      other != asked
        and not alongside.any(
          said => said.is_missing and said.feature() == question.phrase.of(other)
        )
    })

    return Cast { hero: asked, culprit: try rng.choice(winners) }
  }

  losers = animal_names.without_renamed(rivals.without, mythology, alongside).filter(other => {
    other != asked and not is_spoken_for(question.phrase.of(other), mythology, alongside)
  })

  Cast { hero: try rng.choice(losers), culprit: asked }
}

// Whether a tale or the line gives the animal this part or a look for it, or gives anybody
// something that takes it.
fn is_spoken_for(part: Feature, mythology: Mythology, line: [Question]) -> Bool {
  mythology.tales.any(tale => {
    tale.event.gained is some(gained)
      and (gained.animal == part.animal or tale.story.phrase.names_an_owner())
      and (part.underlies(gained)
        or feature_names.has_same(needs.of(tale.story.phrase, gained.animal), part))
  })
    or line.any(said => {
      (said.animal == part.animal or said.phrase.names_an_owner())
        and not said.is_missing
        and (part.underlies(said.feature()) or said.needs().has(part))
    })
}

// Returns the other animal that a way of life is about, if there is one.
fn named_culprit(mythology: Mythology, question: Question, alongside: [Question]) -> Text? {
  way = try question.phrase.way()
  animal = try (way.part?.owner else animal_names.animal_in(way, mythology, alongside))
  if animal == question.animal { none } else { animal }
}

// Mostly picks an animal that the child has already met, so that the tales hang together.
fn find_culprit(mythology: Mythology, hero: Str, edit rng: Rng) -> Text {
  wronged = mythology.tales.filter_map(tale => if tale.story.culprit == hero {
    tale.story.hero
  } else {
    none
  })

  if rng.below(2) == 0 and rng.choice(wronged) is some(animal) { return animal }
  others = mythology.tales.map(tale => tale.story.hero).filter(animal => animal != hero)
  if rng.below(3) > 0 and rng.choice(others) is some(animal) { return animal }
  rng.choice(tricksters.filter(animal => animal != hero)) else panic("there are several tricksters")
}
