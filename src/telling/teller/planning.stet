// Finds a mishap, a cast and a time that fit a question.
part of teller

// What any tale for a question has to fit. `line` is all that was asked along with it.
type Brief {
  mythology: read Mythology,
  question: read Question,
  line: [Question],
  // When the tale may fall, if it's of a way of life that has rivals.
  turn: Turn?,
  // What its record must have, whichever mishap is told.
  least: Event,
  // The animal that a way of life is about, which has to be the culprit.
  named: Text?,
  // The parts that no deed in it may take.
  reserved: List<Feature>,
}
  claim lives.turn_for(@mythology, @question) returns _
    and @turn == lives.turn_for(@mythology, @question)
  claim if @turn is some(turn) {
    @least == turn.event
  } else {
    @question.least_event() returns _ and @least == @question.least_event()
  }

fn Brief.new(mythology: Mythology, question: Question, line: [Question]) -> Brief {
  turn = lives.turn_for(mythology, question)
  Brief {
    mythology,
    question,
    line,
    least: turn?.event else question.least_event(),
    turn,
    named: named_culprit(mythology, question, line),
    reserved: question.at_stake(line),
  }
}

// Returns the parts of the line's other contests, which this one leaves alone. If the Wug raced the
// Pig for its wings, there would be no time at which it could win the Pig's legs.
fn Question.at_stake(self, line: [Question]) -> List<Feature> {
  if @prize() is none { return [] }
  line
    .filter(said => said.phrase.stem != @phrase.stem)
    .flat_map(said => if said.prize() is some(prize) { [said.feature(), prize] } else { [] })
}

// A tale that has no words yet, and may go anywhere in its window.
data Plan { mishap: Mishap, cast: Cast, event: Event, window: Window }

// What came of trying a mishap with one cast.
type Attempt = fits(Plan) | try_another_cast | try_another_mishap

// How many culprits are tried for a mishap before the teller thinks of another.
const tries_per_mishap = 4

// Returns the first of the usual mishaps that fits, with some cast.
fn Brief.usual_plan(self, edit rng: Rng) -> Plan? {
  claim if result is some(plan) { @is_met_by(plan) }

  for mishap in candidates(@mythology, @question, @named, edit rng) {
    for _ in 0..tries_per_mishap {
      match @attempt(mishap, edit rng) {
        :fits(plan) => return plan
        :try_another_cast => continue
        :try_another_mishap => break
      }
    }
  }

  none
}

fn Brief.attempt(self, mishap: Mishap, edit rng: Rng) -> Attempt {
  claim if result is :fits(plan) and @question.is_suited_by(mishap) { @is_met_by(plan) }

  // A contest may have nobody to play the other side.
  cast = find_cast(@mythology, @question, @line, @named, mishap, edit rng)
    else return :try_another_mishap

  // A deed in the mishap may take the very thing that's being gained or lost.
  event = event_of(@mythology, @question, @least, cast, mishap) else return :try_another_cast

  // A contest that nobody asked for mustn't take the place of one that the line names.
  if mishap.cause == :winning and @question.prize() is none and stands_in(event, @line) {
    return :try_another_cast
  }

  // Only a named contest reserves any parts, and it has no other cast.
  if memories.takes_any(event.used, @reserved) { return :try_another_mishap }

  // There may be no time at which both animals have all that the mishap takes.
  room = window_for(@mythology, @question, event, @turn) else return :try_another_cast

  // Or none that keeps the line's knacks in order with the parts that they're done with.
  (window, is_in_order) = instruments.narrowed(room, event, @mythology, @line)
  if is_in_order { :fits(Plan { mishap, cast, event, window }) } else { :try_another_cast }
}

// The last resort takes nothing of its cast, so one try is enough. It has to be told if there's any
// time for it, even at the cost of the line's other contests, or of its knacks' order.
fn Brief.plan_of_last_resort(self, edit rng: Rng) -> Plan? {
  claim if result is some(plan) { @is_met_by(plan) }
  claim if result is none and @question.is_thwarted(@mythology) returns _ {
    @question.has_no_time(@mythology)
  }

  mishap = last_resort_for(@question)
  cast = try find_cast(@mythology, @question, @line, @named, mishap, edit rng)
  event = try event_of(@mythology, @question, @least, cast, mishap)
  room = try window_for(@mythology, @question, event, @turn)
  (window, _) = instruments.narrowed(room, event, @mythology, @line)
  Plan { mishap, cast, event, window }
}

// Whether the event gives a part that the line says was won, or takes one that it says was lost.
fn stands_in(event: Event, line: [Question]) -> Bool {
  line.any(said => {
    said.prize() is some(prize) and (event.gained == said.feature() or event.lost == prize)
  })
}

fn event_of(
  mythology: Mythology,
  question: Question,
  least: Event,
  cast: Cast,
  mishap: Mishap,
) -> Event? {
  spec phrase = question.phrase
  claim if mishap.is_passive and mishap.cause != :winning { result == least }
  claim if mishap.is_passive and mishap.cause == :winning {
    result is some(made)
      and made.used == needs.of(phrase, cast.hero) + question.needs_of(cast.culprit)
  }

  claim if result is some(made) {
    if mishap.cause == :winning {
      made.gained == phrase.of(cast.culprit)
        and made.lost == phrase.of(cast.hero)
        and (every need in question.needs_of(cast.hero) { made.used.has(need) })
        and (every need in question.needs_of(cast.culprit) { made.used.has(need) })
    } else {
      made.gained == least.gained
        and made.lost == least.lost
        and every need in least.used { made.used.has(need) }
    }
  }

  var event = if mishap.cause == :winning {
    question.contest(winner: cast.culprit, loser: cast.hero)
  } else {
    copy least
  }

  if not mishap.is_passive {
    done = try memories.features_used(
      mythology,
      [cast.hero, cast.culprit],
      question.phrase,
      mishap.script(),
    )
    for feature in done { event.used.push_unique(feature) }
  }

  event
}

// The terms that the claims use.

// Whether the plan's tale would answer the question, and fit anywhere in its window.
spec fn Brief.is_met_by(self, plan: Plan) -> Bool {
  Plan { mishap, cast, event, window } = plan
  (question, phrase) = (@question, @question.phrase)
  window.first <= window.last
    and (every at in window.first..=window.last { @mythology.has_room(event, at) })
    and (@turn is not some(turn) or (turn.first <= window.first and window.last <= turn.last))
    and (every need in @least.used { event.used.has(need) })
    and question.is_suited_by(mishap)
    and if mishap.cause == :winning {
      (event.gained, event.lost) == (some(phrase.of(cast.culprit)), some(phrase.of(cast.hero)))
        and cast.hero != cast.culprit
        and question.animal == (if question.is_missing { cast.hero } else { cast.culprit })
        and question.robs_nobody(event, @mythology, @line)
        and if question.prize() is some(prize) {
          event.lost == prize
        } else {
          not stands_in(event, @line)
        }
    } else {
      (event.gained, event.lost) == (@least.gained, @least.lost) and cast.hero == question.animal
    }
}

// Whether the mishap is of the right kind. Only a plain part or a knack is won.
spec fn Question.is_suited_by(self, mishap: Mishap) -> Bool {
  if mishap.cause == :winning {
    @phrase.look == "" and @phrase.way() is none
  } else {
    (mishap.cause is :losing | :giving_up) == @is_missing and @prize() is none
  }
}
