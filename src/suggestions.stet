// Words the questions that would bring a feature's tales.
import ./features/phrases { Phrase }
import ./names/feature_names
import ./reading/reading
import ./telling/teller { Question }
import ./words/english { the }

// Asks why the animal has the feature, and for a whole part or a knack, why it hasn't.
pub fn questions_about(animal: Text, phrase: Phrase) -> List<Text> {
  why = in_words(Question { animal, phrase }) else return []
  if phrase.look != "" { return [why] }
  why_not = in_words(Question { animal, phrase, is_missing: true }) else return [why]
  [why, why_not]
}

// The plainest wording can be misread, as "Why can the Fruit Fly swim?" is, so each is read back.
fn in_words(question: Question) -> Text? {
  for who in [the(question.animal), question.animal] {
    ways = if question.is_missing {
      ways_to_ask_why_not(who, question.phrase)
    } else {
      ways_to_ask_why(who, question.phrase)
    }

    if ways.first_where(line => asks_only(line, question)) is some(line) { return line }
  }

  none
}

// Nobody is "it" here, so the line means the same whatever was typed before it.
fn asks_only(line: Str, question: Question) -> Bool {
  reading.reading_of(line).questions[..] is [heard]
    and heard.is_missing == question.is_missing
    and feature_names.mean_the_same(heard.feature(), question.feature())
}

fn ways_to_ask_why(who: Str, phrase: Phrase) -> List<Text> {
  as_stated = "How come {who} {phrase.as_predicate()}?"
  if phrase.way() is some(way) { return ["Why does {who} {way.as_verb()}?", as_stated] }
  if phrase.form == :knack {
    return ["Why can {who} {phrase.noun}?", as_stated, "How did {who} learn to {phrase.noun}?"]
  }

  if phrase.form == :whole and phrase.look != "" {
    return ["Why is {who} {phrase.adjective}?", as_stated]
  }

  as_owned = if phrase.look == "" {
    "Why isn't {who}'s {phrase.noun} missing?"  // To "have a sting" is to be able to sting.
  } else {
    "Why is {who}'s {phrase.noun} so {phrase.adjective}?"
  }

  ["Why does {who} have {phrase.indefinite()}?", as_stated, as_owned]
}

fn ways_to_ask_why_not(who: Str, phrase: Phrase) -> List<Text> {
  as_stated = "How come {who} {phrase.as_denial()}?"
  if phrase.way() is some(way) {
    return ["Why doesn't {who} {way.as_verb()}?", "Why did {who} stop {way.as_doing()}?"]
  }

  if phrase.form == :knack { return ["Why can't {who} {phrase.noun}?", as_stated] }
  ["Why does {who} have no {phrase.noun}?", as_stated, "Why is {who}'s {phrase.noun} missing?"]
}
