// Puts what the reader made of a line into words, for tests to compare. In both forms, a "?"
// follows what was only asked after.
import ./reading/reading
import ./telling/teller { Question }

// The short form is "wug long tail; wug not legs; cow < pig wings", in which the Cow won the wings
// from the Pig. `it` is the animal that was last talked about.
pub fn heard(line: Str, it: Text = "yak", in_the_book: [Text] = []) -> Text {
  found = reading.reading_of(line, [it], in_the_book: in_the_book)
  asked_after = found.yes_or_no.map(asked => "{in_short(asked)}?")
  (found.questions.map(asked => in_short(asked)) + asked_after).join("; ")
}

fn in_short(asked: Question) -> Text {
  how: Text = if asked.loser is some(loser) {
    "< {loser} "
  } else if asked.is_missing {
    "not "
  } else {
    ""
  }

  "{asked.animal} {how}{asked.phrase.words()}"
}

// The full form is "wug has a long tail; wug had no legs; wug can fly", which also tells a part
// from a look or a knack. Unless `it` is given, no animal has been talked about.
pub fn heard_in_full(line: Str, it: Text? = none) -> Text {
  found = reading.reading_of(line, if it is some(animal) { [animal] } else { [] })
  asked_after = found.yes_or_no.map(asked => "{in_full(asked)}?")
  (found.questions.map(asked => in_full(asked)) + asked_after).join("; ")
}

pub fn in_full(asked: Question) -> Text {
  said = if asked.is_missing { asked.phrase.as_lack() } else { asked.phrase.as_predicate() }
  "{asked.animal} {said}"
}
