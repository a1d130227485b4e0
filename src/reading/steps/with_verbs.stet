// Finds the verb that a "with" belongs to, as in "plays with balls". After a noun, as in "a monster
// with horns", there's none.
import /src/features/ways
import /src/words/english { is_plural, singular }
import /src/words/grammar {
  content_of, determiners, first_link, is_about_asking, is_article, is_becoming, is_do, is_doing,
  is_its, is_little_word, is_pronoun, is_verb_form, is_verb_link, link_of, longest_subject,
  prepositions,
}
import /src/words/nouns { is_only_a_part }
import /src/words/signals
import /src/words/vocabulary { is_among, is_common_animal, is_known_look, is_known_part }
import ./favourite_things
import ./verbs

// The reader will only take the verb for one if it's marked, and `unmarked_at` is where it is.
pub data Doing { verb: Text, unmarked_at: Size? = none }

// A clause's latest verb. It's `awaited` after the "can" that opens a question, and `linking` if
// it's "has" or "is".
type Latest = unsaid | awaited | linking | deed(Text)

// What has come before a piece, which is the words between two links.
pub type Context { opener: Text = "", latest: Latest = :unsaid }

pub fn Context.new() -> Context { Context {} }

// Returns the context of the piece that follows this one and its `closer`.
pub fn Context.after(self, piece: [Text], closer: Text) -> Context {
  latest: Latest = match link_of(closer) {
    none => :unsaid  // "why" or "how"
    some(:has | :being | :having) => :linking
    some(:can) => {
      has_subject = @latest != :unsaid or link_of(@opener) == :which or piece.any(may_name_the_doer)
      if has_subject { :deed(closer) } else { :awaited }
    }
    some(:also | :which) => if @verb_in(piece) is some(at) {
      :deed(piece[at])
    } else if @is_asked(piece) and @guess_after_subject(piece) is some(at) {
      :deed(piece[at])
    } else {
      @latest
    }
  }

  Context { opener: closer, latest }
}

pub fn Doing.context(self) -> Context { Context { opener: "with", latest: :deed(@verb) } }

// "It" may, and "its" can't.
fn may_name_the_doer(word: Text) -> Bool {
  is_pronoun(word) or not (is_little_word(word) or is_about_asking(word))
}

// Whatever is said before one of these, its "with" is never an owner's.
pub fn takes_things(verb: Text) -> Bool {
  is_playing(verb)
    or is_among(signals.unmarked(verb), "fight fights fighting fought build builds building built")
}

pub fn is_playing(verb: Text) -> Bool {
  is_among(signals.unmarked(verb), "play plays playing played")
}

// `thing` is all that follows the "with" after the piece.
pub fn Context.doing_in(self, piece: [Text], thing: [Text]) -> Doing? {
  if describes(piece) { return none }
  if @verb_in(piece) is some(at) {
    return Doing { verb: piece[at], unmarked_at: if @needs_mark(piece, at) { at } else { none } }
  }

  opener = link_of(@opener)
  at = piece.find_where(word => not is_little_word(word)) else {
    // As in "plays in the mud and with balls", and not in "can fly, with a zorble on its back".
    :deed(verb) = @latest else return none
    goes_on = opener == :also and (@opener != "," or takes_things(verb))
    return if goes_on { Doing { verb } } else { none }
  }

  if opener is some(:has | :being | :having) { return none }
  (lead, verb) = (piece[..at], piece[at])
  if lead.any(is_pronoun) {
    is_sure = @is_asked(piece)
      or if lead.has("they") { not verb.ends_with("ed") } else { is_plural(verb) }
    return Doing { verb, unmarked_at: if is_sure and @is_first() { at } else { none } }
  }

  if opener == :can and @latest != :awaited { return Doing { verb } }
  if is_within_a_subject(thing) { return none }
  if opener == :which {
    return if is_plural(verb) { Doing { verb } } else { none }
  }

  if @latest is :deed(earlier) and not is_only_a_part(piece) { return Doing { verb: earlier } }

  // "The tiger cubs with stripes" has no verb.
  may_describe = not is_its(thing.first() else "") and thing[..first_link(thing)].any(is_known_part)
  if not (@is_asked(piece) or (@is_first() and not may_describe)) { return none }
  guess = try @guess_after_subject(piece)
  Doing { verb: piece[guess], unmarked_at: guess }
}

// As "looks like a fish" and "end up" do, before the animal's own parts.
fn describes(piece: [Text]) -> Bool {
  piece is [.., "come" | "comes" | "begin" | "start"] | [.., "end" | "ends" | "wind", "up"]
    or piece.find("like") is some(at) and piece.get(at - 1) is some("look" | "looks")
}

fn Context.is_first(self) -> Bool { @latest is :unsaid | :awaited }

fn Context.is_asked(self, piece: [Text]) -> Bool {
  @latest == :awaited or is_do(piece.first() else "")
}

// Finds a verb that the teller knows.
fn Context.verb_in(self, piece: [Text]) -> Size? {
  claim if result is some(at) { at < piece.size }

  for at in 0..min(piece.size, longest_subject) {
    if @is_verb_at(piece, at) { return at }
  }

  none
}

fn Context.is_verb_at(self, piece: [Text], at: Size) -> Bool {
  require at < piece.size

  (before, word, is_last) = (piece[..at], piece[at], at + 1 == piece.size)
  if signals.is_marked(word) { return true }
  if ends_within_a_noun(before) { return is_last and takes_things(word) }  // "has a fight"
  if takes_things(word) { return true }
  opener = link_of(@opener)
  if is_doing(word) {
    // "Are swimming monsters" has none.
    is_a_name = piece[0] is "a" | "an" or piece.last_items(1).any(favourite_things.is_an_animal)
    is_being = opener == :being or (is_becoming(@opener) and piece[0] == "so")
    return is_last or (is_being and not is_a_name)
  }

  if not verbs.begins_with_a_verb(piece[at..]) { return false }
  if before.last() == "to" { return true }
  if opener is some(:has | :being | :having) { return false }

  // Neither "flies" nor "the fruit fly" has a verb.
  if not before.any(may_name_the_doer) { return opener == :which or not @is_first() }
  word != "fly"
    or @is_asked(piece)
    or not (before is [.., article, name] and is_article(article) and not is_plural(name))
}

fn ends_within_a_noun(words: [Text]) -> Bool {
  last = words.last() else return false
  is_among(last, determiners)
    or last.ends_with("'s")
    or vocabulary.count_in(last) is not none
    or vocabulary.is_known_adjective(last)
}

// A mark shows where a subject ends, so "and happily plays" mustn't have one. A way of life gets
// its own later.
fn Context.needs_mark(self, piece: [Text], at: Size) -> Bool {
  require at < piece.size

  (before, verb) = (piece[..at], piece[at])
  name = content_of(before)
  is_verb_form(verb)
    and not signals.is_marked(verb)
    and before.last() != "to"
    and not ends_within_a_noun(before)
    and ways.read_from([singular(verb)] + piece[at + 1..]) is none
    and (name.is_empty() or before.any(is_article) or name.any(word => is_plural(word)))
}

// As the words after the "with" of "the sea slugs with frills are pink" are.
fn is_within_a_subject(thing: [Text]) -> Bool {
  for at in 1..min(thing.size, longest_subject) {
    (before, word) = (thing[at - 1], thing[at])
    is_verb = is_verb_link(word) or (is_verb_form(word) and at == 1)
    is_joined = link_of(before) is not none
    if link_of(word) == :which or is_pronoun(word) or (is_joined and (is_verb or word == "the")) {
      return false
    }

    if is_verb and not ends_within_a_noun([before]) { return true }
  }

  false
}

// Finds the verb that isn't known in "wugs paint", "the wug paints" or "does the wug paint".
fn Context.guess_after_subject(self, piece: [Text]) -> Size? {
  claim if result is some(at) { at < piece.size }

  words = content_of(piece.first_items(longest_subject))
  at = try if @is_asked(piece) { plain_verb_in(words) } else { stated_verb_in(words, piece) }
  verb = try words.get(at)
  is_no_name = words[..at].any(
    word => is_about_asking(word)
      or is_among(word, prepositions)
      or word.ends_with("'s")
      or (is_verb_form(word) and singular(word) != "fly")
  )
  if is_no_name or is_known_part(verb) or is_common_animal(verb) or is_known_look(verb) {
    return none
  }

  piece.find(verb)
}

// A name of several words has to end in a plural, or in an animal that the teller knows.
fn plain_verb_in(words: [Text]) -> Int? {
  end = words.first_items((words.size - 1).clamp(0, 3))
    .find_where(word => is_plural(word) or is_common_animal(word))
  at = (end else 0) + 1
  is_sure = end is not none or words.get(2) is not some(object) or is_plural(object)
  if is_sure and not is_plural(try words.get(at)) { at } else { none }
}

fn stated_verb_in(words: [Text], piece: [Text]) -> Int? {
  at = try words.first_items(3).find_where(word => is_plural(word))
  if at == 0 or is_common_animal(words[at]) {
    return if is_plural(try words.get(at + 1)) { none } else { at + 1 }
  }

  name = words[at - 1]
  is_name = is_article(try piece.first())
    and not (is_known_look(name) or vocabulary.count_in(name) is not none or name == "baby")
  if is_name { at } else { none }
}
