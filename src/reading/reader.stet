// Finds each feature in a clause, and whose it is, once the steps in reading.stet have reworded it.
import /src/features/phrases { Phrase }
import /src/features/ways { Way }
import /src/names/animal_names
import /src/telling/teller { Question }
import /src/words/english
import /src/words/grammar {
  Link, content_of, determiners, fillers, intensifiers, is_about_asking, is_article, is_doing,
  is_its, is_verb_form, is_verb_link, link_of, negatives, prepositions, pronouns,
}
import /src/words/nouns {
  animal_named, find_owner, is_muddle, is_only_a_part, names_two_things, without_keepers,
}
import /src/words/signals { ContestVerb, Rival }
import /src/words/vocabulary { is_adjective, is_among, is_known_adjective, is_known_part }
import ./clauses { Clause }
import ./lists
import ./steps/inversions

part reader/pieces, reader/subjects, reader/features, reader/questions

// The fields are grouped by how long they last.
pub type Reader {
  pub readonly subject: Subject,
  pub readonly found: Found = Found {},
  clause: ClauseNotes = ClauseNotes {},
  statement: StatementNotes = StatementNotes {},
  // Adjectives that are waiting for their noun, as "black" is in "black and white stripes".
  adjectives: List<Text> = [],
  // Who the part that's being noted was won from, or lost to.
  rival: Rival? = none,
}

// Who is being talked about, which carries on from one line to the next.
pub data Subject {
  // "They" are all of these, and "it" is the last.
  animals: List<Text>,
  // What "they" are instead, after one animal's ears or spots.
  parts: Phrase?,
  // It was "giraffes" or "they", and not "the giraffe". This only lasts for the line.
  is_plural: Bool = false,
}

// What the line has had so far. A Reading says what each of these is.
pub data Found {
  questions: List<Question> = [],
  yes_or_no: List<Question> = [],
  doubts: List<Question> = [],
  whereabouts: List<Text> = [],
  introduced: Text? = none,
}

// These begin again with each statement or introduction.
data ClauseNotes {
  // The clause wants a yes or a no.
  only_asks: Bool = false,
  // It has a word such as "does", which shows that "the sheep" is only one.
  sounds_singular: Bool = false,
  // It was typed with a "can".
  says_able: Bool = false,
  // What it has had so far. Only a name such as "the wug" or "wugs" counts, and not "here".
  has_feature: Bool = false,
  has_name: Bool = false,
  // It has said what somebody is called, or that an animal is the child's own.
  is_naming: Bool = false,
  // Words of the question have run into the subject, so it has been misread.
  is_muddled: Bool = false,
}

// What carries on from one piece of a statement to the next.
data StatementNotes {
  // The latest verb, which carries on past each "and". It's none until the subject has been read.
  verb: Link? = none,
  // What "is long" would be about, which is the whole animal unless a part has just been named.
  topic: Phrase = phrases.body,
  last_part: Phrase? = none,
  is_negated: Bool = false,
  // A part is being gone into, as in "a tail with no fur".
  is_within_part: Bool = false,
  // What follows an "and" may be more of what a part does, as in "wings that flap and flutter".
  is_in_aside: Bool = false,
  // What follows an "and" may be more of the same, as in "builds nests and dams".
  is_listing_objects: Bool = false,
  // The latest knack had more than its verb, as "fetch sticks" has.
  follows_an_object: Bool = false,
  deed: Deed? = none,
}

// Where the knack that was just read is among the questions, and whether a "with" has gone on to
// its parts.
data Deed { start: Size, end: Size, has_with: Bool = false }

pub fn Reader.new(animals: [Text], take parts: Phrase?) -> Reader {
  Reader { subject: Subject { animals, parts } }
}

// How many things the line has asked so far.
pub fn Reader.asked(self) -> Int {
  @found.questions.size + @found.yes_or_no.size + @found.doubts.size + @found.whereabouts.size
}

pub fn Reader.skip_lead_up(edit self, words: [Text]) {
  if clauses.may_name_an_animal(words) { @subject.animals.clear() }
}

// Whether the clause asks what "they" are like, when that could be an animal or its parts. If so,
// the doubt is noted, and there's no more to read. Any other question's "they" are animals.
pub fn Reader.doubts_who_they_are(edit self, clause: Clause, words: [Text]) -> Bool {
  @clause.is_muddled = false
  if clause.kind is not :question | :yes_or_no { return false }
  rest = after_they(words) else return false
  if @subject.parts is some(phrase)
      and @subject.animals.last() is some(animal)
      and asks_for_a_look(words, rest) {
    @found.doubts.push(Question { animal, phrase })
    return true
  }

  @subject.parts = none
  false
}

// Reads a clause that only has names.
pub fn Reader.read_introduction(edit self, clause: Clause) {
  asked_before = @found.questions.size
  @begin(clause)
  @read_names(clause.words)
  @finish(clause, asked_before)
}

// The `words` are the clause's, as a statement.
pub fn Reader.read_statement(edit self, clause: Clause, words: [Text]) {
  asked_before = @found.questions.size
  @begin(clause)
  comparison = lists.start_of_comparison(words)
  @read_pieces(words[..comparison else words.size])
  @describe(phrases.body)
  if comparison is not none { @subject.animals.clear() }
  @finish(clause, asked_before)
}

fn Reader.begin(edit self, clause: Clause) {
  @clause = ClauseNotes {
    only_asks: clause.only_asks,
    sounds_singular: clause.words.any(word => is_among(word, "does has is was its")),
    says_able: clause.words.any(word => link_of(word) == :can),
  }
}

// The clause's own questions are those past the number that were `asked_before`.
fn Reader.finish(edit self, clause: Clause, asked_before: Size) {
  require asked_before <= @found.questions.size

  if @clause.is_muddled { @found.questions.truncate(asked_before) }
  if clause.only_asks {
    @found.yes_or_no.append(@found.questions.split_off(asked_before))
  }

  // "The wug is a bird" has no feature, but it does say who is being talked about.
  is_understood = @clause.has_feature
    or @clause.is_naming
    or (@clause.has_name and clause.kind is not :question | :yes_or_no)
  if @clause.is_muddled or not is_understood {
    @subject.animals.clear()
  } else if @clause.is_naming or clause.kind is :introduction | :name {
    @found.introduced = @subject.animals.last()
  }
}

// Reads what follows the "where" of "where do moles and whales live".
pub fn Reader.read_where(edit self, words: [Text]) {
  @clause.is_muddled = false
  @subject.parts = none
  @read_subject(inversions.dweller_in(words) else return @subject.animals.clear())
  if @clause.is_muddled or @statement.topic != phrases.body { @subject.animals.clear() }
  @adjectives.clear()
  @found.whereabouts.extend(@subject.animals)
}

// If a question's subject is "they", returns the words that follow it.
fn after_they(question: [Text]) -> [Text]? {
  at = try question.find_where(word => {
    not (word == "not" or is_among(word, fillers) or is_verb_link(word))
  })

  if question[at] == "they" { question[at + 1..] } else { none }
}

// As "are they so fast" and "did they become so big" do. `rest` is what follows the "they".
fn asks_for_a_look(question: [Text], rest: [Text]) -> Bool {
  if rest.first_items(3).any(word => signals.is_marked(word)) { return false }  // "afraid of cats"
  if question.first() is some(first) and link_of(first) == :being { return true }
  verb = rest.first_where(word => not is_among(word, fillers) and word is not "not" | "all")
    else return false
  link_of(verb) == :being
}

// Reads what follows the "about" of "tell me about the cow".
pub fn Reader.read_about(edit self, words: [Text]) {
  if @clause.is_muddled { return }
  animal = animal_named(words) else return
  @subject.animals = [animal]
  @subject.parts = none
  @found.introduced = animal
}
