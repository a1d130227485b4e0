// Finds each feature in a clause, and whose it is, once the steps in reading.stet have reworded it.
import /src/features/phrases { Phrase }
import /src/features/ways { Way }
import /src/names/aliases { Names }
import /src/names/capitals { Typed }
import /src/telling/teller { Question }
import /src/words/english
import /src/words/grammar {
  Link, conjunctions, content_of, determiners, fillers, intensifiers, is_about_asking, is_article,
  is_doing, is_its, is_verb_form, is_verb_link, link_of, negatives, prepositions, pronouns,
}
import /src/words/nouns {
  animal_named, find_owner, is_muddle, is_only_a_part, names_two_things, without_keepers,
}
import /src/words/signals { ContestVerb, Rival }
import /src/words/vocabulary { is_adjective, is_among, is_known_adjective, is_known_part }
import ./clauses { Clause }
import ./lists
import ./sentences
import ./steps/becomings
import ./steps/contests
import ./steps/favourite_animals
import ./steps/favourite_things
import ./steps/inversions
import ./steps/modifiers
import ./steps/namings
import ./steps/thing_lists
import ./steps/verbs
import ./steps/wishes
import ./steps/with_phrases

const vague_counts =
  "lots lot loads many much pair couple several few dozens hundreds thousands millions"

const verbs_with_objects =
  "bite build bury carry chase chew eat fear give hate hunt lay lick like love make"

// After "can", the next word in a list is likelier to be a verb, as in "can drink milk and yodel".
const verbs_with_objects_unless_able = "drink fight play"

const asides = "called named made"

// The fields are grouped by how long they last.
pub type Reader {
  pub readonly subject: Subject,
  pub readonly found: Found = Found {},
  clause: ClauseNotes = ClauseNotes {},
  statement: StatementNotes = StatementNotes {},
  // Adjectives that are waiting for their noun, as "black" is in "black and white stripes".
  adjectives: List<Text> = [],
  // Who the part that's being noted was won from, or lost to.
  rival: Rival? = none,
}

// Who is being talked about, which carries on from one line to the next.
pub data Subject {
  // "They" are all of these, and "it" is the last.
  animals: List<Text>,
  // What "they" are instead, after one animal's ears or spots.
  parts: Phrase?,
  // It was "giraffes" or "they", and not "the giraffe". This only lasts for the line.
  is_plural: Bool = false,
}

// What the line has had so far. A Reading says what each of these is.
pub data Found {
  questions: List<Question> = [],
  yes_or_no: List<Question> = [],
  doubts: List<Question> = [],
  whereabouts: List<Text> = [],
  introduced: Text? = none,
}

// These begin again with each statement or introduction.
data ClauseNotes {
  // The clause wants a yes or a no.
  only_asks: Bool = false,
  // It has a word such as "does", which shows that "the sheep" is only one.
  sounds_singular: Bool = false,
  // It was typed with a "can".
  says_able: Bool = false,
  // What it has had so far. Only a name such as "the wug" or "wugs" counts, and not "here".
  has_feature: Bool = false,
  has_name: Bool = false,
  // It has said what somebody is called, or that an animal is the child's own.
  is_naming: Bool = false,
  // Words of the question have run into the subject, so it has been misread.
  is_muddled: Bool = false,
}

// What carries on from one piece of a statement to the next.
data StatementNotes {
  // The latest verb, which carries on past each "and". It's none until the subject has been read.
  verb: Link? = none,
  // What "is long" would be about, which is the whole animal unless a part has just been named.
  topic: Phrase = phrases.body,
  last_part: Phrase? = none,
  is_negated: Bool = false,
  // A part is being gone into, as in "a tail with no fur".
  is_within_part: Bool = false,
  // What follows an "and" may be more of what a part does, as in "wings that flap and flutter".
  is_in_aside: Bool = false,
  // What follows an "and" may be more of the same, as in "builds nests and dams".
  is_listing_objects: Bool = false,
  // The latest knack had more than its verb, as "fetch sticks" has.
  follows_an_object: Bool = false,
  deed: Deed? = none,
}

// Where the knack that was just read is among the questions, and whether a "with" has gone on to
// its parts.
data Deed { start: Size, end: Size, has_with: Bool = false }

pub fn Reader.new(animals: [Text], take parts: Phrase?) -> Reader {
  Reader { subject: Subject { animals, parts } }
}

// How many things the line has asked so far.
pub fn Reader.asked(self) -> Int {
  @found.questions.size + @found.yes_or_no.size + @found.doubts.size + @found.whereabouts.size
}

pub fn Reader.skip_lead_up(edit self, words: [Text]) {
  if clauses.may_name_an_animal(words) { @subject.animals.clear() }
}

// Whether the clause asks what "they" are like, when that could be an animal or its parts. If so,
// the doubt is noted, and there's no more to read. Any other question's "they" are animals.
pub fn Reader.doubts_who_they_are(edit self, clause: Clause, words: [Text]) -> Bool {
  @clause.is_muddled = false
  if clause.kind is not :question | :yes_or_no { return false }
  rest = after_they(words) else return false
  if @subject.parts is some(phrase)
      and @subject.animals.last() is some(animal)
      and asks_for_a_look(words, rest) {
    @found.doubts.push(Question { animal, phrase })
    return true
  }

  @subject.parts = none
  false
}

// Reads a clause that only has names.
pub fn Reader.read_introduction(edit self, clause: Clause) {
  asked_before = @found.questions.size
  @begin(clause)
  @read_names(clause.words)
  @finish(clause, asked_before)
}

// The `words` are the clause's, as a statement.
pub fn Reader.read_statement(edit self, clause: Clause, words: [Text]) {
  asked_before = @found.questions.size
  @begin(clause)
  comparison = lists.start_of_comparison(words)
  @read_pieces(words[..comparison else words.size])
  @describe(phrases.body)
  if comparison is not none { @subject.animals.clear() }
  @finish(clause, asked_before)
}

fn Reader.begin(edit self, clause: Clause) {
  @clause = ClauseNotes {
    only_asks: clause.only_asks,
    sounds_singular: clause.words.any(word => is_among(word, "does has is was its")),
    says_able: clause.words.any(word => link_of(word) == :can),
  }
}

// The clause's own questions are those past the number that were `asked_before`.
fn Reader.finish(edit self, clause: Clause, asked_before: Size) {
  if @clause.is_muddled { @found.questions.truncate(asked_before) }
  if clause.only_asks {
    @found.yes_or_no.append(@found.questions.split_off(asked_before))
  }

  // "The wug is a bird" has no feature, but it does say who is being talked about.
  is_understood = @clause.has_feature
    or @clause.is_naming
    or (@clause.has_name and clause.kind is not :question | :yes_or_no)
  if @clause.is_muddled or not is_understood {
    @subject.animals.clear()
  } else if @clause.is_naming or clause.kind is :introduction | :name {
    @found.introduced = @subject.animals.last()
  }
}

// Reads what follows the "where" of "where do moles and whales live".
pub fn Reader.read_where(edit self, words: [Text]) {
  @clause.is_muddled = false
  @subject.parts = none
  @read_subject(inversions.dweller_in(words) else return @subject.animals.clear())
  if @clause.is_muddled or @statement.topic != phrases.body { @subject.animals.clear() }
  @adjectives.clear()
  @found.whereabouts.extend(@subject.animals)
}

// If a question's subject is "they", returns the words that follow it.
fn after_they(question: [Text]) -> [Text]? {
  at = try question.find_where(word => {
    not (word == "not" or is_among(word, fillers) or is_verb_link(word))
  })

  if question[at] == "they" { question[at + 1..] } else { none }
}

// As "are they so fast" and "did they become so big" do. `rest` is what follows the "they".
fn asks_for_a_look(question: [Text], rest: [Text]) -> Bool {
  if rest.first_items(3).any(word => signals.is_marked(word)) { return false }  // "afraid of cats"
  if question.first() is some(first) and link_of(first) == :being { return true }
  verb = rest.first_where(word => not is_among(word, fillers) and word is not "not" | "all")
    else return false
  link_of(verb) == :being
}

// Reads what follows the "about" of "tell me about the cow".
pub fn Reader.read_about(edit self, words: [Text]) {
  if @clause.is_muddled { return }
  animal = animal_named(words) else return
  @subject.animals = [animal]
  @subject.parts = none
  @found.introduced = animal
}

fn Reader.read_pieces(edit self, words: [Text]) {
  @statement = StatementNotes {}
  var start = 0, subject_start = 0, denies_verb = false

  // The subject ended at "with" or "that", as in "the cow with spots has horns".
  var awaits_verb = false
  for at, word in words {
    if is_among(word, negatives) {
      @statement.is_negated = true
      denies_verb = word == "not" and (at == 0 or link_of(words[at - 1]) != :also)
    }

    link = link_of(word) else continue
    if words[..at] is [.., "use" | "uses", "to"] { continue }  // "a horn it uses to get food"
    piece = words[start..at]
    opener = words.get(start - 1)
    follows_and = opener is some(joint) and link_of(joint) == :also
    if @statement.verb is not none { subject_start = start }
    start = at + 1
    if @statement.verb is not none and follows_and and link == :also and lists.begins_list(piece) {
      @describe(phrases.body)
      @statement.verb = none
    }

    // Words between two verbs are the second one's subject, unless it's the one that was awaited.
    is_before_verb = is_verb_link(word)
      and content_of(piece).first() is some(first)
      and not signals.is_marked(first)
    is_set_apart = follows_and or opener is some(":" | "that" | "which" | "who")
    is_awaited = awaits_verb and (not is_set_apart or (follows_and and is_only_a_part(piece)))
    if @statement.verb is none or (is_before_verb and not is_awaited) {
      if link == :also { continue }
      if @statement.verb is not none and not is_set_apart { @clause.is_muddled = true }
      @read_subject(words[subject_start..at], verb: word)
      @describe(@statement.topic)
      awaits_verb = link is :having | :which
    } else {
      if is_before_verb {
        awaits_verb = false
        if names_two_things(piece) { @clause.is_muddled = true }
      }

      @read_piece(piece, opener)

      // With nothing said yet, a denial reaches over the "got" of "has not got".
      if not content_of(piece).is_empty() { @end_piece(link, words[at..], denies_verb) }
    }

    // In "wings that flap and is pink", it can't be the wings that are pink.
    if @statement.is_in_aside and word is "is" | "was" and @statement.topic.form == :many {
      @statement.topic = phrases.body
    }

    @follow(link)
  }

  if @statement.verb is none {
    @read_label(words)
  } else {
    @read_piece(words[start..], opener: words[start - 1])
  }
}

// Reads what lies between two links, apart from any aside. `opener` is the first of them.
fn Reader.read_piece(edit self, spoken: [Text], opener: Text?) {
  follows_and = opener is some(joint) and link_of(joint) == :also
  if spoken is ["named"] {
    @clause.is_naming = true
    return
  }

  // As in "it has wings, Mummy, and a tail".
  if follows_and and @statement.verb != :can and spoken is [word] and is_about_asking(word) {
    return
  }

  if @statement.is_in_aside {
    if not @ends_aside(spoken) { return @skip_aside() }
    @statement.is_in_aside = false
    @statement.topic = phrases.body
    @statement.verb = :has
  }

  aside = @start_of_aside(spoken, opener)

  // "A wug that likes to paint and draw" goes on as "can paint" does.
  is_plain_verb =
    spoken.first() is some(first) and signals.is_marked(first) and not english.is_plural(first)
  if is_plain_verb and aside is none and link_of(opener else "") == :which {
    @statement.verb = :can
  }

  @read_said(spoken[..aside else spoken.size], follows_and)
  if aside is not none { @skip_aside() }
}

// Returns where the words turn to what is done by a part or with it, as in "wings that flap" or "a
// horn it uses to dig", or to a verb that the teller doesn't know.
fn Reader.start_of_aside(self, piece: [Text], opener: Text?) -> Size? {
  content = content_of(piece)
  first = try content.first()
  if content[..] is ["use" | "uses" | "used", "to" | "for", ..] { return 0 }
  is_knack = is_verb_form(first)
  if opener is some(word) and link_of(word) == :which {
    return if @statement.is_within_part or not is_knack { 0 } else { none }
  }

  doer = try piece.find_where(word => is_among(word, "it he she they i you we"))
  if content_of(piece[doer + 1..]).is_empty() { return none }
  if not content_of(piece[..doer]).is_empty() {
    return if @statement.verb == :has { doer } else { none }
  }

  if is_knack or (@statement.verb == :can and not english.is_plural(first)) { none } else { 0 }
}

fn Reader.skip_aside(edit self) {
  @describe(phrases.body)
  @statement.is_in_aside = true
  @statement.is_negated = false
}

// Whether the words after an "and" plainly go back to the animal.
fn Reader.ends_aside(self, piece: [Text]) -> Bool {
  first = piece.first() else return false
  if is_verb_form(first) {
    return @statement.topic.form == :many and english.is_plural(first)
  }

  is_known_part(first)
    or is_adjective(first)
    or [determiners, pronouns, negatives, vague_counts, intensifiers].any(
      list => is_among(first, list)
    )
}

// Reads features, which may be another animal's, as in "the cow is round and the pig pink".
fn Reader.read_said(edit self, piece: [Text], follows_and: Bool) {
  is_about_looks = @statement.verb == :being or @statement.topic != phrases.body
  new_part = if is_about_looks { lists.end_of_new_part(piece) } else { none }
  if follows_and and (new_part else lists.end_of_new_animal(piece)) is some(end) {
    // It's only mentioned, as in "it chases cats and dogs".
    if content_of(piece[end..]).is_empty() { return @subject.animals.clear() }
    verb = @statement.verb
    @read_subject(piece[..end])
    @statement.verb = verb
    return @read_features(piece[end..])
  }

  if follows_and and piece is [pronoun] and is_among(pronoun, pronouns) { @read_pronoun(pronoun) }
  @read_features(piece)
}

// `rest` begins with the link that ends the piece.
fn Reader.end_piece(edit self, link: Link, rest: [Text], denies_verb: Bool) {
  if @statement.is_negated {
    if @denial_goes_on(rest, denies_verb) { return }
    @describe(phrases.body)
    @statement.is_negated = false
  }

  @statement.is_within_part = link is :having | :which
    and @statement.verb == :has
    and (@statement.last_part else phrases.body) != phrases.body
}

// A denial reaches to the end of a list, as in "no legs, arms or wings". It only reaches over "and"
// if it's the verb's, as in "doesn't have arms and legs".
fn Reader.denial_goes_on(self, rest: [Text], denies_verb: Bool) -> Bool {
  if rest.first() is some("or" | "nor") { return true }
  last_joint = rest.first_where(word => word != "," and link_of(word) is not none) else return false
  if not (last_joint is "or" | "nor" or (last_joint == "and" and denies_verb)) { return false }
  item = lists.next_item(rest) else return false
  if item.first() is some(first) and is_verb_form(first) {
    // "Penguins can't fly and eat fish" needn't deny the fish.
    return @statement.verb == :can
      and not english.is_plural(first)
      and (last_joint != "and" or not @subject.is_plural)
  }

  item.first() is not some("only" | "just")
}

fn Reader.follow(edit self, link: Link) {
  if link != :also {
    @statement.is_listing_objects = false
    @statement.follows_an_object = false
    @statement.is_in_aside = false
  }

  if edit @statement.deed is some(deed) and link == :having { deed.has_with = true }
  if @statement.deed?.has_with != true or link is not :having | :also { @statement.deed = none }

  match link {
    :also => {}
    :which => {
      @statement.topic = @statement.last_part else phrases.body
      @statement.verb = :being
    }
    :being => {
      @describe(phrases.body)
      @statement.verb = :being
    }
    :can => {
      @describe(phrases.body)
      @statement.verb = :can
    }
    :has | :having => {
      @describe(phrases.body)
      if @statement.verb is not none { @statement.topic = phrases.body }
      @statement.verb = :has
    }
  }
}

// Reads "the giraffe", "it", "the giraffe's neck", "its neck" or "zebras' and tigers' tails".
// `verb` is the link that follows.
fn Reader.read_subject(edit self, words: [Text], verb: Text = "") {
  @describe(phrases.body)
  @statement.topic = phrases.body
  @statement.last_part = none
  @statement.verb = none
  @statement.deed = none
  if is_muddle(words) or words.any(signals.is_joined) { @clause.is_muddled = true }
  joiner = words.find_last_where(word => link_of(word) == :also) else 0
  if clauses.may_name_an_animal(words[..joiner]) { @subject.animals.clear() }

  (others, last) = lists.items_in(words)

  // "The tail is long" goes on about the same animal, but "the big foot has fur" names another.
  is_its_own = others.is_empty()
    and last.first() == "the"
    and is_only_a_part(last)
    and (link_of(verb) == :being or last.size == 2)
  part = if is_its_own { copy last } else { @read_owner(last) }
  content = content_of(part)

  // In "a cat and a dog with spots", only the dog has them.
  is_alone = not @subject.is_plural and (verb == "with" or link_of(verb) == :which)
  if not others.is_empty() and not is_alone and not @subject.animals.is_empty() {
    var animals = List<Text>()
    for item in others + [last] {
      own = content_of(@read_owner(item))
      if not own.is_empty() and own != content { @clause.is_muddled = true }
      animals.extend(@subject.animals)
    }

    @subject.animals = animals
    @subject.is_plural = true
  }

  // "Its ears and tail" doesn't end in an animal.
  if joiner > 0 and @subject.animals.any(is_known_part) { @clause.is_muddled = true }
  if not content.is_empty() { @statement.topic = @split_noun(content, piece: part) }
}

// Reads who one item of a subject is about, and returns the words for its part, if it has any.
fn Reader.read_owner(edit self, item: [Text]) -> List<Text> {
  if item.find_where(word => word is "of" | "on") is some(at) and is_only_a_part(item[..at]) {
    _ = @read_holder(item[at + 1..])  // "the leopard", or "its back"
    return item[..at]
  }

  part = @read_holder(item)
  part[..part.find_where(word => is_among(word, prepositions)) else part.size]
}

// Reads "the wug", "the wug's back" or "its back", and returns what follows the animal.
fn Reader.read_holder(edit self, item: [Text]) -> List<Text> {
  words = without_keepers(item)
  if find_owner(words) is some(at) {
    @read_name(words[..at] + [words[at].trim_suffix("'s")])
    words[at + 1..]
  } else if words.first_where(word => not is_among(word, fillers)) is some(first)
      and is_among(first, pronouns) {
    @read_pronoun(first)
    words
  } else {
    @read_name(words)
    []
  }
}

fn Reader.read_pronoun(edit self, pronoun: Text) {
  if pronoun == "their" { @subject.parts = none }
  if pronoun == "they" and @subject.parts is some(parts) { @statement.topic = parts }
  @subject.is_plural = pronoun is "they" | "their"
  if not @subject.is_plural { @subject.animals = copy @subject.animals.last_items(1) }
}

fn Reader.read_name(edit self, words: [Text]) {
  @subject.parts = none
  @subject.animals = if animal_named(words) is some(animal) { [animal] } else { [] }
  @subject.is_plural = content_of(words).last() is some(noun)
    and (english.is_plural(noun)
      or (english.is_own_plural(noun)
        and not @clause.sounds_singular
        and words[0] is not "a" | "an"))
  @clause.has_name =
    not @subject.animals.is_empty() and (@subject.is_plural or words.any(is_article))
}

// Reads "a big flibber", or "a cat and a dog".
fn Reader.read_names(edit self, words: [Text]) {
  var animals = List<Text>()
  for name in words.split_where(word => link_of(word) == :also) {
    if name.is_empty() { continue }
    @read_label(name, needs_feature: false)
    @describe(phrases.body)
    animals.extend(@subject.animals)
  }

  @subject.animals = animals
}

// Reads a sentence with no verb, such as "the tiger's stripes" or "a tiny purple dragon".
fn Reader.read_label(edit self, words: [Text], needs_feature: Bool = true) {
  if words.any(word => link_of(word) is not none) { return }
  if needs_feature and words.first() is not some("a" | "an" | "the") { return }

  if find_owner(words) is not none {
    @read_subject(words)
    if @statement.topic != phrases.body { @note_part(@statement.topic) }
    return
  }

  content = content_of(words)
  if needs_feature and is_only_a_part(content) { return @note_part(@split_noun(content, words)) }
  name = content.find_where(word => not is_known_adjective(word)) else return
  if name == 0 and needs_feature { return }
  article: Text = if is_article(words[0]) { words[0] } else { "the" }
  @read_name([article] + content[name..])
  @adjectives.extend(content[..name])
}

// Reads one animal's features, such as "a very long neck" or "so round".
fn Reader.read_features(edit self, piece: [Text]) {
  var words = content_of(piece)
  if words.has(signals.wish) { return @read_wish() }
  if words.has(signals.denied) { return @skip_denial() }
  if words.first() == "to" { _ = words.remove(0) }
  if signals.is_joined(words.first() else "") { return }
  if words.first() is some(first) and (@statement.verb == :can or is_verb_form(first)) {
    if not is_verb_form(first) and @is_another_object(piece, first) { return }
    @statement.is_listing_objects = words.size > 1 and @has_objects(plain_verb(first))
    @describe(phrases.body)
    phrase = knack_in(piece[piece.find(first) else panic("it came from the piece")..])
    @statement.follows_an_object = words.size > 1 and phrase.way() is none
    if @statement.is_negated
        and not @clause.only_asks
        and plain_verb(first) == "like"
        and phrase.way() is some(way) {
      return @ask(phrases.knack(Way { ..way, kind: :hate }.as_knack()), is_missing: false)
    }

    start = @found.questions.size
    @note(phrase)
    @statement.deed = Deed { start, end: @found.questions.size }
    return
  }

  // Where an animal is, what it's like and what it's doing aren't features.
  if @statement.verb == :being
      and words.first() is some(first)
      and (is_doing(first) or (first != "as" and is_among(first, prepositions))) {
    return
  }

  words = content_of(one_side_of(piece))
  if words.first() is some(first) and is_among(first, prepositions) { _ = words.remove(0) }

  // "as big as"
  if words.find("as") is some(at) and words.get(at + 2) == "as" { _ = words.remove(at) }
  words.truncate(
    words.find_where(word => is_among(word, prepositions) or is_among(word, asides)) else words.size
  )

  // A verb that isn't read as a knack gives nothing, as in "has fun playing with balls".
  if words.is_empty() or words.any(signals.is_joined) { return }

  if signals.rival_in(piece) is some(rival) {
    is_same = words == [signals.same_part]
    @note_prize(
      if is_same { @part_last_named() else return } else { @split_noun(words, piece) },
      rival,
    )
  } else if @statement.verb == :being and not words.any(is_known_part) {
    @adjectives.append(looks_among(words, piece))
    @describe(@statement.topic)
  } else if words.all(is_adjective) {
    @adjectives.append(words)
    if @statement.topic != phrases.body { @describe(@statement.topic) }
  } else {
    @note_part(@split_noun(words, piece))
  }
}

// After any verb, "balls" and "a ball" are. `first` is the first word of the piece that counts.
fn Reader.is_another_object(self, piece: [Text], first: Text) -> Bool {
  @statement.is_listing_objects
    or (@statement.follows_an_object
      and (english.is_plural(first)
        or piece.first_items(1).any(word => is_among(word, determiners))))
}

fn Reader.has_objects(self, verb: Text) -> Bool {
  is_among(verb, verbs_with_objects)
    or (not @clause.says_able and is_among(verb, verbs_with_objects_unless_able))
}

// A wish is understood, so "it" is still the animal, unless the wish is a person's.
fn Reader.read_wish(edit self) {
  @describe(phrases.body)
  @clause.has_feature = true
  @statement.is_negated = false
  @subject.animals.retain(animal => not is_about_asking(animal))
}

// Unless the clause has a feature too, it isn't understood, and "it" is then nobody.
fn Reader.skip_denial(edit self) {
  @describe(phrases.body)
  @clause.has_name = false
  @statement.is_negated = false
}

// Leaves the lion out of "the head of a lion", the gold out of "horns of gold", and the coat out of
// "a coat of fur", but nothing out of "a kind of bird".
fn one_side_of(piece: [Text]) -> List<Text> {
  at = piece.find("of") else return piece
  noun = piece.get(at - 1) else return piece
  if is_among(noun, fillers) { return piece }
  after = piece[at + 1..]
  if after.first() is some(next) and is_article(next) { return piece[..at] }
  holds_a_part = after.any(is_known_part)
    and (english.singular(noun) is "coat" | "fleece" | "patch"
      or not (is_known_part(noun) or is_adjective(noun) or is_among(noun, asides)))
  if holds_a_part { return piece[..at - 1] + after }
  if is_known_part(noun) { piece[..at] } else { piece }
}

// In "is a small bird" or "are small birds", only "small" is a look.
fn looks_among(words: [Text], piece: [Text]) -> List<Text> {
  last = words.last() else return []
  lead = piece[..piece.find(words[0]) else 0]  // "such a"
  is_picked_out = lead.any(is_article) or words[0] == "half"
  is_noun = vocabulary.is_common_animal(last)
    or last is "animal" | "creature"
    or english.is_plural(last)
    or (is_picked_out and not is_adjective(last))
  words[..if is_noun { words.size - 1 } else { words.size }].filter(
    word => word != "half" and not vocabulary.is_common_animal(word)
  )
}

fn Reader.note_part(edit self, take part: Phrase) {
  if @adjectives.is_empty() { @note(part) }
  @describe(part)
  @statement.last_part = part
}

fn Reader.part_last_named(self) -> Phrase? {
  asked = @found.questions.last_where(said => said.phrase.form is not :whole | :knack)
    else return @subject.parts
  asked.phrase.bare()
}

// The plain part is won, and its looks are then the winner's.
fn Reader.note_prize(edit self, take part: Phrase, rival: Rival) {
  if rival.verb == :lost { @subject.parts = none }
  is_alone = @subject.animals.all(animal => aliases.are_one_animal(animal, rival.animal))
  if @clause.only_asks or @statement.is_negated or is_alone {
    return @note_uncontested(part, rival.verb)
  }

  @rival = rival
  if not @adjectives.is_empty() { @note(part) }
  @note_part(part)
  @rival = none
}

// Reads the words as if they named no other animal.
fn Reader.note_uncontested(edit self, take part: Phrase, verb: ContestVerb) {
  if verb == :got or @clause.only_asks { return @note_part(part) }
  if verb == :lost and not @statement.is_negated and @adjectives.is_empty() {
    @ask(part.bare(), is_missing: true)
  }

  @adjectives.clear()
}

fn plain_verb(word: Text) -> Text {
  if is_verb_form(word) { english.singular(signals.unmarked(word)) } else { word }
}

// Reads "flies", "run so fast" or "wag their tails".
fn knack_in(words: [Text]) -> Phrase {
  require not words.is_empty()

  (verb, rest) = (plain_verb(words[0]), words[1..])
  whole = [verb] + signals.opened(rest)
  if ways.read_from(whole) is some(way) { return phrases.knack(way.as_knack()) }
  end = rest.find_where(signals.is_joined) else rest.size
  if verb == "live" and end < rest.size { return phrases.knack(whole) }
  phrases.knack([verb] + as_told_after_a_verb(rest[..end]) + signals.opened(rest[end..]))
}

fn as_told_after_a_verb(words: [Text]) -> List<Text> {
  rest = words.filter(word => not is_among(word, "so very really too also well"))
  owner = rest.find_where(is_its) else return rest

  // Adjectives are left out, since "wag its long tail" would use a look that has no origin yet.
  noun = rest[owner + 1..].first_where(word => not is_adjective(word)) else return rest[..owner]
  one = english.singular(noun)
  has_one_each = rest[owner] == "their" and (vocabulary.is_one_each(one) or not is_known_part(noun))
  rest[..owner] + ["its", if has_one_each { one } else { noun }]
}

// Returns the part that the words end in, and sets the words before it aside as adjectives.
// `piece` is all that was said, with the little words left in.
fn Reader.split_noun(edit self, words: [Text], piece: [Text]) -> Phrase {
  require not words.is_empty()

  // As in "its nose wet".
  ends_in_a_look =
    words is [.., before, last] and is_known_part(before) and vocabulary.is_look(last)
  end = if ends_in_a_look {
    words.size - 1
  } else {
    (words.find_last_where(word => not is_adjective(word)) else words.size - 1) + 1
  }

  is_compound = end > 1 and vocabulary.part_named(words[end - 2]) is not none  // "tail feathers"
  start = if is_compound { end - 2 } else { end - 1 }
  @adjectives.append(words[..start] + words[end..])
  noun = words[start..end].join(" ")
  is_counted = @adjectives.any(word => vocabulary.count_in(word) is not none)
    or piece.any(word => is_among(word, vague_counts))
  is_one_each = vocabulary.is_one_each(english.singular(words[end - 1]))
  part = phrases.part(
    if @subject.is_plural and is_one_each and not is_counted {
      english.singular(noun)
    } else {
      noun
    }
  )

  // If "they" are parts already, there's still only one animal.
  is_of_one = not @subject.is_plural or @subject.parts is not none
  @subject.parts = if part.form == :many and is_of_one and not @statement.is_negated {
    part
  } else {
    none
  }

  part
}

// Gives the waiting adjectives to the part.
fn Reader.describe(edit self, take part: Phrase) {
  words = replace(edit @adjectives, [])
  for run in words.chunks_by(word => vocabulary.count_in(word) is not none) {
    if run.any(word => vocabulary.count_in(word) is not none) {
      together = run.join(" ")
      is_one_number = vocabulary.count_in(together) is not none  // "Two or three" isn't.
      if part.form != :whole {
        @note(if is_one_number { part.described_as(together) } else { part })
      }

      continue
    }

    for at, word in run {
      is_shade = vocabulary.is_shade(word) and at + 1 < run.size
      if part.form == :whole and phrases.lack_meant_by(word) is some(lacked) {
        @ask(lacked, is_missing: not @statement.is_negated)
      } else if word is "missing" | "gone" | "lost" {
        if part.form != :whole { @ask(part.bare(), is_missing: not @statement.is_negated) }
      } else if not is_shade {
        @note(part.described_as(word))
      }
    }
  }
}

// "Not pink" isn't a feature, and needs no tale. Nor does what only one part lacks.
fn Reader.note(edit self, phrase: Phrase) {
  @clause.has_feature = true
  is_of_part =
    @statement.verb == :has and (@statement.is_within_part or @statement.topic != phrases.body)
  if @statement.is_negated and (is_of_part or (phrase.look != "" and not @clause.only_asks)) {
    return
  }

  @ask(phrase, is_missing: @statement.is_negated and phrase.look == "")
}

fn Reader.ask(edit self, phrase: Phrase, is_missing: Bool) {
  require not is_missing or phrase.look == ""

  @clause.has_feature = true
  if @statement.deed is some(deed)
      and deed.has_with
      and not is_missing
      and phrase.form is not :whole | :knack {
    for at in deed.start..deed.end {
      edit knack = @found.questions.get(at) else panic("no question is dropped within a sentence")
      knack.done_with.push(phrase)
    }
  }

  for animal in @subject.animals {
    rival = @rival else {
      @found.questions.push(Question { animal, phrase, is_missing })
      continue
    }

    if is_missing or aliases.are_one_animal(animal, rival.animal) { continue }
    @found.questions.push(
      if rival.verb == :lost {
        Question { animal: rival.animal, phrase, loser: animal }
      } else {
        Question { animal, phrase, loser: rival.animal }
      }
    )
  }
}
