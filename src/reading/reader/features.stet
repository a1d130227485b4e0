// Reads the parts, looks and knacks in one piece.
part of reader

const vague_counts =
  "lots lot loads many much pair couple several few dozens hundreds thousands millions"

const verbs_with_objects =
  "bite build bury carry chase chew eat fear give hate hunt lay lick like love make"

// After "can", the next word in a list is likelier to be a verb, as in "can drink milk and yodel".
const verbs_with_objects_unless_able = "drink fight play"

const asides = "called named made"

// Reads one animal's features, such as "a very long neck" or "so round".
fn Reader.read_features(edit self, piece: [Text]) {
  var words = content_of(piece)
  if words.has(signals.wish) { return @read_wish() }
  if words.has(signals.denied) { return @skip_denial() }
  if words.first() == "to" { _ = words.remove(0) }
  if signals.is_joined(words.first() else "") { return }
  if words.first() is some(first) and (@statement.verb == :can or is_verb_form(first)) {
    if not is_verb_form(first) and @is_another_object(piece, first) { return }
    @statement.is_listing_objects = words.size > 1 and @has_objects(plain_verb(first))
    @describe(phrases.body)
    phrase = knack_in(piece[piece.find(first) else panic("it came from the piece")..])
    @statement.follows_an_object = words.size > 1 and phrase.way() is none
    if @statement.is_negated
        and not @clause.only_asks
        and plain_verb(first) == "like"
        and phrase.way() is some(way) {
      return @ask(phrases.knack(Way { ..way, kind: :hate }.as_knack()), is_missing: false)
    }

    start = @found.questions.size
    @note(phrase)
    @statement.deed = Deed { start, end: @found.questions.size }
    return
  }

  // Where an animal is, what it's like and what it's doing aren't features.
  if @statement.verb == :being
      and words.first() is some(first)
      and (is_doing(first) or (first != "as" and is_among(first, prepositions))) {
    return
  }

  words = content_of(one_side_of(piece))
  if words.first() is some(first) and is_among(first, prepositions) { _ = words.remove(0) }

  // "as big as"
  if words.find("as") is some(at) and words.get(at + 2) == "as" { _ = words.remove(at) }
  words.truncate(
    words.find_where(word => is_among(word, prepositions) or is_among(word, asides)) else words.size
  )

  // A verb that isn't read as a knack gives nothing, as in "has fun playing with balls".
  if words.is_empty() or words.any(signals.is_joined) { return }

  if signals.rival_in(piece) is some(rival) {
    is_same = words == [signals.same_part]
    @note_prize(
      if is_same { @part_last_named() else return } else { @split_noun(words, piece) },
      rival,
    )
  } else if @statement.verb == :being and not words.any(is_known_part) {
    @adjectives.append(looks_among(words, piece))
    @describe(@statement.topic)
  } else if words.all(is_adjective) {
    @adjectives.append(words)
    if @statement.topic != phrases.body { @describe(@statement.topic) }
  } else {
    @note_part(@split_noun(words, piece))
  }
}

// After any verb, "balls" and "a ball" are. `first` is the first word of the piece that counts.
fn Reader.is_another_object(self, piece: [Text], first: Text) -> Bool {
  @statement.is_listing_objects
    or (@statement.follows_an_object
      and (english.is_plural(first)
        or piece.first_items(1).any(word => is_among(word, determiners))))
}

fn Reader.has_objects(self, verb: Text) -> Bool {
  is_among(verb, verbs_with_objects)
    or (not @clause.says_able and is_among(verb, verbs_with_objects_unless_able))
}

// A wish is understood, so "it" is still the animal, unless the wish is a person's.
fn Reader.read_wish(edit self) {
  @describe(phrases.body)
  @clause.has_feature = true
  @statement.is_negated = false
  @subject.animals.retain(animal => not is_about_asking(animal))
}

// Unless the clause has a feature too, it isn't understood, and "it" is then nobody.
fn Reader.skip_denial(edit self) {
  @describe(phrases.body)
  @clause.has_name = false
  @statement.is_negated = false
}

// Leaves the lion out of "the head of a lion", the gold out of "horns of gold", and the coat out of
// "a coat of fur", but nothing out of "a kind of bird".
fn one_side_of(piece: [Text]) -> List<Text> {
  at = piece.find("of") else return piece
  noun = piece.get(at - 1) else return piece
  if is_among(noun, fillers) { return piece }
  after = piece[at + 1..]
  if after.first() is some(next) and is_article(next) { return piece[..at] }
  holds_a_part = after.any(is_known_part)
    and (english.singular(noun) is "coat" | "fleece" | "patch"
      or not (is_known_part(noun) or is_adjective(noun) or is_among(noun, asides)))
  if holds_a_part { return piece[..at - 1] + after }
  if is_known_part(noun) { piece[..at] } else { piece }
}

// In "is a small bird" or "are small birds", only "small" is a look.
fn looks_among(words: [Text], piece: [Text]) -> List<Text> {
  last = words.last() else return []
  lead = piece[..piece.find(words[0]) else 0]  // "such a"
  is_picked_out = lead.any(is_article) or words[0] == "half"
  is_noun = vocabulary.is_common_animal(last)
    or last is "animal" | "creature"
    or english.is_plural(last)
    or (is_picked_out and not is_adjective(last))
  words[..if is_noun { words.size - 1 } else { words.size }].filter(
    word => word != "half" and not vocabulary.is_common_animal(word)
  )
}

fn plain_verb(word: Text) -> Text {
  if is_verb_form(word) { english.singular(signals.unmarked(word)) } else { word }
}

// Reads "flies", "run so fast" or "wag their tails".
fn knack_in(words: [Text]) -> Phrase {
  require not words.is_empty()

  (verb, rest) = (plain_verb(words[0]), words[1..])
  whole = [verb] + signals.opened(rest)
  if ways.read_from(whole) is some(way) { return phrases.knack(way.as_knack()) }
  end = rest.find_where(signals.is_joined) else rest.size
  if verb == "live" and end < rest.size { return phrases.knack(whole) }
  phrases.knack([verb] + as_told_after_a_verb(rest[..end]) + signals.opened(rest[end..]))
}

fn as_told_after_a_verb(words: [Text]) -> List<Text> {
  rest = words.filter(word => not is_among(word, "so very really too also well"))
  owner = rest.find_where(is_its) else return rest

  // Adjectives are left out, since "wag its long tail" would use a look that has no origin yet.
  noun = rest[owner + 1..].first_where(word => not is_adjective(word)) else return rest[..owner]
  one = english.singular(noun)
  has_one_each = rest[owner] == "their" and (vocabulary.is_one_each(one) or not is_known_part(noun))
  rest[..owner] + ["its", if has_one_each { one } else { noun }]
}

// Returns the part that the words end in, and sets the words before it aside as adjectives.
// `piece` is all that was said, with the little words left in.
fn Reader.split_noun(edit self, words: [Text], piece: [Text]) -> Phrase {
  require not words.is_empty()

  // As in "its nose wet".
  ends_in_a_look =
    words is [.., before, last] and is_known_part(before) and vocabulary.is_look(last)
  end = if ends_in_a_look {
    words.size - 1
  } else {
    (words.find_last_where(word => not is_adjective(word)) else words.size - 1) + 1
  }

  is_compound = end > 1 and vocabulary.part_named(words[end - 2]) is not none  // "tail feathers"
  start = if is_compound { end - 2 } else { end - 1 }
  @adjectives.append(words[..start] + words[end..])
  noun = words[start..end].join(" ")
  is_counted = @adjectives.any(word => vocabulary.count_in(word) is not none)
    or piece.any(word => is_among(word, vague_counts))
  is_one_each = vocabulary.is_one_each(english.singular(words[end - 1]))
  part = phrases.part(
    if @subject.is_plural and is_one_each and not is_counted {
      english.singular(noun)
    } else {
      noun
    }
  )

  // If "they" are parts already, there's still only one animal.
  is_of_one = not @subject.is_plural or @subject.parts is not none
  @subject.parts = if part.form == :many and is_of_one and not @statement.is_negated {
    part
  } else {
    none
  }

  part
}
