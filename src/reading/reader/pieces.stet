// Walks through a statement from link to link, and keeps track of its verb, denials and asides.
part of reader

fn Reader.read_pieces(edit self, words: [Text]) {
  @statement = StatementNotes {}
  var start = 0, subject_start = 0, denies_verb = false

  // The subject ended at "with" or "that", as in "the cow with spots has horns".
  var awaits_verb = false
  for at, word in words {
    if is_among(word, negatives) {
      @statement.is_negated = true
      denies_verb = word == "not" and (at == 0 or link_of(words[at - 1]) != :also)
    }

    link = link_of(word) else continue
    if words[..at] is [.., "use" | "uses", "to"] { continue }  // "a horn it uses to get food"
    piece = words[start..at]
    opener = words.get(start - 1)
    follows_and = opener is some(joint) and link_of(joint) == :also
    if @statement.verb is not none { subject_start = start }
    start = at + 1
    if @statement.verb is not none and follows_and and link == :also and lists.begins_list(piece) {
      @describe(phrases.body)
      @statement.verb = none
    }

    // Words between two verbs are the second one's subject, unless it's the one that was awaited.
    is_before_verb = is_verb_link(word)
      and content_of(piece).first() is some(first)
      and not signals.is_marked(first)
    is_set_apart = follows_and or opener is some(":" | "that" | "which" | "who")
    is_awaited = awaits_verb and (not is_set_apart or (follows_and and is_only_a_part(piece)))
    if @statement.verb is none or (is_before_verb and not is_awaited) {
      if link == :also { continue }
      if @statement.verb is not none and not is_set_apart { @clause.is_muddled = true }
      @read_subject(words[subject_start..at], verb: word)
      @describe(@statement.topic)
      awaits_verb = link is :having | :which
    } else {
      if is_before_verb {
        awaits_verb = false
        if names_two_things(piece) { @clause.is_muddled = true }
      }

      @read_piece(piece, opener)

      // With nothing said yet, a denial reaches over the "got" of "has not got".
      if not content_of(piece).is_empty() { @end_piece(link, words[at..], denies_verb) }
    }

    // In "wings that flap and is pink", it can't be the wings that are pink.
    if @statement.is_in_aside and word is "is" | "was" and @statement.topic.form == :many {
      @statement.topic = phrases.body
    }

    @follow(link)
  }

  if @statement.verb is none {
    @read_label(words)
  } else {
    @read_piece(words[start..], opener: words[start - 1])
  }
}

// Reads what lies between two links, apart from any aside. `opener` is the first of them.
fn Reader.read_piece(edit self, spoken: [Text], opener: Text?) {
  follows_and = opener is some(joint) and link_of(joint) == :also
  if spoken is ["named"] {
    @clause.is_naming = true
    return
  }

  // As in "it has wings, Mummy, and a tail".
  if follows_and and @statement.verb != :can and spoken is [word] and is_about_asking(word) {
    return
  }

  if @statement.is_in_aside {
    if not @ends_aside(spoken) { return @skip_aside() }
    @statement.is_in_aside = false
    @statement.topic = phrases.body
    @statement.verb = :has
  }

  aside = @start_of_aside(spoken, opener)

  // "A wug that likes to paint and draw" goes on as "can paint" does.
  is_plain_verb =
    spoken.first() is some(first) and signals.is_marked(first) and not english.is_plural(first)
  if is_plain_verb and aside is none and link_of(opener else "") == :which {
    @statement.verb = :can
  }

  @read_said(spoken[..aside else spoken.size], follows_and)
  if aside is not none { @skip_aside() }
}

// Returns where the words turn to what is done by a part or with it, as in "wings that flap" or "a
// horn it uses to dig", or to a verb that the teller doesn't know.
fn Reader.start_of_aside(self, piece: [Text], opener: Text?) -> Size? {
  content = content_of(piece)
  first = try content.first()
  if content[..] is ["use" | "uses" | "used", "to" | "for", ..] { return 0 }
  is_knack = is_verb_form(first)
  if opener is some(word) and link_of(word) == :which {
    return if @statement.is_within_part or not is_knack { 0 } else { none }
  }

  doer = try piece.find_where(word => is_among(word, "it he she they i you we"))
  if content_of(piece[doer + 1..]).is_empty() { return none }
  if not content_of(piece[..doer]).is_empty() {
    return if @statement.verb == :has { doer } else { none }
  }

  if is_knack or (@statement.verb == :can and not english.is_plural(first)) { none } else { 0 }
}

fn Reader.skip_aside(edit self) {
  @describe(phrases.body)
  @statement.is_in_aside = true
  @statement.is_negated = false
}

// Whether the words after an "and" plainly go back to the animal.
fn Reader.ends_aside(self, piece: [Text]) -> Bool {
  first = piece.first() else return false
  if is_verb_form(first) {
    return @statement.topic.form == :many and english.is_plural(first)
  }

  is_known_part(first)
    or is_adjective(first)
    or [determiners, pronouns, negatives, vague_counts, intensifiers].any(
      list => is_among(first, list)
    )
}

// Reads features, which may be another animal's, as in "the cow is round and the pig pink".
fn Reader.read_said(edit self, piece: [Text], follows_and: Bool) {
  is_about_looks = @statement.verb == :being or @statement.topic != phrases.body
  new_part = if is_about_looks { lists.end_of_new_part(piece) } else { none }
  if follows_and and (new_part else lists.end_of_new_animal(piece)) is some(end) {
    // It's only mentioned, as in "it chases cats and dogs".
    if content_of(piece[end..]).is_empty() { return @subject.animals.clear() }
    verb = @statement.verb
    @read_subject(piece[..end])
    @statement.verb = verb
    return @read_features(piece[end..])
  }

  if follows_and and piece is [pronoun] and is_among(pronoun, pronouns) { @read_pronoun(pronoun) }
  @read_features(piece)
}

// `rest` begins with the link that ends the piece.
fn Reader.end_piece(edit self, link: Link, rest: [Text], denies_verb: Bool) {
  if @statement.is_negated {
    if @denial_goes_on(rest, denies_verb) { return }
    @describe(phrases.body)
    @statement.is_negated = false
  }

  @statement.is_within_part = link is :having | :which
    and @statement.verb == :has
    and (@statement.last_part else phrases.body) != phrases.body
}

// A denial reaches to the end of a list, as in "no legs, arms or wings". It only reaches over "and"
// if it's the verb's, as in "doesn't have arms and legs".
fn Reader.denial_goes_on(self, rest: [Text], denies_verb: Bool) -> Bool {
  if rest.first() is some("or" | "nor") { return true }
  last_joint = rest.first_where(word => word != "," and link_of(word) is not none) else return false
  if not (last_joint is "or" | "nor" or (last_joint == "and" and denies_verb)) { return false }
  item = lists.next_item(rest) else return false
  if item.first() is some(first) and is_verb_form(first) {
    // "Penguins can't fly and eat fish" needn't deny the fish.
    return @statement.verb == :can
      and not english.is_plural(first)
      and (last_joint != "and" or not @subject.is_plural)
  }

  item.first() is not some("only" | "just")
}

fn Reader.follow(edit self, link: Link) {
  if link != :also {
    @statement.is_listing_objects = false
    @statement.follows_an_object = false
    @statement.is_in_aside = false
  }

  if edit @statement.deed is some(deed) and link == :having { deed.has_with = true }
  if @statement.deed?.has_with != true or link is not :having | :also { @statement.deed = none }

  match link {
    :also => {}
    :which => {
      @statement.topic = @statement.last_part else phrases.body
      @statement.verb = :being
    }
    :being => {
      @describe(phrases.body)
      @statement.verb = :being
    }
    :can => {
      @describe(phrases.body)
      @statement.verb = :can
    }
    :has | :having => {
      @describe(phrases.body)
      if @statement.verb is not none { @statement.topic = phrases.body }
      @statement.verb = :has
    }
  }
}
