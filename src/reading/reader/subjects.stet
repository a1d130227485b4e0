// Reads who a clause is about.
part of reader

// Reads "the giraffe", "it", "the giraffe's neck", "its neck" or "zebras' and tigers' tails".
// `verb` is the link that follows.
fn Reader.read_subject(edit self, words: [Text], verb: Text = "") {
  @describe(phrases.body)
  @statement.topic = phrases.body
  @statement.last_part = none
  @statement.verb = none
  @statement.deed = none
  if is_muddle(words) or words.any(signals.is_joined) { @clause.is_muddled = true }
  joiner = words.find_last_where(word => link_of(word) == :also) else 0
  if clauses.may_name_an_animal(words[..joiner]) { @subject.animals.clear() }

  (others, last) = lists.items_in(words)

  // "The tail is long" goes on about the same animal, but "the big foot has fur" names another.
  is_its_own = others.is_empty()
    and last.first() == "the"
    and is_only_a_part(last)
    and (link_of(verb) == :being or last.size == 2)
  part = if is_its_own { copy last } else { @read_owner(last) }
  content = content_of(part)

  // In "a cat and a dog with spots", only the dog has them.
  is_alone = not @subject.is_plural and (verb == "with" or link_of(verb) == :which)
  if not others.is_empty() and not is_alone and not @subject.animals.is_empty() {
    var animals = List<Text>()
    for item in others + [last] {
      own = content_of(@read_owner(item))
      if not own.is_empty() and own != content { @clause.is_muddled = true }
      animals.extend(@subject.animals)
    }

    @subject.animals = animals
    @subject.is_plural = true
  }

  // "Its ears and tail" doesn't end in an animal.
  if joiner > 0 and @subject.animals.any(is_known_part) { @clause.is_muddled = true }
  if not content.is_empty() { @statement.topic = @split_noun(content, piece: part) }
}

// Reads who one item of a subject is about, and returns the words for its part, if it has any.
fn Reader.read_owner(edit self, item: [Text]) -> List<Text> {
  if item.find_where(word => word is "of" | "on") is some(at) and is_only_a_part(item[..at]) {
    _ = @read_holder(item[at + 1..])  // "the leopard", or "its back"
    return item[..at]
  }

  part = @read_holder(item)
  part[..part.find_where(word => is_among(word, prepositions)) else part.size]
}

// Reads "the wug", "the wug's back" or "its back", and returns what follows the animal.
fn Reader.read_holder(edit self, item: [Text]) -> List<Text> {
  words = without_keepers(item)
  if find_owner(words) is some(at) {
    @read_name(words[..at] + [words[at].trim_suffix("'s")])
    words[at + 1..]
  } else if words.first_where(word => not is_among(word, fillers)) is some(first)
      and is_among(first, pronouns) {
    @read_pronoun(first)
    words
  } else {
    @read_name(words)
    []
  }
}

fn Reader.read_pronoun(edit self, pronoun: Text) {
  if pronoun == "their" { @subject.parts = none }
  if pronoun == "they" and @subject.parts is some(parts) { @statement.topic = parts }
  @subject.is_plural = pronoun is "they" | "their"
  if not @subject.is_plural { @subject.animals = copy @subject.animals.last_items(1) }
}

fn Reader.read_name(edit self, words: [Text]) {
  @subject.parts = none
  @subject.animals = if animal_named(words) is some(animal) { [animal] } else { [] }
  @subject.is_plural = content_of(words).last() is some(noun)
    and (english.is_plural(noun)
      or (english.is_own_plural(noun)
        and not @clause.sounds_singular
        and words[0] is not "a" | "an"))
  @clause.has_name =
    not @subject.animals.is_empty() and (@subject.is_plural or words.any(is_article))
}

// Reads "a big flibber", or "a cat and a dog".
fn Reader.read_names(edit self, words: [Text]) {
  var animals = List<Text>()
  for name in words.split_where(word => link_of(word) == :also) {
    if name.is_empty() { continue }
    @read_label(name, needs_feature: false)
    @describe(phrases.body)
    animals.extend(@subject.animals)
  }

  @subject.animals = animals
}

// Reads a sentence with no verb, such as "the tiger's stripes" or "a tiny purple dragon".
fn Reader.read_label(edit self, words: [Text], needs_feature: Bool = true) {
  if words.any(word => link_of(word) is not none) { return }
  if needs_feature and words.first() is not some("a" | "an" | "the") { return }

  if find_owner(words) is not none {
    @read_subject(words)
    if @statement.topic != phrases.body { @note_part(@statement.topic) }
    return
  }

  content = content_of(words)
  if needs_feature and is_only_a_part(content) { return @note_part(@split_noun(content, words)) }
  name = content.find_where(word => not is_known_adjective(word)) else return
  if name == 0 and needs_feature { return }
  article: Text = if is_article(words[0]) { words[0] } else { "the" }
  @read_name([article] + content[name..])
  @adjectives.extend(content[..name])
}
