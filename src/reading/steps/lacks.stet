// Reads "lost its arms and legs" as "has no arms and no legs". Losing reaches to the end of its
// list, as a "has no" that's typed doesn't.
import /src/reading/lists
import /src/reading/tangents
import /src/words/english { is_plural }
import /src/words/grammar {
  content_of, determiners, is_a_preposition, is_about_asking, is_do, is_its, is_little_word,
  is_pronoun, is_why_or_how, link_of, longest_subject, negatives,
}
import /src/words/nouns { is_only_a_part }
import /src/words/vocabulary { is_among, is_known_part }
import ./contests
import ./verbs

pub fn is_losing(word: Text) -> Bool { word is "lose" | "loses" }

pub fn as_has_no(sentence: [Text]) -> List<Text> {
  var plain = List<Text>()
  for at, words in sentence.split_where(is_losing) {
    if at == 0 {
      plain.extend(words)
      continue
    }

    var losses = Losses { is_in_subject: ends_in_a_subject(plain), is_wished: plain.last() == "to" }
    plain.append(["has", "no"] + losses.reworded(words))
  }

  plain
}

// "The snake that" does, and "I made up a snake that" doesn't.
fn ends_in_a_subject(words: [Text]) -> Bool {
  near = words.last_items(longest_subject)
  at = near.find_last_where(word => word is not "has" | "have" | "had") else return false
  link_of(near[at]) == :which
    and not near[..at].any(
      word => link_of(word) is some(:has | :being) or word is "made" | "invented"
    )
}

type Losses {
  // The subject's own verb is still to come, as in "the snake that lost its legs is green".
  is_in_subject: Bool,
  // It follows "wants to" or the like, which a second "has" would get out from under.
  is_wished: Bool,
  // The words have turned to what's said of a part, or to what's feared.
  has_strayed: Bool = false,
}

// Denies each item of the list that the words begin with, apart from the first.
fn Losses.reworded(edit self, words: [Text]) -> List<Text> {
  var plain = List<Text>(), rest = words
  loop {
    item = rest[..contests.end_of_piece(rest)]
    plain.append(item.filter(word => link_of(word) is none))  // "black and white stripes"
    rest = rest[item.size..]
    if item.any(verbs.is_a_fear) { @has_strayed = true }
    start = if rest.first() == "," { 1 } else { 0 }
    if link_of(rest.get(start) else "") is some(:which | :having) {
      said = rest[
        ..start + (rest[start..].find_where(word => link_of(word) == :also) else rest.size - start)
      ]
      plain.extend(said)
      rest = rest[said.size..]
      (@has_strayed, @is_in_subject) = (true, false)
    }

    joints = rest[..rest.find_where(word => link_of(word) != :also) else rest.size]
    turns = joints.has("but") and rest.get(joints.size) != "also"
    if joints.is_empty() or turns { return plain + rest }
    (lead, next) = @lead_for(rest[joints.size..]) else return plain + rest

    // After a denial and a comma, the reader would search the rest of a long line for an "or".
    plain.append(if lead.is_empty() { joints } else { ["and"] + lead })
    rest = next
  }
}

// Returns what to put before the item that the words begin with, and the words from there on.
// Returns none if the list is over.
fn Losses.lead_for(edit self, spoken: [Text]) -> (List<Text>, [Text])? {
  from spoken

  words = if spoken is ["then" | "later", ..] { spoken[1..] } else { spoken }
  item = words[..contests.end_of_piece(words)]

  // As in ", Mummy," or ", in a storm,".
  is_aside = item is [word] and is_about_asking(word)
  if is_aside or item.first() is some("in" | "on" | "at") { return ([], words) }
  has_verb = words.get(item.size) is some(next)
    and link_of(next) is not some(:also | :which | :having)
    and not is_why_or_how(next)
  if has_verb and not @is_in_subject { return none }
  denial: List<Text> = if @is_wished { ["no"] } else { ["has", "no"] }

  // As in "and the cow its horns".
  end_of_name = if item is ["the", _, _, ..] { 2 } else { lists.end_of_new_animal(item) else 0 }
  if end_of_name > 0 and item.get(end_of_name) is some(word) and is_its(word) {
    return (item[..end_of_name] + denial, words[end_of_name..])
  }

  if @has_strayed and not item.first_items(1).any(is_its) {
    return if verbs.begins_with_a_verb(item) { none } else { ([], words) }
  }

  if not is_an_item(item) { return none }
  needs_verb = replace(edit @has_strayed, false) or has_verb
  (if needs_verb { denial } else { ["no"] }, words)
}

// The reader doesn't know these for verbs, but a child may well go on with one.
const unlisted_verbs = """
  find finds found gain gains gained keep keeps kept sprout sprouts sprouted take takes took
  """

// "Its sting" and "legs in a fight" are, but not "sings", "grows wings" or "zorbs eat jam".
fn is_an_item(words: [Text]) -> Bool {
  end = words.find_where(word => is_a_preposition(word) or tangents.opens_a_clause(word))
  noun = words[..end else words.size]
  if noun.any(word => is_among(word, negatives) or is_do(word)) { return false }
  if is_only_a_part(noun) { return true }
  if content_of(noun).is_empty()
      or lists.begins_list(words)
      or lists.end_of_new_animal(words) is not none {
    return false
  }

  for at, word in words.first_items(min(noun.size + 1, longest_subject)) {
    if is_among(words.get(at - 1) else "", determiners) { continue }
    if verbs.begins_with_a_verb(words[at..]) or is_pronoun(word) { return false }
  }

  [first, next, ..] = noun else return true
  has_an_object = is_among(next, determiners) or (is_plural(first) and next != "of")
  is_known_part(first)
    or is_little_word(first)
    or not (has_an_object or is_among(first, unlisted_verbs))
}
