// Finds the animal, the part or the owner in a few words.
import ./english
import ./grammar { conjunctions, content_of, is_about_asking, is_article, link_of, prepositions }
import ./signals
import ./vocabulary { is_among, is_common_animal, is_known_adjective, is_known_part }

const not_animals = "i you we it he she they what where when there this these those"
const never_in_names = "why how about say says said called name named than because"

// Returns the name of the animal in words such as "the polar bears".
pub fn animal_named(words: [Text]) -> Text? {
  is_grammar = words.any(word => {
    link_of(word) is not none
      or signals.is_marked(word)
      or signals.is_joined(word)
      or [not_animals, prepositions, conjunctions].any(list => is_among(word, list))
  })

  if is_grammar or is_muddle(words) or names_two_things(words) { return none }
  var name = content_of(words)
  last = try name.pop()
  (name + [english.singular(last)]).join(" ")
}

// Whether words of the question have run into the subject.
pub fn is_muddle(subject: [Text]) -> Bool { subject.any(word => is_among(word, never_in_names)) }

// "The giraffe the tallest" does, and "Peter the rabbit" doesn't.
pub fn names_two_things(words: [Text]) -> Bool {
  before = words[..words.find_last_where(is_article) else 0]
  match content_of(before)[..] {
    [] => false
    [word] => is_known_part(word) or before.any(is_article)
    else => true
  }
}

// As "the long tail" is, in a description of some animal.
pub fn is_only_a_part(words: [Text]) -> Bool {
  content = content_of(words)
  content.last() is some(noun)
    and is_known_part(noun)
    and content.all(word => is_known_part(word) or is_known_adjective(word))
}

// Finds "giraffe's" in "the giraffe's long neck", even if its apostrophe or its "'s" was left out.
pub fn find_owner(words: [Text]) -> Size? {
  if words.find_where(word => word.ends_with("'s")) is some(at) { return at }
  part = try words.find_where(vocabulary.is_known_part)
  at = try words[..part].find_last_where(word => {
    vocabulary.is_common_animal(word)
      or (english.is_plural(word) and not is_among(word, "does this"))
  })

  // With no "s" to go by, only adjectives may come between, since "the cow hurt its leg" has no
  // owner.
  between = words[at + 1..part]
  is_owner = if english.is_plural(words[at]) {
    not between.has("need")
  } else {
    between.all(vocabulary.is_adjective)
  }

  if is_owner { at } else { none }
}

// Turns "my friend's dog" into "the dog".
pub fn without_keepers(words: [Text]) -> List<Text> {
  var rest = words
  while find_owner(rest) is some(at) and is_a_pet(rest[at + 1..], rest[at].trim_suffix("'s")) {
    rest = rest[at + 1..]
  }

  if rest.size < words.size { ["the"] + rest } else { words }
}

// Whether what is owned is an animal and not a part.
fn is_a_pet(owned: [Text], owner: Str) -> Bool {
  if owned.first_where(word => word.ends_with("'s")) is some(next) {
    return not is_known_part(next.trim_suffix("'s"))
  }

  noun = owned.last() else return false
  is_common_animal(noun) or (is_about_asking(owner) and not owned.any(is_known_part))
}
