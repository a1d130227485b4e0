// The six ways of life. Each is kept as the words of a knack, such as "live in trees", and is read
// back from those. So a knack that an earlier version saved is a way of life just as a new one is.
import /src/names/capitals { Capitals }
import /src/words/english { the }
import /src/words/grammar { determiners, is_a_preposition, is_article }
import /src/words/nouns { without_keepers }
import /src/words/signals
import /src/words/vocabulary { Cause, is_among, set_of }
import ./ownership { Owned }

pub table Kind | past: Str | doing: Str | cause: Cause {
  live         | "lived"   | "living"   | :settling
  eat          | "ate"     | "eating"   | :tasting
  like         | "liked"   | "liking"   | :delighting
  hate         | "hated"   | "hating"   | :disgusting
  fear         | "feared"  | "fearing"  | :frightening
  chase        | "chased"  | "chasing"  | :chasing
}

// Only a home has a `place`, such as "in" or "underground". The thing is the `words`, and then any
// part that they lead up to, as in "the fleas on" and "the dog's back". All of that is in lower
// case, and the `capitals` are put in when it's shown.
pub data Way {
  kind: Kind,
  place: Text = "",
  words: List<Text> = [],
  part: Owned? = none,
  capitals: Capitals = Capitals(),
}

pub fn kind_of(verb: Str) -> Kind? {
  if verb == "love" { :like } else { Kind.from_name(verb) }
}

const amounts: Set<Text> = set_of("""
  all also always any best ever just loads lot lots many more most mostly much neither no now of only
  plenty really so some still too very well
  """)

pub fn is_an_amount(word: Text) -> Bool { amounts.has(word) }

// These say how or when, or only point at something.
const not_things: Set<Text> = set_of("""
  again alone anybody anyone anything before during each enough every everybody everyone everything
  fast faster him if it itself less me nobody nonstop nothing often once one quick quite slow
  somebody someone something sometimes such them themselves these this those together twice until us
  whatever what where while you
  """)

// Reads words such as "love lots of cheese", which begin with a plain verb.
pub fn read_from(words: [Text]) -> Way? {
  way = try read_once(words)

  // A jumble such as "the cat's zorb's cat" could be kept as words that mean something else.
  kept = way.as_knack()
  if kept == words or read_once(kept) == way { way } else { none }
}

fn read_once(words: [Text]) -> Way? {
  kind = try kind_of(try words.first())
  var rest =
    without_company(words[1..]).filter(word => not is_among(word, "so very really too also"))
  if kind == :live { return read_home(rest) }
  if kind == :chase and rest.first() == "after" { _ = rest.remove(0) }
  with_thing(Way { kind }, rest)
}

// To eat soup with a spoon is to eat soup, but "being with people" is all one thing.
fn without_company(words: [Text]) -> [Text] {
  at = words.find_where(word => word is "with" | "without" or signals.is_joined(word))
    else return words
  if words.get(at - 1) == "being" { words } else { words[..at] }
}

fn read_home(words: [Text]) -> Way? {
  at = try words.find_where(
    word => not is_among(word, "deep down far high mostly only right up way")
  )
  match without_last_amounts(words[at..]) {
    ["underground"] | ["under", "ground"] | ["under", "the", "ground"] => Way {
      kind: :live,
      place: "underground",
    }
    ["underwater"] | ["under", "water"] | ["under", "the", "water"] => Way {
      kind: :live,
      place: "underwater",
    }
    ["underground" | "underwater", ..] => Way { kind: :live, place: words[at] }
    ["in" | "on" | "under", ..] =>
      with_thing(Way { kind: :live, place: words[at] }, words[at + 1..])
    else => none
  }
}

fn with_thing(way: Way, spoken: [Text]) -> Way? {
  thing = without_keepers(without_last_amounts(without_first_amounts(spoken)))
  if not is_a_thing(thing, way.place) { return none }
  (start, part) = ownership.part_in(thing) else return Way { ..way, words: thing }
  Way { ..way, words: thing[..start], part }
}

fn without_first_amounts(words: [Text]) -> [Text] {
  var rest = words
  while rest is ["a", "lot", ..] or rest.first() is some(first) and amounts.has(first) {
    rest = rest[1..]
  }

  rest
}

// "A well" is a thing, and "a lot" isn't.
pub fn without_last_amounts(words: [Text]) -> [Text] {
  var rest = words
  while rest.last() is some(last)
      and (amounts.has(last) or is_article(last) or last == "either")
      and (last != "well" or rest.size == 1) {
    rest = rest[..rest.size - 1]
  }

  rest
}

fn is_a_thing(words: [Text], place: Text) -> Bool {
  first = words.first() else return false
  if words is ["day" | "night" | "summer" | "winter" | "year", ..]
        | ["the", "time", ..]
        | ["little"]
        | ["a", "little" | "bit"]
        | ["upside", "down", ..]
      or (words.last() == "fast" and first != "being") {
    return false
  }

  is_adverb = words.size == 1
    and place != "in"  // "in Ely"
    and first.ends_with("ly")
    and not ["fly", "jelly", "olly", "lily", "chilly", "italy", "sicily"].any(
      noun => first.ends_with(noun)
    )
  not (is_adverb or not_things.has(first) or is_a_preposition(first))
    and not words.all(word => word == "own" or is_among(word, determiners))
}

// The words that it's kept as, such as "fear the cat's claws".
pub fn Way.as_knack(self) -> List<Text> {
  var words: List<Text> = [@kind.name]
  if @place != "" { words.push(@place) }
  words.extend(@words)
  if @part is some(part) { words.append(part.words()) }
  words
}

// "cheese", "the Cat's claws" or "the ground". `own` says whose the animal's own part is.
pub fn Way.thing(self, own: Str = "its") -> Text {
  if @place is "underground" | "underwater" { return "the {@place.trim_prefix("under")}" }
  Owned { owner, noun, .. } = @part else return @capitals.put_in(@words.join(" "))
  whose: Text = if owner is some(animal) { "{the(animal)}'s" } else { own }
  @capitals.put_in((@words + [whose, noun]).join(" "))
}

// "Big mice", in "big mice at night".
pub fn Way.first_noun(self) -> [Text] {
  @words[
    ..@words.find_where(word => is_a_preposition(word) or word is "all" | "every" | "away")
      else @words.size
  ]
}

// All that follows the verb: "cheese", "in trees" or "underground".
pub fn Way.object(self) -> Text {
  match @place {
    "" => @thing()
    "underground" | "underwater" => @place
    else => "{@place} {@thing()}"
  }
}

// "eat cheese"
pub fn Way.as_verb(self) -> Text { "{@kind.name} {@object()}" }

// "eating cheese"
pub fn Way.as_doing(self) -> Text { "{@kind.doing} {@object()}" }

// "its home in the trees"
pub fn Way.as_home(self) -> Text {
  // "Wales"
  needs_article = @words[..] is [noun] and english.is_plural(noun) and @capitals.is_empty()
  if needs_article { "its home {@place} the {@thing()}" } else { "its home {@object()}" }
}
