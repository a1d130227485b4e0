// Reads "likes to fly" as "flies", and "likes to be" as "likes being". What an animal hates, wants
// or doesn't like to do is a wish, which gives no tale.
import /src/reading/clauses
import /src/reading/sentences
import /src/reading/tangents { Tangent }
import /src/words/english { is_plural }
import /src/words/grammar {
  Link, content_of, determiners, first_link, is_about_asking, is_do, is_little_word, is_why_or_how,
  link_of, longest_subject, negatives, pronouns,
}
import /src/words/signals
import /src/words/vocabulary { is_among }
import ./inversions
import ./verbs

const likings = "like likes liked love loves loved"
const wishings = "hate hates hated want wants wanted wish wishes wished dislike dislikes"

// What has been said so far.
type Lead {
  words: List<Text> = [],
  // Where the clause begins, and where the words since its latest link do.
  clause: Size = 0,
  piece: Size = 0,
  follows: Link? = none,
  is_why: Bool = false,
  only_asks: Bool = false,
  is_denied: Bool = false,
  has_subject: Bool = false,
  // The denial came before the subject, as in "don't cats and dogs".
  denies_ahead: Bool = false,
  has_verb: Bool = false,
  // The "likes" of the clause's "likes to", if "and to dig" would be more of that.
  liking: Text? = none,
}
  claim @clause <= @words.size and @piece <= @words.size

pub fn as_deeds_or_wishes(sentence: [Text]) -> List<Text> {
  var lead = Lead {}, rest = sentence
  while not rest.is_empty() { rest = rest[lead.read(rest)..] }
  lead.words
}

// Reads the first word, or all of a liking or a wish, and returns how many words that was.
fn Lead.read(edit self, words: [Text]) -> Size {
  require not words.is_empty()

  if link_of(@words.last() else "") == :also and @read_more(words) is some(size) { return size }
  start = start_of_deed(words) else {
    @go_on(words)
    return 1
  }

  (wording, deed) = (words[..start], words[start..])
  if @means_doing(wording) {
    @add_deed(wording[0], deed)
    start + 1
  } else if @leads_up_to(deed[0]) {
    @go_on(["want"])  // Nothing is read of what's wanted, as it would be of what's loved.
    1
  } else {
    start + @skip_wish(deed, says_one: is_plural(wording[0]))
  }
}

// Reads the words after an "and", if they go on with a liking, and returns how many that took.
fn Lead.read_more(edit self, words: [Text]) -> Size? {
  liking = copy try @liking
  match words {
    // "Likes to swim but not fly" doesn't like to fly.
    ["not", ..] if not @only_asks => @skip_wish(words)
    ["be", ..] => {
      @add_deed(liking, words)
      1
    }
    ["to", verb, ..] if may_be_a_verb(verb) and not is_plural(verb) => {
      @add_deed(liking, words[1..])
      2
    }
    ["to", ..] => 1
    else => none
  }
}

pub fn has_any(sentence: [Text]) -> Bool {
  for at in 0..sentence.size {
    if start_of_deed(sentence[at..]) is not none { return true }
  }

  false
}

// If the words begin with "likes to" or "wants to", returns where the verb after that is.
pub fn start_of_deed(words: [Text]) -> Size? {
  claim if result is some(start) { 0 < start < words.size }

  verb = try words.first()
  if not (is_among(verb, likings) or is_among(verb, wishings)) { return none }
  to = 1 + try words[1..].find_where(word => not is_adverb(word))
  if words[to] != "to" { return none }
  start = to + 1 + try words[to + 1..].find_where(word => not is_adverb(word))
  if may_be_a_verb(words[start]) { start } else { none }
}

// The last word of "what does it look like to you" can't be.
fn may_be_a_verb(word: Text) -> Bool {
  link_of(word) is not some(:also | :having | :which)
    and not [determiners, pronouns, "me you us them"].any(list => is_among(word, list))
}

// As "really", "sometimes" and "never" are.
pub fn is_adverb(word: Text) -> Bool {
  is_little_word(word)
    and not (is_among(word, determiners) or is_among(word, pronouns) or is_do(word))
}

// Adds the first of these words.
fn Lead.go_on(edit self, words: [Text]) {
  require not words.is_empty()

  (word, link) = (words[0], link_of(words[0]))
  if is_why_or_how(word) {
    @words.push(word)
    return @begin_clause(is_why: true)
  }

  if inversions.opens_yes_or_no(@words[@clause..], words, @is_why) { @begin_clause(is_why: false) }
  if is_among(word, negatives) {
    @is_denied = true
    @denies_ahead = not @has_subject
  } else if verbs.begins_with_a_verb(words) {
    @has_verb = true
    if is_plural(word) or link is not none { @liking = none }
  }

  @words.push(word)
  @has_subject = @has_subject or may_be_in_a_subject(word)
  if link is none { return }
  @piece = @words.size
  if link != :also { @follows = link }
  if not (word is "or" | "nor" or (link == :also and @denies_ahead)) { @is_denied = false }
}

// "Its" may be, since the subject of "its tail wants to wag" begins there.
fn may_be_in_a_subject(word: Text) -> Bool {
  is_among(word, pronouns)
    or not (is_little_word(word) or link_of(word) is not none or is_about_asking(word))
}

// Any other clause is a yes-or-no question.
fn Lead.begin_clause(edit self, is_why: Bool) {
  words = (replace(edit self, Lead {})).words
  start = words.size
  self = Lead { words, clause: start, piece: start, is_why, only_asks: not is_why }
}

// The words since the latest link, or the last few, so that a long line is read in linear time.
fn Lead.subject(self) -> [Text] { @words[@piece..].last_items(longest_subject) }

// The subject's last word, or a helping verb.
fn Lead.last_word(self) -> Text { @subject().last_where(word => not is_adverb(word)) else "" }

// `wording` is "likes to" or the like.
fn Lead.means_doing(self, wording: [Text]) -> Bool {
  require not wording.is_empty()

  is_denied = @is_denied or wording.any(word => is_among(word, negatives))

  // "Doesn't it like to fly?" is answered as "does it?" is.
  is_among(wording[0], likings)
    and (@only_asks or not is_denied)
    and @last_word() != "did"
    and not is_about_asking(@last_word())
}

// As "I want to tell you" and "Sam wants to know" do, whose next words may be what matters.
fn Lead.leads_up_to(self, verb: Text) -> Bool {
  subject = @subject().last_where(word => not is_little_word(word)) else ""
  is_among(subject, "i i'd we you to")
    or (not @has_verb and (is_about_asking(subject) or is_about_asking(verb)))
}

// Whether the next verb has no subject of its own, after an "and".
fn Lead.is_listed(self) -> Bool {
  content_of(@subject()).is_empty() and link_of(@words.get(@piece - 1) else "") == :also
}

// As in "wings that it".
fn Lead.is_of_object(self) -> Bool {
  link_of(@words.get(@piece - 1) else "") == :which
    and @subject().any(word => is_among(word, pronouns))
}

// Finds the "because" of "has wings because it", or the "that" of "has wings that it".
fn Lead.start_of_aside(self) -> Size? {
  claim if result is some(at) { at < @words.size }

  if not @has_verb { return none }
  start = if @is_of_object() { @piece - 1 } else { @words.size - @subject().size }
  start + try @words[start..].find_where(tangents.opens_a_clause)
}

// Leaves out the wish that the words begin with, and returns its size. With `says_one`, its own
// verb was "wants" and not "want".
fn Lead.skip_wish(edit self, words: [Text], says_one: Bool = false) -> Size {
  require not words.is_empty()

  subject = @subject()
  has_pronoun = subject.any(word => is_among(word, pronouns))
  is_of_object = @is_of_object()
  is_of_one = says_one
    or subject.has("does")
    or (subject.has("did") and not subject.any(word => word == "they" or is_plural(word)))
  size = Tangent {
    // "Wugs have wings, hate to swim and eat jam" lists three things that they do.
    lists_deeds: is_of_one or @words.get(@piece - 1) != ",",
    is_of_one,
    follows_parts: link_of(words[0]) is none
      and (is_of_object or (@follows is some(:has | :having) and not has_pronoun)),
  }.size_in(words)

  if @start_of_aside() is some(start) {
    @piece = start
    @clause = min(@clause, @piece)
    @words.truncate(@piece)
    return size
  }

  @go_on([signals.wish])

  // After "Sam wants to hear about zebras", "it" is no longer the last animal.
  if clauses.may_name_an_animal(words[..size]) { @go_on(["animals"]) }
  size
}

// Puts the deed's verb in the place of the `liking`.
fn Lead.add_deed(edit self, liking: Text, deed: [Text]) {
  require not deed.is_empty()

  match deed {
    ["be", "can", ..] => {}  // "likes to be able to"
    ["be", ..] => {
      verb = if liking.ends_with("d") { "{liking.trim_suffix("d")}s" } else { copy liking }

      // Elsewhere, "like" is found to be a verb just as it is in "likes being".
      is_in_doubt = @is_listed() or vocabulary.is_known_part(@last_word())
      @go_on([if is_in_doubt { signals.marked(verb) } else { verb }])
      @go_on(["being"])
    }
    else => @add_verb(liking, deed)
  }

  @has_verb = true
  @liking = liking
}

fn Lead.add_verb(edit self, liking: Text, deed: [Text]) {
  require not deed.is_empty()

  verb = deed[0]

  // An unknown verb would be taken for a part after "has wings and", or a food after "eats jam
  // and", and any would be after "a tail".
  subject = @subject()
  may_be_a_noun = (@is_listed() or @follows is some(:has | :being | :having))
    and not subject.any(word => is_among(word, pronouns))
  needs_can = may_be_a_noun
    and link_of(verb) is none
    and (not verbs.begins_with_a_verb(deed) or vocabulary.is_known_part(@last_word()))
  needs_mark = is_unknown(deed) and @start_of_aside() is none
  is_plain = needs_can
    or needs_mark
    or liking is "like" | "love"
    or verb is "become" | "grow" | "learn" | "turn"
  form = if is_plain { verb } else { english.with_s(verb) }
  if needs_can { @go_on(["can"]) }
  @go_on([
    if needs_mark or (may_be_a_noun and form == "flies") { signals.marked(form) } else { form },
  ])
}

// Whether only the "likes to" shows that the deed begins with a verb. "Ask why cows moo" just leads
// up to its question.
fn is_unknown(deed: [Text]) -> Bool {
  require not deed.is_empty()

  rest = deed[1..].first_items(longest_subject)
  said = rest[..first_link(rest)]
  if said.find_where(is_why_or_how) is some(at)
      and rest.get(at + 1) is some(next)
      and next != "to" {
    return false
  }

  // To grow horns is to have them, but to grow flowers isn't.
  if deed[0] is "grow" | "learn" | "turn" {
    return not said.any(
      word => word == "to" or vocabulary.is_known_part(word) or vocabulary.is_look(word)
    )
  }

  not (verbs.begins_with_a_verb(deed) or sentences.is_a_saying(deed))
}
