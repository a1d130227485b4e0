// Has long, random conversations, and checks the book as a reader would: from its words, and not
// from the events that the proofs are about.
import random { Rng }
import ./conversation { Conversation }
import ./features/deeds
import ./features/needs
import ./features/phrases { Phrase }
import ./mythology { Event, Feature, Mythology, Tale }
import ./reading/reading
import ./telling/narration { Story }
import ./telling/teller { Question }
import ./words/english
import ./words/vocabulary { Knack, Look, Part }

// There are few of each, so that questions often touch the same feature.
const animals: List<Text> = ["wug", "frog", "fox", "snake", "monkey"]
const parts: List<Text> = ["tail", "legs", "mouth", "eyes", "wings", "spots", "teeth", "zorble"]
const looks: List<Text> = ["long", "short", "round", "blue", "three", "striped", "wibbly"]
const knacks: List<Text> = ["fly", "talk", "see", "sleep", "hide", "run fast"]

fn one_of(edit rng: Rng, words: [Text]) -> Text { words[rng.below(words.size)] }

fn random_line(edit rng: Rng) -> Text {
  animal = one_of(edit rng, animals)
  match rng.below(8) {
    0 => "the {animal} has no {one_of(edit rng, parts)}"
    1 => "the {animal} {one_of(edit rng, ["can", "can't"])} {one_of(edit rng, knacks)}"
    2 => "the {animal} is {one_of(edit rng, ["round", "pink", "black", "tall"])}"
    3 | 4 => "the {animal} has {one_of(edit rng, looks)} {one_of(edit rng, parts)}"
    else => "the {animal} has {one_of(edit rng, parts)}"
  }
}

fn ask(edit mythology: Mythology, line: Str) -> Text {
  questions = reading.reading_of(line).questions
  expect questions.size == 1
  conversation.tell(edit mythology, questions)
}

fn stories_after(seed: u16) -> List<Story> {
  var mythology = Mythology(), rng = random.new(seed)
  for _ in 0..50 { _ = ask(edit mythology, random_line(edit rng)) }
  mythology.tales.map(tale => tale.story)
}

// Makes each animal's name one word.
fn joined(text: Str) -> Text {
  text.lower_ascii().replace("polar bear", "polarbear").replace("guinea pig", "guineapig")
}

fn words_in(text: Str) -> List<Text> { deeds.words_in(joined(text)) }

// Pairs of an animal and a part, a look or a knack.
data Change { gained: (Text, Text)? = none, lost: (Text, Text)? = none }

// "Three tails" and "three tail" are the same to a reader.
fn pair(who: Text, what: [Text]) -> (Text, Text) {
  (who, what.map(word => english.singular(word)).join(" "))
}

// Being smooth isn't being able to smooth.
fn all_over(who: Text, look: Text) -> (Text, Text) { (who, "{look} body") }

fn change_in(title: Str) -> Change {
  if words_in(title)[..] is ["how", "the", who, "got", look] {
    return Change { gained: all_over(who, look) }
  }

  words = words_in(title).filter(word => word is not "its" | "power" | "to")
  match words[..] {
    ["how", "the", who, "got" | "learned", ..] => Change { gained: pair(who, words[4..]) }
    ["how", "the", who, "lost", ..] => Change { lost: pair(who, words[4..]) }
    ["how", "the", who, "won", "the", loser, "s", ..] => Change {
      gained: pair(who, words[7..]),
      lost: pair(loser, words[7..]),
    }
    else => panic("every title says what happened")
  }
}

// Whether the feature is gained in this tale or a later one, or was lost in an earlier one.
fn is_lacking(changes: [Change], at: Size, feature: (Text, Text)) -> Bool {
  changes[at..].any(change => change.gained == feature)
    or changes[..at].any(change => change.lost == feature)
}

fn is_part(word: Text) -> Bool { parts.has(word) or vocabulary.is_known_part(word) }

// What a reader would take the animals to have, from the parts that are named and what is done.
fn shown_in(story: Story) -> List<(Text, Text)> {
  var shown = List<(Text, Text)>()
  (hero, culprit, own) = (joined(story.hero), joined(story.culprit), story.phrase.noun)
  if story.phrase.look != "" and is_part(own) { shown.push(pair(hero, [own])) }
  for sentence in story.paragraphs.join(" ").split('.') {
    if sentence.contains("This was before") or sentence.contains("By then the") { continue }
    words = words_in(sentence)
    subject = words.first_where(word => word == hero or word == culprit) else continue

    // As in "Now the Wug could run fast, and was so proud of it".
    if sentence.cut_text(", and was so proud") is (boast, some(_)) {
      said = words_in(boast).filter(word => word is not "a" | "an" | "its")
      shown.push(
        if said[3] == "was" { all_over(subject, said[4]) } else { pair(subject, said[4..]) }
      )
    }

    for at, word in words {
      if word is "said" | "told" | "shouted" {
        shown.append([(subject, "talk"), (subject, "mouth")])
      }

      if word is "swallowed" | "yawned" | "drank" { shown.push((hero, "mouth")) }
      if word == "slept" { shown.push((hero, "sleep")) }
      if not (is_part(word) or knacks.has(word)) or own.words().has(word) { continue }
      owner = if sentence.contains(" with its ") { culprit } else { subject }
      shown.push(pair(owner, [word]))

      // "its big ears"
      if words.get(at - 2) == "its" { shown.push(pair(owner, words[at - 1..=at])) }
    }
  }

  shown
}

fn expect_features_only_while_had(stories: [Story]) {
  changes = stories.map(story => change_in(story.title))
  for at, story in stories {
    expect shown_in(story).filter(feature => is_lacking(changes, at, feature)) == []
    if changes[at].gained is some(gained) {
      expect changes.count(change => change.gained == gained) == 1
      expect not changes[..at].any(change => change.lost == gained)
    }
  }
}

test "no tale shows a feature before it is gained, or after it is lost" (seed: u16) {
  set_time_limit(120s)
  expect_features_only_while_had(stories_after(seed))
}

fn expect_true_landmarks(stories: [Story]) {
  changes = stories.map(story => change_in(story.title))
  for at, story in stories {
    for sentence in story.paragraphs[0].split('.') {
      words = words_in(sentence).filter(word => word != "its")
      if words[..] is ["by", "then", "the", who, ..] {
        expect changes[..at].any(change => change.lost == pair(who, words[6..]))
      }

      if sentence.cut_text("This was before") is (_, some(gain)) {
        expect changes[at + 1..].any(change => change.gained == change_in("How{gain}").gained)
      }
    }
  }
}

test "what a tale says is gone, or still to come, really is" (seed: u16) {
  set_time_limit(120s)
  expect_true_landmarks(stories_after(seed))
}

test "every question gets its tale, which never changes or moves past another" (seed: u16) {
  set_time_limit(120s)
  var mythology = Mythology(), rng = random.new(seed), lines = List<Text>()
  for _ in 0..30 {
    line = random_line(edit rng)
    before = copy mythology.tales
    reply = ask(edit mythology, line)
    expect mythology.tales.filter(tale => before.has(tale)) == before
    is_answered =
      mythology.tales.any(tale => reading.reading_of(line).questions[0].is_answered_by(tale))
    expect is_answered or (reply.starts_with("But the") and mythology.tales == before)
    lines.push(line)
  }

  told = copy mythology.tales
  for line in lines { _ = ask(edit mythology, line) }
  expect mythology.tales == told
}

// What a reader would say that it takes to do each thing. This is kept apart from the teller's
// list.
table it_takes(word: Str) -> Str {
  "trampled" or "tripped"          => "legs feet walk"
  "standing"                       => "legs stand"
  "puffing"                        => "legs run"
  "shuffled" or "kick" or "waddle" => "legs"
  "grabbed" or "patted" or "pointed" or "clung" => "hands arms"
  "boasting" or "invited" or "vow" or "dared" or "challenged" or "offered" => "mouth talk"
  "moo"                            => "mouth"
  "drank"                          => "mouth drink"
  "built"                          => "build"
  "wrote"                          => "write"
  "sat"                            => "sit"
  "took"                           => "take"
  "came"                           => "come"
  "found"                          => "find"
  else                             => ""
}

const means = """
  legs feet hands arms mouth walk stand run talk drink build write sit take come find kick waddle moo
  """

// Pairs of an animal and what it takes to do what the tale says that it did. Any regular verb takes
// the ability to do just that, so "the Wug counted" takes "count".
fn deeds_in(story: Story) -> List<(Text, Text)> {
  var done = List<(Text, Text)>()
  cast = [joined(story.hero), joined(story.culprit)]
  for sentence in story.paragraphs.join(" ").split('.') {
    if sentence.contains("This was before") or sentence.contains("By then the") { continue }
    words = words_in(sentence).filter(word => word != "had")
    for at, word in words {
      subject = words[..at].first_where(earlier => cast.has(earlier)) else continue
      if words.get(at - 1) == "not" { continue }

      // Nobody spots anything in "had spotted teeth".
      if vocabulary.is_known_adjective(word) and words.get(at + 1) is some(next) and is_part(next) {
        continue
      }

      doer = words[..at].last_where(earlier => earlier != "was") else continue
      for needed in it_takes(word).words() {
        if story.phrase.noun == word and subject != cast[0] { continue }
        done.push((if cast.has(doer) { doer } else { subject }, needed))
      }

      if cast.has(words[at - 1]) and word.strip_suffix("ed") is some(verb) {
        is_doubled = ["bb", "gg", "pp", "tt"].any(ending => verb.ends_with(ending))
        done.push((doer, if is_doubled { verb.first_bytes(verb.size - 1) } else { verb }))
      }
    }
  }

  done
}

fn expect_deeds_only_while_able(stories: [Story]) {
  changes = stories.map(story => change_in(story.title))
  for at, story in stories {
    expect deeds_in(story).filter(((who, what)) => is_lacking(changes, at, pair(who, [what]))) == []
  }
}

// Gives or takes away something that a deed takes, and often one that a tale has already shown.
fn line_about_means(edit rng: Rng, mythology: Mythology) -> Text {
  var (animal, what) = (one_of(edit rng, ["wug", "fox"]), one_of(edit rng, words_in(means)))
  if rng.below(2) == 0 and rng.choice(mythology.tales) is some(tale) {
    if rng.choice(deeds_in(tale.story)) is some((doer, needed)) {
      animal = if doer == joined(tale.story.hero) { tale.story.hero } else { tale.story.culprit }
      what = needed
    }
  }

  is_part = vocabulary.part_named(english.singular(what)) is not none
  "the {animal} {one_of(edit rng, if is_part { ["has", "has no"] } else { ["can", "can't"] })} {what}"
}

test "no animal does what takes a part or an ability that it lacks at the time" (seed: u16) {
  set_time_limit(120s)
  var mythology = Mythology(), rng = random.new(seed)
  for _ in 0..25 {
    for line in [line_about_means(edit rng, mythology), random_line(edit rng)] {
      questions = reading.reading_of(line).questions
      reply = conversation.tell(edit mythology, questions)

      // Being careful about deeds mustn't cost a tale. Only needs that never meet can do that.
      if reply.starts_with("By the tales") { expect needs.of(questions[0].phrase, "").size > 1 }
    }
  }

  expect_deeds_only_while_able(mythology.tales.map(tale => tale.story))
}

// The first tale is as the teller used to save it, with nothing of its deeds in its record.
test "a saved tale's words stay true, though its record leaves their deeds out" (seed: u8) {
  var told = Mythology(), mythology = Mythology()
  _ = ask(edit told, "the wug{seed} has a zorble")
  story = Story {
    ..told.tales[0].story,
    paragraphs: ["The Wug{seed} trampled it, and built a hut."],
  }

  expect mythology.insert(0, Tale { event: Event { ..told.tales[0].event, used: [] }, story })

  (line, place) = each(("has legs", 1), ("has no legs", 0), ("can build", 1), ("can't walk", 0))
  _ = ask(edit mythology, "the wug{seed} {line}")
  expect mythology.tales.size == 2 and mythology.tales[place].story == story
}

// A few of each kind of word, so that one conversation often comes back to the same feature.
data Topics { animals: List<Text>, parts: List<Text>, looks: List<Text>, knacks: List<Text> }

// Most of these also turn up unasked, as tricksters or in contests.
const many_animals: List<Text> = [
  "wug", "snorgle", "frog", "fox", "snake", "monkey", "worm", "crow", "spider", "pig", "bat",
  "goat", "otter", "penguin", "polar bear", "guinea pig",
]

const more_knacks: List<Text> = ["swim", "dig", "kick", "chew", "count", "run fast", "breathe fire"]

fn few_of(edit rng: Rng, count: Size, take words: List<Text>) -> List<Text> {
  rng.shuffle(edit words)
  words.truncate(count)
  words
}

fn random_topics(edit rng: Rng) -> Topics {
  Topics {
    animals: few_of(edit rng, 4, many_animals),
    parts: few_of(edit rng, 2, parts)
      + few_of(edit rng, 3, Part.all.map(part => part.usual_noun())),
    looks: few_of(edit rng, 3, looks + ["two"])
      + few_of(edit rng, 2, Look.all.map(look => look.name)),
    knacks: few_of(edit rng, 3, Knack.all.map(knack => knack.name) + more_knacks),
  }
}

// What can be said of an animal: its words after "they", and what they mean.
data Remark { words: Text, phrase: Phrase, is_missing: Bool = false }

fn Topics.remark(self, edit rng: Rng) -> Remark {
  (part, look, knack) =
    (one_of(edit rng, @parts), one_of(edit rng, @looks), one_of(edit rng, @knacks))
  ability = phrases.knack(words_in(knack))
  match rng.below(8) {
    0 => Remark { words: "have no {part}", phrase: phrases.part(part), is_missing: true }
    1 => Remark { words: "can't {knack}", phrase: ability, is_missing: true }
    2 => Remark { words: "can {knack}", phrase: ability }
    3 if vocabulary.count_in(look) is none => Remark {
      words: "are {look}",
      phrase: phrases.body.described_as(look),
    }
    4 | 5 => Remark { words: "have {look} {part}", phrase: phrases.part(part).described_as(look) }
    else => Remark { words: "have {part}", phrase: phrases.part(part) }
  }
}

// Each feature that a line gives or denies, with whether it's missing.
data Line { words: Text = "", meaning: Set<(Feature, Bool)> = Set() }

// One or two sentences, each of which says up to three things of up to three animals.
fn Topics.line(self, edit rng: Rng) -> Line {
  var line = Line {}, cast = List<Text>()
  for _ in 0..rng.between(1, 2) {
    var subject = "They"
    if cast.is_empty() or rng.below(2) == 0 {
      cast = few_of(edit rng, rng.between(1, 3), @animals)
      names = cast.map(animal => if animal == "fox" { "foxes" } else { "{animal}s" })
      subject = listed(names)
    }

    var said = List<Text>()
    for _ in 0..rng.between(1, 3) {
      remark = @remark(edit rng)
      said.push(remark.words)
      for animal in cast {
        line.meaning.add((remark.phrase.of(animal), remark.is_missing))
      }
    }

    line.words.add("{subject} {listed(said)}. ")
  }

  line
}

fn listed(items: [Text]) -> Text {
  if items is [a, b, c] { "{a}, {b} and {c}" } else { items.join(" and ") }
}

// As when the Goat loses its mouth before it gets its teeth, and so can never chew.
fn needs_never_meet(mythology: Mythology, question: Question) -> Bool {
  needed = needs.of(question.phrase, question.animal)
  last_gain = needed.filter_map(need => mythology.origin_of(need)).max() else return false
  needed.any(need => mythology.loss_of(need) is some(loss) and loss < last_gain)
}

fn expect_a_busy_conversation_to_hold(seed: u16) {
  var mythology = Mythology(), rng = random.new(seed), chat = Conversation()
  topics = random_topics(edit rng)
  for _ in 0..10 {
    line = topics.line(edit rng)
    :ask(understood) = chat.understand(line.words) else panic("it's a plain line")
    questions = understood.questions
    heard = Set.of(questions.map(question => (question.feature(), question.is_missing)))
    expect (line.words, heard) == (line.words, line.meaning)

    before = copy mythology.tales
    reply = conversation.tell(edit mythology, questions)
    expect mythology.tales.filter(tale => before.has(tale)) == before

    // The reply has each new tale, and the tale for each question, unless it says why there's none.
    titles = mythology.tales.map(tale => tale.story.title)
    headings = reply.lines().map(row => copy row).filter(row => titles.has(row))
    expect headings == titles.filter(title => headings.has(title))
    expect mythology.tales.all(tale => before.has(tale) or headings.has(tale.story.title))
    for question in questions {
      if mythology.tales.first_where(tale => question.is_answered_by(tale)) is some(tale) {
        expect headings.has(tale.story.title)
      } else if needs_never_meet(mythology, question) {
        expect reply.contains("By the tales told so far")
      } else {
        expect question.phrase.look != "" and reply.contains("But {english.the(question.animal)} ")
      }
    }

    var again = copy mythology
    expect conversation.tell(edit again, questions) == reply and again == mythology
  }

  stories = mythology.tales.map(tale => tale.story)
  expect stories.all(story => story.hero != story.culprit)
  expect_features_only_while_had(stories)
  expect_true_landmarks(stories)
  expect_deeds_only_while_able(stories)
}

test "lists of animals, and lines with several features, keep every rule" (seed: u16) {
  set_time_limit(120s)
  expect_a_busy_conversation_to_hold(seed)
}

// A long search found these. In two, "smooth" or "spotted" could be taken for a deed. In the third,
// the Goat is asked about chewing, though it lost its mouth before it got its teeth.
test "so do the rare conversations" { expect_a_busy_conversation_to_hold(each(208, 2327, 24797)) }

// One line in any wording of a contest, with the title of each tale that it asks for.
fn line_of_contests(edit rng: Rng) -> (Text, List<Text>) {
  [winner, loser] =
    few_of(edit rng, 2, ["frog", "fox", "snake", "monkey"])[..] else panic("there are two")
  prizes = few_of(edit rng, rng.between(1, 2), parts)
  look = if rng.below(3) == 0 { "{one_of(edit rng, ["long", "short", "blue"])} " } else { "" }
  said = "{look}{listed(prizes)}"
  line = match rng.below(4) {
    0 => "The {winner} won the {loser}'s {said}"
    1 => "How did the {winner} win its {said} from the {loser}?"
    2 => "The {winner} got its {said} from the {loser}"
    else => "Why did the {loser} lose its {said} to the {winner}?"
  }

  (line, prizes.map(prize => "how the {winner} won the {loser}'s {prize}"))
}

test "named contests keep every rule, and bring no other winner or loser" (seed: u16) {
  set_time_limit(120s)
  var mythology = Mythology(), rng = random.new(seed)
  for _ in 0..12 {
    _ = ask(edit mythology, random_line(edit rng))
    (line, wanted) = line_of_contests(edit rng)
    (questions, before) = (reading.reading_of(line).questions, copy mythology.tales)
    reply = conversation.tell(edit mythology, questions)
    expect mythology.tales.filter(tale => before.has(tale)) == before
    for tale in mythology.tales.filter(tale => not before.has(tale)) {
      is_look = tale.story.phrase.look != "" and not tale.story.title.contains(" Won ")
      expect (line, is_look or wanted.has(tale.story.title.lower_ascii())) == (line, true)
    }

    said = reply.replace("\n", " ").lower_ascii()
    is_refused = said.contains(" another way! ") or said.contains("never a time")
    expect (line, is_refused) == (line, not wanted.all(title => said.contains("{title} ---")))

    // An untold contest is one that the earlier tales stand against, by their records or words.
    for question in questions.filter(asked => asked.prize() is not none) {
      is_shown = before.any(
        tale => tale.story.paragraphs.any(words => deeds.takes(words, question.phrase.stem))
      )
      expect is_shown or mythology.window(question.least_event()) is none
    }

    var again = copy mythology
    expect conversation.tell(edit again, questions) == reply and again == mythology
  }

  stories = mythology.tales.map(tale => tale.story)
  expect_features_only_while_had(stories)
  expect_true_landmarks(stories)
  expect_deeds_only_while_able(stories)
}
