import random
import /src/hearings { heard }
import /src/reading/reading
import /src/talks { Talk, after }

fn homes_in(line: Str) -> Text {
  homes = reading.reading_of(line).questions.filter(asked => asked.phrase.is_home())
  homes.map(asked => asked.phrase.as_predicate().replace("lives ", "")).join("; ")
}

// Each home, and a word of it that's in no tale's own words.
const places: List<(Text, Text)> = [
  ("in Africa", "Africa"),
  ("in the USA", "USA"),
  ("on the Isle of Skye", "Skye"),
  ("under the Red Sea", "Red Sea"),
]

const lines: List<Text> = [
  "Why does the # live _?",
  "Why doesn't the # live _?",
  "The # has a zorble@ and lives _",
  "The # has a zorble@, a wibble@ and a snorf@",
  "Does the # live _?",
  "Where does the # live?",
]

test "capitals change nothing else, and a home that was saved with them never lacks them" (
  seed: u16,
) {
  set_time_limit(120s)
  var typed = Talk {}, small = Talk {}, rng = random.new(seed), named = Set<Text>()
  for turn in 0..20 {
    (place, name) = places[rng.below(places.size)]
    has_capitals = rng.below(2) == 0
    line = lines[rng.below(lines.size)]
      .replace("#", if rng.below(3) == 0 { "zorb" } else { "wug" })
      .replace("@", "{turn}")
      .replace("_", if has_capitals { place } else { place.lower_ascii() })
    before = copy typed.mythology.tales
    said = typed.say(line)
    expect said.lower_ascii() == small.say(line.lower_ascii()).lower_ascii()

    // A tale that was told before stays word for word.
    stories = typed.mythology.tales.filter(tale => not before.has(tale)).map(tale => tale.story)
    if line.contains(name) and stories.any(story => story.phrase.is_home()) { named.add(name) }
    var fresh = stories.flat_map(story => story.paragraphs)
    if not said.contains("---") { fresh.push(said) }
    for words in fresh {
      expect not named.any(known => words.contains(known.lower_ascii()))
      expect not (line.contains(name) and words.contains(name.lower_ascii()))
    }
  }

  expect typed.mythology.tales.map(tale => tale.event)
    == small.mythology.tales.map(tale => tale.event)
}

test "a list of places with capitals is read as a list of ponds and rivers is" {
  form = each(
    "Why do wugs live in # and _?",
    "Why doesn't the wug live in # or _?",
    "Why do wugs like to live on # and _?",
    "Do wugs live in # and _?",
    "It lives in #, _ and on land",
    "Wugs live in #, _, and in caves",
    "Wugs live in # but not _",
    "Wugs live in # and also _",
    "Wugs live in # and _ too",
    "Wugs live in # and _ and spit",
    "Wugs live in # and _ with their mummies",
    "The wug is pink and lives in # and _",
    "The wug has wings, lives in # and _ and eats jam",
    "I made up a wug that lives in # and _",
  )
  common = heard(form.replace("#", "ponds").replace("_", "rivers"))
  expect common.contains(" rivers")
  for first in ["Africa", "the sea", "caves"] {
    for place in [
      "Asia", "Italy", "Wales", "New Zealand", "the USA", "south America", "Österreich",
    ] {
      // That may be another animal.
      if place == "the USA" and form.contains("but not") { continue }
      line = form.replace("#", first).replace("_", place)
      expect (line, heard(line)) == (line, common.replace("ponds", first).replace("rivers", place))
    }
  }
}

test homes_in {
  "Wugs live in Italy and France"                       => "in Italy; in France"
  "Wugs live in hot Africa and cold Russia"             => "in hot Africa; in cold Russia"
  "Why do wugs that live in Peru and Chad have tails?"  => "in Peru; in Chad"
  "Tigers live in India, China"                         => "in India; in China"
  "Wugs live in Africa, deserts and Asia"               => "in Africa; in Asia"
  "wugs live in africa and asia"                        => "in africa"
  "WUGS LIVE IN AFRICA AND YODEL"                       => "in africa"
  "Why Do Camels Live In Africa And Spit?"              => "in Africa"
  "Wugs live in Africa and visit Asia"                  => "in Africa"
  "Wugs live in Paint Town and paint"                   => "in Paint Town"
  "Wugs live in Africa and Zorbs have wings"            => "in Africa"
  "Lions live in Africa and Tigers in Asia"             => "in Africa"
  "Why do wugs live in Africa, Mummy?"                  => "in Africa"
  "Why Do Lions Live In The Zoo?"                       => "in the Zoo"
  "The Wug Lives On The Isle Of Man"                    => "on the Isle of Man"
  "The Wug Lives In A Cave Near London"                 => "in a Cave near London"
  "Moles Live Underground"                              => "underground"
  "WUGS LIVE IN AFRICA"                                 => "in africa"
  "Wugs live in south Africa"                           => "in south Africa"
  "Wugs live in Stratford-upon-Avon"                    => "in Stratford-upon-Avon"
  "Wugs live in Österreich"                             => "in Österreich"
  "Wugs like to live in New York, Mummy"                => "in New York"
  "Wugs live in big, dark Sherwood"                     => "in big dark Sherwood"
  "The wug lives in the Queen's Garden"                 => "in the Queen's Garden"
  "Why did wugs stop living in Peru?"                   => "in Peru"
  "Wugs live in Peru and in Chad"                       => "in Peru; in Chad"
  "Sea lions live in the sea"                           => "in the sea"
  "The Tree Frog lives in a tree"                       => "in a tree"
  "Wugs live in the sea with Sea Lions"                 => "in the sea"
  "Wugs live in Peru and the Sea Lion lives in the sea" => "in Peru; in the sea"
  "Crabs live in the Red Sea and fish live in the sea"  => "in the Red Sea; in the sea"
  "Wugs live in Turkey. Fleas live on a turkey"         => "in Turkey; on a turkey"
}

test "a name that looks like a plural gets no article" {
  var talk = Talk {}
  said = talk.say("Wugs live in Wales. Wugs live in caves")
  expect said.contains("left its home in Wales,")
}

test "a home that was saved small has its capital in the new tales of a line that gives it one" {
  var talk = Talk {}
  _ = talk.say("wugs live in africa")
  parts = List.filled_by(20, n => "It has a zorble{n}.").join(" ")
  _ = talk.say("The wug lives in Africa. {parts} It lives in caves.")
  texts = talk.mythology.tales.map(tale => tale.story.paragraphs.join(" "))
  expect texts.count(text => text.contains("africa")) == 1
  expect texts.any(text => text.contains("At that time the Wug lived in Africa."))
  expect texts.any(text => text.contains("left its home in Africa,"))
}

test "Africa keeps its capital, and a line in capitals has none" {
  var talk = Talk {}
  africa = talk.say("Why do lions live in Africa?")
  expect not africa.contains("africa") and africa.contains("came to live in Africa.")
  expect talk.say("why do lions live in africa") == africa
  expect talk.say("Where does the lion live?").starts_with("The Lion lives in Africa,")
  expect talk.say("Why do lions live in the zoo?").contains("left its home in Africa,")
  expect talk.say("WHY DO MOLES LIVE IN HOLES?").contains("came to live in holes.")
  expect talk.titles().size == 3
}

test "a second place is a second home" {
  var talk = after(["Why do elephants live in Africa and Asia?"])
  expect talk.titles()
    == ["How the Elephant Came to Live in Africa", "How the Elephant Came to Live in Asia"]
  _ = talk.say("Why do tigers live in India, China and Russia?")
  expect talk.titles().filter(title => title.contains("Tiger"))
    == ["India", "China", "Russia"][..].map(place => "How the Tiger Came to Live in {place}")
  camel = talk.say("Why do camels live in Africa and spit?")
  expect camel.contains("How the Camel Came to Live in Africa -")
    and camel.contains("How the Camel Learned to Spit -")
  expect talk.titles().size == 7
}
