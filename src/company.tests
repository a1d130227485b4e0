import ./reading

fn heard(line: Str) -> Text {
  found = reading.reading_of(line, ["yak"])
  told = found.questions.map(
    asked => "{asked.animal} {if asked.is_missing { "not " } else { "" }}{asked.phrase.words()}"
  )
  (told + found.yes_or_no.map(asked => "{asked.animal} {asked.phrase.words()}?")).join("; ")
}

// Each has "live" for "_", or "lives" for "@", with all that follows it.
const forms: List<Text> = [
  "Why do wugs _?",
  "Why doesn't the polar bear _?",
  "Does the wug _?",
  "Wugs like to _",
  "It @",
  "The wug has wings and @",
  "The wug is pink and it @",
  "The wug @ and has wings",
  "The wug @, eats jam and is pink",
  "Wugs _ and like jam",
  "The wug @ and the zorb is pink",
  "The wug @ and its tail is long",
  "The wug @. It has wings",
  "The wug @, but can it fly?",
  "I made up a wug that @",
]

// What's typed, and what a tale of it says.
const companies: List<(Text, Text)> = [
  ("people", "people"),
  ("its mummy", "its mummy"),
  ("their families", "its family"),
  ("her big sister", "its big sister"),
  ("a hairy spider", "a hairy spider"),
  ("me", "me"),
  ("the cat's kittens", "the cat's kittens"),
  ("its mum, dad and baby brother", "its mum"),
  ("cats and dogs", "cats"),
  ("its mummy who has spots", "its mummy"),
  ("bats with big ears", "bats"),
]

test "after a home, whoever an animal lives with makes no difference" {
  (form, home) = (each(forms + ["The wug @, why?"]), each("in a cave", "underground"))
  alone = heard(form.replace("_", "live {home}").replace("@", "lives {home}"))
  expect alone.contains("live {home}")
  for (company, _) in companies {
    for joint in [" with", ", with", " together with"] {
      said = "{home}{joint} {company}"
      line = form.replace("_", "live {said}").replace("@", "lives {said}")
      expect (line, heard(line)) == (line, alone)
    }
  }
}

test "otherwise it's one knack, wherever living near people is" {
  form = each(forms)
  near = heard(form.replace("_", "live near people").replace("@", "lives near people"))
  expect near.contains("live near people")
  for (company, told) in companies {
    line = form.replace("_", "live with {company}").replace("@", "lives with {company}")
    expect (line, heard(line)) == (line, near.replace("near people", "with {told}"))
  }
}

test heard {
  "The wug lives with its mummy in a cave"           => "wug live with its mummy in a cave"
  "The wug lives with people, why?"                  => "wug live with people"
  "Dogs live with people but wolves don't"           => "dog live with people"
  "The wug lives on its own with a cat"              => "wug live on its own"
  "How did dogs learn to live with people?"          => "dog live with people"
  "The wug lives with its favourite toy"             => "wug live with its favourite toy"
  "The wug that lives in a cave with bats eats jam"  => "wug live in a cave; wug eat jam"
  "The wug that lives with people wants to fly"      => "wug live with people"
  "The wug lives with its mummy it has wings"        => "wug live with its mummy; wug wings"
  "The wug lives happily with people"                => "wug live happily with people"
  "The wug lives without its mummy"                  => "wug live without its mummy"
  "The wug lives in a cave without its mummy"        => "wug live in a cave"
  "The wug lives in a big, dark cave with its mummy" => "wug live in a big dark cave"
  "Wugs live in trees and caves with their mummies"  => "wug live in trees; wug live in caves"
  "The wug lives with its mummy and in a cave"       => "wug live with its mummy"
  "The wug is living with its mummy"                 => ""
  "The wug that lives with its mummy has wings"      => "wug live with its mummy; wug wings"
  "It lives in a cave with its mummy can it fly"     => "yak live in a cave; yak fly?"
  "The wug lives in a cave with its long tail"       => "wug live in a cave; wug long tail"
  "The wug lives in a cave with sharp spikes"        => "wug live in a cave"
  "The wug lives in a cave and digs with its claws"  => "wug live in a cave; wug dig; wug claws"
  "The cat has nine lives with spots"                => "cat nine lives; cat spots"
  "I live with my mummy"                             => ""
}

test "whoever an animal lives with isn't on record as its part" {
  [asked] = reading.reading_of("The wug lives with its mummy").questions[..] else panic("it's one")
  expect asked.phrase.needs("wug").map(need => need.stem) == ["to live"]
}
