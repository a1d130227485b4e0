fn heard(line: Str) -> Text {
  reading.reading_of(line, ["yak"]).questions
    .map(
      asked => "{asked.animal} {if asked.is_missing { "not " } else { "" }}{asked.phrase.words()}"
    )
    .join("; ")
}

test "giving, rolling, burying and coming out are read wherever making honey is" {
  form = each(
    "Why do wugs _?",
    "Why doesn't the polar bear _?",
    "How come the wug @?",
    "Wugs and zorbs _",
    "It @",
    "The wug has wings and @",
    "The wug can moo, @ and is pink",
    "I made up a wug that @",
    "It has wings, and does it _?",
  )
  for (knack, does_it) in [
    ("give milk", "gives milk"),
    ("roll in the mud", "rolls in the mud"),
    ("bury nuts", "buries nuts"),
    ("come out at night", "comes out at night"),
  ] {
    honey = heard(form.replace("_", "make honey").replace("@", "makes honey"))
    expect honey != ""
    expect heard(form.replace("_", knack).replace("@", does_it))
      == honey.replace("make honey", knack)
  }
}

test heard {
  "Why do cows give us milk?"                   => "cow give milk"
  "The dog buries bones and sticks"             => "dog bury bones"
  "The wug has rolls on its back"               => "wug rolls"
  "The wug has horns that come out of its head" => "wug horns"
  "The wug has wings and they give it lift"     => "wug wings"
  "Why do its spots come out at night?"         => ""
  "Give me a story"                             => ""
}
