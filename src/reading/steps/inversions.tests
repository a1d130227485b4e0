import /src/hearings { heard }
import /src/reading/reading

test heard {
  "Did you know that cows have spots?"                  => "cow spots"
  "Don't you know that cows have spots?"                => "cow spots"
  "Can you tell me why it has spots?"                   => "yak spots"
  "Does anybody remember why cows have spots?"          => "cow spots"
  "Is that why the cow has spots?"                      => "cow spots"
  "Snakes have legs, don't they?"                       => "snake legs"
  "The wug has wings and can count sheep backwards"     => "wug wings; wug count sheep backwards"
  "The wug has wings and has the head of a lion"        => "wug wings; wug head"
  "Wugs have wings and are always pink"                 => "wug wings; wug pink body"
  "Wugs have wings and are birds with horns"            => "wug wings; wug horns"
  "Mummy has wings"                                     => "mummy wings"
  "The wug has wings can it fly"                        => "wug wings; wug fly?"
  "The wug has wings and is the zorb fast?"             => "wug wings; zorb fast body?"
  "The wug has wings, are cats and dogs pink?"          => "wug wings; cat pink body?; dog pink body?"
  "The wug has wings and has horns and pigs have tails" => "wug wings; wug horns; pig tail"
  "The wug can sing and is the king of the sea and has wings" => "wug sing; wug wings"
  "The wug is big and has legs, it sings"               => "wug big body; wug legs; wug sing"
  "The wug eats grass, can it fly?"                     => "wug eat grass; wug fly?"
  "It is fast, can it fly?"                             => "yak fast body; yak fly?"
  "My sister is wondering, can cows fly?"               => "cow fly?"
  "The wug has wings and is the neck of the pig long?"  => "wug wings; pig long neck?"
  "This is a wug, does it have wings?"                  => "wug wings?"
  "Does the wug have wings? It has horns"               => "wug horns; wug wings?"
  "Can the wug yodel, and why does it have horns?"      => "wug horns; wug yodel?"
  "Is there an animal called a wug with wings?"         => "wug wings?"
  "Did I say that the wug has wings?"                   => "wug wings?"
}

expect reading.reading_of("Why, Mummy, does the cow have spots?").yes_or_no.is_empty()
expect reading.reading_of("Can you tell me about the cow?").introduced == "cow"

test "a long line of questions takes no more than its share of time" {
  expect reading.reading_of("can it fly and ".repeat(2000), ["yak"]).yes_or_no.size == 2000
  expect heard("mummy do ".repeat(2000)) == ""
}

test "whatever follows its opening word, a yes-or-no question calls for no tale" (
  opening: u8,
  picks: List<u8>,
) {
  openings =
    "do does did is are was were has have can could don't isn't can't hasn't".words().list()
  words = """
    is does can has got no not or and but , : the a its it they cow cow's wugs with that long tail
    legs fly so of name called animal this my made up mummy please about true uses to coat bunny
    """.words()
    .list()
  rest = picks.map(pick => words[Int(pick) % words.size]).join(" ")
  expect reading.reading_of("{openings[Int(opening) % openings.size]} {rest}", ["yak"]).questions
    == []
}
