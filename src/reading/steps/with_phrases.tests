import /src/features/needs
import /src/hearings { heard }
import /src/reading/reading
import /src/talks { Talk, after }

// Each has "live" for "_", or "lives" for "@", with all that follows it.
const forms: List<Text> = [
  "Why do wugs _?",
  "Why doesn't the polar bear _?",
  "Does the wug _?",
  "Wugs like to _",
  "It @",
  "The wug has wings and @",
  "The wug is pink and it @",
  "The wug @ and has wings",
  "The wug @, eats jam and is pink",
  "Wugs _ and like jam",
  "The wug @ and the zorb is pink",
  "The wug @ and its tail is long",
  "The wug @. It has wings",
  "The wug @, but can it fly?",
  "I made up a wug that @",
]

// What's typed, and what a tale of it says.
const companies: List<(Text, Text)> = [
  ("people", "people"),
  ("its mummy", "its mummy"),
  ("their families", "its family"),
  ("her big sister", "its big sister"),
  ("a hairy spider", "a hairy spider"),
  ("me", "me"),
  ("the cat's kittens", "the cat's kittens"),
  ("its mum, dad and baby brother", "its mum"),
  ("cats and dogs", "cats"),
  ("its mummy who has spots", "its mummy"),
  ("bats with big ears", "bats"),
]

test "after a home, whoever an animal lives with makes no difference" {
  (form, home) = (each(forms + ["The wug @, why?"]), each("in a cave", "underground"))
  alone = heard(form.replace("_", "live {home}").replace("@", "lives {home}"))
  expect alone.contains("live {home}")
  for (company, _) in companies {
    for joint in [" with", ", with", " together with"] {
      said = "{home}{joint} {company}"
      line = form.replace("_", "live {said}").replace("@", "lives {said}")
      expect (line, heard(line)) == (line, alone)
    }
  }
}

test "otherwise it's one knack, wherever living near people is" {
  form = each(forms)
  near = heard(form.replace("_", "live near people").replace("@", "lives near people"))
  expect near.contains("live near people")
  for (company, told) in companies {
    line = form.replace("_", "live with {company}").replace("@", "lives with {company}")
    expect (line, heard(line)) == (line, near.replace("near people", "with {told}"))
  }
}

test heard {
  "The wug lives with its mummy in a cave"           => "wug live with its mummy in a cave"
  "The wug lives with people, why?"                  => "wug live with people"
  "Dogs live with people but wolves don't"           => "dog live with people"
  "The wug lives on its own with a cat"              => "wug live on its own"
  "How did dogs learn to live with people?"          => "dog live with people"
  "The wug lives with its favourite toy"             => "wug live with its favourite toy"
  "The wug that lives in a cave with bats eats jam"  => "wug live in a cave; wug eat jam"
  "The wug that lives with people wants to fly"      => "wug live with people"
  "The wug lives with its mummy it has wings"        => "wug live with its mummy; wug wings"
  "The wug lives happily with people"                => "wug live happily with people"
  "The wug lives without its mummy"                  => "wug live without its mummy"
  "The wug lives in a cave without its mummy"        => "wug live in a cave"
  "The wug lives in a big, dark cave with its mummy" => "wug live in a big dark cave"
  "Wugs live in trees and caves with their mummies"  => "wug live in trees; wug live in caves"
  "The wug lives with its mummy and in a cave"       => "wug live with its mummy"
  "The wug is living with its mummy"                 => ""
  "The wug that lives with its mummy has wings"      => "wug live with its mummy; wug wings"
  "It lives in a cave with its mummy can it fly"     => "yak live in a cave; yak fly?"
  "The wug lives in a cave with its long tail"       => "wug live in a cave; wug long tail"
  "The wug lives in a cave with sharp spikes"        => "wug live in a cave"
  "The wug lives in a cave and digs with its claws"  => "wug live in a cave; wug dig; wug claws"
  "The cat has nine lives with spots"                => "cat nine lives; cat spots"
  "I live with my mummy"                             => ""
}

test "whoever an animal lives with isn't known to be its part" {
  [asked] = reading.reading_of("The wug lives with its mummy").questions[..] else panic("it's one")
  expect needs.surely_of(asked.phrase, "wug").map(need => need.stem) == ["to live"]
}

// Each deed, and the same with an "s".
const deeds: List<(Text, Text)> = [
  ("play", "plays"),
  ("fight", "fights"),
  ("build nests", "builds nests"),
  ("eat", "eats"),
  ("roll in the mud", "rolls in the mud"),
  ("like to paint", "likes to paint"),
]

const more_forms: List<Text> = [
  "The wug @",
  "The wug @, why?",
  "Why do polar bears and zorbs _?",
  "The wug has wings and the zorb @",
  "The wug that @ has wings",
  "The wug eats jam and @",
  "The wug lives in a cave and @",
]

const playthings: List<(Text, Text)> = [
  ("balls", "balls"),
  ("their toys", "its toys"),
  ("their mummies", "its mummy"),
  ("me", "me"),
  ("a big, red ball", "a big red ball"),
  ("sticks near the house", "sticks near the house"),
  ("balls so much", "balls"),
  ("sticks, stones and string", "sticks"),
  ("sticks and with stones", "sticks"),
  ("cats with long tails", "cats"),
  ("cats that have spots", "cats"),
  ("its hair brush", "its hair brush"),
  ("my hair", "my hair"),
  ("the cat's tail", "the cat's tail"),
]

test "to do anything with a thing is one knack, wherever giving milk is" {
  (form, (deed, does_it)) = (each(forms + more_forms), each(deeds))
  milk = heard(form.replace("_", "give milk").replace("@", "gives milk"))
  expect milk.contains("give milk")
  for (thing, told) in playthings {
    if form.contains("to _") and deed.contains(" to ") { continue }
    if form.contains("n't") and deed.contains(" to ") { continue }       // That's no tale.
    if form.contains("that @ ") and thing.contains("that") { continue }  // Whose are the wings?
    line = form.replace("_", "{deed} with {thing}").replace("@", "{does_it} with {thing}")
    knack = "{deed.trim_prefix("like to ")} with {told}"
    expect (line, heard(line)) == (line, milk.replace("give milk", knack))
  }
}

test "however it's put, what an animal plays, fights or builds with is never its part" {
  form = each(
    "Why is the wug # _?",
    "The wug is # _",
    "The wug likes # _",
    "The wug enjoys # _",
    "The wug has fun # _",
    "The wug has wings for # _",
    "Why did the wug stop # _?",
    "The wug % _",
    "The wug has wings and it % _",
    "The wug tries to $ _",
    "The wug has wings it uses to $ _",
    "The wug can $ all day, _",
    "Wugs $ in the mud and _",
    "Wugs $ games and dens _",
    "Wugs $ with their wings and _",
    "A wug with wings can $ _",
  )
  for (verb, past) in [("play", "played"), ("fight", "fought"), ("build", "built")] {
    for thing in ["zorbles", "its zorble", "a stick or a zorble", "its wings and a zorble"] {
      line = form
        .replace("#", "{verb}ing")
        .replace("%", past)
        .replace("$", verb)
        .replace("_", "with {thing}")
      parts = reading.reading_of(line).questions
        .filter(asked => asked.phrase.form != :knack and asked.phrase.stem is "zorble" | "stick")
      expect (line, parts.map(asked => asked.phrase.words())) == (line, [])
    }
  }
}

test heard {
  "Why do birds build with feathers?"                        => "bird build; bird feathers"
  "The wug digs with its long and sharp claws"               => "wug dig; wug long claws; wug sharp claws"
  "The wug digs with claws that are sharp"                   => "wug dig; wug claws; wug sharp claws"
  "The wug swims with its fins and tail"                     => "wug swim; wug fins; wug tail"
  "The wug plays with its tail and wool"                     => "wug play; wug tail"
  "The wug plays with balls and its tail"                    => "wug play with balls; wug tail"
  "The wug plays with its ball of wool"                      => "wug play with its ball of wool"
  "The wug plays with its favourite toy"                     => "wug play with its favourite toy"
  "The wug builds nests with twigs with its beak"            => "wug build nests with twigs; wug beak"
  "The wug sleeps with its eyes open"                        => "wug sleep with its eyes open"
  "Why do wugs wag their tails with joy?"                    => "wug wag its tail with joy"
  "The wug can swim without a float"                         => "wug swim without a float"
  "The wug can fly without wings"                            => "wug fly; wug not wings"
  "The wug eats soup with its spoon"                         => "wug eat soup"
  "The wug eats soup with a spoon"                           => "wug eat soup"
  "Why do wugs paint with brushes?"                          => "wug paint with brushes"
  "Why do polar bears paint with brushes?"                   => "polar bear paint with brushes"
  "Can the wug paint with brushes?"                          => "wug paint with brushes?"
  "The wug paints with brushes"                              => "wug paint with brushes"
  "It paints with brushes"                                   => "yak paint with brushes"
  "Wugs swim and paint with brushes"                         => "wug swim; wug paint with brushes"
  "The wug has a tail that paints with ink"                  => "wug tail"
  "The wug plays with balls when it is sunny"                => "wug play with balls"
  "Why do dogs play hide and seek with me?"                  => "dog play hide-and-seek with me"
  "The wug goes to bed with a teddy"                         => "wug go to bed with a teddy"
  "The wug flies with wings made of gold"                    => "wug fly; wug wings"
  "The wug plays with its wool toy"                          => "wug play with its wool toy"
  "The wug digs with claws and the zorb flies with wings"    => "wug dig; wug claws; zorb fly; zorb wings"
  "How did the leopard end up with spots?"                   => ""
  "It looks like a fish with gills"                          => "yak gills"
  "Imagine flying pigs with gills"                           => "flying pig gills"
  "Wugs are swimming monsters with gills"                    => "wug gills"
  "The wug is a monster with gills"                          => "wug gills"
  "The wug is a fly with gills"                              => "wug fly; wug gills"
  "The sea slugs with frills are pink"                       => "sea slug frills; sea slug pink body"
  "I made up a wug that can fly and eats hay with its trunk" => "wug fly; wug eat hay; wug trunk"
  "Flies with gills are pink"                                => "fly gills; fly pink body"
}

test "no \"with\" ever gets into a name or a part" (picks: List<u8>) {
  words = """
    why is does has can not and , that with with with the a its it wug wugs cat's tail big likes to
    plays paint balls lives when
    """.words()
    .list()
  line = picks.first_items(10).map(pick => words[Int(pick) % words.size]).join(" ")
  for asked in reading.reading_of(line, ["yak"]).questions {
    said = if asked.phrase.form == :knack {
      asked.phrase.noun.cut(' ').0
    } else {
      asked.phrase.words()
    }

    expect (line, "{asked.animal} {said}".contains("with")) == (line, false)
  }
}

expect heard("Its baby playing with balls is small") == ""

test "a fear is no part, and nor is whoever an animal lives with" {
  var talk = Talk {}
  fear = talk.say("Why do elephants have a fear of mice?")
  expect talk.titles() == ["How the Elephant Came to Fear Mice"]
  expect talk.say("Why are elephants terrified of mice?") == fear
  cave = talk.say("The wug lives in a cave with its mummy")
  expect cave.starts_with("How the Wug Came to Live in a Cave -")
  people = talk.say("Why do dogs live with people?")
  expect people.starts_with("How the Dog Learned to Live With People -")
  expect talk.say("Where do dogs live?") == "No tale tells yet where the Dog lives."
  expect talk.titles().size == 3
}

test "to do something with a thing is one knack" {
  var talk = Talk {}
  balls = talk.say("Why do dogs like to play with balls?")
  expect talk.titles() == ["How the Dog Learned to Play With Balls"]
  expect talk.say("Why do dogs play with balls?") == balls
  expect talk.say("Do dogs play with balls?")
    == `The Dog can play with balls, as you can read in "How the Dog Learned to Play With Balls".`
  for line in [
    "Why do cats play with wool?",
    "Why do cats fight with dogs?",
    "Why does my dog play with me?",
    "Why do birds build nests with twigs?",
  ] {
    _ = talk.say(line)
  }

  expect talk.titles().sorted() == [
    "How the Bird Learned to Build Nests With Twigs",
    "How the Cat Learned to Fight With Dogs",
    "How the Cat Learned to Play With Wool",
    "How the Dog Learned to Play With Balls",
    "How the Dog Learned to Play With Me",
  ]
  expect talk.say("Does the cat have wool?").starts_with("No tale tells yet")
}

test "a part that the teller knows still gets its own tale" {
  talk = after([
    "Why do dogs dig with their paws?",
    "Why do cats play with their tails?",
    "The wug is a monster with horns",
  ])
  gains = talk.mythology.tales.filter_map(tale => tale.event.gained)
  expect talk.titles().size == 5
  expect gains.map(gain => "{gain.animal} {gain.stem}").sorted()
    == ["cat tail", "cat to play", "dog foot", "dog to dig", "wug horn"]
}

test "the wug plays with toys, and is no Wug Play" {
  var talk = after(["Why do cats drink milk?", "Why do pigs play in mud?"])
  toys = talk.say("The wug plays with toys")
  expect toys.starts_with("How the Wug Learned to Play With Toys -")
  expect talk.say("I made up a wug. It likes to play with toys.") == toys
  expect talk.titles().size == 3
}
