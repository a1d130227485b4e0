import /src/hearings { heard }
import /src/talks { after }

test "the snake loses its arms and its legs" {
  var talk = after(["How did the snake lose its arms and legs?"])
  expect talk.endings().sorted() == ["Arms", "Legs"]
  expect talk.say("Does the snake have legs?").starts_with("The Snake has no legs any more,")
}

// What the Pig loses, and what it gains.
fn changes_after(line: Text) -> (List<Text>, List<Text>) {
  events = after([line]).mythology.tales.map(tale => tale.event)
  (
    events
      .filter_map(event => event.lost)
      .filter(part => part.animal == "pig")
      .map(part => part.stem)
      .sorted(),
    events
      .filter_map(event => event.gained)
      .filter(part => part.animal == "pig")
      .map(part => part.stem),
  )
}

test changes_after {
  "The pig lost its tail, wings and horns" => (["horn", "tail", "wing"], [])
  "The pig lost its tail and grew wings"   => (["tail"], ["wing"])
}

// Each has the list for "_", with what else it says.
const forms: List<(Text, Text)> = [
  ("How did the pig lose _?", ""),
  ("The pig lost _", ""),
  ("It has lost _ in a storm", ""),
  ("Why do pigs lose _, Mummy?", ""),
  ("The pig loses _, why?", ""),
  ("The pig lacks _", ""),
  ("Why is the pig missing _?", ""),
  ("The pig lost _ to the wind", ""),
  ("The pig lost _ and grew fins and spots", "; pig fins; pig spots"),
  ("The pig lost _ but has fins and spots", "; pig fins; pig spots"),
  ("The pig lost _, and is pink and big", "; pig pink body; pig big body"),
  ("The pig lost _ and sings", "; pig sing"),
  ("The pig lost _ and eats jam and hay", "; pig eat jam; pig eat hay"),
  ("The pig lost _ and its nose is long", "; pig long nose"),
  ("The pig lost _ and the cow has fins and spots", "; cow fins; cow spots"),
  ("The pig lost _ and zorbs eat jam", "; zorb eat jam"),
  ("The pig lost _, and does it have fins and spots?", "; pig fins?; pig spots?"),
  ("The pig lost _ and why does it have fins and spots?", "; pig fins; pig spots"),
  ("The pig that lost _ is pink", "; pig pink body"),
]

// What's typed, and what's then lost. A part with a look gets no tale of its loss.
const items: List<(Text, Text)> = [
  ("its tail", "tail"),
  ("wings", "wings"),
  ("all its teeth", "teeth"),
  ("both of its horns", "horns"),
  ("a beak", "beak"),
  ("its zorbles", "zorbles"),
  ("back feet", "back feet"),
  ("its long legs", ""),
  ("front legs", ""),
  ("its black and white stripes", ""),
]

const joints: List<Text> = [
  " and ", ", ", ", and ", " and also ", " and then ", " as well as ", " or ",
]

test "losing reaches to the end of its list, and no further" (picks: List<(u8, u8)>) {
  set_time_limit(120s)
  var list = "its arms", lost = "pig not arms"
  for (joint, item) in picks.first_items(4) {
    (typed, told) = items[Int(item) % items.size]
    list.add("{joints[Int(joint) % joints.size]}{typed}")
    if told != "" { lost.add("; pig not {told}") }
  }

  for (form, more) in forms {
    line = form.replace("_", list)
    expect (line, heard(line, "pig")) == (line, lost + more)
  }
}

test heard {
  "The pig has no legs and big eyes"                        => "pig not legs; pig big eyes"
  "The pig lost its long tail and legs"                     => "pig not legs"
  "The pig lost its tail in a fight and its ears in a race" => "pig not tail; pig not ears"
  "The pig lost its tail, Mummy, and its ears"              => "pig not tail; pig not ears"
  "The pig lost its tail, which was pink, and its ears"     => "pig not tail; pig pink tail; pig not ears"
  "The pig lost its tail and its roar"                      => "pig not tail; pig not roar"
  "The pig lost its tail and its fear of mice"              => "pig not tail; pig not fear mice"
  "The pig lost its fear of mice and dogs and its tail"     => "pig not fear mice; pig not fear dogs; pig not tail"
  "The pig lost its tail and ears to the cow"               => "cow < pig tail; cow < pig ears"
  "The pig lost its tail to the cow and its roar"           => "cow < pig tail; pig not roar"
  "The pig lost its tail and the zorb its horns and wings"  => "pig not tail; zorb not horns; zorb not wings"
  "The pig lost its tail and won the cow's horns and wings" => "pig < cow horns; pig < cow wings; pig not tail"
  "The pig lost its tail, but also its ears"                => "pig not tail; pig not ears"
  "The pig wants to lose its tail and ears"                 => ""
}

test "a verb that the reader doesn't know ends the list too" {
  verb = each("grows", "gained", "kept its", "sprouted some", "found")
  expect not heard("The pig lost its tail and {verb} wings and horns", "pig").contains("not horns")
}

expect not heard("I made up a wug that lost its tail and its nose is long", "pig")
  .contains("not nose")

expect heard("The pig lost its tail, in a storm, and its ears", "pig").ends_with("pig not ears")

test "to be deaf or legless is to have lost the hearing or the legs" {
  var talk = after(["Why is the snake deaf?", "The snake is legless"])
  titles: List<Text> = [
    "How the Snake Lost Its Power to Hear",
    "How the Spider Won the Snake's Legs",
  ]
  expect talk.titles().sorted() == titles
  told = copy talk.mythology
  expect talk.say("Why can't snakes hear?").starts_with("{titles[0]} -")
  expect talk.say("Why does the snake have no legs?").starts_with("{titles[1]} -")
  expect talk.mythology == told
  expect talk.say("Can snakes hear?").starts_with("The Snake can't hear any more,")
}
