import ./talks { after }

test "the snake loses its arms and its legs" {
  var talk = after(["How did the snake lose its arms and legs?"])
  expect talk.endings().sorted() == ["Arms", "Legs"]
  expect talk.say("Does the snake have legs?").starts_with("The Snake has no legs any more,")
}

// What the Pig loses, and what it gains.
fn changes_after(line: Text) -> (List<Text>, List<Text>) {
  events = after([line]).mythology.tales.map(tale => tale.event)
  (
    events
      .filter_map(event => event.lost)
      .filter(part => part.animal == "pig")
      .map(part => part.stem)
      .sorted(),
    events
      .filter_map(event => event.gained)
      .filter(part => part.animal == "pig")
      .map(part => part.stem),
  )
}

test changes_after {
  "The pig lost its tail, wings and horns" => (["horn", "tail", "wing"], [])
  "The pig lost its tail and grew wings"   => (["tail"], ["wing"])
}
