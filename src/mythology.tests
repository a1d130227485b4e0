import ./features/phrases

const story = Story {
  hero: "bear",
  culprit: "fox",
  phrase: phrases.body,
  mishap: "",
  is_trick: true,
  title: "",
  paragraphs: [],
}

const tail = Feature { animal: "bear", stem: "tail" }
const long_tail = Feature { animal: "bear", stem: "tail", look: "long" }
const fox_tail = Feature { animal: "fox", stem: "tail" }

fn mythology_of(events: [Event]) -> Mythology {
  var mythology = Mythology()
  for at, event in events { expect mythology.insert(at, Tale { event, story }) }

  mythology
}

test "an origin goes before the first use" {
  mythology = mythology_of([Event {}, Event { used: [long_tail] }, Event { used: [tail] }])
  expect mythology.window(Event { gained: tail }) == Window { first: 0, last: 1 }
}

test "a use goes between the gain and the loss" {
  mythology = mythology_of([Event { gained: tail }, Event {}, Event { lost: tail }])
  expect mythology.window(Event { used: [tail] }) == Window { first: 1, last: 2 }
  expect mythology.window(Event { gained: long_tail }) == Window { first: 1, last: 2 }
  expect mythology.loss_of(long_tail) == 2
  expect mythology.loss_of(fox_tail) is none
}

test "a tail can't be won if the winner needs it before the loser is done with it" {
  win = Event { gained: fox_tail, lost: tail }
  bear_uses = Event { used: [tail] }
  fox_uses = Event { used: [fox_tail] }
  expect mythology_of([bear_uses, fox_uses]).window(win) == Window { first: 1, last: 1 }
  expect mythology_of([fox_uses, bear_uses]).window(win) is none
}

test "a second origin is refused wherever it is put" {
  var mythology = mythology_of([Event { gained: tail }, Event { lost: tail }])
  expect not mythology.insert(each(-1..=3), Tale { event: Event { gained: tail }, story })
  expect mythology.tales.size == 2
}

test "a tale can't use what it is about to explain" {
  expect Mythology().window(Event { gained: tail, used: [long_tail] }) is none
}
