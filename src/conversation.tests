fn last_reply(lines: [Str]) -> Text {
  var chat = Conversation(), mythology = Mythology(), reply = ""
  for line in lines {
    reply = match chat.understand(line) {
      :ask(questions) => tell(edit mythology, questions)
      :book => book.collection(mythology)
      :contents(animal) => book.contents(mythology, animal)
      else => panic("this line asks for no tales")
    }
  }

  reply
}

fn request(line: Str) -> Request {
  var chat = Conversation()
  chat.understand(line)
}

// A title is the line above a rule.
fn titles(reply: Str) -> List<Text> {
  lines = reply.lines()
  var found = List<Text>()
  for at in 1..lines.size {
    if lines[at].starts_with("---") { found.push(lines[at - 1]) }
  }

  found
}

test "a description brings a tale for each feature" {
  expect titles(last_reply(["A wug is pink and has big ears and spots"])).sorted()
    == ["How the Wug Got Its Big Ears", "How the Wug Got Its Spots", "How the Wug Got Pink"]
}

test "a tail is got before it is curled, and is told just once" {
  expect titles(last_reply([each("the pig has a curly tail", "the pig has a tail that is curly")]))
    == ["How the Pig Got Its Tail", "How the Pig Got Its Curly Tail"]
}

test "the book is in mythical order, and not in the order of asking" {
  asked = ["why is the giraffe's neck long", "why does it have a neck"]
  expect titles(last_reply([asked[0], asked[1], "book"]))
    == ["1. How the Giraffe Got Its Neck", "2. How the Giraffe Got Its Long Neck"]
  expect last_reply([asked[0], asked[1], "contents"])
    == "1. How the Giraffe Got Its Neck\n2. How the Giraffe Got Its Long Neck"
  expect last_reply(asked)
    .ends_with("(This happened before \"How the Giraffe Got Its Long Neck\".)")
}

test "the opposite of what has been told is refused" {
  reply = last_reply(["the giraffe has a long neck", "why is its neck so short"])
  expect reply.starts_with("But the Giraffe has a long neck!")
  expect titles(reply) == ["How the Giraffe Got Its Long Neck"]
}

expect last_reply(["the cow has a round belly", "why is it so thin"]).starts_with("But the Cow has")

test "asking about an animal makes it the subject" {
  expect last_reply(["tell me about wugs"]).starts_with("I have no tales of the Wug yet.")
  expect last_reply(["tell me about wugs", "it is pink", "about the wug"])
    == "1. How the Wug Got Pink"
}

expect request("hello") == :unclear
expect request("Help!") == :help
expect last_reply(["book"]).starts_with("No tales")
expect request("Good night.") == :quit

test "a feature that has been lost still has its origin, and the child is told where it went" {
  reply = last_reply(["the wug has no zorble", "why does it have a zorble"])
  expect titles(reply) == ["How the Wug Got Its Zorble"]
  expect reply.replace("\n", " ")
    .ends_with("But it didn't last, as you can read in \"How the Wug Lost Its Zorble\".)")
}
