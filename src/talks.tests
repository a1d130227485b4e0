// A conversation for tests to have.
import json
import ./book
import ./conversation { Conversation, Request }
import ./mythology { Mythology }

// The `replies` are as they would be printed.
pub data Talk {
  chat: Conversation = Conversation(),
  mythology: Mythology = Mythology(),
  replies: List<Text> = [],
}

// Returns the reply, with its line breaks taken out.
pub fn Talk.say(edit self, line: Str) -> Text {
  reply: Text = match @chat.understand(line, @mythology.animals()) {
    :ask(heard) => conversation.respond(edit @mythology, heard)
    :contents(animal) => book.contents(@mythology, animal)
    :book => book.collection(@mythology)
    :unclear => conversation.puzzled
    :help | :quit => panic("this line asks for no tales")
  }

  @replies.push(reply)
  reply.words().list().join(" ")
}

// For a test that reads the reply without regard to its capitals.
pub fn Talk.say_lower(edit self, line: Str) -> Text { @say(line).lower_ascii() }

pub fn Talk.titles(self) -> List<Text> { @mythology.tales.map(tale => tale.story.title) }

pub fn after(lines: [Text]) -> Talk {
  var talk = Talk {}
  for line in lines { _ = talk.say(line) }
  talk
}

pub fn reopened(saved: [u8]) -> Talk { Talk { mythology: json.decode_saved<Mythology>(saved) } }

// The last `count` words of each title, since an origin may be got or won.
pub fn Talk.endings(self, count: Size = 1) -> List<Text> {
  @titles().map(title => title.words().list().last_items(count).join(" "))
}

// Whether each was got or won, in the order of the alphabet.
pub fn Talk.origins(self) -> List<Text> {
  @mythology.tales
    .filter_map(tale => {
      "{(try tale.event.gained).animal} {tale.story.phrase.as_predicate()}"
    })
    .sorted()
}

// A title is the line above a rule.
pub fn titles_in(reply: Str) -> List<Text> {
  lines = reply.lines()
  var found = List<Text>()
  for at in 1..lines.size {
    if lines[at].starts_with("---") { found.push(lines[at - 1]) }
  }

  found
}

pub fn request(line: Str) -> Request {
  var chat = Conversation()
  chat.understand(line)
}

// Returns all that the lines ask about, once they have been read in turn.
pub fn features_in(lines: [Str]) -> List<Text> {
  var chat = Conversation(), heard = List<Text>()
  for line in lines {
    :ask(understood) = chat.understand(line) else continue
    heard.append(understood.questions.map(asked => "{asked.animal} {asked.phrase.as_predicate()}"))
  }

  heard
}
