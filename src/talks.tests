// A conversation for tests to have.
import json
import ./book
import ./conversation { Conversation }
import ./mythology { Mythology }

pub data Talk { chat: Conversation = Conversation(), mythology: Mythology = Mythology() }

// Returns the reply, with its line breaks taken out.
pub fn Talk.say(edit self, line: Str) -> Text {
  reply: Text = match @chat.understand(line, @mythology.animals()) {
    :ask(heard) => conversation.respond(edit @mythology, heard)
    :contents(animal) => book.contents(@mythology, animal)
    else => conversation.puzzled
  }

  reply.words().list().join(" ")
}

pub fn Talk.titles(self) -> List<Text> { @mythology.tales.map(tale => tale.story.title) }

pub fn after(lines: [Text]) -> Talk {
  var talk = Talk {}
  for line in lines { _ = talk.say(line) }
  talk
}

pub fn reopened(saved: [u8]) -> Talk { Talk { mythology: json.decode_saved<Mythology>(saved) } }

// The last `count` words of each title, since an origin may be got or won.
pub fn Talk.endings(self, count: Size = 1) -> List<Text> {
  @titles().map(title => title.words().list().last_items(count).join(" "))
}
