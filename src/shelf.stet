// Keeps the mythology in a file between runs.
import error
import io
import json
import ./conversation
import ./mythology { Mythology }
import ./older_books
import ./reading/reading { Reading }

pub fn load(path: Path) -> Mythology {
  saved = io.read(path) catch io.Error { reason: :missing, .. } { return Mythology() }
  decode(path, saved)
}

// Returns the book's animals, if the line can't be read without them.
pub fn animals_for(path: Path, line: Str) -> List<Text> {
  if reading.needs_the_book(line) { load(path).animals() } else { [] }
}

// Returns the reply once its new tales are saved, so a child never hears one that's then forgotten.
// Other runs wait meanwhile, so that two of them can't each give one feature an origin.
pub fn ask(path: Path, heard: Reading) -> Text {
  claim if heard.questions.is_empty() { io.update never called }
  claim never uses files except [files.read, io.update]

  if heard.questions.is_empty() {
    var mythology = load(path)
    return respond(edit mythology, heard)
  }

  var reply = ""
  io.update(path, contents => {
    var mythology = if contents is some(saved) { decode(path, saved) } else { Mythology() }
    reply = respond(edit mythology, heard)
    "{json.encode(mythology)}\n".into_bytes()
  })

  reply
}

fn respond(edit mythology: Mythology, heard: Reading) -> Text {
  asked = older_books.as_first_answered(mythology, heard)
  conversation.respond(edit mythology, asked)
}

// Decoding also tests Mythology's claims, so a file whose tales contradict each other is refused.
fn decode(path: Path, saved: [u8]) -> Mythology {
  json.decode_saved<Mythology>(saved) catch e {
    fail error.other("{path} doesn't hold a mythology that I can read: {e}")
  }
}
