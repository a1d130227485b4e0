// Reads a line, prints the teller's reply, and goes on until the child says goodbye.
must only panic explicitly

import cli
import io
import ./book
import ./conversation { Conversation }
import ./names/animal_names
import ./shelf

// Tells how any animal came to be the way it is. Type a question on each line, or "help".
data Options {
  file: cli.File?,  // where the tales are kept, if not in mythology.json
}

Options is cli.Cli { file as "FILE" }

fn talk(path: Path) {
  if Terminal.is_terminal(:input) {
    Console.print("HOW THE COW GOT ROUND\n\n{conversation.help}\n")
  }

  var chat = Conversation(), input = io.stdin()
  while input.read_line() is some(bytes) {
    line = bytes.utf8_lossy()
    if line.is_blank() { continue }
    reply: Text = match chat.understand(line, shelf.animals_for(path, line)) {
      :ask(heard) => shelf.ask(path, heard)
      :book => book.collection(shelf.load(path))
      :contents(animal) => {
        mythology = shelf.load(path)
        book.contents(mythology, animal.map(name => animal_names.as_told(mythology, name)))
      }
      :help => conversation.help
      :unclear => conversation.puzzled
      :quit => return
    }

    Console.print("\n{reply}\n")
  }
}

fn main() -> u8 {
  options = cli.read<Options>("cow") catch e { return cli.report(e) }
  talk(if options.file is some(file) { file.path() } else { "mythology.json" }) catch e {
    return io.report(1, "cow: {e}")
  }

  0
}
