// Reads a line, prints the teller's reply, and goes on until the child says goodbye.
import cli
import io
import ./conversation { Conversation }
import ./mythology { Mythology }

// Tells how any animal came to be the way it is. Type a question on each line, or "help".
data Options {}

Options is cli.Cli

fn talk() {
  if Terminal.is_terminal(:input) {
    Console.print("HOW THE COW GOT ROUND\n\n{conversation.help}\n")
  }

  var chat = Conversation(), mythology = Mythology(), input = io.stdin()
  while input.read_line() is some(bytes) {
    line = bytes.utf8_lossy()
    if line.is_blank() { continue }
    reply = chat.reply(edit mythology, line) else return
    Console.print("\n{reply}\n")
  }
}

fn main() -> u8 {
  _ = cli.read<Options>("cow") catch e { return cli.report(e) }
  talk() catch e { return io.report(1, "cow: {e}") }
  0
}
