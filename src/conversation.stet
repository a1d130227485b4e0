// Works out what each line asks for, and answers its questions.
import ./book
import ./english { the }
import ./mythology { Mythology }
import ./reading
import ./sentences
import ./teller { Question }

pub const help = """
  Ask about any animal, real or invented, or describe one:
    Why does the giraffe have a long neck?
    How did the cow get round?
    Why does the frog have no tail?
    Why can the bat fly?
    A snorgle has blue spots, three eyes and a curly tail.
  Or say:
    book             to read every tale, in the order that they happened
    contents         to list their titles
    about the cow    to list the tales that one animal is in
    help             to see this again
    quit             to stop
  """

pub const puzzled = """
  I didn't catch an animal and a feature there. Try "Why does the cow have a
  round belly?", or say "help".
  """

pub type Request = ask(List<Question>) | book | contents(animal: Text?) | help | quit | unclear

// `animals` were last talked about. "They" stands for all of them, and "it" for the last.
pub type Conversation { animals: List<Text> = [] }

pub fn Conversation.new() -> Conversation { Conversation {} }

pub fn Conversation.understand(edit self, line: Str) -> Request {
  words = sentences.split(line).flat_map(sentence => sentence)
  match words.join(" ") {
    "quit" | "exit" | "bye" | "goodbye" | "goodnight" | "good night" => return :quit
    "help" | "" => return :help
    "book" | "collection" => return :book
    "contents" | "list" => return :contents(none)
    else => {}
  }

  heard = reading.reading_of(line, @animals)
  if heard.questions.is_empty() and heard.introduced is none {
    @animals.clear()
    return :unclear
  }

  @animals = heard.animals
  if heard.questions.is_empty() { :contents(heard.introduced) } else { :ask(heard.questions) }
}

// Tells each tale that the questions call for, once, and in mythical order.
pub fn tell(edit mythology: Mythology, questions: [Question]) -> Text {
  make_up_tales(edit mythology, questions)
  reply_to(mythology, questions)
}

fn make_up_tales(edit mythology: Mythology, questions: [Question]) {
  for question in questions {
    if teller.opposite_of(mythology, question) is not none { continue }
    for step in question.steps() {
      _ = teller.answer(edit mythology, step, alongside: questions)
    }
  }
}

// This only reads, once every new tale is in, so the same line gets the same reply again.
fn reply_to(mythology: Mythology, questions: [Question]) -> Text {
  var parts = List<Text>(), answered = List<Question>()
  for question in questions {
    if teller.opposite_of(mythology, question) is some(at) {
      told = mythology.tales[at].story
      parts.push_unique(
        book.wrapped(
          "But {the(told.hero)} {told.phrase.as_predicate()}! What has been told stays true."
        )
      )
      answered.push(Question { animal: told.hero, phrase: told.phrase })
      continue
    }

    for step in question.steps() {
      if not mythology.tales.any(tale => step.is_answered_by(tale)) {
        claimed = "{the(step.animal)} {step.phrase.as_predicate(is_past: true)}"
        parts.push_unique(
          book.wrapped("By the tales told so far, there was never a time when {claimed}.")
        )
      }

      answered.push(step)
    }
  }

  for at, tale in mythology.tales {
    if not answered.any(question => question.is_answered_by(tale)) { continue }
    parts.push(book.page(tale.story, tale.story.title))
    remarks = [book.placement(mythology, at), book.later_loss(mythology, tale)][..].filter_map(
      remark => remark
    )
    if not remarks.is_empty() { parts.push(book.wrapped("({remarks.join(" ")})")) }
  }

  parts.join("\n\n")
}
