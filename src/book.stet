// Lays tales out for reading.
import unicode
import unicode/wrapping
import ./english { the }
import ./mythology { Mythology, Tale }
import ./narration { Story }

const width = 76.0

const no_tales = "No tales have been told yet. Ask me about an animal!"

pub fn wrapped(text: Str) -> Text {
  wrapping.at_spaces(text, width, word => F64(unicode.display_width(word))).join("\n")
}

pub fn page(story: Story, heading: Str) -> Text {
  rule = "-".repeat(unicode.display_width(heading))
  "{heading}\n{rule}\n{story.paragraphs.map(paragraph => wrapped(paragraph)).join("\n\n")}"
}

pub fn collection(mythology: Mythology) -> Text {
  if mythology.tales.is_empty() { return no_tales }
  var pages = List<Text>()
  for at, tale in mythology.tales { pages.push(page(tale.story, numbered(at, tale.story))) }
  pages.join("\n\n\n")
}

// Lists the titles in mythical order: all of them, or those of the tales that an animal is in.
pub fn contents(mythology: Mythology, animal: Text? = none) -> Text {
  var lines = List<Text>()
  for at, tale in mythology.tales {
    if animal is none or animal == tale.story.hero or animal == tale.story.culprit {
      lines.push(numbered(at, tale.story))
    }
  }

  if not lines.is_empty() { return lines.join("\n") }
  name = animal else return no_tales
  wrapped("I have no tales of {the(name)} yet. What does it look like? Say \"it has\" and tell me.")
}

fn numbered(at: Int, story: Story) -> Text { "{at + 1}. {story.title}" }

// Says where a tale falls among the others, unless it's the only one.
pub fn placement(mythology: Mythology, at: Size) -> Text? {
  var sides = List<Text>()
  if mythology.tales.get(at - 1) is some(earlier) { sides.push("after \"{earlier.story.title}\"") }
  if mythology.tales.get(at + 1) is some(later) { sides.push("before \"{later.story.title}\"") }
  if sides.is_empty() { none } else { "This happened {sides.join(" and ")}." }
}

// Says what became of the feature that was gained in a tale, if it has since been lost.
pub fn later_loss(mythology: Mythology, tale: Tale) -> Text? {
  gained = try tale.event.gained
  loss = mythology.tales[try mythology.loss_of(gained)].story
  "But it didn't last, as you can read in \"{loss.title}\"."
}
