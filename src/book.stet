// Lays tales out for reading.
import unicode
import unicode/wrapping
import ./mythology { Mythology, Tale }
import ./names/feature_names
import ./telling/lives
import ./telling/narration { Story }
import ./words/english { the }

const width = 76.0

const no_tales = "No tales have been told yet. Ask me about an animal!"

pub fn wrapped(text: Str) -> Text {
  wrapping.at_spaces(text, width, word => F64(unicode.display_width(word))).join("\n")
}

pub fn page(story: Story, heading: Str) -> Text {
  rule = "-".repeat(unicode.display_width(heading))
  "{heading}\n{rule}\n{story.paragraphs.map(paragraph => wrapped(paragraph)).join("\n\n")}"
}

pub fn collection(mythology: Mythology) -> Text {
  // Every tale has one page, under its number, and there's nothing else.
  claim if not mythology.tales.is_empty() {
    result == range_list(0, mythology.tales.size).map(at => page_at(mythology, at)).join("\n\n\n")
  }

  if mythology.tales.is_empty() { return no_tales }
  var pages = List<Text>()
  for at, tale in mythology.tales {
    invariant pages == range_list(0, at).map(done => page_at(mythology, done))

    pages.push(page(tale.story, numbered(at, tale.story)))
  }

  pages.join("\n\n\n")
}

// Lists the titles in mythical order: all of them, or those of the tales that an animal is in.
pub fn contents(mythology: Mythology, animal: Text? = none) -> Text {
  spec all = range_list(0, mythology.tales.size)
  claim if animal is none and all.size > 0 {
    result == all.map(at => line_at(mythology, at)).join("\n")
  }

  claim if animal is some(name) and any at in all { is_in(name, mythology, at) } {
    result
      == all.filter(at => is_in(name, mythology, at)).map(at => line_at(mythology, at)).join("\n")
  }

  var lines = List<Text>()
  for at, tale in mythology.tales {
    invariant if animal is some(name) {
      lines == range_list(0, at)
        .filter(done => is_in(name, mythology, done))
        .map(done => line_at(mythology, done))
    } else {
      lines == range_list(0, at).map(done => line_at(mythology, done))
    }

    if animal is none or animal == tale.story.hero or animal == tale.story.culprit {
      lines.push(numbered(at, tale.story))
    }
  }

  if not lines.is_empty() { return lines.join("\n") }
  name = animal else return no_tales
  wrapped("I have no tales of {the(name)} yet. What does it look like? Say \"it has\" and tell me.")
}

fn numbered(at: Size, story: Story) -> Text { "{at + 1}. {story.title}" }

// Says where a tale falls among the others, unless it's the only one.
pub fn placement(mythology: Mythology, at: Size) -> Text? {
  var sides = List<Text>()
  if mythology.tales.get(at - 1) is some(earlier) { sides.push("after \"{earlier.story.title}\"") }
  if mythology.tales.get(at + 1) is some(later) { sides.push("before \"{later.story.title}\"") }
  if sides.is_empty() { none } else { "This happened {sides.join(" and ")}." }
}

// Says what became of the feature that was gained in a tale, if it has since been lost.
pub fn later_loss(mythology: Mythology, tale: Tale) -> Text? {
  gained = try tale.event.gained
  end = try (feature_names.loss_of(mythology, gained)
    else lives.end_of(mythology, gained.animal, tale.story.phrase))
  loss = mythology.tales[end].story
  "But it didn't last, as you can read in \"{loss.title}\"."
}

// The terms that the claims use.

// To a proof, this is none if the call doesn't return.
fn known_page(mythology: Mythology, at: Int) -> Text? {
  story = (try mythology.tales.get(at)).story
  page(story, "{at + 1}. {story.title}")
}

spec fn page_at(mythology: Mythology, at: Int) -> [u8] {
  if 0 <= at < mythology.tales.size and known_page(mythology, at) is some(text) { text } else { "" }
}

spec fn line_at(mythology: Mythology, at: Int) -> [u8] {
  if mythology.tales.get(at) is some(tale) {
    signed_decimal(at + 1) + ". " + tale.story.title
  } else {
    ""
  }
}

spec fn is_in(animal: Text, mythology: Mythology, at: Int) -> Bool {
  mythology.tales.get(at) is some(tale)
    and (tale.story.hero == animal or tale.story.culprit == animal)
}
