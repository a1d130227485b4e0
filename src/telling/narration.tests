import /src/features/phrases
import /src/words/vocabulary { Cause }

fn plot_of(phrase: Phrase, mishap: Mishap, is_trick: Bool = true) -> Plot {
  Plot {
    hero: "cow",
    culprit: "polar bear",
    phrase,
    mishap,
    motive: Motive { is_trick, words: "" },
  }
}

test "slots agree with the part that the mishap happens to" {
  template = "<Target> <was> <adjective>,\n and <culprit> knew <it> <was>."
  mishap = mishaps.last_resort_for_look
  expect plot_of(phrases.part("ears").described_as("long"), mishap).fill(template)
    == "The Cow's ears were long, and the Polar Bear knew they were."
  expect plot_of(phrases.body.described_as("pink"), mishap).fill(template)
    == "The Cow was pink, and the Polar Bear knew it was."
}

test "every slot of every mishap is filled" {
  is_trick = each(true, false)
  for mishap in Cause.all.flat_map(cause => mishaps.caused_by(cause)) {
    is_of_a_way =
      mishap.cause == :giving_up or ways.Kind.all.any(kind => kind.cause == mishap.cause)
    phrase = if is_of_a_way {
      phrases.knack(["live", "in", "trees"])
    } else {
      phrases.part("ears").described_as("long")
    }

    story = plot_of(phrase, mishap, is_trick).narrate(turn: 0)
    for paragraph in story.paragraphs { expect not paragraph.has('<') and not paragraph.has('>') }
  }
}
