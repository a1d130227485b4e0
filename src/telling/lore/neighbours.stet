// Mishaps that leave an animal with a way of life whose <thing> is the culprit's own kind, as the
// Cat leaves the Dog chasing cats.
import /src/telling/mishaps { Mishap }

pub const all: List<Mishap> = [
  Mishap {
    name: "ride to market",
    cause: :settling,
    trick: """
      So <culprit> curled up, and put out a sign: "Nice Warm Hill for Sale." <Hero> paid three
      buttons for it.
      """,
    favour: "So <culprit> offered <hero> a ride to market, and took the very long way round.",
    accident: """
      <Hero> settled down, and off went <culprit> over the fields. It was warm there. It was dry
      there. There was a different view every morning! By the time that they stopped, <hero> could
      not imagine being anywhere but <there>.
      """,
    coda: "There was never a word about rent.",
    is_about_culprit: true,
  },
  Mishap {
    name: "great frost",
    cause: :settling,
    trick: "So <culprit> took all of <hero>'s blankets, on the night of the Great Frost.",
    favour: """
      So <culprit> took all of <hero>'s blankets away to be mended, on the night of the Great Frost.
      """,
    accident: """
      Brrr! The ponds froze. The fires froze. <Hero> searched the whole world, and the only warm
      thing left in it was <culprit>. So <hero> snuggled in, and found that there is no cosier place
      to be than <there>.
      """,
    coda: "Some of that frost is still on the tops of the mountains.",
    is_about_culprit: true,
  },
  Mishap {
    name: "hat like a bun",
    cause: :tasting,
    trick: """
      So <culprit> hid <hero>'s dinner, and danced about on the empty plate, singing "Can't catch
      me!"
      """,
    favour: """
      So <culprit> put on a hat like a currant bun, and sat on <hero>'s plate, all ready to pop up
      as a surprise.
      """,
    accident: """
      Now <hero> was very hungry indeed, and did not stop to think. SNAP! <Culprit> got away, just
      in time. But <hero> had had one tiny taste, and after that, porridge seemed dreadfully dull.
      What it really wanted was <thing>.
      """,
    coda: "A plate is a very silly place to be.",
    is_about_culprit: true,
  },
  Mishap {
    name: "muddled menu",
    cause: :tasting,
    trick: """
      So <culprit> sneaked off with the Great Menu, to put <hero> down for cold cabbage, and was
      silly enough to sign it.
      """,
    favour: """
      So <culprit> sent for the Great Menu, to order <hero> something nice, and signed it very
      neatly.
      """,
    accident: """
      But the name went in the wrong box. So there it was, in ink, under "Dinner": <thing>. <Hero>
      thought that it must be a mistake. Then twelve o'clock came, and <culprit> went by, and <hero>
      gave a long, low rumble.
      """,
    coda: "Always read a form before you sign it.",
    is_about_culprit: true,
  },
  Mishap {
    name: "deep hole",
    cause: :delighting,
    trick: "So <culprit> dug a deep hole for <hero> to tumble into, and then tumbled in too.",
    favour: """
      So <culprit> dug a paddling pool for <hero>. It was a great deal too deep, and they both
      tumbled in.
      """,
    accident: """
      There they stayed for three days. On the first day <hero> sulked. On the second day <culprit>
      shared its blanket. On the third day they got the giggles, and when a ladder came at last,
      <hero> was quite sorry. It had never known what good company <thing> could be.
      """,
    coda: "The hole makes a very good well.",
    is_about_culprit: true,
  },
  Mishap {
    name: "swapped labels",
    cause: :delighting,
    trick: """
      So <culprit> wrapped up an old sock for <hero>, and a splendid kite for itself, and got the
      labels muddled.
      """,
    favour: """
      So <culprit> wrapped up a small kite for <hero>. But the labels were muddled, and off went its
      own very best one instead.
      """,
    accident: """
      <Hero> undid the string. Nobody had ever sent it anything so fine! It hurried round and hugged
      <culprit>, who did not have the heart to explain. From then on, <hero> could never think of
      <thing> without feeling warm all through.
      """,
    coda: "Labels are tied on with double knots now.",
    is_about_culprit: true,
  },
  Mishap {
    name: "trumpet",
    cause: :disgusting,
    trick: """
      So <culprit> borrowed a trumpet, and played its one tune outside <hero>'s door, all night
      long.
      """,
    favour: "So <culprit> borrowed a trumpet, to play <hero> a lullaby. It only knew one note.",
    accident: """
      PARP! The next night <culprit> brought its cousins. PARP! PARP! The night after that, the
      cousins brought their cousins. By the end of the month, <hero> had had quite enough of
      <thing>, and put up a notice about it.
      """,
    coda: "The trumpet is at the far end of the lake, and nobody knows how it got there.",
    is_about_culprit: true,
  },
  Mishap {
    name: "long visit",
    cause: :disgusting,
    trick: """
      So <culprit> came to stay with <hero>, with nineteen suitcases, and took the best chair.
      """,
    favour: """
      So <culprit> came to stay with <hero>, just for a night or two, to help with the tidying.
      """,
    accident: """
      <Culprit> stayed for seven years. It used up all the hot water. It put everything away where
      it could not be found. And it hummed. When it left at last, <hero> bolted the door, and hoped
      to have nothing to do with <thing> ever again.
      """,
    coda: "It can still remember the humming.",
    is_about_culprit: true,
  },
  Mishap {
    name: "lantern",
    cause: :frightening,
    trick: """
      So one night <culprit> waited round a corner for <hero>, with a lantern on the ground behind
      it.
      """,
    favour: """
      So one night <culprit> came out to light the way for <hero>, and set the lantern down behind
      itself.
      """,
    accident: """
      Up the cliff went <culprit>'s shadow, as tall as ten trees. "GOOD EVENING," boomed the Echo.
      <Hero> did not stay to be introduced. It was quite sure that <thing> could grow to that size
      at any moment.
      """,
    coda: "The Echo had only meant to be polite.",
    is_about_culprit: true,
  },
  Mishap {
    name: "surprise party",
    cause: :frightening,
    trick: """
      So <culprit> hid in <hero>'s cupboard, with forty of its relations, and waited until the
      middle of the night.
      """,
    favour: """
      So <culprit> planned a surprise party, and hid in <hero>'s cupboard with forty of its
      relations.
      """,
    accident: """
      <Hero> only wanted a clean towel. It opened the door, and "SURPRISE!" Out they all tumbled, on
      top of it, in a heap. <Hero> trembled until Tuesday, and the mere thought of <thing> was
      enough to set it off again.
      """,
    coda: "It never did get its towel.",
    is_about_culprit: true,
  },
  Mishap {
    name: "borrowed hat",
    cause: :chasing,
    trick: "So <culprit> snatched <hero>'s best hat, and dashed off with it.",
    favour: """
      So <culprit> dashed off with <hero>'s best hat, to have a ribbon put on it as a surprise.
      """,
    accident: """
      Away went <hero> after it, over the wall, under the washing and three times round the town.
      The hat dropped off at the first corner, but neither of them noticed. <Hero> was sure that
      somebody in that family had it, and so it went after <thing> at every chance.
      """,
    coda: "The hat is still on the corner, if anybody wants it.",
    is_about_culprit: true,
  },
  Mishap {
    name: "half a joke",
    cause: :chasing,
    trick: """
      So <culprit> told <hero> the first half of the best joke in the world, and then hurried away.
      """,
    favour: """
      So <culprit> told <hero> the first half of the best joke in the world. Just then it remembered
      that it had left the kettle on.
      """,
    accident: """
      "Wait!" shouted <hero>. "How does it end?" It set off after <culprit>. That made <culprit> go
      faster, and that made <hero> go faster still. Soon it was going after <thing> all day long,
      and all that it wanted was the rest of the joke.
      """,
    coda: "The truth is that the joke never had an ending.",
    is_about_culprit: true,
  },
]
