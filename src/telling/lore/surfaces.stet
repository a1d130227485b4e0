// Mishaps that change the colour, the markings or the feel of an animal.
import /src/telling/mishaps { Mishap }

pub const all: List<Mishap> = [
  Mishap {
    name: "oven",
    cause: :scorching,
    trick: """
      So <culprit> said, "The Sun is baking buns today, and you are just the one to fetch them," and
      held the oven door wide open.
      """,
    favour: """
      So <culprit> borrowed a little piece of the Sun, to keep <hero> cosy. It was not quite little
      enough.
      """,
    accident: """
      <Hero> got closer, and closer, and lovely and warm. Then there was a smell of toast. <Culprit>
      beat out the smoke with a wet sack, but <target> had already been scorched <adjective>.
      """,
    coda: "The Sun is kept on a high shelf now, where nobody can meddle with it.",
  },
  Mishap {
    name: "volcano",
    cause: :scorching,
    trick: """
      So <culprit> waited until <hero> sat down on a nice warm hill, and then poured pepper into the
      hole at the top.
      """,
    favour: """
      So <culprit> cooked <hero> a supper on top of a nice warm hill, and spilled the pepper down
      the hole in the middle.
      """,
    accident: """
      The hill was a volcano. Ah... ah... AH-CHOO! Out came a great puff of fire and soot, and when
      it had blown over, there sat <hero>, smoking gently. <Target again> <was> singed as
      <adjective> as a burnt sausage.
      """,
    coda: "That volcano still has the sniffles.",
  },
  Mishap {
    name: "sunset paint",
    cause: :staining,
    trick: """
      So <culprit> stole a pot of the paint that is used for sunsets, and balanced it on top of a
      half-open gate.
      """,
    favour: """
      So <culprit> set out to paint <hero>'s picture, from the top of a ladder, with the very paints
      that are used for sunsets.
      """,
    accident: """
      The pot wibbled. The pot wobbled. SPLOSH! It was the <adjective> one, and it went all over
      <target>. They tried soap, and they tried sand, but sunset paint is made to be left out in all
      weathers.
      """,
    coda: "The sunset had to manage without it for a week.",
  },
  Mishap {
    name: "wet rainbow",
    cause: :staining,
    trick: """
      So when a new rainbow was put up, <culprit> hid the sign that read WET PAINT, and dared <hero>
      to slide down it.
      """,
    favour: """
      So <culprit> took <hero> to be the very first to slide down a new rainbow. It had not quite
      dried.
      """,
    accident: """
      Wheee! Down went <hero>, faster and faster, rubbing <own> along the <adjective> part the whole
      way. <Culprit> dunked <hero> in the river<grip>, and that only made it brighter.
      """,
    coda: "That is why rainbows are a little faded in places.",
  },
  Mishap {
    name: "berry soup",
    cause: :staining,
    trick: """
      So <culprit> filled a pit with squashed <adjective> berries, and covered it over with leaves.
      """,
    favour: """
      So <culprit> stewed a huge pot of <adjective> berries as a treat, and left it to cool in the
      middle of the path.
      """,
    accident: """
      Along came <hero>, thinking of other things. GLOOP! It took until evening to get out, and by
      then the juice had soaked right into <target>, and no amount of scrubbing would shift it.
      """,
    coda: "The berries were made into jam anyway, but nobody wanted any.",
  },
  Mishap {
    name: "frosty night",
    cause: :bleaching,
    trick: """
      So on the coldest night of the year, <culprit> borrowed <hero>'s blanket, and did not return
      it.
      """,
    favour: """
      So <culprit> took <hero> camping under the stars, and remembered everything except the tent.
      """,
    accident: """
      At midnight the Frost came by with his brush, doing the grass and the windows. He took
      <target> for a bit of hedge, and gave <them> three thick layers. In the morning the grass
      thawed, but <target> stayed <adjective>.
      """,
    coda: "The Frost has worn spectacles ever since.",
  },
  Mishap {
    name: "cloud flour",
    cause: :bleaching,
    trick: """
      So <culprit> crept up to the mill where the clouds are made, and loosened the string on the
      biggest sack.
      """,
    favour: """
      So <culprit> set out to bake <hero> a cake, with flour from the mill where the clouds are
      made.
      """,
    accident: """
      FLUMP! The whole sack came down at once. <Hero> sneezed for a day and a half, and then it
      rained, and the flour set. <Target> <was> <adjective> for good.
      """,
    coda: "There were no clouds left over, so it was a lovely summer.",
  },
  Mishap {
    name: "falling star",
    cause: :gilding,
    trick: """
      So <culprit> shook the sky until a star came loose, just above the place where <hero> was
      standing.
      """,
    favour: "So <culprit> fetched a long pole, and tried to knock down a star as a present.",
    accident: """
      Down came the star, and burst like an egg. Star got into everything, but mostly it got onto
      <target>, and the more <hero> rubbed, the more <adjective> <it> became.
      """,
    coda: "There is still a gap up there, just left of the Moon.",
  },
  Mishap {
    name: "lightning",
    cause: :fluffing,
    trick: """
      So when the sky turned black and grumbly, <culprit> gave <hero> a kite to hold, and went
      indoors.
      """,
    favour: "So <culprit> made <hero> a kite, and would not wait for better weather to try it.",
    accident: """
      The Lightning came down the string. FZZZT! <Hero> lit up like a lantern, and <target again>
      went POOF in every direction. <Culprit> tried a comb, and then a rake, but <it> only got more
      <adjective>.
      """,
    coda: "The kite was never found.",
  },
  Mishap {
    name: "pond porridge",
    cause: :sliming,
    trick: "So <culprit> buttered the river bank, all the way down to the oozy, woozy part.",
    favour: """
      So <culprit> mixed up a beauty cream out of pondweed and cold porridge, and made far too much.
      """,
    accident: """
      <Hero> slipped, and slid, and landed in it with a long, slow SQUELCH. <Culprit> tried to get a
      hold<grip>, but it was like picking up soup. Most of it dripped off in the end, but it had
      left <target> wonderfully <adjective>.
      """,
    coda: "<Hero> has never needed soap since.",
  },
  Mishap {
    name: "mud bath",
    cause: :hardening,
    trick: """
      So <culprit> sold <hero> a ticket for a mud bath, and filled the bath with potter's clay.
      """,
    favour: """
      So <culprit> treated <hero> to a mud bath, and dug the mud from the potter's pit by mistake.
      """,
    accident: """
      <Hero> plastered <own> all over, and dozed off in the noonday sun. By teatime <it> had baked
      as <adjective> as a brick, and went TONK when <culprit> knocked.
      """,
    coda: "It turned out to be very handy in hailstorms.",
  },
  Mishap {
    name: "sparks",
    cause: :spattering,
    trick: """
      So <culprit> waited until <hero> was settled by the campfire, and slipped a whole bag of
      chestnuts into the flames.
      """,
    favour: """
      So <culprit> roasted some chestnuts for <hero>, and did not know that you have to prick them
      first.
      """,
    accident: """
      POP! went one. POP-POP-POP! went the rest. Sparks came down like rain all over <target>, and
      each one scorched a little round mark where it landed.
      """,
    coda: "Somebody once tried to count the marks, but <hero> was too ticklish.",
  },
  Mishap {
    name: "inky rain",
    cause: :spattering,
    trick: """
      So <culprit> stirred a bottle of ink into a passing cloud, and lent <hero> an umbrella full of
      holes.
      """,
    favour: "So <culprit> sat up in a tree to write <hero> a poem, with a very leaky pen.",
    accident: """
      Plip. Plop. Plip-plop-plip. <Hero> dodged left and dodged right, and managed to be underneath
      every single drop. They dried in blots all over <target>, and it was the kind of ink that does
      not wash out.
      """,
    coda: "<Hero> was cross, until it found how good they were for hide-and-seek.",
  },
  Mishap {
    name: "reed shade",
    cause: :striping,
    trick: """
      So on the hottest day there ever was, <culprit> pulled every other plank out of <hero>'s roof.
      """,
    favour: """
      So on the hottest day there ever was, <culprit> built <hero> a sunshade, but had only half
      enough reeds.
      """,
    accident: """
      <Hero> lay underneath and slept, and never stirred from dawn to dusk. Wherever the Sun got
      through a gap, it scorched a long line across <target>. Dark, light, dark, light, all the way
      along.
      """,
    coda: "The Sun was so pleased with its work that it tried the same on the deckchairs.",
  },
  Mishap {
    name: "painted gate",
    cause: :striping,
    trick: """
      So <culprit> painted the bars of the gate with tar, and rang the dinner bell on the other
      side.
      """,
    favour: "So <culprit> painted <hero>'s gate as a surprise. It certainly was one.",
    accident: """
      <Hero> came along in a hurry, and squeezed through without stopping to open it. Every bar left
      a line of its own on <target>, as neat as if it had been done with a ruler.
      """,
    coda: "The gate had to be painted all over again.",
  },
  Mishap {
    name: "deaf echo",
    cause: :enchantment,
    trick: """
      The Echo granted wishes in those days. So <culprit> hid behind a rock, and just as <hero>
      began to wish, shouted "<Adjective>!"
      """,
    favour: """
      The Echo granted wishes in those days. So <culprit> went to its cave and called, "Make <hero>
      happy!" But the Echo was getting rather deaf.
      """,
    accident: """
      "<Adjective>?" said the Echo. "<Adjective>... <adjective>... <adjective>..." And each time
      that it said so, <target> got a little more <adjective>, until somebody had the sense to stuff
      a pillow in the cave.
      """,
    coda: "These days the Echo is only allowed to repeat things.",
  },
]
