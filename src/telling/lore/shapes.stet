// Mishaps that change the shape, the size or the number of a part.
import /src/telling/mishaps { Mishap }

pub const all: List<Mishap> = [
  Mishap {
    name: "hollow log",
    cause: :stretching,
    trick: """
      So <culprit> pointed to a hollow log and said, "There's honey in there." There was no honey in
      there.
      """,
    favour: """
      So <culprit> hid a honeycomb in a hollow log, for a treasure hunt, and never thought to
      measure the log.
      """,
    accident: """
      In went <hero>, and <target again> stuck fast. <Culprit> took hold<grip> and pulled. The log
      would not let go. <Culprit> pulled all day and pulled all night, and <it> stretched, and
      stretched, and s-t-r-e-t-c-h-e-d, until at sunrise <it> came out with a pop.
      """,
    coda: "The log has been empty ever since, and serves it right.",
  },
  Mishap {
    name: "rising moon",
    cause: :stretching,
    trick: """
      So that evening, while the Moon still sat on the hilltop, <culprit> crept up and tied <target>
      to it with a double knot.
      """,
    favour: """
      So <culprit> hung a swing from the Moon, which was sitting low that evening. <Hero> got on,
      and <target again> got tangled in the rope.
      """,
    accident: """
      Then the Moon began to rise. <Hero> clung to a root, and <culprit> clung to <hero><grip>, but
      the Moon has never been late for anyone. Up and up went <target>, like warm toffee, until at
      last the rope went TWANG.
      """,
    coda: "The Moon has kept well out of reach since then.",
  },
  Mishap {
    name: "falling sky",
    cause: :squashing,
    trick: """
      The sky was propped up on a pole in those days. So <culprit> waited until <hero> was
      underneath, and gave the pole a nudge.
      """,
    favour: """
      The sky was propped up on poles in those days. So <culprit> borrowed one to build <hero> a
      tent, thinking that one pole could hardly matter.
      """,
    accident: """
      Down came a corner of the sky, WHUMP, right on top of <target>. It took everybody in the
      valley to heave it up again, and by then <it> had been squashed as <adjective> as anything.
      """,
    coda: "They put the sky up much higher after that.",
  },
  Mishap {
    name: "bees",
    cause: :swelling,
    trick: """
      So <culprit> showed <hero> a drum hanging in a tree, and said, "It plays best if you bang it
      hard." It was not a drum.
      """,
    favour: """
      So <culprit> found <hero> a wonderful ball that hummed all by itself, and the two of them had
      a game with it. It was not a ball.
      """,
    accident: """
      Out came nine hundred bees, and every one of them made straight for <target>. <Hero> sat in
      the pond until dark, while <target again> swelled, and swelled, and swelled some more.
      """,
    coda: "The soreness was gone by Tuesday, but the swelling stayed.",
  },
  Mishap {
    name: "pumpkin rain",
    cause: :swelling,
    trick: """
      So <culprit> stole the little cloud that makes the pumpkins grow, and tethered it just above
      the place where <hero> liked to sit.
      """,
    favour: """
      So <culprit> borrowed a little cloud to give <hero> a cool shower. But it was the cloud that
      makes the pumpkins grow.
      """,
    accident: """
      Drip, drip, drip it went, all over <target>. By breakfast <it> had grown a bit. By lunch <it>
      had grown a lot. <Culprit> dragged the cloud away<grip> at supper time, and only just soon
      enough.
      """,
    coda: "The pumpkins that year were no bigger than peas.",
  },
  Mishap {
    name: "hot wash",
    cause: :shrinking,
    trick: """
      So <culprit> swapped the signs on the Cool Pool and the Very Hot Spring, just before bath
      time.
      """,
    favour: """
      So <culprit> made <hero> a bubble bath in the hot spring, and piled on more firewood to make
      it extra nice.
      """,
    accident: """
      <Hero> soaked <own> for a whole hour. But things that are washed too hot will shrink, and as
      <it> dried in the sun, <it> got smaller, and smaller, and smaller still.
      """,
    coda: "The same thing happens to socks.",
  },
  Mishap {
    name: "bag of wind",
    cause: :swallowing_wind,
    trick: """
      So <culprit> caught the West Wind in a sack. "It's soup," said <culprit>, "and it's best if
      you take it all in one gulp."
      """,
    favour: """
      So <culprit> caught the West Wind in a sack, because it had been blowing over the clover and
      was sure to be delicious. "Just a little taste," said <culprit>.
      """,
    accident: """
      <Hero> swallowed the lot. The Wind rushed up and the Wind rushed down, hunting for the way
      out, and it puffed and it pushed until <target> <was> as <adjective> as the full moon.
      """,
    coda: "A little of that Wind still gets out now and then, but it is not polite to mention it.",
  },
  Mishap {
    name: "great yawn",
    cause: :swallowing_wind,
    trick: """
      So <culprit> led <hero> up the hill where the gales go by, and there told the dullest story in
      the world, on purpose.
      """,
    favour: """
      So <culprit> took <hero> for a picnic on the hill where the gales go by, and told a lovely
      story, which went on rather too long.
      """,
    accident: """
      <Hero> yawned an enormous yawn, just as a gale came round the corner. GULP! In it went, leaves
      and all, and <target> filled up like a balloon. The gale found it so snug in there that it
      settled down for good.
      """,
    coda: "There was no wind for a month, and all the kites had to stay at home.",
  },
  Mishap {
    name: "two mountains",
    cause: :squeezing,
    trick: """
      So <culprit> showed <hero> a short cut between two mountains, knowing very well that those two
      liked to huddle together at dusk.
      """,
    favour: """
      So <culprit> took <hero> to a shady place between two mountains, quite forgetting that those
      two liked to huddle together at dusk.
      """,
    accident: """
      Dusk came. The mountains shuffled closer, and closer, and caught <target> in between.
      <Culprit> hauled<grip>, and out <it> came at last, squeezed as <adjective> as a noodle.
      """,
    coda: "The mountains were so embarrassed that they have not moved since.",
  },
  Mishap {
    name: "whirlwind",
    cause: :twisting,
    trick: "So <culprit> put a young whirlwind in a jar, and wrote JAM on the label.",
    favour: """
      So <culprit> brought <hero> a baby whirlwind to keep as a pet. It seemed quite tame.
      """,
    accident: """
      The moment it was loose, the whirlwind grabbed <target> and spun. Round to the left! Round to
      the right! By the time it got dizzy and wandered off, <target> <was> so <adjective> that no
      amount of ironing would help.
      """,
    coda: "The whirlwind grew up and went to live in the desert.",
  },
  Mishap {
    name: "grindstone",
    cause: :sharpening,
    trick: """
      So <culprit> put a cushion on the stone where the Thunder sharpens its lightning, and a sign
      that read BEST SEAT.
      """,
    favour: """
      So <culprit> took <hero> for a ride on a roundabout. Neither of them knew that it was the
      stone where the Thunder sharpens its lightning.
      """,
    accident: """
      The stone began to turn. ZZZING it went, against <target>, and the sparks shot up so high that
      some are there still. When <hero> tumbled off, <target again> <was> <adjective> enough to pop
      a raindrop.
      """,
    coda: "The Thunder grumbles about it on hot afternoons.",
  },
  Mishap {
    name: "long soak",
    cause: :wrinkling,
    trick: """
      So <culprit> put up a notice by the lake: A PRIZE FOR WHOEVER STAYS IN LONGEST. There was no
      prize, and nobody else went in.
      """,
    favour: """
      So <culprit> settled <hero> in a warm pool, went off to fetch a towel, and forgot all about
      it.
      """,
    accident: """
      <Hero> stayed in all spring. <Hero> stayed in all summer. When <culprit> came and fished
      <hero> out<grip> in the autumn, <target> had gone as <adjective> as an old lettuce.
      """,
    coda: "So when you are wanted out of the bath, get out.",
  },
  Mishap {
    name: "muddled order",
    cause: :miscounting,
    trick: """
      So on the day when everybody could send off for spare parts, <culprit> got hold of <hero>'s
      order, and did a little rubbing out.
      """,
    favour: """
      So on the day when everybody could send off for spare parts, <culprit> offered to fill in the
      form for <hero>. But <culprit> had never been good at sums.
      """,
    accident: """
      The parcel came that evening. <Hero> tried it all on, and counted, and frowned, and counted
      again. It came to <feature> every time. And by then the shop was shut.
      """,
    coda: "<Hero> got on so well that way that the mistake was never put right.",
  },
]
