// Mishaps that leave an animal with a new part.
import /src/telling/mishaps { Mishap }

pub const all: List<Mishap> = [
  Mishap {
    name: "costume",
    cause: :sticking,
    trick: """
      So <culprit> sent <hero> an invitation to a fancy-dress party, along with <makings> to wear.
      There was no party.
      """,
    favour: """
      So <culprit> threw a fancy-dress party, and made <hero> a costume out of <makings>, tied on
      with seventeen knots.
      """,
    accident: """
      <Hero> wore the costume until long past midnight, and anything that is worn under a blue moon
      becomes real. When <hero> tugged at it in the morning, it hurt. It was not a costume any more.
      It was <feature>.
      """,
    coda: "So do get changed before you go to bed.",
  },
  Mishap {
    name: "odd seed",
    cause: :sticking,
    trick: """
      So <culprit> baked a bun with a very odd seed in it, and said, "It's only a currant."
      """,
    favour: """
      So <culprit> bought a very odd seed from a pedlar, and said, "Try this. It's meant to be good
      for you."
      """,
    accident: """
      <Hero> swallowed it, and then went out in the rain. First came an itch. Then came a bump.
      Then, with a creak, came something like <makings>, and by the end of spring it had ripened
      into <feature>.
      """,
    coda: "That is why you should always spit out the pips.",
  },
  Mishap {
    name: "runaway cart",
    cause: :sticking,
    trick: """
      So <culprit> offered <hero> a ride in a cart, at the top of a steep hill, and kept the brake
      as a souvenir.
      """,
    favour: "So <culprit> built <hero> a cart, with a bell and a flag and everything but a brake.",
    accident: """
      Down the hill it rattled, through a hedge, through the market, and CRASH into <makings>.
      <Culprit> tugged and tugged<grip>, but they were jammed together for good. With a bit of
      trimming, the wreckage made <feature>, and <hero> decided to keep the lot.
      """,
    coda: "The cart is still going, as far as anybody knows.",
  },
  Mishap {
    name: "moonbeam thread",
    cause: :sticking,
    trick: """
      So while <hero> slept, <culprit> crept up with <makings>, a needle, and a reel of moonbeam.
      """,
    favour: """
      So while <hero> slept, <culprit> sewed it a quilt out of <makings>, with a reel of moonbeam.
      It was very dark, and some of the stitches went too far.
      """,
    accident: """
      Stitch, stitch, stitch. Now, moonbeam never snaps, and whatever is sewn with it grows
      together. <Hero> got up in the morning, and stretched, and found that it had <feature>.
      """,
    coda: "You can still find the seam, if you know where it is.",
  },
]
