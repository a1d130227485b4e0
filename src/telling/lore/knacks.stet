// Mishaps that leave an animal able to do something new.
import /src/telling/mishaps { Mishap }

pub const all: List<Mishap> = [
  Mishap {
    name: "hot seat",
    cause: :surprise,
    trick: "So <culprit> slipped a hot coal under the very tuft where <hero> was about to sit.",
    favour: """
      So <culprit> warmed a seat for <hero> with a hot coal, and forgot to take the coal away.
      """,
    accident: """
      <Hero> sat. There was a short silence. Then <hero> did every single thing that it knew how to
      do, all at once, and when those were used up it did something new. It began to <verb>, and was
      so surprised that it did it again.
      """,
    coda: "These days it can manage without the coal.",
  },
  Mishap {
    name: "wrong parcel",
    cause: :surprise,
    trick: """
      Talents came by post in those days. So <culprit> sneaked into the post office, and swapped all
      the labels.
      """,
    favour: """
      Talents came by post in those days. So <culprit> sent off for a talent for knitting, as a
      present, but the rain smudged the form.
      """,
    accident: """
      <Hero> undid the string, and something small and fizzy shot out of the box and got in under
      its thoughts. By lunchtime <hero> had an odd wish to <verb>. By bedtime there was no stopping
      it.
      """,
    coda: "Somebody, somewhere, is still waiting for that parcel.",
  },
  Mishap {
    name: "hiccups",
    cause: :surprise,
    trick: """
      So <culprit> gave <hero> a cup of water from the middle of a thunderstorm, well shaken.
      """,
    favour: "So <culprit> brewed <hero> a tonic of dandelions and thunder, from a very old recipe.",
    accident: """
      <Hero> drank it, and got the hiccups. HIC! It turned a somersault. HIC! It spun like a top.
      HIC! It started to <verb>. And just then the hiccups stopped, so that was the one that stayed.
      """,
    coda: "It is lucky, really, that it was not the somersaults.",
  },
]
