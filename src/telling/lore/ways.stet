// Mishaps that leave an animal with a way of life, or make it give one up. The <thing> may be one
// or many, as "the dark" and "baths" are, so no verb has to agree with it. None may say that a way
// of life goes on today, since a later tale may end it.
import /src/telling/mishaps { Mishap }

pub const all: List<Mishap> = [
  Mishap {
    name: "hailstorm",
    cause: :settling,
    trick: """
      So <culprit> poked the biggest cloud in the sky with a pole, just when <hero> was out in the
      open.
      """,
    favour: """
      So <culprit> ordered a little cool shower for <hero>, and ticked the wrong box on the form.
      """,
    accident: """
      Down came hailstones as big as turnips. BONK! <Hero> tried an umbrella. BONK! It tried a
      saucepan. At last it took shelter <there>, and not one hailstone could get at it. The storm
      lasted forty days, and by then <hero> had put up shelves.
      """,
    coda: "The saucepan has a dent in it to this day.",
  },
  Mishap {
    name: "long game of hide-and-seek",
    cause: :settling,
    trick: """
      So <culprit> started a game of hide-and-seek, counted as far as three, and went off to have
      tea.
      """,
    favour: """
      So <culprit> started a game of hide-and-seek, and to give <hero> a really good chance, began
      counting to a million.
      """,
    accident: """
      <Hero> hid <there>, where nobody would ever think of searching. And nobody did. On the first
      day it felt strange to be <there>. On the second day it felt snug. On the third day <hero>
      sent for its pillow.
      """,
    coda: "Nobody has ever won a longer game.",
  },
  Mishap {
    name: "empty larder",
    cause: :tasting,
    trick: "So <culprit> emptied <hero>'s larder, on the very first day of winter.",
    favour: """
      So <culprit> put a fine new lock on <hero>'s larder, to keep it safe for the winter, and then
      mislaid the key.
      """,
    accident: """
      <Hero> rumbled like thunder. It searched high and it searched low, and found nothing at all
      but <thing>. So it tried the very smallest nibble. Then it tried another, to make sure. Why,
      it was delicious! By spring, <hero> was asking for seconds.
      """,
    coda: "The larder turned out to be just right for boots.",
  },
  Mishap {
    name: "mixed-up pie",
    cause: :tasting,
    trick: """
      So <culprit> baked a pie with a filling of <thing>, and sent it to <hero> for a joke.
      """,
    favour: """
      So <culprit> baked <hero> a pie. But two pages of the recipe were glued together with jam, and
      so it came out full of <thing>.
      """,
    accident: """
      <Hero> swallowed one slice, and then all the others. It was the best pie that there had ever
      been! <Hero> went round the whole world, tasting one thing after another, to find that flavour
      again. Last of all it tried <thing>, and there it was.
      """,
    coda: "It was even nicer without the pastry.",
  },
  Mishap {
    name: "worst day",
    cause: :delighting,
    trick: "So <culprit> got up early, and arranged for <hero> to have the worst day ever.",
    favour: "So <culprit> planned a perfect day out for <hero>, and every bit of it went wrong.",
    accident: """
      The toast burned. The boat leaked. It rained, but only on <hero>. Then, at the very end of
      that dreadful day, <hero> came upon <thing>, and waited for that to go wrong too. It did not.
      It was the one nice thing in the whole day, and <hero> cheered up at once.
      """,
    coda: "Nothing could be done about the toast.",
  },
  Mishap {
    name: "fondness dust",
    cause: :delighting,
    trick: """
      Now <culprit> had a pinch of fondness dust, which makes you fond of whatever you think of
      next. It sprinkled the lot on <hero>, hoping for something silly.
      """,
    favour: """
      Now <culprit> had a pinch of fondness dust, which makes you fond of whatever you think of
      next. It sprinkled the lot on <hero>, to help it to enjoy Mondays.
      """,
    accident: """
      Just then the Wind came by, muttering about <thing>. <Hero> tried hard not to think of
      <thing>, and you know how well that works. TING! A warm, fizzy feeling spread right through
      it, and it sighed a long and happy sigh.
      """,
    coda: "The packet promised that it would wear off by teatime, but packets will promise anything.",
  },
  Mishap {
    name: "hundred birthdays",
    cause: :disgusting,
    trick: """
      So <culprit> spread it about that all <hero> wanted for its birthday was <thing>, and then
      meddled with the calendar.
      """,
    favour: """
      So <culprit> arranged a birthday treat for <hero>, which was all to do with <thing>. To be on
      the safe side, it put the date on every page of the calendar.
      """,
    accident: """
      On Monday it was <thing>, and <hero> was polite about it. On Tuesday it was <thing>. On
      Wednesday, for a change, it was <thing> again. After a hundred birthdays in a row, <hero> had
      had enough to last for ever, and slammed the door.
      """,
    coda: "All that it had really wanted was socks.",
  },
  Mishap {
    name: "itching powder",
    cause: :disgusting,
    trick: """
      So whenever <hero> had anything to do with <thing>, <culprit> shook a little itching powder
      over it.
      """,
    favour: """
      So whenever <hero> had anything to do with <thing>, <culprit> shook a little lucky powder over
      it. But that was the wrong tin, and it was itching powder.
      """,
    accident: """
      Oh, how it itched! <Hero> wriggled and squirmed until sunset. It happened once, it happened
      twice, and the third time <hero> worked out what was to blame. "It must be <thing>!" said
      <hero>.
      """,
    coda: "It never once suspected the powder.",
  },
  Mishap {
    name: "falling saucepans",
    cause: :frightening,
    trick: """
      So <culprit> piled up ninety saucepans just behind <hero>, and tied a string to the lowest
      one.
      """,
    favour: """
      So <culprit> polished all ninety of <hero>'s saucepans, and piled them up just behind it, as a
      surprise.
      """,
    accident: """
      At that very moment <hero> noticed <thing>, and leaned a little closer. CRASH! BANG!
      CLATTER-ATTER-ANG! <Hero> dived under a blanket, and shook for a week. It never found out
      about the saucepans. It was sure that all that noise came from <thing>.
      """,
    coda: "One of the lids is still rolling.",
  },
  Mishap {
    name: "bedtime story",
    cause: :frightening,
    trick: """
      So at bedtime <culprit> told <hero> a story about <thing>, in its very spookiest voice.
      """,
    favour: """
      So at bedtime <culprit> told <hero> a story about <thing>. It had a scary middle, but a very
      happy ending.
      """,
    accident: """
      "Nearer," went the story, "and nearer, and NEARER came <thing>, and then..." And then the
      candle went out, and there was no more story that night. <Hero> lay awake until morning,
      making up endings, and each was worse than the one before.
      """,
    coda: "If you know how it really ends, do let <hero> know.",
  },
  Mishap {
    name: "game of tag",
    cause: :chasing,
    trick: """
      So <culprit> started a game of tag, and made up a new rule: <hero> was It until it had caught
      <thing again> three times in a row.
      """,
    favour: """
      So <culprit> started a game of tag, with what seemed a nice easy rule: <hero> was only It
      until it had caught <thing again> three times in a row.
      """,
    accident: """
      Off went <hero> after <thing again>, round the pond, round the hill and round the pond again.
      Once! Twice! Missed! So it had to start all over again. The Sun went down, and everybody else
      went in to supper, but a rule is a rule.
      """,
    coda: "The rules of tag are much simpler nowadays.",
  },
  Mishap {
    name: "lucky penny",
    cause: :chasing,
    trick: """
      So <culprit> took <hero>'s lucky penny, and left a note: "To find it, follow <thing>."
      """,
    favour: """
      So <culprit> made a treasure hunt, with a lucky penny for the prize. The first clue was
      "Follow <thing>", and it forgot to write the second.
      """,
    accident: """
      <Hero> followed <thing again> slowly, and found no penny. It followed <thing again> quickly,
      and found no penny. So it decided that it was still not going fast enough, and away it went in
      a cloud of dust.
      """,
    coda: "The penny was under the doormat all along.",
  },
  Mishap {
    name: "solemn promise",
    cause: :giving_up,
    trick: """
      So <culprit> bet a button that <hero> could not give up <doing> until the next Blunday.
      """,
    favour: "So <culprit> suggested a little holiday from <doing>, just until the next Blunday.",
    accident: """
      <Hero> gave its solemn promise, for Blunday came after Sunday in those days, and was not far
      off. But that very night the week was found to be too long, and one day had to be snipped out
      of it. You can guess which.
      """,
    coda: "<Hero> still checks the calendar, now and then.",
  },
  Mishap {
    name: "world record",
    cause: :giving_up,
    trick: "So <culprit> pretended that there was a gold cup for whoever could <verb> the hardest.",
    favour: """
      So <culprit> put <hero> down for the world record in <doing>, being sure that it would win.
      """,
    accident: """
      <Hero> kept it up all day and all night, for a year and a half, with no time off. And then,
      one morning, it simply stopped. Everybody has only so much <doing> in them, and <hero> had
      used up every bit.
      """,
    coda: "It never did get a cup.",
  },
]
