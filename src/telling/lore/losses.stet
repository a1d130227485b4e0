// Mishaps in which the hero loses a feature. In a contest, the culprit wins it.
import /src/telling/mishaps { Mishap }

// Real animals that do without a feature, and ones that have it. The teller only brings these into
// a contest unasked, so that its tales agree with the animals that a child knows.
pub data Rivals { without: List<Text> = [], owners: List<Text> = [] }

pub table rivals_for(stem: Str) -> Rivals {
  "tail"    => Rivals { without: ["frog", "guinea pig", "gorilla"], owners: ["fox", "squirrel", "beaver"] }
  "leg"     => Rivals { without: ["snake", "worm", "eel"], owners: ["centipede", "spider"] }
  "neck"    => Rivals { without: ["toad", "crab"], owners: ["swan", "giraffe"] }
  "ear"     => Rivals { without: ["snake", "snail"], owners: ["hare", "donkey"] }
  "eye"     => Rivals { without: ["worm"], owners: ["owl", "spider"] }
  "tooth"   => Rivals { without: ["hen", "anteater"], owners: ["crocodile", "shark"] }
  "fur"     => Rivals { without: ["frog", "dolphin"], owners: ["bear", "otter"] }
  "horn"    => Rivals { without: ["rabbit", "horse"], owners: ["goat", "bull"] }
  "antler"  => Rivals { without: ["camel", "dog"], owners: ["stag", "moose"] }
  "wing"    => Rivals { without: ["worm", "pig"], owners: ["bat", "moth"] }
  "feather" => Rivals { without: ["bat", "lizard"], owners: ["peacock", "goose"] }
  "shell"   => Rivals { without: ["slug", "octopus"], owners: ["tortoise", "snail"] }
  "claw"    => Rivals { without: ["worm", "sheep"], owners: ["crab", "cat"] }
  "whisker" => Rivals { without: ["frog", "duck"], owners: ["cat", "walrus"] }
  "mane"    => Rivals { without: ["tiger", "pig"], owners: ["lion", "horse"] }
  "trunk"   => Rivals { without: ["pig"], owners: ["elephant"] }
  "hump"    => Rivals { without: ["llama"], owners: ["camel"] }
  "pouch"   => Rivals { without: ["rabbit"], owners: ["kangaroo", "pelican"] }
  "spike"   => Rivals { without: ["mole", "toad"], owners: ["hedgehog", "porcupine"] }
  "spot"    => Rivals { without: ["crow", "polar bear"], owners: ["leopard", "ladybird"] }
  "stripe"  => Rivals { without: ["donkey", "mole"], owners: ["zebra", "wasp"] }
  "to fly"  => Rivals { without: ["penguin", "ostrich", "kiwi"], owners: ["bat", "swallow"] }
  "to sing" => Rivals { without: ["crow", "peacock"], owners: ["nightingale", "whale"] }
  "to swim" => Rivals { without: ["gorilla"], owners: ["otter", "duck"] }
  "to jump" => Rivals { without: ["elephant", "tortoise"], owners: ["flea", "kangaroo"] }
  "to talk" => Rivals { without: ["giraffe", "goldfish"], owners: ["parrot"] }
  else      => Rivals {}
}

pub const all: List<Mishap> = [
  Mishap {
    name: "riddle",
    cause: :winning,
    trick: """
      So <culprit> wrote out a riddle, and bet a basket of plums against <target> that <hero> could
      not solve it. The riddle had no answer. <Culprit> had made sure of that.
      """,
    favour: """
      So they agreed on a riddle match, fair and square: a basket of plums against <target>.
      """,
    accident: """
      <Hero> thought for a day. <Hero> thought for a week. <Hero> thought until moss grew on it, and
      then gave up. Such things came off quite easily in those days, so <culprit> unhooked <target>,
      tried <them> on, and took the plums as well.
      """,
    coda: "To this day <hero> does not care for riddles.",
  },
  Mishap {
    name: "race",
    cause: :winning,
    trick: """
      So <culprit> challenged <hero> to a race round the lake, with <target> for the prize, and hid
      a raft in the reeds.
      """,
    favour: """
      So <culprit> challenged <hero> to a race round the lake, with <target> for the prize. <Hero>
      was so sure of winning that it stopped for a picnic.
      """,
    accident: """
      When <hero> came puffing up to the finish, there sat <culprit>, who had been waiting for ages.
      A bet is a bet. <Hero> unbuttoned <own>, and <culprit> went home wearing <them>.
      """,
    coda: "<Hero> still wants it to be the best of three.",
  },
  Mishap {
    name: "keeping-still match",
    cause: :winning,
    trick: """
      So they played at who could keep still the longest, with <target> for the prize. <Culprit>
      chose where each would sit, and chose an anthill for <hero>.
      """,
    favour: """
      So they played at who could keep still the longest, with <target> for the prize. <Culprit> had
      been practising all winter.
      """,
    accident: """
      The Sun went down. The Moon came up. <Hero> itched, and twitched, and at last gave one tiny
      wriggle, and that was that. <Target again> had to be wrapped in a leaf and passed across, and
      <it> suited <culprit> perfectly.
      """,
    coda: "<Hero> has been a bit of a fidget ever since.",
  },
  Mishap {
    name: "washing line",
    cause: :losing,
    trick: """
      So on washing day, when <hero> had pegged <own> out to dry, <culprit> borrowed the pegs.
      """,
    favour: "So <culprit> took <target> away to be washed and aired, and did not bother with pegs.",
    accident: """
      Along came the North Wind, and whisked <them> off the line, over the hills and far out to sea.
      <Hero> waited on the beach all summer, but nothing ever came in except seaweed.
      """,
    coda: "<Hero> gets along so well without that it hardly ever thinks of it.",
  },
]
