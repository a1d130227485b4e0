// What the teller knows about bodies. A word that isn't here still gets a tale, of a general kind.
import ./english
import ./signals

// The kinds of mishap that can leave an animal with a feature, or without one.
pub type Cause =
  | stretching
  | squashing
  | swelling
  | shrinking
  | swallowing_wind
  | squeezing
  | scorching
  | staining
  | bleaching
  | gilding
  | twisting
  | sharpening
  | fluffing
  | wrinkling
  | sliming
  | hardening
  | spattering
  | striping
  | miscounting
  | enchantment
  | sticking
  | surprise
  | settling
  | tasting
  | delighting
  | disgusting
  | frightening
  | chasing
  | winning
  | losing
  | giving_up

// `synonyms` are other words for the same look, and `opposites` can't go with it.
pub table Look | cause: Cause     | synonyms: Str                  | opposites: Str {
  long         | :stretching      | "lanky"                        | "short"
  tall         | :stretching      | ""                             | "short small"
  short        | :squashing       | "stubby stumpy"                | ""
  flat         | :squashing       | "squashed"                     | "round"
  big          | :swelling        | "large huge giant enormous gigantic massive" | "small"
  wide         | :swelling        | "broad"                        | "thin"
  thick        | :swelling        | ""                             | "thin"
  small        | :shrinking       | "little tiny teeny"            | ""
  round        | :swallowing_wind | "fat plump chubby tubby"       | "thin"
  thin         | :squeezing       | "skinny narrow slim"           | ""
  black        | :scorching       | "dark"                         | ""
  brown        | :scorching       | ""                             | ""
  red          | :staining        | "scarlet"                      | ""
  orange       | :staining        | "ginger"                       | ""
  yellow       | :staining        | ""                             | ""
  green        | :staining        | ""                             | ""
  blue         | :staining        | ""                             | ""
  purple       | :staining        | "violet"                       | ""
  pink         | :staining        | ""                             | ""
  colourful    | :staining        | "colorful rainbow"             | ""
  white        | :bleaching       | "pale"                         | ""
  grey         | :bleaching       | "gray"                         | ""
  golden       | :gilding         | "gold"                         | ""
  silver       | :gilding         | "silvery"                      | ""
  shiny        | :gilding         | "sparkly glittery glowing"     | ""
  curly        | :twisting        | "curled twisty twisted spiral" | "straight"
  crooked      | :twisting        | "bent curved hooked"           | "straight"
  straight     | :stretching      | ""                             | ""
  sharp        | :sharpening      | "pointy pointed"               | ""
  prickly      | :sharpening      | "spiky spiny"                  | "smooth"
  fluffy       | :fluffing        | "bushy fuzzy shaggy"           | "smooth"
  soft         | :fluffing        | ""                             | "hard"
  wrinkly      | :wrinkling       | "wrinkled baggy"               | "smooth"
  floppy       | :wrinkling       | "droopy"                       | ""
  smooth       | :sliming         | ""                             | ""
  slimy        | :sliming         | "slippery"                     | ""
  sticky       | :sliming         | ""                             | ""
  hard         | :hardening       | "tough"                        | ""
  spotted      | :spattering      | "spotty speckled dotted"       | ""
  striped      | :striping        | "stripy stripey"               | ""
}

// A part that `is_inborn` is taken for granted until someone asks for its origin. `makings` are
// what the part might once have been.
pub table Part | is_inborn: Bool | makings: Str              | synonyms: Str {
  head         | true            | "a ripe pumpkin"          | ""
  face         | true            | "a painted mask"          | ""
  neck         | true            | "a length of bamboo"      | "throat"
  back         | true            | "a curved sheet of bark"  | ""
  belly        | true            | "an empty gourd"          | "tummy stomach"
  bottom       | true            | "a plump cushion"         | "bum rump"
  skin         | true            | "an old blanket"          | ""
  eye          | true            | "some polished beads"     | ""
  ear          | true            | "some dock leaves"        | ""
  nose         | true            | "a button mushroom"       | "snout"
  mouth        | true            | "an empty pea pod"        | ""
  tongue       | true            | "a strip of ribbon"       | ""
  tooth        | true            | "some white pebbles"      | "fang"
  leg          | true            | "some stout sticks"       | ""
  foot         | true            | "some old slippers"       | "paw"
  arm          | true            | "some bendy branches"     | ""
  hand         | true            | "some lost mittens"       | ""
  fur          | true            | "a heap of thistledown"   | "hair coat"
  tail         | false           | "a trailing vine"         | ""
  trunk        | false           | "a hollow creeper"        | ""
  beak         | false           | "a split nut"             | "bill"
  horn         | false           | "some dried parsnips"     | ""
  antler       | false           | "some forked branches"    | ""
  tusk         | false           | "some long icicles"       | ""
  claw         | false           | "some rose thorns"        | "talon pincer"
  hoof         | false           | "some coconut halves"     | ""
  whisker      | false           | "some wisps of dry grass" | ""
  mane         | false           | "a bundle of hay"         | ""
  beard        | false           | "a tuft of moss"          | ""
  wing         | false           | "some banana leaves"      | ""
  feather      | false           | "a heap of fern fronds"   | ""
  fin          | false           | "some paper fans"         | "flipper"
  scale        | false           | "a heap of tiny coins"    | ""
  spike        | false           | "a heap of pine needles"  | "spine quill prickle"
  wool         | false           | "a low little cloud"      | "fleece"
  shell        | false           | "an old cooking pot"      | ""
  hump         | false           | "a sack of dates"         | ""
  pouch        | false           | "a berry bag"             | "pocket"
  tentacle     | false           | "some strands of seaweed" | ""
  spot         | false           | "some blackberries"       | "dot speckle patch"
  stripe       | false           | "some strips of bark"     | ""
}

fn Part.is_paired(self) -> Bool {
  self is :eye | :ear | :leg | :foot | :arm | :hand | :wing | :horn | :tooth | :feather | :spot
}

// Whether "giraffes have necks" means that each of them has one. The noun has to be singular.
pub fn is_one_each(noun: Str) -> Bool {
  noun is "body" | "coat" or (part_named(noun) is some(part) and part.is_one_each())
}

fn Part.is_one_each(self) -> Bool {
  self is :head | :face | :neck | :back | :belly | :bottom | :skin | :nose | :mouth | :tongue
    | :tail | :trunk | :beak | :mane | :beard | :shell | :hump | :pouch
}

pub fn Part.usual_noun(self) -> Text {
  match self {
    :foot => "feet"
    :tooth => "teeth"
    else => if @is_paired() { "{@name}s" } else { @name }
  }
}

// Things that an animal can do, and the part that it takes to do them, if any.
pub table Knack | part: Part? | synonyms: Str {
  fly           | :wing       | ""
  run           | :leg        | ""
  walk          | :leg        | ""
  hop           | :leg        | ""
  jump          | :leg        | "leap"
  see           | :eye        | ""
  hear          | :ear        | ""
  smell         | :nose       | "sniff"
  talk          | :mouth      | "speak"
  sing          | :mouth      | ""
  eat           | :mouth      | ""
  bite          | :tooth      | ""
}

// The other verbs that are known to be verbs wherever they turn up.
const other_verbs = """
  bark bleat bounce breathe build buzz carry change chase chew climb cluck crawl croak dance dig
  dive drink fight float glow growl hang hibernate hide hiss hoot howl hunt kick laugh lay lick live
  love make meow moo neigh oink peck play purr quack roar shed sleep slither spin spit spray squeak
  squirt stand stay sting swim waddle wag whistle
  """

// Adjectives that, said of a whole animal, only mean that it has a part.
pub table part_meant_by(adjective: Str) -> Str? {
  "spotted" or "spotty" or "speckled" or "dotted" => "spots"
  "striped" or "stripy" or "stripey" => "stripes"
  "prickly" or "spiky" or "spiny"    => "spikes"
  "furry" or "hairy"                 => "fur"
  "woolly"                           => "wool"
  "scaly"                            => "scales"
  "feathery" or "feathered"          => "feathers"
  "winged"                           => "wings"
  "horned"                           => "horns"
  else                               => none
}

// Any name can be an animal's. These only settle doubts, as between "fins and gills and birds have
// wings" and "fins and bats and birds have wings".
pub const common_animals = """
  alligator ant badger bat bear beaver bee bird bull bunny butterfly camel cat cheetah chicken cow
  crab crocodile crow deer dinosaur dog doggy dolphin donkey dragon duck eagle elephant fish
  flamingo fox frog giraffe goat goose gorilla hare hedgehog hen hippo horse kangaroo kitty koala
  ladybird ladybug leopard lion lizard monkey mouse octopus ostrich otter owl panda parrot peacock
  penguin pig piggy pussycat rabbit rat rhino seal shark sheep snail snake spider squirrel swan
  tiger toad tortoise turtle unicorn walrus wasp whale wolf worm zebra
  """

const numbers: List<Text> = [
  "zero", "one", "two", "three", "four", "five", "six", "seven", "eight", "nine", "ten", "eleven",
  "twelve", "thirteen", "fourteen", "fifteen", "sixteen", "seventeen", "eighteen", "nineteen",
]

const tens: List<Text> = [
  "twenty", "thirty", "forty", "fifty", "sixty", "seventy", "eighty", "ninety",
]

table multiplier(word: Str) -> Int? {
  "dozen"    => 12
  "hundred"  => 100
  "thousand" => 1_000
  "million"  => 1_000_000
  else       => none
}

pub const spaces_and_hyphens = ascii_set(" -")

// Reads a count such as "8", "twenty-one", "3 million" or "one thousand two hundred".
pub fn count_in(words: Str) -> Int? {
  // `group` is what has been read since the last "thousand" or "million".
  var total = 0, group = 0
  for word in words.split_in(spaces_and_hyphens) {
    if number_named(word) is some(number) {
      // "Twenty three" is one number, and "two three" isn't.
      has_room = (group % 100 == 0 and number < 100)
        or (group % 100 >= 20 and group % 10 == 0 and number < 10)
      if group != 0 and not has_room { return none }
      group = try group.checked_add(number)
      continue
    }

    factor = try multiplier(word)
    if factor < 1_000 {
      group = try max(group, 1).checked_mul(factor)
    } else if group == 0 or total < factor {
      total = try max(try total.checked_add(group), 1).checked_mul(factor)
      group = 0
    } else {
      total = try total.checked_add(try group.checked_mul(factor))
      group = 0
    }
  }

  total.checked_add(group)
}

fn number_named(word: Str) -> Int? {
  if word.parse_digits(10) is some(digits) { return Int.of(digits) }
  if tens.find(word) is some(at) { return 20 + 10 * at }
  numbers.find(word)
}

// Whether the word is one of a list that's separated by spaces.
pub fn is_among(word: Str, list: Str) -> Bool { list.words().has(word) }

// For a long list that's searched for every tale in the book.
pub fn set_of(list: Str) -> Set<Text> { Set.of(english.words_of(list)) }

pub fn look_named(word: Str) -> Look? {
  Look.from_name(word) else Look.all.first_where(look => is_among(word, look.synonyms))
}

// The noun has to be singular.
pub fn part_named(noun: Str) -> Part? { try parts_by_name.get(noun) }

const parts_by_name: Map<Text, Part> = Map.of_pairs(Part.all.flat_map(part => {
  "{part.name} {part.synonyms}".words().map(word => ("{word}", part))
}))

pub fn knack_named(verb: Str) -> Knack? {
  Knack.from_name(verb) else Knack.all.first_where(knack => is_among(verb, knack.synonyms))
}

// A word that isn't known is guessed at by its ending.
pub fn is_adjective(word: Text) -> Bool {
  if part_named(word) is not none
      or word is "body" | "need" | "play" | "bunny" | "doggy" | "kitty" | "piggy" {
    return false
  }

  is_known_adjective(word)
    or count_in(word) is not none
    or ["y", "ed", "ish", "ful", "ous"].any(ending => word.ends_with(ending))
}

pub fn is_known_adjective(word: Text) -> Bool {
  look_named(word) is not none or part_meant_by(word) is not none
}

// Everyday looks that have no mishap of their own. Some are nouns too, as in "has a cold", so this
// is only asked where a look is likely.
const other_looks = """
  beautiful blunt brave bumpy clean clever cold cowardly dirty dry dull fast fierce gentle hot loud
  noisy old pretty quick quiet rough sad slow strong tame ugly warm weak wet wild wise
  """

pub fn is_known_look(word: Text) -> Bool { is_known_adjective(word) or is_among(word, other_looks) }

pub fn is_look(word: Text) -> Bool { is_adjective(word) or is_among(word, other_looks) }

// As in "dark blue".
pub fn is_shade(word: Text) -> Bool { word is "dark" | "pale" }

pub fn is_known_part(word: Text) -> Bool { part_named(english.singular(word)) is not none }

pub fn is_common_animal(word: Text) -> Bool {
  is_among(english.singular(english.last_word(word)), common_animals)
}

pub fn is_verb(word: Str) -> Bool {
  knack_named(word) is not none or is_among(word, other_verbs) or signals.is_marked(word)
}

// Whether one part can't have both looks, as with long and short, or two different counts.
pub fn are_opposites(a: Str, b: Str) -> Bool {
  claim never panics
  claim terminates

  if count_in(a) is some(one) and count_in(b) is some(other) { return one != other }
  rules_out(a, b) or rules_out(b, a)
}

fn rules_out(a: Str, b: Str) -> Bool {
  is_among(b, Look.from_name(a)?.opposites else opposites_of(a))
}

// For looks that have no mishap of their own.
table opposites_of(look: Str) -> Str {
  "slow"             => "fast quick"
  "wet"              => "dry"
  "weak"             => "strong"
  "cold"             => "hot warm"
  "clean"            => "dirty"
  "quiet"            => "loud noisy"
  "blunt"            => "sharp"
  "rough" or "bumpy" => "smooth"
  "dull"             => "shiny"
  "tame"             => "wild"
  "brave"            => "cowardly"
  "ugly"             => "beautiful pretty"
  else               => ""
}

pub proof fn opposites_go_both_ways(a: Str, b: Str) {
  claim are_opposites(a, b) == are_opposites(b, a)
}
