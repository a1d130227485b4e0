# Notes

## Rules that must always hold
1. Each part, look, knack and way of life has exactly one origin. Asking again, in any wording
   that's understood, brings the same tale, word for word. So "How did it get so...?" brings what
   "Why is it so...?" does, and a home brings its own tale however often the animal has moved.
2. No tale uses a feature before it's gained or after it's gone, whichever animal's it is. That goes
   for a home, for a part that a knack or a way of life names or is done with, and for whatever a
   deed takes, so a legless snake never tramples.
3. A feature won from another animal is missing from that animal in every later tale. The winner
   gains that very feature, and is never the loser too. When the child names the two, in a wording
   that's understood, no new tale puts another animal in the place of either.
4. Two wordings that share an origin, such as "back feet" and "back paws", are one part wherever
   it's used, won or lost.
5. An animal never has two homes at once.
6. A tale that has been told is never changed, dropped or moved past another. The collection prints
   every tale once, in mythical order.
7. Any feature of any animal gets a tale, unless the earlier tales rule it out.
8. A feature goes to the animal that the child said has it, or to none. An animal is never given a
   part that the child only said it lost, and never loses one because the child said that it didn't.
   What it plays, fights or builds with is never made its part, unless that's a body part that the
   teller knows.
9. A yes-or-no question never changes the book, and its answer agrees with the book, and with the
   tale that it names.
10. A question that the teller suggests is understood, and is about the animal and the feature that
    were asked about.

## Other rules that a user would notice

### Features and their tales
- A part and its look are separate features. A curly tail takes two tales, the tail's and then the
  curl's. A long neck takes one, since a neck is taken for granted.
- Different words for one feature share its origin: "round", "round belly" and "fat tummy", "horn"
  and "horns", or "spotty" and "spots". A tale keeps the words with which it was first asked for.
  "Brown" and "brown fur" are two features.
- A look that's the opposite of one already told, or a different count, is refused, and the earlier
  tale is told again. If several tales are against it, that's the first in mythical order, which may
  be one from the same line. A part may have several colours. A count or a look is of all of a part,
  so "six long legs and two short ones" is half refused.
- A tale may use a feature whose origin nobody has asked for: a part that any animal might be born
  with, such as a neck, an everyday deed, such as talking, or whatever an animal is about to lose.
  If its origin is asked for later, that tale goes before the first use.
- A child who describes a feature that has been lost hears how the animal got it, and is told where
  it went. If a child says that an animal lacks what it was said to have, it has the feature for a
  while, and then loses it.
- What an animal can do is a feature too. It comes after the parts that it takes, so wings come
  before flying. If those parts were never all had at once, the teller says so and tells no tale. A
  feature only takes what the teller's lists of deeds and knacks say, so an animal with no legs may
  still get feet.
- A new tale also fits the words of those already saved, so the Snake loses its legs after any tale
  in which it tramples.
- Said of several animals, a part that each has one of is told in the singular, so giraffes with
  long necks give the Giraffe a long neck. Those parts are the body, coat, head, face, neck, back,
  belly, bottom, skin, nose, mouth, tongue, tail, trunk, beak, mane, beard, shell, hump and pouch.
  Other parts stay as typed, and so does any that's counted, even vaguely, as in "lots of tails".
- The tales in one reply are printed in mythical order, each with a remark on where it now falls.
  That remark can change as the mythology grows, and is no part of the tale.
- The same questions in the same order always make the same mythology.
- If one sentence of a line isn't understood, the others still get their tales. "I didn't catch" is
  the reply only if nothing on the line was understood.

### Which animal is meant
- An animal's singular and plural are one animal, and so are "hippo", "rhino" and "chimp" with their
  full names, and "ladybug" with "ladybird". It keeps the name that it first had in the book. A
  bunny or a bunny rabbit is the Rabbit, a doggy the Dog, a kitty, kitty cat or pussycat the Cat,
  and a piggy the Pig. A hyphen in a name counts as a space.
- Other words before a verb or "with" are all the animal's name, so "a purple elephant with wings"
  is about the Purple Elephant, as "the blue whale" is about the Blue Whale. Words such as "most",
  "still" and "maybe" are left out of it, and "the cow in the field" isn't understood. A name never
  holds a word such as why, say, called, than, because, if or in.
- "It" is the animal last talked about in this run. After a sentence that isn't understood, it's
  nobody until an animal is named. The same goes after skipped words that may name one, such as
  "look at the zebra". "The tail is long" and "a long tail" go on about the animal last talked
  about. "My friend's dog" is the Dog.
- After one animal's parts, "they" in a statement are those parts. In a question of what they have
  or do, such as "Why do they have no fur?", they're the animal. "Why are they so big?", "How did
  they get so big?" and "Are they big?" could mean either, so they save nothing, and the teller asks
  which is meant. "It" is then still that animal.
- Each animal in a list, such as "zebras and tigers", gets its own tale. "It" is then the last of
  them, and "they" are all of them. In "a cat and a dog with spots", only the dog has spots.
- An animal that's only compared, as in "and so does the horse" or "but not the horse", gets no
  tale. The rest of that sentence is skipped, and "it" is then nobody.
- "This is a flibber", "my animal is a flibber", "I made up a flibber", "I invented a flibber" and
  "an animal called a flibber" each introduce the Flibber. If the line has no feature, it's answered
  as "about the flibber" is. A list, as in "I made up a wug and a zorb", introduces each animal.
- "My pet is a dog", "my favourite bird is the robin" and "the robin is one of my favourites"
  introduce an animal too. Looks after the "is" are still features, so "my pet is a big dog" makes
  the Dog big. "My pet has wings" is about the Pet, even just after "my pet is a dog".
- Saying what someone's name is, or that it's called Bob, gives no tale, and the name isn't
  remembered. An animal's name introduces that animal. After a person's, "it" is nobody.
- "A giraffes neck" needs no apostrophe, if the part is one that the teller knows.

### Questions
- Each "why" or "how" begins a question of its own. The words before it are skipped, unless they
  plainly give an animal a feature, as in "the cow has spots, why?" An ending such as "please" or ",
  Mummy" is skipped too.
- "Get so", "get to be", "become", "became", "came to be", "grew so" and "is getting" before a look
  are read as "is", in statements and yes-or-no questions too. An unknown word on its own after
  "get" is a part if it's a plural, and otherwise a look. "Get its fluff", "has got fluff", "grew
  fluff" and "got fluff on its head" give a part. So do "get so many" and "get so few" before a
  part, and "get so much" before one that's known.
- "How big is..." and "how many..." ask for no tale, and aren't understood.
- A yes-or-no question may come after a lead-up, an "and" or a comma. It lasts to the end of its
  sentence, or to a "why" or "how". It's answered after the line's tales. It may open with "will",
  "would", "should" or "might". "Snakes have legs, don't they?" is a statement.
- Without an origin, a tale shows that an animal has a feature if it has a look for it, has what
  takes it, or does a deed that takes it. The tale of a knack's loss shows nothing that the knack
  takes of that animal, even by a deed. "Any more" is only said of what it's shown to have had.
- If no tale tells yet, the teller quotes a question to type for the feature's origin, and for a
  whole part or an ability, another for its loss.

### Parts and looks
- "Two or three legs", "two pairs of legs" and "hundreds of legs" give legs, and no count. A
  measure, such as "6 feet tall", gets no tale.
- What an animal is, is like or is doing gets no tale, so "wugs are small birds" only makes them
  small. "Builds nests and dams" only tells of the nests, and "the head of a lion" of a head.
- What a part does or is used for gets no tale, as in "a tail that wags" or "a horn it uses to dig",
  and nor does a verb that the teller doesn't know, after "and it" or "that". The rest of that list
  is skipped, up to something that's plainly a feature.
- Words for how much, such as "super" or "a bit", and for where, such as "down its back" or
  "sticking out", are skipped. "Super powers", "extra legs" and "soft down" are still parts. "A
  little slow" is slow, but before a word that isn't known to be a look, "a little" is a size. A
  knack keeps its words for how much and where, apart from "so", "very", "really" and "too", so "can
  run super fast" isn't "can run fast". So does a name, as in "the super fast wug".
- "A coat of fur" and "a row of spikes" give the fur and the spikes. "A mane of hair" gives a mane.

### Lacks and losses
- "Not pink", "no long tail" and "a tail with no fur" get no tale of a loss. Only whole parts and
  abilities can be missing, and only from the whole animal.
- A denial reaches to the end of its list, as in "no legs, arms or wings". "Doesn't have" and
  "can't" reach over "and" too, but "has no legs and big eyes" gives the big eyes.
- Losing reaches to the end of its list, and stops at a new verb, or a "but" with no "also". So do
  "lacks" and "is missing". An item with a look, as in "lost its arms and long legs", gets no tale.
- Losing or winning that's said with "not", "n't", "never", "almost", "nearly" or "might" gives no
  tale, and is answered like any sentence that isn't understood. Nor does "isn't missing", "lost no
  teeth", "can't win races" or the end of "lost its tail but not its wings" give one. The rest of
  the sentence is still read. "Didn't get its tail from" anything is such a winning, but "didn't get
  a tail" is a lack.

### Contests
- The tale in which a feature is won is both the winner's origin for it and the loser's reason for
  lacking it. The winner gets the plain part, without its looks.
- Unasked, a feature is only won from a real animal that lacks it, and never from one that the child
  has said has it, earlier or on the same line. That includes what another feature takes, so a pig
  that can fly keeps its wings. An animal that the book or the line has by another name, such as the
  Ladybug, is left out of such contests.
- A child names a contest with "won the pig's wings", "won its wings from the pig", "got its wings
  from the pig" or "lost its wings to the wug", in a statement or after "how did" or "why did". Each
  part is a contest of its own, and a look or a count is the winner's, with a later tale. Only parts
  can be won so. With any other wording, such as "took its wings from" or "got the pig's wings", the
  teller picks who else is in the tale.
- With "won", any name is an animal's. After "got ... from" or "lost ... to", it must be an animal
  that the teller knows, that the book has or that the same line gives a feature, and not one that's
  only introduced. Other words there name no second animal. "The big pig" is there the Pig, unless
  there's a Big Pig, and "it" is the animal last talked about before that sentence. Only the first
  of a list of animals counts.
- What's won has to be a known part or a plural, or come after "its" or an owner, so "won a prize
  from the pig" is no contest. A known verb is an ability, as in "won the lion's roar". Where, when
  and why it was won are skipped. "A striped coat" is two contests, since it means stripes too.
- A contest that the child names is refused if the winner's part already has another origin, or the
  loser has lost its own another way, and that tale is told again. So in "zebras and tigers won
  their stripes from horses", only the Zebra does. It's refused too if the winner uses the part no
  later than the loser last does, as when they've raced each other and the part is legs. A look in a
  refused contest only gets its tale if the winner's part has an origin.
- A line's contests are made up before its other tales, so "The wug has wings. It got them from the
  pig" is one tale. "Them" and "it" are there the last part that was named.
- A contest that's wished for is none, and nor is one that an animal has with itself. "Did the wug
  win the pig's wings?" is answered as "Does the wug have wings?" is.

### Knacks
- "Likes to fly" and "loves to fly" mean "flies". The verb needn't be known, so "has wings and likes
  to yodel" gives the knack, though "has wings and yodels" gives a part. "Likes to be stroked" is a
  liking for being stroked. "Likes to grow", "turn" or "learn" is a knack, as in "likes to turn
  somersaults", unless a look, a known part or "to" comes next. "Likes to have" and "likes to get"
  are read as "has" and "gets" are.
- What an animal hates, wants, wishes, would like or doesn't like to do is a wish, and gives no
  tale. So is the end of "likes to swim but not fly". A wish reaches over plain verbs, so "wugs want
  to fly and eat clouds" gives nothing, unless it comes after a comma, as an item in a list of what
  they do. What a person likes to do gets no tale.
- "Drinks milk and water" only tells of the milk, and so for what's played, fought or played with,
  though each known part in a list after "with" gets its tale. After "can", the next word is a verb,
  as in "can drink milk and yodel". After any knack's object, a plural that's no known verb, or a
  word with an article, is skipped, as in "can fetch sticks and balls". So is what's said of a thing
  that it's done with, after "that", "with", "because" or "when".
- To say moo is to moo, and so for any noise. To go moo is too, but "go" only works with a noise
  that the teller knows for a verb, as it doesn't "woof". "Can say hello" is a knack of its own.
- A body part that the teller knows gets its own tale, so "digs with its paws" brings the origins of
  the digging and of the paws. After "play", that also takes a word such as "its" or "their". The
  line's new tales put the digging after the paws are got and before they're lost, unless tales
  already told rule that out. A later line's loss of the paws comes after the digging, if that line
  brought the digging's tale. The animal can still dig without them, as the tale doesn't name them.
- With any other thing it's one knack, as in "breathes with gills", "swims without a float" or
  "plays with its hair brush". If a tale gives the animal a thing that it does something with as a
  part, or takes it away, the knack comes while it has it, and ends when it's lost. Somebody else's
  part, as in "plays with my hair", is never taken for the animal's own. "Breathes with its gills"
  is the same knack as "breathes with gills", but "lives with its family" and "lives with a family"
  are two.
- A knack names another animal's part as "the cat's tail" or "the tail of the cat", or for an animal
  that the teller knows, as "cat tails" or "the cat by the tail". It takes the part with its looks,
  ends when that's lost, and says nothing of whether the doer has one. It keeps the child's words,
  so biting the kitty's tail takes the Cat's, but isn't the same knack as biting the cat's.
- "Fight" is understood on its own, as "play" is. Before a "with", a verb that isn't known is too,
  if it's plain where the name ends. So "the sea slugs with frills", with no other verb, is misread.

### Ways of life
- A home is in, on or under something, or underground or underwater. To love a thing or have it as a
  favourite is to like it, and not to like it is to hate it. To have a fear of it, or be afraid,
  scared, frightened or terrified of it, is to fear it. If the thing is an animal that the teller
  knows or the book has, that's the culprit.
- "How did it come to chase cats?" asks for an origin. "Why did it stop eating meat?" and "Why
  doesn't it eat meat?" ask for a loss, which is for good. "Doesn't love", "stopped liking" and
  "can't like" give a liking up, and only "doesn't like" is a hate. Having no fear of a thing,
  losing it or not being afraid of it gives the fear up.
- Liking and hating one thing are opposites, so the second is refused. But an animal may hate what
  it's only known to have stopped liking, after it stopped, so long as the liking has no origin. The
  same goes the other way round.
- "Its favourite food is pizza" is a liking for pizza, and several favourites are a liking each. A
  favourite that's a person's, is denied, is the least favourite or isn't named gets no tale, and
  nor does what it's like, as in "its favourite toy is big". A person is me, you, or a relative,
  friend or the like. Any other name is an animal's, so "Sam's favourite food" is the Sam's, but
  "Sam's favourite animal" is a person's.
- "Eats grass and leaves" gives two foods, and "lives in water and on land" two homes, and so a
  move. In a list of things, words that may be a verb and its object are skipped, so "wugs like jam
  and ice cream" only gives the jam. "Like" is only read as a verb where it can't well be a
  comparison.
- A way of life leaves out words for how much, as in "lots of apples" and "bones so much", and what
  it's done with, as in "eats soup with its spoon". It also leaves out what's said of its thing
  after "that" or "with", as in "fears cats with long tails", though "likes being with people" keeps
  the people. It keeps words for when and where, so eating mice at night isn't eating mice.
- "Me", "them", "everything" and "each other" aren't things, and "at the pole" isn't a home. With
  those, to live, eat, love or chase is a knack.
- A way of life whose thing is a part lasts only while the owner has that part. A thing is only a
  part if it has an owner, so "afraid of claws" takes nobody's claws. Whatever is owned counts, as
  in "the farmer's carrots", and its looks are left out. If a home's part isn't had when that home's
  turn would come, the teller says that there was never a time for it.
- "Under the ground" is underground, and "under water" is underwater. "In a log" and "on a log" are
  two homes.
- If an animal has a home, a yes-or-no question about another that no tale mentions for it is
  answered with where it lives.
- "Lives with people" is a knack, and no home. After a home, whoever the animal lives with is
  skipped. "Lives with its mum and dad" only tells of the mum. A part that the teller knows isn't
  company, so "lives in a cave with its long tail" gives the tail.
- A home keeps the capitals that it was typed with, and is one home however it's typed. A line
  that's all in capitals counts as having none. Once a tale of a home is saved with a capital, it's
  spelled so for any animal, in new tales and in answers. Until then, a home that's typed small is
  saved small. Only homes keep capitals, so "likes Africa" and "lives at the North Pole" don't.
- In a list of homes, a word with a capital is another home, as in "lives in Africa and Asia". Typed
  small, it's taken for a verb, unless it has its own "in". A verb or an animal that the teller
  knows isn't a place, even with a capital, as in "Why Do Camels Live In Africa And Spit?" "Paris,
  France" is two homes, and "south America" one.

### Older books
- New tales go along with saved ones that are wrong, so a giraffe that was given "long necks" keeps
  them. "Its Fast" isn't the origin of being fast, which gets a tale of its own. If a book has both
  of two opposites, the later one stands.
- If an older book has a Bunny and no Rabbit, the Bunny is who "rabbit" means, and so for the rest.
  If it has both, each keeps its own tales and gets new ones, but a feature that either has a tale
  of gets no second one.
- A tale such as "Learned to Chase Cats" is the origin of that way of life, and each saved home ends
  when the next begins. If there are several origins for what's now one way of life, they all stay,
  and a question brings one of them.
- "Learned to Love to Dig" is the origin of digging, and the line that brought it still does. If a
  book has "Learned to Dig" too, each line brings the one that it did. "Learned to Love to Live in
  Water" isn't a home.
- "Learned to Bite the Cat's Tail" is on record as using the doer's tail too, so the doer can't then
  win that very tail.
