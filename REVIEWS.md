# Reviews

## 2027-01-09: after named contests (at 2387669)

I tried about 500 lines and short conversations by hand, with contests in many wordings and everyday
questions that only look like one. I also ran 1,200 random conversations of 30 lines, and read their
books for a part that's used out of its time. Those showed bugs 4 and 5, and no panic.

Saving held up with a file that was cut short, empty, of another kind, behind a link or replaced in
mid-run, and with twelve runs at once. Bad UTF-8 and piping `book` back in caused no crash. A
thousand contests took 6 s, and the next one 30 ms.

### Bugs, worst first
Each example starts from an empty mythology, and " / " parts its lines. The wrong tales are saved
with no warning, and can't be taken back.

**1. Of two parts that are lost, the second is gained.**
- Input: "How did the snake lose its arms and legs?" / "Does the snake have legs?"
- Right: two losses. The child said that the legs were lost, and rule 7 in NOTES.md gives a feature
  only to an animal that's said to have it. With "to the cow" added, both are lost.
- Got: "How the Snake Lost Its Arms" and "How the Snake Won the Worm's Legs", and then "The Snake
  has legs". "The pig lost its tail and its wings" gives the Pig wings in the same way.

**2. A loss that's denied is told as a loss.**
- Input: "The pig has a tail" / "The pig did not lose its tail" / "Does the pig have a tail?"
- Right: the Pig keeps its tail. The child has said so twice.
- Got: "How the Squirrel Won the Pig's Tail", and "The Pig has no tail any more". "Why don't cats
  lose their whiskers?" takes the whiskers too.
- NOTES.md says that a contest that's denied or only possible is none. But "The pig never lost its
  wings to the cow" and "The pig almost lost its wings to the cow" bring "How the Bat Won the Pig's
  Wings", and "The wug might win the pig's wings" brings "How the Wug Won the Pig's Wings".

**3. A named contest is refused for a part that no tale's words use.**
- Input: "Why does the cow have big ears?" / "The cow won the spider's eyes."
- Right: "How the Cow Won the Spider's Eyes". Any two animals will do, unless the earlier tales rule
  it out (rule 5), and nobody sees or looks in the book's one tale, of a humming ball and some bees.
- Got: "By the tales told so far, there was never a time when the Cow could win the Spider's eyes."
  The same goes for "Why does the pig have a long neck?" / "The pig won the magpie's legs."

**4. A part with two names, such as "back feet" and "back paws", is used after it's won.** SPEC.md
says that it's missing in every later tale, and the teller takes these two for one part elsewhere.
- Input: "The wug won the bear's back paws" / "The flea lives on the bear's back feet" / `book`
- Right: the Flea's tale comes first, as it does if both lines say "back paws".
- Got: it comes second, and has "By then the Bear had no back paws" before the Flea shelters "on the
  Bear's back feet". "Where does the flea live?" says that it's still there.
- Input: "The spider won the bear's back feet" / "The zorb has no back paws" / "The zorb won the
  bear's big back feet"
- Right: a refusal, since the Bear has lost them already. It's refused without the second line.
- Got: both "How the Spider Won the Bear's Back Feet" and "How the Zorb Won the Bear's Back Feet".
  The later one says "the Bear had a back feet", and then "By then the Bear had no back feet".

**5. A contest gets an empty reply.**
- Input: "The wug has no back feet" / "The wug won the cow's back paws"
- Right: the contest, as with "the cow's back feet", or at least a reason. NOTES.md only allows no
  tale if the loser has tales of "back paws", and the Cow has none.
- Got: blank lines, and no tale.

**6. Another animal takes the place of a named one,** against rule 16 and the ticket.
- Input: "The wug got its roar from the lion and its tail from the fox"
- Right: "How the Wug Won the Fox's Tail". README.md gives this wording, and a part before the roar
  is won from the right animal.
- Got: "How the Wug Won the Frog's Tail", and "How the Wug Learned to Roar From the Lion".
- "The pig lost its wings, which were blue, to the cow" has the Bat win them.
- "The wug has a tail and wings. It got it from the pig" has the Frog lose the tail, and the Pig its
  wings.

**7. What an animal only gets from another is won as a part.** The ticket is "only for parts".
- Input: "Why do cats get their milk from cows?" / "Do cows have milk?"
- Right: the Cow loses nothing. Before this ticket it didn't.
- Got: "How the Cat Won the Cow's Milk", and "The Cow has no milk any more". "Why do foxes get their
  eggs from chickens?" leaves the Chicken with no eggs, and "Why do dogs get fleas from cats?" has
  the Dog win the Cat's fleas.

**8. The winner loses what it has just won.**
- Input: "The wug had no wings. It won the pig's wings." / "Does the wug have wings?"
- Right: one contest, and the Wug has wings. It only lacked them beforehand, as that tale says.
- Got: "How the Bat Won the Wug's Wings" as well, and "The Wug has no wings any more".

**9. The teller's own words for an ability give a part called "power".**
- Input: "Why can't penguins fly?" / "How did the penguin lose its power to fly?"
- Right: "How the Bat Won the Penguin's Power to Fly" again, since asking again brings the same one.
- Got: a second tale, "How the Penguin Lost Its Power".

**10. Everyday wordings are saved as nonsense.** Each should give the plain feature, or no tale.

| Input | Saved |
|-|-|
| Why do fish have fins instead of legs? | How the Fish Got Its Fins Legs |
| Why do tigers have stripes unlike lions? | Its Lions, Its Stripes Lions and Its Unlike Lions |
| Why does the tiger have stripes and the leopard spots? | The Tiger gets Spots and Leopard Spots |
| Why does the cow have spots then? | Its Then, and Its Spots Then |
| The wug has a tail though | How the Wug Got Its Tail Though |
| The wug has wings, right? | How the Wug Got Its Right |
| The pig lost its way to the cow | How the Pig Lost Its Cow |
| The pig's wings were won by the wug | How the Pig Got Its Won Wings |
| The pig lost its wings to the cow. They were blue. | How the Pig Got Blue |
| The wug won the pig's wings and the pig cried | How the Pig Got Cried |
| The wug has back feet | A tale that says "a back feet" |

### For the owner to decide
These follow README.md or NOTES.md, but could upset a child.
- "I made up a wug" / "The pig lost its wings to the wug" has the Bat win them, with no word of why.
  "The wug won the pig's wings" is then refused for good. Should an animal that has just been
  introduced count, or the teller ask first?
- "The wug won the pig's wings" / "The wug won the pig's legs" is refused, since the teller chose a
  race for the first. After "the pig's tail", the mouth is refused, since they "agreed" on a riddle.
  The reply doesn't say which tale is in the way.
- "The wug easily won the pig's wings" gives them to an animal called the Wug Easily, and the Wug
  can then never win them. The same goes for "finally", "then" and "once", and for "Later the wug".
- "The wug got its tail from the red panda" takes the Panda's tail, but "won the red panda's tail"
  takes the Red Panda's. "From the sea lion" names nobody, so the Worm can lose its wings instead.
- "The wug has wings and horns. It got them from the pig" only wins the horns.
- "The wug won two of the spider's legs" leaves the Spider with no legs, and "the pig's left ear"
  leaves the Pig with no ears.
- "The snake has no arms and legs" gives the Snake legs.

## 2027-01-09: a second look, away from contests (at a6a23d5)

The review above was mostly of named contests, so I tried about 500 lines and short conversations on
the rest: knacks with objects, denials, ways of life, yes-or-no answers, plurals and small talk. I
also typed titles back in, from new books and from each older one in src/golden/. That only showed
bug 9 above, and "How the Pig Got Play" bringing a knack. None of the ten above is repeated here.

There was no panic in 1,000 conversations of 300 jumbled lines, and each book loaded again. Saving
held up with a folder, a missing folder, a dangling link, a private file, and a write that failed
for its size. With 1,000 tales of knacks and ways of life, a question took at most 40 ms.

### Bugs, worst first
Each example starts from an empty mythology, and " / " parts its lines. The wrong tales are saved
with no warning, and can't be taken back.

**1. A knack uses another animal's part after it's won, or before it's gained.** SPEC.md rules out
both.
- Input: "The dog won the cat's tail" / "The crab can bite the cat's tail" / `book`
- Right: the Crab's tale comes first, as it does for "plays with the cat's tail".
- Got: "the Cat had no tail ever after", and in the next tale the Crab learns to bite it.
- Input: "The dog can bite the cat's tail" / "The cat has a tail" / `contents`
- Right: the Cat gets its tail first.
- Got: "How the Dog Learned to Bite the Cat's Tail", and then "How the Cat Got Its Tail".

**2. Any part that a knack names is said to be the doer's own.**
- Input: "Why do squirrels climb tree trunks?" / "Do squirrels have trunks?" / "Why do squirrels
  have no trunk?" / "Can squirrels climb tree trunks?"
- Right: no tale tells of a trunk yet, and the Squirrel can still climb without one. By rules 7 and
  8 in NOTES.md, nobody said that it has one, and the tale that's named doesn't show it.
- Got: "The Squirrel has a trunk", and then "The Squirrel can't climb tree trunks any more, as you
  can read in "How the Elephant Won the Squirrel's Trunk"".
- In the same way, birds that "stand on the rhino's horn" have horns, snakes that "bite legs" have
  legs, and an eagle that "can spot mice" has spots.

**3. What's only missing from one place, or is only scarce, is lost altogether.** NOTES.md says that
parts can be missing "only from the whole animal".
- Input: "Why do monkeys have no fur on their faces?" / "Do monkeys have fur?"
- Right: the Monkey loses no fur, as with "Why do monkeys have faces with no fur?"
- Got: "How the Otter Won the Monkey's Fur", and "The Monkey has no fur any more". The same goes for
  "no feathers on their heads" and "Why doesn't the cow have legs on its head?"
- "Why don't pigs have much hair?" takes all the hair, and "Why can't chickens fly very well?" all
  the flying. "Why are bats almost blind?" ends in "The Bat can't see any more".

**4. "Not only" takes away what the child says that the animal has.**
- Input: "The cow not only has horns but also wings" / "Does the cow have horns?"
- Right: the Cow has both.
- Got: "How the Goat Won the Cow's Horns", and "The Cow has no horns any more". "Has not only horns"
  and "doesn't just have horns" do the same.

**5. Denying a knack in one place takes it away in every place.**
- Input: "Why do frogs lay their eggs in water?" / "Why don't frogs lay their eggs on land?" / "Do
  frogs lay their eggs in water?"
- Right: it still does, as when all three lines leave out "their". NOTES.md says that a knack keeps
  its words for where.
- Got: "How the Frog Learned to Lay Its Egg", "How the Frog Lost Its Power to Lay Its Egg", and "The
  Frog can't lay its egg any more". Birds that "build their nests in trees" fare the same.

**6. Where an animal used to live becomes its home today.**
- Input: "The whale lives in the sea but it used to live on land" / "Where does the whale live?"
- Right: in the sea, as the line says, and as it is with the halves the other way round.
- Got: it leaves the sea, and "The Whale lives on land". Saying "The whale lives in the sea" again
  doesn't bring it back. "Whales used to live on land", on a later line, does the same.
- "The wug used to hate cats. Now it likes cats." leaves it hating them.

**7. The teller says that an animal can do what the child has just said that it can't.**
- Input: "Why can't ostriches fly like other birds?" / "Can ostriches fly?"
- Right: it can't, or no tale tells yet. The book's one tale is of its flying being lost.
- Got: "The Ostrich can fly, as you can read in "How the Ostrich Lost Its Power to Fly Like Other
  Birds"". After "Why can't fish walk on land?", "The Fish can walk", and after "Why can't dogs talk
  like people?", "The Dog can talk".

**8. More everyday wordings are saved as nonsense.** Each should give the plain feature, or no tale.

| Input | Saved |
|-|-|
| Why do dogs wag their tails when they are happy? | Its Tail, Its Wag Tail and Its Happy Tail |
| Why do cats get chased by dogs? | Its Dogs, Its Chased Dogs and Its By Dogs |
| Why do pandas eat nothing but bamboo? | How the Panda Learned to Eat Nothing |
| Why do monkeys eat bananas and swing from trees? | How the Monkey Came to Eat Swing From Trees |
| Why do pigs have hardly any hair? | How the Pig Got Its Hardly Hair |
| Why can moles barely see? | How the Moles Barely Learned to See |
| Why are dogs colour blind? | How the Dogs Colour Lost Its Power to See |
| Which animals have stripes? | How the Animal Won the Donkey's Stripes |
| None of the pigs have wings | How the None Pig Won the Worm's Wings |
| The cow has everything except wings | The Cow wins wings, and gets Its Except Wings |
| Why is the wug three-headed? | How the Wug Got Its Three Head |
| Why is the wug one-eyed? | How the Wug Got Its One Eyes |

### For the owner to decide
These follow README.md, NOTES.md or a test, but could upset a child.
- "Why can't pigs fly?" / "Do pigs have wings?" says "The Pig has wings", since it once flew. After
  "Why can't snakes walk?", the Snake has legs. Should a lost knack show its parts?
- "Why does the kangaroo have short front legs and long hind legs?" is half refused, with "But the
  Kangaroo has short legs!" After "two front legs and two hind legs", the Wug "doesn't have four
  legs". "Back legs" are a part of their own, and "front legs" and "hind legs" aren't.
- "The snake used to have legs" gives it legs to the end of the book.
- "Pigs have wings?", with its question mark, is a statement, and gives the Pig wings for good.
- "Why do ducks have no paws?" leaves the Duck with no feet, and "The dog has no fangs" leaves the
  Dog with no teeth. A cat with a spine "has spikes".
- "Why do lions live in Africa?" / "Why do lions live in groups?" moves the Lion out of Africa.
- Small talk after a tale is about its animal, so "It is bedtime" saves "How the Cow Got Bedtime".
- "The wug likes cats" / "The wug stopped liking cats" / "The wug hates cats" is refused with "But
  the Wug likes cats!", which is no longer so.
