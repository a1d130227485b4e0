# How the Cow Got Round

This is a storyteller for children, which runs in a terminal. Ask why any animal, real or invented,
has its long neck or its spots, and it makes up a tale of how that came about. All the tales belong
to one growing mythology, in which earlier events stay true. Asking again brings the same tale, and
no animal uses a tail before the tale in which it got one.

## Running it
Build the program and start it:

    stet build -o tmp/cow
    tmp/cow

Then type these lines, one at a time:

    How did the cow get round?
    Why does the frog have no tail?
    A snorgle has blue spots and can fly.
    Why does the cow have a belly?
    contents

Each of the first four brings its tales. In a new mythology, the first one begins like this:

    How the Cow Got Round
    ---------------------
    Long ago, when the rivers were still deciding where to go, the Cow was not a
    bit round. One year the Goat, who was kind but never careful, forgot the
    Cow's birthday until the very day.

`contents` lists the tales in mythical order, which is the order in which they happened. The belly
was asked about last, but it had to come before the Cow got round:

    1. How the Cow Got Its Belly
    2. How the Cow Got Round
    3. How the Squirrel Won the Frog's Tail
    4. How the Snorgle Learned to Fly
    5. How the Snorgle Won the Crow's Spots
    6. How the Snorgle Got Its Blue Spots

`book` prints every tale in that order, and `about the cow` lists one animal's tales. `help` shows
what you can say, and `quit` stops the program.

The tales are kept in mythology.json, in the current folder, and `tmp/cow other.json` keeps a
separate mythology. If the file can't be read or saved, the program says so and exits with 1. A book
that an earlier version saved, called an older book below, still opens and grows.

**A tale can't be taken back, even if its line was misread.** It's saved before it's shown, and
every later tale has to fit it. So try a doubtful line in another file first.

## What you can ask
You can ask a question or make a statement, about one animal or several. A feature is any of the
first four things in this table.

| You can tell of | For example | The tale is |
|-|-|-|
| a part, or the lack of one | Why does the cow have horns? | How the Cow Got Its Horns |
| a look | I made up a flibber. It is pink. | How the Flibber Got Pink |
| a knack, or the lack of one | Why do dogs play with balls? | How the Dog Learned to Play With Balls |
| a way of life | Why do dogs chase cats? | How the Dog Came to Chase Cats |
| a contest for a part | The wug won the pig's wings. | How the Wug Won the Pig's Wings |

A way of life is where an animal lives, or what it eats, likes, hates, fears or chases. An animal
has one home at a time, so a new one is a move from the last. If a line gives the opposite of what
has been told, such as a short neck after a long one, the teller says so and tells the earlier tale
again.

A yes-or-no question, such as "Can penguins fly?", saves nothing, and nor does "Where does the whale
live?" The teller says how things stand at the end of the book and names the tale that shows it, or
says that no tale tells yet.

A knack or a way of life that's only known from its loss is no sign that the animal can do anything
else, or has any part. After "Why can't ostriches fly like other birds?", no tale tells yet whether
the Ostrich flies at all, or has wings.

NOTES.md has the fine points of how each wording is read.

## Limits
The teller only knows some English. If it can't follow a line, it says that it didn't catch that,
and saves nothing. It can also misread a line, and then it does save a tale. These are its known
limits:

- "No fur on their faces" and "can't fly very well" take the whole feature away, so the animal loses
  all its fur, or can't fly at all.
- Small talk after a tale, such as "It was funny", gives that tale's animal a feature.
- A stray word can become a name. "Max the dog has spots" is about the Max Dog, and "The pig may
  lose its tail" is about the Pig May.
- "Used to live on land" gives today's home, and "climb tree trunks" shows that the climber has a
  trunk.
- "Why do dogs fetch sticks?" and "Why do dogs go woof?" aren't understood.
- A comparison, such as "Why is the elephant bigger than the mouse?", isn't understood either.
- The teller can't know that the sea is water, so different words are different homes.

A question takes about 40 ms with 1,000 tales in the file, and 3 s with 10,000.

## What's proved
Each tale carries a record of what is gained, lost and used in it. The proofs are about those
records, and not the tale's words. They begin once a line has been read, and its animals and
features have been matched to those in the book. Reading and matching are only tested. Where the
records have two names for a part, such as "back feet" and "back paws", the proofs count two parts,
and keeping them in step is only tested.

`stet prove` checks the proofs, and `stet test --scripts` runs the tests.

In every mythology, it's proved that:
- No feature has two origins.
- No tale uses a feature before the tale in which it was gained.
- A feature that's won or lost is never used, regained or lost again by that animal in a later tale.
- A new tale is accepted at exactly the places where it contradicts no other.

Of each new tale's record, it's proved that:
- It's of the feature that was asked about, and uses all that the feature takes, as flying takes
  wings.
- A contest's winner and loser are different animals, and the winner gains the very part or ability
  that the loser loses. A way of life is never won.
- No animal loses, unasked, a feature that an earlier tale or the same line gives it, or anything
  that such a feature takes. The one exception is an earlier home, in the tale of a new one.
- If a part's winner and loser were named, it has the one gain that part and the other lose it.
- If no tale mentions a home yet, the animal comes to it after every tale that has one of its other
  homes. If the child says that it has left such a home, it leaves before them all.

Of a whole line, it's proved that:
- Each feature gets its tale, unless its opposite has been told, or the earlier tales leave no time
  at which the animal has all that it takes and could gain or lose it. There's always a time for a
  feature that takes nothing, or only its own part, such as a tail, no tail or a curly tail. This
  leaves out ways of life, and named contests with their looks. That those get a tale is only
  tested, and a contest can be refused though no tale's words stand against it.
- If the line names a part's winner and loser, no new contest has that winner win it from another
  animal, or that loser lose it to another, unless the line names that contest too.
- The old tales keep their words and their order, and every new one was called for by the line.
- No new tale gives an animal the opposite of a look, a liking or a hate that another tale gives it.
- Asked again straight away, the line adds nothing and gets the same reply. It adds nothing later
  either, unless a way of life was refused for being out of turn, or the line names a contest.

Of a yes-or-no question, it's proved that:
- No tale is added for it, and a line with no other questions doesn't write the file.
- The teller only answers with where the animal lives if it was asked about a home that no record
  has for that animal.
- Otherwise it says that a feature is lost just when a record takes away that feature, or anything
  that it takes. It may also say that a way of life has ended, and that answer is only tested.
- It only says that the animal has a feature if a record shows it, and no later one gives the
  opposite. The tale that it picks is the feature's origin, if there is one.
- It never says "no tale tells yet" if a record gives the animal that feature, a look for it, or its
  opposite.

It's also proved that `book` is one page for each tale, and `contents` one title for each, numbered
and in mythical order, and that `about the cow` lists just the tales with the Cow as hero or
culprit.

The proofs are of runs that finish, with enough memory. No index or sum can fail, short of a count
that overflows, but the few `panic` calls that are written in the code aren't ruled out.

## What's checked at run time
A saved file is refused, and left as it is, if its records give a feature two origins, or use one
before it's gained or after it's lost. It isn't checked for anything else, such as a contest that
somebody has edited by hand.

Each question that the teller suggests is first read back, and is only shown if it asks for just
that animal's feature. If no wording does, as can happen after a misread line, none is suggested.

## What's only tested
Many of these are tried on long random conversations, whose books are then read back.

- Understanding English is only tested. That includes which animal a feature is meant for, and
  whether two wordings mean one animal or one feature, in an older book too.
- It's only tested that a tale's words agree with its record. The teller knows the parts in
  src/words/vocabulary.stet, and src/features/deeds.stet lists the deeds that take one. Any other
  verb is only known to take itself, so an animal that can't count has never "counted", but one that
  can't cook may have "baked".
- The proofs take on trust what each feature takes, that a curly tail calls for a tail's tale too,
  which features are ways of life or homes, and which are opposites.
- Tests show that an animal never has two homes at once, that a move names the right one, and that a
  way of life is only refused its turn if it's a home in a part. They also show that each wording of
  a home brings its tale after any number of moves, and that a home keeps its capitals. When an
  older book's ways of life end is only tested on examples.
- Tests show which parts a knack such as "breathe with gills" or "bite the cat's tail" takes, whose
  they are, and that a thing isn't said to be a part. They also show that a line's knack falls
  between the origin and the loss of the parts that it's done with.
- Tests show that a part is got once, lost once and only used between, by any of its names.
- Tests show that a named contest is only refused if the earlier tales' records or words stand
  against it, that it comes before the line's other tales, and which names count as animals. Which
  animal is the culprit in any other tale is only tested too.
- The words of a yes-or-no answer are only tested, and so is the answer to "where". So is finding a
  feature that a tale shows but doesn't give, as flying shows wings and trampling shows legs, while
  a lost knack shows nothing.
- Tests show that a reply has the line's tales or says why there are none, that a page has all of
  its tale's words, and that each command prints what it should.
- Saving is only tested, with crashes and with two runs at once.

## Where things are
src/main.stet reads each line, and src/conversation.stet works out what it asks for and replies. A
line goes through the first three of these folders in turn, and all of them use the last two.

| Folder in src/ | What it does | Where to start |
|-|-|-|
| reading/ | It turns a line into questions. Each file in steps/ rewords one kind of wording. | reading.stet lists every step, in order. |
| names/ | It finds the name that the book already has for an animal or a feature. | matching.stet |
| telling/ | It makes up each tale, and finds it a place among the others. | teller.stet |
| features/ | It says what a feature is, and what else it takes, as flying takes wings. | phrases.stet, needs.stet |
| words/ | It has the shared word lists, and the made-up words that the steps leave. | grammar.stet, signals.stet |

The other files in src/ each do one job:
- mythology.stet holds the tales in order, and refuses one that contradicts another.
- standing.stet answers yes-or-no and "where" questions, and suggestions.stet says what to ask.
- book.stet lays the tales out for reading, and shelf.stet saves them.
- older_books.stet has what only an older book needs, and golden/ has such books for the tests.

To add a mishap, put it in one of the lists in src/telling/lore/, and its deeds in
src/features/deeds.stet.

The claims are beside the code, and a module's tests are in the .tests file of the same name. The
tests share hearings.tests to see how a line is read, talks.tests to have a conversation, and
runs.tests to run the whole program. continuity.tests and lifetimes.tests read back long random
conversations, and the scripts in test/ try the built program.
