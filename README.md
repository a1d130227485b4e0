# How the Cow Got Round

Describe any animal, real or invented, and get an origin tale for each of its features. All the
tales belong to one growing mythology, in which earlier events stay true.

    stet build -o tmp/cow
    tmp/cow

Then type a line at a time:

    How did the cow get round?
    Why does the frog have no tail?
    A snorgle has blue spots and can fly.
    Why does the cow have a belly?
    contents

Each question brings its tales. The belly was asked about last, but it had to happen first:

    1. How the Cow Got Its Belly
    2. How the Cow Got Round
    3. How the Squirrel Won the Frog's Tail
    4. How the Snorgle Learned to Fly
    5. How the Snorgle Won the Crow's Spots
    6. How the Snorgle Got Its Blue Spots

`book` prints the whole collection in that order, and `about the cow` lists one animal's tales.
There's also `help` and `quit`.

You can ask about several animals at once, as in "Why do zebras and tigers have stripes?", or
introduce your own: "I made up a flibber. It has wings." "My pet is a dog" and "The zebra is my
favourite animal" introduce one too. Words that only lead up to "why" or "how" are skipped, as in
"Mummy, can you tell me why...".

A yes-or-no question, such as "Can penguins fly?", saves nothing. The teller says how things stand
at the end of the book and names the tale that shows it, or says that no tale tells yet. It then
quotes a question to type for the feature's origin, and for a whole part or an ability, another for
its loss.

A knack or a way of life that's only known from its loss is no sign that the animal can do anything
else, or has any part. After "Why can't ostriches fly like other birds?", nobody can tell whether
the Ostrich flies at all, or has wings. Unless something else in the book shows it, no tale tells
yet.

## Who won it from whom
Each of these brings "How the Wug Won the Pig's Wings", and so does its question, with "how did" or
"why did":

    The wug won the pig's wings.
    The wug won its wings from the pig.
    The wug got its wings from the pig.
    The pig lost its wings to the wug.

Any two animals will do, real or invented. Each part is a contest of its own, as in "its wings and
horns from the pig" or "its tail from the fox and its ears from the rabbit". A look or a count is
the winner's, and gets its own tale after the plain part is won. This is only for parts, and not for
abilities or ways of life.

With "won", any name is an animal's. After "got ... from" or "lost ... to", the teller can't tell an
invented animal from the mud or the wind. There it must be an animal that the teller knows or the
book has, so the last line above only works once the book has the Wug. Otherwise the words name no
second animal, and the teller picks who else is in the tale, as it does for any other wording, such
as "took its wings from" or "got the pig's wings".

What has been told stays true. If the Wug already got its wings another way, or the Pig lost its
own, the teller says so and tells that tale again.

"The snake lost its arms and legs" loses both. Losing or winning that's said with "not", "n't",
"never", "almost", "nearly" or "might" brings no tale, and is answered like any sentence that isn't
understood.

## Ways of life
You can ask how an animal lives, too:

| Say that it | How the Wug Came to... |
|-|-|
| lives in, on or under something, or underground or underwater | Live in Trees |
| eats something | Eat Cheese |
| likes or loves it, or it's its favourite | Like Mud |
| hates it, or doesn't like it | Hate Baths |
| fears it, has a fear of it, or is afraid, scared, frightened or terrified of it | Fear the Dark |
| chases it | Chase Cats |

If the thing is an animal that the teller knows or the book has, that's the culprit. If it's a part,
such as "the cat's claws" or "its tail", the way of life lasts only while the owner has that part.
"Why don't cows eat meat?" tells how the Cow stopped, for good. Liking and hating one thing are
opposites, so the second is refused.

"Its favourite food is pizza" is a liking for pizza, and a person's favourite gets no tale. "Likes
to fly" and "loves to fly" just mean "flies". The teller needn't know the verb, so "likes to paint"
is "can paint". "Likes to be stroked" is a liking for being stroked. What an animal hates to do,
wants to do or doesn't like to do gets no tale.

An animal has one home at a time, and a new one is a move from the last. The teller can't know that
the sea is water, so different words are different homes: a whale that lives in the sea will leave
it to live in water. "Where does the whale live?" gives its home at the end of the book, and saves
nothing. If it has a home, so does a yes-or-no question about another that no tale mentions for it.

A home keeps the capitals that it was typed with, as in "Why do lions live in Africa?", and is one
home however it's typed. A line that's all in capitals counts as having none. The teller can't know
that a word typed small is the name of a place, so "why do lions live in africa" is saved with
"africa", unless another tale already has that home with its capital. A capital is only remembered
once a tale of that home is saved with it.

In a list of homes, a word with a capital is another home, so "Why do elephants live in Africa and
Asia?" gives two, and so a move. Typed small, "asia" can't be told from a verb, such as the one in
"live in Africa and spit", and is taken for one. Say "in africa and in asia" if you leave the
capitals out.

"Why do dogs live with people?" tells of a knack, and of no home. After a home, whoever the animal
lives with is skipped.

In an older book, a tale such as "How the Dog Learned to Chase Cats" is still that one origin, and
each saved home ends when the next begins. "How the Dog Learned to Love to Dig" is the origin of its
digging, and the line that brought it still does.

## Doing something with a thing
"Why do dogs play with balls?" tells of one knack, "How the Dog Learned to Play With Balls". A body
part that the teller knows gets its own tale, so "Why do dogs dig with their paws?" brings the
origins of the digging and of the paws. That line's new tales put the digging after the paws are got
and before they're lost, unless tales already told rule that out. After "play", that also takes a
word such as "its" or "their", so wool is no part of the Cat.

The teller can't know that gills are a part and twigs aren't, so "Why do fish breathe with gills?"
is one knack too. Ask "Why do fish have gills?" for the part. If a tale gives the animal that thing
as a part, or takes it away, the knack comes while it has it.

Any knack may name another animal's part, as "The crab can bite the cat's tail" does. It comes while
the Cat has its tail, and ends when that's lost. It says nothing of whether the Crab has one.

## What the teller can't follow
An animal's name never holds a word such as why, say, called, than, because, if or in. So the teller
can't follow "Why is the elephant bigger than the mouse?" It says that it didn't catch that, and
saves nothing.

"How did the cheetah get so fast?" brings the same tale as "Why is the cheetah fast?", and so does a
question with "become" or "get to be". With only an unknown word after "get", nobody can tell "get
brave" from "get fluff". The teller takes the word as a part if it's a plural, and otherwise as a
look, so ask "How did the wug get its fluff?" if you mean a part.

After "Why does the cheetah have spots?", nobody can tell whether "Why are they so fast?" means the
spots or the cheetah. So after one animal's parts, a "why are they" question saves nothing, and the
teller asks you to name what you mean. A statement, such as "They are floppy", stays with the parts.

## Saving
The tales are kept in mythology.json, in the current folder. `tmp/cow other.json` keeps a separate
mythology. If the file can't be read or saved, the program says so and exits with 1.

## What's proved
Each tale carries a record of what is gained, lost and used in it. The proofs are about those
records, and not the tale's words. They begin once a line has been read, and its animals and
features have been matched to those in the book. Reading and matching are only tested. Where the
records have two names for a part, such as "back feet" and "back paws", the proofs count two parts,
and keeping them in step is only tested.

In every mythology, it's proved that:
- No feature has two origins.
- No tale uses a feature before the tale in which it was gained.
- A feature that's won or lost is never used, regained or lost again by that animal in a later tale.
- A new tale is accepted at exactly the places where it contradicts no other.

Of each new tale's record, it's proved that:
- It's of the feature that was asked about, and uses all that the feature takes, as flying takes
  wings.
- A contest's winner and loser are different animals, and the winner gains the very part or ability
  that the loser loses. A way of life is never won.
- No animal loses, unasked, a feature that an earlier tale or the same line gives it, or anything
  that such a feature takes. The one exception is an earlier home, in the tale of a new one.
- If a part's winner and loser were named, it has the one gain that part and the other lose it.
- If no tale mentions a home yet, the animal comes to it after every tale that has one of its other
  homes. If the child says that it has left such a home, it leaves before them all.

Of a whole line, it's proved that:
- Each feature gets its tale, unless its opposite has been told, or the earlier tales leave no time
  at which the animal has all that it takes and could gain or lose it. There's always a time for a
  feature that takes nothing, or only its own part, such as a tail, no tail or a curly tail. This
  leaves out ways of life, and named contests with their looks. That those get a tale is only
  tested, and a contest can be refused though no tale's words stand against it.
- If the line names a part's winner and loser, no new contest has that winner win it from another
  animal, or that loser lose it to another, unless the line names that contest too.
- The old tales keep their words and their order, and every new one was called for by the line.
- No new tale gives an animal the opposite of a look, a liking or a hate that another tale gives it.
- Asked again straight away, the line adds nothing and gets the same reply. It adds nothing later
  either, unless a way of life was refused for being out of turn, or the line names a contest.

Of a yes-or-no question, it's proved that:
- No tale is added for it, and a line with no other questions doesn't write the file.
- The teller only answers with where the animal lives if it was asked about a home that no record
  has for that animal.
- Otherwise it says that a feature is lost just when a record takes away that feature, or anything
  that it takes. It may also say that a way of life has ended, and that answer is only tested.
- It only says that the animal has a feature if a record shows it, and no later one gives the
  opposite. The tale that it picks is the feature's origin, if there is one.
- It never says "no tale tells yet" if a record gives the animal that feature, a look for it, or its
  opposite.

It's also proved that `book` is one page for each tale, and `contents` one title for each, numbered
and in mythical order, and that `about the cow` lists just the tales with the Cow as hero or
culprit.

The proofs are of runs that finish, with enough memory. No index or sum can fail, short of a count
that overflows, but the few `panic` calls that are written in the code aren't ruled out.

## What's checked at run time
A saved file is refused, and left as it is, if its records give a feature two origins, or use one
before it's gained or after it's lost. It isn't checked for anything else, such as a contest that
somebody has edited by hand.

Each question that the teller suggests is first read back, and is only shown if it asks for just
that animal's feature. If no wording does, as can happen after a misread line, none is suggested.

## What's only tested
- That a tale's words agree with its record. Long random conversations, with lists of animals and
  several features to a line, are read back from their words alone. The teller knows the parts in
  src/vocabulary.stet, and src/deeds.stet lists the deeds that take one. Any other verb is only
  known to take itself, so an animal that can't count has never "counted", but one that can't cook
  may have "baked".
- That an animal never has two homes at once, that a move names the right one, and that a way of
  life is only refused its turn if it's a home in a part. Random conversations are read back for
  these too. When an older book's ways of life end is only tested on examples.
- What each feature takes, that a curly tail calls for a tail's tale too, which features are ways of
  life or homes, and which are opposites. The proofs take those on trust.
- Which parts a knack such as "breathe with gills" or "bite the cat's tail" takes, whose they are,
  and that a thing isn't said to be a part. Random conversations are read back for these.
- That a named contest is only refused if the earlier tales' records or words stand against it, that
  it comes before the line's other tales, and which names count as animals. Random conversations
  with contests are read back from their words too.
- Which animal is the culprit, outside a named contest, and the answer to "where".
- That a line's knack falls between the origin and the loss of the parts that it's done with.
- That a part is got once, lost once and only used between, by any of its names. Random
  conversations are read back for this, from new books and from an older one.
- That each wording of a home brings that home's tale after any number of moves, and that a home
  keeps its capitals. Both are tried on random conversations.
- Understanding English, such as which animal a feature is meant for, and knowing that two
  wordings mean one animal or one feature, in a file from an earlier version too. A sentence can
  be misread, and its tale then stays in the book.
- That a reply shows the line's tales or says why there are none, that a page has all of its tale's
  words, and that each command prints what it should.
- The words of a yes-or-no answer, and finding a feature that a tale shows but doesn't give, as
  flying shows wings and trampling shows legs, and a lost knack shows nothing.
- Saving, with crashes, and with two runs at once.

A question takes about 40 ms with 1,000 tales in the file, and 3 s with 10,000.

## Where things are
src/mythology.stet has the rules, and src/teller.stet makes up tales and places them. A line is read
by src/sentences.stet, src/clauses.stet and src/reading.stet, in that order, with help from
src/wordings.stet, src/preferences.stet, src/wishes.stet, src/company.stet, src/doings.stet,
src/tangents.stet, src/verbs.stet, src/things.stet, src/inversions.stet, src/modifiers.stet,
src/becomings.stet, src/favourites.stet, src/namings.stet, src/hedges.stet, src/lacks.stet and
src/contests.stet, and src/aliases.stet then matches its names to those already told. src/ways.stet
has the ways of life, src/lives.stet when each lasts, and src/capitals.stet how a home is spelled.
src/playthings.stet finds the parts that a knack is done with, and src/ownership.stet those that are
another animal's. src/instruments.stet keeps a knack in order with the animal's own.
src/standing.stet answers yes-or-no questions, with src/suggestions.stet. To add a mishap, put it in
one of the lists in src/lore/, and its deeds in src/deeds.stet. The claims are beside the code, with
some of their lemmas in src/proofs/.
