# How the Cow Got Round

Describe any animal, real or invented, and get an origin tale for each of its features. All the
tales belong to one growing mythology, in which earlier events stay true.

    stet build -o tmp/cow
    tmp/cow

Then type a line at a time:

    How did the cow get round?
    Why does the frog have no tail?
    A snorgle has blue spots and can fly.
    Why does the cow have a belly?
    contents

Each question brings its tales. The belly was asked about last, but it had to happen first:

    1. How the Cow Got Its Belly
    2. How the Cow Got Round
    3. How the Squirrel Won the Frog's Tail
    4. How the Snorgle Learned to Fly
    5. How the Snorgle Won the Crow's Spots
    6. How the Snorgle Got Its Blue Spots

`book` prints the whole collection in that order, and `about the cow` lists one animal's tales.
There's also `help` and `quit`.

You can ask about several animals at once, as in "Why do zebras and tigers have stripes?", or
introduce your own: "I made up a flibber. It has wings." Words that only lead up to "why" or "how"
are skipped, as in "Mummy, can you tell me why...".

An animal's name never holds the word why, how, about, say, called, than or because. So the teller
can't follow "Why is the elephant bigger than the mouse?" It says that it didn't catch that, and
saves nothing.

The tales are kept in mythology.json, in the current folder. `tmp/cow other.json` keeps a separate
mythology. If the file can't be read or saved, the program says so and exits with 1.

## What's proved
Each tale carries a record of what is gained, lost and used in it. Of those records, in every
mythology, it's proved that:
- No feature has two origins.
- No tale uses a feature before the tale in which it was gained.
- A feature that's won or lost is never used, regained or lost again by that animal in a later tale.
- A new tale is accepted at exactly the places where it contradicts no other.
- Asking about a feature again brings the tale that's there, and changes nothing. Asking anew adds
  one tale at most, and leaves the others' words and order alone.

## What's checked at run time
- Each new tale's record answers the question that was asked, and fits where it's put.
- A saved file keeps the first three rules. One that doesn't is refused, and left as it is.

## What's only tested
- That a tale's words agree with its record. Long random conversations are read back from their
  words alone. The teller knows the parts in src/vocabulary.stet, and src/deeds.stet lists the deeds
  that take one. Any other verb is only known to take itself, so an animal that can't count has
  never "counted", but one that can't cook may have "baked".
- Understanding English, such as which animal a feature is meant for, and knowing that two
  wordings mean one feature.
- That a question gets a tale, and that the book prints them all in order.
- Saving, with crashes, and with two runs at once.

A question takes about 40 ms with 1,000 tales in the file, and 3 s with 10,000.

## Where things are
src/mythology.stet has the rules, and src/teller.stet makes up tales and places them. A line is
read by src/sentences.stet, src/clauses.stet and src/reading.stet, in that order. To add a mishap,
put it in one of the lists in src/lore/, and its deeds in src/deeds.stet.
