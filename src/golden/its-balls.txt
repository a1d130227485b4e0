
1. How the Dog Learned to Play
------------------------------
Long ago, when the rivers were still deciding where to go, the Dog could not
play at all. One slow afternoon the Hare was bored, which was always bad
news for somebody.

So the Hare gave the Dog a cup of water from the middle of a thunderstorm,
well shaken.

The Dog drank it, and got the hiccups. HIC! It turned a somersault. HIC! It
spun like a top. HIC! It started to play. And just then the hiccups stopped,
so that was the one that stayed.

And that is how the Dog learned to play. It is lucky, really, that it was
not the somersaults.


2. How the Dog Got Its Balls
----------------------------
Long ago, when the hills were still warm from the oven, the Dog had no balls
at all. Now the Hare still felt bad about the hiccups, and wanted to make it
up to the Dog.

So the Hare built the Dog a cart, with a bell and a flag and everything but
a brake.

Down the hill it rattled, through a hedge, through the market, and CRASH
into a lump of river clay. The Hare tugged and tugged, but they were jammed
together for good. With a bit of trimming, the wreckage made balls, and the
Dog decided to keep the lot.

And that is how the Dog got its balls. The cart is still going, as far as
anybody knows.

