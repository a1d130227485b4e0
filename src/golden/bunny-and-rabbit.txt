
1. How the Bunny Got Its Long Ears
----------------------------------
Long ago, when the rivers were still deciding where to go, the Bunny's ears
were not a bit long. One year the Goat, who was kind but never careful,
forgot the Bunny's birthday until the very day.

So the Goat hung a swing from the Moon, which was sitting low that evening.
The Bunny got on, and its ears got tangled in the rope.

Then the Moon began to rise. The Bunny clung to a root, and the Goat clung
to the Bunny, but the Moon has never been late for anyone. Up and up went
the Bunny's ears, like warm toffee, until at last the rope went TWANG.

And that is how the Bunny got its long ears. The Moon has kept well out of
reach since then.


2. How the Rabbit Got Its Long Ears
-----------------------------------
Long ago, when the hills were still warm from the oven, the Rabbit's ears
were not a bit long. Ever since its own trouble with the rising moon, the
Bunny had felt that it was somebody else's turn.

So the Bunny pointed to a hollow log and said, "There's honey in there."
There was no honey in there.

In went the Rabbit, and its ears stuck fast. The Bunny took hold and pulled.
The log would not let go. The Bunny pulled all day and pulled all night, and
they stretched, and stretched, and s-t-r-e-t-c-h-e-d, until at sunrise they
came out with a pop.

And that is how the Rabbit got its long ears. The log has been empty ever
since, and serves it right.

