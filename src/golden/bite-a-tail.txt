
1. How the Crab Learned to Bite the Kitty's Long Tail
-----------------------------------------------------
Long ago, when the rivers were still deciding where to go, the Crab could
not bite the kitty's long tail at all. One slow afternoon the Otter was
bored, which was always bad news for somebody.

Talents came by post in those days. So the Otter sneaked into the post
office, and swapped all the labels.

The Crab undid the string, and something small and fizzy shot out of the box
and got in under its thoughts. By lunchtime the Crab had an odd wish to bite
the kitty's long tail. By bedtime there was no stopping it.

And that is how the Crab learned to bite the kitty's long tail. Somebody,
somewhere, is still waiting for that parcel.

