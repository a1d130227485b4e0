
1. How the Cheetah Got Its Fast
-------------------------------
Long ago, when the rivers were still deciding where to go, the Cheetah had
no fast at all. One year the Fox, who was kind but never careful, forgot the
Cheetah's birthday until the very day.

So the Fox built the Cheetah a cart, with a bell and a flag and everything
but a brake.

Down the hill it rattled, through a hedge, through the market, and CRASH
into a lump of river clay. The Fox tugged and tugged, but they were jammed
together for good. With a bit of trimming, the wreckage made a fast, and the
Cheetah decided to keep the lot.

And that is how the Cheetah got its fast. The cart is still going, as far as
anybody knows.

