{"tales":[{"event":{"gained":{"animal":"cat","stem":"to love to drink milk","look":""},"used":[{"animal":"cat","stem":"to love","look":""},{"animal":"cat","stem":"mouth","look":""},{"animal":"hare","stem":"mouth","look":""},{"animal":"cat","stem":"to eat","look":""},{"animal":"hare","stem":"to eat","look":""},{"animal":"cat","stem":"to spin","look":""},{"animal":"hare","stem":"to spin","look":""}]},"story":{"hero":"cat","culprit":"hare","phrase":{"form":"knack","stem":"to love to drink milk","noun":"love to drink milk","look":"","adjective":""},"mishap":"hiccups","is_trick":true,"title":"How the Cat Learned to Love to Drink Milk","paragraphs":["Long ago, when the rivers were still deciding where to go, the Cat could not love to drink milk at all. One slow afternoon the Hare was bored, which was always bad news for somebody.","So the Hare gave the Cat a cup of water from the middle of a thunderstorm, well shaken.","The Cat drank it, and got the hiccups. HIC! It turned a somersault. HIC! It spun like a top. HIC! It started to love to drink milk. And just then the hiccups stopped, so that was the one that stayed.","And that is how the Cat learned to love to drink milk. It is lucky, really, that it was not the somersaults."]}},{"event":{"gained":{"animal":"pig","stem":"to swim","look":""},"used":[{"animal":"pig","stem":"mouth","look":""},{"animal":"bird","stem":"mouth","look":""},{"animal":"pig","stem":"to eat","look":""},{"animal":"bird","stem":"to eat","look":""},{"animal":"pig","stem":"to spin","look":""},{"animal":"bird","stem":"to spin","look":""}]},"story":{"hero":"pig","culprit":"bird","phrase":{"form":"knack","stem":"to swim","noun":"swim","look":"","adjective":""},"mishap":"hiccups","is_trick":false,"title":"How the Pig Learned to Swim","paragraphs":["Before your grandmother's grandmother was thought of, the Pig could not swim at all. This was before the Bird learned to love to fly. One day the Bird broke the Pig's best teapot, and wanted to make up for it.","So the Bird brewed the Pig a tonic of dandelions and thunder, from a very old recipe.","The Pig drank it, and got the hiccups. HIC! It turned a somersault. HIC! It spun like a top. HIC! It started to swim. And just then the hiccups stopped, so that was the one that stayed.","And that is how the Pig learned to swim. It is lucky, really, that it was not the somersaults."]}},{"event":{"gained":{"animal":"bird","stem":"to love to fly","look":""},"used":[{"animal":"bird","stem":"to love","look":""}]},"story":{"hero":"bird","culprit":"cat","phrase":{"form":"knack","stem":"to love to fly","noun":"love to fly","look":"","adjective":""},"mishap":"wrong parcel","is_trick":false,"title":"How the Bird Learned to Love to Fly","paragraphs":["Once, when the stars hung so low that they needed dusting, the Bird could not love to fly at all. One day the Cat moved in next door, and wanted very much to make friends.","Talents came by post in those days. So the Cat sent off for a talent for knitting, as a present, but the rain smudged the form.","The Bird undid the string, and something small and fizzy shot out of the box and got in under its thoughts. By lunchtime the Bird had an odd wish to love to fly. By bedtime there was no stopping it.","And that is how the Bird learned to love to fly. Somebody, somewhere, is still waiting for that parcel."]}},{"event":{"gained":{"animal":"pig","stem":"to love to swim","look":""},"used":[{"animal":"pig","stem":"to love","look":""},{"animal":"pig","stem":"arm","look":""},{"animal":"bird","stem":"arm","look":""},{"animal":"pig","stem":"hand","look":""},{"animal":"bird","stem":"hand","look":""}]},"story":{"hero":"pig","culprit":"bird","phrase":{"form":"knack","stem":"to love to swim","noun":"love to swim","look":"","adjective":""},"mishap":"wrong parcel","is_trick":true,"title":"How the Pig Learned to Love to Swim","paragraphs":["In the days when the world still had its wrapping on, the Pig could not love to swim at all. Now the Pig always grabbed the best place in the shade, and the Bird was tired of being hot.","Talents came by post in those days. So the Bird sneaked into the post office, and swapped all the labels.","The Pig undid the string, and something small and fizzy shot out of the box and got in under its thoughts. By lunchtime the Pig had an odd wish to love to swim. By bedtime there was no stopping it.","And that is how the Pig learned to love to swim. Somebody, somewhere, is still waiting for that parcel."]}},{"event":{"gained":{"animal":"rabbit","stem":"to love to eat carrot","look":""},"used":[{"animal":"rabbit","stem":"to love","look":""}]},"story":{"hero":"rabbit","culprit":"cat","phrase":{"form":"knack","stem":"to love to eat carrot","noun":"love to eat carrots","look":"","adjective":""},"mishap":"hot seat","is_trick":true,"title":"How the Rabbit Learned to Love to Eat Carrots","paragraphs":["Long ago, when the hills were still warm from the oven, the Rabbit could not love to eat carrots at all. Now the Rabbit was a terrible show-off, and one day the Cat decided that enough was enough.","So the Cat slipped a hot coal under the very tuft where the Rabbit was about to sit.","The Rabbit sat. There was a short silence. Then the Rabbit did every single thing that it knew how to do, all at once, and when those were used up it did something new. It began to love to eat carrots, and was so surprised that it did it again.","And that is how the Rabbit learned to love to eat carrots. These days it can manage without the coal."]}},{"event":{"gained":{"animal":"fish","stem":"to love to live in water","look":""},"used":[{"animal":"fish","stem":"to love","look":""},{"animal":"fish","stem":"leg","look":""},{"animal":"goat","stem":"leg","look":""},{"animal":"fish","stem":"foot","look":""},{"animal":"goat","stem":"foot","look":""},{"animal":"fish","stem":"to walk","look":""},{"animal":"goat","stem":"to walk","look":""}]},"story":{"hero":"fish","culprit":"goat","phrase":{"form":"knack","stem":"to love to live in water","noun":"love to live in water","look":"","adjective":""},"mishap":"hot seat","is_trick":true,"title":"How the Fish Learned to Love to Live in Water","paragraphs":["In the days when the sea was still being filled, the Fish could not love to live in water at all. One day the Fish trampled right through the Goat's sandcastle, and did not even stop.","So the Goat slipped a hot coal under the very tuft where the Fish was about to sit.","The Fish sat. There was a short silence. Then the Fish did every single thing that it knew how to do, all at once, and when those were used up it did something new. It began to love to live in water, and was so surprised that it did it again.","And that is how the Fish learned to love to live in water. These days it can manage without the coal."]}},{"event":{"gained":{"animal":"wug","stem":"to moo","look":""},"used":[{"animal":"wug","stem":"mouth","look":""}]},"story":{"hero":"wug","culprit":"pig","phrase":{"form":"knack","stem":"to moo","noun":"moo","look":"","adjective":""},"mishap":"hot seat","is_trick":true,"title":"How the Wug Learned to Moo","paragraphs":["Once, when Thursday had only just been invented, the Wug could not moo at all. Now the Wug had beaten the Pig at marbles eleven times, and the Pig was a bad loser.","So the Pig slipped a hot coal under the very tuft where the Wug was about to sit.","The Wug sat. There was a short silence. Then the Wug did every single thing that it knew how to do, all at once, and when those were used up it did something new. It began to moo, and was so surprised that it did it again.","And that is how the Wug learned to moo. These days it can manage without the coal."]}},{"event":{"gained":{"animal":"wug","stem":"to likes to hop","look":""},"used":[{"animal":"wug","stem":"to likes","look":""}]},"story":{"hero":"wug","culprit":"cat","phrase":{"form":"knack","stem":"to likes to hop","noun":"likes to hop","look":"","adjective":""},"mishap":"wrong parcel","is_trick":true,"title":"How the Wug Learned to Likes to Hop","paragraphs":["A very long time ago, and a bit before that, the Wug could not likes to hop at all. Ever since its own trouble with the hiccups, the Cat had felt that it was somebody else's turn.","Talents came by post in those days. So the Cat sneaked into the post office, and swapped all the labels.","The Wug undid the string, and something small and fizzy shot out of the box and got in under its thoughts. By lunchtime the Wug had an odd wish to likes to hop. By bedtime there was no stopping it.","And that is how the Wug learned to likes to hop. Somebody, somewhere, is still waiting for that parcel."]}}]}
