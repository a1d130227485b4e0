{"tales":[{"event":{"gained":{"animal":"dog","stem":"to love to be stroked","look":""},"used":[{"animal":"dog","stem":"to love","look":""}]},"story":{"hero":"dog","culprit":"goat","phrase":{"form":"knack","stem":"to love to be stroked","noun":"love to be stroked","look":"","adjective":""},"mishap":"wrong parcel","is_trick":false,"title":"How the Dog Learned to Love to Be Stroked","paragraphs":["Long ago, when the rivers were still deciding where to go, the Dog could not love to be stroked at all. One year the Goat, who was kind but never careful, forgot the Dog's birthday until the very day.","Talents came by post in those days. So the Goat sent off for a talent for knitting, as a present, but the rain smudged the form.","The Dog undid the string, and something small and fizzy shot out of the box and got in under its thoughts. By lunchtime the Dog had an odd wish to love to be stroked. By bedtime there was no stopping it.","And that is how the Dog learned to love to be stroked. Somebody, somewhere, is still waiting for that parcel."]}},{"event":{"gained":{"animal":"cat","stem":"to love to play","look":""},"used":[{"animal":"cat","stem":"to love","look":""}]},"story":{"hero":"cat","culprit":"magpie","phrase":{"form":"knack","stem":"to love to play","noun":"love to play","look":"","adjective":""},"mishap":"hot seat","is_trick":true,"title":"How the Cat Learned to Love to Play","paragraphs":["Once, when the stars hung so low that they needed dusting, the Cat could not love to play at all. One day the Cat took the last ripe mango, the very one that the Magpie had been saving.","So the Magpie slipped a hot coal under the very tuft where the Cat was about to sit.","The Cat sat. There was a short silence. Then the Cat did every single thing that it knew how to do, all at once, and when those were used up it did something new. It began to love to play, and was so surprised that it did it again.","And that is how the Cat learned to love to play. These days it can manage without the coal."]}},{"event":{"gained":{"animal":"pig","stem":"people","look":""},"used":[{"animal":"pig","stem":"mouth","look":""},{"animal":"cat","stem":"mouth","look":""},{"animal":"pig","stem":"to talk","look":""},{"animal":"cat","stem":"to talk","look":""}]},"story":{"hero":"pig","culprit":"cat","phrase":{"form":"one","stem":"people","noun":"people","look":"","adjective":""},"mishap":"runaway cart","is_trick":true,"title":"How the Pig Got Its People","paragraphs":["Once, when Thursday had only just been invented, the Pig had no people at all. This was before the Cat got its wool. Now the Pig had beaten the Cat at marbles eleven times, and the Cat was a bad loser.","So the Cat offered the Pig a ride in a cart, at the top of a steep hill, and kept the brake as a souvenir.","Down the hill it rattled, through a hedge, through the market, and CRASH into a lump of river clay. The Cat tugged and tugged, but they were jammed together for good. With a bit of trimming, the wreckage made a people, and the Pig decided to keep the lot.","And that is how the Pig got its people. The cart is still going, as far as anybody knows."]}},{"event":{"gained":{"animal":"pig","stem":"body","look":"play"},"used":[{"animal":"pig","stem":"body","look":""},{"animal":"pig","stem":"to hide","look":""},{"animal":"cat","stem":"to hide","look":""},{"animal":"pig","stem":"mouth","look":""},{"animal":"cat","stem":"mouth","look":""},{"animal":"pig","stem":"to talk","look":""},{"animal":"cat","stem":"to talk","look":""},{"animal":"pig","stem":"people","look":""}]},"story":{"hero":"pig","culprit":"cat","phrase":{"form":"whole","stem":"body","noun":"body","look":"play","adjective":"play"},"mishap":"deaf echo","is_trick":false,"title":"How the Pig Got Play","paragraphs":["A very long time ago, and a bit before that, the Pig was not a bit play. This was before the Pig learned to love to swim. Now the Cat still felt bad about the runaway cart, and wanted to make it up to the Pig.","The Echo granted wishes in those days. So the Cat went to its cave and called, \"Make the Pig happy!\" But the Echo was getting rather deaf.","\"Play?\" said the Echo. \"Play... play... play...\" And each time that it said so, the Pig got a little more play, until somebody had the sense to stuff a pillow in the cave. The Pig waggled its people, and went home to think it over.","And that is how the Pig got play. These days the Echo is only allowed to repeat things."]}},{"event":{"gained":{"animal":"dog","stem":"to love to fetch stick","look":""},"used":[{"animal":"dog","stem":"to love","look":""},{"animal":"dog","stem":"mouth","look":""},{"animal":"monkey","stem":"mouth","look":""},{"animal":"dog","stem":"to eat","look":""},{"animal":"monkey","stem":"to eat","look":""},{"animal":"dog","stem":"to spin","look":""},{"animal":"monkey","stem":"to spin","look":""}]},"story":{"hero":"dog","culprit":"monkey","phrase":{"form":"knack","stem":"to love to fetch stick","noun":"love to fetch sticks","look":"","adjective":""},"mishap":"hiccups","is_trick":false,"title":"How the Dog Learned to Love to Fetch Sticks","paragraphs":["Long ago, when the hills were still warm from the oven, the Dog could not love to fetch sticks at all. Now the Dog had been gloomy for a week, and the Monkey simply could not bear it.","So the Monkey brewed the Dog a tonic of dandelions and thunder, from a very old recipe.","The Dog drank it, and got the hiccups. HIC! It turned a somersault. HIC! It spun like a top. HIC! It started to love to fetch sticks. And just then the hiccups stopped, so that was the one that stayed.","And that is how the Dog learned to love to fetch sticks. It is lucky, really, that it was not the somersaults."]}},{"event":{"gained":{"animal":"cat","stem":"wool","look":""},"used":[{"animal":"cat","stem":"mouth","look":""},{"animal":"spider","stem":"mouth","look":""},{"animal":"cat","stem":"to talk","look":""},{"animal":"spider","stem":"to talk","look":""},{"animal":"cat","stem":"to eat","look":""},{"animal":"spider","stem":"to eat","look":""},{"animal":"cat","stem":"to love to play","look":""},{"animal":"cat","stem":"to love","look":""}]},"story":{"hero":"cat","culprit":"spider","phrase":{"form":"mass","stem":"wool","noun":"wool","look":"","adjective":""},"mishap":"odd seed","is_trick":true,"title":"How the Cat Got Its Wool","paragraphs":["In the days when the world still had its wrapping on, the Cat had no wool at all. Now the Cat could love to play, and was so proud of it that the Spider grew jealous.","So the Spider baked a bun with a very odd seed in it, and said, \"It's only a currant.\"","The Cat swallowed it, and then went out in the rain. First came an itch. Then came a bump. Then, with a creak, came something like a low little cloud, and by the end of spring it had ripened into wool.","And that is how the Cat got its wool. That is why you should always spit out the pips."]}},{"event":{"gained":{"animal":"pig","stem":"to love to swim","look":""},"used":[{"animal":"pig","stem":"to love","look":""},{"animal":"pig","stem":"mouth","look":""},{"animal":"magpie","stem":"mouth","look":""},{"animal":"pig","stem":"to eat","look":""},{"animal":"magpie","stem":"to eat","look":""},{"animal":"pig","stem":"to spin","look":""},{"animal":"magpie","stem":"to spin","look":""}]},"story":{"hero":"pig","culprit":"magpie","phrase":{"form":"knack","stem":"to love to swim","noun":"love to swim","look":"","adjective":""},"mishap":"hiccups","is_trick":false,"title":"How the Pig Learned to Love to Swim","paragraphs":["Before your grandmother's grandmother was thought of, the Pig could not love to swim at all. One day the Magpie broke the Pig's best teapot, and wanted to make up for it.","So the Magpie brewed the Pig a tonic of dandelions and thunder, from a very old recipe.","The Pig drank it, and got the hiccups. HIC! It turned a somersault. HIC! It spun like a top. HIC! It started to love to swim. And just then the hiccups stopped, so that was the one that stayed.","And that is how the Pig learned to love to swim. It is lucky, really, that it was not the somersaults."]}}]}
