{"tales":[{"event":{"gained":{"animal":"fish","stem":"to live in water","look":""},"used":[{"animal":"fish","stem":"to live","look":""}]},"story":{"hero":"fish","culprit":"crow","phrase":{"form":"knack","stem":"to live in water","noun":"live in water","look":"","adjective":""},"mishap":"hot seat","is_trick":false,"title":"How the Fish Learned to Live in Water","paragraphs":["Long ago, when the rivers were still deciding where to go, the Fish could not live in water at all. One year the Crow, who was kind but never careful, forgot the Fish's birthday until the very day.","So the Crow warmed a seat for the Fish with a hot coal, and forgot to take the coal away.","The Fish sat. There was a short silence. Then the Fish did every single thing that it knew how to do, all at once, and when those were used up it did something new. It began to live in water, and was so surprised that it did it again.","And that is how the Fish learned to live in water. These days it can manage without the coal."]}},{"event":{"gained":{"animal":"rabbit","stem":"to love carrot","look":""},"used":[{"animal":"rabbit","stem":"to love","look":""}]},"story":{"hero":"rabbit","culprit":"fish","phrase":{"form":"knack","stem":"to love carrot","noun":"love carrots","look":"","adjective":""},"mishap":"wrong parcel","is_trick":true,"title":"How the Rabbit Learned to Love Carrots","paragraphs":["Once, when the stars hung so low that they needed dusting, the Rabbit could not love carrots at all. This was before the Fish learned to live in trees. One day the Rabbit took the last ripe mango, the very one that the Fish had been saving.","Talents came by post in those days. So the Fish sneaked into the post office, and swapped all the labels.","The Rabbit undid the string, and something small and fizzy shot out of the box and got in under its thoughts. By lunchtime the Rabbit had an odd wish to love carrots. By bedtime there was no stopping it.","And that is how the Rabbit learned to love carrots. Somebody, somewhere, is still waiting for that parcel."]}},{"event":{"lost":{"animal":"cow","stem":"to eat meat","look":""},"used":[{"animal":"cow","stem":"mouth","look":""},{"animal":"cow","stem":"to eat","look":""},{"animal":"cow","stem":"arm","look":""},{"animal":"rabbit","stem":"arm","look":""},{"animal":"cow","stem":"hand","look":""},{"animal":"rabbit","stem":"hand","look":""}]},"story":{"hero":"cow","culprit":"rabbit","phrase":{"form":"knack","stem":"to eat meat","noun":"eat meat","look":"","adjective":""},"mishap":"washing line","is_trick":true,"title":"How the Cow Lost Its Power to Eat Meat","paragraphs":["In the days when the world still had its wrapping on, the Cow still could eat meat. Now the Cow always grabbed the best place in the shade, and the Rabbit was tired of being hot.","So on washing day, when the Cow had pegged its power to eat meat out to dry, the Rabbit borrowed the pegs.","Along came the North Wind, and whisked it off the line, over the hills and far out to sea. The Cow waited on the beach all summer, but nothing ever came in except seaweed.","And that is how the Cow lost its power to eat meat, for good and all. The Cow gets along so well without that it hardly ever thinks of it."]}},{"event":{"gained":{"animal":"fish","stem":"to live in tree","look":""},"used":[{"animal":"fish","stem":"to live","look":""},{"animal":"fish","stem":"mouth","look":""},{"animal":"fox","stem":"mouth","look":""},{"animal":"fish","stem":"to eat","look":""},{"animal":"fox","stem":"to eat","look":""},{"animal":"fish","stem":"to spin","look":""},{"animal":"fox","stem":"to spin","look":""},{"animal":"fish","stem":"to live in water","look":""}]},"story":{"hero":"fish","culprit":"fox","phrase":{"form":"knack","stem":"to live in tree","noun":"live in trees","look":"","adjective":""},"mishap":"hiccups","is_trick":true,"title":"How the Fish Learned to Live in Trees","paragraphs":["Long ago, when the hills were still warm from the oven, the Fish could not live in trees at all. Now the Fish could live in water, and was so proud of it that the Fox grew jealous.","So the Fox gave the Fish a cup of water from the middle of a thunderstorm, well shaken.","The Fish drank it, and got the hiccups. HIC! It turned a somersault. HIC! It spun like a top. HIC! It started to live in trees. And just then the hiccups stopped, so that was the one that stayed.","And that is how the Fish learned to live in trees. It is lucky, really, that it was not the somersaults."]}}]}
