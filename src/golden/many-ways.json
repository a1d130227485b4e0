{"tales":[{"event":{"gained":{"animal":"wug","stem":"to live in a tree","look":""},"used":[{"animal":"wug","stem":"to live","look":""},{"animal":"wug","stem":"mouth","look":""},{"animal":"goat","stem":"mouth","look":""},{"animal":"wug","stem":"to eat","look":""},{"animal":"goat","stem":"to eat","look":""},{"animal":"wug","stem":"to spin","look":""},{"animal":"goat","stem":"to spin","look":""}]},"story":{"hero":"wug","culprit":"goat","phrase":{"form":"knack","stem":"to live in a tree","noun":"live in a tree","look":"","adjective":""},"mishap":"hiccups","is_trick":false,"title":"How the Wug Learned to Live in a Tree","paragraphs":["Long ago, when the rivers were still deciding where to go, the Wug could not live in a tree at all. One year the Goat, who was kind but never careful, forgot the Wug's birthday until the very day.","So the Goat brewed the Wug a tonic of dandelions and thunder, from a very old recipe.","The Wug drank it, and got the hiccups. HIC! It turned a somersault. HIC! It spun like a top. HIC! It started to live in a tree. And just then the hiccups stopped, so that was the one that stayed.","And that is how the Wug learned to live in a tree. It is lucky, really, that it was not the somersaults."]}},{"event":{"gained":{"animal":"wug","stem":"to live under water","look":""},"used":[{"animal":"wug","stem":"to live","look":""},{"animal":"wug","stem":"to live in a tree","look":""}]},"story":{"hero":"wug","culprit":"monkey","phrase":{"form":"knack","stem":"to live under water","noun":"live under water","look":"","adjective":""},"mishap":"wrong parcel","is_trick":true,"title":"How the Wug Learned to Live Under Water","paragraphs":["Once, when the stars hung so low that they needed dusting, the Wug could not live under water at all. This was before the Wug got its zorble. Now the Wug could live in a tree, and was so proud of it that the Monkey grew jealous.","Talents came by post in those days. So the Monkey sneaked into the post office, and swapped all the labels.","The Wug undid the string, and something small and fizzy shot out of the box and got in under its thoughts. By lunchtime the Wug had an odd wish to live under water. By bedtime there was no stopping it.","And that is how the Wug learned to live under water. Somebody, somewhere, is still waiting for that parcel."]}},{"event":{"lost":{"animal":"wug","stem":"to live on land","look":""},"used":[{"animal":"wug","stem":"to live","look":""}]},"story":{"hero":"wug","culprit":"hare","phrase":{"form":"knack","stem":"to live on land","noun":"live on land","look":"","adjective":""},"mishap":"washing line","is_trick":false,"title":"How the Wug Lost Its Power to Live on Land","paragraphs":["Once, when Thursday had only just been invented, the Wug still could live on land. This was before the Wug learned to live in caves. Now the Wug had been working hard all harvest, and the Hare thought that it deserved a treat.","So the Hare took the Wug's power to live on land away to be washed and aired, and did not bother with pegs.","Along came the North Wind, and whisked it off the line, over the hills and far out to sea. The Wug waited on the beach all summer, but nothing ever came in except seaweed.","And that is how the Wug lost its power to live on land, for good and all. The Wug gets along so well without that it hardly ever thinks of it."]}},{"event":{"gained":{"animal":"wug","stem":"to hate mud","look":""},"used":[{"animal":"wug","stem":"to hate","look":""},{"animal":"wug","stem":"to live under water","look":""},{"animal":"wug","stem":"to live","look":""}]},"story":{"hero":"wug","culprit":"otter","phrase":{"form":"knack","stem":"to hate mud","noun":"hate mud","look":"","adjective":""},"mishap":"wrong parcel","is_trick":true,"title":"How the Wug Learned to Hate Mud","paragraphs":["In the days when the sea was still being filled, the Wug could not hate mud at all. By then the Wug could not live on land. Now the Wug could live under water, and was so proud of it that the Otter grew jealous.","Talents came by post in those days. So the Otter sneaked into the post office, and swapped all the labels.","The Wug undid the string, and something small and fizzy shot out of the box and got in under its thoughts. By lunchtime the Wug had an odd wish to hate mud. By bedtime there was no stopping it.","And that is how the Wug learned to hate mud. Somebody, somewhere, is still waiting for that parcel."]}},{"event":{"gained":{"animal":"wug","stem":"zorble","look":""},"used":[{"animal":"wug","stem":"mouth","look":""},{"animal":"crow","stem":"mouth","look":""},{"animal":"wug","stem":"to talk","look":""},{"animal":"crow","stem":"to talk","look":""},{"animal":"wug","stem":"to live in a tree","look":""},{"animal":"wug","stem":"to live","look":""}]},"story":{"hero":"wug","culprit":"crow","phrase":{"form":"one","stem":"zorble","noun":"zorble","look":"","adjective":""},"mishap":"runaway cart","is_trick":true,"title":"How the Wug Got Its Zorble","paragraphs":["Long ago, when the hills were still warm from the oven, the Wug had no zorble at all. Now the Wug could live in a tree, and was so proud of it that the Crow grew jealous.","So the Crow offered the Wug a ride in a cart, at the top of a steep hill, and kept the brake as a souvenir.","Down the hill it rattled, through a hedge, through the market, and CRASH into a lump of river clay. The Crow tugged and tugged, but they were jammed together for good. With a bit of trimming, the wreckage made a zorble, and the Wug decided to keep the lot.","And that is how the Wug got its zorble. The cart is still going, as far as anybody knows."]}},{"event":{"gained":{"animal":"wug","stem":"to love the mud","look":""},"used":[{"animal":"wug","stem":"to love","look":""},{"animal":"wug","stem":"to live under water","look":""},{"animal":"wug","stem":"to live","look":""},{"animal":"wug","stem":"zorble","look":""}]},"story":{"hero":"wug","culprit":"otter","phrase":{"form":"knack","stem":"to love the mud","noun":"love the mud","look":"","adjective":""},"mishap":"hot seat","is_trick":true,"title":"How the Wug Learned to Love the Mud","paragraphs":["A very long time ago, and a bit before that, the Wug could not love the mud at all. By then the Wug could not live on land. Now the Wug could live under water, and was so proud of it that the Otter grew jealous.","So the Otter slipped a hot coal under the very tuft where the Wug was about to sit.","The Wug sat. There was a short silence. Then the Wug did every single thing that it knew how to do, all at once, and when those were used up it did something new. It began to love the mud, and was so surprised that it did it again. The Wug waggled its zorble, and went home to think it over.","And that is how the Wug learned to love the mud. These days it can manage without the coal."]}},{"event":{"gained":{"animal":"wug","stem":"to eat lot of apple","look":""},"used":[{"animal":"wug","stem":"mouth","look":""},{"animal":"wug","stem":"to eat","look":""},{"animal":"wug","stem":"to hate mud","look":""},{"animal":"wug","stem":"to hate","look":""},{"animal":"wug","stem":"zorble","look":""}]},"story":{"hero":"wug","culprit":"magpie","phrase":{"form":"knack","stem":"to eat lot of apple","noun":"eat lots of apples","look":"","adjective":""},"mishap":"wrong parcel","is_trick":true,"title":"How the Wug Learned to Eat Lots Of Apples","paragraphs":["Once, when the oldest oak was an acorn, the Wug could not eat lots of apples at all. By then the Wug could not live on land. Now the Wug could hate mud, and was so proud of it that the Magpie grew jealous.","Talents came by post in those days. So the Magpie sneaked into the post office, and swapped all the labels.","The Wug undid the string, and something small and fizzy shot out of the box and got in under its thoughts. By lunchtime the Wug had an odd wish to eat lots of apples. By bedtime there was no stopping it. The Wug waggled its zorble, and supposed that it would get used to it.","And that is how the Wug learned to eat lots of apples. Somebody, somewhere, is still waiting for that parcel."]}},{"event":{"gained":{"animal":"wug","stem":"body","look":"pink"},"used":[{"animal":"wug","stem":"body","look":""},{"animal":"wug","stem":"to live under water","look":""},{"animal":"wug","stem":"to live","look":""},{"animal":"wug","stem":"zorble","look":""}]},"story":{"hero":"wug","culprit":"fox","phrase":{"form":"whole","stem":"body","noun":"body","look":"pink","adjective":"pink"},"mishap":"sunset paint","is_trick":true,"title":"How the Wug Got Pink","paragraphs":["In the days when night came only when it was sent for, the Wug was not a bit pink. By then the Wug could not live on land. Now the Wug could live under water, and was so proud of it that the Fox grew jealous.","So the Fox stole a pot of the paint that is used for sunsets, and balanced it on top of a half-open gate.","The pot wibbled. The pot wobbled. SPLOSH! It was the pink one, and it went all over the Wug. They tried soap, and they tried sand, but sunset paint is made to be left out in all weathers. The Wug waggled its zorble, and supposed that it would get used to it.","And that is how the Wug got pink. The sunset had to manage without it for a week."]}},{"event":{"gained":{"animal":"wug","stem":"to live in cave","look":""},"used":[{"animal":"wug","stem":"to live","look":""},{"animal":"wug","stem":"mouth","look":""},{"animal":"otter","stem":"mouth","look":""},{"animal":"wug","stem":"to eat","look":""},{"animal":"otter","stem":"to eat","look":""},{"animal":"wug","stem":"to spin","look":""},{"animal":"otter","stem":"to spin","look":""},{"animal":"wug","stem":"to talk","look":""},{"animal":"otter","stem":"to talk","look":""},{"animal":"wug","stem":"zorble","look":""}]},"story":{"hero":"wug","culprit":"otter","phrase":{"form":"knack","stem":"to live in cave","noun":"live in caves","look":"","adjective":""},"mishap":"hiccups","is_trick":true,"title":"How the Wug Learned to Live in Caves","paragraphs":["Before your grandmother's grandmother was thought of, the Wug could not live in caves at all. This was before the Wug learned to chase the cat's tail. One day the Wug had a party, and invited everybody except the Otter.","So the Otter gave the Wug a cup of water from the middle of a thunderstorm, well shaken.","The Wug drank it, and got the hiccups. HIC! It turned a somersault. HIC! It spun like a top. HIC! It started to live in caves. And just then the hiccups stopped, so that was the one that stayed. The Wug waggled its zorble, and went home to think it over.","And that is how the Wug learned to live in caves. It is lucky, really, that it was not the somersaults."]}},{"event":{"gained":{"animal":"wug","stem":"to chase the cat' tail","look":""},"used":[{"animal":"wug","stem":"tail","look":""},{"animal":"wug","stem":"to chase","look":""},{"animal":"wug","stem":"zorble","look":""}]},"story":{"hero":"wug","culprit":"fox","phrase":{"form":"knack","stem":"to chase the cat' tail","noun":"chase the cat's tail","look":"","adjective":""},"mishap":"hot seat","is_trick":false,"title":"How the Wug Learned to Chase the Cat's Tail","paragraphs":["In the days when the world still had its wrapping on, the Wug could not chase the cat's tail at all. Now the Wug had once shared an umbrella with the Fox, who longed to do something nice in return.","So the Fox warmed a seat for the Wug with a hot coal, and forgot to take the coal away.","The Wug sat. There was a short silence. Then the Wug did every single thing that it knew how to do, all at once, and when those were used up it did something new. It began to chase the cat's tail, and was so surprised that it did it again. The Wug waggled its zorble, and went home to think it over.","And that is how the Wug learned to chase the cat's tail. These days it can manage without the coal."]}},{"event":{"lost":{"animal":"wug","stem":"to eat apple","look":""},"used":[{"animal":"wug","stem":"mouth","look":""},{"animal":"wug","stem":"to eat","look":""},{"animal":"wug","stem":"zorble","look":""}]},"story":{"hero":"wug","culprit":"hare","phrase":{"form":"knack","stem":"to eat apple","noun":"eat apples","look":"","adjective":""},"mishap":"washing line","is_trick":false,"title":"How the Wug Lost Its Power to Eat Apples","paragraphs":["Long ago, when the echoes had not yet found their caves, the Wug still could eat apples. By then the Wug could not live on land. Now the Hare still felt bad about the washing line, and wanted to make it up to the Wug.","So the Hare took the Wug's power to eat apples away to be washed and aired, and did not bother with pegs.","Along came the North Wind, and whisked it off the line, over the hills and far out to sea. The Wug waited on the beach all summer, but nothing ever came in except seaweed. The Wug waggled its zorble, and went home to think it over.","And that is how the Wug lost its power to eat apples, for good and all. The Wug gets along so well without that it hardly ever thinks of it."]}}]}
