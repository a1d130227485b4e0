{"tales":[{"event":{"gained":{"animal":"cow","stem":"belly","look":"round"},"used":[{"animal":"cow","stem":"belly","look":""},{"animal":"cow","stem":"mouth","look":""},{"animal":"crow","stem":"mouth","look":""},{"animal":"cow","stem":"to talk","look":""},{"animal":"crow","stem":"to talk","look":""},{"animal":"cow","stem":"to eat","look":""},{"animal":"crow","stem":"to eat","look":""}]},"story":{"hero":"cow","culprit":"crow","phrase":{"form":"one","stem":"belly","noun":"tummy","look":"round","adjective":"fat"},"mishap":"bag of wind","is_trick":false,"title":"How the Cow Got Its Fat Tummy","paragraphs":["Long ago, when the rivers were still deciding where to go, the Cow's tummy was not a bit fat. One year the Crow, who was kind but never careful, forgot the Cow's birthday until the very day.","So the Crow caught the West Wind in a sack, because it had been blowing over the clover and was sure to be delicious. \"Just a little taste,\" said the Crow.","The Cow swallowed the lot. The Wind rushed up and the Wind rushed down, hunting for the way out, and it puffed and it pushed until the Cow's tummy was as fat as the full moon.","And that is how the Cow got its fat tummy. A little of that Wind still gets out now and then, but it is not polite to mention it."]}},{"event":{"gained":{"animal":"wug","stem":"tooth","look":""},"used":[{"animal":"wug","stem":"to sleep","look":""},{"animal":"crow","stem":"to sleep","look":""},{"animal":"wug","stem":"leg","look":""},{"animal":"crow","stem":"leg","look":""},{"animal":"wug","stem":"arm","look":""},{"animal":"crow","stem":"arm","look":""},{"animal":"wug","stem":"hand","look":""},{"animal":"crow","stem":"hand","look":""}]},"story":{"hero":"wug","culprit":"crow","phrase":{"form":"many","stem":"tooth","noun":"fangs","look":"","adjective":""},"mishap":"moonbeam thread","is_trick":true,"title":"How the Wug Got Its Fangs","paragraphs":["In the days when the world still had its wrapping on, the Wug had no fangs at all. This was before the Wug got its spots. Now the Wug always grabbed the best place in the shade, and the Crow was tired of being hot.","So while the Wug slept, the Crow crept up with some white pebbles, a needle, and a reel of moonbeam.","Stitch, stitch, stitch. Now, moonbeam never snaps, and whatever is sewn with it grows together. The Wug got up in the morning, and stretched, and found that it had fangs.","And that is how the Wug got its fangs. You can still find the seam, if you know where it is."]}},{"event":{"gained":{"animal":"cow","stem":"leg","look":"4"},"used":[{"animal":"cow","stem":"leg","look":""},{"animal":"cow","stem":"mouth","look":""},{"animal":"otter","stem":"mouth","look":""},{"animal":"cow","stem":"to talk","look":""},{"animal":"otter","stem":"to talk","look":""},{"animal":"cow","stem":"face","look":""},{"animal":"otter","stem":"face","look":""},{"animal":"cow","stem":"belly","look":"round"},{"animal":"cow","stem":"belly","look":""},{"animal":"cow","stem":"arm","look":""},{"animal":"otter","stem":"arm","look":""},{"animal":"cow","stem":"hand","look":""},{"animal":"otter","stem":"hand","look":""}]},"story":{"hero":"cow","culprit":"otter","phrase":{"form":"many","stem":"leg","noun":"legs","look":"4","adjective":"four"},"mishap":"muddled order","is_trick":true,"title":"How the Cow Got Its Four Legs","paragraphs":["Long ago, when the hills were still warm from the oven, the Cow did not yet have four legs. Now the Cow had a fat tummy, and was so proud of it that the Otter grew jealous.","So on the day when everybody could send off for spare parts, the Otter got hold of the Cow's order, and did a little rubbing out.","The parcel came that evening. The Cow tried it all on, and counted, and frowned, and counted again. It came to four legs every time. And by then the shop was shut. The Cow patted its fat tummy, and decided that it might have been worse.","And that is how the Cow got its four legs. The Cow got on so well that way that the mistake was never put right."]}},{"event":{"gained":{"animal":"squirrel","stem":"tail","look":""},"lost":{"animal":"frog","stem":"tail","look":""},"used":[]},"story":{"hero":"frog","culprit":"squirrel","phrase":{"form":"one","stem":"tail","noun":"tail","look":"","adjective":""},"mishap":"keeping-still match","is_trick":false,"title":"How the Squirrel Won the Frog's Tail","paragraphs":["A very long time ago, and a bit before that, the Frog had a tail, and the Squirrel had no tail at all. The Squirrel wanted the Frog's tail so badly that it could think of nothing else.","So they played at who could keep still the longest, with the Frog's tail for the prize. The Squirrel had been practising all winter.","The Sun went down. The Moon came up. The Frog itched, and twitched, and at last gave one tiny wriggle, and that was that. Its tail had to be wrapped in a leaf and passed across, and it suited the Squirrel perfectly.","And that is how the Squirrel got its tail, and why the Frog had no tail ever after. The Frog has been a bit of a fidget ever since."]}},{"event":{"gained":{"animal":"wug","stem":"spot","look":""},"used":[{"animal":"cow","stem":"leg","look":"4"},{"animal":"cow","stem":"leg","look":""},{"animal":"wug","stem":"leg","look":""}]},"story":{"hero":"wug","culprit":"cow","phrase":{"form":"many","stem":"spot","noun":"spots","look":"","adjective":""},"mishap":"sparks","is_trick":true,"title":"How the Wug Got Its Spots","paragraphs":["Once, when the stars hung so low that they needed dusting, the Wug had no spots at all. One day the Wug took the last ripe mango, the very one that the Cow had been saving.","So the Cow waited until the Wug was settled by the campfire, and slipped a whole bag of chestnuts into the flames.","POP! went one. POP-POP-POP! went the rest. Sparks came down like rain all over the Wug, and each one scorched a little round mark where it landed. The Cow shuffled its four legs, and did its best to seem innocent.","And that is how the Wug got its spots. Somebody once tried to count the marks, but the Wug was too ticklish."]}},{"event":{"gained":{"animal":"wug","stem":"to jump","look":""},"lost":{"animal":"elephant","stem":"to jump","look":""},"used":[{"animal":"elephant","stem":"leg","look":""},{"animal":"wug","stem":"leg","look":""},{"animal":"elephant","stem":"mouth","look":""},{"animal":"wug","stem":"mouth","look":""},{"animal":"elephant","stem":"to talk","look":""},{"animal":"wug","stem":"to talk","look":""},{"animal":"elephant","stem":"foot","look":""},{"animal":"wug","stem":"foot","look":""},{"animal":"elephant","stem":"to run","look":""},{"animal":"wug","stem":"to run","look":""},{"animal":"elephant","stem":"to hide","look":""},{"animal":"wug","stem":"to hide","look":""},{"animal":"elephant","stem":"to eat","look":""},{"animal":"wug","stem":"to eat","look":""},{"animal":"wug","stem":"spot","look":""}]},"story":{"hero":"elephant","culprit":"wug","phrase":{"form":"knack","stem":"to jump","noun":"leap","look":"","adjective":""},"mishap":"race","is_trick":true,"title":"How the Wug Won the Elephant's Power to Leap","paragraphs":["Before your grandmother's grandmother was thought of, the Elephant could leap, and the Wug could not leap at all. The Elephant went about boasting of its power to leap, until the Wug was quite sick with envy.","So the Wug challenged the Elephant to a race round the lake, with the Elephant's power to leap for the prize, and hid a raft in the reeds.","When the Elephant came puffing up to the finish, there sat the Wug, who had been waiting for ages. A bet is a bet. The Elephant unbuttoned its power to leap, and the Wug went home wearing it. The Wug counted its spots, and did its best to seem innocent.","And that is how the Wug learned to leap, and why the Elephant could not leap ever after. The Elephant still wants it to be the best of three."]}},{"event":{"gained":{"animal":"wug","stem":"to wag its tail","look":""},"used":[{"animal":"wug","stem":"tail","look":""},{"animal":"wug","stem":"to wag","look":""},{"animal":"wug","stem":"tooth","look":""}]},"story":{"hero":"wug","culprit":"elephant","phrase":{"form":"knack","stem":"to wag its tail","noun":"wag its tail","look":"","adjective":""},"mishap":"hot seat","is_trick":true,"title":"How the Wug Learned to Wag Its Tail","paragraphs":["Once, when Thursday had only just been invented, the Wug could not wag its tail at all. By then the Elephant could not leap. Now the Wug had beaten the Elephant at marbles eleven times, and the Elephant was a bad loser.","So the Elephant slipped a hot coal under the very tuft where the Wug was about to sit.","The Wug sat. There was a short silence. Then the Wug did every single thing that it knew how to do, all at once, and when those were used up it did something new. It began to wag its tail, and was so surprised that it did it again. The Wug clicked its fangs, and went home to think it over.","And that is how the Wug learned to wag its tail. These days it can manage without the coal."]}},{"event":{"lost":{"animal":"polar bear","stem":"zorble","look":""},"used":[{"animal":"polar bear","stem":"leg","look":""},{"animal":"monkey","stem":"leg","look":""},{"animal":"polar bear","stem":"foot","look":""},{"animal":"monkey","stem":"foot","look":""},{"animal":"polar bear","stem":"to walk","look":""},{"animal":"monkey","stem":"to walk","look":""}]},"story":{"hero":"polar bear","culprit":"monkey","phrase":{"form":"many","stem":"zorble","noun":"zorbles","look":"","adjective":""},"mishap":"washing line","is_trick":true,"title":"How the Polar Bear Lost Its Zorbles","paragraphs":["In the days when the sea was still being filled, the Polar Bear still had zorbles. One day the Polar Bear trampled right through the Monkey's sandcastle, and did not even stop.","So on washing day, when the Polar Bear had pegged its zorbles out to dry, the Monkey borrowed the pegs.","Along came the North Wind, and whisked them off the line, over the hills and far out to sea. The Polar Bear waited on the beach all summer, but nothing ever came in except seaweed.","And that is how the Polar Bear lost its zorbles, for good and all. The Polar Bear gets along so well without that it hardly ever thinks of it."]}}]}
