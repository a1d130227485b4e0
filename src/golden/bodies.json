{"tales":[{"event":{"gained":{"animal":"pig","stem":"body","look":""},"used":[]},"story":{"hero":"pig","culprit":"goat","phrase":{"form":"many","stem":"body","noun":"bodies","look":"","adjective":""},"mishap":"costume","is_trick":false,"title":"How the Pig Got Its Bodies","paragraphs":["Long ago, when the rivers were still deciding where to go, the Pig had no bodies at all. One year the Goat, who was kind but never careful, forgot the Pig's birthday until the very day.","So the Goat threw a fancy-dress party, and made the Pig a costume out of a lump of river clay, tied on with seventeen knots.","The Pig wore the costume until long past midnight, and anything that is worn under a blue moon becomes real. When the Pig tugged at it in the morning, it hurt. It was not a costume any more. It was bodies.","And that is how the Pig got its bodies. So do get changed before you go to bed."]}},{"event":{"gained":{"animal":"bear","stem":"fur","look":"thick"},"used":[{"animal":"bear","stem":"fur","look":""},{"animal":"bear","stem":"mouth","look":""},{"animal":"pig","stem":"mouth","look":""},{"animal":"bear","stem":"to talk","look":""},{"animal":"pig","stem":"to talk","look":""},{"animal":"pig","stem":"body","look":""}]},"story":{"hero":"bear","culprit":"pig","phrase":{"form":"many","stem":"fur","noun":"coats","look":"thick","adjective":"thick"},"mishap":"pumpkin rain","is_trick":true,"title":"How the Bear Got Its Thick Coats","paragraphs":["Before your grandmother's grandmother was thought of, the Bear's coats were not a bit thick. This was before the Pig got its round bodies. One day the Bear had a party, and invited everybody except the Pig.","So the Pig stole the little cloud that makes the pumpkins grow, and tethered it just above the place where the Bear liked to sit.","Drip, drip, drip it went, all over the Bear's coats. By breakfast they had grown a bit. By lunch they had grown a lot. The Pig dragged the cloud away at supper time, and only just soon enough. The Pig waggled its bodies, and did its best to seem innocent.","And that is how the Bear got its thick coats. The pumpkins that year were no bigger than peas."]}},{"event":{"gained":{"animal":"pig","stem":"body","look":"round"},"used":[{"animal":"pig","stem":"body","look":""},{"animal":"pig","stem":"mouth","look":""},{"animal":"goat","stem":"mouth","look":""},{"animal":"pig","stem":"to talk","look":""},{"animal":"goat","stem":"to talk","look":""},{"animal":"pig","stem":"to eat","look":""},{"animal":"goat","stem":"to eat","look":""}]},"story":{"hero":"pig","culprit":"goat","phrase":{"form":"many","stem":"body","noun":"bodies","look":"round","adjective":"round"},"mishap":"bag of wind","is_trick":false,"title":"How the Pig Got Its Round Bodies","paragraphs":["Long ago, when the hills were still warm from the oven, the Pig's bodies were not a bit round. Now the Goat still felt bad about the costume, and wanted to make it up to the Pig.","So the Goat caught the West Wind in a sack, because it had been blowing over the clover and was sure to be delicious. \"Just a little taste,\" said the Goat.","The Pig swallowed the lot. The Wind rushed up and the Wind rushed down, hunting for the way out, and it puffed and it pushed until the Pig's bodies were as round as the full moon.","And that is how the Pig got its round bodies. A little of that Wind still gets out now and then, but it is not polite to mention it."]}},{"event":{"gained":{"animal":"wug","stem":"body","look":""},"used":[{"animal":"wug","stem":"to sleep","look":""},{"animal":"pig","stem":"to sleep","look":""},{"animal":"wug","stem":"leg","look":""},{"animal":"pig","stem":"leg","look":""}]},"story":{"hero":"wug","culprit":"pig","phrase":{"form":"many","stem":"body","noun":"bodies","look":"","adjective":""},"mishap":"moonbeam thread","is_trick":true,"title":"How the Wug Got Its Bodies","paragraphs":["Once, when the stars hung so low that they needed dusting, the Wug had no bodies at all. Ever since its own trouble with the costume, the Pig had felt that it was somebody else's turn.","So while the Wug slept, the Pig crept up with a lump of river clay, a needle, and a reel of moonbeam.","Stitch, stitch, stitch. Now, moonbeam never snaps, and whatever is sewn with it grows together. The Wug got up in the morning, and stretched, and found that it had bodies.","And that is how the Wug got its bodies. You can still find the seam, if you know where it is."]}},{"event":{"gained":{"animal":"wug","stem":"body","look":"spotted"},"used":[{"animal":"wug","stem":"body","look":""}]},"story":{"hero":"wug","culprit":"pig","phrase":{"form":"many","stem":"body","noun":"bodies","look":"spotted","adjective":"spotty"},"mishap":"sparks","is_trick":false,"title":"How the Wug Got Its Spotty Bodies","paragraphs":["In the days when the world still had its wrapping on, the Wug's bodies were not a bit spotty. Now the Pig still felt bad about the moonbeam thread, and wanted to make it up to the Wug.","So the Pig roasted some chestnuts for the Wug, and did not know that you have to prick them first.","POP! went one. POP-POP-POP! went the rest. Sparks came down like rain all over the Wug's bodies, and each one scorched a little round mark where it landed.","And that is how the Wug got its spotty bodies. Somebody once tried to count the marks, but the Wug was too ticklish."]}}]}
