{"tales":[{"event":{"gained":{"animal":"wug","stem":"back paw","look":""},"lost":{"animal":"bear","stem":"back paw","look":""},"used":[{"animal":"bear","stem":"back","look":""},{"animal":"bear","stem":"foot","look":""},{"animal":"wug","stem":"back","look":""},{"animal":"wug","stem":"foot","look":""},{"animal":"bear","stem":"mouth","look":""},{"animal":"wug","stem":"mouth","look":""},{"animal":"bear","stem":"to talk","look":""},{"animal":"wug","stem":"to talk","look":""},{"animal":"bear","stem":"leg","look":""},{"animal":"wug","stem":"leg","look":""},{"animal":"bear","stem":"to run","look":""},{"animal":"wug","stem":"to run","look":""},{"animal":"bear","stem":"to hide","look":""},{"animal":"wug","stem":"to hide","look":""},{"animal":"bear","stem":"to eat","look":""},{"animal":"wug","stem":"to eat","look":""}]},"story":{"hero":"bear","culprit":"wug","phrase":{"form":"many","stem":"back paw","noun":"back paws","look":"","adjective":""},"mishap":"race","is_trick":true,"title":"How the Wug Won the Bear's Back Paws","paragraphs":["Long ago, when the rivers were still deciding where to go, the Bear had back paws, and the Wug had no back paws at all. The Wug wanted the Bear's back paws so badly that it could think of nothing else.","So the Wug challenged the Bear to a race round the lake, with the Bear's back paws for the prize, and hid a raft in the reeds.","When the Bear came puffing up to the finish, there sat the Wug, who had been waiting for ages. A bet is a bet. The Bear unbuttoned its back paws, and the Wug went home wearing them.","And that is how the Wug got its back paws, and why the Bear had no back paws ever after. The Bear still wants it to be the best of three."]}},{"event":{"gained":{"animal":"flea","stem":"to live on the bear' back foot","look":""},"used":[{"animal":"flea","stem":"to live","look":""},{"animal":"bear","stem":"back","look":""},{"animal":"bear","stem":"foot","look":""},{"animal":"bear","stem":"back feet","look":""}]},"story":{"hero":"flea","culprit":"bear","phrase":{"form":"knack","stem":"to live on the bear' back foot","noun":"live on the bear's back feet","look":"","adjective":""},"mishap":"hailstorm","is_trick":true,"title":"How the Flea Came to Live on the Bear's Back Feet","paragraphs":["Long ago, when the hills were still warm from the oven, the Flea did not yet live on the Bear's back feet. By then the Bear had no back paws. Now the Flea was a terrible show-off, and one day the Bear decided that enough was enough.","So the Bear poked the biggest cloud in the sky with a pole, just when the Flea was out in the open.","Down came hailstones as big as turnips. BONK! The Flea tried an umbrella. BONK! It tried a saucepan. At last it took shelter on the Bear's back feet, and not one hailstone could get at it. The storm lasted forty days, and by then the Flea had put up shelves.","And that is how the Flea came to live on the Bear's back feet. The saucepan has a dent in it to this day."]}},{"event":{"gained":{"animal":"pig","stem":"back paw","look":""},"used":[{"animal":"pig","stem":"back","look":""},{"animal":"pig","stem":"foot","look":""},{"animal":"pig","stem":"mouth","look":""},{"animal":"bear","stem":"mouth","look":""},{"animal":"pig","stem":"to talk","look":""},{"animal":"bear","stem":"to talk","look":""}]},"story":{"hero":"pig","culprit":"bear","phrase":{"form":"many","stem":"back paw","noun":"back paws","look":"","adjective":""},"mishap":"runaway cart","is_trick":false,"title":"How the Pig Got Its Back Paws","paragraphs":["In the days when the world still had its wrapping on, the Pig had no back paws at all. By then the Bear had no back paws. Now the Pig had once shared an umbrella with the Bear, who longed to do something nice in return.","So the Bear built the Pig a cart, with a bell and a flag and everything but a brake.","Down the hill it rattled, through a hedge, through the market, and CRASH into a lump of river clay. The Bear tugged and tugged, but they were jammed together for good. With a bit of trimming, the wreckage made back paws, and the Pig decided to keep the lot.","And that is how the Pig got its back paws. The cart is still going, as far as anybody knows."]}},{"event":{"lost":{"animal":"zorb","stem":"back feet","look":""},"used":[{"animal":"zorb","stem":"back","look":""},{"animal":"zorb","stem":"foot","look":""}]},"story":{"hero":"zorb","culprit":"hare","phrase":{"form":"one","stem":"back feet","noun":"back feet","look":"","adjective":""},"mishap":"washing line","is_trick":true,"title":"How the Zorb Lost Its Back Feet","paragraphs":["Once, when the stars hung so low that they needed dusting, the Zorb still had a back feet. One day the Zorb took the last ripe mango, the very one that the Hare had been saving.","So on washing day, when the Zorb had pegged its back feet out to dry, the Hare borrowed the pegs.","Along came the North Wind, and whisked it off the line, over the hills and far out to sea. The Zorb waited on the beach all summer, but nothing ever came in except seaweed.","And that is how the Zorb lost its back feet, for good and all. The Zorb gets along so well without that it hardly ever thinks of it."]}},{"event":{"gained":{"animal":"tick","stem":"to fear the yak' back foot","look":""},"used":[{"animal":"tick","stem":"to fear","look":""},{"animal":"yak","stem":"back","look":""},{"animal":"yak","stem":"foot","look":""},{"animal":"yak","stem":"back feet","look":""},{"animal":"tick","stem":"mouth","look":""},{"animal":"yak","stem":"mouth","look":""},{"animal":"tick","stem":"to talk","look":""},{"animal":"yak","stem":"to talk","look":""}]},"story":{"hero":"tick","culprit":"yak","phrase":{"form":"knack","stem":"to fear the yak' back foot","noun":"fear the yak's back feet","look":"","adjective":""},"mishap":"bedtime story","is_trick":true,"title":"How the Tick Came to Fear the Yak's Back Feet","paragraphs":["Before your grandmother's grandmother was thought of, the Tick did not yet fear the Yak's back feet. One day the Tick had a party, and invited everybody except the Yak.","So at bedtime the Yak told the Tick a story about the Yak's back feet, in its very spookiest voice.","\"Nearer,\" went the story, \"and nearer, and NEARER came the Yak's back feet, and then...\" And then the candle went out, and there was no more story that night. The Tick lay awake until morning, making up endings, and each was worse than the one before.","And that is how the Tick came to fear the Yak's back feet. If you know how it really ends, do let the Tick know."]}}]}
