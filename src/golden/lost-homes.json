{"tales":[{"event":{"gained":{"animal":"wug2","stem":"to live in tree","look":""},"used":[{"animal":"wug2","stem":"to live","look":""}]},"story":{"hero":"wug2","culprit":"magpie","phrase":{"form":"knack","stem":"to live in tree","noun":"live in trees","look":"","adjective":""},"mishap":"hot seat","is_trick":true,"title":"How the Wug2 Learned to Live in Trees","paragraphs":["Long ago, when the rivers were still deciding where to go, the Wug2 could not live in trees at all. One slow afternoon the Magpie was bored, which was always bad news for somebody.","So the Magpie slipped a hot coal under the very tuft where the Wug2 was about to sit.","The Wug2 sat. There was a short silence. Then the Wug2 did every single thing that it knew how to do, all at once, and when those were used up it did something new. It began to live in trees, and was so surprised that it did it again.","And that is how the Wug2 learned to live in trees. These days it can manage without the coal."]}},{"event":{"lost":{"animal":"wug2","stem":"to live on land","look":""},"used":[{"animal":"wug2","stem":"to live","look":""},{"animal":"wug2","stem":"to live in tree","look":""}]},"story":{"hero":"wug2","culprit":"goat","phrase":{"form":"knack","stem":"to live on land","noun":"live on land","look":"","adjective":""},"mishap":"washing line","is_trick":true,"title":"How the Wug2 Lost Its Power to Live on Land","paragraphs":["Long ago, when the hills were still warm from the oven, the Wug2 still could live on land. Now the Wug2 could live in trees, and was so proud of it that the Goat grew jealous.","So on washing day, when the Wug2 had pegged its power to live on land out to dry, the Goat borrowed the pegs.","Along came the North Wind, and whisked it off the line, over the hills and far out to sea. The Wug2 waited on the beach all summer, but nothing ever came in except seaweed.","And that is how the Wug2 lost its power to live on land, for good and all. The Wug2 gets along so well without that it hardly ever thinks of it."]}},{"event":{"lost":{"animal":"wug2","stem":"to live in mud","look":""},"used":[{"animal":"wug2","stem":"to live","look":""}]},"story":{"hero":"wug2","culprit":"fox","phrase":{"form":"knack","stem":"to live in mud","noun":"live in mud","look":"","adjective":""},"mishap":"washing line","is_trick":true,"title":"How the Wug2 Lost Its Power to Live in Mud","paragraphs":["Once, when the stars hung so low that they needed dusting, the Wug2 still could live in mud. By then the Wug2 could not live on land. One day the Wug2 took the last ripe mango, the very one that the Fox had been saving.","So on washing day, when the Wug2 had pegged its power to live in mud out to dry, the Fox borrowed the pegs.","Along came the North Wind, and whisked it off the line, over the hills and far out to sea. The Wug2 waited on the beach all summer, but nothing ever came in except seaweed.","And that is how the Wug2 lost its power to live in mud, for good and all. The Wug2 gets along so well without that it hardly ever thinks of it."]}}]}
