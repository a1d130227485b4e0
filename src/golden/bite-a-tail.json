{"tales":[{"event":{"gained":{"animal":"crab","stem":"to bite the kitty' long tail","look":""},"used":[{"animal":"crab","stem":"tail","look":""},{"animal":"crab","stem":"tooth","look":""},{"animal":"crab","stem":"to bite","look":""}]},"story":{"hero":"crab","culprit":"otter","phrase":{"form":"knack","stem":"to bite the kitty' long tail","noun":"bite the kitty's long tail","look":"","adjective":""},"mishap":"wrong parcel","is_trick":true,"title":"How the Crab Learned to Bite the Kitty's Long Tail","paragraphs":["Long ago, when the rivers were still deciding where to go, the Crab could not bite the kitty's long tail at all. One slow afternoon the Otter was bored, which was always bad news for somebody.","Talents came by post in those days. So the Otter sneaked into the post office, and swapped all the labels.","The Crab undid the string, and something small and fizzy shot out of the box and got in under its thoughts. By lunchtime the Crab had an odd wish to bite the kitty's long tail. By bedtime there was no stopping it.","And that is how the Crab learned to bite the kitty's long tail. Somebody, somewhere, is still waiting for that parcel."]}}]}
