{"tales":[{"event":{"gained":{"animal":"dog","stem":"to love to dig","look":""},"used":[{"animal":"dog","stem":"to love","look":""}]},"story":{"hero":"dog","culprit":"hare","phrase":{"form":"knack","stem":"to love to dig","noun":"love to dig","look":"","adjective":""},"mishap":"wrong parcel","is_trick":true,"title":"How the Dog Learned to Love to Dig","paragraphs":["Long ago, when the rivers were still deciding where to go, the Dog could not love to dig at all. One slow afternoon the Hare was bored, which was always bad news for somebody.","Talents came by post in those days. So the Hare sneaked into the post office, and swapped all the labels.","The Dog undid the string, and something small and fizzy shot out of the box and got in under its thoughts. By lunchtime the Dog had an odd wish to love to dig. By bedtime there was no stopping it.","And that is how the Dog learned to love to dig. Somebody, somewhere, is still waiting for that parcel."]}}]}
