{"tales":[{"event":{"gained":{"animal":"fish","stem":"to live with gill","look":""},"used":[{"animal":"fish","stem":"to live","look":""}]},"story":{"hero":"fish","culprit":"otter","phrase":{"form":"knack","stem":"to live with gill","noun":"live with gills","look":"","adjective":""},"mishap":"wrong parcel","is_trick":false,"title":"How the Fish Learned to Live With Gills","paragraphs":["Long ago, when the rivers were still deciding where to go, the Fish could not live with gills at all. One year the Otter, who was kind but never careful, forgot the Fish's birthday until the very day.","Talents came by post in those days. So the Otter sent off for a talent for knitting, as a present, but the rain smudged the form.","The Fish undid the string, and something small and fizzy shot out of the box and got in under its thoughts. By lunchtime the Fish had an odd wish to live with gills. By bedtime there was no stopping it.","And that is how the Fish learned to live with gills. Somebody, somewhere, is still waiting for that parcel."]}}]}
