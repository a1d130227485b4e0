{"tales":[{"event":{"gained":{"animal":"monkey","stem":"to live in the jungle","look":""},"used":[{"animal":"monkey","stem":"to live","look":""},{"animal":"monkey","stem":"to hide","look":""},{"animal":"otter","stem":"to hide","look":""}]},"story":{"hero":"monkey","culprit":"otter","phrase":{"form":"knack","stem":"to live in the jungle","noun":"live in the jungle","look":"","adjective":""},"mishap":"long game of hide-and-seek","is_trick":false,"title":"How the Monkey Came to Live in the Jungle","paragraphs":["Long ago, when the rivers were still deciding where to go, the Monkey did not yet live in the jungle. One year the Otter, who was kind but never careful, forgot the Monkey's birthday until the very day.","So the Otter started a game of hide-and-seek, and to give the Monkey a really good chance, began counting to a million.","The Monkey hid in the jungle, where nobody would ever think of searching. And nobody did. On the first day it felt strange to be in the jungle. On the second day it felt snug. On the third day the Monkey sent for its pillow.","And that is how the Monkey came to live in the jungle. Nobody has ever won a longer game."]}},{"event":{"gained":{"animal":"monkey","stem":"to live in tree","look":""},"lost":{"animal":"monkey","stem":"to live in the jungle","look":""},"used":[{"animal":"monkey","stem":"to live","look":""}]},"story":{"hero":"monkey","culprit":"fox","phrase":{"form":"knack","stem":"to live in tree","noun":"live in trees","look":"","adjective":""},"mishap":"hailstorm","is_trick":false,"title":"How the Monkey Came to Live in Trees","paragraphs":["Long ago, when the hills were still warm from the oven, the Monkey still lived in the jungle. Now the Monkey had been gloomy for a week, and the Fox simply could not bear it.","So the Fox ordered a little cool shower for the Monkey, and ticked the wrong box on the form.","Down came hailstones as big as turnips. BONK! The Monkey tried an umbrella. BONK! It tried a saucepan. At last it took shelter in trees, and not one hailstone could get at it. The storm lasted forty days, and by then the Monkey had put up shelves.","And that is how the Monkey left its home in the jungle, and came to live in trees. The saucepan has a dent in it to this day."]}},{"event":{"gained":{"animal":"monkey","stem":"to live in cave","look":""},"lost":{"animal":"monkey","stem":"to live in tree","look":""},"used":[{"animal":"monkey","stem":"to live","look":""}]},"story":{"hero":"monkey","culprit":"otter","phrase":{"form":"knack","stem":"to live in cave","noun":"live in caves","look":"","adjective":""},"mishap":"hailstorm","is_trick":false,"title":"How the Monkey Came to Live in Caves","paragraphs":["Once, when the stars hung so low that they needed dusting, the Monkey still lived in trees. One day the Otter moved in next door, and wanted very much to make friends.","So the Otter ordered a little cool shower for the Monkey, and ticked the wrong box on the form.","Down came hailstones as big as turnips. BONK! The Monkey tried an umbrella. BONK! It tried a saucepan. At last it took shelter in caves, and not one hailstone could get at it. The storm lasted forty days, and by then the Monkey had put up shelves.","And that is how the Monkey left its home in the trees, and came to live in caves. The saucepan has a dent in it to this day."]}}]}
