fn heard(line: Str) -> Text {
  reading.reading_of(line).questions
    .map(asked => {
      said = if asked.is_missing { asked.phrase.as_denial() } else { asked.phrase.as_predicate() }
      "{asked.animal} {said}".replace("wug ", "")
    })
    .join("; ")
}

test "each thing in a list is a way of life" {
  (line, meaning) = each(
    ("The wug likes jam, ice cream and big nuts", "likes jam; likes ice cream; likes big nuts"),
    ("Why do wugs eat bugs and flies?", "eats bugs; eats flies"),
    ("The wug has wings and hates mud and baths too", "has wings; hates mud; hates baths"),
    ("The wug chases cats and dogs and has wings", "chases cats; chases dogs; has wings"),
    ("The wug is afraid of the dark and loud noises", "fears the dark; fears loud noises"),
    ("Why are wugs scared of cats and of dogs?", "fears cats; fears dogs"),
    ("The wug is afraid of dogs and sharp teeth", "fears dogs; fears sharp teeth"),
    ("The wug is scared of cats' claws and teeth", "fears the Cat's claws; fears the Cat's teeth"),
    ("Wugs live in water and on land", "lives in water; lives on land"),
    ("The wug lives in trees and caves", "lives in trees; lives in caves"),
    ("Wugs don't eat jam and hay", "doesn't eat jam; doesn't eat hay"),
    ("The wug doesn't like jam, mud or hay", "hates jam; hates mud; hates hay"),
    ("The wug eats no jam or hay", "doesn't eat jam; doesn't eat hay"),
    ("The wug likes jam but not hay", "likes jam; hates hay"),
    ("The wug doesn't eat jam, only hay", "doesn't eat jam; eats hay"),
  )
  expect heard(line) == meaning
}

test "what follows a thing needn't be another" {
  (line, meaning) = each(
    ("Wugs live in caves and yodel", "lives in caves; can yodel"),
    ("Wugs eat hay and drink water", "eats hay; can drink water"),
    ("Wugs eat hay and catch fish", "eats hay"),
    ("The wug eats hay and flies", "eats hay; can fly"),
    ("The wug eats hay and wags its tail", "eats hay; can wag its tail"),
    ("The wug is afraid of mice and very small", "fears mice; is small"),
    ("The wug eats hay and cows and pigs have tails", "eats hay; cow has a tail; pig has a tail"),
    ("The wug eats hay and so does the pig", "eats hay"),
    ("The wug eats hay and the zorb swims", "eats hay"),
    ("Wugs eat hay, right?", "eats hay"),
    ("The wug lives in a big, dark, wet cave", "lives in a big dark wet cave"),
    ("The wug chases black and white cats", "chases black-and-white cats"),
    ("The wug fears cats with claws and long tails", "fears cats"),
    ("The wug eats fish that have spots and is pink", "eats fish; is pink"),
    ("The wug eats hay with its trunk", "eats hay; has a trunk"),
  )
  expect heard(line) == meaning
}
