import /src/hearings { heard_in_full }

test "each thing in a list is a way of life" {
  (line, meaning) = each(
    (
      "The wug likes jam, ice cream and big nuts",
      "wug likes jam; wug likes ice cream; wug likes big nuts",
    ),
    ("Why do wugs eat bugs and flies?", "wug eats bugs; wug eats flies"),
    (
      "The wug has wings and hates mud and baths too",
      "wug has wings; wug hates mud; wug hates baths",
    ),
    (
      "The wug chases cats and dogs and has wings",
      "wug chases cats; wug chases dogs; wug has wings",
    ),
    ("The wug is afraid of the dark and loud noises", "wug fears the dark; wug fears loud noises"),
    ("Why are wugs scared of cats and of dogs?", "wug fears cats; wug fears dogs"),
    ("The wug is afraid of dogs and sharp teeth", "wug fears dogs; wug fears sharp teeth"),
    (
      "The wug is scared of cats' claws and teeth",
      "wug fears the Cat's claws; wug fears the Cat's teeth",
    ),
    ("Wugs live in water and on land", "wug lives in water; wug lives on land"),
    ("The wug lives in trees and caves", "wug lives in trees; wug lives in caves"),
    ("Wugs don't eat jam and hay", "wug did not eat jam; wug did not eat hay"),
    ("The wug doesn't like jam, mud or hay", "wug hates jam; wug hates mud; wug hates hay"),
    ("The wug eats no jam or hay", "wug did not eat jam; wug did not eat hay"),
    ("The wug likes jam but not hay", "wug likes jam; wug hates hay"),
    ("The wug doesn't eat jam, only hay", "wug did not eat jam; wug eats hay"),
  )
  expect heard_in_full(line) == meaning
}

test "what follows a thing needn't be another" {
  (line, meaning) = each(
    ("Wugs live in caves and yodel", "wug lives in caves; wug can yodel"),
    ("Wugs eat hay and drink water", "wug eats hay; wug can drink water"),
    ("Wugs eat hay and catch fish", "wug eats hay"),
    ("The wug eats hay and flies", "wug eats hay; wug can fly"),
    ("The wug eats hay and wags its tail", "wug eats hay; wug can wag its tail"),
    ("The wug is afraid of mice and very small", "wug fears mice; wug is small"),
    (
      "The wug eats hay and cows and pigs have tails",
      "wug eats hay; cow has a tail; pig has a tail",
    ),
    ("The wug eats hay and so does the pig", "wug eats hay"),
    ("The wug eats hay and the zorb swims", "wug eats hay"),
    ("Wugs eat hay, right?", "wug eats hay"),
    ("The wug lives in a big, dark, wet cave", "wug lives in a big dark wet cave"),
    ("The wug chases black and white cats", "wug chases black-and-white cats"),
    ("The wug fears cats with claws and long tails", "wug fears cats"),
    ("The wug eats fish that have spots and is pink", "wug eats fish; wug is pink"),
    ("The wug eats hay with its trunk", "wug eats hay; wug has a trunk"),
  )
  expect heard_in_full(line) == meaning
}
