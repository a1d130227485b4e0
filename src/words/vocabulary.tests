test "each word for a look means just that look" (look: Look) {
  for word in look.synonyms.words() { expect look_named(word) == look }
  for word in look.opposites.words() { expect Look.from_name(word) is not none }
}

test "each word for a part means just that part" (part: Part) {
  for word in part.synonyms.words() { expect part_named(word) == part }
}

expect count_in("8") == 8 and count_in("eight") == 8
expect count_in("twenty-one") == 21 and count_in("two hundred") == 200 and count_in("dozen") == 12
expect count_in("long") is none and count_in("") is none
expect count_in("million million million million") is none

expect are_opposites("long", "short") and are_opposites("short", "long")
expect are_opposites("2", "3")
expect not are_opposites("black", "white") and not are_opposites("2", "2")
