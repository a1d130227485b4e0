// Asks about one part by several names.
import ./talks { after }

test "the flea lives on the bear's back feet until its back paws are won" {
  var talk = after(["The wug won the bear's back paws", "The flea lives on the bear's back feet"])
  expect talk.titles()
    == ["How the Flea Came to Live on the Bear's Back Feet", "How the Wug Won the Bear's Back Paws"]
  expect talk.say("Where does the flea live?") == "No tale tells yet where the Flea lives."
}

test "the bear doesn't lose its back feet twice" {
  var talk = after(["The spider won the bear's back feet", "The zorb has no back paws"])
  won = "How the Spider Won the Bear's Back Feet"
  expect talk.say("The zorb won the bear's big back feet").starts_with(
    "But the Bear lost its back feet another way! What has been told stays true. {won} -"
  )
  expect talk.titles().sorted() == [won, "How the Zorb Lost Its Back Paws"]
}
