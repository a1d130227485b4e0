import ./conversation
import ./talks { after }

const puzzled = conversation.puzzled.words().list().join(" ")

test "the pig that did not lose its tail still has it" {
  var talk = after(["The pig has a tail"])
  expect talk.say("The pig did not lose its tail") == puzzled
  expect talk.titles() == ["How the Pig Got Its Tail"]
  expect talk.say("Does the pig have a tail?").starts_with("The Pig has a tail,")
}

test "what's denied or only possible brings no tale" {
  line = each(
    "Why don't cats lose their whiskers?",
    "The pig never lost its wings to the cow",
    "The pig almost lost its wings to the cow",
    "The wug might win the pig's wings",
  )
  expect after([line]).titles() == []
}

test "the line's other sentences still get their tales" {
  [title] =
    after(["The cow didn't lose its tail. The cow has spots."]).titles()[..] else panic("it's one")
  expect title.starts_with("How the Cow ") and title.ends_with(" Spots")
}
