import /src/features/deeds { stems_used_in, words_in }
import /src/words/english
import /src/words/vocabulary

const last_resorts: List<Mishap> = [
  last_resort_for_look,
  last_resort_for_part,
  last_resort_for_loss,
  last_resort_for_contest,
  last_resort_for_knack,
  last_resort_for_way,
  last_resort_for_giving_up,
]

fn every_mishap() -> List<Mishap> { all + last_resorts }

test "no mishap names a part of the body" {
  for mishap in every_mishap() {
    for word in words_in(mishap.script()) {
      expect (mishap.name, word, vocabulary.part_named(english.singular(word)))
        == (mishap.name, word, none)
    }
  }
}

test "the last resorts take nothing of anybody" {
  mishap = each(last_resorts)
  expect mishap.is_passive and stems_used_in(mishap.script()).is_empty()
  words = words_in(mishap.script().replace("from <culprit>", "").replace(">.", "> s"))
  for at in 1..words.size {
    if words[at - 1] is "hero" | "culprit" {
      expect words[at] is "s" | "was" | "had" | "near" | "really"
    }
  }
}

test "each mishap has its own name" {
  expect Set.of(every_mishap().map(mishap => mishap.name)).size == every_mishap().size
}

test "every cause has a mishap of its own" { expect not caused_by(each(Cause.all)).is_empty() }

// "It stays there still" would be untrue after a move.
test "the mishap for a way of life says nothing of how the hero goes on today" {
  for mishap in ways.all + neighbours.all {
    for sentence in "{mishap.accident} {mishap.coda}".split('.') {
      words = words_in(sentence)
      is_of_today = words.any(word => word is "is" | "has" | "stays" | "keeps" | "since")
      if mishap.cause != :giving_up and words.first() is some("it" | "hero") {
        expect (if is_of_today { sentence } else { "" }) == ""
      }
    }
  }
}
