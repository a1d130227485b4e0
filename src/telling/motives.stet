// Why culprits do what they do.
import /src/features/phrases { Phrase }
import /src/features/ways { Kind }
import /src/mythology { Tale }
import ./narration { Motive, Story }

const ill_will: List<Text> = [
  "One slow afternoon <culprit> was bored, which was always bad news for somebody.",
  "Now <hero> was a terrible show-off, and one day <culprit> decided that enough was enough.",
  "One day <hero> took the last ripe mango, the very one that <culprit> had been saving.",
  "Now <hero> always grabbed the best place in the shade, and <culprit> was tired of being hot.",
  "One day <hero> had a party, and invited everybody except <culprit>.",
  "Now <hero> had beaten <culprit> at marbles eleven times, and <culprit> was a bad loser.",
  "Now <hero> played the drums so late that <culprit> had not had a quiet night in a month.",
  "One day <hero> trampled right through <culprit>'s sandcastle, and did not even stop.",
  "Now <hero> had borrowed <culprit>'s ladder three winters ago, and still had it.",
]

const good_will: List<Text> = [
  "One year <culprit>, who was kind but never careful, forgot <hero>'s birthday until the very day.",
  "Now <hero> had been gloomy for a week, and <culprit> simply could not bear it.",
  "One day <culprit> moved in next door, and wanted very much to make friends.",
  "Now <hero> had once shared an umbrella with <culprit>, who longed to do something nice in return.",
  "One day <culprit> broke <hero>'s best teapot, and wanted to make up for it.",
  "Now <hero> had been working hard all harvest, and <culprit> thought that it deserved a treat.",
  "One rainy week <hero> had nobody to play with, until <culprit> turned up, full of ideas.",
  "Now <culprit> had made a vow to do one good deed a day, and it was getting late.",
]

const longing: List<Text> = [
  "<Culprit> wanted <target> so badly that it could think of nothing else.",
  "<Hero> went about boasting of <own>, until <culprit> was quite sick with envy.",
  "<Culprit> had a wedding to go to, and felt that <target> would be just the thing.",
]

// The motives that need no history, in the order to try them. They take turns to come first, so
// that none comes twice running.
pub fn everyday(is_trick: Bool, is_contest: Bool, turn: Size) -> List<Motive> {
  pool = if is_contest { longing } else if is_trick { ill_will } else { good_will }
  first = turn % pool.size
  (pool[first..] + pool[..first]).map(words => Motive { is_trick, words })
}

// Nobody does anything in this one, so it suits any two animals at any time.
pub fn last_resort(is_trick: Bool) -> Motive {
  mood = if is_trick { "a wicked" } else { "a generous" }
  Motive { is_trick, words: "One day <culprit> was in {mood} mood." }
}

// The earlier tale is one in which this tale's hero was the culprit.
pub fn in_return_for(earlier: Tale) -> Motive {
  story = earlier.story
  if story.is_trick or earlier.event.lost is not none {
    words = "Now <culprit> had never forgiven <hero> for that business with the {story.mishap}."
    return Motive { is_trick: true, words }
  }

  Motive {
    is_trick: false,
    words: "Now <culprit> had come out of that business with the {story.mishap} rather well, and wanted to thank <hero>.",
  }
}

pub fn to_make_up_for(earlier: Story) -> Motive {
  Motive {
    is_trick: false,
    words: "Now <culprit> still felt bad about the {earlier.mishap}, and wanted to make it up to <hero>.",
  }
}

pub fn to_pass_on(earlier: Story) -> Motive {
  Motive {
    is_trick: true,
    words: "Ever since its own trouble with the {earlier.mishap}, <culprit> had felt that it was somebody else's turn.",
  }
}

// Nobody does anything in these, so they take only what the way of life does.
table grudge_over(kind: Kind) -> Str {
  :live  => "was so snug there that <culprit> grew jealous"
  :eat   => "the noise at mealtimes was too much for <culprit>"
  :like  => "was so happy about it that <culprit> grew jealous"
  :hate  => "was so grumpy about it that <culprit> was quite fed up"
  :fear  => "was in such a state about it that there was no peace for <culprit>"
  :chase => "there was always dust all over <culprit>'s clean sheets"
}

pub fn envy_of(feature: Phrase) -> Motive {
  had = feature.as_predicate(is_past: true)
  if feature.way() is some(way) {
    return Motive { is_trick: true, words: "Now <hero> {had}, and {grudge_over(way.kind)}." }
  }

  Motive {
    is_trick: true,
    words: "Now <hero> {had}, and was so proud of it that <culprit> grew jealous.",
  }
}
