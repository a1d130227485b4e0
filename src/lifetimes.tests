// Has long, random conversations about ways of life, and follows each animal through the book as a
// reader would: from the titles and the words, and not from the records.
import random { Rng }
import ./talks { Talk }
import ./telling/narration { Story }

// How a way of life is asked for and how tales put it, with the part that it names, if any.
data Habit {
  said: Text,
  past: Text,
  came_to: Text,
  stopped: Text,
  part: Text = "",
  rival: Text = "",
}

fn home(place: Str, part: Text = "") -> Habit {
  Habit {
    said: "live {place}",
    past: "lived {place}",
    came_to: "live {place}",
    stopped: "living {place}",
    part,
    rival: "home",
  }
}

const habits: List<Habit> = [
  home("in trees"),
  home("underground"),
  home("on land"),
  home("in its shell", part: "its shell"),
  home("on the cat's tail", part: "cat tail"),
  Habit {
    said: "love jam",
    past: "liked jam",
    came_to: "like jam",
    stopped: "liking jam",
    rival: "jam",
  },
  Habit {
    said: "hate jam",
    past: "hated jam",
    came_to: "hate jam",
    stopped: "hating jam",
    rival: "jam",
  },
  Habit {
    said: "eat hay",
    past: "ate hay",
    came_to: "eat hay",
    stopped: "eating hay",
    part: "its mouth",
  },
  Habit {
    said: "fear the cat's tail",
    past: "feared the cat's tail",
    came_to: "fear the cat's tail",
    stopped: "fearing the cat's tail",
    part: "cat tail",
  },
]

const animals: List<Text> = ["wug", "zorb"]

fn random_line(edit rng: Rng) -> Text {
  (animal, habit) = (animals[rng.below(animals.size)], habits[rng.below(habits.size)])
  having = if rng.below(2) == 0 { "has a" } else { "has no" }
  match rng.below(10) {
    0 => "The cat {having} tail"
    1 => "The {animal} {having} {if rng.below(2) == 0 { "shell" } else { "mouth" }}"
    2 | 3 => "The {animal} has a zorble{rng.below(99)}"
    4 | 5 => "Why doesn't the {animal} {habit.said}?"
    else => "Why does the {animal} {habit.said}?"
  }
}

// The positions of a habit's origin, of the tale that ends it, and of each tale that shows it.
data Life { habit: Habit, origin: Int?, end: Int?, shown: List<Int> }

fn life_of(stories: [Story], animal: Str, habit: Habit) -> Life {
  titles = stories.map(story => story.title.lower_ascii())
  texts = stories.map(story => story.paragraphs.join(" ").lower_ascii())
  origin = titles.find("how the {animal} came to {habit.came_to}")
  expect titles.count(title => title == "how the {animal} came to {habit.came_to}") <= 1

  owned = habit.part.replace("its", animal)
  (owner, part) = owned.cut(' ')
  noun = part else "nothing"
  leaving =
    "the {animal} left its home {habit.said.trim_prefix("live ").replace("trees", "the trees")}"
  var end: Int? = none, shown = List<Int>()
  for at, title in titles {
    if at == origin or texts[at].replace(" still ", " ").contains("the {animal} {habit.past}") {
      expect end is none and at >= (origin else 0)
      shown.push(at)
    }

    if title.ends_with(noun)
        and (title.starts_with("how the {owner} got") or title.starts_with("how the {owner} won")) {
      expect shown.is_empty()
    }

    ends_it = title == "how the {animal} stopped {habit.stopped}"
      or texts[at].contains(leaving)
      or title == "how the {owner} lost its {noun}"
      or title.ends_with("won the {owner}'s {noun}")
    if ends_it and end is none { end = at }
  }

  Life { habit, origin, end, shown }
}

fn expect_rivals_to_take_turns(lives: [Life]) {
  for one in lives {
    for other in lives {
      if one == other or one.habit.rival == "" or one.habit.rival != other.habit.rival { continue }
      (some(start), some(next)) = (one.shown.first(), other.shown.first()) else continue
      if start <= next { expect one.end is some(end) and end <= next }
    }
  }
}

test "a way of life is only shown while it lasts, and homes come one at a time" (seed: u16) {
  set_time_limit(120s)
  var talk = Talk {}, rng = random.new(seed)
  for _ in 0..30 {
    line = random_line(edit rng)
    first = talk.say_lower(line)
    expect talk.say_lower(line) == first

    // Only a home that's a part can be left with no time.
    if first.starts_with("by the tales") {
      expect line.contains("in its shell") or line.contains("on the cat's")
    }
  }

  stories = talk.mythology.tales.map(tale => tale.story)
  for animal in animals {
    lives = habits.map(habit => life_of(stories, animal, habit))
    expect_rivals_to_take_turns(lives)
    var whereabouts = "no tale tells yet"
    for life in lives {
      (verb, thing) = life.habit.came_to.cut(' ')
      verdict = "the {animal} {verb}s {thing else ""},"
      lasts = life.origin is not none and life.end is none
      expect talk.say_lower("Does the {animal} {life.habit.said}?").starts_with(verdict) == lasts
      if lasts and life.habit.rival == "home" { whereabouts = verdict }
    }

    expect talk.say_lower("Where does the {animal} live?").starts_with(whereabouts)
  }
}

// The ways to put each home.
const wordings: List<List<Text>> = [
  ["in trees", "in a tree", "in the trees", "high up in the tree"],
  ["in the sea", "in seas", "in a sea"],
  ["in water", "in the water"],
  ["on land", "on the land"],
  ["underground", "under the ground"],
  ["on cats", "on a kitty", "on the cat"],
]

// The titles of the tales in which an animal came to a home and left it.
data Stay { origin: Text? = none, end: Text? = none }

fn title_of(page: Str) -> Text { page.cut_text(" ---").0 }

fn is_title_of(title: Str, verb: Str, home: Size) -> Bool {
  wordings[home].any(words => title.ends_with("{verb} {words.trim_prefix("high up ")}"))
}

test "each question of a home, in any words, gets that home's own tale" (seed: u16) {
  set_time_limit(120s)
  var talk = Talk {}, rng = random.new(seed)
  var stays = List.filled(wordings.size, Stay {}), current: Size? = none
  for _ in 0..25 {
    home = Size(rng.below(wordings.size))
    words = wordings[home][rng.below(wordings[home].size)]
    if rng.below(4) > 0 {
      title = title_of(talk.say_lower("Why does the wug live {words}?"))
      expect is_title_of(title, "came to live", home) and title == (stays[home].origin else title)
      if stays[home] == Stay {} {
        if current is some(left) { stays[left].end = title }
        current = home
      }

      stays[home].origin = title
    } else {
      title = title_of(talk.say_lower("Why doesn't the wug live {words}?"))
      expect if stays[home].end is some(end) {
        title == end
      } else {
        is_title_of(title, "stopped living", home)
      }

      stays[home].end = title
      if current == home { current = none }
    }

    for at, stay in stays {
      place = wordings[at][rng.below(wordings[at].size)]
      answer = talk.say_lower("Does the wug live {place}?")
      if stay.end is some(end) {
        expect answer.starts_with("the wug doesn't live ")
        expect answer.ends_with(" any more, as you can read in \"{end}\".")
      } else if stay.origin is some(origin) {
        expect answer.starts_with("the wug lives ") and answer.ends_with("\"{origin}\".")
      } else if current is not none {
        expect answer == talk.say_lower("Where does the wug live?")
      } else {
        expect answer.starts_with("no tale tells yet whether")
      }
    }
  }
}
