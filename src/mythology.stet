// The tales in mythical order, and the rules that keep them true to one another. This module knows
// what happens in a tale, and nothing of how tales are made up.
import json { Json }
import ./telling/narration { Story }

// Something that one animal has. The stem names a part ("tail"), and the look, if there is one,
// says what the part is like ("long").
pub data Feature { animal: Text, stem: Text, look: Text = "" }

// What a tale does to the world. A tale that has both a gain and a loss is one in which a feature
// is won from another animal, or in which an animal moves from one home to another.
pub data Event { gained: Feature? = none, lost: Feature? = none, used: List<Feature> = [] }

pub data Tale { event: Event, story: Story }

// The positions from `first` to `last`, including both.
pub data Window { first: Int, last: Int }

// Returns the positions that are in both, if there are any.
pub fn Window.overlap(self, other: Window) -> Window? {
  (first, last) = (max(@first, other.first), min(@last, other.last))
  if first <= last { Window { first, last } } else { none }
}

pub type Mythology { pub readonly tales: List<Tale> }
  claim every tale in @tales { tale.event.is_possible() }
  // allow(slow-guard): loading 1,000 tales takes 30 ms, and that is a very long book already.
  claim every later in 0..@tales.size {
    every earlier in 0..later { @tales[earlier].event.may_precede(@tales[later].event) }
  }

pub Mythology is Json { is_saved = true }

// Whether an animal can't have `other` without having this feature. A tail underlies itself, and a
// long tail too.
pub fn Feature.underlies(self, other: Feature) -> Bool {
  @animal == other.animal and @stem == other.stem and (@look == "" or @look == other.look)
}

// As a long tail is of a tail.
pub spec fn Feature.is_look_of(self, part: Feature) -> Bool {
  @look != "" and part == Feature { ..self, look: "" }
}

// Whether the animal has to have the feature when the event begins.
fn Event.relies_on(self, feature: Feature) -> Bool {
  @used.any(used => feature.underlies(used)) or (@lost is some(lost) and feature.underlies(lost))
}

// Whether the animal has the feature at any point in the event.
fn Event.shows(self, feature: Feature) -> Bool {
  @relies_on(feature) or (@gained is some(gained) and feature.underlies(gained))
}

fn Event.is_possible(self) -> Bool { not (@gained is some(gained) and @relies_on(gained)) }

// A contest's winner is another animal, and gains the very part that's lost, without any look.
pub spec fn Event.is_fair(self) -> Bool {
  if @gained is some(won) and @lost is some(lost) {
    won.animal != lost.animal and won.stem == lost.stem and won.look == "" and lost.look == ""
  } else {
    true
  }
}

// The only way for one animal to both gain and lose in a tale is to come to a new home.
pub spec fn Tale.is_move(self) -> Bool {
  @story.phrase.is_known_home()
    and @event.gained == @story.phrase.of(@story.hero)
    and @event.lost is some(left)
    and left.animal == @story.hero
}

fn Event.may_precede(self, later: Event) -> Bool {
  if later.gained is some(gained) and @shows(gained) { return false }
  not (@lost is some(lost) and later.shows(lost))
}

pub fn Mythology.new() -> Mythology { Mythology { tales: [] } }

// Each tale's hero and culprit.
pub fn Mythology.animals(self) -> List<Text> {
  @tales.map(tale => tale.story.hero) + @tales.map(tale => tale.story.culprit)
}

// Returns the position of the tale in which the feature was gained.
pub fn Mythology.origin_of(self, feature: Feature) -> Size? {
  claim if result is some(at) { at < @tales.size and @tales[at].event.gained == feature }
  claim if result is none {
    every tale in @tales { tale.event.gained != feature }
  }

  @tales.find_where(tale => tale.event.gained == feature)
}

// Returns the position of the tale in which the feature was lost, alone or with its part.
pub fn Mythology.loss_of(self, feature: Feature) -> Size? {
  @tales.find_where(tale => tale.event.lost is some(lost) and lost.underlies(feature))
}

// Whether the event could happen just before the tale at this position, or last of all.
pub spec fn Mythology.has_room(self, event: Event, at: Int) -> Bool {
  event.is_possible()
    and 0 <= at <= @tales.size
    and (every i in 0..at { @tales[i].event.may_precede(event) })
    and (every i in at..@tales.size { event.may_precede(@tales[i].event) })
}

// Whether there's no time at which the event could have happened.
pub spec fn Mythology.rules_out(self, event: Event) -> Bool {
  every at in 0..=@tales.size { not @has_room(event, at) }
}

// Whether all the earlier tales are still here, each once, with the same words and in the same
// order, and whatever they ruled out still is.
pub spec fn Mythology.grew_from(self, earlier: Mythology) -> Bool {
  opaque
  @tales.filter(tale => earlier.tales.has(tale)) == earlier.tales
    and (every tale in earlier.tales { @tales.has(tale) })
    and (every event: Event {
      if earlier.rules_out(event) { @rules_out(event) }
    })
}

// Returns all the positions at which the event could happen, or none if there aren't any.
pub fn Mythology.window(self, event: Event) -> Window? {
  claim every at: Int {
    @has_room(event, at) == (result is some(window) and window.first <= at <= window.last)
  }

  claim if result is some(window) { 0 <= window.first <= window.last <= @tales.size }
  claim (result is none) == @rules_out(event)

  if not event.is_possible() { return none }
  first = (@tales.find_last_where(tale => not event.may_precede(tale.event)) else -1) + 1
  last = @tales.find_where(tale => not tale.event.may_precede(event)) else @tales.size
  if first <= last { Window { first, last } } else { none }
}

pub fn Mythology.allows(self, event: Event, at: Int) -> Bool {
  claim result == @has_room(event, at)

  @window(event) is some(window) and window.first <= at <= window.last
}

// Adds the tale at this position, or returns false if that would make any tale untrue.
pub fn Mythology.insert(edit self, at: Int, take tale: Tale) -> Bool {
  proved require tale.event.is_fair() or tale.is_move()
  claim result == (old self).has_room((old tale).event, at)

  // The tales already told keep their words and their order.
  claim @tales
    == if result { (old @tales)[..at] + [old tale] + (old @tales)[at..] } else { old @tales }
  claim if not (old @tales).has(old tale) { @grew_from(old self) }

  if not @allows(tale.event, at) { return false }
  @tales.insert(at, tale)
  true
}

// The three rules of the spec, stated without the helpers above.

pub proof fn each_feature_has_one_origin(mythology: Mythology, feature: Feature, a: Size, b: Size) {
  require a < mythology.tales.size, b < mythology.tales.size
  require mythology.tales[a].event.gained == feature, mythology.tales[b].event.gained == feature
  claim a == b
}

// This also says that a tail comes before any use of a long tail.
pub proof fn nothing_is_used_before_it_is_gained(mythology: Mythology, origin: Size, at: Size) {
  require at <= origin < mythology.tales.size
  claim if mythology.tales[origin].event.gained is some(gained) {
    every used in mythology.tales[at].event.used {
      used != gained and Feature { ..used, look: "" } != gained
    }
  }
}

// What's lost isn't used, regained or lost again, and a long tail goes with the tail.
pub proof fn what_is_lost_stays_lost(mythology: Mythology, loss: Size, at: Size, feature: Feature) {
  require loss < at < mythology.tales.size
  require mythology.tales[loss].event.lost == feature
    or mythology.tales[loss].event.lost == Feature { ..feature, look: "" }
  claim not mythology.tales[at].event.used.has(feature)
  claim mythology.tales[at].event.gained != feature
  claim mythology.tales[at].event.lost != feature
}

// The rules never get in the way of a part, or of a look that takes nothing but its part.
pub proof fn a_simple_feature_can_be_gained(mythology: Mythology, feature: Feature, event: Event) {
  require event.gained == feature, event.lost is none
  require every used in event.used { feature.is_look_of(used) }
  require every tale in mythology.tales { tale.event.gained != feature }
  claim not mythology.rules_out(event)

  // It can come straight after the part's origin, or first of all if there's none.
  part = Feature { ..feature, look: "" }
  prove mythology.has_room(event, (mythology.origin_of(part) else -1) + 1)
}

pub proof fn a_part_can_be_lost(mythology: Mythology, part: Feature, event: Event) {
  require event.lost == part, part.look == "", event.gained is none, event.used.is_empty()
  require every tale in mythology.tales { tale.event.lost != part }
  claim not mythology.rules_out(event)

  // It can come last of all.
  prove mythology.has_room(event, mythology.tales.size)
}

// An event that gains, loses and uses no more than another can happen wherever that one can.
pub proof fn a_lesser_event_has_room(mythology: Mythology, lesser: Event, event: Event, at: Int) {
  require mythology.has_room(event, at)
  require lesser.gained is none or lesser.gained == event.gained
  require lesser.lost is none or lesser.lost == event.lost
  require every feature in lesser.used { event.used.has(feature) }
  claim mythology.has_room(lesser, at)
}

pub proof fn growth_adds_up(first: Mythology, next: Mythology, last: Mythology) {
  require next.grew_from(first), last.grew_from(next)
  claim last.grew_from(first)

  filtered_twice(last.tales, first.tales, next.tales)
}

proof fn filtered_twice(tales: [Tale], few: [Tale], more: [Tale]) {
  require every tale in few { more.has(tale) }
  claim tales.filter(tale => more.has(tale)).filter(tale => few.has(tale))
    == tales.filter(tale => few.has(tale))
}
