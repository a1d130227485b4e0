// Puts a knack between the origin and the loss of the animal's own parts that a line says it's done
// with. The knack's tale doesn't name them, so it's still told if earlier tales rule that out.
import /src/features/needs
import /src/mythology { Event, Feature, Mythology, Window }
import /src/names/feature_names
import ./teller { Question }

// Returns those parts, wherever on the line they're said.
pub fn of(knack: Question, line: [Question]) -> List<Feature> {
  line.flat_map(said => if said.feature() == knack.feature() { parts_in(said) } else { [] })
}

// Each part comes with its looks, and all that it takes.
fn parts_in(knack: Question) -> List<Feature> {
  animal = knack.animal
  Set.of(knack.done_with.flat_map(part => needs.of(part, animal) + [part.of(animal)])).keys()
}

// Returns the positions in the room that keep the line's knacks and parts in order, as far as any
// do, and whether they keep them all so.
pub fn narrowed(
  room: Window,
  event: Event,
  mythology: Mythology,
  line: [Question],
) -> (Window, Bool) {
  claim room.first <= result.0.first and result.0.last <= room.last
  claim if room.first <= room.last { result.0.first <= result.0.last }

  var window = room, is_in_order = true
  for said in line {
    for wanted in windows_for(event, mythology, knack: said) {
      if window.overlap(wanted) is some(both) { window = both } else { is_in_order = false }
    }
  }

  (window, is_in_order)
}

// Where the event should fall, if it's the knack's tale, or gives or takes one of its parts.
fn windows_for(event: Event, mythology: Mythology, knack: Question) -> List<Window> {
  if knack.done_with.is_empty() { return [] }
  (parts, least) = (parts_in(knack), knack.least_event())
  if (if knack.is_missing { event.lost } else { event.gained }) == knack.feature() {
    return (parts + feature_names.other_names(mythology, parts)).filter_map(
      part => mythology.window(Event { used: [part] })
    )
  }

  gives_one = event.gained is some(gained) and feature_names.has_same(parts, gained)
  takes_one = event.lost is some(lost) and feature_names.has_same(parts, lost)
  if not (gives_one or takes_one) { return [] }

  // If the knack has no tale yet, it's enough to leave a time for one.
  (earliest_loss, latest_origin) = if mythology.tales.find_where(tale => knack.is_answered_by(tale))
      is some(at) {
    (at + 1, at)
  } else {
    span = mythology.window(least) else return []
    (span.first, span.last)
  }

  [
    Window {
      first: if takes_one { earliest_loss } else { 0 },
      last: if gives_one { latest_origin } else { mythology.tales.size },
    },
  ]
}
