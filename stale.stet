// Throws away the stale events in a ring.
//
// Everything is stale but half a click. A release stays if its press has been delivered, since its
// key would stick without it. A press stays if it hasn't been released, since it's still down.

import ./events { Input }
import ./ring { Place, Ring }

// Returns how many events it threw away.
//
// It takes each event from the front, and adds at the back those that may stay. A press is taken
// out again when its release turns up. So the events at the back, which are all that it searches,
// are never more than twice the most things that were down at once.
pub fn discard(edit ring: Ring) -> Size {
  spec var left = ring.events.size
  var unvisited = ring.used, count = 0
  while unvisited > 0 {
    decreases unvisited

    event = ring.pop()
    unvisited -= event.size()
    spec left -= 1
    first_kept = Place { offset: unvisited, index: proof_only(left) }
    if event.released() is some(input) and find_press(ring, input, first_kept) is some(place) {
      ring.remove(place)
      count += 2
    } else if event.pressed() is not none or event.released() is not none {
      ring.push(event)
    } else {
      count += 1
    }
  }

  count
}

// Searches from `start` to the ring's end.
fn find_press(ring: Ring, input: Input, start: Place) -> Place? {
  var place = start
  while place.offset < ring.used {
    decreases ring.used - place.offset

    event = ring.get(place)
    if event.pressed() == input { return place }
    place = Place { offset: place.offset + event.size(), index: proof_only(place.index + 1) }
  }

  none
}
