// Throws away the stale events in a ring.
//
// Everything is stale but half a click. A release stays if its press has been delivered, since its
// key would stick without it. It stays as a cancel, since what aborted its click may be among the
// events that go. A press stays if it hasn't been released, since it's still down.

import ./events { Input }
import ./ring { Place, Ring }
import ./terms { pressed_by, without_stale, words_in }

// Returns how many events it threw away.
//
// It takes each event from the front, and adds at the back those that may stay. A press is taken
// out again when its release turns up. So the events at the back, which are all that it searches,
// are never more than twice the most things that were down at once.
pub fn discard(edit ring: Ring) -> Size {
  claim ring.events == without_stale(old ring.events)
  claim result == old ring.events.size - ring.events.size
  claim ring.used <= old ring.used and ring.capacity() == (old ring).capacity()

  spec before = ring
  spec var left = ring.events.size
  var unvisited = ring.used, count = 0
  while unvisited > 0 {
    // The first `left` events are still to be visited, and what stays of the others follows them.
    invariant 0 <= left <= min(ring.events.size, before.events.size)
    invariant ring.events[..left] == before.events[before.events.size - left..]
    invariant ring.events[left..] == without_stale(before.events[..before.events.size - left])
    invariant unvisited == words_in(ring.events[..left])
    invariant count == before.events.size - ring.events.size
    invariant ring.used <= before.used and ring.capacity() == before.capacity()
    decreases unvisited

    event = ring.pop()
    unvisited -= event.size()
    spec left -= 1
    prove unvisited == words_in(ring.events[..left])
    spec front = ring.events[..left]
    first_kept = Place { offset: unvisited, index: proof_only(left) }
    if event.released() is some(input) and find_press(ring, input, first_kept) is some(place) {
      ring.remove(place)
      count += 2
    } else if event.pressed() is not none or event.released() is not none {
      ring.push(event.up_to_cancel())
    } else {
      count += 1
    }

    prove ring.events[..left] == front
  }

  count
}

// Searches from `start` to the ring's end.
fn find_press(ring: Ring, input: Input, start: Place) -> Place? {
  proved require 0 <= start.index <= ring.events.size
  proved require start.offset == words_in(ring.events[..start.index])

  spec found = ring.events[start.index..].find_where(event => pressed_by(event) == input)
  claim if result is some(press) {
    ring.has_place(press) and found is some(at) and press.index == start.index + at
  } else {
    found is none
  }

  var place = start
  while place.offset < ring.used {
    invariant place.offset == words_in(ring.events[..place.index])
    invariant every i in start.index..place.index { pressed_by(ring.events[i]) != input }
    decreases ring.used - place.offset

    event = ring.get(place)
    if event.pressed() == input { return place }
    place = Place { offset: place.offset + event.size(), index: proof_only(place.index + 1) }
  }

  none
}
