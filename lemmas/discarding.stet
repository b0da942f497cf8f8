// Lemmas about `without_stale`, which show what a discard keeps.

import ../events { Event, Input }
import ../terms {
  abandoned, clicks_in, is_click, is_paired, keeps_order, leaves_down, loose_ends, needed_by,
  pressed_by, released_by, strokes_of, without_stale,
}
import ./order { order_in_turn, order_without }

pub proof fn stale_keeps_order(events: [Event]) {
  claim keeps_order(without_stale(events), events.map(event => abandoned(event)))

  if events.last() is some(last) {
    earlier = events[..events.size - 1]
    stale_keeps_order(earlier)
    kept = without_stale(earlier)
    if released_by(last) is some(input)
        and kept.find_where(event => pressed_by(event) == input) is some(at) {
      order_without(kept, at)
      order_in_turn(kept.without(at), kept, earlier.map(event => abandoned(event)))
    }
  }
}

// Throwing away stale events leaves the clicks paired, and the same things down.
pub proof fn stays_paired(seen: [Event], waiting: [Event]) {
  require is_paired(seen + clicks_in(waiting))

  spec kept = without_stale(waiting)
  claim is_paired(seen + kept) and has_no_whole_click(kept)
  claim every input: Input {
    leaves_down(seen + kept, input) == leaves_down(seen + clicks_in(waiting), input)
  }

  if waiting.last() is some(last) {
    earlier = waiting[..waiting.size - 1]
    stays_paired(seen, earlier)
    was = without_stale(earlier)
    prove clicks_in(waiting) == clicks_in(earlier) + if is_click(last) { [last] } else { [] }
    if pressed_by(last) is some(input) { still_down(seen, was, input) }
    if released_by(last) is some(input)
        and was.find_where(event => pressed_by(event) == input) is some(at) {
      paired_without(seen + was[..at], was[at], was[at + 1..], input)
      prove seen + kept == seen + was[..at] + was[at + 1..]
    }
  }
}

proof fn still_down(seen: [Event], kept: [Event], input: Input) {
  require has_no_whole_click(kept)
  claim every event in kept {
    if pressed_by(event) == input { leaves_down(seen + kept, input) }
  }

  if kept.size > 0 { still_down(seen, kept[..kept.size - 1], input) }
}

// A press can be taken out if nothing after it is about the same input.
proof fn paired_without(a: [Event], press: Event, b: [Event], input: Input) {
  require is_paired(a + [press] + b), pressed_by(press) == input
  require every event in b { not is_about(event, input) }
  claim is_paired(a + b)
  claim every other: Input {
    leaves_down(a + b, other) == (other != input and leaves_down(a + [press] + b, other))
  }

  if b.size > 0 { paired_without(a, press, b[..b.size - 1], input) }
}

pub proof fn only_loose_ends_stay(seen: [Event], waiting: [Event], input: Input) {
  require is_paired(seen + clicks_in(waiting))

  spec strokes = strokes_of(waiting, input)
  claim strokes_of(without_stale(waiting), input) == loose_ends(strokes)
  claim if strokes.last() is some(newest) {
    leaves_down(seen + clicks_in(waiting), input) == (pressed_by(newest) == input)
  }

  if waiting.last() is some(last) {
    earlier = waiting[..waiting.size - 1]
    prove clicks_in(waiting) == clicks_in(earlier) + if is_click(last) { [last] } else { [] }
    only_loose_ends_stay(seen, earlier, input)
    was = without_stale(earlier)
    own = strokes_of([last], input)
    prove strokes == strokes_of(earlier, input) + own
    if released_by(last) is some(released)
        and was.find_where(event => pressed_by(event) == released) is some(at) {
      (front, back) = (strokes_of(was[..at], input), strokes_of(was[at + 1..], input))
      strokes_around(was, at, input)
      prove strokes_of(without_stale(waiting), input) == front + back
      if released == input {
        prove front == loose_ends(strokes)  // The press that goes was the last of them.
      }
    } else {
      prove strokes_of(without_stale(waiting), input)
        == strokes_of(was, input) + strokes_of([abandoned(last)], input)
      if released_by(last) == input {
        prove every event in strokes_of(was, input) { pressed_by(event) != input }
        prove strokes_of(earlier, input).is_empty()  // So a release that stays is the first.
      }
    }
  }
}

proof fn strokes_around(events: [Event], at: Int, input: Input) {
  require 0 <= at < events.size

  spec front = strokes_of(events[..at], input)
  spec back = strokes_of(events[at + 1..], input)
  claim strokes_of(events, input) == front + strokes_of([events[at]], input) + back
  claim strokes_of(events.without(at), input) == front + back
}

spec fn is_about(event: Event, input: Input) -> Bool {
  pressed_by(event) == input or needed_by(event) == input
}

// Whether each press is the last event about its key, button or finger.
spec fn has_no_whole_click(events: [Event]) -> Bool {
  every j in 0..events.size {
    every i in 0..j {
      if pressed_by(events[i]) is some(input) { not is_about(events[j], input) }
    }
  }
}
