// The promises of SPEC.md, for any pushes, drains, discards and losses of focus in any order. This
// file is only here for its proofs, and the package's users can't import it.

import ./events { Event, Finger, Input, Point }
import ./input_queue { Batch, Capacity, Queue, Refusals }
import ./merging {
  same_clicks_and_totals, stands_for_between, stands_for_in_turn, stands_for_itself,
  stale_keeps_order,
}
import ./terms {
  Target, abandoned, clicks_in, finger_in, is_click, keeps_order, missing_in, needed_by, pointer_in,
  pressed_by, released_by, scrolled, stands_for, without_stale,
}

// A real queue, with a record of all that has gone in and come out.
pub type Session {
  queue: Queue,
  pushed: ProofOnly<List<Event>> = proof_only([]),
  tracked: ProofOnly<List<Event>> = proof_only([]),  // What was pushed, less refused presses.
  admitted: ProofOnly<List<Event>> = proof_only([]),
  delivered: ProofOnly<List<Event>> = proof_only([]),
  cancels: ProofOnly<List<Event>> = proof_only([]),  // Those that `cancel_all` made.
  summaries: ProofOnly<List<Refusals>> = proof_only([]),

  // Whether a press was lost for lack of room, with no drain since, and nothing discarded.
  has_gap: ProofOnly<Bool> = proof_only(false),
}
  claim stands_for(@delivered + @queue.waiting(), @admitted)
  claim is_paired(clicks_in(@admitted))
  claim @queue.has_lost_press == @has_gap
  claim @queue.summary().presses >= if @has_gap { 1 } else { 0 }
  // Each event has been delivered or reported, or is waiting to be.
  claim @pushed.size + @cancels.size
    == @delivered.size + @reported() + @queue.waiting().size + missing_in(@queue.summary())
  claim every input: Input {
    @queue.is_down(input) == leaves_down(clicks_in(@admitted), input)
  }
  claim every input: Input {
    if @queue.is_down(input) { leaves_down(@pushed, input) }
  }
  claim @queue.pointer_position() == last_pointer(@pushed)
  claim every finger: Finger {
    if @queue.is_down(:finger(finger)) {
      @queue.finger_position(finger) == last_touch(@tracked, finger)
    }
  }

pub fn Session.new(bytes: Capacity) -> Session { Session { queue: Queue.new(bytes) } }

pub fn Session.push(edit self, event: Event) {
  // No press gets in behind a lost one that the application doesn't know of.
  claim if old @has_gap { presses_in(@admitted) == presses_in(old @admitted) }

  spec before = @queue.waiting()
  spec taken = @queue.reading_of(event)
  outcome = @queue.push(event)
  spec added = if outcome.is_refused() { [] } else { [taken] }
  proof {
    stands_for_between(@delivered, @queue.waiting(), before + added, [])
    stands_for_in_turn(
      @delivered + @queue.waiting(),
      @delivered + before + added,
      @admitted + added,
    )
  }

  prove clicks_in(@admitted + added)
    == clicks_in(@admitted) + if is_click(taken) { added } else { [] }
  @pushed = proof_only(@pushed + [event])
  spec is_refused_press = outcome.is_refused() and pressed_by(event) is not none
  @tracked = proof_only(if is_refused_press { @tracked } else { @tracked + [event] })
  @admitted = proof_only(@admitted + added)
  @has_gap = proof_only(@has_gap or (outcome is :no_room and pressed_by(taken) is not none))
}

pub fn Session.lose_focus(edit self, time: u32, modifiers: u8) {
  // The application will be left with nothing down.
  claim every input: Input {
    not leaves_down(clicks_in(@delivered + @queue.waiting()), input)
  }

  // Each cancel is where the pointer or its finger last was, whatever was merged or refused.
  claim every event in @queue.waiting()[(old @queue).waiting().size..] {
    match event.action {
      :key_cancel(_) => true
      :button_cancel(_, at) => last_pointer(@pushed) == at
      :touch_cancel(finger, at) => last_touch(@tracked, finger) == at
      else => false
    }
  }

  spec before = @queue.waiting()
  spec down = @queue.down().remaining()
  @queue.cancel_all(time, modifiers)
  spec cancels = @queue.waiting()[before.size..]
  prove clicks_in(cancels) == cancels
  proof {
    all_released(clicks_in(@admitted), cancels, down)
    stands_for_between([], @delivered + before, @admitted, cancels)
    same_clicks_and_totals(@delivered + @queue.waiting(), @admitted + cancels)
  }

  @admitted = proof_only(@admitted + cancels)
  @cancels = proof_only(@cancels + cancels)
}

// The record of what was admitted starts again here, from what has been delivered and what stays.
pub fn Session.discard(edit self) {
  spec before = (old @queue).waiting()

  // Nothing that's left can complete a click, a drop or a keystroke.
  claim every event in @queue.waiting() {
    event.action is not :key_up(_) | :button_up(_, _) | :touch_up(_, _)
  }

  // No click, tap or keystroke that was waiting whole is left, nor any repeat or motion.
  claim every event in @queue.waiting() {
    pressed_by(event) is not none or released_by(event) is not none
  }

  claim every input: Input {
    strokes_of(@queue.waiting(), input) == loose_ends(strokes_of(before, input))
  }

  claim keeps_order(@queue.waiting(), before.map(event => abandoned(event)))

  proof same_clicks_and_totals(@delivered + before, @admitted)
  @queue.discard_stale()
  @admitted = proof_only(@delivered + @queue.waiting())
  @has_gap = proof_only(@has_gap and @queue.waiting().size == before.size)
  prove clicks_in(@queue.waiting()) == @queue.waiting()
  proof {
    stands_for_itself(@admitted)
    stays_paired(clicks_in(@delivered), before)
    stale_keeps_order(before)
  }

  prove every input: Input {
    strokes_of(@queue.waiting(), input) == loose_ends(strokes_of(before, input))
  } by {
    only_loose_ends_stay(clicks_in(@delivered), before, input)
  }
}

pub fn Session.drain(edit self, edit batch: Batch) {
  // The drain that lets presses in again says that one was lost.
  claim if old @has_gap { batch.refused.presses > 0 }

  @queue.drain(edit batch)
  @delivered = proof_only(@delivered + batch.events())
  @summaries = proof_only(@summaries + [batch.refused])
  @has_gap = proof_only(false)
}

// The application drains until the queue is empty. It can do so at any point in a session.
pub fn Session.catch_up(edit self, edit batch: Batch) {
  claim terminates

  // Whatever the user has let go of, the application has seen released.
  claim every input: Input {
    if not leaves_down(@pushed, input) { not leaves_down(clicks_in(@delivered), input) }
  }

  // It has down just what the queue said was down.
  claim every input: Input {
    (old @queue).is_down(input) == leaves_down(clicks_in(@delivered), input)
  }

  // It has had each click that was admitted, unchanged, once and in order, and they pair up.
  claim clicks_in(@delivered) == clicks_in(@admitted) and is_paired(clicks_in(@delivered))

  // Nothing arrived twice or out of order.
  claim keeps_order(@delivered, @admitted)

  // No movement or scroll was merged across a click, and the scrolls add up where they were made.
  claim stands_for(@delivered, @admitted)
  claim every target: Target { scrolled(@delivered, target) == scrolled(@admitted, target) }

  // Each event that didn't arrive was counted once in a summary.
  claim @delivered.size + @reported() == @pushed.size + @cancels.size

  @drain(edit batch)  // Even an empty queue may have something to report.
  while not @queue.is_empty() {
    decreases @queue.waiting().size

    @drain(edit batch)
  }

  proof same_clicks_and_totals(@delivered, @admitted)
}

// The events that the summaries so far have said won't arrive.
spec fn Session.reported(self) -> Int { @summaries.sum(summary => missing_in(summary)) }

// Whether the last of the input's presses and releases is a press.
spec fn leaves_down(events: [Event], input: Input) -> Bool {
  last = events.last() else return false
  if pressed_by(last) == input { return true }
  released_by(last) != input and leaves_down(events[..events.size - 1], input)
}

// Whether only what's up is pressed, and only what's down is repeated or released.
spec fn is_paired(clicks: [Event]) -> Bool {
  last = clicks.last() else return true
  earlier = clicks[..clicks.size - 1]
  if pressed_by(last) is some(input) and leaves_down(earlier, input) { return false }
  if needed_by(last) is some(input) and not leaves_down(earlier, input) { return false }
  is_paired(earlier)
}

spec fn presses_in(events: [Event]) -> [Event] {
  events.filter(event => pressed_by(event) is not none)
}

// The presses and releases of one key, button or finger.
spec fn strokes_of(events: [Event], input: Input) -> [Event] {
  events.filter(event => pressed_by(event) == input or released_by(event) == input)
}

// Those take turns, so only a release at their start or a press at their end lacks its other half.
// Such a release is given as a cancel.
spec fn loose_ends(strokes: [Event]) -> [Event] {
  first = strokes.first() else return []
  last = strokes[strokes.size - 1]
  release = if released_by(first) is not none { [abandoned(first)] } else { [] }
  if pressed_by(last) is not none { release + [last] } else { release }
}

spec fn is_about(event: Event, input: Input) -> Bool {
  pressed_by(event) == input or needed_by(event) == input
}

// Whether each press is the last event about its key, button or finger.
spec fn has_no_whole_click(events: [Event]) -> Bool {
  every j in 0..events.size {
    every i in 0..j {
      if pressed_by(events[i]) is some(input) { not is_about(events[j], input) }
    }
  }
}

spec fn last_pointer(events: [Event]) -> Point? {
  last = events.last() else return none
  pointer_in(last) else last_pointer(events[..events.size - 1])
}

spec fn last_touch(events: [Event], finger: Finger) -> Point? {
  last = events.last() else return none
  finger_in(last, finger) else last_touch(events[..events.size - 1], finger)
}

// The releases are of some different things that are down, from the last of those to the first.
proof fn all_released(clicks: [Event], releases: [Event], down: [Input]) {
  require is_paired(clicks), releases.size == down.size
  require every input in down { leaves_down(clicks, input) }
  require every j in 0..down.size {
    every i in 0..j { down[i] != down[j] }
  }

  require every i in 0..down.size { released_by(releases[i]) == down[down.size - 1 - i] }
  claim is_paired(clicks + releases)
  claim every input: Input {
    leaves_down(clicks + releases, input) == (leaves_down(clicks, input) and not down.has(input))
  }

  if down.size > 0 {
    all_released(clicks, releases[..releases.size - 1], down[1..])
  }
}

// Throwing away stale events leaves the clicks paired, and the same things down.
proof fn stays_paired(seen: [Event], waiting: [Event]) {
  require is_paired(seen + clicks_in(waiting))

  spec kept = without_stale(waiting)
  claim is_paired(seen + kept) and has_no_whole_click(kept)
  claim every input: Input {
    leaves_down(seen + kept, input) == leaves_down(seen + clicks_in(waiting), input)
  }

  if waiting.last() is some(last) {
    earlier = waiting[..waiting.size - 1]
    stays_paired(seen, earlier)
    was = without_stale(earlier)
    prove clicks_in(waiting) == clicks_in(earlier) + if is_click(last) { [last] } else { [] }
    if pressed_by(last) is some(input) { still_down(seen, was, input) }
    if released_by(last) is some(input)
        and was.find_where(event => pressed_by(event) == input) is some(at) {
      paired_without(seen + was[..at], was[at], was[at + 1..], input)
      prove seen + kept == seen + was[..at] + was[at + 1..]
    }
  }
}

proof fn still_down(seen: [Event], kept: [Event], input: Input) {
  require has_no_whole_click(kept)
  claim every event in kept {
    if pressed_by(event) == input { leaves_down(seen + kept, input) }
  }

  if kept.size > 0 { still_down(seen, kept[..kept.size - 1], input) }
}

// A press can be taken out if nothing after it is about the same input.
proof fn paired_without(a: [Event], press: Event, b: [Event], input: Input) {
  require is_paired(a + [press] + b), pressed_by(press) == input
  require every event in b { not is_about(event, input) }
  claim is_paired(a + b)
  claim every other: Input {
    leaves_down(a + b, other) == (other != input and leaves_down(a + [press] + b, other))
  }

  if b.size > 0 { paired_without(a, press, b[..b.size - 1], input) }
}

proof fn only_loose_ends_stay(seen: [Event], waiting: [Event], input: Input) {
  require is_paired(seen + clicks_in(waiting))

  spec strokes = strokes_of(waiting, input)
  claim strokes_of(without_stale(waiting), input) == loose_ends(strokes)
  claim if strokes.last() is some(newest) {
    leaves_down(seen + clicks_in(waiting), input) == (pressed_by(newest) == input)
  }

  if waiting.last() is some(last) {
    earlier = waiting[..waiting.size - 1]
    prove clicks_in(waiting) == clicks_in(earlier) + if is_click(last) { [last] } else { [] }
    only_loose_ends_stay(seen, earlier, input)
    was = without_stale(earlier)
    own = strokes_of([last], input)
    prove strokes == strokes_of(earlier, input) + own
    if released_by(last) is some(released)
        and was.find_where(event => pressed_by(event) == released) is some(at) {
      (front, back) = (strokes_of(was[..at], input), strokes_of(was[at + 1..], input))
      strokes_around(was, at, input)
      prove strokes_of(without_stale(waiting), input) == front + back
      if released == input {
        prove front == loose_ends(strokes)  // The press that goes was the last of them.
      }
    } else {
      prove strokes_of(without_stale(waiting), input)
        == strokes_of(was, input) + strokes_of([abandoned(last)], input)
      if released_by(last) == input {
        prove every event in strokes_of(was, input) { pressed_by(event) != input }
        prove strokes_of(earlier, input).is_empty()  // So a release that stays is the first.
      }
    }
  }
}

proof fn strokes_around(events: [Event], at: Int, input: Input) {
  require 0 <= at < events.size

  spec front = strokes_of(events[..at], input)
  spec back = strokes_of(events[at + 1..], input)
  claim strokes_of(events, input) == front + strokes_of([events[at]], input) + back
  claim strokes_of(events.without(at), input) == front + back
}
