// The promises of SPEC.md, for any pushes, drains, discards and losses of focus in any order. This
// file is only here for its proofs, and the package's users can't import it. terms.stet defines the
// terms that its claims use, and lemmas/ has the steps of their proofs.

import ./events { Event, Finger, Input }
import ./input_queue { Batch, Capacity, Queue, Refusals }
import ./lemmas/cancelling { all_released }
import ./lemmas/discarding { only_loose_ends_stay, stale_keeps_order, stays_paired }
import ./lemmas/merges {
  same_clicks_and_totals, stands_for_between, stands_for_in_turn, stands_for_itself,
}
import ./terms {
  Target, abandoned, clicks_in, is_click, is_paired, keeps_order, last_pointer, last_touch,
  leaves_down, loose_ends, missing_in, pressed_by, presses_in, released_by, scrolled, stands_for,
  strokes_of,
}

// A real queue, with a record of all that has gone in and come out.
pub type Session {
  queue: Queue,
  pushed: ProofOnly<List<Event>> = proof_only([]),
  tracked: ProofOnly<List<Event>> = proof_only([]),  // What was pushed, less refused presses.
  admitted: ProofOnly<List<Event>> = proof_only([]),
  delivered: ProofOnly<List<Event>> = proof_only([]),
  cancels: ProofOnly<List<Event>> = proof_only([]),  // Those that `cancel_all` made.
  summaries: ProofOnly<List<Refusals>> = proof_only([]),

  // Whether a press was lost for lack of room, with no drain since, and nothing discarded.
  has_lost_press: ProofOnly<Bool> = proof_only(false),
}
  claim stands_for(@delivered + @queue.waiting(), @admitted)
  claim is_paired(clicks_in(@admitted))
  claim @queue.has_lost_press == @has_lost_press
  claim @queue.summary().presses >= if @has_lost_press { 1 } else { 0 }
  // Each event has been delivered or reported, or is waiting to be.
  claim @pushed.size + @cancels.size
    == @delivered.size + @reported() + @queue.waiting().size + missing_in(@queue.summary())
  claim every input: Input {
    @queue.is_down(input) == leaves_down(clicks_in(@admitted), input)
  }
  claim every input: Input {
    if @queue.is_down(input) { leaves_down(@pushed, input) }
  }
  claim @queue.pointer_position() == last_pointer(@pushed)
  claim every finger: Finger {
    if @queue.is_down(:finger(finger)) {
      @queue.finger_position(finger) == last_touch(@tracked, finger)
    }
  }

pub fn Session.new(bytes: Capacity) -> Session { Session { queue: Queue.new(bytes) } }

pub fn Session.push(edit self, event: Event) {
  // No press gets in behind a lost one that the application doesn't know of.
  claim if old @has_lost_press { presses_in(@admitted) == presses_in(old @admitted) }

  spec before = @queue.waiting()
  spec taken = @queue.reading_of(event)
  outcome = @queue.push(event)
  spec added = if outcome.is_refused() { [] } else { [taken] }
  proof {
    stands_for_between(@delivered, @queue.waiting(), before + added, [])
    stands_for_in_turn(
      @delivered + @queue.waiting(),
      @delivered + before + added,
      @admitted + added,
    )
  }

  prove clicks_in(@admitted + added)
    == clicks_in(@admitted) + if is_click(taken) { added } else { [] }
  @pushed = proof_only(@pushed + [event])
  spec is_refused_press = outcome.is_refused() and pressed_by(event) is not none
  @tracked = proof_only(if is_refused_press { @tracked } else { @tracked + [event] })
  @admitted = proof_only(@admitted + added)
  @has_lost_press =
    proof_only(@has_lost_press or (outcome is :no_room and pressed_by(taken) is not none))
}

pub fn Session.lose_focus(edit self, time: u32, modifiers: u8) {
  // The application will be left with nothing down.
  claim every input: Input {
    not leaves_down(clicks_in(@delivered + @queue.waiting()), input)
  }

  // Each cancel is where the pointer or its finger last was, whatever was merged or refused.
  claim every event in @queue.waiting()[(old @queue).waiting().size..] {
    match event.action {
      :key_cancel(_) => true
      :button_cancel(_, at) => last_pointer(@pushed) == at
      :touch_cancel(finger, at) => last_touch(@tracked, finger) == at
      else => false
    }
  }

  spec before = @queue.waiting()
  spec down = @queue.down().remaining()
  @queue.cancel_all(time, modifiers)
  spec cancels = @queue.waiting()[before.size..]
  prove clicks_in(cancels) == cancels
  proof {
    all_released(clicks_in(@admitted), cancels, down)
    stands_for_between([], @delivered + before, @admitted, cancels)
    same_clicks_and_totals(@delivered + @queue.waiting(), @admitted + cancels)
  }

  @admitted = proof_only(@admitted + cancels)
  @cancels = proof_only(@cancels + cancels)
}

// The record of what was admitted starts again here, from what has been delivered and what stays.
pub fn Session.discard(edit self) {
  spec before = (old @queue).waiting()

  // Nothing that's left can complete a click, a drop or a keystroke.
  claim every event in @queue.waiting() {
    event.action is not :key_up(_) | :button_up(_, _) | :touch_up(_, _)
  }

  // No click, tap or keystroke that was waiting whole is left, nor any repeat or motion.
  claim every event in @queue.waiting() {
    pressed_by(event) is not none or released_by(event) is not none
  }

  claim every input: Input {
    strokes_of(@queue.waiting(), input) == loose_ends(strokes_of(before, input))
  }

  claim keeps_order(@queue.waiting(), before.map(event => abandoned(event)))

  proof same_clicks_and_totals(@delivered + before, @admitted)
  @queue.discard_stale()
  @admitted = proof_only(@delivered + @queue.waiting())
  @has_lost_press = proof_only(@has_lost_press and @queue.waiting().size == before.size)
  prove clicks_in(@queue.waiting()) == @queue.waiting()
  proof {
    stands_for_itself(@admitted)
    stays_paired(clicks_in(@delivered), before)
    stale_keeps_order(before)
  }

  prove every input: Input {
    strokes_of(@queue.waiting(), input) == loose_ends(strokes_of(before, input))
  } by {
    only_loose_ends_stay(clicks_in(@delivered), before, input)
  }
}

pub fn Session.drain(edit self, edit batch: Batch) {
  // The drain that lets presses in again says that one was lost.
  claim if old @has_lost_press { batch.refused.presses > 0 }

  @queue.drain(edit batch)
  @delivered = proof_only(@delivered + batch.events())
  @summaries = proof_only(@summaries + [batch.refused])
  @has_lost_press = proof_only(false)
}

// The application drains until the queue is empty. It can do so at any point in a session.
pub fn Session.catch_up(edit self, edit batch: Batch) {
  claim terminates

  // Whatever the user has let go of, the application has seen released.
  claim every input: Input {
    if not leaves_down(@pushed, input) { not leaves_down(clicks_in(@delivered), input) }
  }

  // It has down just what the queue said was down.
  claim every input: Input {
    (old @queue).is_down(input) == leaves_down(clicks_in(@delivered), input)
  }

  // It has had each click that was admitted, unchanged, once and in order, and they pair up.
  claim clicks_in(@delivered) == clicks_in(@admitted) and is_paired(clicks_in(@delivered))

  // Nothing arrived twice or out of order.
  claim keeps_order(@delivered, @admitted)

  // No movement or scroll was merged across a click, and the scrolls add up where they were made.
  claim stands_for(@delivered, @admitted)
  claim every target: Target { scrolled(@delivered, target) == scrolled(@admitted, target) }

  // Each event that didn't arrive was counted once in a summary.
  claim @delivered.size + @reported() == @pushed.size + @cancels.size

  @drain(edit batch)  // Even an empty queue may have something to report.
  while not @queue.is_empty() {
    decreases @queue.waiting().size

    @drain(edit batch)
  }

  proof same_clicks_and_totals(@delivered, @admitted)
}

// The events that the summaries so far have said won't arrive.
spec fn Session.reported(self) -> Int { @summaries.sum(summary => missing_in(summary)) }
