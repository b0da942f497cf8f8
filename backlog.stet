// The events that are waiting, and the policy for merging them.
//
// Nothing is merged until an event doesn't fit. Then all the motion in the ring is merged in one
// pass, and so is all that arrives until the ring has been emptied. So there's only one such pass
// in a stall, however long the stall is.
//
// A merge closes a gap by moving down all that came since the mover's last event. Its new event
// lies after those, so each is moved at most once for each mover, however long one of them rests.

import ./events { Event }
import ./lemmas/merges { merge_in_run, stands_for_between, stands_for_in_turn, stands_for_itself }
import ./lemmas/outdated_moves {
  run_after_drain, run_after_merge, run_after_push, run_without_motion,
}
import ./outcomes { Outcome }
import ./packing { Packed, max_words }
import ./refusals { Refusals }
import ./ring { Place, Ring }
import ./run { Run }
import ./stale
import ./terms {
  adds_just, has_no_outdated_move, has_twin, mover, only_run_can_merge, stands_for, without_stale,
  words_in,
}

pub type Backlog {
  pub readonly ring: Ring,
  pub readonly is_merging: Bool = false,
  run: Run,  // The motion that a new event may be merged with. It's empty unless it's merging.
}
  claim @run.events.size <= @ring.events.size
  claim @run.events == @ring.events[@ring.events.size - @run.events.size..]
  claim @run.distances.size == @ring.capacity() / 2
  claim @is_merging or @run.events.is_empty()

// The capacity is in words, as are all the sizes here.
pub fn Backlog.new(capacity: Size) -> Backlog {
  require capacity >= max_words
  claim result.ring.capacity() == capacity and result.ring.events.is_empty()
  claim result.is_valid()

  Backlog { ring: Ring.new(capacity), run: Run.new(capacity) }
}

pub fn Backlog.is_empty(self) -> Bool { @ring.used == 0 }

// Adds an event, unless it needs room and would leave fewer than `keep_free` words. Each time
// that two events become one, it counts that in the summary, which can happen whatever it returns.
pub inline fn Backlog.add(
  edit self,
  event: Packed,
  keep_free: Int,
  edit summary: Refusals,
) -> Outcome {
  proved require event.is_valid() and 0 <= keep_free <= 2 * @ring.capacity()
  proved require @is_valid()
  claim result is :queued | :merged | :no_room
  claim @is_valid() and @ring.capacity() == (old @ring).capacity()
  claim if result is :no_room {
    not @fits(event, keep_free) and has_no_outdated_move(@ring.events + [event.unpack()])
  }

  claim if result is :no_room or old @is_merging { @is_merging }
  claim if result is :merged { event.is_motion() }
  claim if result is :queued {
    @ring.used <= old @ring.used + event.size() and @ring.used + keep_free <= @ring.capacity()
  } else {
    @ring.used <= old @ring.used
  }

  claim stands_for(
    @ring.events,
    old @ring.events + if result is :no_room { [] } else { [event.unpack()] },
  )
  claim if result is :queued { @ring.events.last() == event.unpack() }
  claim if (old self).fits(event, keep_free) and not event.is_motion() {
    @ring.events == old @ring.events + [event.unpack()]
  }

  spec unmerged = old @ring.events.size + if result is :no_room { 0 } else { 1 }
  claim adds_just(old summary, summary, refused: none, merged: unmerged - @ring.events.size)

  spec before = @ring.events
  if not @is_merging {
    if @fits(event, keep_free) {
      @ring.push(event)
      return :queued
    }

    @start_merging(edit summary)
  }

  spec middle = @ring.events
  spec start = @run_start()
  added = @add_or_merge(event, keep_free, proof_only(0))
  if added is :merged { refusals.record_merged(edit summary) }
  proof if added is not :no_room {
    stands_for_between(
      middle[..start],
      @ring.events[start..],
      middle[start..] + [event.unpack()],
      [],
    )
    stands_for_between([], middle, before, [event.unpack()])
    stands_for_in_turn(@ring.events, middle + [event.unpack()], before + [event.unpack()])
  }

  added
}

// Moves as many of the oldest events as fit into `out`, and returns how many that was.
pub fn Backlog.drain(edit self, edit out: [Event]) -> Size {
  proved require @is_valid()
  claim @is_valid() and result == min(out.size, old @ring.events.size)
  claim out[..result] + @ring.events == old @ring.events
  claim @ring.used <= old @ring.used and @ring.capacity() == (old @ring).capacity()

  spec before = @ring
  spec start = @run_start()
  var size = 0
  while size < out.size and @ring.used > 0 {
    invariant out[..size] == before.events[..size] and @ring.events == before.events[size..]

    out[size] = @ring.pop().unpack()
    size += 1
  }

  proof if @is_merging { run_after_drain(before.events, start, size) }
  @run.keep_last(@ring.used, proof_only(max(size - start, 0)))

  // This is needed even if nothing was moved, since reservations alone can leave an event no room.
  if @is_empty() { @is_merging = false }
  size
}

// Returns how many events it threw away.
pub fn Backlog.discard_stale(edit self) -> Size {
  proved require @is_valid()
  claim @is_valid() and @ring.events == without_stale(old @ring.events)
  claim result == old @ring.events.size - @ring.events.size
  claim @ring.used <= old @ring.used and @ring.capacity() == (old @ring).capacity()
  claim if (old self).is_empty() { identical(self, old self) }
  claim if result == 0 { @is_merging == old @is_merging }

  // An empty ring may be merging, and that mustn't change either.
  if @is_empty() { return 0 }

  @run.clear()
  count = stale.discard(edit @ring)
  proof run_without_motion(@ring.events)
  if @is_empty() { @is_merging = false }
  count
}

// Takes each event from the front and adds it at the back, where it fits in the room that it left.
fn Backlog.start_merging(edit self, edit summary: Refusals) {
  proved require not @is_merging
  claim @is_merging and @is_valid() and stands_for(@ring.events, old @ring.events)
  claim @ring.used <= old @ring.used and @ring.capacity() == (old @ring).capacity()
  claim adds_just(old summary, summary, none, old @ring.events.size - @ring.events.size)

  spec before = @ring
  spec var left = @ring.events.size
  @is_merging = true
  var unvisited = @ring.used
  while unvisited > 0 {
    // The first `left` events are still to be visited, and the run never reaches back to them.
    invariant unvisited == words_in(@ring.events[..left]) and 0 <= left <= @run_start()

    // The visited events are the older ones, though they're at the back for now.
    invariant stands_for(@ring.events[left..] + @ring.events[..left], before.events)

    // No two of their movements could still be merged.
    invariant @only_run_can_merge_from(left)
    invariant adds_just(old summary, summary, none, before.events.size - @ring.events.size)
    decreases unvisited

    spec was = @ring.events
    event = @ring.pop()
    unvisited -= event.size()
    spec left -= 1
    prove unvisited == words_in(@ring.events[..left])
    spec popped = @ring.events
    spec start = @run_start()
    added = @add_or_merge(event, keep_free: 0, from: proof_only(left))
    prove added is not :no_room  // So no event is lost.
    if added is :merged { refusals.record_merged(edit summary) }
    proof {
      run = popped[start..] + [event.unpack()]
      stands_for_between(popped[left..start], @ring.events[start..], run, popped[..left])
      stands_for_in_turn(
        @ring.events[left..] + @ring.events[..left],
        was[left + 1..] + was[..left + 1],
        before.events,
      )
    }
  }
}

// Only the events from the one at `from` on have been merged so far.
fn Backlog.add_or_merge(edit self, event: Packed, keep_free: Int, from: ProofOnly<Int>) -> Outcome {
  proved require @is_merging and event.is_valid() and 0 <= keep_free <= 2 * @ring.capacity()
  proved require @only_run_can_merge_from(from)
  claim result is :queued | :merged | :no_room
  claim @is_merging
    and @only_run_can_merge_from(from)
    and @ring.capacity() == (old @ring).capacity()
  claim if result is :no_room {
    has_no_outdated_move(@ring.events[from..] + [event.unpack()])
  }

  claim @run_start() >= (old self).run_start()
  claim @ring.events[..(old self).run_start()] == (old @ring.events)[..(old self).run_start()]
  claim if (old self).fits(event, keep_free) { result is not :no_room }
  claim if result is :merged {
    event.is_motion() and @ring.events.size == old @ring.events.size
  }

  claim if result is :queued {
    @ring.used == old @ring.used + event.size() and (old self).fits(event, keep_free)
  } else {
    @ring.used == old @ring.used
  }

  claim if result is :no_room {
    @ring.events == old @ring.events
  } else {
    stands_for(
      @ring.events[(old self).run_start()..],
      (old @ring.events)[(old self).run_start()..] + [event.unpack()],
    )
  }

  claim if result is :queued { @ring.events == old @ring.events + [event.unpack()] }

  spec before = @ring.events
  spec start = @run_start()
  spec closed = before[from..start]
  spec open = before[start..]
  found = if event.is_motion() { @find_same_source(event) } else { none }
  if found is some(entry) {
    place = @place_of(entry)
    if packing.merge(@ring.get(place), event) is some(merged) {
      // It has the newer event's time, so it takes that one's place in the order too.
      @replace_at_end(entry, place, merged)
      proof {
        merge_in_run(before, start, place.index, event.unpack(), merged.unpack())
        run_after_merge(closed, open, place.index - start, merged.unpack())
      }

      return :merged
    }
  }

  proof run_after_push(closed, open, event.unpack())
  if not @fits(event, keep_free) { return :no_room }

  // A scroll that stays apart is now the newest one, which it wouldn't be if it had been refused.
  if found is some(entry) { @run.close(entry) }
  @push(event)
  proof stands_for_itself(@ring.events[start..])
  :queued
}

inline fn Backlog.push(edit self, event: Packed) {
  proved require @is_merging and event.is_valid() and event.size() <= @ring.capacity() - @ring.used
  claim @is_merging and @ring.capacity() == (old @ring).capacity()
  claim @ring.events == old @ring.events + [event.unpack()]
  claim @ring.used == old @ring.used + event.size()
  claim @run_start() == if event.is_motion() { (old self).run_start() } else { @ring.events.size }

  if event.is_motion() { @run.push(event) } else { @run.clear() }
  @ring.push(event)
}

inline fn Backlog.replace_at_end(edit self, entry: Int, place: Place, event: Packed) {
  proved require @is_merging and 0 <= entry < @run.size
  proved require @ring.has_place(place) and place.index == @run_start() + @run.indexes[entry]
  proved require event.is_valid() and mover(event.unpack()) == mover(@ring.events[place.index])
  claim @is_merging and @ring.capacity() == (old @ring).capacity()
  claim @ring.events == (old @ring.events).without(place.index) + [event.unpack()]
  claim @ring.used == old @ring.used and @run_start() == (old self).run_start()

  @run.replace_at_end(entry, event)
  @ring.replace_at_end(place, event)
}

// Finds the run's entry for the event that this one may be merged with.
inline fn Backlog.find_same_source(self, event: Packed) -> Int? {
  proved require event.is_valid() and event.is_motion()
  claim if result is some(entry) {
    0 <= entry < @run.size and mover(@run.events[@run.indexes[entry]]) == mover(event.unpack())
  } else {
    not has_twin(@run.events, event.unpack())
  }

  for entry in 0..@run.size {
    if @ring.get(@place_of(entry)).has_same_source(event) { return entry }
  }

  none
}

inline fn Backlog.place_of(self, entry: Int) -> Place {
  proved require 0 <= entry < @run.size
  claim @ring.has_place(result) and result.index == @run_start() + @run.indexes[entry]

  Place {
    offset: @ring.used - @run.distances[entry],
    index: proof_only(@run_start() + @run.indexes[entry]),
  }
}

inline fn Backlog.fits(self, event: Packed, keep_free: Int) -> Bool {
  proved require 0 <= keep_free <= 2 * @ring.capacity()

  @ring.used + event.size() + keep_free <= @ring.capacity()
}

// What holds between calls: while it's merging, it has merged all the movements that it can.
pub spec fn Backlog.is_valid(self) -> Bool { not @is_merging or @only_run_can_merge_from(0) }

// The number of events before the run.
spec fn Backlog.run_start(self) -> Int { @ring.events.size - @run.events.size }

spec fn Backlog.only_run_can_merge_from(self, from: Int) -> Bool {
  0 <= from <= @run_start() <= @ring.events.size
    and only_run_can_merge(@ring.events[from..@run_start()], @ring.events[@run_start()..])
}
