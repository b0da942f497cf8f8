// The events that are waiting, and the policy for merging them.
//
// Nothing is merged until an event doesn't fit. Then all the motion in the ring is merged in one
// pass, and so is all that arrives until the ring has been emptied. So there's only one such pass
// in a stall, however long the stall is.

import ./events { Event }
import ./merging { merge_in_run, stands_for_between, stands_for_in_turn, stands_for_itself }
import ./packing { Packed, max_words }
import ./ring { Place, Ring }
import ./terms { is_all_motion, is_thinned, mover, stands_for, words_in }
import ./thinning {
  has_twin, is_tidy, tidy_after_closing, tidy_after_drain, tidy_after_merge, tidy_after_push,
}

pub type Backlog {
  pub readonly ring: Ring,
  is_merging: Bool = false,

  // While merging, the size of the motion at the ring's end that a new event may be merged with.
  // This run has at most one event from each source.
  run: Int = 0,
  run_start: ProofOnly<Int> = proof_only(0),  // The number of events before the run.

  // A scroll that can't be added to the last one starts a new run. A movement may still be merged
  // with an older one, so it reaches this much further back, to any movement since the last click.
  reach: Int = 0,
  reach_start: ProofOnly<Int> = proof_only(0),
}
  claim 0 <= @reach_start <= @run_start <= @ring.events.size
  claim @run == words_in(@ring.events[@run_start..])
  claim @reach + @run == words_in(@ring.events[@reach_start..])
  claim is_all_motion(@ring.events[@reach_start..])
  claim @is_merging or @reach + @run == 0

pub type Added = queued | merged | no_room

// The capacity is in words, as are all the sizes here.
pub fn Backlog.new(capacity: Size) -> Backlog {
  require capacity >= max_words
  claim result.ring.capacity() == capacity and result.ring.events.is_empty()
  claim result.is_merged()

  Backlog { ring: Ring.new(capacity) }
}

pub fn Backlog.is_empty(self) -> Bool { @ring.used == 0 }

// Adds an event, unless it needs room and would leave fewer than `keep_free` words.
pub inline fn Backlog.add(edit self, event: Packed, keep_free: Int) -> Added {
  proved require event.is_valid() and 0 <= keep_free <= 2 * @ring.capacity()
  proved require @is_merged()
  claim @is_merged() and @ring.capacity() == (old @ring).capacity()
  claim if result is :no_room {
    not @fits(event, keep_free) and is_thinned(@ring.events + [event.unpack()])
  }

  claim if result is :merged { event.is_motion() }
  claim if result is :queued {
    @ring.used <= old @ring.used + event.size() and @ring.used + keep_free <= @ring.capacity()
  } else {
    @ring.used <= old @ring.used
  }

  claim stands_for(
    @ring.events,
    old @ring.events + if result is :no_room { [] } else { [event.unpack()] },
  )
  claim if result is :queued { @ring.events.last() == event.unpack() }

  spec before = @ring.events
  if not @is_merging {
    if @fits(event, keep_free) {
      @ring.push(event)
      @run_start = proof_only(@ring.events.size)
      @reach_start = @run_start
      return :queued
    }

    @start_merging()
  }

  spec middle = @ring.events
  spec start = @reach_start
  added = @add_or_merge(event, keep_free, proof_only(0))
  proof if added is not :no_room {
    stands_for_between(
      middle[..start],
      @ring.events[start..],
      middle[start..] + [event.unpack()],
      [],
    )
    stands_for_between([], middle, before, [event.unpack()])
    stands_for_in_turn(@ring.events, middle + [event.unpack()], before + [event.unpack()])
  }

  added
}

// Moves as many of the oldest events as fit into `out`, and returns how many that was.
pub fn Backlog.drain(edit self, edit out: [Event]) -> Size {
  proved require @is_merged()
  claim @is_merged() and result == min(out.size, old @ring.events.size)
  claim out[..result] + @ring.events == old @ring.events
  claim @ring.used <= old @ring.used and @ring.capacity() == (old @ring).capacity()

  spec before = @ring
  var size = 0
  while size < out.size and @ring.used > 0 {
    invariant 0 <= size <= min(out.size, before.events.size)
    invariant out[..size] == before.events[..size] and @ring.events == before.events[size..]

    out[size] = @ring.pop().unpack()
    size += 1
  }

  proof if @is_merging { tidy_after_drain(before.events, @reach_start, size) }
  @run = min(@run, @ring.used)
  @run_start = proof_only(max(@run_start - size, 0))
  @reach = min(@reach, @ring.used - @run)
  @reach_start = proof_only(max(@reach_start - size, 0))

  // This is needed even if nothing was moved, since reservations alone can leave an event no room.
  if @is_empty() { @is_merging = false }
  size
}

// Takes each event from the front and adds it at the back, where it fits in the room that it left.
fn Backlog.start_merging(edit self) {
  proved require not @is_merging
  claim @is_merging and @is_merged() and stands_for(@ring.events, old @ring.events)
  claim @ring.used <= old @ring.used and @ring.capacity() == (old @ring).capacity()

  spec before = @ring
  spec var left = @ring.events.size
  @is_merging = true
  var unvisited = @ring.used
  while unvisited > 0 {
    // The first `left` events are still to be visited, and the run never reaches back to them.
    invariant unvisited == words_in(@ring.events[..left]) and 0 <= left <= @reach_start

    // The visited events are the older ones, though they're at the back for now.
    invariant stands_for(@ring.events[left..] + @ring.events[..left], before.events)

    // No two of their movements could still be merged.
    invariant @is_tidy_from(left)
    decreases unvisited

    spec was = @ring.events
    event = @ring.pop()
    @run_start = proof_only(@run_start - 1)
    @reach_start = proof_only(@reach_start - 1)
    unvisited -= event.size()
    spec left -= 1
    prove unvisited == words_in(@ring.events[..left])
    spec popped = @ring.events
    spec start = @reach_start
    added = @add_or_merge(event, keep_free: 0, from: proof_only(left))
    prove added is not :no_room  // So no event is lost.
    proof {
      run = popped[start..] + [event.unpack()]
      stands_for_between(popped[left..start], @ring.events[start..], run, popped[..left])
      stands_for_in_turn(
        @ring.events[left..] + @ring.events[..left],
        was[left + 1..] + was[..left + 1],
        before.events,
      )
    }
  }
}

// Only the events from the one at `from` on have been merged so far.
fn Backlog.add_or_merge(edit self, event: Packed, keep_free: Int, from: ProofOnly<Int>) -> Added {
  proved require @is_merging and event.is_valid() and 0 <= keep_free <= 2 * @ring.capacity()
  proved require @is_tidy_from(from)
  claim @is_merging and @is_tidy_from(from) and @ring.capacity() == (old @ring).capacity()
  claim if result is :no_room { is_thinned(@ring.events[from..] + [event.unpack()]) }
  claim @reach_start >= old @reach_start
  claim @ring.events[..old @reach_start] == (old @ring.events)[..old @reach_start]
  claim if (old self).fits(event, keep_free) { result is not :no_room }
  claim if result is :merged { event.is_motion() }
  claim if result is :queued {
    @ring.used == old @ring.used + event.size() and (old self).fits(event, keep_free)
  } else {
    @ring.used == old @ring.used
  }

  claim if result is :no_room {
    @ring.events == old @ring.events
  } else {
    stands_for(
      @ring.events[old @reach_start..],
      (old @ring.events)[old @reach_start..] + [event.unpack()],
    )
  }

  claim if result is :queued { @ring.events == old @ring.events + [event.unpack()] }

  spec before = @ring.events
  spec start = @reach_start
  var stays_apart = false
  found = if event.is_motion() { @find_same_source(event) } else { none }
  spec closed = before[from..@reach_start]
  spec open = before[@reach_start..]
  proof tidy_after_closing(before[from..start], before[start..@reach_start], open)
  if found is some(place) {
    if packing.merge(@ring.get(place), event) is some(merged) {
      // It has the newer event's time, so it takes that one's place in the order too.
      @replace_at_end(place, merged)
      proof {
        merge_in_run(before, start, place.index, event.unpack(), merged.unpack())
        tidy_after_merge(closed, open, place.index - @reach_start, merged.unpack())
      }

      return :merged
    }

    stays_apart = true
  }

  proof tidy_after_push(closed, open, event.unpack())
  if not @fits(event, keep_free) { return :no_room }
  @push(event, stays_apart)
  proof stands_for_itself(@ring.events[start..])
  :queued
}

inline fn Backlog.push(edit self, event: Packed, starts_run: Bool) {
  proved require @is_merging and event.is_valid() and event.size() <= @ring.capacity() - @ring.used
  claim @is_merging and @ring.capacity() == (old @ring).capacity()
  claim @ring.events == old @ring.events + [event.unpack()]
  claim @ring.used == old @ring.used + event.size()
  claim @reach_start == if event.is_motion() { old @reach_start } else { @ring.events.size }

  @ring.push(event)
  if not event.is_motion() {
    @run = 0
    @reach = 0
    @run_start = proof_only(@ring.events.size)
    @reach_start = @run_start
  } else if starts_run {
    @reach += @run
    @run = event.size()
    @run_start = proof_only(@ring.events.size - 1)
  } else {
    @run += event.size()
  }
}

inline fn Backlog.replace_at_end(edit self, place: Place, event: Packed) {
  proved require @is_merging and @ring.has_place(place) and place.index >= @reach_start
  proved require event.is_valid() and mover(event.unpack()) == mover(@ring.events[place.index])
  claim @is_merging and @ring.capacity() == (old @ring).capacity()
  claim @ring.events == (old @ring.events).without(place.index) + [event.unpack()]
  claim @ring.used == old @ring.used and @reach_start == old @reach_start

  spec events = @ring.events
  prove (place.offset < @ring.used - @run) == (place.index < @run_start)
  if place.offset < @ring.used - @run {
    @reach -= event.size()
    @run += event.size()
    @run_start = proof_only(@run_start - 1)
  }

  @ring.replace_at_end(place, event)
  prove @ring.events[..min(place.index, @run_start)] == events[..min(place.index, @run_start)]
  prove if place.index < old @run_start {
    @ring.events[@run_start..] == events[@run_start + 1..] + [event.unpack()]
  }
}

// Finds the event that this one may be merged with.
inline fn Backlog.find_same_source(edit self, event: Packed) -> Place? {
  proved require event.is_valid() and event.is_motion()
  claim identical(@ring, old @ring) and @is_merging == old @is_merging
  claim @reach_start >= old @reach_start
  claim every i in old @reach_start..@reach_start { mover(@ring.events[i]) is some(:wheel) }
  claim if result is some(place) {
    @ring.has_place(place)
      and place.index >= @reach_start
      and mover(@ring.events[place.index]) == mover(event.unpack())
  } else {
    not has_twin(@ring.events[@reach_start..], event.unpack())
  }

  if @find_from(@ring.used - @run, @run_start, event) is some(place) { return place }
  if @reach == 0 or event.is_scroll() { return none }
  @trim_reach()
  @find_from(@ring.used - @run - @reach, @reach_start, event)
}

// Leaves out the scrolls before the oldest movement, so that later searches don't pass them again.
fn Backlog.trim_reach(edit self) {
  claim identical(@ring, old @ring) and @is_merging == old @is_merging
  claim @reach_start >= old @reach_start
  claim every i in old @reach_start..@reach_start { mover(@ring.events[i]) is some(:wheel) }

  while @reach > 0 {
    decreases @reach

    first = @ring.get(Place { offset: @ring.used - @run - @reach, index: @reach_start })
    if not first.is_scroll() { return }
    @reach -= first.size()
    @reach_start = proof_only(@reach_start + 1)
  }
}

inline fn Backlog.find_from(self, from: Int, first: ProofOnly<Int>, event: Packed) -> Place? {
  proved require event.is_valid() and event.is_motion()
  proved require 0 <= first <= @ring.events.size and from == words_in(@ring.events[..first])
  claim if result is some(place) {
    @ring.has_place(place)
      and place.index >= first
      and mover(@ring.events[place.index]) == mover(event.unpack())
  } else {
    every i in first..@ring.events.size { mover(@ring.events[i]) != mover(event.unpack()) }
  }

  var offset = from
  spec var index = first
  while offset < @ring.used {
    // The offset is always at the start of an event, or at the end.
    invariant first <= index <= @ring.events.size and offset == words_in(@ring.events[..index])
    invariant every i in first..index { mover(@ring.events[i]) != mover(event.unpack()) }
    decreases @ring.used - offset

    place = Place { offset, index: proof_only(index) }
    older = @ring.get(place)
    if older.has_same_source(event) { return place }
    offset += older.size()
    spec index += 1
  }

  none
}

inline fn Backlog.fits(self, event: Packed, keep_free: Int) -> Bool {
  proved require 0 <= keep_free <= 2 * @ring.capacity()

  @ring.used + event.size() + keep_free <= @ring.capacity()
}

// Whether, if it's merging, it has merged all the movements that it can.
pub spec fn Backlog.is_merged(self) -> Bool { not @is_merging or @is_tidy_from(0) }

spec fn Backlog.is_tidy_from(self, from: Int) -> Bool {
  0 <= from <= @reach_start <= @ring.events.size
    and is_tidy(@ring.events[from..@reach_start], @ring.events[@reach_start..])
}
