// The events that are waiting, and the policy for merging them.
//
// Nothing is merged until an event doesn't fit. Then all the motion in the ring is merged in one
// pass, and so is all that arrives until the ring has been emptied. So there's only one such pass
// in a stall, however long the stall is.

import ./events { Event }
import ./packing { Packed }
import ./ring { Ring }

pub type Backlog {
  pub readonly ring: Ring,
  is_merging: Bool = false,

  // While merging, the size of the motion at the ring's end that a new event may be merged with.
  // This run has at most one event from each source.
  run: Int = 0,
}

pub type Added = queued | merged | no_room

// The capacity is in words, as are all the sizes here.
pub fn Backlog.new(capacity: Size) -> Backlog { Backlog { ring: Ring.new(capacity) } }

pub fn Backlog.is_empty(self) -> Bool { @ring.used == 0 }

// Adds an event, unless it needs room and would leave fewer than `keep_free` words.
pub inline fn Backlog.add(edit self, event: Packed, keep_free: Int) -> Added {
  claim @ring.capacity == old @ring.capacity
  claim if (old self).fits(event, keep_free) { result is not :no_room }
  claim if result is :merged { event.is_motion() }
  claim if result is :queued {
    @ring.used <= old @ring.used + event.size() and @ring.used + keep_free <= @ring.capacity
  } else {
    @ring.used <= old @ring.used
  }

  if not @is_merging {
    if @fits(event, keep_free) {
      @ring.push(event)
      return :queued
    }

    @start_merging()
  }

  @add_or_merge(event, keep_free)
}

// Moves as many of the oldest events as fit into `out`, and returns how many that was.
pub fn Backlog.drain(edit self, edit out: [Event]) -> Size {
  var size = 0
  while size < out.size and not @is_empty() {
    out[size] = @ring.pop().unpack()
    size += 1
  }

  @run = min(@run, @ring.used)

  // This is needed even if nothing was moved, since reservations alone can leave an event no room.
  if @is_empty() { @is_merging = false }
  size
}

// Takes each event from the front and adds it at the back, where it fits in the room that it left.
fn Backlog.start_merging(edit self) {
  claim @ring.used <= old @ring.used and @ring.capacity == old @ring.capacity

  @is_merging = true
  @run = 0
  var unvisited = @ring.used
  while unvisited > 0 {
    event = @ring.pop()
    unvisited -= event.size()
    if @add_or_merge(event, keep_free: 0) is :no_room { panic("an event outgrew its own room") }
  }
}

inline fn Backlog.add_or_merge(edit self, event: Packed, keep_free: Int) -> Added {
  var run_after = 0
  if event.is_motion() {
    run_after = @run + event.size()
    if @find_in_run(event) is some(offset) {
      if packing.merge(@ring.get(offset), event) is some(merged) {
        // It has the newer event's time, so it takes that one's place in the order too.
        @ring.replace_at_end(offset, merged)
        return :merged
      }

      run_after = event.size()  // A scroll that can't be added to the last one starts a new run.
    }
  }

  if not @fits(event, keep_free) { return :no_room }
  @ring.push(event)
  @run = run_after
  :queued
}

// Returns the offset of the run's event from the same source as this one.
inline fn Backlog.find_in_run(self, event: Packed) -> Int? {
  var offset = @ring.used - @run
  while offset < @ring.used {
    older = @ring.get(offset)
    if older.has_same_source(event) { return offset }
    offset += older.size()
  }

  none
}

inline fn Backlog.fits(self, event: Packed, keep_free: Int) -> Bool {
  @ring.used + event.size() + keep_free <= @ring.capacity
}
