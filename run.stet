// An index of the run, which is the motion at the ring's end since the last click.
//
// A run can hold any number of scrolls that stay apart, so searching it would make a stall take
// quadratic time. This lists just the events that can still be merged: the newest scroll, and the
// movement of the pointer and of each finger.

import ./events { Event }
import ./packing { Packed }
import ./terms { is_all_motion, is_movement, mover, words_for, words_in }

pub type Run {
  // For each entry, oldest first, the words from the start of its event to the end of the ring.
  // Counted from that end, they stay the same when older events are taken from the front.
  pub readonly distances: List<Int>,
  pub readonly size: Size = 0,
  pub readonly events: ProofOnly<List<Event>> = proof_only([]),  // All of the run.
  pub readonly indexes: ProofOnly<List<Int>> = proof_only([]),   // Each entry's place in `events`.
} where size <= distances.size
  claim @size == @indexes.size and @size <= @events.size <= @distances.size
  claim is_all_motion(@events)
  claim every entry in 0..@size {
    0 <= @indexes[entry] <= @events.size - (@size - entry)
      and @distances[entry] == words_in(@events[@indexes[entry]..])
  }
  claim every later in 0..@size {
    every earlier in 0..later { @indexes[earlier] + (later - earlier) <= @indexes[later] }
  }
  // No movement is left out.
  claim every i in 0..@events.size {
    if is_movement(@events[i]) { @indexes.has(i) }
  }

// A movement or a scroll takes at least two words, so this can't fill before the ring does.
pub fn Run.new(ring_capacity: Size) -> Run {
  claim result.distances.size == ring_capacity / 2 and result.events.is_empty()

  Run { distances: List.filled(ring_capacity / 2, 0) }
}

pub inline fn Run.clear(edit self) {
  claim @events.is_empty() and @distances.size == old @distances.size

  @size = 0
  @events = proof_only([])
  @indexes = proof_only([])
}

pub inline fn Run.push(edit self, event: Packed) {
  proved require event.is_valid() and event.is_motion()
  proved require words_in(@events) + event.size() <= 2 * @distances.size + 1
  claim @events == old @events + [event.unpack()] and @distances.size == old @distances.size

  spec before = @distances
  prove 2 * @events.size <= words_in(@events)
  for entry in 0..@size {
    // The entries so far lie further back by the new event's size, and the rest are as they were.
    invariant every i in 0..entry { @distances[i] == before[i] + event.size() }
    invariant every i in entry..@size { @distances[i] == before[i] }

    @distances[entry] += event.size()
  }

  @distances[@size] = event.size()
  @size += 1
  @indexes = proof_only(@indexes + [@events.size])
  @events = proof_only(@events + [event.unpack()])
}

// Takes the entry's event out, and puts one of the same size at the end, as the ring does.
pub inline fn Run.replace_at_end(edit self, entry: Int, event: Packed) {
  proved require 0 <= entry < @size and event.is_valid()
  proved require mover(event.unpack()) == mover(@events[@indexes[entry]])
  claim @events == (old @events).without(old @indexes[entry]) + [event.unpack()]
  claim @distances.size == old @distances.size

  spec before = @distances
  for later in entry + 1..@size {
    // The entries after this one move down a place, one by one, and the rest are as they were.
    invariant every i in 0..entry { @distances[i] == before[i] }
    invariant every i in entry..later - 1 { @distances[i] == before[i + 1] + event.size() }
    invariant every i in later..@size { @distances[i] == before[i] }

    @distances[later - 1] = @distances[later] + event.size()
  }

  @distances[@size - 1] = event.size()
  spec was = @events
  spec indexes = @indexes
  @events = proof_only(@events.without(@indexes[entry]) + [event.unpack()])
  @indexes =
    proof_only(@indexes[..entry] + @indexes[entry + 1..].map(i => i - 1) + [@events.size - 1])
  prove every i in 0..entry { @distances[i] == words_in(@events[@indexes[i]..]) } by {
    words_after_replacing(was, indexes[entry], event.unpack(), indexes[i])
  }

  prove every i in entry..@size - 1 { @distances[i] == words_in(@events[@indexes[i]..]) }
}

// The entry's scroll stays in the ring, but nothing more will be added to it.
pub inline fn Run.close(edit self, entry: Int) {
  proved require 0 <= entry < @size and not is_movement(@events[@indexes[entry]])
  claim @events == old @events and @distances.size == old @distances.size

  @size -= 1
  @distances.copy_items(entry + 1, entry, @size - entry)
  @indexes = proof_only(@indexes.without(entry))
}

// A drain has left the ring with just `words`, and took `drained` of the run's events.
pub inline fn Run.keep_last(edit self, words: Int, drained: ProofOnly<Int>) {
  proved require 0 <= drained <= @events.size and words >= words_in(@events[drained..])
  proved require drained == 0 or words == words_in(@events[drained..])
  claim @events == (old @events)[drained..] and @distances.size == old @distances.size

  var gone = 0
  while gone < @size and @distances[gone] > words { gone += 1 }

  prove gone == @size or @indexes[gone] >= drained
  @size -= gone
  if gone > 0 { @distances.copy_items(gone, 0, @size) }
  @events = proof_only(@events[drained..])
  @indexes = proof_only(@indexes[gone..].map(i => i - drained))
}

proof fn words_after_replacing(events: [Event], at: Int, event: Event, from: Int) {
  require 0 <= at < events.size, 0 <= from < events.size, words_for(event) == words_for(events[at])

  spec after = events.without(at) + [event]
  claim if from < at { words_in(after[from..]) == words_in(events[from..]) }
  claim if from > at {
    words_in(after[from - 1..]) == words_in(events[from..]) + words_for(event)
  }
}
