// The words under a ring. Offsets count from a starting place, which moves around the circle.

import ./events { Event }
import ./packing { Packed, max_words }
import ./terms { words_for, words_in }

// An event that starts near the end of the list runs on into a few spare words, and leaves as many
// unused at the start. So an event is always in one piece, and its place never affects what fits.
pub type Circle { words: List<u64>, pub readonly capacity: Size, start: Int = 0 }
  claim 0 <= @start < @capacity and @capacity >= max_words
  claim @words.size == @capacity + max_words - 1

pub fn Circle.new(capacity: Size) -> Circle {
  require capacity >= max_words
  claim result.capacity == capacity

  Circle { words: List.filled(capacity + max_words - 1, u64(0)), capacity }
}

pub inline fn Circle.read(self, offset: Int) -> Packed {
  proved require 0 <= offset <= @capacity

  at = @index(offset)
  words = @words[at..at + max_words]
  Packed { header: words[0], position: words[1], amount: words[2] }
}

pub inline fn Circle.write(edit self, offset: Int, event: Packed) {
  proved require event.is_valid() and 0 <= offset <= @capacity - event.size()
  claim @capacity == old @capacity
  claim @has(offset, event.unpack())
  claim @keeps(old self, 0, offset) and @keeps(old self, offset + event.size(), @capacity)

  at = @index(offset)
  edit words = @words[at..at + max_words]
  words[0] = event.header
  if event.size() > 1 { words[1] = event.position }
  if event.size() > 2 { words[2] = event.amount }
}

// Moves the starting place on, which lowers every offset.
pub inline fn Circle.advance(edit self, by: Int) {
  proved require 0 <= by <= @capacity
  claim @capacity == old @capacity and @has_moved(old self, by, @capacity, by)

  @start = @index(by)
}

// Moves `size` words down from `from` to `to` in one piece, unless they wrap around. Returns
// whether it did.
pub inline fn Circle.try_moving(edit self, from: Int, to: Int, size: Int) -> Bool {
  proved require 0 <= to <= from and 0 <= size <= @capacity - from
  claim @capacity == old @capacity
  claim if result {
    @keeps(old self, 0, to) and @has_moved(old self, from, from + size, from - to)
  } else {
    identical(self, old self)
  }

  at = @index(to)
  if size == 0 or at + (from - to) + size > @capacity { return false }
  @words.copy_items(at + (from - to), at, size)
  true
}

inline fn Circle.index(self, offset: Int) -> Int {
  proved require 0 <= offset <= @capacity

  at = @start + offset
  if at < @capacity { at } else { at - @capacity }
}

// Whether the event is stored at this offset.
pub spec fn Circle.has(self, offset: Int, event: Event) -> Bool {
  0 <= offset <= @capacity - words_for(event) and @read(offset).holds(event)
}

// Whether the events are stored one after another, from this offset on.
pub spec fn Circle.has_all(self, offset: Int, events: [Event]) -> Bool {
  first = events.first() else return true
  @has(offset, first) and @has_all(offset + words_for(first), events[1..])
}

// Whether each event that `before` had between two offsets is now `by` words lower.
pub spec fn Circle.has_moved(self, before: Circle, from: Int, to: Int, by: Int) -> Bool {
  every offset in from..to {
    every event: Event {
      if before.has(offset, event) and offset + words_for(event) <= to { @has(offset - by, event) }
    }
  }
}

pub spec fn Circle.keeps(self, before: Circle, from: Int, to: Int) -> Bool {
  @has_moved(before, from, to, 0)
}

pub proof fn all_move(
  now: Circle,
  before: Circle,
  from: Int,
  to: Int,
  by: Int,
  offset: Int,
  events: [Event],
) {
  require now.has_moved(before, from, to, by), before.has_all(offset, events)
  require from <= offset, offset + words_in(events) <= to
  claim now.has_all(offset - by, events)

  if events.size > 0 {
    all_move(now, before, from, to, by, offset + words_for(events[0]), events[1..])
  }
}

pub proof fn has_both(circle: Circle, offset: Int, a: [Event], b: [Event]) {
  claim circle.has_all(offset, a + b)
    == (circle.has_all(offset, a) and circle.has_all(offset + words_in(a), b))

  if a.size > 0 { has_both(circle, offset + words_for(a[0]), a[1..], b) }
}
