// A first-in, first-out ring of packed events.

import ./packing { Packed, max_words }

// An event that starts near the end of the ring runs on into a few spare words, and leaves as many
// unused at the start. So an event is always in one piece, and its place never affects what fits.
pub type Ring {
  words: List<u64>,
  pub readonly capacity: Size,
  start: Int = 0,
  pub readonly used: Int = 0,
}

// The capacity is in words, as are all the sizes here.
pub fn Ring.new(capacity: Size) -> Ring {
  require capacity >= max_words

  Ring { words: List.filled(capacity + max_words - 1, u64(0)), capacity }
}

pub inline fn Ring.push(edit self, event: Packed) {
  require event.size() <= @capacity - @used

  @write(@used, event)
  @used += event.size()
}

pub inline fn Ring.pop(edit self) -> Packed {
  require @used > 0

  event = @get(0)
  @start = @index(event.size())
  @used -= event.size()
  event
}

// Returns the event that begins `offset` words after the oldest one.
pub inline fn Ring.get(self, offset: Int) -> Packed {
  at = @index(offset)
  words = @words[at..at + max_words]
  Packed { header: words[0], position: words[1], amount: words[2] }
}

// Removes the event at `offset`, closes the gap, and puts one of the same size at the end.
pub inline fn Ring.replace_at_end(edit self, offset: Int, event: Packed) {
  var gap = offset
  after = @used - offset - event.size()
  at = @index(offset)
  if after > 0 and at + event.size() + after <= @capacity {
    // Nothing here wraps around, so the later events can move in one piece.
    @words.copy_items(at + event.size(), at, after)
    gap += after
  }

  while gap + event.size() < @used {
    next = @get(gap + event.size())
    @write(gap, next)
    gap += next.size()
  }

  @write(gap, event)
}

inline fn Ring.write(edit self, offset: Int, event: Packed) {
  at = @index(offset)
  edit words = @words[at..at + max_words]
  words[0] = event.header
  if event.size() > 1 { words[1] = event.position }
  if event.size() > 2 { words[2] = event.amount }
}

inline fn Ring.index(self, offset: Int) -> Int {
  at = @start + offset
  if at < @capacity { at } else { at - @capacity }
}
