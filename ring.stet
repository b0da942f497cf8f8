// A first-in, first-out ring of packed events.

import ./circle { Circle, all_move, has_both }
import ./events { Event }
import ./packing { Packed, max_words }
import ./terms { words_for, words_in }

pub type Ring {
  circle: Circle,
  pub readonly used: Int = 0,
  pub readonly events: ProofOnly<List<Event>> = proof_only([]),  // What it holds, oldest first.
}
  claim 0 <= @used <= @circle.capacity and @used == words_in(@events)
  claim @circle.has_all(0, @events)

// Where an event is: `offset` words, or `index` events, after the oldest one.
pub data Place { offset: Int, index: ProofOnly<Int> }

pub spec fn Ring.has_place(self, place: Place) -> Bool {
  0 <= place.index < @events.size and place.offset == words_in(@events[..place.index])
}

// The capacity is in words, as are all the sizes here.
pub fn Ring.new(capacity: Size) -> Ring {
  require capacity >= max_words
  claim result.capacity() == capacity and result.events.is_empty()

  Ring { circle: Circle.new(capacity) }
}

pub fn Ring.capacity(self) -> Size { @circle.capacity }

pub inline fn Ring.push(edit self, event: Packed) {
  proved require event.is_valid() and event.size() <= @capacity() - @used
  claim @events == old @events + [event.unpack()]
  claim @used == old @used + event.size() and @capacity() == (old self).capacity()

  write_after(edit @circle, @events, @used, event)
  @used += event.size()
  @events = proof_only(@events + [event.unpack()])
}

pub inline fn Ring.pop(edit self) -> Packed {
  proved require @used > 0
  claim old @events.size > 0 and result.holds(old @events[0]) and @events == (old @events)[1..]
  claim @used == old @used - result.size() and @capacity() == (old self).capacity()

  event = @circle.read(0)
  spec before = @circle
  @circle.advance(event.size())
  @used -= event.size()
  @events = proof_only(@events[1..])
  proof all_move(
    @circle,
    before,
    event.size(),
    before.capacity,
    event.size(),
    event.size(),
    @events,
  )
  event
}

pub inline fn Ring.get(self, place: Place) -> Packed {
  proved require @has_place(place)
  claim result.holds(@events[place.index])

  proof has_both(@circle, 0, @events[..place.index], @events[place.index..])
  @circle.read(place.offset)
}

// Removes an event, and closes the gap.
pub fn Ring.remove(edit self, place: Place) {
  proved require @has_place(place)
  claim @events == (old @events).without(place.index)
  claim @used < old @used and @capacity() == (old self).capacity()

  size = @get(place).size()
  cut_out(edit @circle, @events, @used, place, size)
  @used -= size
  @events = proof_only(@events.without(place.index))
}

// Removes an event, closes the gap, and puts one of the same size at the end. It's faster than
// `remove` and then `push`, since it doesn't read the old event's size, or change `used`.
pub inline fn Ring.replace_at_end(edit self, place: Place, event: Packed) {
  proved require @has_place(place)
  proved require event.is_valid() and event.size() == words_for(@events[place.index])
  claim @events == (old @events).without(place.index) + [event.unpack()]
  claim @used == old @used and @capacity() == (old self).capacity()

  spec rest = @events.without(place.index)
  cut_out(edit @circle, @events, @used, place, event.size())
  write_after(edit @circle, proof_only(rest), @used - event.size(), event)
  @events = proof_only(rest + [event.unpack()])
}

// Writes an event after the circle's `events`, which reach to the offset `end`.
inline fn write_after(
  edit circle: Circle,
  events: ProofOnly<List<Event>>,
  end: Int,
  event: Packed,
) {
  proved require circle.has_all(0, events) and end == words_in(events)
  proved require event.is_valid() and event.size() <= circle.capacity - end
  claim circle.capacity == old circle.capacity and circle.has_all(0, events + [event.unpack()])

  spec before = circle
  circle.write(end, event)
  proof {
    all_move(circle, before, 0, end, 0, 0, events)
    has_both(circle, 0, events, [event.unpack()])
  }
}

// Takes one event, of this size, out of the circle's `events`, which reach to the offset `end`.
inline fn cut_out(
  edit circle: Circle,
  events: ProofOnly<List<Event>>,
  end: Int,
  place: Place,
  size: Int,
) {
  proved require circle.has_all(0, events) and end == words_in(events) and end <= circle.capacity
  proved require 0 <= place.index < events.size and place.offset == words_in(events[..place.index])
  proved require size == words_for(events[place.index])
  claim circle.capacity == old circle.capacity and circle.has_all(0, events.without(place.index))

  spec earlier = events[..place.index]
  spec later = events[place.index + 1..]
  spec before = circle
  proof has_both(circle, 0, earlier, events[place.index..])
  close_gap(edit circle, place.offset, size, end, proof_only(later))
  proof all_move(circle, before, 0, place.offset, 0, 0, earlier)
}

// Moves down the `later` events, which lie between a gap and the offset `end`.
inline fn close_gap(
  edit circle: Circle,
  offset: Int,
  size: Int,
  end: Int,
  later: ProofOnly<List<Event>>,
) {
  proved require 0 <= offset and 0 < size and end <= circle.capacity
  proved require circle.has_all(offset + size, later) and end == offset + size + words_in(later)
  claim circle.capacity == old circle.capacity
  claim circle.keeps(old circle, 0, offset) and circle.has_all(offset, later)

  spec first = circle
  if circle.try_moving(offset + size, offset, end - offset - size) {
    proof all_move(circle, first, offset + size, end, size, offset + size, later)
    return
  }

  var gap = offset
  spec var moved = 0
  while gap + size < end {
    invariant 0 <= moved <= later.size and gap == offset + words_in(later[..moved])
    invariant circle.has_all(offset, later[..moved]) and circle.has_all(gap + size, later[moved..])
    decreases end - gap

    next = circle.read(gap + size)
    prove moved < later.size and next.holds(later[moved])
    prove end == gap + size + next.size() + words_in(later[moved + 1..])
    spec before = circle
    circle.write(gap, next)
    proof {
      all_move(circle, before, 0, gap, 0, offset, later[..moved])
      all_move(
        circle,
        before,
        gap + next.size(),
        circle.capacity,
        0,
        gap + size + next.size(),
        later[moved + 1..],
      )
      has_both(circle, offset, later[..moved], [later[moved]])
    }

    gap += next.size()
    spec moved += 1
  }
}
