// Long stalls in large rings. test/linear_time.sh and test/limits.sh count the work that they take.

import input_queue { Action, Batch, Event, Point, Queue }
import random
import ./sessions { up_to_cancel }
import ./windows { Window, at, scroll }

// The finger with this number moves, or the pointer if it's 0.
fn movement(mover: Int, to: Point) -> Action {
  if mover == 0 { :move(to) } else { :touch_move(u16(mover), to) }
}

// The finger or the pointer moves once and rests, while the other moves among scrolls that stay
// apart. Returns whether just the right events arrived.
fn rest(resting: Int, is_zooming: Bool, scrolls: Int) -> Bool {
  var sent: List<Event> = [
    Event { time: 1, action: :touch_down(1, at(1, 1)) },
    Event { time: 2, action: movement(resting, at(2, 2)) },
  ]
  var expected = copy sent
  for i in 1..=scrolls {
    (x, modifiers) = if is_zooming { (5, u8(i % 2)) } else { (5 + i % 2, u8(0)) }
    apart = Event { time: u32(2 * i + 1), action: scroll(at(x, 5), 1), modifiers }
    sent.extend([apart, Event { time: u32(2 * i + 2), action: movement(1 - resting, at(i, 5)) }])
    expected.push(apart)
  }

  expected.push(sent[sent.size - 1])
  var queue = Queue.new((1 << 17) * scrolls / 40_000 * 8), batch = Batch.new(sent.size)
  for event in sent { queue.push(event) }
  queue.drain(edit batch)
  batch.events() == expected and batch.refused.total() == 0
}

test "40,000 scrolls that stay apart fit in 1 MB, beside a finger or a pointer that rests" {
  expect rest(each(0, 1), each(true, false), 40_000)
}

// This would run out of time if each search passed all the scrolls again.
test "a long stall of scrolls that stay apart takes time in proportion to its length" {
  is_moving = each(false, true)
  var window = Window.new(8 << 20)
  window.send([:move(at(0, 0))])
  for n in 0..300_000 {
    window.push(scroll(at(0, 0), 1), modifiers: u8(n % 2))
    if is_moving { window.push(:move(at(1, -1))) }
  }

  // Fill the ring, to start the merging if the scrolls haven't.
  for _ in 0..100_000 { window.push(:move(at(2, -2))) }
  expect window.drain(400_000).size == 300_001 and window.batch.refused.total() == 0
}

// How the user scrolls. The last three make each scroll stay apart from the one before.
type Scrolling = never_scrolls | in_place | while_moving | while_zooming | too_far

fn Scrolling.event(self, n: Int) -> Event? {
  match self {
    :never_scrolls => none
    :in_place => Event { time: 0, action: scroll(at(0, 0), 1) }
    :while_moving => Event { time: 0, action: scroll(at(n, 0), 1) }
    :while_zooming => Event { time: 0, action: scroll(at(0, 0), 1), modifiers: u8(n % 2) }
    :too_far => Event { time: 0, action: scroll(at(0, 0), i32.max_value()) }
  }
}

// Makes up a stall of four spells, whose shape depends only on the seed. In each spell, the pointer
// and each of two fingers keep still, move once and rest, move now and then, or move all the time.
// The ring may fill and refuse them, and the application may take the odd event. Returns whether
// every event that was refused was counted.
fn any_stall(seed: Int, spell: Int) -> Bool {
  var rng = random.new(u32(seed)), events = List<Event>()
  var queue = Queue.new([8, 32, 64][rng.below(3)] * spell), batch = Batch.new(1)
  var refused = 0, counted = 0
  for finger in [u16(1), 2] {
    queue.push(Event { time: 0, action: :touch_down(finger, at(0, 0)) })
  }

  for _ in 0..4 {
    how = Scrolling.all[rng.below(Scrolling.all.size)]
    periods = List.filled_by(3, _ => [0, spell, spell.isqrt(), 1][rng.below(4)])
    is_draining = rng.below(4) == 0
    if rng.below(4) == 0 { events.push(Event { time: 0, action: :key_down(1) }) }
    for n in 0..spell {
      for mover, period in periods {
        if period > 0 and n % period == 0 {
          events.push(Event { time: 0, action: movement(mover, at(n, n)) })
        }
      }

      if how.event(n) is some(event) { events.push(event) }
      for event in events {
        if queue.push(event).is_refused() { refused += 1 }
      }

      events.clear()
      if is_draining and n % 2 == 0 {
        queue.drain(edit batch)
        counted += batch.refused.total()
      }
    }
  }

  queue.drain(edit batch)
  counted + batch.refused.total() == refused
}

test "each refusal in a long stall is counted" (seed: u16) { expect any_stall(seed, 250) }

fn stroke(n: Int, is_press: Bool) -> Action {
  (id, to) = (u16.wrap(n / 3), at(n, 0))
  match n % 3 {
    0 => if is_press { :key_down(id) } else { :key_up(id) }
    1 => if is_press { :button_down(u8.wrap(id), to) } else { :button_up(u8.wrap(id), to) }
    else => if is_press { :touch_down(id, to) } else { :touch_up(id, to) }
  }
}

// While a level loads, the player presses one new thing after another, and lets each go `overlap`
// presses later. The first few presses were delivered, and the last few are still down. Returns
// whether discarding left just those halves. Without `discards`, it only fills the queue.
fn loading(overlap: Int, clicks: Int, discards: Bool) -> Bool {
  var queue = Queue.new(64 * (clicks + 2 * overlap)), batch = Batch.new(2 * overlap)
  for n in 0..overlap { queue.push(Event { time: 0, action: stroke(n, true) }) }
  queue.drain(edit batch)
  for n in 0..clicks {
    queue.push(Event { time: 0, action: stroke(n + overlap, true) })
    queue.push(Event { time: 0, action: :move(at(n, n)) })
    queue.push(Event { time: 0, action: stroke(n, false) })
  }

  if not discards { return true }
  count = queue.discard_stale()
  queue.drain(edit batch)
  halves = List.filled_by(overlap, n => up_to_cancel(stroke(n, false)))
    + List.filled_by(overlap, n => stroke(clicks + n, true))
  count == 3 * clicks - 2 * overlap and batch.events().map(event => event.action) == halves
}

test "discarding 20,000 clicks that overlap leaves only the halves at each end" {
  expect loading(each(1, 10), 20_000, discards: true)
}
