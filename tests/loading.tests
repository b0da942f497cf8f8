// A game throws away the input that came while it was loading.

import input_queue { Action, Refusals }
import ./windows { Window, at, scroll }

test "stale input is thrown away and counted once, and the pointer stays where it was" {
  var window = Window.new(4096)
  window.send([:key_down(1), :key_up(1), :move(at(5, 5))])
  window.send([:button_down(1, at(6, 6)), :button_up(1, at(6, 6)), scroll(at(7, 7), 3)])
  expect window.queue.discard_stale() == 6
  expect window.queue.is_empty() and window.queue.pointer_position() == at(6, 6)
  expect window.drain().is_empty()
  expect window.batch.refused == Refusals { discarded: 6 } and window.batch.refused.total() == 0
  expect window.drain().is_empty()
  expect window.batch.refused == Refusals {}
}

test "the summary adds up each discard since the last drain" {
  var window = Window.new(4096)
  window.send([:touch_down(1, at(1, 1)), :touch_move(1, at(2, 2)), :touch_up(1, at(2, 2))])
  expect window.queue.discard_stale() == 3
  window.send([:key_down(2), :key_up(2)])
  expect window.queue.discard_stale() == 2
  expect window.queue.discard_stale() == 0
  window.send([:key_down(3), :key_up(3)])
  expect window.drain() == [(6, :key_down(3)), (7, :key_up(3))]
  expect window.batch.refused == Refusals { discarded: 5 }
}

test "discarding frees room at once, and earlier refusals are still reported" {
  var window = Window.new(32)
  window.send([:button_down(1, at(1, 1)), :button_up(1, at(1, 1))])
  window.send([:key_down(7)], :no_room)
  expect window.queue.discard_stale() == 2
  window.send([:key_down(8)])
  expect window.drain() == [(4, :key_down(8))]
  expect window.batch.refused == Refusals { presses: 1, discarded: 2 }
  expect window.batch.refused.total() == 1
}

test "merged movements count as one, and emptying the queue ends merging" {
  var window = Window.new(32)
  window.send([:move(at(1, 1)), :move(at(2, 2))])
  window.send([:move(at(3, 3))], :merged)
  expect window.queue.discard_stale() == 1
  window.send([:move(at(4, 4)), :move(at(5, 5))])
  expect window.drain() == [(4, :move(at(4, 4))), (5, :move(at(5, 5)))]
  expect window.batch.refused == Refusals { discarded: 1, merged: 2 }
}

test "a discarded scroll's amount goes with it, but its merges are still counted" {
  var window = Window.new(48)
  window.send([scroll(at(1, 1), 10), scroll(at(1, 1), 10)])
  window.send([scroll(at(1, 1), 10)], :merged)
  expect window.queue.discard_stale() == 1
  later = each<List<Action>>([], [scroll(at(1, 1), 1)])
  window.send(later)
  expect window.drain() == later.map(action => (u32(4), action))
  expect window.batch.refused == Refusals { discarded: 1, merged: 2 }
}

test "a held key's repeats are discarded, and it goes on repeating" {
  var window = Window.new(4096)
  window.send([:key_down(7)])
  _ = window.drain()
  window.send([:key_repeat(7), :key_repeat(7)])
  expect window.queue.discard_stale() == 2
  expect window.queue.is_down(:key(7))
  window.send([:key_repeat(7)])
  expect window.drain() == [(4, :key_repeat(7))]
  expect window.batch.refused == Refusals { discarded: 2 }
}

test "a delivered press still gets its own release, and not a later click's" {
  var window = Window.new(4096)
  window.send([:key_down(1), :button_down(1, at(1, 1)), :touch_down(1, at(2, 2))])
  _ = window.drain()
  window.send([:button_up(1, at(3, 3)), :button_down(1, at(4, 4))])
  window.send([:key_up(1), :touch_cancel(1, at(5, 5)), :button_up(1, at(6, 6))])
  expect window.queue.discard_stale() == 2
  expect window.drain()
    == [(4, :button_cancel(1, at(3, 3))), (6, :key_cancel(1)), (7, :touch_cancel(1, at(5, 5)))]
  expect window.batch.refused == Refusals { discarded: 2 }
}

test "a drag that was aborted during loading is cancelled, and not dropped" {
  var window = Window.new(4096)
  window.send([:button_down(1, at(10, 10))])
  _ = window.drain()
  window.send([:key_down(1), :key_up(1), :move(at(500, 500)), :button_up(1, at(500, 500))])
  expect window.queue.discard_stale() == 3
  expect window.drain() == [(5, :button_cancel(1, at(500, 500)))]
  expect window.batch.refused == Refusals { discarded: 3 }
}

test "a waiting up becomes a cancel even if nothing is thrown away, and a later one doesn't" {
  var window = Window.new(4096)
  window.send([:key_down(1), :touch_down(2, at(1, 1)), :key_down(3)])
  _ = window.drain()
  window.send([:key_up(1), :touch_up(2, at(4, 4))])
  expect window.queue.discard_stale() == 0
  window.send([:key_up(3)])
  expect window.drain() == [(4, :key_cancel(1)), (5, :touch_cancel(2, at(4, 4))), (6, :key_up(3))]
  expect window.batch.refused == Refusals {}
}

test "an up that becomes a cancel keeps its time, position and modifiers" {
  var window = Window.new(4096)
  window.send([:button_down(2, at(1, 1))])
  _ = window.drain()
  window.send([:button_up(2, at(7, 8))], modifiers: 5)
  expect window.queue.discard_stale() == 0
  expect window.queue.discard_stale() == 0
  expect window.drain() == [(2, :button_cancel(2, at(7, 8)))] and window.modifiers() == [5]
  expect window.batch.refused == Refusals {}
}

test "a press that's still down stays, even if it's half of a chord" {
  var window = Window.new(4096)
  window.send([:key_down(29), :key_down(31), :key_up(29)])
  expect window.queue.discard_stale() == 2
  expect window.drain() == [(2, :key_down(31))]
  expect window.batch.refused == Refusals { discarded: 2 }
}

test "what's still down keeps its newest press, and can be released" {
  var window = Window.new(4096)
  window.send([:key_down(1), :touch_down(1, at(1, 1)), :key_up(1), :key_down(1), :key_repeat(1)])
  window.send([:touch_move(1, at(2, 2))])
  expect window.queue.discard_stale() == 4
  expect window.queue.discard_stale() == 0
  expect window.queue.down().list() == [:finger(1), :key(1)]
  expect window.queue.finger_position(1) == at(2, 2)
  window.send([:key_up(1)])
  expect window.drain() == [(2, :touch_down(1, at(1, 1))), (4, :key_down(1)), (7, :key_up(1))]
  expect window.batch.refused == Refusals { discarded: 4 }
}

test "cancelling all first throws away the presses that are still down too" {
  var window = Window.new(4096)
  window.send([:key_down(1), :button_down(1, at(1, 1))])
  expect window.drain(1) == [(1, :key_down(1))]
  window.queue.cancel_all(100)
  expect window.queue.discard_stale() == 2
  expect window.drain() == [(100, :key_cancel(1))]
}

test "merging goes on if discarding leaves something waiting" {
  var window = Window.new(48)
  window.send([:key_down(1), :move(at(1, 1)), :move(at(2, 2))])
  window.send([:move(at(3, 3))], :merged)
  expect window.queue.discard_stale() == 1
  window.send([:move(at(4, 4))])
  window.send([:move(at(5, 5))], :merged)
  expect window.drain() == [(1, :key_down(1)), (6, :move(at(5, 5)))]
}

test "with nothing waiting, discarding doesn't even end merging" {
  var window = Window.new(32)
  window.send([:button_down(1, at(1, 1))])
  _ = window.drain()
  window.send([scroll(at(1, 1), 1)], :no_room)
  expect window.queue.discard_stale() == 0
  window.send([:move(at(2, 2))])
  window.send([:move(at(3, 3))], :merged)
  expect window.drain() == [(4, :move(at(3, 3)))]
  expect window.batch.refused == Refusals { scrolls: 1, scroll_y: 1, merged: 1 }
}
