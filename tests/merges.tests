// The summary says how many events were lost to merging.

import input_queue { Action, Refusals }
import ./windows { Window, at, scroll }

fn moves(count: Size) -> List<Action> { List.filled_by(count, n => Action.move(at(n + 1, n + 1))) }

test "a drag that merging makes into a tap is reported, and only once" {
  var window = Window.new(4096)
  drag = List.filled_by(300, n => Action.touch_move(1, at(150 - (149 - n).abs(), 0)))
  window.send([:touch_down(1, at(0, 0))])
  window.send(drag[..254])
  window.send(drag[254..], :merged)
  window.send([:touch_up(1, at(0, 0))])
  expect window.drain() == [
    (1, :touch_down(1, at(0, 0))),
    (301, :touch_move(1, at(0, 0))),
    (302, :touch_up(1, at(0, 0))),
  ]
  expect window.batch.refused == Refusals { merged: 299 } and window.batch.refused.total() == 0
  expect window.drain().is_empty() and window.batch.refused == Refusals {}
}

test "merges count though the push that caused them was queued" {
  var window = Window.new(64)
  window.send(moves(4) + [:key_down(1)])
  expect window.drain() == [(4, :move(at(4, 4))), (5, :key_down(1))]
  expect window.batch.refused == Refusals { merged: 3 }
}

test "merges count though the push that caused them was refused" {
  var window = Window.new(32)
  window.send(moves(2))
  window.send([:button_down(1, at(2, 2))], :no_room)
  expect window.drain() == [(2, :move(at(2, 2)))]
  expect window.batch.refused == Refusals { presses: 1, merged: 1 }
}

test "a discard leaves the count of merges as it is" {
  var window = Window.new(48)
  window.send([scroll(at(1, 1), 10), scroll(at(1, 1), 10)])
  window.send([scroll(at(1, 1), 10)], :merged)
  expect window.queue.discard_stale() == 1
  expect window.drain().is_empty()
  expect window.batch.refused == Refusals { merged: 2, discarded: 1 }
}

test "the count can come in an earlier batch than the events that it's about" {
  var window = Window.new(48)
  window.send([Action.key_down(1)] + moves(2))
  window.send([:move(at(3, 3))], :merged)
  expect window.drain(1) == [(1, :key_down(1))] and window.batch.refused == Refusals { merged: 2 }
  expect window.drain() == [(4, :move(at(3, 3)))] and window.batch.refused == Refusals {}
}
