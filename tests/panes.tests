// Scrolls at different positions, which may be over different panes.

import input_queue { Action, Refusals }
import ./windows { Window, at, scroll }

test "each pane gets its own scroll" {
  var window = Window.new(4096)
  window.admit(List.filled(100, scroll(at(100, 100), 3)))
  window.admit(List.filled_by(300, n => Action.move(at(501 + n, 100))))
  window.admit(List.filled(10, scroll(at(800, 100), -3)))
  window.send([:button_down(1, at(100, 100)), :button_up(1, at(100, 100))])
  expect window.drain() == [
    (100, scroll(at(100, 100), 300)),
    (400, :move(at(800, 100))),
    (410, scroll(at(800, 100), -30)),
    (411, :button_down(1, at(100, 100))),
    (412, :button_up(1, at(100, 100))),
  ]
  expect window.batch.refused == Refusals { merged: 407 }
}

test "a scroll is never added to an older one than the newest" {
  (a, b) = (at(1, 1), at(9, 9))
  var window = Window.new(96)
  window.send([scroll(a, 1), scroll(a, 2), scroll(b, 10), scroll(b, 20), scroll(a, 4)])
  window.send([scroll(a, 8)], :merged)
  expect window.drain() == [(2, scroll(a, 3)), (4, scroll(b, 30)), (6, scroll(a, 12))]
}

test "movements don't keep two scrolls apart" {
  a = at(5, 5)
  var window = Window.new(64)
  window.admit([scroll(a, 1), :move(at(6, 6)), :move(a), scroll(a, 2), :key_down(7), :key_up(7)])
  expect window.drain() == [(3, :move(a)), (4, scroll(a, 3)), (5, :key_down(7)), (6, :key_up(7))]
  expect window.batch.refused == Refusals { merged: 2 }
}

test "a scroll at another position needs its own room" {
  (a, b, c) = (at(5, 5), at(5, 6), at(6, 6))
  var window = Window.new(48)
  window.send([scroll(a, 1), scroll(b, 2)])
  window.send([scroll(c, 4)], :no_room)
  window.send([scroll(b, 8)], :merged)
  expect window.drain() == [(1, scroll(a, 1)), (4, scroll(b, 10))]
  expect window.batch.refused == Refusals { scrolls: 1, scroll_y: 4, merged: 1 }
}

test "movements merge past scrolls at different positions" {
  (a, b, c) = (at(1, 1), at(2, 2), at(3, 3))
  var window = Window.new(80)
  window.admit([:move(a), scroll(a, 1), :move(b), scroll(b, 1), :move(c), :key_down(7), :key_up(7)])
  expect window.drain()
    == [(2, scroll(a, 1)), (4, scroll(b, 1)), (5, :move(c)), (6, :key_down(7)), (7, :key_up(7))]
  expect window.batch.refused == Refusals { merged: 2 }
}

test "a refused scroll doesn't keep two others apart, or take a release's room" {
  (a, b) = (at(1, 1), at(2, 2))
  var window = Window.new(64)
  window.send([:button_down(1, a), scroll(a, 1)])
  window.send([scroll(b, 2)], :no_room)
  window.send([scroll(a, 4)], :merged)
  window.send([:button_up(1, b)])
  expect window.drain() == [(1, :button_down(1, a)), (4, scroll(a, 5)), (5, :button_up(1, b))]
  expect window.batch.refused == Refusals { scrolls: 1, scroll_y: 2, merged: 1 }
}

test "scrolls whose positions differ in any one bit stay apart" {
  bit = i32.wrap(1 << each(0..32))
  (a, b) = (at(0, 0), each(at(bit, 0), at(0, bit)))
  var window = Window.new(48)
  window.admit([scroll(a, 1), scroll(a, 2), scroll(b, 4), scroll(b, 8)])
  expect window.drain() == [(2, scroll(a, 3)), (4, scroll(b, 12))]
}
