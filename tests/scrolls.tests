// Which scrolls are added together, and which stay apart. Two positions may be in different panes.

import input_queue { Action, Refusals }
import ./windows { Window, at, scroll }

test "each pane gets its own scroll" {
  var window = Window.new(4096)
  window.admit(List.filled(100, scroll(at(100, 100), 3)))
  window.admit(List.filled_by(300, n => Action.move(at(501 + n, 100))))
  window.admit(List.filled(10, scroll(at(800, 100), -3)))
  window.send([:button_down(1, at(100, 100)), :button_up(1, at(100, 100))])
  expect window.drain() == [
    (100, scroll(at(100, 100), 300)),
    (400, :move(at(800, 100))),
    (410, scroll(at(800, 100), -30)),
    (411, :button_down(1, at(100, 100))),
    (412, :button_up(1, at(100, 100))),
  ]
  expect window.batch.refused == Refusals { merged: 407 }
}

test "a scroll is never added to an older one than the newest" {
  (a, b) = (at(1, 1), at(9, 9))
  var window = Window.new(96)
  window.send([scroll(a, 1), scroll(a, 2), scroll(b, 10), scroll(b, 20), scroll(a, 4)])
  window.send([scroll(a, 8)], :merged)
  expect window.drain() == [(2, scroll(a, 3)), (4, scroll(b, 30)), (6, scroll(a, 12))]
}

test "movements don't keep two scrolls apart" {
  a = at(5, 5)
  var window = Window.new(64)
  window.admit([scroll(a, 1), :move(at(6, 6)), :move(a), scroll(a, 2), :key_down(7), :key_up(7)])
  expect window.drain() == [(3, :move(a)), (4, scroll(a, 3)), (5, :key_down(7)), (6, :key_up(7))]
  expect window.batch.refused == Refusals { merged: 2 }
}

test "a scroll at another position needs its own room" {
  (a, b, c) = (at(5, 5), at(5, 6), at(6, 6))
  var window = Window.new(48)
  window.send([scroll(a, 1), scroll(b, 2)])
  window.send([scroll(c, 4)], :no_room)
  window.send([scroll(b, 8)], :merged)
  expect window.drain() == [(1, scroll(a, 1)), (4, scroll(b, 10))]
  expect window.batch.refused == Refusals { scrolls: 1, scroll_y: 4, merged: 1 }
}

test "movements merge past scrolls at different positions" {
  (a, b, c) = (at(1, 1), at(2, 2), at(3, 3))
  var window = Window.new(80)
  window.admit([:move(a), scroll(a, 1), :move(b), scroll(b, 1), :move(c), :key_down(7), :key_up(7)])
  expect window.drain()
    == [(2, scroll(a, 1)), (4, scroll(b, 1)), (5, :move(c)), (6, :key_down(7)), (7, :key_up(7))]
  expect window.batch.refused == Refusals { merged: 2 }
}

test "a refused scroll doesn't keep two others apart, or take a release's room" {
  (a, b) = (at(1, 1), at(2, 2))
  var window = Window.new(64)
  window.send([:button_down(1, a), scroll(a, 1)])
  window.send([scroll(b, 2)], :no_room)
  window.send([scroll(a, 4)], :merged)
  window.send([:button_up(1, b)])
  expect window.drain() == [(1, :button_down(1, a)), (4, scroll(a, 5)), (5, :button_up(1, b))]
  expect window.batch.refused == Refusals { scrolls: 1, scroll_y: 2, merged: 1 }
}

test "scrolls whose positions differ in any one bit stay apart" {
  bit = i32.wrap(1 << each(0..32))
  (a, b) = (at(0, 0), each(at(bit, 0), at(0, bit)))
  var window = Window.new(48)
  window.admit([scroll(a, 1), scroll(a, 2), scroll(b, 4), scroll(b, 8)])
  expect window.drain() == [(2, scroll(a, 3)), (4, scroll(b, 12))]
}

test "scrolls whose sum would overflow stay apart" {
  a = at(0, 0)
  (big, small) = each((i32.max_value(), i32(1)), (i32.min_value(), i32(-1)))
  var window = Window.new(48)
  window.admit([scroll(a, big - small), scroll(a, small), scroll(a, small), scroll(a, small)])
  expect window.drain_actions() == [scroll(a, big), scroll(a, 2 * small)]
}

test "scrolls that overflowed stay apart, even if a scroll back makes their sum fit" {
  a = at(1, 1)
  var window = Window.new(48)
  window.send([scroll(a, i32.max_value()), scroll(a, 1)])
  window.send([scroll(a, -6)], :merged)
  expect window.drain() == [(1, scroll(a, i32.max_value())), (3, scroll(a, -5))]
  expect window.batch.refused == Refusals { merged: 1 }
}

test "scrolls that cancel out arrive as a scroll of zero" {
  a = at(1, 1)
  var window = Window.new(48)
  window.send([scroll(a, 5), scroll(a, 5)])
  window.send([scroll(a, -10)], :merged)
  expect window.drain() == [(3, scroll(a, 0))]
  expect window.batch.refused == Refusals { merged: 2 }
}

test "a zoom isn't added to a plain scroll" {
  var window = Window.new(48)
  for n in 0..10 { window.push(scroll(at(0, 0), 1), modifiers: u8(n / 6)) }
  expect window.drain() == [(6, scroll(at(0, 0), 6)), (10, scroll(at(0, 0), 4))]
  expect window.modifiers() == [0, 1]
}

test "scrolls whose modifiers differ in any one bit stay apart" {
  plain: u8 = each(0, 0xff)
  other = plain ^ u8(1 << each(0..8))
  var window = Window.new(48)
  for modifiers in [plain, plain, other, other] { window.push(scroll(at(0, 0), 1), modifiers) }
  expect window.drain() == [(2, scroll(at(0, 0), 2)), (4, scroll(at(0, 0), 2))]
  expect window.modifiers() == [plain, other]
}

test "a scroll that has been drained isn't added to again" {
  a = at(0, 0)
  var window = Window.new(48)
  window.admit([scroll(a, 1), scroll(a, 2), scroll(a, 3), :move(at(1, -1))])
  expect window.drain_actions(1) == [scroll(a, 6)]
  window.admit([scroll(a, 4), :move(at(2, -2))])
  expect window.drain_actions() == [scroll(a, 4), :move(at(2, -2))]
}

// Two scrolls that can't be added up, since the second is a zoom or their sum would overflow.
fn send_separate_scrolls(edit window: Window) -> List<Action> {
  (y, modifiers) = each((i32(1), u8(1)), (i32.max_value(), u8(0)))
  (first, second) = (scroll(at(0, 0), 1), scroll(at(0, 0), y))
  window.send([first])
  window.send([second], :queued, modifiers)
  [first, second]
}

test "movements on both sides of scrolls that stay apart don't cost a keystroke" {
  var window = Window.new(80)
  window.send([:move(at(1, -1))])
  scrolls = send_separate_scrolls(edit window)
  window.admit([:move(at(2, -2)), :move(at(3, -3))])
  window.send([:key_down(1)])
  expect window.drain_actions() == scrolls + [:move(at(3, -3)), :key_down(1)]
}

test "the pointer keeps moving in a full ring, after scrolls that stay apart" {
  var window = Window.new(64)
  window.send([:move(at(1, -1))])
  scrolls = send_separate_scrolls(edit window)
  window.send([:move(at(2, -2))], :merged)
  expect window.drain_actions() == scrolls + [:move(at(2, -2))]
}
