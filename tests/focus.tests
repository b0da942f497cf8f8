// A window loses focus, or its application asks what's down.

import input_queue { Action, Refusals }
import ./windows { Window, at, scroll }

test "Alt-Tab during a drag leaves nothing down" {
  var window = Window.new(4096)
  window.send([:key_down(56), :button_down(1, at(10, 10)), :move(at(50, 60))])
  expect window.queue.cancel_all(100, modifiers: 2) == 2
  window.send([:key_down(56), :button_down(1, at(300, 300))])
  expect window.drain() == [
    (1, :key_down(56)),
    (2, :button_down(1, at(10, 10))),
    (3, :move(at(50, 60))),
    (100, :button_cancel(1, at(50, 60))),
    (100, :key_cancel(56)),
    (4, :key_down(56)),
    (5, :button_down(1, at(300, 300))),
  ]
  expect window.modifiers() == [0, 0, 0, 2, 2, 0, 0]
  expect window.batch.refused == Refusals {}
}

test "the newest press is cancelled first, whatever was repeated or drained" {
  var window = Window.new(4096)
  window.send([:key_down(1), :button_down(1, at(2, 2)), :touch_down(1, at(3, 3)), :key_down(2)])
  window.send([:key_up(1), :key_down(1), :key_down(2)])
  expect window.queue.down().list() == [:button(1), :finger(1), :key(2), :key(1)]
  _ = window.drain()
  expect window.queue.down().list() == [:button(1), :finger(1), :key(2), :key(1)]
  expect window.queue.cancel_all(100) == 4
  expect window.queue.down().count() == 0
  expect window.drain() == [
    (100, :key_cancel(1)),
    (100, :key_cancel(2)),
    (100, :touch_cancel(1, at(3, 3))),
    (100, :button_cancel(1, at(2, 2))),
  ]
}

test "a full ring takes the cancels, at the positions that it refused" {
  var window = Window.new(80)
  window.send([:key_down(7), :button_down(1, at(1, 1)), :touch_down(300, at(2, 2))])
  window.send([:move(at(8, 8)), :touch_move(300, at(9, 9)), :key_down(8)], :no_room)
  expect window.queue.pointer_position() == at(8, 8)
  expect window.queue.finger_position(300) == at(9, 9)
  expect not window.queue.is_down(:key(8))
  expect window.queue.cancel_all(100) == 3
  expect window.drain() == [
    (1, :key_down(7)),
    (2, :button_down(1, at(1, 1))),
    (3, :touch_down(300, at(2, 2))),
    (100, :touch_cancel(300, at(9, 9))),
    (100, :button_cancel(1, at(8, 8))),
    (100, :key_cancel(7)),
  ]
  expect window.batch.refused == Refusals { presses: 1, moves: 2 }
}

test "what comes late after cancelling all is refused, and a key's press is new" {
  var window = Window.new(4096)
  window.send([:key_down(7), :touch_down(1, at(1, 1))])
  expect window.queue.cancel_all(100) == 2
  expect window.queue.cancel_all(101) == 0
  window.send([:key_repeat(7), :touch_move(1, at(2, 2)), :touch_up(1, at(2, 2))], :not_down)
  expect window.queue.finger_position(1) is none
  window.send([:key_down(7), :key_up(7)])
  expect window.drain() == [
    (1, :key_down(7)),
    (2, :touch_down(1, at(1, 1))),
    (100, :touch_cancel(1, at(1, 1))),
    (100, :key_cancel(7)),
    (6, :key_down(7)),
    (7, :key_up(7)),
  ]
  expect window.batch.refused == Refusals { repeats: 1, releases: 1, moves: 1 }
}

test "a cancel that's pushed is a release, and even a refused one places the pointer" {
  var window = Window.new(48)
  window.send([:key_down(7), :button_down(1, at(1, 1)), :key_cancel(7)])
  window.send([:key_cancel(7), :button_cancel(2, at(3, 3))], :not_down)
  expect window.queue.down().list() == [:button(1)]
  expect window.queue.pointer_position() == at(3, 3)
  window.send([:button_cancel(1, at(4, 4))])
  expect window.drain() == [
    (1, :key_down(7)),
    (2, :button_down(1, at(1, 1))),
    (3, :key_cancel(7)),
    (6, :button_cancel(1, at(4, 4))),
  ]
  expect window.batch.refused == Refusals { releases: 2 }
}

test "scrolls and touches don't move the pointer, nor a second press its finger" {
  var window = Window.new(4096)
  window.send([scroll(at(7, 7), 1), :touch_down(1, at(5, 5))])
  expect window.queue.pointer_position() is none
  window.send([:button_down(1, at(10, 10)), :button_down(2, at(20, 20)), scroll(at(0, 0), 1)])
  window.send([:touch_down(1, at(6, 6))], :already_down)
  expect window.queue.cancel_all(100) == 3
  expect window.queue.pointer_position() == at(20, 20)
  expect window.drain()[5..] == [
    (100, :button_cancel(2, at(20, 20))),
    (100, :button_cancel(1, at(20, 20))),
    (100, :touch_cancel(1, at(5, 5))),
  ]
}

test "a finger is cancelled where its merged movements ended, each time it's pressed" {
  var window = Window.new(64)
  moves = List.filled_by(10, n => Action.touch_move(1, at(n + 1, 0)))
  window.send([:touch_down(1, at(0, 0))])
  window.send(moves[..2])
  window.send(moves[2..], :merged)
  expect window.queue.cancel_all(100) == 1
  expect window.drain(2) == [(1, :touch_down(1, at(0, 0))), (11, :touch_move(1, at(10, 0)))]
  expect window.batch.refused == Refusals { merged: 9 }

  window.send([:touch_down(1, at(50, 50)), :touch_move(1, at(51, 50))])
  window.send([:touch_move(1, at(52, 50))], :merged)
  expect window.queue.cancel_all(101) == 1
  expect window.drain() == [
    (100, :touch_cancel(1, at(10, 0))),
    (12, :touch_down(1, at(50, 50))),
    (14, :touch_move(1, at(52, 50))),
    (101, :touch_cancel(1, at(52, 50))),
  ]
  expect window.batch.refused == Refusals { merged: 1 }
}

test "with nothing down, cancelling all doesn't keep movements apart" {
  var window = Window.new(32)
  window.send([:move(at(1, 1)), :move(at(2, 2))])
  window.send([:move(at(3, 3))], :merged)
  expect window.queue.cancel_all(100) == 0
  window.send([:move(at(4, 4))], :merged)
  expect window.drain() == [(4, :move(at(4, 4)))]
}

test "as many fingers can be down as the ring has room to cancel" {
  bytes = 8 * each(4..=20)
  count = bytes / 16 - 1
  var window = Window.new(bytes)
  for n in 0..count {
    window.send([:touch_down(u16(n), at(n, 0))])
    _ = window.drain()
  }

  window.send([:touch_down(u16(count), at(0, 0))], :no_room)
  expect window.queue.cancel_all(100) == count
  expect window.drain().reversed()
    == List.filled_by(count, n => (u32(100), Action.touch_cancel(u16(n), at(n, 0))))
}
