// A press is refused for room, so the presses after it might act on the wrong thing.

import input_queue { Refusals }
import ./windows { Window, at, scroll }

test "Delete is refused if the click that chose its file was" {
  var window = Window.new(4096)
  scrolls = List.filled_by(170, n => scroll(at(n + 1, n + 1), 1))
  window.send(scrolls)
  window.send([:button_down(1, at(9, 9))], :no_room)
  window.send([:button_up(1, at(9, 9))], :not_down)
  window.send([:key_down(111)], :no_room)
  window.send([:key_up(111)], :not_down)
  expect window.drain_actions(200) == scrolls
  expect window.batch.refused == Refusals { presses: 2, releases: 2 }
  expect window.batch.refused.total() == 4
  window.send([:key_down(111)])
}

test "only presses are held up, and only until the next drain, however short" {
  var window = Window.new(40)
  window.send([:key_down(1)])
  window.send([:button_down(1, at(9, 9)), :key_down(2)], :no_room)
  window.send([:key_down(1), :move(at(5, 5)), :key_up(1)])
  expect window.drain(2) == [(1, :key_down(1)), (4, :key_repeat(1))]
  expect window.batch.refused == Refusals { presses: 2 } and window.batch.refused.total() == 2
  expect not window.queue.is_empty()
  window.send([:key_down(2)])
}

test "a discard that throws something away lets presses in again" {
  var window = Window.new(40)
  window.send([:key_down(1), :key_up(1)])
  window.send([:button_down(1, at(9, 9)), :key_down(2)], :no_room)
  expect window.queue.discard_stale() == 2
  window.send([:key_down(3)])
  expect window.drain() == [(5, :key_down(3))]
  expect window.batch.refused == Refusals { presses: 2, discarded: 2 }
  expect window.batch.refused.total() == 2
}

test "neither cancelling all nor a discard that throws nothing away lets presses in" {
  var window = Window.new(40)
  window.send([:button_down(1, at(1, 1))])
  _ = window.drain()
  window.send([:touch_down(1, at(2, 2))], :no_room)
  if each(false, true) { expect window.queue.cancel_all(100) == 1 }
  expect window.queue.discard_stale() == 0
  window.send([:key_down(1)], :no_room)
}

test "a drain of an empty queue lets presses in again" {
  var window = Window.new(40)
  window.send([:button_down(1, at(1, 1))])
  _ = window.drain()
  window.send([:button_down(2, at(2, 2)), :key_down(1)], :no_room)
  expect window.drain().is_empty() and window.batch.refused == Refusals { presses: 2 }
  window.send([:key_down(1)])
}

test "while presses are held up, a second one is already down, and a click places the pointer" {
  var window = Window.new(88)
  window.send([:button_down(1, at(1, 1)), :touch_down(1, at(2, 2))])
  window.send([:touch_down(2, at(3, 3)), :key_down(1), :button_down(2, at(4, 4))], :no_room)
  expect window.queue.pointer_position() == at(4, 4)
  window.send([:button_down(1, at(5, 5)), :touch_down(1, at(6, 6))], :already_down)
  expect window.queue.down().list() == [:button(1), :finger(1)]
}

test "no other refusal holds up a press" {
  var window = Window.new(48)
  window.send([:button_down(1, at(1, 1))])
  window.send([:button_down(1, at(1, 1))], :already_down)
  window.send([:key_up(1)], :not_down)
  window.send([scroll(at(1, 1), 1)], :no_room)
  window.send([:key_down(1)])
}
