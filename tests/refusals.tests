// What's admitted and what's refused. lost_presses.tests has the presses that follow a lost one.

import input_queue { Action, Amount, Capacity, Refusals }
import ./windows { Window, at, scroll }

test "a capacity is a whole number of words, and holds a click" {
  expect Capacity.of(32) == 32 and Capacity.of(24) is none and Capacity.of(36) is none
}

test "what doesn't fit is reported, and only once" {
  var window = Window.new(32)
  window.send([:key_down(1), :key_up(1), :key_down(2), :key_up(2)])
  window.send([:key_down(3), :move(at(1, -1))], :no_room)
  window.send([scroll(at(0, 0), 7), scroll(at(0, 0), i32.max_value())], :no_room)
  _ = window.drain(1)
  expect window.batch.refused
    == Refusals { presses: 1, moves: 1, scrolls: 2, scroll_y: 2_147_483_654 }
  expect window.batch.refused.total() == 4
  _ = window.drain()
  expect window.batch.refused == Refusals {}
}

test "the summary adds up refused scrolls along each axis, whatever their positions" {
  var window = Window.new(32)
  typed = [Action.key_down(1), :key_up(1), :key_down(2), :key_up(2)]
  window.send(typed)
  window.send([:scroll(at(1, 1), Amount { x: 3, y: -4 })], :no_room)
  window.send([:scroll(at(2, 2), Amount { x: -10, y: 1 })], :no_room)
  expect window.drain_actions() == typed
  expect window.batch.refused == Refusals { scrolls: 2, scroll_x: -7, scroll_y: -3 }
  expect window.batch.refused.total() == 2
}

test "a press is refused unless its release fits too" {
  var window = Window.new(40)
  window.send([:key_down(1), :key_up(1)])
  for press in [Action.button_down(1, at(0, 0)), :touch_down(1, at(0, 0))] {
    var spare = copy window  // A refused press would hold up the next one.
    spare.send([press], :no_room)
  }

  window.send([:key_down(2)])
  window.send([:key_down(3)], :no_room)
}

test "nothing else can take a release's room, even after its press is drained" {
  (a, b) = (at(1, -1), at(2, -2))
  (press, release) = each(
    (Action.key_down(1), Action.key_up(1)),
    (Action.key_down(1), Action.key_cancel(1)),
    (Action.button_down(1, a), Action.button_up(1, b)),
    (Action.button_down(1, a), Action.button_cancel(1, b)),
    (Action.touch_down(1, a), Action.touch_up(1, b)),
    (Action.touch_down(1, a), Action.touch_cancel(1, b)),
  )
  var window = Window.new(64)
  window.send([press])
  if each(false, true) { _ = window.drain() }
  window.send([:key_down(2)])
  for _ in 0..20 { window.push(:key_repeat(2)) }
  window.send([:key_repeat(2)], :no_room)
  window.send([release])
  expect window.drain_actions().last() == release
}

test "what follows a refused press is refused too, even when there's room again" {
  (a, b) = (at(0, 0), at(1, -1))
  var window = Window.new(32)
  window.send([:button_down(1, a), :button_up(1, a)])
  window.send([:key_down(1), :touch_down(1, a)], :no_room)
  _ = window.drain()

  window.send([:key_repeat(1), :key_up(1), :touch_move(1, b), :touch_up(1, b)], :not_down)
  expect window.drain().is_empty()
  expect window.batch.refused == Refusals { repeats: 1, releases: 2, moves: 1 }
}

test "a cancel of what isn't down is counted as a refused release" {
  var window = Window.new(64)
  window.send([each(:key_cancel(1), :button_cancel(1, at(1, -1)))], :not_down)
  expect window.queue.is_empty() and window.drain().is_empty()
  expect window.batch.refused == Refusals { releases: 1 }
}

test "a second press is a repeat for a key, and is refused for a button or a finger" {
  var window = Window.new(256)
  presses = [Action.key_down(1), :button_down(1, at(0, 0)), :touch_down(1, at(0, 0))]
  window.send(presses)
  expect presses.map(press => window.push(press)) == [:queued, :already_down, :already_down]
  expect window.drain_actions()[3..] == [:key_repeat(1)]
}

test "a key's second press that doesn't fit is reported as a repeat, and not as a lost press" {
  var window = Window.new(32)
  window.send([:key_down(1), :key_down(2)])
  window.send([:key_down(2)], :no_room)
  _ = window.drain()
  expect window.batch.refused == Refusals { repeats: 1 }
}

test "a key whose press was refused is pressed anew each time that it repeats" {
  var window = Window.new(32)
  typed = [Action.key_down(1), :key_up(1), :key_down(2), :key_up(2)]
  window.send(typed)
  window.send([:key_down(3), :key_down(3)], :no_room)
  expect window.drain_actions() == typed
  expect window.batch.refused == Refusals { presses: 2 } and window.batch.refused.total() == 2
  window.send([:key_down(3)])
  expect window.drain() == [(7, :key_down(3))]
}

test "as many keys can be down as the ring has room to release" {
  var window = Window.new(64)
  for key in 0..7 {
    window.send([:key_down(u16(key))])
    _ = window.drain()
  }

  window.send([:key_down(7)], :no_room)
  releases = List.filled_by(7, key => Action.key_up(u16(key)))
  window.send(releases)
  expect window.drain_actions() == releases
}

test "a key whose id differs in any one bit isn't taken for one that's down" {
  down: u16 = each(0, 0xffff)
  other = down ^ u16(1 << each(0..16))
  var window = Window.new(64)
  window.send([:key_down(down)])
  window.send([:key_up(other)], :not_down)
  window.send([:key_down(other), :key_up(down)])
  expect window.drain_actions() == [:key_down(down), :key_down(other), :key_up(down)]
}
