// When merging starts and stops, which movements it keeps, and how the summary counts the rest.
// scrolls.tests says which scrolls are added together.

import input_queue { Action, Event, Refusals }
import ./windows { Window, at, scroll }

fn moves(count: Size) -> List<Action> { List.filled_by(count, n => Action.move(at(n + 1, n + 1))) }

test "motion keeps its detail until the ring is full, and again once it has been emptied" {
  var window = Window.new(64)
  for _ in 0..2 {
    window.send(moves(9)[..4])
    window.send(moves(9)[4..], :merged)
    expect window.drain_actions() == [:move(at(9, 9))]
  }
}

test "a drain that finds the ring already empty ends the merging too" {
  var window = Window.new(32)
  window.send([:button_down(1, at(0, 0))])
  _ = window.drain()
  window.send([scroll(at(0, 0), 1)], :no_room)
  expect window.queue.is_empty()
  _ = window.drain()

  window.send([:button_up(1, at(0, 0)), :move(at(1, -1))])
  _ = window.drain(1)
  window.send([:move(at(2, -2))])
}

test "a press makes room by merging the motion that's already queued" {
  var window = Window.new(64)
  window.send(moves(4) + [:button_down(1, at(4, 4))])
  expect window.drain_actions() == [:move(at(4, 4)), :button_down(1, at(4, 4))]
}

test "a drag isn't merged across its press or its release" {
  var window = Window.new(80)
  for x in 0..=100 { window.push(:move(at(x, -x))) }
  window.push(:button_down(1, at(100, -100)))
  for x in 101..=200 { window.push(:move(at(x, -x))) }
  window.push(:button_up(1, at(200, -200)))
  for x in 201..=300 { window.push(:move(at(x, -x))) }

  expect window.drain_actions() == [
    :move(at(100, -100)),
    :button_down(1, at(100, -100)),
    :move(at(200, -200)),
    :button_up(1, at(200, -200)),
    :move(at(300, -300)),
  ]
}

test "motions that take turns are merged separately, and keep the order of their newest" {
  var window = Window.new(160)
  presses = [Action.touch_down(0, at(0, 0)), :touch_down(1, at(0, 0))]
  window.send(presses)
  for n in 1..=50 {
    window.admit([:touch_move(0, at(n, -n)), scroll(at(0, 0), 3)])
    window.admit([:touch_move(1, at(7, -7)), :move(at(8, -8))])
  }

  window.admit([:touch_move(0, at(51, -51))])
  actions = window.drain_actions()
  expect actions[..2] == presses
  expect actions[2..] == [
    scroll(at(0, 0), 150),
    :touch_move(1, at(7, -7)),
    :move(at(8, -8)),
    :touch_move(0, at(51, -51)),
  ]
}

test "fingers whose ids differ in any one bit are merged separately" {
  first: u16 = each(0, 1, 0xffff)
  second = first ^ u16(1 << each(0..16))
  var window = Window.new(128)
  window.send([:touch_down(first, at(0, 0)), :touch_down(second, at(0, 0))])
  for x in 1..=9 {
    window.admit([:touch_move(first, at(x, -x)), :touch_move(second, at(50, -50))])
  }

  expect window.drain_actions()[2..]
    == [:touch_move(first, at(9, -9)), :touch_move(second, at(50, -50))]
}

test "merged movements have the newest one's modifiers and time, even if the time wraps around" {
  var window = Window.new(32)
  sent = [
    Event { time: 4_294_967_294, action: :move(at(1, 1)), modifiers: 1 },
    Event { time: 4_294_967_295, action: :move(at(2, 2)), modifiers: 2 },
    Event { time: 0, action: :move(at(3, 3)), modifiers: 4 },
  ]
  expect sent.map(event => window.queue.push(event)) == [:queued, :queued, :merged]
  expect window.drain() == [(0, :move(at(3, 3)))] and window.modifiers() == [4]
  expect window.batch.refused == Refusals { merged: 2 }
}

test "a refused click doesn't keep movements apart" {
  var window = Window.new(32)
  window.send([:move(at(1, 1))])
  window.send([:button_down(1, at(2, 2))], :no_room)
  window.send([:button_up(1, at(2, 2))], :not_down)
  window.send([:move(at(3, 3))], :merged)
  expect window.drain() == [(4, :move(at(3, 3)))]
  expect window.batch.refused == Refusals { presses: 1, releases: 1, merged: 1 }
  expect window.batch.refused.total() == 2
}

test "4 KB holds 256 keystrokes with the mouse still, but 85 if it keeps moving" {
  (motion, keystrokes) = each((moves(0), 256), (moves(3), 85))
  var window = Window.new(4096)
  for _ in 0..keystrokes {
    window.admit(motion + [:key_down(1)] + motion + [:key_up(1)])
  }

  window.admit(motion)
  window.send([:key_down(1)], :no_room)
}

test "a drag that merging makes into a tap is reported, and only once" {
  var window = Window.new(4096)
  drag = List.filled_by(300, n => Action.touch_move(1, at(150 - (149 - n).abs(), 0)))
  window.send([:touch_down(1, at(0, 0))])
  window.send(drag[..254])
  window.send(drag[254..], :merged)
  window.send([:touch_up(1, at(0, 0))])
  expect window.drain() == [
    (1, :touch_down(1, at(0, 0))),
    (301, :touch_move(1, at(0, 0))),
    (302, :touch_up(1, at(0, 0))),
  ]
  expect window.batch.refused == Refusals { merged: 299 } and window.batch.refused.total() == 0
  expect window.drain().is_empty() and window.batch.refused == Refusals {}
}

test "merges count though the push that caused them was queued" {
  var window = Window.new(64)
  window.send(moves(4) + [:key_down(1)])
  expect window.drain() == [(4, :move(at(4, 4))), (5, :key_down(1))]
  expect window.batch.refused == Refusals { merged: 3 }
}

test "merges count though the push that caused them was refused" {
  var window = Window.new(32)
  window.send(moves(2))
  window.send([:button_down(1, at(2, 2))], :no_room)
  expect window.drain() == [(2, :move(at(2, 2)))]
  expect window.batch.refused == Refusals { presses: 1, merged: 1 }
}

test "the count can come in an earlier batch than the events that it's about" {
  var window = Window.new(48)
  window.send([Action.key_down(1)] + moves(2))
  window.send([:move(at(3, 3))], :merged)
  expect window.drain(1) == [(1, :key_down(1))] and window.batch.refused == Refusals { merged: 2 }
  expect window.drain() == [(4, :move(at(3, 3)))] and window.batch.refused == Refusals {}
}
