// Scrolls at different positions, which may be over different panes.

import input_queue { Action, Amount, Batch, Event, Outcome, Point, Queue, Refusals }

fn at(x: i32, y: i32) -> Point { Point { x, y } }
fn scroll(y: i32, point: Point) -> Action { :scroll(point, Amount { x: 0, y }) }

data Stall { outcomes: List<Outcome>, delivered: List<(u32, Action)>, refused: Refusals }

// Pushes the actions with the times 1, 2, 3 and so on, and only then drains.
fn stall(bytes: Size, actions: [Action]) -> Stall {
  var queue = Queue.new(bytes), batch = Batch.new(bytes), outcomes = List<Outcome>()
  for n, action in actions {
    outcomes.push(queue.push(Event { time: u32(n + 1), action }))
  }

  queue.drain(edit batch)
  Stall { outcomes, delivered: batch.events().map(e => (e.time, e.action)), refused: batch.refused }
}

test "each pane gets its own scroll" {
  var actions = List.filled(100, scroll(3, at(100, 100)))
  for x in 501..=800 { actions.push(:move(at(i32(x), 100))) }
  actions.grow_by(10, scroll(-3, at(800, 100)))
  actions.extend([:button_down(1, at(100, 100)), :button_up(1, at(100, 100))])
  run = stall(4096, actions)
  expect run.refused == Refusals { merged: 407 }
  expect run.delivered == [
    (100, scroll(300, at(100, 100))),
    (400, :move(at(800, 100))),
    (410, scroll(-30, at(800, 100))),
    (411, :button_down(1, at(100, 100))),
    (412, :button_up(1, at(100, 100))),
  ]
}

test "a scroll is never added to an older one than the newest" {
  (a, b) = (at(1, 1), at(9, 9))
  run = stall(96, [
    scroll(1, a),
    scroll(2, a),
    scroll(10, b),
    scroll(20, b),
    scroll(4, a),
    scroll(8, a),
  ])
  expect run.outcomes == [:queued, :queued, :queued, :queued, :queued, :merged]
  expect run.delivered == [(2, scroll(3, a)), (4, scroll(30, b)), (6, scroll(12, a))]
}

test "movements don't keep two scrolls apart" {
  a = at(5, 5)
  run = stall(64, [scroll(1, a), :move(at(6, 6)), :move(a), scroll(2, a), :key_down(7), :key_up(7)])
  expect run.refused == Refusals { merged: 2 }
  expect run.delivered == [(3, :move(a)), (4, scroll(3, a)), (5, :key_down(7)), (6, :key_up(7))]
}

test "a scroll at another position needs its own room" {
  (a, b, c) = (at(5, 5), at(5, 6), at(6, 6))
  run = stall(48, [scroll(1, a), scroll(2, b), scroll(4, c), scroll(8, b)])
  expect run.outcomes == [:queued, :queued, :no_room, :merged]
  expect run.delivered == [(1, scroll(1, a)), (4, scroll(10, b))]
  expect run.refused == Refusals { scrolls: 1, scroll_y: 4, merged: 1 }
}

test "movements merge past scrolls at different positions" {
  (a, b, c) = (at(1, 1), at(2, 2), at(3, 3))
  run = stall(80, [
    :move(a),
    scroll(1, a),
    :move(b),
    scroll(1, b),
    :move(c),
    :key_down(7),
    :key_up(7),
  ])
  expect run.refused == Refusals { merged: 2 }
  expect run.delivered
    == [(2, scroll(1, a)), (4, scroll(1, b)), (5, :move(c)), (6, :key_down(7)), (7, :key_up(7))]
}

test "a refused scroll doesn't keep two others apart, or take a release's room" {
  (a, b) = (at(1, 1), at(2, 2))
  run = stall(64, [:button_down(1, a), scroll(1, a), scroll(2, b), scroll(4, a), :button_up(1, b)])
  expect run.outcomes == [:queued, :queued, :no_room, :merged, :queued]
  expect run.delivered == [(1, :button_down(1, a)), (4, scroll(5, a)), (5, :button_up(1, b))]
  expect run.refused == Refusals { scrolls: 1, scroll_y: 2, merged: 1 }
}

test "scrolls whose positions differ in any one bit stay apart" {
  bit = i32.wrap(1 << each(0..32))
  (a, b) = (at(0, 0), each(at(bit, 0), at(0, bit)))
  run = stall(48, [scroll(1, a), scroll(2, a), scroll(4, b), scroll(8, b)])
  expect run.delivered == [(2, scroll(3, a)), (4, scroll(12, b))]
}
