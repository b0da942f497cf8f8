// Long stalls in large rings. test/linear_time.sh counts the work that they take.

import input_queue { Action, Amount, Batch, Event, Point, Queue }

fn at(x: Int, y: Int) -> Point { Point { x: i32(x), y: i32(y) } }

// The finger with this number moves, or the pointer if it's 0.
fn movement(mover: Int, to: Point) -> Action {
  if mover == 0 { :move(to) } else { :touch_move(u16(mover), to) }
}

// The finger or the pointer moves once and rests, while the other moves among scrolls that stay
// apart. Returns whether just the right events arrived.
fn rest(resting: Int, is_zooming: Bool, scrolls: Int) -> Bool {
  var sent: List<Event> = [
    Event { time: 1, action: :touch_down(1, at(1, 1)) },
    Event { time: 2, action: movement(resting, at(2, 2)) },
  ]
  var expected = copy sent
  for i in 1..=scrolls {
    (x, modifiers) = if is_zooming { (5, u8(i % 2)) } else { (5 + i % 2, u8(0)) }
    action = Action.scroll(at(x, 5), Amount { x: 0, y: 1 })
    scroll = Event { time: u32(2 * i + 1), action, modifiers }
    sent.extend([scroll, Event { time: u32(2 * i + 2), action: movement(1 - resting, at(i, 5)) }])
    expected.push(scroll)
  }

  expected.push(sent[sent.size - 1])
  var queue = Queue.new((1 << 17) * scrolls / 40_000 * 8), batch = Batch.new(sent.size)
  for event in sent { queue.push(event) }
  queue.drain(edit batch)
  batch.events() == expected and batch.refused.total() == 0
}

test "40,000 scrolls that stay apart fit in 1 MB, beside a finger or a pointer that rests" {
  expect rest(each(0, 1), each(true, false), 40_000)
}
