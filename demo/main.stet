// An application stalls while its user drags, scrolls and types. It then catches up from a ring of
// just 160 bytes.

import input_queue { Action, Amount, Batch, Event, Point, Queue }

// The user drags with Shift held, scrolls, and types more than the ring can hold.
fn user_actions() -> List<Action> {
  shift: u16 = 42
  var actions = List<Action>()
  for x in 1..=400 { actions.push(:move(Point { x: i32(x), y: 100 })) }
  actions.push(:key_down(shift))
  actions.push(:button_down(1, Point { x: 400, y: 100 }))
  for y in 101..=700 { actions.push(:move(Point { x: 400, y: i32(y) })) }
  actions.push(:button_up(1, Point { x: 400, y: 700 }))
  for _ in 0..250 {
    actions.push(:scroll(Point { x: 400, y: 700 }, Amount { x: 0, y: -3 }))
  }

  for key in [u16(30), 31, 32, 33] { actions.extend([:key_down(key), :key_up(key)]) }
  actions.push(:key_up(shift))
  actions
}

fn main() {
  var queue = Queue.new(160), batch = Batch.new(8)
  actions = user_actions()
  for time, action in actions { queue.push(Event { time: u32(time), action }) }
  Console.print("{actions.size} events came during the stall.")

  loop {
    queue.drain(edit batch)
    Console.print("A batch of {batch.events().size}:")
    for event in batch.events() { Console.print("  {event.time} {event.action}") }
    if batch.refused.presses > 0 { Console.print("  Presses refused: {batch.refused.presses}") }

    if queue.is_empty() { break }
  }
}
