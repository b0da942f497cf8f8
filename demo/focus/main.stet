// A window loses focus during a drag.

import input_queue { Batch, Event, Point, Queue }

fn main() {
  var queue = Queue.new(4096), batch = Batch.new(64)

  // The user holds Alt, and drags.
  queue.push(Event { time: 1, action: :key_down(56) })
  queue.push(Event { time: 2, action: :button_down(1, Point { x: 10, y: 10 }) })
  queue.push(Event { time: 3, action: :move(Point { x: 50, y: 60 }) })
  for input in queue.down() { Console.print("{input} is down") }

  // The window loses focus, so the platform will never report those releases.
  queue.cancel_all(time: 4, modifiers: 0)

  queue.drain(edit batch)
  for event in batch.events() { Console.print("{event.time} {event.action}") }
}
