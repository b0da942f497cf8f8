// Times the queue on a few kinds of load. Each figure is for pushing and draining one event.

import input_queue { Action, Amount, Batch, Event, Point, Queue }
import random

const events_per_load = 50_000_000

fn point(n: Int) -> Point { Point { x: i32(n), y: i32(n / 2) } }

fn mouse() -> List<Action> { List.filled_by(10_000, n => Action.move(point(n))) }

fn ten_fingers() -> List<Action> {
  List.filled_by(10, n => Action.touch_down(u16(n), point(n)))
    + List.filled_by(9980, n => Action.touch_move(u16(n % 10), point(n)))
    + List.filled_by(10, n => Action.touch_up(u16(n), point(n)))
}

// Mostly motion, in an order that's hard to predict.
fn mixed() -> List<Action> {
  var rng = random.new(1), actions = List<Action>()
  while actions.size < 10_000 {
    at = point(actions.size)
    match rng.below(20) {
      0 => actions.extend([:key_down(30), :key_up(30)])
      1 => actions.extend([:button_down(1, at), :button_up(1, at)])
      2..=5 => actions.push(:scroll(at, Amount { x: 0, y: 120 }))
      else => actions.push(:move(at))
    }
  }

  actions
}

// Each scroll stays apart, and they all lie after the finger's one movement.
fn resting_finger() -> List<Action> {
  var actions: List<Action> = [:touch_down(1, point(0)), :touch_move(1, point(1))]
  for n in 0..40_000 {
    actions.extend([:scroll(point(n), Amount { x: 0, y: 1 }), :move(point(n))])
  }

  actions.push(:touch_up(1, point(1)))
  actions
}

fn measure(name: Str, actions: [Action], ring_bytes: Size, pushes_per_drain: Int) {
  events = actions.map(action => Event { time: 0, action })
  var queue = Queue.new(ring_bytes), batch = Batch.new(64)
  var pushed = 0, delivered = 0, refused = 0, until_drain = pushes_per_drain
  start = Clock.monotonic()
  while pushed < events_per_load {
    for event in events {
      queue.push(event)
      until_drain -= 1
      if until_drain > 0 { continue }
      until_drain = pushes_per_drain
      while not queue.is_empty() {
        queue.drain(edit batch)
        delivered += batch.events().size
        refused += batch.refused.total()
      }
    }

    pushed += events.size
  }

  ns = (Clock.monotonic() - start).float_seconds() * 1e9 / F64(pushed)
  counts = "{delivered} delivered, {refused} refused"
  Console.print("{name.pad_end(30)}{ns.to_fixed(1).pad_start(5)} ns  {counts}")
}

fn main() {
  measure("mouse, keeping up", mouse(), 4096, 16)
  measure("mouse, stalled", mouse(), 4096, 1_000_000)
  measure("mixed, keeping up", mixed(), 4096, 16)
  measure("mixed, short stalls", mixed(), 4096, 500)
  measure("mixed, stalled", mixed(), 4096, 1_000_000)
  measure("ten fingers, keeping up", ten_fingers(), 4096, 16)
  measure("ten fingers, stalled", ten_fingers(), 4096, 10_000)
  measure("mixed, stalled, 16 MB ring", mixed(), 16 << 20, 2_000_000)
  measure("resting finger, 1 MB ring", resting_finger(), 1 << 20, 80_003)
}
