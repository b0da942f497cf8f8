// A queue and its batch, for tests that spell out their events.

import input_queue { Action, Batch, Event, Outcome, Point, Queue }

pub fn at(x: i32, y: i32) -> Point { Point { x, y } }

// Its events have the times 1, 2, 3 and so on.
pub data Window { queue: Queue, time: u32 = 0, batch: Batch }

pub fn Window.new(bytes: Size) -> Window { Window { queue: Queue.new(bytes), batch: Batch.new(1) } }

pub fn Window.send(edit self, actions: [Action], outcome: Outcome = :queued) {
  for action in actions {
    @time += 1
    expect @queue.push(Event { time: @time, action }) == outcome
  }
}

pub fn Window.drain(edit self, max_events: Size = 100) -> List<(u32, Action)> {
  @batch = Batch.new(max_events)
  @queue.drain(edit @batch)
  @batch.events().map(event => (event.time, event.action))
}
