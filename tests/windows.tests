// The helpers for every test that spells out its events.

import input_queue { Action, Amount, Batch, Event, Outcome, Point, Queue }

pub fn at(x: Int, y: Int) -> Point { Point { x: i32(x), y: i32(y) } }

// A scroll straight up or down.
pub fn scroll(point: Point, y: i32) -> Action { :scroll(point, Amount { x: 0, y }) }

// A queue, and the batch of its last drain. Its events have the times 1, 2, 3 and so on.
pub data Window { queue: Queue, time: u32 = 0, batch: Batch }

pub fn Window.new(bytes: Size) -> Window { Window { queue: Queue.new(bytes), batch: Batch.new(1) } }

// Pushes each action, and expects this outcome.
pub fn Window.send(edit self, actions: [Action], outcome: Outcome = :queued, modifiers: u8 = 0) {
  for action in actions { expect @push(action, modifiers) == outcome }
}

// Pushes each action, and expects it to be queued or merged.
pub fn Window.admit(edit self, actions: [Action]) {
  for action in actions { expect not @push(action).is_refused() }
}

// Pushes one action, whatever its outcome.
pub fn Window.push(edit self, action: Action, modifiers: u8 = 0) -> ignorable Outcome {
  @time += 1
  @queue.push(Event { time: @time, action, modifiers })
}

// Returns the time and the action of each event.
pub fn Window.drain(edit self, max_events: Size = 100) -> List<(u32, Action)> {
  @batch = Batch.new(max_events)
  @queue.drain(edit @batch)
  @batch.events().map(event => (event.time, event.action))
}

pub fn Window.drain_actions(edit self, max_events: Size = 100) -> List<Action> {
  @drain(max_events).map(event => event.1)
}

// The modifiers of each event in the last drain.
pub fn Window.modifiers(self) -> List<u8> { @batch.events().map(event => event.modifiers) }
