fn at(x: i32) -> Point { Point { x, y: -x } }
fn scroll(y: i32) -> Action { :scroll(at(0), Amount { x: 0, y }) }

fn Queue.send(edit self, action: Action) -> ignorable Outcome { @push(Event { time: 0, action }) }

fn Queue.send_all(edit self, actions: [Action]) {
  for action in actions { expect not @send(action).is_refused() }
}

fn Queue.next_batch(edit self, max_events: Size = 100) -> Batch {
  var batch = Batch.new(max_events)
  @drain(edit batch)
  batch
}

fn Batch.actions(self) -> List<Action> { @events().map(event => event.action) }

test "events come out in order, a batch at a time" {
  var queue = Queue.new(256), batch = Batch.new(2)
  sent = [
    Event { time: 1, action: :key_down(30), modifiers: 2 },
    Event { time: 2, action: :move(at(5)) },
    Event { time: 3, action: scroll(-120) },
  ]
  for event in sent { expect queue.push(event) == :queued }

  queue.drain(edit batch)
  expect batch.events() == sent[..2] and not queue.is_empty()
  queue.drain(edit batch)
  expect batch.events() == sent[2..] and queue.is_empty()
  queue.drain(edit batch)
  expect batch.events().is_empty()
}

test "what doesn't fit is reported, and only once" {
  var queue = Queue.new(32)
  queue.send_all([:key_down(1), :key_up(1), :key_down(2), :key_up(2)])
  for action in [Action.key_down(3), :move(at(1)), scroll(7), scroll(i32.max_value())] {
    expect queue.send(action) == :no_room
  }

  refused = queue.next_batch(1).refused
  expect refused == Refusals { presses: 1, moves: 1, scrolls: 2, scroll_y: 2_147_483_654 }
  expect refused.total() == 4
  expect queue.next_batch().refused == Refusals {}
}

test "a capacity is a whole number of words, and holds a click" {
  expect Capacity.of(32) == 32 and Capacity.of(24) is none and Capacity.of(36) is none
}
