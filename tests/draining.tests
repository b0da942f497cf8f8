// A drain hands over the oldest events.

import input_queue { Action, Event }
import ./windows { Window, at, scroll }

test "events come out in order, a batch at a time" {
  var window = Window.new(256)
  window.send([:key_down(30)], modifiers: 2)
  window.send([:move(at(5, -5)), scroll(at(0, 0), -120)])
  expect window.drain(2) == [(1, :key_down(30)), (2, :move(at(5, -5)))]
  expect window.modifiers() == [2, 0] and not window.queue.is_empty()

  // An application uses one batch for every drain.
  window.queue.drain(edit window.batch)
  expect window.batch.events() == [Event { time: 3, action: scroll(at(0, 0), -120) }]
  expect window.queue.is_empty()
  window.queue.drain(edit window.batch)
  expect window.batch.events().is_empty()
}

test "events that have the same time keep their order, even if they're identical" {
  var window = Window.new(256)
  for action in [Action.key_down(1), :key_repeat(1), :key_repeat(1), :key_up(1)] {
    window.time = 0
    window.send([action])
  }

  expect window.drain()
    == [(1, :key_down(1)), (1, :key_repeat(1)), (1, :key_repeat(1)), (1, :key_up(1))]
}
