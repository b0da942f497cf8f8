// A queue has one owner, so threads share it behind a lock, as README.md says.

import cores
import input_queue { Batch, Event, Queue }

type Inbox { queue: Queue }

fn Inbox.push(edit self, event: Event) -> Bool { not @queue.push(event).is_refused() }
fn Inbox.drain(edit self, edit batch: Batch) { @queue.drain(edit batch) }
fn Inbox.cancel_all(edit self) -> Int { @queue.cancel_all(100) }
fn Inbox.discard_stale(edit self) -> Int { @queue.discard_stale() }

locked port Input = Inbox { push, drain, cancel_all, discard_stale }

fn type_key(key: u16) {
  for time in 0..4 {
    is_admitted = Input.push(Event { time: u32(time), action: :key_down(key) })
    expect Input.push(Event { time: u32(time), action: :key_up(key) }) == is_admitted
  }
}

// Drains a few times, and returns the events and the number of refusals.
fn take_events(max_events: Size) -> (List<Event>, Int) {
  var batch = Batch.new(max_events), events = List<Event>(), refused = 0
  for _ in 0..3 {
    Input.drain(edit batch)
    events.extend(batch.events())
    refused += batch.refused.total()
  }

  (events, refused)
}

fn expect_whole_keystrokes(events: [Event], key: u16) {
  own = events.filter(e => e.action is :key_down(k) | :key_up(k) | :key_cancel(k) and k == key)
  expect own.size % 2 == 0
  for i, event in own { expect (event.action is :key_down(_)) == (i % 2 == 0) }
}

test "three keyboards push while the application drains" {
  simulate(only: [], () => {
    with Input = Inbox { queue: Queue.new(32) } {
      results = cores.map([u16(0), 1, 2, 3], worker => {
        if worker == 0 { return take_events(1) }
        type_key(worker)
        (List<Event>(), 0)
      })

      (early, refused_early) = results[0]
      (late, refused_late) = take_events(4)
      expect early.size + late.size + refused_early + refused_late == 24
      expect not (early + late).any(e => e.action is :key_cancel(_))
      for key in [u16(1), 2, 3] { expect_whole_keystrokes(early + late, key) }
    }
  })
}

test "each press is cancelled once, though focus is lost while keyboards push" {
  simulate(only: [], () => {
    with Input = Inbox { queue: Queue.new(48) } {
      counts = cores.map([u16(0), 1, 2, 3, 4], worker => {
        if worker < 2 { return Input.cancel_all() }
        expect Input.push(Event { time: 0, action: :key_down(worker) })
        0
      })

      expect counts.sum() + Input.cancel_all() == 3
      (events, refused) = take_events(2)
      expect refused == 0
      for key in [u16(2), 3, 4] {
        own = events.filter(e => e.action is :key_down(k) | :key_cancel(k) and k == key)
        expect own.map(e => e.action) == [:key_down(key), :key_cancel(key)]
      }
    }
  })
}

test "no key sticks, though the application discards and drains while keyboards push" {
  simulate(only: [], () => {
    with Input = Inbox { queue: Queue.new(32) } {
      results = cores.map([u16(0), 1, 2, 3], worker => {
        if worker == 0 { return take_events(1) }
        if worker == 1 {
          return (List<Event>(), Input.discard_stale() + Input.discard_stale())
        }

        type_key(worker)
        (List<Event>(), 0)
      })

      (early, refused_early) = results[0]
      (_, discarded) = results[1]
      (late, refused_late) = take_events(4)
      expect early.size + late.size + refused_early + refused_late + discarded == 16
      for key in [u16(2), 3] { expect_whole_keystrokes(early + late, key) }
    }
  })
}
