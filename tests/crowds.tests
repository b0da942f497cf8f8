// Queues with a great many things down. test/limits.sh counts their work and memory.

import input_queue { Action, Batch, Event, Input, Point, Queue }

// Has this many keys and this many fingers down, and every button.
fn crowd(count: Size) -> Queue {
  var queue = Queue.new(48 * count + 32 * 256)
  for n in 0..256 {
    queue.push(Event { time: 0, action: :button_down(u8(n), Point { x: 0, y: 0 }) })
  }

  for n in 0..count {
    queue.push(Event { time: 0, action: :key_down(u16(n)) })
    queue.push(Event { time: 0, action: :touch_down(u16(n), Point { x: i32(n), y: 0 }) })
  }

  queue
}

type Job = rest | ask | cancel

// Returns whether the job got the right answers.
fn with_crowd(job: Job, count: Size) -> Bool {
  var queue = crowd(count)
  total = 2 * count + 256
  match job {
    :rest => true
    :ask => queue.down().count() == total
      and queue.is_down(:key(u16(count - 1)))
      and queue.finger_position(u16(count - 1)) == Point { x: i32(count - 1), y: 0 }
    :cancel => queue.cancel_all(1) == total and queue.down().count() == 0
  }
}

test "thousands of things can be asked about and cancelled" {
  expect with_crowd(each(Job.all), 2000)
}
