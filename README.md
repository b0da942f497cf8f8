# input_queue

A small ring for keyboard, pointer and touch events. When your application stalls, it merges
movements and scrolls to make room, and it admits a press only if it can also reserve room for the
release, so no key sticks. Once it's made, it never allocates.

Add it to a project with `stet add PATH/TO/THIS/FOLDER local/input_queue`, and then:

```stet
import local/input_queue { Batch, Event, Point, Queue }

fn main() {
  var queue = Queue.new(4096)  // The ring's size, in bytes.
  var batch = Batch.new(64)  // The most events to take at once.

  // Wherever input arrives:
  for x in 1..=1000 { queue.push(Event { time: u32(x), action: :move(Point { x: i32(x), y: 5 }) }) }
  queue.push(Event { time: 1001, action: :button_down(1, Point { x: 1000, y: 5 }) })
  queue.push(Event { time: 1002, action: :button_up(1, Point { x: 1000, y: 5 }) })

  // Once a frame. Drain even an empty queue, since it may have refusals to report.
  loop {
    queue.drain(edit batch)
    for event in batch.events() { Console.print("{event.time} {event.action}") }
    if batch.refused.total() > 0 { Console.print("{batch.refused.total()} were refused") }
    if queue.is_empty() { break }
  }
}
```

```text
1000 move(Point { x: 1000, y: 5 })
1001 button_down(1, Point { x: 1000, y: 5 })
1002 button_up(1, Point { x: 1000, y: 5 })
```

demo/main.stet shows a longer stall, in which the ring runs out of room. Build it with
`stet build demo/main.stet -o tmp/demo`.

## Events

An `Event` has an `action`, a `time`, and eight bits of `modifiers`. Ids, units and the meaning of
those bits are up to you. events.stet has the types.

| Action | Bytes in the ring | Also reserves |
|-|-|-|
| `key_down(key)` | 8 | 8 |
| `key_repeat(key)`, `key_up(key)` | 8 | |
| `button_down(button, point)`, `touch_down(finger, point)` | 16 | 16 |
| `button_up(button, point)`, `touch_up(finger, point)`, `touch_cancel(finger, point)` | 16 | |
| `move(point)`, `touch_move(finger, point)` | 16 | |
| `scroll(point, amount)` | 24 | |

A ring's size is a multiple of 8, and at least 32. The queue takes half as much again to track
what's down.

## Merging

Every event is kept as it came until one doesn't fit. From then until you've emptied the queue,
each stretch of motion between presses, repeats and releases shrinks to the pointer's newest
movement, each finger's newest movement, and one scroll. That scroll has the sum of the amounts,
and the newest time and position. A scroll starts a new stretch if its modifiers differ from the
last one's, or if the sum wouldn't fit in 32 bits.

## Refusals

`push` returns one of these, which you're free to ignore.

| Outcome | Meaning |
|-|-|
| `queued`, `merged` | The event was admitted. |
| `no_room` | It doesn't fit, even after merging. For a press, its release counts too. |
| `not_down` | It's a release, a repeat or a finger's movement, whose press wasn't admitted. |
| `already_down` | It's a second press of a button or a finger. A key's is taken as `key_repeat`. |

`batch.refused` counts the `presses`, `repeats`, `releases`, `moves` and `scrolls` that were refused
since the last drain, and adds up those scrolls in `scroll_x` and `scroll_y`.

The queue can only deliver a release that you push. If your platform stops reporting them when a
window loses focus, push them yourself.

## Threads and speed

A queue has no lock of its own. To push from another thread, put it behind a `locked port`, as
tests/threads.tests does.

Pushing and draining an event took 8 to 35 ns on a shared Xeon, depending on the kind of input and
how busy the machine was (bench/main.stet). A push takes longer the more keys, buttons and fingers
are down, and one push in each stall goes over the whole ring to merge it.

## What's proved

These hold for every call that returns.

- A press that's admitted stays down until its release is pushed, and that release is never refused.
- The ring always has room for the releases of all that's down.
- Packing an event and unpacking it gives the same event.
- When two scrolls are merged, the result's amount is their exact sum.
- `push` and `drain` never allocate.

## What's only tested

That admitted events, releases included, come out of the ring once and in order. That nothing is
merged across a click, that scroll totals hold over a whole session, that nothing is refused while
merging would make room, and that the summary is right. The tests check these on generated
sessions, both directly and against a plain version of the queue. Indexes and counters are checked
at run time.
