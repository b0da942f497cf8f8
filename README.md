# input_queue

This package queues keyboard, pointer and touch events for an application that sometimes stalls.
It keeps them in a ring of a fixed size, and never allocates once it's made. When the ring fills, it
merges movements and scrolls to make room. It takes a press only if it can also reserve room for the
release, so no key sticks.

## Pushing and draining

Add it to a project with `stet add PATH/TO/THIS/FOLDER local/input_queue`. Then push each event as
it arrives, and drain the queue once a frame.

```stet
import local/input_queue { Batch, Event, Point, Queue }

fn main() {
  var queue = Queue.new(4096)  // The ring's size, in bytes.
  var batch = Batch.new(64)  // The most events to take at once.

  // Wherever input arrives:
  for x in 1..=1000 { queue.push(Event { time: u32(x), action: :move(Point { x: i32(x), y: 5 }) }) }
  queue.push(Event { time: 1001, action: :button_down(1, Point { x: 1000, y: 5 }) })
  queue.push(Event { time: 1002, action: :button_up(1, Point { x: 1000, y: 5 }) })

  // Once a frame. Drain even an empty queue, since it may have refusals to report.
  loop {
    queue.drain(edit batch)
    for event in batch.events() { Console.print("{event.time} {event.action}") }
    Console.print("{batch.refused.total()} refused, {batch.refused.merged} merged")
    if queue.is_empty() { break }
  }
}
```

```text
1000 move(Point { x: 1000, y: 5 })
1001 button_down(1, Point { x: 1000, y: 5 })
1002 button_up(1, Point { x: 1000, y: 5 })
0 refused, 999 merged
```

An event that the queue takes is *admitted*, and any other is *refused*. A drain hands over the
oldest events, and a *summary*, `batch.refused`, which counts the events that you won't get:
those that were refused, merged away or thrown away at your request since the drain before. **A
summary can come in an earlier batch than the events concerned.** demo/main.stet shows a longer
stall, in which the ring runs out of room.

## Events

An `Event` has an `action`, a `time`, and eight bits of `modifiers`. Ids, units and the meaning of
those bits are up to you. events.stet has the types.

| Action | Bytes in the ring | Also reserves |
|-|-|-|
| `key_down(key)` | 8 | 8 |
| `key_repeat(key)`, `key_up(key)`, `key_cancel(key)` | 8 | |
| `button_down(button, point)`, `touch_down(finger, point)` | 16 | 16 |
| `button_up(button, point)`, `button_cancel(button, point)` | 16 | |
| `touch_up(finger, point)`, `touch_cancel(finger, point)` | 16 | |
| `move(point)`, `touch_move(finger, point)` | 16 | |
| `scroll(point, amount)` | 24 | |

A *release* is an `up` or a cancel. A cancel says that its press was abandoned, so don't click or
drop anything for it, and it's never delivered as an `up`. On this page, a *click* is any press,
repeat or release, even a key's.

A ring's size is a multiple of 8, and at least 32, and a batch holds at least one event. A bad size
panics. A queue allocates about 2.6 times its ring, and never more than three times.

## Merging

Every event is kept as it came until one doesn't fit. From then until you've emptied the queue, the
motion between any two clicks shrinks to the pointer's newest movement, each finger's newest
movement, and the scrolls. Movements merge past any scrolls.

A scroll is added to the newest waiting scroll if they have exactly the same position and modifiers,
there's no click between them, and the sum fits in 32 bits. Movements between them don't matter, and
the sum has the newer one's time. Otherwise it stays apart and needs its own room. It's never added
to an older scroll, and two that stayed apart aren't tried again.

The summary's `merged` counts each time that two events became one, whatever the push returned.
Merging has these limits:

- **It loses a path.** A drawn curve becomes a line, and a drag away and back can look like a tap.
- **Scrolling while the mouse moves can fill the ring.** It takes 170 scrolls at new positions to
  fill 4 KB, and new presses are then refused. If your application doesn't care where it's scrolled,
  push every scroll at one position.
- Movements don't merge across a key's events, since a shortcut can act where the pointer is. So
  4 KB holds 256 keystrokes with the mouse still, but 85 if it keeps moving.
- Scrolls in opposite directions add up too, so a list that stops at its end may finish elsewhere
  than it would have.

## Refusals

`push` returns one of these, which you're free to ignore.

| Outcome | Meaning |
|-|-|
| `queued`, `merged` | The event was admitted. |
| `no_room` | It doesn't fit, even after merging. For a press, its release counts too. Or it's a press that follows a lost one, as below. |
| `not_down` | It's a release, a repeat or a finger's movement, whose press wasn't admitted. |
| `already_down` | It's a second press of a button or a finger. A key's is taken as `key_repeat`. |

**Once a press is `no_room`, so is every later press,** even if it would fit, so that Delete can't
arrive without the click that chose its file. That ends at the next drain, however few events it
takes, or at a discard that throws something away. A second press of something that's down is still
`already_down` or a repeat, and no other event is held up.

The summary counts the refused `presses`, `repeats`, `releases`, `moves` and `scrolls`, and
`total()` adds up just those five. `scroll_x` and `scroll_y` add up the refused scrolls, whatever
their position or modifiers. They're for accounting, so don't apply them as a scroll.

## Asking what's down, and where

| Call | Answer |
|-|-|
| `is_down(input)` | Whether `:key(key)`, `:button(button)` or `:finger(finger)` is down. It is from its admitted press until its release is pushed. |
| `down()` | An iterator over each `Input` that's down, oldest press first. A `for` over it doesn't allocate, and `down().list()` does. |
| `pointer_position()` | That of the newest `move` or button event, even a refused one, or none before the first. Touches and scrolls don't change it. |
| `finger_position(finger)` | That of its admitted press, or of its newest movement since, even one refused for room. It's none if the finger isn't down. |

**The answers follow what has been pushed, so they can be ahead of the events delivered so far.**
Draining and discarding never change them, and they're right even if movements were refused.

## Losing focus

The queue can only deliver a release that you push, and most platforms stop reporting them when a
window loses focus. So call `queue.cancel_all(time, modifiers)` then, as demo/focus/main.stet does.

It cancels everything that's down, and returns how many things that was. The newest press goes
first, whatever has repeated or been refused, so a Shift held before a drag outlasts the drag. Each
cancel has your time and modifiers, and the position of the pointer or its finger.

It's the same as pushing those cancels one by one. So waiting events are delivered first, a late
release, repeat or finger's movement is `not_down`, and with nothing down it changes nothing.

## After a loading screen

`queue.discard_stale()` throws away the input that's waiting, and frees its room at once. It returns
how many events that was, counting merged ones as one, and adds that to the summary's `discarded`.
Only two things stay: the release of a press that you've been given, so that nothing sticks, and the
press of something that's still down.

**Each `up` that stays becomes a cancel,** with the same time, modifiers, position and place in the
order, so a drag that was aborted during loading isn't completed. That happens even if nothing is
thrown away, and doesn't count as discarded. Discarding has these limits:

- A release that's pushed later is delivered as it came.
- A press that's still down stays even if it's half of a chord, so S can arrive without its Ctrl.
- Calling `cancel_all` first gets rid of those presses, but also cancels keys that the user is
  really holding. A repeat that's reported as `key_down` is then a new press.
- A refused press stays refused. Discard now and then during a long load, to keep room free.
- A finger that stays arrives where it was pressed. Ask `finger_position` where it is now, and
  `pointer_position` where to draw the cursor.

## Threads and speed

A queue has no lock of its own. To push from another thread, put it behind a `locked port`, as
tests/threads.tests does.

These times are from a shared Xeon. Pushing and draining an event took 8 to 35 ns (bench/main.stet).

- **A push** takes longer the more things are down. For a given number of those, a stall's time
  grows in step with its events, and its longest push with the ring. Starting to merge a ring full
  of scrolls that stay apart took 0.003 ms at 4 KB, and 1 ms at 1 MB.
- **Cancelling and asking** take time at most in step with the number of things down. Cancelling all
  131,328 that have an id took 2 ms.
- **Discarding** takes time in step with what's waiting, for a given number of things down at once.
  A ring full of keystrokes took 0.01 ms at 4 KB, and 1.6 ms at 1 MB. A crowd costs more: 14 ms with
  2,256 things down at once, and 49 s with all 131,328.

## What's proved

These hold for a ring of any size, and any pushes, drains, cancels and discards in any order. An
admitted event no longer counts here once you discard it, or the event that it was merged into.

- **Nothing sticks.** The release of an admitted press is never refused. Once you've drained the
  queue, you've been given a release for each press that you were given, if one was pushed after it.
  You never get a release or a repeat without its press, or two presses with no release between.
- **Order is kept.** A drain hands over the oldest events, until the batch is full or the queue is
  empty. You get what was admitted, once and in order, with only some motion left out. Nothing is
  changed but a merged scroll's amount, a key's second press, and an `up` that a discard keeps.
- **Clicks land where they happened.** Between any two clicks, you get the newest admitted movement
  of the pointer and of each finger, and the newest scroll's position.
- **Scrolls land where they were made.** Between any two clicks, the delivered scrolls add up
  exactly to the admitted ones, for each position and each state of the modifiers.
- **A refusal has its reason.** `not_down` and `already_down` come exactly when "Refusals" says, and
  `no_room` only if the event doesn't fit beside what's waiting and the room reserved for releases,
  or is a press that follows a lost one. By then, the pointer and each finger have at most one
  waiting movement between any two clicks, and a movement that could replace one always fits.
- **No press gets in behind a lost one** until the next drain, whose summary counts a refused press,
  or a discard that throws something away. Either of those ends the hold-up.
- **Nothing vanishes uncounted.** Each event that's refused, merged away or discarded is counted
  once, under its kind, in the next drain's summary. Once you've drained until the queue is empty,
  those and the events delivered add up exactly to those pushed and the cancels from `cancel_all`.
- **What's down is what you'd have down** if you drained the queue now. `down()` lists each such
  thing once, oldest press first, and positions are as the table under "Asking" says.
- **Losing focus leaves nothing down.** However full the queue is, `cancel_all` keeps what's waiting
  and adds exactly one cancel for each thing that was down, as "Losing focus" says.
- **Discarding leaves no whole click, tap or keystroke,** and no `up`, repeat, movement or scroll.
  It keeps just the two things given above, in order. With nothing waiting, it changes nothing.
- **Pushing, draining, cancelling, discarding and asking always end, and never allocate.** Nor do
  they panic, except where a push or a discard adds to the summary's counts.

The proofs don't rule out a panic in that counting, or in `Refusals.total`. As they're written,
those only panic after 2^63 events with no drain. `stet add` reports other possible panics too,
since it doesn't use the proofs.

The claims are on the queue's methods in input_queue.stet, and on a whole session in proved.stet.
push_rules.stet spells out the rules of `push`, terms.stet defines what the claims say of events,
and lemmas/ has the lemmas that they share.

## What's only tested

These are tested on examples, and against a plain version of the queue on generated sessions:

- Merging starts only when an event doesn't fit, and stops once you've emptied the queue.
- Scrolls merge just as "Merging" says, and nothing is refused for room that this would free.
- `push` chooses rightly between `queued` and `merged` for a movement or a scroll.

Sharing a queue behind a lock is only tested too, as are the limits on time and memory, which
test/linear_time.sh and test/limits.sh check by counting work and bytes.
