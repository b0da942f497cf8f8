# input_queue

A small ring for keyboard, pointer and touch events. When your application stalls, it merges
movements and scrolls to make room, and it admits a press only if it can also reserve room for the
release, so no key sticks. Once it's made, it never allocates.

Add it to a project with `stet add PATH/TO/THIS/FOLDER local/input_queue`, and then:

```stet
import local/input_queue { Batch, Event, Point, Queue }

fn main() {
  var queue = Queue.new(4096)  // The ring's size, in bytes.
  var batch = Batch.new(64)  // The most events to take at once.

  // Wherever input arrives:
  for x in 1..=1000 { queue.push(Event { time: u32(x), action: :move(Point { x: i32(x), y: 5 }) }) }
  queue.push(Event { time: 1001, action: :button_down(1, Point { x: 1000, y: 5 }) })
  queue.push(Event { time: 1002, action: :button_up(1, Point { x: 1000, y: 5 }) })

  // Once a frame. Drain even an empty queue, since it may have refusals to report.
  loop {
    queue.drain(edit batch)
    for event in batch.events() { Console.print("{event.time} {event.action}") }
    if batch.refused.total() > 0 { Console.print("{batch.refused.total()} were refused") }
    if queue.is_empty() { break }
  }
}
```

```text
1000 move(Point { x: 1000, y: 5 })
1001 button_down(1, Point { x: 1000, y: 5 })
1002 button_up(1, Point { x: 1000, y: 5 })
```

demo/main.stet shows a longer stall, in which the ring runs out of room. Build it with
`stet build demo/main.stet -o tmp/demo`.

## Events

An `Event` has an `action`, a `time`, and eight bits of `modifiers`. Ids, units and the meaning of
those bits are up to you. events.stet has the types.

| Action | Bytes in the ring | Also reserves |
|-|-|-|
| `key_down(key)` | 8 | 8 |
| `key_repeat(key)`, `key_up(key)`, `key_cancel(key)` | 8 | |
| `button_down(button, point)`, `touch_down(finger, point)` | 16 | 16 |
| `button_up(button, point)`, `button_cancel(button, point)` | 16 | |
| `touch_up(finger, point)`, `touch_cancel(finger, point)` | 16 | |
| `move(point)`, `touch_move(finger, point)` | 16 | |
| `scroll(point, amount)` | 24 | |

A cancel says that a press was abandoned, so don't click or drop anything for it. It's a release
under every rule here, and it's delivered as a cancel, never as an `up`.

A ring's size is a multiple of 8, and at least 32. A queue allocates about 2.6 times that, and
never more than three times: the ring, 1⅛ as much to track what's down and where, and half as much
to find the motion that can be merged. For a ring of 4 KB, that's 10,758 bytes.

## Losing focus

Most platforms stop reporting releases when a window loses focus, so call `cancel_all` then. This is
demo/focus/main.stet:

```stet
import local/input_queue { Batch, Event, Point, Queue }

fn main() {
  var queue = Queue.new(4096), batch = Batch.new(64)

  // The user holds Alt, and drags.
  queue.push(Event { time: 1, action: :key_down(56) })
  queue.push(Event { time: 2, action: :button_down(1, Point { x: 10, y: 10 }) })
  queue.push(Event { time: 3, action: :move(Point { x: 50, y: 60 }) })
  for input in queue.down() { Console.print("{input} is down") }

  // The window loses focus, so the platform will never report those releases.
  queue.cancel_all(time: 4, modifiers: 0)

  queue.drain(edit batch)
  for event in batch.events() { Console.print("{event.time} {event.action}") }
}
```

```text
key(56) is down
button(1) is down
1 key_down(56)
2 button_down(1, Point { x: 10, y: 10 })
3 move(Point { x: 50, y: 60 })
4 button_cancel(1, Point { x: 50, y: 60 })
4 key_cancel(56)
```

It cancels every key, button and finger that's down, and returns how many that was. The newest press
goes first, so a Shift held before a drag outlasts the drag. A repeat or a refused press doesn't
change that order. Each cancel has your time and modifiers, and the position of the pointer or its
finger, as given below.

It's the same as pushing those cancels one by one. So waiting events are delivered first, a late
release, repeat or finger's movement is `not_down`, and with nothing down it changes nothing.

## After a loading screen

`queue.discard_stale()` throws away the input that's waiting, and returns how many events that was,
counting merged ones as one. Their room is free at once. The next drain adds them up in
`batch.refused.discarded`, which isn't part of `total()` or the scroll sums.

Only two things stay: the release of a press that you've been given, so that nothing sticks, and the
press of something that's still down. Discarding changes none of the answers below, so you can draw
the cursor at `pointer_position()`.

**Each `up` that stays becomes a cancel,** with the same time, modifiers, position and place in the
order, so a drag that was aborted during loading isn't completed. That happens even if nothing is
thrown away, and doesn't count as discarded. A release that's pushed later is delivered as it came.

Discarding has these limits:

- A press that's still down stays even if it's half of a chord, so S can arrive without its Ctrl.
- Calling `cancel_all` first gets rid of those presses, but also cancels keys that the user is
  really holding. A repeat that's reported as `key_down` is then a new press.
- A refused press stays refused. Discard now and then during a long load, to keep room free.
- A finger that stays arrives where it was pressed. Ask `finger_position` where it is now.

## Asking what's down, and where

| Call | Answer |
|-|-|
| `is_down(input)` | Whether `:key(key)`, `:button(button)` or `:finger(finger)` is down. It is from its admitted press until its release is pushed. |
| `down()` | An iterator over each `Input` that's down, oldest press first. A `for` over it doesn't allocate, and `down().list()` does. |
| `pointer_position()` | That of the newest `move` or button event, even a refused one, or none before the first. Touches and scrolls don't change it. |
| `finger_position(finger)` | That of its admitted press, or of its newest movement since, even one refused for room. It's none if the finger isn't down. |

**The answers follow what has been pushed, so they can be ahead of the events delivered so far.** A
drain never changes them. If a summary shows refused movements, they say where things really are.

## Merging

Every event is kept as it came until one doesn't fit. From then until you've emptied the queue,
each stretch of motion between presses, repeats and releases shrinks to the pointer's newest
movement, each finger's newest movement, and its scrolls. Movements merge past any scrolls.

A scroll is added to the newest waiting scroll if they have exactly the same position and modifiers,
there's no press, repeat or release between them, and the sum fits in 32 bits. Movements between
them don't matter, and the sum has the newer one's time. Otherwise it stays apart and needs its own
room, or is refused. It's never added to an older scroll, and two that stayed apart aren't tried
again.

Scrolls in opposite directions add up too, so a list that stops at its end may finish elsewhere than
it would have. Movements never merge across a key's events, since a shortcut can act where the
pointer is.

**Scrolling while the mouse moves can fill the ring.** Each scroll at a new position takes 24
bytes, so 170 of them fill 4 KB, and new presses are then refused. If your application doesn't care
where it's scrolled, push every scroll at one position.

**Merging loses a path.** A drawn curve becomes a line, and a drag away and back can look like a
tap. `batch.refused.merged` counts the events lost to merging since the drain before: 1 for each
time that two events became one, whatever the push returned. They aren't part of `total()`, and a
discard leaves the count as it is. It goes to the next drain, so **it can come in an earlier batch
than the events concerned.**

## Refusals

`push` returns one of these, which you're free to ignore.

| Outcome | Meaning |
|-|-|
| `queued`, `merged` | The event was admitted. |
| `no_room` | It doesn't fit, even after merging. For a press, its release counts too. Or it's a press that follows a lost one, as below. |
| `not_down` | It's a release, a repeat or a finger's movement, whose press wasn't admitted. |
| `already_down` | It's a second press of a button or a finger. A key's is taken as `key_repeat`. |

**Once a press is `no_room`, so is every later press,** even if it would fit, so that Delete can't
arrive without the click that chose its file. That ends at the next drain, however few events it
takes, or at a discard that throws something away. A second press of something that's down is still
`already_down` or a repeat, and no other event is held up.

`batch.refused` counts the `presses`, `repeats`, `releases`, `moves` and `scrolls` that were refused
since the last drain, and adds up those scrolls in `scroll_x` and `scroll_y`. These sums cover all
refused scrolls, whatever their position or modifiers. They're for accounting, so don't apply them
as a scroll.

The queue can only deliver a release that you push. If your platform stops reporting them, call
`cancel_all`.

## Threads and speed

A queue has no lock of its own. To push from another thread, put it behind a `locked port`, as
tests/threads.tests does.

Pushing and draining an event took 8 to 35 ns on a shared Xeon, depending on the kind of input and
how busy the machine was (bench/main.stet). A push takes longer the more keys, buttons and fingers
are down. For a given number of those, a stall's time grows in step with its events, whoever rests
and whoever moves, and its longest push grows in step with the ring. That's usually the one push
that goes over the whole ring to merge it. With a resting finger and a ring full of scrolls that
stay apart, it took 0.003 ms at 4 KB, 0.05 ms at 64 KB and 1 ms at 1 MB.

Cancelling and asking take time at most in step with the number of things down. Cancelling every key,
button and finger that has an id, which is 131,328 of them, took 2 ms.

For a given number of things down at once, discarding takes time in step with what's waiting. A ring
full of keystrokes took 0.01 ms at 4 KB and 1.6 ms at 1 MB. Each release is looked for among what
was down, so a crowd costs more: 14 ms with 2,256 things down at once, and 49 s with all 131,328.

## What's proved

These hold for a ring of any size, and any pushes, drains and calls of `cancel_all` and
`discard_stale` in any order. A "click" here is any press, repeat or release, even a key's. An event
is "admitted" if it wasn't refused, but it no longer counts once you discard it, or the event that
it was merged into.

- **Nothing sticks.** The release of an admitted press is never refused. Once you've drained the
  queue, you've been given a release for each press that you were given, if one was pushed after it.
  You never get a release or a repeat without its press, or two presses with no release between.
- **Losing focus leaves nothing stuck.** However full the queue is, `cancel_all` keeps what's waiting
  and adds exactly one cancel for each thing that was down, newest press first, with your time and
  modifiers. None of them is refused, and nothing is down afterward.
- **Discarding leaves no whole click, tap or keystroke,** and no `up`, repeat, movement or scroll.
  It keeps only the releases of presses that you've been given, and the presses of things that are
  still down. They stay in order and unchanged, except that each `up` becomes its cancel. Each event
  that goes is counted once, in the next drain's `discarded` and in no other count. With nothing
  waiting, it changes nothing.
- **What's down is what you'd have down** if you drained the queue now. `down()` lists each such
  thing once, oldest press first.
- **Positions are as the table under "Asking" says,** whatever was merged, refused, drained or
  discarded, and `cancel_all` puts its cancels at them.
- **Clicks land where they happened.** Each admitted click is delivered once, in order and
  unchanged, except that a key's second press becomes a repeat, and a discard makes an `up` a
  cancel. Between any two clicks, you get the newest admitted movement of the pointer and of each
  finger, and the newest scroll's position.
- **Scrolls land where they were made.** Between any two clicks, and so over a session, the
  delivered scrolls add up exactly to the admitted ones, for each position and each state of the
  modifiers.
- **Order is kept.** What's delivered is what was admitted, in that order and with only some motion
  left out, apart from the amounts of merged scrolls and the changes to clicks just given.
- **A refusal has its reason.** `not_down` and `already_down` come exactly when the table under
  "Refusals" says, and `no_room` only if the event doesn't fit beside what's waiting and the room
  reserved for releases, or is a press that's held up by a lost one. Each refusal is counted under
  its kind, in the next drain's summary and no other.
- **No press gets in behind a lost one.** Once a press is `no_room`, none is admitted until the next
  drain, whose summary counts a refused press, or a discard that throws something away. Either of
  those ends the hold-up.
- **Nothing vanishes uncounted.** Once you've drained until the queue is empty, the events
  delivered, refused, discarded and merged add up exactly to those pushed and the cancels from
  `cancel_all`. Each event that a push merges away is counted in the next drain's `merged`.
- **Movements are merged before anything is refused for room.** By then, the pointer and each finger
  have at most one waiting movement between any two clicks, and a movement that could replace one
  always fits. Those that remain still take room, so 4 KB holds 256 keystrokes with the mouse still,
  but 85 if it keeps moving.
- **A drain** hands over the oldest events, until the batch is full or the queue is empty.
- **Pushing, draining, cancelling, discarding and asking always end, and never allocate.**
- **Draining, cancelling and asking never panic.** Nor do pushing and discarding, except where they
  add to the summary's counts.

The proofs don't rule out a panic in that counting, or in `Refusals.total`. As they're written,
those only panic after 2^63 events with no drain. `stet add` reports other possible panics too,
since it doesn't use the proofs.

The claims are on the queue's methods in input_queue.stet, and on a whole session in proved.stet.
terms.stet defines their terms.

## What's only tested

The proofs don't say when merging starts or stops, or which scrolls are added together. So these are
only tested, on generated sessions, both directly and against a plain version of the queue:

- Merging starts only when an event doesn't fit, and stops once you've emptied the queue.
- Scrolls merge just as "Merging" says, and nothing is refused for room that this would free.
- `push` chooses rightly between `queued` and `merged` for a movement or a scroll.

Sharing a queue behind a lock is only tested too, as are the limits on time and memory.
test/linear_time.sh counts the work of 204 stalls, each at two lengths, and checks that it grows in
step with them. test/limits.sh does the same for cancelling, asking and discarding, and measures
what a queue allocates.

The sizes that you give `Queue.new` and `Batch.new` are checked at run time, and a bad one panics.
