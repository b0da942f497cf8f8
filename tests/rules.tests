// Checks the rules in NOTES.md from the application's side, by comparing what was sent with what
// arrived. Unlike the plain version, these tests know nothing of when or how the queue merges.

import input_queue { Action, Amount, Batch, Event, Input, Point, Queue, Refusals }
import ./sessions { Words, control, is_press, is_release, mover, session }

data Run {
  admitted: List<Event> = [],
  refused: List<Event> = [],
  delivered: List<Event> = [],
  summaries: List<Refusals> = [],
}

fn Run.push(edit self, edit queue: Queue, event: Event) {
  if queue.push(event).is_refused() { @refused.push(event) } else { @admitted.push(event) }
}

fn Run.drain(edit self, edit queue: Queue, max_events: Size) {
  var batch = Batch.new(max_events)
  queue.drain(edit batch)
  @delivered.extend(batch.events())
  @summaries.push(batch.refused)
}

fn release_of(press: Action) -> Action? {
  match press {
    :key_down(key) => :key_up(key)
    :button_down(button, _) => :button_up(button, Point { x: 0, y: 0 })
    :touch_down(finger, _) => :touch_up(finger, Point { x: 0, y: 0 })
    else => none
  }
}

// Plays a session, after which the user lets go of everything and the application catches up.
fn play(words: Words, seed: u32) -> Run {
  var queue = Queue.new(8 * words), run = Run {}
  for step in session(seed) {
    match step {
      :push(event) => run.push(edit queue, event)
      :drain(max_events) => run.drain(edit queue, max_events)
    }
  }

  releases = Set.of((run.admitted + run.refused).filter_map(event => release_of(event.action)))
  for n, action in releases.keys() { run.push(edit queue, Event { time: u32(1000 + n), action }) }

  run.drain(edit queue, words)
  expect queue.is_empty()
  run
}

test "each press gets the user's very next release, and nothing sticks" (words: Words, seed: u32) {
  run = play(words, seed)
  releases = (run.admitted + run.refused).filter(e => is_release(e.action)).sorted_by(e => e.time)
  var due = Map<Input, Event>()
  for event in run.delivered {
    name = control(event.action) else continue
    expect due.has(name) != is_press(event.action)
    if is_press(event.action) {
      due[name] = releases.first_where(e => e.time > event.time and control(e.action) == name)
        else panic("the user lets go of everything")
    } else if is_release(event.action) {
      expect due.swap_remove(name) == event
    }
  }

  expect due.is_empty()
}

// What an application knows when it gets a press, a repeat or a release, or runs out of events.
data View {
  time: u32?,
  positions: Map<Text, Point> = Map(),
  scrolled: Map<(Point, u8), (Int, Int)> = Map(),  // For each position and state of the modifiers.
}

fn views(events: [Event]) -> List<View> {
  var view = View { time: none }, seen = List<View>()
  for event in events {
    name = mover(event.action) else {
      seen.push(View { ..view, time: event.time })
      continue
    }

    if event.action is :move(at) | :touch_move(_, at) | :scroll(at, _) { view.positions[name] = at }
    if event.action is :scroll(at, amount) {
      (x, y) = view.scrolled.get((at, event.modifiers)) else (0, 0)
      view.scrolled[(at, event.modifiers)] = (x + amount.x, y + amount.y)
    }
  }

  seen + [view]
}

test "at each click, positions and scroll totals are as if nothing merged" (
  words: Words,
  seed: u32,
) {
  run = play(words, seed)
  expect views(run.delivered) == views(run.admitted)
}

test "events arrive in order, and at most once" (words: Words, seed: u32) {
  delivered = play(words, seed).delivered
  for i in 1..delivered.size { expect delivered[i - 1].time < delivered[i].time }
}

test "no press is admitted between a lost one and the drain that reports it" (
  words: Words,
  seed: u32,
) {
  var queue = Queue.new(8 * words), run = Run {}, has_gap = false
  for step in session(seed) {
    match step {
      :push(event) => {
        is_new_press = is_press(event.action)
          and control(event.action) is some(input)
          and not queue.is_down(input)
        outcome = queue.push(event)
        if is_new_press and has_gap { expect outcome == :no_room }
        if is_new_press and outcome == :no_room { has_gap = true }
      }
      :drain(max_events) => {
        run.drain(edit queue, max_events)
        if has_gap { expect run.summaries[run.summaries.size - 1].presses > 0 }
        has_gap = false
      }
    }
  }
}

fn scrolled_down(events: [Event]) -> Int {
  events.sum(event => if event.action is :scroll(_, amount) { Int(amount.y) } else { 0 })
}

test "the summaries account for all that didn't arrive" (words: Words, seed: u32) {
  run = play(words, seed)
  expect run.summaries.sum(summary => summary.total()) == run.refused.size
  lost = run.summaries.sum(summary => Int(summary.scroll_y))
  expect scrolled_down(run.delivered) + lost == scrolled_down(run.admitted + run.refused)
}

test "the events delivered, refused, discarded and merged add up to those pushed" (
  words: Words,
  seed: u32,
  focus_lost: List<u8>,
  loaded: List<u8>,
) {
  var queue = Queue.new(8 * words), run = Run {}, cancels = 0
  for n, step in session(seed) {
    match step {
      :push(event) => run.push(edit queue, event)
      :drain(max_events) => run.drain(edit queue, max_events)
    }

    number = u8.of(n) else continue
    if focus_lost.has(number) { cancels += queue.cancel_all(number) }
    if loaded.has(number) { queue.discard_stale() }
  }

  run.drain(edit queue, words)
  missing = run.summaries.sum(summary => summary.total() + summary.discarded + summary.merged)
  expect run.delivered.size + missing == run.admitted.size + run.refused.size + cancels
}

test "no flood of motion costs a keystroke" {
  // This is just enough for ten fingers to land, move and lift, a move, a scroll and a keystroke.
  var queue = Queue.new(10 * 48 + 16 + 24 + 16), run = Run {}
  at = Point { x: 0, y: 0 }
  for finger in 0..10 {
    run.push(edit queue, Event { time: 0, action: :touch_down(u16(finger), at) })
  }

  for n in 0..each(1, 19, 20, 21, 5000) {
    action: Action = match n % 12 {
      10 => :move(at)
      11 => :scroll(at, Amount { x: 0, y: 120 })
      else => :touch_move(u16(n % 12), at)
    }

    run.push(edit queue, Event { time: 0, action })
  }

  run.push(edit queue, Event { time: 0, action: :key_down(30) })
  expect run.refused.is_empty()
}

// Makes a session's scrolls small, so that no sum of them overflows.
fn with_small_amount(event: Event) -> Event {
  :scroll(at, amount) = event.action else return event
  Event { ..event, action: :scroll(at, Amount { x: amount.x % 100, y: amount.y % 100 }) }
}

fn peek(queue: Queue, max_events: Size) -> List<Event> {
  var spare = copy queue, run = Run {}
  run.drain(edit spare, max_events)
  run.delivered
}

test "nothing is refused for room while two neighbors could merge" (words: Words, seed: u32) {
  var queue = Queue.new(8 * words), run = Run {}
  for step in session(seed) {
    match step {
      :drain(max_events) => run.drain(edit queue, max_events)
      :push(event) => if queue.push(with_small_amount(event)) == :no_room {
        var newest = Map<Text, Event>()  // Each source's, since the last click.
        for each_event in peek(queue, words) + [event] {
          if mover(each_event.action) is some(name) {
            if newest.get(name) is some(older) {
              expect older.action is :scroll(a, _)
                and each_event.action is :scroll(b, _)
                and (a != b or older.modifiers != each_event.modifiers)
            }

            newest[name] = each_event
          } else {
            newest.clear()
          }
        }
      }
    }
  }
}

// What an application has down once it has had these events, oldest press first.
fn down_after(events: [Event]) -> List<Input> {
  var down = List<Input>()
  for event in events {
    input = control(event.action) else continue
    if is_press(event.action) { down.push(input) }
    if is_release(event.action) { down.retain(other => other != input) }
  }

  down
}

test "what's down is what the application would have down if it drained now" (
  words: Words,
  seed: u32,
) {
  var queue = Queue.new(8 * words), run = Run {}
  for step in session(seed) {
    match step {
      :push(event) => run.push(edit queue, event)
      :drain(max_events) => run.drain(edit queue, max_events)
    }

    expect queue.down().list() == down_after(run.delivered + peek(queue, words))
  }
}

test "losing focus at any moment cancels each thing once, and leaves nothing stuck" (
  words: Words,
  seed: u32,
) {
  var queue = Queue.new(8 * words), run = Run {}
  for step in session(seed) {
    match step {
      :push(event) => run.push(edit queue, event)
      :drain(max_events) => run.drain(edit queue, max_events)
    }

    var unfocused = copy queue
    count = unfocused.cancel_all(1000)
    (before, after) = (peek(queue, words), peek(unfocused, words))
    expect count == down_after(run.delivered + before).size
    expect after.size == before.size + count and after[..before.size] == before
    expect down_after(run.delivered + after).is_empty()
  }
}

test "discarding at any moment leaves no whole click, nothing stuck and nothing uncounted" (
  words: Words,
  seed: u32,
) {
  var queue = Queue.new(8 * words), run = Run {}
  for step in session(seed) {
    match step {
      :push(event) => run.push(edit queue, event)
      :drain(max_events) => run.drain(edit queue, max_events)
    }

    var loaded = copy queue, batch = Batch.new(words)
    count = loaded.discard_stale()
    loaded.drain(edit batch)
    (before, after) = (peek(queue, words), batch.events())
    expect count == before.size - after.size and batch.refused.discarded == count
    expect loaded.down().list() == down_after(run.delivered + before)
    expect loaded.down().list() == down_after(run.delivered + after)
    for at, press in before {
      if not is_press(press.action) { continue }
      own = before[at..].filter(e => control(e.action) == control(press.action))
      end = own.find_where(e => is_release(e.action)) else continue
      expect not own[..end + 1].any(e => after.any(kept => kept.time == e.time))
    }
  }
}

test "no up outlasts a discard at any moment, and nothing sticks" (words: Words, seed: u32) {
  var queue = Queue.new(8 * words), run = Run {}
  for step in session(seed) {
    match step {
      :push(event) => run.push(edit queue, event)
      :drain(max_events) => run.drain(edit queue, max_events)
    }

    var loaded = copy queue
    loaded.discard_stale()
    after = peek(loaded, words)
    expect not after.any(e => e.action is :key_up(_) | :button_up(_, _) | :touch_up(_, _))
    expect down_after(run.delivered + after) == queue.down().list()
  }
}
