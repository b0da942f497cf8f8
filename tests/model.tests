// Compares the queue with a plain version, which keeps whole events in a list.

import input_queue { Action, Amount, Batch, Event, Input, Outcome, Point, Queue, Refusals }
import ./sessions { Step, Words, input_of, is_press, is_release, mover, session, up_to_cancel }

type PlainQueue {
  bytes: Int,
  events: List<Event> = [],
  release_bytes: Map<Input, Int> = Map(),  // For each input that's down, oldest press first.
  is_merging: Bool = false,
  refused: List<Action> = [],
  discarded: Int = 0,
  merged: Int = 0,
  takes_presses: Bool = true,
  history: List<(Action, Outcome)> = [],  // All that was ever pushed.
}

fn bytes_of(action: Action) -> Int {
  match action {
    :key_down(_) | :key_repeat(_) | :key_up(_) | :key_cancel(_) => 8
    :scroll(_, _) => 24
    else => 16
  }
}

fn combined(older: Event, newer: Event) -> Event? {
  :scroll(older_at, a) = older.action else return newer
  :scroll(at, b) = newer.action else return newer
  if older_at != at or older.modifiers != newer.modifiers { return none }
  sum = Amount { x: try i32.of(Int(a.x) + b.x), y: try i32.of(Int(a.y) + b.y) }
  Event { ..newer, action: :scroll(at, sum) }
}

// While merging, motion is combined with its source's newest event, unless a click is between them.
fn PlainQueue.append(edit self, event: Event) {
  source = mover(event.action)
  found = @events.find_last_where(e => mover(e.action) is none or mover(e.action) == source)
  var newest = event
  if @is_merging
      and source is not none
      and found is some(at)
      and mover(@events[at].action) == source {
    if combined(@events[at], event) is some(both) {
      _ = @events.remove(at)
      newest = both
      @merged += 1
    }
  }

  @events.push(newest)
}

// Adds the event to a copy, and keeps the copy if everything in it fits.
fn PlainQueue.try_adding(edit self, event: Event) -> Outcome {
  var next = copy self
  next.append(event)
  if input_of(event.action) is some(name) {
    if is_press(event.action) { next.release_bytes[name] = bytes_of(event.action) }
    if is_release(event.action) { next.release_bytes.retain((other, _) => other != name) }
  }

  needed = next.events.sum(e => bytes_of(e.action)) + next.release_bytes.values().sum()
  if needed > @bytes { return :no_room }
  outcome: Outcome = if next.events.size > @events.size { :queued } else { :merged }
  self = next
  outcome
}

fn PlainQueue.push(edit self, event: Event) -> Outcome {
  outcome = @offer(event)
  @history.push((event.action, outcome))
  outcome
}

fn PlainQueue.pointer_position(self) -> Point? {
  for (action, _) in reverse @history {
    if action is :move(at) | :button_down(_, at) | :button_up(_, at) | :button_cancel(_, at) {
      return at
    }
  }

  none
}

fn PlainQueue.finger_position(self, finger: u16) -> Point? {
  if not @release_bytes.has(:finger(finger)) { return none }
  for (action, outcome) in reverse @history {
    if action is :touch_down(id, at) and id == finger and outcome == :queued { return at }
    if action is :touch_move(id, at) and id == finger { return at }
  }

  panic("a finger that's down was pressed")
}

fn PlainQueue.offer(edit self, event: Event) -> Outcome {
  if input_of(event.action) is some(name) {
    is_down = @release_bytes.has(name)
    if is_down and event.action is :key_down(key) {
      return @add(Event { ..event, action: :key_repeat(key) })
    }

    if is_down == is_press(event.action) {
      @refused.push(event.action)
      return if is_down { :already_down } else { :not_down }
    }
  }

  @add(event)
}

fn PlainQueue.add(edit self, event: Event) -> Outcome {
  var outcome: Outcome = :no_room
  if @takes_presses or not is_press(event.action) { outcome = @add_if_it_fits(event) }
  if outcome == :no_room { @refused.push(event.action) }
  if outcome == :no_room and is_press(event.action) { @takes_presses = false }
  outcome
}

fn PlainQueue.add_if_it_fits(edit self, event: Event) -> Outcome {
  var outcome = @try_adding(event)
  if outcome == :no_room and not @is_merging {
    @is_merging = true
    for queued in replace(edit @events, []) { @append(queued) }
    outcome = @try_adding(event)
  }

  outcome
}

fn PlainQueue.cancel_all(edit self, time: u32, modifiers: u8) -> Int {
  down = @release_bytes.keys()
  for input in reverse down {
    action: Action = match input {
      :key(id) => :key_cancel(id)
      :button(id) => :button_cancel(id, @pointer_position() else panic("it was pressed"))
      :finger(id) => :touch_cancel(id, @finger_position(id) else panic("it's down"))
    }

    _ = @push(Event { time, action, modifiers })
  }

  down.size
}

// Only a press or a release whose other half isn't waiting is worth keeping.
fn PlainQueue.is_stale(self, at: Int) -> Bool {
  action = @events[at].action
  if is_press(action) {
    @events[at + 1..].any(e => is_release(e.action) and input_of(e.action) == input_of(action))
  } else if is_release(action) {
    @events[..at].any(e => is_press(e.action) and input_of(e.action) == input_of(action))
  } else {
    true
  }
}

fn PlainQueue.discard_stale(edit self) -> Int {
  if @events.is_empty() { return 0 }
  var kept = List<Event>()
  for at, event in @events {
    if not @is_stale(at) {
      kept.push(Event { ..event, action: up_to_cancel(event.action) })
    }
  }

  count = @events.size - kept.size
  @events = kept
  @discarded += count
  if count > 0 { @takes_presses = true }
  if @events.is_empty() { @is_merging = false }
  count
}

fn PlainQueue.drain(edit self, max_events: Size) -> (List<Event>, Refusals) {
  events = copy @events.first_items(max_events)
  @events.remove_range(0, events.size)
  @takes_presses = true
  if @events.is_empty() { @is_merging = false }
  refused = replace(edit @refused, [])
  (events, summary(refused, replace(edit @discarded, 0), replace(edit @merged, 0)))
}

fn summary(refused: [Action], discarded: Int, merged: Int) -> Refusals {
  amounts = refused.filter_map(a => if a is :scroll(_, amount) { some(amount) } else { none })
  Refusals {
    presses: refused.count(is_press),
    repeats: refused.count(action => action is :key_repeat(_)),
    releases: refused.count(is_release),
    moves: refused.count(action => action is :move(_) | :touch_move(_, _)),
    scrolls: amounts.size,
    scroll_x: amounts.sum(amount => Int(amount.x)),
    scroll_y: amounts.sum(amount => Int(amount.y)),
    discarded,
    merged,
  }
}

// Plays the steps on both, and compares every answer after each one.
fn compare(words: Words, steps: [Step]) {
  var queue = Queue.new(8 * words), plain = PlainQueue { bytes: 8 * words }
  inputs =
    Set.of(steps.filter_map(step => if step is :push(e) { input_of(e.action) } else { none }))
  for step in steps + [:drain(words)] {
    match step {
      :push(event) => expect queue.push(event) == plain.push(event)
      :drain(max_events) => {
        var batch = Batch.new(max_events)
        queue.drain(edit batch)
        (events, refused) = plain.drain(max_events)
        expect batch.events() == events
        expect batch.refused == refused
      }
      :cancel_all(time, modifiers) =>
        expect queue.cancel_all(time, modifiers) == plain.cancel_all(time, modifiers)
      :discard_stale => expect queue.discard_stale() == plain.discard_stale()
    }

    expect queue.is_empty() == plain.events.is_empty()
    expect queue.down().list() == plain.release_bytes.keys()
    expect queue.pointer_position() == plain.pointer_position()
    for input in inputs {
      expect queue.is_down(input) == plain.release_bytes.has(input)
      if input is :finger(id) {
        expect queue.finger_position(id) == plain.finger_position(id)
      }
    }
  }
}

test "the queue agrees with the plain one over a long session" (words: Words, seed: u32) {
  compare(words, session(seed))
}

test "the queue agrees with the plain one when focus is lost" (words: Words, seed: u32) {
  compare(words, session(seed, cancels: true))
}

test "the queue agrees with the plain one when stale input is discarded" (words: Words, seed: u32) {
  compare(words, session(seed, cancels: each(false, true), discards: true))
}

test "the queue agrees with the plain one on any events" (words: Words, events: List<Event>) {
  compare(words, events.map(event => Step.push(event)))
}
