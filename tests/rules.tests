// Checks the rules in NOTES.md from the application's side, by comparing what was sent with what
// arrived. Unlike the plain version, these tests know nothing of when or how the queue merges.

import input_queue { Action, Amount, Batch, Event, Input, Outcome, Point, Queue, Refusals }
import ./sessions {
  Step, Words, each_kind_of_session, input_of, is_press, is_release, mover, session,
}
import ./windows { Window, at, scroll }

// A queue, with a record of all that has gone in and come out.
data History {
  queue: Queue,
  admitted: List<Event> = [],
  refused: List<Event> = [],
  delivered: List<Event> = [],
  summaries: List<Refusals> = [],
  cancels: Int = 0,  // How many `cancel_all` has made.
}

// What came of one step.
type Answer = pushed(Push) | drained(Refusals) | cancelled | discarded(Size)
data Push { event: Event, outcome: Outcome, is_new_press: Bool }

fn History.apply(edit self, step: Step) -> ignorable Answer {
  match step {
    :push(event) => {
      is_new_press = is_press(event.action)
        and input_of(event.action) is some(input)
        and not @queue.is_down(input)
      outcome = @queue.push(event)
      if outcome.is_refused() { @refused.push(event) } else { @admitted.push(event) }
      :pushed(Push { event, outcome, is_new_press })
    }
    :drain(max_events) => {
      var batch = Batch.new(max_events)
      @queue.drain(edit batch)
      @delivered.extend(batch.events())
      @summaries.push(batch.refused)
      :drained(batch.refused)
    }
    :cancel_all(time, modifiers) => {
      @cancels += @queue.cancel_all(time, modifiers)
      :cancelled
    }
    :discard_stale => :discarded(@queue.discard_stale())
  }
}

// Plays the steps on a new queue, and calls `check` after each one.
fn play(words: Words, steps: [Step], check: fn(History, Answer)) -> ignorable History {
  var history = History { queue: Queue.new(8 * words) }
  for step in steps {
    answer = history.apply(step)
    check(history, answer)
  }

  history
}

fn release_of(press: Action) -> Action? {
  match press {
    :key_down(key) => :key_up(key)
    :button_down(button, _) => :button_up(button, at(0, 0))
    :touch_down(finger, _) => :touch_up(finger, at(0, 0))
    else => none
  }
}

// Plays a session of pushes and drains, after which the user lets go of everything and the
// application catches up.
fn play_to_the_end(words: Words, seed: u32) -> History {
  var history = play(words, session(seed), (_, _) => {})
  pushed = history.admitted + history.refused
  releases = Set.of(pushed.filter_map(event => release_of(event.action)))
  for n, action in releases.keys() { history.apply(:push(Event { time: u32(1000 + n), action })) }

  history.apply(:drain(words))
  expect history.queue.is_empty()
  history
}

test "each press gets the user's very next release, and nothing sticks" (words: Words, seed: u32) {
  history = play_to_the_end(words, seed)
  releases =
    (history.admitted + history.refused).filter(e => is_release(e.action)).sorted_by(e => e.time)
  var due = Map<Input, Event>()
  for event in history.delivered {
    name = input_of(event.action) else continue
    expect due.has(name) != is_press(event.action)
    if is_press(event.action) {
      due[name] = releases.first_where(e => e.time > event.time and input_of(e.action) == name)
        else panic("the user lets go of everything")
    } else if is_release(event.action) {
      expect due.swap_remove(name) == event
    }
  }

  expect due.is_empty()
}

// What an application knows when it gets a press, a repeat or a release, or runs out of events.
data View {
  time: u32?,
  positions: Map<Text, Point> = Map(),
  scrolled: Map<(Point, u8), (Int, Int)> = Map(),  // For each position and state of the modifiers.
}

fn views(events: [Event]) -> List<View> {
  var view = View { time: none }, seen = List<View>()
  for event in events {
    name = mover(event.action) else {
      seen.push(View { ..view, time: event.time })
      continue
    }

    if event.action is :move(point) | :touch_move(_, point) | :scroll(point, _) {
      view.positions[name] = point
    }

    if event.action is :scroll(point, amount) {
      (x, y) = view.scrolled.get((point, event.modifiers)) else (0, 0)
      view.scrolled[(point, event.modifiers)] = (x + amount.x, y + amount.y)
    }
  }

  seen + [view]
}

test "at each click, positions and scroll totals are as if nothing merged" (
  words: Words,
  seed: u32,
) {
  history = play_to_the_end(words, seed)
  expect views(history.delivered) == views(history.admitted)
}

test "events arrive in order, and at most once" (words: Words, seed: u32) {
  delivered = play_to_the_end(words, seed).delivered
  for i in 1..delivered.size { expect delivered[i - 1].time < delivered[i].time }
}

test "no press is admitted between a lost one and the drain that reports it" (
  words: Words,
  seed: u32,
) {
  var has_lost_press = false
  play(words, each_kind_of_session(seed), (_, answer) => match answer {
    :pushed(push) => if push.is_new_press {
      if has_lost_press { expect push.outcome == :no_room }
      if push.outcome == :no_room { has_lost_press = true }
    }
    :drained(summary) => {
      if has_lost_press { expect summary.presses > 0 }
      has_lost_press = false
    }
    :cancelled => {}
    :discarded(count) => if count > 0 { has_lost_press = false }
  })
}

fn scrolled_down(events: [Event]) -> Int {
  events.sum(event => if event.action is :scroll(_, amount) { Int(amount.y) } else { 0 })
}

test "the summaries account for all that didn't arrive" (words: Words, seed: u32) {
  history = play_to_the_end(words, seed)
  expect history.summaries.sum(summary => summary.total()) == history.refused.size
  lost = history.summaries.sum(summary => Int(summary.scroll_y))
  expect scrolled_down(history.delivered) + lost
    == scrolled_down(history.admitted + history.refused)
}

test "the events delivered, refused, discarded and merged add up to those pushed" (
  words: Words,
  seed: u32,
) {
  history = play(words, each_kind_of_session(seed) + [:drain(words)], (_, _) => {})
  missing = history.summaries.sum(summary => summary.total() + summary.discarded + summary.merged)
  expect history.delivered.size + missing
    == history.admitted.size + history.refused.size + history.cancels
}

test "no flood of motion costs a keystroke" {
  // This is just enough for ten fingers to land, move and lift, a move, a scroll and a keystroke.
  var window = Window.new(10 * 48 + 16 + 24 + 16)
  window.send(List.filled_by(10, finger => Action.touch_down(u16(finger), at(0, 0))))
  window.admit(List.filled_by(each(1, 19, 20, 21, 5000), n => match n % 12 {
    10 => Action.move(at(0, 0))
    11 => scroll(at(0, 0), 120)
    else => Action.touch_move(u16(n % 12), at(0, 0))
  }))

  window.send([:key_down(30)])
}

// Makes a session's scrolls small, so that no sum of them overflows.
fn with_small_amount(step: Step) -> Step {
  :push(event) = step else return step
  :scroll(point, amount) = event.action else return step
  :push(Event { ..event, action: :scroll(point, Amount { x: amount.x % 100, y: amount.y % 100 }) })
}

// The oldest events that are waiting.
fn peek(queue: Queue, max_events: Size) -> List<Event> {
  var spare = copy queue, batch = Batch.new(max_events)
  spare.drain(edit batch)
  copy batch.events()
}

test "nothing is refused for room while two neighbors could merge" (words: Words, seed: u32) {
  play(words, each_kind_of_session(seed).map(with_small_amount), (history, answer) => {
    :pushed(push) = answer else return
    if push.outcome != :no_room { return }
    var newest = Map<Text, Event>()  // Each source's, since the last click.
    for event in peek(history.queue, words) + [push.event] {
      if mover(event.action) is some(name) {
        if newest.get(name) is some(older) {
          expect older.action is :scroll(a, _)
            and event.action is :scroll(b, _)
            and (a != b or older.modifiers != event.modifiers)
        }

        newest[name] = event
      } else {
        newest.clear()
      }
    }
  })
}

// What an application has down once it has had these events, oldest press first.
fn down_after(events: [Event]) -> List<Input> {
  var down = List<Input>()
  for event in events {
    input = input_of(event.action) else continue
    if is_press(event.action) { down.push(input) }
    if is_release(event.action) { down.retain(other => other != input) }
  }

  down
}

test "what's down is what the application would have down if it drained now" (
  words: Words,
  seed: u32,
) {
  play(words, each_kind_of_session(seed), (history, _) => {
    expect history.queue.down().list() == down_after(history.delivered + peek(history.queue, words))
  })
}

test "losing focus at any moment cancels each thing once, and leaves nothing stuck" (
  words: Words,
  seed: u32,
) {
  play(words, each_kind_of_session(seed), (history, _) => {
    var unfocused = copy history.queue
    count = unfocused.cancel_all(1000)
    (before, after) = (peek(history.queue, words), peek(unfocused, words))
    expect count == down_after(history.delivered + before).size
    expect after.size == before.size + count and after[..before.size] == before
    expect down_after(history.delivered + after).is_empty()
  })
}

test "discarding at any moment leaves no whole click, nothing stuck and nothing uncounted" (
  words: Words,
  seed: u32,
) {
  var unreported = 0  // The events that the session itself has discarded since its last drain.

  // This tells events apart by their times, which the cancels of one `cancel_all` would share.
  play(words, session(seed, discards: each(false, true)), (history, answer) => {
    if answer is :discarded(count) { unreported += count }
    if answer is :drained(_) { unreported = 0 }

    var loaded = copy history.queue, batch = Batch.new(words)
    count = loaded.discard_stale()
    loaded.drain(edit batch)
    (before, after) = (peek(history.queue, words), batch.events())
    expect count == before.size - after.size and batch.refused.discarded == unreported + count
    expect loaded.down().list() == down_after(history.delivered + before)
    expect loaded.down().list() == down_after(history.delivered + after)
    for start, press in before {
      if not is_press(press.action) { continue }
      own = before[start..].filter(e => input_of(e.action) == input_of(press.action))
      end = own.find_where(e => is_release(e.action)) else continue
      expect not own[..end + 1].any(e => after.any(kept => kept.time == e.time))
    }
  })
}

test "no up outlasts a discard at any moment, and nothing sticks" (words: Words, seed: u32) {
  play(words, each_kind_of_session(seed), (history, _) => {
    var loaded = copy history.queue
    loaded.discard_stale()
    after = peek(loaded, words)
    expect not after.any(e => e.action is :key_up(_) | :button_up(_, _) | :touch_up(_, _))
    expect down_after(history.delivered + after) == history.queue.down().list()
  })
}
