import ./events { Action }

// A summary, which counts the events that a queue has refused, merged away or discarded.
pub data Refusals {
  presses: Int = 0,  // Of keys, buttons and fingers.
  repeats: Int = 0,
  releases: Int = 0,  // Only of what wasn't down, so these never leave anything stuck.
  moves: Int = 0,     // Of the pointer and fingers.
  scrolls: Int = 0,

  // The refused scrolls' amounts, added up, in a type that's too wide for them to overflow. They
  // mix all positions and modifiers, so they're for accounting, and not to be applied as a scroll.
  scroll_x: i128 = 0,
  scroll_y: i128 = 0,

  // The events that `discard_stale` threw away. They aren't refusals, so only this counts them.
  discarded: Int = 0,

  // The events lost to merging: one for each time that two became one. They aren't refusals either.
  merged: Int = 0,
}

// The number of events that were refused.
pub fn Refusals.total(self) -> Int {
  claim result == @presses + @repeats + @releases + @moves + @scrolls

  total = i128(@presses) + @repeats + @releases + @moves + @scrolls
  Int.of(total) else panic("there are fewer than 2^63 refusals between two drains")
}

pub fn record_refused(edit summary: Refusals, action: Action) {
  match action {
    :key_down(_) | :button_down(_, _) | :touch_down(_, _) => summary.presses += 1
    :key_repeat(_) => summary.repeats += 1
    :key_up(_)
      | :key_cancel(_)
      | :button_up(_, _)
      | :button_cancel(_, _)
      | :touch_up(_, _)
      | :touch_cancel(_, _) => summary.releases += 1
    :move(_) | :touch_move(_, _) => summary.moves += 1
    :scroll(_, amount) => {
      summary.scrolls += 1
      summary.scroll_x += amount.x
      summary.scroll_y += amount.y
    }
  }
}

pub fn record_discarded(edit summary: Refusals, count: Size) {
  summary.discarded = summary.discarded.checked_add(count)
    else panic("fewer than 2^63 events are discarded between two drains")
}

pub inline fn record_merged(edit summary: Refusals) {
  summary.merged =
    summary.merged.checked_add(1) else panic("fewer than 2^63 events are merged between two drains")
}
