// The terms that the claims are written in. They're about events as an application sees them, and
// share no code with the queue, so that one slip can't change both. None of this is compiled.

import ./events { Amount, Event, Finger, Input, Point }
import ./refusals { Refusals }

// The words that an event takes in the ring.
pub spec fn words_for(event: Event) -> Int {
  claim 1 <= result <= 3

  match event.action {
    :key_down(_) | :key_repeat(_) | :key_up(_) | :key_cancel(_) => 1
    :scroll(_, _) => 3
    else => 2
  }
}

pub spec fn words_in(events: [Event]) -> Int {
  claim result >= events.size and (events.size > 0 or result == 0)

  events.sum(event => words_for(event))
}

pub spec fn pressed_by(event: Event) -> Input? {
  match event.action {
    :key_down(key) => :key(key)
    :button_down(button, _) => :button(button)
    :touch_down(finger, _) => :finger(finger)
    else => none
  }
}

pub spec fn released_by(event: Event) -> Input? {
  match event.action {
    :key_up(key) | :key_cancel(key) => :key(key)
    :button_up(button, _) | :button_cancel(button, _) => :button(button)
    :touch_up(finger, _) | :touch_cancel(finger, _) => :finger(finger)
    else => none
  }
}

// What has to be down for the event to make sense.
pub spec fn needed_by(event: Event) -> Input? {
  match event.action {
    :key_repeat(key) => :key(key)
    :touch_move(finger, _) => :finger(finger)
    else => released_by(event)
  }
}

// Where the event says that the pointer is.
pub spec fn pointer_in(event: Event) -> Point? {
  match event.action {
    :move(at) | :button_down(_, at) | :button_up(_, at) | :button_cancel(_, at) => at
    else => none
  }
}

// Where the event presses this finger, or moves it to.
pub spec fn finger_in(event: Event, finger: Finger) -> Point? {
  if event.action is :touch_down(id, at) | :touch_move(id, at) and id == finger { at } else { none }
}

pub spec type Mover = pointer | wheel | finger(Finger)

// What's moving, if the event is a movement or a scroll.
pub spec fn mover(event: Event) -> Mover? {
  match event.action {
    :move(_) => :pointer
    :scroll(_, _) => :wheel
    :touch_move(finger, _) => :finger(finger)
    else => none
  }
}

pub spec fn is_movement(event: Event) -> Bool { mover(event) is some(:pointer | :finger(_)) }

// A "click" is any press, repeat or release, of a key, a button or a finger.
pub spec fn is_click(event: Event) -> Bool { mover(event) is none }

pub spec fn clicks_in(events: [Event]) -> [Event] { events.filter(event => is_click(event)) }

pub spec fn is_all_motion(events: [Event]) -> Bool {
  every event in events { mover(event) is not none }
}

// A movement is outdated if the same mover has a newer one, with no click between them. With none
// of those, merging movements would free no room.
pub spec fn has_no_outdated_move(events: [Event]) -> Bool {
  last = events.last() else return true
  earlier = events[..events.size - 1]
  if is_movement(last) and mover(last) is some(who) and has_moved(earlier, who) { return false }
  has_no_outdated_move(earlier)
}

// Whether the mover has an event after the last click.
pub spec fn has_moved(events: [Event], who: Mover) -> Bool {
  last = events.last() else return false
  mover(last) == who or (not is_click(last) and has_moved(events[..events.size - 1], who))
}

// Whether no movement is outdated, and only those in the run could be outdated by a new one. The
// run is `open`, and `closed` is all that comes before it.
pub spec fn only_run_can_merge(closed: [Event], open: [Event]) -> Bool {
  opaque

  has_no_outdated_move(closed + open)
    and every who: Mover { who is :wheel or not has_moved(closed, who) }
}

// Whether this is a movement that could be merged with one of the events.
pub spec fn has_twin(events: [Event], event: Event) -> Bool {
  is_movement(event) and any other in events { mover(other) == mover(event) }
}

// Whether `both` can stand for two motions of one mover. It's the newer one, but if they're scrolls
// then they have the same position and modifiers, and it has the exact sum of their amounts.
pub spec fn is_merge(older: Event, newer: Event, both: Event) -> Bool {
  if mover(newer) is none or mover(older) != mover(newer) { return false }
  :scroll(older_at, a) = older.action else return both == newer
  :scroll(at, b) = newer.action else return false
  :scroll(both_at, sum) = both.action else return false
  both.time == newer.time
    and both_at == at
    and both_at == older_at
    and both.modifiers == newer.modifiers
    and both.modifiers == older.modifiers
    and sum.x == a.x + b.x
    and sum.y == a.y + b.y
}

// Whether an application that gets `merged` sees what it would have in `originals`, whatever it has
// seen before, and whichever mover and target it watches.
pub spec fn stands_for(merged: [Event], originals: [Event]) -> Bool {
  opaque

  keeps_order(merged, originals)
    and every view: View { view.after_all(merged) == view.after_all(originals) }
}

// Whether `kept` is `all` with some events left out, apart from the amounts of its scrolls. So
// nothing in it is made up, repeated or out of order.
pub spec fn keeps_order(kept: [Event], all: [Event]) -> Bool {
  last_kept = kept.last() else return true
  last = all.last() else return false
  earlier = all[..all.size - 1]
  keeps_order(kept, earlier)
    or (without_amount(last_kept) == without_amount(last)
      and keeps_order(kept[..kept.size - 1], earlier))
}

// The same event, but as a cancel if it's an `up`.
pub spec fn abandoned(event: Event) -> Event {
  match event.action {
    :key_up(key) => Event { ..event, action: :key_cancel(key) }
    :button_up(button, at) => Event { ..event, action: :button_cancel(button, at) }
    :touch_up(finger, at) => Event { ..event, action: :touch_cancel(finger, at) }
    else => event
  }
}

// What's left of the events once the stale ones are thrown away. A release goes with its press, if
// that's among them. Only the other presses and releases stay, and those releases become cancels.
pub spec fn without_stale(events: [Event]) -> [Event] {
  claim result.size <= events.size
  claim every event in result {
    pressed_by(event) is not none or released_by(event) is not none
  }

  claim every event in result { abandoned(event) == event }

  last = events.last() else return []
  kept = without_stale(events[..events.size - 1])
  if pressed_by(last) is not none { return kept + [last] }
  input = released_by(last) else return kept
  press = kept.find_where(event => pressed_by(event) == input) else return kept + [abandoned(last)]
  kept.without(press)
}

// What a scroll acts on. Any two positions may be in different panes, and a modifier may make it a
// zoom.
pub spec data Target { at: Point, modifiers: u8 }

// What an application knows of one mover, and of the scrolls that have one target.
pub spec data View {
  watched: Mover,
  target: Target,
  clicks: List<(Event, Motion)> = [],  // Each click, and the motion since the one before it.
  motion: Motion = Motion {},          // The motion since the last click.
}

// The newest of some movements or scrolls, and the scrolls' total.
pub spec data Motion { newest: Event? = none, x: Int = 0, y: Int = 0 }

pub spec fn View.after_all(self, events: [Event]) -> View {
  last = events.last() else return self
  @after_all(events[..events.size - 1]).after(last)
}

pub spec fn View.after(self, event: Event) -> View {
  if is_click(event) {
    return View { ..self, clicks: @clicks + [(event, @motion)], motion: Motion {} }
  }

  motion = Motion {
    newest: if mover(event) == @watched { without_amount(event) } else { @motion.newest },
    x: @motion.x + amount_for(event, @target).x,
    y: @motion.y + amount_for(event, @target).y,
  }

  View { ..self, motion }
}

// How far the event scrolls, whatever its target.
spec fn amount_of(event: Event) -> Amount {
  if event.action is :scroll(_, amount) { amount } else { Amount { x: 0, y: 0 } }
}

// How far the event scrolls this target.
pub spec fn amount_for(event: Event, target: Target) -> Amount {
  if event.action is :scroll(at, amount)
      and at == target.at
      and event.modifiers == target.modifiers {
    amount
  } else {
    Amount { x: 0, y: 0 }
  }
}

// The total of the scrolls that have this target, along each axis.
pub spec fn scrolled(events: [Event], target: Target) -> (Int, Int) {
  (events.sum(e => amount_for(e, target).x), events.sum(e => amount_for(e, target).y))
}

// All of an event that merging has to leave alone.
pub spec fn without_amount(event: Event) -> Event {
  :scroll(at, _) = event.action else return event
  Event { ..event, action: :scroll(at, Amount { x: 0, y: 0 }) }
}

// Whether `after` is the summary `before`, with just these added: the refused event, if there is
// one, and a number of events that were merged away.
pub spec fn adds_just(before: Refusals, after: Refusals, refused: Event?, merged: Int) -> Bool {
  if after.merged != before.merged + merged { return false }
  event = refused else return after == Refusals { ..before, merged: after.merged }
  amount = amount_of(event)
  after.presses == before.presses + one_if(pressed_by(event) is not none)
    and after.repeats == before.repeats + one_if(event.action is :key_repeat(_))
    and after.releases == before.releases + one_if(released_by(event) is not none)
    and after.moves == before.moves + one_if(is_movement(event))
    and after.scrolls == before.scrolls + one_if(mover(event) is some(:wheel))
    and after.scroll_x == before.scroll_x + amount.x
    and after.scroll_y == before.scroll_y + amount.y
    and after.discarded == before.discarded
}

// The events that a summary counts as refused, discarded or merged.
pub spec fn missing_in(summary: Refusals) -> Int {
  refused = summary.presses + summary.repeats + summary.releases + summary.moves + summary.scrolls
  refused + summary.discarded + summary.merged
}

spec fn one_if(condition: Bool) -> Int {
  if condition { 1 } else { 0 }
}

// These are about the history of a session, for the promises in proved.stet.

// Whether the last of the input's presses and releases is a press.
pub spec fn leaves_down(events: [Event], input: Input) -> Bool {
  last = events.last() else return false
  if pressed_by(last) == input { return true }
  released_by(last) != input and leaves_down(events[..events.size - 1], input)
}

// Whether only what's up is pressed, and only what's down is repeated or released.
pub spec fn is_paired(clicks: [Event]) -> Bool {
  last = clicks.last() else return true
  earlier = clicks[..clicks.size - 1]
  if pressed_by(last) is some(input) and leaves_down(earlier, input) { return false }
  if needed_by(last) is some(input) and not leaves_down(earlier, input) { return false }
  is_paired(earlier)
}

pub spec fn presses_in(events: [Event]) -> [Event] {
  events.filter(event => pressed_by(event) is not none)
}

// The presses and releases of one key, button or finger.
pub spec fn strokes_of(events: [Event], input: Input) -> [Event] {
  events.filter(event => pressed_by(event) == input or released_by(event) == input)
}

// Those take turns, so only a release at their start or a press at their end lacks its other half.
// Such a release is given as a cancel.
pub spec fn loose_ends(strokes: [Event]) -> [Event] {
  first = strokes.first() else return []
  last = strokes[strokes.size - 1]
  release = if released_by(first) is not none { [abandoned(first)] } else { [] }
  if pressed_by(last) is not none { release + [last] } else { release }
}

pub spec fn last_pointer(events: [Event]) -> Point? {
  last = events.last() else return none
  pointer_in(last) else last_pointer(events[..events.size - 1])
}

pub spec fn last_touch(events: [Event], finger: Finger) -> Point? {
  last = events.last() else return none
  finger_in(last, finger) else last_touch(events[..events.size - 1], finger)
}
