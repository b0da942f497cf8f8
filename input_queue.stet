// A fixed ring for keyboard, pointer and touch events.

pub module

import ./backlog { Backlog }
import ./events
import ./held { Control, Held }
import ./packing { Packed, pack }
import ./refusals

pub type Event = events.Event
pub type Action = events.Action
pub type Point = events.Point
pub type Amount = events.Amount
pub type Key = events.Key
pub type Button = events.Button
pub type Finger = events.Finger
pub type Refusals = refusals.Refusals

const word_bytes = 8

// A ring's size in bytes. A key's event takes 8, a scroll 24, and any other 16. The smallest ring
// holds one click.
pub type Capacity = Size where it >= 32 and it % word_bytes == 0

// What became of an event that was pushed.
pub type Outcome =
  | queued
  | merged  // It's queued, as one event with an earlier movement or scroll.
  | no_room
  | not_down      // A release, a repeat or a finger's movement, whose press the queue didn't admit.
  | already_down  // A second press of a button or a finger, with no release between.

pub fn Outcome.is_refused(self) -> Bool { self is :no_room | :not_down | :already_down }

pub type Queue {
  backlog: Backlog,
  held: Held,  // The controls whose press has been admitted, and whose release hasn't come.
  refused: Refusals = Refusals {},
}
  // The releases of all that's down fit in the ring.
  claim @backlog.ring.used + @held.reserved <= @backlog.ring.capacity()

// Allocates all the memory that the queue will ever use.
pub fn Queue.new(bytes: Capacity) -> Queue {
  words = bytes / word_bytes

  // Each control that's down reserves at least a word, so `held` can't fill before the ring does.
  Queue { backlog: Backlog.new(words), held: Held.new(words) }
}

pub fn Queue.is_empty(self) -> Bool { @backlog.is_empty() }

// Offers the queue an event. You can ignore the outcome, since the next batch counts any refusal.
pub fn Queue.push(edit self, event: Event) -> ignorable Outcome {
  claim never allocates

  // A press that's admitted stays down until its release, and that's never refused.
  claim if pressed_by(event.action) is some(control) and result is :queued | :merged {
    @held.has(control)
  }

  claim every control: Control {
    if (old @held).has(control) {
      if released_by(event.action) == control { result is :queued } else { @held.has(control) }
    }
  }

  // Many platforms report a key's automatic repeats as more presses.
  var action = event.action
  if action is :key_down(key) and @held.has(Control.key(key)) { action = :key_repeat(key) }

  outcome = @admit(Event { ..event, action })
  if outcome.is_refused() { refusals.record(edit @refused, action) }
  outcome
}

// Replaces the batch's contents with as many of the oldest events as it can hold, and with the
// summary of all that was refused since the last drain.
pub fn Queue.drain(edit self, edit batch: Batch) {
  claim never allocates
  claim identical(@held, old @held)

  batch.size = @backlog.drain(edit batch.slots)
  batch.refused = replace(edit @refused, Refusals {})
}

inline fn Queue.admit(edit self, event: Event) -> Outcome {
  packed = pack(event)
  match event.action {
    :key_down(key) => @press(Control.key(key), packed)
    :key_repeat(key) => if @held.has(Control.key(key)) { @append(packed) } else { :not_down }
    :key_up(key) => @release(Control.key(key), packed)
    :button_down(button, _) => @press(Control.button(button), packed)
    :button_up(button, _) => @release(Control.button(button), packed)
    :touch_down(finger, _) => @press(Control.finger(finger), packed)
    :touch_up(finger, _) | :touch_cancel(finger, _) => @release(Control.finger(finger), packed)
    :touch_move(finger, _) if not @held.has(Control.finger(finger)) => :not_down
    :touch_move(_, _) | :move(_) | :scroll(_, _) => @append(packed)
  }
}

inline fn Queue.press(edit self, control: Control, event: Packed) -> Outcome {
  proved require event.is_valid() and not event.is_motion()

  if @held.has(control) { return :already_down }
  keep_free = @held.reserved + control.release_size()
  if @backlog.add(event, keep_free) is :no_room { return :no_room }
  @held.add(control)
  :queued
}

inline fn Queue.release(edit self, control: Control, event: Packed) -> Outcome {
  proved require event.is_valid()

  if not @held.remove(control) { return :not_down }
  @append(event)
}

inline fn Queue.append(edit self, event: Packed) -> Outcome {
  proved require event.is_valid()

  match @backlog.add(event, keep_free: @held.reserved) {
    :queued => :queued
    :merged => :merged
    :no_room => :no_room
  }
}

// What a drain fills in. Make one, and use it for every drain.
pub type Batch { slots: List<Event>, size: Size = 0, pub readonly refused: Refusals = Refusals {} }
  where size <= slots.size

pub fn Batch.new(max_events: Size) -> Batch {
  require max_events >= 1

  Batch { slots: List.filled(max_events, Event { time: 0, action: :key_up(0) }) }
}

// The events of the last drain, oldest first.
pub fn Batch.events(self) -> [Event] { @slots[..@size] }

// These are only for the claims above.

spec fn pressed_by(action: Action) -> Control? {
  match action {
    :key_down(key) => Control.key(key)
    :button_down(button, _) => Control.button(button)
    :touch_down(finger, _) => Control.finger(finger)
    else => none
  }
}

spec fn released_by(action: Action) -> Control? {
  match action {
    :key_up(key) => Control.key(key)
    :button_up(button, _) => Control.button(button)
    :touch_up(finger, _) | :touch_cancel(finger, _) => Control.finger(finger)
    else => none
  }
}
