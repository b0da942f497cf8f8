// A fixed ring for keyboard, pointer and touch events.

pub module

part push_rules

// A panic or a hang here would take the application's input down.
must only panic explicitly
must terminate

import ./backlog { Backlog }
import ./events
import ./held { Control, Held }
import ./lemmas/merges { stands_for_itself }
import ./outcomes
import ./packing { Packed, pack }
import ./refusals
import ./terms {
  adds_just, finger_in, has_no_outdated_move, is_click, needed_by, pointer_in, pressed_by,
  released_by, stands_for, without_stale, words_for, words_in,
}

pub type Event = events.Event
pub type Action = events.Action
pub type Point = events.Point
pub type Amount = events.Amount
pub type Key = events.Key
pub type Button = events.Button
pub type Finger = events.Finger
pub type Input = events.Input
pub type Outcome = outcomes.Outcome
pub type Refusals = refusals.Refusals

const word_bytes = 8

// A ring's size in bytes. A key's event takes 8, a scroll 24, and any other 16. The smallest ring
// holds one click.
pub type Capacity = Size where it >= 32 and it % word_bytes == 0

pub type Queue {
  backlog: Backlog,
  held: Held,  // The controls whose press has been admitted, and whose release hasn't come.
  pointer: Point? = none,
  refused: Refusals = Refusals {},

  // Whether a press was refused for room, and the application has yet to drain or discard. Later
  // presses are refused until then, since they may have relied on that one.
  internal readonly has_lost_press: Bool = false,
}
  // The releases of all that's down fit in the ring.
  claim @backlog.ring.used + @held.reserved <= @backlog.ring.capacity()
  claim @held.capacity() == @backlog.ring.capacity()
  claim @backlog.is_valid()
  claim if @has_lost_press { @backlog.is_merging }
  // A button that's down has a place to be cancelled at.
  claim @pointer is not none or every button: Button { not @held.has(Control.button(button)) }

// Allocates all the memory that the queue will ever use.
pub fn Queue.new(bytes: Capacity) -> Queue {
  claim result.waiting().is_empty() and every input: Input { not result.is_down(input) }
  claim result.held.reserved == 0
    and result.free_words() * 8 == bytes
    and result.refused == Refusals {}
  claim result.pointer_position() is none and not result.has_lost_press

  words = bytes / word_bytes

  // Each control that's down reserves at least a word, so `held` can't fill before the ring does.
  Queue { backlog: Backlog.new(words), held: Held.new(words) }
}

pub fn Queue.is_empty(self) -> Bool {
  claim result == @waiting().is_empty()

  @backlog.is_empty()
}

// Offers the queue an event. You can ignore the outcome, since the next batch counts any refusal.
pub fn Queue.push(edit self, event: Event) -> ignorable Outcome {
  claim never allocates

  // The summary's counts overflow after 2^63 events.
  claim never panics except [refusals.record_refused, refusals.record_merged]
  claim terminates

  // push_rules.stet defines these.
  spec call = Push { before: old self, event, outcome: result }
  claim call.joins_the_end(self)
  claim call.tracks_what_is_down(self)
  claim call.keeps_press_order(self)
  claim call.tracks_positions(self)
  claim call.refuses_only_for_a_reason(self)
  claim call.holds_up_presses_after_a_lost_one(self)
  claim call.merges_moves_before_refusing(self)
  claim call.reserves_room_for_releases(self)
  claim call.counts_what_is_lost(self)

  proof stands_for_itself(@waiting())

  // Many platforms report a key's automatic repeats as more presses.
  var action = event.action
  if action is :key_down(key) and @held.has(Control.key(key)) { action = :key_repeat(key) }

  outcome = @admit(Event { ..event, action })
  if outcome.is_refused() { refusals.record_refused(edit @refused, action) }
  outcome
}

// Replaces the batch's contents with as many of the oldest events as it can hold, and with the
// summary of all that was refused, discarded or merged since the last drain.
pub fn Queue.drain(edit self, edit batch: Batch) {
  claim never allocates
  claim never panics
  claim terminates
  claim identical(@held, old @held) and @backlog.ring.capacity() == (old @backlog).ring.capacity()
  claim @pointer == old @pointer
  claim batch.events() + @waiting() == (old self).waiting()
  claim batch.events().size == min(batch.slots.size, (old self).waiting().size)
  claim batch.slots.size == old batch.slots.size
  claim batch.refused == old @refused and @refused == Refusals {}
  claim not @has_lost_press

  batch.size = @backlog.drain(edit batch.slots)
  batch.refused = replace(edit @refused, Refusals {})
  @has_lost_press = false
}

// Cancels every key, button and finger that's down, newest press first, and returns how many that
// was. Call it when your window loses focus. It's the same as pushing those cancels one by one.
pub fn Queue.cancel_all(edit self, time: u32, modifiers: u8 = 0) -> ignorable Size {
  claim never allocates
  claim never panics
  claim terminates

  spec before = old self
  spec down = before.down().remaining()
  spec start = before.waiting().size

  // After all that was waiting, there's one cancel for each thing that was down, and nothing else.
  claim result == down.size and @waiting().size == start + result
  claim @waiting()[..start] == before.waiting()
  claim every i in 0..result {
    before.is_cancel(@waiting()[start + i], down[result - 1 - i], time, modifiers)
  }

  claim @held.all().is_empty() and every input: Input { not @is_down(input) }
  claim @pointer == before.pointer and @refused == before.refused
  claim @has_lost_press == before.has_lost_press
  claim @backlog.ring.capacity() == before.backlog.ring.capacity()

  count = @held.all().size
  for newest in reverse 0..count {
    invariant @held.all() == before.held.all()[..newest]
    invariant @pointer == before.pointer and @refused == before.refused
    invariant @has_lost_press == before.has_lost_press
    invariant every finger: Finger {
      @held.position(finger) is none or @held.position(finger) == before.held.position(finger)
    }

    invariant @waiting().size == start + count - newest and @waiting()[..start] == before.waiting()
    invariant every i in 0..count - newest {
      before.is_cancel(@waiting()[start + i], down[count - 1 - i], time, modifiers)
    }

    control = @held.all()[newest]
    _ = @release(control, pack(Event { time, action: @cancel_for(control.input()), modifiers }))
  }

  count
}

// Throws away the input that's waiting, as after a loading screen, and returns how many events that
// was. It only keeps the press of something still down, and the release of a delivered press, which
// becomes a cancel.
pub fn Queue.discard_stale(edit self) -> ignorable Size {
  claim never allocates
  claim never panics except [refusals.record_discarded]  // Its count overflows after 2^63 events.
  claim terminates

  spec before = old self
  claim @waiting() == without_stale(before.waiting())

  // Each event that's thrown away is counted once, and not as a refusal.
  claim result == before.waiting().size - @waiting().size
  claim @refused.discarded == before.refused.discarded + result
  claim @refused == Refusals { ..before.refused, discarded: @refused.discarded }

  claim @has_lost_press == (before.has_lost_press and result == 0)
  claim identical(@held, before.held) and @pointer == before.pointer
  claim @backlog.ring.capacity() == before.backlog.ring.capacity()
  claim if before.waiting().is_empty() { identical(self, before) }

  count = @backlog.discard_stale()
  refusals.record_discarded(edit @refused, count)
  if count > 0 { @has_lost_press = false }
  count
}

// Something is down from its admitted press until its release is pushed, whatever has been drained.
pub fn Queue.is_down(self, input: Input) -> Bool {
  claim never allocates
  claim never panics

  @held.has(Control.of(input))
}

// All that's down, oldest press first, as in `for input in queue.down() { … }`.
pub fn Queue.down(self) -> Inputs {
  claim never allocates
  claim never panics

  // It lists each thing that's down, once, in the order that `push` keeps.
  spec inputs = result.remaining()
  claim inputs == @held.all().map(control => control.input())
  claim every input: Input { inputs.has(input) == @is_down(input) }
  claim every j in 0..inputs.size {
    every i in 0..j { inputs[i] != inputs[j] }
  }

  Inputs { controls: @held.all() }
}

// Where the newest `move` or button event that was pushed happened, even if it was refused.
pub fn Queue.pointer_position(self) -> Point? {
  claim never allocates
  claim never panics

  @pointer
}

// Where a finger that's down was pressed or last moved to, even if that movement was refused.
pub fn Queue.finger_position(self, finger: Finger) -> Point? {
  claim never allocates
  claim never panics

  @held.position(finger)
}

fn Queue.cancel_for(self, input: Input) -> Action {
  proved require @is_down(input)

  match input {
    :key(key) => :key_cancel(key)
    :button(button) => :button_cancel(button, @pointer else panic("its press placed the pointer"))
    :finger(finger) =>
      :touch_cancel(finger, @held.position(finger) else panic("its press placed the finger"))
  }
}

inline fn Queue.admit(edit self, event: Event) -> Outcome {
  packed = pack(event)
  match event.action {
    :key_down(key) => @press(Control.key(key), packed)
    :key_repeat(key) => if @held.has(Control.key(key)) { @append(packed) } else { :not_down }
    :key_up(key) | :key_cancel(key) => @release(Control.key(key), packed)
    :button_down(button, at) => {
      @pointer = at
      @press(Control.button(button), packed)
    }
    :button_up(button, at) | :button_cancel(button, at) => {
      @pointer = at
      @release(Control.button(button), packed)
    }
    :move(at) => {
      @pointer = at
      @append(packed)
    }
    :scroll(_, _) => @append(packed)
    :touch_down(finger, _) => @press(Control.finger(finger), packed)
    :touch_up(finger, _) | :touch_cancel(finger, _) => @release(Control.finger(finger), packed)
    :touch_move(finger, at) => if @held.move(finger, at) { @append(packed) } else { :not_down }
  }
}

inline fn Queue.press(edit self, control: Control, event: Packed) -> Outcome {
  proved require event.is_valid() and not event.is_motion()
  proved require event.size() == control.release_size()
  proved require @pointer is not none or control.input() is not :button(_)

  if @held.has(control) { return :already_down }
  keep_free = @held.reserved + control.release_size()
  if @has_lost_press or @backlog.add(event, keep_free, edit @refused) is :no_room {
    @has_lost_press = true
    return :no_room
  }

  @held.add(control, event.point())
  :queued
}

// If this were inline, `push` would be too big to be inlined in turn, which costs 3 ns an event.
fn Queue.release(edit self, control: Control, event: Packed) -> Outcome {
  proved require event.is_valid() and not event.is_motion()
  proved require event.size() == control.release_size()
  claim result == if (old @held).has(control) { :queued } else { :not_down }
  claim @waiting() == (old self).waiting() + if result is :queued { [event.unpack()] } else { [] }
  claim @refused == old @refused
  claim @held.all() == (old @held).all().filter(other => other != control)
  claim every other: Control {
    @held.has(other) == (other != control and (old @held).has(other))
  }

  claim @held.reserved == old @held.reserved - if result is :queued { event.size() } else { 0 }
  claim every finger: Finger {
    control == Control.finger(finger) or @held.position(finger) == (old @held).position(finger)
  }

  if not @held.remove(control) { return :not_down }
  @append(event)
}

inline fn Queue.append(edit self, event: Packed) -> Outcome {
  proved require event.is_valid()

  @backlog.add(event, keep_free: @held.reserved, summary: edit @refused)
}

// Goes through what's down. It borrows from its queue.
pub type Inputs { controls: [Control] }

pub Inputs is Iterator {
  fn next(edit self) -> Input? {
    claim never allocates
    claim never panics
    claim (old self).remaining() == if result is some(input) { [input] + @remaining() } else { [] }

    control = try @controls.first()
    @controls = @controls[1..]
    control.input()
  }
}

// What a drain fills in. Make one, and use it for every drain.
pub type Batch { slots: List<Event>, size: Size = 0, pub readonly refused: Refusals = Refusals {} }
  where size <= slots.size
  claim @slots.size >= 1

pub fn Batch.new(max_events: Size) -> Batch {
  require max_events >= 1
  claim result.slots.size == max_events
  claim result.events().is_empty() and result.refused == Refusals {}

  Batch { slots: List.filled(max_events, Event { time: 0, action: :key_up(0) }) }
}

// The events of the last drain, oldest first.
pub fn Batch.events(self) -> [Event] { @slots[..@size] }

// These are only for claims, and terms.stet has the rest of their terms.

// The events that later drains will hand over, oldest first.
internal spec fn Queue.waiting(self) -> [Event] { @backlog.ring.events }

// The summary that a drain would hand over now.
internal spec fn Queue.summary(self) -> Refusals { @refused }

// What the event counts as, if it's pushed now.
internal spec fn Queue.reading_of(self, event: Event) -> Event {
  if event.action is :key_down(key) and @is_down(:key(key)) {
    return Event { ..event, action: :key_repeat(key) }
  }

  event
}

// Whether the event cancels the input, at the position that the queue has for it.
internal spec fn Queue.is_cancel(
  self,
  event: Event,
  input: Input,
  time: u32,
  modifiers: u8,
) -> Bool {
  event.time == time and event.modifiers == modifiers and match event.action {
    :key_cancel(key) => input == :key(key)
    :button_cancel(button, at) => input == :button(button) and @pointer_position() == at
    :touch_cancel(finger, at) => input == :finger(finger) and @finger_position(finger) == at
    else => false
  }
}

pub spec fn Inputs.remaining(self) -> [Input] { @controls.map(control => control.input()) }

spec fn Queue.free_words(self) -> Int {
  @backlog.ring.capacity() - words_in(@waiting()) - @held.reserved
}
