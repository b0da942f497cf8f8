// Makes up long sessions of input. Each uses few ids, so that presses and releases often match, and
// is careless, so that they often don't. Its scrolls tend to stay at a position, or come back to
// one.

import input_queue { Action, Amount, Event, Input, Point }
import random { Rng }

// One call that changes a queue.
pub type Step =
  | push(Event)
  | drain(Size)          // The most events to take.
  | cancel_all(u32, u8)  // The cancels' time and modifiers.
  | discard_stale

// A ring's size in words. These are small enough to be full much of the time.
pub type Words = Int where 4 <= it <= 40

// Makes 300 pushes and drains. If asked, it also cancels all or discards after any of those. Each
// step's time is its position in the session, so a test can tell which event it was given.
pub fn session(seed: u32, cancels: Bool = false, discards: Bool = false) -> List<Step> {
  var rng = random.new(seed), steps = List<Step>()
  steps_per_drain = [3, 15, 80][rng.below(3)]
  steps_per_cancel = [5, 30, 150][rng.below(3)]
  steps_per_discard = [5, 30, 150][rng.below(3)]
  motion_percent = [30, 70, 95][rng.below(3)]
  ids = [[u16(0), 1, 2], similar_ids(edit rng), similar_ids(edit rng)][rng.below(3)]
  usual_modifiers = [u8(0), u8(rng.below(256))][rng.below(2)]
  rare_modifiers = usual_modifiers ^ u8(1 << rng.below(8))
  places = similar_points(edit rng)
  var wheel_at = places[0]
  for _ in 0..300 {
    match rng.below(32) {
      0..=2 => wheel_at = places[rng.below(3)]
      3 => wheel_at = point(edit rng)
      else => {}
    }

    if rng.below(steps_per_drain) == 0 {
      steps.push(:drain([1, 3, 50][rng.below(3)]))
    } else {
      id = ids[rng.below(3)]
      is_motion = rng.below(100) < motion_percent
      action = if is_motion { motion(edit rng, id, wheel_at) } else { click(edit rng, id) }
      modifiers = if rng.below(20) == 0 { rare_modifiers } else { usual_modifiers }
      steps.push(:push(Event { time: u32(steps.size), action, modifiers }))
    }

    if cancels and rng.below(steps_per_cancel) == 0 {
      steps.push(:cancel_all(u32(steps.size), u8(rng.below(256))))
    }

    if discards and rng.below(steps_per_discard) == 0 { steps.push(:discard_stale) }
  }

  steps
}

// Runs the test on a session with and without each of cancelling all and discarding.
pub fn each_kind_of_session(seed: u32) -> List<Step> {
  session(seed, cancels: each(false, true), discards: each(false, true))
}

// Any id, and two that differ from it in just one bit, which a wrong mask would take for the same.
fn similar_ids(edit rng: Rng) -> [u16; 3] {
  id = u16(rng.below(1 << 16))
  [id, id ^ u16(1 << rng.below(8)), id ^ u16(256 << rng.below(8))]
}

// Any point, and two that differ from it in just one bit.
fn similar_points(edit rng: Rng) -> [Point; 3] {
  at = point(edit rng)
  bit = i32.wrap(1 << rng.below(32))
  [at, Point { ..at, x: at.x ^ bit }, Point { ..at, y: at.y ^ bit }]
}

fn motion(edit rng: Rng, id: u16, wheel_at: Point) -> Action {
  at = point(edit rng)
  match rng.below(3) {
    0 => :move(at)
    1 => :touch_move(id, at)
    else => :scroll(wheel_at, Amount { x: distance(edit rng), y: distance(edit rng) })
  }
}

// A press, a repeat or a release, of a key, a button or a finger.
fn click(edit rng: Rng, id: u16) -> Action {
  at = point(edit rng)
  choices: List<Action> = [
    :key_down(id),
    :key_repeat(id),
    :key_up(id),
    :key_cancel(id),
    :button_down(u8.wrap(id), at),
    :button_up(u8.wrap(id), at),
    :button_cancel(u8.wrap(id), at),
    :touch_down(id, at),
    :touch_up(id, at),
    :touch_cancel(id, at),
  ]
  choices[rng.below(choices.size)]
}

fn point(edit rng: Rng) -> Point { Point { x: distance(edit rng), y: distance(edit rng) } }

fn distance(edit rng: Rng) -> i32 {
  match rng.below(30) {
    0 => i32.min_value()
    1 => i32.max_value()
    else => i32(rng.below(241) - 120)
  }
}

// The rest are the tests' own ways to classify an action. They share nothing with the queue or its
// claims, so that one slip can't change both.

// The key, button or finger that an action is about.
pub fn input_of(action: Action) -> Input? {
  match action {
    :key_down(key) | :key_repeat(key) | :key_up(key) | :key_cancel(key) => :key(key)
    :button_down(id, _) | :button_up(id, _) | :button_cancel(id, _) => :button(id)
    :touch_down(id, _) | :touch_move(id, _) | :touch_up(id, _) | :touch_cancel(id, _) => :finger(id)
    :move(_) | :scroll(_, _) => none
  }
}

// What's moving, if the action is a movement or a scroll.
pub fn mover(action: Action) -> Text? {
  match action {
    :move(_) => "pointer"
    :scroll(_, _) => "wheel"
    :touch_move(id, _) => "finger {id}"
    else => none
  }
}

pub fn is_press(action: Action) -> Bool {
  action is :key_down(_) | :button_down(_, _) | :touch_down(_, _)
}

pub fn is_release(action: Action) -> Bool {
  action is :key_up(_) | :button_up(_, _) | :touch_up(_, _)
    or action is :key_cancel(_) | :button_cancel(_, _) | :touch_cancel(_, _)
}

pub fn up_to_cancel(action: Action) -> Action {
  match action {
    :key_up(id) => :key_cancel(id)
    :button_up(id, at) => :button_cancel(id, at)
    :touch_up(id, at) => :touch_cancel(id, at)
    else => action
  }
}
