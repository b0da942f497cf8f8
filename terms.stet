// The terms that the claims are written in. They're about events as an application sees them, and
// share no code with the queue, so that one slip can't change both. None of this is compiled.

import ./events { Action, Event, Finger }

// The words that an event takes in the ring.
pub spec fn words_for(event: Event) -> Int {
  claim 1 <= result <= 3

  match event.action {
    :key_down(_) | :key_repeat(_) | :key_up(_) => 1
    :scroll(_, _) => 3
    else => 2
  }
}

pub spec fn words_in(events: [Event]) -> Int {
  claim result >= events.size and (events.size > 0 or result == 0)

  events.sum(event => words_for(event))
}

pub spec type Mover = pointer | wheel | finger(Finger)

// What's moving, if the event is a movement or a scroll.
pub spec fn mover(event: Event) -> Mover? {
  match event.action {
    :move(_) => :pointer
    :scroll(_, _) => :wheel
    :touch_move(finger, _) => :finger(finger)
    else => none
  }
}

pub spec fn is_all_motion(events: [Event]) -> Bool {
  every event in events { mover(event) is not none }
}

// Whether `both` can stand for two motions of one mover. It's the newer one, but if they're scrolls
// then they have the same modifiers, and it has the exact sum of their amounts.
pub spec fn is_merge(older: Event, newer: Event, both: Event) -> Bool {
  if mover(newer) is none or mover(older) != mover(newer) { return false }
  :scroll(_, a) = older.action else return both == newer
  :scroll(at, b) = newer.action else return false
  :scroll(both_at, sum) = both.action else return false
  both.time == newer.time
    and both_at == at
    and both.modifiers == newer.modifiers
    and both.modifiers == older.modifiers
    and sum.x == a.x + b.x
    and sum.y == a.y + b.y
}
