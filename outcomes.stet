// What a push returns. Users get this type from input_queue.

// What became of an event that was pushed.
pub type Outcome =
  | queued
  | merged        // It's queued, as one event with an earlier movement or scroll.
  | no_room       // It doesn't fit, or it's a press that follows one that didn't.
  | not_down      // A release, a repeat or a finger's movement, whose press the queue didn't admit.
  | already_down  // A second press of a button or a finger, with no release between.

pub fn Outcome.is_refused(self) -> Bool { self is :no_room | :not_down | :already_down }
