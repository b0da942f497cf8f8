// The events that a queue carries. Users get these types from input_queue.

// The queue only compares these ids, so they can be in any numbering, such as USB's or evdev's.
pub type Key = u16
pub type Button = u8
pub type Finger = u16

// Something that can be held down.
pub type Input = key(Key) | button(Button) | finger(Finger)

// A position, in the caller's own unit, such as pixels or 256ths of one.
pub data Point { x: i32, y: i32 }

// How far a scroll goes along each axis, in the caller's own unit. They're integers so that their
// sums are exact.
pub data Amount { x: i32, y: i32 }

// A cancel is a release which says that its press was abandoned, so it shouldn't click or drop.
pub type Action =
  | key_down(Key)
  | key_repeat(Key)
  | key_up(Key)
  | key_cancel(Key)
  | button_down(Button, Point)
  | button_up(Button, Point)
  | button_cancel(Button, Point)
  | move(Point)
  | scroll(Point, Amount)
  | touch_down(Finger, Point)
  | touch_move(Finger, Point)
  | touch_up(Finger, Point)
  | touch_cancel(Finger, Point)

// The queue never compares or subtracts times, so they can be in any unit, and may wrap around.
// `modifiers` has the caller's own bits for Shift, Ctrl and the like.
pub data Event { time: u32, action: Action, modifiers: u8 = 0 }
