// Searching a list of keys, buttons or fingers that's in the order of their presses.

// Cancelling all always wants the newest, so that's tried first, or it would take quadratic time.
pub inline fn find_pressed<T: Equal>(pressed: [T], item: T) -> Int? {
  claim if result is some(at) {
    0 <= at < pressed.size and pressed[at] == item
  } else {
    not pressed.has(item)
  }

  if pressed.size > 0 and pressed[pressed.size - 1] == item { return pressed.size - 1 }
  pressed.find(item)
}
