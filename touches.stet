// Where each finger that's down is.

import ./events { Finger, Point }

// They're in the order of their presses. The ids have a list of their own, which is faster to
// search.
pub type Touches { fingers: List<Finger>, points: List<Point>, pub readonly size: Size = 0 }
  where size <= fingers.size and fingers.size == points.size

pub fn Touches.new(capacity: Size) -> Touches {
  Touches {
    fingers: List.filled(capacity, u16(0)),
    points: List.filled(capacity, Point { x: 0, y: 0 }),
  }
}

pub spec fn Touches.capacity(self) -> Int { @fingers.size }

pub fn Touches.position(self, finger: Finger) -> Point? {
  @points[try find_pressed(@fingers[..@size], finger)]
}

pub fn Touches.add(edit self, finger: Finger, point: Point) {
  proved require @position(finger) is none and @size < @capacity()

  @fingers[@size] = finger
  @points[@size] = point
  @size += 1
}

// Returns whether the finger is down.
pub inline fn Touches.move(edit self, finger: Finger, point: Point) -> Bool {
  at = @fingers[..@size].find(finger) else return false
  @points[at] = point
  true
}

pub fn Touches.remove(edit self, finger: Finger) {
  at = find_pressed(@fingers[..@size], finger) else panic("a finger that's down has a position")
  @size -= 1
  @fingers.copy_items(at + 1, at, @size - at)
  @points.copy_items(at + 1, at, @size - at)
}

// Searches a list that's in the order of its presses. Cancelling all always wants the newest, so
// that's tried first, or it would take quadratic time.
pub inline fn find_pressed<T: Equal>(pressed: [T], item: T) -> Int? {
  if pressed.size > 0 and pressed[pressed.size - 1] == item { return pressed.size - 1 }
  pressed.find(item)
}
