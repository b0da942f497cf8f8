// Where each finger that's down is.

import ./events { Finger, Point }
import ./press_order { find_pressed }

// They're in the order of their presses. The ids have a list of their own, which is faster to
// search.
pub type Touches { fingers: List<Finger>, points: List<Point>, pub readonly size: Size = 0 }
  where size <= fingers.size and fingers.size == points.size
  claim every j in 0..@size {
    every i in 0..j { @fingers[i] != @fingers[j] }
  }

pub fn Touches.new(capacity: Size) -> Touches {
  claim result.capacity() == capacity and result.size == 0
  claim every finger: Finger { result.position(finger) is none }

  Touches {
    fingers: List.filled(capacity, u16(0)),
    points: List.filled(capacity, Point { x: 0, y: 0 }),
  }
}

pub spec fn Touches.capacity(self) -> Int { @fingers.size }

pub fn Touches.position(self, finger: Finger) -> Point? {
  claim (result is not none) == @fingers[..@size].has(finger)
  claim every i in 0..@size {
    if @fingers[i] == finger { result == @points[i] }
  }

  @points[try find_pressed(@fingers[..@size], finger)]
}

pub fn Touches.add(edit self, finger: Finger, point: Point) {
  proved require @position(finger) is none and @size < @capacity()
  claim @size == old @size + 1 and @capacity() == (old self).capacity()
  claim @position(finger) == point
  claim every other: Finger {
    other == finger or @position(other) == (old self).position(other)
  }

  @fingers[@size] = finger
  @points[@size] = point
  @size += 1
}

// Returns whether the finger is down.
pub inline fn Touches.move(edit self, finger: Finger, point: Point) -> Bool {
  claim result == ((old self).position(finger) is not none)
  claim @size == old @size and @capacity() == (old self).capacity()
  claim if result { @position(finger) == point } else { @position(finger) is none }
  claim every other: Finger {
    other == finger or @position(other) == (old self).position(other)
  }

  at = @fingers[..@size].find(finger) else return false
  @points[at] = point
  true
}

pub fn Touches.remove(edit self, finger: Finger) {
  proved require @position(finger) is not none
  claim @size == old @size - 1 and @capacity() == (old self).capacity()
  claim @position(finger) is none
  claim every other: Finger {
    other == finger or @position(other) == (old self).position(other)
  }

  at = find_pressed(@fingers[..@size], finger) else panic("a finger that's down has a position")
  @size -= 1
  @fingers.copy_items(at + 1, at, @size - at)
  @points.copy_items(at + 1, at, @size - at)
}
