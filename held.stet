// The keys, buttons and fingers that are down.

import ./events { Button, Finger, Input, Key, Point }
import ./press_order { find_pressed }
import ./touches { Touches }

// An `Input` as one number, which makes a long list of them ten times as fast to search.
pub type Control { code: u32 }
  claim @code < (1 << 16) + 256 or 2 << 16 <= @code < 3 << 16

pub fn Control.key(key: Key) -> Control { Control { code: u32(key) } }
pub fn Control.button(button: Button) -> Control { Control { code: (1 << 16) | u32(button) } }
pub fn Control.finger(finger: Finger) -> Control { Control { code: (2 << 16) | u32(finger) } }

pub fn Control.of(input: Input) -> Control {
  claim result.input() == input

  match input {
    :key(key) => Control.key(key)
    :button(button) => Control.button(button)
    :finger(finger) => Control.finger(finger)
  }
}

pub fn Control.input(self) -> Input {
  match @code >> 16 {
    0 => :key(u16.wrap(@code))
    1 => :button(u8.wrap(@code))
    else => :finger(u16.wrap(@code))
  }
}

// The words that a control's release takes in the ring.
pub fn Control.release_size(self) -> Int {
  if @code < 1 << 16 { 1 } else { 2 }
}

// A person only holds a few controls at once, so searching a list is quick. A bit for every
// possible id would take 16 KB, which is more than most rings.
pub type Held {
  controls: List<Control>,
  size: Size = 0,
  touches: Touches,
  pub readonly reserved: Int = 0,  // The words that their releases will need.
} where size <= controls.size
  claim @reserved == @controls[..@size].sum(control => control.release_size())
  claim every j in 0..@size {
    every i in 0..j { @controls[i] != @controls[j] }
  }
  // The fingers that are down have positions, and no others do.
  claim every finger: Finger {
    @controls[..@size].has(Control.finger(finger)) == (@touches.position(finger) is not none)
  }
  claim @touches.size == @controls[..@size].count(control => control.input() is :finger(_))
  claim @touches.capacity() == @controls.size / 2 - 1

// The capacity is the ring's, in words.
pub fn Held.new(capacity: Size) -> Held {
  require capacity >= 2
  claim result.capacity() == capacity and result.reserved == 0
  claim every control: Control { not result.has(control) }

  // Each finger reserves two words, and the newest needed two more for its press.
  Held { controls: List.filled(capacity, Control.key(0)), touches: Touches.new(capacity / 2 - 1) }
}

pub spec fn Held.capacity(self) -> Int { @controls.size }

// What's down, oldest press first.
pub inline fn Held.all(self) -> [Control] { @controls[..@size] }

pub inline fn Held.has(self, control: Control) -> Bool { @controls[..@size].has(control) }

pub fn Held.position(self, finger: Finger) -> Point? { @touches.position(finger) }

// Returns whether the finger is down.
pub inline fn Held.move(edit self, finger: Finger, point: Point) -> Bool {
  claim result == @has(Control.finger(finger)) and @all() == (old self).all()
  claim @capacity() == (old self).capacity() and @reserved == old @reserved
  claim every other: Finger {
    @position(other) == if result and other == finger { point } else { (old self).position(other) }
  }

  @touches.move(finger, point)
}

// The point is ignored unless the control is a finger.
pub fn Held.add(edit self, control: Control, point: Point) {
  proved require not @has(control) and @reserved + 2 * control.release_size() <= @capacity()
  claim @capacity() == (old self).capacity()
  claim @reserved == old @reserved + control.release_size()
  claim every other: Control { @has(other) == (other == control or (old self).has(other)) }
  claim @all() == (old self).all() + [control]
  claim every finger: Finger {
    @position(finger)
      == if control == Control.finger(finger) { point } else { (old self).position(finger) }
  }

  prove 2 * @touches.size <= @reserved  // So there's room for another finger.
  @controls[@size] = control
  @size += 1
  @reserved += control.release_size()
  if control.input() is :finger(finger) { @touches.add(finger, point) }
}

// Returns whether the control was down.
pub fn Held.remove(edit self, control: Control) -> Bool {
  claim result == (old self).has(control) and @capacity() == (old self).capacity()
  claim @reserved == old @reserved - if result { control.release_size() } else { 0 }
  claim every other: Control { @has(other) == (other != control and (old self).has(other)) }
  claim @all() == (old self).all().filter(other => other != control)
  claim if (old self).all().last() == control { @all() == (old self).all()[..old @size - 1] }
  claim every finger: Finger {
    @position(finger)
      == if control == Control.finger(finger) { none } else { (old self).position(finger) }
  }

  at = find_pressed(@controls[..@size], control) else return false
  spec before = @controls[..@size]
  @size -= 1
  @controls.copy_items(at + 1, at, @size - at)
  prove @controls[..@size] == before.without(at)
  proof only_one_goes(before, at)
  @reserved -= control.release_size()
  if control.input() is :finger(finger) { @touches.remove(finger) }
  true
}

proof fn only_one_goes(controls: [Control], at: Int) {
  require 0 <= at < controls.size
  require every i in 0..controls.size { i == at or controls[i] != controls[at] }

  spec gone = controls[at]
  spec rest = controls.without(at)
  claim rest == controls.filter(other => other != gone)
  claim every other: Control { rest.has(other) == (other != gone and controls.has(other)) }
}
