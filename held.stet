// The keys, buttons and fingers that are down.

import ./events { Button, Finger, Key }

// One key, button or finger.
pub type Control { code: u32 }

pub fn Control.key(key: Key) -> Control { Control { code: u32(key) } }
pub fn Control.button(button: Button) -> Control { Control { code: (1 << 16) | u32(button) } }
pub fn Control.finger(finger: Finger) -> Control { Control { code: (2 << 16) | u32(finger) } }

// A person only holds a few controls at once, so searching a list is quick. A bit for every
// possible id would take 16 KB, which is more than most rings.
pub type Held { controls: List<Control>, size: Size = 0 } where size <= controls.size

pub fn Held.new(capacity: Size) -> Held { Held { controls: List.filled(capacity, Control.key(0)) } }

pub inline fn Held.has(self, control: Control) -> Bool { @controls[..@size].has(control) }

// The control mustn't be here already, and there has to be room for it.
pub fn Held.add(edit self, control: Control) {
  @controls[@size] = control
  @size += 1
}

// Returns whether the control was down.
pub fn Held.remove(edit self, control: Control) -> Bool {
  at = @controls[..@size].find(control) else return false
  @size -= 1
  @controls[at] = @controls[@size]
  true
}
