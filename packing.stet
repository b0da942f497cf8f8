// Packs an event into one, two or three 64-bit words.
//
//     header    bits 0-1 size in words less one, 2-7 kind, 8-15 modifiers, 16-31 id, 32-63 time
//     position  x and y, in all but a key's events
//     amount    x and y, only in a scroll

import ./events { Amount, Event, Input, Point }
import ./terms { abandoned, is_merge, mover, pressed_by, released_by, words_for }

pub const max_words = 3

// The words beyond `size()` mean nothing, and aren't stored.
pub data Packed { header: u64, position: u64 = 0, amount: u64 = 0 }

table Kind      | words: u64 {
  key_down      | 1
  key_repeat    | 1
  key_up        | 1
  key_cancel    | 1
  button_down   | 2
  button_up     | 2
  button_cancel | 2
  move          | 2
  scroll        | 3
  touch_down    | 2
  touch_move    | 2
  touch_up      | 2
  touch_cancel  | 2
}

// The number of words that the event takes. No header can make it 0, so a walk always moves on.
pub fn Packed.size(self) -> Size { Int(@header & 3) + 1 }

pub inline fn pack(event: Event) -> Packed {
  claim result.is_valid() and result.unpack() == event

  match event.action {
    :key_down(key) => Packed { header: header(event, :key_down, key) }
    :key_repeat(key) => Packed { header: header(event, :key_repeat, key) }
    :key_up(key) => Packed { header: header(event, :key_up, key) }
    :key_cancel(key) => Packed { header: header(event, :key_cancel, key) }
    :button_down(button, at) => with_position(header(event, :button_down, button), at)
    :button_up(button, at) => with_position(header(event, :button_up, button), at)
    :button_cancel(button, at) => with_position(header(event, :button_cancel, button), at)
    :move(at) => with_position(header(event, :move, 0), at)
    :touch_down(finger, at) => with_position(header(event, :touch_down, finger), at)
    :touch_move(finger, at) => with_position(header(event, :touch_move, finger), at)
    :touch_up(finger, at) => with_position(header(event, :touch_up, finger), at)
    :touch_cancel(finger, at) => with_position(header(event, :touch_cancel, finger), at)
    :scroll(at, amount) => Packed {
      header: header(event, :scroll, 0),
      position: pair(at.x, at.y),
      amount: pair(amount.x, amount.y),
    }
  }
}

pub inline fn Packed.unpack(self) -> Event {
  proved require @is_valid()
  claim words_for(result) == @size()

  id = u16.wrap(@header >> 16)
  at = @point()
  Event {
    time: u32(@header >> 32),
    modifiers: @modifiers(),
    action: match @kind() {
      :key_down => :key_down(id)
      :key_repeat => :key_repeat(id)
      :key_up => :key_up(id)
      :key_cancel => :key_cancel(id)
      :button_down => :button_down(u8(id), at)
      :button_up => :button_up(u8(id), at)
      :button_cancel => :button_cancel(u8(id), at)
      :move => :move(at)
      :touch_down => :touch_down(id, at)
      :touch_move => :touch_move(id, at)
      :touch_up => :touch_up(id, at)
      :touch_cancel => :touch_cancel(id, at)
      :scroll => :scroll(at, Amount { x: low(@amount), y: high(@amount) })
    },
  }
}

// This means nothing for a key's event.
pub inline fn Packed.point(self) -> Point { Point { x: low(@position), y: high(@position) } }

// Whether this is a movement or a scroll, which are the events that can be merged.
pub inline fn Packed.is_motion(self) -> Bool {
  proved require @is_valid()
  claim result == (mover(@unpack()) is not none)

  @kind() is :move | :touch_move | :scroll
}

pub inline fn Packed.is_scroll(self) -> Bool {
  proved require @is_valid()
  claim result == (mover(@unpack()) is some(:wheel))

  @kind() is :scroll
}

pub inline fn Packed.pressed(self) -> Input? {
  proved require @is_valid()
  claim result == pressed_by(@unpack())

  match @unpack().action {
    :key_down(key) => :key(key)
    :button_down(button, _) => :button(button)
    :touch_down(finger, _) => :finger(finger)
    else => none
  }
}

pub inline fn Packed.released(self) -> Input? {
  proved require @is_valid()
  claim result == released_by(@unpack())

  match @unpack().action {
    :key_up(key) | :key_cancel(key) => :key(key)
    :button_up(button, _) | :button_cancel(button, _) => :button(button)
    :touch_up(finger, _) | :touch_cancel(finger, _) => :finger(finger)
    else => none
  }
}

// An `up` becomes the cancel of the same key, button or finger. Any other event stays as it is.
pub inline fn Packed.up_to_cancel(self) -> Packed {
  proved require @is_valid()
  claim result.is_valid() and result.unpack() == abandoned(@unpack()) and result.size() == @size()

  event = @unpack()
  match event.action {
    :key_up(key) => pack(Event { ..event, action: :key_cancel(key) })
    :button_up(button, at) => pack(Event { ..event, action: :button_cancel(button, at) })
    :touch_up(finger, at) => pack(Event { ..event, action: :touch_cancel(finger, at) })
    else => self
  }
}

// Whether both have the same kind and the same id, as two movements of one finger do.
pub fn Packed.has_same_source(self, other: Packed) -> Bool {
  claim if @is_valid() and other.is_valid() and other.is_motion() {
    result == (mover(@unpack()) == mover(other.unpack()))
  } by {
    cases other.kind(), @kind()
  }

  ((@header ^ other.header) & 0xffff_00ff) == 0
}

// Returns one event that stands for two with the same source. Two scrolls have none if their sum
// doesn't fit, if their positions differ, since those may be in different panes, or if their
// modifiers differ, since scrolling with Ctrl often means zooming.
pub inline fn merge(older: Packed, newer: Packed) -> Packed? {
  proved require older.is_valid() and newer.is_valid()
  claim if result is some(both) {
    both.header == newer.header and both.position == newer.position
  }

  claim if result is some(both) and newer.is_scroll() {
    low(both.amount) == low(older.amount) + low(newer.amount)
      and high(both.amount) == high(older.amount) + high(newer.amount)
  }

  claim if newer.is_motion() and older.has_same_source(newer) and result is some(both) {
    both.is_valid() and is_merge(older.unpack(), newer.unpack(), both.unpack())
  }

  claim if result is none { newer.is_scroll() }

  if not newer.is_scroll() { return newer }
  if older.position != newer.position or older.modifiers() != newer.modifiers() { return none }
  x = try low(older.amount).checked_add(low(newer.amount))
  y = try high(older.amount).checked_add(high(newer.amount))
  Packed { ..newer, amount: pair(x, y) }
}

inline fn Packed.kind(self) -> Kind {
  require u8.wrap(@header) >> 2 < Kind.all.size
  claim never panics

  Kind.all[u8.wrap(@header) >> 2]
}

fn Packed.modifiers(self) -> u8 { u8.wrap(@header >> 8) }

fn header(event: Event, kind: Kind, id: u16) -> u64 {
  tag = (kind.words - 1) | (u64(Int(kind)) << 2)
  tag | (u64(event.modifiers) << 8) | (u64(id) << 16) | (u64(event.time) << 32)
}

fn with_position(header: u64, at: Point) -> Packed { Packed { header, position: pair(at.x, at.y) } }

fn pair(x: i32, y: i32) -> u64 {
  claim low(result) == x and high(result) == y

  u64(u32.wrap(x)) | (u64(u32.wrap(y)) << 32)
}

fn low(word: u64) -> i32 { i32.wrap(word) }
fn high(word: u64) -> i32 { i32.wrap(word >> 32) }

// Whether `pack` could have made this header.
pub spec fn Packed.is_valid(self) -> Bool {
  if u8.wrap(@header) >> 2 >= Kind.all.size { return false }
  id = u16.wrap(@header >> 16)
  @size() == @kind().words and match @kind() {
    :button_down | :button_up | :button_cancel => id <= 0xff
    :move | :scroll => id == 0
    else => true
  }
}

pub spec fn Packed.holds(self, event: Event) -> Bool {
  opaque

  claim if result {
    @is_valid() and @unpack() == event and @size() == words_for(event)
  }

  @is_valid() and @unpack() == event
}
