// A fixed ring for keyboard, pointer and touch events.

pub module

import ./events
import ./packing { pack }
import ./refusals
import ./ring { Ring }

pub type Event = events.Event
pub type Action = events.Action
pub type Point = events.Point
pub type Amount = events.Amount
pub type Key = events.Key
pub type Button = events.Button
pub type Finger = events.Finger
pub type Refusals = refusals.Refusals

const word_bytes = 8

// A ring's size in bytes. A key's event takes 8, a scroll 24, and any other 16. The smallest ring
// holds one click.
pub type Capacity = Size where it >= 32 and it % word_bytes == 0

// What became of an event that was pushed.
pub type Outcome = queued | no_room

pub fn Outcome.is_refused(self) -> Bool { self is not :queued }

pub type Queue { ring: Ring, refused: Refusals = Refusals {} }

// Allocates all the memory that the queue will ever use.
pub fn Queue.new(bytes: Capacity) -> Queue { Queue { ring: Ring.new(bytes / word_bytes) } }

pub fn Queue.is_empty(self) -> Bool { @ring.used == 0 }

// Offers the queue an event. You can ignore the outcome, since the next batch counts any refusal.
pub fn Queue.push(edit self, event: Event) -> ignorable Outcome {
  claim never allocates

  packed = pack(event)
  if packed.size() > @ring.capacity - @ring.used {
    refusals.record(edit @refused, event.action)
    return :no_room
  }

  @ring.push(packed)
  :queued
}

// Replaces the batch's contents with as many of the oldest events as it can hold, and with the
// summary of all that was refused since the last drain.
pub fn Queue.drain(edit self, edit batch: Batch) {
  claim never allocates

  var size = 0
  while size < batch.slots.size and @ring.used > 0 {
    batch.slots[size] = @ring.pop().unpack()
    size += 1
  }

  batch.size = size
  batch.refused = replace(edit @refused, Refusals {})
}

// What a drain fills in. Make one, and use it for every drain.
pub type Batch { slots: List<Event>, size: Size = 0, pub readonly refused: Refusals = Refusals {} }
  where size <= slots.size

pub fn Batch.new(max_events: Size) -> Batch {
  require max_events >= 1

  Batch { slots: List.filled(max_events, Event { time: 0, action: :key_up(0) }) }
}

// The events of the last drain, oldest first.
pub fn Batch.events(self) -> [Event] { @slots[..@size] }
