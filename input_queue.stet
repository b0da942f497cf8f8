// A fixed ring for keyboard, pointer and touch events.

pub module

import ./events

pub type Event = events.Event
pub type Action = events.Action
pub type Point = events.Point
pub type Amount = events.Amount
pub type Key = events.Key
pub type Button = events.Button
pub type Finger = events.Finger
