import ./events { Action }

test "an event comes back as it was packed" (event: Event) { expect pack(event).unpack() == event }

test "the words beyond an event's size don't matter" (event: Event, junk: u64) {
  var packed = pack(event)
  if packed.size() < 2 { packed.position = junk }
  if packed.size() < 3 { packed.amount = junk }
  expect packed.unpack() == event
}

test "the ends of every range survive" {
  at = Point { x: each(i32.min_value(), -1, i32.max_value()), y: each(i32.min_value(), -1, 0) }
  action: Action = each(:touch_cancel(0xffff, at), :scroll(at, Amount { x: at.y, y: at.x }))
  event = Event { time: 0xffff_ffff, action, modifiers: 0xff }
  expect pack(event).unpack() == event
}

fn words(action: Action) -> Int { pack(Event { time: 0, action }).size() }

test words {
  :key_down(4)                                         => 1
  :key_cancel(4)                                       => 1
  :button_cancel(1, Point { x: 0, y: 0 })              => 2
  :button_up(1, Point { x: 0, y: 0 })                  => 2
  :scroll(Point { x: 0, y: 0 }, Amount { x: 0, y: 1 }) => 3
}
