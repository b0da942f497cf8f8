// Lemmas about `keeps_order`, which both merging and discarding need.

import ../events { Event }
import ../terms { keeps_order }

pub proof fn order_of_itself(events: [Event]) {
  claim keeps_order(events, events)

  if events.size > 0 { order_of_itself(events[..events.size - 1]) }
}

pub proof fn order_in_turn(a: [Event], b: [Event], c: [Event]) {
  claim if keeps_order(a, b) and keeps_order(b, c) { keeps_order(a, c) }

  if a.size > 0 and b.size > 0 and c.size > 0 {
    order_in_turn(a, b, c[..c.size - 1])
    order_in_turn(a, b[..b.size - 1], c[..c.size - 1])
    order_in_turn(a[..a.size - 1], b[..b.size - 1], c[..c.size - 1])
  }
}

pub proof fn order_of_both(a: [Event], all_a: [Event], b: [Event], all_b: [Event]) {
  claim if keeps_order(a, all_a) and keeps_order(b, all_b) { keeps_order(a + b, all_a + all_b) }

  if all_b.size > 0 {
    earlier = all_b[..all_b.size - 1]
    order_of_both(a, all_a, b, earlier)
    if b.size > 0 { order_of_both(a, all_a, b[..b.size - 1], earlier) }
  }
}

pub proof fn order_without(events: [Event], at: Int) {
  require 0 <= at < events.size
  claim keeps_order(events.without(at), events)

  order_of_itself(events[..at])
}
