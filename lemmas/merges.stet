// Lemmas about `stands_for`, which let the proofs put single merges together.

import ../events { Event }
import ../terms { Target, View, clicks_in, is_all_motion, is_merge, scrolled, stands_for }
import ./order { order_in_turn, order_of_both, order_of_itself }

pub proof fn stands_for_itself(events: [Event]) { claim stands_for(events, events) }

pub proof fn stands_for_in_turn(a: [Event], b: [Event], c: [Event]) {
  require stands_for(a, b), stands_for(b, c)
  claim stands_for(a, c)

  order_in_turn(a, b, c)
}

pub proof fn stands_for_between(before: [Event], a: [Event], b: [Event], after: [Event]) {
  require stands_for(a, b)
  claim stands_for(before + a + after, before + b + after)

  order_of_itself(before)
  order_of_itself(after)  // Both ends are the same on each side.
  order_of_both(before, before, a, b)
  order_of_both(before + a, before + b, after, after)  // The order is kept a part at a time.
  prove every view: View {
    view.after_all(before + a + after) == view.after_all(before + b + after)
  } by {
    // Both sides reach the same view before `after`, and go on alike from there.
    view_of_both(view, before, a)
    view_of_both(view, before, b)
  }
}

// The event at `at` is taken out of the motion that begins at `start`, and merged with a newer one.
pub proof fn merge_in_run(events: [Event], start: Int, at: Int, newer: Event, both: Event) {
  require 0 <= start <= at < events.size, is_all_motion(events[start..])
  require is_merge(events[at], newer, both)
  claim stands_for((events.without(at) + [both])[start..], events[start..] + [newer])

  between = events[at + 1..]
  merge_stands_for(events[at], between, newer, both)
  stands_for_between(events[start..at], between + [both], [events[at]] + between + [newer], [])
}

// A merge goes unnoticed if there's only motion between the two events.
proof fn merge_stands_for(older: Event, between: [Event], newer: Event, both: Event) {
  require is_merge(older, newer, both), is_all_motion(between)
  claim stands_for(between + [both], [older] + between + [newer])

  order_of_itself(between)
  order_of_both([], [older], between, between)
  prove every view: View {
    view.after_all(between + [both]) == view.after_all([older] + between + [newer])
  } by {
    view_of_both(view, [older] + between, [newer])
    view_of_both(view, [older], between)
    prove view.after_all([older]) == view.after(older)
    motion_keeps_difference(view, view.after(older), between)
  }
}

pub proof fn same_clicks_and_totals(a: [Event], b: [Event]) {
  require stands_for(a, b)
  claim clicks_in(a) == clicks_in(b)
  claim every target: Target { scrolled(a, target) == scrolled(b, target) }

  prove every target: Target { scrolled(a, target) == scrolled(b, target) } by {
    view_has_clicks_and_totals(target, a)
    view_has_clicks_and_totals(target, b)
  }
}

proof fn view_has_clicks_and_totals(target: Target, events: [Event]) {
  spec view = View { watched: :wheel, target }.after_all(events)
  claim view.target == target and clicks_in(events) == view.clicks.map(click => click.0)
  claim scrolled(events, target).0 == view.clicks.sum(click => click.1.x) + view.motion.x
  claim scrolled(events, target).1 == view.clicks.sum(click => click.1.y) + view.motion.y

  if events.last() is some(last) {
    view_has_clicks_and_totals(target, events[..events.size - 1])
  }
}

proof fn view_of_both(view: View, a: [Event], b: [Event]) {
  claim view.after_all(a + b) == view.after_all(a).after_all(b)

  if b.size > 0 { view_of_both(view, a, b[..b.size - 1]) }
}

proof fn motion_keeps_difference(a: View, b: View, events: [Event]) {
  require is_all_motion(events), a.watched == b.watched, a.target == b.target

  spec a2 = a.after_all(events)
  spec b2 = b.after_all(events)
  claim a2 == View { ..a, motion: a2.motion } and b2 == View { ..b, motion: b2.motion }
  claim a2.motion.x - b2.motion.x == a.motion.x - b.motion.x
  claim a2.motion.y - b2.motion.y == a.motion.y - b.motion.y
  claim if a.motion.newest == b.motion.newest { a2.motion.newest == b2.motion.newest }

  if events.size > 0 { motion_keeps_difference(a, b, events[..events.size - 1]) }
}
