// Lemmas about `is_thinned`, which show that merging leaves no movement behind.

import ../events { Event }
import ../terms {
  Mover, has_moved, has_twin, is_all_motion, is_click, is_movement, is_thinned, is_tidy, mover,
}

pub proof fn tidy_after_push(closed: [Event], open: [Event], event: Event) {
  require is_tidy(closed, open), not has_twin(open, event)
  claim is_thinned(closed + open + [event])
  claim is_tidy(closed, open + [event])
  claim if is_click(event) { is_tidy(closed + open + [event], []) }
}

pub proof fn tidy_after_merge(closed: [Event], open: [Event], at: Int, event: Event) {
  require is_tidy(closed, open), is_all_motion(open)
  require 0 <= at < open.size, mover(open[at]) == mover(event)
  claim is_tidy(closed, open.without(at) + [event])

  thinned_without(closed + open[..at], open[at], open[at + 1..])
}

pub proof fn tidy_after_drain(events: [Event], start: Int, count: Int) {
  require 0 <= start <= events.size, 0 <= count <= events.size
  require is_tidy(events[..start], events[start..])
  claim is_tidy(events[count..max(start, count)], events[max(start, count)..])

  thinned_at_end(events[..count], events[count..])
  prove every who: Mover {
    who is :wheel or not has_moved(events[count..max(start, count)], who)
  } by {
    moved_at_end(events[..count], events[count..max(start, count)], who)
  }
}

pub proof fn tidy_without_motion(events: [Event]) {
  require every event in events { is_click(event) }
  claim is_tidy(events, [])

  if events.size > 0 { tidy_without_motion(events[..events.size - 1]) }
}

proof fn moved_at_end(a: [Event], b: [Event], who: Mover) {
  claim if has_moved(b, who) { has_moved(a + b, who) }

  if b.size > 0 { moved_at_end(a, b[..b.size - 1], who) }
}

proof fn thinned_at_end(a: [Event], b: [Event]) {
  claim if is_thinned(a + b) { is_thinned(b) }

  if b.last() is some(last) {
    thinned_at_end(a, b[..b.size - 1])
    if mover(last) is some(who) { moved_at_end(a, b[..b.size - 1], who) }
  }
}

proof fn thinned_without(a: [Event], event: Event, b: [Event]) {
  require is_thinned(a + [event] + b), not is_click(event), is_all_motion(b)
  claim is_thinned(a + b)
  claim every who: Mover {
    has_moved(a + [event] + b, who) == (has_moved(a + b, who) or mover(event) == who)
  }

  claim if is_movement(event) and mover(event) is some(who) { not has_moved(a + b, who) }

  if b.size > 0 { thinned_without(a, event, b[..b.size - 1]) }
}
