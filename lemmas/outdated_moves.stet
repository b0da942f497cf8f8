// Lemmas which show that merging leaves no outdated movement behind. Those named for the run show
// that each change to the backlog keeps `only_run_can_merge` true.

import ../events { Event }
import ../terms {
  Mover, has_moved, has_no_outdated_move, has_twin, is_all_motion, is_click, is_movement, mover,
  only_run_can_merge,
}

pub proof fn run_after_push(closed: [Event], open: [Event], event: Event) {
  require only_run_can_merge(closed, open), not has_twin(open, event)
  claim has_no_outdated_move(closed + open + [event])
  claim only_run_can_merge(closed, open + [event])
  claim if is_click(event) { only_run_can_merge(closed + open + [event], []) }
}

pub proof fn run_after_merge(closed: [Event], open: [Event], at: Int, event: Event) {
  require only_run_can_merge(closed, open), is_all_motion(open)
  require 0 <= at < open.size, mover(open[at]) == mover(event)
  claim only_run_can_merge(closed, open.without(at) + [event])

  none_outdated_without(closed + open[..at], open[at], open[at + 1..])
}

pub proof fn run_after_drain(events: [Event], start: Int, count: Int) {
  require 0 <= start <= events.size, 0 <= count <= events.size
  require only_run_can_merge(events[..start], events[start..])
  claim only_run_can_merge(events[count..max(start, count)], events[max(start, count)..])

  none_outdated_at_end(events[..count], events[count..])
  prove every who: Mover {
    who is :wheel or not has_moved(events[count..max(start, count)], who)
  } by {
    moved_at_end(events[..count], events[count..max(start, count)], who)
  }
}

pub proof fn run_without_motion(events: [Event]) {
  require every event in events { is_click(event) }
  claim only_run_can_merge(events, [])

  if events.size > 0 { run_without_motion(events[..events.size - 1]) }
}

proof fn moved_at_end(a: [Event], b: [Event], who: Mover) {
  claim if has_moved(b, who) { has_moved(a + b, who) }

  if b.size > 0 { moved_at_end(a, b[..b.size - 1], who) }
}

proof fn none_outdated_at_end(a: [Event], b: [Event]) {
  claim if has_no_outdated_move(a + b) { has_no_outdated_move(b) }

  if b.last() is some(last) {
    none_outdated_at_end(a, b[..b.size - 1])
    if mover(last) is some(who) { moved_at_end(a, b[..b.size - 1], who) }
  }
}

proof fn none_outdated_without(a: [Event], event: Event, b: [Event]) {
  require has_no_outdated_move(a + [event] + b), not is_click(event), is_all_motion(b)
  claim has_no_outdated_move(a + b)
  claim every who: Mover {
    has_moved(a + [event] + b, who) == (has_moved(a + b, who) or mover(event) == who)
  }

  claim if is_movement(event) and mover(event) is some(who) { not has_moved(a + b, who) }

  if b.size > 0 { none_outdated_without(a, event, b[..b.size - 1]) }
}
