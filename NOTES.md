# Notes

## Open questions
None.

## Rules that must always hold
1. No key, button or finger sticks: once I let go, a press that was delivered gets its release,
   however full the queue is.
2. My clicks land where I made them: no movement or scroll is merged across a press or a release.
3. My scrolls land where I made them: between any two clicks, the delivered amounts add up exactly
   to the admitted ones that I didn't discard, for each position and each state of the modifiers.
4. Events arrive in the order they happened, and none arrives twice.
5. Nothing vanishes silently: each event is delivered, or counted once in the next drain's summary,
   as refused, discarded or merged. So once I've drained the queue until it's empty, those add up
   exactly to the events pushed, counting the cancels from cancelling all.
6. Waving the mouse doesn't cost me a keystroke: nothing is refused for room that merging would free.
   "Merging" means merging as README.md describes it.
7. Pushing, draining, cancelling, discarding and asking never allocate.
8. However I move or scroll during a stall, merging never takes quadratic time. For a given number
   of fingers, a stall's time grows in step with its events, and its longest push with the ring.
9. Losing focus leaves nothing stuck: however full the queue is, cancelling all queues exactly one
   cancel for each thing that was down, and none for anything else.
10. What the queue says is down is exactly what my application would have down if it drained the
    queue now.
11. Cancelling all puts each cancel where the pointer or that finger last was, even if movements
    were merged or refused.
12. Cancelling and asking never panic, and take time at most in step with the number of things down.
    Only the ring limits that number.
13. A queue allocates at most three times its ring.
14. A click, tap or keystroke that's waiting whole, from its press to its release, never reaches my
    application after I discard.
15. For a given number of things down at once, discarding takes time at most in step with the ring.
16. Once a press is lost for lack of room, no other press gets in until a drain has told me, or I've
    thrown stale input away. Releases still always get in.
17. No `up` that was waiting when I discarded reaches my application as an `up`, and still nothing
    sticks.

## Other rules
- A summary goes to the next drain, even if events from before those refusals are still queued.
- A full ring refuses the new event, and never drops an older one. If that's a movement, the
  application's pointer position is stale until the next event that has one.
- Scrolls that cancel out are delivered as a scroll of zero.
- Movements merge whatever their modifiers are, and keep the newest one's.
- There's one keyboard and one pointer. A key's repeats aren't merged, since each types a character.
- If a key's press was refused and the key then repeats as `key_down`, that's a new press.
- Reservations alone can start merging in an empty queue. Discarding then changes nothing, so
  merging goes on, though a drain would end it.
- The limit on memory leaves out the `Queue` value itself, whose size is fixed. That alone is more
  than three times the smallest ring.

The owner has settled these:
- A refused click doesn't keep movements apart, since the application never sees it.
- A held key may fill the ring. Each repeat is kept, and keeps movements apart, so with the mouse
  moving, 170 repeats fill 4 KB.
- The summary's scroll sums cover all refused scrolls, whatever their position or modifiers.
- Two scrolls that overflowed stay apart, even if a scroll back makes their sum fit.
