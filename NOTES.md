# Notes

## Open questions
None.

## Rules that must always hold
1. No key, button or finger sticks. Once I let go, a press that was delivered gets its release,
   however full the queue is, even after a lost press or a discard. If I lose focus, cancelling all
   queues exactly one cancel for each thing that was down, and none for anything else.
2. My clicks land where I made them: no movement or scroll is merged across a press or a release.
3. My scrolls land where I made them: between any two clicks, the delivered amounts add up exactly
   to the admitted ones that I didn't discard, for each position and each state of the modifiers.
4. Events arrive in the order they happened, and none arrives twice.
5. Nothing vanishes silently: each event is delivered, or counted once in the next drain's summary,
   as refused, discarded or merged. So once I've drained the queue until it's empty, those add up
   exactly to the events pushed, counting the cancels from cancelling all.
6. Nothing is refused for room that merging, as README.md describes it, would free.
7. Once a press is lost for lack of room, no other press gets in until a drain has told me, or I've
   thrown stale input away.
8. After I discard, no click, tap or keystroke that was waiting whole, from its press to its
   release, reaches my application, and no `up` that was waiting reaches it as an `up`.
9. What the queue says is down is exactly what my application would have down if it drained the
   queue now. Only the ring limits how many things that can be.
10. Cancelling all puts each cancel where the pointer or that finger last was, even if movements
    were merged or refused.
11. Cancelling and asking never panic.
12. A queue allocates at most three times its ring, not counting the `Queue` value itself, whose
    size is fixed. Pushing, draining, cancelling, discarding and asking never allocate.
13. Time grows in step with the work:
    - For a given number of fingers, however I move or scroll, a stall's time grows in step with its
      events, and its longest push with the ring. Merging never takes quadratic time.
    - For a given number of things down at once, discarding takes time at most in step with the
      ring.
    - Cancelling and asking take time at most in step with the number of things down.

## Other rules
- A full ring refuses the new event, and never drops an older one. If that's a movement, the
  application's pointer position is stale until the next event that has one.
- Scrolls that cancel out are delivered as a scroll of zero.
- Movements merge whatever their modifiers are, and keep the newest one's.
- A refused click doesn't keep movements apart, since the application never sees it.
- There's one keyboard and one pointer.
- A key's repeats aren't merged, since each types a character. So a held key may fill the ring: with
  the mouse moving, 170 repeats fill 4 KB.
- If a key's press was refused and the key then repeats as `key_down`, that's a new press.
- Reservations alone can start merging in an empty queue. A drain then ends it, but a discard
  doesn't.
