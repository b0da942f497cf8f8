# Notes

## Open questions
- **Does a refused click keep movements apart?** Here it doesn't. The application never sees that
  click, and keeping them apart in a full ring would lose the pointer's newest position.
- **May a held key fill the ring?** Here it may. Each repeat is kept, and keeps movements apart.
  With the mouse moving, 170 repeats fill 4 KB, and new presses are then refused. The alternative is
  to drop queued repeats to make room, which loses the characters that they'd type.
- **Should a refused zoom count as a refused scroll?** Here `scroll_x` and `scroll_y` add up refused
  scrolls whatever their modifiers, so an application that applies them would scroll by a zoom's
  amount. The alternative is a sum for each of the 256 states of the modifiers.
- **Should two scrolls that overflowed be tried again?** Here they stay apart, even if a scroll back
  makes their sum fit. That's an exception to rule 6, which takes a sum beyond 32 bits in one stall.
  The alternative is to look one scroll further back after each merge.

## Rules that must always hold
1. No key, button or finger sticks: once I let go, a press that was delivered gets its release,
   however full the queue is.
2. My clicks land where I made them: no movement or scroll is merged across a press or a release.
3. My scrolls land where I made them: between any two clicks, the delivered amounts add up exactly
   to the admitted ones, for each position and each state of the modifiers.
4. Events arrive in the order they happened, and none arrives twice.
5. Nothing vanishes silently: each event is delivered, merged into a later one, or counted in the
   summary of refusals.
6. Waving the mouse doesn't cost me a keystroke: nothing is refused for room that merging would free.
7. Pushing and draining never allocate.
8. However I move or scroll during a stall, merging never takes quadratic time. For a given number
   of fingers, a stall's time grows in step with its events, and its longest push with the ring.

## Other rules
- A summary goes to the next drain, even if events from before those refusals are still queued.
- A full ring refuses the new event, and never drops an older one. If that's a movement, the
  application's pointer position is stale until the next event that has one.
- Scrolls that cancel out are delivered as a scroll of zero.
- Movements merge whatever their modifiers are, and keep the newest one's.
- There's one keyboard and one pointer. A key's repeats aren't merged, since each types a character.
- If a key's press was refused and the key then repeats as `key_down`, that's a new press.
