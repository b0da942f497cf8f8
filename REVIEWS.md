# Reviews

## 2027-01-07, at b6f0aa4: no bug found

### What I tried
All of it ran in built programs, which aren't committed.
- 8.3 million pushes, drains, cancels, discards and questions, against a model written for this
  review. Rings were 32 to 4096 bytes, with extreme ids, positions, amounts and times, many ties,
  and batches as small as 1. Every outcome, event, summary and answer agreed.
- Seven kinds of stall, each with ten fingers and ten keys down, in rings of 1, 16 and 128 MB.
  Pushing and discarding grew in step with the ring. The benchmark is no slower than it was before
  discarding was added.
- `stet add`, README.md's two examples, its memory figure for 4 KB, and bad sizes for `Queue.new`
  and `Batch.new`. Each does what README.md says.

I read the tests of threads, and didn't try threads myself.

### For the owner to decide
Each of these follows the rules as they're written, but could hurt a player. The rings are 4 KB.
1. **A drag that the player aborted can be completed.** Press button 1 at (10, 10), and drain. Tap
   Escape, move to (500, 500), release the button there, and discard. Only the `button_up` at
   (500, 500) arrives, so the game drops the item. Should it be a cancel? This is NOTES.md's second
   open question.
2. **A press that's still down when the level appears still acts.** Press Escape, discard, and
   release it. Both halves arrive, so the menu opens. It can also be half of a chord: press Ctrl
   and S, release Ctrl, and discard, and S arrives with no press of Ctrl before it. Should such
   presses go? This is NOTES.md's first open question.
3. **Calling `cancel_all` first, as README.md advises, doesn't fully cure that.** If the platform
   reports repeats as `key_down`, a held Escape's next repeat is a new press, and arrives. If it
   reports them as `key_repeat`, a W that was delivered before the loading screen is cancelled too,
   and its repeats are `not_down` until it's pressed again. Should README.md warn of both?
4. **Stale input can cost the player a key that they're holding.** Hold one key and move the mouse
   until 170 repeats fill the ring. Press W, which is `no_room`, and discard. W isn't down, and its
   `key_repeat` is `not_down`, so the player can't walk until they press it again. You've accepted
   that repeats fill the ring, but is that so even when they're then thrown away?
5. **Moving the mouse while typing cuts the room for keystrokes to a third.** One movement stays
   before each press and each release, so the ring holds 85 keystrokes, against 256 with the mouse
   still. SPEC.md only requires that of clicks. Should movements merge across a key's events?
6. **A finger that's kept by a discard arrives at its old position.** Press it at (10, 10), move it
   to (500, 500), and discard. Only the press at (10, 10) arrives, though `finger_position` is
   right. Should its newest movement stay too?

Discarding is quadratic in the number of things down at once, as README.md says. It took 16 s with
65,536 keys down, but no real player could cause that.
