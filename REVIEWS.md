# Reviews

The owner has settled questions 1 to 9 below. 1, 7 and 9 are fixed, and README.md gives the others
as limits.

## 2027-01-07, at b6f0aa4: no bug found

### What I tried
All of it ran in built programs, which aren't committed.
- 8.3 million pushes, drains, cancels, discards and questions, against a model written for this
  review. Rings were 32 to 4096 bytes, with extreme ids, positions, amounts and times, many ties,
  and batches as small as 1. Every outcome, event, summary and answer agreed.
- Seven kinds of stall, each with ten fingers and ten keys down, in rings of 1, 16 and 128 MB.
  Pushing and discarding grew in step with the ring. The benchmark is no slower than it was before
  discarding was added.
- `stet add`, README.md's two examples, its memory figure for 4 KB, and bad sizes for `Queue.new`
  and `Batch.new`. Each does what README.md says.

I read the tests of threads, and didn't try threads myself.

### For the owner to decide
Each of these follows the rules as they're written, but could hurt a player. The rings are 4 KB.
1. **A drag that the player aborted can be completed.** Press button 1 at (10, 10), and drain. Tap
   Escape, move to (500, 500), release the button there, and discard. Only the `button_up` at
   (500, 500) arrives, so the game drops the item. Should it be a cancel? This is NOTES.md's second
   open question.
2. **A press that's still down when the level appears still acts.** Press Escape, discard, and
   release it. Both halves arrive, so the menu opens. It can also be half of a chord: press Ctrl
   and S, release Ctrl, and discard, and S arrives with no press of Ctrl before it. Should such
   presses go? This is NOTES.md's first open question.
3. **Calling `cancel_all` first, as README.md advises, doesn't fully cure that.** If the platform
   reports repeats as `key_down`, a held Escape's next repeat is a new press, and arrives. If it
   reports them as `key_repeat`, a W that was delivered before the loading screen is cancelled too,
   and its repeats are `not_down` until it's pressed again. Should README.md warn of both?
4. **Stale input can cost the player a key that they're holding.** Hold one key and move the mouse
   until 170 repeats fill the ring. Press W, which is `no_room`, and discard. W isn't down, and its
   `key_repeat` is `not_down`, so the player can't walk until they press it again. You've accepted
   that repeats fill the ring, but is that so even when they're then thrown away?
5. **Moving the mouse while typing cuts the room for keystrokes to a third.** One movement stays
   before each press and each release, so the ring holds 85 keystrokes, against 256 with the mouse
   still. SPEC.md only requires that of clicks. Should movements merge across a key's events?
6. **A finger that's kept by a discard arrives at its old position.** Press it at (10, 10), move it
   to (500, 500), and discard. Only the press at (10, 10) arrives, though `finger_position` is
   right. Should its newest movement stay too?

Discarding is quadratic in the number of things down at once, as README.md says. It took 16 s with
65,536 keys down, but no real player could cause that.

## 2027-01-07, at c84b14a: no bug found

### What I tried
I looked where the review above didn't. All of it ran in built programs, which aren't committed.
- Real threads: three pushed 21 million events through a `locked port`, with cancels and discards,
  while a fourth drained. Rings were 32 bytes to 64 KB. Each thread's events arrived in order, and
  nothing stuck. The refusals and discards added up, and so did the clicks, cancels and scrolls in
  the runs with no discards.
- A caller in C, with `malloc` counted. Nothing was allocated after `new` in 11 million pushes, with
  drains, cancels, discards and questions among them. None of 37 sizes of ring took more than 2.82
  times its size. Valgrind found no error or leak in a shorter run.
- The same 11 million pushes, with only drains, on the versions from before discarding (31adb19) and
  before cancelling (d376bde). A digest of what was refused and delivered matched today's on both.
- An application that drains slowly and never catches up, under seven kinds of load, in rings of
  4 KB to 16 MB. A ring 4,096 times as large never doubled the time for an event.
- Copying a queue, losing focus before a discard, the demo of a stall, and `stet release`. Each
  works. Pushing inside a `for` over `down()` doesn't compile, and `down().list()` serves for that.

I didn't try a build for JavaScript or WebAssembly.

### For the owner to decide
The six questions above are still open. These three also follow the rules as they're written, but
could hurt a user. The rings are 4 KB.

7. **A click can be refused while the keystroke after it is admitted.** Push 170 scrolls at
   different positions, click on another file, and tap Delete. The click needs 32 bytes and is
   `no_room`, but Delete needs 16 and arrives, so the file that was selected before is deleted. The
   same happens after 255 keystrokes. The summary counts the press, but doesn't say where the gap
   is. Should later presses be refused too, until the application has drained up to the gap?
8. **Merging scrolls in opposite directions can make a click hit the wrong row.** With a list at its
   top, scroll up by 300 and down by 100, and click. Unmerged, the list stops at its top and then
   goes down by 100. After 300 movements have started merging, one scroll of 200 up arrives, so the
   list stays at its top. The sum is exact, as SPEC.md asks. Should such scrolls stay apart?
9. **A drag loses its whole path at once, and the drain gives no sign of it.** Press a button, move
   254 times and release it, and every point arrives. With 255 movements only the last does, and
   the summary is all zeros. So a drawn curve becomes a line. A finger that's dragged 150 steps away
   and 150 back arrives as a press, a movement and a release at one point, which looks like a tap.
   Only the outcome of `push` tells of a merge, and that may be on another thread. Should the
   summary count merged events, or README.md warn of this?
