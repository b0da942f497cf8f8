// A lemma about `cancel_all`, which shows that its cancels release just what was down.

import ../events { Event, Input }
import ../terms { is_paired, leaves_down, released_by }

// The releases are of some different things that are down, from the last of those to the first.
pub proof fn all_released(clicks: [Event], releases: [Event], down: [Input]) {
  require is_paired(clicks), releases.size == down.size
  require every input in down { leaves_down(clicks, input) }
  require every j in 0..down.size {
    every i in 0..j { down[i] != down[j] }
  }

  require every i in 0..down.size { released_by(releases[i]) == down[down.size - 1 - i] }
  claim is_paired(clicks + releases)
  claim every input: Input {
    leaves_down(clicks + releases, input) == (leaves_down(clicks, input) and not down.has(input))
  }

  if down.size > 0 {
    all_released(clicks, releases[..releases.size - 1], down[1..])
  }
}
