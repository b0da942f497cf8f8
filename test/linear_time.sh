#!/bin/sh
# Checks that the work of a stall grows in step with its events. Its ring grows with them, so this
# bounds its longest push too. Work is counted and not timed, so a busy machine changes nothing.
set -eu

# Calls of the functions in tests/stalls.tests. Each has to return true, and take at most 24 times
# the work when its stall is 16 times as long.
stalls() {
  lengths='each(250, 4000)'
  for resting in 0 1; do
    for is_zooming in true false; do echo "rest($resting, $is_zooming, $lengths)"; done
  done
  for seed in $(seq 200); do echo "any_stall($seed, $lengths)"; done
}

stalls | stet eval tests/stalls.tests --cost | awk -v stalls="$(stalls | wc -l)" '
  /=>/ { stall = $0; short = 0 }
  /cost for 250:/ { short = $4 }
  /cost for 4000:/ && stall ~ /=> true \(all 2 cases\)/ && $4 <= 24 * short { passed++; next }
  /cost for 4000:/ { print stall ": " short " units of work, and then " $4 }
  END { print passed + 0 " of " stalls " stalls passed"; exit passed != stalls }'
