#!/bin/sh
# Checks that the work of a stall grows in step with its events. Its ring grows with them, so this
# bounds its longest push too. Work is counted and not timed, so a busy machine changes nothing.
set -eu

# Runs CASES calls of a function in tests/stalls.tests, whose last argument is the stall's length.
# Each has to return true, and take at most 24 times the work when it's 16 times as long.
check() {
  cases=$1 call=$2
  report=$(stet eval tests/stalls.tests --cost "$call, each(250, 4000))")
  echo "$report"
  echo "$report" | grep -q "=> true (all $((2 * cases)) cases)"
  echo "$report" | sed -n 's/.*cost for .*: \([0-9]*\) units of work.*/\1/p' | paste - - |
    awk -v cases="$cases" '
      $2 > 24 * $1 { print "case " NR " took " int($2 / $1) " times the work"; slow = 1 }
      END { exit slow || NR != cases }'
}

check 4 'rest(each(0, 1), each(true, false)'
