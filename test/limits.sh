#!/bin/sh
# Checks the limits on cancelling, asking, discarding and memory. Work is counted and not timed, so
# a busy machine changes nothing.
set -eu

# Prints the units of work and the bytes of heap that a line takes, in one of the files in tests/.
# The line has to be true.
cost() {
  stet eval "tests/$1.tests" --cost "$2" | awk '
    /=> true/ { is_true = 1 }
    is_true && /units of work/ { gsub(/[^0-9]+/, " "); print; found = 1 }
    END { exit !found }'
}

# Prints the work of a job, less that of pressing its crowd.
work() {
  both=$(cost crowds "with_crowd(:$1, $2)")
  pressing=$(cost crowds "with_crowd(:rest, $2)")
  echo $both $pressing | awk '{ print $1 - $3 }'
}

# The larger crowd has 11 times as many things down.
for job in ask cancel; do
  small=$(work $job 250)
  large=$(work $job 4000)
  echo "$job: $small units of work, and then $large"
  [ "$small" -gt 0 ]
  [ "$large" -le $((16 * small)) ]
done

# Prints the work of discarding, less that of filling the queue.
discarding() {
  both=$(cost stalls "loading($1, $2, true)")
  filling=$(cost stalls "loading($1, $2, false)")
  echo $both $filling | awk '{ print $1 - $3 }'
}

# The larger ring holds 16 times as many clicks.
for overlap in 1 10; do
  small=$(discarding $overlap 500)
  large=$(discarding $overlap 8000)
  echo "discard, with $overlap down: $small units of work, and then $large"
  [ "$small" -gt 0 ]
  [ "$large" -le $((18 * small)) ]
done

for ring in 32 40 48 56 64 4096 1048576; do
  both=$(cost crowds "Queue.new($ring).is_empty()")
  heap=$(echo $both | awk '{ print $2 }')
  echo "a ring of $ring bytes: $heap in all"
  [ "$heap" -le $((3 * ring)) ]
done
