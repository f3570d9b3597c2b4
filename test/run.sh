#!/bin/sh
# Runs the built program, $PROGRAM, whose workers are real threads. It starts in an empty folder.
set -eu

compare_workers() {
  "$PROGRAM" breed 42 "$@" -w 1 --save alone.json > alone
  "$PROGRAM" fly alone.json > flown
  grep -q 'matches its recorded score' flown
  for workers in 2 3 4 7 64 101 1000; do
    "$PROGRAM" breed 42 "$@" -w "$workers" -s shared.json > shared
    cmp alone shared
    cmp alone.json shared.json
  done
}

compare_workers -g 20 -t 101
compare_workers -g 5 -t 101 -n 7

# A lone worker flies these in two batches, and the others each have one.
compare_workers -g 1 -t 70 -n 256
