#!/bin/sh
# Runs out of time by the real clock, with real threads, in a search that would never end.
set -eu

for workers in 1 4 7; do
  # Starting just as a second begins lets whole seconds show a run that stops early.
  before=$(date +%s)
  while start=$(date +%s) && [ "$start" = "$before" ]; do sleep 0.01; done
  "$PROGRAM" breed 2 -g 4294967295 -t 64 -w "$workers" --time-limit 2 -s timed.json > timed
  seconds=$(($(date +%s) - start))
  [ "$seconds" -ge 2 ] || { echo "it stopped before its limit"; exit 1; }
  [ "$seconds" -le 4 ] || { echo "it took $seconds s, with a limit of 2"; exit 1; }

  # A friend pastes the command that it printed.
  arguments=$(sed -n 's/^  aeroplane //p' timed)
  "$PROGRAM" $arguments -w 1 -s plain.json > plain
  cmp plain.json timed.json
  finished=$(sed -n 's/^Time ran out after \(.*\) generations*\.$/\1/p' timed)
  grep -q "^Seed 2: $finished generation" plain
  sed 1d plain > expected
  sed '1d; /^Time ran out/,/^$/d' timed | cmp expected -
done
