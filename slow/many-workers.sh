#!/bin/sh
# Checks that no number of workers keeps a big run far past its time limit. It needs four idle cores,
# and an optimized build's path in PROGRAM.
set -eu

for workers in 1024 100000 9223372036854775807; do
  start=$(date +%s)
  "$PROGRAM" breed 2 --trials 100000 --workers "$workers" --time-limit 1 > /dev/null
  seconds=$(($(date +%s) - start))
  [ "$seconds" -le 3 ] || { echo "$workers workers took $seconds s, with a limit of 1"; exit 1; }
done
