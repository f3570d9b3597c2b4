#!/bin/sh
# Checks that 100,000 flights take a few seconds at most, and that more cores shorten the wait for
# five million. It needs four idle cores, and an optimized build's path in PROGRAM.
set -eu

seconds_with() {
  start=$(date +%s)
  "$PROGRAM" breed 2 "$@" > /dev/null
  echo $(($(date +%s) - start))
}

[ "$(seconds_with --workers 1)" -le 3 ] || { echo "the default run took over 3 s"; exit 1; }

one=$(seconds_with --generations 10000 --workers 1)
four=$(seconds_with --generations 10000 --workers 4)
[ $((3 * four)) -le $((2 * one)) ] || { echo "four workers took $four s, and one took $one s"; exit 1; }
