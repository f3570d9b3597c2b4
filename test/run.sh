#!/bin/sh
# Runs the built program, $PROGRAM, whose workers are real threads. It starts in an empty folder.
set -eu

"$PROGRAM" breed 42 -g 20 -t 101 -w 1 --save alone.json > alone
"$PROGRAM" fly alone.json > flown
grep -q 'matches its recorded score' flown
for workers in 2 3 4 7 64 101 1000; do
  "$PROGRAM" breed 42 -g 20 -t 101 -w "$workers" -s shared.json > shared
  cmp alone shared
  cmp alone.json shared.json
done
