#!/bin/sh
# `fly` refuses a huge file, without first reading it all into memory.
set -eu

code=0
{ head -c 100000000 /dev/zero && touch all-read; } | "$PROGRAM" fly /dev/stdin 2> errors || code=$?
[ "$code" = 2 ]
[ ! -e all-read ] || { echo "it read all 100 MB"; exit 1; }
grep -q 'too large' errors
