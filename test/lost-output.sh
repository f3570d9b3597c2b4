#!/bin/sh
# Breeds into a real pipe whose reader has left, and onto a full disk.
set -eu

breed() {
  code=0
  "$PROGRAM" breed 7 --trials 40 "$@" 2> errors || code=$?
  echo "$code" > code
}

# `yes` only stops once the reader has left.
breed_unread() { { yes || breed "$@"; } | true; }

breed -g 5 --save expected.json > /dev/null

breed_unread -g 5 --save unread.json
cmp expected.json unread.json
[ "$(cat code)" = 141 ]

# With nothing to save, even an endless search stops.
breed_unread -g 4294967295
[ "$(cat code)" = 141 ]

if [ -e /dev/full ]; then
  breed -g 5 --save full.json > /dev/full
  cmp expected.json full.json
  [ "$(cat code)" = 101 ]
  grep -q output errors
fi
