#!/bin/sh
# Breeds the README's forgiving champion, and checks that its flights cost about what as many single
# throws do. It needs an idle core, and an optimized build's path in PROGRAM.
set -eu

start=$(date +%s)
"$PROGRAM" breed 2 --trials 8192 --workers 1 > /dev/null
middle=$(date +%s)
bred=$("$PROGRAM" breed 2 --throws 16 --workers 1)
single=$((middle - start))
several=$(($(date +%s) - middle))

echo "$bred" | grep -q '^Over 16 throws it averaged 62.618 m,' || { echo "seed 2 has a new champion"; exit 1; }
[ $((2 * several)) -le $((3 * single)) ] || { echo "it took $several s, and single throws took $single s"; exit 1; }
