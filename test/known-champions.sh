#!/bin/sh
# These are the first version's champions, for settings that reach past the usual ones: seeds of
# over 32 and 53 bits, a birth after generation 255, and over 65,535 trials. No proof would notice
# them change, and if they do then so do those of seeds that people have shared.
set -eu

while read -r seed generations trials champion; do
  "$PROGRAM" breed "$seed" -g "$generations" -t "$trials" > bred
  grep -q "^Champion $champion," bred || { echo "seed $seed has a new champion"; exit 1; }
done <<'END'
18446744073709551615 3 37 897797e1dd2a59c3
9007199254740993 300 5 9e25917b8fe1669c
4294967296 300 7 e56237223372108e
0 2 70001 1d9580ebdd7e5df5
END
