#!/bin/sh
# Times an evening's hunt for a champion, and checks that it prints what the first version printed.
# It needs an optimized build's path in PROGRAM.
set -eu

hunt() {
  for seed in $(seq 40); do "$PROGRAM" breed "$seed" "$@"; done
  "$PROGRAM" breed 39 --generations 2000 --trials 2048 "$@"
}

for workers in "" "--workers 1"; do
  start=$(date +%s)
  checksum=$(hunt $workers 2> /dev/null | cksum)
  echo "The hunt took $(($(date +%s) - start)) s with ${workers:-a worker for each core}"
  [ "$checksum" = "1467868277 87666" ] || { echo "its output has changed"; exit 1; }
done
