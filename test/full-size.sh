#!/bin/sh
# Breeds the README's champion, from 102,400 flights, with several numbers of workers.
set -eu

# If the champion changes, so do those of all the seeds that people have shared.
cat > expected.json <<'END'
{
  "seed": 2,
  "generations": 200,
  "trials": 512,
  "born_in_generation": 187,
  "distance_mm": 74012,
  "design": {
    "nose_folds": 1,
    "fold_depth": 21.555484430903306,
    "corner_folds": 95,
    "keel_depth": 26.197684705347598,
    "winglet_height": 29.93847292350778,
    "dihedral": 20.840812298475438,
    "nose_droop": 15,
    "elevator_depth": 24.53514779286867,
    "elevator_angle": 6.305076476434748,
    "clip_mass": 0,
    "clip_position": 56.813264794194296,
    "throw_angle": 50.85714744522643
  }
}
END

"$PROGRAM" fly expected.json > flown

# The limit leaves room for a development build, which is 25 times slower. slow/speedup.sh times
# the optimized one.
for workers in 1 4 7; do
  start=$(date +%s)
  "$PROGRAM" breed 2 --workers "$workers" --save champion.json > bred
  cmp expected.json champion.json
  [ $(($(date +%s) - start)) -lt 60 ] || { echo "it took minutes, and not seconds"; exit 1; }
done
