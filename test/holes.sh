#!/bin/sh
# Runs the built program, $PROGRAM, on the sample shapes that have holes.
set -eu
shapes=$(dirname "$0")/../shapes

while read -r shape spots; do
  # With only a seed, the map shows each spot. A finished one has a robot on those and nowhere else.
  "$PROGRAM" "$shapes/$shape.txt" --robots 1 | sed '/^$/,$d' | tr _ @ > expected
  for seed in $(seq 20); do
    echo "$shape, with a random seed of $seed"

    # This takes about a fortieth of a second.
    timeout 5 "$PROGRAM" "$shapes/$shape.txt" --random-seed "$seed" -o film.gif > report
    grep -qx "Spots filled: $spots of $spots" report
    sed '/^$/,$d' report | cmp - expected
  done
done <<END
ring 1,002
b 1,005
face 998
END
