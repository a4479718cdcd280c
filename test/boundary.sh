#!/bin/sh
# Runs the built program, $PROGRAM, within a --boundary of 20,000 corners.
set -eu

# A round boundary of 20,000 corners, with trees at random. The time mustn't be corners times trees.
awk 'BEGIN {
  for (n = 0; n < 20000; n++) {
    angle = n * atan2(0, -1) / 10000
    printf "%d %d\n", 1e9 * cos(angle), 1e9 * sin(angle) > "round"
  }
  seed = 1
  for (n = 0; n < 200000; n++) {
    seed = seed * 16807 % 2147483647
    printf "%d%s", seed % 50000, n % 2 ? "\n" : " " > "scattered"
  }
}'

code=0
timeout 60 "$PROGRAM" scattered --boundary round 2> errors || code=$?
[ "$code" = 1 ]
grep -qF 'no grid explains these trees and fills over a third of the boundary' errors

# Nor may it be corners times inner corners.
awk -f "$(dirname "$0")/orchard.awk"
head -n 400000 plan | cat round - > notched
code=0
timeout 60 "$PROGRAM" --boundary notched < /dev/null 2> errors || code=$?
[ "$code" = 1 ]
grep -qF 'ignores 400,000 inner corners; the first is' errors
