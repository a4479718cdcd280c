#!/bin/sh
# Runs the built program, $PROGRAM, in fields of 1,000 corners.
set -eu

# A comb of 250 teeth, 4 trees wide and 1,000 long, on a slanted grid. Its back is row 1, which is
# unplanted, and so is one inner spot in 101. The gaps between teeth have trees in row 500.
awk 'function at(position, row) { return 400 * position - 70 * row " " 30 * position + 600 * row }
BEGIN {
  print at(1249, 1) "\n" at(1, 1) > "comb"
  for (first = 1; first < 1250; first += 5) {
    if (first > 1) print at(first, 2) > "comb"
    print at(first, 1002) "\n" at(first + 3, 1002) > "comb"
    if (first < 1246) print at(first + 3, 2) > "comb"
  }
  for (row = 1; row <= 1002; row++) for (position = 1; position <= 1249; position++) {
    spot = at(position, row)
    if (row > 2 && position % 5 == 0) {
      if (row == 500) { print spot > "plan"; print "outside - -", spot > "expected" }
    } else if (row == 1 || ++n % 101 == 0) {
      print "vacant", row, position, spot > "expected"
    } else {
      print spot > "plan"; print "planted", row, position, spot > "expected"
    }
  }
}'

timeout 60 "$PROGRAM" plan --field comb > report
sed 1,7d report | tr -s ' ' | LC_ALL=C sort > found
LC_ALL=C sort expected | cmp - found

expect_refusal() {
  code=0
  timeout "$1" "$PROGRAM" "$2" --field "$3" 2> errors || code=$?
  [ "$code" = 1 ]
  grep -qF 'no grid explains these trees and fills over a third of the boundary' errors
}

# Empty ground costs no time: this star spans the whole range.
awk 'BEGIN {
  for (n = 0; n < 1000; n++) {
    angle = n * atan2(0, -1) / 500; radius = n % 2 ? 9e14 : 1e13
    printf "%.0f %.0f\n", radius * cos(angle), radius * sin(angle)
  }
}' > star
printf '0 0\n10 0\n20 0\n0 10\n10 10\n20 10\n' > few
expect_refusal 10 few star

# Trees at random on 125 narrow tracks, one inside another. The time mustn't be corners times trees.
awk 'function random(below) { seed = seed * 16807 % 2147483647; return seed % below }
function ring(a) { print -a, -a "\n" a, -a "\n" a, a "\n" (-a), a "\n" > "tracks" }
BEGIN {
  for (n = 1; n <= 125; n++) { ring(2000 * n); ring(2000 * n + 2) }
  seed = 1
  for (n = 0; n < 200000; n++) {
    out = 2000 * (1 + random(125)) + random(3); aside = random(2 * out) - out
    if (random(2)) out = -out
    if (random(2)) print out, aside > "scattered"; else print aside, out > "scattered"
  }
}'
expect_refusal 60 scattered tracks
