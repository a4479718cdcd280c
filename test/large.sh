#!/bin/sh
# Runs the built program, $PROGRAM, on an orchard of a million spots, listed in two orders.
set -eu

# One spot in 11 is empty, and one in 97 of the rest has a tree that's out of place. The outermost
# spots are all planted, so every line of the table is known in advance.
awk 'BEGIN {
  for (row = 1; row <= 1000; row++) for (position = 1; position <= 1000; position++) {
    x = 400 * position - 70 * row; y = 30 * position + 600 * row; n++
    inner = row > 1 && row < 1000 && position > 1 && position < 1000
    if (inner && (n % 11 == 0 || n % 97 == 0)) {
      print "vacant", row, position, x, y > "expected"
      if (n % 11 == 0) continue
      x += 1 + n % 37; y -= n % 41
      print "stray - -", x, y > "expected"
    } else {
      print "planted", row, position, x, y > "expected"
    }
    print x, y > "plan"
  }
}'

"$PROGRAM" plan > report
grep -qxF 'position step: (400, 30)' report
grep -qxF 'row step:      (-70, 600)' report
sed 1,7d report | tr -s ' ' | LC_ALL=C sort > found
LC_ALL=C sort expected | cmp - found

LC_ALL=C sort -r plan | "$PROGRAM" | cmp - report

# A report that can't be written is a failure.
if [ -c /dev/full ]; then
  code=0
  printf '0 0\n4 0\n0 5\n' | "$PROGRAM" > /dev/full 2> errors || code=$?
  [ "$code" = 3 ]
  grep -qF 'the report is incomplete' errors
fi

# A reader that stops early ends the program quietly, as it does other commands.
head -n 100000 plan > part
{ code=0; "$PROGRAM" part 2> errors || code=$?; echo "$code" > code; } | head -n 1 > /dev/null
[ "$(cat code)" = 141 ]
[ ! -s errors ]

# A round field of 20,000 corners, with trees at random. The time mustn't be corners times trees.
awk 'BEGIN {
  for (n = 0; n < 20000; n++) {
    angle = n * atan2(0, -1) / 10000
    printf "%d %d\n", 1e9 * cos(angle), 1e9 * sin(angle) > "round"
  }
  seed = 1
  for (n = 0; n < 200000; n++) {
    seed = seed * 16807 % 2147483647
    printf "%d%s", seed % 50000, n % 2 ? "\n" : " " > "scattered"
  }
}'

code=0
timeout 60 "$PROGRAM" scattered --boundary round 2> errors || code=$?
[ "$code" = 1 ]
grep -qF 'no grid explains these trees and fills over a third of the boundary' errors

# Nor may it be corners times inner corners.
head -n 400000 plan | cat round - > notched
code=0
timeout 60 "$PROGRAM" --boundary notched < /dev/null 2> errors || code=$?
[ "$code" = 1 ]
grep -qF 'ignores 400,000 inner corners; the first is' errors
