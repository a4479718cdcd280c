#!/bin/sh
# Runs the built program, $PROGRAM, on a million trees with the longest tags, listed in two orders.
set -eu

# One inner spot in 101 has its tree out of place, and one in 103 is listed again with a later tag.
awk 'BEGIN {
  for (row = 1; row <= 1000; row++) for (position = 1; position <= 1000; position++) {
    x = 400 * position - 70 * row; y = 30 * position + 600 * row; n++
    tag = sprintf("north_block/row.%04d/tree-%06d", row, position)
    inner = row > 1 && row < 1000 && position > 1 && position < 1000
    if (inner && n % 101 == 0) {
      print "vacant", row, position, x, y, "-" > "expected"
      x += 1 + n % 37; y -= n % 41
      print "stray - -", x, y, tag > "expected"
    } else {
      print "planted", row, position, x, y, tag > "expected"
    }
    if (n % 103 == 0) {
      print "replanted", x, y > "plan"
      print x, y, "orchard: warning: (" x ", " y ") has several tags: " tag ", replanted" > "clashes"
    }
    print tag, x, y > "plan"
  }
}'

timeout 60 "$PROGRAM" --tags plan > report 2> warnings
{
  echo 'orchard: warning: ignored 9,708 repeated positions'
  LC_ALL=C sort -k1,1n -k2,2n clashes | cut -d ' ' -f 3-
} | cmp - warnings
sed 1,7d report | tr -s ' ' | LC_ALL=C sort > found
LC_ALL=C sort expected | cmp - found

LC_ALL=C sort plan | timeout 60 "$PROGRAM" --tags 2> warnings | cmp - report
