#!/bin/sh
# Runs the built program, $PROGRAM, on a million trees in 62,500 pieces, and a larger block far away.
set -eu

awk 'BEGIN {
  for (row = 0; row < 1500; row++) for (position = 0; position < 1500; position++) {
    if (row % 6 < 4 && position % 6 < 4) print 400 * position, 600 * row
    if (row < 8 && position < 8) print 400 * (position + 100000), 600 * row
  }
}' > plan-with-lanes

timeout 100 "$PROGRAM" plan-with-lanes > report-with-lanes
grep -qxF 'position step: (400, 0)' report-with-lanes
grep -qxF 'row step:      (0, 600)' report-with-lanes
grep -qxF 'totals:        1000000 planted, 1244004 vacant, 0 stray, 64 outside' report-with-lanes
