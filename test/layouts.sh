#!/bin/sh
# Runs the built program, $PROGRAM, on a million trees in twin rows, and on a million in three blocks.
set -eu

awk 'BEGIN {
  for (bed = 0; bed < 500; bed++) for (position = 0; position < 1000; position++) {
    print 100 * position, 450 * bed
    print 100 * position, 450 * bed + 100
  }
}' > twin-rows

timeout 100 "$PROGRAM" twin-rows > twin-report 2> twin-warnings
grep -qxF 'position step: (100, 0)' twin-report
grep -qxF 'row step:      (0, 450)' twin-report
grep -qxF 'totals:        500000 planted, 0 vacant, 500000 stray, 0 outside' twin-report

awk 'BEGIN {
  for (row = 0; row < 500; row++) for (position = 0; position < 800; position++) {
    print 50 * position, 350 * row
    if (position < 600) for (n = 1; n <= 2; n++) print 10000001 * n + 600 * position, n + 400 * row
  }
}' > blocks

timeout 100 "$PROGRAM" blocks > blocks-report 2> blocks-warnings
grep -qxF 'position step: (50, 0)' blocks-report
grep -qxF 'row step:      (0, 350)' blocks-report
grep -qxF 'totals:        400000 planted, 0 vacant, 600000 stray, 0 outside' blocks-report
