#!/bin/sh
# Runs the built program, $PROGRAM, on an orchard of a million spots, listed in two orders.
set -eu

awk -f "$(dirname "$0")/orchard.awk"

"$PROGRAM" plan > report
grep -qxF 'position step: (400, 30)' report
grep -qxF 'row step:      (-70, 600)' report
sed 1,7d report | tr -s ' ' | LC_ALL=C sort > found
LC_ALL=C sort expected | cmp - found

LC_ALL=C sort -r plan | "$PROGRAM" | cmp - report
