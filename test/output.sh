#!/bin/sh
# Runs the built program, $PROGRAM, where its report can't all be written.
set -eu

# A report that can't be written is a failure.
if [ -c /dev/full ]; then
  code=0
  printf '0 0\n4 0\n0 5\n' | "$PROGRAM" > /dev/full 2> errors || code=$?
  [ "$code" = 3 ]
  grep -qF 'the report is incomplete' errors
fi

# A reader that stops early ends the program quietly, as it does other commands.
awk -f "$(dirname "$0")/orchard.awk"
head -n 100000 plan > part
{ code=0; "$PROGRAM" part 2> errors || code=$?; echo "$code" > code; } | head -n 1 > /dev/null
[ "$(cat code)" = 141 ]
[ ! -s errors ]
