#!/bin/sh
# Runs the built program, $PROGRAM, in an empty folder.
set -eu

printf '  # #\n #   #\n  # #\n' | "$PROGRAM" - > report
grep -q '7 spots' report
