#!/bin/sh
# Runs the built program, $PROGRAM, with real links and redirections.
set -eu

printf '  # #\n #   #\n  # #\n' > original
cp original ring

code=0
"$PROGRAM" - -o ring < ring > report 2> errors || code=$?
cmp ring original
test "$code" = 2
