#!/bin/sh
# Runs the built program, $PROGRAM, on tables that are about as large as it allows.
set -eu

# A huge clump, and a tiny shape.
echo '# # #' | "$PROGRAM" - --robots 45000 -o clump.gif > report
grep -qx 'Robots left over: 44,997' report

# A huge shape, and a tiny clump.
awk 'BEGIN { for (y = 0; y < 240; y++) { for (x = 0; x < 480; x++) printf "#"; print "" } }' > block
code=0
"$PROGRAM" block --robots 100 -o block.gif > report || code=$?
test "$code" = 1
grep -qx 'Spots filled: 100 of 57,720' report

code=0
"$PROGRAM" block 2> errors || code=$?
test "$code" = 2
grep -q 'more than 65536 cells' errors

# A huge shape with thousands of holes, each one spot from the next.
awk 'BEGIN {
  for (y = 0; y <= 140; y++) {
    line = y % 2 ? " " : ""
    for (x = 0; x <= 140; x++) line = line (x % 2 && y % 2 ? "x " : "# ")
    print line
  }
}' > sieve
"$PROGRAM" sieve -o sieve.gif > report
grep -qx 'Spots filled: 14,981 of 14,981' report

# The same, stopped when it's half built.
code=0
"$PROGRAM" sieve --stop-at 50 -o sieve.gif > report || code=$?
test "$code" = 1
grep -q '^Unfinished: stopped at 50% in round' report
