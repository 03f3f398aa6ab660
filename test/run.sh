#!/bin/sh
# Runs the built program, $PROGRAM, on the sample shapes. It starts in an empty folder.
set -eu
shapes=$(dirname "$0")/../shapes

# The star takes some 45,000 rounds, so this asks for 2,000 a second.
timeout 23 "$PROGRAM" "$shapes/star.txt" > report
grep -qx 'Spots filled: 1,000 of 1,000' report

"$PROGRAM" "$shapes/heart.txt" -o heart.gif > report
grep -q '^Finished' report
test "$(head -c 6 heart.gif)" = GIF89a
test "$(tail -c 1 heart.gif)" = ';'

# A drawing that's cut short is built, and a warning follows the report.
head -n 25 "$shapes/star.txt" | "$PROGRAM" - > both 2>&1
grep -qx 'Spots filled: 78 of 78' both
tail -n 1 both | grep -q '^swarm: the shape has no inside'

# A film can be thrown away.
"$PROGRAM" "$shapes/heart.txt" -o /dev/null | cmp - report

# A radio that's always busy jams the swarm.
code=0
"$PROGRAM" "$shapes/heart.txt" --chatter 100 > report || code=$?
test "$code" = 1
grep -q '^Unfinished: jammed' report

# A run can be stopped, with or without a film.
while read -r target filled; do
  for film in "" "-o star.gif" "-o /dev/null"; do
    code=0
    "$PROGRAM" "$shapes/star.txt" --stop-at "$target" $film > report || code=$?
    test "$code" = 1
    grep -q "^Unfinished: stopped at $target% in round" report
    grep -qx "Spots filled: $filled of 1,000" report
  done
done <<END
50 495
99 985
END

# Stopping at 100 is the same as not stopping.
"$PROGRAM" "$shapes/star.txt" -o whole.gif > whole
"$PROGRAM" "$shapes/star.txt" --stop-at 100 -o star.gif > report
grep -qx 'Finished in round 45,653.' report
cmp report whole
cmp star.gif whole.gif
