#!/bin/sh
# Runs the built program, $PROGRAM, on a clump that's full of holes, where hundreds of robots walk
# at once. That's too many for the radio's links. Each report has to be the same, byte for byte, as
# the one that the first, untuned program made.
set -eu

awk 'BEGIN {
  for (y = 0; y <= 100; y++) {
    line = y % 2 ? " " : ""
    for (x = 0; x <= 100; x++) {
      symbol = y % 2 && x % 3 ? "." : "o"
      if (50 <= x && x < 60 && 45 <= y && y < 55) symbol = x == 50 && y == 50 ? "S" : "#"
      line = line symbol " "
    }
    print line
  }
}' > sponge

while read -r chatter expected_code report_sum; do
  echo "at a chatter of $chatter"
  code=0
  "$PROGRAM" sponge --chatter "$chatter" --patience 20000 > report || code=$?
  test "$code" = "$expected_code"
  test "$(cksum < report | cut -d ' ' -f 1)" = "$report_sum"
done <<END
10 1 394351551
25 1 1017274090
50 1 1440139478
END
