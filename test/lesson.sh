#!/bin/sh
# Runs the built program, $PROGRAM, as a teacher would before a lesson. Each report and each film
# has to be the same, byte for byte, as the one that the first, untuned program made.
set -eu
shapes=$(dirname "$0")/../shapes

while read -r shape chatter report_sum film_sum; do
  echo "$shape, at a chatter of $chatter"
  "$PROGRAM" "$shapes/$shape.txt" --chatter "$chatter" > report
  "$PROGRAM" "$shapes/$shape.txt" --chatter "$chatter" -o film.gif > filmed_report
  cmp report filmed_report
  test "$(cksum < report | cut -d ' ' -f 1)" = "$report_sum"
  test "$(cksum < film.gif | cut -d ' ' -f 1)" = "$film_sum"
done <<END
star 25 3392990146 996952308
star 10 3205723985 3378945738
star 50 3939566689 451979879
disk 25 2391022151 3280241862
disk 10 2791094914 549721480
disk 50 1189124825 324784949
e 25 351856493 4119424406
e 10 986352254 3990484615
e 50 1467899128 1823499856
c 25 3897718049 2505784085
c 10 2566190095 994197752
c 50 2696443051 1553444583
flower 25 2646740394 3024841984
END
