#!/bin/sh
# Runs the built program, $PROGRAM, with real links and redirections.
set -eu

printf '  # #\n #   #\n  # #\n' > original
cp original ring
ln ring hard_link
ln -s ring soft_link
ln -s . here
names="ring ./ring here/ring hard_link soft_link"

# These are the ways to hand over a drawing. Each films $1 into $2.
ways="by_name by_dash by_device"
by_name() { "$PROGRAM" "$1" -o "$2"; }
by_dash() { "$PROGRAM" - -o "$2" < "$1"; }
by_device() { "$PROGRAM" /dev/stdin -o "$2" < "$1"; }

# This way hides which file the drawing came from.
by_pipe() { cat "$1" | "$PROGRAM" - -o "$2"; }

expect_code() {
  expected=$1
  shift
  code=0
  "$@" > report 2> errors || code=$?
  if [ "$code" != "$expected" ] || ! cmp ring original; then
    echo "$*: expected $expected and an unchanged drawing, and it exited with $code"
    exit 1
  fi
}

for way in $ways; do
  # The drawing is never replaced, whatever it's called on either side.
  for drawing in $names; do
    for out in $names; do
      expect_code 2 $way $drawing $out
      grep -q 'is the drawing itself' errors
    done
  done
done

ln -s film film_link
for way in $ways by_pipe; do
  # Nor is any other file that isn't a GIF, and a link is judged by the file that it leads to.
  for out in $names; do
    expect_code 2 $way original $out
    grep -q -e "--out .* isn't a GIF" errors
    test ! -s report
  done

  for old in '' GIF87a GIF89a; do
    printf '%s' "$old" > film
    expect_code 0 $way ring film_link
    test "$(head -c 6 film)$(tail -c 1 film)" = 'GIF89a;'
  done
done

# The refusal comes before the run, which here would never end.
expect_code 2 timeout 20 "$PROGRAM" original -o ring --chatter 0 --patience 1000000000000000

# A pipe, a device or a stream is refused as such, whatever could be read from it.
mkfifo pipe
for out in pipe /dev/zero /dev/fd/3; do expect_code 3 by_name original $out 3>> ring; done

# Whatever is wrong with a path, the exit code says whether it was the drawing's or the film's.
ln -s loop loop
for bad in missing/file ring/file . loop loop/file "$(printf '%0300d' 0)"; do
  expect_code 2 by_name "$bad" film.gif
  for way in $ways; do expect_code 3 $way ring "$bad"; done
done
