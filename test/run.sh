#!/bin/sh
# Runs the built program, $PROGRAM, in an empty folder.
set -eu

expect_text() {
  grep -qF -- "$1" out || { echo "expected '$1', but got: $(cat out)"; exit 1; }
}

examples=$(dirname "$0")/../examples

"$PROGRAM" "$examples/museum.txt" museum.svg > out
expect_text 'From a tilt of 10°: rests on edge 21'
expect_text 'From a tilt of 0°: leans on the right stop'
expect_text '    First hits the right stop'
expect_text 'From a tilt of 110°: rests on edge 3'

# The weighted wheel ends up uphill of where it began.
"$PROGRAM" "$examples/odd.txt" odd.svg > out
expect_text '59.8 mm to the left'
expect_text '72 corners and 2 holes'

# Far more corners than a drawing needs, each of which touches the ledge.
printf 'slope 20\nshape Wheel\nwheel 1000 20000\n' > large.txt
"$PROGRAM" large.txt large.svg > out
expect_text '20000 corners'
expect_text 'reaches the right end'

# A finely traced outline that can rest on every edge. It takes about a second.
printf 'shape Wheel\nwheel 10000 100000\n' > fine.txt
timeout 30 "$PROGRAM" fine.txt fine.svg > out || { echo "100,000 corners: exit code $?"; exit 1; }
expect_text '100,000 resting places'
