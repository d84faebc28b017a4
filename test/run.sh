#!/bin/sh
# Runs the built program, $PROGRAM, in an empty folder.
set -eu

expect_text() {
  grep -qF -- "$1" out || { echo "expected '$1', but got: $(cat out)"; exit 1; }
}

examples=$(dirname "$0")/../examples

# README.md shows this scene and its report, each as an indented block.
"$PROGRAM" "$examples/domino.txt" domino.svg > out
readme=$(sed 's/^    //' "$examples/../README.md")
for shown in "$examples/domino.txt" out; do
  case $readme in
    *"$(cat "$shown")"*) ;;
    *) echo "README.md doesn't show: $(cat "$shown")"; exit 1 ;;
  esac
done

"$PROGRAM" "$examples/museum.txt" museum.svg > out
expect_text 'From a tilt of 10°: rests on edge 271'
expect_text 'From a tilt of 0°: leans on the right stop'
expect_text '    First hits the right stop'
expect_text 'From a tilt of 110°: rests on edge 9'

# The weighted wheel ends up uphill of where it began.
"$PROGRAM" "$examples/odd.txt" odd.svg > out
expect_text '59.6 mm to the left'
expect_text '360 corners and 2 holes'

# Far more corners than a drawing needs, each of which touches the ledge.
printf 'slope 20\nshape Wheel\nwheel 1000 20000\n' > large.txt
"$PROGRAM" large.txt large.svg > out
expect_text '20000 corners'
expect_text 'reaches the right end'

# A finely traced outline that can rest on every edge. It takes about a second.
printf 'shape Wheel\nwheel 10000 100000\n' > fine.txt
timeout 30 "$PROGRAM" fine.txt fine.svg > out || { echo "100,000 corners: exit code $?"; exit 1; }
expect_text '100,000 resting places'

# A picture replaces an earlier one, but no other file, even by way of a link.
printf 'shape Square\nwheel 40 4\n' > square.txt
"$PROGRAM" square.txt museum.svg > out
echo precious > notes.txt
ln -s notes.txt link.svg
code=0
"$PROGRAM" square.txt link.svg 2> out || code=$?
[ "$code $(cat notes.txt)" = '2 precious' ] || { echo "a link: exit code $code"; exit 1; }
expect_text "link.svg: won't overwrite"

# A device, a pipe or a standard stream takes the picture, and loses nothing by it.
"$PROGRAM" square.txt /dev/null > out
expect_text 'stays at rest'
mkfifo pipe
timeout 30 cat pipe > out &
timeout 30 "$PROGRAM" square.txt pipe > /dev/null
wait
expect_text '</svg>'
for stream in /dev/stdout /dev/stderr /dev/fd/1 /dev/fd/2 /proc/self/fd/1 /proc/self/fd/2; do
  echo precious > out
  "$PROGRAM" square.txt "$stream" >> out 2>&1
  expect_text precious
  expect_text '</svg>'
done
