#!/bin/sh
# Runs the built program, $PROGRAM, in an empty folder.
set -eu

printf 'slope 5\nshape Wheel\nwheel 80\n' > wheel.txt
"$PROGRAM" wheel.txt wheel.svg > out
grep -q 'reaches the right end' out
