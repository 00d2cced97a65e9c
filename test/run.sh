#!/bin/sh
# Runs the built program, $PROGRAM, on the largest maze. It starts in an empty folder.
set -eu

largest="--width 10 --height 10 --level hard --seed 18446744073709551615"
"$PROGRAM" $largest -o maze.svg -k key.svg
grep -q 'Can you get out in 80 turns?' maze.svg
grep -q '>80<' key.svg
"$PROGRAM" $largest | cmp - maze.svg

"$PROGRAM" --help | grep -q usage
