#!/bin/sh
# Runs the built program, $PROGRAM, on the largest maze. It starts in an empty folder.
set -eu

largest="--width 10 --height 10 --level hard --seed 18446744073709551615"
"$PROGRAM" $largest -o maze.svg -k key.svg
grep -q 'Can you get out in 80 turns?' maze.svg
grep -q '>80<' key.svg
"$PROGRAM" $largest | cmp - maze.svg

"$PROGRAM" --help | grep -q usage

# The key doesn't replace a page that was printed into its file.
small="--width 4 --height 4 --seed 1"
status=0
"$PROGRAM" $small -k printed.svg > printed.svg 2> message || status=$?
"$PROGRAM" $small | cmp - printed.svg
[ "$status" = 2 ]
grep -qx "slime: --key is the same file as the page, so the key wasn't saved" message
