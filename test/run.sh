#!/bin/sh
# Runs the built program, $PROGRAM, on the largest maze and booklet. It starts in an empty folder.
set -eu

largest="--width 10 --height 10 --level hard --seed 18446744073709551615"
"$PROGRAM" $largest -o maze.svg -k key.svg
grep -q 'Can you get out in 80 turns?' maze.svg
grep -q '>80<' key.svg
"$PROGRAM" $largest | cmp - maze.svg

booklet="--seed 18446744073709551615 --width 10 --height 10 --count 20 --turns 80-99"
"$PROGRAM" $booklet -o book.svg -k keys.svg > list
for maze in $(seq 20); do echo "Maze $maze: $((79 + maze)) turns"; done | cmp - list
grep -q ">slime $booklet<" book.svg
grep -q '>Maze 20 of 20<' keys.svg

"$PROGRAM" $booklet --rotate 270 -o book.svg -k keys.svg | cmp - list
[ "$(grep -c '>slime .* --rotate 270<' book.svg)" = 21 ]
[ "$(grep -c '>1. Up or down first<' book.svg)" = 20 ]
[ "$(grep -c '>Watch out: this slime goes up or down first!<' book.svg)" = 20 ]
[ "$(grep -c '>The slime goes up or down first.<' keys.svg)" = "$(grep -c '>slime ' keys.svg)" ]
grep -q '>Maze 20 of 20<' keys.svg

# A list that's lost is a failure.
status=0
"$PROGRAM" --width 4 --height 4 --count 2 -o book.svg > /dev/full 2> message || status=$?
[ "$status" = 1 ]

"$PROGRAM" --help > help
grep -q usage help
grep -q -e '--turns N|A-B .*length' help
grep -q -e '--count N .*booklet' help
grep -q -e '--rotate D .*clockwise by 0, 90, 180 or 270' help

# The key doesn't replace a page that was printed into its file.
small="--width 4 --height 4 --seed 1"
status=0
"$PROGRAM" $small -k printed.svg > printed.svg 2> message || status=$?
"$PROGRAM" $small | cmp - printed.svg
[ "$status" = 2 ]
grep -qx "slime: --key is the same file as the page, so the key wasn't saved" message
