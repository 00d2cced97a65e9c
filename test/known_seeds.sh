#!/bin/sh
# Checks that old footers still give their mazes, at every length that the designer can aim for.
# Each line below has a width, a height, a seed, and a checksum of the maze at each level. Printed
# pages rely on these, so if one differs, mend the change and not the checksum.
set -eu

# Sums up just where the walls and the coins are, so that the page's looks are free to change.
checksum() {
  "$PROGRAM" --width "$1" --height "$2" --seed "$3" --level "$4" > maze.svg
  awk '/<svg x=/ { pictures++ } pictures == 1' maze.svg \
    | grep -oE "x1='[0-9]+' y1='[0-9]+' x2='[0-9]+' y2='[0-9]+'|[a-z]+-coin' transform='[^)]*" \
    | LC_ALL=C sort | cksum | cut -d ' ' -f 1
}

check() {
  actual=$(checksum "$1" "$2" "$3" "$4")
  if [ "$actual" != "$5" ]; then
    echo "slime --seed $3 --width $1 --height $2 --level $4 gives $actual, but once gave $5" >&2
    exit 1
  fi
}

while read -r width height seed easy medium hard; do
  check "$width" "$height" "$seed" easy "$easy"
  check "$width" "$height" "$seed" medium "$medium"
  check "$width" "$height" "$seed" hard "$hard"
done <<EOF
4 4 101 693350262 3439913160 2738512276
5 4 102 2081610636 2854650977 3640132116
4 6 103 1860295669 1394727050 1300366799
6 5 104 1741480250 3771627157 2961426890
6 6 105 3074942419 3992912980 836600875
4 9 106 3214225167 1941269197 2705431434
8 6 107 25293051 1422678990 1132494829
7 8 108 3186422451 3931295854 2252680648
9 7 109 1485943171 2182179131 943903968
7 10 110 1703299 209678632 417895486
9 9 111 4026628350 3749922993 1884340795
10 9 112 2145700454 2688355002 3192542240
10 10 113 3802454553 834154728 1390569424
EOF
