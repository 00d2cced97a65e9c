#!/bin/sh
# Checks that old footers still give their mazes, at every length that a level can aim for.
# Each line below has a width, a height, a seed, and a checksum of the maze at each level. Printed
# pages rely on these, so if one differs, mend the change and not the checksum.
set -eu

# Sums up just where the walls and the coins are, so that the page's looks are free to change.
checksum() {
  "$PROGRAM" --width "$1" --height "$2" --seed "$3" $4 > maze.svg
  awk '/<svg x=/ { pictures++ } pictures == 1' maze.svg \
    | grep -oE "x1='[0-9]+' y1='[0-9]+' x2='[0-9]+' y2='[0-9]+'|[a-z]+-coin' transform='[^)]*" \
    | LC_ALL=C sort | cksum | cut -d ' ' -f 1
}

check() {
  actual=$(checksum "$1" "$2" "$3" "$4")
  if [ "$actual" != "$5" ]; then
    echo "slime --seed $3 --width $1 --height $2 $4 gives $actual, but once gave $5" >&2
    exit 1
  fi
}

while read -r width height seed easy medium hard; do
  check "$width" "$height" "$seed" "--level easy" "$easy"
  check "$width" "$height" "$seed" "--level medium" "$medium"
  check "$width" "$height" "$seed" "--level hard" "$hard"
done <<EOF
4 4 101 693350262 3439913160 2738512276
5 4 102 2081610636 2854650977 3640132116
4 6 103 1860295669 1394727050 1300366799
6 5 104 1741480250 3771627157 2961426890
6 6 105 3074942419 3992912980 836600875
4 9 106 3214225167 1941269197 2705431434
8 6 107 25293051 1422678990 1132494829
7 8 108 3186422451 3931295854 2252680648
9 7 109 1485943171 2182179131 943903968
7 10 110 1703299 209678632 417895486
9 9 111 4026628350 3749922993 1884340795
10 9 112 2145700454 2688355002 3192542240
10 10 113 3802454553 834154728 1390569424
EOF

# These have a chosen length, which comes before the checksum.
while read -r width height seed turns expected; do
  check "$width" "$height" "$seed" "--turns $turns" "$expected"
done <<EOF
4 4 1 20 556958680
5 4 201 8 3532697913
6 5 202 37 3975129970
7 7 3 61 1255081841
4 10 203 23 3571633111
10 10 204 8 1917242321
9 9 205 99 1950545034
EOF

# A cover's footer still gives mazes with the same footers. The second booklet's first mazes
# include twins, and are picked again. The last two have repeats replaced: three in one, and two in
# the other, which is picked again first.
while read -r expected options; do
  actual=$("$PROGRAM" $options | grep -o '>slime [^<]*' | cksum | cut -d ' ' -f 1)
  if [ "$actual" != "$expected" ]; then
    echo "slime $options gives $actual, but once gave $expected" >&2
    exit 1
  fi
done <<EOF
3971102535 --seed 5 --width 7 --height 7 --count 8 --turns 14-56
1983463163 --seed 9 --width 4 --height 4 --count 13 --turns 8-20
358399762 --seed 48 --width 4 --height 4 --count 13 --turns 8-20
57332733 --seed 33 --width 4 --height 4 --count 13 --turns 8-20
EOF
