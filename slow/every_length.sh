#!/bin/sh
# Makes a maze of every allowed length at every size, which takes about a quarter of an hour. Run it
# as `PROGRAM=out/slime slow/every_length.sh [SEED]`.
set -eu

seed=${1:-1}
for width in $(seq 4 10); do
  for height in $(seq 4 10); do
    limit=$((5 * width * height / 4))
    for turns in $(seq 8 $((limit < 99 ? limit : 99))); do
      options="--seed $seed --width $width --height $height --turns $turns"
      if ! timeout 60 "$PROGRAM" $options | grep "get out in $turns turns?" > /dev/null; then
        echo "slime $options doesn't give a maze of that length" >&2
        exit 1
      fi
    done
  done
done
