#!/bin/sh
# Prints a page, two keys and the largest booklet from a real browser, on both sizes of paper. Each
# sheet has to come out on its own piece of paper, whole and at full size.
set -eu

for tool in chromium python3; do
  if ! command -v "$tool" > /dev/null; then
    echo "$tool isn't installed" > "$SKIP_FILE"
    exit 0
  fi
done

"$PROGRAM" --seed 2 -o page.svg -k short-key.svg
"$PROGRAM" --seed 1 --width 10 --height 10 --level hard -k long-key.svg > /dev/null
"$PROGRAM" --seed 1 --width 10 --height 10 --count 20 --turns 80-99 -k keys.svg > booklet.svg
for paper in letter A4; do
  for name in page short-key long-key booklet keys; do
    # Chromium has no option for the paper, so the file has to name it.
    sed "s/<style>/<style>@page { size: $paper; }/" "$name.svg" > sized.svg

    # Its sandbox can't start as root, and it opens only this file.
    timeout 60 chromium --headless --no-sandbox --disable-gpu --disable-background-networking \
      --user-data-dir=profile --print-to-pdf="$name-$paper.pdf" sized.svg > browser.log 2>&1
    python3 "$(dirname "$0")/check_printout.py" "$name.svg" "$name-$paper.pdf" "$paper"
  done
done
