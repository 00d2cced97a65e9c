#!/bin/sh
# Prints both pages from a real browser, on both sizes of paper, and counts the sheets.
set -eu

if ! command -v chromium > /dev/null; then
  echo "chromium isn't installed" > "$SKIP_FILE"
  exit 0
fi

"$PROGRAM" --seed 1 -o page.svg -k key.svg
for paper in letter A4; do
  for name in page key; do
    # Chromium has no option for the paper, so the file has to name it.
    sed "s/<style>/<style>@page { size: $paper; }/" "$name.svg" > sized.svg

    # Its sandbox can't start as root, and it opens only this file.
    timeout 60 chromium --headless --no-sandbox --disable-gpu --disable-background-networking \
      --user-data-dir=profile --print-to-pdf="$name-$paper.pdf" sized.svg > browser.log 2>&1
    sheets=$(grep -ac '/Type /Page$' "$name-$paper.pdf" || true)
    if [ "$sheets" != 1 ]; then
      echo "the $name takes $sheets sheets of $paper" >&2
      exit 1
    fi
  done
done
