#!/bin/sh
# Sends the page and the key to every pair of places, by every kind of name. Either each arrives
# whole, or they share a file, and then it holds just the page and the program says so.
set -eu

small="--width 4 --height 4 --seed 1"
"$PROGRAM" $small -o page.svg -k key.svg
refusal="slime: --key is the same file as the page, so the key wasn't saved"
names="a ./a link-to-a b /dev/stdout /dev/fd/1 link-to-stdout"

# Prints the file that a name leads to, when standard output goes to $stdout.
file_of() {
  case $1 in
    a | ./a | link-to-a) echo a ;;
    b) echo b ;;
    *) echo "$stdout" ;;
  esac
}

run() {
  status=0
  if [ "$out" = none ]; then set --; else set -- -o "$out"; fi
  "$PROGRAM" $small "$@" -k "$key" 2> message || status=$?
  echo "$status" > status
}

is_right() {
  cmp -s ../page.svg "$(file_of "$out")" || return 1
  if [ "$(file_of "$out")" = "$(file_of "$key")" ]; then
    [ "$(cat status)" = 2 ] && [ "$(cat message)" = "$refusal" ]
  else
    [ "$(cat status)" = 0 ] && [ ! -s message ] && cmp -s ../key.svg "$(file_of "$key")"
  fi
}

failed=0
for stdout in a other pipe; do
  for out in none $names; do
    for key in $names; do
      mkdir case && cd case
      ln -s a link-to-a
      ln -s /dev/stdout link-to-stdout
      if [ "$stdout" = pipe ]; then run | cat > pipe; else run > "$stdout"; fi
      if ! is_right; then
        echo "-o $out -k $key, printing to $stdout: exit $(cat status) $(cat message)" >&2
        failed=1
      fi

      cd .. && rm -r case
    done
  done
done

exit "$failed"
