#!/bin/sh
# Sends the page and the key to every pair of places, by every kind of name. Either each arrives
# whole, or they share a file, and then it holds just the page and the program says so. The same
# goes for a booklet and its keys, whose list is printed only if nothing else goes there.
set -eu

refusal="slime: --key is the same file as the page, so the key wasn't saved"
names="a ./a link-to-a b /dev/stdout /dev/fd/1 link-to-stdout"

# Prints the file that a name leads to, when standard output goes to $stdout.
file_of() {
  case $1 in
    a | ./a | link-to-a) echo a ;;
    b) echo b ;;
    *) echo "$stdout" ;;
  esac
}

run() {
  status=0
  if [ "$out" = none ]; then set --; else set -- -o "$out"; fi
  "$PROGRAM" $small "$@" -k "$key" 2> message || status=$?
  echo "$status" > status
}

is_right() {
  cmp -s ../page.svg "$(file_of "$out")" || return 1
  if [ "$(file_of "$out")" = "$(file_of "$key")" ]; then
    [ "$(cat status)" = 2 ] && [ "$(cat message)" = "$refusal" ] && is_listed ""
  else
    [ "$(cat status)" = 0 ] && [ ! -s message ] && cmp -s ../key.svg "$(file_of "$key")" \
      && is_listed "$list"
  fi
}

# Standard output has just this list, unless it has the page or the key.
is_listed() {
  [ "$(file_of "$out")" = "$stdout" ] || [ "$(file_of "$key")" = "$stdout" ] \
    || [ "$(cat "$stdout")" = "$1" ]
}

try_all() {
  small="--width 4 --height 4 --seed 1 $1"
  list=$2
  "$PROGRAM" $small -o page.svg -k key.svg > /dev/null
  for stdout in a other pipe; do
    for out in none $names; do
      for key in $names; do
        mkdir case && cd case
        ln -s a link-to-a
        ln -s /dev/stdout link-to-stdout
        if [ "$stdout" = pipe ]; then run | cat > pipe; else run > "$stdout"; fi
        if ! is_right; then
          echo "$small -o $out -k $key, printing to $stdout: exit $(cat status) $(cat message)" >&2
          failed=1
        fi

        cd .. && rm -r case
      done
    done
  done
}

failed=0
try_all "" ""
try_all "--count 2" "Maze 1: 8 turns
Maze 2: 20 turns"
exit "$failed"
