#!/bin/sh
# Runs the built program, $PROGRAM, on ordinary and odd input.
set -eu

expect_text() {
  grep -qF -- "$1" out || { echo "expected '$1', but got: $(cat out)"; exit 1; }
}

printf 'ask agatha\r\nnotes\r\nretire\r\n' | "$PROGRAM" --town 42 > out
expect_text 'Agatha adores'
expect_text '== The end =='

# Bytes that aren't text, and then a line of ten megabytes, cost no turn.
{ printf '\377\000\n'; printf 'trade '; head -c 10000000 /dev/zero | tr '\0' x; printf '\nwait\n'; } |
  "$PROGRAM" --town -9223372036854775808 --rivals 3 > out
expect_text "That isn't a command."
expect_text 'Nothing in town has that name.'
expect_text 'turn 2 of 14'
if grep -qF 'turn 3 of 14' out; then echo 'a bad line cost a turn'; exit 1; fi

"$PROGRAM" --help > out
expect_text '--rivals'
