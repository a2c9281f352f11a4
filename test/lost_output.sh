#!/bin/sh
# Runs the built program, $PROGRAM, with output that can't be written. It has to say so, and not
# exit as if all was well.
set -eu
. "$(dirname "$0")/helpers.sh"

code=R450-34Q2-3GC
echo '10: 08' > wrong
"$PROGRAM" key "$code" > key
rows_after 'So these bytes' > right

expect_told() {
  if [ "$status" != 101 ] || [ "$(cat errors)" != "The program couldn't write its standard output." ]
  then
    echo "$1: expected exit code 101 and a message, but got $status: $(cat errors)"
    exit 1
  fi
}

expect_loss() {
  status=0
  "$PROGRAM" "$@" 2> errors >&- || status=$?
  expect_told "$*, with closed output"

  status=0
  "$PROGRAM" "$@" 2> errors > /dev/full || status=$?
  expect_told "$*, on a full disk"
}

expect_loss check "$code" wrong
expect_loss check "$code" right
expect_loss new
expect_loss show "$code"
expect_loss key "$code"
expect_loss mistakes
expect_loss --help
