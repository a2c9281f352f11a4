#!/bin/sh
# Runs the built program, $PROGRAM, as a tutor would: each answer in a key has to be marked as the
# key says.
set -eu
. "$(dirname "$0")/helpers.sh"

# Prints the sheet, with the rows on standard input in place of its last grid.
fill_in() { sed '/^Which bytes/q' sheet; cat; tail -n 2 sheet; }

# Marks standard input, and checks the exit code and one line of what comes back.
expect_mark() {
  status=0
  "$PROGRAM" check "$code" > feedback 2>&1 || status=$?
  if [ "$status" != "$1" ] || ! grep -q "^$2" feedback; then
    echo "$code: expected exit code $1 and '$2', but got $status: $(cat feedback)"
    exit 1
  fi
}

for seed in 0 1 2 3 4 5 6 7 8 18446744073709551615; do
  "$PROGRAM" new --seed "$seed" > sheet
  code=$(sheet_code)
  "$PROGRAM" key "$code" > key

  rows_after 'So these bytes' | expect_mark 0 'Right!'
  for mistake in $("$PROGRAM" mistakes | cut -d ' ' -f 1); do
    rows_after "$mistake:" | expect_mark 1 "$mistake:"
  done
  if grep -q '^Or, if' key; then rows_after 'Or, if' | expect_mark 1 'stale-tags:'; fi

  # The command at a sheet's foot gives the same feedback for the whole file as for its rows.
  rows_after 'no-padding:' | expect_mark 1 'no-padding:'
  mv feedback for_rows
  code=$(sed -n 's/^To have it marked.*: heapquiz check //p' sheet)
  rows_after 'no-padding:' | fill_in | expect_mark 1 'no-padding:'
  cmp feedback for_rows
done

# With no seed, the exercises vary.
for _ in 1 2 3 4 5 6; do "$PROGRAM" new >> sheets; done
[ "$(grep '^HEAP EXERCISE' sheets | sort -u | wc -l)" -gt 1 ]

# A very long answer is read to its end, and a large file of the wrong kind is refused.
{ yes '# thinking' | head -n 2000000; rows_after 'So these bytes'; } | expect_mark 0 'Right!'
{ head -n 1 sheet; yes 'thinking' | head -n 2000000; rows_after 'So these bytes' | fill_in; } \
  | expect_mark 0 'Right!'
head -c 20000000 /dev/zero | expect_mark 2 'heapquiz: line 1: expected two hex digits'
