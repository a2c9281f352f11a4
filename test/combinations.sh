#!/bin/sh
# Asks the built program, $PROGRAM, for each combination that it accepts. Each has to get a sheet,
# and each answer in its key has to be diagnosed as that combination alone.
set -eu
. "$(dirname "$0")/helpers.sh"

# Marks the rows that follow a heading in the key.
expect_diagnosis() {
  rows_after "$1" | "$PROGRAM" check "$code" > feedback || [ $? = 1 ]
  [ "$(grep '^Together: ' feedback)" = "Together: $name" ] || { cat feedback; exit 1; }
}

count=0
for sizing in '' +no-padding +pad-first +one-tag +no-tags; do
  for placing in '' +best-fit +no-split +best-fit+no-split; do
    for merging in '' +no-merge-next +no-merge-previous +no-merge; do
      for clearing in '' +stale-tags; do
        name=$sizing$placing$merging$clearing
        name=${name#+}
        case $name in
          *no-merge+stale-tags | no-padding*no-split*) continue ;;
          *+*) count=$((count + 1)) ;;
          *) continue ;;
        esac

        "$PROGRAM" new --seed "$count" -t "$name" > sheet || { echo "no sheet for $name"; exit 1; }
        code=$(sheet_code)
        "$PROGRAM" key "$code" -t "$name" > key
        expect_diagnosis 'Together: '
        if grep -q '^Or, if' key; then expect_diagnosis 'Or, if'; fi
      done
    done
  done
done

[ "$count" = 115 ]
