#!/bin/sh
# Asks the built program, $PROGRAM, for each combination that it accepts. Each has to get a sheet.
set -eu

count=0
for sizing in '' +no-padding +pad-first +one-tag +no-tags; do
  for placing in '' +best-fit +no-split +best-fit+no-split; do
    for merging in '' +no-merge-next +no-merge-previous +no-merge; do
      for clearing in '' +stale-tags; do
        name=$sizing$placing$merging$clearing
        name=${name#+}
        case $name in
          *no-merge+stale-tags | no-padding*no-split*) continue ;;
          *+*) count=$((count + 1)) ;;
          *) continue ;;
        esac

        "$PROGRAM" new --seed "$count" -t "$name" > sheet || { echo "no sheet for $name"; exit 1; }
      done
    done
  done
done

[ "$count" = 115 ]
