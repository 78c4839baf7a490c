#!/bin/sh
# Loads 100 MB of short rows in no order, with the built program, $PROGRAM. The arguments are the
# table's sizes.
set -eu
export LC_ALL=C

seq -w 0 9999999 | sed 's/$/\t1/' | shuf > rows
"$PROGRAM" db create sorted "$@"
"$PROGRAM" db create t "$@"

started=$(date +%s)
sort -s -t "$(printf '\t')" -k1,1 rows | tee sorted | "$PROGRAM" db load sorted
limit=$((3 * ($(date +%s) - started + 1)))

timeout "$limit" "$PROGRAM" db load t < rows
"$PROGRAM" db scan t | cmp - sorted
test "$(ls -A db | xargs)" = "sorted.lock sorted.slots t.lock t.slots"
