#!/bin/sh
# Loads 100 MB of short rows in no order, with the built program, $PROGRAM. That may take three times
# as long as sorting and loading them.
. "$(dirname "$0")/helpers.sh"

seq -w 0 9999999 | sed 's/$/\t1/' | shuf > rows
"$PROGRAM" db create sorted

started=$(date +%s)
sort -s -t "$(printf '\t')" -k1,1 rows | tee sorted | "$PROGRAM" db load sorted
limit=$((3 * ($(date +%s) - started + 1)))

"$PROGRAM" db create t
timeout "$limit" "$PROGRAM" db load t < rows
"$PROGRAM" db scan t | cmp - sorted

"$PROGRAM" db create wide --page-size 65536 --slot-size 32768
cat rows | timeout "$limit" "$PROGRAM" db load wide
"$PROGRAM" db scan wide | cmp - sorted
expect_only_tables sorted t wide
