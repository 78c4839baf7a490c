#!/bin/sh
# Pipes a table's scan into commands that change the same table, with the built program, $PROGRAM.
. "$(dirname "$0")/helpers.sh"

# These are many times what a pipe holds.
new_table() {
  rm -rf db
  "$PROGRAM" db create t
  seq 100000 160000 | sed 's/$/\tshipped from the north depot/' | "$PROGRAM" db load t
}

# This writer takes its lock, and then has to wait for the scan.
start_a_writer() {
  timeout 60 "$PROGRAM" db put t other row &
  sleep 0.5
}

# Rewrites all rows but the first. The argument is run once the scan has begun, before the load.
rewrite() {
  timeout 60 "$PROGRAM" db scan t --to other | {
    read -r _
    "$1"
    sed s/shipped/returned/ | timeout 30 "$PROGRAM" db load t
    wait
  }

  test "$("$PROGRAM" db scan t | grep -c 'returned from the north depot$')" -eq 60000
  test "$("$PROGRAM" db get t other)" = row
  "$PROGRAM" db check t
  expect_only_tables t
}

# A load can be held up by a journal, by another writer, or by a writer that a journal holds up.
new_table
rewrite start_a_writer

for meanwhile in true start_a_writer; do
  new_table
  leave_a_journal
  rewrite "$meanwhile"
done

# A scan can feed commands that change the rows that it prints.
rm -rf db
"$PROGRAM" db create t
seq 100000 | sed 's/$/\tshipped from the north depot by parcel post/' | "$PROGRAM" db load t
"$PROGRAM" db scan t | cut -f1 | xargs "$PROGRAM" db --wait 20 delete t
test -z "$("$PROGRAM" db scan t)"
