#!/bin/sh
# Changes a table while the output of a reader sits in a pipe, with the built program, $PROGRAM.
set -eu
export LC_ALL=C

# The rows and the long value are each many times what a pipe holds.
"$PROGRAM" original create t
seq 100000 160000 | sed 's/$/\tshipped from the north depot/' | "$PROGRAM" original load t
head -c 1000000 /dev/urandom | "$PROGRAM" original put t long

new_table() {
  rm -rf db
  cp -R original db
}

# The limit on a file's size leaves room for the journal, but not for the table's last slots.
new_table_with_a_journal() {
  new_table
  (trap '' XFSZ && ulimit -f 200 && "$PROGRAM" db put t other row 2> /dev/null)
  test -e db/t.journal
}

# These change every leaf, and use the long value's slots for something else.
change() {
  "$PROGRAM" db --wait 20 delete t long other &&
    seq 100000 160000 | sed 's/$/\treturned/' | "$PROGRAM" db --wait 20 load t
}

# This takes output too often for any one write to wait for long, and for longer than a change waits.
change_while_sipping() {
  rm -f changed
  { change && echo yes > changed || echo no > changed; } < /dev/null &
  until [ -s changed ]; do
    dd bs=256 count=1 2> /dev/null
    sleep 0.01
  done
  test "$(cat changed)" = yes
}

# Runs the first argument once the command in the rest has begun to print. That command has to print
# what it would have without it.
interrupt() {
  meanwhile=$1
  shift
  "$PROGRAM" db "$@" > expected
  { timeout 100 "$PROGRAM" db "$@" && echo end; } | {
    dd bs=1 count=1 2> /dev/null
    "$meanwhile"
    cat
  } > printed

  echo end | cat expected - | cmp - printed
  "$PROGRAM" db check t > /dev/null
  test "$(ls -A db | xargs)" = "t.lock t.slots"
}

for table in new_table new_table_with_a_journal; do
  for meanwhile in change change_while_sipping; do
    for reader in "scan t" "scan t --from 120000 --to 150000" "scan t --raw --to long" "get t long"; do
      "$table"
      interrupt "$meanwhile" $reader
      test "$("$PROGRAM" db get t 150000)" = returned
    done
  done
done

# A few bytes of output wait too, if the pipe is already full.
for reader in "scan t --to 100001" "get t 100000" "stats" "check t" "compact t" "compact t --dry-run"; do
  new_table
  { head -c 65536 /dev/zero && timeout 100 "$PROGRAM" db $reader; } | {
    sleep 0.5
    change
    cat > /dev/null
  }
done

# A raw scan that has come to a row that it can't print lets go of the table before it waits.
new_table
"$PROGRAM" db -e put t 100001 'two\nlines'
{ head -c 65536 /dev/zero && timeout 100 "$PROGRAM" db scan t --raw 2> /dev/null || echo $? > code; } | {
  sleep 0.5
  change
  cat > /dev/null
}
test "$(cat code)" -eq 2

# A scan that has no room for a copy still prints everything, and the change gives up.
new_table
"$PROGRAM" db scan t > expected
(trap '' XFSZ && ulimit -f 200 && timeout 100 "$PROGRAM" db scan t) | {
  dd bs=1 count=1 2> /dev/null
  "$PROGRAM" db --wait 2 put t other row 2> /dev/null || echo $? > code
  cat
} | cmp - expected
test "$(cat code)" -eq 5
test "$(ls -A db | xargs)" = "t.lock t.slots"

# A scan that's killed leaves no copy behind.
sh -c 'echo $$ > pid && exec "$PROGRAM" db scan t' | {
  read -r _
  change
  kill -KILL "$(cat pid)"
  cat > /dev/null
}
test "$(ls -A db | xargs)" = "t.lock t.slots"

# A scan whose output is no longer wanted ends as any program does.
{ "$PROGRAM" db scan t 2> /dev/null || echo $? > code; } | head -n 1 > /dev/null
test "$(cat code)" -eq 141
