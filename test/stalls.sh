#!/bin/sh
# Changes a table while the output of a reader sits in a pipe, with the built program, $PROGRAM.
. "$(dirname "$0")/helpers.sh"

# The rows and the long value are each many times what a pipe holds.
"$PROGRAM" original create t
seq 100000 160000 | sed 's/$/\tshipped from the north depot/' | "$PROGRAM" original load t
head -c 1000000 /dev/urandom | "$PROGRAM" original put t long

# These change every leaf, and use the long value's slots for something else.
change() {
  "$PROGRAM" db --wait 20 delete t long other &&
    seq 100000 160000 | sed 's/$/\treturned/' | "$PROGRAM" db --wait 20 load t
}

# This takes output too often for any one write to wait for long, and for longer than a change waits.
change_while_sipping() {
  rm -f changed
  { change && echo yes > changed || echo no > changed; } < /dev/null &
  until [ -s changed ]; do
    dd bs=256 count=1 2> /dev/null
    sleep 0.01
  done
  test "$(cat changed)" = yes
}

# Runs the first argument once the command in the rest has begun to print. That command has to print
# what it would have without it.
interrupt() {
  meanwhile=$1
  shift
  "$PROGRAM" db "$@" > expected
  { timeout 100 "$PROGRAM" db "$@" && echo end; } | {
    dd bs=1 count=1 2> /dev/null
    "$meanwhile"
    cat
  } > printed

  echo end | cat expected - | cmp - printed
  "$PROGRAM" db check t > /dev/null
  expect_only_tables t
}

for beforehand in true leave_a_journal; do
  for meanwhile in change change_while_sipping; do
    for reader in "scan t" "scan t --from 120000 --to 150000" "scan t --raw --to long" "get t long"; do
      copy_original
      "$beforehand"
      interrupt "$meanwhile" $reader
      test "$("$PROGRAM" db get t 150000)" = returned
    done
  done
done

# A few bytes of output wait too, if the pipe is already full.
for reader in "scan t --to 100001" "get t 100000" "stats" "check t" "compact t" "compact t --dry-run"; do
  copy_original
  { head -c 65536 /dev/zero && timeout 100 "$PROGRAM" db $reader; } | {
    sleep 0.5
    change
    cat > /dev/null
  }
done

# A raw scan that has come to a row that it can't print lets go of the table before it waits.
copy_original
"$PROGRAM" db -e put t 100001 'two\nlines'
{ head -c 65536 /dev/zero && timeout 100 "$PROGRAM" db scan t --raw 2> /dev/null || echo $? > code; } | {
  sleep 0.5
  change
  cat > /dev/null
}
test "$(cat code)" -eq 2

# A scan that has no room for a copy still prints everything, and the change gives up.
copy_original
"$PROGRAM" db scan t > expected
with_file_limit 200 timeout 100 "$PROGRAM" db scan t | {
  dd bs=1 count=1 2> /dev/null
  "$PROGRAM" db --wait 2 put t other row 2> /dev/null || echo $? > code
  cat
} | cmp - expected
test "$(cat code)" -eq 5
expect_only_tables t

# A scan that's killed leaves no copy behind.
sh -c 'echo $$ > pid && exec "$PROGRAM" db scan t' | {
  read -r _
  change
  kill -KILL "$(cat pid)"
  cat > /dev/null
}
expect_only_tables t

# A scan whose output is no longer wanted ends as any program does.
{ "$PROGRAM" db scan t 2> /dev/null || echo $? > code; } | head -n 1 > /dev/null
test "$(cat code)" -eq 141
