#!/bin/sh
# Compacts a large table with the built program, $PROGRAM: short of room, killed, and beside others.
. "$(dirname "$0")/helpers.sh"

# Prints the orders from one number up to another, with that status.
orders() {
  awk -v from="$1" -v to="$2" -v status="$3" 'BEGIN {
    for (n = from; n < to; n++) {
      printf "order:%08d\t{\"customer\":\"c%d\",\"status\":\"%s\",", n, n * 7919 % 4999, status
      printf "\"warehouse\":\"north-depot\",\"carrier\":\"parcel post\",\"total\":%d}\n", n % 9973
    }
  }'
}

size_of() {
  wc -c < "$1"
}

expect_sound_and_tidy() {
  "$PROGRAM" db check t > /dev/null
  expect_only_tables t
}

# The orders are all updated, and then the oldest 80% are purged.
"$PROGRAM" original create t --max-slack 0
orders 0 500000 new | "$PROGRAM" original load t
orders 0 500000 "shipped by the afternoon van" | "$PROGRAM" original load t
"$PROGRAM" original scan t --to order:00400000 | cut -f 1 | xargs "$PROGRAM" original delete t
"$PROGRAM" original scan t > rows
old_size=$(size_of original/t.slots)

# With any sizes, it does as well as a new table, and as the dry run said.
for sizes in "--page-size 1024 --slot-size 512" "--page-size 65536 --slot-size 32768" \
    "--page-size 65536 --slot-size 512" ""; do
  copy_original
  "$PROGRAM" db compact t --dry-run $sizes > planned
  cmp db/t.slots original/t.slots
  "$PROGRAM" db compact t $sizes | cmp - planned
  new_size=$(size_of db/t.slots)
  printf 'file bytes before: %d\nfile bytes after: %d\n' "$old_size" "$new_size" | cmp - planned
  "$PROGRAM" db scan t | cmp - rows
  expect_sound_and_tidy

  "$PROGRAM" db create fresh --max-slack 0 $sizes
  "$PROGRAM" db load fresh < rows
  test $((new_size * 100)) -le $(($(size_of db/fresh.slots) * 101))
done
test $((new_size * 5)) -lt "$old_size"

# Runs a compaction in which no file may be written past that percentage of the new size.
compact_within() {
  with_file_limit $((new_size * $1 / 100 / 512)) "$PROGRAM" db compact t
}

copy_original
expect_exit 4 compact_within 90
test ! -s out
cmp db/t.slots original/t.slots
expect_sound_and_tidy
compact_within 101 | cmp - planned
expect_sound_and_tidy

# A kill changes no row, and the next change gets the room back.
for delay in 0.01 0.03 0.06 0.09 0.12 0.2; do
  copy_original
  timeout -s KILL "$delay" "$PROGRAM" db compact t --slot-size 2048 > /dev/null || test $? -eq 137
  "$PROGRAM" db scan t | cmp - rows
  "$PROGRAM" db put t other row
  expect_sound_and_tidy
done

# Changes that are made while the slots keep changing size are all kept.
copy_original
for writer in a b; do
  for i in $(seq 20); do "$PROGRAM" db put t "$writer$i" row; done &
done
for slot_size in 512 8192 1024 4096; do
  "$PROGRAM" db compact t --slot-size "$slot_size" > /dev/null
  "$PROGRAM" db scan t --from order | cmp - rows
done
wait
test "$("$PROGRAM" db scan t --to order | wc -l)" -eq 40
expect_sound_and_tidy

# A scan whose output isn't being taken makes way, and still prints the same.
copy_original
timeout 100 "$PROGRAM" db scan t | {
  dd bs=1 count=1 2> /dev/null
  "$PROGRAM" db --wait 20 compact t --slot-size 1024 > /dev/null
  cat
} | cmp - rows
test "$(size_of db/t.slots)" -lt "$old_size"
expect_sound_and_tidy
