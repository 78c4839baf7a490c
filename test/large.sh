#!/bin/sh
# Runs the built program, $PROGRAM, on more rows than its cache holds, and at the extreme sizes.
. "$(dirname "$0")/helpers.sh"

statistic() {
  "$PROGRAM" db stats "$1" | sed -n "s/^$2: \(-\{0,1\}[0-9]*\).*/\1/p"
}

# Prints that many repetitive rows, in a scattered order.
orders() {
  awk -v count="$1" 'BEGIN {
    for (i = 0; i < count; i++) {
      n = (i * 7919) % count
      printf "order:%08d\t{\"customer\":\"c%d\",\"status\":\"shipped\",", n, n % 4999
      printf "\"warehouse\":\"north-depot\",\"carrier\":\"parcel post\",\"total\":%d}\n", n % 9973
    }
  }'
}

orders 700000 > rows
sort rows > sorted
"$PROGRAM" db create orders
"$PROGRAM" db load orders < rows
"$PROGRAM" db scan orders | cmp - sorted
"$PROGRAM" db check orders

# The report agrees with the files, and over half of the space is saved.
row_bytes=$(($(wc -c < rows) - 2 * 700000))
file_bytes=$(wc -c < db/orders.slots)
test "$(statistic orders 'row bytes')" -eq "$row_bytes"
test "$(statistic orders 'bytes saved')" -eq $((row_bytes - file_bytes))
test $((file_bytes * 2)) -lt "$row_bytes"

# Lines that are full of backslashes go from a file through two stores, and come out as they were.
sed 's/north-depot/C:\\new\\table \\"north\\"/; s/$/\\/' sorted > raw
"$PROGRAM" first create logs
"$PROGRAM" second create logs
"$PROGRAM" first load logs --raw < raw
"$PROGRAM" first scan logs --raw | "$PROGRAM" second load logs --raw
"$PROGRAM" second scan logs --raw | cmp - raw

# A table can be rewritten from its own scan, without the two commands waiting for each other.
"$PROGRAM" db scan orders --to order:00050000 | sed s/shipped/returned/ | "$PROGRAM" db load orders
test "$("$PROGRAM" db scan orders | grep -c returned)" -eq 50000

# Each slot that a put changes is refused if it's put back. They're the header, a leaf, and a slot
# from each of the ledger's two levels.
cp db/orders.slots before
"$PROGRAM" db put orders order:00600000 new
cp db/orders.slots after
changed=$(cmp -l before after | awk '{ print int(($1 - 1) / 4096) }' | uniq)
test "$(echo "$changed" | wc -l)" -eq 4
for slot in $changed; do
  dd if=before of=db/orders.slots bs=4096 skip="$slot" seek="$slot" count=1 conv=notrunc 2> /dev/null
  expect_exit 3 "$PROGRAM" db get orders order:00600000
  test ! -s out
  cp after db/orders.slots
done

# The smallest and largest pages and slots hold rows, and a long value that won't compress.
orders 30000 > rows
sort rows > sorted
head -c 20000000 /dev/urandom > random
for sizes in 1024-512 65536-512 65536-32768; do
  "$PROGRAM" db create "$sizes" --page-size "${sizes%-*}" --slot-size "${sizes#*-}"
  "$PROGRAM" db load "$sizes" < rows
  "$PROGRAM" db put "$sizes" random < random
  "$PROGRAM" db scan "$sizes" --to random | cmp - sorted
  "$PROGRAM" db get "$sizes" random | cmp - random
  rm -rf copy && mkdir copy && cp "db/$sizes.slots" copy/t.slots
  "$PROGRAM" copy compact t --page-size 16384 --slot-size 4096 > /dev/null
  "$PROGRAM" copy scan t --to random | cmp - sorted
  "$PROGRAM" copy get t random | cmp - random
  cut -f 1 rows | xargs "$PROGRAM" db delete "$sizes" random
  "$PROGRAM" db check "$sizes"
  test "$(statistic "$sizes" rows)" -eq 0
  test "$(statistic "$sizes" pages)" -eq 1
done
