#!/bin/sh
# Tests the output and exit codes of the built program, $PROGRAM. It runs in an empty folder.
. "$(dirname "$0")/helpers.sh"

expect_text() {
  grep -qF -- "$2" "$1" || { echo "expected '$2' in $1, but got: $(cat "$1")"; exit 1; }
}

expect_exit 0 "$PROGRAM" db create t

# Bytes that aren't text come back, whether they arrive as an operand or on standard input.
head -c 300000 /dev/urandom > random
key=$(printf 'k\377\376')
expect_exit 0 "$PROGRAM" db put t "$key" < random
expect_exit 0 "$PROGRAM" db get t "$key"
cmp random out
expect_exit 0 "$PROGRAM" db put t k "$key"
expect_exit 0 "$PROGRAM" db get t k
printf '%s' "$key" | cmp - out

# Raw lines needn't be text either.
printf '\t\nk\377\\\t\000\376\\x\r\n' > lines
expect_exit 0 "$PROGRAM" db create raw
expect_exit 0 "$PROGRAM" db load raw --raw < lines
expect_exit 0 "$PROGRAM" db scan raw --raw
cmp lines out

expect_exit 1 "$PROGRAM" db get t missing
expect_exit 2 "$PROGRAM" db get missing k
expect_exit 4 "$PROGRAM" random create t

# Output that can't be written is a failed write, whichever command it's from.
for command in "get t k" "scan t" "scan raw --raw" "stats" "stats t" "check t" "compact t" "compact t --dry-run"; do
  expect_exit 4 sh -c '"$0" db $1 >&-' "$PROGRAM" "$command"
done

expect_exit 0 "$PROGRAM" --help
expect_text out usage
