#!/bin/sh
# Runs streams of readers and of changes beside each other, with the built program, $PROGRAM.
. "$(dirname "$0")/helpers.sh"

"$PROGRAM" db create t
seq -w 1000000 | sed 's/$/\tshipped from the north depot/' | "$PROGRAM" db load t

# Runs a command over and over in the background, until it's told to stop or a minute has passed.
repeat() {
  timeout 60 sh -c 'until [ -e stop ]; do "$PROGRAM" db "$@" > /dev/null || exit; done' sh "$@" &
  loops="${loops:-} $!"
}

stop_loops() {
  touch stop
  for loop in $loops; do wait "$loop"; done
  rm stop
  loops=
}
trap 'touch stop' EXIT

# Some of these readers always have the table open.
for _ in 1 2 3; do repeat check t; done
repeat compact t --dry-run
repeat scan t --to 0005000
"$PROGRAM" db scan t | sleep 2 &
sleep 0.5
for i in 1 2 3; do "$PROGRAM" db --wait 15 put t k "$i"; done
stop_loops

# Some of these changes are always ready to commit.
for key in a b c d; do
  repeat put t "$key" row
  repeat delete t "$key"
done
for _ in 1 2 3; do
  test "$("$PROGRAM" db --wait 15 get t k)" = 3
  "$PROGRAM" db --wait 15 check t > /dev/null
done
stop_loops
wait
