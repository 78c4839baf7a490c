#!/bin/sh
# Touches a table's file with the real cp, mv, rm and ln during a load by the built program, $PROGRAM.
. "$(dirname "$0")/helpers.sh"

"$PROGRAM" original create t
seq 20000 | sed 's/$/\told value of the row/' | "$PROGRAM" original load t
cp original/t.slots older
"$PROGRAM" original put t 9999 newer

for action in "cp backup db/t.slots" "cp -p backup db/t.slots" "mv backup db/t.slots" \
    "mv db/t.slots db/u.slots" "rm db/t.slots" "ln db/t.slots db/u.slots" "ln db/t.slots backup2"; do
  copy_original
  rm -f backup2
  cp older backup

  code=0
  {
    printf '1\tloaded\n'
    timeout 60 sh -c 'until [ -e db/t.draft ]; do sleep 0.01; done'
    $action
    cksum db/* | grep -v draft > expected
  } | "$PROGRAM" db load t 2> err || code=$?

  test "$code" -eq 4
  grep -q "nothing was saved" err
  cksum db/* | cmp - expected
done
