# What the scripts share. They run in an empty folder, with the built program in $PROGRAM.
set -eu
export LC_ALL=C

# Runs a command, saves what it prints in the files out and err, and checks its exit code.
expect_exit() {
  expected_code=$1
  shift
  code=0
  "$@" > out 2> err || code=$?
  if [ "$code" != "$expected_code" ]; then
    echo "$*: expected exit code $expected_code, but got $code: $(cat err)"
    exit 1
  fi
}

# Runs a command that can't write past that many blocks of 512 bytes in any file, as on a full disk.
with_file_limit() {
  (trap '' XFSZ && ulimit -f "$1" && shift && "$@")
}

# The limit leaves room for the journal, but not for the last slots of the table t, which has to be large.
leave_a_journal() {
  with_file_limit 200 "$PROGRAM" db put t other row 2> /dev/null
  test -e db/t.journal
}

# Checks that the store db has no files but those of these tables, which are named in order.
expect_only_tables() {
  test "$(ls -A db)" = "$(for name; do printf '%s.lock\n%s.slots\n' "$name" "$name"; done)"
}

# Makes the store db a new copy of the store original.
copy_original() {
  rm -rf db
  cp -R original db
}
