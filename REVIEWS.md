# Reviews

## 2027-01-07, at 52975ac
Two bugs. Both need someone to touch a table's file by hand, and in both, commands report success while
rows are lost. None was found in compression, the tree, compaction, `--raw` or recovery from a kill.

### Bugs
**1. A load writes over a backup that's restored while it runs, and ruins it.**

    slots shop create t
    seq 20000 | sed 's/$/\told value of the row/' | slots shop load t
    cp shop/t.slots backup
    slots shop put t 9999 newer
    (printf '1\tloaded\n'; sleep 2) | slots shop load t &
    sleep 1; cp backup shop/t.slots; wait $!

- **Right answer:** a sound table. Either the load fails and leaves the backup as it is, or its row is
  added to the backup's. The restore had finished, and passed `check`, a second before the load committed.
  NOTES.md says that a change is saved whole or not at all, and that a journal is only used beside the
  version of the table that it was written for, and not "a restored backup". README.md's steps for a
  restore don't say to stop other commands.
- **What it did:** the load exits with 0, and says nothing. Then `check`, `compact`, and a `get`, `put`
  or `delete` of 9999 exit with 3, and so does `scan`, after 19,571 of the 20,000 rows. If the table had
  been purged and compacted since the backup, the load cuts the restored file from 274,432 bytes to
  24,576, and `scan` gets 586 rows.
- With `mv backup shop/t.slots`, the load exits with 0 and warns that "the change is saved, but stays in
  the journal". But the table then refuses commands with 3, and once the journal is removed, as README.md
  says, the loaded row is gone. If the file is removed in place of being restored, it says "saved" too.

**2. A table's file that has two names takes two writers at once, and a saved row is lost unnoticed.**

    slots shop create t; slots shop put t a 1
    ln shop/t.slots shop/u.slots
    (printf 'b\t2\n'; sleep 2) | slots shop load t &
    sleep 1; slots shop put u c 3; slots shop get t c; wait $!
    slots shop scan t

- **Right answer:** the put waits and the table ends with a, b and c, or else a change is refused, as it
  is through a symbolic link. "A table has one writer at a time", and a change that reported success
  mustn't be lost.
- **What it did:** both changes exit with 0, and the `get` prints 3. But afterwards c is gone under both
  names, and `check` prints `ok`. In a table of 20,000 rows where the two change different pages, both
  exit with 0 and the table is left damaged.
- The link may be in another store, as `cp -al` would make it. The same damage comes with no link, from
  `mv shop/t.slots shop/u.slots` during the load, and then a put to `u`.

### For the owner to decide
Each of these was seen, and is within what README.md or NOTES.md says.
- **Should a new reader wait behind a waiting change?** With three loops of `check` on 1,000,000 rows,
  each taking 0.1 s, a `put` waited its whole 60 s and exited with 5, twice in two tries. Two loops of
  `compact --dry-run` kept one out for all of a 15 s wait. Loops of `get` and `scan` didn't hold it up.
- **Should a load be able to tell that a scan was cut short?** `scan --raw | load --raw` saves just the
  rows before the first that has a newline, and the pipeline exits with 0. If a scan is killed in the
  middle of a line, the load also saves that row with half of its value, and exits with 0. Only the
  scan's exit code shows either.
- **Should a journal be used beside a table whose header is damaged?** A backup with one bad byte in its
  header was restored beside a journal from a later version. The next `put` exited with 0 and applied
  that journal, and the table then failed `check`. A compaction's journal from another table replaced
  all of the backup's rows, without a word.
- **Is a change that's wholly undone on disk worth noticing?** With all three slots that a `put` wrote put
  back, `get` prints the old value and exits with 0. Each smaller mix of them was reported as damage.
- **Are unsorted loads fast enough?** 1,500,000 rows with random keys (186 MB) took 25 s, against 5 s to
  sort them and load that. With 65536-byte pages and 32768-byte slots they took 89 s, beside three other
  loads. README.md could suggest sorting first.

### What else was tried
- 114 random histories of 25 loads, deletes and compactions each, against a plain map, with slots of 512
  to 32768 bytes, the longest keys, and values that won't compress. `check`, `scan`, `stats`, dry runs
  and the 1% bound on a compaction's size all agreed.
- Two writers, a compactor and a slow reader at once for 100 s, with 399 kills. No load was saved in part
  or lost, and no scan mixed versions.
- Every Unicode character, and bytes that aren't UTF-8, on the command line. Empty keys, a byte-order
  mark, values that look like options, a 200-letter name and huge `--wait`s.
- Values of 4.3 GB (zeros) and 500 MB (random). Loads that rise, fall, or repeat one key.
- Closed and full standard streams, a limit on file size, a file cut short, symbolic links, a store inside
  a store, a pipe or a folder named as a table, a table with no ledger, and the program piped into itself.

Not tried: a second user, a real power cut, and a slot put back in a table that has no ledger.
