# Reviews
These are as the reviewers wrote them. Their four bugs have since been fixed, and so have the questions about
a `.draft` file, new readers and unsorted loads. The owner has decided that the rest stay as they are.

## 2027-01-07, second review, at 0e4d40c
Two more bugs, both of time. Neither loses a row or gives a wrong one. The two in the review below are
still open, since no code has changed. Times are from a machine with 4 cores.

### Bugs
**1. Short scans keep a change out of a large table until it gives up, and each copies the whole table.**

    slots shop create t
    head -c 750000000 /dev/urandom | base64 -w 100 | nl -n rz -w 8 | slots shop load t
    for i in $(seq 280); do slots shop scan t --to 00001000 > /dev/null & sleep 0.25; done &
    slots shop scan t | sleep 2 &
    sleep 0.5; slots shop put t k v

- **Right answer:** the put is saved in about half a second, once the one stalled scan has made way. The
  others print 110 KB in 3 ms, four times a second, so they use the table for 1% of the time. With
  `--to 00000500` (55 KB) in their place, the put does take 0.4 s. README.md says that a scan copies the
  table so that a change needn't wait for its output, and theirs is taken at once.
- **What it did:** the put waited 60 s and exited with 5, four times in four. Meanwhile all 236 short
  scans took 0.5 s each. One that was traced beside a waiting put wrote all 1.08 GB of the table to a
  private copy, to print its 999 rows.
- It needs no stalled scan. Beside just the short ones, puts 50 ms apart ran well until the 944th, which
  waited 60 s and exited with 5. In a second run it was the 396th.
- It needs scans that come faster than the table can be copied: one a second didn't hold this table up.
  It isn't the question below about `check`s, which overlap even when no change is waiting.

**2. An unsorted load of 100 MB takes minutes, where seconds would do.**

    seq -w 0 9999999 | sed 's/$/\t1/' | shuf > rows
    slots shop create t
    slots shop load t < rows

- **Right answer:** a time near the 15 s of `LC_ALL=C sort -s -t$'\t' -k1,1 rows | slots shop load t`,
  which gives the same rows. Nothing tells a user to sort first, and this is the table's only writer for
  all of that time.
- **What it did:** it took 236 s at the default sizes, with nothing else running. With `--page-size 65536`
  it took 460 s, and with `--slot-size 32768` as well, it was stopped unfinished at 500 s. Those two ran
  beside two other loads, and take 12 s and 8 s when the lines are in order.
- The review below asked about this at 25 s. It's listed as a bug now that a smaller file takes minutes.

### For the owner to decide
Each of these was seen, and is within what README.md or NOTES.md says.
- **Should `create` remove a `.draft` file that isn't its own?** In a folder with someone's document
  `report.draft`, `slots FOLDER create report` deleted it without a word. It does so even when it exits
  with 2 because the table exists. README.md could say that a store needs a folder to itself.
- **Are failures frequent when every page has one?** 300,000 JSON orders, loaded in order with
  `--page-size 65536`, made 907 pages with 904 failed recompressions, and left the slack at 0. Each page
  had about 37 that fit for its one failure, which is under NOTES.md's two in a round of 32.
- **Should a table say when its ledger was started on trust?** In a table from a build before ledgers, a
  leaf was put back to an older version. `get` printed the old value, and `check` printed `ok`, both
  before and after the next change gave the table a ledger.

### What else was tried
- 10,504 runs of the built program, each with one kind of system call made to fail or a kill at one call.
  They covered each file operation of every command, on a plain table, one with a put's journal, and one
  with a compaction half applied. The rows were always all old or all new, and all new after exit code 0.
  The next `put` and `check` always passed.
- 600 random histories that two earlier builds began and this one went on with, against a plain map. They
  had long keys, mass deletes, compactions, dry runs and ranges.
- Signals during a `load`, `put` or `scan`. Input from a file that's partly read, a non-blocking pipe, a
  socket that's reset and a terminal that hangs up. A put behind a scan stalled on a terminal or a socket.
- Six kinds of row at four sizes, timed through a load, compaction, rewrite and delete. A random 300 MB
  value through an escaped scan and load, and then into 512-byte slots.
- 3,000 puts, 64 at a time. Four `create`s of one table at once. `stats` on 3,000 tables with 32 files
  allowed open. Stores with odd names. A table's ACL, which its lock and journal both get.

Not tried: a second user, a real power cut, and a disk that fills while several scans are copying.

## 2027-01-07, at 52975ac
Two bugs. Both need someone to touch a table's file by hand, and in both, commands report success while
rows are lost. None was found in compression, the tree, compaction, `--raw` or recovery from a kill.

### Bugs
**1. A load writes over a backup that's restored while it runs, and ruins it.**

    slots shop create t
    seq 20000 | sed 's/$/\told value of the row/' | slots shop load t
    cp shop/t.slots backup
    slots shop put t 9999 newer
    (printf '1\tloaded\n'; sleep 2) | slots shop load t &
    sleep 1; cp backup shop/t.slots; wait $!

- **Right answer:** a sound table. Either the load fails and leaves the backup as it is, or its row is
  added to the backup's. The restore had finished, and passed `check`, a second before the load committed.
  NOTES.md says that a change is saved whole or not at all, and that a journal is only used beside the
  version of the table that it was written for, and not "a restored backup". README.md's steps for a
  restore don't say to stop other commands.
- **What it did:** the load exits with 0, and says nothing. Then `check`, `compact`, and a `get`, `put`
  or `delete` of 9999 exit with 3, and so does `scan`, after 19,571 of the 20,000 rows. If the table had
  been purged and compacted since the backup, the load cuts the restored file from 274,432 bytes to
  24,576, and `scan` gets 586 rows.
- With `mv backup shop/t.slots`, the load exits with 0 and warns that "the change is saved, but stays in
  the journal". But the table then refuses commands with 3, and once the journal is removed, as README.md
  says, the loaded row is gone. If the file is removed in place of being restored, it says "saved" too.

**2. A table's file that has two names takes two writers at once, and a saved row is lost unnoticed.**

    slots shop create t; slots shop put t a 1
    ln shop/t.slots shop/u.slots
    (printf 'b\t2\n'; sleep 2) | slots shop load t &
    sleep 1; slots shop put u c 3; slots shop get t c; wait $!
    slots shop scan t

- **Right answer:** the put waits and the table ends with a, b and c, or else a change is refused, as it
  is through a symbolic link. "A table has one writer at a time", and a change that reported success
  mustn't be lost.
- **What it did:** both changes exit with 0, and the `get` prints 3. But afterwards c is gone under both
  names, and `check` prints `ok`. In a table of 20,000 rows where the two change different pages, both
  exit with 0 and the table is left damaged.
- The link may be in another store, as `cp -al` would make it. The same damage comes with no link, from
  `mv shop/t.slots shop/u.slots` during the load, and then a put to `u`.

### For the owner to decide
Each of these was seen, and is within what README.md or NOTES.md says.
- **Should a new reader wait behind a waiting change?** With three loops of `check` on 1,000,000 rows,
  each taking 0.1 s, a `put` waited its whole 60 s and exited with 5, twice in two tries. Two loops of
  `compact --dry-run` kept one out for all of a 15 s wait. Loops of `get` and `scan` didn't hold it up.
- **Should a load be able to tell that a scan was cut short?** `scan --raw | load --raw` saves just the
  rows before the first that has a newline, and the pipeline exits with 0. If a scan is killed in the
  middle of a line, the load also saves that row with half of its value, and exits with 0. Only the
  scan's exit code shows either.
- **Should a journal be used beside a table whose header is damaged?** A backup with one bad byte in its
  header was restored beside a journal from a later version. The next `put` exited with 0 and applied
  that journal, and the table then failed `check`. A compaction's journal from another table replaced
  all of the backup's rows, without a word.
- **Is a change that's wholly undone on disk worth noticing?** With all three slots that a `put` wrote put
  back, `get` prints the old value and exits with 0. Each smaller mix of them was reported as damage.
- **Are unsorted loads fast enough?** 1,500,000 rows with random keys (186 MB) took 25 s, against 5 s to
  sort them and load that. With 65536-byte pages and 32768-byte slots they took 89 s, beside three other
  loads. README.md could suggest sorting first.

### What else was tried
- 114 random histories of 25 loads, deletes and compactions each, against a plain map, with slots of 512
  to 32768 bytes, the longest keys, and values that won't compress. `check`, `scan`, `stats`, dry runs
  and the 1% bound on a compaction's size all agreed.
- Two writers, a compactor and a slow reader at once for 100 s, with 399 kills. No load was saved in part
  or lost, and no scan mixed versions.
- Every Unicode character, and bytes that aren't UTF-8, on the command line. Empty keys, a byte-order
  mark, values that look like options, a 200-letter name and huge `--wait`s.
- Values of 4.3 GB (zeros) and 500 MB (random). Loads that rise, fall, or repeat one key.
- Closed and full standard streams, a limit on file size, a file cut short, symbolic links, a store inside
  a store, a pipe or a folder named as a table, a table with no ledger, and the program piped into itself.

Not tried: a second user, a real power cut, and a slot put back in a table that has no ledger.
