# Notes

## Open questions
- **Should a lock follow its table when that's given other permissions?** Here a `.lock` file gets them
  only when it's made, so a later `chmod` or `chgrp` has to name both files, as README.md says. A user
  who can't open the lock can't tell whether a writer holds it, so can't safely replace it.
- **Should a scan by a user who may only read the store make way too?** Here its copy goes in the store,
  which is all that the program may touch, so such a scan keeps a change waiting until that gives up.

## Rules that must always hold
1. Every row comes back byte for byte, whether or not it compresses.
2. A page never spills into the next slot. If it no longer fits, it's split.
3. A command's changes are saved whole or not at all, and once it reports success, no crash or power
   cut loses them.
4. A table whose recompressions often fail is given more slack, but never more than its limit.
5. Damage to a file is reported, and never passed off as rows.
6. The report tells the truth about the space saved and the recompressions made.
7. No command is held up by another for much longer than its `--wait`.
8. A command that exits with 5 has changed no row.
9. A reader prints one committed version of the table, whatever is committed meanwhile.

## Other rules
- A table's name is 1 to 200 lower-case letters, digits, `_` or `-`. Its sizes are fixed when it's made.
- A slot is a power of two from 512 to 32768 bytes, and a page is at least twice that, up to 65536.
  The limit on slack is at most their difference.
- A key is at most a quarter of a slot. Values have no limit.
- Slack is room that's kept empty in an uncompressed page.
- An edit goes in the margin whenever the slot and the page, less its slack, have room for it.
- Each time that a page fills up is a trial, and a round is 32 trials. A round's second failed
  recompression ends it, and adds 1/64 of a page of slack. Four calm rounds in a row take that away.
- A page that outgrows its size less the slack is split, and that isn't a failed recompression.
  "Recompressions" counts only those that fit, and not the packing of a split's halves or a merge.
- Space saved is the bytes of the keys and values less the file's bytes, so it can be negative.
- "File bytes" is the size of the `.slots` file, with any journal applied. If the file has another
  size than it should, `stats` exits with 3.
- `stats` prints each sound table's report, with a blank line between them. A table that it can't
  report is named on standard error alone, with the reason, and the first such gives the exit code.
- Deleting a missing row, or putting a value that's already there, succeeds and changes nothing.
- In a load, a key's last line wins, and one bad line refuses the whole load. The last line needs no
  newline, and a carriage return before a newline is part of the value.
- A page that loses its last row is freed. Empty pages that an earlier build left behind may stay.
- Freed slots are used again, but a table's file never shrinks. Scan it into a new table for that.
- A table's file holds a ledger of what was last written to each slot. That takes about 4 bytes for
  each slot, and at least one slot, which counts in "file bytes".
- An older copy of all that a command reads is a restored backup, and not damage. A command that reads
  a mix of versions reports damage.
- A table with no ledger is trusted when it gets one, even if a slot was put back before then.
- A table that was saved before there were ledgers is read as it is, so a slot that's been put back
  isn't noticed there. Its next change reads every slot to start a ledger, and is refused if one is
  damaged. Builds from before ledgers can't read it after that.
- A table has one writer at a time, and others wait. Readers see the last committed state, and a
  writer waits for them to finish before it commits. Only a scan prints before it has finished.
- A scan that's keeping a writer waiting copies the table to a private, unnamed file in the store, and
  goes on from that. If it lacks the room, or may not write in the store, it tries again each second,
  and meanwhile the writer waits. A kill just as that file is made can leave it there, empty.
- A scan takes a moment to notice a waiting writer, so a change with `--wait 0` is refused behind one.
- Whoever may write a table's `.slots` file and the store's folder may change the table. A `.lock` file
  is made with the permissions of the `.slots` file, and readers don't need it.
- A load from a pipe that's kept from starting for a second first copies the rest of its input to an
  unnamed file in the store, which takes that much room. That's a wait for input, so it doesn't count
  against `--wait`. With a `--wait` of 0 or 1, it gives up instead.
- `--wait` is written in digits alone, and has no upper limit. `stats` has one for all of its tables,
  and once that's used up, still reports those that aren't busy.
- A change needs disk room for its journal. If the disk fails after the journal is committed, the
  command warns and exits with 0. Readers see the change, and the next writer finishes it, so a
  table's `.journal` file belongs with its `.slots` file in any copy.
- A journal is only used beside the version of the table that it was written for, or the one that it
  makes. Beside any other, such as a restored backup, every command exits with 3 until the `.journal`
  file is removed. For a journal from a build that didn't record the version, or a table whose header
  is torn, only the file's length is checked. Those builds can't read a journal from this one.
- A change is gathered in a `.draft` file, which becomes the journal and has the permissions of the
  `.slots` file. A command that fails removes it. One that's killed leaves it for the next writer.
- After exit code 4, a change may or may not have been saved, but never a part of it.
