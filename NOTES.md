# Notes

## Open questions
None.

## Rules that must always hold
1. Every row comes back byte for byte, whether or not it compresses.
2. A page never spills into the next slot. If it no longer fits, it's split.
3. A command's changes are saved whole or not at all, and once it reports success, no crash or power
   cut loses them.
4. A table whose recompressions often fail is given more slack, but never more than its limit.
5. Damage to a file is reported, and never passed off as rows.
6. The report tells the truth about the space saved and the recompressions made.
7. No command is held up by another for much longer than its `--wait`.
8. A command that exits with 5 has changed no row.
9. A reader prints one committed version of the table, whatever is committed meanwhile.
10. Compacting changes no row: a scan prints the same bytes before and after it, even if it's killed or
    the power fails.
11. No change that was reported as saved is lost to a compaction.
12. If nothing changes in between, a dry run's numbers are exactly the real compaction's.
13. A table keeps no record of which form a row was loaded in.
14. Without `--raw`, the lines of `load` and `scan` have escapes, and can hold any row.
15. A raw scan never prints a line that would be read as other rows. It stops there, and exits with 2.
16. A change that exits with 0 is in the table, and never damages a backup that was restored before it
    committed.
17. Readers that begin after a change is ready to commit never keep it out.
18. Where there's no table of that name, no command removes a `.draft` file that it didn't make.
19. A load gives the same rows as putting its lines one by one.

## Other rules
- A table's name is 1 to 200 lower-case letters, digits, `_` or `-`. Only `compact` changes its sizes.
- A slot is a power of two from 512 to 32768 bytes, and a page is at least twice that, up to 65536.
  The limit on slack is at most their difference.
- A key is at most a quarter of a slot. Values have no limit.
- Slack is room that's kept empty in an uncompressed page.
- An edit goes in the margin whenever the slot and the page, less its slack, have room for it.
- Each time that a page fills up is a trial, and a round is 32 trials. A round's second failed
  recompression ends it, and adds 1/64 of a page of slack. Four calm rounds in a row take that away.
- A page that outgrows its size less the slack is split, and that isn't a failed recompression.
  "Recompressions" counts only those that fit, and not the packing of a split's halves or a merge.
- Space saved is the bytes of the keys and values less the file's bytes, so it can be negative.
- "File bytes" is the size of the `.slots` file, with any journal applied. If the file has another
  size than it should, `stats` exits with 3.
- `stats` prints each sound table's report, with a blank line between them. A table that it can't
  report is named on standard error alone, with the reason, and the first such gives the exit code.
- Deleting a missing row, or putting a value that's already there, succeeds and changes nothing.
- In a load, a key's last line wins, and one bad line refuses the whole load. The last line needs no
  newline, and a carriage return before a newline is part of the value.
- A refused load names its first bad line, whatever order the lines are in.
- A load of up to 1 MiB, or one whose keys never fall, gives the same file and counts as putting its lines
  one by one. Any other is sorted first, from where it's seen to be out of order, so those may differ.
- A load in any order takes at most about three times as long as sorting and loading it, and about the same
  memory. Sorting may borrow about the input's size in an unnamed file in the store, until the rows are in
  the draft. If that runs out, the load exits with 4 and saves nothing.
- In `load --raw`, the key is all of a line before its first tab, and the value is the rest. A backslash
  is an ordinary byte, even at the end of a line.
- `scan --raw` prints a row's key, a tab, its value and a newline, with nothing escaped. At the first row
  in its range that has a newline, or a tab in its key, it exits with 2 and gives that key with escapes.
  It has then printed the rows before that one, and nothing of it.
- `--raw` goes after `load` or `scan`, and other commands refuse it with 2. It has no effect on `-e`, or on
  how a command waits and makes way, and is no slower.
- A page that loses its last row is freed. Empty pages that an earlier build left behind may stay.
- Freed slots are used again, but only `compact` shrinks a table's file.
- A table's file holds a ledger of what was last written to each slot. That takes about 4 bytes for
  each slot, and at least one slot, which counts in "file bytes". The report's pages, overflow slots,
  free slots and ledger slots, with one for the header, add up to the file.
- An older copy of all that a command reads is a restored backup, and not damage. A command that reads
  a mix of versions reports damage.
- A table with no ledger is trusted when it gets one, even if a slot was put back before then.
- A table that was saved before there were ledgers is read as it is, so a slot that's been put back
  isn't noticed there. Its next change reads every slot to start a ledger, and is refused if one is
  damaged. Builds from before ledgers can't read it after that.
- A table has one writer at a time, and others wait. Readers see the last committed state, and a
  writer waits for them to finish before it commits. Only a scan prints before it has finished.
- A change is ready once it has only to commit, or to finish an earlier journal. A reader that begins after
  that waits for it, which counts against its `--wait`. Until then, readers go on.
- A reader waits behind one ready change at most. It then gets in at the first gap between commits that it
  sees, and looks about every millisecond. One that can't open the `.draft` file doesn't wait behind it.
- A scan that's keeping a writer waiting copies the table to a private, unnamed file in the store, and
  goes on from that. If it lacks the room, it tries again each second, and meanwhile the writer waits.
  It makes no copy in its first 0.1 s. A kill just as that file is made can leave it there, empty.
- A scan that may not write in the store needn't make way, so a change behind it may give up.
- A scan takes a moment to notice a waiting writer, so a change with `--wait 0` is refused behind one.
- Whoever may write a table's `.slots` file and the store's folder may change the table. A `.lock` file
  is made with the permissions of the `.slots` file, and readers don't need it.
- A lock doesn't follow a later change of its table's permissions.
- A load from a pipe that's kept from starting for a second first copies the rest of its input to
  unnamed files in the store, which takes that much room, and gives it back as it reads them. That's a wait
  for input, so it doesn't count against `--wait`. With a `--wait` of 0 or 1, it gives up instead.
- `--wait` is written in digits alone, and has no upper limit. `stats` has one for all of its tables,
  and once that's used up, still reports those that aren't busy.
- A change needs disk room for its journal. If the disk fails after the journal is committed, the
  command warns and exits with 0. Readers see the change, and the next writer finishes it, so a
  table's `.journal` file belongs with its `.slots` file in any copy.
- A journal is only used beside the version of the table that it was written for, or the one that it
  makes. Beside any other, such as a restored backup, every command exits with 3 until the `.journal`
  file is removed. For a journal from a build that didn't record the version, or a table whose header
  is torn, only the file's length is checked, and a compaction's journal takes any length. Those builds
  can't read a journal from this one, and no build from before `compact` is sure to read a compaction's.
- A change is gathered in a `.draft` file, which becomes the journal and has the permissions of the
  `.slots` file. A command that fails removes it. One that's killed leaves it for the next writer.
- `create` exits with 2, and names the file, if there's a `.draft` of that name but no table. That goes for
  one that a killed change left too. Beside a `.slots` file, even a damaged one, a `.draft` is a leftover.
- After exit code 4, a change may or may not have been saved, but never a part of it.

### Files that are touched by hand
- If a table's file is overwritten with another version, replaced, renamed or removed while a change is
  running, that change exits with 4, says which, saves nothing and leaves no draft or journal of its own.
  That goes for one with nothing to save too, and comes before its other refusals.
- A change begins when it has its turn as the writer. One that was still waiting for that, or a `put` that
  was reading its value, is made to the restored table, or is refused if it had opened the replaced file.
- A file that's back as it was by the commit, or only has new times or permissions, hasn't been touched.
  But in a table of over 64 KiB with no ledger, a new time of modification counts as another version.
- A change to a file that has several names, in any folders, is refused in the same way, whether the link
  was made before it or while it ran. So is one through a symbolic link. Readers and dry runs still work.
- An earlier change's journal is left where it is, for whoever restores the file to remove.

### Compacting
- It fills each page as far as its slot and the table's slack allow, and leaves no slot free. A table
  with no slack ends no larger, within 1%, than a new one of the same sizes loaded from its scan.
- A page or slot size that isn't given stays. Without `--max-slack`, the limit keeps its share of the
  page, rounded down, and is cut to page size less slot size. Sizes that `create` would refuse exit with 2.
- If all three sizes stay and the table wouldn't shrink, nothing changes. With any new size it goes
  ahead, even if the table grows. A size that's given but is what the table has isn't new.
- The learned slack is kept, cut to the new limit. With a new page or slot size, it starts again from 0.
- The counts of margin edits, recompressions, failed recompressions, splits and merges stay as they were.
- It's refused for bad sizes (2), then for any damage that `check` finds (3), and then for a key that's
  too long for the new slot (2), where it gives the size of the longest. A refusal prints nothing on
  standard output, and changes nothing.
- One that isn't refused first finishes any journal, as every change does, which takes that one's room.
- A dry run prints and refuses as the real one would. It's a reader, and needs no disk room.
- It's a change like any other, and leaves the table's permissions and group as they were. A change that
  was waiting behind it is made to the compacted table, under the new sizes.
- Shrinking needs spare disk of about the table's new size. If that runs out, it exits with 4, with the
  table as it was and the room given back. Room that a killed one holds comes back at the next change.
- "About its new size" is the compaction's own room, and doesn't cover a waiting journal or a scan's copy.
- A table with no rows is left with no ledger, as a new one is. If its page has rows, that's damage.
- It waits for readers before it commits, so a scan that makes way for it needs room for the old size.
- Growing needs room for the new size, and for the growth too. A table that wouldn't shrink needs none.
- It takes at most about the time and memory of a `check` plus a `load` of the rows.
