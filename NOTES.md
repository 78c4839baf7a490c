# Notes

## Open questions
None.

## Rules that must always hold
1. Every row comes back byte for byte, whether or not it compresses.
2. A page never spills into the next slot. If it no longer fits, it's split.
3. A command's changes are saved whole or not at all. One that exits with 0 is in the table, and no
   crash, power cut or compaction loses it.
4. A table whose recompressions often fail is given more slack, but never more than its limit.
5. Damage to a file is reported, and never passed off as rows.
6. The report tells the truth about the space saved and the recompressions made.
7. No command is held up by others for much longer than its `--wait`, and one that gives up, with exit
   code 5, has changed no row. Readers that begin after a change is ready to commit never keep it out.
8. A reader prints one committed version of the table, whatever is committed meanwhile.
9. Compacting changes no row: a scan prints the same bytes before and after it, even if it's killed or
   the power fails. If nothing changes in between, a dry run's numbers are exactly the real one's.
10. No line is read as another row than it was printed for. Lines with escapes can hold any row, and a
    raw scan stops, with exit code 2, at one that its line can't. A table keeps no record of the form.
11. A load gives the same rows as putting its lines one by one.
12. A change that exits with 0 never damages a backup that was restored before it committed.
13. Where there's no table of that name, no command removes a `.draft` file that it didn't make.

## Other rules

### Tables and pages
- A table's name is 1 to 200 lower-case letters, digits, `_` or `-`.
- A slot is a power of two from 512 to 32768 bytes, and a page is at least twice that, up to 65536.
  The limit on slack is at most their difference. Only `compact` changes these three sizes.
- Slack is measured in the uncompressed page, and a step of it is 1/64 of a page. An edit only goes in the
  margin if the page, less its slack, has room for it. A page that outgrows that is split, which isn't a
  failed recompression.
- Deleting a missing row, or putting a value that's already there, succeeds and changes nothing.
- A page that loses its last row is freed, and freed slots are used again. Empty pages that an earlier
  build left behind may stay.

### The report
- "Recompressions" counts only those that fit, and not the packing of a split's halves or a merge.
- Space saved is the bytes of the keys and values less the file's bytes, so it can be negative.
- "File bytes" is the size of the `.slots` file, with any journal applied, and `stats` exits with 3 if the
  file has another size than it should. The pages, overflow slots, free slots and ledger slots, with one
  for the header, add up to it. The ledger takes about 4 bytes for each slot, and at least one slot.
- Reports have a blank line between them. A table that can't be reported is named only on standard error,
  with the reason.

### Loads and lines
- A line's key is all of it before its first tab, and its value is the rest, including a carriage return
  before the newline. In a raw line, that includes a backslash at the end. The last line needs no newline.
- A key's last line wins. One bad line refuses the whole load, which names the first such line, whatever
  order the lines are in.
- A load of up to 1 MiB, or one whose keys never fall, gives the same file and counts as putting its lines
  one by one. Any other is sorted first, from where it's seen to be out of order, so those may differ.
- A load in any order takes at most about three times as long as sorting and loading it, and about the same
  memory. It sorts in an unnamed file, which goes once the rows are in the draft. If there's no room for
  that, it exits with 4 and saves nothing.
- `--raw` goes after `load` or `scan`, and other commands refuse it with 2.

### Waits
- `--wait` is written in digits alone, and has no upper limit. `stats` has one for all of its tables,
  and once that's used up, still reports those that aren't busy.
- A change is ready once it has only to commit, or to finish an earlier journal. A new reader waits behind
  one ready change at most, and behind none if it can't open the `.draft` file. It then gets in at the first
  gap between commits that it sees, and looks about every millisecond.
- Only a scan prints before it has finished, so only a scan makes way for a change. It makes no copy in its
  first 0.1 s, and takes a moment to notice a change, so one with `--wait 0` is refused behind it. If it
  lacks the room, it tries again each second, and if it may not write in the store, it needn't make way.
  A kill just as the copy is made can leave that file in the store, empty.
- A load from a pipe that's kept from starting for a second first copies the rest of its input to
  unnamed files in the store, which takes that much room, and gives it back as it reads them. That's a wait
  for input. With a `--wait` of 0 or 1, it gives up instead.

### Drafts and journals
- A change is gathered in a `.draft` file, which becomes its journal, needs disk room, and has the
  permissions of the `.slots` file. A command that fails removes its draft. One that's killed leaves it for
  the next change, and the room with it. Beside a `.slots` file, even a damaged one, any draft is such a
  leftover. With no `.slots` file, none is, and `create` names it as it refuses.
- If the disk fails after the journal is committed, the command warns and exits with 0. Readers see the
  change, and the next writer finishes it, so a `.journal` file belongs with its `.slots` file in any copy.
  After exit code 4, a change may or may not have been saved, but never a part of it.
- A journal is only used beside the version of the table that it was written for, or the one that it
  makes. Beside any other, such as a restored backup, every command exits with 3 until the `.journal`
  file is removed. For a journal from a build that didn't record the version, or a table whose header
  is torn, only the file's length is checked, and a compaction's journal takes any length. Those builds
  can't read a journal from this one, and no build from before `compact` is sure to read a compaction's.
- Readers don't need the `.lock` file.

### The ledger
- An older copy of all that a command reads is a restored backup, and not damage. A command that reads
  a mix of versions reports damage.
- A table that has no ledger, such as one from before there were any, is read as it is, so a slot that's
  been put back isn't noticed. Its next change reads every slot to start a ledger, and is refused if one is
  damaged, but trusts one that was put back. Builds from before ledgers can't read it after that.

### Files that are touched by hand
- A change whose file has been touched says how, and leaves no draft or journal of its own. That goes for
  one with nothing to save too, and comes before its other refusals. An earlier change's journal is left
  where it is, for whoever restores the file to remove.
- A change begins when it has its turn as the writer. One that was still waiting for that, or a `put` that
  was reading its value, is made to the restored table, or is refused if it had opened the replaced file.
- A file that's back as it was by the commit, or only has new times or permissions, hasn't been touched.
  But in a table of over 64 KiB with no ledger, a new time of modification counts as another version.
- A second name, in any folder, refuses a change in the same way, whether the link was made before it or
  while it ran. So does a `.slots` file that's a symbolic link. Both can be read, even by a dry run.

### Compacting
- It fills each page as far as its slot and the table's slack allow. A table with no slack ends no larger,
  within 1%, than a new one of the same sizes loaded from its scan.
- A page or slot size that isn't given stays. Without `--max-slack`, the limit keeps its share of the
  page, rounded down, and is cut to page size less slot size.
- If all three sizes stay and the table wouldn't shrink, nothing changes. With any new size it goes
  ahead, even if the table grows. A size that's given but is what the table has isn't new. A change that
  was waiting behind it is made under the new sizes.
- The learned slack is kept, cut to the new limit. With a new page or slot size, it starts again from 0.
- The table keeps its permissions, its group, and its counts of margin edits, recompressions, failed
  recompressions, splits and merges.
- It's refused for sizes that `create` would refuse (2), then for any damage that `check` finds (3), and
  then for a key that's too long for the new slot (2), where it gives the size of the longest. A refusal
  prints nothing on standard output, and changes nothing. A dry run refuses as the real one would.
- One that isn't refused first finishes any journal, which takes that one's room.
- The spare disk that it needs doesn't cover a waiting journal or a scan's copy. Growing needs room for the
  growth too. A dry run, which is a reader, needs none, and nor does a table that wouldn't shrink. If the
  room runs out, it exits with 4, with the table as it was and the room given back.
- A table with no rows is left with no ledger, as a new one is. If its page has rows, that's damage.
- It takes at most about the time and memory of a `check` plus a `load` of the rows.
