// A change to a table, from taking the writer's turn to committing the draft or clearing it up.
import io
import ./baseline { Baseline, Hazard, VersionMark }
import ./drafts { OwnDraft }
import ./journal { Journal }
import ./layout { Damaged, SlotId, SlotSize }
import ./locks { keeps_readers_out, lock_out_readers, lock_out_writers }
import ./patience { Busy }
import ./recovery
import ./table_file { View, check_room, read_slot, read_slot_size }
import ./table_paths { Paths, TableError }

// The table's one writer. Others are kept out until this is dropped.
pub type Writer { paths: Paths, lock: io.File, baseline: Baseline, own_draft: OwnDraft }

// The table with the slots that have been written so far. The layers above own this, and a failure
// there drops it, so it's kept apart from the `Writer`, who then has to clear up.
pub type Draft { file: io.File, written: Journal }

// Opens a table to write, for `work` to commit or discard the draft. `vet` can refuse the change
// before that, while no lock has been taken and no journal finished. `wait` is as for `open`.
//
// Every change goes through this, so that whatever fails, it leaves no draft. A failure in `work`
// abandons the writer's own, while others are still kept out. One that comes earlier may leave a
// draft that's half made, or a killed change's, so every failure ends by removing any leftover.
pub fn change<T: Owned, E>(
  paths: Paths,
  wait: Duration = forever,
  vet: fn() fails E | Hazard = no_objection,
  work: fn(Writer, take Draft) -> T fails E | Hazard,
) -> T {
  {
    vet()
    (writer, draft) = open(paths, wait) catch Busy(_) { fail Busy.not_started }
    work(writer, draft) catch e {
      writer.abandon()
      fail e
    }
  } catch e {
    // The first failure is the one to report, and the next writer removes any draft that's left.
    remove_leftover_draft(paths) catch _ {}
    fail e
  }
}

pub fn no_objection() {}

// Waits for any other writer, and for any readers that keep an earlier change from being finished.
// If either holds it up for longer than `wait`, it fails with `Busy`, and has changed nothing.
pub fn open(paths: Paths, wait: Duration = forever) -> (Writer, Draft) {
  // Only the one writer looks for a journal, or starts a draft.
  claim before journal.open(_) { lock_out_writers returned _ }
  claim before drafts.make(_) { lock_out_writers returned _ }

  // Opening changes the table only by finishing a journal, under the claims that are made of that.
  claim never uses Journal.apply except [recovery.finish_any_journal]

  file = io.open_to_write(paths.slots, create: false) catch io.Error { reason: :missing, .. } {
    fail TableError.missing
  }

  baseline.check_name(paths.slots, file.stat())  // There's no need to wait, just to be refused.
  lock = lock_out_writers(paths, wait)
  found = recovery.finish_any_journal(paths, file, wait)
  (draft, own_draft) = start_draft(paths, file)
  (Writer { paths, lock, baseline: found, own_draft }, draft)
}

fn start_draft(paths: Paths, take file: io.File) -> (Draft, OwnDraft) {
  slot_size = read_slot_size(file)
  slot_count = SlotId.of(file.size() / slot_size)
    else fail Damaged { problem: "its file is too large" }
  old_header = read_slot(file, 0, slot_size)
  (blank, own_draft) = drafts.make(paths)
  written = journal.start_draft(blank, slot_size, slot_count, old_header)
  (Draft { file, written }, own_draft)
}

pub fn Draft.view(self) -> View {
  View { slot_size: @written.slot_size, file: @file, newer: @written }
}

pub fn Draft.start_over(edit self, slot_size: SlotSize) { @written.start_over(slot_size) }

pub fn Draft.write(edit self, id: SlotId, payload: [u8]) { @written.write(id, payload) }

// Saves all that was written, or none of it. A failure that comes once the change is safe in the
// journal doesn't undo it, so that's returned instead, and the next writer finishes the work.
pub fn Writer.commit(self, take draft: Draft, mark: VersionMark) -> io.Error? {
  claim before Journal.commit(_, _, _, _) { keeps_readers_out(draft.file) }
  claim before Journal.apply(_, _, applied_to) { keeps_readers_out(applied_to) }

  // The table isn't touched, and success isn't reported, until the journal has been committed.
  claim before Journal.apply(_, path, _) { Journal.commit(path: path) returned _ }
  claim if succeeds { Journal.commit returned _ }

  // The table's file is looked at again after the last wait for others.
  claim before io.rename(_, _, _) { Baseline.check returned _ }
  claim before Baseline.check(_, _) { lock_out_readers returned _ }

  lock_out_readers(@paths, draft.file)

  // A new table that was left in the journal would hold up every change until there was room.
  written = draft.written
  if written.is_whole_table() {
    check_room(draft.file, written.slots_size() - draft.file.size())
  }

  written.commit(@paths.draft, @paths.journal, () => @baseline.check(mark))
  written.apply(@paths.journal, draft.file) catch io.Error(e) { return e }
  none
}

// Drops all that was written. A change that had nothing to save found that out from the table's
// file, so this fails as a commit would if that has been touched.
pub fn Writer.discard(self, take _draft: Draft, mark: VersionMark) {
  claim if succeeds { Baseline.check returned _ }

  @baseline.check(mark)
  drafts.remove_by_name(@paths)
}

// Removes the draft of a change that has failed. If the table's file was touched meanwhile, this
// fails with the `Hazard`, since whatever the change read after that can't be trusted.
pub fn Writer.abandon(self) {
  {
    drafts.remove_by_identity(@own_draft)
    is_committed = io.exists(@paths.journal)
    if not is_committed { @check_file() }
  } catch io.Error(_) {}  // The change's own failure is the one to report.
}

// Fails if the table's file has been touched. This is for a change that's saving nothing, and that
// may have failed before it could read whether there's a ledger, so it goes by the header alone.
pub fn Writer.check_file(self) { @baseline.check(:header) }

// The caller has no lock. If another writer has, that one removes any leftover, and the draft may
// be its own.
fn remove_leftover_draft(paths: Paths) {
  claim before io.remove(_, _) { lock_out_writers returned _ }

  if not io.exists(paths.draft) or not paths.has_table() { return }
  _lock = lock_out_writers(paths, 0s) catch Busy(_) { return }
  if paths.has_table() { drafts.remove_by_name(paths) }
}
