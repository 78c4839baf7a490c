// One table, opened to read slots or to change them all at once.
import file_changes
import io
import ./baseline { Baseline, Hazard, VersionMark }
import ./drafts { OwnDraft }
import ./journal { Journal }
import ./layout { Damaged, SlotId, SlotSize }
import ./locks {
  is_writer_waiting, keeps_readers_out, lock_out_readers, lock_out_writers,
  wait_behind_ready_change,
}
import ./patience { Busy }
import ./recovery
import ./table_file {
  check_room, header_payload, open_journal, prefix_size, read_slot, read_slot_size,
}
import ./table_paths { Paths, TableError, TableName }

const copy_chunk_size = 256 << 10
const pause_between_copies = 1s

// A reader that's done by then is out of a change's way sooner than if it had copied a large table.
const pause_before_first_copy = 100ms

// Other writers are kept out until this is dropped.
pub type Turn { lock: io.File, baseline: Baseline, draft: OwnDraft, journal: Path }

// Removes the draft of a change that has failed. If the table's file was touched meanwhile, this
// fails with the `Hazard`, since whatever the change read after that can't be trusted.
pub fn Turn.abandon(self) {
  {
    drafts.remove_by_identity(@draft)
    is_committed = io.exists(@journal)
    if not is_committed { @check_file() }
  } catch io.Error(_) {}  // The change's own failure is the one to report.
}

// Fails if the table's file has been touched. This is for a change that's saving nothing, and that
// may have failed before it could read whether there's a ledger, so it goes by the header alone.
pub fn Turn.check_file(self) { @baseline.check(:header) }

type Role =
  | writer(Baseline)
  | reader(next_copy: MonotonicTime)  // it won't try to copy the table before then
  | reader_of_copy
  | rehearser  // a reader that goes through the motions of writing a new table

pub type SlotFile {
  pub readonly slot_size: SlotSize,
  paths: Paths,
  file: io.File,
  role: Role,
  turn: Turn? = none,  // a writer has this, unless `change` is holding it

  // The slots that stand in for the file's. A writer has its draft here. A reader has any journal
  // that a crash left, so it needn't write, and works on a disk that's full.
  changes: Journal?,
}

pub fn open_to_read(store: Path, name: TableName) -> SlotFile {
  // A new reader takes no lock on the table until it has let any change that's ready go first.
  claim before start_reading(_, _) { wait_behind_ready_change(wait: forever) returned _ }
  claim never uses io.File.lock except [start_reading, wait_behind_ready_change]

  paths = Paths(store, name)
  file = io.open(paths.slots) catch io.Error { reason: :missing, .. } { fail TableError.missing }
  wait_behind_ready_change(paths)
  start_reading(paths, file)
}

// Opens the table a second time, to read. This doesn't wait behind a change that's ready, since
// that would be waiting for the first opening.
pub fn SlotFile.open_again(self) -> SlotFile { start_reading(@paths, io.open(@paths.slots)) }

fn start_reading(take paths: Paths, take file: io.File) -> SlotFile {
  // No commit can come between the look for a journal and the reads that follow.
  claim before journal.open(_) { io.File.lock returned _ }
  claim io.File.unlock never called

  // Rows are only read from a journal that's for this table.
  claim if succeeds and result.changes is not none { last Journal.is_for returned true }

  patience.share_promptly(file)  // A stream of changes leaves only short gaps between its commits.
  changes = open_journal(paths.journal, file)
  slot_size = changes?.slot_size else read_slot_size(file)
  role = Role.reader(Clock.monotonic() + pause_before_first_copy)
  SlotFile { slot_size, paths, file, role, changes }
}

// Waits for any other writer, and finishes a change that a crash interrupted. If either holds it up
// for longer than `wait`, it fails with `Busy`, and has changed nothing.
pub fn open_to_write(store: Path, name: TableName, wait: Duration = forever) -> SlotFile {
  // Only the one writer looks for a journal, or starts a draft.
  claim before journal.open(_) { lock_out_writers returned _ }
  claim before drafts.make(_) { lock_out_writers returned _ }

  // Opening changes the table only by finishing a journal, under the claims that are made of that.
  claim never uses Journal.apply except [recovery.finish_any_journal]

  paths = Paths(store, name)
  file = io.open_to_write(paths.slots, create: false) catch io.Error { reason: :missing, .. } {
    fail TableError.missing
  }

  baseline.check_name(paths.slots, file.stat())  // There's no need to wait, just to be refused.
  lock = lock_out_writers(paths, wait)
  found = recovery.finish_any_journal(paths, file, wait)

  slot_size = read_slot_size(file)
  slot_count = SlotId.of(file.size() / slot_size)
    else fail Damaged { problem: "its file is too large" }
  old_header = read_slot(file, 0, slot_size)
  (blank, own) = drafts.make(paths)
  draft = journal.start_draft(blank, slot_size, slot_count, old_header)
  turn = Turn { lock, baseline: found, draft: own, journal: paths.journal }

  SlotFile { slot_size, paths, file, role: :writer(found), turn, changes: draft }
}

// Opens a table to write and hands it to `work`, which has to commit or discard it. `vet` can
// refuse the change before that, while no lock has been taken and no journal has been finished.
//
// Every change goes through this, so that whatever fails, it leaves no draft.
pub fn change<T: Owned, E>(
  store: Path,
  name: TableName,
  wait: Duration = forever,
  vet: fn() fails E | Hazard = no_objection,
  work: fn(take SlotFile, Turn) -> T fails E | Hazard,
) -> T {
  {
    vet()
    var writer = open_to_write(store, name, wait) catch Busy(_) { fail Busy.not_started }
    turn = writer.turn.take() else panic("a writer has a turn")
    work(writer, turn) catch e {
      turn.abandon()
      fail e
    }
  } catch e {
    // The first failure is the one to report, and the next writer removes any draft that's left.
    remove_leftover_draft(Paths(store, name)) catch _ {}
    fail e
  }
}

pub fn no_objection() {}

// A change that fails before it has a `Turn` to abandon may have made a draft, or may not have come
// as far as removing a killed one's. If another writer has started since, the draft is that one's.
fn remove_leftover_draft(paths: Paths) {
  claim before io.remove(_, _) { lock_out_writers returned _ }

  if not io.exists(paths.draft) or not paths.has_table() { return }
  _lock = lock_out_writers(paths, 0s) catch Busy(_) { return }
  if paths.has_table() { drafts.remove_by_name(paths) }
}

pub fn SlotFile.is_writer(self) -> Bool { @role is :writer(_) }

fn SlotFile.check_untouched(self, mark: VersionMark) {
  :writer(found) = @role else panic("only a writer has a baseline")
  found.check(mark)
}

// A reader that's keeping a writer waiting goes on with a copy of the table, and lets go of the
// table itself. If it can't make one, the writer has to wait.
pub fn SlotFile.make_way(edit self) {
  claim before file_changes.create_unnamed(_) { last is_writer_waiting returned true }

  :reader(next_copy) = @role else return
  if Clock.monotonic() < next_copy { return }
  {
    if is_writer_waiting(@paths) {
      (@file, @changes, @role) = (@unnamed_copy(), none, :reader_of_copy)
    }
  } catch _ {
    @role = :reader(Clock.monotonic() + pause_between_copies)
  }
}

// The copy has any journal applied. None of these calls is a wait, so a cancel can't stop it.
fn SlotFile.unnamed_copy(self) -> io.File {
  size = @size_in_use()
  table_copy = file_changes.create_unnamed(@paths.store)
  check_room(table_copy, max(size, @changes?.slots_size() else 0))
  for at in 0..size by copy_chunk_size {
    chunk = @file.read_exact(at, min(copy_chunk_size, size - at)) else fail @file.error(:changed)
    table_copy.write_at(at, chunk)
  }

  if @changes is some(unfinished) { unfinished.copy_into(table_copy) }
  table_copy
}

// The size of the file, unless a journal stands in for all of it.
fn SlotFile.size_in_use(self) -> Size {
  if @changes is some(unfinished) and unfinished.is_whole_table() { 0 } else { @file.size() }
}

pub fn SlotFile.check_file_not_longer(self, slot_count: SlotId) {
  if @size_in_use() > slot_count * @slot_size {
    fail Damaged { problem: "its file is longer than its header says" }
  }
}

// Fails unless the file has just that many slots, or will once its journal has been applied.
pub fn SlotFile.check_file_size(self, slot_count: SlotId) {
  @check_file_not_longer(slot_count)
  if @file.size() < (@changes?.kept_slot_count else slot_count) * @slot_size {
    fail Damaged { problem: "its file has been cut short" }
  }
}

// Goes on as a table that has no slots yet, which a commit puts in the place of the whole file.
// Nothing may have been written so far. A reader can do this too, and what it writes is dropped.
pub fn SlotFile.start_over(edit self, slot_size: SlotSize) {
  @slot_size = slot_size
  if @is_writer() {
    edit draft = @changes else panic("a writer has a draft")
    draft.start_over(slot_size)
  } else {
    @role = :rehearser
  }
}

// Returns the slot's payload, with the zeros after it.
pub fn SlotFile.read(self, id: SlotId) -> List<u8> {
  slot = @changes?.read(id) else read_slot(@file, id, @slot_size)
  copy (layout.unseal(id, slot) else fail Damaged { problem: "slot {id} has the wrong checksum" })
}

pub fn SlotFile.write(edit self, id: SlotId, payload: [u8]) {
  require @role is :writer(_) | :rehearser, payload.size <= @slot_size - layout.checksum_size

  if @role is :rehearser { return }
  edit draft = @changes else panic("a writer has a draft")
  draft.write(id, payload)
}

pub fn SlotFile.read_header(self) -> List<u8> { copy @read(0)[prefix_size..] }

pub fn SlotFile.write_header(edit self, header: [u8]) {
  @write(0, header_payload(@slot_size, header))
}

// Saves all that was written, or none of it. A failure that comes once the change is safe in the
// journal doesn't undo it, so that's returned instead, and the next writer finishes the work.
pub fn SlotFile.commit(take self, mark: VersionMark) -> io.Error? {
  require @is_writer()
  claim before Journal.commit(_, _, _, _) { keeps_readers_out(old @file) }
  claim before Journal.apply(_, _, applied_to) { keeps_readers_out(applied_to) }

  // The table isn't touched, and success isn't reported, until the journal has been committed.
  claim before Journal.apply(_, path, _) { Journal.commit(path: path) returned _ }
  claim if succeeds { Journal.commit returned _ }

  // The table's file is looked at again after the last wait for others.
  claim before io.rename(_, _, _) { Baseline.check returned _ }
  claim before Baseline.check(_, _) { lock_out_readers returned _ }

  draft = @changes else panic("a writer has a draft")
  lock_out_readers(@paths, @file)

  // A new table that was left in the journal would hold up every change until there was room.
  if draft.is_whole_table() { check_room(@file, draft.slots_size() - @file.size()) }
  draft.commit(@paths.draft, @paths.journal, () => @check_untouched(mark))
  draft.apply(@paths.journal, @file) catch io.Error(e) { return e }
  none
}

// Drops all that was written. A change that had nothing to save found that out from the table's
// file, so this fails as a commit would if that has been touched.
pub fn SlotFile.discard(take self, mark: VersionMark) {
  require @is_writer()
  claim if succeeds { Baseline.check returned _ }

  @check_untouched(mark)
  drafts.remove_by_name(@paths)
}
