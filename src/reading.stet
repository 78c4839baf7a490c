// A table that's open to read, which shows one committed version for as long as it's open.
import file_changes
import io
import ./journal { Journal }
import ./layout { SlotSize }
import ./locks { is_writer_waiting, wait_behind_ready_change }
import ./patience
import ./table_file { View, check_room, open_journal, read_slot_size }
import ./table_paths { Paths, TableError }

const copy_chunk_size = 256 << 10
const pause_between_copies = 1s

// A reader that's done by then is out of a change's way sooner than if it had copied a large table.
const pause_before_first_copy = 100ms

pub type Reader {
  slot_size: SlotSize,
  paths: Paths,
  file: io.File,  // the table's own, or a private copy of it

  // A journal that a crash left. A reader doesn't finish it, so it works on a disk that's full.
  unfinished: Journal?,

  // It won't try to copy the table before then. This is none once it has a copy.
  next_copy: MonotonicTime?,
}

pub fn open(paths: Paths) -> Reader {
  // A new reader takes no lock on the table until it has let any change that's ready go first.
  claim before start_reading(_, _) { wait_behind_ready_change(wait: forever) returned _ }
  claim never uses io.File.lock except [start_reading, wait_behind_ready_change]

  file = io.open(paths.slots) catch io.Error { reason: :missing, .. } { fail TableError.missing }
  wait_behind_ready_change(paths)
  start_reading(paths, file)
}

// Opens a table that the caller already has open. This doesn't wait behind a change that's ready,
// since that would be waiting for the first opening.
pub fn open_again(paths: Paths) -> Reader { start_reading(paths, io.open(paths.slots)) }

fn start_reading(take paths: Paths, take file: io.File) -> Reader {
  // No commit can come between the look for a journal and the reads that follow.
  claim before journal.open(_) { io.File.lock returned _ }
  claim io.File.unlock never called

  // Rows are only read from a journal that's for this table.
  claim if succeeds and result.unfinished is not none { last Journal.is_for returned true }

  patience.share_promptly(file)  // A stream of changes leaves only short gaps between its commits.
  unfinished = open_journal(paths.journal, file)
  slot_size = unfinished?.slot_size else read_slot_size(file)
  next_copy = Clock.monotonic() + pause_before_first_copy
  Reader { slot_size, paths, file, unfinished, next_copy }
}

pub fn Reader.view(self) -> View {
  View { slot_size: @slot_size, file: @file, newer: @unfinished }
}

// A reader that's keeping a writer waiting goes on with a copy of the table, and lets go of the
// table itself. If it can't make one, the writer has to wait.
pub fn Reader.make_way(edit self) {
  claim before file_changes.create_unnamed(_) { last is_writer_waiting returned true }

  next_copy = @next_copy else return
  if Clock.monotonic() < next_copy { return }
  {
    if is_writer_waiting(@paths) {
      (@file, @unfinished, @next_copy) = (@unnamed_copy(), none, none)
    }
  } catch _ {
    @next_copy = Clock.monotonic() + pause_between_copies
  }
}

// The copy has any journal applied. None of these calls is a wait, so a cancel can't stop it.
fn Reader.unnamed_copy(self) -> io.File {
  size = @view().size_in_use()
  table_copy = file_changes.create_unnamed(@paths.store)
  check_room(table_copy, max(size, @unfinished?.slots_size() else 0))
  for at in 0..size by copy_chunk_size {
    chunk = @file.read_exact(at, min(copy_chunk_size, size - at)) else fail @file.error(:changed)
    table_copy.write_at(at, chunk)
  }

  if @unfinished is some(unfinished) { unfinished.copy_into(table_copy) }
  table_copy
}
