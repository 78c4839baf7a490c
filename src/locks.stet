// The three locks by which commands take turns with a table.
//
//   NAME.lock   The one writer holds this for as long as it runs.
//   NAME.slots  Readers share this, and the writer takes it only to commit or to finish a journal.
//   NAME.draft  The writer holds this while it waits for readers. That asks them to make way, and
//               has new ones wait behind it.
import file_details
import io
import ./patience { Busy }
import ./table_paths { Paths }

// The lock lasts until the result is dropped.
pub fn lock_out_writers(paths: Paths, wait: Duration = forever) -> io.File {
  claim if succeeds {
    last io.File.lock(locked, _, is_shared) returned _
      and locked.name == result.name
      and result.name == paths.lock.display()
      and not is_shared
  }

  // If there's no table yet, this gets the permissions of any new file, as the table's will.
  if not io.exists(paths.lock) {
    _ = io.create_new(paths.lock, replacing: paths.slots) catch io.Error { reason: :exists, .. } {}
  }

  file = io.open_to_write(paths.lock, create: false)
  patience.lock(file, wait: wait)
  file
}

// The draft has to exist. It's locked meanwhile, for `wait_behind_ready_change` to see.
pub fn lock_out_readers(paths: Paths, file: io.File, wait: Duration = forever) {
  draft = io.open_to_write(paths.draft, create: false)
  patience.lock(draft, wait: wait)
  patience.lock(file, wait: wait)
}

// A draft that isn't locked is still being written, or was left by a crash. Each change has a new
// one, so this waits behind one change at most, however many follow it.
pub fn wait_behind_ready_change(paths: Paths, wait: Duration = forever) {
  // Whatever has been left under that name mustn't stop a table from being read.
  draft = file_details.open_regular_file(paths.draft) catch io.Error(_) { return }
  patience.lock(draft, shared: true, wait: wait)
}

pub fn is_writer_waiting(paths: Paths) -> Bool {
  wait_behind_ready_change(paths, 0s) catch Busy(_) { return true }
  false
}

pub spec fn keeps_readers_out(file: io.File) -> Bool {
  not io.File.unlock called
    and last io.File.lock(locked, _, is_shared) returned _
    and locked.name == file.name
    and not is_shared
}
