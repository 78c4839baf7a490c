// Makes a table's files.
import io
import ./drafts
import ./layout { Damaged, SlotSize }
import ./locks { lock_out_writers }
import ./table_file { header_payload }
import ./table_paths { Paths, TableError, TableName }

// A file has the name of a table's draft, but there's no such table, so it may be someone's own.
pub data InTheWay { file_name: Text }

// Makes a table whose slot 0 has the header, and whose slot 1 has the other payload.
pub fn create(store: Path, name: TableName, slot_size: SlotSize, header: [u8], payload: [u8]) {
  paths = Paths(store, name)
  io.make_folders(store)

  // With no lock file there's no writer to wait for, and a refusal needn't leave one behind.
  if not io.exists(paths.lock) { check_no_stray_draft(paths) }
  _lock = lock_out_writers(paths)
  check_no_stray_draft(paths)

  // A writer that has just failed leaves its draft to whoever has the lock.
  if paths.has_table() { drafts.remove_by_name(paths) }
  if io.exists(paths.slots) {
    io.sync_parent(paths.slots)  // Whoever made it may have been killed before doing this.
    fail TableError.exists
  }

  if io.exists(paths.journal) {
    fail Damaged { problem: "it has a journal, but no file of slots" }
  }

  first = layout.seal(0, header_payload(slot_size, header), slot_size)
  io.save(paths.slots, first + layout.seal(1, payload, slot_size))
}

fn check_no_stray_draft(paths: Paths) {
  if io.exists(paths.draft) and not paths.has_table() {
    fail InTheWay { file_name: paths.draft_name }
  }
}
