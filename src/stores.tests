// Helpers for the tests that call the engine itself, on a fake disk whose store is db.
import io
import system { FakeDisk }
import ./reading
import ./samples { Progress, Rows }
import ./slot_file { SlotFile }
import ./table_paths { Paths, TableName }
import ./tables
import ./writing { Writer }

with Fs, Disk, FileInfo, FileControl = FakeDisk.new()

pub fn open_to_read() -> SlotFile { :reader(reading.open(Paths("db", "t"))) }

pub fn open_to_write() -> (Writer, SlotFile) {
  (writer, draft) = writing.open(Paths("db", "t"))
  (writer, :draft(draft))
}

// This is for a test that commits nothing, and has the table to itself.
pub fn open_a_draft() -> SlotFile {
  (_, draft) = open_to_write()
  draft
}

pub fn scanned(name: TableName = "t", from: [u8] = [], to: [u8]? = none) -> Rows {
  var rows: Rows = [], reader = tables.open("db", name)
  reader.scan(from, to, (edit _reader, key, value) => rows.push((copy key, copy value)))
  rows
}

// Returns all of the rows, and fails if any part of the table is damaged.
pub fn checked_rows(name: TableName = "t") -> Rows {
  rows = scanned(name)
  tables.open("db", name).check()
  rows
}

// Returns an error if the row had to be left in the journal.
pub fn try_put(key: [u8], value: [u8]) -> io.Error? {
  tables.change("db", "t", work: (edit opened) => opened.put(key, value))
}

// Has the commit that `change` makes stay in the journal.
pub fn leave_a_journal<E>(progress: Progress, change: fn() -> io.Error? fails E) {
  Disk.resize.answer_next(:failed(:full))
  warning = change()
  expect warning is not none
  if progress is :partly_applied { apply_partly() }
}

// The next writer copies the journal's slots until it comes to one that's added.
fn apply_partly() {
  (before, room) = (io.read("db/t.slots"), Fs.free_bytes)
  Fs.free_bytes = 0
  expect tables.change("db", "t", work: (edit _opened) => {}) fails io.Error { reason: :full, .. }
  expect io.read("db/t.slots") != before and io.exists("db/t.journal")
  Fs.free_bytes = room
}
