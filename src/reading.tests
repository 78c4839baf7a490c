import system { FakeDisk }
import ./creation
import ./stores { leave_a_journal, open_to_write }

with Fs, Disk, FileInfo, FileControl = FakeDisk.new()

test "a reader of a new table that's in the journal copies none of the old one" {
  // The old table takes 4096 bytes, and the new one has two slots of 512.
  creation.create("db", "t", 2048, "old header", "old")
  leave_a_journal(:unapplied, () => {
    (writer, opened) = open_to_write()
    var slots = opened
    slots.start_over(512)
    slots.write(1, "new")
    slots.write_header("new header")
    writer.commit(slots.into_draft(), :header)
  })

  reader = open(Paths("db", "t"))
  Fs.free_bytes = 2 * 512 - 1
  writes = Disk.write_at.calls.size
  expect reader.unnamed_copy() fails io.Error { reason: :full, .. }
  expect Disk.write_at.calls.size == writes

  Fs.free_bytes = 2 * 512
  expect reader.unnamed_copy().size() == 2 * 512
}
