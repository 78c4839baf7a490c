import system { FakeDisk }

with Fs, Disk, FileInfo, FileControl = FakeDisk.new()

fn writer_with_a_change() -> SlotFile {
  create("db", "t", 512, "old header", "old")
  var writer = open_to_write("db", "t")
  writer.write_header("new header")
  writer.write(1, "new")
  writer.write(2, "added")
  writer
}

fn shows(age: Str) -> Bool {
  reader = open_to_read("db", "t")
  reader.read_header().starts_with("{age} header") and reader.read(1).starts_with(age)
}

test "a writer sees its own changes, and readers see them once they're committed" {
  writer = writer_with_a_change()
  expect writer.read(1).starts_with("new")
  expect shows("old")
  expect writer.commit() is none
  expect shows("new")
  expect io.list_names("db") == ["t.lock", "t.slots"]
}

test "a discarded change leaves nothing behind" {
  writer_with_a_change().discard()
  expect shows("old")
  expect io.list_names("db") == ["t.lock", "t.slots"]
}

test "a change that only reached the journal is read from there, and the next writer finishes it" {
  writer = writer_with_a_change()
  Fs.free_bytes = 100  // This is room for the journal's footer, but not for the added slot.
  expect writer.commit() is some(e) and e.reason is :full
  expect shows("new") and open_to_read("db", "t").read(2).starts_with("added")

  Fs.free_bytes = 10_000
  open_to_write("db", "t").discard()
  expect shows("new") and io.read("db/t.slots").size == 3 * 512
  expect io.list_names("db") == ["t.lock", "t.slots"]
}

test "tables are made once, and have to exist to be opened" {
  expect open_to_read("db", "t") fails TableError.missing
  expect open_to_write("db", "t") fails TableError.missing
  create("db", "t", 512, "", "")
  expect create("db", "t", 512, "", "") fails TableError.exists
  expect table_names("db") == ["t"]
}

test "a file of another kind isn't taken for a table" {
  Fs.files["db/t.slots"] = List.filled(each(0, 1024), u8(2))
  expect open_to_write("db", "t") fails Damaged { .. }
}
