import system { FakeDisk }

with Fs, Disk, FileInfo, FileControl = FakeDisk.new()

fn slots(payloads: [Str]) -> List<u8> {
  List.filled_by(payloads.size, id => layout.seal(id, payloads[id], 512)).flatten()
}

// Commits a journal that turns the table a, b into a, B, C.
fn commit_a_change() {
  io.save("table", slots(["a", "b"]))
  var draft = start_draft(io.create_new("draft", replacing: "table"), 512, 2, slots(["a"]))
  draft.write(2, "replaced")
  draft.write(1, "B")
  draft.write(2, "C")
  expect open("journal") is none
  draft.commit("draft", "journal", () => {})
}

fn recover() {
  if open("journal") is some(journal) { journal.apply("journal", io.open_to_write("table")) }
}

test "the table changes only when the journal is applied" {
  commit_a_change()
  expect io.read("table") == slots(["a", "b"])
  recover()
  expect io.read("table") == slots(["a", "B", "C"])
  expect io.list_names(".") == ["table"]
}

test "a committed change survives a power cut while it's applied" {
  commit_a_change()
  Disk.garbles_torn_writes = true
  Disk.power_loss_after = each(0..8)
  recover() catch io.Error(_) {}
  Disk.restart(each(0..6))
  recover()
  expect io.read("table") == slots(["a", "B", "C"])
}

test "slots that a failed sync lost are saved by the next attempt" {
  // The added slots reach a new block of the disk.
  payloads = "a b c d e f g h i j".words().list()
  io.save("table", slots(payloads[..2]))
  var draft = start_draft(io.create_new("draft", replacing: "table"), 512, 2, slots(["a"]))
  for id in 2..payloads.size { draft.write(id, payloads[id]) }
  draft.commit("draft", "journal", () => {})

  table_file = io.open_to_write("table")
  Disk.failing_syncs = 1
  expect draft.apply("journal", table_file) fails io.Error { .. }
  recover()
  Disk.restart(0)
  expect io.read("table") == slots(payloads) and not io.exists("journal")
}

test "a journal isn't applied to a table that has been cut short" {
  commit_a_change()
  io.save("table", slots(["a"]))
  expect recover() fails Damaged { problem: "its file has been cut short" }
  expect io.read("table") == slots(["a"]) and io.exists("journal")
}

test "a journal with any byte damaged is reported and kept, and the table is left as it was" {
  set_time_limit(120s)
  commit_a_change()
  var saved = io.read("journal")
  saved[each(0..saved.size)] ^= 1
  io.save("journal", saved)
  expect recover() fails Damaged { .. }
  expect io.read("journal") == saved and io.read("table") == slots(["a", "b"])
}

test "a journal that has lost or gained bytes is reported" {
  commit_a_change()
  saved = io.read("journal")
  io.save("journal", each(saved[..0], saved[..saved.size - 1], saved[..1040] + saved[1024..]))
  expect open("journal") fails Damaged { .. }
}

test "with no header to go by, a journal is for no file that's longer than the one it makes" {
  commit_a_change()
  journal = open("journal") else panic("it was committed")
  expect journal.is_for(each(2 * 512, 2 * 512 + 100, 3 * 512), none)
  expect not journal.is_for(4 * 512, none)
}

test "a journal whose last slot is damaged doesn't overwrite the table's others" {
  commit_a_change()
  var saved = io.read("journal")
  saved[5] ^= 1
  io.save("journal", saved)
  expect recover() fails Damaged { problem: "the journal's copy of slot 2 is wrong" }
  expect io.read("table") == slots(["a", "b"])
}
