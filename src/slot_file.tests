import file_details
import io
import system { FakeDisk }
import tasks
import ./baseline { Hazard }
import ./creation { create }
import ./layout { Damaged }
import ./patience { Busy }
import ./stores { leave_a_journal, open_to_read, open_to_write }
import ./table_paths { Paths, TableError }
import ./writing { Writer }

with Fs, Disk, FileInfo, FileControl = FakeDisk.new()

type Change { writer: Writer, slots: SlotFile }

fn Change.new() -> Change {
  (writer, slots) = open_to_write()
  Change { writer, slots }
}

fn Change.commit(take self) -> io.Error? { @writer.commit((take @slots).into_draft(), :header) }

fn Change.discard(take self) { @writer.discard((take @slots).into_draft(), :header) }

fn writer_with_a_change() -> Change {
  create("db", "t", 512, "old header", "old")
  change_table()
}

fn change_table() -> Change {
  var writer = Change()
  writer.slots.write_header("new header")
  writer.slots.write(1, "new")
  writer.slots.write(2, "added")
  writer
}

fn shows(age: Str) -> Bool {
  reader = open_to_read()
  reader.view().read_header().starts_with("{age} header") and reader.view().read(1).starts_with(age)
}

test "a writer sees its own changes, and readers see them once they're committed" {
  writer = writer_with_a_change()
  expect writer.slots.view().read(1).starts_with("new")
  expect shows("old")
  expect writer.commit() is none
  expect shows("new")
  expect io.list_names("db") == ["t.lock", "t.slots"]
}

test "a discarded change leaves nothing behind" {
  writer_with_a_change().discard()
  expect shows("old")
  expect io.list_names("db") == ["t.lock", "t.slots"]
}

test "a change that only reached the journal is read from there, and the next writer finishes it" {
  writer = writer_with_a_change()
  Fs.free_bytes = 100  // This is room for the journal's footer, but not for the added slot.
  expect writer.commit() is some(e) and e.reason is :full
  expect shows("new") and open_to_read().view().read(2).starts_with("added")

  Fs.free_bytes = 10_000
  Change().discard()
  expect shows("new") and io.read("db/t.slots").size == 3 * 512
  expect io.list_names("db") == ["t.lock", "t.slots"]
}

// Checks that `write` leaves the table's file alone for as long as a reader has it open.
fn expect_waits_for_a_reader(write: fn() fails Busy | Damaged | Hazard | TableError | io.Error) {
  _ = tasks.all(
    () => {
      _ = tasks.sleep(1s)
      write()
    },
    () => {
      reader = open_to_read()
      before = io.read("db/t.slots")
      _ = tasks.sleep(5s)
      expect reader.view().file.read_all() == before
    },
  )

  expect shows("new") and not io.exists("db/t.journal")
}

test "a commit waits for readers" {
  create("db", "t", 512, "old header", "old")
  expect_waits_for_a_reader(() => { expect change_table().commit() is none })
}

test "a reader gets in at the first short gap between slow commits" {
  create("db", "t", 512, "old header", "old")
  started = Clock.monotonic()
  _ = tasks.all(
    () => for _ in 0..3 {
      committer = io.lock("db/t.slots")
      _ = tasks.sleep(3s)
      _ = take committer
      _ = tasks.sleep(3ms)
    },
    () => {
      _ = tasks.sleep(100ms)
      expect shows("old") and Clock.monotonic() - started < 4s
    },
  )
}

test "finishing a journal waits for readers" {
  leave_a_journal(:partly_applied, () => writer_with_a_change().commit())
  expect_waits_for_a_reader(() => Change().discard())
}

test "a power cut can't leave half of a journal whose writer died before syncing its name" {
  create("db", "t", 512, "old header", "old")
  untouched = io.read("db/t.slots")
  leave_a_journal(:partly_applied, () => change_table().commit())

  // This is how things stand just after the commit's rename.
  io.save("db/t.slots", untouched)
  io.rename("db/t.journal", "db/t.draft")
  io.rename("db/t.draft", "db/t.journal", durable: false)

  Disk.power_loss_after = each(0..8)
  Change().discard() catch io.Error(_) {}
  Disk.restart(each(0..12))
  expect shows("old") or shows("new")
}

test "readers are let in again as soon as a journal has been finished" {
  leave_a_journal(:partly_applied, () => writer_with_a_change().commit())
  writer = Change()
  io.open("db/t.slots").lock(wait: 0s, shared: true)
  writer.discard()
}

test "a header that was torn as a journal was applied is read from the journal" {
  leave_a_journal(:partly_applied, () => writer_with_a_change().commit())
  io.open_to_write("db/t.slots").write_at(0, List.filled(512, u8(0xff)))
  expect shows("new")
  Change().discard()
  expect shows("new")
}

test "a journal that can't be opened isn't taken to be missing" {
  leave_a_journal(:partly_applied, () => writer_with_a_change().commit())
  Fs.denied = ["db/t.journal"]
  expect open_to_read() fails io.Error { reason: :denied, .. }
  expect Change() fails io.Error { reason: :denied, .. }
}

test "a reader goes on past a draft that it can't open" {
  create("db", "t", 512, "old header", "old")
  match each(0..3) {
    0 => io.make_folders("db/t.draft")
    1 => file_details.make_pipe("db/t.draft", 0o600)
    else => {
      io.save("db/t.draft", "")
      Fs.denied = ["db/t.draft"]
    }
  }

  expect shows("old")
}

test "a new table isn't made under an old one's journal" {
  leave_a_journal(:partly_applied, () => writer_with_a_change().commit())
  io.remove("db/t.slots")
  expect create("db", "t", 512, "", "") fails Damaged { .. }
  expect not io.exists("db/t.slots")
}

test "a table that's been said to exist survives a power cut" {
  create("db", "t", 512, "old header", "old")

  // This is how things stand if its maker was killed just after giving the file its name.
  io.rename("db/t.slots", "db/unnamed")
  io.rename("db/unnamed", "db/t.slots", durable: false)

  expect create("db", "t", 512, "", "") fails TableError.exists
  Disk.restart(0)
  expect shows("old")
}

test "tables are made once, and have to exist to be opened" {
  expect open_to_read() fails TableError.missing
  expect Change() fails TableError.missing
  create("db", "t", 512, "", "")
  expect create("db", "t", 512, "", "") fails TableError.exists
  expect table_paths.table_names("db") == ["t"]
}

test "a file of another kind isn't taken for a table" {
  Fs.files["db/t.slots"] = List.filled(each(0, 1024), u8(2))
  expect Change() fails Damaged { .. }
}

test "a file with another signature isn't taken for a table" {
  Fs.files["db/t.slots"] = layout.seal(0, concat(["Hsqueeze9", u16(512).le_bytes()]), 512)
  expect open_to_read() fails Damaged { problem: "its file doesn't begin like a table's" }
}

fn mode_of(path: Path) -> Int? { file_details.metadata(path, follow: false)?.mode }

test "a draft and a journal can be read by just those who can read the table" {
  create("db", "t", 512, "old header", "old")
  (mode, umask) = each((0o600, 0o022), (0o644, 0o077))
  file_details.chmod("db/t.slots", mode)
  Fs.default_umask = umask

  leave_a_journal(:partly_applied, () => {
    writer = change_table()
    expect mode_of("db/t.draft") == mode
    writer.commit()
  })

  expect mode_of("db/t.journal") == mode
}

test "a table that's made for a group has a lock that the group can take" {
  Fs.default_umask = 0o002
  create("db", "t", 512, "", "")
  expect mode_of("db/t.slots") == 0o664 and mode_of("db/t.lock") == 0o664
}

test "whatever makes a file for a table gives it the permissions of the table's own" {
  Fs.default_umask = each(0o002, 0o022, 0o077)
  create("db", "t", 512, "old header", "old")
  expect_one_set_of_permissions()

  // This is a table that was restored without its lock, and given to another group.
  io.remove("db/t.lock")
  file_details.chmod("db/t.slots", each(0o600, 0o660, 0o666))
  file_details.chown("db/t.slots", user: 7, group: 8)
  match each(0..4) {
    0 => expect create("db", "t", 512, "", "") fails TableError.exists
    1 => _ = change_table()
    2 => leave_a_journal(:partly_applied, () => change_table().commit())
    else => {
      io.save("db/t.draft", "abandoned")
      expect writing.change(
        Paths("db", "t"),
        vet: () => fail Busy.gave_up,
        work: (_writer, take _draft) => {},
      ) fails Busy.gave_up
    }
  }

  expect_one_set_of_permissions()
}

fn expect_one_set_of_permissions() {
  for name in io.list_names("db") {
    expect permissions_of("db/{name}") == permissions_of("db/t.slots")
  }
}

fn permissions_of(path: Path) -> (Int, Int, Int)? {
  details = try file_details.metadata(path, follow: false)
  (details.mode, details.user, details.group)
}

test "a reader's copy is private, and is the table's file with any journal applied" {
  leave_a_journal(:partly_applied, () => writer_with_a_change().commit())
  var reader = open_to_read()
  _ = tasks.all(
    () => {
      _ = tasks.sleep(1s)
      reader.make_way()
    },
    () => Change().discard(),
  )

  expect reader.view().file.read_all() == io.read("db/t.slots") and reader.view().newer is none
  expect file_details.metadata_of(reader.view().file).mode == 0o600
  expect io.list_names("db") == ["t.lock", "t.slots"]
}

fn create_with_four_slots() {
  create("db", "t", 1024, "old header", "old")
  var grower = Change()
  for id in 2..4 { grower.slots.write(id, "added") }
  expect grower.commit() is none
}

// The new table has two slots, and readers don't see it yet.
fn writer_of_a_new_table(slot_size: SlotSize) -> Change {
  var writer = Change()
  writer.slots.start_over(slot_size)
  writer.slots.write(1, "new")
  writer.slots.write_header("new header")
  expect shows("old")
  writer
}

test "a new table takes the place of the whole file, at once or from the journal" {
  slot_size = each(512, 1024, 4096)
  create_with_four_slots()
  if each(false, true) {
    leave_a_journal(:unapplied, () => writer_of_a_new_table(slot_size).commit())
    expect shows("new") and io.read("db/t.slots").size == 4 * 1024
    open_to_read().view().check_file_size(2)
    Change().discard()
  } else {
    expect writer_of_a_new_table(slot_size).commit() is none
  }

  expect shows("new") and io.read("db/t.slots").size == 2 * slot_size
  expect io.list_names("db") == ["t.lock", "t.slots"]
}

test "a new table survives a power cut while it's applied" {
  slot_size = each(512, 4096)
  create_with_four_slots()
  leave_a_journal(:unapplied, () => writer_of_a_new_table(slot_size).commit())
  Disk.garbles_torn_writes = true
  Disk.power_loss_after = each(0..10)
  Change().discard() catch io.Error(_) {}
  Disk.restart(each(0..8))
  expect shows("new")

  Change().discard()
  expect shows("new") and io.read("db/t.slots").size == 2 * slot_size
}

test "a new table isn't committed if the file has no room to grow to it" {
  create_with_four_slots()
  writer = writer_of_a_new_table(4096)
  Fs.free_bytes = 4000
  expect writer.commit() fails io.Error { reason: :full, .. }
  expect shows("old") and not io.exists("db/t.journal")
}
