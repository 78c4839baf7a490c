import file_details
import random
import system { FakeDisk }
import tasks
import ./layout { Damaged, Layout }
import ./pager { Counts, Header }
import ./patience { Allowance, Patience }
import ./samples { Rows, noise, repetitive }
import ./stores { checked_rows, leave_a_journal, open_to_read, open_to_write, try_put }

with Fs, Disk, FileInfo, FileControl = FakeDisk.new()

fn header() -> Header { tables.open("db", "t").pages.header }

fn file() -> List<u8> { io.read("db/t.slots") }

fn load(name: TableName, rows: Rows) {
  outcome = tables.change(
    "db",
    name,
    work: (edit opened) => for (key, value) in rows { opened.put(key, value) },
  )
  expect outcome is none
}

// Puts and removes rows of every kind, which leaves a table with slots to spare, or some slack.
fn churn(edit rng: random.Rng, slack_limit: Int) {
  tables.create("db", "t", Layout { page_size: 2048, slot_size: 512 }, slack_limit)
  (prefix_size, most_noise) = ([0, 126][rng.below(2)], [1, 100, 700][rng.below(3)])
  keys = List.filled_by(1 + rng.below(100), i => noise(prefix_size, i % 7) + [u8(i)])
  load("t", keys.map(key => {
    (
      copy key,
      noise(rng.below(most_noise), rng.below(1000))
        + repetitive(rng.below(2200) / (1 + rng.below(9))),
    )
  }))

  percent_removed = [0, 50, 90][rng.below(3)]
  _ = tables.change(
    "db",
    "t",
    work: (edit opened) => for key in keys[1..] {
      if rng.below(100) < percent_removed { opened.remove(key) }
    },
  )
}

fn some_request(edit rng: random.Rng) -> Request {
  [
    Request {},
    Request { page_size: 1024 },
    Request { page_size: 9000 },
    Request { slot_size: 1024 },
    Request { page_size: 8192, slot_size: 4096 },
  ][rng.below(5)]
}

fn history(counts: Counts) -> [Int; 5] {
  [
    counts.margin_edits,
    counts.recompressions,
    counts.failed_recompressions,
    counts.splits,
    counts.merges,
  ]
}

test "compacting keeps the rows, the history and the slack, and says what it gave back" (
  seed: Int,
) {
  set_time_limit(120s)
  var rng = random.new(seed)
  churn(edit rng, [0, 1024][rng.below(2)])
  (rows, was, old_file) = (checked_rows(), header(), file())

  outcome = compact("db", "t")
  expect outcome == Outcome { before: old_file.size, after: file().size }
  expect checked_rows() == rows and io.list_names("db") == ["t.lock", "t.slots"]
  expect history(header().counts) == history(was.counts) and header().slack == was.slack
  expect file() == old_file or (outcome.after < outcome.before and header().counts.free_slots == 0)

  // The table takes later changes.
  load("t", rows.map(row => (copy row.0, row.1 + [1])))
  expect checked_rows() == rows.map(row => (copy row.0, row.1 + [1]))
}

test "the rows and the history come through any series of new sizes" (seed: Int) {
  set_time_limit(120s)
  var rng = random.new(seed)
  churn(edit rng, 1024)
  (rows, was) = (checked_rows(), header())
  for _ in 0..3 {
    slot_size = 512 << rng.below(4)
    page_size = slot_size * 2 + rng.below(5000)
    before = file().size
    outcome = compact("db", "t", Request { page_size, slot_size, max_slack: rng.below(slot_size) })
    expect outcome == Outcome { before, after: file().size }
    expect tables.open("db", "t").pages.layout == Layout { page_size, slot_size }
    expect checked_rows() == rows and history(header().counts) == history(was.counts)
  }
}

test "a table with no slack ends within 1% of a new one that's loaded with its rows" (seed: Int) {
  set_time_limit(120s)
  var rng = random.new(seed)
  churn(edit rng, 0)
  after = compact("db", "t", some_request(edit rng)).after

  tables.create("db", "fresh", tables.open("db", "t").pages.layout, 0)
  load("fresh", checked_rows())
  expect after * 100 <= io.read("db/fresh.slots").size * 101
}

// This leaves slots of every kind.
fn purged() {
  tables.create("db", "t", Layout { page_size: 2048, slot_size: 512 }, 0)
  load("t", List.filled_by(8, i => (List.filled(1, u8(i)), noise(300 + 300 * (i % 2), i))))
  _ = tables.change("db", "t", work: (edit opened) => for i in 3..8 { opened.remove([u8(i)]) })
}

test "a table that wouldn't shrink is left as it is, whatever room there is" {
  purged()
  size = compact("db", "t").after
  compacted = file()
  if each(false, true) { Fs.max_file_size = 1000 } else { Fs.free_bytes = each(0, 1000, 100_000) }
  expect compact("db", "t") == Outcome { before: size, after: size } and file() == compacted
  expect io.list_names("db") == ["t.lock", "t.slots"]
}

test "damage to any slot, even a free one, or to the file's length refuses a compaction" {
  purged()
  var damaged = file()
  match each(0..3) {
    0 => damaged[each(0..damaged.size / 512) * 512 + 511] ^= 1
    1 => damaged.push(0)
    else => damaged.truncate(damaged.size - 1)
  }

  io.save("db/t.slots", damaged)
  expect dry_run("db", "t") fails Damaged { .. }
  expect compact("db", "t") fails Damaged { .. }
  expect file() == damaged and io.list_names("db") == ["t.lock", "t.slots"]
}

test "a slot from before a compaction is reported if it's put back" {
  purged()
  earlier = file()
  at = each(0..compact("db", "t").after / 512) * 512
  if earlier[at..at + 512] == file()[at..at + 512] { return }
  io.open_to_write("db/t.slots").write_at(at, earlier[at..at + 512])
  expect checked_rows() fails Damaged { .. }
}

test "shrinking needs room for the new table and its journal's index, and gives it all back" {
  purged()
  (old_file, new_size) = (file(), 7 * 512)
  needed = new_size + 7 * 8 + 32
  room = each(0, 100, 512, new_size / 2, new_size, needed - 1, needed)
  Fs.free_bytes = room
  if room == needed {
    expect compact("db", "t") == Outcome { before: old_file.size, after: new_size }
  } else {
    expect compact("db", "t") fails io.Error { reason: :full, .. }
    expect file() == old_file
  }

  expect io.list_names("db") == ["t.lock", "t.slots"]
  expect Fs.free_bytes == room + old_file.size - file().size
}

test "the table keeps its mode, owner and group, whoever compacts it" {
  purged()
  mode = each(0o600, 0o660, 0o666)
  file_details.chmod("db/t.slots", mode)
  file_details.chown("db/t.slots", user: 7, group: 8)
  (Fs.user, Fs.group, Fs.default_umask) = each((0, 0, 0o022), (9, 9, 0o077))

  outcome = compact("db", "t")
  expect outcome.after < outcome.before
  expect file_details.metadata("db/t.slots", follow: false) is some(details)
    and (details.mode, details.user, details.group) == (mode, 7, 8)
}

test "a compaction's journal is refused beside any other version of the table" {
  purged()
  older = file()
  load("t", [(noise(1), noise(5))])
  before = file()
  request = Request { slot_size: each(512, 1024) }
  leave_a_journal(:unapplied, () => compact("db", "t", request).warning)
  (journal, rows) = (io.read("db/t.journal"), checked_rows())

  // With the journal finished, there's nothing more to gain.
  outcome = compact("db", "t")
  compacted = file()
  expect outcome == Outcome { before: compacted.size, after: compacted.size }
  load("t", [(noise(1), noise(6))])

  for version in [older, copy before, copy compacted, file()] {
    io.save("db/t.slots", version)
    io.save("db/t.journal", journal)
    if version == before or version == compacted {
      expect checked_rows() == rows
    } else {
      expect checked_rows() fails Damaged { .. }
      expect compact("db", "t") fails Damaged { .. }
      expect file() == version
    }
  }
}

test "a dry run gives the real one's numbers, and writes nothing" (seed: Int, has_journal: Bool) {
  set_time_limit(120s)
  var rng = random.new(seed)
  churn(edit rng, [0, 1024][rng.below(2)])
  if has_journal {
    leave_a_journal(:unapplied, () => try_put("last", noise(900)))
  }

  request = some_request(edit rng)
  changes = Fs.changes_tried
  planned = dry_run("db", "t", request)
  expect Fs.changes_tried == changes
  expect compact("db", "t", request) == planned and planned.after == file().size
}

test "a dry run that has begun doesn't wait behind a change that's waiting for it" {
  purged()
  (planned, _) = tasks.all(
    () => {
      target = open_to_read()
      _ = tasks.sleep(1s)
      with Patience = Allowance { time: 0s } {
        rebuild(target, Paths("db", "t"), Request {}).outcome()
      }
    },
    () => load("t", [(noise(1), noise(5))]),
  )

  expect planned.after == 7 * 512
}

test "readers go on while a compaction is built" {
  purged()
  rows = checked_rows()
  (writer, draft) = open_to_write()
  rebuilt = rebuild(draft, Paths("db", "t"), Request {})
  with Patience = Allowance { time: 0s } { expect checked_rows() == rows }
  expect (take rebuilt.table).commit(writer) is none
}

test "a dry run needs no room, no lock file and no right to write" {
  purged()
  io.remove("db/t.lock")
  file_details.chmod("db/t.slots", 0o444)
  file_details.chmod("db", 0o555)
  Fs.free_bytes = 0
  expect dry_run("db", "t") == Outcome { before: file().size, after: 7 * 512 }
  expect compact("db", "t") fails io.Error { reason: :denied, .. }
  expect io.list_names("db") == ["t.slots"]
}

test "a table that has lost every row ends as small as a new one, and no old row can come back" {
  tables.create("db", "t", Layout { page_size: 2048, slot_size: 512 }, 0)
  new_size = file().size
  expect compact("db", "t") == Outcome { before: new_size, after: new_size }

  rows: Rows = [(noise(1), noise(each(5, 600)))]
  load("t", rows)
  with_a_row = file()
  _ = tables.change("db", "t", work: (edit opened) => opened.remove(noise(1)))
  expect dry_run("db", "t").after == new_size and compact("db", "t").after == new_size
  expect checked_rows() == [] and file().size == new_size

  emptied = file()
  for at in [0, 512] {
    io.open_to_write("db/t.slots").write_at(at, with_a_row[at..at + 512])
    expect tables.open("db", "t") fails Damaged { .. }
    expect load("t", [(noise(2), noise(5))]) fails Damaged { .. }
    io.save("db/t.slots", emptied)
  }

  load("t", rows)
  expect checked_rows() == rows
}

test "a refusal leaves a journal as it is, and is the dry run's refusal" {
  purged()
  _ = compact("db", "t", Request { slot_size: 1024 })
  leave_a_journal(:unapplied, () => try_put(noise(129), "v"))

  // Finishing the journal would cut this byte off, but `check` calls it damage.
  is_damaged = each(false, true)
  if is_damaged { io.save("db/t.slots", file() + [0]) }
  (old_file, journal) = (file(), io.read("db/t.journal"))

  if is_damaged {
    expect checked_rows() fails Damaged { .. }
    expect dry_run("db", "t") fails Damaged { .. }
    expect compact("db", "t") fails Damaged { .. }
  } else {
    expect dry_run("db", "t", Request { slot_size: 512 }) fails SlotTooSmall { key_size: 129, .. }
    expect compact("db", "t", Request { slot_size: 512 }) fails SlotTooSmall { key_size: 129, .. }
  }

  expect file() == old_file and io.read("db/t.journal") == journal
}
