import random
import system { FakeDisk }
import tasks
import ./baseline { Hazard }
import ./layout { Damaged }
import ./patience { Allowance, Busy, Patience }
import ./samples { Rows, noise, repetitive }
import ./stores { leave_a_journal, open_to_write, scanned, try_put }

with Fs, Disk, FileInfo, FileControl = FakeDisk.new()

type Model = Map<List<u8>, List<u8>>

fn create_small(page_size: Int = 2048) {
  create("db", "t", Layout { page_size, slot_size: 512 }, page_size / 2)
}

fn expect_holds(model: Model) {
  expect scanned() == model.map((key, value) => (copy key, copy value)).sorted()
  var reader = open("db", "t")
  reader.check()
  expect io.read("db/t.slots").size == reader.pages.header.slot_count * 512
  counts = reader.pages.header.counts
  expect reader.report().contains("\nledger slots: {reader.pages.ledger_slots().size}\n")
  expect counts.rows == model.size
  expect counts.row_bytes == model.map((key, value) => key.size + value.size).sum()

  // A page comes from a split or is a new root, and goes in a merge or with a level of the tree.
  levels = reader.pages.page(reader.pages.header.root).level + 1
  expect counts.pages == levels + counts.splits - counts.merges
}

// The keys run from empty to the longest allowed, and some share long prefixes.
fn some_key(edit rng: random.Rng) -> List<u8> {
  number = rng.below(90)
  match number % 3 {
    0 => noise(number / 3, number)
    1 => noise(127, number % 7) + [u8(number)]
    else => copy "row {number}".bytes
  }
}

// The values are around the sizes at which a row fills a slot or a page.
fn some_value(edit rng: random.Rng) -> List<u8> {
  size = rng.below([8, 100, 100, 520, 2200][rng.below(5)])
  random_size = [0, size, rng.below(size + 1)][rng.below(3)]
  noise(random_size, rng.below(1000)) + repetitive(size - random_size, rng.below(3))
}

test "a table agrees with a map" (seed: Int, is_cache_tiny: Bool, is_page_small: Bool) {
  set_time_limit(120s)
  create_small(if is_page_small { 1024 } else { 2048 })
  var rng = random.new(seed), model: Model = Map()
  for percent_removals in [0, 30, 90, 10] {
    outcome = change("db", "t", if is_cache_tiny { 0 } else { 1 << 20 }, (edit opened) => {
      for _ in 0..70 {
        key = some_key(edit rng)
        if rng.below(100) < percent_removals {
          opened.remove(key)
          _ = model.swap_remove(key)
        } else {
          model[key] = some_value(edit rng)
          opened.put(key, model[key])
        }

        expect opened.get(key) == model.get(key)
      }
    })

    expect outcome is none
    expect_holds(model)
  }
}

test "a scan starts at its first bound and stops before its second" {
  create_small()
  _ = change("db", "t", work: (edit opened) => for i in 10..50 { opened.put("{i}", noise(200, i)) })
  for from in 9..52 {
    keys = scanned("t", "{from.zero_pad(2)}", "{from + 5}".bytes).map(row => row.0.to_int() else -1)
    expect keys == List.filled_by(5, i => from + i).filter(key => 10 <= key < 50)
  }

  expect scanned("t", "30", "20".bytes) == []
}

test "a change that fails saves nothing" {
  create_small()
  before = io.read("db/t.slots")
  expect change("db", "t", 0, (edit opened) => {
    for i in 0..20 { opened.put("{i}", noise(600, i)) }
    opened.put(noise(129), "v")
  }) fails KeyTooLong { size: 129, limit: 128 }

  expect io.read("db/t.slots") == before
  expect io.list_names("db") == ["t.lock", "t.slots"]
}

test "a change that changes nothing writes nothing" {
  create_small()
  _ = change("db", "t", work: (edit opened) => opened.put("k", "v"))
  before = io.read("db/t.slots")
  _ = change("db", "t", work: (edit opened) => {
    opened.put("k", "v")
    opened.remove("other")
  })

  expect io.read("db/t.slots") == before
}

// Makes a few changes, which leave slots of every kind. Returns the file as it was after each.
fn history(edit rng: random.Rng, edit model: Model) -> List<List<u8>> {
  create_small()
  var versions: List<List<u8>> = [io.read("db/t.slots")]
  for _ in 0..4 {
    _ = change(
      "db",
      "t",
      work: (edit opened) => for _ in 0..1 + rng.below(6) {
        key = [u8(rng.below(8))]
        if rng.below(4) == 0 {
          opened.remove(key)
          _ = model.swap_remove(key)
        } else {
          model[key] = noise([5, 300, 600][rng.below(3)], rng.below(1000))
          opened.put(key, model[key])
        }
      },
    )

    versions.push(io.read("db/t.slots"))
  }

  versions
}

fn expect_right_or_refused(model: Model) {
  var reader = open("db", "t") catch Damaged(_) { return }
  expect reader.pages.header.counts.rows == model.size
  for byte in 0..8 {
    value = reader.get([u8(byte)]) catch Damaged(_) { continue }
    expect value == model.get([u8(byte)])
  }

  expect reader.check() fails Damaged { .. }
}

test "any slot that's put back to any older version is reported, and changes no row" (seed: Int) {
  set_time_limit(120s)
  var rng = random.new(seed), model: Model = Map()
  versions = history(edit rng, edit model)
  latest = io.read("db/t.slots")
  for earlier in versions {
    for at in 0..earlier.size by 512 {
      if earlier[at..at + 512] == latest[at..at + 512] { continue }
      Fs.files["db/t.slots"] = concat([latest[..at], earlier[at..at + 512], latest[at + 512..]])
      expect_right_or_refused(model)
    }
  }
}

test "an old journal that's put back is reported, and takes away no later row" {
  create_small()
  leave_a_journal(:unapplied, () => try_put("k", "old"))
  old_journal = io.read("db/t.journal")
  _ = change("db", "t", work: (edit opened) => for i in 0..9 { opened.put("{i}", noise(300, i)) })
  latest = io.read("db/t.slots")

  io.save("db/t.journal", old_journal)
  expect open("db", "t") fails Damaged { .. }
  expect change("db", "t", work: (edit opened) => opened.remove("other")) fails Damaged { .. }
  expect io.read("db/t.slots") == latest
}

// One change to a table: its file before and after, and the journal that leads between them.
type Step { before: List<u8>, journal: List<u8>, after: List<u8> }

fn random_step(edit rng: random.Rng) -> Step {
  before = io.read("db/t.slots")
  value = noise([5, 300, 1200][rng.below(3)], rng.below(1 << 30))
  leave_a_journal(:unapplied, () => try_put([u8(rng.below(3))], value))
  journal = io.read("db/t.journal")
  _ = change("db", "t", work: (edit _opened) => {})
  Step { before, journal, after: io.read("db/t.slots") }
}

test "a journal finishes its own change, and is refused beside any other file" (seed: Int) {
  set_time_limit(120s)

  // These are a table's changes, those of a copy that went its own way, and another table's.
  var rng = random.new(seed), steps = List<Step>()
  create_small()
  for _ in 0..3 { steps.push(random_step(edit rng)) }
  io.save("db/t.slots", steps[0].after)
  for _ in 0..2 { steps.push(random_step(edit rng)) }
  io.remove("db/t.slots")
  create("db", "t", Layout { page_size: 2048, slot_size: 1024 }, 0)
  steps.push(random_step(edit rng))

  files = steps.map(step => copy step.before) + steps.map(step => copy step.after)
  for step in steps {
    for file in files {
      io.save("db/t.slots", file)
      io.save("db/t.journal", step.journal)
      if file == step.before or file == step.after {
        rows = scanned()
        _ = change("db", "t", work: (edit _opened) => {})
        expect io.read("db/t.slots") == step.after and scanned() == rows
      } else {
        expect open("db", "t") fails Damaged { .. }
        expect change("db", "t", work: (edit _opened) => {}) fails Damaged { .. }
        expect io.read("db/t.slots") == file and io.read("db/t.journal") == step.journal
      }
    }
  }
}

// Makes a table as builds before ledgers did, and returns its file.
fn table_with_no_ledger(last_byte: u8) -> List<u8> {
  io.remove("db/t.slots")
  create_small()
  (writer, draft) = open_to_write()
  var opened = Table { pages: Pager(draft) }
  opened.put("long", noise(70_000) + [last_byte])
  expect (take opened.pages).finish(saves_ledger: false).commit(writer) is none
  io.read("db/t.slots")
}

test "with no ledger, a backup that has the same header is still seen to be another version" {
  (backup, current) = (table_with_no_ledger(1), table_with_no_ledger(2))
  expect backup.size == current.size and backup[..65_536] == current[..65_536]
  expect change("db", "t", work: (edit opened) => {
    opened.put("k", "v")
    _ = tasks.sleep(1s)
    io.open_to_write("db/t.slots").write_at(0, backup)
  }) fails Hazard.overwritten

  expect io.read("db/t.slots") == backup
}

test "a change that fills the disk as it's committed gives the room back" {
  create_small()
  Fs.free_bytes = 5000
  expect change("db", "t", work: (edit opened) => {
    for i in 0..20 { opened.put("{i}", noise(300, i)) }
  }) fails io.Error { reason: :full, .. }

  expect Fs.free_bytes == 5000
}

test "wherever a change fails, it leaves no draft" {
  create_small()
  match each(0..3) {
    0 => Fs.free_bytes = 256 * each(0..32)
    1 => Fs.failing_changes = [each(0..32)]
    else => io.open_to_write("db/t.slots").write_at(each(0, 100, 600), "damage")
  }

  _ = change("db", "t", work: (edit opened) => {
    for key in ["a", "b"] { opened.put(key, noise(300, key[0])) }
    opened.put("long", noise(600))
  }) catch _ {
    none
  }

  expect not io.exists("db/t.draft")
}

test "a change that fails leaves the next writer's draft alone" {
  create_small()
  simulate(only: [], () => {
    _ = tasks.all(
      () => {
        expect change(
          "db",
          "t",
          work: (edit opened) => opened.put(noise(129), "v"),
        ) fails KeyTooLong { .. }
      },
      () => {
        expect change("db", "t", work: (edit opened) => {
          opened.put("k", "v")
          _ = tasks.sleep(1s)
        }) is none
      },
    )
  })

  expect scanned() == [(copy "k".bytes, copy "v".bytes)]
}

fn stats() -> Text { open("db", "t").report() }

test "a report gives the true size of the table's file, or there's no report" {
  create_small()
  _ = change("db", "t", work: (edit opened) => opened.put("small", "v"))
  _ = change("db", "t", work: (edit opened) => opened.put("long", noise(2000)))
  size = io.read("db/t.slots").size
  if each(false, true) { leave_a_journal(:unapplied, () => try_put("small", "w")) }

  new_size = 512 * each(1..12) + each(-1, 0, 1)
  io.open_to_write("db/t.slots").resize(new_size)
  if new_size == size {
    expect stats().contains("\nfile bytes: {size}\n")
  } else {
    expect stats() fails Damaged { .. }
  }
}

fn put_one(key: [u8], value: [u8]) {
  warning = try_put(key, value)
  expect warning is none
}

test "slow readers each see one version, and let several writers through" (seed: Int) {
  set_time_limit(120s)
  var rng = random.new(seed), model: Model = Map()
  _ = history(edit rng, edit model)
  put_one("last", noise(600))
  if rng.below(2) == 0 {
    leave_a_journal(:unapplied, () => try_put("more", noise(900)))
  }

  // Each writer gives every row a value of its own.
  before = scanned()
  versions = [copy before] + [1, 2].map(i => before.map(row => (copy row.0, noise(300 * i, i))))
  starts = List.filled_by(5, _ => 20ms * rng.below(8))
  started = Clock.monotonic()
  _ = tasks.map_index(starts.size, i => {
    _ = tasks.sleep(starts[i])
    if i is 1 | 2 {
      expect change("db", "t", work: (edit opened) => {
        for (key, value) in versions[i] { opened.put(key, value) }
      }) is none

      expect Clock.monotonic() < started + 1s
    } else {
      var rows: Rows = [], reader = open("db", "t")
      first = scanned()
      reader.scan([], none, (edit idle, key, value) => {
        rows.push((copy key, copy value))
        idle.idle_during(() => _ = tasks.sleep(2s))
      })

      expect rows == first and versions.has(rows)
    }
  })
}

// Returns whether a change gets past the reader within two seconds.
fn gets_past(edit reader: Table) -> Bool {
  var is_saved = true
  reader.idle_during(() => with Patience = Allowance { time: 2s } {
    put_one("added", "row") catch Busy(_) { is_saved = false }
  })

  is_saved
}

fn reader_of_a_long_value() -> Table {
  create_small()
  put_one("k", noise(20_000))
  open("db", "t")
}

test "a reader only copies the table for a change that it's holding up" {
  var reader = reader_of_a_long_value()
  writes = Disk.write_at.calls.size

  // Neither a draft that a crash left nor a change that's still at work is waiting for it.
  io.save("db/t.draft", "")
  reader.idle_during(() => {
    _ = tasks.sleep(5s)
    _ = change("db", "t", work: (edit _opened) => _ = tasks.sleep(5s))
  })

  expect Disk.write_at.calls.size == writes
  expect gets_past(edit reader) and reader.get("added") is none
  expect io.list_names("db") == ["t.lock", "t.slots"]
}

test "a reader that can't copy the table keeps its rows, and makes way once it can" {
  var reader = reader_of_a_long_value()
  if each(true, false) { Fs.free_bytes = 10_000 } else { Fs.max_file_size = 10_000 }

  expect not gets_past(edit reader) and scanned().size == 1
  expect io.list_names("db") == ["t.lock", "t.slots"]

  (Fs.free_bytes, Fs.max_file_size) = (100_000, 100_000)
  expect gets_past(edit reader) and scanned().size == 2
  expect reader.get("k") == noise(20_000) and reader.get("added") is none
}

// Keeps the table open for that long, as a check does.
fn read_for(time: Duration) {
  _reader = open("db", "t")
  _ = tasks.sleep(time)
}

test "brief readers that always overlap don't keep a change out" {
  create_small()
  _ = tasks.map_index(4, i => {
    _ = tasks.sleep(30ms * i)
    if i < 3 {
      for _ in 0..50 { read_for(100ms) }
    } else {
      with Patience = Allowance { time: 1s } { put_one("k", "v") }
    }
  })
}

test "a brief scan that a change is waiting for doesn't copy the table" {
  var reader = reader_of_a_long_value()
  _ = tasks.all(
    () => {
      _ = tasks.sleep(20ms)
      writes = Disk.write_at.calls.size
      reader.idle_during(() => _ = tasks.sleep(5ms))
      expect Disk.write_at.calls.size == writes

      // Once it has stalled, it does.
      reader.idle_during(() => _ = tasks.sleep(1s))
    },
    () => with Patience = Allowance { time: 500ms } { put_one("added", "row") },
  )
}

// A reader is ready when it begins, and a change when it has only its commit left. A reader is
// served when it has opened the table, and a change when it's saved.
type Visit { is_change: Bool, ready: MonotonicTime, served: MonotonicTime, ended: MonotonicTime }

fn visit(is_change: Bool, time: Duration, key: [u8]) -> Visit {
  var ready = Clock.monotonic()
  if is_change {
    expect change("db", "t", work: (edit opened) => {
      opened.put(key, "row")
      _ = tasks.sleep(time)
      ready = Clock.monotonic()
    }) is none

    return Visit { is_change, ready, served: Clock.monotonic(), ended: Clock.monotonic() }
  }

  _reader = open("db", "t")
  served = Clock.monotonic()
  _ = tasks.sleep(time)
  Visit { is_change, ready, served, ended: Clock.monotonic() }
}

test "readers and changes only wait for those of the other kind that were ready first" (seed: Int) {
  set_time_limit(120s)
  var rng = random.new(seed)
  create_small()
  plans = List.filled_by(12, _ => (1ms * rng.below(3000), rng.below(3) == 0, 1ms * rng.below(1500)))
  visits = tasks.map_index(plans.size, i => {
    (start, is_change, time) = plans[i]
    _ = tasks.sleep(start)
    visit(is_change, time, [u8(i)])
  })

  for one in visits {
    ahead = visits.filter(other => other.is_change != one.is_change and other.ready <= one.ready)
    free = ahead.map(other => other.ended).max() else one.ready

    // A wait for a lock takes a moment to notice that it's free, and so may another commit.
    expect one.served <= max(free, one.ready) + 250ms
  }
}
