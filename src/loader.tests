import random
import system { FakeDisk }
import ./layout { Layout }
import ./samples { Rows }
import ./stores { checked_rows }
import ./table_paths { TableName }

with Fs, Disk, FileInfo, FileControl = FakeDisk.new(), Stdin = system.FakeStdin { input: [] }

// This is far smaller than the tables, as the real cache is for a large load.
const cache_size = 64 << 10

// The keys rise, and most come several times. Each row's line is 200 bytes, and has its own value.
fn rising_rows(count: Size) -> Rows {
  List.filled_by(
    count,
    i => ((i * 2 / 5).zero_pad(6).into_bytes(), "{i}".pad_end(192, '.').into_bytes()),
  )
}

type Order = rising | falling | shuffled | odds_after_evens | shuffled_tail | last_line_first

fn Order.arrange(self, take rows: Rows) -> Rows {
  var rng = random.new(1)
  match self {
    :rising => {}
    :falling => rows.reverse()
    :shuffled => rng.shuffle(edit rows)
    :odds_after_evens => rows.sort_by(row => row.0[5] % 2)
    :shuffled_tail => rng.shuffle(edit rows[rows.size / 2..])
    :last_line_first => rows.insert(0, rows.pop() else panic("there are rows"))
  }

  rows
}

fn lines_of(rows: Rows) -> Text {
  rows.map(((key, value)) => "{key.utf8_lossy()}\t{value.utf8_lossy()}\n").join("")
}

fn change<E>(name: TableName, work: fn(edit Table) fails E) {
  tables.create("db", name, Layout { page_size: 4096, slot_size: 1024 }, 2048)
  outcome = tables.change("db", name, cache_size, work: work)
  expect outcome is none
}

// Returns how many changes it made to files.
fn load_text(name: TableName, text: Str, batch_size: Size = 300_000) -> Int {
  io.save("input", text)
  before = Fs.changes_tried
  var inputs: List<io.Reader> = [io.open("input").into_reader()]
  change(name, (edit opened) => load(edit opened, "db", :escaped, edit inputs, batch_size))
  Fs.changes_tried - before
}

fn put_one_by_one(name: TableName, rows: Rows) {
  change(name, (edit opened) => for (key, value) in rows { opened.put(key, value) })
}

test "in any order, a large load gives the rows that puts would, for about a sorted one's work" {
  set_time_limit(120s)
  rows = each(Order.all).arrange(rising_rows(12_000))
  writes = load_text("loaded", lines_of(rows), each(300_000, default_batch_size))
  put_one_by_one("put", rows)
  expect checked_rows("loaded") == checked_rows("put")
  expect writes <= 3 * load_text("sorted", lines_of(rows.sorted_by(row => row.0[..])))
}

test "a load that's in order, or isn't over 1 MiB, gives the very file that puts would" {
  set_time_limit(120s)
  (order, count) = each((Order.rising, 12_000), (Order.shuffled, 5242), (Order.falling, 5242))

  // With this row, which has no newline, 5242 others make exactly 1 MiB.
  rows = order.arrange(rising_rows(count)) + [(copy "z".bytes, "z".repeat(174).into_bytes())]
  _ = load_text("loaded", lines_of(rows).trim_suffix("\n"))
  put_one_by_one("put", rows)
  expect io.read("db/loaded.slots") == io.read("db/put.slots")
}

test "a load only needs room to sort in if it's out of order, and more than a batch" {
  set_time_limit(120s)
  (order, batch_size) = (each(Order.rising, Order.shuffled), each(300_000, default_batch_size))
  text = lines_of(order.arrange(rising_rows(12_000)))
  Fs.free_bytes = text.size + text.size / 2
  if order is :shuffled and batch_size < text.size {
    expect load_text("t", text, batch_size) fails io.Error { reason: :full, .. }
    expect checked_rows("t") == [] and io.list_names("db") == ["t.lock", "t.slots"]
  } else {
    _ = load_text("t", text, batch_size)
  }
}

test "input that's set aside keeps its lines whole, wherever its parts end" {
  text =
    lines_of(rising_rows(each(0, 1, 21, 100))) + each("", "k\tno newline", "k\t{"v".repeat(9000)}")
  io.save("input", text)
  var input = io.open("input").into_reader()
  var parts = List<List<u8>>()
  for part in take set_aside(".", edit input, min_part_size: 1) { parts.push(part.read_all()) }
  expect parts.flatten().trim_end() == text.bytes.trim_end()
  for i in 1..parts.size { expect parts[i - 1].ends_with("\n") }
}

test "a load that was set aside is sorted in little more room than its input took" {
  set_time_limit(120s)

  // These have few keys, so the table itself takes no room to speak of.
  rows =
    Order.shuffled.arrange(rising_rows(20_000)).map(((key, value)) => (copy key[5..], copy value))
  text = lines_of(rows)
  io.save("input", text)
  io.make_folders("db")
  Fs.free_bytes = text.size + text.size / 3

  var input = io.open("input").into_reader()
  var parts = set_aside("db", edit input, min_part_size: 100_000)
  change("loaded", (edit opened) => load(edit opened, "db", :escaped, edit parts, 300_000))
  put_one_by_one("put", rows)
  expect checked_rows("loaded") == checked_rows("put")
}

test "in any order, a refusal names the first bad line, and leaves nothing" {
  set_time_limit(120s)
  order = each(Order.rising, Order.shuffled)
  (first, problem) = each(
    ("z".repeat(257) + "\tv\n", "a key has 257 bytes, and this table's limit is 256"),
    (copy "no tab\n", "expected a tab after the key"),
  )

  text = lines_of(order.arrange(rising_rows(6000))) + first + "a".repeat(300) + "\tv\n\\q\tv\n"
  expect load_text("t", text) fails BadLine { number: 6001, problem }
  expect checked_rows("t") == [] and io.list_names("db") == ["t.lock", "t.slots"]
}
