// The storage engine's interface: tables of rows, each a key and a value of any bytes.
import io
import tasks
import ./audit
import ./cell
import ./layout { Layout }
import ./pager { Pager }
import ./patience
import ./reading { Reader }
import ./report
import ./slack
import ./table_paths { Paths, TableName }
import ./tree
import ./writing

// A scan reads each leaf once, so this only has to hold the branches above one.
const reader_cache_size = 1 << 20

const pause_between_looks = 50ms

pub data KeyTooLong { size: Size, limit: Size }

pub fn KeyTooLong.message(self) -> Text {
  "a key has {@size} bytes, and this table's limit is {@limit}"
}

pub type Table { pub readonly pages: Pager, has_changed: Bool = false }

pub fn create(store: Path, name: TableName, sizes: Layout, slack_limit: Int) {
  pager.create(store, name, sizes, slack.initial(sizes, slack_limit))
}

// Opens a table only to read it. Its rows stay as they are for as long as it's open, which holds up
// any change. So before waiting for anything, drop it or use `idle_during`.
pub fn open(store: Path, name: TableName) -> Table { reader_of(reading.open(Paths(store, name))) }

pub fn reader_of(take reader: Reader) -> Table {
  Table { pages: Pager(:reader(reader), reader_cache_size) }
}

// Saves all that `work` does to a table, or none of it if that fails. Returns an error if the
// change is saved, but had to be left in the journal. `wait` is as for `writing.open`.
pub fn change<E>(
  store: Path,
  name: TableName,
  cache_size: Size = pager.default_cache_size,
  wait: Duration = forever,
  work: fn(edit Table) fails E,
) -> io.Error? {
  writing.change(Paths(store, name), wait, work: (writer, take draft) => {
    var opened = Table { pages: Pager(:draft(draft), cache_size) }
    work(edit opened)
    if opened.has_changed { return (take opened.pages).commit(writer) }
    (take opened.pages).discard(writer)
    none
  })
}

pub fn Table.get(edit self, key: [u8]) -> List<u8>? {
  stored = try tree.get(edit @pages, key)
  cell.value_of(edit @pages, stored)
}

pub fn Table.check_key(self, key: [u8]) {
  limit = @pages.layout.max_key_size()
  if key.size > limit { fail KeyTooLong { size: key.size, limit } }
}

// Adds the row, or replaces the one with that key.
pub fn Table.put(edit self, key: [u8], value: [u8]) {
  @check_key(key)
  if tree.get(edit @pages, key) is some(stored) {
    if cell.value_size(stored) == value.size and cell.value_of(edit @pages, stored) == value {
      return
    }

    @forget(key, stored)
  }

  new_cell = cell.store(edit @pages, key, value)
  tree.put(edit @pages, key, new_cell)
  @pages.header.counts.rows += 1
  @pages.header.counts.row_bytes += key.size + value.size
  @has_changed = true
}

// Does nothing if there's no such row.
pub fn Table.remove(edit self, key: [u8]) {
  stored = tree.get(edit @pages, key) else return
  @forget(key, stored)
  tree.remove(edit @pages, key)
  @has_changed = true
}

fn Table.forget(edit self, key: [u8], stored: [u8]) {
  cell.release(edit @pages, stored)
  @pages.header.counts.rows -= 1
  @pages.header.counts.row_bytes -= key.size + cell.value_size(stored)
}

// Visits the rows in the order of their keys, from `from` up to but not including `to`. `visit`
// is lent the table, and mustn't change its rows.
pub fn Table.scan<E>(edit self, from: [u8], to: [u8]?, visit: fn(edit Table, [u8], [u8]) fails E) {
  var start = copy from
  loop {
    (leaf, end) = tree.leaf_at(edit @pages, start)
    for index in leaf.count_below(start)..leaf.count() {
      row = leaf.at(index)
      if to is some(limit) and row.key >= limit { return }
      value = cell.value_of(edit @pages, row.value)
      visit(edit self, row.key, value)
    }

    start = end else return
  }
}

// Runs `wait`, and meanwhile makes way for any change that this reader is holding up.
pub fn Table.idle_during<E>(edit self, wait: fn() fails E) {
  tasks.cancel_when_with(edit self, wait, (edit idle) => idle.keep_making_way())
}

fn Table.keep_making_way(edit self) {
  claim never uses io.lock
  claim never uses io.File.lock except [patience.lock]

  @pages.make_way()
  while tasks.sleep(pause_between_looks) is :woke { @pages.make_way() }
}

pub fn Table.report(self) -> Text {
  @pages.check_file_size()
  report.text(@pages.layout, @pages.header)
}

// Reads the whole table, and fails if it's damaged.
pub fn Table.check(edit self) -> ignorable audit.Findings { audit.check(edit @pages) }
