// Sorts more rows than fit in memory. Rows that have the same key keep their order.
//
// Rows are gathered in a batch, which is sorted and written to a scratch file as a run. All of the
// runs are then merged at once, so a row is on disk only once. In both, a row is the sizes of its
// key and its value, as varints, and then the key and the value.
import file_changes
import io
import leb128

// This is about what it takes to index a row, and to sort it.
const memory_per_row = 40

const write_size = 256 << 10

// A merge shares this among its runs, unless that would make their reads too small.
const merge_memory = 4 << 20
const min_read_size = 1 << 10

const max_head_size = 2 * leb128.max_size

pub type Batch { records: List<u8>, starts: List<Size> }

pub fn Batch.new() -> Batch { Batch { records: [], starts: [] } }

pub fn Batch.add(edit self, key: [u8], value: [u8]) {
  @starts.push(@records.size)
  put_record(edit @records, key, value)
}

pub fn Batch.memory_size(self) -> Int { @records.size + @starts.size * memory_per_row }

pub fn Batch.sort(edit self) { @starts.sort_by(start => row_at(@records, start).0) }

// Visits the rows in the order that they were added or sorted in, and leaves none.
pub fn Batch.drain<E>(edit self, visit: fn([u8], [u8]) fails E) {
  drained = replace(edit self, Batch())
  for start in drained.starts {
    (key, value) = row_at(drained.records, start)
    visit(key, value)
  }
}

fn put_record(edit out: List<u8>, key: [u8], value: [u8]) {
  leb128.put(edit out, u64(key.size))
  leb128.put(edit out, u64(value.size))
  out.extend(key)
  out.extend(value)
}

fn read_sizes(bytes: [u8], edit at: Int) -> (Size, Size)? {
  key_size = try Size.of(try leb128.read(bytes, edit at))
  (key_size, try Size.of(try leb128.read(bytes, edit at)))
}

fn row_at(records: [u8], start: Size) -> ([u8], [u8]) {
  var at: Int = start
  (key_size, value_size) = read_sizes(records, edit at) else panic("a record starts there")
  (records[at..at + key_size], records[at + key_size..at + key_size + value_size])
}

// Sorted batches, end to end in a file that has no name, and goes when this is dropped.
pub type Runs { file: io.File, ends: List<Size> }

pub fn Runs.new(folder: Path) -> Runs {
  Runs { file: file_changes.create_unnamed(folder), ends: [] }
}

// Sorts the batch, and moves its rows to a new run.
pub fn Runs.add(edit self, edit batch: Batch) {
  var unwritten = List<u8>()
  batch.sort()
  batch.drain((key, value) => {
    put_record(edit unwritten, key, value)
    if unwritten.size >= write_size {
      @file.add(unwritten)
      unwritten.clear()
    }
  })

  @file.add(unwritten)
  @ends.push(@file.size())
}

// Visits the rows of all the runs, in the order of their keys.
pub fn Runs.merge<E>(self, visit: fn([u8], [u8]) fails E) {
  var cursors = Heap<Cursor>(), start: Size = 0
  for end in @ends {
    read_size = max(merge_memory / @ends.size, min_read_size)
    var cursor = Cursor { at: start, end, read_size, buffer_start: start }
    if cursor.next_key(@file) { cursors.push(cursor, comes_first) }
    start = end
  }

  while take cursors.pop(comes_first) is some(first) {
    var cursor = first
    value = cursor.read(@file, cursor.value_size)
    visit(cursor.key, value)
    if cursor.next_key(@file) { cursors.push(cursor, comes_first) }
  }
}

// A place in a run, between a key and its value. Values can be long, so only the one that's being
// visited is read.
type Cursor {
  at: Size,
  end: Size,
  read_size: Size,
  key: List<u8> = [],
  value_size: Size = 0,
  buffer: List<u8> = [],
  buffer_start: Size,
}

// Of two runs, the one that's earlier in the file has the rows that were added earlier.
fn comes_first(a: Cursor, b: Cursor) -> Bool { (a.key[..], a.end) < (b.key[..], b.end) }

// Returns false at the end of the run.
fn Cursor.next_key(edit self, file: io.File) -> Bool {
  if @at == @end { return false }
  @fill(file, min(max_head_size, @end - @at))
  var head_size = 0
  (key_size, value_size) = read_sizes(@buffered(), edit head_size) else fail file.error(:changed)
  @at += head_size
  (@key, @value_size) = (@read(file, key_size), value_size)
  true
}

fn Cursor.read(edit self, file: io.File, size: Size) -> List<u8> {
  @fill(file, size)
  bytes = copy @buffered()[..size]
  @at += size
  bytes
}

fn Cursor.buffered(self) -> [u8] { @buffer[@at - @buffer_start..] }

// Buffers at least that many bytes.
fn Cursor.fill(edit self, file: io.File, size: Size) {
  if size > @end - @at { fail file.error(:changed) }
  if size <= @buffered().size { return }
  @buffer =
    file.read_exact(@at, min(max(size, @read_size), @end - @at)) else fail file.error(:changed)
  @buffer_start = @at
}
