// The contents of an uncompressed page: keys and their values, in the order of the keys.
//
// They're kept end to end in one buffer, which is exactly what gets compressed. An entry is the
// size of its key and the size of its value, as varints, and then the key and the value.
part proofs/entries

import leb128

// This is what three bytes of a varint can hold, and far more than a page can.
pub const max_part_size = (1 << 21) - 1

// An entry's start has to fit in 32 bits, even after an edit.
const max_size = 1 << 31

pub data Entry { key: [u8], value: [u8] }

// A change to one key. It removes the key if there's no value.
pub data Edit { key: [u8], value: [u8]? }

pub type Entries {
  pub readonly bytes: List<u8>,
  starts: List<u32>,
  pub readonly rows: ProofOnly<List<Row>>,  // what the bytes stand for
}
  claim are_valid(@rows) and @bytes == joined(@rows)
  claim are_starts(@starts, @rows)

// An entry, as the claims see it.
pub spec data Row { key: List<u8>, value: List<u8> }

pub spec fn row_of(key: [u8], value: [u8]) -> Row { Row { key, value } }

pub spec fn Row.fits(self) -> Bool { @key.size <= max_part_size and @value.size <= max_part_size }

pub spec fn encoded(row: Row) -> List<u8> {
  leb128.encoding(row.key.size) + leb128.encoding(row.value.size) + row.key + row.value
}

pub spec fn joined(rows: [Row]) -> List<u8> { rows.flat_map(encoded) }

pub proof fn rows_take_bytes(rows: [Row]) {
  claim rows.size <= joined(rows).size

  if rows.size > 0 { rows_take_bytes(rows[1..]) }
}

pub spec fn are_valid(rows: [Row]) -> Bool {
  (every row in rows { row.fits() }) and every j in 0..rows.size {
    every i in 0..j { rows[i].key < rows[j].key }
  }
}

pub fn Entries.new() -> Entries {
  claim result.rows.size == 0

  Entries { bytes: [], starts: [], rows: proof_only([]) }
}

// Returns none unless the bytes are whole entries with rising keys.
pub fn parse(take bytes: List<u8>) -> Entries? {
  require bytes.size <= max_size
  claim never panics
  claim if result is some(parsed) { parsed.bytes == old bytes }
  claim every written: List<Row> {
    if are_valid(written) and joined(written) == old bytes {
      result is some(parsed) and parsed.rows == written
    }
  }

  var starts = List<u32>(), at = 0, previous_key = bytes[..0]
  spec var rows = List<Row>()
  while at < bytes.size {
    // What has been read is the encoding of the rows so far.
    invariant 0 <= at <= bytes.size and bytes[..at] == joined(rows)
    invariant are_valid(rows) and are_starts(starts, rows)
    invariant rows.size == 0 or previous_key == rows[rows.size - 1].key

    // They're the first of whichever rows were written, so the next of those is here.
    invariant every written: List<Row> {
      if are_valid(written) and joined(written) == bytes { rows.is_prefix_of(written) }
    }

    prove every written: List<Row> {
      if are_valid(written) and joined(written) == bytes {
        rows.size < written.size and comes_next(bytes, at, encoded(written[rows.size]))
      }
    }

    starts.push(u32(at))
    entry = try read_entry(bytes, edit at)
    if starts.size > 1 and entry.key <= previous_key { return none }
    previous_key = entry.key
    spec rows = rows + [row_of(entry.key, entry.value)]
  }

  Entries { bytes, starts, rows: proof_only(rows) }
}

// Reads the entry at `at`, and moves past it. Returns none if it's cut short.
pub inline fn read_entry(bytes: [u8], edit at: Int) -> Entry? {
  claim if result is some(entry) {
    row_of(entry.key, entry.value).fits()
      and comes_next(bytes, old at, encoded(row_of(entry.key, entry.value)))
      and at == old at + encoded(row_of(entry.key, entry.value)).size
  }

  claim every row: Row {
    if row.fits() and comes_next(bytes, old at, encoded(row)) {
      result is some(entry) and entry.key == row.key and entry.value == row.value
    }
  }

  key_size = try read_size(bytes, edit at)
  value_size = try read_size(bytes, edit at)
  both = try bytes.slice(at, at + key_size + value_size)
  at += both.size
  Entry { key: both[..key_size], value: both[key_size..] }
}

pub spec fn comes_next(bytes: [u8], at: Int, piece: [u8]) -> Bool {
  0 <= at and at + piece.size <= bytes.size and bytes[at..at + piece.size] == piece
}

// Unlike `leb128.read`, this refuses a padded number, so that entries have only one encoding.
inline fn read_size(bytes: [u8], edit at: Int) -> Size? {
  claim if result is some(size) {
    size <= max_part_size
      and comes_next(bytes, old at, leb128.encoding(size))
      and at == old at + leb128.encoding(size).size
  }

  claim every size in 0..=max_part_size {
    if comes_next(bytes, old at, leb128.encoding(size)) { result == size }
  }

  low = Int(try bytes.get(at))
  at += 1
  if low < 128 { return low }

  middle = Int(try bytes.get(at))
  at += 1
  if middle == 0 { return none }
  if middle < 128 { return low - 128 + middle * 128 }

  high = Int(try bytes.get(at))
  at += 1
  if high == 0 or high >= 128 { return none }
  low - 128 + (middle - 128) * 128 + high * 16_384
}

pub fn put_entry(edit out: List<u8>, key: [u8], value: [u8]) {
  require key.size <= max_part_size, value.size <= max_part_size
  claim out == old out + encoded(row_of(key, value))

  leb128.put(edit out, u64(key.size))
  leb128.put(edit out, u64(value.size))
  out.extend(key)
  out.extend(value)
}

// Returns how many bytes `put_entry` writes.
pub fn entry_size(key: [u8], value: [u8]) -> Int {
  claim if row_of(key, value).fits() { result == encoded(row_of(key, value)).size }

  varint_size(key.size) + varint_size(value.size) + key.size + value.size
}

fn varint_size(n: Size) -> Int {
  claim if n <= max_part_size { result == leb128.encoding(n).size }

  max(u64(n).bit_width(), 1).ceil_div(7)
}

pub fn Entries.count(self) -> Size { @starts.size }

pub fn Entries.at(self, index: Int) -> Entry {
  claim 0 <= index < @rows.size and row_of(result.key, result.value) == @rows[index]

  var start = Int(@starts[index])
  proof row_follows(@rows, index)
  read_entry(@bytes, edit start) else panic("entries were checked when they were parsed")
}

// Returns how many entries have a key below this one.
pub fn Entries.count_below(self, key: [u8]) -> Int {
  claim 0 <= result <= @rows.size
  claim every i, row in @rows { (row.key < key) == (i < result) }

  var low = 0, high: Int = @count()
  while low < high {
    middle = (low + high) / 2
    if @at(middle).key < key { low = middle + 1 } else { high = middle }
  }

  low
}

pub fn Entries.get(self, key: [u8]) -> [u8]? {
  claim if result is some(value) { @rows.has(row_of(key, value)) }
  claim every row in @rows {
    if row.key == key { result == row.value }
  }

  (first, end) = @range_of(key)
  if first < end { @at(first).value } else { none }
}

// Returns what the size of `bytes` would be after the edit.
pub fn Entries.size_after(self, change: Edit) -> Int {
  claim if row_of(change.key, change.value else []).fits() {
    result == joined(edited(@rows, change.key, change.value)).size
  }

  (first, end) = @range_of(change.key)
  added = if change.value is some(value) { entry_size(change.key, value) } else { 0 }
  proof edit_is_a_splice(@rows, change.key, change.value, first, end)
  @bytes.size - (@offset(end) - @offset(first)) + added
}

// The rows after an edit. Every other key's row is kept as it was.
pub spec fn edited(rows: [Row], key: [u8], value: [u8]?) -> List<Row> {
  rows.filter(row => row.key < key) + put_rows(key, value) + rows.filter(row => row.key > key)
}

pub spec fn put_rows(key: [u8], value: [u8]?) -> List<Row> {
  if value is some(bytes) { [row_of(key, bytes)] } else { [] }
}

pub fn Entries.apply(edit self, change: Edit) {
  require @bytes.size <= max_size
  require change.key.size <= max_part_size, (change.value else []).size <= max_part_size
  claim never panics
  claim @bytes.size <= old @bytes.size + joined(put_rows(change.key, change.value)).size
  claim @rows == edited(old @rows, change.key, change.value)

  (first, end) = @range_of(change.key)
  prove 0 <= first <= end <= @starts.size
  (from, to) = (@offset(first), @offset(end))
  var written = List<u8>()
  if change.value is some(value) { put_entry(edit written, change.key, value) }

  spec added = put_rows(change.key, change.value)
  proof edit_is_a_splice(@rows, change.key, change.value, first, end)

  // No start can overflow as it's moved.
  prove every i in end..@starts.size { to <= @starts[i] <= @bytes.size }
  prove 0 <= from <= to and written.size <= 1 << 23

  growth = written.size - (to - from)
  for edit start in @starts[end..] { start = u32(Int(start) + growth) }
  @starts.replace_range(first, end, if change.value is none { [] } else { [u32(from)] })
  @bytes.replace_range(from, to, written)
  proof splice_starts(@rows, first, end, added, old @starts, @starts)
  @rows = proof_only(@rows[..first] + added + @rows[end..])
}

// Returns the entries before `index`, and the rest.
pub fn Entries.split_at(self, index: Int) -> (Entries, Entries) {
  claim result.0.rows == @rows[..index] and result.1.rows == @rows[index..]

  cut = @offset(index)
  proof cut_bytes(@rows, index)
  left = Entries {
    bytes: copy @bytes[..cut],
    starts: copy @starts[..index],
    rows: proof_only(@rows[..index]),
  }

  right = Entries {
    bytes: copy @bytes[cut..],
    starts: @starts[index..].map(start => start - u32(cut)),
    rows: proof_only(@rows[index..]),
  }

  (left, right)
}

// Returns the entries of both, or none unless the left's keys are all below the right's.
pub fn join(left: Entries, right: Entries) -> Entries? {
  claim if are_valid(left.rows + right.rows) {
    result is some(both) and both.rows == left.rows + right.rows
  }

  spec rows = left.rows + right.rows
  proof rows_take_bytes(rows)
  parse(left.bytes + right.bytes)
}

// Returns where to split for about half of the bytes on each side, and some on both.
pub fn Entries.middle(self) -> Int {
  require @count() >= 2
  claim 1 <= result < @count()

  @starts.partition_point(start => start < @bytes.size / 2).clamp(1, @count() - 1)
}

// Returns the indexes that the key takes up. The range is empty, at its place, if it's missing.
fn Entries.range_of(self, key: [u8]) -> (Int, Int) {
  claim is_range_of(@rows, key, result.0, result.1)

  index = @count_below(key)
  (index, if index < @count() and @at(index).key == key { index + 1 } else { index })
}

fn Entries.offset(self, index: Int) -> Int {
  claim 0 <= index <= @rows.size and result == joined(@rows[..index]).size

  if index == @count() { @bytes.size } else { @starts[index] }
}
