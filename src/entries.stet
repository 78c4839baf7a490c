// The contents of an uncompressed page: keys and their values, in the order of the keys.
//
// They're kept end to end in one buffer, which is exactly what gets compressed. An entry is the
// size of its key and the size of its value, as varints, and then the key and the value.
import leb128

pub data Entry { key: [u8], value: [u8] }

// A change to one key. It removes the key if there's no value.
pub data Edit { key: [u8], value: [u8]? }

pub type Entries { pub readonly bytes: List<u8>, starts: List<u32> }

pub fn Entries.new() -> Entries { Entries { bytes: [], starts: [] } }

// Returns none unless the bytes are whole entries with rising keys.
pub fn parse(take bytes: List<u8>) -> Entries? {
  var starts = List<u32>(), at = 0, previous_key = bytes[..0]
  while at < bytes.size {
    starts.push(u32(at))
    entry = try read_entry(bytes, edit at)
    if starts.size > 1 and entry.key <= previous_key { return none }
    previous_key = entry.key
  }

  Entries { bytes, starts }
}

// Reads the entry at `at`, and moves past it. Returns none if it's cut short.
pub inline fn read_entry(bytes: [u8], edit at: Int) -> Entry? {
  key_size = try Size.of(try leb128.read(bytes, edit at))
  value_size = try Size.of(try leb128.read(bytes, edit at))
  both = try bytes.slice(at, at + key_size + value_size)
  at += both.size
  Entry { key: both[..key_size], value: both[key_size..] }
}

pub fn put_entry(edit out: List<u8>, key: [u8], value: [u8]) {
  leb128.put(edit out, u64(key.size))
  leb128.put(edit out, u64(value.size))
  out.extend(key)
  out.extend(value)
}

// Returns how many bytes `put_entry` writes.
pub fn entry_size(key: [u8], value: [u8]) -> Int {
  varint_size(key.size) + varint_size(value.size) + key.size + value.size
}

fn varint_size(n: Size) -> Int { max(u64(n).bit_width(), 1).ceil_div(7) }

pub fn Entries.count(self) -> Size { @starts.size }

pub fn Entries.at(self, index: Int) -> Entry {
  var start = Int(@starts[index])
  read_entry(@bytes, edit start) else panic("entries were checked when they were parsed")
}

// Returns how many entries have a key below this one.
pub fn Entries.count_below(self, key: [u8]) -> Int {
  var low = 0, high: Int = @count()
  while low < high {
    middle = (low + high) / 2
    if @at(middle).key < key { low = middle + 1 } else { high = middle }
  }

  low
}

pub fn Entries.get(self, key: [u8]) -> [u8]? {
  (first, end) = @range_of(key)
  if first < end { @at(first).value } else { none }
}

// Returns what the size of `bytes` would be after the edit.
pub fn Entries.size_after(self, change: Edit) -> Int {
  (first, end) = @range_of(change.key)
  added = if change.value is some(value) { entry_size(change.key, value) } else { 0 }
  @bytes.size - (@offset(end) - @offset(first)) + added
}

pub fn Entries.apply(edit self, change: Edit) {
  (first, end) = @range_of(change.key)
  (from, to) = (@offset(first), @offset(end))
  var written = List<u8>()
  if change.value is some(value) { put_entry(edit written, change.key, value) }

  growth = written.size - (to - from)
  for edit start in @starts[end..] { start = u32(Int(start) + growth) }
  @starts.replace_range(first, end, if change.value is none { [] } else { [u32(from)] })
  @bytes.replace_range(from, to, written)
}

// Returns the entries before `index`, and the rest.
pub fn Entries.split_at(self, index: Int) -> (Entries, Entries) {
  cut = @offset(index)
  left = Entries { bytes: copy @bytes[..cut], starts: copy @starts[..index] }
  (
    left,
    Entries { bytes: copy @bytes[cut..], starts: @starts[index..].map(start => start - u32(cut)) },
  )
}

// Returns where to split for about half of the bytes on each side, and some on both.
pub fn Entries.middle(self) -> Int {
  require @count() >= 2
  claim 1 <= result < @count()

  @starts.partition_point(start => start < @bytes.size / 2).clamp(1, @count() - 1)
}

// Returns the indexes that the key takes up. The range is empty, at its place, if it's missing.
fn Entries.range_of(self, key: [u8]) -> (Int, Int) {
  index = @count_below(key)
  (index, if index < @count() and @at(index).key == key { index + 1 } else { index })
}

fn Entries.offset(self, index: Int) -> Int {
  if index == @count() { @bytes.size } else { @starts[index] }
}
