// Lemmas for the proof that the bytes and their starts always stand for the rows.
part of entries

spec fn are_starts(starts: [u32], rows: [Row]) -> Bool {
  starts.size == rows.size and every i in 0..rows.size { starts[i] == joined(rows[..i]).size }
}

spec fn is_range_of(rows: [Row], key: [u8], first: Int, end: Int) -> Bool {
  0 <= first <= end <= rows.size
    and end <= first + 1
    and (every i in 0..first { rows[i].key < key })
    and (every i in first..end { rows[i].key == key })
    and (every i in end..rows.size { rows[i].key > key })
}

proof fn cut_bytes(rows: [Row], index: Int) {
  require 0 <= index <= rows.size
  claim joined(rows) == joined(rows[..index]) + joined(rows[index..])
}

proof fn row_follows(rows: [Row], index: Int) {
  require 0 <= index <= rows.size
  claim (index < rows.size) == (joined(rows[..index]).size < joined(rows).size)
  claim if index < rows.size {
    comes_next(joined(rows), joined(rows[..index]).size, encoded(rows[index]))
  }
}

proof fn edit_is_a_splice(rows: [Row], key: [u8], value: [u8]?, first: Int, end: Int) {
  require is_range_of(rows, key, first, end)
  claim edited(rows, key, value) == rows[..first] + put_rows(key, value) + rows[end..]

  prove rows.filter(row => row.key < key) == rows[..first]
  prove rows.filter(row => row.key > key) == rows[end..]
}

proof fn splice_starts(rows: [Row], first: Int, end: Int, added: [Row], was: [u32], now: [u32]) {
  require 0 <= first <= end <= rows.size, added.size <= 1, are_starts(was, rows)
  require now.size == first + added.size + rows.size - end
  require every i in 0..first { now[i] == was[i] }
  require added.size == 0 or now[first] == joined(rows[..first]).size
  require every i in first + added.size..now.size {
    now[i]
      == was[i - first - added.size + end]
        + joined(added).size
        - (joined(rows[..end]).size - joined(rows[..first]).size)
  }

  claim are_starts(now, rows[..first] + added + rows[end..])
}
