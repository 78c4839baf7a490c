// Lemmas for the proof that the bytes and their starts always stand for the rows.
part of entries

spec fn are_starts(starts: [u32], rows: [Row]) -> Bool {
  starts.size == rows.size and every i in 0..rows.size { starts[i] == joined(rows[..i]).size }
}

spec fn is_range_of(rows: [Row], key: [u8], first: Int, end: Int) -> Bool {
  0 <= first <= end <= rows.size
    and end <= first + 1
    and (every i in 0..first { rows[i].key < key })
    and (every i in first..end { rows[i].key == key })
    and (every i in end..rows.size { rows[i].key > key })
}

proof fn cut_bytes(rows: [Row], index: Int) {
  require 0 <= index <= rows.size
  claim joined(rows) == joined(rows[..index]) + joined(rows[index..])
}

proof fn cut_starts(rows: [Row], index: Int) {
  require 0 <= index <= rows.size
  claim every i in 0..rows.size - index {
    joined(rows[..index + i]).size == joined(rows[..index]).size + joined(rows[index..][..i]).size
  } by {
    cut_bytes(rows[..index + i], index)
  }
}

proof fn row_follows(rows: [Row], index: Int) {
  require 0 <= index <= rows.size
  claim (index < rows.size) == (joined(rows[..index]).size < joined(rows).size)
  claim if index < rows.size {
    comes_next(joined(rows), joined(rows[..index]).size, encoded(rows[index]))
  }

  cut_bytes(rows, index)
  if index < rows.size { cut_bytes(rows[index..], 1) }
}

proof fn one_more(starts: [u32], rows: [Row], row: Row) {
  require starts.size == rows.size + 1, are_starts(starts[..rows.size], rows)
  require starts[rows.size] == joined(rows).size
  require are_valid(rows), row.fits(), rows.size == 0 or rows[rows.size - 1].key < row.key
  claim are_starts(starts, rows + [row]) and are_valid(rows + [row])
  claim joined(rows + [row]) == joined(rows) + encoded(row)
}

proof fn edit_is_a_splice(rows: [Row], key: [u8], value: [u8]?, first: Int, end: Int) {
  require is_range_of(rows, key, first, end)
  claim edited(rows, key, value) == rows[..first] + put_rows(key, value) + rows[end..]

  prove rows.filter(row => row.key < key) == rows[..first]
  prove rows.filter(row => row.key > key) == rows[end..]
}

proof fn splice_bytes(rows: [Row], first: Int, end: Int, added: [Row]) {
  require 0 <= first <= end <= rows.size
  claim joined(rows[..first]).size <= joined(rows[..end]).size <= joined(rows).size
  claim joined(rows[..first] + added + rows[end..])
    == joined(rows)[..joined(rows[..first]).size]
      + joined(added)
      + joined(rows)[joined(rows[..end]).size..]

  cut_bytes(rows, first)
  cut_bytes(rows, end)
  cut_bytes(rows[..end], first)
}

proof fn splice_is_valid(rows: [Row], first: Int, end: Int, key: [u8], added: [Row]) {
  require are_valid(rows), is_range_of(rows, key, first, end)
  require added.size <= 1, every row in added { row.key == key and row.fits() }
  claim are_valid(rows[..first] + added + rows[end..])
}

proof fn splice_starts(rows: [Row], first: Int, end: Int, added: [Row], was: [u32], now: [u32]) {
  require 0 <= first <= end <= rows.size, added.size <= 1, are_starts(was, rows)
  require now.size == first + added.size + rows.size - end
  require every i in 0..first { now[i] == was[i] }
  require added.size == 0 or now[first] == joined(rows[..first]).size
  require every i in first + added.size..now.size {
    now[i]
      == was[i - first - added.size + end]
        + joined(added).size
        - (joined(rows[..end]).size - joined(rows[..first]).size)
  }

  claim are_starts(now, rows[..first] + added + rows[end..])

  spliced = rows[..first] + added + rows[end..]
  prove every i in 0..first + added.size { now[i] == joined(spliced[..i]).size } by {
    prove spliced[..i] == rows[..i]
  }

  prove every i in first + added.size..now.size { now[i] == joined(spliced[..i]).size } by {
    from = i - first - added.size + end
    prove spliced[..i] == rows[..first] + added + rows[end..from]
    cut_bytes(rows[..from], end)
  }
}
