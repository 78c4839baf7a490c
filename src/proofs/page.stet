// What a slot's bytes stand for, and lemmas for the proof that a page reads back.
part of page

// An edit in a margin. The row of a removal has just a key that matters.
spec data Change { is_put: Bool, row: Row }

spec fn mark_of(change: Change) -> u8 {
  if change.is_put { '+' } else { '-' }
}

spec fn record_of(change: Change) -> List<u8> { [mark_of(change)] + entries.encoded(change.row) }

spec fn records(changes: [Change]) -> List<u8> { changes.flat_map(record_of) }

spec fn is_margin_of(margin: [u8], changes: [Change]) -> Bool {
  (every change in changes { change.row.fits() }) and margin == records(changes)
}

spec fn replayed(rows: [Row], changes: [Change]) -> List<Row> {
  last = changes.last() else return rows
  before = replayed(rows, changes[..changes.size - 1])
  entries.edited(before, last.row.key, if last.is_put { last.row.value } else { none })
}

// Whether the bytes fit in the page's slot and begin with the page.
spec fn is_payload_of(bytes: [u8], page: Page) -> Bool {
  body_end = 6 + page.body.size
  body_end + page.margin.size <= bytes.size <= page.layout.slot_size - 4
    and bytes[0] == 'P'
    and bytes[1] == page.level
    and bytes[2] + 256 * Int(bytes[3]) == page.body.size
    and bytes[4] + 256 * Int(bytes[5]) == page.margin.size
    and bytes[6..body_end] == page.body
    and bytes[body_end..body_end + page.margin.size] == page.margin
}

proof fn change_follows(changes: [Change], index: Int) {
  require 0 <= index <= changes.size

  spec at = records(changes[..index]).size
  claim (index < changes.size) == (at < records(changes).size)
  claim if index < changes.size {
    records(changes)[at] == mark_of(changes[index])
      and entries.comes_next(records(changes), at + 1, entries.encoded(changes[index].row))
  }
}

proof fn changes_take_bytes(changes: [Change]) {
  claim changes.size <= records(changes).size

  if changes.size > 0 { changes_take_bytes(changes[1..]) }
}
