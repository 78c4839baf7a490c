// A page of the tree, both uncompressed and as its slot holds it. The slot's payload is:
//
//   1 byte   'P'
//   1 byte   the level, which is 0 for a leaf
//   2 bytes  the size of the body
//   2 bytes  the size of the margin
//   body     the entries as they were when the page was last packed, compressed
//   margin   the edits since then, uncompressed. Each is '+' or '-' and then an entry

part proofs/page

import ./entries { Edit, Entries, Row }
import ./layout { Layout, SlotKind }
import ./squeeze

const head_size = 6

// How much of a slot isn't available to entries that won't compress.
pub const overhead = layout.checksum_size + head_size + 1

const put_mark: u8 = '+'
const remove_mark: u8 = '-'

pub type Page {
  pub readonly layout: Layout,
  pub readonly level: u8,
  pub readonly entries: Entries,  // with the margin's edits made
  body: List<u8>,
  expanded_body_size: Size,
  margin: List<u8>,
  packed: ProofOnly<List<Row>>,      // what the body stands for
  changes: ProofOnly<List<Change>>,  // what the margin stands for
}
  // No page is ever larger than its slot.
  claim head_size + @body.size + @margin.size + layout.checksum_size <= @layout.slot_size
  claim @entries.bytes.size <= @layout.page_size

  // The body and the margin always add up to the entries.
  claim entries.are_valid(@packed)
  claim squeeze.expand(@body, @layout.page_size) == entries.joined(@packed)
  claim (every change in @changes { change.row.fits() }) and @margin == records(@changes)
  claim @entries.rows == replayed(@packed, @changes)

// A page that's read from its slot has the entries that it was written with.
pub proof fn comes_back(page: Page, id: layout.SlotId) {
  claim layout.unseal(id, layout.seal(id, page.payload(), page.layout.slot_size)) is some(payload)
    and unpack(page.layout, payload) is some(back)
    and back.entries.rows == page.entries.rows
    and back.level == page.level
}

// Compresses the entries into a page with an empty margin. Returns none if they don't fit.
pub fn pack(sizes: Layout, level: u8, contents: Entries) -> Page? {
  claim if result is some(page) {
    identical(page.entries, contents) and page.level == level and page.layout == sizes
  }

  // Entries that would fit without being compressed are never refused.
  claim if contents.bytes.size + overhead <= sizes.slot_size { result is not none }

  if contents.bytes.size > sizes.page_size { return none }
  body = squeeze.compress(contents.bytes)
  if head_size + body.size > sizes.max_payload_size() { return none }
  Page {
    layout: sizes,
    level,
    entries: contents,
    body,
    expanded_body_size: contents.bytes.size,
    margin: [],
    packed: contents.rows,
    changes: proof_only([]),
  }
}

// Makes the edit without compressing anything. Returns false if the page or its margin is too full.
pub fn Page.edit_in_margin(edit self, change: Edit) -> Bool {
  claim @body == old @body
  claim result or identical(self, old self)
  claim if result {
    @entries.rows == entries.edited(old @entries.rows, change.key, change.value)
  }

  claim @level == old @level and @layout == old @layout

  // An edit is made whenever the slot and the page have room for it.
  claim result == has_room_for(old self, change)

  var record: List<u8> = [if change.value is none { remove_mark } else { put_mark }]
  entries.put_entry(edit record, change.key, change.value else [])
  if record.size > @spare_room() or @entries.size_after(change) > @layout.page_size { return false }
  @margin.extend(record)
  @entries.apply(change)
  spec made = Change {
    is_put: change.value is not none,
    row: entries.row_of(change.key, change.value else []),
  }

  @changes = proof_only(@changes + [made])
  true
}

spec fn has_room_for(page: Page, change: Edit) -> Bool {
  used = layout.checksum_size + head_size + page.body.size + page.margin.size
  record_size = 1 + entries.encoded(entries.row_of(change.key, change.value else [])).size
  rows = entries.edited(page.entries.rows, change.key, change.value)
  used + record_size <= page.layout.slot_size and entries.joined(rows).size <= page.layout.page_size
}

fn Page.spare_room(self) -> Int {
  @layout.max_payload_size() - head_size - @body.size - @margin.size
}

// Estimates how much of the page or of its slot the entries take up, whichever is more. It supposes
// that they compress as well as they did last time.
pub fn Page.percent_full(self, fill_limit: Int) -> Int {
  require fill_limit > 0

  size = @entries.bytes.size
  compressed = if @expanded_body_size == 0 { size } else { size * @body.size / @expanded_body_size }
  max(100 * size / fill_limit, 100 * compressed / @layout.max_payload_size())
}

pub fn Page.payload(self) -> List<u8> {
  claim result.size + layout.checksum_size <= @layout.slot_size
  claim is_payload_of(result, self)

  var payload: List<u8> = [SlotKind.page.mark, @level]
  payload.put_le16(u16(@body.size))
  payload.put_le16(u16(@margin.size))
  payload.extend(@body)
  payload.extend(@margin)
  payload
}

// Reads what `payload` wrote. Returns none for anything else.
pub fn unpack(sizes: Layout, payload: [u8]) -> Page? {
  claim never panics
  claim terminates
  claim every page: Page {
    if page.layout == sizes and is_payload_of(payload, page) {
      result is some(back) and back.entries.rows == page.entries.rows and back.level == page.level
    }
  }

  if payload.size > sizes.max_payload_size() or payload.first() != SlotKind.page.mark {
    return none
  }

  body_end = head_size + Int(try payload.le16(2))
  body = try payload.slice(head_size, body_end)
  margin = try payload.slice(body_end, body_end + Int(try payload.le16(4)))

  expanded = try squeeze.expand(body, sizes.page_size)

  // The claims of `parse` and `replay` only cover lists that are short enough to exist.
  prove every page: Page {
    if page.layout == sizes and is_payload_of(payload, page) {
      entries.are_valid(page.packed)
        and expanded == entries.joined(page.packed)
        and page.packed.size <= expanded.size
        and page.changes.size <= margin.size
    }
  } by {
    entries.rows_take_bytes(page.packed)
    changes_take_bytes(page.changes)
  }

  var contents = try entries.parse(expanded)
  (packed, expanded_body_size) = (contents.rows, contents.bytes.size)
  changes = try replay(margin, edit contents)
  if contents.bytes.size > sizes.page_size { return none }
  Page {
    layout: sizes,
    level: payload[1],
    entries: contents,
    body,
    expanded_body_size,
    margin,
    packed,
    changes,
  }
}

// Makes a margin's edits, and returns them. Returns none if the margin is malformed.
fn replay(margin: [u8], edit contents: Entries) -> ProofOnly<List<Change>>? {
  require margin.size <= 1 << 16, contents.bytes.size <= 1 << 16
  claim never panics
  claim if result is some(changes) {
    (every change in changes { change.row.fits() })
      and margin == records(changes)
      and contents.rows == replayed(old contents.rows, changes)
  }

  claim every written: List<Change> {
    if is_margin_of(margin, written) { result is some(changes) and changes == written }
  }

  var at = 0
  spec var changes = List<Change>()
  while at < margin.size {
    // What has been read is the records of the changes so far, and those have been made.
    invariant 0 <= at <= margin.size and margin[..at] == records(changes)
    invariant contents.rows == replayed(old contents.rows, changes)
    invariant contents.bytes.size <= old contents.bytes.size + at

    // They're the first of whichever changes were written, so the next of those is here.
    invariant every written: List<Change> {
      if is_margin_of(margin, written) { changes.is_prefix_of(written) }
    }

    prove every written: List<Change> {
      if is_margin_of(margin, written) {
        changes.size < written.size
          and margin[at] == mark_of(written[changes.size])
          and entries.comes_next(margin, at + 1, entries.encoded(written[changes.size].row))
      }
    } by {
      change_follows(written, changes.size)
    }

    mark = margin[at]
    if mark != put_mark and mark != remove_mark { return none }
    at += 1
    entry = try entries.read_entry(margin, edit at)
    contents.apply(Edit {
      key: entry.key,
      value: if mark == put_mark { entry.value } else { none },
    })

    spec made = Change { is_put: mark == put_mark, row: entries.row_of(entry.key, entry.value) }
    spec changes = changes + [made]
  }

  proof_only(changes)
}
