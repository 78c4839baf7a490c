// A page of the tree, both uncompressed and as its slot holds it. The slot's payload is:
//
//   1 byte   'P'
//   1 byte   the level, which is 0 for a leaf
//   2 bytes  the size of the body
//   2 bytes  the size of the margin
//   body     the entries as they were when the page was last packed, compressed
//   margin   the edits since then, uncompressed. Each is '+' or '-' and then an entry
import ./entries { Edit, Entries }
import ./layout { Layout, SlotKind }
import ./squeeze

const head_size = 6

// How much of a slot isn't available to entries that won't compress.
pub const overhead = layout.checksum_size + head_size + 1

const put_mark: u8 = '+'
const remove_mark: u8 = '-'

pub type Page {
  pub readonly layout: Layout,
  pub readonly level: u8,
  pub readonly entries: Entries,  // with the margin's edits made
  body: List<u8>,
  expanded_body_size: Size,
  margin: List<u8>,
}
  // No page is ever larger than its slot.
  claim head_size + @body.size + @margin.size + layout.checksum_size <= @layout.slot_size

// Compresses the entries into a page with an empty margin. Returns none if they don't fit.
pub fn pack(sizes: Layout, level: u8, contents: Entries) -> Page? {
  claim if result is some(page) {
    page.entries == contents and page.level == level and page.layout == sizes
  }

  // Entries that would fit without being compressed are never refused.
  claim if contents.bytes.size + overhead <= sizes.slot_size { result is not none }

  if contents.bytes.size > sizes.page_size { return none }
  body = squeeze.compress(contents.bytes)
  if head_size + body.size > sizes.max_payload_size() { return none }
  Page {
    layout: sizes,
    level,
    entries: contents,
    body,
    expanded_body_size: contents.bytes.size,
    margin: [],
  }
}

// Makes the edit without compressing anything. Returns false if the page or its margin is too full.
pub fn Page.edit_in_margin(edit self, change: Edit) -> Bool {
  claim @body == old @body
  claim result or identical(self, old self)

  var record: List<u8> = [if change.value is none { remove_mark } else { put_mark }]
  entries.put_entry(edit record, change.key, change.value else [])
  if record.size > @spare_room() or @entries.size_after(change) > @layout.page_size { return false }
  @margin.extend(record)
  @entries.apply(change)
  true
}

fn Page.spare_room(self) -> Int {
  @layout.max_payload_size() - head_size - @body.size - @margin.size
}

// Estimates how much of the page or of its slot the entries take up, whichever is more. It supposes
// that they compress as well as they did last time.
pub fn Page.percent_full(self, fill_limit: Int) -> Int {
  require fill_limit > 0

  size = @entries.bytes.size
  compressed = if @expanded_body_size == 0 { size } else { size * @body.size / @expanded_body_size }
  max(100 * size / fill_limit, 100 * compressed / @layout.max_payload_size())
}

pub fn Page.payload(self) -> List<u8> {
  claim result.size + layout.checksum_size <= @layout.slot_size

  var payload: List<u8> = [SlotKind.page.mark, @level]
  payload.put_le16(u16(@body.size))
  payload.put_le16(u16(@margin.size))
  payload.extend(@body)
  payload.extend(@margin)
  payload
}

// Reads what `payload` wrote. Returns none for anything else.
pub fn unpack(sizes: Layout, payload: [u8]) -> Page? {
  if payload.size > sizes.max_payload_size() or payload.first() != SlotKind.page.mark {
    return none
  }

  body_end = head_size + Int(try payload.le16(2))
  body = try payload.slice(head_size, body_end)
  margin = try payload.slice(body_end, body_end + Int(try payload.le16(4)))

  var contents = try entries.parse(try squeeze.expand(body, sizes.page_size)), at = 0
  expanded_body_size = contents.bytes.size
  while at < margin.size {
    mark = margin[at]
    if mark != put_mark and mark != remove_mark { return none }
    at += 1
    entry = try entries.read_entry(margin, edit at)
    contents.apply(Edit {
      key: entry.key,
      value: if mark == put_mark { entry.value } else { none },
    })
  }

  if contents.bytes.size > sizes.page_size { return none }
  Page { layout: sizes, level: payload[1], entries: contents, body, expanded_body_size, margin }
}
