import ./samples { noise, repetitive }

const small = Layout { page_size: 2048, slot_size: 512 }

fn holding(value: [u8]) -> Entries {
  var contents = Entries.new()
  contents.apply(Edit { key: "k", value })
  contents
}

fn packed(value: [u8]) -> Page { pack(small, 0, holding(value)) else panic("it should fit") }

test "a page may be four times its slot if it compresses, but no larger than a page" {
  expect pack(small, 0, holding(repetitive(2044))) is not none
  expect pack(small, 0, holding(repetitive(2045))) is none
}

test "noise fills a slot to its last byte, and no further" {
  expect packed(noise(497)).payload().size == 508
  expect pack(small, 0, holding(noise(498))) is none
}

test "an edit goes in the margin uncompressed, until that's full" {
  var page = packed(noise(480))
  expect not page.edit_in_margin(Edit { key: "a", value: "zzzzzzzzzzzzzz".bytes })
  expect page.edit_in_margin(Edit { key: "a", value: "zzzzzzzzzzzzz".bytes })
  expect page.payload().size == 508 and page.payload().ends_with("azzzzzzzzzzzzz")
  expect not page.edit_in_margin(Edit { key: "a", value: none })
}

test "the margin can't take a page over its own size" {
  var page = packed(repetitive(2040))
  expect not page.edit_in_margin(Edit { key: "a", value: "xy".bytes })
  expect page.edit_in_margin(Edit { key: "a", value: "x".bytes })
}

test "a page reads back with its margin's edits" (edits: List<(Bool, List<u8>?)>) {
  var page = packed(repetitive(900))
  for (is_packed_key, value) in edits {
    key = if is_packed_key { "k" } else { "a" }
    _ = page.edit_in_margin(Edit {
      key,
      value: if value is some(bytes) { bytes[..] } else { none },
    })

    back = unpack(small, page.payload()) else panic("it should read back")
    expect back.layout == small and back.payload() == page.payload()
    expect back.expanded_body_size == page.expanded_body_size
    expect back.entries.bytes == page.entries.bytes and back.entries.count() == page.entries.count()
    for i in 0..page.entries.count() { expect back.entries.at(i) == page.entries.at(i) }
  }
}

test "a damaged payload never panics" (position: u8, byte: u8) {
  var page = packed(repetitive(300))
  expect page.edit_in_margin(Edit { key: "a", value: "x".bytes })
  var payload = page.payload()
  payload[Int(position) % payload.size] = byte
  if unpack(small, payload) is some(read_back) { expect read_back.entries.bytes.size <= 2048 }
}
