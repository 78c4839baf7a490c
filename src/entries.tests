type Key = u8 where it < 6
data Step { key: Key, value_size: u8? }

// The keys include the empty one, and each is a prefix of the next.
fn key_bytes(key: Key) -> List<u8> { List.filled(key, u8('k')) }

fn listed(entries: Entries) -> List<(List<u8>, List<u8>)> {
  List.filled_by(entries.count(), i => (copy entries.at(i).key, copy entries.at(i).value))
}

test "entries agree with a map, and survive being parsed and split" (steps: List<Step>) {
  var entries = Entries.new(), model = Map<List<u8>, List<u8>>()
  for step in steps {
    key = key_bytes(step.key)
    value = List.filled(step.value_size else 0, step.key)
    change = Edit { key, value: if step.value_size is none { none } else { value[..] } }
    predicted = entries.size_after(change)
    entries.apply(change)
    if step.value_size is none { _ = model.swap_remove(key) } else { model[key] = value }

    expect entries.bytes.size == predicted
    expect entries.get(key) == change.value
    expect listed(entries) == model.map((k, v) => (copy k, copy v)).sorted()
  }

  expect parse(entries.bytes) is some(parsed)
    and parsed.bytes == entries.bytes
    and parsed.starts == entries.starts
  for index in 0..=entries.count() {
    (left, right) = entries.split_at(index)
    expect left.count() == index and listed(left) + listed(right) == listed(entries)
    expect join(left, right) is some(both) and listed(both) == listed(entries)
    if 0 < index < entries.count() { expect join(right, left) is none }
  }
}

test "bytes that are cut short or out of order are refused" {
  expect parse([1, 1, 'a', 'x', 1, 0, 'b']) is some(entries) and entries.count() == 2
  expect parse([1, 1, 'a']) is none
  expect parse([1, 0, 'b', 1, 0, 'a']) is none
  expect parse([1, 0, 'a', 1, 0, 'a']) is none
}

test "a size takes one, two or three bytes, and is refused if it's padded" {
  for size in [0, 127, 128, 16_383, 16_384, 65_536] {
    var entries = Entries.new()
    entries.apply(Edit { key: "k", value: List.filled(size, u8(7))[..] })
    expect parse(entries.bytes)?.get("k") == List.filled(size, u8(7))
  }

  expect parse([0x81, 0, 0, 'a']) is none and parse([0x81, 0x80, 0, 0, 'a']) is none
}

test "the middle goes by bytes, and leaves an entry on each side" {
  (large_key, expected) = each(("a", 1), ("d", 3))
  var entries = Entries.new()
  for key in ["a", "b", "c", "d"] { entries.apply(Edit { key, value: "v".bytes }) }
  expect entries.middle() == 2
  entries.apply(Edit { key: large_key, value: List.filled(100, u8(0))[..] })
  expect entries.middle() == expected
}
