import random
import system { FakeDisk }
import ./samples { noise, repetitive }
import ./stores { open_a_draft }

with Fs, Disk, FileInfo, FileControl = FakeDisk.new()

fn new_tree(page_size: Int = 2048, max_slack: Int = 0) -> Pager {
  pager.create("db", "t", Layout { page_size, slot_size: 512 }, Slack(max_slack, 128))
  Pager(open_a_draft())
}

fn height(edit pages: Pager) -> Int { pages.page(pages.header.root).level + 1 }

test "edits fill the margin, then the page is recompressed, and at last it's split" {
  var pages = new_tree()
  for i in 0..4 { put(edit pages, "k{i}", repetitive(100)) }
  expect pages.header.counts is pager.Counts { margin_edits: 4, recompressions: 0, .. }
  put(edit pages, "k4", repetitive(100))
  expect pages.header.counts is pager.Counts { margin_edits: 4, recompressions: 1, pages: 1, .. }
  put(edit pages, "k5", noise(480))
  expect pages.header.counts is pager.Counts { failed_recompressions: 1, splits: 1, pages: 3, .. }
  expect get(edit pages, "k0") == repetitive(100) and get(edit pages, "k5") == noise(480)
  expect get(edit pages, "k") is none
}

test "a page is split in three if two won't hold it" {
  var pages = new_tree()
  for (key, size) in [("a", 200), ("c", 200), ("b", 490)] {
    put(edit pages, key, noise(size, key[0]))
  }

  expect pages.header.counts.splits == 2
  for (key, size) in [("a", 200), ("b", 490), ("c", 200)] {
    expect get(edit pages, key) == noise(size, key[0])
  }
}

test "keys that arrive in order, up or down, leave full pages" {
  var pages = new_tree()
  direction = each(1, -1)
  for i in 0..100 { put(edit pages, "{500 + i * direction}", noise(95, i)) }
  expect pages.header.counts.pages == 20 + 1  // Five rows to a leaf, and the root.
}

test "long keys make a tall tree, with every key in order" {
  // With one prefix, every branch key is long, and compresses. With many, half of them are long and
  // don't compress, and splits pass the short ones up.
  (prefixes, least_height) = each((1, 4), (200, 3))
  var pages = new_tree(page_size: 1024)
  keys = List.filled_by(400, i => noise(126, i % prefixes) + u16(i * 37 % 400).be_bytes())
  for key in keys { put(edit pages, key, noise(300, key[127])) }
  expect height(edit pages) >= least_height

  var found = List<List<u8>>(), next: List<u8>? = List<u8>()
  while next is some(start) {
    (leaf, end) = leaf_at(edit pages, start)
    for i in 0..leaf.count() { found.push(copy leaf.at(i).key) }
    next = end
  }

  expect found == keys.sorted()
  for key in keys { expect get(edit pages, key) == noise(300, key[127]) }
}

fn put_scattered(edit pages: Pager, from: Int, count: Int, value: fn(Int) -> List<u8>) {
  for i in from..from + count { put(edit pages, "{i * 7919 % 10_007}", value(i)) }
}

test "slack grows to its limit and no further when rows won't compress" {
  var pages = new_tree(max_slack: 300)
  put_scattered(edit pages, 0, 600, i => noise(100, i))
  expect pages.header.slack.size == 300
}

test "slack makes failures rare" {
  max_slack = each(0, 512)
  var pages = new_tree(page_size: 1024, max_slack: max_slack)
  put_scattered(edit pages, 0, 1000, i => noise(50, i) + repetitive(30))
  earlier = pages.header.counts.failed_recompressions
  put_scattered(edit pages, 1000, 1000, i => noise(50, i) + repetitive(30))
  failures = pages.header.counts.failed_recompressions - earlier
  expect if max_slack == 0 { failures > 100 } else { failures < 20 }
}

test "a table whose rows come to compress well gets its slack back" {
  var pages = new_tree(page_size: 1024, max_slack: 128)
  put_scattered(edit pages, 0, 200, i => noise(100, i))
  expect pages.header.slack.size == 128
  for i in 0..1500 { put(edit pages, "z{i.zero_pad(4)}", repetitive(100)) }
  expect pages.header.slack.size == 0
}

test "a table with so much slack that its margins never fill gets some back" {
  var pages = new_tree(page_size: 1024, max_slack: 512)
  for _ in 0..8 { pages.header.slack.record(has_failed: true) }
  expect pages.header.slack.size == 512

  // Each of these fills what's left of a page, so no leaf is ever recompressed.
  var rows = 0
  while pages.header.slack.size == 512 and rows < 200 {
    put(edit pages, rows.zero_pad(3), repetitive(300))
    rows += 1
  }

  counts = pages.header.counts
  expect pages.header.slack.size == 384 and counts.failed_recompressions == 0
  expect counts.splits + counts.recompressions == 4 * 32 and counts.recompressions < 4
}

test "a page grows up to the slack, and is split rather than grow into it" {
  (second_size, splits) = each((440, 0), (441, 1))
  var pages = new_tree(page_size: 1024, max_slack: 128)
  for _ in 0..2 { pages.header.slack.record(has_failed: true) }
  put(edit pages, "a", repetitive(448))
  put(edit pages, "b", repetitive(second_size))  // With 4 bytes more each, that's 896 or 897.
  expect pages.header.counts.splits == splits and pages.header.counts.failed_recompressions == 0
}

test "a page that new slack has left too full is split only once it grows" {
  var pages = new_tree(page_size: 1024, max_slack: 128)
  for key in ["a", "b"] { put(edit pages, key, repetitive(500)) }
  for _ in 0..2 { pages.header.slack.record(has_failed: true) }
  put(edit pages, "a", repetitive(500, 2))
  expect pages.header.counts.splits == 0
  put(edit pages, "a", repetitive(501))
  expect pages.header.counts.splits == 1
}

test "removing every row frees every page but one, and the slots are used again" {
  var pages = new_tree(page_size: 1024)
  stride = each(1, 299, 37)
  keys = List.filled_by(300, i => repetitive(120) + u16(i).be_bytes())
  for key in keys { put(edit pages, key, noise(150, key[121])) }
  expect height(edit pages) >= 3
  slot_count = pages.header.slot_count

  for i in 0..300 {
    key = keys[i * stride % 300]
    expect get(edit pages, key) == noise(150, key[121])
    remove(edit pages, key)
    expect get(edit pages, key) is none
  }

  expect pages.header.counts.pages == 1 and pages.header.counts.free_slots == slot_count - 2
  for key in keys { put(edit pages, key, noise(150, key[121])) }
  expect pages.header.slot_count == slot_count
}

test "pages that removals have thinned out are merged" {
  var pages = new_tree()
  for i in 0..600 { put(edit pages, "{1000 + i}", repetitive(40)) }
  full = pages.header.counts.pages
  for i in 0..600 {
    if i % 10 != 0 { remove(edit pages, "{1000 + i}") }
  }

  expect pages.header.counts.pages <= full / 3
  for i in 0..600 by 10 { expect get(edit pages, "{1000 + i}") == repetitive(40) }
}

test "a page with one row isn't split, however far that grows into the slack" {
  var pages = new_tree(page_size: 1024, max_slack: 128)
  for _ in 0..2 { pages.header.slack.record(has_failed: true) }
  for size in [900, 1000] { put(edit pages, "a", repetitive(size)) }
  expect pages.header.counts.pages == 1 and get(edit pages, "a") == repetitive(1000)
}

test "each edit of a page is counted once, and splits and merges add no recompressions" (
  seed: Int,
) {
  set_time_limit(120s)

  // These pages are too large to fill, so every split follows a failed recompression.
  var pages = new_tree(page_size: 65_536), rng = random.new(seed)
  var keys = List.filled_by(120, i => repetitive(100) + noise(28, i))
  rng.shuffle(edit keys)
  for key in keys {
    put(edit pages, key, noise(150 + rng.below(150), rng.below(1000)))
  }

  expect height(edit pages) >= 3
  rng.shuffle(edit keys)
  for key in keys { remove(edit pages, key) }

  // Each split and each merge is an edit of the page above.
  counts = pages.header.counts
  expect counts.margin_edits + counts.recompressions + counts.failed_recompressions
    == 2 * keys.size + counts.splits + counts.merges
}

// Long keys that won't compress, in pairs that only their last byte tells apart. A branch holds
// few.
fn long_keys(count: Size, seed: Int) -> List<List<u8>> {
  List.filled_by(count, i => noise(126, seed + i / 2) + [u8(i % 2)]).sorted()
}

test "removing long keys from the last to the first frees their pages" {
  var pages = new_tree(page_size: 1024)
  keys = long_keys(200, 0)
  for i, key in keys { put(edit pages, key, noise(300, i)) }
  for key in reverse keys { remove(edit pages, key) }
  expect pages.header.counts.pages == 1
}

fn has_an_empty_leaf(edit pages: Pager) -> Bool {
  var next: List<u8>? = List<u8>()
  while next is some(start) {
    (leaf, end) = leaf_at(edit pages, start)
    if leaf.count() == 0 { return true }
    next = end
  }

  false
}

test "no leaf is kept without a row, whatever the order of puts and removals" (seed: Int) {
  set_time_limit(120s)
  var pages = new_tree(page_size: 1024), rng = random.new(seed), kept = List<List<u8>>()
  for share_to_keep in [3, 1, 0] {
    var added = long_keys(40, rng.below(1 << 30))
    if rng.below(2) == 0 { rng.shuffle(edit added) }
    for i, key in added { put(edit pages, key, key + noise(rng.below(2) * 200, i)) }

    kept = (kept + added).sorted()
    match rng.below(3) {
      0 => kept.reverse()
      1 => rng.shuffle(edit kept)
      else => {}
    }

    for key in kept.split_off(kept.size * share_to_keep / 4) {
      expect get(edit pages, key) is some(value) and value.starts_with(key)
      remove(edit pages, key)
      expect get(edit pages, key) is none
      expect pages.header.counts.pages == 1 or not has_an_empty_leaf(edit pages)
    }
  }

  expect pages.header.counts.pages == 1
}

test "a branch that's emptied beside a full one, on either side, takes a child from it" {
  // These come in order and share long prefixes that won't compress, so the branches are full.
  var pages = new_tree(page_size: 1024)
  var keys = long_keys(200, 0), values = Map<List<u8>, List<u8>>()
  for i, key in keys {
    values[key] = noise(300, i + 1000)
    put(edit pages, key, values[key])
  }

  if each(false, true) { keys.reverse() }
  for key in keys.split_off(each(20, 50, 101)) {
    remove(edit pages, key)
    expect not has_an_empty_leaf(edit pages)
  }

  for key in keys { expect get(edit pages, key) == values[key] }
}

test "an edit goes in the margin just when the slot and the page have room for it" (seed: Int) {
  set_time_limit(120s)
  var rng = random.new(seed)
  slot_size = 512 << rng.below(7)
  page_size = min(slot_size * (2 + rng.below(3)), 65_536)
  pager.create("db", "t", Layout { page_size, slot_size }, Slack(page_size / 2, page_size / 64))
  var pages = Pager(open_a_draft())
  for _ in 0..40 {
    key = [u8(rng.below(24))]
    id = find(edit pages, 0, key).id
    leaf = copy pages.page(id)
    slot_room = slot_size - 4 - leaf.payload().size
    page_room = max(page_size - pages.header.slack.size - leaf.entries.bytes.size, 0)

    // Most of the values are within a few bytes of filling the slot or the page.
    aim = [slot_room, page_room, rng.below(slot_size / 2)][rng.below(3)]
    value = repetitive((aim - rng.below(10)).clamp(0, slot_size))
    is_removal = leaf.entries.get(key) is not none and rng.below(4) == 0
    change = Edit { key, value: if is_removal { none } else { value[..] } }
    fits = 1 + entries.entry_size(key, change.value else []) <= slot_room
      and leaf.entries.size_after(change) - leaf.entries.bytes.size <= page_room

    was = copy pages.header.counts
    edit_page(edit pages, 0, change)
    expect fits
      == (pages.header.counts == pager.Counts { ..was, margin_edits: was.margin_edits + 1 })
  }
}
