import system { FakeDisk }
import ./samples { noise, repetitive }
import ./slack { Slack }
import ./stores { open_a_draft }

with Fs, Disk, FileInfo, FileControl = FakeDisk.new()

fn new_pager() -> Pager {
  pager.create("db", "t", Layout { page_size: 2048, slot_size: 512 }, Slack(0, 1))
  Pager(open_a_draft())
}

// Stores a value, checks that it comes back, and returns how many overflow slots it took.
fn slots_taken(edit pages: Pager, value: [u8]) -> Int {
  cell = store(edit pages, "k", value)
  expect value_of(edit pages, cell) == value and value_size(cell) == value.size
  count = pages.header.counts.overflow_slots
  release(edit pages, cell)
  expect pages.header.counts.overflow_slots == 0
  count
}

test "a value overflows only if it can't fit in a page of its own" {
  var pages = new_pager()
  expect slots_taken(edit pages, []) == 0
  expect slots_taken(edit pages, noise(496)) == 0 and slots_taken(edit pages, noise(497)) == 2
  expect slots_taken(edit pages, repetitive(2043)) == 0
    and slots_taken(edit pages, repetitive(2044)) == 1
}

test "long values come back, at the edges of slots and blocks" {
  var pages = new_pager()
  expect slots_taken(edit pages, noise(995)) == 2 and slots_taken(edit pages, noise(996)) == 3
  for size in [65_535, 65_536, 65_537, 131_072] {
    expect slots_taken(edit pages, noise(size)) > size / 512
    expect slots_taken(edit pages, repetitive(size)) < size / 512 / 15
  }

  expect pages.header.slot_count == 2 + 263  // Each value reused the slots of those before it.
}

test "a chain that's cut short or loops is damage" {
  var pages = new_pager()
  cell = store(edit pages, "k", noise(1200))
  (_, piece) = pages.read_chained(3, :overflow)
  pages.write_chained(3, :overflow, each(pager.end_of_chain, 1, 2), piece)
  expect value_of(edit pages, cell) fails Damaged { .. }
}

test "a cell with an unknown mark, or a size below its chain's, is damage" {
  var pages = new_pager()
  var cell = store(edit pages, "k", noise(1200))
  cell[each(0, 9)] ^= 16  // The size becomes 1184.
  expect value_of(edit pages, cell) fails Damaged { .. }
}

test "a value's slots aren't taken for free ones" {
  var pages = new_pager()
  _ = store(edit pages, "k", noise(1200))
  pages.header.first_free = 2
  expect pages.allocate() fails Damaged { problem: "slot 2 isn't the free slot that it should be" }
}
