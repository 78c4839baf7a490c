import random
import system { FakeDisk }
import ./audit
import ./samples { Rows, noise, repetitive }
import ./slack { Slack }
import ./stores { open_to_read, open_to_write }

with Fs, Disk, FileInfo, FileControl = FakeDisk.new()

fn packed(rows: Rows, page_size: Int, slack_size: Int = 0) -> Pager {
  sizes = Layout { page_size, slot_size: 512 }
  var slack = Slack(slack_size, 512)
  for _ in 0..2 { slack.record(has_failed: true) }
  pager.create("db", "t", sizes, slack)

  (writer, draft) = open_to_write()
  blank = Pager(open_to_read()).successor(draft, sizes, slack)
  var packer = Packer(blank)
  for (key, value) in rows { packer.add_row(key, value) }
  expect packer.finish().commit(writer) is none

  var pages = Pager(open_to_read())
  audit.check(edit pages)
  expect pages.header.counts.rows == rows.size and pages.header.slack == slack
  for (key, value) in rows {
    expect tree.get(edit pages, key) is some(stored) and cell.value_of(edit pages, stored) == value
  }

  pages
}

fn numbered(values: [List<u8>]) -> Rows {
  List.filled_by(values.size, i => (copy "{100 + i}".bytes, copy values[i]))
}

test "a leaf is filled up to its slot, or to its page less the slack" {
  // Each row takes 100 bytes of a page.
  (compresses, slack_size, leaves) =
    each((false, 0, 20), (true, 0, 10), (true, 24, 10), (true, 25, 12))
  rows = numbered(List.filled_by(100, i => if compresses { repetitive(94) } else { noise(94, i) }))
  expect packed(rows, 1024, slack_size).header.counts
    == pager.Counts { rows: 100, row_bytes: 9700, pages: leaves + 1 }
}

test "rows that only fit with the help of the margin share a page" {
  var pages = packed(numbered([repetitive(900), noise(422)]), 2048)
  expect pages.header.counts.pages == 1
  expect page.pack(pages.layout, 0, copy pages.page(1).entries) is none
}

// Returns the pages of each level, from the root down.
fn levels_of(edit pages: Pager) -> List<List<Page>> {
  var levels: List<List<Page>> = [[copy pages.page(pages.header.root)]]
  while levels[levels.size - 1][0].level > 0 {
    var below = List<Page>()
    for branch in levels[levels.size - 1] {
      for i in 0..branch.entries.count() {
        below.push(copy pages.page(tree.child_id(branch.entries.at(i).value)))
      }
    }

    levels.push(below)
  }

  levels
}

test "no page could take the next one's first entry, or has eaten into the slack" (seed: Int) {
  set_time_limit(120s)
  var rng = random.new(seed)
  (slack_size, prefix_size) = ([0, 200, 512][rng.below(3)], [0, 126][rng.below(2)])
  rows = List.filled_by(rng.below(120), i => {
    value = noise(rng.below([9, 200, 700][rng.below(3)]), i) + repetitive(rng.below(400))
    (noise(prefix_size, i / 3) + u16(i).be_bytes(), value)
  })

  var pages = packed(rows.sorted(), 1024, slack_size)
  for level in levels_of(edit pages) {
    for i, full in level {
      expect full.entries.bytes.size <= 1024 - slack_size or full.entries.count() == 1
      next = level.get(i + 1) else continue
      more = entries.join(full.entries, next.entries.split_at(1).0) else panic("keys are in order")
      expect more.bytes.size > 1024 - slack_size or page.pack(pages.layout, 0, more) is none
    }
  }
}

test "long keys make a tall tree" {
  // Each leaf has one row. A branch has seven children, or eight if it's the first of its level.
  (leaves, sizes) = each((400, [1, 8, 57, 400][..]), (401, [1, 2, 9, 58, 401][..]))
  rows = List.filled_by(leaves, i => (noise(126) + u16(i).be_bytes(), noise(300, i)))
  var pages = packed(rows, 1024)
  expect levels_of(edit pages).map(level => level.size) == sizes
}
