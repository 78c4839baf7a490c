import system { FakeDisk }
import ./entries { Edit }
import ./layout { Layout }
import ./samples { noise }
import ./slack { Slack }
import ./stores { open_a_draft }

with Fs, Disk, FileInfo, FileControl = FakeDisk.new()

// Row a is in slot 1, and row b is in slot 3. Slot 2 is the root.
fn two_leaves() -> Pager {
  pager.create("db", "t", Layout { page_size: 1024, slot_size: 512 }, Slack(0, 1))
  var pages = Pager(open_a_draft())
  for key in ["a", "b"] {
    tree.put(edit pages, key, cell.store(edit pages, key, noise(300, key[0])))
  }

  (pages.header.counts.rows, pages.header.counts.row_bytes) = (2, 602)
  check(edit pages)
  pages
}

test "a slot that's lost, or both used and free, is found" {
  var pages = two_leaves()
  id = pages.allocate()
  expect check(edit pages) fails Damaged { problem: "slot 4 is neither used nor free" }
  pages.release(id)
  check(edit pages)
  pages.release(3)
  expect check(edit pages) fails Damaged { problem: "slot 3 is used twice" }
}

test "a key in the wrong leaf is found" {
  var pages = two_leaves()
  (id, key) = each((1, "b"), (3, "aa"))
  expect pages.edit_in_margin(id, Edit { key, value: "x".bytes })
  expect check(edit pages) fails e
    and e is Damaged(damage)
    and damage.problem.contains("keys in slot {id}")
}

test "a wrong count is found" {
  var pages = two_leaves()
  edit counts = pages.header.counts
  match each(0..5) {
    0 => counts.rows += 1
    1 => counts.row_bytes += 1
    2 => counts.pages += 1
    3 => counts.overflow_slots += 1
    else => counts.free_slots += 1
  }

  expect check(edit pages) fails Damaged {
    problem: "its header's counts aren't those of its slots",
  }
}

test "a slot past the table's end is found" {
  var pages = two_leaves()
  pages.header.slot_count = 3
  expect check(edit pages) fails Damaged { problem: "slot 3 is past the table's end" }
}

test "a branch that has lost its first child is found" {
  var pages = two_leaves()
  expect pages.edit_in_margin(2, Edit { key: [], value: none })
  expect check(edit pages) fails Damaged {
    problem: "the keys in slot 2 aren't those that its parent expects",
  }

  expect tree.get(edit pages, "a") fails Damaged { problem: "a branch has lost its first child" }
}

test "a page at the wrong level is found, and its entries aren't taken for rows" {
  var pages = two_leaves()
  branch = copy pages.page(2)
  pages.replace_page(1, branch)
  damage = Damaged { problem: "the page in slot 1 is at the wrong level" }
  expect check(edit pages) fails e and e is Damaged(found) and found == damage
  expect tree.get(edit pages, "") fails e and e is Damaged(found) and found == damage
}

test "a long value that can't be expanded is found" {
  var pages = two_leaves()
  tree.put(edit pages, "c", cell.store(edit pages, "c", noise(600)))
  (next, _) = pages.read_chained(4, :overflow)
  pages.write_chained(4, :overflow, next, [1, 9])
  expect check(edit pages) fails Damaged {
    problem: "the value that starts in slot 4 can't be read",
  }
}
