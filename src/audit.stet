// Reads every slot of a table, and checks that they fit together.
import ./cell
import ./layout { Damaged, SlotId }
import ./pager { Counts, Pager }
import ./tree

// What has been found so far.
type Audit {
  seen: Set<SlotId> = Set(),
  counts: Counts = Counts { pages: 0 },
  longest_key: Size = 0,
}

// What a check has learned about a table that's sound.
pub data Findings { longest_key: Size }

// Fails at the first problem.
pub fn check(edit pages: Pager) -> ignorable Findings {
  var audit = Audit {}
  root = pages.header.root
  audit.visit_page(edit pages, root, pages.page(root).level, [], none)

  var free = List<SlotId>()
  pages.follow_chain(pages.header.first_free, :free, (id, _) => free.push(id))
  for id in free { audit.note(id, pages.header.slot_count) }
  audit.counts.free_slots = free.size

  pages.check_file_not_longer()
  for id in pages.ledger_slots() { audit.note(id, pages.header.slot_count) }

  for id in 1..pages.header.slot_count {
    if not audit.seen.has(id) {
      fail Damaged { problem: "slot {id} is neither used nor free" }
    }
  }

  if holdings(audit.counts) != holdings(pages.header.counts) {
    fail Damaged { problem: "its header's counts aren't those of its slots" }
  }

  Findings { longest_key: audit.longest_key }
}

fn holdings(counts: Counts) -> [Int; 5] {
  [counts.rows, counts.row_bytes, counts.pages, counts.overflow_slots, counts.free_slots]
}

fn Audit.note(edit self, id: SlotId, slot_count: SlotId) {
  if id >= slot_count {
    fail Damaged { problem: "slot {id} is past the table's end" }
  }

  if @seen.has(id) { fail Damaged { problem: "slot {id} is used twice" } }
  @seen.add(id)
}

// The page's keys have to be from `start` up to but not including `end`.
fn Audit.visit_page(edit self, edit pages: Pager, id: SlotId, level: u8, start: [u8], end: [u8]?) {
  @note(id, pages.header.slot_count)
  @counts.pages += 1
  if pages.page(id).level != level {
    fail Damaged { problem: "the page in slot {id} is at the wrong level" }
  }

  contents = copy pages.page(id).entries
  has_stray_key = contents.count_below(start) > 0
    or (end is some(limit) and contents.count_below(limit) < contents.count())
  if has_stray_key or (level > 0 and contents.get(start) is none) {
    fail Damaged { problem: "the keys in slot {id} aren't those that its parent expects" }
  }

  for index in 0..contents.count() {
    entry = contents.at(index)
    if level == 0 {
      @visit_row(edit pages, entry.key, entry.value)
    } else {
      next = if index + 1 < contents.count() { contents.at(index + 1).key } else { end }
      @visit_page(edit pages, tree.child_id(entry.value), level - 1, entry.key, next)
    }
  }
}

fn Audit.visit_row(edit self, edit pages: Pager, key: [u8], stored: [u8]) {
  @longest_key = max(@longest_key, key.size)
  @counts.rows += 1
  @counts.row_bytes += key.size + cell.value_of(edit pages, stored).size
  for id in cell.overflow_slots(edit pages, stored) {
    @note(id, pages.header.slot_count)
    @counts.overflow_slots += 1
  }
}
