// A B+ tree of compressed pages.
//
// Leaves are at level 0. A branch has an entry for each child, whose key is the lowest that may be
// in that child and whose value is the child's slot. So a branch's first key is the one that its
// parent has for it, and the root's is empty. Branches are edited in the same way as leaves.
import leb128
import ./entries { Edit, Entries, Row }
import ./layout { Damaged, Layout, SlotId }
import ./page { Page }
import ./pager { Pager }
import ./slack { Slack }

// A page that's emptier than the first is merged with a neighbor, if together they're under the
// second. The gap keeps a page that has just been split from being merged again.
const sparse_percent = 30
const merged_percent = 80

// A page, and the keys that it's for. It has no `end` if it's the last of its level.
type Place { id: SlotId, is_first: Bool, end: List<u8>? }

// One of the pages that a split makes. `start` is its key in the parent, unless it's the first.
type Piece { start: List<u8>, page: Page }

pub fn get(edit pages: Pager, key: [u8]) -> List<u8>? {
  place = find(edit pages, 0, key)
  copy (try pages.page(place.id).entries.get(key))
}

// Returns the entries of the leaf that `key` belongs in, and the key at which the next leaf starts.
pub fn leaf_at(edit pages: Pager, key: [u8]) -> (Entries, List<u8>?) {
  place = find(edit pages, 0, key)
  (pages.page(place.id).entries, place.end)
}

// The entry has to fit in a page by itself.
pub fn put(edit pages: Pager, key: [u8], value: [u8]) {
  require key.size <= pages.layout.max_key_size()

  edit_page(edit pages, 0, Edit { key, value })
}

// The key has to be in the tree.
pub fn remove(edit pages: Pager, key: [u8]) {
  edit_page(edit pages, 0, Edit { key, value: none })
  drop_if_empty(edit pages, key)

  var level: u8 = 0
  while level < root_level(edit pages) {
    if not merge_if_sparse(edit pages, level, key) { level += 1 }
    shorten(edit pages)
  }
}

fn root_level(edit pages: Pager) -> u8 { pages.page(pages.header.root).level }

fn find(edit pages: Pager, level: u8, key: [u8]) -> Place {
  var place = Place { id: pages.header.root, is_first: true, end: none }
  var current_level = root_level(edit pages)
  while current_level > level {
    edit branch = pages.page(place.id)
    index = child_index(branch.entries, key)
    place.id = child_id(branch.entries.at(index).value)
    if index > 0 { place.is_first = false }
    if index + 1 < branch.entries.count() { place.end = copy branch.entries.at(index + 1).key }

    current_level -= 1
    if pages.page(place.id).level != current_level {
      fail Damaged { problem: "the page in slot {place.id} is at the wrong level" }
    }
  }

  place
}

fn child_index(children: Entries, key: [u8]) -> Int {
  below = children.count_below(key)
  if below < children.count() and children.at(below).key == key { return below }
  if below == 0 {
    fail Damaged { problem: "a branch has lost its first child" }
  }

  below - 1
}

pub fn child_id(value: [u8]) -> SlotId {
  var at = 0
  if leb128.read(value, edit at) is some(number) and SlotId.of(number) is some(id) { return id }
  fail Damaged { problem: "a branch names an impossible slot" }
}

pub fn child_value(id: SlotId) -> List<u8> {
  var value = List<u8>()
  leb128.put(edit value, u64(id))
  value
}

// Makes the edit in the cheapest way that works: in the margin, by recompressing, or by splitting.
fn edit_page(edit pages: Pager, level: u8, change: Edit) {
  claim before split(_, _, _, _, _) { Slack.record called }
  claim before recompress(_, _, _, _) { Pager.edit_in_margin returned false }

  place = find(edit pages, level, change.key)
  fill_limit = pages.fill_limit()
  is_overfull = outgrows(pages.page(place.id).entries, change, fill_limit)
  if not is_overfull and pages.edit_in_margin(place.id, change) {
    pages.header.counts.margin_edits += 1
    return
  }

  var contents = copy pages.page(place.id).entries
  contents.apply(change)

  // A split that makes no attempt is a trial too. Otherwise a table with so much slack that its
  // margins never fill would never give any back.
  if is_overfull {
    pages.header.slack.record(has_failed: false)
  } else if recompress(edit pages, place.id, level, contents) {
    return
  }

  split(edit pages, place.id, level, contents, split_point(contents, place, change.key))
}

// Returns true if the edit would make the page grow past the limit. One that's past it already,
// from when there was less slack, is left alone until it grows. So is one with a single entry.
pub fn outgrows(contents: Entries, change: Edit, limit: Int) -> Bool {
  size = contents.size_after(change)
  if size <= max(limit, contents.bytes.size) { return false }
  contents.count() > Int(contents.get(change.key) is not none)
}

// Returns false if the entries don't fit.
fn recompress(edit pages: Pager, id: SlotId, level: u8, contents: Entries) -> Bool {
  // Each attempt is counted once, under the right heading.
  spec was = old pages.header.counts
  claim if succeeds {
    pages.header.counts.recompressions == was.recompressions + Int(result)
      and pages.header.counts.failed_recompressions == was.failed_recompressions + Int(not result)
  }

  // Each attempt is one trial, and counts as a failure just when it doesn't fit.
  claim if succeeds {
    result == (page.pack(old pages.layout, level, contents) is not none)
  }

  claim if succeeds {
    Slack.record.calls.size == 1 and Slack.record(has_failed: not result) called
  }

  packed = page.pack(pages.layout, level, contents)
  pages.header.slack.record(has_failed: packed is none)
  some(fitting) = take packed else {
    pages.header.counts.failed_recompressions += 1
    return false
  }

  pages.replace_page(id, fitting)
  pages.header.counts.recompressions += 1
  true
}

// Keys that arrive in order would leave every page half empty if it were split in the middle. So a
// key at either end of the table starts a page of its own, and leaves the full one full.
fn split_point(contents: Entries, place: Place, key: [u8]) -> Int {
  require contents.count() >= 2

  last = contents.count() - 1
  if place.end is none and contents.at(last).key == key { return last }
  if place.is_first and contents.at(0).key == key { return 1 }
  contents.middle()
}

fn split(edit pages: Pager, id: SlotId, level: u8, contents: Entries, index: Int) {
  if id == pages.header.root { add_root(edit pages, level + 1) }

  var pieces = List<Piece>()
  add_halves(edit pieces, pages.layout, level, [], contents, index)
  pages.replace_page(id, pieces.remove(0).page)
  for piece in take pieces {
    sibling = pages.add_page(take piece.page)
    pages.header.counts.splits += 1
    edit_page(edit pages, level + 1, Edit { key: piece.start, value: child_value(sibling)[..] })
  }
}

spec fn rows_in(pieces: [Piece]) -> List<Row> { pieces.flat_map(piece => piece.page.entries.rows) }

// Packs the entries on each side of `index`. A side that still doesn't fit is split again, as when
// the entries that won't compress are all on that side.
fn add_halves(
  edit pieces: List<Piece>,
  sizes: Layout,
  level: u8,
  start: [u8],
  contents: Entries,
  index: Int,
) {
  // A split loses no row, repeats none, and keeps their order.
  claim rows_in(pieces) == rows_in(old pieces) + contents.rows

  (left, right) = contents.split_at(index)
  boundary = if level == 0 {
    separator(contents.at(index - 1).key, right.at(0).key)
  } else {
    right.at(0).key
  }

  add_pieces(edit pieces, sizes, level, start, left)
  add_pieces(edit pieces, sizes, level, boundary, right)
}

fn add_pieces(edit pieces: List<Piece>, sizes: Layout, level: u8, start: [u8], contents: Entries) {
  claim rows_in(pieces) == rows_in(old pieces) + contents.rows

  match page.pack(sizes, level, contents) {
    some(packed) => pieces.push(Piece { start, page: packed })
    none => add_halves(edit pieces, sizes, level, start, contents, contents.middle())
  }
}

// Returns the shortest key that's above `low` and not above `high`.
pub fn separator(low: [u8], high: [u8]) -> [u8] {
  require low < high
  claim low < result <= high

  size = high.common_prefix(low).size + 1
  proof less_past(high, high[..size], size)
  high[..size]
}

fn add_root(edit pages: Pager, level: u8) {
  var children = Entries.new()
  children.apply(Edit { key: [], value: child_value(pages.header.root)[..] })
  root = page.pack(pages.layout, level, children) else panic("one child fits")
  pages.header.root = pages.add_page(root)
}

// Frees the leaf for `key` if it has no rows, unless it's the root. An only child has no neighbor
// to merge with, so first each branch above it gets another child, from the top down.
fn drop_if_empty(edit pages: Pager, key: [u8]) {
  while root_level(edit pages) > 0 and entry_count(edit pages, 0, key) == 0 {
    var level: u8 = 0
    while entry_count(edit pages, level + 1, key) == 1 { level += 1 }
    if level > 0 {
      share_children(edit pages, level, key)
    } else if not merge_if_sparse(edit pages, 0, key) {
      panic("an empty leaf merges with any neighbor")
    }

    shorten(edit pages)
  }
}

fn entry_count(edit pages: Pager, level: u8, key: [u8]) -> Int {
  place = find(edit pages, level, key)
  pages.page(place.id).entries.count()
}

// Merges a branch that has one child with a neighbor. If they don't fit in one page, they're split
// again so that the child has one sibling. Three keys always fit, so the other side gets some too.
fn share_children(edit pages: Pager, level: u8, key: [u8]) {
  parent = find(edit pages, level + 1, key).id
  children = copy pages.page(parent).entries
  index = child_index(children, key)
  right = children.at(max(index, 1))
  (left_id, right_id) = (child_id(children.at(max(index, 1) - 1).value), child_id(right.value))

  contents = entries_of_both(edit pages, left_id, right_id)
  remove_merged(edit pages, level, right.key, right_id)
  match page.pack(pages.layout, level, contents) {
    some(both) => pages.replace_page(left_id, both)
    none =>
      split(edit pages, left_id, level, contents, if index == 0 { 2 } else { contents.count() - 2 })
  }
}

// Returns true if it merged the page that has `key` with one of its neighbors.
fn merge_if_sparse(edit pages: Pager, level: u8, key: [u8]) -> Bool {
  id = find(edit pages, level, key).id
  if percent_full(edit pages, id) >= sparse_percent { return false }

  parent = find(edit pages, level + 1, key).id
  children = copy pages.page(parent).entries
  index = child_index(children, key)
  for right_index in max(index, 1)..min(index + 2, children.count()) {
    right = children.at(right_index)
    (left_id, right_id) = (child_id(children.at(right_index - 1).value), child_id(right.value))
    both = merged(edit pages, left_id, right_id) else continue
    pages.replace_page(left_id, both)
    remove_merged(edit pages, level, right.key, right_id)
    return true
  }

  false
}

// Of two pages that are merged, the right one goes, so a branch never loses its first key.
fn remove_merged(edit pages: Pager, level: u8, start: [u8], id: SlotId) {
  pages.remove_page(id)
  pages.header.counts.merges += 1
  edit_page(edit pages, level + 1, Edit { key: start, value: none })
}

// Returns one page with the entries of both, unless it would be too full.
fn merged(edit pages: Pager, left_id: SlotId, right_id: SlotId) -> Page? {
  if pages.page(left_id).entries.count() == 0 { return copy pages.page(right_id) }
  if pages.page(right_id).entries.count() == 0 { return copy pages.page(left_id) }
  if percent_full(edit pages, left_id) + percent_full(edit pages, right_id) > merged_percent {
    return none
  }

  contents = entries_of_both(edit pages, left_id, right_id)
  level = pages.page(left_id).level
  page.pack(pages.layout, level, contents)
}

fn entries_of_both(edit pages: Pager, left_id: SlotId, right_id: SlotId) -> Entries {
  left = copy pages.page(left_id).entries
  entries.join(left, pages.page(right_id).entries)
    else fail Damaged { problem: "the keys of slots {left_id} and {right_id} are out of order" }
}

fn percent_full(edit pages: Pager, id: SlotId) -> Int {
  fill_limit = pages.fill_limit()
  pages.page(id).percent_full(fill_limit)
}

// Replaces a root that has only one child with that child.
fn shorten(edit pages: Pager) {
  while root_level(edit pages) > 0 and pages.page(pages.header.root).entries.count() == 1 {
    root = pages.header.root
    pages.header.root = find(edit pages, root_level(edit pages) - 1, []).id
    pages.remove_page(root)
  }
}
