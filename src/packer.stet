// Builds a tree of full pages, from rows that come in the order of their keys.
//
// Each page takes entries in the ways that it would in a load, and slots are handed out in the same
// order, so the tree needs no more of them. But nothing is ever read back, no slack is learned, and
// nothing is counted as an edit or a split.
import ./cell
import ./entries { Edit, Entries }
import ./layout { Layout, SlotId }
import ./page { Page }
import ./pager { Finished, Pager }
import ./tree

// The last page of a level, which hasn't been written yet.
type OpenPage { id: SlotId, page: Page }

pub type Packer {
  pages: Pager,
  levels: List<OpenPage>,  // from the leaf up to the root
}

// The table has to be a blank one, from `Pager.successor`.
pub fn Packer.new(take pages: Pager) -> Packer {
  leaf = page.pack(pages.layout, 0, Entries.new()) else panic("an empty page fits")
  Packer { levels: [OpenPage { id: pages.header.root, page: leaf }], pages }
}

// The key has to be above all of those before it.
pub fn Packer.add_row(edit self, key: [u8], value: [u8]) {
  require key.size <= @pages.layout.max_key_size()

  stored = cell.store(edit @pages, key, value)
  @add_entry(0, key, stored)
  @pages.header.counts.rows += 1
  @pages.header.counts.row_bytes += key.size + value.size
}

pub fn Packer.finish(take self) -> Finished {
  Packer { pages, levels } = take self
  var packed = pages
  for last in levels { packed.replace_page(last.id, with_empty_margin(last.page)) }

  // A new table has no ledger until it has rows, and this one mustn't be larger.
  has_rows = packed.header.counts.rows > 0
  packed.finish(saves_ledger: has_rows)
}

fn Packer.add_entry(edit self, level: u8, key: [u8], value: [u8]) {
  if add_to_page(edit @levels[level].page, Edit { key, value }, @pages.fill_limit()) { return }

  if level + 1 == @levels.size {
    @levels.push(@open_page(level + 1, [], tree.child_value(@pages.header.root)))
    @pages.header.root = @levels[level + 1].id
  }

  next = @open_page(level, key, value)
  child = tree.child_value(next.id)
  full = replace(edit @levels[level], next)
  @pages.replace_page(full.id, with_empty_margin(full.page))

  last_key = full.page.entries.at(full.page.entries.count() - 1).key
  @add_entry(level + 1, if level == 0 { tree.separator(last_key, key) } else { key }, child)
}

fn Packer.open_page(edit self, level: u8, key: [u8], value: [u8]) -> OpenPage {
  var contents = Entries.new()
  contents.apply(Edit { key, value })
  first = page.pack(@pages.layout, level, contents) else panic("an entry fits in a page by itself")
  @pages.header.counts.pages += 1
  OpenPage { id: @pages.allocate(), page: first }
}

// Returns false if the page is full.
fn add_to_page(edit filling: Page, change: Edit, fill_limit: Int) -> Bool {
  // The page gains that entry and loses none, or it stays as it was.
  claim if result {
    filling.entries.rows == entries.edited(old filling.entries.rows, change.key, change.value)
  } else {
    identical(filling, old filling)
  }

  if tree.outgrows(filling.entries, change, fill_limit) { return false }
  if filling.edit_in_margin(change) { return true }

  var contents = copy filling.entries
  contents.apply(change)
  filling = page.pack(filling.layout, filling.level, contents) else return false
  true
}

// This leaves room for later edits. But entries that won't compress may only fit in the margin.
fn with_empty_margin(full: Page) -> Page {
  claim result.entries.rows == full.entries.rows and result.level == full.level

  page.pack(full.layout, full.level, full.entries) else copy full
}
