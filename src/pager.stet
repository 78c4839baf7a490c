// A table's header and pages, with the pages that were used lately kept uncompressed in memory.
import bytes { Bytes }
import io
import lru
import ./creation
import ./entries { Edit, Entries }
import ./layout { Damaged, Layout, PageSize, SlotId, SlotKind }
import ./ledger { Ledger }
import ./page { Page }
import ./slack { Slack }
import ./slot_file { SlotFile }
import ./table_paths { TableName }
import ./writing { Writer }

// How many bytes of uncompressed pages to keep.
pub const default_cache_size = 64 << 20

// Slot 0 is the header, so it's in no chain.
pub const end_of_chain = 0

// Free slots and overflow slots are kept in chains. The payload of each begins with its kind and
// the next slot's id.
pub const chain_head_size = 9

// What a table holds, and what has been done to it since it was made.
pub data Counts {
  rows: Int = 0,
  row_bytes: Int = 0,  // of keys and values, as they were given
  pages: Int = 1,
  overflow_slots: Int = 0,
  free_slots: Int = 0,
  margin_edits: Int = 0,
  recompressions: Int = 0,  // those that fit
  failed_recompressions: Int = 0,
  splits: Int = 0,
  merges: Int = 0,
}

pub data Header {
  page_size: PageSize,
  root: SlotId = 1,
  slot_count: SlotId = 2,
  first_free: SlotId = end_of_chain,
  slack: Slack,
  counts: Counts = Counts {},
  ledger: ledger.Link? = none,  // the first change starts one
}

Header is Bytes { is_saved = true }

pub type Pager {
  pub header: Header,
  pub readonly layout: Layout,
  file: Ledger,
  cache: lru.Lru<SlotId, Page>,
  unwritten: Set<SlotId>,  // the cached pages that have changed
}

// Makes a table with one empty page.
pub fn create(store: Path, name: TableName, sizes: Layout, take slack: Slack) {
  root = page.pack(sizes, 0, Entries.new()) else panic("an empty page fits")
  header = Header { page_size: sizes.page_size, slack }
  creation.create(store, name, sizes.slot_size, bytes.encode(header), root.payload())
}

pub fn Pager.new(take file: SlotFile, cache_size: Size = default_cache_size) -> Pager {
  var at = 0
  header = bytes.try_decode_at<Header>(file.view().read_header(), edit at)
    else fail Damaged { problem: "its header can't be read" }
  if layout.mismatch(header.page_size, file.slot_size(), header.slack.limit) is not none {
    fail Damaged { problem: "its header has impossible sizes" }
  }

  sizes = Layout { page_size: header.page_size, slot_size: file.slot_size() }
  cache = lru.Lru.new<SlotId, Page>(cache_size / header.page_size, 0)
  checked = match header.ledger {
    some(top) => ledger.open(file, top)
    none => ledger.start(file, header.slot_count)
  }

  var opened = Pager { header, layout: sizes, file: checked, cache, unwritten: Set() }

  // A table that was emptied and compacted has no ledger, but its one page may have had rows.
  if opened.header.is_emptied() and opened.page(opened.header.root).entries.count() > 0 {
    fail Damaged { problem: "slot {opened.header.root} isn't the version that was last written" }
  }

  opened
}

fn Header.is_emptied(self) -> Bool {
  @ledger is none and @counts.rows == 0 and @counts.pages == 1 and @counts != Counts {}
}

// Starts a table to take this one's place, which keeps the counts of what has been done to it.
// `file` is a second opening of this table. The caller has to fill the root's slot.
pub fn Pager.successor(self, take file: SlotFile, sizes: Layout, take slack: Slack) -> Pager {
  counts = Counts {
    ..@header.counts,
    rows: 0,
    row_bytes: 0,
    pages: 1,
    overflow_slots: 0,
    free_slots: 0,
  }

  file.start_over(sizes.slot_size)
  Pager {
    header: Header { page_size: sizes.page_size, slack, counts },
    layout: sizes,
    file: @file.successor(file),
    cache: lru.Lru.new<SlotId, Page>(1, 0),
    unwritten: Set(),
  }
}

pub fn Pager.make_way(edit self) { @file.make_way() }

pub fn Pager.check_file_size(self) { @file.check_file_size(@header.slot_count) }

pub fn Pager.check_file_not_longer(self) { @file.check_file_not_longer(@header.slot_count) }

pub fn Pager.file_bytes(self) -> Size { @header.slot_count * @layout.slot_size }

pub fn Pager.ledger_slots(edit self) -> List<SlotId> { @file.ledger_slots(@header.slot_count) }

// Only read the result. A change has to go through the methods below, or it won't be saved.
pub fn Pager.page(edit self, id: SlotId) -> edit Page fails Damaged | io.Error {
  @load(id)
  @cache.lookup(id) else panic("the page was just loaded")
}

// Returns false, and changes nothing, if the page has no room for the edit.
pub fn Pager.edit_in_margin(edit self, id: SlotId, change: Edit) -> Bool {
  claim if succeeds and not result { Page.edit_in_margin returned false }

  if not @page(id).edit_in_margin(change) { return false }
  @unwritten.add(id)
  true
}

pub fn Pager.replace_page(edit self, id: SlotId, take new_page: Page) {
  @keep(id, new_page)
  @unwritten.add(id)
}

// The size that a page may grow to before it's split.
pub fn Pager.fill_limit(self) -> Int { @layout.page_size - @header.slack.size }

pub fn Pager.add_page(edit self, take new_page: Page) -> SlotId {
  id = @allocate()
  @replace_page(id, new_page)
  @header.counts.pages += 1
  id
}

pub fn Pager.remove_page(edit self, id: SlotId) {
  @cache.remove(id)
  _ = @unwritten.swap_remove(id)
  @release(id)
  @header.counts.pages -= 1
}

// Returns a free slot if there is one, and otherwise adds one to the file. The caller has to fill
// it.
pub fn Pager.allocate(edit self) -> SlotId {
  id = @header.first_free
  if id == end_of_chain {
    @header.slot_count += 1
    return @header.slot_count - 1
  }

  @header.first_free = @read_chained(id, :free).0
  @header.counts.free_slots -= 1
  id
}

pub fn Pager.release(edit self, id: SlotId) {
  @write_chained(id, :free, @header.first_free, [])
  @header.first_free = id
  @header.counts.free_slots += 1
}

pub fn Pager.write_chained(edit self, id: SlotId, kind: SlotKind, next: SlotId, contents: [u8]) {
  @file.write(id, concat([[kind.mark], u64(next).le_bytes(), contents]))
}

// Returns the next slot's id, and the rest of the payload.
pub fn Pager.read_chained(edit self, id: SlotId, kind: SlotKind) -> (SlotId, List<u8>) {
  payload = @file.read(id)
  if payload[0] == kind.mark and SlotId.of(payload.load_le64(1)) is some(next) {
    return (next, copy payload[chain_head_size..])
  }

  fail Damaged { problem: "slot {id} isn't the {kind.name} slot that it should be" }
}

// Calls `visit` with the id and the contents of each slot in a chain.
pub fn Pager.follow_chain(edit self, first: SlotId, kind: SlotKind, visit: fn(SlotId, [u8])) {
  var id = first, seen = Set<SlotId>()
  while id != end_of_chain {
    if seen.has(id) {
      fail Damaged { problem: "a chain of slots loops back to slot {id}" }
    }

    seen.add(id)
    (next, contents) = @read_chained(id, kind)
    visit(id, contents)
    id = next
  }
}

fn Pager.load(edit self, id: SlotId) {
  if @cache.peek_index(id) is not none { return }
  loaded = page.unpack(@layout, @file.read(id))
    else fail Damaged { problem: "slot {id} should hold a page" }
  @keep(id, loaded)
}

fn Pager.keep(edit self, id: SlotId, take kept: Page) {
  // The cache would drop its oldest page by itself, without writing it.
  @cache.remove(id)
  if @cache.size() == @cache.max_entries and @cache.pop_oldest() is some((oldest_id, oldest)) {
    if @unwritten.swap_remove(oldest_id) { @file.write(oldest_id, oldest.payload()) }
  }

  _ = @cache.put(id, kept, 0)
}

// Saves every change, or none. See `Writer.commit` for the result.
pub fn Pager.commit(take self, writer: Writer) -> io.Error? { @finish().commit(writer) }

// A table whose slots have all been written to its draft, but for the header.
pub type Finished { pub readonly file_bytes: Size, file: Ledger, header: Header }

pub fn Pager.finish(take self, saves_ledger: Bool = true) -> Finished {
  Pager { header, layout: sizes, file, cache, unwritten } = take self
  var draft = file, new_header = copy header
  for id in unwritten {
    index = cache.peek_index(id) else panic("a page is written as it leaves the cache")
    draft.write(id, cache.value(index).payload())
  }

  if saves_ledger { new_header.ledger = draft.save(edit new_header.slot_count) }
  Finished { file_bytes: new_header.slot_count * sizes.slot_size, file: draft, header: new_header }
}

pub fn Finished.commit(take self, writer: Writer) -> io.Error? {
  (take @file).commit(writer, bytes.encode(@header))
}

pub fn Finished.discard(take self, writer: Writer) { (take @file).discard(writer) }

pub fn Pager.discard(take self, writer: Writer) { (take @file).discard(writer) }
