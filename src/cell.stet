// What a leaf holds for a row's value. That's a 0 and then the value, unless the row wouldn't fit
// even in a page of its own. Then it's a 1, the first of a chain of overflow slots and the value's
// size, in 8 bytes each.
//
// An overflowing value is compressed in blocks. Those are put end to end, each after its size, and
// cut up to fill the slots.
import cursor
import ./entries { Edit, Entries }
import ./layout { Damaged, Layout, SlotId }
import ./page
import ./pager { Pager }
import ./squeeze

const inline_mark: u8 = 0
const overflow_mark: u8 = 1
const block_size = squeeze.max_input_size

type Contents = in_leaf([u8]) | in_chain(first: SlotId, size: Size)

// Returns the cell for a value, having written any overflow slots that it needs.
pub fn store(edit pages: Pager, key: [u8], value: [u8]) -> List<u8> {
  if value.size < pages.layout.page_size {
    cell = concat([[inline_mark], value])
    if fits_alone(pages.layout, key, cell) { return cell }
  }

  first = write_chain(edit pages, value)
  concat([[overflow_mark], u64(first).le_bytes(), u64(value.size).le_bytes()])
}

pub fn value_of(edit pages: Pager, cell: [u8]) -> List<u8> {
  match parse(cell) {
    :in_leaf(value) => copy value
    :in_chain(first, size) => read_chain(edit pages, first, size)
  }
}

pub fn overflow_slots(edit pages: Pager, cell: [u8]) -> List<SlotId> {
  var ids = List<SlotId>()
  if parse(cell) is :in_chain(first, _) {
    pages.follow_chain(first, :overflow, (id, _) => ids.push(id))
  }

  ids
}

// Frees the cell's overflow slots.
pub fn release(edit pages: Pager, cell: [u8]) {
  ids = overflow_slots(edit pages, cell)
  for id in reverse ids { pages.release(id) }
  pages.header.counts.overflow_slots -= ids.size
}

pub fn value_size(cell: [u8]) -> Size {
  match parse(cell) {
    :in_leaf(value) => value.size
    :in_chain(_, size) => size
  }
}

fn parse(cell: [u8]) -> Contents {
  if cell.strip_prefix([inline_mark]) is some(value) { return :in_leaf(value) }
  if cell.size == 17
      and cell[0] == overflow_mark
      and SlotId.of(cell.load_le64(1)) is some(first)
      and Size.of(cell.load_le64(9)) is some(size) {
    return :in_chain(first, size)
  }

  fail Damaged { problem: "a row's value can't be read" }
}

fn fits_alone(sizes: Layout, key: [u8], cell: [u8]) -> Bool {
  if entries.entry_size(key, cell) + page.overhead <= sizes.slot_size { return true }
  var alone = Entries.new()
  alone.apply(Edit { key, value: cell })
  page.pack(sizes, 0, alone) is not none
}

fn write_chain(edit pages: Pager, value: [u8]) -> SlotId {
  var stream = List<u8>()
  for block in value.chunks(block_size) {
    cursor.put_length_prefixed(edit stream, squeeze.compress(block))
  }

  pieces = stream.chunks(pages.layout.max_payload_size() - pager.chain_head_size).list()
  ids = List.filled_by(pieces.size, _ => pages.allocate())
  for i, piece in pieces {
    next = if i + 1 < ids.size { ids[i + 1] } else { pager.end_of_chain }
    pages.write_chained(ids[i], :overflow, next, piece)
  }

  pages.header.counts.overflow_slots += ids.size
  ids[0]
}

fn read_chain(edit pages: Pager, first: SlotId, size: Size) -> List<u8> {
  var stream = List<u8>(), value = List<u8>()
  pages.follow_chain(first, :overflow, (_, piece) => stream.extend(piece))

  var blocks = cursor.new(stream)
  while value.size < size {
    block = blocks.length_prefixed() catch _ { fail damaged_chain(first) }
    value.append(
      squeeze.expand(block, min(block_size, size - value.size)) else fail damaged_chain(first)
    )
  }

  value
}

fn damaged_chain(first: SlotId) -> Damaged {
  Damaged { problem: "the value that starts in slot {first} can't be read" }
}
