// A redo journal: the new contents of every slot that one command changes.
//
// It's written as a draft, which nothing else reads. Committing syncs the draft and renames it, so
// a journal is always whole, and one that isn't has been damaged. Only then is the table's file
// touched. The journal has the slots end to end, then the id of each, then an 8-byte fingerprint of
// the table's header as it was before, which early builds left out, and then a footer:
//
//   4 bytes  the slot size
//   8 bytes  how many slots the table had before, or 0 if the journal replaces them all
//   8 bytes  how many the journal has
//   4 bytes  a checksum of the ids, the fingerprint and the rest of the footer
import crc
import io
import xxh
import ./layout { Damaged, SlotId, SlotSize }

const footer_size = 24
const id_size = 8
const fingerprint_size = 8

pub type Journal {
  pub readonly slot_size: SlotSize,
  pub readonly kept_slot_count: SlotId,
  old_header_fingerprint: u64?,
  file: io.File,
  positions: Map<SlotId, Size>,  // in the order of the file
}

// `file` has to be empty. `old_header` is the whole of the table's slot 0.
pub fn start_draft(
  take file: io.File,
  slot_size: SlotSize,
  kept_slot_count: SlotId,
  old_header: [u8],
) -> Journal {
  Journal {
    slot_size,
    kept_slot_count,
    old_header_fingerprint: xxh.xxh64(old_header),
    file,
    positions: Map(),
  }
}

// Turns a blank draft into that of a whole new table, whose slots may have another size.
pub fn Journal.start_over(edit self, slot_size: SlotSize) {
  require @positions.is_empty()

  (@slot_size, @kept_slot_count) = (slot_size, 0)
}

pub fn Journal.is_whole_table(self) -> Bool { @kept_slot_count == 0 }

// How many bytes its slots take up.
pub fn Journal.slots_size(self) -> Size { @positions.size * @slot_size }

// Returns none if there's no journal.
pub fn open(path: Path) -> Journal? {
  file = io.open(path) catch io.Error { reason: :missing, .. } { return none }
  read_index(file) else fail Damaged { problem: "its journal can't be read" }
}

fn read_index(take file: io.File) -> Journal? {
  footer_at = try Size.of(file.size() - footer_size)
  footer = try file.read_exact(footer_at, footer_size)
  slot_size = try SlotSize.of(footer.load_le32(0))
  kept_slot_count = try SlotId.of(footer.load_le64(4))
  count = try SlotId.of(footer.load_le64(12))
  after_ids = footer_at - count * (slot_size + id_size)
  if after_ids != fingerprint_size and after_ids != 0 { return none }

  index = try file.read_exact(count * slot_size, count * id_size + after_ids)
  if crc.crc32c(crc.crc32c(0, index), footer[..20]) != footer.load_le32(20) { return none }
  var positions = Map<SlotId, Size>()
  for position in 0..count {
    positions[try SlotId.of(index.load_le64(position * id_size))] = position
  }

  old_header_fingerprint = index.le64(count * id_size)
  Journal { slot_size, kept_slot_count, old_header_fingerprint, file, positions }
}

// Whether a table's file is the one that the journal was written for, with none, some or all of the
// journal applied. `header` is its slot 0, or none if that's torn. Every change writes a header
// that's unlike those before it, so the header tells the versions of a table apart.
pub fn Journal.is_for(self, file_size: Size, header: [u8]?) -> Bool {
  last_id = file_size / @slot_size - 1
  is_too_long = last_id >= @kept_slot_count and @positions.all((id, _) => id < last_id)
  if is_too_long and not @is_whole_table() { return false }

  slot = header else return true
  fingerprint = @old_header_fingerprint else return true
  xxh.xxh64(slot) == fingerprint or @read(0) == slot
}

// A slot that's written again replaces its earlier copy.
pub fn Journal.write(edit self, id: SlotId, payload: [u8]) {
  require payload.size <= @slot_size - layout.checksum_size

  position = @positions.get_or_insert(id, @positions.size)
  @file.write_at(position * @slot_size, layout.seal(id, payload, @slot_size))
}

// Returns the whole slot, or none if the journal doesn't change it.
pub fn Journal.read(self, id: SlotId) -> List<u8>? {
  position = try @positions.get(id)
  @file.read_exact(position * @slot_size, @slot_size) else fail damaged_copy(id)
}

// Writes the slots into a copy of the table's file as they are, for its reader to check.
pub fn Journal.copy_into(self, table_copy: io.File) {
  for id, _ in @positions {
    table_copy.write_at(id * @slot_size, @read(id) else panic("the id is one of the journal's"))
  }
}

// Once this returns, the change survives a power cut. `confirm` is the last chance to refuse it,
// and comes after the sync, which can take long.
pub fn Journal.commit<E>(self, draft: Path, path: Path, confirm: fn() fails E) {
  claim before io.rename(_, _, _) {
    last io.File.sync(synced) returned _ and synced.name == @file.name
  }

  claim before io.File.write_at(_, _, _) { not io.File.sync called }
  claim if succeeds { io.rename(draft, path, true) returned _ }

  var index = List<u8>()
  for id, _ in @positions { index.put_le64(u64(id)) }
  index.put_le64(@old_header_fingerprint else panic("a draft has a fingerprint"))
  index.put_le32(u32(@slot_size))
  index.put_le64(u64(@kept_slot_count))
  index.put_le64(u64(@positions.size))
  index.put_le32(crc.crc32c(0, index))
  @file.write_at(@slots_size(), index)
  @file.sync()
  confirm()
  io.rename(draft, path)
}

// Copies a committed journal into the table's file, and removes it. It's safe to do this again if
// it was cut short. Nothing else writes to a table's file once it's been created.
pub fn Journal.apply(self, path: Path, table_file: io.File) {
  // Each write covers exactly one slot, so none spills into the next.
  claim before io.File.write_at(_, at, slot) { slot.size == @slot_size and at % @slot_size == 0 }

  // The journal stays until the table has been synced.
  claim before io.remove(_, _) {
    last io.File.sync(synced) returned _ and synced.name == table_file.name
  }

  claim before io.File.write_at(_, _, _) { not io.File.sync called }

  // All that isn't kept, such as what an earlier attempt added, is cut off first. Nothing else is.
  claim before io.File.write_at(_, _, _) { io.File.resize returned _ }
  claim before io.File.resize(resized, size) {
    resized.name == table_file.name and size == @kept_slot_count * @slot_size
  }

  // A damaged journal is refused whole, before the table loses anything to it.
  for id, _ in @positions { _ = @intact_copy(id) }

  // If an earlier attempt failed to sync, the blocks that it added may never reach the disk, even
  // if they're written again. Cutting them off gets new ones.
  kept_size = @kept_slot_count * @slot_size
  if table_file.size() < kept_size { fail Damaged { problem: "its file has been cut short" } }
  table_file.resize(kept_size)

  for id in @positions.keys().sorted() { table_file.write_at(id * @slot_size, @intact_copy(id)) }
  table_file.sync()
  io.remove(path)
}

fn Journal.intact_copy(self, id: SlotId) -> List<u8> {
  claim if succeeds { result.size == @slot_size }

  slot = @read(id) else panic("the id is one of the journal's")
  if layout.unseal(id, slot) is none { fail damaged_copy(id) }
  slot
}

fn damaged_copy(id: SlotId) -> Damaged {
  Damaged { problem: "the journal's copy of slot {id} is wrong" }
}
