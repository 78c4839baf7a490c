// What's in a table's file of slots, and whether a journal goes with it.
//
// Slot 0 begins with 'H', a signature and the slot size, and the rest of it is the caller's header.
import io
import system { Disk }
import ./journal { Journal }
import ./layout { Damaged, SlotId, SlotKind, SlotSize }

const signature = "squeeze1"
const prefix_size = 1 + signature.size + 2

// A table's file as one command sees it. The `newer` slots stand in for the file's own.
pub data View { slot_size: SlotSize, file: read io.File, newer: read Journal? }

// Returns the slot's payload, with the zeros after it.
pub fn View.read(self, id: SlotId) -> List<u8> {
  slot = @newer?.read(id) else read_slot(@file, id, @slot_size)
  copy (layout.unseal(id, slot) else fail Damaged { problem: "slot {id} has the wrong checksum" })
}

pub fn View.read_header(self) -> List<u8> { copy @read(0)[prefix_size..] }

// The size of the file, unless the newer slots stand in for all of it.
pub fn View.size_in_use(self) -> Size {
  if @newer is some(newer) and newer.is_whole_table() { 0 } else { @file.size() }
}

pub fn View.check_file_not_longer(self, slot_count: SlotId) {
  if @size_in_use() > slot_count * @slot_size {
    fail Damaged { problem: "its file is longer than its header says" }
  }
}

// Fails unless the file has just that many slots, or will once the newer ones have been applied.
pub fn View.check_file_size(self, slot_count: SlotId) {
  @check_file_not_longer(slot_count)
  if @file.size() < (@newer?.kept_slot_count else slot_count) * @slot_size {
    fail Damaged { problem: "its file has been cut short" }
  }
}

pub fn header_payload(slot_size: SlotSize, header: [u8]) -> List<u8> {
  concat([[SlotKind.header.mark], signature, u16(slot_size).le_bytes(), header])
}

pub fn read_slot(file: io.File, id: SlotId, slot_size: SlotSize) -> List<u8> {
  file.read_exact(id * slot_size, slot_size)
    else fail Damaged { problem: "its file ends before slot {id} does" }
}

pub fn read_slot_size(file: io.File) -> SlotSize {
  if file.read_exact(layout.checksum_size, prefix_size) is some(prefix)
      and SlotSize.of(prefix.load_le16(prefix_size - 2)) is some(slot_size)
      and prefix == header_payload(slot_size, []) {
    return slot_size
  }

  fail Damaged { problem: "its file doesn't begin like a table's" }
}

// Returns none if there's no journal.
pub fn open_journal(path: Path, file: io.File) -> Journal? {
  found = try journal.open(path)
  if not found.is_for(file.size(), intact_header(file)) {
    fail Damaged { problem: "its journal is for another table, or another version of this one" }
  }

  found
}

fn intact_header(file: io.File) -> List<u8>? {
  slot = read_slot(file, 0, read_slot_size(file)) catch Damaged(_) { return none }
  if layout.unseal(0, slot) is none { none } else { slot }
}

// Filling the disk just to find that it's short of room could make other changes fail.
pub fn check_room(file: io.File, growth: Int) {
  if Disk.free_space(file.handle) is :ok(room) and room < growth { fail file.error(:full) }
}
