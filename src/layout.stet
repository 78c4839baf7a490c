// The sizes of a table's pages and slots, and the kinds of slot.
//
// A table's file is a row of slots of one size. Each is a checksum and then a payload, whose first
// byte gives its kind, and is filled up with zeros.
import crc

// A smaller slot would share a disk sector with its neighbor, so a torn write could harm both.
pub type SlotSize = Int
  where 512 <= it <= 32_768 and it.is_power_of_two(), "must be a power of two from 512 to 32768"

// The upper limit is as far back as the compression scheme can reach.
pub type PageSize = Int where 1024 <= it <= 65_536, "must be from 1024 to 65536"

pub type SlotId = Int where 0 <= it < 1 << 40

pub const checksum_size = 4

pub data Layout { page_size: PageSize, slot_size: SlotSize } where slot_fits(page_size, slot_size)

// A page, a slot and a limit on slack don't go together.
pub table Mismatch | message: LogLine {
  slot_too_large   | "--slot-size can be at most half of --page-size"
  too_much_slack   | "--max-slack can be at most --page-size less --slot-size"
}

// Returns none if a table may have these sizes. Whatever gives a table its sizes, or reads them
// from a file, asks this.
pub fn mismatch(page_size: PageSize, slot_size: SlotSize, slack_limit: Int) -> Mismatch? {
  if not slot_fits(page_size, slot_size) { return :slot_too_large }
  if slack_limit > Layout { page_size, slot_size }.highest_slack_limit() { return :too_much_slack }
  none
}

fn slot_fits(page_size: PageSize, slot_size: SlotSize) -> Bool { slot_size * 2 <= page_size }

// With more slack than this, pages would be split that fit their slots without being compressed.
pub fn Layout.highest_slack_limit(self) -> Int { @page_size - @slot_size }

pub fn Layout.max_payload_size(self) -> Size { @slot_size - checksum_size }

// Three keys always fit in a branch page, even if they don't compress.
pub fn Layout.max_key_size(self) -> Size { @slot_size / 4 }

pub table SlotKind | mark: u8 {
  header           | 'H'
  page             | 'P'
  overflow         | 'O'
  free             | 'F'
  ledger           | 'L'
}

// A file doesn't hold what this program wrote.
pub data Damaged { problem: Text }

// Returns the bytes of a whole slot.
pub fn seal(id: SlotId, payload: [u8], slot_size: SlotSize) -> List<u8> {
  require payload.size <= slot_size - checksum_size
  claim result.size == slot_size
  claim result[checksum_size..checksum_size + payload.size] == payload
  claim unseal(id, result) == result[checksum_size..]

  var slot = List.filled(slot_size, u8(0))
  slot[checksum_size..checksum_size + payload.size].copy_from(payload)
  slot.store_le32(0, checksum(id, slot[checksum_size..]))
  slot
}

// Returns the payload with the zeros after it, or none if the slot is damaged.
pub fn unseal(id: SlotId, slot: [u8]) -> [u8]? {
  if try slot.le32(0) != checksum(id, slot[checksum_size..]) { return none }
  slot[checksum_size..]
}

// This covers the id, so that a slot that has landed in the wrong place counts as damaged.
fn checksum(id: SlotId, payload: [u8]) -> u32 {
  crc.crc32c(crc.crc32c(0, u64(id).le_bytes()), payload)
}

test "a slot is refused if a byte of it changes, or it moves" {
  slot = seal(7, "Pabc", 512)
  expect unseal(7, slot) is some(payload) and payload.starts_with("Pabc")
  expect unseal(8, slot) is none
  for at in 0..slot.size {
    var damaged = copy slot
    damaged[at] ^= 1
    expect unseal(7, damaged) is none
  }
}
