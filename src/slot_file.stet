// A table's slots, as the layers above see them, whoever has the table open.
import ./layout { SlotId, SlotSize }
import ./reading { Reader }
import ./table_file { View }
import ./writing { Draft }

pub type SlotFile =
  | reader(Reader)
  | draft(Draft)
  | rehearsal(SlotSize)  // goes through the motions of writing a new table, and keeps nothing

pub fn SlotFile.is_draft(self) -> Bool { self is :draft(_) }

pub fn SlotFile.slot_size(self) -> SlotSize {
  if self is :rehearsal(slot_size) { slot_size } else { @view().slot_size }
}

pub fn SlotFile.view(self) -> View {
  match self {
    :reader(reader) => reader.view()
    :draft(draft) => draft.view()
    :rehearsal(_) => panic("a new table isn't read back as it's written")
  }
}

pub fn SlotFile.make_way(edit self) {
  if edit self is :reader(reader) { reader.make_way() }
}

// Goes on as a table that has no slots yet, which a commit puts in the place of the whole file.
// Nothing may have been written so far. A reader goes on as a rehearsal of that.
pub fn SlotFile.start_over(edit self, slot_size: SlotSize) {
  if edit self is :draft(draft) { return draft.start_over(slot_size) }
  self = :rehearsal(slot_size)
}

pub fn SlotFile.write(edit self, id: SlotId, payload: [u8]) {
  require self is not :reader(_), payload.size <= @slot_size() - layout.checksum_size

  if edit self is :draft(draft) { draft.write(id, payload) }
}

pub fn SlotFile.write_header(edit self, header: [u8]) {
  @write(0, table_file.header_payload(@slot_size(), header))
}

// Returns the draft, for its writer to commit or discard.
pub fn SlotFile.into_draft(take self) -> Draft {
  :draft(draft) = take self else panic("the table was opened to write")
  draft
}
