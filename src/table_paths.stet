// The names of a store's tables, and of each one's files.
//
//   NAME.slots    the slots
//   NAME.lock     empty, and only there to be locked by the one writer
//   NAME.draft    the slots that the writer has changed so far
//   NAME.journal  a change that's committed, but may not be in NAME.slots yet
import io

// A name is part of a file's name. It has no capitals, since some disks ignore their case.
pub type TableName = Text
  where 1 <= it.size <= 200 and it.bytes.all(byte => byte is 'a'..='z' | '0'..='9' | '_' | '-'),
    "must be 1 to 200 lower-case letters, digits, _ or -"

pub type TableError = missing | exists

pub data Paths {
  store: Path,
  slots: Path,
  lock: Path,
  draft: Path,
  journal: Path,
  draft_name: Text,
}

pub fn Paths.new(store: Path, name: TableName) -> Paths {
  Paths {
    store,
    slots: "{store}/{name}.slots",
    lock: "{store}/{name}.lock",
    draft: "{store}/{name}.draft",
    journal: "{store}/{name}.journal",
    draft_name: "{name}.draft",
  }
}

pub fn Paths.has_table(self) -> Bool { io.stat(@slots)?.kind == :file }

pub fn table_names(store: Path) -> List<TableName> {
  io.list_names(store).filter_map(name => TableName.of(try name.strip_suffix(".slots")))
}
