// Rewrites a table with full pages and no free slots.
//
// The new table is a change like any other, whose journal happens to have every slot. So it waits
// for others, and survives a crash, as they do.
import io
import ./packer { Packer }
import ./pager { Finished }
import ./slot_file { SlotFile, TableName }
import ./tables

// The file's bytes. There's a `warning` if the new table is saved, but had to be left in the
// journal.
pub data Outcome { before: Size, after: Size, warning: io.Error? = none }

// A new table that hasn't been committed, and the bytes in the old one's file.
type Rebuilt { table: Finished, old_size: Size }

fn Rebuilt.is_needless(self) -> Bool { @table.file_bytes >= @old_size }

fn Rebuilt.outcome(self) -> Outcome {
  Outcome { before: @old_size, after: if @is_needless() { @old_size } else { @table.file_bytes } }
}

pub fn compact(store: Path, name: TableName) -> Outcome {
  attempt(store, name) catch e {
    // The first failure is the one to report, and the next writer removes any draft that's left.
    slot_file.remove_abandoned_draft(store, name) catch _ {}
    fail e
  }
}

fn attempt(store: Path, name: TableName) -> Outcome {
  rebuilt = rebuild(slot_file.open_to_write(store, name), store, name)
  outcome = rebuilt.outcome()
  if not rebuilt.is_needless() {
    return Outcome { ..outcome, warning: (take rebuilt.table).commit() }
  }

  (take rebuilt.table).discard()
  outcome
}

// `target` is an opening of the same table, which keeps it from changing meanwhile.
fn rebuild(take target: SlotFile, store: Path, name: TableName) -> Rebuilt {
  var source = tables.open(store, name)
  source.pages.check_file_size()
  source.check()

  var packer =
    Packer(source.pages.successor(target, source.pages.layout, source.pages.header.slack))
  source.scan([], none, (edit _source, key, value) => packer.add_row(key, value))
  Rebuilt { table: packer.finish(), old_size: source.pages.file_bytes() }
}
