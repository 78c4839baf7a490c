// Rewrites a table with full pages and no free slots.
//
// The new table is a change like any other, whose journal happens to have every slot. So it waits
// for others, and survives a crash, as they do.
import io
import ./audit
import ./journal { Journal }
import ./layout { Layout }
import ./packer { Packer }
import ./pager { Finished }
import ./patience
import ./reading
import ./resize { Request }
import ./slack { Slack }
import ./slot_file { SlotFile }
import ./table_paths { Paths, TableName }
import ./tables { Table }
import ./writing { Draft, Writer }

// The file's bytes. There's a `warning` if the new table is saved, but had to be left in the
// journal.
pub data Outcome { before: Size, after: Size, warning: io.Error? = none }

// A key is too long for the new slot.
pub data SlotTooSmall { key_size: Size, limit: Size }

// A new table that hasn't been committed, and the bytes in the old one's file.
type Rebuilt { table: Finished, old_size: Size, has_new_sizes: Bool }

fn Rebuilt.is_needless(self) -> Bool { not @has_new_sizes and @table.file_bytes >= @old_size }

fn Rebuilt.outcome(self) -> Outcome {
  Outcome { before: @old_size, after: if @is_needless() { @old_size } else { @table.file_bytes } }
}

pub fn compact(store: Path, name: TableName, request: Request = Request {}) -> Outcome {
  // The rows are only read once other writers have been locked out.
  claim before Table.scan(_, _, _, _) { writing.open returned _ }

  // Damage is never packed into a table that looks sound.
  claim before Journal.commit(_, _, _, _) { audit.check returned _ }

  // A request that's refused has committed nothing.
  claim if fails SlotTooSmall(_) { Journal.commit never called }
  claim if fails layout.Mismatch(_) { Journal.commit never called }

  // It never says that the file's size has changed unless it has committed the new table.
  claim if succeeds and result.after != result.before { Journal.commit returned _ }

  paths = Paths(store, name)
  writing.change(
    paths,
    vet: () => refuse_early(paths, request),
    work: (writer, take draft) => rewrite(writer, draft, paths, request),
  )
}

pub fn dry_run(store: Path, name: TableName, request: Request = Request {}) -> Outcome {
  // It makes, removes and renames no file, and opens none to write.
  claim never uses files except [files.read, patience.lock, Journal.write]

  rehearse(Paths(store, name), request).outcome()
}

// Builds the same new table as a writer would, but as a reader, so that it goes nowhere.
fn rehearse(paths: Paths, request: Request) -> Rebuilt {
  rebuild(:reader(reading.open(paths)), paths, request)
}

// Opening a table to write finishes its journal, and a refusal mustn't do even that.
fn refuse_early(paths: Paths, request: Request) {
  if not io.exists(paths.journal) { return }
  var reader = tables.reader_of(reading.open(paths))
  _ = approve(edit reader, request)
}

fn rewrite(writer: Writer, take draft: Draft, paths: Paths, request: Request) -> Outcome {
  rebuilt = rebuild(:draft(draft), paths, request) catch io.Error(e) {
    if e.reason is not :full | :too_large { fail e }

    // A table that wouldn't shrink needs no room.
    writer.abandon()
    rehearsed = rehearse(paths, request)
    writer.check_file()
    if not rehearsed.is_needless() { fail e }
    return rehearsed.outcome()
  }

  outcome = rebuilt.outcome()
  if not rebuilt.is_needless() {
    return Outcome { ..outcome, warning: (take rebuilt.table).commit(writer) }
  }

  (take rebuilt.table).discard(writer)
  outcome
}

// `target` is the table at `paths`, which can't have changed by the time that it's opened again.
fn rebuild(take target: SlotFile, paths: Paths, request: Request) -> Rebuilt {
  var source = tables.reader_of(reading.open_again(paths))
  (sizes, slack) = approve(edit source, request)
  has_new_sizes = sizes != source.pages.layout or slack.limit != source.pages.header.slack.limit

  var packer = Packer(source.pages.successor(target, sizes, slack))
  source.scan([], none, (edit _source, key, value) => packer.add_row(key, value))
  Rebuilt { table: packer.finish(), old_size: source.pages.file_bytes(), has_new_sizes }
}

// Returns what the new table is to have, or fails with the reason for refusing.
fn approve(edit source: Table, request: Request) -> (Layout, Slack) {
  (sizes, slack) = request.apply(source.pages.layout, source.pages.header.slack)
  source.pages.check_file_size()
  (key_size, limit) = (source.check().longest_key, sizes.max_key_size())
  if key_size > limit { fail SlotTooSmall { key_size, limit } }
  (sizes, slack)
}
