// The command that drives the storage engine.
import cli
import io
import system
import ./baseline { Hazard }
import ./compaction { SlotTooSmall }
import ./creation { InTheWay }
import ./journal { Journal }
import ./layout { Damaged, Layout, Mismatch, PageSize, SlotSize }
import ./lines { NeedsEscapes }
import ./loader { BadLine }
import ./patience { Allowance, Busy, Patience }
import ./resize
import ./table_paths { TableError, TableName }
import ./tables { KeyTooLong, Table }

// Keeps tables of rows in the folder STORE, with each page compressed into a smaller slot.
data Options {
  store: cli.File,
  escaped: Bool,  // read escapes such as \x00 in the keys and values given here
  wait: Seconds = Seconds { time: 60s },  // give up once others have held this command up that long
  command: Command,
}

Options is cli.Cli {
  store as "STORE", escaped as "-e --escaped", wait as "--wait SECONDS", command as "COMMAND"
}

data Seconds { time: Duration }

Seconds is Shown {
  fn text(self) -> Text { "{@time.seconds()}" }
}

Seconds is FromText {
  misfit = "must be a whole number from 0"

  // A number that's too large to count is as good as forever.
  fn read(text: Str) -> Seconds? {
    if text.is_empty() or not text.bytes.all(byte => byte.is_digit()) { return none }
    Seconds { time: text.to_int().map(count => Duration.from_seconds(count)) else forever }
  }
}

type Command =
  | create(name: TableName, Sizes)  // make a table
  | put(name: TableName, key: Text, value: Text?)  // set a row to VALUE, or to standard input
  | get(name: TableName, key: Text)  // print a row's value, exactly as it was put
  | delete(name: TableName, keys: Keys)  // remove rows
  | load(name: TableName, Loading)  // put a row for each line KEY<tab>VALUE of standard input
  | scan(name: TableName, Scanning)  // print rows in the order of their keys, as load reads them
  | stats(name: TableName?)  // report space saved and recompressions, for one table or all
  | check(name: TableName)  // read every slot, and report any damage
  | compact(name: TableName, Compacting)  // rewrite a table with full pages, to give disk back

type Keys = List<Text> where it.size > 0

data Sizes {
  page_size: PageSize = 16_384,  // bytes in a page before it's compressed
  slot_size: SlotSize = 4096,    // bytes that a page gets on disk
  max_slack: Size?,              // the most bytes of a page to keep empty (default: half)
}

Sizes is cli.Cli {
  page_size as "--page-size BYTES",
  slot_size as "--slot-size BYTES",
  max_slack as "--max-slack BYTES"
}

fn Sizes.slack_limit(self) -> Int { @max_slack else (@page_size / 2) }

fn Sizes.mismatch(self) -> Mismatch? { layout.mismatch(@page_size, @slot_size, @slack_limit()) }

data Compacting {
  dry_run: Bool,         // print what it would come to, and change nothing
  page_size: PageSize?,  // bytes in a page before it's compressed (default: as it is)
  slot_size: SlotSize?,  // bytes that a page gets on disk (default: as it is)
  max_slack: Size?,      // the most bytes of a page to keep empty (default: the same share)
}

Compacting is cli.Cli {
  dry_run as "--dry-run",
  page_size as "--page-size BYTES",
  slot_size as "--slot-size BYTES",
  max_slack as "--max-slack BYTES"
}

fn Compacting.request(self) -> resize.Request {
  resize.Request { page_size: @page_size, slot_size: @slot_size, max_slack: @max_slack }
}

data Loading {
  raw: Bool,  // take the lines as they are, with no escapes
}

Loading is cli.Cli { raw as "--raw" }

data Scanning {
  from: Text = "",  // the first key to print
  to: Text?,        // the key to stop before
  raw: Bool,        // escape nothing, and fail at a row that has a newline, or a tab in its key
}

Scanning is cli.Cli { from as "--from KEY", to as "--to KEY", raw as "--raw" }

const wait_with_unread_pipe = 1s
const output_chunk_size = 64 << 10

data NoSuchRow {}

table Exit    | code: u8 {
  no_such_row | 1
  bad_request | 2
  damaged     | 3
  io_failed   | 4
  busy        | 5
}

fn main() -> u8 {
  options = cli.read<Options>("slots") catch e { return cli.report(e) }
  if options.command is :create(_, sizes) and sizes.mismatch() is some(mismatch) {
    return cli.report(cli.invalid("slots", mismatch.message))
  }

  with Patience = Allowance { time: options.wait.time } {
    exit_code_of(work: () => run(options.store.path(), options.command, options.escaped))
  }
}

// Returns the exit code that `work` does. If that fails, this says why after `prefix`, and returns
// the failure's code.
fn exit_code_of(
  prefix: Str = "",
  work: fn() -> u8 fails NoSuchRow | TableError | InTheWay | Busy | KeyTooLong | SlotTooSmall | Mismatch | lines.Problem | BadLine | NeedsEscapes | Damaged | Hazard | io.Error,
) -> u8 {
  work() catch e {
    (exit, message): (Exit, Text) = match e {
      NoSuchRow(_) => (:no_such_row, "there's no such row")
      TableError(:missing) => (:bad_request, "there's no such table")
      TableError(:exists) => (:bad_request, "that table already exists")
      InTheWay(file) =>
        (:bad_request, "{file.file_name} is in the way, and there's no table that it belongs to")
      Busy(_) => (:busy, "the table is busy")
      KeyTooLong(key) => (:bad_request, key.message())
      SlotTooSmall(slot) =>
        (:bad_request, "a key has {slot.key_size} bytes, and the new slot's limit is {slot.limit}")
      Mismatch(mismatch) => (:bad_request, mismatch.message)
      lines.Problem(problem) => (:bad_request, problem.message)
      BadLine(line) => (:bad_request, "line {line.number}: {line.problem}")
      NeedsEscapes(row) => (:bad_request, needs_escapes(row))
      Damaged(damage) => (:damaged, "the table is damaged: {damage.problem}")
      Hazard(hazard) => (:io_failed, "the table's file {hazard.message}, so nothing was saved")
      io.Error(error) => (:io_failed, "{error}")
    }

    io.report(exit.code, "slots: {system.unquoted_line(prefix + message)}")
  }
}

fn run(store: Path, command: Command, is_escaped: Bool) -> u8 {
  // Console's prints can't fail, so lost output would get no exit code of ours.
  claim never uses Console except [io.with_stdout, io.write_stdout]

  // Every wait for another command counts against --wait.
  claim never uses Timer.sleep except [patience.lock, Table.keep_making_way]

  // A command that fails as busy has committed nothing.
  claim if fails Busy(_) { Journal.commit never called }

  match command {
    :create(name, sizes) => {
      shape = Layout { page_size: sizes.page_size, slot_size: sizes.slot_size }
      tables.create(store, name, shape, sizes.slack_limit())
    }
    :put(name, key, value) => {
      contents = if value is some(text) { operand_bytes(text, is_escaped) } else { io.read_stdin() }
      change(store, name, (edit opened) => opened.put(operand_bytes(key, is_escaped), contents))
    }
    :get(name, key) => {
      var opened = tables.open(store, name)
      value = opened.get(operand_bytes(key, is_escaped)) else fail NoSuchRow {}
      _ = take opened
      io.with_stdout(print => print(value))
    }
    :delete(name, keys) => change(store, name, (edit opened) => {
      for key in keys { opened.remove(operand_bytes(key, is_escaped)) }
    })
    :load(name, options) => load(store, name, line_form(options.raw))
    :scan(name, options) => {
      to = options.to.map(key => operand_bytes(key, is_escaped))
      scan(store, name, operand_bytes(options.from, is_escaped), to, line_form(options.raw))
    }
    :check(name) => {
      var opened = tables.open(store, name)
      opened.check()
      _ = take opened
      io.with_stdout(print => print("ok\n"))
    }
    :compact(name, options) => compact(store, name, options)
    :stats(some(name)) => return print_reports(store, [name])
    :stats(none) => return print_reports(store, table_paths.table_names(store))
  }

  0
}

fn operand_bytes(operand: Str, is_escaped: Bool) -> List<u8> {
  bytes = system.raw_name_bytes(operand)
  if is_escaped { lines.unescape(bytes) } else { bytes }
}

fn line_form(is_raw: Bool) -> lines.Form {
  if is_raw { :raw } else { :escaped }
}

// A pipe may be fed by the command that's holding this one up. So a load that can't start sets the
// whole of a pipe aside before it waits any longer.
fn load(store: Path, name: TableName, form: lines.Form) {
  var input: List<io.Reader> = [io.stdin()]
  is_pipe = input[0].size() is none
  if is_pipe and Patience.left() > wait_with_unread_pipe {
    {
      return put_lines(store, name, form, edit input, wait_with_unread_pipe)
    } catch Busy(:not_started) {
      input = loader.set_aside(store, edit input[0])
    }
  }

  put_lines(store, name, form, edit input, forever)
}

fn put_lines(
  store: Path,
  name: TableName,
  form: lines.Form,
  edit input: List<io.Reader>,
  wait: Duration,
) {
  change(store, name, (edit opened) => loader.load(edit opened, store, form, edit input), wait)
}

fn scan(store: Path, name: TableName, from: [u8], to: [u8]?, form: lines.Form) {
  var unprinted = List<u8>()
  print_full_chunks(tables.open(store, name), from, to, form, edit unprinted) catch e {
    flush(edit unprinted) catch _ {}  // The first failure is the one to report.
    fail e
  }

  flush(edit unprinted)
}

fn print_full_chunks(
  take opened: Table,
  from: [u8],
  to: [u8]?,
  form: lines.Form,
  edit unprinted: List<u8>,
) {
  opened.scan(from, to, (edit reader, key, value) => {
    lines.put_row(edit unprinted, key, value, form)
    if unprinted.size >= output_chunk_size { reader.idle_during(() => flush(edit unprinted)) }
  })
}

// Unlike `io.with_stdout`, this lets other tasks run while the output isn't being taken.
fn flush(edit unprinted: List<u8>) {
  chunk = replace(edit unprinted, [])
  if chunk.is_empty() { return }
  io.write_stdout(chunk) catch e {
    // After `| head`, an ordinary print ends the program quietly, as in the other commands.
    if e.reason is :closed { io.with_stdout(print => print(chunk)) }
    fail e
  }
}

fn compact(store: Path, name: TableName, options: Compacting) {
  outcome = if options.dry_run {
    compaction.dry_run(store, name, options.request())
  } else {
    compaction.compact(store, name, options.request())
  }

  warn_if_unapplied(outcome.warning)
  io.with_stdout(
    print => print("file bytes before: {outcome.before}\nfile bytes after: {outcome.after}\n")
  )
}

// Goes on past a table that it can't report, and returns the exit code of the first.
fn print_reports(store: Path, names: [TableName]) -> u8 {
  var first_code: u8 = 0, separator = ""
  for name in names {
    code = exit_code_of("{name}: ", () => {
      report = tables.open(store, name).report()
      io.with_stdout(print => print("{separator}table: {name}\n{report}\n"))
      separator = "\n"
      0
    })

    if first_code == 0 { first_code = code }
  }

  first_code
}

fn needs_escapes(row: NeedsEscapes) -> Text {
  "--raw can't print a row that has a newline, or a tab in its key: {lines.escape_key(row.key)}"
}

fn change<E>(store: Path, name: TableName, work: fn(edit Table) fails E, wait: Duration = forever) {
  warn_if_unapplied(tables.change(store, name, wait: wait, work: work))
}

fn warn_if_unapplied(failure: io.Error?) {
  if failure is some(error) {
    io.print_error(
      "slots: the change is saved, but stays in the journal until the next one: {error}"
    )
  }
}
