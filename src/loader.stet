// Puts the lines of a load into a table.
//
// A table that's larger than its cache takes rows quickly only in the order of their keys. So the
// rows of a large load are put as they come for as long as they're in order, and the rest are
// sorted first. Rows with the same key are still put in the order of their lines, so the last one
// wins.
import file_changes
import io
import ./lines
import ./sorter { Batch, Runs }
import ./tables { KeyTooLong, Table }

// A load of up to this many bytes is put in the order of its lines, whatever that is.
const small_size = 1 << 20

// This comes on top of the table's cache.
const default_batch_size = 16 << 20

const default_part_size = 1 << 20

pub data BadLine { number: Int, problem: Text }

pub type Loader {
  store: Path,
  form: lines.Form,
  batch_size: Size,
  line_count: Int = 0,
  line_bytes: Int = 0,  // not counting the newlines
  last_key: List<u8> = [],
  is_in_order: Bool = true,

  // These are the rows that haven't been put yet. None is until the load is known to be large,
  // since a few early ones would keep the sorted rest from filling their pages.
  runs: Runs? = none,
  batch: Batch = Batch(),
}

pub fn Loader.new(store: Path, form: lines.Form, batch_size: Size = default_batch_size) -> Loader {
  Loader { store, form, batch_size }
}

// Takes all of the input's lines, which follow those of any earlier call.
pub fn Loader.add_lines(edit self, edit opened: Table, edit input: io.Reader) {
  // Reading by lines would drop a carriage return or a byte-order mark that's part of a row.
  while input.read_until('\n') is some(line) {
    (key, value) = @parse(opened, line) catch bad_line {
      if @is_small() { @put_batch(edit opened) }  // Damage that an earlier line meets comes first.
      fail bad_line
    }

    @line_count += 1
    @line_bytes += line.size
    @is_in_order = @is_in_order and @last_key <= key
    @add_row(edit opened, key, value)
    @last_key = key
  }
}

// Copies the rest of the input to unnamed files of whole lines. Each is about an eighth of those
// before it, so there are few of them, and `add_parts` can give their room back as sorting takes
// it.
pub fn set_aside(
  store: Path,
  edit input: io.Reader,
  min_part_size: Size = default_part_size,
) -> List<io.File> {
  var parts = List<io.File>(), total = 0
  while input.fill(1) > 0 {
    part = file_changes.create_unnamed(store)
    end = total + max(total / 8, min_part_size)
    while total < end and input.next() is some(chunk) {
      part.add(chunk)
      total += chunk.size
    }

    if input.read_until('\n') is some(rest_of_line) { part.add(concat([rest_of_line, "\n"])) }
    parts.push(part)
  }

  parts
}

// Takes the lines that were set aside.
pub fn Loader.add_parts(edit self, edit opened: Table, edit parts: List<io.File>) {
  while not parts.is_empty() {
    var input = parts.remove(0).into_reader()
    @add_lines(edit opened, edit input)
  }
}

// Puts the rows that are left.
pub fn Loader.finish(edit self, edit opened: Table) {
  if take @runs.take() is some(written) {
    var runs = written
    runs.add(edit @batch)
    runs.merge((key, value) => opened.put(key, value))
  } else {
    if not @is_small() { @batch.sort() }
    @put_batch(edit opened)
  }
}

fn Loader.parse(self, opened: Table, line: [u8]) -> (List<u8>, List<u8>) {
  number = @line_count + 1
  row = lines.parse(line, @form) catch problem { fail BadLine { number, problem: problem.message } }
  opened.check_key(row.0) catch e { fail BadLine { number, problem: e.message() } }
  row
}

// The last line needn't have a newline.
fn Loader.is_small(self) -> Bool { @line_bytes + @line_count - 1 <= small_size }

fn Loader.add_row(edit self, edit opened: Table, key: [u8], value: [u8]) {
  if @is_in_order and not @is_small() {
    if not @batch.is_empty() { @put_batch(edit opened) }
    return opened.put(key, value)
  }

  @batch.add(key, value)
  if @is_small() or @batch.memory_size() < @batch_size { return }
  if @runs is none { @runs = Runs(@store) }
  edit runs = @runs else panic("they were just started")
  runs.add(edit @batch)
}

fn Loader.put_batch(edit self, edit opened: Table) {
  @batch.drain((key, value) => opened.put(key, value))
}
