// Puts the lines of a load into a table.
//
// A table that's larger than its cache takes rows quickly only in the order of their keys. So the
// rows of a large load are put as they come for as long as they're in order, and the rest are
// sorted first. Rows with the same key are still put in the order of their lines, so the last one
// wins.
import file_changes
import io
import ./lines
import ./sorter { Batch, Runs }
import ./tables { KeyTooLong, Table }

// A load of up to this many bytes is put in the order of its lines, whatever that is.
const small_size = 1 << 20

// This comes on top of the table's cache.
const default_batch_size = 16 << 20

const default_part_size = 1 << 20

pub data BadLine { number: Int, problem: Text }

// A load goes through these in order, and may skip any but the first.
type Stage =
  // It may still turn out to be small, so its rows wait in the batch. None is put yet, since a few
  // early ones would keep a sorted rest from filling their pages.
  | holding(is_in_order: Bool)

  // It's large and in order so far, so each row is put as it comes.
  | streaming

  // It's large and out of order, so the rest of its rows wait in the batch to be sorted.
  | sorting

  // They have outgrown the batch, which goes to disk each time that it fills.
  | spilling(Runs)

type Loader {
  store: Path,
  form: lines.Form,
  batch_size: Size,
  line_count: Int = 0,
  line_bytes: Int = 0,  // not counting the newlines
  last_key: List<u8> = [],
  stage: Stage = :holding(is_in_order: true),
  batch: Batch = Batch(),
}

// Puts the lines of each input in turn. An input is dropped once it has been read, and any file
// that the rows were sorted in is gone when this returns.
pub fn load(
  edit opened: Table,
  store: Path,
  form: lines.Form,
  edit inputs: List<io.Reader>,
  batch_size: Size = default_batch_size,
) {
  var loader = Loader { store, form, batch_size }
  while not inputs.is_empty() { loader.add_lines(edit opened, inputs.remove(0)) }
  loader.finish(edit opened)
}

// Copies the rest of the input to unnamed files of whole lines. Each is about an eighth of those
// before it, so there are few of them, and `load` can give their room back as sorting takes it.
pub fn set_aside(
  store: Path,
  edit input: io.Reader,
  min_part_size: Size = default_part_size,
) -> List<io.Reader> {
  var parts = List<io.Reader>(), total = 0
  while input.fill(1) > 0 {
    part = file_changes.create_unnamed(store)
    end = total + max(total / 8, min_part_size)
    while total < end and input.next() is some(chunk) {
      part.add(chunk)
      total += chunk.size
    }

    if input.read_until('\n') is some(rest_of_line) { part.add(concat([rest_of_line, "\n"])) }
    parts.push(part.into_reader())
  }

  parts
}

fn Loader.add_lines(edit self, edit opened: Table, take input: io.Reader) {
  // Reading by lines would drop a carriage return or a byte-order mark that's part of a row.
  while input.read_until('\n') is some(line) {
    (key, value) = @parse(opened, line) catch bad_line {
      // Damage that an earlier line of a small load meets comes first.
      if @stage is :holding(_) { @put_batch(edit opened) }
      fail bad_line
    }

    @line_count += 1
    @line_bytes += line.size
    @advance(edit opened, key)
    @add_row(edit opened, key, value)
    @last_key = key
  }
}

fn Loader.parse(self, opened: Table, line: [u8]) -> (List<u8>, List<u8>) {
  number = @line_count + 1
  row = lines.parse(line, @form) catch problem { fail BadLine { number, problem: problem.message } }
  opened.check_key(row.0) catch e { fail BadLine { number, problem: e.message() } }
  row
}

// Moves to the stage that the load is in, now that it has a line with this key.
fn Loader.advance(edit self, edit opened: Table, key: [u8]) {
  match @stage {
    :holding(was_in_order) => {
      is_in_order = was_in_order and @last_key <= key
      size = @line_bytes + @line_count - 1  // The last line needn't have a newline.
      if size <= small_size {
        @stage = :holding(is_in_order)
      } else if is_in_order {
        @put_batch(edit opened)
        @stage = :streaming
      } else {
        @stage = :sorting
      }
    }
    :streaming => if key < @last_key { @stage = :sorting }
    :sorting | :spilling(_) => {}
  }
}

fn Loader.add_row(edit self, edit opened: Table, key: [u8], value: [u8]) {
  if @stage is :streaming { return opened.put(key, value) }

  @batch.add(key, value)
  if @batch.memory_size() < @batch_size { return }
  if @stage is :sorting { @stage = :spilling(Runs(@store)) }
  if edit @stage is :spilling(runs) { runs.add(edit @batch) }
}

// Puts the rows that are left.
fn Loader.finish(edit self, edit opened: Table) {
  match edit @stage {
    :holding(_) => @put_batch(edit opened)
    :streaming => {}
    :sorting => {
      @batch.sort()
      @put_batch(edit opened)
    }
    :spilling(runs) => {
      runs.add(edit @batch)
      runs.merge((key, value) => opened.put(key, value))
    }
  }
}

fn Loader.put_batch(edit self, edit opened: Table) {
  @batch.drain((key, value) => opened.put(key, value))
}
