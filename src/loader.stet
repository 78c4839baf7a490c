// Puts the lines of a load into a table.
import io
import ./lines
import ./tables { KeyTooLong, Table }

pub data BadLine { number: Int, problem: Text }

pub fn put_lines(edit opened: Table, edit input: io.Reader, form: lines.Form) {
  // Reading by lines would drop a carriage return or a byte-order mark that's part of a row.
  var number = 0
  while input.read_until('\n') is some(line) {
    number += 1
    (key, value) = lines.parse(line, form) catch problem {
      fail BadLine { number, problem: problem.message }
    }

    opened.put(key, value) catch KeyTooLong(e) { fail BadLine { number, problem: e.message() } }
  }
}
