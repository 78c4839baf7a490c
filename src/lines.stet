// Rows as lines of text: the key, a tab, and the value.
//
// In the escaped form, \\, \t, \n, \r and \xHH stand for bytes. Any other byte stands for itself,
// including a tab after the first, so a file of tab-separated columns loads with its first column
// as the key. The raw form has no escapes, so there are rows that it can't hold.
import codec

pub type Form = escaped | raw

pub table Problem | message: Str {
  no_tab          | "expected a tab after the key"
  bad_escape      | `a backslash has to start \\, \t, \n, \r or \xHH`
}

// The row's raw line would be read as another row, or as several.
pub data NeedsEscapes { key: List<u8> }

const plain = ascii_set_where(byte => byte is ' '..='~' and byte != '\\')

// The line doesn't include its newline.
pub fn parse(line: [u8], form: Form) -> (List<u8>, List<u8>) {
  claim if form is :raw {
    if line.has('\t') {
      succeeds and line == result.0 + ['\t'] + result.1 and not result.0.has('\t')
    } else {
      fails
    }
  }

  (key, some(value)) = line.cut('\t') else fail Problem.no_tab
  match form {
    :escaped => (unescape(key), unescape(value))
    :raw => (copy key, copy value)
  }
}

pub fn put_row(edit out: List<u8>, key: [u8], value: [u8], form: Form) {
  claim fails == (form is :raw and (key.has('\t') or key.has('\n') or value.has('\n')))
  claim if fails { out == old out }
  claim if succeeds and form is :raw { out == old out + key + ['\t'] + value + ['\n'] }

  match form {
    :escaped => {
      put_escaped(edit out, key, keeps_tabs: false)
      out.push('\t')
      put_escaped(edit out, value, keeps_tabs: true)
    }
    :raw => {
      if key.has('\t') or key.has('\n') or value.has('\n') { fail NeedsEscapes { key } }
      out.extend(key)
      out.push('\t')
      out.extend(value)
    }
  }

  out.push('\n')
}

// An export never turns a row into another, or into several. This is only here for its claim.
pub fn raw_line_reads_back(key: [u8], value: [u8]) -> Bool {
  claim succeeds and result

  var printed = List<u8>()
  put_row(edit printed, key, value, :raw) catch _ { return printed.is_empty() }
  (line, some(rest)) = printed.cut('\n') else return false
  (read_key, read_value) = parse(line, :raw)
  rest.is_empty() and read_key == key and read_value == value
}

pub fn escape_key(key: [u8]) -> Text {
  var escaped = List<u8>()
  put_escaped(edit escaped, key, keeps_tabs: false)
  escaped.into_text() else panic("bytes that aren't UTF-8 are escaped")
}

pub fn unescape(text: [u8]) -> List<u8> {
  var bytes = List<u8>(), rest = text
  loop {
    (before, after) = rest.cut('\\')
    bytes.extend(before)
    escape = after else return bytes
    letter = escape.first() else fail Problem.bad_escape
    bytes.push(match letter {
      '\\' => '\\'
      't' => '\t'
      'n' => '\n'
      'r' => '\r'
      'x' => hex_byte(escape) else fail Problem.bad_escape
      else => fail Problem.bad_escape
    })

    rest = escape[if letter == 'x' { 3 } else { 1 }..]
  }
}

fn hex_byte(escape: [u8]) -> u8? { u8(try (try escape.slice(1, 3)).parse_digits(16)) }

// Text in UTF-8 stays readable. In other data, every byte outside ASCII is escaped.
fn put_escaped(edit out: List<u8>, bytes: [u8], keeps_tabs: Bool) {
  is_text = bytes.utf8() is not none
  var at = 0
  loop {
    end = bytes.skip(at, plain)
    out.extend(bytes[at..end])
    byte = bytes.get(end) else return
    match byte {
      '\\' => out.extend(`\\`)
      '\t' => out.extend(if keeps_tabs { "\t" } else { `\t` })
      '\n' => out.extend(`\n`)
      '\r' => out.extend(`\r`)
      128..=255 if is_text => out.push(byte)
      else => out.extend("\\x{codec.hex([byte])}")
    }

    at = end + 1
  }
}
