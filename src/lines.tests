fn line_for(key: [u8], value: [u8], form: Form = :escaped) -> List<u8> {
  var line = List<u8>()
  put_row(edit line, key, value, form)
  line
}

test "the format, worked by hand" {
  expect line_for("a\tb", "é\t\\\r\n") == "a\\tb\té\t\\\\\\r\\n\n".bytes
  expect line_for([], [0, 127, 200]) == "\t\\x00\\x7f\\xc8\n".bytes
  expect parse("\\x4A\\x4a\tv\r", :escaped) == (copy "JJ".bytes, copy "v\r".bytes)
}

test "any row is one line of text, which reads back" (key: List<u8>, value: List<u8>) {
  line = line_for(key, value)
  expect line.find('\n') == line.size - 1 and line.utf8() is not none
  expect parse(line[..line.size - 1], :escaped) == (key, value)
}

test "every byte reads back" {
  all_bytes = List.filled_by(256, byte => u8(byte))
  expect parse(line_for(all_bytes, all_bytes).trim_chars("\n"), :escaped) == (all_bytes, all_bytes)
}

test "a malformed line is refused" {
  expect parse(each("", "key value"), each(Form.all)) fails :no_tab
  expect unescape(each(`\`, `\q`, `\x`, `\x4`, `\x4g`, `\x+4`)) fails :bad_escape
}

test "a raw line is cut at its first tab, and a backslash is an ordinary byte" {
  (key, value) = (each("", `a\tb`, `\`), each("", `C:\new\table`, `\q\`, "\tone\ttwo\r"))
  expect parse("{key}\t{value}", :raw) == (copy key.bytes, copy value.bytes)
}

test "a raw line holds any byte but a newline, or a tab in the key" {
  byte = u8(each(0..256))
  bytes = ['a', byte, 'z']
  if byte is '\t' | '\n' {
    expect line_for(bytes, "v", :raw) fails NeedsEscapes { .. }
  } else {
    expect line_for(bytes, "v", :raw) == concat([bytes, "\tv\n"])
  }

  if byte is '\n' {
    expect line_for("k", bytes, :raw) fails NeedsEscapes { .. }
  } else {
    expect line_for("k", bytes, :raw) == concat(["k\t", bytes, "\n"])
  }
}

test "any key is named by text that reads back" (key: List<u8>) {
  expect unescape(escape_key(key)) == key
}
