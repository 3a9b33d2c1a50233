// Turns a file's bytes into lines of text, in whichever encoding a spreadsheet saved them.

pub data NotText {}

// What Windows-1252 has at 0x80 to 0x9f. Elsewhere it's the same as Latin-1.
const windows_extras: List<Char> =
  "€\u{81}‚ƒ„…†‡ˆ‰Š‹Œ\u{8d}Ž\u{8f}\u{90}‘’“”•–—˜™š›œ\u{9d}žŸ".char_list()

// Reads UTF-16 if there's a byte-order mark. Otherwise each line is UTF-8 or else Windows-1252, so
// that one pasted line doesn't spoil the accents in the rest. A line ends in LF, CR LF or CR.
pub fn decode(file: [u8]) -> List<Text> {
  bytes = to_utf8_if_utf16(file)
  if bytes.has(0) or bytes.starts_with("%PDF") { fail NotText {} }

  text = (bytes.strip_prefix("\u{feff}") else bytes).replace("\r\n", "\n").replace("\r", "\n")
  (text.strip_suffix("\n") else text).split('\n').map(line => decode_line(line))
}

fn to_utf8_if_utf16(file: [u8]) -> List<u8> {
  is_little_endian = file.starts_with([0xff, 0xfe])
  if not is_little_endian and not file.starts_with([0xfe, 0xff]) { return file }

  var units = List<u16>()
  for pair in file.chunks(2) {
    unit = if is_little_endian { pair.le16(0) } else { pair.be16(0) }
    units.push(unit else fail NotText {})
  }

  Text.from_utf16(units).into_bytes()
}

fn decode_line(line: [u8]) -> Text {
  if line.utf8() is some(text) { return text }

  var text = ""
  for byte in line {
    text.push_char(if 0x80 <= byte <= 0x9f { windows_extras[byte - 0x80] } else { Char(byte) })
  }

  text
}

test "every kind of line ending ends one line" {
  expect decode("\u{feff}a\r\nb\rc\n\nd\n") == ["a", "b", "c", "", "d"]
}

test "a line that isn't UTF-8 is Windows-1252" {
  expect decode(concat(["é\nCaf", [0xe9, 0x20, 0x80, 0x9f]])) == ["é", "Café €Ÿ"]
}

test "UTF-16 is read in either byte order" {
  expect decode([0xff, 0xfe, 0xa3, 0, '4', 0]) == ["£4"]
  expect decode([0xfe, 0xff, 0, 0xa3, 0, '4']) == ["£4"]
}

test "workbooks, PDFs and half a character aren't text" {
  expect decode(concat(["PK", [3, 4, 20, 0]])) fails NotText {}
  expect decode("%PDF-1.7") fails NotText {}
  expect decode([0xff, 0xfe, 'a']) fails NotText {}
}
