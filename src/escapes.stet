// Undoes the escapes in a double-quoted string, as JSON or Go writes them.
import scan
import ./lines { RawLine, LogPosition, Positions }

// `text` has no quotes. The result may have line ends within it, and has none of its own.
pub fn unescape(text: [u8], positions: Positions) -> RawLine {
  var line = RawLine { bytes: [], positions: Positions.new(positions.at(0)), has_end: false }
  line.bytes.reserve(text.size)

  var at: Size = 0
  while at < text.size {
    line.go_on_from(positions.at(at))
    if text[at] == '\\' {
      at += add_escaped(edit line.bytes, text[at..])
    } else {
      plain = text[at..positions.piece_end(at) else text.size].cut('\\').0
      line.bytes.extend(plain)
      at += plain.size
    }
  }

  line
}

// This is for a string whose place in the log doesn't matter.
pub fn text_of(text: [u8]) -> Text {
  unescape(text, Positions.new(LogPosition { log: 0, line: 0 })).bytes.utf8_lossy()
}

// Adds what the escape at the start of `text` stands for, and returns its size.
fn add_escaped(edit bytes: List<u8>, text: [u8]) -> Size {
  letter = text.get(1) else return 1  // The string was cut short here.
  if simple_escape(letter) is some(byte) {
    bytes.push(byte)
    return 2
  }

  if letter == 'x' and hex_after_letter(text, 2) is some(code) {
    bytes.push(u8(code))
    return 4
  }

  (char, size) = scan.unicode_escape(text) else long_escape(text) else ('\\', 1)
  bytes.extend("{char}")
  size
}

table simple_escape(letter: u8) -> u8? {
  'n'                => '\n'
  't'                => '\t'
  'r'                => '\r'
  'a'                => 0x07
  'b'                => 0x08
  'v'                => 0x0b
  'f'                => 0x0c
  '"' or '\\' or '/' => letter
  else               => none
}

// Reads an escape such as \U0001f600.
fn long_escape(text: [u8]) -> (Char, Size)? {
  if text[1] != 'U' { return none }
  (try Char.of(u32(try hex_after_letter(text, 8))), 10)
}

fn hex_after_letter(text: [u8], digit_count: Size) -> Int? {
  (try text.slice(2, 2 + digit_count)).parse_digits(16)
}
