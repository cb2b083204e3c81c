// Recognizes what containers, the system journal and phones put at the start of each line.

pub type Kind = time | stream | journal | phone | pod | service

pub data Prefix {
  kind: Kind,
  name: List<u8>,            // of its source. A time alone names none.
  rest: [u8],                // what follows it
  is_partial: Bool = false,  // the source's next line goes on with this one
}

const byte_order_mark = "\u{feff}"

pub fn mark_size(line: [u8]) -> Size {
  if line.starts_with(byte_order_mark) { byte_order_mark.size } else { 0 }
}

// Returns the first of the line's prefixes.
pub fn parse(line: [u8]) -> Prefix? {
  if after_time(line) is some(tail) {
    rest = try after_space(tail)
    return stream(rest) else journal(rest) else Prefix { kind: :time, name: [], rest }
  }

  if after_journal_date(line) is some(rest) { return journal(rest) }
  phone(line) else pod(line) else service(line)
}

// The journal may write a tab as #011. Returns the indent with real tabs, and what follows it.
pub fn split_journal_indent(line: [u8]) -> (List<u8>, [u8]) {
  var size: Size = line.skip(0, blanks)
  while line[size..].starts_with("#011") { size = line.skip(size + 4, blanks) }
  (line[..size].replace("#011", "\t"), line[size..])
}

const blanks = ascii_set(" \t")
const digits = ascii_set("0123456789")
const zone_digits = ascii_set("0123456789:")

// "2027-01-08T10:00:01.123+01:00"
fn after_time(line: [u8]) -> [u8]? {
  rest = after_fraction(try after_shape(line, "0000-00-00T00:00:00"))
  match rest {
    ['Z', ..] => rest[1..]
    ['+' | '-', '0'..='9', ..] => rest[rest.skip(1, zone_digits)..]
    else => rest
  }
}

const months: List<Text> = [
  "Jan", "Feb", "Mar", "Apr", "May", "Jun", "Jul", "Aug", "Sep", "Oct", "Nov", "Dec",
]

// "Jan  8 10:00:01 "
fn after_journal_date(line: [u8]) -> [u8]? {
  if line.get(3) != ' ' or not months.any(month => line.starts_with(month)) { return none }

  (_, clock) = try next_number(line[3..])
  after_fraction(try after_shape(clock, " 00:00:00")).strip_prefix(" ")
}

// "stderr F ", or "stderr P " for a piece of a line
fn stream(line: [u8]) -> Prefix? {
  tagged = try (line.strip_prefix("stderr ") else line.strip_prefix("stdout "))
  if tagged is not ['F' | 'P', ..] { return none }

  Prefix {
    kind: :stream,
    name: line[..6],
    rest: try after_space(tagged[1..]),
    is_partial: tagged[0] == 'P',
  }
}

// "host app[12]: "
fn journal(line: [u8]) -> Prefix? {
  (host, some(tagged)) = line.cut(' ') else return none
  if host.is_empty() or host.ends_with(":") { return none }
  if not host.all(byte => is_in_name(byte) or byte == ':') { return none }

  (program, some(numbered)) = tagged.cut('[') else return none
  if program.is_empty() or program.any(byte => byte is ' ' | '"') { return none }

  number = numbered.span(digits)
  if number.is_empty() { return none }

  tail = try numbered[number.size..].strip_prefix("]:")
  Prefix { kind: :journal, name: line[..line.size - tail.size], rest: try after_space(tail) }
}

// "01-08 10:00:01.123  12  34 E Go  : ", where 12 is the process and 34 is its thread.
fn phone(line: [u8]) -> Prefix? {
  (process, after_process) =
    try next_number(after_fraction(try after_shape(line, "00-00 00:00:00")))
  (_, leveled) = try next_number(after_process)
  if leveled is not [' ', 'A'..='Z', ' ', ..] { return none }

  tagged = leveled[3..]
  (tag, rest) = match tagged.cut_bytes(": ") {
    (before, some(after)) => (before, after)
    else => (try tagged.strip_suffix(":"), tagged[tagged.size..])
  }

  Prefix { kind: :phone, name: concat([process, " ", tag.trim_end()]), rest }
}

// "[pod/web-1/app] "
fn pod(line: [u8]) -> Prefix? {
  (name, some(tail)) = (try line.strip_prefix("[pod/")).cut(']') else return none
  Prefix { kind: :pod, name, rest: try after_space(tail) }
}

// "web-1   | "
fn service(line: [u8]) -> Prefix? {
  size = try line.find_where(byte => not is_in_name(byte))
  bar = line.skip(size, " ")
  if size == 0 or bar == size { return none }

  rest = try after_space(try line[bar..].strip_prefix("|"))
  Prefix { kind: :service, name: line[..size], rest }
}

// There's no colon or quote, so "panic: | x" and `msg="a | b"` are left whole.
fn is_in_name(byte: u8) -> Bool {
  byte.is_letter() or byte.is_digit() or byte is '-' | '_' | '.' | '/' | '@' or byte >= 0x80
}

// An empty line may lack its prefix's last space.
fn after_space(line: [u8]) -> [u8]? {
  if line.is_empty() { line } else { line.strip_prefix(" ") }
}

// A 0 in `shape` stands for any digit.
fn after_shape(line: [u8], shape: Str) -> [u8]? {
  from line

  if line.size < shape.size { return none }
  for at, wanted in shape.bytes {
    if not (if wanted == '0' { line[at].is_digit() } else { line[at] == wanted }) { return none }
  }

  line[shape.size..]
}

fn after_fraction(line: [u8]) -> [u8] {
  if line is ['.' | ',', '0'..='9', ..] { line[line.skip(1, digits)..] } else { line }
}

// Reads spaces and then digits. Returns the digits, and what follows them.
fn next_number(line: [u8]) -> ([u8], [u8])? {
  start = line.skip(0, " ")
  end = line.skip(start, digits)
  if 0 < start < end { (line[start..end], line[end..]) } else { none }
}
