// Finds the strings and the top-level fields in a line of JSON or key="value" text.
//
// The line may have other text around its record, or be cut short, so nothing is refused.
import ./escapes
import ./lines { RawLine }

// Where a string's text is in the line, without its quotes.
pub data Span { from: Size, to: Size } where from <= to

data Field { name: [u8], value_at: Size, is_json: Bool }

pub type Record {
  line: [u8],
  pub readonly strings: List<Span> = [],
  fields: List<Field> = [],
  object_end: Size? = none,  // just after the first object
}

pub fn parse(line: [u8]) -> Record {
  var record = Record { line }, at: Size = 0, word_start: Size = 0, depth = 0, is_value = false
  while at < line.size {
    match line[at] {
      '"' => {
        span = string_at(line, at)
        record.strings.push(span)
        if depth == 1 and not is_value and value_after_name(line, span) is some(value_at) {
          record.fields.push(Field { name: line[span.from..span.to], value_at, is_json: true })
        }

        at = if may_open_string(line, span.to) { span.to - 1 } else { span.to }
      }
      '{' if depth > 0 => depth += 1
      '{' => {
        is_value = line[..at].ends_with("=")
        if is_value or line[at + 1..].trim_start().starts_with("\"") { depth = 1 }
      }
      '}' if depth > 0 => {
        depth -= 1
        if depth == 0 and record.object_end is none { record.object_end = at + 1 }
      }
      '=' if depth == 0 =>
        record.fields.push(Field { name: line[word_start..at], value_at: at + 1, is_json: false })
      ' ' | '\t' => word_start = at + 1
      else => {}
    }

    at += 1
  }

  record
}

const quote_or_escape = ascii_set("\"\\")
const after_string = ascii_set(" \t\",:;)]}")
const blanks = ascii_set(" \t")

// One that's cut short goes on to the end of the line.
fn string_at(line: [u8], quote_at: Size) -> Span {
  var at: Size = quote_at + 1
  loop {
    at += line[at..].find_in_or_end(quote_or_escape)
    if line.get(at) != '\\' { return Span { from: quote_at + 1, to: at } }
    at = min(at + 2, line.size)
  }
}

// After a stray quote, as in `5" disk stack="goroutine`, one that seems to close a string opens
// one.
fn may_open_string(line: [u8], quote_at: Size) -> Bool {
  line[quote_at - 1] is '=' | ':'
    and line.get(quote_at + 1) is some(next)
    and not after_string.has(next)
}

fn value_after_name(line: [u8], name: Span) -> Size? {
  if name.to == line.size { return none }

  colon = line.skip(name.to + 1, blanks)
  if line.get(colon) == ':' { line.skip(colon + 1, blanks) } else { none }
}

const message_names: List<Text> = ["panic", "error", "err", "msg"]

// Returns the first line of the first of those fields that has text, or else nothing.
pub fn Record.message(self) -> Text {
  for name in message_names {
    for field in @fields {
      if field.name != name.bytes { continue }

      text = @text_in(field)
      if not text.is_blank() { return text.trim().cut('\n').0.trim_end() }
    }
  }

  ""
}

fn Record.text_in(self, field: Field) -> Text {
  if @string_in(field) is some(span) { return escapes.text_of(@line[span.from..span.to]) }

  value = @line[field.value_at..]
  if field.is_json or value.starts_with("\{\"") { "" } else { value.cut_in(blanks).0.utf8_lossy() }
}

// A line that Docker wrote: {"log":"text\n","stream":"stderr","time":"..."}
pub data Envelope { stream: List<u8>, lines: List<RawLine> }

// Reads the part of the line that begins at `from`.
pub fn open_envelope(line: RawLine, from: Size) -> Envelope? {
  text = line.bytes[from..]
  if not text.starts_with("\{") or not text.contains(`"stream"`) { return none }

  record = parse(text)
  if record.object_end != text.trim_end().size or record.fields.size != 3 { return none }
  if not record.fields.any(field => field.name == "time".bytes) { return none }

  (log, stream) = (try record.string_named("log"), try record.string_named("stream"))
  unescaped =
    escapes.unescape(text[log.from..log.to], line.positions.part(from + log.from, from + log.to))
  Envelope { stream: text[stream.from..stream.to], lines: unescaped.split() }
}

fn Record.string_named(self, name: Str) -> Span? {
  @string_in(try @fields.first_where(field => field.name == name.bytes))
}

fn Record.string_in(self, field: Field) -> Span? {
  if @line.get(field.value_at) == '"' { string_at(@line, field.value_at) } else { none }
}
