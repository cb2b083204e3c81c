// Recognizes the line that net/http logs when it recovers a handler's panic.
import ./records

const marker = ": panic serving "

// Returns "panic: TEXT", with the same indent, for a line that has "http: panic serving ADDRESS:
// TEXT" outside its strings.
pub fn as_panic(line: Str) -> Text? {
  if not line.contains(marker) { return none }

  var from: Size = 0
  for span in records.parse(line).strings {
    if panic_in(line, from, span.from) is some(found) { return found }
    from = span.to
  }

  panic_in(line, from, line.size)
}

// The panic's own text may go on past `to`.
fn panic_in(line: Str, from: Size, to: Size) -> Text? {
  for offset in line[from..to].bytes.find_all_bytes(marker) {
    at = from + offset
    if not line[..at].ends_with("http") and not line[..at].ends_with("http2") { continue }

    (address, some(text)) = line[at + marker.size..].cut(' ') else continue
    if address.ends_with(":") {
      return "{line[..line.size - line.trim_start().size]}panic: {text}"
    }
  }

  none
}
