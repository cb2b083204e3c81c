// Reads the stacks that structured loggers put in strings.
import ./escapes
import ./lines { RawLine, Positions }
import ./logs { LogReader }
import ./records
import ./sources
import ./traces { Trace }

// Returns the traces of the first string on the line that has any.
pub fn traces_in(text: Str, positions: Positions) -> List<Trace> {
  claim result.size == sources.traces_found()

  // A stack has more than one line, so its string has an escape.
  if not text.has('"') or not text.has('\\') { return [] }

  record = records.parse(text)
  for span in record.strings {
    escaped = text.bytes[span.from..span.to]
    if not escaped.has('\\') { continue }

    log = escapes.unescape(escaped, positions.part(span.from, span.to)).split()
    var found = read_log(log)
    if found.is_empty() { continue }

    message = record.message()
    for edit trace in found {
      if trace.message.is_empty() { trace.message = message }
    }

    return found
  }

  []
}

fn read_log(take log: List<RawLine>) -> List<Trace> {
  claim result.size == sources.traces_found()

  var reader = LogReader.new(), found = List<Trace>()
  for line in take log { reader.add_line(line) }
  reader.end()
  while reader.next_trace() is some(trace) {
    invariant found.size + reader.unreturned() == sources.traces_found() and reader.is_read

    found.push(trace)
  }

  found
}
