// Reads the lines of one of a log's sources, such as one container, as a log of their own.
import ./lines { Line }
import ./quotes
import ./traces { Trace }

pub type Source {
  line_count: Int = 0,
  waiting: Deque<quotes.Line> = Deque(),  // not yet given to the reader
  reader: traces.Reader,
}
  // No line is passed over.
  claim @line_count == @reader.line_number + @waiting.size

pub fn Source.new() -> Source { Source { reader: traces.Reader.new() } }

// The line has lost its prefixes.
pub fn Source.add_line(edit self, take line: Line) {
  @waiting.push_back(quotes.Line.new(line.bytes.utf8_lossy(), line.start, line.has_end))
  @line_count += 1
}

// Returns none if it needs more lines, or has no more traces.
pub fn Source.next_trace(edit self, is_log_read: Bool) -> Trace? {
  claim traces_found() == Int(result is not none)
  claim if result is some(trace) { was_just_found(trace) }
  claim if is_log_read and result is none { @is_finished() }

  while quotes.next_line(edit @waiting, is_log_read) is some(line) {
    invariant traces_found() == 0

    if @reader.add_line(line.text, line.start, line.has_end) is some(trace) { return trace }
  }

  if is_log_read { @reader.finish() } else { none }
}

// Its reader has had every line, and has returned every trace that it began.
pub spec fn Source.is_finished(self) -> Bool {
  @reader.line_number == @line_count and @reader.trace is none
}

pub spec fn traces_found() -> Int {
  traces.Reader.add_line.calls.count(call => call.result is some(some(_)))
    + traces.Reader.finish.calls.count(call => call.result is some(some(_)))
}

pub spec fn was_just_found(trace: Trace) -> Bool {
  last traces.Reader.add_line returned some(trace) or last traces.Reader.finish returned some(trace)
}
