// Reads the lines of one of a log's sources, such as one container, as a log of their own.
import ./bare_lines { BareLine }
import ./first_lines { Openers, Queue }
import ./lines { RawLine }
import ./quotes
import ./servers
import ./strings
import ./traces { Trace }

pub type Source {
  pub readonly outer: Size?,  // the source whose lines have all but the last of this one's prefixes
  pub readonly line_count: Int = 0,

  // Lines pass through these in turn.
  held: Queue,  // until it's known if a prefix is on only a stack's first line
  waiting: Deque<BareLine> = Deque(),  // until it's known if they're quoted in a message
  reader: traces.Reader,
}
  // No line is passed over.
  claim @line_count == @reader.line_number + @waiting.size + @held.size()

pub fn Source.new(outer: Size?) -> Source {
  Source { outer, held: Queue.new(is_inner: outer is not none), reader: traces.Reader.new() }
}

// The line has lost its prefixes. Returns its index among the openers, if it's one.
pub fn Source.add_line(
  edit self,
  take line: RawLine,
  prefix_count: Size,
  edit openers: Openers,
) -> Size? {
  var text = line.bytes.utf8_lossy()
  if servers.as_panic(text) is some(message) { text = message }

  @line_count += 1
  @held.push(BareLine.new(text, line.positions, line.has_end), prefix_count, edit openers)
}

// Call it for each line of a source that's within this one.
pub fn Source.note_inner_line(edit self, opener: Size?) { @held.note_inner_line(opener) }

// Returns none if it needs more lines, or has no more traces. Those in strings go in
// `from_strings`.
pub fn Source.next_trace(
  edit self,
  openers: Openers,
  is_log_read: Bool,
  edit from_strings: List<Trace>,
) -> Trace? {
  claim traces_found() + (old from_strings).size == Int(result is not none) + from_strings.size
  claim if result is some(trace) { was_just_found(trace) }
  claim every trace in from_strings {
    (old from_strings).has(trace) or any strings.traces_in returned found { found.has(trace) }
  }

  claim if is_log_read and result is none { @is_finished() }

  loop {
    invariant traces_found() + (old from_strings).size == from_strings.size

    var line = next_line(edit @held, edit @waiting, openers, is_log_read) else break

    // A message's later lines are blank by now, so no string in any of it is read.
    found = if line.begins_message { [] } else { strings.traces_in(line.text, line.positions) }
    if not found.is_empty() { line.mark_stack_in_string() }
    from_strings.append(found)

    if @reader.add_line(line) is some(trace) { return trace }
  }

  if is_log_read { @reader.finish() } else { none }
}

fn next_line(
  edit held: Queue,
  edit waiting: Deque<BareLine>,
  openers: Openers,
  is_log_read: Bool,
) -> BareLine? {
  claim held.size() + waiting.size + Int(result is not none)
    == (old held).size() + (old waiting).size
  claim if is_log_read and result is none { held.size() == 0 and waiting.is_empty() }

  loop {
    if quotes.next_line(edit waiting, is_log_read and held.size() == 0) is some(line) {
      return line
    }

    waiting.push_back(try held.pop(openers, is_log_read))
  }
}

pub spec fn Source.has_same_lines(self, other: Source) -> Bool {
  identical(self, Source { ..other, held: @held }) and @held.has_same_lines(other.held)
}

// Its reader has had every line, and has returned every trace that it began.
pub spec fn Source.is_finished(self) -> Bool {
  @reader.line_number == @line_count and @reader.trace is none
}

pub spec fn traces_found() -> Int {
  traces.Reader.add_line.calls.count(call => call.result is some(some(_)))
    + traces.Reader.finish.calls.count(call => call.result is some(some(_)))
}

pub spec fn was_just_found(trace: Trace) -> Bool {
  last traces.Reader.add_line returned some(trace) or last traces.Reader.finish returned some(trace)
}
