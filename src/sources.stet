// Reads the lines of one of a log's sources, such as one container, as a log of their own.
import ./bare_lines { BareLine }
import ./first_lines { Openers }
import ./lines { RawLine }
import ./quotes
import ./servers
import ./strings
import ./traces { Trace }

pub type Source {
  pub readonly outer: Size?,  // the source whose lines have all but the last of this one's prefixes
  pub readonly line_count: Int = 0,

  // Lines pass through these in turn.
  held: Deque<HeldLine> = Deque(),
  waiting: Deque<BareLine> = Deque(),
  reader: traces.Reader,

  open_openers: List<Size> = [],

  // If sources within this one have had lines since its last, these are the openers among them.
  above: List<Size>? = none,
}
  // No line is passed over.
  claim @line_count == @reader.line_number + @waiting.size + @held.size

// It's held until it's known whether a prefix is on only the first line of its stack.
data HeldLine {
  line: BareLine,
  above: List<Size>?,
  prefix_count: Size?,  // if it's a heading that had any, until the next line has come
}

pub fn Source.new(outer: Size?) -> Source { Source { outer, reader: traces.Reader.new() } }

// The line has lost its prefixes. Returns its index if it's an opener for a first line.
pub fn Source.add_line(
  edit self,
  take line: RawLine,
  prefix_count: Size,
  edit openers: Openers,
) -> Size? {
  var text = line.bytes.utf8_lossy()
  if servers.as_panic(text) is some(message) { text = message }

  opener = if @outer is none { none } else { openers.add(text, edit @open_openers) }

  // A time names no source, so a heading that alone has one is among this source's own lines. With
  // text before it again, it begins a trace.
  if edit @held.last() is some(last) and last.prefix_count.take() is some(count) {
    if count > prefix_count
        and traces.may_follow_first_line(text, traces.as_first_line(last.line.text)) {
      last.line = BareLine.new("TIME {last.line.text}", last.line.positions, last.line.has_end)
    }
  }

  is_prefixed_heading = prefix_count > 0 and traces.as_first_line(text) is :heading(_)
  @held.push_back(HeldLine {
    line: BareLine.new(text, line.positions, line.has_end),
    above: @above.take(),
    prefix_count: if is_prefixed_heading { prefix_count } else { none },
  })

  @line_count += 1
  opener
}

// Call it for each line of a source that's within this one.
pub fn Source.note_inner_line(edit self, opener: Size?) {
  var above = @above.take() else []
  if opener is some(at) { above.push(at) }
  @above = above
}

// Returns none if it needs more lines, or has no more traces. Those in strings go in
// `from_strings`.
pub fn Source.next_trace(
  edit self,
  openers: Openers,
  is_log_read: Bool,
  edit from_strings: List<Trace>,
) -> Trace? {
  claim traces_found() + (old from_strings).size == Int(result is not none) + from_strings.size
  claim if result is some(trace) { was_just_found(trace) }
  claim every trace in from_strings {
    (old from_strings).has(trace) or any strings.traces_in returned found { found.has(trace) }
  }

  claim if is_log_read and result is none { @is_finished() }

  while next_line(edit @held, edit @waiting, openers, is_log_read) is some(line) {
    invariant traces_found() + (old from_strings).size == from_strings.size

    // A message's later lines are blank by now, so no string in any of it is read.
    found = if line.begins_message { [] } else { strings.traces_in(line.text, line.positions) }

    // If such a line is cut short, it may end just as a heading or a frame does.
    text = if found.is_empty() { line.text[..] } else { "other text" }
    from_strings.append(found)

    if line.first_line is some(first) { @reader.add_first_line(first, text) }
    if @reader.add_line(text, line.start(), line.has_end) is some(trace) { return trace }
  }

  if is_log_read { @reader.finish() } else { none }
}

fn next_line(
  edit held: Deque<HeldLine>,
  edit waiting: Deque<BareLine>,
  openers: Openers,
  is_log_read: Bool,
) -> BareLine? {
  claim held.size + waiting.size + Int(result is not none) == (old held).size + (old waiting).size
  claim if is_log_read and result is none { held.is_empty() and waiting.is_empty() }

  loop {
    if quotes.next_line(edit waiting, is_log_read and held.is_empty()) is some(line) { return line }

    edit next = try held.first()
    if next.prefix_count is not none and not is_log_read { return none }
    if edit next.above is some(above) {
      next.line.set_first_line(try openers.choose(next.line.text, edit above, is_log_read))
    }

    HeldLine { line, .. } = held.remove(0)
    waiting.push_back(line)
  }
}

pub spec fn Source.has_same_lines(self, other: Source) -> Bool {
  identical(self, Source { ..other, above: @above })
}

// Its reader has had every line, and has returned every trace that it began.
pub spec fn Source.is_finished(self) -> Bool {
  @reader.line_number == @line_count and @reader.trace is none
}

pub spec fn traces_found() -> Int {
  traces.Reader.add_line.calls.count(call => call.result is some(some(_)))
    + traces.Reader.finish.calls.count(call => call.result is some(some(_)))
}

pub spec fn was_just_found(trace: Trace) -> Bool {
  last traces.Reader.add_line returned some(trace) or last traces.Reader.finish returned some(trace)
}
