// Keeps a stack that's quoted in a crash's message from being read as a trace.
//
// Go indents a message's later lines, but people also indent a whole trace under its message. Only
// what follows tells the two apart, so such lines wait here until that has been read.
import ./traces

// `has_end` is false if the log stops in the middle of the line.
pub data Line { text: Text, has_end: Bool }

// Returns the first of the waiting lines, or none if more of the log has to be read first. The
// later lines of a message are returned blank.
pub fn next_line(edit waiting: Deque<Line>, is_log_read: Bool) -> Line? {
  // No line is dropped, and none is left waiting at the end of the log.
  claim waiting.size + Int(result is not none) == (old waiting).size
  claim if is_log_read and result is none { waiting.is_empty() }

  first = try waiting.first()
  if traces.is_crash_message(first.text.trim()) {
    is_undecided = waiting.size == 1 or is_under(waiting[waiting.size - 1], first)
    if is_undecided and not is_log_read { return none }

    for at in 1..message_size(waiting) { waiting[at].text.clear() }
  }

  waiting.pop_front()
}

// Returns how many lines the message at the front has. It goes on until its own stack, which is
// indented less than all its later lines. With no such stack, it's just the one line.
fn message_size(lines: Deque<Line>) -> Size {
  require not lines.is_empty()
  claim 1 <= result <= lines.size

  var size: Size = 1, least_indent = Int.max_value()
  for at in 1..lines.size {
    line = lines[at]
    if line.text.is_blank() or traces.indent_of(line.text) >= least_indent { continue }

    least_indent = traces.indent_of(line.text)
    if traces.may_follow_message(line.text.trim(), lines[0].text.trim()) { size = at }
    if not is_under(line, lines[0]) { break }
  }

  size
}

fn is_under(line: Line, above: Line) -> Bool {
  line.text.is_blank() or traces.indent_of(line.text) > traces.indent_of(above.text)
}
