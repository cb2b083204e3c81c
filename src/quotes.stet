// Keeps a stack that's quoted in a crash's message from being read as a trace.
//
// Go indents a message's later lines, but people also indent a whole trace under its message. Only
// what follows tells the two apart, so such lines wait here until that has been read.
import ./bare_lines { BareLine, blank_indent }
import ./line_kinds

// Returns the first of the waiting lines, or none if more of the log has to be read first. The
// later lines of a message are returned blank.
pub fn next_line(edit waiting: Deque<BareLine>, is_log_read: Bool) -> BareLine? {
  // No line is dropped, and none is left waiting at the end of the log.
  claim waiting.size + Int(result is not none) == (old waiting).size
  claim if is_log_read and result is none { waiting.is_empty() }

  first = try waiting.first()
  if first.begins_message {
    is_undecided = waiting.size == 1 or waiting[waiting.size - 1].indent > first.indent
    if is_undecided and not is_log_read { return none }

    for at in 1..message_size(waiting) {
      waiting[at] = BareLine.new("", waiting[at].positions, true)
    }
  }

  waiting.pop_front()
}

// Returns how many lines the message at the front has. It goes on until its own stack, which is
// indented less than all its later lines. With no such stack, it's just the one line.
fn message_size(waiting: Deque<BareLine>) -> Size {
  require not waiting.is_empty()
  claim 1 <= result <= waiting.size

  var size: Size = 1, least_indent = blank_indent
  for at in 1..waiting.size {
    line = waiting[at]
    if line.indent >= least_indent { continue }

    least_indent = line.indent
    if line.role is :as_written
        and line_kinds.may_follow_message(line.text.trim(), waiting[0].text.trim()) {
      size = at
    }

    if line.indent <= waiting[0].indent { break }
  }

  size
}
