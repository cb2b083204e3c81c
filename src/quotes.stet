// Keeps a stack that's quoted in a crash's message from being read as a trace.
//
// Go indents a message's later lines, but people also indent a whole trace under its message. Only
// what follows tells the two apart, so such lines wait here until that has been read.
import ./line_kinds
import ./lines { LogPosition, Positions }
import ./traces { FirstLine }

pub type Line {
  pub readonly text: Text,
  pub readonly positions: Positions,
  pub readonly has_end: Bool,                  // false if the log stops in the middle of the line
  pub readonly first_line: FirstLine? = none,  // above it, with a prefix that it lacks

  // A line may be looked at once for each message above it, so these are only worked out once.
  indent: Int,
  pub readonly begins_message: Bool,
}

// A blank line counts as indented under anything.
const blank_indent = Int.max_value()

pub fn Line.new(take text: Text, take positions: Positions, has_end: Bool) -> Line {
  indent = if text.is_blank() { blank_indent } else { line_kinds.indent_of(text) }
  begins_message = line_kinds.is_crash_message(text.trim())
  Line { text, positions, has_end, indent, begins_message }
}

// Returns where its text begins, after any indent.
pub fn Line.start(self) -> LogPosition { @positions.at(line_kinds.indent_of(@text)) }

pub fn Line.set_first_line(edit self, first: FirstLine) {
  @first_line = first

  // The heading's prefix isn't indented, so this stack isn't part of a message.
  if first is :heading(_) { @indent = 0 }
}

// Returns the first of the waiting lines, or none if more of the log has to be read first. The
// later lines of a message are returned blank.
pub fn next_line(edit waiting: Deque<Line>, is_log_read: Bool) -> Line? {
  // No line is dropped, and none is left waiting at the end of the log.
  claim waiting.size + Int(result is not none) == (old waiting).size
  claim if is_log_read and result is none { waiting.is_empty() }

  first = try waiting.first()
  if first.begins_message {
    is_undecided = waiting.size == 1 or waiting[waiting.size - 1].indent > first.indent
    if is_undecided and not is_log_read { return none }

    for at in 1..message_size(waiting) { waiting[at] = Line.new("", waiting[at].positions, true) }
  }

  waiting.pop_front()
}

// Returns how many lines the message at the front has. It goes on until its own stack, which is
// indented less than all its later lines. With no such stack, it's just the one line.
fn message_size(waiting: Deque<Line>) -> Size {
  require not waiting.is_empty()
  claim 1 <= result <= waiting.size

  var size: Size = 1, least_indent = blank_indent
  for at in 1..waiting.size {
    line = waiting[at]
    if line.indent >= least_indent { continue }

    least_indent = line.indent
    if line_kinds.may_follow_message(line.text.trim(), waiting[0].text.trim()) { size = at }
    if line.indent <= waiting[0].indent { break }
  }

  size
}
