// A whole line of one source, without its prefixes.
import ./line_kinds
import ./lines { LogPosition, Positions }
import ./traces { FirstLine }

pub type BareLine {
  pub readonly text: Text,
  pub readonly positions: Positions,
  pub readonly has_end: Bool,                  // false if the log stops in the middle of the line
  pub readonly first_line: FirstLine? = none,  // above it, with a prefix that it lacks

  // A line may be looked at once for each message above it, so these are only worked out once.
  pub readonly indent: Int,
  pub readonly begins_message: Bool,
}

// A blank line counts as indented under anything.
pub const blank_indent = Int.max_value()

pub fn BareLine.new(take text: Text, take positions: Positions, has_end: Bool) -> BareLine {
  indent = if text.is_blank() { blank_indent } else { line_kinds.indent_of(text) }
  begins_message = line_kinds.is_crash_message(text.trim())
  BareLine { text, positions, has_end, indent, begins_message }
}

// Returns where its text begins, after any indent.
pub fn BareLine.start(self) -> LogPosition { @positions.at(line_kinds.indent_of(@text)) }

pub fn BareLine.set_first_line(edit self, first: FirstLine) {
  @first_line = first

  // The heading's prefix isn't indented, so this stack isn't part of a message.
  if first is :heading(_) { @indent = 0 }
}
