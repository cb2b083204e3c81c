// A whole line of one source, without its prefixes, and what the lines around it have shown of it.
import ./line_kinds { Heading, Kind, Location, State }
import ./lines { LogPosition, Positions }
import ./races

pub type BareLine {
  pub readonly text: Text,
  pub readonly positions: Positions,
  has_end: Bool,  // false if the log stops in the middle of the line
  pub readonly role: Role = :as_written,
  pub readonly first_line: FirstLine? = none,  // another source's, which is just above this one

  // A line may be looked at once for each message above it, so these are only worked out once.
  pub readonly indent: Int,
  pub readonly begins_message: Bool,
}

pub type Role =
  | as_written
  | prefixed_heading(State)  // it had a prefix that the frames below it lack
  | has_stack_in_string  // that's read apart. If it's cut short, it may end just as a frame does.

// A line with a prefix that the lines below it lack, which may be the first line of their stack.
pub type FirstLine = heading(State) | message(is_panic: Bool) | other_text

// A blank line counts as indented under anything.
pub const blank_indent = Int.max_value()

pub fn BareLine.new(take text: Text, take positions: Positions, has_end: Bool) -> BareLine {
  indent = if text.is_blank() { blank_indent } else { line_kinds.indent_of(text) }
  begins_message = line_kinds.is_crash_message(text.trim())
  BareLine { text, positions, has_end, indent, begins_message }
}

// Returns where its text begins, after any indent.
pub fn BareLine.start(self) -> LogPosition { @positions.at(line_kinds.indent_of(@text)) }

pub fn BareLine.kind(self) -> Kind {
  match @role {
    :as_written => line_kinds.kind_of(@text.trim())
    :prefixed_heading(_) if races.is_heading(@text.trim()) => :race_heading
    :prefixed_heading(state) => :heading(Heading { state, has_prefix: true })
    :has_stack_in_string => :other_text
  }
}

// If the log stops on this line, only an offset shows that the line number is whole.
pub fn BareLine.location(self) -> Location? {
  if @role is not :as_written { return none }

  at = try line_kinds.parse_location(@text.trim())
  if at.has_offset or @has_end { at } else { none }
}

// A prefix isn't indented, so a stack whose heading has one isn't part of a message.
pub fn BareLine.mark_prefixed_heading(edit self, state: State) {
  (@role, @indent, @begins_message) = (:prefixed_heading(state), 0, false)
}

pub fn BareLine.set_first_line(edit self, first: FirstLine) {
  @first_line = first
  if first is :heading(_) { @indent = 0 }
}

pub fn BareLine.mark_stack_in_string(edit self) { @role = :has_stack_in_string }
