// Finds the stacks that have a prefix on only their first line, as a logger writes them when it's
// given a whole stack. Each source's lines wait in a Queue until that's known of them.
//
// A time names no source, so a heading that has only that is one of the stack's own source's lines,
// and the next line settles it. Any other prefix makes the first line another source's, so it looks
// just like one of a trace that's mixed in. The difference is that its own source never goes on
// with it, which may not be known until the log ends.
import ./bare_lines { BareLine, FirstLine }
import ./line_kinds

pub type Queue {
  is_inner: Bool,  // its source is within another
  held: Deque<HeldLine> = Deque(),
  open: List<Size> = [],  // its own openers whose fate isn't known

  // If sources within this one have had lines since its last, these are the openers among them.
  above: List<Size>? = none,
}

data HeldLine {
  line: BareLine,
  prefix_count: Size,
  as_first_line: FirstLine,  // what it would be to a stack below it
  above: List<Size>?,
}

pub fn Queue.new(is_inner: Bool) -> Queue {
  claim result.size() == 0

  Queue { is_inner }
}

pub fn Queue.size(self) -> Size { @held.size }

// Returns the line's index among the openers, if it's one.
pub fn Queue.push(
  edit self,
  take line: BareLine,
  prefix_count: Size,
  edit openers: Openers,
) -> Size? {
  claim @size() == old @size() + 1

  first: FirstLine = if prefix_count == 0 { :other_text } else { as_first_line(line.text) }
  opener = if @is_inner { openers.add(line.text, first, edit @open) } else { none }
  @held.push_back(HeldLine { line, prefix_count, as_first_line: first, above: @above.take() })
  opener
}

// Call it for each line of a source that's within this one.
pub fn Queue.note_inner_line(edit self, opener: Size?) {
  claim @has_same_lines(old self)

  var above = @above.take() else []
  if opener is some(at) { above.push(at) }
  @above = above
}

pub spec fn Queue.has_same_lines(self, other: Queue) -> Bool {
  identical(self, Queue { ..other, above: @above })
}

// Returns the oldest line, marked with what it is to such a stack, or none if more of the log has
// to be read first.
pub fn Queue.pop(edit self, openers: Openers, is_log_read: Bool) -> BareLine? {
  claim @size() + Int(result is not none) == old @size()
  claim if is_log_read and result is none { @size() == 0 }

  if (try @held.first()).as_first_line is :heading(state) {
    if @held.size == 1 and not is_log_read { return none }
    if @held.size > 1 and is_first_line_of(@held[0], @held[1]) {
      @held[0].line.mark_prefixed_heading(state)
    }
  }

  edit next = @held[0]
  if edit next.above is some(above) {
    next.line.set_first_line(try openers.choose(next.line.text, edit above, is_log_read))
  }

  HeldLine { line, .. } = @held.remove(0)
  line
}

fn is_first_line_of(first: HeldLine, below: HeldLine) -> Bool {
  first.prefix_count > below.prefix_count and may_follow(below.line.text, first.as_first_line)
}

fn as_first_line(raw_line: Str) -> FirstLine {
  if line_kinds.is_crash_message(raw_line.trim_end()) {
    return :message(raw_line.starts_with("panic"))
  }

  heading = line_kinds.parse_heading(raw_line.trim()) else return :other_text
  :heading(heading.state)
}

fn may_follow(raw_line: Str, first: FirstLine) -> Bool {
  line = raw_line.trim()
  if first is :heading(_) { return line_kinds.parse_function(line) is not none }

  if line_kinds.may_be_innermost(line) { return true }

  // A panic's own goroutine is running, which begins a trace anyway.
  first is :message(false) and (line.is_empty() or line_kinds.parse_heading(line) is not none)
}

// The lines in a log that may open another source's stack: the headings and messages whose prefix
// names a source. They're known by their indexes.
pub type Openers { all: List<Opener> = [] }

data Opener { line: FirstLine, fate: Fate = :unknown }

type Fate =
  | unknown
  | continued  // its own source went on to a frame or a blank line
  | abandoned

pub fn Openers.new() -> Openers { Openers {} }

// Looks at a source's next line, and returns its index if it's an opener. `open` is that source's
// openers whose fate isn't known.
fn Openers.add(edit self, text: Str, line: FirstLine, edit open: List<Size>) -> Size? {
  if line is :other_text {
    if not open.is_empty() and (text.is_blank() or line_kinds.is_location(text)) {
      @settle(edit open, :continued)
    }

    return none
  }

  // A message shares the fate of the heading that follows it.
  is_own_heading = line is :heading(_) and open is [last] and @all[last].line is :message(_)
  if not is_own_heading { @settle(edit open, :abandoned) }

  open.push(@all.size)
  @all.push(Opener { line })
  open.last()
}

fn Openers.settle(edit self, edit open: List<Size>, fate: Fate) {
  for at in open { @all[at].fate = fate }
  open.clear()
}

// Returns what may be the first line of the stack that `text` is in, or none if that isn't known
// yet. `above` is the openers since its source's last line. Those that are ruled out are removed.
fn Openers.choose(self, text: Str, edit above: List<Size>, is_log_read: Bool) -> FirstLine? {
  claim if is_log_read { result is not none }

  while above.last() is some(at) {
    Opener { line, fate } = @all[at]
    if fate is not :continued and may_follow(text, line) {
      return if fate is :abandoned or is_log_read { line } else { none }
    }

    above.pop()
  }

  :other_text
}
