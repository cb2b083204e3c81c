// Finds the stacks that have a prefix on only their first line.
//
// That line is another source's, so it looks just like one of a trace that's mixed in with these
// lines. The difference is that its own source never goes on with it, which may not be known until
// the log ends.
import ./line_kinds
import ./traces { FirstLine }

type Fate =
  | unknown
  | continued  // its own source went on to a frame or a blank line
  | abandoned

data Opener { line: FirstLine, fate: Fate = :unknown }

// The lines in a log that may open another source's stack: the headings and messages that have a
// prefix. They're known by their indexes.
pub type Openers { all: List<Opener> = [] }

pub fn Openers.new() -> Openers { Openers {} }

// Looks at a source's next line, and returns its index if it's an opener. `open` is that source's
// openers whose fate isn't known.
pub fn Openers.add(edit self, text: Str, edit open: List<Size>) -> Size? {
  line = traces.as_first_line(text)
  if line is :other_text {
    if not open.is_empty() and (text.is_blank() or line_kinds.is_location(text)) {
      @settle(edit open, :continued)
    }

    return none
  }

  // A message shares the fate of the heading that follows it.
  is_own_heading = line is :heading(_) and open is [last] and @all[last].line is :message(_)
  if not is_own_heading { @settle(edit open, :abandoned) }

  open.push(@all.size)
  @all.push(Opener { line })
  open.last()
}

fn Openers.settle(edit self, edit open: List<Size>, fate: Fate) {
  for at in open { @all[at].fate = fate }
  open.clear()
}

// Returns what may be the first line of the stack that `text` is in, or none if that isn't known
// yet. `above` is the openers since its source's last line. Those that are ruled out are
// removed.
pub fn Openers.choose(self, text: Str, edit above: List<Size>, is_log_read: Bool) -> FirstLine? {
  claim if is_log_read { result is not none }

  while above.last() is some(at) {
    Opener { line, fate } = @all[at]
    if fate is not :continued and traces.may_follow_first_line(text, line) {
      return if fate is :abandoned or is_log_read { line } else { none }
    }

    above.pop()
  }

  :other_text
}
