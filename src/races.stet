// How a report from Go's race detector differs from a traceback.
import ./traces { Frame }

pub const warning = "WARNING: DATA RACE"

pub fn begins_or_ends_report(line: Str) -> Bool { line == warning or line == "==================" }

// These are lines such as "Read at 0x5ce450 by goroutine 7:" and "Goroutine 7 (running) created
// at:".
pub fn is_heading(line: Str) -> Bool {
  line.ends_with(":")
    and ((line.contains(" at 0x") and line.contains(" by ") and line.contains("goroutine"))
      or (line.starts_with("Goroutine ") and line.ends_with(" created at:")))
}

// A frame's location is six spaces in from its heading, unless the report has lost its indentation.
// A traceback that follows a report which was cut short has a tab there.
pub fn is_location_indent(indent: Int, heading_indent: Int) -> Bool {
  indent == heading_indent + 6 or indent == 0
}

// The detector spells out type arguments, where a traceback has [...].
pub fn traceback_name(name: Str) -> Text {
  (before, some(rest)) = name.cut('[') else return name
  "{before}[...]{rest.cut_last(']').1 else ""}"
}

// The detector keeps its own record of each stack, and that isn't always a chain of calls. It lacks
// the caller of a function in assembly. And the frames that a recovered panic unwound stay in it,
// between two frames of the function that carried on.
pub fn mark_gaps(edit frames: [Frame]) {
  claim every at, frame in old frames {
    frames[at] == frame or frames[at] == Frame { ..frame, calls_previous: false }
  }

  var stack = 0, keys = List<(Int, Text)>(), counts = Map<(Int, Text), Int>()
  for frame in frames {
    if not frame.calls_previous { stack += 1 }
    keys.push((stack, frame.function))
    counts.increment((stack, frame.function))
  }

  for at in 1..frames.size {
    if counts[keys[at - 1]] > 1 or frames[at - 1].file.ends_with(".s") {
      frames[at].calls_previous = false
    }
  }
}
