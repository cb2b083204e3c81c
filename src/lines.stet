// Lines of text, and where they are in the logs.

// `log` counts the logs from 0, in the order that they're read.
pub data LogPosition { log: Size, line: Int }

pub LogPosition is Ordered

// It's bytes until it's whole and has lost its prefixes.
pub data Line {
  bytes: List<u8>,
  start: LogPosition,
  has_end: Bool,  // false if the log stops in the middle of the line
}

pub fn Line.drop_front(edit self, size: Size) { @bytes.remove_range(0, size) }
