// Lines of text, and where they are in the logs.

// `log` counts the logs from 0, in the order that they're read.
pub data LogPosition { log: Size, line: Int }

pub LogPosition is Ordered
