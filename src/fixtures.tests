// Helpers that several modules' tests share.
import ./go_mod { GoMod }
import ./go_source { GoSource }
import ./lines { RawLine, LogPosition, Positions }
import ./logs { LogReader }
import ./releases { Release }
import ./traces { Trace }

// Returns them in the order that they begin.
pub fn read_traces(log: [u8]) -> List<Trace> {
  var reader = LogReader.new(), found = List<Trace>()
  for at, bytes in log.split_inclusive('\n') {
    positions = Positions.new(LogPosition { log: 0, line: at + 1 })
    reader.add_line(RawLine { bytes: bytes.cut('\n').0, positions, has_end: bytes.ends_with("\n") })
    while reader.next_trace() is some(trace) { found.push(trace) }
  }

  reader.end()
  while reader.next_trace() is some(trace) { found.push(trace) }
  found.sorted_by(trace => trace.start)
}

// Writes a trace from lines such as "main.main /build/main.go:7", with the innermost frame first. A
// frame that was inlined is written as "main.pay(...) /build/main.go:9".
pub fn log_of(frames: [Str]) -> Text {
  var log = "goroutine 1 [running]:\n"
  for frame in frames {
    is_inlined = frame.contains("(...) ")
    log.add(if is_inlined { frame.replace(" ", "\n\t") } else { frame.replace(" ", "()\n\t") })
    log.add(if is_inlined { "\n" } else { " +0x1d\n" })
  }

  log
}

pub fn trace_of(frames: [Str]) -> Trace { read_traces(log_of(frames))[0] }

// Each file is a path and its source.
pub fn release_of(name: Str, files: [(Str, Str)], module: Str = "a.io/shop") -> Release {
  var release = Release.new(name, GoMod { module })
  for (path, source) in files { release.add_file(path, Frozen.of(GoSource.parse(source))) }
  release
}
