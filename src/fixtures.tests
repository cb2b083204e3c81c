// Helpers that several modules' tests share.
import ./go_mod { GoMod }
import ./go_source { GoSource }
import ./lines { LogPosition }
import ./quotes
import ./releases { Release }
import ./traces { Trace }

pub fn read_traces(log: Str) -> List<Trace> {
  var reader = traces.Reader.new(), waiting = Deque<quotes.Line>(), found = List<Trace>()
  lines = log.split('\n').list()
  for at, text in lines {
    is_last = at == lines.size - 1
    waiting.push_back(quotes.Line.new(text, LogPosition { log: 0, line: at + 1 }, not is_last))
    while quotes.next_line(edit waiting, is_last) is some(line) {
      if reader.add_line(line.text, line.start, line.has_end) is some(trace) { found.push(trace) }
    }
  }

  if reader.finish() is some(trace) { found.push(trace) }
  found
}

// Writes a trace from lines such as "main.main /build/main.go:7", with the innermost frame first.
pub fn log_of(frames: [Str]) -> Text {
  var log = "goroutine 1 [running]:\n"
  for frame in frames { log.add("{frame.replace(" ", "()\n\t")} +0x1d\n") }
  log
}

pub fn trace_of(frames: [Str]) -> Trace { read_traces(log_of(frames))[0] }

// Each file is a path and its source.
pub fn release_of(name: Str, files: [(Str, Str)], module: Str = "a.io/shop") -> Release {
  var release = Release.new(name, GoMod { module })
  for (path, source) in files { release.add_file(path, Frozen.of(GoSource.parse(source))) }
  release
}
