// Helpers that several modules' tests share.
import ./traces { Trace }

pub fn read_traces(log: Str) -> List<Trace> {
  var reader = traces.Reader.new(), found = List<Trace>()
  lines = log.split('\n').list()
  for at, line in lines {
    if reader.add_line(line, at < lines.size - 1) is some(trace) { found.push(trace) }
  }

  if reader.finish() is some(trace) { found.push(trace) }
  found
}
