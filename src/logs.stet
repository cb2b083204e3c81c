// Takes the prefixes off a log's lines, and gives each line to the source that they name.
import ./first_lines { Candidates }
import ./lines { Line }
import ./prefixes { Prefix }
import ./sources { Source }
import ./traces { Trace }

// Stacked prefixes name a source within a source. `outer` is the index of the one that it's in.
type SourceName { outer: Size, kind: prefixes.Kind, name: List<u8> }

pub type LogReader {
  sources: List<Source>,  // the first is for lines that name none
  indexes: Map<SourceName, Size> = Map(),
  candidates: Candidates,
  pending: List<Size> = [],  // the sources that may have a trace to return
  pub readonly is_read: Bool = false,
}

pub fn LogReader.new() -> LogReader {
  LogReader { sources: [Source.new(none)], candidates: Candidates.new() }
}

pub fn LogReader.add_line(edit self, take line: Line) {
  if line.bytes.ends_with("\r") { line.bytes.pop() }

  var at: Size = 0
  var prefix_count: Size = 0
  var is_from_journal = false
  var rest = prefixes.without_mark(line.bytes)
  while prefixes.parse(rest) is some(prefix) {
    at = @source_of(prefix, at)
    prefix_count += 1
    if prefix.kind is :journal { is_from_journal = true }
    rest = prefixes.without_mark(prefix.rest)
  }

  line.drop_front(line.bytes.size - rest.size)
  if is_from_journal {
    (indent, text) = prefixes.split_journal_indent(line.bytes)
    line.bytes = concat([indent, text])
  }

  candidate = @sources[at].add_line(line, prefix_count, edit @candidates)
  @pending.push(at)
  while @sources[at].outer is some(outer) {
    @sources[outer].note_inner_line(candidate)
    at = outer
  }
}

fn LogReader.source_of(edit self, prefix: Prefix, outer: Size) -> Size {
  if prefix.kind is :time { return outer }

  at = @indexes.get_or_insert(
    SourceName { outer, kind: prefix.kind, name: prefix.name },
    @sources.size,
  )
  if at == @sources.size { @sources.push(Source.new(outer)) }
  at
}

// Call it after the last line.
pub fn LogReader.end(edit self) {
  @is_read = true
  @pending = List.filled_by(@sources.size, at => at)
}

// Returns none if it needs more lines, or has no more traces. They come in the order that they end.
pub fn LogReader.next_trace(edit self) -> Trace? {
  claim sources.traces_found() == Int(result is not none)
  claim if result is some(trace) { sources.was_just_found(trace) }
  claim if @is_read and result is none { @is_finished() }

  loop {
    at = try @pending.last()
    if @sources[at].next_trace(@candidates, @is_read) is some(trace) { return trace }
    @pending.pop()
  }
}

pub spec fn LogReader.is_finished(self) -> Bool {
  @is_read and every source in @sources { source.is_finished() }
}
