// Takes the prefixes off a log's lines, and gives each line to the source that they name.
import ./first_lines { Openers }
import ./lines { RawLine }
import ./prefixes
import ./records
import ./sources { Source }
import ./strings
import ./traces { Trace }

// Stacked prefixes name a source within a source. `outer` is the index of the one that it's in.
type SourceName { outer: Size, kind: prefixes.Kind, name: List<u8> }

// What a line's prefixes have said so far.
data Route { source: Size = 0, prefix_count: Size = 0, has_journal: Bool = false }

// The pieces that have come of a long line.
data Unfinished { line: RawLine, route: Route }

pub type LogReader {
  sources: List<Source>,  // the first is for lines that name none
  indexes: Map<SourceName, Size> = Map(),
  unfinished: Map<Size, Unfinished> = Map(),  // by source
  openers: Openers,
  pending: List<Size> = [],        // the sources that may have a trace to return
  from_strings: List<Trace> = [],  // found, but not yet returned
  pub readonly line_count: Int = 0,
  pub readonly is_read: Bool = false,
}
  // No source is left unfinished at the end of the log.
  claim if @is_read {
    every at, source in @sources { source.is_finished() or @pending.has(at) }
  }

pub fn LogReader.new() -> LogReader {
  LogReader { sources: [Source.new(none)], openers: Openers.new() }
}

pub fn LogReader.add_line(edit self, take line: RawLine) {
  proved require not @is_read
  claim not @is_read and @line_count == old @line_count + 1
  claim LogReader.unwrap called

  @line_count += 1
  @unwrap(line, Route {})
}

// Takes off the prefixes that are left.
fn LogReader.unwrap(edit self, take line: RawLine, outer: Route) {
  proved require not @is_read
  claim not @is_read and @line_count == old @line_count and @unreturned() == old @unreturned()

  // It's given to one source, unless it's kept as a piece or is an envelope for other lines.
  claim Source.add_line.calls.size == 1
    or LogReader.join returned none
    or records.open_envelope returned some(_)

  if line.bytes.ends_with("\r") { line.bytes.pop() }

  var size: Size = 0, route = outer
  loop {
    size += prefixes.mark_size(line.bytes[size..])
    prefix = prefixes.parse(line.bytes[size..]) else break
    size = line.bytes.size - prefix.rest.size
    @follow(edit route, prefix.kind, prefix.name)

    // A line's later pieces lack the prefixes that are inside this one.
    is_partial = prefix.is_partial
    if prefix.kind is :stream and (is_partial or @unfinished.has(route.source)) {
      line.drop_front(replace(edit size, 0))
      line = @join(line, route, is_partial) else return
    }
  }

  if records.open_envelope(line, size) is some(envelope) {
    @follow(edit route, :stream, envelope.stream)
    for piece in envelope.lines {
      if @join(piece, route, is_partial: not piece.has_end) is some(whole) { @unwrap(whole, route) }
    }

    return
  }

  line.drop_front(size)
  if route.has_journal { restore_tabs(edit line) }
  @deliver(line, route)
}

// Returns the whole line, once this is its last piece.
fn LogReader.join(edit self, take piece: RawLine, route: Route, is_partial: Bool) -> RawLine? {
  line = match take @unfinished.swap_remove(route.source) {
    none => piece
    some(earlier) => joined(earlier.line, piece)
  }

  if not is_partial { return line }

  @unfinished[route.source] = Unfinished { line, route }
  none
}

fn joined(take line: RawLine, next: RawLine) -> RawLine {
  line.append(next)
  line
}

fn restore_tabs(edit line: RawLine) {
  (indent, text) = prefixes.split_journal_indent(line.bytes)
  line.drop_front(line.bytes.size - text.size - indent.size)
  line.bytes[..indent.size].copy_from(indent)
}

fn LogReader.deliver(edit self, take line: RawLine, route: Route) {
  proved require not @is_read

  // No other source gets the line, or has its message or its trace changed.
  claim @sources.size == (old @sources).size
  claim every index, source in old @sources {
    if index == route.source {
      @sources[index].line_count == source.line_count + 1
    } else {
      @sources[index].has_same_lines(source)
    }
  }

  var at = route.source
  opener = @sources[at].add_line(line, route.prefix_count, edit @openers)
  @pending.push(at)
  while @sources[at].outer is some(outer) {
    @sources[outer].note_inner_line(opener)
    at = outer
  }
}

// Adds one more prefix to a route.
fn LogReader.follow(edit self, edit route: Route, kind: prefixes.Kind, name: [u8]) {
  proved require not @is_read

  route.prefix_count += 1
  if kind is :journal { route.has_journal = true }
  if kind is :time { return }

  outer = route.source
  route.source = @indexes.get_or_insert(SourceName { outer, kind, name }, @sources.size)
  if route.source == @sources.size { @sources.push(Source.new(outer)) }
}

// Call it after the last line.
pub fn LogReader.end(edit self) {
  proved require not @is_read

  // This may add a piece to a source that's further in, which has a higher index.
  var at: Size = 0
  while at < @sources.size {
    if @unfinished.swap_remove(at) is some(Unfinished { line, route }) {
      @unwrap(RawLine { ..line, has_end: false }, route)
    }

    at += 1
  }

  @is_read = true
  @pending = List.filled_by(@sources.size, index => index)
}

// Returns none if it needs more lines, or has no more traces. They come in no set order.
pub fn LogReader.next_trace(edit self) -> Trace? {
  claim sources.traces_found() + old @unreturned() == Int(result is not none) + @unreturned()
  claim if result is some(trace) {
    Source.next_trace returned some(trace)
      or (old @from_strings).has(trace)
      or any strings.traces_in returned found { found.has(trace) }
  }

  claim if @is_read and result is none { @is_finished() }
  claim @is_read == old @is_read and @line_count == old @line_count

  loop {
    if @from_strings.pop() is some(trace) { return trace }

    at = try @pending.last()
    if @sources[at].next_trace(@openers, @is_read, edit @from_strings) is some(trace) {
      return trace
    }

    @pending.pop()
  }
}

pub spec fn LogReader.is_finished(self) -> Bool {
  @is_read and @from_strings.is_empty() and every source in @sources { source.is_finished() }
}

pub spec fn LogReader.unreturned(self) -> Int { @from_strings.size }
