import json
import random
import ./fixtures { read_traces }
import ./printouts { Printout, frame, running, waiting }

// One way to wrap a source's lines. Each names another source, and so does any stack of them.
type Wrapper =
  | stderr
  | stdout
  | docker
  | journal
  | other_process
  | phone
  | other_tag
  | pod
  | service

const time = "2027-01-08T10:00:01.123Z"

// A line of the log. If one of its source's bare lines has its first word here, `mark` says which.
data Wrapped { bytes: List<u8>, mark: Mark? }

// `to_end` is how many bytes the wrapped line has from that word on.
data Mark { process: Int, bare_line: Int, to_end: Int }

fn Wrapper.wrap(self, line: Wrapped, edit rng: random.Rng) -> List<Wrapped> {
  if self is not :stderr | :stdout | :docker or rng.below(3) > 0 {
    return [@wrap_piece(line, false, edit rng)]
  }

  (front, back) = split(line, rng.below(line.bytes.size + 1))
  [@wrap_piece(front, true, edit rng)] + @wrap(back, edit rng)
}

fn split(line: Wrapped, at: Size) -> (Wrapped, Wrapped) {
  var front = Wrapped { bytes: line.bytes[..at], mark: none }
  var back = Wrapped { bytes: line.bytes[at..], mark: line.mark }
  if line.mark is some(mark) and mark.to_end > back.bytes.size {
    (front.mark, back.mark) = (Mark { ..mark, to_end: mark.to_end - back.bytes.size }, none)
  }

  (front, back)
}

fn Wrapper.wrap_piece(self, line: Wrapped, is_partial: Bool, edit rng: random.Rng) -> Wrapped {
  var text = copy line.bytes
  date = if rng.below(2) == 0 { time } else { "Jan  8 10:00:01" }
  prefix: Text = match self {
    :stderr | :stdout => "{time} {@name} {if is_partial { "P" } else { "F" }} "
    :docker => return in_envelope(line, is_partial)
    :journal => "{date} host shop[12]: "
    :other_process => "{date} host shop[13]: "
    :phone => "01-08 10:00:01.123  12  3{rng.below(9)} E Go  : "
    :other_tag => "01-08 10:00:01.123  12  34 I Shop: "
    :pod => "[pod/web-1/app] "
    :service => "web-1{" ".repeat(1 + rng.below(3))}| "
  }

  if self is :journal and text.starts_with("\t") { text = text.replace_first("\t", "#011") }
  is_trimmed = text.is_empty() and rng.below(2) == 0
  Wrapped { ..line, bytes: concat([if is_trimmed { prefix.trim_end() } else { prefix }, text]) }
}

// Its stream has a name of its own, to keep it apart from the other wrappers'.
fn in_envelope(line: Wrapped, is_partial: Bool) -> Wrapped {
  text = "{line.bytes.utf8_lossy()}{if is_partial { "" } else { "\n" }}"
  Wrapped {
    bytes: envelope_of(text).bytes,
    mark: line.mark.map(mark => {
      from_word = text[line.bytes.size - mark.to_end..]
      Mark { ..mark, to_end: envelope_of(from_word).size - `{"log":"`.size }
    }),
  }
}

fn envelope_of(text: Str) -> Text { `{"log":` + json.quote(text) + `,"stream":"tty","time":"t"}` }

type Printouts = List<Printout> where it.size <= 4
type Wrappers = List<Wrapper> where it.size <= 3  // the outermost comes first
data Process { printouts: Printouts, wrappers: Wrappers, is_timed: Bool }
type Processes = List<Process> where it.size <= 4

fn Process.bare_text(self) -> Text { @printouts.map(printout => printout.example().0).join("") }

fn Process.lines(self, number: Int) -> List<Wrapped> {
  var wrapped = List<Wrapped>()
  for at, text in @bare_text().lines() {
    bytes = concat([if @is_timed { "{time} " } else { "" }, text])
    mark = Mark { process: number, bare_line: at + 1, to_end: text.trim_start().size }
    wrapped.push(Wrapped { bytes, mark })
  }

  wrapped
}

// Mixes the lines of the `chosen` processes, which share their first `depth` wrappers. Lines are
// mixed before they're wrapped, so a stream has nothing between the pieces of one.
fn mixed(all: [Process], chosen: [Int], depth: Size, edit rng: random.Rng) -> List<Wrapped> {
  var printed = List<Deque<Wrapped>>(), turns = List<Int>()
  for next, inside in chosen.group_by(at => all[at].wrappers.get(depth).map(it => it)) {
    own = match next {
      none => all[inside[0]].lines(inside[0])
      some(wrapper) =>
        mixed(all, inside, depth + 1, edit rng).flat_map(line => wrapper.wrap(line, edit rng))
    }

    turns.grow_by(own.size, printed.size)
    printed.push(Deque.of(own))
  }

  rng.shuffle(edit turns)
  turns.map(turn => printed[turn].remove(0))
}

// All that the report takes from a trace.
data Seen { line: Int, message: Text, frames: List<traces.Frame>, crashed_count: Size }

fn seen(trace: Trace, line: Int) -> Seen {
  Seen { line, message: trace.message, frames: trace.frames, crashed_count: trace.crashed_count }
}

fn expect_bare_traces(processes: [Process], seed: u64) {
  var rng = random.new(seed), log = List<u8>(), numbers = Map<(Int, Int), Int>()
  line_end = if rng.below(2) == 0 { "\n" } else { "\r\n" }
  for at, line in mixed(processes, List.filled_by(processes.size, it => it), 0, edit rng) {
    log += concat([line.bytes, line_end])
    if line.mark is some(mark) { numbers[(mark.process, mark.bare_line)] = at + 1 }
  }

  var expected = List<Seen>()
  for at, process in processes {
    for trace in read_traces(process.bare_text()) {
      expected.push(seen(trace, numbers[(at, trace.start.line)]))
    }
  }

  expect read_traces(log).map(trace => seen(trace, trace.start.line))
    == expected.sorted_by(trace => trace.line)
}

test "however lines are wrapped and mixed, the traces are those of each source's bare text" (
  processes: Processes,
  seed: u64,
) {
  // Processes that share a source can't be told apart.
  sharing = processes.group_by(process => process.wrappers)
  expect_bare_traces(sharing.values().map(same => same[0]), seed)
}

test "each printout is read as itself beside each other, in the same or another source" {
  (first, second) = (each(Printout.all), each(Printout.all))
  expect_bare_traces(
    [
      Process { printouts: [first, second], wrappers: [], is_timed: each(false, true) },
      Process { printouts: [second, first], wrappers: [each(Wrapper.all)], is_timed: false },
    ],
    u64(Int(first) * Printout.all.size + Int(second)),
  )
}

type Scrap = message | server_message | heading | blank | function | location | string | chatter
type Speaker = Int where 0 <= it <= 3

// Whatever a trace could take from it has the speaker's number.
fn Scrap.text(self, speaker: Int) -> Text {
  match self {
    :message => "panic: {speaker}"
    :server_message => "http: panic serving a:1: {speaker}"
    :heading => running.trim()
    :blank => ""
    :function => "a.f{speaker}()"
    :location => "\t/a.go:{speaker} +0x1"
    :string => "msg={speaker} stack={json.quote(frame("a.f{speaker}", speaker))}"
    :chatter => "ready"
  }
}

test "no trace has frames or a message from two sources, whatever they print" (
  scraps: List<(Speaker, Scrap)>,
) {
  speakers = ["", "web | ", "web | [pod/a/b] ", "{time} stderr F "]
  log = scraps.map(((speaker, scrap)) => "{speakers[speaker]}{scrap.text(speaker)}\n").join("")
  for trace in read_traces(log) {
    speaker = scraps[trace.start.line - 1].0
    expect trace.frames.all(own => own.function == "a.f{speaker}" and own.line == speaker)
    expect trace.message.is_empty() or trace.message.ends_with("{speaker}")
  }
}

test "sources with one name but different kinds of prefix are apart" {
  log = "stderr | panic: a\n{time} stderr F a.f()\n{time} stderr F \t/a.go:1 +0x1\n"
  expect read_traces(log).map(trace => trace.message) == [""]
}

test "#011 is only a tab after the journal's prefix" {
  (prefix, file) = each(("web | ", "#011/a.go"), ("Jan  8 10:00:01 host shop[12]: web | ", "/a.go"))
  expect read_traces("{prefix}a.f()\n{prefix}#011/a.go:1 +0x1\n")[0].frames[0].file == file
}

test "a line may be cut into pieces anywhere, even within a character or a prefix" {
  line = "web | shop.Café(0x1)".bytes
  at = each(0..=line.size)
  rest = "\n{time} stderr F web | \t/a.go:1 +0x1\n"
  log = concat([
    "{time} stderr P ",
    line[..at],
    "\n{time} stdout F a\n{time} stderr F ",
    line[at..],
    rest,
  ])
  expect read_traces(log).map(trace => (trace.start.line, trace.frames[0].function))
    == [(if at > "web | ".size { 1 } else { 3 }, "shop.Café")]
}

test "a later piece that looks like a prefix is part of its line" {
  log = ["P panic: a", "F b | c", "F a.f()", "F \t/a.go:1 +0x1"].map(
    line => "{time} stderr {line}\n"
  )
  expect read_traces(log.join("")).map(trace => trace.message) == ["panic: ab | c"]
}

test "a line whose last piece never comes is read as far as it goes" {
  prefix = each("{time} stderr P ", "{time} stderr P {time} stdout P ")
  start = "{prefix.replace(" P ", " F ")}a.f()\n{prefix}\t/a.go:1"
  expect frame_lines("{start}\n").is_empty()
  expect frame_lines("{start}2 +0x\n") == [[12]]
}

// Puts the prefix on the first line alone, as a logger does that's given a whole stack.
fn logged(prefix: Str, text: Str, margin: Str) -> Text {
  "{prefix}{text.trim_suffix("\n").replace("\n", "\n{margin}")}\n"
}

// Shows each trace as its frames' line numbers.
fn frame_lines(log: Str) -> List<List<Int>> {
  read_traces(log).map(trace => trace.frames.map(found => found.line))
}

test "stacks that have a prefix on only their first line count once each" {
  (top, main) = (frame("a.f", 1), frame("main.main", 2))
  stacks: List<Text> = [
    "{running}{top}{main}",
    "{waiting}{top}{main}",
    "recovered: {running}{top}...96 frames elided...\n{main}",
    "{waiting}{top}\n{waiting}{main}",
    "panic: a\n\n{running}{top}{main}",
    "fatal error: deadlock\n\n{waiting}{top}{main}",
    "stack:\n{top}{main}",
    "dump:\n{waiting}{top}{main}",
  ]

  prefix = each("{time} ", "Jan  8 10:00:01 host shop[12]: ", "[pod/a/b] {time} web | ")
  margin = each("", "        ")
  log = logged(prefix, each(stacks), margin)
    + logged(prefix.replace("12", each("12", "13")), each(stacks), margin)

  outer = each("", "db | ")
  expect frame_lines(log.lines().map(line => "{outer}{line}\n").join("")) == [[1, 2], [1, 2]]
}

test "a heading that alone has a prefix begins a trace, even after a stack that was cut short" {
  log = "{each("panic: a\n\n{running}", "web | {running}")}{frame("a.f", 1)}"
    + "{each("web | ", "{time} ")}{each(running, waiting)}{each("", "db | ready\n")}{frame("a.g", 2)}"

  expect frame_lines(log) == [[1], [2]]
}

test "a stack under a prefixed first line is read whole, wherever another trace is mixed in" {
  var lines =
    "web | {running}{frame("a.f", 1)}{frame("a.g", 2)}".repeat(2).lines().map(it => "{it}")
  (first, second) = (each(0..=lines.size), each(0..=lines.size))
  lines.insert(max(first, second), "db | a.h()\ndb | \t/a.go:3 +0x1")
  lines.insert(min(first, second), "db | panic: a\ndb | {running.trim()}")
  expect frame_lines(lines.join("\n")).sorted() == [[1, 2], [1, 2], [3]]
}

test "a stack under a prefixed first line isn't a quote, and doesn't take that line's message" {
  stack = logged("web | ", "{running}{frame("a.f", 1)}", "    ")
  expect frame_lines("panic: a\n{stack}{running}{frame("a.g", 2)}") == [[1], [2]]
  expect read_traces("web | panic: a\n\n{running}{frame("a.f", 1)}")[0].message == ""
}

test "another source's message that has no stack leaves a trace as it is" {
  bare = "panic: a\n\n{running}{frame("a.f", 1)}{frame("main.main", 2)}{frame("runtime.main", 3)}"
    + "\n{waiting}{frame("a.g", 4)}"

  var lines = bare.lines()
  lines.insert(each(0..=lines.size), each("web | panic: lost", "web | ready"))
  expect read_traces(lines.join("\n")).map(trace => seen(trace, 0))
    == [seen(read_traces(bare)[0], 0)]
}

test "a relayed thread's heading begins a trace only if its prefix names another source" {
  (prefix, expected): (Str, List<List<Int>>) = each(("{time} ", [[1, 2]]), ("web | ", [[1], [2]]))
  thread = "\n-----\n\nSIGQUIT: quit\n\n{prefix}{running}{frame("a.g", 2)}"
  expect frame_lines("SIGABRT: abort\n\n{running}{frame("a.f", 1)}{thread}") == expected
}

test "a heading that alone has a prefix isn't the own stack of a message above it" {
  indented = logged("", "panic: a\n{running}{frame("a.f", 1)}", "    ")
  log = "{indented}{each("web | ", "{time} ")}{running}{frame("a.g", 2)}"
  expect frame_lines(log) == [[1], [2]]
}

test "goroutine 0 is a trace if a logger has put a prefix on its heading alone" {
  log = logged(each("web | ", "{time} "), "goroutine 0 [idle]:\n{frame("a.f", 1)}", "")
  expect frame_lines(log) == [[1]]
}
