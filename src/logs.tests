import random
import ./fixtures { read_traces }
import ./printouts { Printout, frame, running, waiting }

// One way to wrap a source's lines. Each names another source, and so does any stack of them.
type Wrapper = stderr | stdout | journal | other_process | phone | other_tag | pod | service

const time = "2027-01-08T10:00:01.123Z"

// A line of the log, and which line of its source's bare text begins on it.
data Wrapped { bytes: List<u8>, bare_line: Int? }

fn Wrapper.wrap(self, line: Wrapped, edit rng: random.Rng) -> List<Wrapped> {
  var text = copy line.bytes
  date = if rng.below(2) == 0 { time } else { "Jan  8 10:00:01" }
  prefix: Text = match self {
    :stderr | :stdout => "{time} {@name} F "
    :journal => "{date} host shop[12]: "
    :other_process => "{date} host shop[13]: "
    :phone => "01-08 10:00:01.123  12  3{rng.below(9)} E Go  : "
    :other_tag => "01-08 10:00:01.123  12  34 I Shop: "
    :pod => "[pod/web-1/app] "
    :service => "web-1{" ".repeat(1 + rng.below(3))}| "
  }

  if self is :journal and text.starts_with("\t") { text = text.replace_first("\t", "#011") }
  is_trimmed = text.is_empty() and rng.below(2) == 0
  [Wrapped { ..line, bytes: concat([if is_trimmed { prefix.trim_end() } else { prefix }, text]) }]
}

type Printouts = List<Printout> where it.size <= 4
type Wrappers = List<Wrapper> where it.size <= 3
data Process { printouts: Printouts, wrappers: Wrappers, is_timed: Bool }
type Processes = List<Process> where it.size <= 4

fn Process.bare_text(self) -> Text { @printouts.map(printout => printout.example().0).join("") }

fn Process.lines(self, edit rng: random.Rng) -> List<Wrapped> {
  var wrapped = List<Wrapped>()
  for at, text in @bare_text().lines() {
    bytes = concat([if @is_timed { "{time} " } else { "" }, text])
    wrapped.push(Wrapped { bytes, bare_line: at + 1 })
  }

  for wrapper in @wrappers {
    wrapped = wrapped.flat_map(line => wrapper.wrap(line, edit rng))
  }

  wrapped
}

// All that the report takes from a trace.
data Seen { line: Int, message: Text, frames: List<traces.Frame>, crashed_count: Size }

fn seen(trace: Trace, line: Int) -> Seen {
  Seen { line, message: trace.message, frames: trace.frames, crashed_count: trace.crashed_count }
}

fn expect_bare_traces(processes: [Process], seed: u64) {
  var rng = random.new(seed), turns = List<Int>()
  printed = processes.map(process => process.lines(edit rng))
  for at, own in printed { turns.grow_by(own.size, at) }
  rng.shuffle(edit turns)

  var log = List<u8>(), taken = List.filled(processes.size, 0), numbers = Map<(Int, Int), Int>()
  line_end = if rng.below(2) == 0 { "\n" } else { "\r\n" }
  for at, process in turns {
    line = printed[process][taken[process]]
    taken[process] += 1
    log += concat([line.bytes, line_end])
    if line.bare_line is some(bare) { numbers[(process, bare)] = at + 1 }
  }

  var expected = List<Seen>()
  for at, process in processes {
    for trace in read_traces(process.bare_text()) {
      expected.push(seen(trace, numbers[(at, trace.start.line)]))
    }
  }

  expect read_traces(log).map(trace => seen(trace, trace.start.line))
    == expected.sorted_by(trace => trace.line)
}

test "however lines are wrapped and mixed, the traces are those of each source's bare text" (
  processes: Processes,
  seed: u64,
) {
  // Processes that share a source can't be told apart.
  sharing = processes.group_by(process => process.wrappers)
  expect_bare_traces(sharing.values().map(same => same[0]), seed)
}

test "each printout is read as itself beside each other, in the same or another source" {
  (first, second) = (each(Printout.all), each(Printout.all))
  expect_bare_traces(
    [
      Process { printouts: [first, second], wrappers: [], is_timed: each(false, true) },
      Process { printouts: [second, first], wrappers: [each(Wrapper.all)], is_timed: false },
    ],
    u64(Int(first) * Printout.all.size + Int(second)),
  )
}

test "sources with one name but different kinds of prefix are apart" {
  log = "stderr | panic: a\n{time} stderr F a.f()\n{time} stderr F \t/a.go:1 +0x1\n"
  expect read_traces(log).map(trace => trace.message) == [""]
}

test "#011 is only a tab after the journal's prefix" {
  (prefix, file) = each(("web | ", "#011/a.go"), ("Jan  8 10:00:01 host shop[12]: web | ", "/a.go"))
  expect read_traces("{prefix}a.f()\n{prefix}#011/a.go:1 +0x1\n")[0].frames[0].file == file
}

// Puts the prefix on the first line alone, as a logger does that's given a whole stack.
fn logged(prefix: Str, text: Str, margin: Str) -> Text {
  "{prefix}{text.trim_suffix("\n").replace("\n", "\n{margin}")}\n"
}

// Shows each trace as its frames' line numbers.
fn frame_lines(log: Str) -> List<List<Int>> {
  read_traces(log).map(trace => trace.frames.map(found => found.line))
}

test "stacks that have a prefix on only their first line count once each" {
  (top, main) = (frame("a.f", 1), frame("main.main", 2))
  stacks: List<Text> = [
    "{running}{top}{main}",
    "{waiting}{top}{main}",
    "recovered: {running}{top}...96 frames elided...\n{main}",
    "{waiting}{top}\n{waiting}{main}",
    "panic: a\n\n{running}{top}{main}",
    "fatal error: deadlock\n\n{waiting}{top}{main}",
    "stack:\n{top}{main}",
    "dump:\n{waiting}{top}{main}",
  ]

  prefix = each("{time} ", "Jan  8 10:00:01 host shop[12]: ", "[pod/a/b] {time} web | ")
  margin = each("", "        ")
  log = logged(prefix, each(stacks), margin)
    + logged(prefix.replace("12", each("12", "13")), each(stacks), margin)

  outer = each("", "db | ")
  expect frame_lines(log.lines().map(line => "{outer}{line}\n").join("")) == [[1, 2], [1, 2]]
}

test "a heading that alone has a prefix begins a trace, even after a stack that was cut short" {
  log = "{each("panic: a\n\n{running}", "web | {running}")}{frame("a.f", 1)}"
    + "{each("web | ", "{time} ")}{each(running, waiting)}{each("", "db | ready\n")}{frame("a.g", 2)}"

  expect frame_lines(log) == [[1], [2]]
}

test "such a stack is read whole, wherever another source's trace is mixed in" {
  var lines =
    "web | {running}{frame("a.f", 1)}{frame("a.g", 2)}".repeat(2).lines().map(it => "{it}")
  (first, second) = (each(0..=lines.size), each(0..=lines.size))
  lines.insert(max(first, second), "db | a.h()\ndb | \t/a.go:3 +0x1")
  lines.insert(min(first, second), "db | panic: a\ndb | {running.trim()}")
  expect frame_lines(lines.join("\n")).sorted() == [[1, 2], [1, 2], [3]]
}

test "such a stack isn't quoted by a message above it, and doesn't take its first line's" {
  stack = logged("web | ", "{running}{frame("a.f", 1)}", "    ")
  expect frame_lines("panic: a\n{stack}{running}{frame("a.g", 2)}") == [[1], [2]]
  expect read_traces("web | panic: a\n\n{running}{frame("a.f", 1)}")[0].message == ""
}

test "another source's message that has no stack leaves no gap in a goroutine" {
  bare = "panic: a\n\n{running}{frame("a.f", 1)}{frame("main.main", 2)}{frame("runtime.main", 3)}"
  var lines = bare.lines()
  lines.insert(each(0..=lines.size), each("web | panic: lost", "web | ready"))
  expect read_traces(lines.join("\n")).map(trace => seen(trace, 0))
    == [seen(read_traces(bare)[0], 0)]
}
