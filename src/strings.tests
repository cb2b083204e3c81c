import json
import ./fixtures { read_traces }
import ./printouts { Printout, frame, running }

const time = "2027-01-08T10:00:01Z"

// A string that has a stack whose one frame is at this line.
fn stack_at(line: Int) -> Text { json.quote("{running}{frame("a.f", line)}") }

// Shows each trace as its line in the log, its frames' line numbers and its message.
fn outline(log: Str) -> List<Text> {
  read_traces(log).map(
    trace => "{trace.start.line}: {trace.frames.map(found => found.line)} {trace.message}".trim()
  )
}

// A $ stands for the string.
const places: List<Text> = [
  `$`,
  `{"a":[1,{"b":"\"{","c":$}],"d":"e\nf"}`,
  `level=ERROR a="b \" c" stack=$ d=e`,
  `12:00:01 a 5" disk failed: stack=$`,
  `web | 2027-01-08T10:00:01Z {"stack": $}`,
]

test "a string is read as a log of its own, wherever it is" {
  bare = each(Printout.all).example().0 + each(Printout.all).example().0
  line = each(places).replace("$", json.quote(bare))
  found = read_traces("panic: stale\n{line}\n")
  expect found.map(trace => (trace.start.line, trace.message, trace.frames, trace.crashed_count))
    == read_traces(bare).map(trace => (2, trace.message, trace.frames, trace.crashed_count))
}

test "a string that's cut short is a log that stops there" {
  bare = "panic: a\n\n{running}{frame("a.f", 12)}a.g(...)\n\t/a.go:34\n{frame("main.main", 56)}"
  kept = bare[..each(0..=bare.size)]
  line = "stack={json.quote(kept).trim_suffix("\"")}{each("", "\\", "\"")}"
  expect read_traces("{line}\n").map(trace => trace.frames)
    == read_traces(kept).map(trace => trace.frames)
}

test "only the first string that has a trace counts" {
  expect outline(`a="b\nc" ` + "d={stack_at(1)} e={stack_at(2)}\nf={stack_at(3)}")
    == ["1: [1]", "2: [3]"]
}

test "a string may have prefixes and strings of its own" {
  inner =
    "web | panic: a\nweb | a.f()\nmsg=b stack={stack_at(2)}\nweb | \t/a.go:1 +0x1\n{stack_at(3)}"
  expect outline("msg=c log={json.quote(inner)}") == ["1: [1] panic: a", "1: [2] b", "1: [3] c"]
}

test "a string in a crash's own message is only a quote" {
  message = each("panic: ", "fatal error: ", "  panic: ", "panic: a\n\tb: ", "panic: a\n\tpanic: ")
  expect read_traces("{message}{stack_at(1)}\n\n{running}{frame("a.g", 2)}")
      .map(trace => trace.frames[0].line)
    == [2]
}

test "to the lines around it, a line with a stack in a string is other text" {
  whole = json.quote("{running}{frame("a.h", 3)}\ngoroutine 2 [select]:\n{frame("a.k", 4)}")
  line = "stack={whole[..each(whole.cut_text("\\n\\n").0.size..=whole.size)]}"
  var around =
    "panic: a\n\n{running}{frame("a.f", 1)}{frame("main.main", 2)}".lines().map(it => "{it}")
  at = each(0..=around.size)
  around.insert(at, "other text")
  expected = read_traces(around.join("\n"))
  around[at] = line
  expect read_traces(around.join("\n")).filter(trace => trace.start.line != at + 1) == expected
}

test "a trace is on the line of the piece where its first frame begins" {
  line = "msg=a stack={stack_at(1)}"
  at = each(0..=line.size)
  log = "{time} stderr P {line[..at]}\n{time} stderr F {line[at..]}\n"
  expect outline(log) == ["{if at > line.cut_text("a.f").0.size { 1 } else { 2 }}: [1] a"]
}

test "a string's own message comes before its record's" {
  bare = "panic: a\n\n{running}{frame("a.f", 1)}\n{running}{frame("a.g", 2)}"
  expect outline("msg=b stack={json.quote(bare)}") == ["1: [1] panic: a", "1: [2] b"]
}
