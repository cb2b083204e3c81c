import ./fixtures { read_traces }
import ./printouts { Printout, frame, race, relayed, running, waiting, warning }

// Shows each trace on a line. A "<" stands before a frame that called the one on its left, and the
// goroutines that didn't crash come after a "+".
fn outline(log: Str) -> Text {
  var lines = List<Text>()
  for trace in read_traces(log) {
    var line = ""
    for at, frame in trace.frames {
      if at == trace.crashed_count { line.add(" +") }
      if at > 0 {
        line.add(if frame.calls_previous { " < " } else { " " })
      }

      line.add("{frame.function}:{frame.line}")
    }

    lines.push(line)
  }

  lines.join("\n")
}

const crash = """
  12:00:01 starting
  panic: runtime error: invalid memory address or nil pointer dereference
  [signal SIGSEGV: segmentation violation code=0x1 addr=0x0 pc=0x47]

  goroutine 7 gp=0xc0 m=0 mp=0x5 [running]:
  shop/cart.(*Cart).Total(...)
  \tC:/My Code/cart/cart.go:42
  shop/cart.Pay(\{0xc000, 0x3}, 0x0?)
  \tC:/My Code/cart/pay.go:7 +0x1d fp=0xc0 sp=0xc0 pc=0x47
  created by main.main in goroutine 1
  \tC:/My Code/main.go:9 +0x25
  exit status 2
  """

test "a crash among other lines, however it's indented and its lines end" {
  log = crash.replace("\n", each("\n", "\r\n", "\n    ")).replace("\t", each("\t", "  "))
  expect outline(log) == "shop/cart.(*Cart).Total:42 < shop/cart.Pay:7 < main.main:9"

  trace = read_traces(log)[0]
  expect trace.start.line == 6 and trace.frames[0].file == "C:/My Code/cart/cart.go"
  expect trace.message == "panic: runtime error: invalid memory address or nil pointer dereference"
}

test "each message or running goroutine begins a trace" {
  between =
    each(running, "\n{running}", "\npanic: b\n\n{waiting}", "SIGQUIT: quit\n{waiting}", "\n")
  expect outline("{running}{frame("a.f", 1)}{between}{frame("a.g", 2)}") == "a.f:1\na.g:2"
}

test "a crash's other goroutines are part of its trace" {
  elsewhere = "goroutine 3 [running]:\n\tgoroutine running on other thread; stack unavailable\n"
    + "created by a.h\n\t/src/a.go:9 +0x1\n"

  log = "{running}{frame("a.f", 1)}\n{elsewhere}\n{waiting}{frame("a.g", 2)}{frame("a.h", 3)}"
  expect outline(log) == "a.f:1 + a.g:2 < a.h:3"
}

test "a goroutine that comes after other text may be another process's" {
  expect outline("{running}{frame("a.f", 1)}\nnext\n{waiting}{frame("a.g", 2)}") == "a.f:1\na.g:2"
}

test "a goroutine ends at the line that started it" {
  log = "{running}{frame("a.f", 1)}created by a.g\n\t/src/a.go:2 +0x1\n{frame("a.h", 3)}"
  expect outline(log) == "a.f:1 < a.g:2\na.h:3"
}

test "a goroutine's ancestors aren't more traces, or its callers" {
  ancestor = "[originating from goroutine 1]:\na.h(...)\n\t/src/a.go:3 +0x1\n"
  expect outline("{running}{frame("a.f", 1)}created by a.g\n\t/src/a.go:2 +0x1\n{ancestor}")
    == "a.f:1 < a.g:2"
}

test "a message belongs only to the trace that follows it" {
  traces = read_traces("SIGQUIT: quit\n{running}{frame("a.f", 1)}\n{running}{frame("a.g", 2)}")
  expect traces.map(trace => (trace.message, trace.frames[0].doubt))
    == [("SIGQUIT: quit", some(Doubt.stopped_by_signal)), ("", none)]
}

test "only a frame with nothing after its line number may have been inlined" {
  log = "{running}a.f(...)\n\t/a.go:1\na.g()\n\t/a.go:2 fp=0xc0 sp=0xc0 pc=0x4\n{frame("a.h", 3)}"
  expect read_traces(log)[0].frames.map(found => found.is_inlined) == [true, false, false]
}

test "frames on each side of a gap aren't taken for a call" {
  gap = each("...96 frames elided...\n", "a line from another thread\n", "a.lost(0x1)\n")
  expect outline("{running}{frame("a.f", 1)}{gap}{frame("a.g", 2)}") == "a.f:1 a.g:2"
}

test "other text ends frames that have no heading" {
  expect outline("{frame("a.f", 1)}{frame("a.g", 2)}---\n{frame("a.h", 3)}")
    == "a.f:1 < a.g:2\na.h:3"
}

test "the runtime's own stack is passed over" {
  own = "{each("runtime stack:", "goroutine 0 [idle]:")}\n{frame("runtime.throw", 5)}"
  traces = read_traces("fatal error: stack overflow\n\n{own}\n{running}{frame("a.f", 1)}")
  expect traces.map(trace => (trace.message, trace.frames.size))
    == [("fatal error: stack overflow", 1)]
}

fn doubts(log: Str) -> List<Doubt?> { read_traces(log)[0].frames.map(found => found.doubt) }

test "the frames that a signal stopped" {
  stopped = Doubt.stopped_by_signal
  two = frame("a.f", 1) + frame("a.g", 2)
  expect doubts("panic: a\n{running}{two}\n{waiting}{two}") == [none, none, none, none]
  expect doubts("SIGQUIT: quit\n{running}{two}") == [stopped, none]
  expect doubts("SIGQUIT: quit\n{waiting}{two}{relayed("\n{running}{two}")}")
    == [none, none, stopped, none]
  expect doubts("goroutine 3 [{each("runnable", "preempted")}]:\n{two}") == [stopped, none]
  expect doubts("{waiting}{frame("runtime.asyncPreempt", 1)}{two}") == [none, stopped, none]
}

test "a trace that's quoted in a message isn't another crash" {
  quoted = "\n{running}{frame("a.f", 1)}".replace("\n", "\n\t")
  expect outline("panic: it failed{quoted}\n\n{running}{frame("a.g", 2)}") == "a.g:2"
}

test "a line number that may have been cut short isn't used" {
  expect outline("{running}{frame("a.f", 1)}a.g(0x1)\n\t/src/a.go:4{each("", "\n")}") == "a.f:1"
}

test "a log that's cut off anywhere gives only frames that are really in it" {
  whole = read_traces(crash)[0].frames
  for trace in read_traces(crash[..each(0..crash.size)]) {
    expect trace.frames == whole[..trace.frames.size]
  }
}

test "a damaged log is still read" (position: u16, byte: u8) {
  var bytes = copy crash.bytes
  bytes[Int(position) % crash.size] = byte
  expect read_traces(bytes.utf8_lossy()).sum(trace => trace.frames.size) <= 3
}

test "a stack that's logged straight after a crash is another trace" {
  log = "panic: a\n\n{running}{frame("main.main", 1)}2027/01/08 12:00:01 {running}{frame("a.g", 2)}"
  expect outline(log) == "main.main:1\na.g:2"
}

test "each printout is read as itself, whatever comes before and after it" {
  examples = [each(Printout.all), each(Printout.all), each(Printout.all)].map(it => it.example())
  log = examples.map(example => example.0).join("")
  expect_traces(log, examples.filter_map(example => example.1))
}

// Each of the expected traces is a message and an outline.
fn expect_traces(log: Str, expected: [(Text, Text)]) {
  expect outline(log) == expected.map(trace => trace.1).join("\n")
  expect read_traces(log).map(trace => trace.message) == expected.map(trace => trace.0)
}

// Indents all but the first line, and perhaps strips the spaces from the ends of the lines.
fn hanging(text: Str, margin: Str, is_stripped: Bool) -> Text {
  lines = text.trim_suffix("\n").replace("\n", "\n{margin}")
  lines.split('\n').map(line => "{if is_stripped { line.trim_end() } else { line }}\n").join("")
}

test "each printout is read as itself, however it's indented" {
  (first, second) = (each(Printout.all), each(Printout.all))
  ((text, trace), (next_text, next_trace)) = (first.example(), second.example())
  (margin, is_whole) = (each("\t", "    "), each(false, true))
  log = "{if is_whole { margin } else { "" }}{hanging(text, margin, each(false, true))}{next_text}"

  // This is just how Go prints a stack that's quoted in a message.
  if not is_whole and second is :plain_stack and trace is some((message, _)) {
    if line_kinds.is_crash_message(message) {
      return expect_traces(log, [(message, "a.f:1 < main.main:2")])
    }
  }

  expect_traces(log, [trace, next_trace].filter_map(it => it))
}

test "traces that are each indented under the one before are all read" {
  var log = ""
  for depth in 0..3 {
    log += hanging(
      "{" ".repeat(depth)}panic: a\n\n{running}{frame("a.f", depth)}",
      " ".repeat(depth + 1),
      false,
    )
  }

  expect outline(log + each("", "panic: b", "exit status 2\n")) == "a.f:0\na.f:1\na.f:2"
}

test "a race that's cut off anywhere is one trace, and takes in nothing that follows" {
  size = each(0..race.size)
  (text, next) = each(Printout.all).example()
  log = "{race[..size]}\n{text}"
  traces = read_traces(log)
  own = traces[..traces.size - Int(next is not none)]

  // It's counted once it has a frame.
  expect own.size == Int(race[..size].contains(".go:1"))
  expect own.all(trace => trace.is_race and trace.message == warning)
  expect own.is_empty() or outline(race).starts_with(outline(log).cut('\n').0)
  expect traces[own.size..].map(trace => (trace.message, trace.frames))
    == read_traces(text).map(trace => (trace.message, trace.frames))
}

test "a race is one trace, though a crash is printed between two of its stacks" {
  before = race.cut_text(each("\nPrevious", "\nGoroutine")).0
  log = "{before}panic: a\n\n{running}{frame("a.k", 9)}{race[before.size..]}{frame("a.m", 8)}"
  expect read_traces(log).map(trace => trace.message) == [warning, "panic: a", ""]
  expect outline(log).ends_with("\na.k:9\na.m:8")
}

test "a race is one trace, though it has lost its start or its indentation" {
  log = each(race[race.cut_text("Previous").0.size..], race.replace("  ", ""))
  expect read_traces(log).map(trace => trace.message) == [warning]
  expect outline(log).ends_with(" a.h:4 < main.main:5")
}

test "a race's frames are named as a traceback's are" {
  log = race.replace("a.f()", "a.box[go.shape.struct \{ b.io/x.c [2]func(int) }].f()")
  expect outline(log).starts_with("a.box[...].f:1 < main.main:2 +")
}

test "a race's stack has a gap after assembly, and after a function that's in it twice" {
  expect outline(race.replace("a.go:1", "a.s:1")).starts_with("a.f:1 main.main:2 +")

  twice = "  a.k()\n      /src/a.go:6 +0x1\n  a.f()\n      /src/a.go:7 +0x1\n  main.main"
  expect outline(race.replace("  main.main", twice))
    == "a.f:1 a.k:6 < a.f:7 main.main:2 + a.g:3 a.h:4 < a.k:6 < a.f:7 < main.main:5"
}

test "a race's only frame isn't trusted if its line number may have been cut short" {
  expect doubts("{race.cut_text(" +0x").0}\n") == [:cut_short]
}

test "the threads that GOTRACEBACK=crash prints in turn are one trace" {
  first = "SIGSEGV: segmentation violation\nPC=0x4\n\n{running}{frame("a.f", 1)}\nrax 0x0\n"
  log = first + relayed("\ngoroutine 9 [syscall]:\n{frame("a.g", 2)}")
  expect outline(log) == "a.f:1 + a.g:2"
}

test "the app's own line about a signal isn't the message of a later trace" {
  traces = read_traces("SIGHUP: reloading\n12:00:01 serving\n{running}{frame("a.f", 1)}")
  expect traces[0].message == "" and traces[0].frames[0].doubt is none
}

test "each signal that Go dies of with a trace is that trace's message" {
  name = each("ABRT", "BUS", "EMT", "FPE", "ILL", "QUIT", "SEGV", "STKFLT", "SYS", "TRAP")
  expect read_traces("SIG{name}: why\n{running}{frame("a.f", 1)}")[0].message == "SIG{name}: why"
}

const log_prefixes: List<Text> = [
  "", "main.go:7: ", "main.go:7:", "10:00:01.123 INFO ", "2027-01-08T10:00:01.123Z\tINFO\t",
  "ts=1.5,msg=", "  ",
]

const like_functions: List<Text> = [
  "starting shop (build 7)",
  "retrying (2 of 5)",
  "calling db.Open()",
  "db.Open(primary)",
  "cache.Get(7)",
  "db.Open()",
  "v1.2 (0x1f)",
  "created by admin.bob",
  "created by a.b at noon",
]

const like_locations: List<Text> = [
  "listening on :8080",
  "connected to db:5432",
  "db:5432",
  "http://10.0.0.1:80",
  "next run at 12:00",
  "at 12:00 +0100",
  "retries:3 +1",
]

test "no pair of ordinary lines is a trace, or changes the one that follows" {
  (first, second) = (each(log_prefixes), each("", "main.go:8: ", "\t"))
  pair = "{first}{each(like_functions)}\n{second}{each(like_locations)}\n"
  expect read_traces(pair).is_empty()
  expect_traces("panic: a\n{pair}\n{running}{frame("a.f", 1)}", [("panic: a", "a.f:1")])
}

test "a line that isn't a bare call begins no trace, though the next one names a Go file" {
  line = each(
    "main.go:7: db.Open()",
    "ts=1.5,msg=db.Open()",
    "db.Open(primary)",
    "created by a.b at noon",
  )
  expect read_traces("{line}\n{each("see ", "\t")}cart.go:12\n").is_empty()
}

test "an ordinary line inside a frame isn't taken for its function" {
  log = "{running}{frame("a.f", 1)}a.g()\nmain.go:7: starting (build 7)\n\t/a.go:2 +0x1\n"
  expect outline("{log}{frame("a.h", 3)}") == "a.f:1 a.h:3"
}

test "each form of frame that Go prints is a trace, even alone and with no heading" {
  name = each(
    "main.main",
    "panic",
    "gopkg.in/yaml%2ev3.(*Set[...]).Add-fm",
    "a.io/~shop/c++.Größe_1.func1.2-range1",
  )

  folder = each("", "./", "/b/my shop (old)/", "C:/My Code/")
  (arguments, place) = each(
    ("", "a.go:7 +0x1d"),
    ("", "a.go:7"),
    ("", "a_amd64.s:7"),
    ("", "calc.y:7 +0x1d"),
    ("...", "a.go:7"),
    ("...", "yaccpar:7"),
    ("\{0xc0?, 0x3}, \{_, \{...}}, ...", "a.go:7"),
    ("0x1", "calc.y:7 fp=0xc0 sp=0xc0 pc=0x47"),
  )

  log = "{each("", running)}{name}({arguments})\n{each("\t", "")}{folder}{place}\n"
  expect outline(log) == "{name}:7"
}

test "the compiler's frames are read, though their names may have spaces" {
  name = "type:.eq.struct \{ main.key interface \{} }"
  frames = each("{name}(0x1, 0x2)\n\t<autogenerated>:1 +0x1d", "{name}(...)\n\t<autogenerated>:1")
  expect outline("{frames}\n{frame("a.f", 2)}") == "{name}:1 < a.f:2"
}

test "a goroutine that hasn't started has no offset, in whatever file it is" {
  expect outline("goroutine 7 [runnable]:\na.f()\n\tcalc.y:20\n") == "a.f:20"
}

test "a stack is still counted if all its lines have a prefix that isn't known" {
  log = "\n{running}{frame("a.f", 1)}".replace("\n", "\n10:00:01.123 INFO ")
  expect read_traces(log).size == 1
}
