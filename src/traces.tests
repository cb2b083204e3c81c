import ./fixtures { read_traces }

// Shows each trace on a line. A "<" stands before a frame that called the one on its left, and the
// goroutines that didn't crash come after a "+".
fn outline(log: Str) -> Text {
  var lines = List<Text>()
  for trace in read_traces(log) {
    var line = ""
    for at, frame in trace.frames {
      if at == trace.crashed_count { line.add(" +") }
      if at > 0 {
        line.add(if frame.calls_previous { " < " } else { " " })
      }

      line.add("{frame.function}:{frame.line}")
    }

    lines.push(line)
  }

  lines.join("\n")
}

fn frame(name: Str, line: Int) -> Text { "{name}(0x1)\n\t/src/a.go:{line} +0x1d\n" }

const running = "goroutine 1 [running]:\n"
const waiting = "goroutine 2 [chan receive, 3 minutes]:\n"

const crash = """
  12:00:01 starting
  panic: runtime error: invalid memory address or nil pointer dereference
  [signal SIGSEGV: segmentation violation code=0x1 addr=0x0 pc=0x47]

  goroutine 7 gp=0xc0 m=0 mp=0x5 [running]:
  shop/cart.(*Cart).Total(...)
  \tC:/My Code/cart/cart.go:42
  shop/cart.Pay(\{0xc000, 0x3}, 0x0?)
  \tC:/My Code/cart/pay.go:7 +0x1d fp=0xc0 sp=0xc0 pc=0x47
  created by main.main in goroutine 1
  \tC:/My Code/main.go:9 +0x25
  exit status 2
  """

test "a crash among other lines, however it's indented and its lines end" {
  log = crash.replace("\n", each("\n", "\r\n", "\n    ")).replace("\t", each("\t", "  "))
  expect outline(log) == "shop/cart.(*Cart).Total:42 < shop/cart.Pay:7 < main.main:9"

  trace = read_traces(log)[0]
  expect trace.start.line == 6 and trace.frames[0].file == "C:/My Code/cart/cart.go"
  expect trace.message == "panic: runtime error: invalid memory address or nil pointer dereference"
}

test "each message or running goroutine begins a trace" {
  between =
    each(running, "\n{running}", "\npanic: b\n\n{waiting}", "SIGQUIT: quit\n{waiting}", "\n")
  expect outline("{running}{frame("a.f", 1)}{between}{frame("a.g", 2)}") == "a.f:1\na.g:2"
}

test "a crash's other goroutines are part of its trace" {
  elsewhere = "goroutine 3 [running]:\n\tgoroutine running on other thread; stack unavailable\n"
    + "created by a.h\n\t/src/a.go:9 +0x1\n"

  log = "{running}{frame("a.f", 1)}\n{elsewhere}\n{waiting}{frame("a.g", 2)}{frame("a.h", 3)}"
  expect outline(log) == "a.f:1 + a.g:2 < a.h:3"
}

test "a goroutine that comes after other text may be another process's" {
  expect outline("{running}{frame("a.f", 1)}\nnext\n{waiting}{frame("a.g", 2)}") == "a.f:1\na.g:2"
}

test "a goroutine ends at the line that started it" {
  log = "{running}{frame("a.f", 1)}created by a.g\n\t/src/a.go:2 +0x1\n{frame("a.h", 3)}"
  expect outline(log) == "a.f:1 < a.g:2\na.h:3"
}

test "a goroutine's ancestors aren't more traces, or its callers" {
  ancestor = "[originating from goroutine 1]:\na.h(...)\n\t/src/a.go:3 +0x1\n"
  expect outline("{running}{frame("a.f", 1)}created by a.g\n\t/src/a.go:2 +0x1\n{ancestor}")
    == "a.f:1 < a.g:2"
}

test "a message belongs only to the trace that follows it" {
  traces = read_traces("SIGQUIT: quit\n{running}{frame("a.f", 1)}\n{running}{frame("a.g", 2)}")
  expect traces.map(trace => (trace.message, trace.frames[0].is_interrupted))
    == [("SIGQUIT: quit", true), ("", false)]
}

test "only a frame with nothing after its line number may have been inlined" {
  log = "{running}a.f(...)\n\t/a.go:1\na.g()\n\t/a.go:2 fp=0xc0 sp=0xc0 pc=0x4\n{frame("a.h", 3)}"
  expect read_traces(log)[0].frames.map(found => found.is_inlined) == [true, false, false]
}

test "frames on each side of a gap aren't taken for a call" {
  gap = each("...96 frames elided...\n", "a line from another thread\n", "a.lost(0x1)\n")
  expect outline("{running}{frame("a.f", 1)}{gap}{frame("a.g", 2)}") == "a.f:1 a.g:2"
}

test "other text ends frames that have no heading" {
  expect outline("{frame("a.f", 1)}{frame("a.g", 2)}---\n{frame("a.h", 3)}")
    == "a.f:1 < a.g:2\na.h:3"
}

test "the runtime's own stack is passed over" {
  own = "{each("runtime stack:", "goroutine 0 [idle]:")}\n{frame("runtime.throw", 5)}"
  traces = read_traces("fatal error: stack overflow\n\n{own}\n{running}{frame("a.f", 1)}")
  expect traces.map(trace => (trace.message, trace.frames.size))
    == [("fatal error: stack overflow", 1)]
}

fn interruptions(log: Str) -> List<Bool> {
  read_traces(log)[0].frames.map(each_frame => each_frame.is_interrupted)
}

test "the frames that a signal stopped" {
  two = frame("a.f", 1) + frame("a.g", 2)
  expect interruptions("panic: a\n{running}{two}\n{waiting}{two}") == [false, false, false, false]
  expect interruptions("SIGQUIT: quit\n{running}{two}") == [true, false]
  expect interruptions("SIGQUIT: quit\n{waiting}{two}{relayed("\n{running}{two}")}")
    == [false, false, true, false]
  expect interruptions("goroutine 3 [{each("runnable", "preempted")}]:\n{two}") == [true, false]
  expect interruptions("{waiting}{frame("runtime.asyncPreempt", 1)}{two}") == [false, true, false]
}

test "a trace that's quoted in a message isn't another crash" {
  quoted = "\n{running}{frame("a.f", 1)}".replace("\n", "\n\t")
  expect outline("panic: it failed{quoted}\n\n{running}{frame("a.g", 2)}") == "a.g:2"
}

test "a line number that may have been cut short isn't used" {
  expect outline("{running}{frame("a.f", 1)}a.g(0x1)\n\t/src/a.go:4{each("", "\n")}") == "a.f:1"
}

test "a log that's cut off anywhere gives only frames that are really in it" {
  whole = read_traces(crash)[0].frames
  for trace in read_traces(crash[..each(0..crash.size)]) {
    expect trace.frames == whole[..trace.frames.size]
  }
}

test "a damaged log is still read" (position: u16, byte: u8) {
  var bytes = copy crash.bytes
  bytes[Int(position) % crash.size] = byte
  expect read_traces(bytes.utf8_lossy()).sum(trace => trace.frames.size) <= 3
}

test "a stack that's logged straight after a crash is another trace" {
  log = "panic: a\n\n{running}{frame("main.main", 1)}2027/01/08 12:00:01 {running}{frame("a.g", 2)}"
  expect outline(log) == "main.main:1\na.g:2"
}

const warning = "WARNING: DATA RACE"
const race = """
  ==================
  WARNING: DATA RACE
  Write at 0x00c000124010 by main goroutine:
    a.f()
        /src/a.go:1 +0x24
    main.main()
        /src/a.go:2 +0x24

  Previous read at 0x00c000124010 by goroutine 6:
    a.g()
        /src/a.go:3 +0x3c

  Goroutine 6 (finished) created at:
    a.h()
        /src/a.go:4 +0x24
    main.main()
        /src/a.go:5 +0x24
  ==================

  """

// What a Go program may write to its log in one go.
type Printout =
  | chatter
  | lookalike_chatter
  | blank_line
  | panic_in_main
  | panic_in_init
  | panic_in_goroutine
  | panic_with_others
  | quoting_panic
  | quoting_fault
  | overflow
  | signal
  | relayed_signal
  | idly_relayed_signal
  | plain_stack
  | rule
  | logged_stack
  | logged_deep_stack
  | logged_dump
  | logged_frames
  | race
  | race_amid_chatter
  | cut_race
  | race_cut_before_any_frame

const lookalikes: List<Text> = [
  "SIGNUP: a new user",
  "SIGTERM: draining",
  "SIGINT: interrupt",
  "SIGHUP: reloading",
  "SIGUSR1: reopening",
  "panics: 0",
  "error: retrying",
  "goroutine count: 12",
  "calling a.f(1)",
]

// Returns its text, and the message and the outline of its trace, if it has one.
fn Printout.example(self) -> (Text, (Text, Text)?) {
  (top, main) = (frame("a.f", 1), frame("main.main", 2))
  creator = "created by a.g in goroutine 1\n\t/src/a.go:3 +0x1\n"
  elsewhere = "{running}\tgoroutine running on other thread; stack unavailable\n{creator}"
  deep = "{running}{top}...96 frames elided...\n{main}"
  idle = "\ngoroutine 0 [idle]:\n{frame("runtime.futex", 4)}"
  quit = "SIGQUIT: quit\nPC=0x4 m=0 sigcode=0\n{idle}\n{waiting}{main}\nrax 0x0\n"
  threads = [idle, "\n{running}{top}", "signal arrived during cgo execution\n\n{waiting}{top}"]
  quote = "\n  Its stack was:\n{running}{frame("a.h", 6)}\npanic: g".replace("\n", "\n\t")
  match self {
    :chatter => ("12:00:01 serving\n", none)
    :lookalike_chatter => (lookalikes.join("\n") + "\n", none)
    :blank_line => ("\n", none)
    :panic_in_main => ("panic: a\n\n{running}{top}{main}", ("panic: a", "a.f:1 < main.main:2"))
    :panic_in_init => ("panic: b\n\n{running}{frame("a.init.0", 1)}", ("panic: b", "a.init.0:1"))
    :panic_in_goroutine => ("panic: c\n\n{running}{top}{creator}", ("panic: c", "a.f:1 < a.g:3"))
    :panic_with_others => (
      "panic: d\n\n{running}{main}\n{waiting}{top}{creator}\n{elsewhere}",
      ("panic: d", "main.main:2 + a.f:1 < a.g:3"),
    )
    :quoting_panic => ("panic: f{quote}\n\n{running}{main}", ("panic: f", "main.main:2"))
    :quoting_fault => (
      "panic: h{quote}\n[signal SIGBUS: bus error]\n\n{running}{main}",
      ("panic: h", "main.main:2"),
    )
    :overflow => (
      "fatal error: e\n\nruntime stack:\n{top}\n{deep}{frame("runtime.goexit", 5)}",
      ("fatal error: e", "a.f:1 main.main:2 < runtime.goexit:5"),
    )
    :signal => (quit, ("SIGQUIT: quit", "main.main:2"))
    :relayed_signal => (
      quit + threads.map(thread => relayed(thread)).join("") + relayed("{idle}{running}{top}"),
      ("SIGQUIT: quit", "main.main:2 + a.f:1 a.f:1 a.f:1"),
    )
    :idly_relayed_signal => (quit + relayed(idle), ("SIGQUIT: quit", "main.main:2"))
    :plain_stack => ("{running}{top}{main}", ("", "a.f:1 < main.main:2"))
    :rule => ("-----\n", none)
    :logged_stack => ("12:00:01 {running}{top}{main}", ("", "a.f:1 < main.main:2"))
    :logged_deep_stack => ("12:00:01 recovered: {deep}", ("", "a.f:1 main.main:2"))
    :logged_dump =>
      ("12:00:01 {waiting}{top}{creator}\n{waiting}{main}", ("", "a.f:1 < a.g:3 + main.main:2"))
    :logged_frames => ("12:00:01 stack:\n{top}{main}", ("", "a.f:1 < main.main:2"))
    :race => (race, (warning, "a.f:1 < main.main:2 + a.g:3 a.h:4 < main.main:5"))
    :race_amid_chatter => (
      race.replace("\n  main.main", "\nserving\n  main.main").replace("\n\n", "\n\nserving\n"),
      (warning, "a.f:1 main.main:2 + a.g:3 a.h:4 main.main:5"),
    )
    :cut_race => (race.cut_text("  a.g").0, (warning, "a.f:1 < main.main:2"))
    :race_cut_before_any_frame => (race.cut_text("  a.f").0, none)
  }
}

test "each printout is read as itself, whatever comes before and after it" {
  examples = [each(Printout.all), each(Printout.all), each(Printout.all)].map(it => it.example())
  log = examples.map(example => example.0).join("")
  expect_traces(log, examples.filter_map(example => example.1))
}

// Each of the expected traces is a message and an outline.
fn expect_traces(log: Str, expected: [(Text, Text)]) {
  expect outline(log) == expected.map(trace => trace.1).join("\n")
  expect read_traces(log).map(trace => trace.message) == expected.map(trace => trace.0)
}

// Indents all but the first line, and perhaps strips the spaces from the ends of the lines.
fn hanging(text: Str, margin: Str, is_stripped: Bool) -> Text {
  lines = text.trim_suffix("\n").replace("\n", "\n{margin}")
  lines.split('\n').map(line => "{if is_stripped { line.trim_end() } else { line }}\n").join("")
}

test "each printout is read as itself, however it's indented" {
  (first, second) = (each(Printout.all), each(Printout.all))
  ((text, trace), (next_text, next_trace)) = (first.example(), second.example())
  (margin, is_whole) = (each("\t", "    "), each(false, true))
  log = "{if is_whole { margin } else { "" }}{hanging(text, margin, each(false, true))}{next_text}"

  // This is just how Go prints a stack that's quoted in a message.
  if not is_whole and second is :plain_stack and trace is some((message, _)) {
    if is_crash_message(message) {
      return expect_traces(log, [(message, "a.f:1 < main.main:2")])
    }
  }

  expect_traces(log, [trace, next_trace].filter_map(it => it))
}

test "traces that are each indented under the one before are all read" {
  var log = ""
  for depth in 0..3 {
    log += hanging(
      "{" ".repeat(depth)}panic: a\n\n{running}{frame("a.f", depth)}",
      " ".repeat(depth + 1),
      false,
    )
  }

  expect outline(log + each("", "panic: b", "exit status 2\n")) == "a.f:0\na.f:1\na.f:2"
}

test "a race that's cut off anywhere is one trace, and takes in nothing that follows" {
  size = each(0..race.size)
  (text, next) = each(Printout.all).example()
  log = "{race[..size]}\n{text}"
  traces = read_traces(log)
  own = traces[..traces.size - Int(next is not none)]

  // It's counted once it has a frame.
  expect own.size == Int(race[..size].contains(".go:1"))
  expect own.all(trace => trace.message == warning)
  expect own.is_empty() or outline(race).starts_with(outline(log).cut('\n').0)
  expect traces[own.size..].map(trace => (trace.message, trace.frames))
    == read_traces(text).map(trace => (trace.message, trace.frames))
}

test "a race is one trace, though a crash is printed between two of its stacks" {
  before = race.cut_text(each("\nPrevious", "\nGoroutine")).0
  log = "{before}panic: a\n\n{running}{frame("a.k", 9)}{race[before.size..]}{frame("a.m", 8)}"
  expect read_traces(log).map(trace => trace.message) == [warning, "panic: a", ""]
  expect outline(log).ends_with("\na.k:9\na.m:8")
}

test "a race is one trace, though it has lost its start or its indentation" {
  log = each(race[race.cut_text("Previous").0.size..], race.replace("  ", ""))
  expect read_traces(log).map(trace => trace.message) == [warning]
  expect outline(log).ends_with(" a.h:4 < main.main:5")
}

test "a race's frames are named as a traceback's are" {
  log = race.replace("a.f()", "a.box[go.shape.struct \{ b.io/x.c [2]func(int) }].f()")
  expect outline(log).starts_with("a.box[...].f:1 < main.main:2 +")
}

test "a race's stack has a gap after assembly, and after a function that's in it twice" {
  expect outline(race.replace("a.go:1", "a.s:1")).starts_with("a.f:1 main.main:2 +")

  twice = "  a.k()\n      /src/a.go:6 +0x1\n  a.f()\n      /src/a.go:7 +0x1\n  main.main"
  expect outline(race.replace("  main.main", twice))
    == "a.f:1 a.k:6 < a.f:7 main.main:2 + a.g:3 a.h:4 < a.k:6 < a.f:7 < main.main:5"
}

test "a race's only frame isn't trusted if its line number may have been cut short" {
  expect interruptions("{race.cut_text(" +0x").0}\n") == [true]
}

fn relayed(stack: Str) -> Text {
  "\n-----\n\nSIGQUIT: quit\nPC=0x4 m=1 sigcode=0\n{stack}rax 0x0\n"
}

test "the threads that GOTRACEBACK=crash prints in turn are one trace" {
  first = "SIGSEGV: segmentation violation\nPC=0x4\n\n{running}{frame("a.f", 1)}\nrax 0x0\n"
  log = first + relayed("\ngoroutine 9 [syscall]:\n{frame("a.g", 2)}")
  expect outline(log) == "a.f:1 + a.g:2"
}

test "the app's own line about a signal isn't the message of a later trace" {
  traces = read_traces("SIGHUP: reloading\n12:00:01 serving\n{running}{frame("a.f", 1)}")
  expect traces[0].message == "" and not traces[0].frames[0].is_interrupted
}

test "each signal that Go dies of with a trace is that trace's message" {
  name = each("ABRT", "BUS", "EMT", "FPE", "ILL", "QUIT", "SEGV", "STKFLT", "SYS", "TRAP")
  expect read_traces("SIG{name}: why\n{running}{frame("a.f", 1)}")[0].message == "SIG{name}: why"
}
