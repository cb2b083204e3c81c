// Samples of what Go programs print, for the tests of reading logs.

pub fn frame(name: Str, line: Int) -> Text { "{name}(0x1)\n\t/src/a.go:{line} +0x1d\n" }

pub const running = "goroutine 1 [running]:\n"
pub const waiting = "goroutine 2 [chan receive, 3 minutes]:\n"

pub const warning = "WARNING: DATA RACE"
pub const race = """
  ==================
  WARNING: DATA RACE
  Write at 0x00c000124010 by main goroutine:
    a.f()
        /src/a.go:1 +0x24
    main.main()
        /src/a.go:2 +0x24

  Previous read at 0x00c000124010 by goroutine 6:
    a.g()
        /src/a.go:3 +0x3c

  Goroutine 6 (finished) created at:
    a.h()
        /src/a.go:4 +0x24
    main.main()
        /src/a.go:5 +0x24
  ==================

  """

// What a Go program may write to its log in one go.
pub type Printout =
  | chatter
  | lookalike_chatter
  | blank_line
  | panic_in_main
  | panic_in_init
  | panic_in_goroutine
  | panic_with_others
  | quoting_panic
  | quoting_fault
  | overflow
  | signal
  | relayed_signal
  | idly_relayed_signal
  | plain_stack
  | rule
  | logged_stack
  | logged_deep_stack
  | logged_dump
  | logged_frames
  | race
  | race_amid_chatter
  | cut_race
  | race_cut_before_any_frame

const lookalikes: List<Text> = [
  "SIGNUP: a new user",
  "SIGTERM: draining",
  "SIGINT: interrupt",
  "SIGHUP: reloading",
  "SIGUSR1: reopening",
  "panics: 0",
  "error: retrying",
  "goroutine count: 12",
  "calling a.f(1)",
]

// Returns its text, and the message and the outline of its trace, if it has one.
pub fn Printout.example(self) -> (Text, (Text, Text)?) {
  (top, main) = (frame("a.f", 1), frame("main.main", 2))
  creator = "created by a.g in goroutine 1\n\t/src/a.go:3 +0x1\n"
  elsewhere = "{running}\tgoroutine running on other thread; stack unavailable\n{creator}"
  deep = "{running}{top}...96 frames elided...\n{main}"
  idle = "\ngoroutine 0 [idle]:\n{frame("runtime.futex", 4)}"
  quit = "SIGQUIT: quit\nPC=0x4 m=0 sigcode=0\n{idle}\n{waiting}{main}\nrax 0x0\n"
  threads = [idle, "\n{running}{top}", "signal arrived during cgo execution\n\n{waiting}{top}"]
  quote = "\n  Its stack was:\n{running}{frame("a.h", 6)}\npanic: g".replace("\n", "\n\t")
  match self {
    :chatter => ("12:00:01 serving\n", none)
    :lookalike_chatter => (lookalikes.join("\n") + "\n", none)
    :blank_line => ("\n", none)
    :panic_in_main => ("panic: a\n\n{running}{top}{main}", ("panic: a", "a.f:1 < main.main:2"))
    :panic_in_init => ("panic: b\n\n{running}{frame("a.init.0", 1)}", ("panic: b", "a.init.0:1"))
    :panic_in_goroutine => ("panic: c\n\n{running}{top}{creator}", ("panic: c", "a.f:1 < a.g:3"))
    :panic_with_others => (
      "panic: d\n\n{running}{main}\n{waiting}{top}{creator}\n{elsewhere}",
      ("panic: d", "main.main:2 + a.f:1 < a.g:3"),
    )
    :quoting_panic => ("panic: f{quote}\n\n{running}{main}", ("panic: f", "main.main:2"))
    :quoting_fault => (
      "panic: h{quote}\n[signal SIGBUS: bus error]\n\n{running}{main}",
      ("panic: h", "main.main:2"),
    )
    :overflow => (
      "fatal error: e\n\nruntime stack:\n{top}\n{deep}{frame("runtime.goexit", 5)}",
      ("fatal error: e", "a.f:1 main.main:2 < runtime.goexit:5"),
    )
    :signal => (quit, ("SIGQUIT: quit", "main.main:2"))
    :relayed_signal => (
      quit + threads.map(thread => relayed(thread)).join("") + relayed("{idle}{running}{top}"),
      ("SIGQUIT: quit", "main.main:2 + a.f:1 a.f:1 a.f:1"),
    )
    :idly_relayed_signal => (quit + relayed(idle), ("SIGQUIT: quit", "main.main:2"))
    :plain_stack => ("{running}{top}{main}", ("", "a.f:1 < main.main:2"))
    :rule => ("-----\n", none)
    :logged_stack => ("12:00:01 {running}{top}{main}", ("", "a.f:1 < main.main:2"))
    :logged_deep_stack => ("12:00:01 recovered: {deep}", ("", "a.f:1 main.main:2"))
    :logged_dump =>
      ("12:00:01 {waiting}{top}{creator}\n{waiting}{main}", ("", "a.f:1 < a.g:3 + main.main:2"))
    :logged_frames => ("12:00:01 stack:\n{top}{main}", ("", "a.f:1 < main.main:2"))
    :race => (race, (warning, "a.f:1 < main.main:2 + a.g:3 a.h:4 < main.main:5"))
    :race_amid_chatter => (
      race.replace("\n  main.main", "\nserving\n  main.main").replace("\n\n", "\n\nserving\n"),
      (warning, "a.f:1 main.main:2 + a.g:3 a.h:4 main.main:5"),
    )
    :cut_race => (race.cut_text("  a.g").0, (warning, "a.f:1 < main.main:2"))
    :race_cut_before_any_frame => (race.cut_text("  a.f").0, none)
  }
}

pub fn relayed(stack: Str) -> Text {
  "\n-----\n\nSIGQUIT: quit\nPC=0x4 m=1 sigcode=0\n{stack}rax 0x0\n"
}
