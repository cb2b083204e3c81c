// What counts as one trace in a log that has no prefixes.
import server/scenarios { CommandResult, run_command, write_file }
import ../fixtures { log_of }
import ./scenes { crash_at, expect_report, shop, with_files }

test "a trace that's indented under its message is counted" with scenarios {
  source = "package main\n\nfunc main() \{\n\tpanic(\"x\")\n}\n"
  stack = "\n\ngoroutine 1 [running]:\nmain.main()\n\t/b/shop/main.go:4 +0x25"
  log = "panic: first{stack.replace("\n", "\n    ")}\n\nIt happened again today:\n"
    + "panic: second{stack}\n"

  report = """
    2 traces in 1 crash (2 certain, 0 ambiguous, 0 unmatched)

    Crash 1: 2 traces (2 certain, 0 ambiguous, 0 unmatched)
      in main.main
      at panic("x")
      possible releases: v1
      2 certain: v1
        a.log:4: main.go:4: panic: first
        a.log:11: main.go:4: panic: second
    """

  expect_report("--every-trace a.log v1", [("v1/main.go", source), ("a.log", log)], report)
}

test "a stack that's quoted in a message isn't counted" with scenarios {
  source = "package main\n\nimport \"runtime/debug\"\n\n"
    + "func main() \{\n\ts := string(debug.Stack())\n\tpanic(\"wrapped\\n\" + s)\n}\n"

  quote =
    log_of(["runtime/debug.Stack /go/src/runtime/debug/stack.go:26", "main.main /b/shop/main.go:6"])

  message = "panic: wrapped\n{quote}".replace("\n", "\n\t")
  log = "{message}\n\n{log_of(["main.main /b/shop/main.go:7"])}"
  report = """
    1 trace in 1 crash (1 certain, 0 ambiguous, 0 unmatched)

    Crash 1: 1 trace (1 certain, 0 ambiguous, 0 unmatched)
      in main.main
      at panic("wrapped\\n" + s)
      possible releases: v1
      1 certain: v1
        a.log:10: main.go:7: panic: wrapped
    """

  expect_report("--every-trace a.log v1", [("v1/main.go", source), ("a.log", log)], report)
}

test "a data race is one trace, and all its stacks are evidence" with scenarios {
  source = "package main\n\nvar n int\n\nfunc bump() \{\n\tn++\n}\n\n"
    + "func main() \{\n\tgo bump()\n\tgo bump()\n\tselect \{}\n}\n"

  race = """
    ==================
    WARNING: DATA RACE
    Read at 0x0000005ce450 by goroutine 7:
      main.bump()
          /b/shop/main.go:6 +0x24

    Previous write at 0x0000005ce450 by goroutine 6:
      main.bump()
          /b/shop/main.go:6 +0x3c

    Goroutine 7 (running) created at:
      main.main()
          /b/shop/main.go:11 +0x30

    Goroutine 6 (finished) created at:
      main.main()
          /b/shop/main.go:10 +0x24
    ==================

    """

  report = """
    2 traces in 1 crash (2 certain, 0 ambiguous, 0 unmatched)

    Crash 1: 2 traces (2 certain, 0 ambiguous, 0 unmatched)
      in main.bump
      at n++
      possible releases: v1
      2 certain: v1
        race.log:4: main.go:6: WARNING: DATA RACE
          not v2: main.main at main.go:10: that line isn't code of any function
        race.log:22: main.go:6: WARNING: DATA RACE
          not v2: main.main at main.go:10: that line isn't code of any function
    """

  later = source.replace("main() \{\n", "main() \{\n\t// Count twice.\n")
  expect_report(
    "--every-trace race.log v1 v2",
    [("v1/main.go", source), ("v2/main.go", later), ("race.log", race.repeat(2))],
    report,
  )
}

test "a last line number is only used if its line is whole" with scenarios {
  with_files(shop(), () => {
    input = "{crash_at(:pay, 3)}\npanic: oops\n\na.io/shop.Pay(...)\n\t/b/pay.go:3"
    expect run_command("- v1", input: input).stdout.starts_with("1 trace in 1 crash ")
    expect run_command("- v1", input: "{input}\n").stdout.starts_with("2 traces in 1 crash ")
  })
}

test "ordinary lines of a log aren't a trace" with scenarios {
  source = "package main\n\nfunc main() \{\n\tpanic(\"till\")\n}\n"
  log = """
    main.go:7: starting shop (build 7)
    main.go:8: listening on :8080

    10:00:01.123 INFO starting shop (build 7)
    10:00:01.124 INFO listening on :8080

    2027-01-08T10:00:01.123Z\tINFO\tretrying (2 of 5)
    2027-01-08T10:00:01.124Z\tINFO\tconnected to db:5432

    panic: till

    goroutine 1 [running]:
    main.main()
    \t/b/my shop/main.go:4 +0x25

    main.main()
    \t/b/my shop/main.go:4 +0x25

    """

  report = """
    2 traces in 1 crash (2 certain, 0 ambiguous, 0 unmatched)

    Crash 1: 2 traces (2 certain, 0 ambiguous, 0 unmatched)
      in main.main
      at panic("till")
      possible releases: v1
      2 certain: v1
        a.log:13: main.go:4: panic: till
        a.log:16: main.go:4
    """

  expect_report("--every-trace a.log v1", [("v1/main.go", source), ("a.log", log)], report)
}

test "a log that has only lines that look like a frame gets the warning" with scenarios {
  with_files(shop(), () => {
    write_file("a.log", "main.go:7: starting shop (build 7)\nmain.go:8: listening on :8080\n")
    expect run_command("a.log v1") == CommandResult {
      stdout: "0 traces in 0 crashes (0 certain, 0 ambiguous, 0 unmatched)\n",
      stderr: "crash-release: warning: a.log has no trace\n",
    }
  })
}
