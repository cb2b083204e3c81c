// The lines and counts in the table of --by-release. only_here.tests has its lists of crashes.
import json
import server/scenarios { CommandResult, main_host, run_command, write_file }
import ../fixtures { log_of }
import ./scenes { bill, crash_at, expect_table, shop, with_files }

test "the table gives each release's totals, and the crashes that only it has" with scenarios {
  with_files(bill(), () => {
    write_file(
      "a.log",
      crash_at(:share, 9)
        + crash_at(:share, 11)
        + crash_at(:first, 15)
        + crash_at(:share, 11)
        + crash_at(:share, 40),
    )
    stdout = """
      5 traces in 3 crashes (4 certain, 0 ambiguous, 1 unmatched)

      By release:
        v1: 1 trace in 1 crash
        v2: 3 traces in 2 crashes
          only here: Crash 2
        v3: 0 traces in 0 crashes
        no release: 1 trace in 1 crash

      Crash 1: 3 traces (3 certain, 0 ambiguous, 0 unmatched)
        in main.share
        at return 100 / len(p)
        possible releases: v1, v2
        1 certain: v1
          a.log:4: main.go:9: panic: runtime error: integer divide by zero
            not v2: main.share at main.go:9: that line isn't code of any function
            not v3: main.share at main.go:9: that line isn't code of any function
        2 certain: v2
          a.log:11: main.go:11: panic: runtime error: integer divide by zero
            not v1: main.share at main.go:11: that line isn't code of any function
            not v3: main.share at main.go:11: that line isn't code of any function
          and 1 more

      Crash 2: 1 trace (1 certain, 0 ambiguous, 0 unmatched)
        in main.first
        at return p[0]
        possible releases: v2
        1 certain: v2
          a.log:18: main.go:15: panic: runtime error: index out of range [0] with length 0
            not v1: main.first at main.go:15: that line isn't code of any function
            not v3: main.first at main.go:15: that line isn't code of any function

      Crash 3: 1 trace (0 certain, 0 ambiguous, 1 unmatched)
        in main.share
        at a line with no source to go by
        possible releases: none
        1 unmatched: none
          a.log:32: main.go:40: panic: runtime error: integer divide by zero
            not v1: main.share at main.go:40: that line isn't code of any function
            not v2: main.share at main.go:40: that line isn't code of any function
            not v3: main.share at main.go:40: that line isn't code of any function

      """

    expect run_command("--by-release a.log v1 v2 v3") == CommandResult { stdout }
  })
}

test "the table's releases are in the order given" with scenarios {
  with_files(bill(), () => {
    write_file(
      "a.log",
      crash_at(:first, 13)
        + crash_at(:share, 9)
        + crash_at(:share, 19)
        + crash_at(:first, 23)
        + crash_at(:share, 19),
    )
    stdout = """
      5 traces in 2 crashes (5 certain, 0 ambiguous, 0 unmatched)

      By release:
        v3: 3 traces in 2 crashes
        v1: 2 traces in 2 crashes
        v2: 0 traces in 0 crashes

      Crash 1: 3 traces (3 certain, 0 ambiguous, 0 unmatched)
        in main.share
        at return 100 / len(p)
        possible releases: v3, v1
        2 certain: v3
          a.log:18: main.go:19: panic: runtime error: integer divide by zero
            not v1: main.share at main.go:19: that line isn't code of any function
            not v2: main.share at main.go:19: that line isn't code of any function
          and 1 more
        1 certain: v1
          a.log:11: main.go:9: panic: runtime error: integer divide by zero
            not v3: main.share at main.go:9: that line isn't code of any function
            not v2: main.share at main.go:9: that line isn't code of any function

      Crash 2: 2 traces (2 certain, 0 ambiguous, 0 unmatched)
        in main.first
        at return p[0]
        possible releases: v3, v1
        1 certain: v3
          a.log:25: main.go:23: panic: runtime error: index out of range [0] with length 0
            not v1: main.first at main.go:23: that line isn't code of any function
            not v2: main.first at main.go:23: that line isn't code of any function
        1 certain: v1
          a.log:4: main.go:13: panic: runtime error: index out of range [0] with length 0
            not v3: main.first at main.go:13: that line isn't code of any function
            not v2: main.first at main.go:13: that line isn't code of any function

      """

    expect run_command("a.log v3/ v1 v2 --by-release") == CommandResult { stdout }
  })
}

test "the table has every release, even if there are no traces" with scenarios {
  with_files(bill(), () => {
    write_file("a.log", "listening on :8080\n")
    stderr = "crash-release: warning: a.log has no trace\n"
    stdout = """
      0 traces in 0 crashes (0 certain, 0 ambiguous, 0 unmatched)

      By release:
        v1: 0 traces in 0 crashes
        v2: 0 traces in 0 crashes

      """

    expect run_command("--by-release a.log v1 v2") == CommandResult { stdout, stderr }
  })
}

test "the table's counts have commas" with scenarios {
  with_files(shop(), () => {
    input = List.filled_by(1200, at => crash_at(:pay, 9 + at)).join("")
    rows = "  v1: 0 traces in 0 crashes\n  no release: 1,200 traces in 1,200 crashes"
    expect_table("- v1", input, rows)
  })
}

test "an ambiguous trace is in the table once, and isn't given to a release" with scenarios {
  with_files(shop(), () => {
    unchecked = log_of(["lib.io/db.Open /m/db.go:7"])
    rows = """
        v2: 0 traces in 0 crashes
        v3: 1 trace in 1 crash
        v1: 0 traces in 0 crashes
        ambiguous (v2, v3, v1): 1 trace in 1 crash
        ambiguous (v2, v1): 2 traces in 1 crash
        no release: 1 trace in 1 crash
      """

    expect_table(
      "- v2 v3 v1",
      [9, 3, 6, 3].map(line => crash_at(:pay, line)).join("") + unchecked,
      rows,
    )
  })
}

test "a trace with nothing to check is ambiguous in the table, though one release is left"
    with scenarios {
  with_files(shop(), () => {
    rows = "  v1: 0 traces in 0 crashes\n  ambiguous (v1): 1 trace in 1 crash"
    expect_table("- v1", log_of(["lib.io/db.Open /m/db.go:7"]), rows)
  })
}

test "the table counts a folder of wrapped logs, with --every-trace" with scenarios {
  with_files(bill(), () => {
    var mixed = ""
    for at, line in crash_at(:first, 15).lines() {
      mixed += "web-1  | {line}\nweb-2  | {crash_at(:share, 9).lines()[at]}\n"
    }

    write_file("logs/a.log", mixed)
    stack = json.quote(crash_at(:first, 15))
    write_file("logs/b.log", "\{\"level\":\"ERROR\",\"msg\":\"recovered\",\"stack\":{stack}}\n")
    stdout = """
      3 traces in 2 crashes (3 certain, 0 ambiguous, 0 unmatched)

      By release:
        v1: 1 trace in 1 crash
          only here: Crash 2
        v2: 2 traces in 1 crash
          only here: Crash 1

      Crash 1: 2 traces (2 certain, 0 ambiguous, 0 unmatched)
        in main.first
        at return p[0]
        possible releases: v2
        2 certain: v2
          logs/a.log:7: main.go:15: panic: runtime error: index out of range [0] with length 0
            not v1: main.first at main.go:15: that line isn't code of any function
          logs/b.log:1: main.go:15: panic: runtime error: index out of range [0] with length 0
            not v1: main.first at main.go:15: that line isn't code of any function

      Crash 2: 1 trace (1 certain, 0 ambiguous, 0 unmatched)
        in main.share
        at return 100 / len(p)
        possible releases: v1
        1 certain: v1
          logs/a.log:8: main.go:9: panic: runtime error: integer divide by zero
            not v2: main.share at main.go:9: that line isn't code of any function

      """

    expect run_command("--by-release --every-trace logs v1 v2") == CommandResult { stdout }
  })
}

test "the table counts a release that's given with --module" with scenarios {
  with_files(bill(), () => {
    main_host().edit_disk((edit disk) => { _ = disk.files.swap_remove("v1/go.mod") })
    write_file("a.log", crash_at(:share, 9) + crash_at(:share, 11))
    stdout = """
      2 traces in 2 crashes (1 certain, 0 ambiguous, 1 unmatched)

      By release:
        v1: 1 trace in 1 crash
          only here: Crash 1
        no release: 1 trace in 1 crash

      Crash 1: 1 trace (1 certain, 0 ambiguous, 0 unmatched)
        in main.share
        at return 100 / len(p)
        possible releases: v1
        1 certain: v1
          a.log:4: main.go:9: panic: runtime error: integer divide by zero

      Crash 2: 1 trace (0 certain, 0 ambiguous, 1 unmatched)
        in main.share
        at a line with no source to go by
        possible releases: none
        1 unmatched: none
          a.log:11: main.go:11: panic: runtime error: integer divide by zero
            not v1: main.share at main.go:11: that line isn't code of any function

      """

    expect run_command("--by-release --module a.io/shop a.log v1") == CommandResult { stdout }
  })
}
