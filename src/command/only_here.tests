// Which crashes the table of --by-release lists as "only here".
import server/scenarios { CommandResult, run_command, write_file }
import ../fixtures { log_of }
import ./scenes {
  File, bill, crash_at, expect_report, expect_table, out_of_range, panic_of, pay, shop, with_files,
}

test "the crashes that are only here go by their numbers in the report" with scenarios {
  with_files(bill(), () => {
    input = crash_at(:share, 11)
      + crash_at(:share, 40)
      + crash_at(:first, 15).repeat(2)
      + crash_at(:share, 40)
      + crash_at(:first, 50)
      + crash_at(:share, 40)
    stdout = """
      7 traces in 4 crashes (3 certain, 0 ambiguous, 4 unmatched)

      By release:
        v1: 0 traces in 0 crashes
        v2: 3 traces in 2 crashes
          only here: Crash 2, Crash 3
        no release: 4 traces in 2 crashes

      Crash 1: 3 traces (0 certain, 0 ambiguous, 3 unmatched)
        in main.share
        at a line with no source to go by
        possible releases: none
        3 unmatched: none
          -:11: main.go:40: panic: runtime error: integer divide by zero
            not v1: main.share at main.go:40: that line isn't code of any function
            not v2: main.share at main.go:40: that line isn't code of any function
          and 2 more

      Crash 2: 2 traces (2 certain, 0 ambiguous, 0 unmatched)
        in main.first
        at return p[0]
        possible releases: v2
        2 certain: v2
          -:18: main.go:15: panic: runtime error: index out of range [0] with length 0
            not v1: main.first at main.go:15: that line isn't code of any function
          and 1 more

      Crash 3: 1 trace (1 certain, 0 ambiguous, 0 unmatched)
        in main.share
        at return 100 / len(p)
        possible releases: v2
        1 certain: v2
          -:4: main.go:11: panic: runtime error: integer divide by zero
            not v1: main.share at main.go:11: that line isn't code of any function

      Crash 4: 1 trace (0 certain, 0 ambiguous, 1 unmatched)
        in main.first
        at a line with no source to go by
        possible releases: none
        1 unmatched: none
          -:39: main.go:50: panic: runtime error: index out of range [0] with length 0
            not v1: main.first at main.go:50: that line isn't code of any function
            not v2: main.first at main.go:50: that line isn't code of any function

      """

    expect run_command("--by-release - v1 v2", input: input) == CommandResult { stdout }
  })
}

test "a crash isn't only here if one of its traces may be another release's" with scenarios {
  with_files(shop(), () => {
    // The statement is on line 3 in v1 and v2, but only v1 has this caller.
    write_file("v1/till.go", "package shop\nfunc Till() \{ Pay(nil) }\n")
    certain = log_of(["a.io/shop.Pay /b/pay.go:3", "a.io/shop.Till /b/till.go:2"])
    rows = "  v1: 1 trace in 1 crash\n    only here: Crash 1\n  v2: 0 traces in 0 crashes"
    expect_table("- v1 v2", certain, rows)

    doubtful = """
        v1: 1 trace in 1 crash
        v2: 0 traces in 0 crashes
        ambiguous (v1, v2): 1 trace in 1 crash
      """

    expect_table("- v1 v2", "{certain}{crash_at(:pay, 3)}", doubtful)
  })
}

test "a crash is only here if its other traces fit just that release, or none" with scenarios {
  with_files(shop(), () => {
    // The crash is in assembly, so it has no statement, and only its caller is evidence.
    (sum, caller) = ("a.io/shop.Sum /b/sum.s:5", "a.io/shop.Till /b/till.go")
    write_file("v1/till.go", "package shop\nfunc Till() \{ Sum() }\nfunc Sum()\n")
    input = log_of([sum, "{caller}:2"]) + log_of([sum]) + log_of([sum, "{caller}:9"])
    rows = """
        v1: 1 trace in 1 crash
          only here: Crash 1
        ambiguous (v1): 1 trace in 1 crash
        no release: 1 trace in 1 crash
      """

    expect_table("- v1", input, rows)
  })
}

test "a crash isn't only here if a trace in another group may be it in another release"
    with scenarios {
  source = """
    package main

    import "os"

    func main() \{
    \tpay(os.Args[2:], len(os.Args[1])-1)
    }

    func pay(items []string, n int) \{
    \ttotal := 100 / n
    \tprintln(items[0], total)
    }
    """

  later = source.replace("\ttotal :=", "\tprintln(\"paying\")\n\tn += 0\n\ttotal :=")
  crash =
    panic_of(out_of_range, ["main.pay(...) a.io/shop/main.go:11", "main.main a.io/shop/main.go:6"])
  log = "{crash}{crash}paying\n{crash.replace("main.go:11", "main.go:13")}"
  report = """
    3 traces in 2 crashes (1 certain, 2 ambiguous, 0 unmatched)

    By release:
      v1: 0 traces in 0 crashes
      v2: 1 trace in 1 crash
      ambiguous (v1, v2): 2 traces in 1 crash

    Crash 1: 2 traces (0 certain, 2 ambiguous, 0 unmatched)
      in main.pay
      at println(items[0], total)
      or n += 0
      possible releases: v1, v2
      2 ambiguous: v1, v2
        a.log:4: main.go:11: panic: runtime error: index out of range [0] with length 0
        and 1 more

    Crash 2: 1 trace (1 certain, 0 ambiguous, 0 unmatched)
      in main.pay
      at println(items[0], total)
      possible releases: v2
      1 certain: v2
        a.log:19: main.go:13: panic: runtime error: index out of range [0] with length 0
          not v1: main.pay at main.go:13: that line isn't code of any function
    """

  expect_report(
    "--by-release a.log v1 v2",
    [("v1/main.go", source), ("v2/main.go", later), ("a.log", log)],
    report,
  )
}

test "a crash is only here if a trace in another group is a different statement elsewhere"
    with scenarios {
  source = """
    package main

    import "os"

    func pay(p []string) \{
    \tprintln(100 / len(p))
    }

    func main() \{
    \tpay(os.Args[1:])
    }
    """

  later = source.replace("100 / len(p)", "p[0]").replace("[1:])", "[1:])\n\tpay(os.Args[2:])")
  crash =
    panic_of(out_of_range, ["main.pay(...) a.io/shop/main.go:6", "main.main a.io/shop/main.go:10"])
  log = "{crash}a\n{crash.replace("main.go:10", "main.go:11")}"
  report = """
    2 traces in 2 crashes (1 certain, 1 ambiguous, 0 unmatched)

    By release:
      v1: 0 traces in 0 crashes
      v2: 1 trace in 1 crash
        only here: Crash 2
      ambiguous (v1, v2): 1 trace in 1 crash

    Crash 1: 1 trace (0 certain, 1 ambiguous, 0 unmatched)
      in main.pay
      at println(100 / len(p))
      or println(p[0])
      possible releases: v1, v2
      1 ambiguous: v1, v2
        a.log:4: main.go:6: panic: runtime error: index out of range [0] with length 0

    Crash 2: 1 trace (1 certain, 0 ambiguous, 0 unmatched)
      in main.pay
      at println(p[0])
      possible releases: v2
      1 certain: v2
        a.log:12: main.go:6: panic: runtime error: index out of range [0] with length 0
          not v1: main.main at main.go:11: that line can't call main.pay
    """

  expect_report(
    "--by-release a.log v1 v2",
    [("v1/main.go", source), ("v2/main.go", later), ("a.log", log)],
    report,
  )
}

test "a crash is only here if a trace on its line is another statement in the other release"
    with scenarios {
  with_files(shop(), () => {
    write_file("v3/pay.go", "package shop\n{pay.replace("[0]", "[1]")}")
    write_file("v1/till.go", "package shop\nfunc Till() \{ Pay(nil) }\n")
    certain = log_of(["a.io/shop.Pay /b/pay.go:3", "a.io/shop.Till /b/till.go:2"])
    rows = """
        v1: 1 trace in 1 crash
          only here: Crash 1
        v3: 0 traces in 0 crashes
        ambiguous (v1, v3): 1 trace in 1 crash
      """

    expect_table("- v1 v3", "{certain}{crash_at(:pay, 3)}", rows)
  })
}

test "a crash isn't only here if another release's ./main.go may be it, in any program"
    with scenarios {
  with_files(shop(), () => {
    till = "package main\nfunc main() \{\npanic(1)\n}"
    write_file("v1/main.go", till.replace("panic", "println"))
    write_file("v1/till/main.go", till)
    write_file("v2/till/main.go", "\n\n\n{till}")
    rows = "  v1: 1 trace in 1 crash\n    only here: Crash 1\n  v2: 1 trace in 1 crash"
    later = log_of(["main.main ./main.go:6"])
    expect_table(
      "- v1 v2",
      log_of(["main.main a.io/shop/main.go:3"]) + later,
      "{rows}\n    only here: Crash 2",
    )

    doubtful = "  v1: 1 trace in 1 crash\n  v2: 1 trace in 1 crash"
    expect_table("- v1 v2", log_of(["main.main ./main.go:3"]) + later, doubtful)
  })
}

// Till calls Pay and Tax, from line 2 in v1 and from line 3 in v2, so its frame shows the release.
fn expect_only_here(pay_files: [Str; 2], frames: [Str; 2], is_listed: Bool) {
  var files = List<File>(), log = "", rows = List<Text>()
  for at in 0..2 {
    name = "v{at + 1}"
    files.push(("{name}/till.go", "package shop\n{"\n".repeat(at)}func Till() \{ Pay(); Tax() }"))
    files.push(("{name}/pay.go", "package shop\n{pay_files[at]}"))
    log += log_of(["a.io/shop.{frames[at]}", "a.io/shop.Till /b/till.go:{at + 2}"])
    rows.push("  {name}: 1 trace in 1 crash")
    if is_listed { rows.push("    only here: Crash {at + 1}") }
  }

  with_files(files, () => {
    expect run_command("--by-release - v1 v2", input: log).stdout
      .contains("By release:\n{rows.join("\n")}\n\n")
  })
}

test "a crash isn't only here if a trace with no statement to go by is in its function"
    with scenarios {
  kinds: List<(Str, Str)> = [
    (pay, "/b/pay.go:3"),
    ("\n\n{pay}?", "/b/pay.go:5"),
    ("//line pay.y:20\n{pay}", "pay.y:21"),
    ("//line pay.y:40\n{pay}", "pay.y:41"),
    ("func Pay()", "/b/pay.s:7"),
  ]

  (source, place) = each(kinds)
  (later, later_place) = each(kinds.filter(kind => kind.1 != place))
  function = each("Pay", "Tax")
  expect_only_here(
    [source, later.replace("Pay", function)],
    ["Pay {place}", "{function} {later_place}"],
    is_listed: function == "Tax",
  )
}

test "a crash is only here though a host crashed in a function of the same name" with scenarios {
  with_files(bill(), () => {
    input = log_of(["main.share b.io/host/main.go:9"]) + crash_at(:share, 11)
    rows = """
        v1: 0 traces in 0 crashes
        v2: 1 trace in 1 crash
          only here: Crash 2
        ambiguous (v1, v2): 1 trace in 1 crash
      """

    expect_table("- v1 v2", input, rows)
  })
}

test "a call and its closure are each only here, unless a trace leaves both open" with scenarios {
  body = "for range all \{\nrun(func() \{\nlib.Each(xs[0], func() \{ x++ })\n})\n}"
  (name, listed) = each(("Pay.func1.1", 2), ("Run.func1.1", 0))
  with_files(shop(), () => {
    write_file("v1/pay.go", "package shop\nfunc Pay() \{\n{body}\n}")
    write_file("v2/pay.go", "package shop\nfunc Pay() \{\n{"\n".repeat(10)}{body}\n}")
    input = log_of(["b.io/lib.Each b.io/lib/lib.go:9", "a.io/shop.Pay.func1 a.io/shop/pay.go:5"])
      + log_of(["a.io/shop.{name} a.io/shop/pay.go:15"])

    stdout = run_command("--by-release - v1 v2", input: input).stdout
    expect stdout.starts_with("2 traces in 2 crashes (2 certain, ")
    expect stdout.count("only here") == listed
  })
}

test "an old crash in a generated parser keeps a new one there from being only here"
    with scenarios {
  program = """
    package main

    import (
    \t"os"

    \t"a.io/shop/expr"
    )

    func main() \{
    \texpr.Parse(len(os.Args))
    }
    """

  parser = """
    package expr

    //go:noinline
    func Parse(n int) \{
    \tif n == 1 \{
    //line calc.y:20
    \t\tpanic("no operand")
    \t}
    //line calc.y:31
    \tpanic("no operator")
    }
    """

  log = panic_of("no operand", ["a.io/shop/expr.Parse calc.y:20", "main.main /b/shop/main.go:10"])
    + panic_of("no operator", ["a.io/shop/expr.Parse calc.y:31", "main.main /b/shop/main.go:12"])

  report = """
    2 traces in 2 crashes (2 certain, 0 ambiguous, 0 unmatched)

    By release:
      v1: 1 trace in 1 crash
      v2: 1 trace in 1 crash

    Crash 1: 1 trace (1 certain, 0 ambiguous, 0 unmatched)
      in a.io/shop/expr.Parse
      at a line with no source to go by
      possible releases: v1
      1 certain: v1
        a.log:4: calc.y:20: panic: no operand
          not v2: main.main at main.go:10: that line isn't code of any function

    Crash 2: 1 trace (1 certain, 0 ambiguous, 0 unmatched)
      in a.io/shop/expr.Parse
      at a line with no source to go by
      possible releases: v2
      1 certain: v2
        a.log:11: calc.y:31: panic: no operator
          not v1: main.main at main.go:12: that line isn't code of any function
    """

  files: List<File> = [
    ("v1/main.go", program),
    ("v1/expr/y.go", parser),
    ("v2/main.go", program.replace("func main", "// main parses\n// its arguments.\nfunc main")),
    ("v2/expr/y.go", parser),
    ("a.log", log),
  ]

  expect_report("--by-release a.log v1 v2", files, report)
}
