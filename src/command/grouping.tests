// Which traces are one crash.
import server/scenarios
import ./scenes { File, expect_report, panic_of }

test "two bugs in a generated parser are two crashes" with scenarios {
  program = "package main\n\nimport (\n\t\"os\"\n\n\t\"a.io/shop/expr\"\n)\n\n"
    + "func main() \{\n\texpr.Parse(len(os.Args))\n}\n"

  parser = "package expr\n\n//go:noinline\nfunc Parse(n int) \{\n\tif n == 1 \{\n"
    + "//line calc.y:20\n\t\tpanic(\"no operand\")\n\t}\n"
    + "//line calc.y:31\n\tpanic(\"no operator\")\n}\n"

  var log = ""
  for (lack, line) in [("operand", 20), ("operator", 31), ("operator", 31)] {
    log += panic_of("no {lack}", [
      "a.io/shop/expr.Parse calc.y:{line}",
      "main.main /b/shop/main.go:10",
    ])
  }

  report = """
    3 traces in 2 crashes (3 certain, 0 ambiguous, 0 unmatched)

    Crash 1: 2 traces (2 certain, 0 ambiguous, 0 unmatched)
      in a.io/shop/expr.Parse
      at a line with no source to go by
      possible releases: v1
      2 certain: v1
        a.log:11: calc.y:31: panic: no operator
        and 1 more

    Crash 2: 1 trace (1 certain, 0 ambiguous, 0 unmatched)
      in a.io/shop/expr.Parse
      at a line with no source to go by
      possible releases: v1
      1 certain: v1
        a.log:4: calc.y:20: panic: no operand
    """

  files: List<File> = [("v1/main.go", program), ("v1/expr/y.go", parser), ("a.log", log)]
  expect_report("a.log v1", files, report)
}

test "in a closure, a call that's given a one-line closure isn't taken for its body"
    with scenarios {
  source = """
    package main

    import "slices"

    var prices, weights []int

    func main() \{
    \tgo func() \{
    \t\tslices.MinFunc(prices, func(a, b int) int \{ return a - b })
    \t}()
    \tselect \{}
    }
    """

  edited = source.replace("MinFunc(prices", "MaxFunc(weights")
  wrapped = source.replace(" return a - b ", "\n\t\t\treturn a - b\n\t\t")
  log = """
    panic: slices.MinFunc: empty list

    goroutine 17 [running]:
    slices.MinFunc[...](...)
    \tslices/sort.go:81
    main.main.func1()
    \ta.io/shop/main.go:9 +0x65
    created by main.main in goroutine 1
    \ta.io/shop/main.go:8 +0x1a
    panic: slices.MaxFunc: empty list

    goroutine 5 [running]:
    slices.MaxFunc[...](...)
    \tslices/sort.go:111
    main.main.func1()
    \ta.io/shop/main.go:11 +0x65
    created by main.main in goroutine 1
    \ta.io/shop/main.go:10 +0x1a
    panic: slices.MinFunc: empty list

    goroutine 5 [running]:
    slices.MinFunc[...](...)
    \tslices/sort.go:81
    main.main.func1()
    \ta.io/shop/main.go:16 +0x65
    created by main.main in goroutine 1
    \ta.io/shop/main.go:15 +0x1a
    """

  report = """
    3 traces in 2 crashes (3 certain, 0 ambiguous, 0 unmatched)

    By release:
      v1: 1 trace in 1 crash
      v2: 1 trace in 1 crash
        only here: Crash 2
      v3: 1 trace in 1 crash

    Crash 1: 2 traces (2 certain, 0 ambiguous, 0 unmatched)
      in main.main.func1
      at slices.MinFunc(prices, func(a, b int) int \{})
      possible releases: v1, v3
      1 certain: v1
        a.log:4: main.go:9: panic: slices.MinFunc: empty list
          not v2: main.main.func1 at main.go:9: that line is in main
          not v3: main.main.func1 at main.go:9: that line isn't code of any function
      1 certain: v3
        a.log:22: main.go:16: panic: slices.MinFunc: empty list
          not v1: main.main.func1 at main.go:16: that line isn't code of any function
          not v2: main.main.func1 at main.go:16: that line isn't code of any function

    Crash 2: 1 trace (1 certain, 0 ambiguous, 0 unmatched)
      in main.main.func1
      at slices.MaxFunc(weights, func(a, b int) int \{})
      possible releases: v2
      1 certain: v2
        a.log:13: main.go:11: panic: slices.MaxFunc: empty list
          not v1: main.main.func1 at main.go:11: that line is in main
          not v3: main.main.func1 at main.go:11: that line isn't code of any function
    """

  expect_report(
    "--by-release a.log v1 v2 v3",
    [
      ("v1/main.go", source),
      ("v2/main.go", "\n\n{edited}"),
      ("v3/main.go", "{"\n".repeat(7)}{wrapped}"),
      ("a.log", log),
    ],
    report,
  )
}

test "a one-line closure's body and the call that it's given to are two crashes" with scenarios {
  source = """
    package main

    import (
    \t"os"
    \t"slices"
    )

    var prices, weights []int

    func main() \{
    \tif len(os.Args) > 1 \{
    \t\tprices = []int\{0, 0}
    \t}
    \tgo func() \{
    \t\tslices.MinFunc(prices, func(a, b int) int \{ return a / b })
    \t}()
    \tselect \{}
    }
    """

  log = """
    panic: slices.MinFunc: empty list

    goroutine 6 [running]:
    slices.MinFunc[...](...)
    \tslices/sort.go:81
    main.main.func1()
    \ta.io/shop/main.go:15 +0x8a
    created by main.main in goroutine 1
    \ta.io/shop/main.go:14 +0x25
    panic: runtime error: integer divide by zero

    goroutine 18 [running]:
    main.main.func1.1(...)
    \ta.io/shop/main.go:15
    slices.MinFunc[...](...)
    \tslices/sort.go:85
    main.main.func1()
    \ta.io/shop/main.go:15 +0x77
    created by main.main in goroutine 1
    \ta.io/shop/main.go:14 +0x25
    """

  report = """
    2 traces in 2 crashes (2 certain, 0 ambiguous, 0 unmatched)

    Crash 1: 1 trace (1 certain, 0 ambiguous, 0 unmatched)
      in main.main.func1
      at slices.MinFunc(prices, func(a, b int) int \{})
      possible releases: v1
      1 certain: v1
        a.log:4: main.go:15: panic: slices.MinFunc: empty list

    Crash 2: 1 trace (1 certain, 0 ambiguous, 0 unmatched)
      in main.main.func1.1
      at return a / b
      possible releases: v1
      1 certain: v1
        a.log:13: main.go:15: panic: runtime error: integer divide by zero
    """

  expect_report("a.log v1", [("v1/main.go", source), ("a.log", log)], report)
}

test "a repeated statement is known by the step above it, though it moved to another file"
    with scenarios {
  top = "package main\n\nfunc main() \{\n\tpay()\n}\n"
  steps = "package main\n\nvar open, tax, charge func() error\n"
  check = "\tif err != nil \{\n\t\tpanic(err)\n\t}\n"
  pay = "func pay() \{\n\terr := open()\n{check}\terr = charge()\n{check}}\n"
  taxed = pay.replace("\terr = charge", "\terr = tax()\n{check}\terr = charge")

  var log = ""
  for (message, place) in [
    ("declined", "main.go:14"),
    ("no rate", "pay.go:10"),
    ("declined", "pay.go:14"),
  ] {
    log += panic_of(message, ["main.pay a.io/shop/{place}", "main.main a.io/shop/main.go:4"])
  }

  report = """
    3 traces in 2 crashes (3 certain, 0 ambiguous, 0 unmatched)

    By release:
      v1: 1 trace in 1 crash
      v2: 2 traces in 2 crashes
        only here: Crash 2

    Crash 1: 2 traces (2 certain, 0 ambiguous, 0 unmatched)
      in main.pay
      at panic(err)
      possible releases: v1, v2
      1 certain: v1
        a.log:4: main.go:14: panic: declined
          not v2: main.pay at main.go:14: that line isn't code of any function
      1 certain: v2
        a.log:18: pay.go:14: panic: declined
          not v1: main.pay at pay.go:14: the release has no such file

    Crash 2: 1 trace (1 certain, 0 ambiguous, 0 unmatched)
      in main.pay
      at panic(err)
      possible releases: v2
      1 certain: v2
        a.log:11: pay.go:10: panic: no rate
          not v1: main.pay at pay.go:10: the release has no such file
    """

  files: List<File> = [
    ("v1/main.go", "{top}\n{pay}"),
    ("v1/steps.go", steps),
    ("v2/main.go", top),
    ("v2/pay.go", "package main\n\n{taxed}"),
    ("v2/steps.go", steps),
    ("a.log", log),
  ]

  expect_report("--by-release a.log v1 v2", files, report)
}

test "a panic that's raised again is at its first statement, and any goroutine is evidence"
    with scenarios {
  source = """
    package main

    func main() \{
    \tgo wait()
    \tpay(nil)
    }

    func pay(p []int) \{
    \tdefer rescue()
    \tprintln(p[0])
    }

    func rescue() \{ panic(recover()) }

    func wait() \{ select \{} }
    """

  log = """
    panic: runtime error: index out of range [0] with length 0 [recovered, repanicked]

    goroutine 1 [running]:
    main.rescue()
    \t/b/shop/main.go:13 +0x1d
    panic(\{0x47a0e0?, 0xc000012018?})
    \t/usr/local/go/src/runtime/panic.go:783 +0x132
    main.pay(\{0x0?, 0x0?, 0x0?})
    \t/b/shop/main.go:10 +0x65
    main.main()
    \t/b/shop/main.go:5 +0x25

    goroutine 6 [select (no cases)]:
    main.wait()
    \t/b/shop/main.go:15 +0xf
    created by main.main in goroutine 1
    \t/b/shop/main.go:4 +0x1a

    """

  report = """
    1 trace in 1 crash (1 certain, 0 ambiguous, 0 unmatched)

    Crash 1: 1 trace (1 certain, 0 ambiguous, 0 unmatched)
      in main.pay
      at println(p[0])
      possible releases: v1
      1 certain: v1
        a.log:4: main.go:10: panic: runtime error: index out of range [0] with length 0 [recovered, repanicked]
          not v2: main.wait at main.go:15: that line isn't code of any function
    """

  later = source.replace("func wait", "// wait never returns.\nfunc wait")
  expect_report(
    "a.log v1 v2",
    [("v1/main.go", source), ("v2/main.go", later), ("a.log", log)],
    report,
  )
}

test "a closure whose name is left as pay[...].1 is at its own statement" with scenarios {
  source = """
    package main

    func main() \{ pay[int](nil) }

    //go:noinline
    func pay[T any](p []T) \{
    \trun(func() \{ add(p) })
    }

    func add[T any](p []T) \{
    \trun(func() \{
    \t\t_ = p[0]
    \t})
    }

    //go:noinline
    func run(f func()) \{ f() }
    """

  log = """
    panic: runtime error: index out of range [0] with length 0

    goroutine 1 [running]:
    main.pay[...].1()
    \ta.io/shop/main.go:12 +0x12
    main.run(0x2000000000013?)
    \ta.io/shop/main.go:17 +0x12
    main.add[...](...)
    \ta.io/shop/main.go:11
    main.pay[...].func1()
    \ta.io/shop/main.go:7 +0x4b
    main.run(0x8bc82e50738?)
    \ta.io/shop/main.go:17 +0x12
    main.pay[...](\{0x0?, 0x481620?, 0x8bc82e101e0?})
    \ta.io/shop/main.go:7 +0x3d
    main.main()
    \ta.io/shop/main.go:3 +0x25

    """

  report = """
    1 trace in 1 crash (1 certain, 0 ambiguous, 0 unmatched)

    Crash 1: 1 trace (1 certain, 0 ambiguous, 0 unmatched)
      in main.pay[...].1
      at _ = p[0]
      possible releases: v1
      1 certain: v1
        a.log:4: main.go:12: panic: runtime error: index out of range [0] with length 0
          not v2: main.pay[...].1 at main.go:12: that line isn't code of any function
    """

  later =
    source.replace("func add", "// add reads the\n// first price,\n// if there is one.\nfunc add")
  expect_report(
    "a.log v1 v2",
    [("v1/main.go", source), ("v2/main.go", later), ("a.log", log)],
    report,
  )
}
