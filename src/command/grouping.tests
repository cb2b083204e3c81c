// Which traces are one crash.
import server/scenarios
import ./scenes { File, expect_report, panic_of }

test "two bugs in a generated parser are two crashes" with scenarios {
  program = "package main\n\nimport (\n\t\"os\"\n\n\t\"a.io/shop/expr\"\n)\n\n"
    + "func main() \{\n\texpr.Parse(len(os.Args))\n}\n"

  parser = "package expr\n\n//go:noinline\nfunc Parse(n int) \{\n\tif n == 1 \{\n"
    + "//line calc.y:20\n\t\tpanic(\"no operand\")\n\t}\n"
    + "//line calc.y:31\n\tpanic(\"no operator\")\n}\n"

  var log = ""
  for (lack, line) in [("operand", 20), ("operator", 31), ("operator", 31)] {
    log += panic_of("no {lack}", [
      "a.io/shop/expr.Parse calc.y:{line}",
      "main.main /b/shop/main.go:10",
    ])
  }

  report = """
    3 traces in 2 crashes (3 certain, 0 ambiguous, 0 unmatched)

    Crash 1: 2 traces (2 certain, 0 ambiguous, 0 unmatched)
      in a.io/shop/expr.Parse
      at a line with no source to go by
      possible releases: v1
      2 certain: v1
        a.log:11: calc.y:31: panic: no operator
        and 1 more

    Crash 2: 1 trace (1 certain, 0 ambiguous, 0 unmatched)
      in a.io/shop/expr.Parse
      at a line with no source to go by
      possible releases: v1
      1 certain: v1
        a.log:4: calc.y:20: panic: no operand
    """

  files: List<File> = [("v1/main.go", program), ("v1/expr/y.go", parser), ("a.log", log)]
  expect_report("a.log v1", files, report)
}

test "in a closure, a call that's given a one-line closure isn't taken for its body"
    with scenarios {
  source = """
    package main

    import "slices"

    var prices, weights []int

    func main() \{
    \tgo func() \{
    \t\tslices.MinFunc(prices, func(a, b int) int \{ return a - b })
    \t}()
    \tselect \{}
    }
    """

  edited = source.replace("MinFunc(prices", "MaxFunc(weights")
  wrapped = source.replace(" return a - b ", "\n\t\t\treturn a - b\n\t\t")
  log = """
    panic: slices.MinFunc: empty list

    goroutine 17 [running]:
    slices.MinFunc[...](...)
    \tslices/sort.go:81
    main.main.func1()
    \ta.io/shop/main.go:9 +0x65
    created by main.main in goroutine 1
    \ta.io/shop/main.go:8 +0x1a
    panic: slices.MaxFunc: empty list

    goroutine 5 [running]:
    slices.MaxFunc[...](...)
    \tslices/sort.go:111
    main.main.func1()
    \ta.io/shop/main.go:11 +0x65
    created by main.main in goroutine 1
    \ta.io/shop/main.go:10 +0x1a
    panic: slices.MinFunc: empty list

    goroutine 5 [running]:
    slices.MinFunc[...](...)
    \tslices/sort.go:81
    main.main.func1()
    \ta.io/shop/main.go:16 +0x65
    created by main.main in goroutine 1
    \ta.io/shop/main.go:15 +0x1a
    """

  report = """
    3 traces in 2 crashes (3 certain, 0 ambiguous, 0 unmatched)

    By release:
      v1: 1 trace in 1 crash
      v2: 1 trace in 1 crash
        only here: Crash 2
      v3: 1 trace in 1 crash

    Crash 1: 2 traces (2 certain, 0 ambiguous, 0 unmatched)
      in main.main.func1
      at slices.MinFunc(prices, func(a, b int) int \{})
      possible releases: v1, v3
      1 certain: v1
        a.log:4: main.go:9: panic: slices.MinFunc: empty list
          not v2: main.main.func1 at main.go:9: that line is in main
          not v3: main.main.func1 at main.go:9: that line isn't code of any function
      1 certain: v3
        a.log:22: main.go:16: panic: slices.MinFunc: empty list
          not v1: main.main.func1 at main.go:16: that line isn't code of any function
          not v2: main.main.func1 at main.go:16: that line isn't code of any function

    Crash 2: 1 trace (1 certain, 0 ambiguous, 0 unmatched)
      in main.main.func1
      at slices.MaxFunc(weights, func(a, b int) int \{})
      possible releases: v2
      1 certain: v2
        a.log:13: main.go:11: panic: slices.MaxFunc: empty list
          not v1: main.main.func1 at main.go:11: that line is in main
          not v3: main.main.func1 at main.go:11: that line isn't code of any function
    """

  expect_report(
    "--by-release a.log v1 v2 v3",
    [
      ("v1/main.go", source),
      ("v2/main.go", "\n\n{edited}"),
      ("v3/main.go", "{"\n".repeat(7)}{wrapped}"),
      ("a.log", log),
    ],
    report,
  )
}

test "a one-line closure's body and the call that it's given to are two crashes" with scenarios {
  source = """
    package main

    import (
    \t"os"
    \t"slices"
    )

    var prices, weights []int

    func main() \{
    \tif len(os.Args) > 1 \{
    \t\tprices = []int\{0, 0}
    \t}
    \tgo func() \{
    \t\tslices.MinFunc(prices, func(a, b int) int \{ return a / b })
    \t}()
    \tselect \{}
    }
    """

  log = """
    panic: slices.MinFunc: empty list

    goroutine 6 [running]:
    slices.MinFunc[...](...)
    \tslices/sort.go:81
    main.main.func1()
    \ta.io/shop/main.go:15 +0x8a
    created by main.main in goroutine 1
    \ta.io/shop/main.go:14 +0x25
    panic: runtime error: integer divide by zero

    goroutine 18 [running]:
    main.main.func1.1(...)
    \ta.io/shop/main.go:15
    slices.MinFunc[...](...)
    \tslices/sort.go:85
    main.main.func1()
    \ta.io/shop/main.go:15 +0x77
    created by main.main in goroutine 1
    \ta.io/shop/main.go:14 +0x25
    """

  report = """
    2 traces in 2 crashes (2 certain, 0 ambiguous, 0 unmatched)

    Crash 1: 1 trace (1 certain, 0 ambiguous, 0 unmatched)
      in main.main.func1
      at slices.MinFunc(prices, func(a, b int) int \{})
      possible releases: v1
      1 certain: v1
        a.log:4: main.go:15: panic: slices.MinFunc: empty list

    Crash 2: 1 trace (1 certain, 0 ambiguous, 0 unmatched)
      in main.main.func1.1
      at return a / b
      possible releases: v1
      1 certain: v1
        a.log:13: main.go:15: panic: runtime error: integer divide by zero
    """

  expect_report("a.log v1", [("v1/main.go", source), ("a.log", log)], report)
}
