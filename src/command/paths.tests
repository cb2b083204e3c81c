// Which of a release's files a frame's path names, for each way of building the app.
import server/scenarios
import ./scenes { File, expect_report, panic_of }

// Both releases have two programs. The till's panic is on line 4 in v1, and on line 6 in v2.
fn expect_till_report(root: Str, report: Str) {
  top = "package main\n\nfunc main() \{\n\tprintln(\"a\")\n}\n"
  till = top.replace("println(\"a\")", "panic(\"till\")")
  later_till = till.replace("func", "// The till\n// starts here.\nfunc")
  log = panic_of("till", ["main.main {root}cmd/till/main.go:4"])
  expect_report(
    "a.log v1 v2",
    [
      ("v1/main.go", top),
      ("v1/cmd/till/main.go", till),
      ("v2/main.go", top),
      ("v2/cmd/till/main.go", later_till),
      ("a.log", log),
    ],
    report,
  )
}

test "a trimmed path shows which program's main.go it is" with scenarios {
  report = """
    1 trace in 1 crash (1 certain, 0 ambiguous, 0 unmatched)

    Crash 1: 1 trace (1 certain, 0 ambiguous, 0 unmatched)
      in main.main
      at panic("till")
      possible releases: v1
      1 certain: v1
        a.log:4: main.go:4: panic: till
          not v2: main.main at main.go:4: that line isn't code of any function
    """

  expect_till_report("a.io/shop/", report)
}

test "a path that isn't trimmed may be either program's main.go" with scenarios {
  report = """
    1 trace in 1 crash (0 certain, 1 ambiguous, 0 unmatched)

    Crash 1: 1 trace (0 certain, 1 ambiguous, 0 unmatched)
      in main.main
      at panic("till")
      or println("a")
      possible releases: v1, v2
      1 ambiguous: v1, v2
        a.log:4: main.go:4: panic: till
    """

  expect_till_report("/b/", report)
}

test "a trimmed path shows that a file of the top package is missing" with scenarios {
  source = "package core\n\nfunc F() \{\n\tpanic(\"x\")\n}\n"
  log = ["a.io/core", "a.io/core@v1.3.0"]
    .map(root => panic_of("x", ["a.io/core.G {root}/new.go:4", "main.main b.io/host/main.go:9"]))
    .join("")

  report = """
    2 traces in 1 crash (0 certain, 0 ambiguous, 2 unmatched)

    Crash 1: 2 traces (0 certain, 0 ambiguous, 2 unmatched)
      in a.io/core.G
      at a line with no source to go by
      possible releases: none
      2 unmatched: none
        a.log:4: new.go:4: panic: x
          not v1: a.io/core.G at new.go:4: the release has no such file
        and 1 more
    """

  expect_report("a.log v1", [("v1/core.go", source), ("a.log", log)], report, module: "a.io/core")
}

test "a crash in the host's main.go isn't looked for in the app's" with scenarios {
  cart = "package cart\n\nfunc Total() int \{ return 1 }\n"
  demo = "package main\n\nfunc main() \{ println(\"demo\") }\n"
  comment = "// This is a demo.\n// Real programs import\n// the cart package.\n"
  report = """
    1 trace in 1 crash (0 certain, 1 ambiguous, 0 unmatched)

    By release:
      v1: 0 traces in 0 crashes
      v2: 0 traces in 0 crashes
      ambiguous (v1, v2): 1 trace in 1 crash

    Crash 1: 1 trace (0 certain, 1 ambiguous, 0 unmatched)
      in main.main
      at a line with no source to go by
      possible releases: v1, v2
      1 ambiguous: v1, v2
        a.log:4: main.go:6: panic: 1
    """

  expect_report(
    "--by-release a.log v1 v2",
    [
      ("v1/cart/cart.go", cart),
      ("v2/cart/cart.go", cart),
      ("v1/main.go", demo),
      ("v2/main.go", demo.replace("func", "{comment}func")),
      ("a.log", panic_of("1", ["main.main b.io/host/main.go:6"])),
    ],
    report,
  )
}

test "a program that's built from its files may be any of a release's" with scenarios {
  till = "package main\n\nfunc main() \{\n\tpanic(\"till\")\n}\n"
  shop = "package main\n\nfunc main() \{ println(\"shop\") }\n"
  report = """
    1 trace in 1 crash (0 certain, 1 ambiguous, 0 unmatched)

    Crash 1: 1 trace (0 certain, 1 ambiguous, 0 unmatched)
      in main.main
      at panic("till")
      or println("shop")
      possible releases: v1, v2
      1 ambiguous: v1, v2
        a.log:4: main.go:4: panic: till
    """

  expect_report(
    "a.log v1 v2",
    [
      ("v1/cmd/till/main.go", till),
      ("v2/cmd/till/main.go", "// Till takes payments.\n// It isn't written yet.\n\n{till}"),
      ("v1/main.go", shop),
      ("v2/main.go", shop.replace("func", "// main opens the shop.\nfunc")),
      ("a.log", panic_of("till", ["main.main ./main.go:4"])),
    ],
    report,
  )
}

test "a crash in ./main.go is in its own function, and not in the package that called it"
    with scenarios {
  cart = "package cart\n\nfunc Each(f func(int)) \{ f(0) }\n"
  till = """
    package main

    import (
    \t"os"

    \t"a.io/shop/cart"
    )

    func divide(n int) \{ println(1 / n) }

    func index(n int) \{ println([]int\{}[n]) }

    func main() \{
    \tif len(os.Args) > 1 \{
    \t\tcart.Each(divide)
    \t}
    \tcart.Each(index)
    }
    """

  log = """
    panic: runtime error: integer divide by zero

    goroutine 1 [running]:
    main.divide(...)
    \t./main.go:9
    a.io/shop/cart.Each(...)
    \ta.io/shop/cart/cart.go:3
    main.main()
    \t./main.go:15 +0x15
    panic: runtime error: index out of range [0] with length 0

    goroutine 1 [running]:
    main.index(...)
    \t./main.go:11
    a.io/shop/cart.Each(...)
    \ta.io/shop/cart/cart.go:3
    main.main()
    \t./main.go:17 +0x1c
    panic: runtime error: integer divide by zero

    goroutine 1 [running]:
    main.divide(...)
    \t./main.go:10
    a.io/shop/cart.Each(...)
    \ta.io/shop/cart/cart.go:3
    main.main()
    \t./main.go:16 +0x15
    """

  report = """
    3 traces in 2 crashes (3 certain, 0 ambiguous, 0 unmatched)

    Crash 1: 2 traces (2 certain, 0 ambiguous, 0 unmatched)
      in main.divide
      at println(1 / n)
      possible releases: v1, v2
      1 certain: v1
        a.log:4: main.go:9: panic: runtime error: integer divide by zero
          not v2: main.divide at main.go:9: that line isn't code of any function
      1 certain: v2
        a.log:22: main.go:10: panic: runtime error: integer divide by zero
          not v1: main.divide at main.go:10: that line isn't code of any function

    Crash 2: 1 trace (1 certain, 0 ambiguous, 0 unmatched)
      in main.index
      at println([]int\{}[n])
      possible releases: v1
      1 certain: v1
        a.log:13: main.go:11: panic: runtime error: index out of range [0] with length 0
          not v2: main.index at main.go:11: that line isn't code of any function
    """

  expect_report(
    "a.log v1 v2",
    [
      ("v1/cmd/till/main.go", till),
      ("v2/cmd/till/main.go", "// Till takes payments.\n{till}"),
      ("v1/cart/cart.go", cart),
      ("v2/cart/cart.go", cart),
      ("a.log", log),
    ],
    report,
  )
}

test "a ./main.go that fits two programs is the top one's, and a release with none is ruled out"
    with scenarios {
  till = "package main\n\nfunc main() \{\n\tpanic(\"till\")\n}\n"
  files: List<File> = [
    ("v1/main.go", till.replace("panic(\"till\")", "println(\"shop\")")),
    ("v1/cmd/till/main.go", till),
    ("v2/cmd/till/main.go", "// Till takes payments.\n// It isn't written yet.\n\n{till}"),
    ("v3/cart/cart.go", "package cart\n\nfunc Total() int \{ return 1 }\n"),
    ("a.log", [4, 7].map(line => panic_of("till", ["main.main ./main.go:{line}"])).join("")),
  ]

  report = """
    2 traces in 2 crashes (2 certain, 0 ambiguous, 0 unmatched)

    By release:
      v1: 1 trace in 1 crash
      v2: 1 trace in 1 crash
      v3: 0 traces in 0 crashes

    Crash 1: 1 trace (1 certain, 0 ambiguous, 0 unmatched)
      in main.main
      at println("shop")
      possible releases: v1
      1 certain: v1
        a.log:4: main.go:4: panic: till
          not v2: main.main at main.go:4: that line isn't code of any function
          not v3: main.main at main.go:4: the release has no such file

    Crash 2: 1 trace (1 certain, 0 ambiguous, 0 unmatched)
      in main.main
      at panic("till")
      possible releases: v2
      1 certain: v2
        a.log:9: main.go:7: panic: till
          not v1: main.main at main.go:7: that line isn't code of any function
          not v3: main.main at main.go:7: the release has no such file
    """

  expect_report("--by-release a.log v1 v2 v3", files, report)
}
