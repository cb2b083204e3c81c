// Logs whose lines have prefixes, come from several sources, or have stacks in strings.
import server/scenarios
import ./scenes { File, bill, expect_report }

test "replicas that crash together have a trace each" with scenarios {
  log = """
    web-1   | panic: runtime error: integer divide by zero
    web-12  | panic: runtime error: integer divide by zero
    db      | ready
    web-1   |
    web-12  |
    db      | checkpoint starting
    web-1   | goroutine 1 [running]:
    web-12  | goroutine 1 [running]:
    db      | checkpoint complete
    web-1   | main.share(\{0x0, 0x0, 0x0})
    web-12  | main.share(\{0x0, 0x0, 0x0})
    web-1   | \t/b/shop/main.go:9 +0x1d
    web-12  | \t/b/shop/main.go:11 +0x1d
    web-1   | main.main()
    web-12  | main.main()
    web-1   | \t/b/shop/main.go:4 +0x25
    web-12  | \t/b/shop/main.go:4 +0x25
    """

  report = """
    2 traces in 1 crash (2 certain, 0 ambiguous, 0 unmatched)

    Crash 1: 2 traces (2 certain, 0 ambiguous, 0 unmatched)
      in main.share
      at return 100 / len(p)
      possible releases: v1, v2
      1 certain: v1
        a.log:10: main.go:9: panic: runtime error: integer divide by zero
          not v2: main.share at main.go:9: that line isn't code of any function
      1 certain: v2
        a.log:11: main.go:11: panic: runtime error: integer divide by zero
          not v1: main.share at main.go:11: that line isn't code of any function
    """

  expect_report("a.log v1 v2", bill() + [("a.log", "{log}\n")], report)
}

test "the journal's traces are in the order that they begin" with scenarios {
  log = """
    Jan  8 10:00:01 host1 shop[12]: panic: runtime error: index out of range [0] with length 0
    Jan  8 10:00:01 host1 shop[12]: goroutine 1 [running]:
    Jan  8 10:00:01 host1 shop[12]: main.first(\{0x0, 0x0, 0x0})
    Jan  8 10:00:01 host1 shop[12]: #011/b/shop/main.go:13 +0x1d
    2027-01-08T10:00:01+01:00 host1 shop[13]: panic: runtime error: integer divide by zero
    2027-01-08T10:00:01+01:00 host1 shop[13]: goroutine 1 [running]:
    2027-01-08T10:00:01+01:00 host1 shop[13]: main.share(\{0x0, 0x0, 0x0})
    2027-01-08T10:00:01+01:00 host1 shop[13]: \t/b/shop/main.go:11 +0x1d
    2027-01-08T10:00:01+01:00 host1 shop[13]: main.main()
    2027-01-08T10:00:01+01:00 host1 shop[13]: \t/b/shop/main.go:4 +0x25
    2027-01-08T10:00:02+01:00 host1 shop[13]: fatal error: out of memory
    Jan  8 10:00:01 host1 shop[12]: main.main()
    Jan  8 10:00:01 host1 shop[12]: #011/b/shop/main.go:5 +0x25
    """

  report = """
    2 traces in 2 crashes (2 certain, 0 ambiguous, 0 unmatched)

    Crash 1: 1 trace (1 certain, 0 ambiguous, 0 unmatched)
      in main.first
      at return p[0]
      possible releases: v1
      1 certain: v1
        a.log:3: main.go:13: panic: runtime error: index out of range [0] with length 0
          not v2: main.first at main.go:13: that line isn't code of any function

    Crash 2: 1 trace (1 certain, 0 ambiguous, 0 unmatched)
      in main.share
      at return 100 / len(p)
      possible releases: v2
      1 certain: v2
        a.log:7: main.go:11: panic: runtime error: integer divide by zero
          not v1: main.share at main.go:11: that line isn't code of any function
    """

  expect_report("--every-trace a.log v1 v2", bill() + [("a.log", "{log}\n")], report)
}

test "a phone's tags and a cluster's pods keep their own messages" with scenarios {
  log = """
    01-08 10:00:01.123  4012  4034 E Go      : panic: runtime error: index out of range [0] with length 0
    01-08 10:00:01.123  4012  4034 E Go      :
    01-08 10:00:01.123  4012  4034 E Go      : goroutine 1 [running]:
    01-08 10:00:01.124  4012  4012 I Shop    : panic: button pressed
    01-08 10:00:01.123  4012  4034 E Go      : main.first(\{0x0, 0x0, 0x0})
    01-08 10:00:01.123  4012  4035 E Go      : \t/b/shop/main.go:15 +0x1d
    01-08 10:00:01.123  4012  4034 E Go      : main.main()
    01-08 10:00:01.123  4012  4034 E Go      : \t/b/shop/main.go:5 +0x25
    [pod/web-1/app] 2027-01-08T10:00:01.123456789Z panic: lost
    [pod/web-2/app] 2027-01-08T10:00:01.123456789Z goroutine 1 [running]:
    [pod/web-2/app] 2027-01-08T10:00:01.123456789Z main.first(\{0x0, 0x0, 0x0})
    [pod/web-2/app] 2027-01-08T10:00:01.123456789Z \t/b/shop/main.go:13 +0x1d
    [pod/web-2/app] 2027-01-08T10:00:01.123456789Z main.main()
    [pod/web-2/app] 2027-01-08T10:00:01.123456789Z \t/b/shop/main.go:5 +0x25
    """

  report = """
    2 traces in 1 crash (2 certain, 0 ambiguous, 0 unmatched)

    Crash 1: 2 traces (2 certain, 0 ambiguous, 0 unmatched)
      in main.first
      at return p[0]
      possible releases: v1, v2
      1 certain: v1
        a.log:11: main.go:13
          not v2: main.first at main.go:13: that line isn't code of any function
      1 certain: v2
        a.log:5: main.go:15: panic: runtime error: index out of range [0] with length 0
          not v1: main.first at main.go:15: that line isn't code of any function
    """

  expect_report("--every-trace a.log v1 v2", bill() + [("a.log", "{log}\n")], report)
}

test "stacks that have a prefix on only their first line are a trace each" with scenarios {
  log = """
    Jan  8 10:00:01 host1 shop[12]: goroutine 1 [running]:
                                    main.share(\{0x0, 0x0, 0x0})
                                    \t/b/shop/main.go:9 +0x1d
                                    main.main()
                                    \t/b/shop/main.go:4 +0x25
    Jan  8 10:00:01 host1 shop[12]: goroutine 1 [running]:
                                    main.share(\{0x0, 0x0, 0x0})
                                    \t/b/shop/main.go:11 +0x1d
                                    main.main()
                                    \t/b/shop/main.go:4 +0x25
    """

  report = """
    2 traces in 1 crash (2 certain, 0 ambiguous, 0 unmatched)

    Crash 1: 2 traces (2 certain, 0 ambiguous, 0 unmatched)
      in main.share
      at return 100 / len(p)
      possible releases: v1, v2
      1 certain: v1
        a.log:2: main.go:9
          not v2: main.share at main.go:9: that line isn't code of any function
      1 certain: v2
        a.log:7: main.go:11
          not v1: main.share at main.go:11: that line isn't code of any function
    """

  expect_report("--every-trace a.log v1 v2", bill() + [("a.log", "{log}\n")], report)
}

test "a container's long lines are joined from their pieces" with scenarios {
  first = """
    2027-01-08T10:00:01.123456789Z stderr F panic: runtime error: index out of range [0] with length 0
    2027-01-08T10:00:01.123456789Z stderr F
    2027-01-08T10:00:01.123456789Z stderr F goroutine 1 [running]:
    2027-01-08T10:00:01.123456789Z stderr F main.first(\{0x0, 0x0, 0x0})
    2027-01-08T10:00:01.123456789Z stderr P \t/b/shop/main.go:1
    2027-01-08T10:00:01.123456789Z stdout F GET /cart 200
    2027-01-08T10:00:01.123456789Z stderr F 3 +0x1d
    2027-01-08T10:00:01.123456789Z stderr F main.main()
    2027-01-08T10:00:01.123456789Z stderr F \t/b/shop/main.go:5 +0x25
    """

  second = """
    \{"log":"panic: runtime error: integer divide by zero\\n","stream":"stderr","time":"2027-01-08T10:00:01.123456789Z"}
    \{"log":"\\n","stream":"stderr","time":"2027-01-08T10:00:01.123456789Z"}
    \{"log":"goroutine 1 [running]:\\n","stream":"stderr","time":"2027-01-08T10:00:01.123456789Z"}
    \{"log":"main.sha","stream":"stderr","time":"2027-01-08T10:00:01.123456789Z"}
    \{"log":"GET /cart 200\\n","stream":"stdout","time":"2027-01-08T10:00:01.123456789Z"}
    \{"log":"re(\{0x0, 0x0, 0x0})\\n","stream":"stderr","time":"2027-01-08T10:00:01.123456789Z"}
    \{"log":"\\t/b/shop/main.go:9 +0x1d\\n","stream":"stderr","time":"2027-01-08T10:00:01.123456789Z"}
    \{"log":"main.main()\\n","stream":"stderr","time":"2027-01-08T10:00:01.123456789Z"}
    \{"log":"\\t/b/shop/main.go:4 +0x25\\n","stream":"stderr","time":"2027-01-08T10:00:01.123456789Z"}
    """

  report = """
    2 traces in 2 crashes (2 certain, 0 ambiguous, 0 unmatched)

    Crash 1: 1 trace (1 certain, 0 ambiguous, 0 unmatched)
      in main.first
      at return p[0]
      possible releases: v1
      1 certain: v1
        logs/a.log:4: main.go:13: panic: runtime error: index out of range [0] with length 0
          not v2: main.first at main.go:13: that line isn't code of any function

    Crash 2: 1 trace (1 certain, 0 ambiguous, 0 unmatched)
      in main.share
      at return 100 / len(p)
      possible releases: v1
      1 certain: v1
        logs/b.log:4: main.go:9: panic: runtime error: integer divide by zero
          not v2: main.share at main.go:9: that line isn't code of any function
    """

  logs: List<File> = [("logs/a.log", "{first}\n"), ("logs/b.log", "{second}\n")]
  expect_report("--every-trace logs v1 v2", bill() + logs, report)
}

test "a stack in a string is a trace, and shows its record's message" with scenarios {
  log = """
    panic: stale
    \{"time":"2027-01-08T10:00:01.123456789Z","level":"ERROR","msg":"recovered","err":"runtime error: integer divide by zero","stack":"goroutine 1 [running]:\\nmain.share(\{0x0, 0x0, 0x0})\\n\\t/b/shop/main.go:9 +0x1d\\nmain.main()\\n\\t/b/shop/main.go:4 +0x25\\n","copy":"goroutine 1 [running]:\\nmain.share(\{0x0, 0x0, 0x0})\\n\\t/b/shop/main.go:9 +0x1d\\nmain.main()\\n\\t/b/shop/main.go:4 +0x25\\n"}
    time=2027-01-08T10:00:01.123456789Z level=ERROR msg=recovered stack="goroutine 1 [running]:\\nmain.share(\{0x0, 0x0, 0x0})\\n\\t/b/shop/main.go:11 +0x1d\\nmain.main()\\n\\t/b/shop/main.go:4 +0x25\\n"
    web-1  | \{"msg":"request failed","panic":"\\u003cnil\\u003e cart","error":"x","detail":\{"stack":"goroutine 1 [running]:\\nmain.first(\{0x0, 0x0, 0x0})\\n\\t/b/shop/main.go:13 +0x1d\\nmain.main()\\n\\t/b/shop/main.go:5 +0x25\\n"}}
    \{"stack":"goroutine 1 [running]:\\nmain.first(\{0x0, 0x0, 0x0})\\n\\t/b/shop/main.go:15 +0x1d\\nmain.main()\\n\\t/b/shop/main.go:5 +0x25\\n"}
    \{"level":"INFO","msg":"line one\\nline two"}
    """

  report = """
    4 traces in 2 crashes (4 certain, 0 ambiguous, 0 unmatched)

    Crash 1: 2 traces (2 certain, 0 ambiguous, 0 unmatched)
      in main.share
      at return 100 / len(p)
      possible releases: v1, v2
      1 certain: v1
        a.log:2: main.go:9: runtime error: integer divide by zero
          not v2: main.share at main.go:9: that line isn't code of any function
      1 certain: v2
        a.log:3: main.go:11: recovered
          not v1: main.share at main.go:11: that line isn't code of any function

    Crash 2: 2 traces (2 certain, 0 ambiguous, 0 unmatched)
      in main.first
      at return p[0]
      possible releases: v1, v2
      1 certain: v1
        a.log:4: main.go:13: <nil> cart
          not v2: main.first at main.go:13: that line isn't code of any function
      1 certain: v2
        a.log:5: main.go:15
          not v1: main.first at main.go:15: that line isn't code of any function
    """

  expect_report("--every-trace a.log v1 v2", bill() + [("a.log", "{log}\n")], report)
}

test "a string in a message is a quote, and one among a trace's frames isn't part of it"
    with scenarios {
  log = """
    panic: worker failed: "goroutine 1 [running]:\\nmain.first(\{0x0, 0x0, 0x0})\\n\\t/b/shop/main.go:13 +0x1d\\nmain.main()\\n\\t/b/shop/main.go:5 +0x25\\n"

    goroutine 1 [running]:
    main.share(\{0x0, 0x0, 0x0})
    \t/b/shop/main.go:9 +0x1d
    \{"msg":"recovered","stack":"goroutine 1 [running]:\\nmain.first(\{0x0, 0x0, 0x0})\\n\\t/b/shop/main.go:15 +0x1d\\nmain.main()\\n\\t/b/shop/main.go:5 +0x25\\n"}
    main.main()
    \t/b/shop/main.go:4 +0x25
    msg=late stack="goroutine 1 [running]:\\nmain.share(\{0x0, 0x0, 0x0})\\n\\t/b/shop/main.go:11 +0x1d\\nmain.main()\\n\\t/b/shop/ma
    """

  report = """
    3 traces in 2 crashes (3 certain, 0 ambiguous, 0 unmatched)

    Crash 1: 2 traces (2 certain, 0 ambiguous, 0 unmatched)
      in main.share
      at return 100 / len(p)
      possible releases: v1, v2
      1 certain: v1
        a.log:4: main.go:9: panic: worker failed: "goroutine 1 [running]:\\nmain.first(\{0x0, 0x0, 0x0})\\n\\t/b/shop/main.go:13 +0x1d\\nmain.main()\\n\\t/b/shop/main.go:5 +0x25\\n"
          not v2: main.share at main.go:9: that line isn't code of any function
      1 certain: v2
        a.log:9: main.go:11: late
          not v1: main.share at main.go:11: that line isn't code of any function

    Crash 2: 1 trace (1 certain, 0 ambiguous, 0 unmatched)
      in main.first
      at return p[0]
      possible releases: v2
      1 certain: v2
        a.log:6: main.go:15: recovered
          not v1: main.first at main.go:15: that line isn't code of any function
    """

  expect_report("--every-trace a.log v1 v2", bill() + [("a.log", "{log}\n")], report)
}

test "a server's line about a panic is its message" with scenarios {
  log = """
    2027/01/08 10:00:01 http: panic serving 10.0.0.7:50858: runtime error: integer divide by zero
    goroutine 1 [running]:
    main.share(\{0x0, 0x0, 0x0})
    \t/b/shop/main.go:9 +0x1d
    main.main()
    \t/b/shop/main.go:4 +0x25
    \{"time":"2027-01-08T10:00:01.123456789Z","level":"INFO","msg":"http2: panic serving [::1]:443: runtime error: integer divide by zero\\ngoroutine 1 [running]:\\nmain.share(\{0x0, 0x0, 0x0})\\n\\t/b/shop/main.go:9 +0x1d\\nmain.main()\\n\\t/b/shop/main.go:4 +0x25\\n"}
    """

  report = """
    2 traces in 1 crash (2 certain, 0 ambiguous, 0 unmatched)

    Crash 1: 2 traces (2 certain, 0 ambiguous, 0 unmatched)
      in main.share
      at return 100 / len(p)
      possible releases: v1
      2 certain: v1
        a.log:3: main.go:9: panic: runtime error: integer divide by zero
          not v2: main.share at main.go:9: that line isn't code of any function
        a.log:7: main.go:9: panic: runtime error: integer divide by zero
          not v2: main.share at main.go:9: that line isn't code of any function
    """

  expect_report("--every-trace a.log v1 v2", bill() + [("a.log", "{log}\n")], report)
}

test "a waiting goroutine begins a trace if only its heading has a time" with scenarios {
  source = """
    package main

    func main() \{
    \tgo wait(nil)
    \tselect \{}
    }

    func wait(c chan int) \{
    \t<-c
    }
    """

  log = """
    2027-01-08T10:00:01Z goroutine 7 [chan receive]:
    main.wait(0x0)
    \t/b/shop/main.go:9 +0x1d
    created by main.main in goroutine 1
    \t/b/shop/main.go:4 +0x1a

    2027-01-08T10:00:02Z goroutine 7 [chan receive]:
    main.wait(0x0)
    \t/b/shop/main.go:11 +0x1d
    created by main.main in goroutine 1
    \t/b/shop/main.go:4 +0x1a

    goroutine 1 [select (no cases)]:
    main.main()
    \t/b/shop/main.go:5 +0x25

    """

  report = """
    2 traces in 1 crash (2 certain, 0 ambiguous, 0 unmatched)

    Crash 1: 2 traces (2 certain, 0 ambiguous, 0 unmatched)
      in main.wait
      at <-c
      possible releases: v1, v2
      1 certain: v1
        a.log:2: main.go:9
          not v2: main.wait at main.go:9: that line isn't code of any function
      1 certain: v2
        a.log:8: main.go:11
          not v1: main.wait at main.go:11: that line isn't code of any function
    """

  later = source.replace("func wait", "// wait blocks until\n// there is work.\nfunc wait")
  expect_report(
    "a.log v1 v2",
    [("v1/main.go", source), ("v2/main.go", later), ("a.log", log)],
    report,
  )
}
