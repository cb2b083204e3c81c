// What the report shows of each crash.
import server/scenarios { CommandResult, run_command, write_file }
import ./scenes { crash_at, pay, shop, with_files }

test "the report gives each crash with its counts and its possible releases" with scenarios {
  with_files(shop(), () => {
    input = [9, 3, 6, 6].map(line => crash_at(:pay, line)).join("")
    stdout = """
      4 traces in 2 crashes (2 certain, 1 ambiguous, 1 unmatched)

      Crash 1: 3 traces (2 certain, 1 ambiguous, 0 unmatched)
        in a.io/shop.Pay
        at return prices[0]
        possible releases: v1, v2, v3
        2 certain: v3
          -:14: pay.go:6: panic: oops
            not v1: a.io/shop.Pay at pay.go:6: that line isn't code of any function
            not v2: a.io/shop.Pay at pay.go:6: that line isn't code of any function
          and 1 more
        1 ambiguous: v1, v2
          -:9: pay.go:3: panic: oops
            not v3: a.io/shop.Pay at pay.go:3: that line isn't code of any function

      Crash 2: 1 trace (0 certain, 0 ambiguous, 1 unmatched)
        in a.io/shop.Pay
        at a line with no source to go by
        possible releases: none
        1 unmatched: none
          -:4: pay.go:9: panic: oops
            not v1: a.io/shop.Pay at pay.go:9: that line isn't code of any function
            not v2: a.io/shop.Pay at pay.go:9: that line isn't code of any function
            not v3: a.io/shop.Pay at pay.go:9: that line isn't code of any function

      """

    expect run_command("- v1 v2 v3/", input: input) == CommandResult { stdout }
  })
}

test "--every-trace lists each trace of a row" with scenarios {
  with_files(shop(), () => {
    expect run_command("--every-trace - v1", input: crash_at(:pay, 3).repeat(2)).stdout
      .ends_with("2 certain: v1\n    -:4: pay.go:3: panic: oops\n    -:9: pay.go:3: panic: oops\n")
  })
}

test "a line that's a different statement in each release shows both" with scenarios {
  with_files(shop(), () => {
    write_file("v2/pay.go", "package shop\n{pay.replace("[0]", "[1]")}")
    expect run_command("- v1 v2", input: crash_at(:pay, 3)).stdout
      .contains("  at return prices[0]\n  or return prices[1]\n  possible releases: v1, v2\n")
  })
}

test "a message can't control the terminal, or fill it" with scenarios {
  with_files(shop(), () => {
    input = crash_at(:pay, 3).replace("oops", "\x1b[2J{"é".repeat(999)}")
    expect run_command("- v1", input: input).stdout
      .ends_with("panic: \u{fffd}[2J{"é".repeat(74)}...\n")
  })
}
