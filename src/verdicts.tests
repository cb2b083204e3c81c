import ./fixtures { release_of, trace_of }

// Pay calls the function on line 3, or lower down after blank lines.
fn shop(blank_lines: Int, callee: Str) -> Release {
  release_of("v", [
    ("a.go", "package shop\nfunc Pay() \{\n{"\n".repeat(blank_lines)}{callee}()\n}"),
    ("b.go", "package shop\nfunc add() \{}\nfunc sum() \{}"),
  ])
}

fn verdicts_on(all: [Release], lines: [Str]) -> List<Verdict> {
  stack = trace_of(lines).frames
  judge_all(all, stack, origins.readings_of(all, stack))
}

test "each release gets its own verdict" {
  all = [shop(0, "sum"), shop(1, "sum"), shop(0, "add"), shop(0, "sum")]
  verdicts = verdicts_on(all, ["a.io/shop.sum /b/b.go:3", "a.io/shop.Pay /b/a.go:3"])
  expect verdicts
    == [:fits, :ruled_out(1, :no_code), :ruled_out(1, :no_call("a.io/shop.sum")), :fits]

  expect candidates(verdicts) == Candidates { certainty: :ambiguous, releases: [0, 3] }
  expect candidates(verdicts[1..]) == Candidates { certainty: :certain, releases: [2] }
  expect candidates(verdicts[1..3]) == Candidates { certainty: :unmatched, releases: [] }
}

test "a trace with none of the app's frames isn't certain, even with one release" {
  verdicts = verdicts_on([shop(0, "sum")], ["b.io/x.Run /mod/x/a.go:3"])
  expect candidates(verdicts) == Candidates { certainty: :ambiguous, releases: [0] }
}
