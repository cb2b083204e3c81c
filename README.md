# crash-release

Works out which releases of a Go app could have produced each unlabeled stack trace. It parses each
release with Go's go/parser, and checks that every frame's line is in the function that it names, and
has a call that could reach the next frame. Then it groups the traces by the statement that crashed,
even where that has moved to another line.

## Running it
Building takes Stet, Go 1.23 or later and a C compiler. Keep the program with the folder that's built
beside it, which holds the parser.

    stet release -o out/crash-release
    cd demo
    ../out/crash-release crashes.log v1.0 v1.1 v1.2

The first argument is a log, a folder of logs, or `-` for standard input. Each of the others is a
release's source, with its go.mod at the top and any generated files in place. The report begins:

    4 traces in 2 crashes (3 certain, 1 ambiguous, 0 unmatched)

    Crash 1: 3 traces (2 certain, 1 ambiguous, 0 unmatched)
      in main.share
      at return 100 / len(prices)
      possible releases: v1.0, v1.1, v1.2
      2 certain: v1.2
        crashes.log:4: main.go:14: panic: runtime error: integer divide by zero
          not v1.0: main.share at main.go:14: that line isn't code of any function
          not v1.1: main.share at main.go:14: that line isn't code of any function
        and 1 more
      1 ambiguous: v1.0, v1.1
        crashes.log:12: main.go:12: panic: runtime error: integer divide by zero
          not v1.2: main.share at main.go:12: that line isn't code of any function

A trace is **certain** if one of the given releases fits it, **ambiguous** if several do or there
was nothing to check, and **unmatched** if all are ruled out. Each kind shows its first trace, and
`--every-trace` shows them all. `--module PATH` gives the module path of a release that has no go.mod.

It exits with 0 after a report, with 2 for input that it can't use, and with 3 if output was lost.
NOTES.md has the finer rules.

## What's proved
These start from the traces and the index as they were read, and end before the report is worded.
- A release is listed for a trace exactly when the check of each frame finds no contradiction. Every
  other release comes with a frame that the check does find to contradict it.
- A frame that's found to be outside the app never rules a release out, and nor does a call across
  a gap in the trace.
- A trace is never certain while a second release is listed for it.
- Each trace that's added is counted once, under one crash and its own certainty, and the crashes'
  counts add up to the number of traces.

## What's only tested
- That the check of a frame is right, so that the true release is never ruled out.
  test/real_crashes.py crashes a real program in 27 ways, under three kinds of build.
  slow/every_call.sh tries every direct call in Go's own compiler, linker and go command. Only Go
  1.26 on x86-64 has been tried.
- Finding the traces in a log, indexing the source, telling which frames are the app's, recognizing
  a statement in another release, and wording the report.
- Size. test/large.py has 100,000 traces and five releases of 100,000 lines, which take about 3
  seconds and 70 MB.
