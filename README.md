# crash-release

Works out which releases of a Go app could have produced each unlabeled stack trace. It parses each
release with Go's go/parser, and checks that every frame's line is in the function that it names, and
has a call that could reach the next frame. Then it groups the traces by the statement that crashed,
even where that has moved to another line.

## Running it
Building takes Stet, Go 1.23 or later and a C compiler. Keep the program with the folder that's built
beside it, which holds the parser.

    stet release -o out/crash-release
    cd demo
    ../out/crash-release crashes.log v1.0 v1.1 v1.2

The first argument is a log, a folder of logs, or `-` for standard input. Each of the others is a
release's source, with its go.mod at the top and any generated files in place. The report begins:

    4 traces in 2 crashes (3 certain, 1 ambiguous, 0 unmatched)

    Crash 1: 3 traces (2 certain, 1 ambiguous, 0 unmatched)
      in main.share
      at return 100 / len(prices)
      possible releases: v1.0, v1.1, v1.2
      2 certain: v1.2
        crashes.log:4: main.go:14: panic: runtime error: integer divide by zero
          not v1.0: main.share at main.go:14: that line isn't code of any function
          not v1.1: main.share at main.go:14: that line isn't code of any function
        and 1 more
      1 ambiguous: v1.0, v1.1
        crashes.log:12: main.go:12: panic: runtime error: integer divide by zero
          not v1.2: main.share at main.go:12: that line isn't code of any function

A trace is **certain** if one of the given releases fits it, **ambiguous** if several do or there
was nothing to check, and **unmatched** if all are ruled out. Each kind shows its first trace, and
`--every-trace` shows them all. `--module PATH` gives the module path of a release that has no go.mod.

It exits with 0 after a report, with 2 for input that it can't use, and with 3 if output was lost.
NOTES.md has the finer rules.

## What's proved
The proofs start from the frames that were parsed from a log, and from the index that Go's parser
gave for each file. They cover runs that don't panic.

**Ruling a release out**
- A release is listed for a trace exactly when the check of each frame finds no contradiction, for
  one of the folders that the app may have been built in. Every other release comes with a frame
  that the check does find to contradict it. The rules below are for one such folder.
- Each reason is true of the release's index. It has no file of that name, or the line has no code,
  or the line is in the function that's named and not in the frame's. Or else none of the function's
  calls on that line names the next frame, or goes through a variable that the index says could
  hold it.
- A missing file, a line with no code, or a line with only functions of other names always rules the
  release out, if the frame's path ends in that file's and the index can speak for it. That leaves
  out a frame that a signal stopped, a linked function, and a line where generic code names a value.
  A closure's name isn't checked if it has `[...]` in it, or if the closure is in a range loop.
- So does a caller's line that has no call, or only calls other names of the app's that aren't
  variables. That leaves out calls that the compiler adds, a generic function's wrapper, and deferred
  calls after a recover.
- A frame that's found to be outside the app never rules a release out, and nor does a call across
  a gap in the trace. A declared function of the app's is never found to be outside it, unless it's
  in package main or the module's top package, or its file isn't Go source that goes into a program.
- A trace is certain exactly when one release is left and one of the frames was found in its source.
  It's unmatched exactly when none is left.

**Grouping**
- The crash is at the app's innermost frame below any panic, if it has one. A trace's group depends
  only on what that frame points to in its possible releases.
- Traces that point to one statement in all their possible releases are one group, on whatever line
  and in whatever file of its folder each release has it. That's if no release has it twice in its
  function. A repeated statement is proved to stay the same only when nothing in its folder has
  changed but line numbers.
- Two statements in one release's index are never taken for the same statement. Nor are statements
  in two releases whose folder, function or text differs, apart from spaces.

**Counting and printing**
- Each log that was found is read to its end, and each trace that the reader begins is examined
  against all the releases and counted once, under one crash and its own certainty.
- The totals, each crash's counts and possible releases, and each row's count and releases are
  printed as the tally has them. Every crash and row is printed once, and each trace that's shown
  comes with the frame that rules out each other release. Replacing control characters is only
  proved to leave a line of plain ASCII as it is.
- Given a valid command line, it exits with 0 only if it has printed that whole report.

## What's only tested
- That the index and the frames are true to Go, and so that the true release is never ruled out.
  test/real_crashes.py crashes a real program in 27 ways, under three kinds of build.
  test/edited_releases.py does that for five releases whose code was reordered, moved to other files
  and edited, and checks every trace's releases, reasons and group. test/every_form.py crashes
  through each form of call in each kind of place, with generics, cgo and plugins.
  slow/every_call.sh tries every direct call in Go's own compiler, linker and go command. These have
  only been run with Go 1.26 on x86-64.
- Finding the logs and the source files, where a trace begins and which frames it has, and taking a
  function's name apart.
- Which folders the app may have been built in, and so which file a closure or a frame in package
  main or the top package is in. Which files the index can speak for, which functions are linked,
  which frames a signal stopped, and whether an import goes by its folder's name.
- Which other calls rule a release out, such as those through a variable or into another module.
- Recognizing a repeated statement after the code around it was edited. That's a guess, which can be
  wrong (see NOTES.md).
- The rest of the report's wording, such as the statement and the message that are shown. A test
  compares the whole report with that of a plain model, src/model.tests, on generated releases and
  logs.
- Size. test/large.py has 100,000 traces and five releases of 100,000 lines, which take about 3
  seconds and about 80 MB.
