# crash-release

Works out which releases of a Go app could have produced each unlabeled stack trace. It parses each
release with Go's go/parser, and checks that every frame's line is in the function that it names, and
has a call that could reach the next frame. Then it groups the traces by the statement that crashed,
even where that has moved to another line.

## Running it
Building takes Stet, Go 1.23 or later and a C compiler. Keep the program with the folder that's built
beside it, which holds the parser.

    stet release -o out/crash-release
    cd demo
    ../out/crash-release crashes.log v1.0 v1.1 v1.2

The first argument is a log, a folder of logs, or `-` for standard input. Each of the others is a
release's source, with its go.mod at the top and any generated files in place. Traces are the
tracebacks of Go 1.21 or later, and each report from its race detector is one trace. The report
begins:

    4 traces in 2 crashes (3 certain, 1 ambiguous, 0 unmatched)

    Crash 1: 3 traces (2 certain, 1 ambiguous, 0 unmatched)
      in main.share
      at return 100 / len(prices)
      possible releases: v1.0, v1.1, v1.2
      2 certain: v1.2
        crashes.log:4: main.go:14: panic: runtime error: integer divide by zero
          not v1.0: main.share at main.go:14: that line isn't code of any function
          not v1.1: main.share at main.go:14: that line isn't code of any function
        and 1 more
      1 ambiguous: v1.0, v1.1
        crashes.log:12: main.go:12: panic: runtime error: integer divide by zero
          not v1.2: main.share at main.go:12: that line isn't code of any function

A trace is **certain** if one of the given releases fits it, **ambiguous** if several do or there
was nothing to check, and **unmatched** if all are ruled out. Each kind shows its first trace, and
`--every-trace` shows them all. "Ambiguous" is about the release: a trace that may be either of two
statements has a group of its own. `--module PATH` gives the module path of a release that has no go.mod.

`--by-release` puts a table after the report's first line, and changes nothing else:

    By release:
      v1.0: 1 trace in 1 crash
        only here: Crash 2
      v1.1: 0 traces in 0 crashes
      v1.2: 2 traces in 1 crash
      ambiguous (v1.0, v1.1): 1 trace in 1 crash

Each release has a line, in the order given, with the traces that are certain to be its own and the
number of crashes that they're in. "only here" lists those crashes that no trace, in any group,
could be in another release. Ambiguous traces are counted apart, under the releases that fit them, so
**read those lines too before you clear a release:** v1.1 may have crashed here. Any unmatched traces
are on a last line, "no release". The traces add up to the number in the first line.

It exits with 0 after a report, with 2 for input that it can't use, and with 3 if output was lost.
NOTES.md has the finer rules.

## The logs that it reads
Give it a log as it came. Each source in a log is read as a log of its own, however their lines are
mixed, and lines that name no source are one more. A trace's line number is that of the log's line
where its first frame begins.

**Prefixes** are taken off the start of a line, and may be stacked. The source is then all that they
name together. TIME is a time such as 2027-01-08T10:00:01Z, with any fraction or zone.

| Prefix | Its source |
|-|-|
| `TIME ` | none |
| `TIME stderr F `, or stdout | the stream |
| `Jan  8 10:00:01 host app[12]: `, or with TIME as its date | host, name and number |
| `01-08 10:00:01.123  12  34 E Go  : ` | process (12) and tag (Go) |
| `[pod/web-1/app] ` | what's in the brackets, which begins with pod/ |
| a one-word name, spaces, a bar and a space, as in `web-1  \| ` | the name |

- An empty line may lack its prefix's last space. After the third prefix, a leading `#011` is a tab.
- A JSON line with just the fields log, stream and time is the text of log, from that stream.
- With P for F, or a log field with no line end, that stream's next line continues this one.
- A stack may have a prefix on only its first line.

**A stack in a double-quoted string,** with escapes such as `\n`, `\t` and `\u003c`, is read as a log
of its own. It may be anywhere on its line, in JSON at any depth or in key="value" text, and may be
cut short. Only the first string on a line that has a trace counts, and none in a crash's own message
does. If the string gives a trace no message, it shows the first line of its record's panic, error,
err or msg field: the first in that list that has text, at the top level.

**A line with `http: panic serving ADDRESS: TEXT`** outside its strings, or the same with http2,
counts as `panic: TEXT`.

## Limits
**Sources**
- Other forms aren't read. A prefix that isn't listed above has to be removed first, and a stack has
  to be as Go prints it, with `(...)` after each function.
- Processes that share one source can't be told apart. If their lines are mixed, so are their traces.
- A line of the app's own that begins like a prefix, such as `total | 3`, is taken to have one.
- If a prefix that names a source is on only a stack's first line, that line is another source's. So
  a message there isn't shown or used, and a frame there is lost. A stack that's quoted under such a
  message is counted, and so is each thread under GOTRACEBACK=crash.
- Such stacks can look just like mixed sources. A trace is split in two if another source's line falls
  inside it and looks like the first line of a stack: a heading or a message that has no frames of its
  own, or any line just before a caller of main.main or a goroutine with no blank line above it. Two
  such stacks are joined if the second's first line is other text, and it begins as the first could
  have gone on.
- Traces behind an unlisted prefix are lost with no warning if the log has another trace. An empty
  folder of logs gets no warning.
- Lines that each begin with a request's id and a bar are each a source, so a million of them take
  about 1.8 GB.

**The release that really crashed can be ruled out** in these cases. The first four are because
the source of the host, the program that uses the app, isn't given.
- A frame of the host's package main is in a file that's named as one of the app's, and its path is
  absolute, or its module has no dot, as in `/src/host/main.go` or `host/main.go`. It may be checked
  against the app's file. A path that begins with a domain name, and not with any release's module,
  is known not to be the app's, so build the host's package with `-trimpath`.
- The host is built from its files, as by `go build -trimpath main.go`. Its `./main.go` is taken for
  one of the app's, unless the trace has a frame of the app's with an @version. So is that of a
  program in a nested module, or in another folder that isn't read.
- The host puts one of the app's named functions in another module's variable or field, and the app
  never uses that name as a value. If the host sets `lib.Hook = shop.Log` and the app calls
  `lib.Hook()`, a crash in Log rules out the true release.
- Another module's path lies below the app's, as a.io/shop/sdk does below a.io/shop, and it's neither
  required in the app's go.mod nor inside its folder. Its code is taken for the app's.
- A path begins with the module's path by chance, and not because of `-trimpath`. That takes relative
  paths, and a folder of the app's that's named as its module is.
- The app's module is named as a folder of Go's library is, such as `database`, and the trace has
  frames from there.
- The app calls through a variable of a module that has no dot in its path and isn't required in
  go.mod, as with go.work or GOPATH. That module is taken for Go's library.
- One loop over a function is inside another, and their function was inlined, which a build that's
  guided by a profile may do. Go may then leave that function out of the inner loop's name.
- A log is cut in the middle of a line number, a line end follows, and no earlier frame has an offset.
- A race's stack has a gap that can't be seen. The race detector leaves out the caller of a
  `//go:norace` function. It also keeps the frames that a recovered panic unwound, which can't be
  told from real ones in a stack that's too deep to be printed whole.
- Two traces are joined, or a fatal signal's message is lost, as described under Sources.

**Grouping**
- One group can hide several bugs: a bug in a handler of panics, panics that are passed on, a
  function's deferred calls, or crashes in the app's own package named vendor.
- `go build -trimpath cmd/till/main.go` prints `./main.go`, which may be in any folder that has
  package main. If several of a release's fit, the statement comes from the first of them: the top
  folder, and then the rest by name. That may be the wrong program's.
- Statements that start on one line count as one, unless one is in a closure within the other.
  The crash is then at whichever could have called the next frame. If that doesn't show which, it's
  the one that's as many closures deep as the frame's name says, or the nearest: Pay.func1 is one
  deep, and Pay.func1.2 is two. That can be wrong for a closure in a loop over a function, which Go may
  name for the code that it was inlined into, and for a wrapper that the compiler names as a closure.
- A statement that's repeated in its function, such as `panic(err)`, is known by what's above it.
  That's a guess. If a release replaces the step above it, two different crashes may be one group.
  If it reorders those steps, one crash may be two groups.
- A crash in the app's assembly, or in a grammar or template that a //line directive names, has no
  statement to go by. It's grouped by its function, file name and line, so it splits when its line
  moves. That frame rules nothing out, and never makes a trace certain. So it is for a crash in package
  main, if it was built without `-trimpath` in a folder named as one of its nested modules or links.
- "only here" goes by the logs that were given, so another release may have the same bug with no trace
  of it. It knows a statement as a group does, so one that's edited is another, and a repeated one is
  a guess. A trace with no statement to go by could be any in its function, so an old crash in a
  grammar keeps a new one in the same parser off the list.

**Counting**
- A crash can count twice if log rotation splits it, if it's logged and raised again, or if blank
  lines are dropped under GOTRACEBACK=crash.
- Indented lines under "panic:" are its message if the next text that isn't indented is a stack that
  could be its own. So an indented trace isn't counted if a running goroutine follows it with no
  message or other text between them. That goroutine is counted, under the first one's message.
- A stack that's quoted in a message is counted as a trace if the panic's own stack is missing, or if
  other text comes before that. So is a quote that isn't indented, as Go printed them before 1.23.
- Two ordinary lines are counted if they're just as Go could print a frame, such as `db.Open()` and
  then `see cart.go:12`.
- A crash or a race that's cut off before its first frame isn't counted.
- A broken link in a folder of logs is passed over with a warning, unless it points outside that
  folder. The command may not look there, so any such link stops the run.

## What's proved
The proofs start from the frames that were parsed from a log, and from the index that Go's parser
gave for each file. They cover runs that don't panic. Two things that they rely on are only tested:
- That each trace that's found is a real one.
- Which of the app's files a frame is in, if any, for a closure or a frame in package main or the
  module's top package. One that's placed wrongly can rule out the true release, or change the group.

**Ruling a release out**
- A release is listed for a trace exactly when no frame is found to contradict it, for at least one
  of the folders that the app may have been built in. Every other release comes with a frame that
  contradicts it. The rules below are for one such folder.
- Each reason is true of the release's index. The file is missing, or the line has no code, or it's
  in another function, which is named. Or no call on the line names the next frame, or goes through a
  variable that the index says could hold it.
- Once a frame is placed in a file that the index covers, it rules out each release where that file
  is missing, or the line has no code or is in a function of another name. A closure or a frame of
  package main isn't placed if no release has its file. The rule leaves out a frame that a signal
  stopped, a linked function, and a line where generic code names a value. A closure's name isn't
  checked if it has `[...]` in it, or if the closure is in a range loop.
- Such a frame also rules a release out if it called the next frame, but its line has no call, or
  only calls the app's functions and unexported methods of other names. That leaves out a name that
  may be a variable's, calls into Go's runtime or that the compiler adds, a generic function's
  wrapper, and deferred calls after a recover.
- A frame that's found to be outside the app, or in its assembly, grammars or templates, neither rules
  a release out nor counts as found in its source. A call across a gap in the trace rules nothing out.
- A named function of the app's is never taken for someone else's. That leaves out package main, the
  top package's Go files, `<autogenerated>`, and Go files that don't go into a program.
- A trace is certain exactly when one release is left and one of the frames was found in its source.
  It's unmatched exactly when none is left.

**Grouping**
- The crash is at the innermost frame below any panic that's found to be the app's, if there is one.
  A trace's group depends only on what that frame points to in its possible releases.
- Traces that point to one statement in all their possible releases are one group, on whatever line
  and in whatever file of its folder each release has it. That's if no release has it twice in its
  function. A repeated statement is proved to stay the same only when nothing in its folder has
  changed but line numbers.
- Two statements in one release's index are never taken for the same statement. Nor are statements
  in two releases whose folder, function or text differs, apart from spaces.

**Counting and printing**
- Each log that was found is read to its end. A line that's given to a source goes to no other, and
  each source is read to its end. Each trace that's begun in a source, or in a string that's read, is
  examined against all the releases and counted once, under one crash and its own certainty.
- The commonest crash comes first, and a tie goes by where their first traces begin. So does the
  order of a row's traces. A row keeps its first trace to show, whichever ended first.
- The totals, each crash's counts and possible releases, and each row's count and releases are
  printed as the tally has them. Every crash and row is printed once, and each trace that's shown
  comes with the frame that rules out each other release. Replacing control characters is only
  proved to leave a line of plain ASCII as it is.
- `--by-release` adds its table and the blank line, and changes no other line that's printed from the
  tally. The table's traces add up to the number in the first line. Every release has a line, and only
  certain traces are counted under a release's name. Each line counts just the traces that have its
  certainty and releases, and the crashes that they're in.
- A crash is "only here" exactly when it has a trace that's certain for that release, it has no other
  possible release, and no place where it may have crashed could be one where any trace may have in
  another. Those places include each statement that's found for a trace's crash frame, in each folder
  that fits. It has its number in the report, and the lowest comes first.
- Given a valid command line, it exits with 0 only if it has printed that whole report.

## What's only tested
- That the index and the frames are true to Go, and so that the true release is never ruled out.
  test/real_crashes.py crashes a real program in 27 ways, under three kinds of build.
  test/edited_releases.py does that for five releases whose code was reordered, moved to other files
  and edited, and checks every trace's releases, reasons and group. test/every_form.py crashes
  and races through each form of call in each kind of place, with generics, cgo and plugins.
  test/one_line_closures.py crashes in such closures and in the statements around them.
  slow/every_call.sh tries every direct call in Go's own compiler, linker and go command. These have
  only been run with Go 1.26 on x86-64.
- Prefixes, which source a line is from, joining its pieces, and finding and reading strings and
  their messages. So it's only tested that wrapping and mixing change no trace, and that no trace
  spans two sources. src/logs.tests compares generated logs with their sources' bare text, and
  test/real_loggers.py uses Go's own slog and net/http. The prefixes are written by the tests, and
  not by a real container, journal or phone.
- Finding the logs and the source files, passing over broken links, which lines are a message, where
  a trace or a race begins, which lines are frames, where its gaps are, and taking a function's name
  apart.
- Which folders the app may have been built in, with or without `-trimpath`, which one has a
  `./main.go`, and whether a frame is the host's, or is in the app's assembly or templates. Which files
  the index covers, which functions are linked, which frames a signal stopped, and whether an import
  goes by its folder's name.
- Which of a line's statements a frame is at, or could be, if the line has a closure on it. For "only
  here", that a trace with no statement to go by has a say, and that no trace has more of a say than it
  should.
- Which other calls rule a release out, such as those of an exported method, through a variable or
  into another module.
- Recognizing a repeated statement after the code around it was edited. That's a guess, which can be
  wrong (see Limits).
- The rest of the report's wording, such as the statement and the message that are shown, and the
  order of the table's lines. So is that the table is the same with `--every-trace`, and that
  `--by-release` doesn't affect the tally. A test compares the whole report with that of a plain
  model, src/model.tests, on generated releases and logs.
- Size. test/large.py has 100,000 traces and five releases of 100,000 lines, which take about 3
  seconds and about 80 MB, or 4 seconds and 125 MB if they're wrapped and from 10,000 sources. Each
  source takes about 1 KB, and holds its last trace until the log ends. Lines are held too while it
  isn't known what they are: under a message, or after a heading whose source says no more. That's
  about 540 MB if all those traces are held.
