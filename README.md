# crash-release

During a staged rollout, several releases of a Go app are in use at once, and many stack traces
arrive with no version. This command says which releases could have printed each one.

A trace is a list of *frames*, each of which names a function, a file and a line. The command rules
a release out if one of those lines isn't in that function there, or has no call that could lead to
the next frame. It then groups the traces into *crashes* by the statement that failed, even if that
statement has moved to another line.

## Running it
To build it, you need Stet, Go 1.23 or later and a C compiler. Keep the program with the folder
that's built beside it, which holds Go's parser.

    stet release -o out/crash-release
    cd demo
    ../out/crash-release crashes.log v1.0 v1.1 v1.2

The first argument is a log, a folder of logs, or `-` for standard input. It may hold tracebacks and
race reports from Go 1.21 or later. Each other argument is the folder of one release, with its
go.mod at the top and any generated files in place. The report begins like this:

    4 traces in 2 crashes (3 certain, 1 ambiguous, 0 unmatched)

    Crash 1: 3 traces (2 certain, 1 ambiguous, 0 unmatched)
      in main.share
      at return 100 / len(prices)
      possible releases: v1.0, v1.1, v1.2
      2 certain: v1.2
        crashes.log:4: main.go:14: panic: runtime error: integer divide by zero
          not v1.0: main.share at main.go:14: that line isn't code of any function
          not v1.1: main.share at main.go:14: that line isn't code of any function
        and 1 more
      1 ambiguous: v1.0, v1.1
        crashes.log:12: main.go:12: panic: runtime error: integer divide by zero
          not v1.2: main.share at main.go:12: that line isn't code of any function

A trace is **certain** if just one release fits it, **ambiguous** if several do or there was nothing
to check, and **unmatched** if all are ruled out. Each row shows its first trace, with the line of
the log where its frames begin and the frame that rules out each other release.

A statement is known by its folder, its function and its text, apart from spaces and comments. So if
it's edited, or its function is renamed, it's another crash. A trace whose line is a different
statement in each possible release is a crash of its own, which lists those statements.

- `--every-trace` shows all the traces of each row.
- `--module PATH` gives the module path of any release that has no go.mod.
- `--by-release` adds a table after the first line. For the example above, it's this:

      By release:
        v1.0: 1 trace in 1 crash
          only here: Crash 2
        v1.1: 0 traces in 0 crashes
        v1.2: 2 traces in 1 crash
        ambiguous (v1.0, v1.1): 1 trace in 1 crash

The table has the releases in the order given, each with the traces that are certain to be its own.
"only here" lists its crashes that no trace, in any group, could be in another release. **Read the
ambiguous lines too before you clear a release:** v1.1 may have crashed here. Any unmatched traces
are on a last line, "no release".

The command exits with 0 after a report, with 2 for input that it can't use, and with 3 if output
was lost. NOTES.md has the finer rules.

## The logs that it reads
Give it a log as it came. A prefix on each line may name that line's *source*, such as a container
or a process. Each source is read as a log of its own, however their lines are mixed, and the lines
that name none are one more. If a line has several prefixes, its source is all that they name
together.

| Prefix, where TIME is like 2027-01-08T10:00:01Z, with any fraction or zone | Its source |
|-|-|
| `TIME ` | none |
| `TIME stderr F `, or stdout | the stream |
| `Jan  8 10:00:01 host app[12]: `, or with TIME as its date | host, name and number |
| `01-08 10:00:01.123  12  34 E Go  : ` | process (12) and tag (Go) |
| `[pod/web-1/app] ` | what's in the brackets, which begins with pod/ |
| a one-word name, spaces, a bar and a space, as in `web-1  \| ` | the name |

- A stack may have a prefix on only its first line, and an empty line may lack its prefix's last
  space.
- A JSON line with just the fields log, stream and time is the text of log, from that stream.
- With P for F, or a log field with no line end, that stream's next line continues this one.
- A stack in a double-quoted string is read as a log of its own. The string may be anywhere in JSON
  or key="value" text, and may be cut short. Only a line's first string that has a trace counts, and
  none in a crash's own message does. A trace there with no message shows the first line of its
  record's panic, error, err or msg field, whichever is the first in that list to have text at the
  top level.
- A line with `http: panic serving ADDRESS: TEXT` outside its strings, or the same with http2,
  counts as `panic: TEXT`.

## Limits
### The release that really crashed can be ruled out
The command doesn't have the code of the *host*, which is any other program that uses the app. So it
can go wrong in these cases:
- A frame of the host's package main is in a file that's named as one of the app's, and its path is
  absolute or its module has no dot, as in `/src/host/main.go` or `host/main.go`. To avoid that,
  build the host's package with `-trimpath`, so that its paths begin with its own domain name.
- The host is built from its files, as by `go build -trimpath main.go`. Its `./main.go` is taken for
  the app's, unless one of the app's frames has an @version. So is that of a program in a nested
  module, or in another folder that isn't read.
- The host puts one of the app's functions in another module's variable or field, and the app never
  uses that function as a value. For example, the host sets `lib.Hook = shop.Log`, the app calls
  `lib.Hook()`, and Log crashes.
- Another module's path is below the app's, as a.io/shop/sdk is below a.io/shop, and it's neither
  required in the app's go.mod nor inside its folder.

It can also go wrong in these:
- Paths are relative, and one of the app's folders is named as its module is, so a path looks as if
  `-trimpath` wrote it.
- The app's module is named as a folder of Go's library is, such as `database`, and the trace has
  frames from there.
- The app calls through a variable of a module that has no dot in its path and isn't required in
  go.mod, as with go.work or GOPATH.
- One loop over a function is inside another, and their function was inlined, which a build that's
  guided by a profile may do.
- A log is cut in the middle of a line number, a line end follows, and no earlier frame has an
  offset such as +0x1d.
- A race's stack has a gap that can't be seen. The race detector leaves out the caller of a
  `//go:norace` function. It also keeps the frames that a recovered panic unwound, which look real
  in a stack that's too deep to be printed whole.
- Two traces are joined, or a fatal signal's message is lost, as described next.

### Reading logs
- A stack has to be as Go prints it, with parentheses after each function. Remove any prefix that
  isn't listed above. Traces behind one are lost with no warning if the log has another trace.
- An empty folder of logs gets no warning. A broken link in a folder is passed over with one, but
  any link that points outside the folder stops the run.
- Processes that share one source can't be told apart. If their lines are mixed, so are their
  traces.
- A line of the app's own that begins like a prefix, such as `total | 3`, is taken to have one.
- If only a stack's first line names a source, a message on that line isn't shown or used, and a
  frame there is lost. A stack that's quoted under that message is counted, and so is each thread
  under GOTRACEBACK=crash.
- Such stacks can look like mixed sources. A trace is split if another source's line falls inside it
  and looks like a stack's first line. That's a goroutine's heading or a message with no frames of
  its own, or any line just before a caller of main.main or a goroutine with no blank line above it.
  Two such stacks are joined if the second's first line is ordinary text, and it begins as the first
  could have gone on.

### Counting
- A crash can count twice if log rotation splits it, if it's logged and raised again, or if blank
  lines are dropped under GOTRACEBACK=crash.
- A trace that's indented under "panic:" is taken for part of that message if a running goroutine
  follows with no other text between them. That goroutine is counted in its place.
- A stack that's quoted in a message is counted if the panic's own stack is missing, or comes after
  other text. So is a quote that isn't indented, as Go printed them before 1.23.
- Two ordinary lines are counted if Go could print them as a frame, such as `db.Open()` and then
  `see cart.go:12`.
- A crash or a race that's cut off before its first frame isn't counted.

### Grouping
- One group can hide several bugs. That happens with a bug in a handler of panics, panics that are
  passed on, a function's deferred calls, and the app's own package named vendor.
- `go build -trimpath cmd/till/main.go` prints `./main.go`. If several of a release's programs fit,
  the statement comes from the top folder, or else from the first by name, which may be the wrong
  one.
- Statements that start on one line count as one, unless one is in a closure within the other. The
  crash is then at whichever could have called the next frame, or else at the one nearest to the
  depth in the frame's name, where Pay.func1.2 is two closures deep. That can be wrong in a loop
  over a function, and for a wrapper that the compiler names as a closure.
- A statement that's repeated in its function, such as `panic(err)`, is known by what's above it,
  which is a guess. If a release replaces the step above it, two crashes may be one group. If it
  reorders those steps, one crash may be two groups.
- A crash in the app's assembly, or in a grammar or template that a //line directive names, has no
  statement to go by. It's grouped by its function, file name and line, so it splits when its line
  moves. That frame rules nothing out, and never makes a trace certain. The same goes for a crash in
  package main, if it was built without `-trimpath` in a folder that's named as one of its nested
  modules or links.
- "only here" goes by the logs that were given, so another release may have the same bug with no
  trace of it. It recognizes statements as a group does. A trace with no statement to go by could be
  any in its function, so an old crash in a grammar keeps a new one in the same parser off the list.

### Size
- 100,000 traces and five releases of 100,000 lines take about 3 seconds and 80 MB, or 4 seconds and
  125 MB if the traces come from 10,000 sources.
- Each source takes about 1 KB, and holds its last trace until the log ends. Lines that each begin
  with a request's id and a bar are each a source, so a million of them take about 1.8 GB.
- Lines are held while it isn't known what they are, under a message or after a heading whose source
  says no more. That takes about 540 MB if all 100,000 traces are held.

## What's proved
The proofs cover runs that don't panic. They take as given the frames that were read from a log, and
the functions, statements and calls that were read from each Go file.

**Ruling a release out.** A trace may not show which folder the app was built in, so each possible
folder is tried.
- A release is listed exactly when, for at least one of those folders, no frame is found to
  contradict it. Every other release comes with a frame that does.
- Each reason is true of what was read from that release. The file is missing, or the line has no
  code, or it's in another function, or no call on it names the next frame or goes through a
  variable that could hold it.
- Once a frame is matched to a Go file that can be checked, it rules out each release where that
  file is missing, or the line has no code or is in a function of another name. If it called the
  next frame, it also does so where the line has no call, or only calls the app's functions and
  unexported methods of other names than the next frame's. Where Go's frames can mislead, this isn't
  claimed. That includes frames that a signal stopped, linked functions, generic code, closures in
  range loops, names that may be variables, calls that the compiler adds, deferred calls after a
  recover, and a race's frames that may be cut short.
- A frame that's found to be someone else's, or in assembly, a grammar or a template, counts neither
  for nor against a release. A call across a gap in the trace rules nothing out.
- A named function in a Go file below the app's top folder is never taken for someone else's. That
  leaves out package main, and files that don't go into a program, such as tests.
- A trace is certain exactly when one release is left and one of the frames was found in its code.
  It's unmatched exactly when none is left.

**Grouping**
- The crash is at the innermost frame below any panic that's found to be the app's, if there is one.
  A trace's group depends only on what that frame points to in its possible releases.
- Traces that point to one statement in all their possible releases are one group, on whatever line
  and in whatever file of its folder each release has it. If it's repeated in its function, it's
  only proved to be recognized when nothing but line numbers has changed in its folder.
- Two of a release's statements are never taken for the same one. Nor are statements in two releases
  whose folder, function or text differs, apart from spaces.

**Counting and printing**
- Each log that's found is read to its end, and a line that's given to one source goes to no other.
  Each trace that's found is checked against all the releases, and counted once, under one crash and
  its own certainty.
- The commonest crash comes first, and a tie goes to the one whose first trace comes first.
- Every crash and row is printed once, with its own counts and releases. Each trace that's shown
  comes with the frame that rules out each other release.
- `--by-release` adds its table, and changes no other line that's printed from the same counts. The
  table's traces add up to the number in the first line, and only certain ones are counted under a
  release's name.
- A crash is "only here" exactly when one of its traces is certain for that release, none fits
  another, and no place where it may have crashed could be one where any trace may have in another
  release. Those places include every statement that's found for a trace, in each folder that fits.
- Given a valid command line, the command exits with 0 only if it has printed the whole report.

## What's only tested
- It's only tested that what's read from logs and Go files is true to Go, and so that the true
  release is never ruled out. The scripts in test/ build real programs in several ways, and crash
  and race them through each form of call. slow/every_call.sh tries every direct call in Go's own
  compiler, linker and go command. These have only been run with Go 1.26 on x86-64.
- Finding the logs, the Go files and the traces is only tested. That includes prefixes, strings,
  messages, and which lines are frames, and so that mixing sources changes no trace. One script uses
  Go's own slog and net/http, but the prefixes are written by the tests, and not by a real
  container, journal or phone.
- Guessing the folder that the app was built in is only tested. So is matching a frame to a file,
  for a closure or for code in package main or the top package. A wrong match can rule out the true
  release, or change the group. A closure or a function of package main goes unchecked if no release
  has its file.
- Telling which frames are the host's, are in assembly or a template, or can mislead is only tested.
  So is which other calls rule a release out, such as those of an exported method or through a
  variable.
- Choosing among the statements on one line is only tested, and so is recognizing a repeated
  statement after the code around it was edited. For "only here", so is that a trace with no
  statement to go by is taken into account, and that no trace keeps more crashes off the list than
  it should.
- The rest of the report is only tested, such as the statements and messages that it shows, the
  order of the table's lines, and that the options don't change the counts. Tests compare whole
  reports with those of a plain model, src/command/model.tests, on generated releases and logs.
  test/large.py tries the 100,000 traces.
