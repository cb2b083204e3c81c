# Reviews
Bugs 1 to 4 have since been mended. Bugs 5 and 6 are open, and are among README.md's limits.

## 2027-01-09, of 42107cf

### What was tried
- Real crashes from Go 1.26, in 46 ways (defers after a recover, iterators, nil wrappers, generics,
  signals, deadlock), built plainly and with `-trimpath`, `-N -l` and `-cover`, at three levels of
  GOTRACEBACK. The true release always fitted. Only some of them were run with `-race`.
- Logs from a pipe, a link or a folder, with CRLF, a 300 MB line, odd file names, ordinary text and
  the program's own report. Releases inside one another, with loops of links, or with a 120 MB file.
- `--by-release` on those with no traces, with ambiguous ones and with a split log. Its sums were right.
- Size: a dump of 200,000 goroutines took 3 s. With five releases, 5,000 different crashes in a
  package of 30,000 functions took 7 s, and 1,000 in one function of 9,000 statements took 16 s.

### Bugs
**1. An app built with `go build -trimpath FILE.go` gets the wrong release, or the wrong crashes.**
Go then prints package main's files as `./main.go`, whichever folder they're in. README.md's limits
don't cover this. Each case below is right if the package is built instead, as in `./cmd/till`.

a. The true release is ruled out, and another is certain. v1 and v2 are `module a.io/shop`, and both
have this cmd/till/main.go:

    package main

    func main() {
    	panic("till")
    }

Each has a second program in main.go. v1's is `package main`, a blank line and
`func main() { println("shop") }`. v2's has a comment above that function. In v1, run
`go build -trimpath cmd/till/main.go`. Its crash is:

    panic: till

    goroutine 1 [running]:
    main.main()
    	./main.go:4 +0x25

- Right: ambiguous between v1 and v2, and v1 is never ruled out (NOTES.md, rules 1 and 5).
- Got: `1 certain: v2`, `at println("shop")`, and `not v1: main.main at main.go:4: that line isn't
  code of any function`. The table says `v1: 0 traces`, and `only here: Crash 1` under v2.

b. Different crashes are one group. cart/cart.go has `func Each(f func(int)) { f(0) }`. The top
folder's main.go has these two functions, and its main passes one of them to `cart.Each`:

    func divide(n int) { println(1 / n) }
    func index(n int) { println([]int{}[n]) }

Build it with `go build -trimpath main.go`, and crash it once in each. The frames are in `./main.go`
and `a.io/shop/cart/cart.go`.

- Right: 2 crashes, in main.divide and main.index (rule 6, and "the app's innermost frame").
- Got: `2 traces in 1 crash (2 certain, ...)`, `in a.io/shop/cart.Each`, `at f(0)`.

c. One crash is two groups. Take (a) without the top folder's main.go, add a blank line at the top of
v2's file, and build and crash both releases in the same way.

- Right: 1 crash, at `panic("till")` (rule 6).
- Got: 2 crashes, each `at a line with no source to go by`.

**2. Ordinary lines of a log are counted as a crash.** A program that never crashes printed these,
with `log.SetFlags(log.Lshortfile)`. Give them with the releases in demo/:

    main.go:7: starting shop (build 7)
    main.go:8: listening on :8080

- Right: 0 traces. There's no stack here, and README.md says to give it a log as it came.
- Got: `1 trace in 1 crash`, `in main.go:7: starting shop`, with no warning. The table has
  `ambiguous (v1.0, v1.1, v1.2): 1 trace in 1 crash`, so no release can be cleared.

These pairs do the same. In the second, `\t` is a tab:

    10:00:01.123 INFO starting shop (build 7)
    10:00:01.124 INFO listening on :8080

    2027-01-08T10:00:01.123Z\tINFO\tretrying (2 of 5)
    2027-01-08T10:00:01.124Z\tINFO\tconnected to db:5432

### Gaps for the owner to decide
README.md or NOTES.md names each of these, or implies it. Each was seen, and could hurt a user.
- **A release with no traces can hide a new crash.** Each step is followed by `if err != nil` and
  `panic(err)`. v1 has the steps open and pay, v2 has open, tax and pay, and v3 has open and an edited
  pay. v1 crashes after pay, and v2 after tax. Given v1 and v2, that's 2 crashes, each "only here".
  Add v3, and it's 1 crash, so v2 seems to have brought nothing new.
- **A crash that's split by log rotation counts twice.** Put lines 1-5 of demo/crashes.log in one file
  of a folder, and lines 6-8 in another. The second is a crash of its own, `at println(share(prices))`.
- **A cut line number can rule out the true release,** if a line end follows and no earlier frame has
  an offset. End the first trace of demo/crashes.log at `main.go:1`, for `main.go:14`, and it's
  `not v1.2`. This isn't in README.md's list of such cases.
- **A module named as a folder of Go's library is ruled out by Go's own frames.** With
  `module database`, a crash under `database/sql.(*DB).conn` is unmatched. README.md's limit speaks
  only of another module, which could be required in go.mod.
- **A host's hook rules out the true release,** just as README.md's `lib.Hook = shop.Log` says.
- **Traces are lost or added with no warning.** Those behind an unlisted prefix are lost if the log
  has any other trace. Two whose lines alternate in one source count as one, and so does an indented
  trace with a running goroutine just after it. A stack that's quoted with no indent counts as another.
- **A folder of links to logs elsewhere is refused,** as Kubernetes keeps them. The message begins
  with advice on editing package.stet, which a user of the built program can't follow.
- **Lines that begin with a request's id and a bar take about 30 times their size in memory,** since
  each id is a source. A million lines such as `TIME 00000000000f423f | INFO | served /cart` (60 MB)
  took 1.8 GB. README.md says about 1 KB for each source.

## 2027-01-09, of b2e1ffe

The code is as it was for the review above, so that one's bugs are still open. The numbers go on
from there.

### What was tried
- Real crashes from a host, a go.work workspace, GOPATH, nested modules and closures inside closures.
  Panics that were logged, handled or passed on, and goroutines with labels.
- 22,800 dumps of every goroutine in a busy app made of Go's own parser, printer, regexp and others,
  built plainly, with PGO, with `-race` and for 386. The true release fitted every one.
- 200 crashes from concurrent map writes, and 1,300 while other goroutines logged. All were right.
- 10,000 logs in up to three random layers of prefixes, pieces and strings gave the right totals.
  Another 10,000, with damaged bytes, caused no panic. Nor did Go's own test files, as a release.
- 100 releases that each fit 200 different crashes took 3 s.

### Bugs
**3. A crash in the host's own main.go is blamed on a release that wasn't running.** v1 and v2 are
`module a.io/shop`, with `func Total() int { return 1 }` in cart/cart.go. v1's main.go is
`package main`, a blank line and `func main() { println("demo") }`. v2's has three lines of comment
above that function. The host is `module b.io/host`. It uses v1, and has `panic(cart.Total())` on line
6 of its own main.go. Built with `go build -trimpath .`, it prints:

    panic: 1

    goroutine 1 [running]:
    main.main()
    	b.io/host/main.go:6 +0x25

- Right: ambiguous between v1 and v2, with no source to go by. The path names another module, and v1
  is never ruled out (NOTES.md, rules 1 and 2). This isn't one of README.md's two limits on hosts.
- Got: `1 certain: v2`, `at println("demo")`, and `not v1: main.main at main.go:6: that line isn't
  code of any function`. The table says `v1: 0 traces`, and `only here: Crash 1` under v2.

It's the same without `-trimpath`. That path doesn't show whose file it is, but README.md doesn't
list that case among those that rule out the true release either.

**4. Inside a closure, a statement with a one-line closure is taken for that closure's body.** So
different crashes are one group, and one crash is two. v1's main.go is:

    package main

    import "slices"

    var prices, weights []int

    func main() {
    	go func() {
    		slices.MinFunc(prices, func(a, b int) int { return a - b })
    	}()
    	select {}
    }

v2 and v3 have two blank lines at the top. v2 has `slices.MaxFunc(weights,` in place of
`slices.MinFunc(prices,`. v3 has v1's statement, with `return a - b` on a line of its own. Each panics
on its empty list, and `return a - b` never runs.

a. Give it v1 and v2, with a crash from each.

- Right: 2 crashes, at the calls of MinFunc and MaxFunc, each "only here" (rule 6). It does give 2 if
  those statements are in main itself.
- Got: `2 traces in 1 crash`, `at return a - b`. So v2 seems to have brought nothing new.

b. Give it v1 and v3, with a crash from each.

- Right: 1 crash, since only spaces differ (rule 6, and "its text, without spaces or comments").
- Got: 2 crashes, each "only here". v1's is `at return a - b`.

**5. A call through another module's variable rules out the true release, if that module has no dot
in its path and isn't in go.mod.** A go.work has `use ./v1` and `use ./common`. The second is
`module common`, with `var Fail = log.Panicf`. v1 is `module shop`, and needs no `require`:

    package main

    import "common"

    func main() {
    	common.Fail("no till")
    }

v0 is the same, but imports "log" and calls `log.Panicf("no till")`. Crash v1, and give both releases.

- Right: v1 fits (rule 1). The variable holds none of the app's functions, and the module isn't below
  the app's, so neither limit applies. v1 does fit if the module is a.io/common, or if it's required.
- Got: `1 certain: v0`, `only here` under v0, and `not v1: main.main at main.go:6: that line can't
  call log.Panicf`. An app that's built in GOPATH and given with `--module shop` is ruled out too.

**6. A crash in package main isn't checked if the app was built in a folder that's named as one of its
nested modules or links.** v1 and v2 are `module a.io/shop`, with the cmd/till/main.go of bug 1. v2's
has three blank lines at the top. Each keeps its build script as a module, in build/go.mod and
build/tasks.go. Check each out into a folder named build, as a Dockerfile might, and run
`go build ./cmd/till`. The frames' paths end in `/build/cmd/till/main.go:4` and `:7`.

- Right: `2 traces in 1 crash (2 certain, ...)` (rule 6). No release has build/cmd/till/main.go. That
  is the answer if the folder has another name, or with `-trimpath`.
- Got: `2 traces in 2 crashes (0 certain, 2 ambiguous, ...)`, each `at a line with no source to go by`.
  It's the same if it's built in a folder named shop, and has a link named shop to a script.

### Gaps for the owner to decide
NOTES.md names or implies all but the last of these. Each was seen, and could hurt a user.
- **A bug in a handler of panics is hidden under the panic that it handled.** A deferred function
  recovers from `panic("old")`, and then dies writing to a nil map. That's counted `at panic("old")`,
  with the stacks that were only logged.
- **Panics that are passed on are all one crash.** A worker recovers, and sends its value and
  `debug.Stack()` to a goroutine that runs `panic(<-ch)`. A nil map and a bad index are then one crash,
  `at panic(<-ch)`, though each message quotes its real stack.
- **A function's deferred calls share one crash.** With `defer close(ch)` and `defer wg.Done()`, a
  closed channel and a negative counter are one crash, shown at the function's signature.
- **A panic that's logged and raised again counts twice,** as with `debug.PrintStack()` and `panic(r)`.
- **A log that drops blank lines gains crashes under GOTRACEBACK=crash.** One `C.abort()`, while another
  goroutine waits in a system call, is 2 traces in 2 crashes. The second is at that call.
- **The app's own package named vendor isn't checked.** Go builds internal/vendor like any other. Two
  different crashes in it are one group, at the statement that called it.
- **An empty folder of logs gives `0 traces` with no warning,** though a log with no trace gets one.
