# Reviews

## 2027-01-09, of 42107cf

### What was tried
- Real crashes from Go 1.26, in 46 ways (defers after a recover, iterators, nil wrappers, generics,
  signals, deadlock), built plainly and with `-trimpath`, `-N -l` and `-cover`, at three levels of
  GOTRACEBACK. The true release always fitted. Only some of them were run with `-race`.
- Logs from a pipe, a link or a folder, with CRLF, a 300 MB line, odd file names, ordinary text and
  the program's own report. Releases inside one another, with loops of links, or with a 120 MB file.
- `--by-release` on those with no traces, with ambiguous ones and with a split log. Its sums were right.
- Size: a dump of 200,000 goroutines took 3 s. With five releases, 5,000 different crashes in a
  package of 30,000 functions took 7 s, and 1,000 in one function of 9,000 statements took 16 s.

### Bugs
**1. An app built with `go build -trimpath FILE.go` gets the wrong release, or the wrong crashes.**
Go then prints package main's files as `./main.go`, whichever folder they're in. README.md's limits
don't cover this. Each case below is right if the package is built instead, as in `./cmd/till`.

a. The true release is ruled out, and another is certain. v1 and v2 are `module a.io/shop`, and both
have this cmd/till/main.go:

    package main

    func main() {
    	panic("till")
    }

Each has a second program in main.go. v1's is `package main`, a blank line and
`func main() { println("shop") }`. v2's has a comment above that function. In v1, run
`go build -trimpath cmd/till/main.go`. Its crash is:

    panic: till

    goroutine 1 [running]:
    main.main()
    	./main.go:4 +0x25

- Right: ambiguous between v1 and v2, and v1 is never ruled out (NOTES.md, rules 1 and 5).
- Got: `1 certain: v2`, `at println("shop")`, and `not v1: main.main at main.go:4: that line isn't
  code of any function`. The table says `v1: 0 traces`, and `only here: Crash 1` under v2.

b. Different crashes are one group. cart/cart.go has `func Each(f func(int)) { f(0) }`. The top
folder's main.go has these two functions, and its main passes one of them to `cart.Each`:

    func divide(n int) { println(1 / n) }
    func index(n int) { println([]int{}[n]) }

Build it with `go build -trimpath main.go`, and crash it once in each. The frames are in `./main.go`
and `a.io/shop/cart/cart.go`.

- Right: 2 crashes, in main.divide and main.index (rule 6, and "the app's innermost frame").
- Got: `2 traces in 1 crash (2 certain, ...)`, `in a.io/shop/cart.Each`, `at f(0)`.

c. One crash is two groups. Take (a) without the top folder's main.go, add a blank line at the top of
v2's file, and build and crash both releases in the same way.

- Right: 1 crash, at `panic("till")` (rule 6).
- Got: 2 crashes, each `at a line with no source to go by`.

**2. Ordinary lines of a log are counted as a crash.** A program that never crashes printed these,
with `log.SetFlags(log.Lshortfile)`. Give them with the releases in demo/:

    main.go:7: starting shop (build 7)
    main.go:8: listening on :8080

- Right: 0 traces. There's no stack here, and README.md says to give it a log as it came.
- Got: `1 trace in 1 crash`, `in main.go:7: starting shop`, with no warning. The table has
  `ambiguous (v1.0, v1.1, v1.2): 1 trace in 1 crash`, so no release can be cleared.

These pairs do the same. In the second, `\t` is a tab:

    10:00:01.123 INFO starting shop (build 7)
    10:00:01.124 INFO listening on :8080

    2027-01-08T10:00:01.123Z\tINFO\tretrying (2 of 5)
    2027-01-08T10:00:01.124Z\tINFO\tconnected to db:5432

### Gaps for the owner to decide
README.md or NOTES.md names each of these, or implies it. Each was seen, and could hurt a user.
- **A release with no traces can hide a new crash.** Each step is followed by `if err != nil` and
  `panic(err)`. v1 has the steps open and pay, v2 has open, tax and pay, and v3 has open and an edited
  pay. v1 crashes after pay, and v2 after tax. Given v1 and v2, that's 2 crashes, each "only here".
  Add v3, and it's 1 crash, so v2 seems to have brought nothing new.
- **A crash that's split by log rotation counts twice.** Put lines 1-5 of demo/crashes.log in one file
  of a folder, and lines 6-8 in another. The second is a crash of its own, `at println(share(prices))`.
- **A cut line number can rule out the true release,** if a line end follows and no earlier frame has
  an offset. End the first trace of demo/crashes.log at `main.go:1`, for `main.go:14`, and it's
  `not v1.2`. This isn't in README.md's list of such cases.
- **A module named as a folder of Go's library is ruled out by Go's own frames.** With
  `module database`, a crash under `database/sql.(*DB).conn` is unmatched. README.md's limit speaks
  only of another module, which could be required in go.mod.
- **A host's hook rules out the true release,** just as README.md's `lib.Hook = shop.Log` says.
- **Traces are lost or added with no warning.** Those behind an unlisted prefix are lost if the log
  has any other trace. Two whose lines alternate in one source count as one, and so does an indented
  trace with a running goroutine just after it. A stack that's quoted with no indent counts as another.
- **A folder of links to logs elsewhere is refused,** as Kubernetes keeps them. The message begins
  with advice on editing package.stet, which a user of the built program can't follow.
- **Lines that begin with a request's id and a bar take about 30 times their size in memory,** since
  each id is a source. A million lines such as `TIME 00000000000f423f | INFO | served /cart` (60 MB)
  took 1.8 GB. README.md says about 1 KB for each source.
