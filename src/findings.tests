import ./fixtures { release_of, trace_of }
import ./go_source { GoSource }

fn shop(body: Str) -> Release {
  release_of("v", [("a.go", "package shop\nfunc Pay() \{\n{body}\n}\nfunc rescue() \{ panic(1) }")])
}

fn finding_of(all: [Release], lines: [Str]) -> Finding {
  var names = Names.new()
  examine(all, "log", trace_of(lines), edit names)
}

fn pay(line: Int) -> Text { "a.io/shop.Pay /b/a.go:{line}" }

test "traces of one statement have one site, whichever releases fit them" {
  all = [shop("f()"), shop("f()"), shop("\n\n\nf()")]
  (ambiguous, certain) = (finding_of(all, [pay(3)]), finding_of(all, [pay(6)]))
  expect ambiguous.candidates.releases == [0, 1] and certain.candidates.releases == [2]
  expect ambiguous.sites == certain.sites and certain.wording.statements == ["f()"]
  expect certain.objections.map(objection => objection.release) == [0, 1]
}

test "a line that's a different statement in each release has both sites" {
  all = [shop("f()\ng()"), shop("g()\nf()")]
  finding = finding_of(all, [pay(3)])
  expect finding.wording.statements == ["f()", "g()"]
  expect finding.sites.size == 2 and finding.sites == finding_of(all, [pay(4)]).sites
}

test "the crash is at the app's innermost frame below any panic" {
  above: List<Text> = each(
    ["strings.Repeat /go/strings.go:9"],
    ["a.io/shop.rescue /b/a.go:5", "panic /go/panic.go:9"],
  )

  expect finding_of([shop("strings.Repeat()")], above + [pay(3)]).wording.statements
    == ["strings.Repeat()"]
}

test "with no source to go by, the site is the frame, wherever it was built" {
  all = [shop("f()")]
  expect finding_of(all, [pay(99)]).sites == [:frame("a.io/shop.Pay", "a.go", 99)]
  expect finding_of(all, [
    "runtime.throw /go/panic.go:1",
    "b.io/x.Run {each("/a", "/b")}/x.go:7",
  ]).sites == [:frame("b.io/x.Run", "x.go", 7)]
}

// Returns the statements that real frames point to in their own source, which is the file at
// `path`. There are none if they rule it out.
fn statements_in(source: Str, lines: [Str], path: Str = "a.go") -> List<Text> {
  finding_of([release_of("v", [(path, source)])], lines).wording.statements
}

test "a closure in a loop over a function, whatever name inlining has given it" {
  source = "package shop\nfunc Pay() \{\nfor range all \{\nfunc() \{\nf()\n}()\n}\n}"
  name = each("Pay.Pay.All.func2.Pay-range1.func3", "Run.func5.Pay-range1.3", "Run.func5.1")
  expect statements_in(source, ["a.io/shop.{name} /b/a.go:5", "a.io/shop.Pay-range1 /b/a.go:6"])
    == ["f()"]
}

test "a generic function's closure, when that was inlined into another's" {
  source = "package shop\nfunc add[T any]() \{\nrun(func() \{\nf()\n})\n}"
  expect statements_in(source, ["a.io/shop.Pay[...].1 a.io/shop/a.go:4"]) == ["f()"]
}

test "a function that a generic one uses as a value is called from the line that names it" {
  source =
    "package shop\nfunc Pay[T any](v T) \{\nf := add[T]\nf(v)\n}\nfunc add[T any](T) \{ g() }"
  caller = "a.io/shop.{each("Pay[...].func1", "Pay[...]", "Run")} /b/a.go:3"
  expect statements_in(source, ["a.io/shop.add[...] /b/a.go:6", caller]) == ["g()"]
}

test "a line where generic code names a value can't stand for a call of any other function" {
  source = "package shop\nfunc Pay[T any]() \{\nf := add[T]\n}\nfunc sum() \{ g() }"
  caller = "a.io/shop.{each("Pay[...].func1", "Pay[...]", "Run")} /b/a.go:3"
  expect statements_in(source, ["a.io/shop.sum /b/a.go:5", caller]) == []
}

test "a deferred call into C is made where its function returns" {
  source = "package shop\nimport \"C\"\nfunc Pay() \{\ndefer C.run()\n}"
  lines: List<Text> = ["a.io/shop._Cfunc_run _cgo_gotypes.go:46", pay(5)]
  expect statements_in(source, lines) == ["func Pay()"]
}

test "a plugin's package main goes by its import path" {
  source = "package main\nfunc Pay() \{\nadd()\n}\nfunc add() \{ g() }"
  lines: List<Text> = ["a.io/shop/plug.add /b/plug/a.go:5", "a.io/shop/plug.Pay /b/plug/a.go:3"]
  expect statements_in(source, lines, "plug/a.go") == ["g()"]
}

test "an unaligned atomic operation, as Go 1.21 prints it on a 32-bit processor" {
  source = "package shop\nimport \"sync/atomic\"\nfunc Pay() \{\natomic.AddInt64(n, 1)\n}"
  lines: List<Text> = ["runtime/internal/atomic.Xadd64 /go/atomic_arm.s:258", pay(4)]
  expect statements_in(source, lines) == ["atomic.AddInt64(n, 1)"]
}

// Returns two releases in which Cart.Add has moved. Each has the other file too.
fn moved_beside(path: Str, source: Str) -> List<Release> {
  ["", "\n\n\n"].map(gap => {
    release_of("v", [("a.go", "package shop\n{gap}func (Cart) Add() \{\nf()\n}"), (path, source)])
  })
}

test "a function in assembly has no bearing on a method of the same name" {
  all = moved_beside("simd/a.go", "package simd\nfunc Add()")
  findings = [3, 6].map(line => finding_of(all, ["a.io/shop.Cart.Add /b/a.go:{line}"]))
  expect findings[0].sites == findings[1].sites and findings[0].candidates.releases == [0]
}

test "no declaration of another function changes what's found for a frame" {
  (path, package) = each(("b.go", "shop"), ("simd/a.go", "simd"), ("cmd/a.go", "main"))
  declaration = each(
    "func Add() \{}",
    "func Add()",
    "func (Order) Add()",
    "//go:linkname Add\nfunc Add() \{}",
    "//go:linkname sum b.io/x.Add\nfunc sum()",
    "//go:linkname sum b.io/x.Cart.Add\nfunc sum() \{}",
    "//go:linkname sum a.io/shop.(*Order).Add\nfunc sum() \{}",
  )

  frame = "a.io/shop.Cart.Add /b/a.go:{each(2..=7)}"
  expect finding_of(moved_beside(path, "package {package}\n{declaration}"), [frame])
    == finding_of(moved_beside(path, "package {package}"), [frame])
}

test "main.go that's built in /app isn't taken for another release's app/main.go" {
  all = [
    release_of("v1", [("main.go", "package main\nfunc main() \{\nf()\n}")]),
    release_of("v2", [("app/main.go", "package main\n\n\nfunc main() \{\nf()\n}")]),
  ]

  finding = finding_of(all, ["main.main /app/main.go:3"])
  expect finding.candidates.releases == [0] and finding.wording.statements == ["f()"]
}

test "a nested module's main.go isn't taken for the release's" {
  var release = release_of("v1", [("main.go", "package main\nfunc main() \{}")])
  release.skip_folder("tools")
  finding = finding_of([release], ["main.main /b/tools/main.go:9"])
  expect finding.candidates == Candidates { certainty: :ambiguous, releases: [0] }
}

test "a library's closure isn't taken for the app's, though its file and function are named alike" {
  source = "package main\nfunc StripPrefix() \{}\nfunc main() \{\nh.ServeHTTP()\n}"
  lines: List<Text> = [
    "main.main.StripPrefix.func1 /go/net/http/server.go:2339",
    "main.main /b/server.go:4",
  ]
  expect statements_in(source, lines, "server.go") == ["h.ServeHTTP()"]
}

test "a library's wrapper that's inlined into the module's top package isn't a missing file" {
  lines: List<Text> = ["a.io/shop.rescue /b/a.go:5", "a.io/shop.Pay /mod/b.io/x/x.go:48"]
  expect finding_of([shop("x.Run()")], lines).wording.statements == ["panic(1)"]
}

// These are in the order of their folders' names.
const main_paths: List<Text> = ["main.go", "app/main.go", "cmd/app/main.go"]

// `starts` has the line of each file's `func main`, or none if the release lacks that file.
fn with_mains(starts: [Int?]) -> Release {
  var release = release_of("v", [("till/a.go", "package till\nfunc Pay() \{\nx.Run()\n}")])
  for at, path in main_paths {
    start = starts[at] else continue
    source = "package main{"\n".repeat(start - 1)}func main() \{\nrun(func() \{\nf({at})\n})\n}"
    release.add_file(path, Frozen.of(GoSource.parse(source)))
  }

  release
}

// Starts the mains that are kept ten lines apart, so that no two have code on the same line.
fn apart(kept: [Bool; 3], first: Int) -> List<Int?> {
  List.filled_by(3, at => if kept[at] { some(first + at * 10) } else { none })
}

test "wherever the app is built and keeps its mains, a crash is found in its own release" (
  own: [Bool; 3],
  other: [Bool; 3],
) {
  (at, root) = (each(0..3), each("/b/", "/app/", "/cmd/", "/cmd/app/", "a.io/shop/", ""))
  var kept = own
  kept[at] = true

  (file, line) = ("{root}{main_paths[at]}", 3 + at * 10)
  frame = each("main.main {file}:{line}", "main.main.func1 {file}:{line + 1}")
  finding = finding_of([with_mains(apart(other, 101)), with_mains(apart(kept, 2))], [frame])
  expect finding.candidates == Candidates { certainty: :certain, releases: [1] }
  expect finding.wording.statements
    == [if frame.contains("func1") { "f({at})" } else { "run(func() \{})" }]
}

// Each folder has a function in assembly, and one that's generated from each of three files.
fn with_generated_code() -> Release {
  body =
    "func sum()\n//line calc.y:20\nfunc parse() \{}\n//line gen/page.tmpl:20\nfunc show() \{}\n"
      + "//line gen/list.go:20\nfunc list() \{}"

  release_of("v", [
    ("y.go", "package shop\n{body}"),
    ("expr/y.go", "package expr\n{body}"),
    ("cmd/y.go", "package main\n{body}"),
    ("till/a.go", "package till\nfunc Pay() \{\nx.Run()\n}"),
  ])
}

fn below_till(frame: Str) -> List<Text> {
  [frame, "b.io/x.Run /mod/x.go:1", "a.io/shop/till.Pay /b/till/a.go:3"]
}

test "any of the app's functions is a crash of its own, whatever file it's from" (line: u16) {
  package = each("a.io/shop", "a.io/shop/expr", "main")
  (name, file) = each(
    ("sum", "sum_amd64.s"),
    ("parse", "calc.y"),
    ("parse.func1", "calc.y"),
    ("show", "page.tmpl"),
    ("list", "list.go"),
    ("list.func1", "list.go"),
  )

  frame = "{package}.{name} {each("", "gen/", "/b/gen/", "a.io/shop/gen/")}{file}:{line}"
  all = [with_generated_code(), with_generated_code()]
  finding = finding_of(all, below_till(frame))
  expect finding.sites == [:frame("{package}.{name}", file, line)]
  expect finding.candidates.releases == [0, 1]

  // It's no evidence for or against a release.
  expect finding_of(all[..1], [frame]).candidates
    == Candidates { certainty: :ambiguous, releases: [0] }
}

test "the compiler's frames, and other people's in such files, are still passed over" {
  frame = each(
    "a.io/shop/expr.(*T).parse <autogenerated>:1",
    "a.io/shop/expr._Cfunc_sum _cgo_gotypes.go:9",
    "main._Cfunc_sum _cgo_gotypes.go:9",
    "b.io/x.parse calc.y:20",
    "b.io/x.sum /mod/x/sum_amd64.s:9",
    "a.io/shop/expr.show.Wrap.func1 /mod/x/theirs.tmpl:9",
    "main.hosts /host/host.y:9",
    "main.hosts /host/host_amd64.s:9",
  )

  expect finding_of([with_generated_code()], below_till(frame)).wording.statements == ["x.Run()"]
}

test "a host's parser is passed over, though the app has a grammar of that name" {
  source = "package shop\nfunc Pay() \{\nrun()\n//line calc.y:20\n}\nvar run func()"
  lines: List<Text> = ["main.parse calc.y:20", pay(3)]
  expect statements_in(source, lines) == ["run()"]
}

test "a host's package main says nothing about a release, whichever files they both have" (
  kept: [Bool; 3],
  line: u8,
) {
  root = each("b.io/host/", "b.io/host@v1.0.0/", "b.io/", "b.io@v1.0.0/", "a.io/shop2/", "a.io/")
  (function, path) = each(
    ("main.main", "main.go"),
    ("main.main", "cmd/app/main.go"),
    ("main.main.func1", "app/main.go"),
    ("main.parse", "cmd/calc.y"),
    ("main.sum", "cmd/sum_amd64.s"),
  )

  all = [with_mains(apart(kept, 2)), with_mains(apart([true; 3], 101)), with_generated_code()]
  frame = "{function} {root}{path}:{line}"
  alone = finding_of(all, [frame])
  expect alone.candidates == Candidates { certainty: :ambiguous, releases: [0, 1, 2] }
  expect alone.sites == [:frame(function, file_paths.file_name(path), line)]

  // If the app called it, the crash is at that call.
  caller = "a.io/shop/till.Pay a.io/shop@v1.0.0/till/a.go:3"
  expect finding_of(all, [frame, caller]).wording.statements == ["x.Run()"]
}

// Mains that start on these lines overlap.
type Start = Int where 2 <= it <= 4
type Starts = [Start?; 3]

test "a program that's built from its files fits as it would if built as one of the packages" (
  starts: [Starts; 2],
  start: Start,
) {
  var all = starts.map(own => with_mains(own.map(line => line.map(it => Int(it)))))
  all.push(with_mains(apart([true; 3], 101)))
  callers: List<Text> = each([], ["a.io/shop/till.Pay a.io/shop/till/a.go:3"])
  (function, line) = each(("main.main", start + 1), ("main.main.func1", start + 2))

  var fitting = List<Size>(), sites = Set<Site>()
  for at, release in all {
    first = main_paths
        .filter(path => release.file(path) is not none)
        .map(path => finding_of([release], ["{function} a.io/shop/{path}:{line}"] + callers))
        .first_where(finding => finding.objections.is_empty())
      else continue

    fitting.push(at)
    sites.extend(first.sites)
  }

  finding = finding_of(all, ["{function} ./main.go:{line}"] + callers)
  expect finding.candidates.releases == fitting and finding.crash_frame.function == function
  expect fitting.is_empty() or Set.of(finding.sites) == sites
}

test "a ./main.go may be one that couldn't be parsed" {
  var release = with_mains(apart([true, false, false], 2))
  release.add_unread_file("cmd/main.go")
  expect finding_of([release], ["main.main ./main.go:99"]).candidates
    == Candidates { certainty: :ambiguous, releases: [0] }
}

test "a release is only said to lack a ./main.go if none of its programs has it" {
  all = [[true, false, false], [false, false, true], [false; 3]].map(
    kept => with_mains(apart(kept, 2))
  )
  expect finding_of(all, ["main.main ./main.go:99"]).objections.map(objection => objection.why)
    == [:no_code, :no_code, :no_file]
}
