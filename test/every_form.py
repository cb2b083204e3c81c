#!/usr/bin/env python3
# Writes a Go program with each form of call in each kind of place, and crashes it through them all.
# It races through them all too. Every trace came from that source, so $PROGRAM has to find it
# there, at the one statement.
import itertools
import re
import tempfile

from go_programs import build, identify, run, write, write_release

helpers = """
//export back
func back() { boom() }

type doer interface{ do() }
type cart struct{ hook func() }
type box[T any] struct{}

func (box[T]) open()     { boom() }
func (cart) do()         { boom() }
func boomWith[T any](T)  { boom() }
func twice(yield func() bool) { _ = yield() && yield() }
"""

panicking = 'func boom() { panic("boom") }\n'

# A sleep orders nothing, so this races with the write in init. The detector keeps the frames that
# a recovered panic has unwound, and prints them in later stacks.
racing = """
var shared int

func init() {
	go func() { shared = 1 }()
	for !isWritten() {
		time.Sleep(time.Millisecond)
	}
}

//go:norace
//go:noinline
func isWritten() bool { return shared == 1 }

func boom() {
	survive()
	bump()
}

//go:noinline
func bump() { shared++ }

//go:noinline
func survive() {
	defer func() { recover() }()
	fall(2)
}

//go:noinline
func fall(depth int) {
	if depth == 0 {
		panic("fall")
	}
	fall(depth - 1)
}
"""

# Each has to get to boom. It may use v, which is a doer of type T.
forms = [
    "boom()",
    "v.do()",
    "doer(v).\ndo()",
    "boomWith(\nv,\n)",
    "cart{hook: boom}.hook()",
    "func() {\nboom()\n}()",
    "func() {\nfunc() {\nboom()\n}()\n}()",
    "f := boom\nf()",
    "f := boomWith[T]\nf(v)",
    "f := v.\ndo\nf()",
    "f := T.do\nf(v)",
    "f := box[T]{}.\nopen\nlib.Wrap(f)()",
    "lib.Apply(\nbox[T].open,\nbox[T]{},\n)",
    "lib.Apply(\nboomWith,\nv,\n)",
    "lib.Apply(func(T) {\nboom()\n}, v)",
    "lib.Wrap(boom)()",
    "lib.Reflected(boom)()",
    "defer boomWith(v)",
    "defer func() {\nboom()\n}()",
    "func() {\ndefer func() { boom() }()\nv = *new(T)\n}()",
    "go func() {\nboom()\n}()\nselect {}",
    "C.run()",
    "_, _ = C.run()",
    "C.keep(\nunsafe.Pointer(new(int)),\n)",
    "defer C.run()",
    "defer C.keep(unsafe.Pointer(new(int)))",
    "go C.run()\nselect {}",
]

# Each declares run@, and has the form in place of $.
places = [
    "func run@(v T) {\n$\n}",
    "func run@(v T) {\nlib.Wrap(func() {\n$\n})()\n}",
    "func run@(v T) {\nfor range lib.Once() {\n$\n}\n}",
    "func run@(v T) {\nfor range twice {\nfor range lib.Once() {\n$\n}\n}\n}",
    "func run@(v T) { till@{}.pay(v) }\ntype till@ struct{}\nfunc (till@) pay(v T) {\n$\n}",
    "func run@[T doer](v T) {\n$\n}",
    "func run@[T doer](v T) {\nlib.Wrap(func() {\n$\n})()\n}",
    "func run@(v T) { t@[T](0).pay(v) }\ntype t@[T doer] int\nfunc (t@[T]) pay(v T) {\n$\n}",
    "//go:noinline\nfunc run@[T doer](v T) {\nlib.Keep(func() { pay@(v) })\n}\n"
    "func pay@[T doer](v T) {\nlib.Keep(func() {\n$\n})\n}",
    "var run@ = func(v T) {\n$\n}",
]

imports = """
// void run(void);
// void keep(void *);
import "C"
import "time"
import "unsafe"
import "a.io/shop/lib"

var _ time.Time
"""

c_source = "void back(void);\nvoid run(void) { back(); }\nvoid keep(void *p) { back(); }\n"

lib = """package lib

import "reflect"

func Reflected(f func()) func() {
	call := func([]reflect.Value) []reflect.Value { f(); return nil }
	return reflect.MakeFunc(reflect.TypeOf(f), call).Interface().(func())
}

//go:noinline
func Keep(f func()) { f() }

func Apply[T any](f func(T), v T) { f(v) }
func Wrap(f func()) func()        { return func() { f() } }
func Once() func(func() bool)     { return func(yield func() bool) { yield() } }
"""

main = """package main

import "os"
import "a.io/shop/core"

func main() { core.Ways[os.Args[1]]() }
"""

plugin_host = """package main

import "os"
import "plugin"

func main() {
	core, _ := plugin.Open("core.so")
	ways, _ := core.Lookup("Ways")
	(*ways.(*map[string]func()))[os.Args[1]]()
}
"""

cases = [place.replace("$", form) for place, form in itertools.product(places, forms)]


def write_cases(release, package, main, boom=panicking):
    core = f"package {package}\n{imports}\ntype T = cart\n{helpers}{boom}"
    core += "".join(case.replace("@", str(at)) + "\n" for at, case in enumerate(cases))
    core += "var Ways = map[string]func(){\n"
    core += "".join(f'"{at}": func() {{ run{at}(cart{{}}) }},\n' for at in range(len(cases)))
    files = {"core/core.go": core + "}\n", "core/run.c": c_source, "lib/lib.go": lib, "main.go": main}
    write_release(release, files)


def check_every_case(release, levels=("single", "system")):
    logs = tempfile.mkdtemp(dir=".")
    for at, level in itertools.product(range(len(cases)), levels):
        write(f"{logs}/{at},{level}", run(str(at), GOTRACEBACK=level, GORACE="halt_on_error=1").stderr)

    report = identify("--every-trace", logs, release)
    wrong = re.findall(r"^    \S+/(\d+),.*\n      (not .*)", report, re.M)
    examples = "".join(f"\n{cases[int(at)]!r}\n  {why}" for at, why in wrong[:5])
    assert not wrong, f"{len(wrong)} traces rule out their own release:{examples}"

    count = f"{len(cases) * len(levels):,}"
    assert report.startswith(f"{count} traces in 1 crash ({count} certain, "), report[:999]


# -l=4 inlines about as much as a build that's guided by a profile may.
write_cases("program", "core", main)
for flags in ["", "-N -l", "-l=4"]:
    build("program", f"-gcflags=a.io/...={flags}")
    check_every_case("program")

write_cases("racer", "core", main, racing)
for flags in ["", "-l=4"]:
    build("racer", "-race", f"-gcflags=a.io/...={flags}")
    check_every_case("racer", levels=["single"])

write_cases("plugin", "main", plugin_host)
build("plugin")
build("plugin", "-buildmode=plugin", "./core", output="core.so")
check_every_case("plugin")
