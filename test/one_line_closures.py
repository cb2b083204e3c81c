#!/usr/bin/env python3
# Writes a Go program that has statements with one-line closures in each kind of place, and crashes
# it both in each statement and in its closure. $PROGRAM has to show the one that crashed.
import itertools
import os
import re

from go_programs import build, identify, run, write, write_release

# Each has the statement that crashes if there are no prices, and the one that does if they're 0.
forms = [
    (
        "slices.MinFunc(prices, func(a, b int) int { return a / b })",
        "slices.MinFunc(prices, func(a, b int) int {})",
        "return a / b",
    ),
    (
        "apply(prices[0], func(n int) { println(1 / n) })",
        "apply(prices[0], func(n int) {})",
        "println(1 / n)",
    ),
    (
        "apply(0, func(n int) { later(prices[n], func(m int) { println(1 / m) }) })",
        "later(prices[n], func(m int) {})",
        "println(1 / m)",
    ),
    (
        "func(n int) { println(1 / n) }(prices[0])",
        "func(n int) {}(prices[0])",
        "println(1 / n)",
    ),
    (
        "go slices.MinFunc(prices, func(a, b int) int { return a / b })\nselect {}",
        "go slices.MinFunc(prices, func(a, b int) int {})",
        "return a / b",
    ),
]

# Each declares run@, and has the form in place of $.
places = [
    "func run@() {\n$\n}",
    "func run@() {\nfunc() {\n$\n}()\n}",
    "func run@() {\ngo func() {\n$\n}()\nselect {}\n}",
    "func run@() {\ndefer func() {\n$\n}()\n}",
    "func run@() {\napply(0, func(int) {\nlater(0, func(int) {\n$\n})\n})\n}",
    "func run@() { make@()() }\nfunc make@() func() {\nreturn func() {\n$\n}\n}",
    "func run@() { t@[int]{}.pay() }\ntype t@[T any] struct{}\nfunc (t@[T]) pay() {\nfunc() {\n$\n}()\n}",
    "var run@ = func() {\n$\n}",
    "func run@() {\nfor range 1 {\nlater(0, func(int) {\n$\n})\n}\n}",
    "func run@() {\nlater(0, func(int) {\nfor range 1 {\n$\n}\n})\n}",
    "func run@() {\nfor range once {\n$\n}\n}",
    "func run@() {\nlater(0, func(int) {\nfor range once {\n$\n}\n})\n}",
    "func run@() {\nfor range once {\nlater(0, func(int) {\n$\n})\n}\n}",
    "func run@() {\nfunc() {\nfor range once {\n$\n}\n}()\n}",
]

header = """package main

import "os"
import "slices"

var prices []int

func once(yield func() bool)   { yield() }
func apply(n int, f func(int)) { f(n) }

//go:noinline
func later(n int, f func(int)) { f(n) }

func main() {
	if os.Args[2] == "2" {
		prices = []int{0, 0}
	}
	ways[os.Args[1]]()
}
"""

cases = [(place.replace("$", form[0]), *form[1:]) for place, form in itertools.product(places, forms)]
source = header + "".join(case[0].replace("@", str(at)) + "\n" for at, case in enumerate(cases))
source += "var ways = map[string]func(){\n"
source += "".join(f'"{at}": func() {{ run{at}() }},\n' for at in range(len(cases))) + "}\n"

write_release("v1", {"cmd/till/main.go": source})

# -l=4 inlines about as much as a build that's guided by a profile may.
for flags in ["", "-N -l", "-l=4"]:
    build("v1", "-trimpath", f"-gcflags={flags}", "cmd/till/main.go")
    for at, which, level in itertools.product(range(len(cases)), "12", ["single", "system"]):
        write(f"logs/{at},{which},{level},{flags}", run(str(at), which, GOTRACEBACK=level).stderr)

report = identify("--every-trace", "logs", "v1")
wrong = []
for crash in report.split("\n\n")[1:]:
    shown = re.search(r"^  at (.*)", crash, re.M)[1]
    for log, at, which in re.findall(r"^    logs/((\d+),(\d).*?):", crash, re.M):
        if shown != cases[int(at)][int(which)]:
            wrong.append(f"\n{log}: {cases[int(at)][0]!r}\n  is shown at {shown}")

assert not wrong, f"{len(wrong)} traces are at the wrong statement:{''.join(wrong[:5])}"
count = f"{len(os.listdir('logs')):,}"
assert report.startswith(f"{count} traces in {2 * len(cases)} crashes ({count} certain, "), report[:999]
