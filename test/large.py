#!/usr/bin/env python3
# Gives $PROGRAM 100,000 traces from five releases of 100,000 lines, and checks every count.
# Then it does so again with them all indented, under thousands of messages that have no stack.
import collections
import os
import pathlib
import re
import subprocess

release_count, file_count, function_count, trace_count = 5, 100, 200, 100_000
lines_per_function = 5


def write_release(release):
    folder = pathlib.Path(f"v{release}")
    folder.mkdir()
    (folder / "go.mod").write_text("module a.io/big\n")
    for file in range(file_count):
        functions = "".join(
            f"func f{file}_{at}(x []int) {{\n\tx[{at}]++\n\tf{file}_{at + 1}(x)\n}}\n\n"
            for at in range(function_count)
        )
        (folder / f"f{file}.go").write_text("package big\n" + "\n" * release + functions)


def trace(release, file):
    text = "panic: oops\n\ngoroutine 1 [running]:\n"
    for at in reversed(range(10)):
        line = 2 + release + at * lines_per_function + (1 if at == 9 else 2)
        text += f"a.io/big.f{file}_{at}(0x1)\n\t/build/f{file}.go:{line} +0x1d\n"
    return text


for release in range(release_count):
    write_release(release)
with open("log", "w") as log:
    for at in range(trace_count):
        log.write(trace(at // file_count % release_count, at % file_count))

releases = [f"v{release}" for release in range(release_count)]
with open("log") as log, open("indented", "w") as indented:
    indented.writelines(" " * depth + "panic: oops\n" for depth in range(5000))
    indented.writelines("\t" + line for line in log)

for log in ["log", "indented"]:
    report = subprocess.check_output([os.environ["PROGRAM"], log, *releases], text=True)
    heading = "100,000 traces in 100 crashes (100,000 certain, 0 ambiguous, 0 unmatched)"
    assert report.startswith(heading), report[:999]
    rows = collections.Counter(re.findall(r"^  \d.*$", report, re.M))
    assert rows == {f"  200 certain: {release}": file_count for release in releases}, rows
