#!/usr/bin/env python3
# Gives $PROGRAM 100,000 traces from five releases of 100,000 lines, and checks every count.
# Then it does so again with them all indented, under thousands of messages that have no stack, and
# with them wrapped in each way, from 10,000 sources whose lines are mixed. Last, it asks for
# the table by release.
import collections
import itertools
import json
import os
import pathlib
import re
import subprocess

release_count, file_count, function_count, trace_count = 5, 100, 200, 100_000
source_count = 10_000
time = "2027-01-08T10:00:01.123456789Z"
lines_per_function = 5


def write_release(release):
    folder = pathlib.Path(f"v{release}")
    folder.mkdir()
    (folder / "go.mod").write_text("module a.io/big\n")
    for file in range(file_count):
        functions = "".join(
            f"func f{file}_{at}(x []int) {{\n\tx[{at}]++\n\tf{file}_{at + 1}(x)\n}}\n\n"
            for at in range(function_count)
        )
        (folder / f"f{file}.go").write_text("package big\n" + "\n" * release + functions)


def trace(release, file):
    text = "panic: oops\n\ngoroutine 1 [running]:\n"
    for at in reversed(range(10)):
        line = 2 + release + at * lines_per_function + (1 if at == 9 else 2)
        text += f"a.io/big.f{file}_{at}(0x1)\n\t/build/f{file}.go:{line} +0x1d\n"
    return text


def envelope(text):
    return json.dumps({"log": text, "stream": "stderr", "time": time})


# Returns the lines of the log that a source's trace becomes.
def wrap(source, text):
    lines, pod = text.splitlines(), f"[pod/web-{source}/app] "
    match source % 7:
        case 0:
            return [f"web-{source}  | {time} {line}" for line in lines]
        case 1:
            return [f"Jan  8 10:00:01 host big[{source}]: {line}".replace("\t", "#011") for line in lines]
        case 2:
            return [f"01-08 10:00:01.123 {source} 34 E Go      : {line}" for line in lines]
        case 3:
            pieces = [piece for line in lines for piece in ["P " + line[:9], "F " + line[9:]]]
            return [f"{pod}{time} stderr {piece}" for piece in pieces]
        case 4:
            return [pod + envelope(line + "\n") for line in lines]
        case 5:
            return [pod + json.dumps({"time": time, "msg": "recovered", "stack": text})]
        case 6:
            # These share the lines that name no source, so each is written in one go.
            return [f"Jan  8 10:00:01 host big[{source}]: " + "\n    ".join(lines[2:])]


for release in range(release_count):
    write_release(release)
with open("log", "w") as log:
    for at in range(trace_count):
        log.write(trace(at // file_count % release_count, at % file_count))

releases = [f"v{release}" for release in range(release_count)]
with open("log") as log, open("indented", "w") as indented:
    indented.writelines(" " * depth + "panic: oops\n" for depth in range(5000))
    indented.writelines("\t" + line for line in log)

with open("wrapped", "w") as wrapped:
    for first in range(0, trace_count, source_count):
        printed = [
            wrap(at - first, trace(at // file_count % release_count, at % file_count))
            for at in range(first, first + source_count)
        ]
        for turn in itertools.zip_longest(*printed):
            wrapped.writelines(line + "\n" for line in turn if line)

for log in ["log", "indented", "wrapped"]:
    report = subprocess.check_output([os.environ["PROGRAM"], log, *releases], text=True)
    heading = "100,000 traces in 100 crashes (100,000 certain, 0 ambiguous, 0 unmatched)"
    assert report.startswith(heading), report[:999]
    rows = collections.Counter(re.findall(r"^  \d.*$", report, re.M))
    assert rows == {f"  200 certain: {release}": file_count for release in releases}, rows

with_table = subprocess.check_output([os.environ["PROGRAM"], "--by-release", log, *releases], text=True)
table = "".join(f"  {release}: 20,000 traces in 100 crashes\n" for release in releases)
assert with_table == report.replace("\n", f"\n\nBy release:\n{table}", 1), with_table[:999]
