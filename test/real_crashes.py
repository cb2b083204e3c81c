#!/usr/bin/env python3
# Builds test/crasher with Go, crashes it in every way that it knows, and gives $PROGRAM the traces.
# There are two releases, whose only difference is that every line has moved.
import collections
import pathlib
import re
import shutil

from crashing import crash_every_way, runs, source
from go_programs import identify, write


def make_release(name, shift):
    shutil.copytree(source, name)
    for file in pathlib.Path(name).rglob("*.go"):
        file.write_text("\n" * shift + file.read_text())


def count_rows(report):
    counts = collections.Counter()
    for count, verdict in re.findall(r"^  (\d+) (.*)$", report, re.M):
        counts[verdict] += int(count)
    return counts


make_release("v1", 0)
make_release("v2", 1)
for release in ["v1", "v2"]:
    printed = list(crash_every_way(release))
    write(f"logs/{release}", b"".join(text for _, text in printed))
    ways = len({way for way, _ in printed})

    # Only the crash in init is ambiguous: it has one frame, and there's code on the lines beside it.
    report = identify(f"logs/{release}", "v1", "v2")
    expected = {f"certain: {release}": (ways - 1) * runs, "ambiguous: v1, v2": runs}
    assert count_rows(report) == expected, report

# Each way is a crash of its own, with the traces of both releases.
report = identify("logs", "v1", "v2")
crashes = collections.Counter(re.findall(r"^Crash \d+: (.*)$", report, re.M))
assert crashes == {
    f"{2 * runs} traces ({2 * runs} certain, 0 ambiguous, 0 unmatched)": ways - 1,
    f"{2 * runs} traces (0 certain, {2 * runs} ambiguous, 0 unmatched)": 1,
}, report
