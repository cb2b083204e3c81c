#!/usr/bin/env python3
# Crashes five releases of test/crasher, whose code has been reordered, moved and edited, and gives
# $PROGRAM all their traces at once. Each log is named for its release and its way of crashing, so
# the right answer is known for every trace.
import collections
import os
import pathlib
import re

from crashing import crash_every_way, runs, source
from go_programs import identify, write, write_release

function_pattern = re.compile(r"^func .*\}\n|^func (?:.*\n)+?\}\n", re.M)


def replace_once(text, old, new):
    assert text.count(old) == 1, old
    return text.replace(old, new)


def without_unused_imports(text):
    return re.sub(r'^\t"(?:\w+/)?(\w+)"\n', lambda m: m[0] * (f"{m[1]}." in text), text, flags=re.M)


# The functions are in the opposite order, and so is the table, which renumbers its closures.
def reordered(files):
    text = files["core/core.go"]
    rows = "".join(re.findall(r'^\t".*,\n', text, re.M))
    text = replace_once(text, rows, "".join(reversed(rows.splitlines(keepends=True))))
    functions = function_pattern.findall(text)
    files["core/core.go"] = function_pattern.sub("", text) + "\n".join(reversed(functions))


# Every other function is in a new file, and the other two files have new names.
def moved(files):
    text = files["core/core.go"]
    more = text[: text.index("var Crashes")]
    for function in function_pattern.findall(text)[::2]:
        text = replace_once(text, function, "")
        more += function
    files["core/core.go"] = without_unused_imports(text)
    files["core/more.go"] = without_unused_imports(more)
    files["core/startup.go"] = files.pop("core/start.go")
    files["cmd/crasher/run.go"] = files.pop("cmd/crasher/main.go")


# Each function has a new first statement, and two have the words that another one crashes at.
def extended(files):
    for path, text in files.items():
        text = re.sub(r"^(func .*?) +\{ (.*) \}$", r"\1 {\n\t\2\n}", text, flags=re.M)
        files[path] = re.sub(r"^func .*\{\n", r"\g<0>\t// It's new.\n\t_ = 0\n", text, flags=re.M)
    check = '\tif len(os.Args) > 9 {\n\t\tpanic("work")\n\t}\n'
    for heading in ["func once() {\n", "func leave() {\n"]:
        files["core/core.go"] = replace_once(files["core/core.go"], heading, heading + check)


# No line has moved, but one call goes by way of a new method, and one crash is worded differently.
def patched(files):
    text = replace_once(files["core/core.go"], "\t\tNth(\n", "\t\tat(\n")
    text = replace_once(text, 'panic("stored")', 'panic("kept")')
    files["core/core.go"] = text + "\nfunc (c *Cart) at(n int) int { return c.Nth(n) }\n"


def first(_files):
    pass


edits = {edit.__name__: edit for edit in [first, reordered, moved, extended, patched]}


def expected_releases(release, way):
    # These two have all their frames in start.go, which only two of the edits touch. In "extended",
    # the initializer's lines have moved, but are still in the same functions.
    if way == "initializer" and release != "moved":
        return ["first", "reordered", "extended", "patched"]
    if way == "init" and release not in ["moved", "extended"]:
        return ["first", "reordered", "patched"]
    if release in ["first", "patched"] and way != "chain":
        return ["first", "patched"]
    return [release]


# Each way is one crash in every release, apart from these.
def expected_crash(release, way):
    if way == "field" and release in ["first", "patched"]:
        return 'panic("stored") or panic("kept")'
    if way == "initializer" and release != "moved":
        return "panic(name) or " + ("return false" if release == "extended" else "_ = 0")
    if way == "overflow" and release == "extended":
        return "the signature, which is where a stack overflows, and now has a line to itself"
    return way


def write_releases():
    releases = {}
    for name, edit in edits.items():
        files = {str(file.relative_to(source)): file.read_text() for file in source.rglob("*.go")}
        edit(files)
        write_release(name, {**files, "go.mod": (source / "go.mod").read_text()})
        releases[name] = {os.path.basename(path): text.splitlines() for path, text in files.items()}
    return releases


def write_logs():
    logs = []
    for release in edits:
        for number, (way, printed) in enumerate(crash_every_way(release)):
            logs.append(f"{release},{way},{number}")
            write(f"logs/{logs[-1]}", printed)
    return logs


Listed = collections.namedtuple("Listed", "log crash certainty releases objections")


def read_report(report):
    listed = []
    for line in report.splitlines():
        if found := re.match(r"Crash (\d+):", line):
            crash = found[1]
        elif found := re.fullmatch(r"  \d+ (\w+): (.*)", line):
            row = (found[1], found[2].split(", "))
        elif found := re.match(r"    logs/(.*?):", line):
            listed.append(Listed(found[1], crash, *row, []))
        elif found := re.fullmatch(r"      not (\w+): (\S+) at (\S+):(\d+): (.*)", line):
            listed[-1].objections.append(found.groups())
    return listed


# Goes by the layout of the source, and not by a parser. Returns None outside any function.
def function_on(lines, number):
    if number > len(lines) or re.fullmatch(r"\s*(//.*)?", lines[number - 1]):
        return None
    top = next(line for line in reversed(lines[:number]) if re.match(r"[a-z]", line))
    if found := re.match(r"func (?:\(\w+ \*?(\w+).*?\) )?(\w+)", top):
        return ".".join(filter(None, found.groups()))
    return "init" if top.startswith("var") else None


# Returns the kind of reason, if it's true of the release's source.
def confirm(files, function, file, number, reason):
    if reason == "the release has no such file":
        return file not in files and "no file"
    owner, line = function_on(files[file], number), "".join(files[file][number - 1 : number])
    if reason == "that line isn't code of any function":
        return owner is None and "no code"
    if found := re.fullmatch(r"that line is in (a closure in )?(.*)", reason):
        is_closure = bool(re.search(r"\.(func|gowrap|deferwrap)\d", function))
        is_other = owner.split(".")[-1] not in function.split(".") or is_closure != bool(found[1])
        return found[2] == owner and is_other and "other function"
    callee = reason.removeprefix("that line can't call ").split(".")[-1]
    return not re.search(rf"\b{callee}\(", line) and "no call"


releases = write_releases()
logs = write_logs()
listed = read_report(identify("--every-trace", "logs", *edits))
assert sorted(trace.log for trace in listed) == sorted(logs)
assert len(logs) == len(edits) * 27 * runs

reasons, crashes = set(), collections.defaultdict(set)
for trace in listed:
    release, way, _ = trace.log.split(",")
    assert trace.releases == expected_releases(release, way), trace
    assert trace.certainty == ("certain" if trace.releases == [release] else "ambiguous"), trace
    assert sorted(trace.releases + [each[0] for each in trace.objections]) == sorted(edits), trace
    for other, function, file, number, reason in trace.objections:
        printed = pathlib.Path("logs", trace.log).read_text()
        assert re.search(rf"{re.escape(function)}[( \n].*\n?\t.*/{file}:{number}\b", printed), trace
        reasons.add(confirm(releases[other], function, file, int(number), reason))
        assert False not in reasons, (trace, other)

    crashes[expected_crash(release, way)].add(trace.crash)

assert reasons == {"no file", "no code", "other function", "no call"}, reasons

# No crash is split, and no two are joined.
assert all(len(numbers) == 1 for numbers in crashes.values()), crashes
assert len(set.union(*crashes.values())) == len(crashes), crashes
