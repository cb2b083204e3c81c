# Writes, builds and runs Go programs, and gives $PROGRAM what they printed.
import os
import pathlib
import subprocess

go_env = {"GOCACHE": os.path.abspath("cache"), **os.environ, "GOFLAGS": "-buildvcs=false"}


# `contents` is text or bytes.
def write(path, contents):
    pathlib.Path(path).parent.mkdir(parents=True, exist_ok=True)
    pathlib.Path(path).write_bytes(contents.encode() if isinstance(contents, str) else contents)


# `files` has the text for each path. It's the module a.io/shop, unless one of them is a go.mod.
def write_release(folder, files):
    for path, text in {"go.mod": "module a.io/shop\ngo 1.23\n", **files}.items():
        write(f"{folder}/{path}", text)


# The output goes beside the release's folder.
def build(release, *arguments, output="app"):
    command = ["go", "build", "-o", f"../{output}", *arguments]
    subprocess.run(command, cwd=release, env=go_env, check=True)


# Runs what was last built, with no environment but `variables`.
def run(*arguments, **variables):
    return subprocess.run(["./app", *arguments], env=variables, capture_output=True, timeout=60)


# Returns the report. `log` is the bytes for standard input.
def identify(*arguments, log=None):
    return subprocess.check_output([os.environ["PROGRAM"], *arguments], input=log).decode()
