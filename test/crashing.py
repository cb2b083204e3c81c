# Builds a copy of test/crasher with Go, and crashes it in every way that it knows.
import os
import pathlib
import subprocess

source = pathlib.Path(__file__).resolve().parent / "crasher"
go_env = {"GOCACHE": os.path.abspath("cache"), **os.environ, "GOFLAGS": "-buildvcs=false"}
builds = [[], ["-trimpath"], ["-gcflags=example.com/...=-N -l"]]
levels = ["single", "all", "system"]
runs = len(builds) * len(levels)  # of each way


# Yields the name of each way with what a run printed.
def crash_every_way(release):
    for flags in builds:
        build = ["go", "build", *flags, "-o", "../crasher", "./cmd/crasher"]
        subprocess.run(build, cwd=release, env=go_env, check=True)
        for way in subprocess.check_output(["./crasher"], text=True).splitlines():
            for level in levels:
                env = {"GOTRACEBACK": level}
                yield way, subprocess.run(["./crasher", way], env=env, capture_output=True).stderr
