# Builds a copy of test/crasher with Go, and crashes it in every way that it knows.
import pathlib

from go_programs import build, run

source = pathlib.Path(__file__).resolve().parent / "crasher"
builds = [[], ["-trimpath"], ["-gcflags=example.com/...=-N -l"]]
levels = ["single", "all", "system"]
runs = len(builds) * len(levels)  # of each way


# Yields the name of each way with what a run printed.
def crash_every_way(release):
    for flags in builds:
        build(release, *flags, "./cmd/crasher")
        listing = run()
        listing.check_returncode()
        for way in listing.stdout.decode().splitlines():
            for level in levels:
                yield way, run(way, GOTRACEBACK=level).stderr
