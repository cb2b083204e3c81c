#!/usr/bin/env python3
# Adds each pair of links to a folder of two logs. $PROGRAM has to read each log just once,
# and to warn of each broken link and nothing else.
import itertools
import os
import pathlib
import subprocess
import tempfile

trace = "a.io/shop.Pay()\n\t/b/pay.go:{} +0x1\n\n"
os.mkdir("v1")
pathlib.Path("v1/go.mod").write_text("module a.io/shop\n")
pathlib.Path("v1/pay.go").write_text("package shop\nfunc Pay() {\nf()\ng()\n}\n")

# The names come before and after those of the logs.
names = ["a", "z"]
links = [(os.link, "log"), (os.link, "monday/log")]
links += [(os.symlink, target) for target in ["log", "monday/log", "monday", "monday/", "."]]

# These lead to nothing, through a file, or to themselves. A link may lead to the other link too.
broken = ["gone", "gone/log", "monday/gone", "log/gone", "{logs}/gone", "{name}"]
links += [(os.symlink, target) for target in broken + ["z"]]

for pair in itertools.product(links, repeat=2):
    logs = pathlib.Path(tempfile.mkdtemp(dir="."))
    (logs / "monday").mkdir()
    (logs / "log").write_text(trace.format(3))
    (logs / "monday/log").write_text(trace.format(4) * 10)
    for name, (make, target) in zip(names, pair):
        target = target.format(logs=logs.resolve(), name=name)
        make(logs / target if make is os.link else target, logs / name)

    run = subprocess.run([os.environ["PROGRAM"], logs, "v1"], capture_output=True, text=True)
    assert run.stdout.startswith("11 traces in 2 crashes (11 certain"), (pair, run)
    warning = "crash-release: warning: {} is a broken link, so it's skipped\n"
    warnings = [warning.format(logs / name) for name in names if not os.path.exists(logs / name)]
    assert (run.returncode, run.stderr) == (0, "".join(warnings)), (pair, run)
