#!/usr/bin/env python3
# Has Go's own loggers and its HTTP server log a real panic, and gives $PROGRAM what they wrote.
import os
import pathlib
import re
import subprocess

from crashing import go_env

source = r"""package main

import (
	"log"
	"log/slog"
	"net/http"
	"net/http/httptest"
	"os"
	"runtime/debug"
)

func fail(http.ResponseWriter, *http.Request) {
	panic("<no> \"cart\" é\nat all")
}

func recovering(logger *slog.Logger) {
	defer func() {
		logger.Error("recovered", "panic", recover(), slog.Group("detail", "stack", string(debug.Stack())))
	}()
	fail(nil, nil)
}

func serve(logger *log.Logger) {
	server := httptest.NewUnstartedServer(http.HandlerFunc(fail))
	server.Config.ErrorLog = logger
	server.Start()
	defer server.Close()
	server.Client().Get(server.URL)
}

func main() {
	for _, handler := range []slog.Handler{
		slog.Default().Handler(), slog.NewTextHandler(os.Stderr, nil), slog.NewJSONHandler(os.Stderr, nil),
	} {
		recovering(slog.New(handler))
		serve(slog.NewLogLogger(handler, slog.LevelError))
	}
}
"""

for release, text in [("v1", source), ("v2", "\n\n" + source)]:
    os.mkdir(release)
    pathlib.Path(f"{release}/go.mod").write_text("module a.io/shop\ngo 1.23\n")
    pathlib.Path(f"{release}/main.go").write_text(text)
subprocess.run(["go", "build", "-o", "../shop"], cwd="v1", env=go_env, check=True)
bare = subprocess.run(["./shop"], capture_output=True, check=True, timeout=60).stderr

# A container's runtime cuts long lines at a fixed number of bytes.
in_pieces = b""
for line in bare.splitlines():
    for at in range(0, len(line) + 1, 50):
        tag = b"F " if at + 50 > len(line) else b"P "
        in_pieces += b"2027-01-08T10:00:01Z stderr " + tag + line[at : at + 50] + b"\n"

for log in [bare, in_pieces]:
    command = [os.environ["PROGRAM"], "--every-trace", "-", "v1", "v2"]
    report = subprocess.check_output(command, input=log).decode()
    assert report.startswith("6 traces in 1 crash (6 certain, "), (report, log)
    assert "  6 certain: v1\n" in report, report
    messages = re.findall(r"^    -:\d+: main.go:13: (.*)$", report, re.M)
    assert messages == ['<no> "cart" é', 'panic: <no> "cart" é'] * 3, report
