#!/usr/bin/env python3
# Has Go's own loggers and its HTTP server log a real panic, and gives $PROGRAM what they wrote.
import re

from go_programs import build, identify, run, write_release

source = r"""package main

import (
	"log"
	"log/slog"
	"net/http"
	"net/http/httptest"
	"os"
	"runtime/debug"
)

func fail(http.ResponseWriter, *http.Request) {
	panic("<no> \"cart\" é\nat all")
}

func recovering(logger *slog.Logger) {
	defer func() {
		logger.Error("recovered", "panic", recover(), slog.Group("detail", "stack", string(debug.Stack())))
	}()
	fail(nil, nil)
}

func serve(logger *log.Logger) {
	server := httptest.NewUnstartedServer(http.HandlerFunc(fail))
	server.Config.ErrorLog = logger
	server.Start()
	defer server.Close()
	server.Client().Get(server.URL)
}

func main() {
	for _, handler := range []slog.Handler{
		slog.Default().Handler(), slog.NewTextHandler(os.Stderr, nil), slog.NewJSONHandler(os.Stderr, nil),
	} {
		recovering(slog.New(handler))
		serve(slog.NewLogLogger(handler, slog.LevelError))
	}
}
"""

write_release("v1", {"main.go": source})
write_release("v2", {"main.go": "\n\n" + source})
build("v1")
logged = run()
logged.check_returncode()
bare = logged.stderr

# A container's runtime cuts long lines at a fixed number of bytes.
in_pieces = b""
for line in bare.splitlines():
    for at in range(0, len(line) + 1, 50):
        tag = b"F " if at + 50 > len(line) else b"P "
        in_pieces += b"2027-01-08T10:00:01Z stderr " + tag + line[at : at + 50] + b"\n"

for log in [bare, in_pieces]:
    report = identify("--every-trace", "-", "v1", "v2", log=log)
    assert report.startswith("6 traces in 1 crash (6 certain, "), (report, log)
    assert "  6 certain: v1\n" in report, report
    messages = re.findall(r"^    -:\d+: main.go:13: (.*)$", report, re.M)
    assert messages == ['<no> "cart" é', 'panic: <no> "cart" é'] * 3, report
