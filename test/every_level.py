#!/usr/bin/env python3
# Ends a Go program that has busy threads in several ways, under each setting of GOTRACEBACK.
# However much that prints, $PROGRAM has to count one death as one trace.
import itertools
import resource

from go_programs import build, identify, run, write_release

source = """package main

// static void fault(void) { *(volatile int *)0 = 0; }
// #include <unistd.h>
import "C"
import "os"
import "syscall"
import "time"

func main() {
	var pipe [2]int
	syscall.Pipe(pipe[:])
	go syscall.Read(pipe[0], make([]byte, 1))
	go C.sleep(60)
	go func() {
		for {
		}
	}()
	time.Sleep(50 * time.Millisecond)
	switch os.Args[1] {
	case "panic":
		panic("oops")
	case "fault":
		C.fault()
	case "quit":
		syscall.Kill(os.Getpid(), syscall.SIGQUIT)
	}
	time.Sleep(time.Minute)
}
"""

write_release("v1", {"main.go": source})
build("v1")

resource.setrlimit(resource.RLIMIT_CORE, (0, 0))
ways, levels = ["panic", "fault", "quit"], ["single", "all", "system", "crash"]
for way, level in itertools.product(ways, levels):
    log = run(way, GOTRACEBACK=level).stderr
    report = identify("-", "v1", log=log * 2)
    assert report.startswith("2 traces in 1 crash (2 certain, "), (way, level, report, log)
