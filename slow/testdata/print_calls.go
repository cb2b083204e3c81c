// This is added to a program's main package. It reads the address and the target of each direct
// call in the program, prints the frames that Go's runtime gives them as a trace, and then exits.
package main

import (
	"bufio"
	"fmt"
	"os"
	"runtime"
)

func init() {
	in, out := bufio.NewReader(os.Stdin), bufio.NewWriter(os.Stdout)
	for {
		var address, target uintptr
		if _, err := fmt.Fscanf(in, "%x: %x\n", &address, &target); err != nil {
			break
		}

		callee := runtime.FuncForPC(target)
		if callee == nil {
			continue // It's in C.
		}
		file, line := callee.FileLine(target)
		fmt.Fprintf(out, "\ngoroutine 1 [running]:\n%s()\n\t%s:%d +0x1\n", callee.Name(), file, line)

		// Inlined callers are only listed if another address follows.
		frames := runtime.CallersFrames([]uintptr{address + 1, 1})
		for frame, _ := frames.Next(); frame.Function != ""; frame, _ = frames.Next() {
			fmt.Fprintf(out, "%s()\n\t%s:%d +0x1\n", frame.Function, frame.File, frame.Line)
		}
	}
	out.Flush()
	os.Exit(0)
}
