// With no argument, lists the ways that it can crash. With one, crashes in that way.
package main

import (
	"fmt"
	"os"

	"example.com/crasher.v1/core"
)

func main() {
	if len(os.Args) == 1 {
		for name := range core.Crashes {
			fmt.Println(name)
		}
		return
	}
	core.Crashes[os.Args[1]]()
}
