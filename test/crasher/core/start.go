package core

import "os"

var _ = failIf("initializer")

func failIf(name string) bool {
	if os.Args[len(os.Args)-1] == name {
		panic(name)
	}
	return false
}

func init() {
	Crashes["initializer"], Crashes["init"] = nil, nil
	if os.Args[len(os.Args)-1] == "init" {
		panic("init")
	}
}
