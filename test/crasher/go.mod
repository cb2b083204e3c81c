module example.com/crasher.v1

go 1.23
