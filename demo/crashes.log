panic: runtime error: integer divide by zero

goroutine 1 [running]:
main.share(...)
	example.com/shop/main.go:14
main.main()
	example.com/shop/main.go:7 +0xc7

panic: runtime error: integer divide by zero

goroutine 1 [running]:
main.share(...)
	example.com/shop/main.go:12
main.main()
	example.com/shop/main.go:7 +0xc7

100
panic: runtime error: index out of range [2] with length 1

goroutine 1 [running]:
main.third(...)
	example.com/shop/main.go:16
main.main()
	example.com/shop/main.go:8 +0xd0

panic: runtime error: integer divide by zero

goroutine 1 [running]:
main.share(...)
	example.com/shop/main.go:14
main.main()
	example.com/shop/main.go:7 +0xc7
