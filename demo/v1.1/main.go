package main

import "os"

func main() {
	prices := make([]int, len(os.Args)-1)
	println(share(prices))
	println(last(prices))
}

func share(prices []int) int {
	return 100 / len(prices)
}

func third(prices []int) int {
	return prices[2]
}

func last(prices []int) int {
	return prices[len(prices)-1]
}
