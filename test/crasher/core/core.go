// Package core crashes through each way that Go has of making a call. Each crash is at a statement
// of its own.
package core

import (
	"flag"
	"iter"
	"os"
	"reflect"
	"runtime"
	"runtime/debug"
	"slices"
	"sync"
)

var Crashes = map[string]func(){
	"chain":           chain,
	"interface":       func() { Pricer(outer{&Cart{}}).Price() },
	"method value":    methodValue,
	"field":           func() { (&Cart{onPay: stored}).onPay() },
	"generic":         func() { (&List[string]{}).First() },
	"alias":           func() { new(Cart).Empty() },
	"deferred":        deferred,
	"deferred late":   func() { deferredInLoop(2) },
	"after recover":   afterRecover,
	"recover inlined": func() { afterInlinedPanic(&Cart{}) },
	"second panic":    secondPanic,
	"recovered":       recovered,
	"goroutine":       goroutine,
	"nil method":      nilMethod,
	"loop body":       loopBody,
	"loop return":     func() { loopReturn() },
	"inlined closure": func() { adder(nil)(1) },
	"their closure":   func() { sync.OnceFunc(once)() },
	"their variable":  func() { flag.Usage = usage; flag.Usage() },
	"callback":        callback,
	"reflection":      func() { reflect.ValueOf(&Cart{}).MethodByName("Reflected").Call(nil) },
	"comparison":      comparison,
	"overflow":        func() { debug.SetMaxStack(1 << 20); overflow(0) },
	"deadlock":        deadlock,
	"goexit":          goexit,
}

type Pricer interface{ Price() int }
type outer struct{ Pricer }
type Basket = Cart
type List[T any] struct{ items []T }

type Cart struct {
	prices []int
	onPay  func()
}

func (c *Cart) With(int) *Cart { return c }
func (c *Cart) Nth(n int) int  { return c.prices[n] }
func (c *Cart) Price() int     { return c.prices[0] }
func (c Cart) last() int       { return c.prices[len(c.prices)-1] }
func (c *Cart) Reflected()     { panic("reflected") }
func (b *Basket) Empty()       { b.prices[0] = 0 }
func (l *List[T]) First() T    { return l.items[0] }

func stored()        { panic("stored") }
func once()          { panic("once") }
func usage()         { panic("usage") }
func closeEarly(int) { panic("early") }
func closeLate(int)  { panic("late") }
func closeLast()     { panic("last") }
func closeNext()     { panic("next") }
func closeLoop()     { panic("loop") }
func leave()         { panic("leave") }
func work(int)       { panic("work") }

func chain() {
	new(Cart).
		With(1).
		Nth(
			2,
		)
}

func methodValue() {
	last := Cart{}.last
	runtime.KeepAlive(&last)
	last()
}

func deferred() {
	defer closeEarly(1)
	if len(os.Args) > 0 {
		return
	}
	runtime.Gosched()
}

func deferredInLoop(count int) {
	for at := range count {
		defer closeLate(at)
	}
	runtime.Gosched()
}

func afterRecover() {
	defer closeLast()
	defer func() { recover() }()
	panic("swallowed")
}

func afterInlinedPanic(cart *Cart) int {
	defer closeNext()
	defer func() { recover() }()
	return cart.Nth(1)
}

func secondPanic() {
	defer func() {
		panic(recover())
	}()
	var counts map[string]int
	counts["a"]++
}

func recovered() {
	defer func() {
		recover()
		debug.PrintStack()
	}()
	var cart *Cart
	cart.prices = nil
}

func goroutine() {
	go work(
		1,
	)
	select {}
}

func nilMethod() {
	var pricer Pricer = outer{}
	go pricer.Price()
	select {}
}

func upTo(count int) iter.Seq[int] {
	return func(yield func(int) bool) {
		for at := 0; at < count && yield(at); at++ {
		}
	}
}

func loopBody() {
	for outer := range upTo(2) {
		for inner := range slices.Values([]int{0}) {
			println(outer / inner)
		}
	}
}

func loopReturn() int {
	for at := range upTo(2) {
		defer closeLoop()
		return at
	}
	return 0
}

func adder(total *int) func(int) {
	return func(amount int) {
		*total += amount
	}
}

func callback() {
	slices.SortFunc([]any{1, "a"}, func(a, b any) int {
		return a.(int) - b.(int)
	})
}

func comparison() {
	var a, b any = [2]any{[]int{}}, [2]any{[]int{}}
	println(a == b)
}

func overflow(depth int) int { return overflow(depth+1) + 1 }

func deadlock() {
	go func() { <-make(chan int) }()
	var group sync.WaitGroup
	group.Add(1)
	group.Wait()
}

func goexit() {
	defer leave()
	runtime.Goexit()
}
