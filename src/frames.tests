import ./fixtures { release_of, trace_of }

const cart = """
  package cart

  func (c *Cart) Total() int \{
    // Line 4 is a comment.
    return sum(c.items, func(item Item) int \{
      return item.price
    })
  }

  func (o Order) Total() int \{ return 0 }
  func Total() int \{ return 0 }

  type Basket = Cart
  func (b *Basket) Clear() \{}
  func (c *Cart) func1() \{}
  var empty = build()
  func Close() \{
    defer flush()
    defer rescue()
    Total()
  }
  func definedElsewhere()
  """

fn fit_of(function: Str, line: Int) -> Fit {
  check_last(trace_of([frame_at(function, line)]).frames)
}

fn frame_at(function: Str, line: Int) -> Text { "a.io/shop/cart.{function} /b/cart/cart.go:{line}" }

fn check_last(frames: [Frame]) -> Fit { check_at(frames, frames.size - 1) }

fn check_at(frames: [Frame], at: Int) -> Fit {
  found = frames.map(_ => Origin.path("cart/cart.go"))
  check(release_of("v1", [("cart/cart.go", cart)]), frames, found, at)
}

test "a frame fits the lines of its own function" {
  expect fit_of("(*Cart).Total", each(3, 8)) == :fits("cart/cart.go", 0, 0)
  expect fit_of("(*Cart).Total", each(5, 7)) == :fits("cart/cart.go", 0, 1)
  expect fit_of(each("(*Cart).Total.func1", "Pay.(*Cart).Total.func7"), 6)
    == :fits("cart/cart.go", 0, 2)
  expect fit_of("(*Cart).Total-range1", 5) is :fits(..)
  expect fit_of("Pay[...].func1", 6) is :fits(..)
  expect fit_of("Order.Total", 10) is :fits(..)
  expect fit_of("(*Cart).Clear", 14) is :fits(..)
  expect fit_of("(*Cart).func1", 15) is :fits(..)
  expect fit_of("init", 16) is :fits(..)
}

test "a line with no code contradicts a frame" {
  expect fit_of("(*Cart).Total", each(0, 1, 2, 4, 13, 23, Int.max_value()))
    == :contradicts(:no_code)
}

test "a line of another function contradicts a frame" {
  expect fit_of("(*Cart).Total", 6) == :contradicts(:other_function("a closure in Cart.Total"))
  expect fit_of("(*Cart).Total.func1", 3) == :contradicts(:other_function("Cart.Total"))
  expect fit_of(each("(*Cart).Total", "Total"), 10) == :contradicts(:other_function("Order.Total"))
  expect fit_of("(*Cart).Total", 11) == :contradicts(:other_function("Total"))
  expect fit_of(each("Pay[...]", "Pay[...].func1"), 3) is :contradicts(:other_function(_))
  expect fit_of("Pay.func1", 6) is :contradicts(:other_function(_))
}

test "a caller's line has to have a call that could reach the next frame" {
  callee = frame_at("sum", 1)
  expect check_last(trace_of([callee, frame_at("(*Cart).Total", 5)]).frames) is :fits(..)

  var frames = trace_of([callee, frame_at("(*Cart).Total", 7)]).frames
  expect check_last(frames) == :contradicts(:no_call("a.io/shop/cart.sum"))

  frames[1].calls_previous = false
  expect check_last(frames) is :fits(..)
}

test "only a generic function can call itself from a line with no call" {
  generic = frame_at("(*Cart[...]).Total", 3)
  plain = frame_at("(*Cart).Total", 3)
  expect check_last(trace_of([generic, generic]).frames) is :fits(..)
  expect check_last(trace_of([plain, plain]).frames) is :contradicts(:no_call(_))
}

test "a frame that a signal stopped, or that may be cut short, contradicts nothing" {
  var frames = trace_of([frame_at("(*Cart).Total", 11)]).frames
  frames[0].doubt = each(traces.Doubt.all)
  expect check_last(frames) == :unchecked
}

test "after a recover, a deferred call is made from any line, even an inlined one" {
  (flush, total, close) = (frame_at("flush", 1), frame_at("Total", 11), frame_at("Close", 20))
  expect check_last(trace_of([flush, close]).frames) is :fits(..)
  expect check_last(trace_of([frame_at("sum", 1), close]).frames) is :contradicts(:no_call(_))

  var frames = trace_of([flush, total, close]).frames
  expect check_at(frames, 1) is :contradicts(:no_call(_))
  frames[1].is_inlined = true
  expect check_at(frames, 1) is :fits(..)
}

test "a function that the linker supplies may be on any line" {
  expect fit_of("definedElsewhere", each(1, 11)) == :unchecked
}

// Returns the statements that the last frame could be at, if its function's body is on line 3.
fn possible_in(body: Str, lines: [Str]) -> List<Text> {
  release = release_of("v1", [("a.go", "package shop\nfunc Pay() \{\n{body}\n}")])
  frames = trace_of(lines).frames
  found = frames.map(_ => Origin.path("a.go"))
  possible_statements(release, "a.go", 0, frames, found, frames.size - 1)
    .map(at => release.indexed_file("a.go").functions[0].statements[at])
}

const nested = "run(func() \{ lib.Each(xs[0], func() \{ x++ }) })"

test "a closure's name shows which of a line's statements it's at" {
  expect possible_in(nested, ["a.io/shop.Pay /a.go:3"]) == ["run(func() \{})"]
  expect possible_in(nested, ["a.io/shop.Pay.func1 /a.go:3"]) == ["lib.Each(xs[0], func() \{})"]
  expect possible_in(nested, ["a.io/shop.Pay.func1.1 /a.go:3"]) == ["x++"]
}

test "what a closure called counts for more than its name, as for a wrapper in Go 1.21" {
  lines: List<Text> = ["b.io/lib.Each /lib.go:9", "a.io/shop.Pay.func2 /a.go:3"]
  expect possible_in("go lib.Each(func() \{ x++ })", lines) == ["go lib.Each(func() \{})"]
}

test "in a range loop, a name that may be another function's leaves both open" {
  (body, call) = ("for range all \{ {nested} }", "lib.Each(xs[0], func() \{})")
  expect possible_in(body, ["a.io/shop.Pay.func1.1 /a.go:3"]) == ["x++"]
  expect possible_in(body, ["a.io/shop.Pay.func1 /a.go:3"]) == [call, "x++"]
  expect possible_in(body, ["a.io/shop.Run.func1.1 /a.go:3"]) == ["x++", call]
}
