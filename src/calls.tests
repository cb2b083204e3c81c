import ./fixtures { release_of, trace_of }

const cart = """
  package cart
  type Cart struct \{ onPay func() }
  var Hook = passed
  //go:linkname run a.io/shop/tax.start
  func run()
  """

// A name that starts with a slash is in the app.
fn reaches(call: Call, function: Str) -> Bool {
  all = [
    release_of("v1", [
      ("cart/cart.go", cart),
      ("tax/tax.go", "package tax"),
      ("log/log.go", "package applog"),
    ]),
  ]
  name = if function.starts_with("/") { "a.io/shop{function}" } else { "{function}" }
  file = if function.starts_with("/tax") { "tax/tax.go" } else { "cart/cart.go" }
  frames = trace_of(["{name} /b/{file}:1"]).frames
  found = origins.readings_of(all, frames)[0]
  could_call(all[0], "cart/cart.go", [call], Callee { frame: frames[0], origin: found[0] })
}

test "a declared function's name reaches only that function" {
  expect reaches(:plain("Sum"), "/cart.Sum[...]")
  expect reaches(:imported("a.io/shop/tax", "Sum"), "/tax.Sum")
  expect reaches(:imported("strings", "Sum"), "strings.Sum")

  call: Call = each(:plain("Sum"), :imported("a.io/shop/cart", "Sum"), :imported("math", "Sum"))
  other =
    each("/cart.Add", "/tax.Sum", "/cart.Cart.Sum", "/cart.Sum.func1", "/cart.passed", "os.Sum")
  expect not reaches(call, other)
}

test "an import reaches a vendored copy of its package, and no other that ends the same" {
  expect reaches(:imported("strings", "Cut"), each("vendor/strings.Cut", "cmd/vendor/strings.Cut"))
  expect not reaches(:imported("strings", "Cut"), each("b.io/strings.Cut", "mystrings.Cut"))
}

test "in package main, a plain name reaches main's function, whatever the folder is" {
  all = [release_of("v1", [("cmd/till/main.go", "package main\nfunc pay() \{}")])]
  frames = trace_of(["main.pay /b/cmd/till/main.go:2"]).frames
  found = origins.readings_of(all, frames)[0]
  callee = Callee { frame: frames[0], origin: found[0] }
  expect could_call(all[0], "cmd/till/main.go", [:plain("pay")], callee)
}

test "a linked function reaches the one that it's linked to" {
  expect reaches(:plain("run"), "/tax.start")
  expect not reaches(:plain("run"), "/tax.stop")
}

test "a member reaches any method of that name" {
  expect reaches(:member("Sum"), each("/cart.(*Cart).Sum", "/tax.Rate.Sum", "b.io/x.T.Sum"))
  expect not reaches(:member("Sum"), "/cart.(*Cart).Add")
  expect not reaches(:member("sum"), each("/cart.(*Cart).add", "/cart.Pay.func1", "b.io/x.Add"))
}

test "a variable reaches whatever could be stored in it" {
  call: Call = each(:value, :plain("Hook"), :member("onPay"), :imported("a.io/shop/cart", "Hook"))
  expect reaches(call, each("/cart.Pay.func1", "/cart.passed", "/tax.Add", "b.io/x.add"))
  expect not reaches(call, "/cart.neverPassed")
}

test "another module's name may be a variable" {
  call: Call = each(:member("Run"), :imported("b.io/x", "Run"), :imported("flag", "Usage"))
  expect reaches(call, each("/cart.Pay.func1", "/cart.passed", "b.io/x.add"))
  expect not reaches(call, each("/cart.neverPassed", "/tax.Add"))
}

test "an import that goes by another name leaves its folder's name free for a variable" {
  call = Call.imported(each("a.io/shop/log", "b.io/log", "math/rand/v2"), "print")
  expect reaches(call, "/cart.logger.print")
  expect not reaches(call, "/cart.logger.flush")
  expect not reaches(:imported(each("a.io/shop/tax", "log"), "print"), "/cart.logger.print")
}

test "a literal or a wrapper reaches only closures" {
  expect reaches(:closure, each("/cart.Pay.deferwrap1", "/cart.Pay.gowrap2", "/cart.Pay.func1"))
  expect not reaches(:closure, "/cart.passed")
}

test "the runtime can be entered from any line" {
  expect reaches(:plain("sum"), each("panic", "runtime.mapassign", "internal/runtime/maps.fatal"))
}

test "any line can enter the runtime's inner packages, wherever they are, but not its public ones" {
  inner = each("internal/runtime", "runtime/internal")
  expect reaches(:plain("sum"), "{inner}/{each("atomic", "math", "sys", "syscall")}.Run")
  expect not reaches(:plain("sum"), "runtime/{each("debug", "pprof", "internals")}.Run")
}
