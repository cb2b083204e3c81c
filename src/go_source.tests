// These tests call the real Go parser, in its sandbox.

// Describes the code on each line of a file, apart from its package clause.
fn describe(body: Str) -> List<Text> {
  file = GoSource.parse("package shop\n{body}")
  file.lines[1..].map(line => {
    line
      .map(code => {
        function = file.functions[code.function]
        owner = "{function.receiver}.{function.name}{if code.is_closure { " closure" } else { "" }}"
        "{owner}: {function.statements[code.statement]}"
      })
      .join(" | ")
  })
}

test "each line belongs to its innermost statement" {
  source = """
    func (c *Cart[T]) Total() int \{
      // A comment isn't code.

      if n := len(c.items); n > 0 \{
        return c.sum(  // nor is this
          1, 2,
        )
      } else if c.isNew \{
        a(); b()
      }
    }
    """

  expect describe(source) == [
    "Cart.Total: func (c *Cart[T]) Total() int",
    "",
    "",
    "Cart.Total: if n := len(c.items); n > 0",
    "Cart.Total: return c.sum(1, 2)",
    "Cart.Total: return c.sum(1, 2)",
    "Cart.Total: return c.sum(1, 2)",
    "Cart.Total: if c.isNew",
    "Cart.Total: a(); b()",
    "Cart.Total: if c.isNew",
    "Cart.Total: func (c *Cart[T]) Total() int",
  ]
}

test "each statement in a loop, a switch or a select is one of its own, and so is each heading" {
  source = """
    func f() \{
    again:
      for at := 0; at < n; at++ \{
        switch kind := kinds[at]; kind \{
        case 1, 2:
          a()
          b()
        }
        switch x.(type) \{
        default:
          c()
        }
        select \{
        case jobs <-
          next():
          d()
        }
      }
      for range xs \{
        e()
      }
    }
    """

  expect GoSource.parse("package shop\n{source}").functions[0].statements == [
    "func f()",
    "for at := 0; at < n; at++",
    "switch kind := kinds[at]; kind",
    "case 1, 2",
    "a()",
    "b()",
    "switch x.(type)",
    "default",
    "c()",
    "select",
    "case jobs <- next()",
    "d()",
    "for range xs",
    "e()",
  ]
}

test "a literal's lines aren't those of the function around it" {
  expect describe("var hook = wrap(func() \{\n  run()\n})\nfunc one() int \{ return 1 }") == [
    ".init: hook = wrap(func() \{}) | .init closure: hook = wrap(func() \{})",
    ".init closure: run()",
    ".init closure: hook = wrap(func() \{}) | .init: hook = wrap(func() \{})",
    ".one: return 1",
  ]
}

test "the wrapper of a go statement belongs to that statement" {
  expect describe("func f() \{\n  go run(1)\n}")[1] == ".f: go run(1) | .f closure: go run(1)"
}

test "types and constants aren't code" { expect describe("type T int\nconst c = 1") == ["", ""] }

// Returns the calls that a function's own body has on each line, apart from the package clause.
fn calls_by_line(body: Str) -> List<List<Call>> {
  file = GoSource.parse("package shop\n{body}")
  file.lines[1..].map(line => line.filter(code => not code.is_closure).flat_map(code => code.calls))
}

test "each form of call" {
  cases: List<(Str, Call)> = [
    ("total()", :plain("total")),
    ("Map[int, string](nil)", :plain("Map")),
    ("(total)()", :plain("total")),
    ("(*Cart).Price(cart)", :member("Price")),
    ("rand.Int()", :imported("math/rand", "Int")),
    ("text.Cut()", :imported("strings", "Cut")),
    ("os.Exit()", :member("Exit")),
    ("cart.items[0].Price()", :member("Price")),
    ("visit()", :value),
    ("func() \{ hidden() }()", :closure),
    ("for range cart \{}", :value),
  ]

  for (code, call) in cases {
    imports = `import ("math/rand"; "os"; text "strings")`
    expect calls_by_line("{imports}\nfunc f(visit func(), os T) \{ {code} }")[1] == [call]
  }
}

test "an import's own name comes before another's folder" {
  expect calls_by_line("import (log \"b.io/zap\"; \"b.io/log\")\nfunc f() \{ log.Print() }")[1]
    == [:imported("b.io/zap", "Print")]
}

test "a plain name may come from a dot import" {
  expect calls_by_line("import . \"fmt\"\nfunc f() \{ Println() }")[1] == [:member("Println")]
}

test "each call of a chain is on its own line" {
  expect calls_by_line("func f() \{\n  a().\n  b(\n  c(),\n)\n}")
    == [[], [:plain("a")], [:member("b")], [:plain("c")], [], []]
}

test "a deferred call is made wherever the function returns" {
  close: List<Call> = [:plain("close"), :closure]
  expect calls_by_line("func f() \{\n  defer close()\n  x++\n  return\n}")
    == [close, close, [], close, close]
}

test "a loop may range over a function, and finish a return after its body" {
  close: List<Call> = [:plain("close"), :closure]
  expect calls_by_line("func f() \{\ndefer close()\nfor x :=\nrange xs \{\nx++\n}\n}")[2..6]
    == [[:value, :plain("close"), :closure], [:value], [], close]
}

fn closure_calls_by_line(body: Str) -> List<List<Call>> {
  file = GoSource.parse("package shop\n{body}")
  file.lines[1..].map(line => line.filter(code => code.is_closure).flat_map(code => code.calls))
}

test "a wrapper may make its call at the keyword or at the parenthesis" {
  expect closure_calls_by_line("func f() \{\n{each("go", "defer")} cart.\nPay(1)\n}")
    == [[], [:member("Pay")], [:member("Pay")], []]
}

test "cgo may turn any line of a call into C into any call, or a closure's" {
  source = "import \"C\"\nfunc f() \{\nC.sum(\n1,\n)\n}"
  expected: List<List<Call>> = [[], [], [:value], [:value], [:value], []]
  expect calls_by_line(source) == expected and closure_calls_by_line(source) == expected
}

test "the names that may hold or be a function's value" {
  file = GoSource.parse("""
    package shop
    type Cart struct \{ onPay func(); count int; http.HandlerFunc }
    type Basket = Cart
    type Payer interface \{ Pay() }
    var hook = refund
    func inAssembly()
    //go:linkname run a.io/shop/till.start
    func run(c Cart) \{ c.Pay(); later(c.Close, run) }
    """)

  expect file.variables.sorted() == ["HandlerFunc", "hook", "onPay"]
  expect file.linked == ["inAssembly", "run"] and file.link_targets == ["a.io/shop/till.start"]
  expect file.aliases == ["Basket"]
  expect file.mentions.has(each("refund", "Close", "run"))
  expect not file.mentions.has(each("Pay", "later", "inAssembly"))
}

test "a //line directive is noticed if it names Go source" {
  for (directive, renumbers) in [("a.go:7", true), (":7:1", true), ("grammar.y:7", false)] {
    file = GoSource.parse("package shop\n//line {directive}\nfunc f() \{}")
    expect file.renumbers_lines == renumbers and file.lines.size == 3
  }
}

test "the files that //line directives name" {
  source = "package shop\n//line gen/a.y:7\nfunc f() \{ /*line b.tmpl:1:1*/ g() }\n"
    + "//line gen/a.y:9\nfunc g() \{}"

  expect GoSource.parse(source).line_targets == ["a.y", "b.tmpl"]
  expect GoSource.parse("package shop\nfunc f() \{}").line_targets == []
}

test "what isn't Go is refused" {
  expect GoSource.parse(each("", "package shop\nfunc \{", "func f() \{}")) fails InvalidSource {
    ..,
  }
}

test "damaged source is parsed or refused" (position: u8, byte: u8) {
  var source = copy "package p\nfunc (t T) f() \{ l: for \{ go func() \{ a.b[1](c) }() } }\n".bytes
  source[Int(position) % source.size] = byte
  _ = GoSource.parse(source) catch InvalidSource(_) { return }
}

test "only the closures inside a range loop are said to be in one" {
  file = GoSource.parse("package p\nfunc f() \{\nfor range xs \{\na()\ngo b()\n}\ngo c()\n}")
  expect file.lines.map(line => line.count(code => code.is_in_loop)) == [0, 0, 0, 0, 1, 0, 0, 0]
}

test "only generic code wraps the values that it names" {
  (heading, wraps) =
    each(("f[T any]", true), ("(*L[K, V]) f", true), ("(L) f", false), ("f", false))
  file = GoSource.parse("package p\nfunc {heading}(v L) \{\ng(h, v.\nm)\n}")
  expect file.lines[2].flat_map(code => code.wrapped) == if wraps { ["h", "m"] } else { [] }
}

test "a closure that only has a loop in it isn't in one" {
  file = GoSource.parse("package p\nvar f = func() \{\nfor range xs \{\na()\n}\n}")
  expect file.lines.all(line => line.all(code => not code.is_in_loop))
}
