// These tests call the real Go parser, in its sandbox.

// Describes the code on each line of a file, apart from its package clause.
fn describe(body: Str) -> List<Text> {
  file = GoSource.parse("package shop\n{body}")
  file.lines[1..].map(line => {
    line
      .map(code => {
        function = file.functions[code.function]
        owner = "{function.receiver}.{function.name}{if code.is_closure { " closure" } else { "" }}"
        "{owner}: {function.statements[code.statement]}"
      })
      .join(" | ")
  })
}

test "each line belongs to its innermost statement" {
  source = """
    func (c *Cart[T]) Total() int \{
      // A comment isn't code.

      if n := len(c.items); n > 0 \{
        return c.sum(  // nor is this
          1, 2,
        )
      } else if c.isNew \{
        a(); b()
      }
    }
    """

  expect describe(source) == [
    "Cart.Total: func (c *Cart[T]) Total() int",
    "",
    "",
    "Cart.Total: if n := len(c.items); n > 0",
    "Cart.Total: return c.sum(1, 2)",
    "Cart.Total: return c.sum(1, 2)",
    "Cart.Total: return c.sum(1, 2)",
    "Cart.Total: if c.isNew",
    "Cart.Total: a(); b()",
    "Cart.Total: if c.isNew",
    "Cart.Total: func (c *Cart[T]) Total() int",
  ]
}

test "a literal's lines aren't those of the function around it" {
  expect describe("var hook = wrap(func() \{\n  run()\n})\nfunc one() int \{ return 1 }") == [
    ".init: hook = wrap(func() \{}) | .init closure: hook = wrap(func() \{})",
    ".init closure: run()",
    ".init closure: hook = wrap(func() \{}) | .init: hook = wrap(func() \{})",
    ".one: return 1",
  ]
}

test "types and constants aren't code" { expect describe("type T int\nconst c = 1") == ["", ""] }

test "a //line directive is noticed if it names Go source" {
  for (directive, renumbers) in [("a.go:7", true), (":7:1", true), ("grammar.y:7", false)] {
    file = GoSource.parse("package shop\n//line {directive}\nfunc f() \{}")
    expect file.renumbers_lines == renumbers and file.lines.size == 3
  }
}

test "what isn't Go is refused" {
  expect GoSource.parse(each("", "package shop\nfunc \{", "func f() \{}")) fails InvalidSource {
    ..,
  }
}

test "damaged source is parsed or refused" (position: u8, byte: u8) {
  var source = copy "package p\nfunc (t T) f() \{ l: for \{ go func() \{ a.b[1](c) }() } }\n".bytes
  source[Int(position) % source.size] = byte
  _ = GoSource.parse(source) catch InvalidSource(_) { return }
}
