fn reads_as(printed: Str, package: Str, names: Str, kind: Kind) -> Bool {
  symbol = parse(printed) else return false
  symbol.package == package
    and symbol.names == names.words().map(name => "{name}")
    and symbol.kind == kind
}

test "functions and methods" {
  expect reads_as("main.main", "main", "main", :declared)
  expect reads_as("a.io/shop/cart.(*Cart).Total", "a.io/shop/cart", "Cart Total", :declared)
  expect reads_as("shop.Cart.Total-fm", "shop", "Cart Total", :declared)
  expect reads_as("shop.(*Set[...]).Add", "shop", "Set Add", :declared)
  expect reads_as("gopkg.in/yaml%2ev3.Marshal", "gopkg.in/yaml.v3", "Marshal", :declared)
  expect reads_as("shop.func1", "shop", "func1", :declared)
  expect reads_as("panic", "runtime", "panic", :declared)
}

test "closures and loop bodies" {
  expect reads_as("shop.Run.func1.2", "shop", "Run func1", :closure)
  expect reads_as("shop.Run.gowrap1", "shop", "Run gowrap1", :closure)
  expect reads_as("main.main.(*Cart).All.func3", "main", "main Cart All func3", :closure)
  expect reads_as("shop.Sum[...]-range1", "shop", "Sum", :loop_body)
  expect reads_as("shop.(*Set[...]).Add.1", "shop", "Set Add", :closure)
  expect reads_as("shop.Sum-range1.3", "shop", "Sum", :closure)
}

test "what runs at the start is init" {
  expect reads_as("shop.init.0", "shop", "init", :declared)
  expect reads_as("shop.map.init.1", "shop", "init", :declared)
  expect reads_as("shop.init.0.func1", "shop", "init func1", :closure)
  expect reads_as("shop.glob..func1", "shop", "init func1", :closure)
}

expect parse(each("shop.Pay", "shop.Cart.Pay", "main.main.Pay.func1"))?.function_name() == "Pay"

test "ordinary text isn't a function's name" {
  expect parse(each("", "exit", "shop.", ".Total", "a.io/shop", "called shop.Total")) is none
}

expect reads_as("shop.bitmap.init.func1", "shop", "bitmap init func1", :closure)

const lookalikes: List<Text> = ["bitmap", "glob", "init", "func1st", "arrange", "gowrapper", "x1"]

test "the programmer's names are kept, however like the compiler's they are" {
  (receiver, method) = (each(lookalikes), each(lookalikes))
  printed = "shop.{each("{receiver}", "(*{receiver})", "{receiver}[...]")}.{method}"
  (suffix, added, kind): (Str, Str, Kind) = each(
    ("", "", :declared),
    ("-fm", "", :declared),
    (".func1", " func1", :closure),
    (".func1.2", " func1", :closure),
    ("-range1", "", :loop_body),
  )

  expect reads_as("{printed}{suffix}", "shop", "{receiver} {method}{added}", kind)
}

test "how many literals deep a name is" {
  (printed, depth) = each(
    ("a.io/shop.(*Cart).Pay", 0),
    ("shop.func1", 0),
    ("shop.Run.func1[...]", 0),
    ("shop.Pay-range1", 0),
    ("shop.Pay.gowrap1", 0),
    ("shop.init.0", 0),
    ("shop.init.0.func1", 1),
    ("shop.glob..func1", 1),
    ("shop.Pay.func1-range1", 1),
    ("shop.Pay.func1.deferwrap2", 1),
    ("main.main.func1.Pay.2", 1),
    ("main.main.func1.(*Cart).init.2", 1),
    ("a.io/shop.Pay[...].func1.2", 2),
    ("main.init.0.init.0.func1.func2", 2),
    ("main.main.main.func1-range1.func3", 2),
  )

  expect parse(printed)?.literal_depth == depth
}
