import ./fixtures { release_of }

test "the module with the longest path supplies a package" {
  var release =
    Release.new("v1", GoMod { module: "a.io/shop", required: ["a.io", "a.io/shop/tax"] })
  release.skip_folder("tools")
  expect release.supplier("a.io/shop") == :own("")
  expect release.supplier("a.io/shop/cart/items") == :own("cart/items")
  expect release.supplier("a.io/shop/taxi") == :own("taxi")
  expect release.supplier(each("a.io/shop/tax/eu", "a.io/shopping", "a.io/shop/tools/x")) == :other
  expect release.supplier(each("fmt", "b.io/shop", "", "/", "a.io/shop/")) == :unknown
}

test "files that weren't read, and renumbered folders, can't be checked" {
  var release = release_of("v1", [("gen/gen.go", "package gen\n//line a.go:1\nvar x = 1")])
  expect not release.may_be_variable("hook") and not release.may_mention("hook")

  release.add_unread_file("cart/broken.go")
  expect release.may_be_variable("hook") and release.may_mention("hook")
  expect not release.can_check(each("cart/broken.go", "gen/gen.go", "gen/a.go"))
  expect release.can_check(each("cart/missing.go", "gen/below/a.go", "main.go"))
}

expect is_source_file(each("main.go", "cart/cart_linux.go"))
expect not is_source_file(each("cart/cart_test.go", "_cgo_gotypes.go", "sum.s", "<autogenerated>"))
expect is_ignored_folder(each("vendor", "cart/testdata", ".git")) and not is_ignored_folder("cart")

test "both sides of a //go:linkname are linked, and so is a function with no body" {
  source = "package main\nfunc sum()\n//go:linkname run a.io/shop.(*Cart).Pay\nfunc run() \{}"
  release = release_of("v1", [("cmd/a.go", source)])
  name =
    each("main.sum", "main.run", "main.run.func1", "a.io/shop/cmd.sum", "a.io/shop.(*Cart).Pay")
  expect release.is_linked(symbols.parse(name) else panic("it's a name"))
}
