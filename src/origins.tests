import ./fixtures { release_of, trace_of }
import ./go_source { GoSource }
import ./lookups { Lookup, look_up }

fn shop() -> Release {
  release_of("v1", [
    ("main.go", "package main\nfunc main() \{}"),
    ("iter.go", "package main\nfunc walk() \{}"),
    ("cmd/till/main.go", "package main\nfunc main() \{}"),
    ("cart/cart.go", "package cart\nfunc Pay() \{}"),
  ])
}

// Returns what the first release has for each frame, under the likeliest reading.
fn looked_up(all: [Release], lines: [Str]) -> List<Lookup> {
  frames = trace_of(lines).frames
  origins = readings_of(all, frames)[0]
  List.filled_by(frames.size, at => look_up(all[0], frames[at], origins[at]))
}

test "files are found wherever the app was built" {
  root = each("/build/", "/", "", "C:/work/shop/", "a.io/shop@v1.2.0/")
  expect looked_up(
    [shop()],
    [
      "a.io/shop/cart.Pay {root}cart/cart.go:2",
      "main.main.Pay.func1 {root}cart/cart.go:2",
      "main.main {root}cmd/till/main.go:2",
    ],
  ) == [:found("cart/cart.go"), :found("cart/cart.go"), :found("cmd/till/main.go")]
}

test "main and closures are found with no other frame to go by" {
  expect looked_up([shop()], ["main.main /b/cmd/till/main.go:2"]) == [:found("cmd/till/main.go")]
  expect looked_up([shop()], ["main.main /b/main.go:2"]) == [:found("main.go")]
  expect looked_up([shop()], ["a.io/shop/cart.Pay.func1 /b/cart/cart.go:2"])
    == [:found("cart/cart.go")]
}

test "other people's code isn't taken for the app's" {
  frame = each(
    "b.io/cart.Pay /mod/b.io/cart/cart.go:2",
    "b.io/cart.Pay.func1 /mod/b.io/cart/cart.go:2",
    "main.walk.Values.func1 /go/src/slices/iter.go:2",
    "a.io/shop/cart.(*Cart).Pay <autogenerated>:1",
    "a.io/shop/cart.sum /b/cart/sum_amd64.s:9",
    "a.io/shop/cart._Cfunc_sum _cgo_gotypes.go:9",
  )

  expect looked_up([shop()], [frame]) == [:unchecked]
}

test "code in a folder whose name only ends as the package's does isn't the app's" {
  expect looked_up([shop()], ["a.io/shop/cart.Pay /b/gocart/cart.go:2"]) == [:unchecked]
}

test "a library's inlined closure isn't the app's, though the library is below the app's folder" {
  expect looked_up(
    [shop()],
    ["a.io/shop/cart.Pay.Values.func1 /go/slices/iter.go:2", "a.io/shop/cart.Pay /cart/cart.go:2"],
  ) == [:unchecked, :found("cart/cart.go")]
}

test "package main isn't looked for in another package's file" {
  expect looked_up([shop()], ["main.main /host/cart/cart.go:2"]) == [:unchecked]
}

test "the main of a program that embeds the app isn't the app's" {
  expect looked_up([shop()], ["a.io/shop/cart.Pay /b/cart/cart.go:2", "main.main /host/main.go:9"])
    == [:found("cart/cart.go"), :unchecked]
}

test "a file or a package that the release lacks is missing" {
  later = release_of("v2", [("extra.go", "package main")], module: "a.io/shop2")
  frame = each(
    "a.io/shop/cart.Refund /b/cart/refund.go:2",
    "a.io/shop/tax.Add /b/tax/tax.go:2",
    "a.io/shop2/cart.Pay /b/cart/cart.go:2",
    "main.extra /b/extra.go:2",
  )

  expect looked_up([shop(), later], [frame]) == [:missing]
}

fn version(module: Str) -> Release {
  release_of("v", [("cart/cart.go", "package cart\nfunc Pay() \{}")], module)
}

test "a release lacks the packages of its next major version" {
  all = [version("a.io/shop"), version("a.io/shop/v2")]
  expect looked_up(all, ["a.io/shop/v2/cart.Pay /b/cart/cart.go:2"]) == [:missing]
}

test "of two module paths, only the frame's has its file, wherever it was built" {
  modules: List<Text> = ["a.io/shop", "a.io/shop/v2", "a.io/shop/v10", "a.io/shop2", "shop"]
  (own, other) = (each(modules), each(modules))
  root = each("/b/", "", "{own}/", "{own}@v2.0.0/")
  expect looked_up([version(other), version(own)], ["{own}/cart.Pay {root}cart/cart.go:2"])
    == [if own == other { :found("cart/cart.go") } else { :missing }]
}

test "a module that's below the app's and isn't required may still be a dependency" {
  folder = each("sdk", "v", "vault")
  expect looked_up([shop()], ["a.io/shop/{folder}.Pay /mod/{folder}@v1.0.0/a.go:2"]) == [:unchecked]
}

const main_paths: List<Text> = ["main.go", "till/main.go", "cmd/till/main.go", "shop/main.go"]

test "under -trimpath, a frame is only ever looked for in the file that it names" (
  kept: [Bool; 4],
) {
  module = each("a.io/shop", "a.io/shop/v2", "shop")
  var release = release_of("v", [], module)
  for at, path in main_paths {
    if kept[at] {
      release.add_file(path, Frozen.of(GoSource.parse("package main\nfunc main() \{}")))
    }
  }

  (root, at) = (each("{module}/", "{module}@v2.0.0/"), each(0..4))
  path = main_paths[at]
  package = "{module}/{file_paths.parent(path)}".trim_suffix("/")
  function = each("main.main", "main.main.func1", "{package}.Pay")
  caller = each("main.main b.io/host/main.go:9", "main.main.main.func2 net/http/main.go:9")
  frames = trace_of(["{function} {root}{path}:2", caller]).frames

  // Only a declared function's package shows that a file which no release has is the app's.
  absent: Lookup = if function.starts_with("main.") { :unchecked } else { :missing }
  for reading in readings_of([release], frames) {
    expect look_up(release, frames[0], reading[0]) == if kept[at] { :found(path) } else { absent }
    expect look_up(release, frames[1], reading[1]) == :unchecked
  }
}

// Returns the files that the first frame may be in, under any reading.
fn paths_tried(all: [Release], lines: [Str]) -> List<Origin> {
  readings_of(all, trace_of(lines).frames).map(reading => reading[0])
}

test "a path that has the module's further on isn't trimmed" {
  root = each("/go/src/a.io/shop/", "/mod/a.io/shop@v1.0.0/")
  expect paths_tried([shop()], ["main.main {root}cmd/till/main.go:2"])
    == [:path("cmd/till/main.go"), :path("main.go")]
}

test "a path that only begins as the module's does is another module's" {
  root = each("a.io/shop2/", "a.io/shop.b/")
  expect paths_tried([shop()], ["main.main {root}cmd/till/main.go:2"]) == [:outside]
}

test "a path with no domain name at its start doesn't show whose file it is" {
  root = each("/b.io/host/", "C:/b.io/", "host/", "host@v1.0.0/", "host/b.io/", "../", ".work/")
  expect paths_tried([shop()], ["main.main {root}main.go:2"]) == [:path("main.go")]
}

test "a trimmed path is the longer module's, unless the shorter one has that file too" {
  (main, frame) = ("package main", "main.main a.io/shop/v2/main.go:2")
  later = release_of("v2", [("main.go", main)], module: "a.io/shop/v2")
  expect paths_tried([shop(), later], [frame]) == [:path("main.go")]
  expect paths_tried([release_of("v1", [("v2/main.go", main)]), later], [frame])
    == [:path("v2/main.go"), :path("main.go")]
}

test "a nested module's trimmed path isn't the release's, and doesn't hide the release's own" {
  var release = shop()
  release.skip_folder("tools")
  tool = "main.main a.io/shop/tools/main.go:9"
  expect paths_tried([release], [tool]) == [:outside]
  expect paths_tried([release], ["a.io/shop/cart.Pay.func1 a.io/shop@v1.0.0/cart/cart.go:2", tool])
    == [:path("cart/cart.go")]
}

test "files such as ./main.go are all in one folder that has package main" {
  later = release_of("v2", [("app/main.go", "package main"), ("cart/main.go", "package cart")])
  expect paths_tried([shop(), later], ["main.main ./main.go:2"])
    == [:path("main.go"), :path("app/main.go"), :path("cmd/till/main.go")]

  frames =
    trace_of(["main.walk ./iter.go:2", "main.run ./new.go:2", "main.main ./main.go:2"]).frames
  expect readings_of([shop()], frames) == [
    [:path("iter.go"), :outside, :path("main.go")],
    [:path("cmd/till/iter.go"), :outside, :path("cmd/till/main.go")],
  ]
}

test "a ./main.go is the host's if the app was built as its dependency" {
  pay = "a.io/shop/cart.Pay a.io/shop@v1.0.0/cart/cart.go:2"
  expect paths_tried([shop()], ["main.main.func1 ./main.go:2", pay]) == [:outside]
}

test "./main.go is the top folder's if all the app's paths begin so" {
  expect paths_tried([shop()], ["main.main ./main.go:2", "a.io/shop/cart.Pay ./cart/cart.go:2"])
    == [:path("main.go")]
}
