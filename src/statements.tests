import ./fixtures { release_of }

fn shop(path: Str, body: Str) -> Release {
  release_of("v", [(path, "package shop\nfunc Pay() \{\n{body}\n}")])
}

// The statement at index 0 is the signature.
fn id_in(all: [Release], index: Int, statement: Int, path: Str = "a.go") -> StatementId {
  identify(all, Position { release: index, path, function: 0, statement })
}

test "a statement is the same when it's moved, wrapped or formatted" {
  all = [shop("a.go", "f(a+b, c)"), shop("b.go", "g()\n// Why.\nf(\na + b,\nc, // c\n)")]
  expect id_in(all, 0, 1) == id_in(all, 1, 2, "b.go")
  expect id_in(all, 0, 1) != id_in(all, 1, 1, "b.go")
}

test "the same words in another package or function are another statement" {
  source = "package p\nfunc (A) F() \{ f() }\nfunc (B) F() \{ f() }\nfunc (B) G() \{ f() }"
  all = [release_of("v", [("a/a.go", source), ("a/a_windows.go", source), ("b/a.go", source)])]
  var ids = Set<StatementId>(), names = Names.new()
  for path in ["a/a.go", "a/a_windows.go", "b/a.go"] {
    for function in 0..3 {
      ids.add(names.of(all, Position { release: 0, path, function, statement: 1 }))
    }
  }

  expect ids.size == 9
}

test "a repeated statement stays itself when another like it is added" {
  all = [
    shop("a.go", "load()\npanic(err)"),
    shop("a.go", "open()\npanic(err)\nload()\npanic(err)\nsave()\npanic(err)"),
  ]

  expect id_in(all, 0, 2) == id_in(all, 1, 4)
  expect id_in(all, 0, 2) != id_in(all, 1, each(2, 6))
}

test "a platform's statement stays itself when a copy is made for another platform" {
  source = "package p\nfunc Open() \{\nf()\n}"
  all = [
    release_of("v1", [("a_linux.go", source)]),
    release_of("v2", [("a_linux.go", source), ("a_darwin.go", source)]),
  ]

  statement = each(0, 1)
  expect id_in(all, 0, statement, "a_linux.go") == id_in(all, 1, statement, "a_linux.go")
  expect id_in(all, 0, statement, "a_linux.go") != id_in(all, 1, statement, "a_darwin.go")
}

test "repeats keep their names when their function moves and its signature changes" {
  all = [
    shop("a.go", "f()\nf()"),
    release_of("v", [("b.go", "package shop\nfunc Pay(n int) \{\nf()\nf()\n}")]),
  ]

  statement = each(1, 2)
  expect id_in(all, 0, statement) == id_in(all, 1, statement, "b.go")
}

test "the order in which files were read doesn't change a name" {
  source = "package p\nfunc Open() \{\nf()\n}"
  all = [
    release_of("v1", [("a.go", source), ("b.go", source)]),
    release_of("v2", [("d.go", source), ("c.go", source)]),
  ]

  expect id_in(all, 0, 1, "a.go") == id_in(all, 1, 1, "c.go")
}

type Word = a | b | c | d

fn texts(words: [Word]) -> List<Text> { words.map(word => "{word.name}") }

test "no two statements of a function get one name" (words: List<Word>, other: List<Word>) {
  body = texts(words)
  bodies = [texts(other), body]
  names = List.filled_by(body.size, at => (body[at], repeat_of(bodies, body, at)))
  expect Set.of(names).size == body.size
}

test "a new statement doesn't rename any other" (words: List<Word>, position: u8) {
  before = texts(words)
  added_at = Int(position) % (before.size + 1)
  var after = copy before
  after.insert(added_at, "new")

  bodies = [before, after]
  for at in 0..before.size {
    moved_to = if at < added_at { at } else { at + 1 }
    expect repeat_of(bodies, before, at) == repeat_of(bodies, after, moved_to)
  }
}

test "a release that lacks a repeated statement doesn't mix it up in those that have it" {
  all = [
    shop("a.go", "load()\npanic(err)"),
    shop("a.go", "load()\npanic(err)\nsave()\npanic(err)"),
    shop("a.go", "load()\npanic(err)\ncheck()\npanic(err)\nsave()\npanic(err)"),
  ]

  expect id_in(all, 1, 4) == id_in(all, 2, 6)
  expect id_in(all, 1, 4) != id_in(all, 2, 4)
}

type Age = Int where 0 <= it <= 3
type Ages = List<Age> where it.size <= 8

// Each step is a call and then a panic, and its age is the first release that has it.
test "as releases add steps, each step's panic keeps a name of its own" (ages: Ages) {
  bodies = List.filled_by(4, release => {
    var body = List<Text>()
    for step, age in ages {
      if age <= release { body += ["step{step}()", "panic(err)"] }
    }

    body
  })

  var named = Set<(Text, Repeat?)>()
  for body in bodies {
    for at in 1..body.size by 2 { named.add((body[at - 1], repeat_of(bodies, body, at))) }
  }

  expect named.size == ages.size and Set.of(named.map(pair => pair.1)).size == ages.size
}
