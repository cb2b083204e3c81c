// Takes apart a function's name as Go's runtime prints it, such as shop/cart.(*Cart).Total.func1.

pub type Kind =
  | declared   // a function or a method that has a name in the source
  | closure    // a function literal, or the compiler's wrapper for a `go` or a `defer`
  | loop_body  // the body of a loop that ranges over a function

pub data Symbol {
  package: Text,

  // What follows the package, as in ["Cart", "Total", "func1"]. A closure's names include the
  // function that it's written in. If that was inlined, they start with the function that it was
  // inlined into, and the package is that function's too.
  names: List<Text>,
  kind: Kind,

  // How many literals deep its code is. Go adds a part such as .func1 or .2 for each, after the
  // name of the function that they're written in. So Pay.func1.2 is two deep, and so is
  // main.func1.Pay.3.4, where Pay was inlined. A wrapper such as Pay.gowrap1 isn't a literal.
  literal_depth: Int = 0,

  is_generic: Bool = false,
}

// Go prints this for all from a name's first bracket to its last.
const type_arguments = "[...]"

// Returns none if the text isn't a function's name.
pub fn parse(printed: Str) -> Symbol? {
  claim if result is some(symbol) { symbol.is_generic == printed.contains("[...]") }

  is_generic = printed.contains(type_arguments)
  if printed == "panic" {
    return Symbol { package: "runtime", names: ["panic"], kind: :declared, is_generic }
  }

  last_element = if printed.find_last('/') is some(slash) { slash + 1 } else { 0 }
  dot = try next_dot(printed, last_element)
  package = printed[..dot].replace(type_arguments, "")
  rest = printed[dot + 1..]
  if package.is_empty() or package.has(' ') or rest.is_empty() { return none }

  parts = parts_of(rest)
  (names, literal_depth) = read_parts(parts)
  kind: Kind = if parts[parts.size - 1].contains("-range") {
    :loop_body
  } else if rest.contains("-range")
      // The [...] may have swallowed func1, as in Pay[...].1.
      or (is_generic and literal_depth > 0)
      or (names.find_last_where(name => is_closure_name(name)) is some(at) and at > 0) {
    :closure
  } else {
    :declared
  }

  // The linker escapes a dot in the last element, as in gopkg.in/yaml%2ev3.
  Symbol { package: package.percent_decode() else package, names, kind, literal_depth, is_generic }
}

// Splits "(*Set[...]).Add.func1" into "(*Set[...])", "Add" and "func1".
fn parts_of(text: Str) -> List<Str> {
  var parts = List<Str>(), start: Size = 0
  while next_dot(text, start) is some(dot) {
    parts.push(text[start..dot])
    start = dot + 1
  }

  parts.push(text[start..])
  parts
}

// Passes over the dots of a [...].
fn next_dot(text: Str, start: Size) -> Size? {
  var at = start
  loop {
    dot = at + try text[at..].find('.')
    if not (text[..dot].ends_with("[") and text[dot - 1..].starts_with(type_arguments)) {
      return dot
    }

    at = dot - 1 + type_arguments.size
  }
}

// Returns the names, and how many literals deep they end. Whatever runs as a package starts, in an
// init function or in a variable's initializer, is named "init". Go may print that as in
// glob..func1 or map.init.0.
fn read_parts(parts: [Str]) -> (List<Text>, Int) {
  var names = List<Text>(), depth = 0
  for at, part in parts {
    word = part.cut('-').0
    if is_number(word) {
      // A package's inits are numbered too, as in init.0.
      is_literal = at > 0 and not (parts[at - 1] == "init" and parts[0] is "init" | "map")
      depth = if is_literal { depth + 1 } else { 0 }
      continue
    }

    depth = if at > 0 and is_closure_name(word) {
      depth + Int(not word.contains("wrap"))
    } else {
      0
    }

    match parts[at..] {
      ["map", "init", _, ..] | ["glob", "", _, ..] => {}
      ["", _, ..] if at > 0 and parts[at - 1] == "glob" => names.push("init")
      else => names.push(name_in(part))
    }
  }

  (names, depth)
}

// Returns Set for "(*Set[...])", and Add for "Add-fm".
fn name_in(part: Str) -> Text {
  part.trim_prefix("(*").trim_suffix(")").cut('-').0.replace(type_arguments, "")
}

// The name of the declared function that the code is written in, without its receiver.
pub fn Symbol.function_name(self) -> Str {
  @names.last_where(name => @kind is :declared or not is_closure_name(name)) else ""
}

const closure_prefixes: List<Text> = ["func", "gowrap", "deferwrap"]

fn is_closure_name(name: Str) -> Bool {
  closure_prefixes.any(prefix => name.strip_prefix(prefix) is some(rest) and is_number(rest))
}

fn is_number(text: Str) -> Bool {
  not text.is_empty() and text.bytes.all(byte => byte.is_digit())
}
