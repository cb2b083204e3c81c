// Takes apart a function's name as Go's runtime prints it, such as shop/cart.(*Cart).Total.func1.

pub type Kind =
  | declared   // a function or a method that has a name in the source
  | closure    // a function literal, or the compiler's wrapper for a `go` or a `defer`
  | loop_body  // the body of a loop that ranges over a function

// `names` is what follows the package, as in ["Cart", "Total", "func1"]. A closure's names include
// the function that it's written in. If that was inlined, they start with the function that it was
// inlined into, and `package` is that function's too.
pub data Symbol { package: Text, names: List<Text>, kind: Kind }

// Returns none if the text isn't a function's name.
pub fn parse(printed: Str) -> Symbol? {
  if printed == "panic" {
    return Symbol { package: "runtime", names: ["panic"], kind: :declared }
  }

  text = printed.replace("[...]", "")
  last_element = if text.find_last('/') is some(slash) { slash + 1 } else { 0 }
  dot = last_element + try text[last_element..].find('.')
  package = text[..dot]
  rest = text[dot + 1..]
  if package.is_empty() or package.has(' ') or rest.is_empty() { return none }

  // The [...] may have swallowed a closure's func1, and left only a number, as in Pay[...].1.
  is_numbered = printed.contains("[...]") and literal_depth(printed) > 0
  names = split_names(rest)
  kind: Kind = if (rest.cut_last('.').1 else rest).contains("-range") {
    :loop_body
  } else if rest.contains("-range")
      or is_numbered
      or (names.find_last_where(name => is_closure_name(name)) is some(at) and at > 0) {
    :closure
  } else {
    :declared
  }

  // The linker escapes a dot in the last element, as in gopkg.in/yaml%2ev3.
  Symbol { package: package.percent_decode() else package, names, kind }
}

// The name of the declared function that the code is written in, without its receiver.
pub fn Symbol.function_name(self) -> Str {
  @names.last_where(name => @kind is :declared or not is_closure_name(name)) else ""
}

// Returns how many literals deep a name puts its code. Go adds a part such as .func1 or .2 for
// each, after the name of the function that they're written in. So Pay.func1.2 is two deep, and so
// is main.func1.Pay.3.4, where Pay was inlined. A wrapper such as Pay.gowrap1 isn't a literal.
pub fn literal_depth(printed: Str) -> Int {
  (_, some(rest)) = (printed.cut_last('/').1 else printed).cut('.') else return 0
  parts = rest.split('.').map(part => part.cut('-').0)
  var depth = 0
  for at in reverse 1..parts.size {
    part = parts[at]
    if is_number(part) {
      // A package's inits are numbered, as in init.0.
      if parts[at - 1] == "init" and parts[0] is "init" | "map" { break }
    } else if not is_closure_name(part) {
      break
    }

    if not part.contains("wrap") { depth += 1 }
  }

  depth
}

// Whatever runs as a package starts, in an init function or in a variable's initializer, is "init".
fn split_names(text: Str) -> List<Text> {
  var names = List<Text>()
  dotted = ".{text}".replace(".glob..", ".init.").replace(".map.init.", ".init.")
  for part in dotted[1..].split('.') {
    name = part.trim_prefix("(*").trim_suffix(")").cut('-').0
    if not is_number(name) { names.push(name) }
  }

  names
}

const closure_prefixes: List<Text> = ["func", "gowrap", "deferwrap"]

fn is_closure_name(name: Str) -> Bool {
  closure_prefixes.any(prefix => name.strip_prefix(prefix) is some(rest) and is_number(rest))
}

fn is_number(text: Str) -> Bool {
  not text.is_empty() and text.bytes.all(byte => byte.is_digit())
}
