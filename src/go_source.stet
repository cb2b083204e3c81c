// What Go's own parser finds in one file. go_source.go answers the port.

pub data SourceFile {
  package_name: Text,
  functions: List<Function>,

  // The code on each line, with line 1 first. A blank line or a comment has none.
  lines: List<List<Code>>,

  // Package variables and struct fields that might hold a function.
  variables: List<Text>,

  // Its functions that the linker may join to code of another name: those that have no body, and
  // those that have a //go:linkname.
  linked: List<Text>,

  // The other side of each //go:linkname, such as shop/cart.(*Cart).Total.
  link_targets: List<Text>,

  // Names that it uses without calling them, as it would to pass a function on.
  mentions: List<Text>,

  // Types that it declares as another name for a type.
  aliases: List<Text>,

  // True if a //line directive has the compiler report some of its code as other lines of Go.
  renumbers_lines: Bool,

  // The files that its //line directives name, without their folders.
  line_targets: List<Text>,
} where lines.all(line => line.all(code => code.is_within(functions)))

// A function or a method, with the literals inside it. The initializers of a package's variables
// are each a function named "init", as they are in a trace.
pub data Function {
  receiver: Text,  // the name of a method's type, or empty
  name: Text,

  // In the order of the source, starting with the signature. Each is on one line, without its
  // comments or the statements that are nested in it, as in "if total > limit".
  statements: List<Text>,

  // Deferred calls that may be made after another one has recovered from a panic.
  after_recover: List<Call>,
}

pub fn Function.full_name(self) -> Text {
  if @receiver.is_empty() { @name } else { "{@receiver}.{@name}" }
}

// The part of a line that belongs to one function's own body, or to its closures at one depth.
pub data Code {
  function: Size,   // an index in the file's functions
  statement: Size,  // an index in that function's statements
  is_closure: Bool,

  // How many literals its statement is inside. The wrapper that the compiler makes for a `go`, a
  // `defer` or a call into C is a closure too, but doesn't add to this.
  depth: Size,

  // True for a closure inside a loop that may range over a function.
  is_in_loop: Bool,

  // These include the function's deferred calls, on each line where it can return.
  calls: List<Call>,

  // Names that generic code uses as values here. If one is a function, Go may wrap it in a closure.
  wrapped: List<Text>,
}

// What the syntax says about a call. Whether a name is a variable may depend on other files.
pub type Call =
  | plain(name: Text)  // f(), where f isn't a local variable
  | imported(package: Text, name: Text)  // strings.Cut()
  | member(name: Text)  // x.f(), or any other f whose package isn't known
  | closure  // a literal, or the wrapper that the compiler makes for a `go` or a `defer`
  | value  // a local variable or another call's result

fn Code.is_within(self, functions: [Function]) -> Bool {
  functions.get(@function) is some(function) and @statement < function.statements.size
}

pub data InvalidSource { message: Text }

pub port GoSource {
  parse(source: [u8]) readonly -> SourceFile fails InvalidSource
}
