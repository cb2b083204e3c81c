// Checks one frame of a trace against one release's source.
import ./go_source { Code, Function, SourceFile }
import ./origins { Origin }
import ./releases { Release }
import ./symbols { Symbol }
import ./traces { Frame }

// How a frame contradicts a release's source.
pub type Mismatch =
  | no_file
  | no_code                     // the line is blank, a comment, a type, or past the end
  | other_function(name: Text)  // the line belongs to this one

pub type Fit =
  | unchecked  // the release's source has nothing to say about this frame
  | fits(path: Text, function: Size, statement: Size)
  | contradicts(Mismatch)

pub fn check(release: Release, frame: Frame, origin: Origin) -> Fit {
  path = match origins.look_up(release, frame, origin) {
    :unchecked => return :unchecked
    :missing => return :contradicts(:no_file)
    :found(found) => found
  }

  file = release.file(path) else panic("a file that was found is in the release")
  check_line(release, file, path, frame)
}

fn check_line(release: Release, file: SourceFile, path: Str, frame: Frame) -> Fit {
  line = code_on(file, frame.line)
  first = line.first() else return :contradicts(:no_code)
  code = line.first_where(each_code => is_code_of(release, file, each_code, frame.symbol))
    else return :contradicts(:other_function(owner_name(file.functions[first.function], first)))

  :fits(path, code.function, code.statement)
}

fn code_on(file: SourceFile, line: Int) -> [Code] {
  if 1 <= line <= file.lines.size { file.lines[line - 1][..] } else { [] }
}

// Closures are numbered differently wherever they're inlined, so their numbers aren't compared.
fn is_code_of(release: Release, file: SourceFile, code: Code, symbol: Symbol) -> Bool {
  function = file.functions[code.function]

  // A method that's declared on an alias is printed with the type that the alias stands for.
  is_receiver = symbol.names.has(function.receiver) or release.is_alias(function.receiver)
  has_names = symbol.names.has(function.name) and (function.receiver.is_empty() or is_receiver)
  is_whole_name = symbol.names.last() == function.name
    and symbol.names.size == if function.receiver.is_empty() { 1 } else { 2 }

  has_names and match symbol.kind {
    :declared => is_whole_name and not code.is_closure
    :closure => is_whole_name or code.is_closure  // A method can be named func1.
    :loop_body => true
  }
}

fn owner_name(function: Function, code: Code) -> Text {
  receiver = if function.receiver.is_empty() { "" } else { "{function.receiver}." }
  "{if code.is_closure { "a closure in " } else { "" }}{receiver}{function.name}"
}
