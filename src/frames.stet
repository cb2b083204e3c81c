// Checks one frame of a trace against one release's source.
import ./calls { Callee }
import ./go_source { Code, Function, SourceFile }
import ./origins { Origin }
import ./releases { Release }
import ./traces { Frame }

// How a frame contradicts a release's source.
pub type Mismatch =
  | no_file
  | no_code                     // the line is blank, a comment, a type, or past the end
  | other_function(name: Text)  // the line belongs to this one
  | no_call(callee: Text)       // nothing on the line could have called the next frame

pub type Fit =
  | unchecked  // the release's source has nothing to say about this frame
  | fits(path: Text, function: Size, statement: Size)
  | contradicts(Mismatch)

// Checks the frame at index `at`. `found` has the origin of each frame.
pub fn check(release: Release, frames: [Frame], found: [Origin], at: Size) -> Fit {
  require at < frames.size and found.size == frames.size

  // Code that isn't the app's never rules a release out, and nor does a gap in the trace.
  claim if found[at] is :outside { result is :unchecked }
  claim if result is :contradicts(:no_call(_)) { at > 0 and frames[at].calls_previous }

  frame = frames[at]
  fit = place(release, frame, found[at])

  // Go can put the line of an inlined function on an instruction of its caller's, such as padding.
  // Those can't fault or call, so it only shows if a signal stops a goroutine there.
  if frame.is_interrupted {
    return if fit is :contradicts(_) { :unchecked } else { fit }
  }

  :fits(path, _, _) = fit else return fit
  if at == 0 or not frame.calls_previous { return fit }

  callee = Callee { frame: frames[at - 1], origin: found[at - 1] }
  could_call = line_could_call(release, path, frame, callee)
    or may_be_generic_wrapper(frame, callee.frame)
    or may_follow_recover(release, frames[at..], found[at..], callee)

  if could_call { fit } else { :contradicts(:no_call(callee.frame.function)) }
}

// Finds the statement that a frame points to, without looking at any other frame.
fn place(release: Release, frame: Frame, origin: Origin) -> Fit {
  if release.is_linked(frame.symbol.function_name()) { return :unchecked }

  path = match origins.look_up(release, frame, origin) {
    :unchecked => return :unchecked
    :missing => return :contradicts(:no_file)
    :found(known) => known
  }

  file = release.indexed_file(path)
  line = code_on(file, frame.line)
  first = line.first() else return :contradicts(:no_code)
  code = line.first_where(part => is_code_of(release, file, part, frame))
    else return :contradicts(:other_function(owner_name(file.functions[first.function], first)))

  :fits(path, code.function, code.statement)
}

fn line_could_call(release: Release, path: Str, frame: Frame, callee: Callee) -> Bool {
  file = release.indexed_file(path)
  code_on(file, frame.line).any(code => {
    is_code_of(release, file, code, frame) and calls.could_call(release, path, code.calls, callee)
  })
}

// After a recover, Go reports a function's remaining deferred calls at whichever line it compiled
// last. That may be any of the function's lines, or a line of something that was inlined into it.
fn may_follow_recover(release: Release, callers: [Frame], found: [Origin], callee: Callee) -> Bool {
  for at, frame in callers {
    if place(release, frame, found[at]) is :fits(path, function, _) {
      deferred = release.indexed_file(path).functions[function].after_recover
      if calls.could_call(release, path, deferred, callee) { return true }
    }

    if not frame.is_inlined { break }
  }

  false
}

// The compiler gives a generic function a wrapper that has the same name, and calls the real one.
fn may_be_generic_wrapper(frame: Frame, callee: Frame) -> Bool {
  frame.function == callee.function and is_generic(frame)
}

fn is_generic(frame: Frame) -> Bool { frame.function.contains("[...]") }

fn code_on(file: SourceFile, line: Int) -> [Code] {
  if 1 <= line <= file.lines.size { file.lines[line - 1][..] } else { [] }
}

// Closures are numbered differently wherever they're inlined, so their numbers aren't compared.
fn is_code_of(release: Release, file: SourceFile, code: Code, frame: Frame) -> Bool {
  symbol = frame.symbol
  function = file.functions[code.function]

  // A method that's declared on an alias is printed with the type that the alias stands for.
  is_receiver = symbol.names.has(function.receiver) or release.is_alias(function.receiver)
  has_names = symbol.names.has(function.name) and (function.receiver.is_empty() or is_receiver)
  is_whole_name = symbol.names.last() == function.name
    and symbol.names.size == if function.receiver.is_empty() { 1 } else { 2 }

  // Go prints [...] for all from the first bracket to the last. If a closure's function was inlined
  // into a generic one, that can swallow its name.
  may_hide_names = symbol.kind is not :declared and is_generic(frame)

  (has_names or may_hide_names) and match symbol.kind {
    :declared => is_whole_name and not code.is_closure
    :closure => is_whole_name or code.is_closure  // A method can be named func1.
    :loop_body => true
  }
}

fn owner_name(function: Function, code: Code) -> Text {
  "{if code.is_closure { "a closure in " } else { "" }}{function.full_name()}"
}
