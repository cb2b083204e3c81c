// Checks one frame of a trace against one release's source.
import ./calls { Callee }
import ./go_source { Code, Function, SourceFile }
import ./lookups
import ./origins { Origin }
import ./releases { Release }
import ./traces { Frame }

// How a frame contradicts a release's source.
pub type Mismatch =
  | no_file
  | no_code                     // the line is blank, a comment, a type, or past the end
  | other_function(name: Text)  // the line belongs to this one
  | no_call(callee: Text)       // nothing on the line could have called the next frame

pub type Fit =
  | unchecked  // the release's source has nothing to say about this frame
  | fits(path: Text, function: Size, statement: Size)
  | contradicts(Mismatch)

// Checks the frame at index `at`. `found` has the origin of each frame.
pub fn check(release: Release, frames: [Frame], found: [Origin], at: Size) -> Fit {
  require at < frames.size and found.size == frames.size

  // Code that isn't the app's Go source says nothing about a release, and a gap in the trace never
  // rules one out.
  claim if found[at] is :outside | :unindexed { result is :unchecked }
  claim if result is :contradicts(:no_call(_)) { at > 0 and frames[at].calls_previous }

  spec lookup = lookups.look_up(release, frames[at], found[at])
  spec codes = codes_at(release, lookup, frames[at].line)
  spec is_trusted = frames[at].doubt is none
    and not release.is_linked(frames[at].symbol)
    and not could_be_wrapper(codes, frames, at)

  // Any other frame is checked, unless its line number is in doubt, the linker may have renamed it,
  // or it may be the wrapper of a function value.
  claim if is_trusted { (result is :unchecked) == (lookup is :unchecked) }
  claim if not is_trusted { result is not :contradicts(_) }

  // "No such file" and "isn't code" are said exactly when they're so.
  claim (result is :contradicts(:no_file)) == (is_trusted and lookup is :missing)
  claim (result is :contradicts(:no_code))
    == (is_trusted and lookup is :found(_) and codes.is_empty())

  // "That line is in X" names a function on the line, and the frame's own function isn't there.
  claim if result is :contradicts(:other_function(name)) {
    lookup is :found(path)
      and codes.all(code => not is_surely_in(release, path, code, frames[at]))
      and any code in codes {
        function = owner(release, path, code).full_name()
        name == if code.is_closure { "a closure in " + function } else { function }
      }
  }

  // A frame only gets past that if its line has code that may be its function's.
  claim if result is :fits(..) | :contradicts(:no_call(_)) {
    lookup is :found(path) and any code in codes {
      may_be_in(release, path, code, frames[at])
        and if result is :fits(..) { result == :fits(path, code.function, code.statement) }
    }
  }

  claim if result is :fits(path, function, statement) {
    release.file(path) is some(file)
      and file.functions.get(function) is some(declared)
      and statement < declared.statements.size
  }

  // The statement is the likeliest of those that the frame could be at.
  claim if result is :fits(path, function, statement) {
    possible_statements(release, path, function, frames, found, at).first() == statement
  }

  // "Can't call X" names the next frame, which none of the function's calls on the line leads to.
  claim if result is :contradicts(:no_call(name)) {
    next = frames[at - 1]
    name == next.function
      and not calls.is_implicit(next)
      and lookup is :found(path)
      and every code in codes {
        if is_surely_in(release, path, code, frames[at]) {
          not code.calls.any(call => calls.leads_to(release, path, call, next.symbol))
        }
      }
  }

  // A caller only fits if its line, or a call that its function has deferred, could call the next
  // frame. If it was inlined, another function may have deferred that. A generic function's wrapper
  // needs no call.
  claim if result is :fits(path, function, _) and at > 0 and frames[at].calls_previous {
    callee = Callee { frame: frames[at - 1], origin: found[at - 1] }
    deferred = release.indexed_file(path).functions[function].after_recover
    frames[at].doubt is not none
      or could_be_wrapper(codes, frames, at)
      or (frames[at].is_inlined and is_deferred_somewhere(release, callee))
      or (frames[at].function == callee.frame.function and frames[at].function.contains("[...]"))
      or calls.could_call(release, path, deferred, callee)
      or codes.any(code => {
        may_be_in(release, path, code, frames[at])
          and calls.could_call(release, path, code.calls, callee)
      })
  }

  frame = frames[at]
  fit = place(release, frames, found, at)

  // Go can put the line of an inlined function on an instruction of its caller's, such as padding.
  // Those can't fault or call, so it only shows if a signal stops a goroutine there.
  if frame.doubt is not none or may_be_value_wrapper(release, frames, found[at], at) {
    return if fit is :contradicts(_) { :unchecked } else { fit }
  }

  :fits(path, _, _) = fit else return fit
  if at == 0 or not frame.calls_previous { return fit }

  callee = Callee { frame: frames[at - 1], origin: found[at - 1] }
  could_call = line_could_call(release, path, frame, callee)
    or may_be_generic_wrapper(frame, callee.frame)
    or may_follow_recover(release, frames[at..], found[at..], callee)

  if could_call { fit } else { :contradicts(:no_call(callee.frame.function)) }
}

spec fn codes_at(release: Release, lookup: lookups.Lookup, line: Int) -> [Code] {
  :found(path) = lookup else return []
  file = release.file(path) else return []
  if line < 1 or line > file.lines.size { [] } else { file.lines[line - 1][..] }
}

// Generic code names a value on the line, and nothing shows that the frame called something else.
spec fn could_be_wrapper(codes: [Code], frames: [Frame], at: Size) -> Bool {
  codes.any(code => {
    code.wrapped.any(name => {
      at == 0
        or not frames[at].calls_previous
        or frames[at - 1].symbol.package == "runtime"
        or frames[at - 1].symbol.names.last() == name
    })
  })
}

spec fn owner(release: Release, path: Str, code: Code) -> Function {
  release.indexed_file(path).functions[code.function]
}

spec fn is_deferred_somewhere(release: Release, callee: Callee) -> Bool {
  any path: Text {
    release.file(path) is some(file)
      and file.functions.any(
        function => calls.could_call(release, path, function.after_recover, callee)
      )
  }
}

// The frame has the name that Go gives this code. A closure's name may have others before it.
spec fn is_surely_in(release: Release, path: Str, code: Code, frame: Frame) -> Bool {
  Function { receiver, name, .. } = owner(release, path, code)
  names = frame.symbol.names
  has_names = names.has(name) and (receiver.is_empty() or names.has(receiver))
  match frame.symbol.kind {
    :declared if receiver.is_empty() => not code.is_closure and names == [name]
    :declared => not code.is_closure
      and names is [printed, method]
      and method == name
      and (printed == receiver or release.is_alias(receiver))

    :closure => code.is_closure and has_names
    :loop_body => has_names
  }
}

// The frame has the function's name and its receiver's, unless Go may leave them out. It isn't
// taken for the function around a closure, or the other way round.
spec fn may_be_in(release: Release, path: Str, code: Code, frame: Frame) -> Bool {
  Function { receiver, name, .. } = owner(release, path, code)
  names = frame.symbol.names
  has_receiver = receiver.is_empty() or names.has(receiver) or release.is_alias(receiver)
  if frame.symbol.kind is :declared {
    not code.is_closure
      and names.last() == name
      and has_receiver
      and (names.size == 1) == receiver.is_empty()
  } else {
    ((names.has(name) and has_receiver) or frame.function.contains("[...]") or code.is_in_loop)
      and (code.is_closure or frame.symbol.kind is :loop_body or names.last() == name)
  }
}

// Finds the statement that a frame points to. No other frame can make this a contradiction.
fn place(release: Release, frames: [Frame], found: [Origin], at: Size) -> Fit {
  frame = frames[at]
  if release.is_linked(frame.symbol) { return :unchecked }

  path = match lookups.look_up(release, frame, found[at]) {
    :unchecked => return :unchecked
    :missing => return :contradicts(:no_file)
    :found(known) => known
  }

  file = release.indexed_file(path)
  line = code_on(file, frame.line)
  first = line.first() else return :contradicts(:no_code)
  code = line.first_where(part => is_code_of(release, file, part, frame))
    else return :contradicts(:other_function(owner_name(file.functions[first.function], first)))

  if line.size == 1 { return :fits(path, code.function, code.statement) }

  possible = possible_statements(release, path, code.function, frames, found, at)
  :fits(path, code.function, possible[0])
}

// A line with a one-line closure has a statement at each depth. Returns those that a frame which
// fits this function could be at. The likeliest comes first, and a tie goes to the outermost.
pub fn possible_statements(
  release: Release,
  path: Str,
  function: Size,
  frames: [Frame],
  found: [Origin],
  at: Size,
) -> List<Size> {
  require at < frames.size and found.size == frames.size

  // Each is on the frame's line, in code that may be the frame's own.
  claim every statement in result {
    any code in code_on(release.indexed_file(path), frames[at].line) {
      code.function == function
        and code.statement == statement
        and is_code_of(release, release.indexed_file(path), code, frames[at])
    }
  }

  (frame, file) = (frames[at], release.indexed_file(path))
  line = code_on(file, frame.line)
  if line is [only] and only.function == function and is_code_of(release, file, only, frame) {
    return [only.statement]
  }

  var codes =
    line.filter(code => code.function == function and is_code_of(release, file, code, frame))

  // A method can be named func1.
  if frame.symbol.kind is :closure { prefer(edit codes, code => not code.is_closure) }
  if at > 0 and frame.calls_previous {
    callee = Callee { frame: frames[at - 1], origin: found[at - 1] }
    prefer(edit codes, code => calls.could_call(release, path, code.calls, callee))
  }

  depth = frame.symbol.literal_depth
  prefer(edit codes, code => code.depth == depth or may_be_misnamed(file, code, frame))
  codes.sort_by(code => ((code.depth - depth).abs(), code.depth))
  prove every code in codes {
    code_on(file, frame.line).has(code)
      and code.function == function
      and is_code_of(release, file, code, frame)
  }

  codes.map(code => code.statement)
}

// Keeps those that pass the test, unless none does.
fn prefer(edit codes: List<Code>, is_better: fn(Code) -> Bool) {
  claim every code in codes { (old codes).has(code) }

  if codes.any(is_better) { codes.retain(is_better) }
}

// A closure in a loop over a function may be named as if the loop were written in whatever it was
// inlined into. That's another function, unless the loop is in a closure.
fn may_be_misnamed(file: SourceFile, code: Code, frame: Frame) -> Bool {
  frame.symbol.kind is :closure
    and code.is_in_loop
    and (code.depth > 1 or frame.symbol.function_name() != file.functions[code.function].name)
}

fn line_could_call(release: Release, path: Str, frame: Frame, callee: Callee) -> Bool {
  file = release.indexed_file(path)
  code_on(file, frame.line).any(code => {
    is_code_of(release, file, code, frame) and calls.could_call(release, path, code.calls, callee)
  })
}

// After a recover, Go reports a function's remaining deferred calls at whichever line it compiled
// last. That may be any of the function's lines, or a line of something that was inlined into it.
fn may_follow_recover(release: Release, callers: [Frame], found: [Origin], callee: Callee) -> Bool {
  claim if result { is_deferred_somewhere(release, callee) }
  claim if result and not callers[0].is_inlined {
    place(release, callers, found, 0) is :fits(path, function, _)
      and calls.could_call(
        release,
        path,
        release.indexed_file(path).functions[function].after_recover,
        callee,
      )
  }

  for at, frame in callers {
    invariant at == 0 or callers[0].is_inlined

    if place(release, callers, found, at) is :fits(path, function, _) {
      deferred = release.indexed_file(path).functions[function].after_recover
      if calls.could_call(release, path, deferred, callee) { return true }
    }

    if not frame.is_inlined { break }
  }

  false
}

// The wrapper of a function value is on the line that names the function. If it's inlined, Go
// prints that line with the name of any function that it has ended up in.
fn may_be_value_wrapper(release: Release, frames: [Frame], origin: Origin, at: Size) -> Bool {
  frame = frames[at]
  :found(path) = lookups.look_up(release, frame, origin) else return false
  line = code_on(release.indexed_file(path), frame.line)

  // The wrapper itself can fault, on a nil receiver.
  if at == 0 or not frame.calls_previous or frames[at - 1].symbol.package == "runtime" {
    return line.any(code => not code.wrapped.is_empty())
  }

  line.any(code => code.wrapped.any(name => frames[at - 1].symbol.names.last() == name))
}

// The compiler gives a generic function a wrapper that has the same name, and calls the real one.
fn may_be_generic_wrapper(frame: Frame, callee: Frame) -> Bool {
  frame.function == callee.function and frame.symbol.is_generic
}

fn code_on(file: SourceFile, line: Int) -> [Code] {
  if 1 <= line <= file.lines.size { file.lines[line - 1][..] } else { [] }
}

// Closures are numbered differently wherever they're inlined, so their numbers aren't compared.
fn is_code_of(release: Release, file: SourceFile, code: Code, frame: Frame) -> Bool {
  symbol = frame.symbol
  function = file.functions[code.function]

  // A method that's declared on an alias is printed with the type that the alias stands for.
  is_receiver = symbol.names.has(function.receiver) or release.is_alias(function.receiver)
  has_names = symbol.names.has(function.name) and (function.receiver.is_empty() or is_receiver)
  is_whole_name = symbol.names.last() == function.name
    and symbol.names.size == if function.receiver.is_empty() { 1 } else { 2 }

  // Go prints [...] for all from the first bracket to the last. If a closure's function was inlined
  // into a generic one, that can swallow its name. A closure in a loop over a function is named
  // only for whatever the loop was inlined into.
  may_hide_names = symbol.kind is not :declared and (frame.symbol.is_generic or code.is_in_loop)

  (has_names or may_hide_names) and match symbol.kind {
    :declared => is_whole_name and not code.is_closure
    :closure => is_whole_name or code.is_closure  // A method can be named func1.
    :loop_body => true
  }
}

fn owner_name(function: Function, code: Code) -> Text {
  "{if code.is_closure { "a closure in " } else { "" }}{function.full_name()}"
}
