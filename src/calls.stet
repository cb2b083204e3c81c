// Decides whether a call in the source could have led to the next frame. There are no types to go
// by, so the answer is yes unless the names make it impossible.
import ./go_source { Call }
import ./origins { Origin }
import ./releases { Release }
import ./symbols { Symbol }
import ./traces { Frame }

// The frame that was called, and where it's from.
pub data Callee { frame: read Frame, origin: read Origin }

// `calls` are those on one line of the file at `path`.
pub fn could_call(release: Release, path: Str, calls: [Call], callee: Callee) -> Bool {
  // A line that calls a method by its name is never said to be unable to call it.
  claim if callee.frame.symbol.names.last() is some(name) and calls.has(:member(name)) { result }

  needs_no_call(callee.frame) or calls.any(call => could_reach(release, path, call, callee))
}

// The compiler adds these calls itself: to panic, allocate, compare values or fill a large map.
fn needs_no_call(callee: Frame) -> Bool {
  package = callee.symbol.package
  package == "runtime"
    or package.starts_with("internal/")
    or callee.file == "<autogenerated>"
    or is_function(callee.symbol, "init")
}

fn could_reach(release: Release, path: Str, call: Call, callee: Callee) -> Bool {
  symbol = callee.frame.symbol
  match call {
    :closure => symbol.kind is :closure
    :value => may_be_a_value(release, callee)
    :plain(name) => (is_function(symbol, name) and symbol.package == release.package_of(path))
      or may_be_in_variable(release, name, callee)

    :imported(package, name) => (is_function(symbol, name) and is_package(symbol, package))
      or if release.owns(package) {
        may_be_in_variable(release, name, callee)
      } else {
        may_be_their_variable(release, package, name) and may_be_handed_out(release, callee)
      }

    // An exported name may be a field of another module's type.
    :member(name) => symbol.names.last() == name
      or may_be_in_variable(release, name, callee)
      or (may_be_exported(name) and may_be_handed_out(release, callee))
  }
}

fn is_function(symbol: Symbol, name: Str) -> Bool { symbol.names is [only] and only == name }

fn is_package(symbol: Symbol, package: Str) -> Bool {
  symbol.package.strip_suffix(package) is some(above)
    and (above.is_empty() or above.ends_with("vendor/"))
}

fn may_be_in_variable(release: Release, name: Str, callee: Callee) -> Bool {
  release.may_be_variable(name) and may_be_a_value(release, callee)
}

// flag.Usage is the only variable that the standard library exports for calling.
fn may_be_their_variable(release: Release, package: Str, name: Str) -> Bool {
  is_standard = release.supplier(package) is :unknown and not package.cut('/').0.has('.')
  not is_standard or (package == "flag" and name == "Usage")
}

// Returns true if one of the release's variables could hold the callee. The program that uses the
// release can pass in anything that's exported.
fn may_be_a_value(release: Release, callee: Callee) -> Bool {
  may_be_exported(callee.frame.symbol.function_name()) or may_be_handed_out(release, callee)
}

// Returns true if another module's variable could hold the callee.
fn may_be_handed_out(release: Release, callee: Callee) -> Bool {
  symbol = callee.frame.symbol
  symbol.kind is not :declared
    or release.may_mention(symbol.function_name())
    or origins.look_up(release, callee.frame, callee.origin) is :unchecked
}

fn may_be_exported(name: Str) -> Bool { name.get(0) is not some('a'..='z' | '_') }
