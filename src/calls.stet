// Decides whether a call in the source could have led to the next frame. There are no types to go
// by, so the answer is yes unless the names make it impossible.
import ./file_paths
import ./go_source { Call }
import ./lookups
import ./origins { Origin }
import ./releases { Release }
import ./symbols { Symbol }
import ./traces { Frame }

// The frame that was called, and where it's from.
pub data Callee { frame: read Frame, origin: read Origin }

// `calls` are those on one line of the file at `path`.
pub fn could_call(release: Release, path: Str, calls: [Call], callee: Callee) -> Bool {
  // A line that calls a method by its name is never said to be unable to call it.
  claim if callee.frame.symbol.names.last() is some(name) and calls.has(:member(name)) { result }

  // Nor is one that calls it in any other way that Go has, or that the compiler adds a call to.
  claim if calls.any(call => leads_to(release, path, call, callee.frame.symbol)) { result }
  claim if is_implicit(callee.frame) { result }

  // Otherwise a line needs a call, and a call of some other function that's declared won't do.
  claim if calls.all(call => leads_elsewhere(release, call, callee.frame.symbol)) {
    result == is_implicit(callee.frame)
  }

  // No call at all will do for a function that can't be in a variable, unless it has that name.
  claim if result and is_only_called_by_name(release, callee) {
    is_implicit(callee.frame)
      or calls.any(call => name_of(call) == callee.frame.symbol.names.last())
  }

  needs_no_call(callee.frame) or calls.any(call => could_reach(release, path, call, callee))
}

// The call names the function, or goes through a variable that the function could be put in.
pub spec fn leads_to(release: Release, path: Str, call: Call, symbol: Symbol) -> Bool {
  is_passed = symbol.kind is not :declared or release.may_mention(symbol.function_name())
  is_value = is_passed or is_exported(symbol.function_name())
  match call {
    :closure => symbol.kind is :closure
    :value => is_value
    :plain(name) => (symbol.names == [name] and release.is_package_of(path, symbol.package))
      or (release.may_be_variable(name) and is_value)

    :imported(package, name) => (symbol.names == [name] and symbol.package == package)
      or (release.owns(package) and release.may_be_variable(name) and is_value)
      or (symbol.names.last() == name and not is_named_as_its_folder(release, package))

    :member(name) => symbol.names.last() == name
      or (release.may_be_variable(name) and is_value)
      or (is_exported(name) and is_passed)
  }
}

// The call is of another name in the app's own source, which has no variable or field of that name.
pub spec fn leads_elsewhere(release: Release, call: Call, symbol: Symbol) -> Bool {
  name_of(call) != symbol.names.last() and match call {
    :plain(name) => not release.may_be_variable(name)
    :imported(package, name) => release.owns(package)
      and is_named_as_its_folder(release, package)
      and not release.may_be_variable(name)
    :member(name) => not is_exported(name) and not release.may_be_variable(name)
    :closure | :value => false
  }
}

pub spec fn is_only_called_by_name(release: Release, callee: Callee) -> Bool {
  callee.frame.symbol.kind is :declared
    and callee.frame.symbol.names.last() is some(name)
    and not is_exported(name)
    and not release.may_mention(name)
    and lookups.look_up(release, callee.frame, callee.origin) is :found(_)
}

// Code that runs with no call of it in the source.
pub spec fn is_implicit(frame: Frame) -> Bool {
  frame.symbol.package == "runtime"
    or frame.symbol.package.starts_with("internal/")
    or frame.symbol.package.starts_with("runtime/internal/")
    or frame.file == "<autogenerated>"
    or frame.symbol.names == ["init"]
}

spec fn name_of(call: Call) -> Text? {
  match call {
    :plain(name) | :imported(_, name) | :member(name) => name
    :closure | :value => none
  }
}

// A name that doesn't begin with an ASCII letter or an underscore counts as exported.
spec fn is_exported(name: Str) -> Bool {
  name.is_empty() or not ('a' <= name[0] <= 'z' or name[0] == '_')
}

// The compiler adds these calls itself: to panic, allocate, compare values or fill a large map.
fn needs_no_call(callee: Frame) -> Bool {
  package = callee.symbol.package
  package == "runtime"
    or package.starts_with("internal/")
    or package.starts_with("runtime/internal/")  // before Go 1.23
    or callee.file == "<autogenerated>"
    or is_function(callee.symbol, "init")
}

fn could_reach(release: Release, path: Str, call: Call, callee: Callee) -> Bool {
  symbol = callee.frame.symbol
  match call {
    :closure => symbol.kind is :closure
    :value => may_be_a_value(release, callee)
    :plain(name) => (is_function(symbol, name) and release.is_package_of(path, symbol.package))
      or may_be_in_variable(release, name, callee)

    :imported(package, name) => import_could_reach(release, package, name, callee)
      or (member_could_reach(release, name, callee)
        and not is_named_as_its_folder(release, package))

    :member(name) => member_could_reach(release, name, callee)
  }
}

fn import_could_reach(release: Release, package: Str, name: Str, callee: Callee) -> Bool {
  symbol = callee.frame.symbol
  (is_function(symbol, name) and is_package(symbol, package))
    or if release.owns(package) {
      may_be_in_variable(release, name, callee)
    } else {
      may_be_their_variable(release, package, name) and may_be_handed_out(release, callee)
    }
}

// An exported name may be a field of another module's type.
fn member_could_reach(release: Release, name: Str, callee: Callee) -> Bool {
  callee.frame.symbol.names.last() == name
    or may_be_in_variable(release, name, callee)
    or (may_be_exported(name) and may_be_handed_out(release, callee))
}

// The index takes log.Print() for a call into the import whose path ends in /log. If that package
// has another name, log is something else, such as a variable in another file.
fn is_named_as_its_folder(release: Release, package: Str) -> Bool {
  name = file_paths.file_name(package)
  :own(folder) = release.supplier(package) else {
    return is_standard(release, package) and name != "v2"  // as in math/rand/v2
  }

  // A generator in package main may share the folder.
  release.paths_in(folder).all(path => {
    declared = release.indexed_file(path).package_name
    declared == name or declared == "main"
  })
}

fn is_standard(release: Release, package: Str) -> Bool {
  release.supplier(package) is :unknown and not package.cut('/').0.has('.')
}

fn is_function(symbol: Symbol, name: Str) -> Bool { symbol.names is [only] and only == name }

fn is_package(symbol: Symbol, package: Str) -> Bool {
  symbol.package.strip_suffix(package) is some(above)
    and (above.is_empty() or above.ends_with("vendor/"))
}

fn may_be_in_variable(release: Release, name: Str, callee: Callee) -> Bool {
  release.may_be_variable(name) and may_be_a_value(release, callee)
}

// flag.Usage is the only variable that the standard library exports for calling.
fn may_be_their_variable(release: Release, package: Str, name: Str) -> Bool {
  not is_standard(release, package) or (package == "flag" and name == "Usage")
}

// Returns true if one of the release's variables could hold the callee. The program that uses the
// release can pass in anything that's exported.
fn may_be_a_value(release: Release, callee: Callee) -> Bool {
  may_be_exported(callee.frame.symbol.function_name()) or may_be_handed_out(release, callee)
}

// Returns true if another module's variable could hold the callee.
fn may_be_handed_out(release: Release, callee: Callee) -> Bool {
  symbol = callee.frame.symbol
  symbol.kind is not :declared
    or release.may_mention(symbol.function_name())
    or lookups.look_up(release, callee.frame, callee.origin) is :unchecked
}

fn may_be_exported(name: Str) -> Bool { name.get(0) is not some('a'..='z' | '_') }
