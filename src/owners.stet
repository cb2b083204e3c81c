// What a frame shows by itself of whose code it is, wherever the app was built.
import ./releases { Release }
import ./traces { Frame }

// Returns false for the runtime, a dependency, and what's plainly the host's.
pub fn may_be_apps(all: [Release], frame: Frame) -> Bool {
  package = frame.symbol.package
  if package == "main" {
    not is_in_host(all, frame)
  } else {
    all.any(release => release.owns(package))
  }
}

// Every program's package main has the same name, so only a trimmed path shows that it's another
// module's. A module with no dot in its first part looks like any folder.
fn is_in_host(all: [Release], frame: Frame) -> Bool {
  (first, some(_)) = frame.file.cut('/') else return false
  is_domain = first.cut('@').0.has('.') and not first.starts_with(".")
  is_domain and all.all(release => module_root(release.module, frame.file) is none)
}

// Returns the start of the path, if that's as in "a.io/shop/" or "a.io/shop@v1.2.0/".
pub fn module_root(module: Str, file: Str) -> Str? {
  from file

  (version, some(path)) = (try file.strip_prefix(module)).cut('/') else return none
  if version.is_empty() or version.starts_with("@") { file.trim_suffix(path) } else { none }
}

// A declared function's name gives its package, and so its folder. That isn't so for package main,
// which can be in any folder, or for a closure, which takes the package of any function that it was
// inlined into.
pub fn is_named_by_package(frame: Frame) -> Bool {
  frame.symbol.kind is :declared and frame.symbol.package != "main"
}
