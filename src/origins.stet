// Works out which frames are the app's, and which of a release's files each one names.
//
// A declared function's name gives its package, and so its folder. That isn't so for package main,
// which can be in any folder, or for a closure, which takes the package of any function that it was
// inlined into. Those are found by their file's path, below the folder that the app was built in.
import ./releases { Release }
import ./traces { Frame }

pub type Origin =
  | outside     // the runtime, a dependency, assembly, or code that the compiler wrote
  | package     // the folder of the function's package
  | path(Text)  // this path in each release

// Returns the origin of each frame.
pub fn find(all: [Release], frames: [Frame]) -> List<Origin> {
  claim result.size == frames.size

  // A path is always an ending of the one that the frame printed.
  claim every at, frame in frames {
    if result[at] is :path(path) { frame.file.ends_with(path) }
  }

  // A declared function in a package of the app's is never passed over as someone else's.
  claim every at, frame in frames {
    symbol = frame.symbol
    (result[at] is :package)
      == (symbol.kind is :declared
        and symbol.package != "main"
        and releases.is_source_file(frame.file)
        and all.any(release => release.owns(symbol.package)))
  }

  root = build_root(all, frames)
  frames.map(frame => origin_of(all, frame, root))
}

// What one release has for a frame's file.
pub type Lookup = unchecked | missing | found(path: Text)

pub fn look_up(release: Release, frame: Frame, origin: Origin) -> Lookup {
  claim if result is :found(path) {
    names_file(release, frame, origin, path) and release.file(path) is not none
  }

  // A file is only said to be missing if the release has none of that name, read or unread.
  claim if result is :missing {
    every path: Text {
      if names_file(release, frame, origin, path) {
        release.can_check(path) and release.file(path) is none
      }
    }
  }

  // A file that the frame names, and that the index can speak for, is looked up.
  claim every path: Text {
    if names_file(release, frame, origin, path) and is_checkable(release, frame, origin, path) {
      if release.file(path) is none { result is :missing } else { result == :found(path) }
    }
  }

  path: Text = match origin {
    :outside => return :unchecked
    :path(known) => known
    :package => match release.supplier(frame.symbol.package) {
      :own(folder) => {
        own = path_in(folder, frame)

        // Generated code may not be in a folder of its package's name.
        if not has_ending(frame.file, own) and not is_other_version(release, folder) {
          return :unchecked
        }

        own
      }
      :other => return :unchecked
      :unknown => return :missing  // Another release has this package, under another module path.
    }
  }

  if not release.can_check(path) { return :unchecked }
  if release.file(path) is none { :missing } else { :found(path) }
}

// A package's path is its module's and then its folder's.
pub spec fn names_file(release: Release, frame: Frame, origin: Origin, path: Str) -> Bool {
  match origin {
    :outside => false
    :path(known) => path == known
    :package => not release.module.is_empty()
      and not frame.symbol.package.ends_with("/")
      and release.module + "/" + path == frame.symbol.package + "/" + releases.file_name(frame.file)
  }
}

spec fn is_checkable(release: Release, frame: Frame, origin: Origin, path: Str) -> Bool {
  release.can_check(path)
    and if origin is :package {
      release.owns(frame.symbol.package) and frame.file.ends_with("/" + path)
    } else {
      true
    }
}

fn origin_of(all: [Release], frame: Frame, root: Str?) -> Origin {
  if not may_be_in_app(all, frame) { return :outside }
  if is_named_by_package(frame) { return :package }

  // Go itself, or its dependencies, may be below the root too.
  path = frame.file.strip_prefix(root else return :outside) else return :outside
  if all.any(release => release.file(path) is not none) { :path(path) } else { :outside }
}

fn may_be_in_app(all: [Release], frame: Frame) -> Bool {
  package = frame.symbol.package
  releases.is_source_file(frame.file)
    and (package == "main" or all.any(release => release.owns(package)))
}

fn is_named_by_package(frame: Frame) -> Bool {
  frame.symbol.kind is :declared and frame.symbol.package != "main"
}

fn path_in(folder: Str, frame: Frame) -> Text {
  name = releases.file_name(frame.file)
  if folder.is_empty() { name } else { "{folder}/{name}" }
}

fn has_ending(file: Str, path: Str) -> Bool {
  file.strip_suffix(path) is some(above) and (above.is_empty() or above.ends_with("/"))
}

// The module a.io/shop/v2 looks like a folder of a.io/shop, but its files needn't be in one.
fn is_other_version(release: Release, folder: Str) -> Bool {
  folder.cut('/').0.strip_prefix("v")?.parse_digits(10) is not none
    and release.paths_in(folder).is_empty()
}

// Returns the folder that the app was built in, with its last slash, as in "/build/shop/".
fn build_root(all: [Release], frames: [Frame]) -> Str? {
  for frame in frames {
    if is_named_by_package(frame) and root_by_package(all, frame) is some(root) { return root }
  }

  for frame in frames {
    if is_named_by_package(frame) or not may_be_in_app(all, frame) { continue }
    if root_by_path(all, frame) is some(root) { return root }
  }

  none
}

fn root_by_package(all: [Release], frame: Frame) -> Str? {
  from frame

  for release in all {
    if look_up(release, frame, :package) is :found(path) { return frame.file.trim_suffix(path) }
  }

  none
}

// Takes as much of the frame's path as some release has.
fn root_by_path(all: [Release], frame: Frame) -> Str? {
  from frame

  var path: Str = frame.file
  while not all.any(release => could_hold(release, path, frame)) { path = try path.cut('/').1 }
  frame.file.trim_suffix(path)
}

fn could_hold(release: Release, path: Str, frame: Frame) -> Bool {
  file = release.file(path) else return false
  if frame.symbol.kind is :declared { return file.package_name == "main" }
  file.functions.any(function => function.name == frame.symbol.function_name())
}
