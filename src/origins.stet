// Works out which frames are the app's, and where in it each one is from.
//
// A declared function's name gives its package, and so its folder. That isn't so for package main,
// which can be in any folder, or for a closure, which takes the package of any function that it was
// inlined into. Those are found by their file's path, below the folder that the app was built in.
// Unless its paths were trimmed, a trace doesn't say which folder that was, so there's a reading of
// it for each that it could be.
//
// `go build -trimpath cmd/till/main.go` prints the files that it's given as ./main.go. Those are
// called listed files here, and there's a reading for each folder that they could be in.
import ./file_paths
import ./owners
import ./releases { Release }
import ./traces { Frame }

pub type Origin =
  | outside     // the runtime, a dependency, a host, or code that the compiler wrote
  | unindexed   // the app's, but in assembly or a file that a //line directive names
  | package     // the folder of the function's package
  | path(Text)  // this path in each release

// The origin of each of a trace's frames, if the app was built in one particular folder.
pub type Reading = List<Origin>

// The likeliest comes first.
pub fn readings_of(all: [Release], frames: [Frame]) -> List<Reading> {
  claim not result.is_empty() and result.all(reading => reading.size == frames.size)
  claim every reading in result {
    every at, frame in frames { is_plausible(all, frame, reading[at]) }
  }

  roots = build_roots(all, frames)
  if roots.is_empty() { return readings_under(all, frames, none) }
  roots.flat_map(root => readings_under(all, frames, root))
}

fn readings_under(all: [Release], frames: [Frame], root: Str?) -> List<Reading> {
  claim not result.is_empty() and result.all(reading => reading.size == frames.size)
  claim every reading in result {
    every at, frame in frames { is_plausible(all, frame, reading[at]) }
  }

  // If the app's paths have a version, it was built as a dependency, and the files are the host's.
  may_be_listed = root is none or all.any(release => root == "{release.module}/")
  folders: List<Text> = if may_be_listed { listed_folders(all, frames) } else { [] }
  if folders.is_empty() { return [frames.map(frame => origin_of(all, frame, root))] }

  folders.map(folder => frames.map(frame => {
    if is_listed_in_app(all, frame) {
      :path(file_paths.joined(folder, file_paths.file_name(frame.file)))
    } else {
      origin_of(all, frame, root)
    }
  }))
}

// Go takes listed files from just one folder. The top one comes first, and then the rest by name.
fn listed_folders(all: [Release], frames: [Frame]) -> List<Text> {
  var folders = Set<Text>()
  for frame in frames {
    if not is_listed(frame) { continue }
    for release in all {
      folders.extend(release.main_folders_with(file_paths.file_name(frame.file)))
    }
  }

  folders.keys().sorted()
}

pub fn is_listed(frame: Frame) -> Bool {
  frame.symbol.package == "main" and file_paths.parent(frame.file) == "."
}

fn is_listed_in_app(all: [Release], frame: Frame) -> Bool {
  is_listed(frame)
    and all.any(
      release => not release.main_folders_with(file_paths.file_name(frame.file)).is_empty()
    )
}

// A path is always an ending of the one that the frame printed, or for a listed file, has its name.
// A declared function in a package below the app's top folder is never passed over as someone
// else's, and nor is one in any of its packages but main whose file isn't Go, unless the compiler
// wrote it.
spec fn is_plausible(all: [Release], frame: Frame, origin: Origin) -> Bool {
  package = frame.symbol.package
  is_apps_function = frame.symbol.kind is :declared
    and package != "main"
    and all.any(release => release.owns(package))

  is_declared_in_app = is_apps_function and releases.is_source_file(frame.file)
  is_other_language = not frame.file.ends_with(".go") and frame.file != "<autogenerated>"

  match origin {
    :path(path) => not is_declared_in_app
      and (frame.file.ends_with(path)
        or (is_listed(frame) and path.ends_with("/" + file_paths.file_name(frame.file))))
    :package => is_declared_in_app
    :unindexed => frame.file != "<autogenerated>"
      and (package == "main" or all.any(release => release.owns(package)))
    :outside => not (is_apps_function and is_other_language)
      and (not is_declared_in_app
        or all.all(release => release.module == package or not release.owns(package)))
  }
}

fn origin_of(all: [Release], frame: Frame, root: Str?) -> Origin {
  claim is_plausible(all, frame, result)

  if not owners.may_be_apps(all, frame) { return :outside }
  if origin_in_source(all, frame, root) is some(origin) { return origin }
  if is_unindexed(all, frame) { :unindexed } else { :outside }
}

fn is_unindexed(all: [Release], frame: Frame) -> Bool {
  symbol = frame.symbol
  frame.file != "<autogenerated>" and all.any(release => {
    // A host has a package main too, so there it takes a declaration with no body.
    if symbol.package == "main" {
      return release.is_line_target(frame.file, symbol)
        or (frame.file.ends_with(".s") and release.is_linked(symbol))
    }

    is_other_language = symbol.kind is :declared and not frame.file.ends_with(".go")
    (is_other_language or release.is_line_target(frame.file, symbol))
      and release.owns(symbol.package)
  })
}

fn origin_in_source(all: [Release], frame: Frame, root: Str?) -> Origin? {
  if not releases.is_source_file(frame.file) { return none }
  if owners.is_named_by_package(frame) {
    return if is_astray(all, frame, root) { none } else { :package }
  }

  // Go itself, or its dependencies, may be below the root too.
  path = try frame.file.strip_prefix(try root)
  if all.any(release => release.file(path) is not none) { :path(path) } else { none }
}

// An inlined wrapper can give a function a line of another package's file. In most packages, the
// file's folder shows that. The top one's folder has no name of its own, so it takes the root.
fn is_astray(all: [Release], frame: Frame, root: Str?) -> Bool {
  package = frame.symbol.package
  root != frame.file.trim_suffix(file_paths.file_name(frame.file))
    and all.all(release => release.module == package or not release.owns(package))
}

// Returns the folders that the app may have been built in, each with its last slash, as in
// "/build/shop/".
fn build_roots(all: [Release], frames: [Frame]) -> List<Text> {
  var roots = trimmed_roots(all, frames)
  if roots.is_empty() { roots = roots_by_package(all, frames) }

  // A listed file shows that the paths are trimmed, so no other is worth a guess.
  is_unknown = roots.is_empty() and not frames.any(frame => is_listed(frame))
  if is_unknown { roots_by_path(all, frames) } else { roots }
}

// With -trimpath, a path begins with its module's in place of the folder. If the release was built
// as a dependency it has a version too, and then a path with none is a nested module's.
fn trimmed_roots(all: [Release], frames: [Frame]) -> List<Text> {
  var roots = List<Text>()
  for release in all {
    var longest: Str = ""
    for frame in frames {
      root = owners.module_root(release.module, frame.file) else continue
      if root.size > longest.size
          and may_be_in_source(all, frame)
          and not is_of_longer_module(all, release, frame.file, root) {
        longest = root
      }
    }

    if not longest.is_empty() { roots.push_unique(longest) }
  }

  roots
}

// A path in a.io/shop/v2 begins with a.io/shop too.
fn is_of_longer_module(all: [Release], release: Release, file: Str, root: Str) -> Bool {
  path = file.trim_prefix(root)
  all.any(
    other => other.module.size > release.module.size
      and owners.module_root(other.module, file) is not none
  )
    and release.file(path) is none
    and not release.is_skipped(path)
}

fn roots_by_package(all: [Release], frames: [Frame]) -> List<Text> {
  var roots = Set<Text>()
  for frame in frames {
    if not owners.is_named_by_package(frame) { continue }

    // Releases of one module all give the same root, if they give any.
    var answered = ""
    for release in all {
      if release.module == answered { continue }
      root = root_by_package(release, frame) else continue
      roots.add(root)
      answered = release.module
    }
  }

  roots.keys()
}

fn root_by_package(release: Release, frame: Frame) -> Str? {
  from frame

  :own(folder) = release.supplier(frame.symbol.package) else return none
  path = file_paths.joined(folder, file_paths.file_name(frame.file))
  may_have =
    release.file(path) is not none or (release.has_place_for(path) and not release.can_check(path))
  if may_have and file_paths.has_ending(frame.file, path) {
    frame.file.trim_suffix(path)
  } else {
    none
  }
}

// Tries each ending of each frame's path, the longest first.
fn roots_by_path(all: [Release], frames: [Frame]) -> List<Text> {
  // A closure may be a library's, so it only points into a skipped folder if nothing else can.
  has_declared = frames.any(frame => is_declared_in_main(frame))
  var roots = Set<Text>()
  for frame in frames {
    if owners.is_named_by_package(frame) or not may_be_in_source(all, frame) { continue }

    may_be_skipped = is_declared_in_main(frame) or not has_declared
    var path: Str = frame.file
    loop {
      is_held = all.any(release => {
        could_hold(release, path, frame) or (may_be_skipped and release.is_skipped(path))
      })

      if is_held { roots.add(frame.file.trim_suffix(path)) }
      path = path.cut('/').1 else break
    }
  }

  roots.keys()
}

fn may_be_in_source(all: [Release], frame: Frame) -> Bool {
  releases.is_source_file(frame.file) and owners.may_be_apps(all, frame)
}

fn is_declared_in_main(frame: Frame) -> Bool {
  frame.symbol.kind is :declared and frame.symbol.package == "main"
}

fn could_hold(release: Release, path: Str, frame: Frame) -> Bool {
  file = release.file(path) else return false
  if frame.symbol.kind is :declared { return file.package_name == "main" }
  file.functions.any(function => function.name == frame.symbol.function_name())
}
