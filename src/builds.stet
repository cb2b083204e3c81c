// Guesses how the app was built, which says what a trace's paths are in its releases.
//
// Most paths begin with the folder that it was built in. Unless they were trimmed, a trace doesn't
// say where that folder's path ends. And a program that's built from its files, as by
// `go build -trimpath cmd/till/main.go`, prints them as ./main.go, whichever folder they're in.
import ./file_paths
import ./owners
import ./releases { Release }
import ./traces { Frame }

pub data Build {
  root: Text? = none,            // the folder that it was built in, with its last slash: "/b/shop/"
  program_folder: Text? = none,  // if it was built from its files, where they are: "cmd/till"
}

// The likeliest comes first.
pub fn possible_builds(all: [Release], frames: [Frame]) -> List<Build> {
  claim not result.is_empty()

  var roots = trimmed_roots(all, frames)
  if roots.is_empty() { roots = roots_by_package(all, frames) }

  // Such a program's paths are trimmed, so no other root is worth a guess.
  if frames.any(frame => is_built_from_files(frame)) {
    folders = program_folders(all, frames)
    return builds_in(roots).flat_map(build => in_each_folder(all, build, folders))
  }

  builds_in(if roots.is_empty() { roots_by_path(all, frames) } else { roots })
}

fn builds_in(roots: [Text]) -> List<Build> {
  if roots.is_empty() { [Build {}] } else { roots.map(root => Build { root }) }
}

// Returns the path of the frame's file in the app, or none if no release has that file.
pub fn Build.path_of(self, all: [Release], frame: Frame) -> Text? {
  if @program_folder is some(folder) and is_built_from_files(frame) {
    name = file_paths.file_name(frame.file)
    if all.any(release => not release.main_folders_with(name).is_empty()) {
      return file_paths.joined(folder, name)
    }
  }

  // Go itself, or its dependencies, may be below the root too.
  path = try frame.file.strip_prefix(try @root)
  if all.any(release => release.file(path) is not none) { path } else { none }
}

// Returns true if the frame's path is one such as ./main.go.
pub fn is_built_from_files(frame: Frame) -> Bool {
  frame.symbol.package == "main" and file_paths.parent(frame.file) == "."
}

// Go takes a program's files from just one folder. The top one comes first, and then the rest by
// name.
fn program_folders(all: [Release], frames: [Frame]) -> List<Text> {
  var folders = Set<Text>()
  for frame in frames {
    if not is_built_from_files(frame) { continue }
    for release in all {
      folders.extend(release.main_folders_with(file_paths.file_name(frame.file)))
    }
  }

  folders.keys().sorted()
}

fn in_each_folder(all: [Release], build: Build, folders: [Text]) -> List<Build> {
  // If the app's paths have a version, it was built as a dependency, and the program is the host's.
  may_be_apps = build.root is none or all.any(release => build.root == "{release.module}/")
  if folders.is_empty() or not may_be_apps { return [build] }

  folders.map(folder => Build { ..build, program_folder: folder })
}

// With -trimpath, a path begins with its module's in place of the folder. If the release was built
// as a dependency it has a version too, and then a path with none is a nested module's.
fn trimmed_roots(all: [Release], frames: [Frame]) -> List<Text> {
  var roots = List<Text>()
  for release in all {
    var longest: Str = ""
    for frame in frames {
      root = owners.module_root(release.module, frame.file) else continue
      if root.size > longest.size
          and may_be_in_source(all, frame)
          and not is_of_longer_module(all, release, frame.file, root) {
        longest = root
      }
    }

    if not longest.is_empty() { roots.push_unique(longest) }
  }

  roots
}

// A path in a.io/shop/v2 begins with a.io/shop too.
fn is_of_longer_module(all: [Release], release: Release, file: Str, root: Str) -> Bool {
  path = file.trim_prefix(root)
  all.any(
    other => other.module.size > release.module.size
      and owners.module_root(other.module, file) is not none
  )
    and release.file(path) is none
    and not release.is_skipped(path)
}

fn roots_by_package(all: [Release], frames: [Frame]) -> List<Text> {
  var roots = Set<Text>()
  for frame in frames {
    if not owners.is_named_by_package(frame) { continue }

    // Releases of one module all give the same root, if they give any.
    var answered = ""
    for release in all {
      if release.module == answered { continue }
      root = root_by_package(release, frame) else continue
      roots.add(root)
      answered = release.module
    }
  }

  roots.keys()
}

fn root_by_package(release: Release, frame: Frame) -> Str? {
  from frame

  :own(folder) = release.supplier(frame.symbol.package) else return none
  path = file_paths.joined(folder, file_paths.file_name(frame.file))
  may_have =
    release.file(path) is not none or (release.has_place_for(path) and not release.can_check(path))
  if may_have and file_paths.has_ending(frame.file, path) {
    frame.file.trim_suffix(path)
  } else {
    none
  }
}

// Tries each ending of each frame's path, the longest first.
fn roots_by_path(all: [Release], frames: [Frame]) -> List<Text> {
  // A closure may be a library's, so it only points into a skipped folder if nothing else can.
  has_declared = frames.any(frame => is_declared_in_main(frame))
  var roots = Set<Text>()
  for frame in frames {
    if owners.is_named_by_package(frame) or not may_be_in_source(all, frame) { continue }

    may_be_skipped = is_declared_in_main(frame) or not has_declared
    var path: Str = frame.file
    loop {
      is_held = all.any(release => {
        could_hold(release, path, frame) or (may_be_skipped and release.is_skipped(path))
      })

      if is_held { roots.add(frame.file.trim_suffix(path)) }
      path = path.cut('/').1 else break
    }
  }

  roots.keys()
}

fn may_be_in_source(all: [Release], frame: Frame) -> Bool {
  releases.is_source_file(frame.file) and owners.may_be_apps(all, frame)
}

fn is_declared_in_main(frame: Frame) -> Bool {
  frame.symbol.kind is :declared and frame.symbol.package == "main"
}

fn could_hold(release: Release, path: Str, frame: Frame) -> Bool {
  file = release.file(path) else return false
  if frame.symbol.kind is :declared { return file.package_name == "main" }
  file.functions.any(function => function.name == frame.symbol.function_name())
}
